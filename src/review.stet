// Takes the statements through the model in order, and gives each one a verdict.
part review_claims

import ./changes { Effect }
import ./harms { keeps_tables, needs_warning }
import ./lexer { Source }
import ./names { Name }
import ./parser { parse_source }
import ./policy { Policy }
import ./risks { Risks, assess }
import ./schema { Schema }

pub data Finding { effect: Effect, risks: Risks }

pub type Verdict = safe | risky(List<Finding>) | unchecked(reason: Text)

pub data Judged { source: Source, verdict: Verdict }

pub data Review { deployed: List<Judged>, release: List<Judged> }

pub fn check_release(deployed: [Source], release: [Source], rules: Policy) -> Review {
  // Every statement gets a verdict, and one that can't be parsed is unchecked.
  claim accounts_for(result.deployed, deployed) and accounts_for(result.release, release)

  // A release with such a statement doesn't pass.
  claim every source in release {
    if parse_source(source) is :unparsed(_) { not result.passes() }
  }

  // The history is judged from an empty schema, and the release from the schema that it left.
  claim is_judged_from(Schema(), deployed, rules, result.deployed)
  claim is_judged_from(at_release(deployed, rules), release, rules, result.release)
  claim schema.is_deployed(left_by(Schema(), deployed, rules), at_release(deployed, rules))

  // A statement about tables that are new in this release is never risky, except that a change of
  // type may check a live table's foreign key again. A table is new unless it was deployed under
  // its name, or the release gives that name to another table.
  claim spares_new_tables(at_release(deployed, rules), release, rules, result.release)
  claim every name: Name {
    if not left_by(Schema(), deployed, rules).tables.has(name) and never_renames_to(release, name) {
      stays_new(at_release(deployed, rules), release, rules, name)
    }
  }

  // A release that passes leaves every deployed table and column, with room for all of its values.
  claim if result.passes() {
    start = at_release(deployed, rules)
    keeps_tables(start, left_by(start, release, rules))
  }

  // Nor does a statement pass if its SQL destroys data, scans a large table or demands a new value.
  claim warns_of_harm(at_release(deployed, rules), release, rules, result.release)

  var model = Schema()
  history = judge_all(edit model, deployed, rules)
  model.begin_release(rules.rows.keys())
  Review { deployed: history, release: judge_all(edit model, release, rules) }
}

pub fn Review.passes(self) -> Bool {
  claim result == every judged in @release { judged.verdict is :safe }

  @release.all(judged => judged.verdict is :safe)
}

fn judge_all(edit model: Schema, sources: [Source], rules: Policy) -> List<Judged> {
  claim accounts_for(result, sources)

  // Each statement is judged against the schema left by all earlier ones.
  claim identical(model, left_by(old model, sources, rules))
  claim is_judged_from(old model, sources, rules, result)
  claim spares_new_tables(old model, sources, rules, result)
  claim warns_of_harm(old model, sources, rules, result)
  claim every name: Name {
    if (old model).origin_of(name) is :new and never_renames_to(sources, name) {
      stays_new(old model, sources, rules, name)
    }
  }

  claim if every each in result { each.verdict is :safe } { keeps_tables(old model, model) }

  var judged = List<Judged>()
  for done, source in sources {
    invariant identical(model, left_by(old model, sources[..done], rules))
    invariant judged.size == done
    invariant if every each in judged { each.verdict is :safe } { keeps_tables(old model, model) }
    invariant every at in 0..done {
      is_spared(left_by(old model, sources[..at], rules), sources[at], judged[at].verdict)
    }

    invariant every at in 0..done {
      is_warned(left_by(old model, sources[..at], rules), sources[at], rules, judged[at].verdict)
    }

    invariant every name: Name {
      if (old model).origin_of(name) is :new and never_renames_to(sources, name) {
        every at in 0..=done {
          left_by(old model, sources[..at], rules).origin_of(name) is :new
        }
      }
    }

    judged.push(Judged { source, verdict: judge(edit model, source, rules) })
  }

  judged
}

fn judge(edit model: Schema, source: Source, rules: Policy) -> Verdict {
  // A statement that fits is applied to the model, and its verdict is on all that it does.
  claim is_outcome(met_by(source, old model), source, rules, model, result)

  claim is_spared(old model, source, result)
  claim is_warned(old model, source, rules, result)
  claim if result is :safe { keeps_tables(old model, model) }

  // A table becomes live only by the renaming of one that was, whether or not this is unchecked.
  claim every name: Name {
    former = if result is :unchecked(_) { name } else { former_name(source, name) }
    not model.tables.has(name) or model.origin_of(name) == (old model).origin_of(former)
  }

  model.begin_statement(source)
  verdict = judge_sql(edit model, source, rules)
  if verdict is :unchecked(_) { model.note_unchecked(source) }
  verdict
}

fn judge_sql(edit model: Schema, source: Source, rules: Policy) -> Verdict {
  claim is_outcome(old model, source, rules, model, result)
  claim is_spared(old model, source, result)

  statement = match parse_source(source) {
    :parsed(understood) => understood
    :unparsed(reason) => return :unchecked(reason)
  }

  effects = model.apply(statement) catch mismatch { return :unchecked(mismatch.reason) }
  findings = effects
    .map(effect => Finding { effect, risks: assess(effect, rules) })
    .filter(finding => finding.risks.any())
  if findings.is_empty() { :safe } else { :risky(findings) }
}
