// Takes the statements through the model in order, and gives each one a verdict.
part review_claims

import ./changes { Effect }
import ./harms { keeps_tables, needs_warning }
import ./lexer { Source }
import ./names { Name }
import ./parser { parse_source }
import ./policy { Policy }
import ./risks { Risks, assess }
import ./schema { Schema }
import ./sign_offs { Concern, SignOff, SignOffs }

pub data Finding { effect: Effect, risks: Risks }

pub type Verdict = safe | risky(List<Finding>) | unchecked(reason: Text)

pub data Judged { source: Source, verdict: Verdict, sign_off: SignOff? = none }

pub data Review { deployed: List<Judged>, release: List<Judged> }

pub fn check_release(
  deployed: [Source],
  release: [Source],
  rules: Policy,
  signed: SignOffs = Map(),
) -> Review {
  // Every statement gets a verdict, and one that can't be parsed is unchecked.
  claim accounts_for(result.deployed, deployed) and accounts_for(result.release, release)

  // A release with such a statement doesn't pass, unless its own sign-off names `unchecked`.
  claim every at, source in release {
    if parse_source(source) is :unparsed(_) and not is_named(signed.get(at), :unchecked) {
      not result.passes()
    }
  }

  // A release passes just if each statement is safe, or its own sign-off names all that's wrong.
  claim every at, judged in result.release { judged.sign_off == signed.get(at) }
  claim result.passes()
    == every at, judged in result.release { names_all(signed.get(at), judged.verdict) }

  // The history is judged from an empty schema, and the release from the schema that it left.
  // Sign-offs have no part in either, so they can't change a verdict or a finding.
  claim is_judged_from(Schema(), deployed, rules, result.deployed)
  claim is_judged_from(at_release(deployed, rules), release, rules, result.release)
  claim schema.is_deployed(left_by(Schema(), deployed, rules), at_release(deployed, rules))

  // A statement about tables that are new in this release is never risky, except that a change of
  // type may check a live table's foreign key again. A table is new unless it was deployed under
  // its name, or the release gives that name to another table.
  claim spares_new_tables(at_release(deployed, rules), release, rules, result.release)
  claim every name: Name {
    if not left_by(Schema(), deployed, rules).tables.has(name) and never_renames_to(release, name) {
      stays_new(at_release(deployed, rules), release, rules, name)
    }
  }

  // A release that passes leaves every deployed table and column, with room for all of its values,
  // unless it accepts more than blocking. Even then, each of its other statements keeps them.
  claim if result.passes() and every judged in result.release { not may_accept_loss(judged) } {
    start = at_release(deployed, rules)
    keeps_tables(start, left_by(start, release, rules))
  }

  claim if result.passes() {
    start = at_release(deployed, rules)
    every at, judged in result.release {
      may_accept_loss(judged) or keeps_tables_at(start, release, rules, at)
    }
  }

  // A statement isn't safe if its SQL destroys data, scans a large table or demands a new value.
  claim warns_of_harm(at_release(deployed, rules), release, rules, result.release)

  // A comment, a grant or a seed row is safe if it fits the schema, and is otherwise unchecked.
  claim passes_safe_forms(Schema(), deployed, rules, result.deployed)
  claim passes_safe_forms(at_release(deployed, rules), release, rules, result.release)

  var model = Schema()
  history = judge_all(edit model, deployed, rules)
  model.begin_release(rules.rows.keys())
  var verdicts = judge_all(edit model, release, rules)
  for at, edit judged in verdicts { judged.sign_off = signed.get(at) }
  Review { deployed: history, release: verdicts }
}

pub fn check_history(deployed: [Source], rules: Policy) -> List<Judged> {
  // These are the verdicts that `check_release` gives them.
  claim accounts_for(result, deployed) and is_judged_from(Schema(), deployed, rules, result)

  var model = Schema()
  judge_all(edit model, deployed, rules)
}

pub fn Review.passes(self) -> Bool {
  claim result == every judged in @release { names_all(judged.sign_off, judged.verdict) }

  @release.all(judged => judged.verdict is :safe or judged.is_accepted())
}

pub fn Judged.is_accepted(self) -> Bool {
  claim result
    == (@verdict is not :safe and @sign_off is not none and names_all(@sign_off, @verdict))

  @verdict is not :safe
    and @sign_off is some(sign_off)
    and @verdict.left_out_by(sign_off).is_empty()
}

pub fn Verdict.left_out_by(self, sign_off: SignOff) -> List<Concern> {
  Concern.all.filter(concern => @raises(concern) and not sign_off.concerns.has(concern))
}

fn Verdict.raises(self, concern: Concern) -> Bool {
  findings = match self {
    :safe => return false
    :unchecked(_) => return concern is :unchecked
    :risky(found) => found
  }

  findings.any(finding => match concern {
    :loses_data => finding.risks.loses_data
    :blocks_writes => finding.risks.blocks_writes
    :breaks_code => finding.risks.breaks_code
    :unchecked => false
  })
}

fn judge_all(edit model: Schema, sources: [Source], rules: Policy) -> List<Judged> {
  claim accounts_for(result, sources)

  // Each statement is judged against the schema left by all earlier ones.
  claim identical(model, left_by(old model, sources, rules))
  claim is_judged_from(old model, sources, rules, result)
  claim spares_new_tables(old model, sources, rules, result)
  claim warns_of_harm(old model, sources, rules, result)
  claim passes_safe_forms(old model, sources, rules, result)
  claim every name: Name {
    if (old model).origin_of(name) is :new and never_renames_to(sources, name) {
      stays_new(old model, sources, rules, name)
    }
  }

  claim if every each in result { at_most_blocks(each.verdict) } { keeps_tables(old model, model) }
  claim every at, each in result {
    if at_most_blocks(each.verdict) { keeps_tables_at(old model, sources, rules, at) }
  }

  var judged = List<Judged>()
  for done, source in sources {
    invariant identical(model, left_by(old model, sources[..done], rules))
    invariant judged.size == done
    invariant if every each in judged { at_most_blocks(each.verdict) } {
      keeps_tables(old model, model)
    }

    invariant every at in 0..done {
      if at_most_blocks(judged[at].verdict) { keeps_tables_at(old model, sources, rules, at) }
    }

    invariant every at in 0..done {
      is_spared(left_by(old model, sources[..at], rules), sources[at], judged[at].verdict)
    }

    invariant every at in 0..done {
      is_warned(left_by(old model, sources[..at], rules), sources[at], rules, judged[at].verdict)
    }

    invariant every at in 0..done {
      is_safe_if_form_fits(
        left_by(old model, sources[..at], rules),
        sources[at],
        judged[at].verdict,
      )
    }

    invariant every name: Name {
      if (old model).origin_of(name) is :new and never_renames_to(sources, name) {
        every at in 0..=done {
          left_by(old model, sources[..at], rules).origin_of(name) is :new
        }
      }
    }

    judged.push(Judged { source, verdict: judge(edit model, source, rules) })
  }

  judged
}

fn judge(edit model: Schema, source: Source, rules: Policy) -> Verdict {
  // A statement that fits is applied to the model, and its verdict is on all that it does.
  claim is_outcome(met_by(source, old model), source, rules, model, result)

  claim is_spared(old model, source, result)
  claim is_warned(old model, source, rules, result)
  claim is_safe_if_form_fits(old model, source, result)
  claim if at_most_blocks(result) { keeps_tables(old model, model) }

  // A table becomes live only by the renaming of one that was, whether or not this is unchecked.
  claim every name: Name {
    former = if result is :unchecked(_) { name } else { former_name(source, name) }
    not model.tables.has(name) or model.origin_of(name) == (old model).origin_of(former)
  }

  model.begin_statement(source)
  verdict = judge_sql(edit model, source, rules)
  if verdict is :unchecked(_) { model.note_unchecked(source) }
  verdict
}

fn judge_sql(edit model: Schema, source: Source, rules: Policy) -> Verdict {
  claim is_outcome(old model, source, rules, model, result)
  claim is_spared(old model, source, result)

  statement = match parse_source(source) {
    :parsed(understood) => understood
    :unparsed(reason) => return :unchecked(reason)
  }

  effects = model.apply(statement) catch mismatch { return :unchecked(mismatch.reason) }
  findings = effects
    .map(effect => Finding { effect, risks: assess(effect, rules) })
    .filter(finding => finding.risks.any())
  if findings.is_empty() { :safe } else { :risky(findings) }
}
