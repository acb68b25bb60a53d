// Takes the statements through the model in order, and gives each one a verdict.
import ./changes { Effect }
import ./lexer { Source }
import ./parser { parse }
import ./policy { Policy }
import ./risks { Risks, assess }
import ./schema { Schema }

pub data Finding { effect: Effect, risks: Risks }

pub type Verdict = safe | risky(List<Finding>) | unchecked(reason: Text)

pub data Judged { source: Source, verdict: Verdict }

pub data Review { deployed: List<Judged>, release: List<Judged> }

pub fn check_release(deployed: [Source], release: [Source], rules: Policy) -> Review {
  // Every statement gets a verdict, and one that can't be parsed is unchecked.
  claim accounts_for(result.deployed, deployed) and accounts_for(result.release, release)

  // A release with such a statement doesn't pass.
  claim every source in release {
    if parse(source.sql) is :unparsed(_) { not result.passes() }
  }

  // The history is judged from an empty schema, and the release from the schema that it left.
  claim is_judged_from(Schema(), deployed, rules, result.deployed)
  claim is_judged_from(at_release(deployed, rules), release, rules, result.release)
  claim schema.is_deployed(left_by(Schema(), deployed, rules), at_release(deployed, rules))

  var model = Schema()
  history = judge_all(edit model, deployed, rules)
  model.begin_release(rules.rows.keys())
  Review { deployed: history, release: judge_all(edit model, release, rules) }
}

spec fn accounts_for(judged: [Judged], sources: [Source]) -> Bool {
  judged.size == sources.size and every at, source in sources {
    judged[at].source == source
      and (parse(source.sql) is :parsed(_) or judged[at].verdict is :unchecked(_))
  }
}

pub fn Review.passes(self) -> Bool { @release.all(judged => judged.verdict is :safe) }

fn judge_all(edit model: Schema, sources: [Source], rules: Policy) -> List<Judged> {
  claim accounts_for(result, sources)

  // Each statement is judged against the schema left by all earlier ones.
  claim identical(model, left_by(old model, sources, rules))
  claim is_judged_from(old model, sources, rules, result)

  var judged = List<Judged>()
  for done, source in sources {
    invariant identical(model, left_by(old model, sources[..done], rules))

    judged.push(Judged { source, verdict: judge(edit model, source, rules) })
  }

  judged
}

spec fn is_judged_from(start: Schema, sources: [Source], rules: Policy, judged: [Judged]) -> Bool {
  judged.size == sources.size and every at, source in sources {
    judged[at].verdict == step(left_by(start, sources[..at], rules), source, rules).1
  }
}

spec fn at_release(deployed: [Source], rules: Policy) -> Schema {
  released(left_by(Schema(), deployed, rules), rules)
}

// `begin_release` in a form that claims can call.
fn released(deployed: Schema, rules: Policy) -> Schema {
  var model = deployed
  model.begin_release(rules.rows.keys())
  model
}

spec fn left_by(start: Schema, sources: [Source], rules: Policy) -> Schema {
  last = sources.last() else return start
  step(left_by(start, sources[..sources.size - 1], rules), last, rules).0
}

// `judge` in a form that claims can call.
fn step(start: Schema, source: Source, rules: Policy) -> (Schema, Verdict) {
  var model = start
  verdict = judge(edit model, source, rules)
  (model, verdict)
}

fn judge(edit model: Schema, source: Source, rules: Policy) -> Verdict {
  if source.opens_file { model.end_transaction() }
  verdict = judge_sql(edit model, source.sql, rules)
  if verdict is :unchecked(_) { model.note_unchecked(source.sql) }
  verdict
}

fn judge_sql(edit model: Schema, sql: Str, rules: Policy) -> Verdict {
  statement = match parse(sql) {
    :parsed(understood) => understood
    :unparsed(reason) => return :unchecked(reason)
  }

  effects = model.apply(statement) catch mismatch { return :unchecked(mismatch.reason) }
  findings = effects
    .map(effect => Finding { effect, risks: assess(effect, rules) })
    .filter(finding => finding.risks.any())
  if findings.is_empty() { :safe } else { :risky(findings) }
}
