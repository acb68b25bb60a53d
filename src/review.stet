// Takes the statements through the model in order, and gives each one a verdict.
import ./changes { Effect }
import ./lexer { Source }
import ./parser { parse }
import ./policy { Policy }
import ./risks { Risks, assess }
import ./schema { Schema }

pub data Finding { effect: Effect, risks: Risks }

pub type Verdict = safe | risky(List<Finding>) | unchecked(reason: Text)

pub data Judged { source: Source, verdict: Verdict }

pub data Review { deployed: List<Judged>, release: List<Judged> }

pub fn check_release(deployed: [Source], release: [Source], rules: Policy) -> Review {
  var model = Schema()
  history = judge_all(edit model, deployed, rules)
  model.begin_release(rules.rows.keys())
  Review { deployed: history, release: judge_all(edit model, release, rules) }
}

pub fn Review.passes(self) -> Bool { @release.all(judged => judged.verdict is :safe) }

fn judge_all(edit model: Schema, sources: [Source], rules: Policy) -> List<Judged> {
  var judged = List<Judged>()
  for source in sources {
    judged.push(Judged { source, verdict: judge(edit model, source, rules) })
  }

  judged
}

fn judge(edit model: Schema, source: Source, rules: Policy) -> Verdict {
  if source.opens_file { model.end_transaction() }
  verdict = judge_sql(edit model, source.sql, rules)
  if verdict is :unchecked(_) { model.note_unchecked(source.sql) }
  verdict
}

fn judge_sql(edit model: Schema, sql: Str, rules: Policy) -> Verdict {
  statement = match parse(sql) {
    :parsed(understood) => understood
    :unparsed(reason) => return :unchecked(reason)
  }

  effects = model.apply(statement) catch mismatch { return :unchecked(mismatch.reason) }
  findings = effects
    .map(effect => Finding { effect, risks: assess(effect, rules) })
    .filter(finding => finding.risks.any())
  if findings.is_empty() { :safe } else { :risky(findings) }
}
