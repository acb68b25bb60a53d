// A small deployed schema, for the tests of several modules.
import ./lexer { split_statements }
import ./migrations { Migration }
import ./policy { Policy }
import ./review { Review, Verdict }
import ./sign_offs

const history = """
  create table big (id int not null, name varchar(20), plan text not null default 'free');
  create table small (id int, name varchar(20));
  create table uncounted (id int);
  """

pub fn policy_with(blocking: Str) -> Policy {
  Policy {
    rows: policy.parse_row_counts("table,rows\nbig,5000000\nsmall,0\nstray,5000000"),
    blocking: policy.parse_blocking("operation,blocks_writes\n{blocking}"),
  }
}

pub fn review_of(release: Str, deployed: Str = "", blocking: Str = "") -> Review {
  review.check_release(
    split_statements("old.sql", history + deployed),
    split_statements("new.sql", release),
    policy_with(blocking),
    sign_offs.read([Migration("new.sql", release)]),
  )
}

// This is for tests that have a schema and row counts of their own.
pub fn review_from_scratch(deployed: Str, release: Str, rules: Policy = Policy {}) -> Review {
  review.check_release(split_statements("1", deployed), split_statements("2", release), rules)
}

pub fn last_verdict(outcome: Review) -> Verdict {
  outcome.release.last()?.verdict else panic("the release has a statement")
}

pub fn summary(verdict: Verdict) -> Text {
  findings = match verdict {
    :safe => return "safe"
    :unchecked(_) => return "unchecked"
    :risky(found) => found
  }

  var words = List<Str>()
  if findings.any(finding => finding.risks.loses_data) { words.push("loses") }
  if findings.any(finding => finding.risks.blocks_writes) { words.push("blocks") }
  if findings.any(finding => finding.risks.breaks_code) { words.push("breaks") }
  words.join(" ")
}

// Returns each statement's verdict, as in "safe; loses breaks".
pub fn verdicts(release: Str, deployed: Str = "", blocking: Str = "") -> Text {
  review_of(release, deployed, blocking).release.map(judged => summary(judged.verdict)).join("; ")
}
