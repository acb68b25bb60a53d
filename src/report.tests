import ./disguises { hide }
import ./fixtures { policy_with, review_of }

fn report_on(release: Str, deployed: Str = "", blocking: Str = "") -> Text {
  render(review_of(release, deployed, blocking), policy_with(blocking))
}

fn says(report: Str, sentence: Str) -> Bool { report.words().list().join(" ").contains(sentence) }

test "a report names each statement that isn't safe" {
  release = "alter table big add a int;\nalter table big\n  drop name;\nvacuum full big;"
  expect report_on(release, deployed: "create view v as select 1") == """
    Already deployed but unchecked, so the schema may be incomplete:
      old.sql:3: create view v as select 1

    new.sql:2: alter table big drop name
      LOSES DATA, BREAKS RUNNING CODE: It drops name with all its values.
      Safer:
        1. Deploy code that no longer uses name.
        2. Back up any data in name that you may need.
        3. Drop it in a later release, once the old code has stopped.
             ALTER TABLE big DROP COLUMN name;

    new.sql:4: vacuum full big
      UNCHECKED: the checker can't parse this kind of statement. Review it by hand.

    3 statements in this release: 1 risky, 1 unchecked, 1 safe.

    """
}

test "a blocking finding says why the table counts as large" {
  expect says(
    report_on("alter table big alter id type int8"),
    "rewrite_type blocks writes, and big has a row count of 5,000,000.",
  )
  expect says(report_on("alter table uncounted alter id type int8"), "uncounted has no row count")
}

test "a foreign key that's checked again is named, with its own table" {
  report = report_on(
    "alter table small alter id type int8",
    "alter table small add primary key (id); alter table big add foreign key (id) references small",
  )
  expect says(report, "big_id_fkey refers to, so every row of big is checked again.")
  expect says(report, "ALTER TABLE big DROP CONSTRAINT big_id_fkey; 2. Add it again")
}

test "every kind of finding names its statement, and gives a safer sequence" {
  deployed = """
    create unique index i on big (id);
    alter table big add a int, add constraint c check (a is not null), add constraint d check (a > 0) not valid
    """
  sql = each(
    "drop table big",
    "truncate big",
    "alter table big rename to large",
    "alter table big add b int",
    "alter table big add b int default 0",
    "alter table big drop name",
    "alter table big rename name to title",
    "alter table big alter name type text",
    "alter table big alter name type text using upper(name)",
    "alter table big add b int, alter b type int8",
    "alter table big alter name set not null",
    "alter table big alter a set not null",
    "alter table big alter id drop not null",
    "alter table big alter id set default 0",
    "alter table big alter plan drop default",
    "create index concurrently on big (name)",
    "drop index i",
    "alter table big add unique using index i",
    "alter table big validate constraint d",
    "alter table big drop constraint c",
  )
  everything = policy.Operation.all.map(operation => "{operation.name},yes").join("\n")
  report = report_on(sql, deployed, blocking: everything)
  :risky(findings) = review_of(sql, deployed, everything).release[0].verdict else panic("it blocks")
  expect report.starts_with("new.sql:1: {sql}\n")
  expect report.count("BLOCKS WRITES") == findings.size
  expect report.count("\n  Safer:\n    1. ") == findings.size
}

test "an advised step that blocks by the user's table says so" {
  expect says(report_on("alter table big add a serial", blocking: "add_column,yes"), "blocks too")
  expect not says(report_on("alter table big add a serial"), "blocks too")
}

test "advised SQL is put on one line" {
  expect report_on("alter table big add a real default 1 + -- jitter\n random()")
    .contains("SET DEFAULT 1 + random();")
}

test "a migration can't send control characters to the terminal" {
  expect not report_on("select '\u{1b}[2J'").contains("\u{1b}")
}

test "the advice for a new column's constraint begins with the column" {
  expect says(report_on("alter table big add a int unique"), "1. Add the column without")
}

test "a check that the checker can't work out is only said to be a possible demand" {
  expect says(report_on("alter table small add check (id is not null)"), "It makes id required.")
  expect says(
    report_on("alter table small add check (coalesce(id, 0) > 0)"),
    "It may make id required.",
  )
}

test "a reason is wrapped like a finding, and can't send control characters" {
  reason = "{"so very ".repeat(12)}old\tand\u{1b}unused"
  expect report_on("-- migcheck:accept unchecked: {reason}\nvacuum") == """
    new.sql:2: vacuum
      ACCEPTED: so very so very so very so very so very so very so very so very so very so very so
      very so very old and\u{fffd}unused
      UNCHECKED: the checker can't parse this kind of statement. Review it by hand.

    1 statement in this release: 0 risky, 0 unchecked, 0 safe, 1 accepted.

    """
}

// Between them, these draw every concern, and depend on the schema, the locks and the doubts.
table Move  | sql: Str {
  add       | "alter table big add if not exists bio text"
  drop      | "alter table big drop if exists name"
  rename    | "alter table small rename to tiny"
  empty     | "truncate small"
  index     | "create index on big (id)"
  widen     | "alter table big alter name type text"
  narrow    | "alter table big alter name type varchar(5)"
  several   | "alter table big drop plan, add unique (id)"
  add_check | "alter table big add constraint c check (id > 0) not valid"
  validate  | "alter table big validate constraint c"
  commit    | "commit"
  hidden    | hide("alter table big alter name type text")
}

// Each word of a sign-off, and the label that the report has for it.
const labeled: [(Str, Str)] = [
  ("loses-data", "LOSES DATA"),
  ("blocks-writes", "BLOCKS WRITES"),
  ("breaks-code", "BREAKS RUNNING CODE"),
  ("unchecked", "UNCHECKED"),
]

type Steps = List<(Move, [Bool; 4])> where it.size <= 6

test "sign-offs add a line to each statement's report, and change only the totals" (steps: Steps) {
  unsigned = report_on(steps.map(((move, _)) => "\n{move.sql};\n").join(""))
  blocks = unsigned.split_text("\n\n").list()
  var release = "", expected = "", risky = 0, unchecked = 0, safe = 0, accepted = 0
  for at, (move, is_named) in steps {
    named = [0, 1, 2, 3].filter(index => is_named[index]).map(index => labeled[index].0)
    if not named.is_empty() {
      release += "-- migcheck:accept {named.reversed().join(",")}: r{at}"
    }

    release += "\n{move.sql};\n"

    title = "new.sql:{2 * at + 2}: {move.sql}\n"
    details = blocks.filter_map(block => block.strip_prefix(title)).first() else {
      safe += 1
      continue
    }

    left_out = labeled.filter(((word, label)) => details.contains(label) and not named.has(word))
    expected += title
    if left_out.is_empty() {
      expected += "  ACCEPTED: r{at}\n"
      accepted += 1
    } else {
      words = left_out.map(pair => pair.0).join(", ")
      if not named.is_empty() {
        expected += "  NOT ACCEPTED: the sign-off leaves out {words}.\n"
      }

      if details.contains("UNCHECKED") { unchecked += 1 } else { risky += 1 }
    }

    expected += "{details}\n\n"
  }

  expected += "{steps.size.with_noun("statement", "statements")} in this release: {risky} risky, "
    + "{unchecked} unchecked, {safe} safe{if accepted > 0 { ", {accepted} accepted" } else { "" }}.\n"
  expect report_on(release) == expected
  expect review_of(release).passes() == (risky + unchecked == 0)
}
