// Puts psql's commands, and other backslashes, in front of a statement that does harm.
import ./fixtures { review_of, verdicts }
import ./migrations { BadInput }

table Scrap     | text: Str {
  sql           | "alter table big add a int"
  command       | `\set a`
  backslash     | `\`
  string        | "'"
  name          | "\""
  dollars       | "$$"
  opens_comment | "/*"
  ends_comment  | "*/"
  dashes        | "--"
  semicolon     | ";"
  space         | " \t"
}

type Scraps = List<Scrap> where it.size <= 6

fn scrawl(scraps: [Scrap]) -> Text { scraps.map(scrap => scrap.text).join("") }

const signed = "-- migcheck:accept unchecked: seen"

test "a command ends its statement with its line, whatever it holds" (rest: Scraps) {
  end = each("\n", "\r\n", "\r")
  above = each("", "select 1{end}", "alter table big add a int{end}-- why{end}")
  statement = "{above}{each("", " \t")}\\{scrawl(rest)}"
  release = review_of("{signed}{end}{statement}{end}drop table big").release
  expect release.map(judged => (judged.source.sql, judged.is_accepted()))
    == [(statement.trim_start(), true), ("drop table big", false)]
}

test "wherever a backslash is, a sign-off never accepts the drop on the next line" (
  before: Scraps,
  after: Scraps,
) {
  // With no quote or comment around it, the backslash is psql's, and the drop may be run.
  opening = before.filter(scrap => scrap is :sql | :command | :backslash | :semicolon | :space)
  outcome = review_of(
    "{signed}\n{scrawl(opening)}\\{scrawl(after)}\ndrop table big;"
  ) catch BadInput(bad) {
    expect bad.problem.starts_with("new.sql:1: the next statement has a ")
    return
  }

  expect outcome.release.any(
    judged => judged.source.sql.contains("drop table big") and not judged.is_accepted()
  )
}

test "a backslash that follows a semicolon doesn't begin a command" {
  expect review_of("{signed}\n; \\echo {each("a", "it's")}") fails BadInput { .. }
}

test "a rollback's command isn't judged, and its quote hides nothing" {
  expect verdicts("-- +goose Down\n\\echo it's\n-- +goose Up\ntruncate big") == "loses"
}

test "a change that a backslash may hide raises doubts, whatever its statement begins with" {
  hidden = "delete from big returning id \\gset\nalter table big alter name type text"
  expect verdicts("alter table big alter name type varchar(30)", hidden) == "unchecked"
}
