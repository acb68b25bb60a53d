// Puts psql's commands, and other backslashes, in front of a statement that does harm.
import server/scenarios { CommandResult, run_command, write_file }
import ./fixtures { review_of, verdicts }
import ./machine { refusal, with_empty_disk }
import ./migrations { BadInput }

table Scrap     | text: Str {
  sql           | "alter table big add a int"
  command       | `\set a`
  backslash     | `\`
  string        | "'"
  name          | "\""
  dollars       | "$$"
  opens_comment | "/*"
  ends_comment  | "*/"
  dashes        | "--"
  semicolon     | ";"
  space         | " \t"
}

type Scraps = List<Scrap> where it.size <= 6

fn scrawl(scraps: [Scrap]) -> Text { scraps.map(scrap => scrap.text).join("") }

const signed = "-- migcheck:accept unchecked: seen"

test "a command ends its statement with its line, whatever it holds" (rest: Scraps) {
  end = each("\n", "\r\n", "\r")
  above = each("", "select 1{end}", "alter table big add a int{end}-- why{end}")
  statement = "{above}{each("", " \t")}\\{scrawl(rest)}"
  release = review_of("{signed}{end}{statement}{end}drop table big").release
  expect release.map(judged => (judged.source.sql, judged.is_accepted()))
    == [(statement.trim_start(), true), ("drop table big", false)]
}

test "wherever a backslash is, a sign-off never accepts the drop on the next line" (
  before: Scraps,
  after: Scraps,
) {
  // With no quote or comment around it, the backslash is psql's, and the drop may be run.
  opening = before.filter(scrap => scrap is :sql | :command | :backslash | :semicolon | :space)
  outcome = review_of(
    "{signed}\n{scrawl(opening)}\\{scrawl(after)}\ndrop table big;"
  ) catch BadInput(bad) {
    expect bad.problem.starts_with("new.sql:1: the next statement has a ")
    return
  }

  expect outcome.release.any(
    judged => judged.source.sql.contains("drop table big") and not judged.is_accepted()
  )
}

test "a backslash that follows a semicolon doesn't begin a command" {
  expect review_of("{signed}\n; \\echo {each("a", "it's")}") fails BadInput { .. }
}

test "a rollback's command isn't judged, and its quote hides nothing" {
  expect verdicts("-- +goose Down\n\\echo it's\n-- +goose Up\ntruncate big") == "loses"
}

test "a change that a backslash may hide raises doubts, whatever its statement begins with" {
  hidden = "delete from big returning id \\gset\nalter table big alter name type text"
  expect verdicts("alter table big alter name type varchar(30)", hidden) == "unchecked"
}

test "a sign-off for a psql command doesn't accept the next statement" with scenarios {
  with_empty_disk(() => {
    write_file(
      "m/1.sql",
      """
          \\echo Here's the start; users
        CREATE TABLE users (id bigint PRIMARY KEY, email varchar(255), nick text);

        """,
    )
    write_file(
      "m/2.sql",
      """
        -- migcheck:accept unchecked: stop at an error
        \\set ON_ERROR_STOP on
        DROP TABLE users;

        """,
    )
    stdout = """
      Already deployed but unchecked, so the schema may be incomplete:
        m/1.sql:1: \\echo Here's the start; users

      m/2.sql:2: \\set ON_ERROR_STOP on
        ACCEPTED: stop at an error
        UNCHECKED: the checker can't parse this kind of statement. Review it by hand.

      m/2.sql:3: DROP TABLE users
        LOSES DATA, BREAKS RUNNING CODE: It drops users with all its rows, and running code may still
        use it.
        Safer:
          1. Deploy code that no longer uses users.
          2. Back up any data in users that you may need.
          3. Drop it in a later release, once the old code has stopped.
               DROP TABLE users;

      2 statements in this release: 1 risky, 0 unchecked, 0 safe, 1 accepted.

      """
    expect run_command("m --from 2.sql") == CommandResult { exit_code: 1, stdout }
  })
}

test "a sign-off for a statement with a backslash in mid-line is refused" with scenarios {
  with_empty_disk(() => {
    write_file(
      "m/1.sql",
      "CREATE TABLE users (id bigint PRIMARY KEY, email varchar(255), nick text);\n",
    )
    write_file(
      "m/2.sql",
      """
        -- migcheck:accept unchecked: fresh statistics
        SELECT 'ANALYZE users' \\gexec
        DROP TABLE users;

        """,
    )
    expect run_command("m --from 2.sql") == refusal(
      "m/2.sql:1: the next statement has a backslash that doesn't begin its line, so it may hide "
        + "others and can't be signed off"
    )
  })
}

test "a psql command ends the statement above it, unless it's in a quote" with scenarios {
  with_empty_disk(() => {
    write_file(
      "m/1.sql",
      """
        CREATE TABLE plans (code varchar(10) PRIMARY KEY, price int);
        CREATE TABLE orders (code varchar(10) REFERENCES plans);

        """,
    )
    write_file(
      "m/2.sql",
      """
        -- migcheck:accept unchecked: fresh statistics
        SELECT 'ANALYZE plans'
        \\gexec
        ALTER TABLE plans ALTER code TYPE varchar(20);
        ALTER TABLE plans ALTER price TYPE bigint;
        COMMENT ON TABLE plans IS 'See
        \\docs';

        """,
    )
    write_file("rows.csv", "table,rows\nplans,10\norders,12000000\n")
    stdout = """
      m/2.sql:2: SELECT 'ANALYZE plans' \\gexec
        ACCEPTED: fresh statistics
        UNCHECKED: the checker can't parse this kind of statement. Review it by hand.

      4 statements in this release: 0 risky, 0 unchecked, 3 safe, 1 accepted.

      """
    expect run_command("m --from 2.sql --rows rows.csv") == CommandResult { exit_code: 0, stdout }
  })
}

test "a sign-off finds its statement past commands, lone semicolons and rollbacks" with scenarios {
  with_empty_disk(() => {
    write_file(
      "m/1.sql",
      "CREATE TABLE users (id bigint PRIMARY KEY, email varchar(255), nick text);\n",
    )
    write_file(
      "m/2.sql",
      """
        \\timing on
        BEGIN;; COMMIT
        -- +goose Down
        \\echo undo
        DROP TABLE users;
        -- +goose Up
        -- migcheck:accept unchecked: fresh statistics
        ;
        -- +goose Up
        \\set a 1 \\\\ ANALYZE users;
        -- migcheck:accept loses-data: only test rows
        TRUNCATE users

        """,
    )
    stdout = """
      m/2.sql:1: \\timing on
        UNCHECKED: the checker can't parse this kind of statement. Review it by hand.

      m/2.sql:10: \\set a 1 \\\\ ANALYZE users;
        ACCEPTED: fresh statistics
        UNCHECKED: the checker can't parse this kind of statement. Review it by hand.

      m/2.sql:12: TRUNCATE users
        ACCEPTED: only test rows
        LOSES DATA: It deletes every row of users.
        Safer:
          1. Back up users.
          2. Delete the rows that you no longer need in small batches, outside the migration.

      5 statements in this release: 0 risky, 1 unchecked, 2 safe, 2 accepted.

      """
    expect run_command("m --from 2.sql") == CommandResult { exit_code: 1, stdout }
  })
}
