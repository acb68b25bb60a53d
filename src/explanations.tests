import server/scenarios { CommandResult, run_command, write_file }
import ./csv_rows { BadRow }
import ./disguises { hide }
import ./machine { expect_refused, refusal, with_empty_disk, with_plans }

const files: [(Str, Str)] = [
  ("m/a/1.sql", "vacuum;\nbegin; analyze;\nvacuum; analyze;\ncommit;\ndrop\ntable t;"),
  ("m/b/1.sql", "-- migrate:down\nvacuum;\nselect '\n-- migrate:up\n';"),
  ("m/2.sql", "select $$; drop table t"),
  ("m/release.sql", "vacuum"),
]

fn explained(rows: Str) -> List<Source> {
  apply("file,line,sql\n{rows}", files.map(((path, sql)) => Migration(path, sql)), 3, Policy {})
}

fn first_file(rows: Str) -> Text {
  sources = explained(rows).filter(source => source.file == "m/a/1.sql")
  sources
    .map(source => "{if source.opens_file { "^" } else { "" }}{source.line} {source.sql}")
    .join(", ")
}

test "just the unchecked statement is replaced, by statements on its line" {
  expect first_file(" a/1.sql , 5 ,\nm/a/1.sql,2,\"one;\n-- migcheck:a\ntwo, three\"")
    == "^1 vacuum, 2 begin, 2 one, 2 two, three, 3 vacuum, 3 analyze, 4 commit"
}

test "a file is opened by whichever statement now comes first" {
  expect first_file("a/1.sql,1,one; two").starts_with("^1 one, 1 two, 2 begin")
  expect first_file("a/1.sql,1,-- nothing").starts_with("^2 begin, 2 analyze")
}

test "a rollback in a row ends with its cell" {
  expect first_file("a/1.sql,1,\"one\n-- migrate:down\ntwo\"").starts_with("^1 one, 2 begin")
}

test "a row for the release is ignored" {
  expect explained("release.sql,1,\nrelease.sql,1,'\nrelease.sql,9,one") == explained("")
}

fn refusal_of(rows: Str) -> Text {
  _ = explained(rows) catch e { return "{e}" }
  "not refused"
}

test "a row that can't be used is refused, with its place" {
  (row, problem) = each(
    ("3.sql,1,", "3.sql:1: none of the migrations"),
    ("ase.sql,1,", "ase.sql:1: none of the migrations"),
    (",1,", ":1: none of the migrations"),
    ("1.sql,1,", "1.sql:1: more than one migration"),
    ("a/1.sql,one,", "a/1.sql:one: `one` isn't a line's number"),
    ("m/a/1.sql,01,", "m/a/1.sql:01: an earlier row has the same place"),
    ("a/1.sql,0,", "a/1.sql:0: no statement"),
    ("a/1.sql,4,", "a/1.sql:4: no statement"),
    ("a/1.sql,6,", "a/1.sql:6: no statement"),
    ("b/1.sql,2,", "b/1.sql:2: no statement"),
    ("a/1.sql,3,", "a/1.sql:3: more than one unchecked statement"),
    ("b/1.sql,3,", "b/1.sql:3: the statement has a quote"),
    ("2.sql,1,", "2.sql:1: the statement has a quote"),
    ("a/1.sql,2,one; two '; three", "a/1.sql:2: the row's SQL has a quote"),
  )
  expect refusal_of("a/1.sql,1,\n{row}").starts_with("line 3: {problem}")
}

test "what may be explained goes by the history without any explanation" {
  // The first row would make the drop fit, but it's listed without the rows.
  expect not first_file("a/1.sql,1,create table t ()\na/1.sql,5,").contains("drop")

  // This row makes the second CREATE TABLE unchecked, but it isn't listed without the rows.
  all = [Migration("1.sql", "vacuum;\ncreate table t ()")]
  expect apply(
    "file,line,sql\n1.sql,1,create table t ()\n1.sql,2,",
    all,
    1,
    Policy {},
  ) fails BadRow { line: 3, .. }
}

table Move | sql: Str {
  create   | "create table u (a int)"
  alter    | "alter table t add b text, alter a type text"
  begin    | "begin"
  rollback | "rollback"
  unparsed | "select ';'"
}

// What a file has in place of a row's SQL. Each is unchecked, for a different reason.
table Cover | sql: Str {
  block     | hide("alter table t drop a; drop table u")
  misfit    | "drop table absent"
}

type Moves = List<Move> where it.size <= 3
type Line = plain(Move) | explained(Cover, Moves)
type Lines = List<Line> where it.size <= 4
type History = List<Lines> where it.size <= 3

test "an explained history is just what it would be if the files held that SQL" (history: History) {
  start = Migration("0.sql", "create table t (a varchar(5))")
  var covered: List<Migration> = [start], rewritten: List<Migration> = [start], rows = ""
  for index, lines in history {
    path = "{index + 1}.sql"
    var covered_text = "", rewritten_text = ""
    for at, line in lines {
      match line {
        :plain(move) => {
          covered_text += "{move.sql};\n"
          rewritten_text += "{move.sql};\n"
        }
        :explained(cover, moves) => {
          covered_text += "{cover.sql};\n"
          rewritten_text += moves.map(move => "{move.sql};").join(" ") + "\n"
          rows = "{path},{at + 1},\"{moves.map(move => move.sql).join(";\n")}\"\n" + rows
        }
      }
    }

    covered.push(Migration(path, covered_text))
    rewritten.push(Migration(path, rewritten_text))
  }

  expect apply("file,line,sql\n{rows}", covered, covered.size, Policy {})
    == migrations.statements_of(rewritten)
}

test "a release is judged by what the explained statements did" with scenarios {
  with_plans(() => {
    write_file(
      "m/2_fn.sql",
      """
        DROP FUNCTION IF EXISTS touch() CASCADE;
        GRANT SELECT ON users TO reports;

        """,
    )
    write_file(
      "m/3_do.sql",
      """
        -- Widen email.
        DO $$ BEGIN
          ALTER TABLE users ALTER email TYPE text, ADD bio varchar(80);
        END $$;

        """,
    )
    write_file(
      "m/4_new.sql",
      """
        ALTER TABLE plans ALTER name TYPE text;
        ALTER TABLE users ALTER bio TYPE text;
        ALTER TABLE users ALTER email TYPE varchar(300);
        ANALYZE users;

        """,
    )
    write_file(
      "explain.csv",
      """
        file,line,sql
        2_fn.sql,1,
        m/3_do.sql,2,"ALTER TABLE users ALTER email TYPE text, ADD bio varchar(80)"
        4_new.sql,4,

        """,
    )
    stdout = """
      m/4_new.sql:3: ALTER TABLE users ALTER email TYPE varchar(300)
        LOSES DATA, BLOCKS WRITES, BREAKS RUNNING CODE: It changes email from text to varchar(300),
        which can't hold every value. The operation rewrite_type blocks writes, and users has a row
        count of 2,000,000.
        Safer:
          1. Add email_new as a plain column that allows nulls.
               ALTER TABLE users ADD COLUMN email_new varchar(300);
          2. Deploy code that writes to both columns.
          3. Copy email to email_new in small batches, and check that every value arrives intact.
          4. Give email_new the old column's default, constraints and indexes.
          5. Deploy code that no longer uses email.
          6. Back up any data in email that you may need.
          7. Drop it in a later release, once the old code has stopped.
               ALTER TABLE users DROP COLUMN email;

      m/4_new.sql:4: ANALYZE users
        UNCHECKED: the checker can't parse this kind of statement. Review it by hand.

      4 statements in this release: 1 risky, 1 unchecked, 2 safe.

      """
    expect run_command("m --from 4_new.sql --rows rows.csv --explain explain.csv")
      == CommandResult { exit_code: 1, stdout }
  })
}

test "an explanation of a statement that was checked is refused" with scenarios {
  with_plans(() => {
    write_file(
      "m/2_fn.sql",
      """
        DROP FUNCTION IF EXISTS touch() CASCADE;
        GRANT SELECT ON users TO reports;

        """,
    )
    write_file("m/3_new.sql", "DROP TABLE IF EXISTS plans;\n")
    write_file(
      "explain.csv",
      """
        file,line,sql
        2_fn.sql,1,
        1_init.sql,2,

        """,
    )
    expect run_command("m --from 3_new.sql --rows rows.csv --explain explain.csv") == refusal(
      "explain.csv: line 3: 1_init.sql:2: no statement that's deployed but unchecked begins there"
    )
  })
}

test "explanations that can't be read are refused" with scenarios {
  with_plans(() => {
    write_file("m/2_age.sql", "ALTER TABLE users ADD age smallint;")
    command = "m --from 2_age.sql --explain"
    expect run_command("{command} why.csv") == refusal("why.csv: no such file or folder")
    expect run_command("{command} rows.csv")
      == refusal("rows.csv: line 1: expected the header `file,line,sql`")
    write_file("why.csv", "file,line,sql\n1_init.sql,1{each("", ",a,b")}\n")
    expect run_command("{command} why.csv")
      == refusal("why.csv: a row has a different number of cells than the header, on line 2")
    write_file("why.csv", "file,line,sql\n1_init.sql,1,\"a\n")
    expect_refused(run_command("{command} why.csv"), ["why.csv: ", "line 2"])
  })
}

test "an explanation replaces all of a statement with a backslash in mid-line" with scenarios {
  with_empty_disk(() => {
    write_file(
      "m/1.sql",
      """
        CREATE TABLE users (id bigint PRIMARY KEY, email varchar(255), nick text);
        SELECT now() AS began \\gset
        ALTER TABLE users ALTER email TYPE varchar(280);

        """,
    )
    write_file("m/2.sql", "ALTER TABLE users ALTER email TYPE varchar(300);\n")
    write_file(
      "explain.csv",
      "file,line,sql\n1.sql,2,ALTER TABLE users ALTER email TYPE varchar(280)\n",
    )
    stdout = "1 statement in this release: 0 risky, 0 unchecked, 1 safe.\n"
    expect run_command("m --from 2.sql --explain explain.csv")
      == CommandResult { exit_code: 0, stdout }
  })
}
