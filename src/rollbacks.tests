// Migrations that have rollbacks in them, of which just what runs is judged.
import server/scenarios { CommandResult, run_command, write_file }
import ./fixtures { policy_with, review_of, verdicts }
import ./lexer { Source }
import ./machine { with_empty_disk }
import ./report

table Tool    | up: Str       | down: Str {
  goose       | "+goose Up"   | "+goose Down"
  sql_migrate | "+migrate Up" | "+migrate Down"
  dbmate      | "migrate:up"  | "migrate:down"
}

type Spelling = usual | tight | loose | with_options

fn marker(words: Str, spelling: Spelling) -> Text {
  match spelling {
    :usual => "-- {words}"
    :tight => "--{words.lower_ascii()}"
    :loose => " \t--  {words.upper_ascii().replace(" ", "\t ")} "
    :with_options => "-- {words} transaction:false; it's /* so"
  }
}

// Statements, most of which hold a marker's text where it isn't a marker.
table Sample     | sql: Str {
  plain          | "truncate big"
  string         | "a '\n-- +goose Down\n' '\n-- +goose Up\n'"
  escaped        | "a E'\\'\n-- migrate:down\n'"
  name           | "a \"\n-- +migrate Down\n\""
  dollars        | "a $$\n-- migrate:up\n$$"
  down_after_sql | "a -- +goose Down\nb"
  up_after_quote | "a '\n' -- +goose Up\nb"
}

// Text that's neither a statement nor a marker.
table Decoy       | text: Str {
  blank           | ""
  empty           | "--"
  bare            | "-- down"
  longer_down     | "-- migrate:downtime"
  longer_up       | "-- +goose Upgrade"
  half            | "-- +goose\n-- Down"
  joined          | "-- +gooseDown"
  parted          | "-- migrate: down"
  not_first       | "-- see +goose Down"
  three_dashes    | "--- +migrate Down"
  other_directive | "-- +goose StatementBegin"
  in_comment      | "/* /* */\n-- +goose Down\n*/"
  after_comment   | "/*\n*/ -- migrate:down"
  after_semicolon | "; -- migrate:up"
}

type Line =
  | marker(Tool, Spelling, is_down: Bool)
  | statement(Sample, omits_semicolon: Bool)
  | decoy(Decoy)

test "every statement outside a rollback gets a verdict, and no other does" (
  lines: List<Line>,
  is_from_windows: Bool,
) {
  var file = if is_from_windows { "\u{feff}" } else { "" }
  var is_rollback = false, expected = List<Source>(), unclosed_at: Int? = none
  for at, line in lines {
    match line {
      :marker(tool, spelling, is_down) => {
        file += marker(if is_down { tool.down } else { tool.up }, spelling)
        is_rollback = is_down
      }
      :statement(sample, omits_semicolon) => {
        is_unclosed = is_rollback and sample is :string | :dollars  // These quote an up marker.
        if unclosed_at is none and (is_unclosed or not is_rollback) {
          if is_unclosed { unclosed_at = file.size }
          expected.push(Source {
            file: "new.sql",
            line: file.count("\n") + 1,
            sql: sample.sql,
            opens_file: expected.is_empty(),
            section: if is_rollback { :rollback } else { :up },
            is_unclosed,
          })
        }

        file += sample.sql
        ends_anyway = at + 1 == lines.size or lines[at + 1] is :marker(_, _, _)
        if not (omits_semicolon and ends_anyway) { file += ";" }
      }
      :decoy(decoy) => file += decoy.text
    }

    file += if is_from_windows { "\r\n" } else { "\n" }
  }

  if unclosed_at is some(start) { expected[expected.size - 1].sql = file[start..] }
  expect review_of(file).release.map(judged => judged.source) == expected
}

// Between them, these change and read all that the checker remembers: tables, columns, indexes,
// constraints, the transaction, and the names in unchecked statements.
table Move     | sql: Str {
  create_table | "create table if not exists uncounted (id int)"
  drop_table   | "drop table if exists uncounted"
  rename_table | "alter table small rename to uncounted"
  add_column   | "alter table big add bio text"
  drop_column  | "alter table big drop if exists bio"
  widen        | "alter table big alter name type text"
  narrow       | "alter table big alter name type varchar(20)"
  create_index | "create unique index concurrently by_id on big (id)"
  drop_index   | "drop index if exists by_id"
  add_check    | "alter table big add constraint c check (id > 0) not valid"
  validate     | "alter table big validate constraint c"
  begin        | "begin"
  commit       | "commit"
  unparsed     | "update uncounted set bio = by_id"
}

type Stretch { tool: Tool, rollback: List<Move>, runs: Move }

fn with_rollbacks(file: [Stretch]) -> Text {
  var text = ""
  for stretch in file {
    rollback = stretch.rollback.map(move => move.sql).join("; ")
    text += "-- {stretch.tool.down}\n{rollback}\n-- {stretch.tool.up}\n{stretch.runs.sql};\n"
  }

  text
}

// Blank lines stand in for each rollback and its markers, so that the line numbers are the same.
fn without_rollbacks(file: [Stretch]) -> Text {
  file.map(stretch => "\n\n\n{stretch.runs.sql};\n").join("")
}

test "what a rollback would do never changes the report or whether it passes" (
  deployed: List<Stretch>,
  release: List<Stretch>,
) {
  outcome = review_of(with_rollbacks(release), "\n" + with_rollbacks(deployed))
  expected = review_of(without_rollbacks(release), "\n" + without_rollbacks(deployed))
  expect report.render(outcome, policy_with("")) == report.render(expected, policy_with(""))
  expect outcome.passes() == expected.passes()
}

test "what's never closed is unchecked even in a rollback" {
  start = "{each("", "drop table big ")}{each("'", "\"", "$$", "/*")}"
  unclosed = "{start}\n-- +goose Up\ntruncate big;"
  file = "\n-- +goose Down\ndrop table small;\n{unclosed}"
  expect verdicts(file) == "unchecked"
  expect review_of(file).release[0].source == Source {
    file: "new.sql",
    line: 4,
    sql: unclosed,
    opens_file: true,
    section: :rollback,
    is_unclosed: true,
  }

  expect review_of("", file).deployed.count(judged => judged.verdict is :unchecked(_)) == 1
  expect verdicts("drop table if exists small", file) == "loses breaks"
}

test "IF EXISTS isn't trusted about what a rollback's stray quote may hide" {
  // The stray quote pairs with the next, so the up section comes before the one that's left open.
  hidden = "\n-- migrate:down\nselect 'a;\n-- migrate:up\ncreate table t (a text default 'b');"
  expect verdicts("drop table if exists t", hidden) == "unchecked"
}

test "a marker's line may end with a lone CR, or with the file" {
  expect verdicts("truncate big\r-- migrate:down\rbegin\r-- migrate:up\rcommit\r-- migrate:down")
    == "loses; safe"
}

table Quote | opens: Str | closes: Str {
  string    | "'"        | "'"
  escaped   | "E'"       | "'"
  name      | "\""       | "\""
  dollars   | "$$"       | "$$"
  tagged    | "$f$"      | "$f$"
  comment   | "/*"       | "*/"
  nested    | "/* /*"    | "*/ */"
}

// What a rollback may be mistyped as.
type Scrap = opens(Quote) | closes(Quote) | move(Move) | semicolon | newline | dashes | backslash

fn scrawl(scraps: [Scrap]) -> Text {
  pieces: List<Str> = scraps.map(scrap => match scrap {
    :opens(quote) => quote.opens
    :closes(quote) => quote.closes
    :move(move) => move.sql
    :semicolon => ";"
    :newline => "\n"
    :dashes => "--"
    :backslash => "\\"
  })

  pieces.join(" ")
}

test "whatever is in a rollback, the statement after it is judged or part of an unchecked one" (
  rollback: List<Scrap>,
  later: List<Scrap>,
  tool: Tool,
  spelling: Spelling,
) {
  end = each("\n", "\r\n", "\r")
  rest = "{end}{marker(tool.up, spelling)}{end}truncate big; -- {scrawl(later)}"
  release = review_of("-- {tool.down}\n{scrawl(rollback)}{rest}").release
  expect release.first() is some(first) and match first.verdict {
    :risky(_) => first.source.sql == "truncate big"
    :unchecked(_) => first.source.sql.ends_with(rest)
    :safe => false
  }
}

// Each has a gap at the @, and the last three could be parsed if the right thing closed there.
const gapped: [Str] = [
  "@",
  "insert into big values (@)",
  "@ create table t (a text)",
  "create table t (a text default @)",
  "create table @ (a text)",
]

test "a rollback's quote that holds an up marker is treated like one that's never closed" {
  (tool, quote) = (each(Tool.all), each(Quote.all))
  (before, after) = each(gapped).cut('@')
  start = "{before}{quote.opens}\n-- {tool.up}"
  never_closed = "{start}\nalter table big alter name type text; "
  closed = "{never_closed}{quote.closes}{after else ""}"
  down = "\n-- {tool.down}\n"
  release = review_of(down + closed).release
  expect release.map(judged => judged.source.sql) == [closed]
  expect release[0].verdict == review_of(down + never_closed).release[0].verdict
  expect verdicts("alter table big alter name type varchar(30)", down + closed) == "unchecked"
}

test "a quote may close on the marker's own line" {
  quote = each(Quote.all)
  expect verdicts("-- +goose Down\n{quote.opens}\n-- +goose Up {quote.closes}\ntruncate big")
    == "unchecked"
}

test "a quote may hold any line, unless that's an up marker and the quote is in a rollback" {
  quote = each(Quote.all)
  line = each("-- +goose Down", "-- +goose Upgrade", "a -- +goose Up", "--- migrate:up")
  quoted = "{quote.opens}-- +goose Up\n{line}\n{quote.closes}"
  expect verdicts("-- +goose Down\n{quoted}\n-- +goose Up\ntruncate big") == "loses"
  expect verdicts(
    "-- +goose Down\n-- +goose Up\nselect {quote.opens}\n-- +goose Up\n{quote.closes}; truncate big"
  ) == "unchecked; loses"
}

test "a table that a deployed rollback would drop is still live" with scenarios {
  with_empty_disk(() => {
    write_file(
      "m/1.sql",
      """
        -- +goose Up
        CREATE TABLE sessions (id bigint, token text);
        -- +goose Down
        DROP TABLE sessions;

        """,
    )
    write_file(
      "m/2.sql",
      """
        -- +goose Up
        DROP TABLE IF EXISTS sessions;
        -- +goose Down
        CREATE TABLE sessions (id bigint, token text);

        """,
    )
    stdout = """
      m/2.sql:2: DROP TABLE IF EXISTS sessions
        LOSES DATA, BREAKS RUNNING CODE: It drops sessions with all its rows, and running code may
        still use it.
        Safer:
          1. Deploy code that no longer uses sessions.
          2. Back up any data in sessions that you may need.
          3. Drop it in a later release, once the old code has stopped.
               DROP TABLE sessions;

      1 statement in this release: 1 risky, 0 unchecked, 0 safe.

      """
    expect run_command("m --from 2.sql") == CommandResult { exit_code: 1, stdout }
  })
}

test "a deployed rollback hides neither a narrowed type nor a dropped column" with scenarios {
  with_empty_disk(() => {
    write_file("m/1.sql", "CREATE TABLE users (id bigint, email varchar(255));\n")
    write_file(
      "m/2.sql",
      """
        -- migrate:up
        ALTER TABLE users ALTER email TYPE text;
        ALTER TABLE users ADD COLUMN bio text;
        -- migrate:down
        ALTER TABLE users DROP COLUMN bio;
        ALTER TABLE users ALTER email TYPE varchar(255);

        """,
    )
    write_file(
      "m/3.sql",
      """
        -- migrate:up
        ALTER TABLE users ALTER email TYPE varchar(300);
        ALTER TABLE users DROP COLUMN IF EXISTS bio;
        -- migrate:down
        ALTER TABLE users ADD COLUMN bio text;
        ALTER TABLE users ALTER email TYPE text;

        """,
    )
    write_file("rows.csv", "table,rows\nusers,500\n")
    stdout = """
      m/3.sql:2: ALTER TABLE users ALTER email TYPE varchar(300)
        LOSES DATA, BREAKS RUNNING CODE: It changes email from text to varchar(300), which can't hold
        every value.
        Safer:
          1. Add email_new as a plain column that allows nulls.
               ALTER TABLE users ADD COLUMN email_new varchar(300);
          2. Deploy code that writes to both columns.
          3. Copy email to email_new in small batches, and check that every value arrives intact.
          4. Give email_new the old column's default, constraints and indexes.
          5. Deploy code that no longer uses email.
          6. Back up any data in email that you may need.
          7. Drop it in a later release, once the old code has stopped.
               ALTER TABLE users DROP COLUMN email;

      m/3.sql:3: ALTER TABLE users DROP COLUMN IF EXISTS bio
        LOSES DATA, BREAKS RUNNING CODE: It drops bio with all its values.
        Safer:
          1. Deploy code that no longer uses bio.
          2. Back up any data in bio that you may need.
          3. Drop it in a later release, once the old code has stopped.
               ALTER TABLE users DROP COLUMN bio;

      2 statements in this release: 2 risky, 0 unchecked, 0 safe.

      """
    expect run_command("m --from 3.sql --rows rows.csv") == CommandResult { exit_code: 1, stdout }
  })
}

test "a rollback isn't listed or counted, and its marker ends a statement" with scenarios {
  with_empty_disk(() => {
    write_file(
      "m/1.sql",
      """
        -- +migrate Up
        CREATE TABLE orders (id bigint, note text);
        -- +migrate Down
        DELETE FROM orders;
        DROP TABLE orders;

        """,
    )
    write_file(
      "m/2.sql",
      """
        -- +migrate Up notransaction\r
        CREATE INDEX CONCURRENTLY by_note ON orders (note)\r
          --+MIGRATE   down notransaction\r
        DROP INDEX by_note;\r
        TRUNCATE orders;\r

        """,
    )
    write_file("rows.csv", "table,rows\norders,12000000\n")
    stdout = "1 statement in this release: 0 risky, 0 unchecked, 1 safe.\n"
    expect run_command("m --from 2.sql --rows rows.csv") == CommandResult { exit_code: 0, stdout }
  })
}

test "what precedes and follows a rollback is judged, on its own lines" with scenarios {
  with_empty_disk(() => {
    write_file("m/1.sql", "CREATE TABLE orders (id bigint, note text);\n")
    write_file(
      "m/2.sql",
      """
        SET lock_timeout = '2s';
        -- migrate:down
        DROP INDEX by_note;
        -- migrate:up transaction:false
        CREATE INDEX by_note ON orders (note);

        """,
    )
    write_file("rows.csv", "table,rows\norders,12000000\n")
    stdout = """
      m/2.sql:5: CREATE INDEX by_note ON orders (note)
        BLOCKS WRITES: It builds the index by_note from every row. The operation create_index blocks
        writes, and orders has a row count of 12,000,000.
        Safer:
          1. Build the index concurrently, outside any transaction.
               CREATE INDEX CONCURRENTLY by_note ON orders (note);
          2. If that fails, drop the invalid index that it leaves, and try again.

      2 statements in this release: 1 risky, 0 unchecked, 1 safe.

      """
    expect run_command("m --from 2.sql --rows rows.csv") == CommandResult { exit_code: 1, stdout }
  })
}

test "what only looks like a marker hides nothing" with scenarios {
  with_empty_disk(() => {
    write_file("m/1.sql", "CREATE TABLE logs (id bigint);\n")
    write_file(
      "m/2.sql",
      """
        -- down
        -- migrate:downtime is short
        /*
        -- +goose Down
        */
        ALTER TABLE logs ADD a text DEFAULT '
        -- migrate:down
        ';
        ALTER TABLE logs ADD b text DEFAULT $$
        -- +migrate Down
        $$; -- +goose Down
        TRUNCATE logs;

        """,
    )
    stdout = """
      m/2.sql:12: TRUNCATE logs
        LOSES DATA: It deletes every row of logs.
        Safer:
          1. Back up logs.
          2. Delete the rows that you no longer need in small batches, outside the migration.

      3 statements in this release: 1 risky, 0 unchecked, 2 safe.

      """
    expect run_command("m --from 2.sql") == CommandResult { exit_code: 1, stdout }
  })
}

test "a table stays new although its rollback would drop it" with scenarios {
  with_empty_disk(() => {
    write_file(
      "m/1.sql",
      """
        -- +goose Up
        CREATE TABLE logs (id bigint);
        -- +goose Down
        DROP TABLE logs;

        """,
    )
    write_file(
      "m/2.sql",
      """
        -- +goose Up
        -- +goose StatementBegin
        CREATE TABLE tags (name text);
        -- +goose StatementEnd
        -- +goose Down
        -- +goose StatementBegin
        DROP TABLE tags;
        -- +goose StatementEnd

        """,
    )
    write_file("m/3.sql", "CREATE INDEX by_name ON tags (name);\nCLUSTER logs;\n")
    stdout = """
      m/3.sql:2: CLUSTER logs
        UNCHECKED: the checker can't parse this kind of statement. Review it by hand.

      3 statements in this release: 0 risky, 1 unchecked, 2 safe.

      """
    expect run_command("m --from 2.sql") == CommandResult { exit_code: 1, stdout }
  })
}

test "two stray quotes don't hide the up section between them" with scenarios {
  with_empty_disk(() => {
    write_file("m/1.sql", "CREATE TABLE users (id bigint, nick text);\n")
    write_file(
      "m/2.sql",
      "-- +goose Down\nselect 'a;\n-- +goose Up\nDROP TABLE users; -- it's old\n",
    )
    stdout = """
      m/2.sql:2: select 'a; -- +goose Up DROP TABLE users; -- it's old
        UNCHECKED: the checker can't parse this kind of statement. Review it by hand.

      1 statement in this release: 0 risky, 1 unchecked, 0 safe.

      """
    expect run_command("m --from 2.sql") == CommandResult { exit_code: 1, stdout }
  })
}
