// Draws migrations that have rollbacks in them, and expects just what runs to be judged.
import ./fixtures { policy_with, review_of, verdicts }
import ./lexer { Source }
import ./report

table Tool    | up: Str       | down: Str {
  goose       | "+goose Up"   | "+goose Down"
  sql_migrate | "+migrate Up" | "+migrate Down"
  dbmate      | "migrate:up"  | "migrate:down"
}

type Spelling = usual | tight | loose | with_options

fn marker(words: Str, spelling: Spelling) -> Text {
  match spelling {
    :usual => "-- {words}"
    :tight => "--{words.lower_ascii()}"
    :loose => " \t--  {words.upper_ascii().replace(" ", "\t ")} "
    :with_options => "-- {words} transaction:false; it's /* so"
  }
}

// Statements, most of which hold a marker's text where it isn't a marker.
table Sample     | sql: Str {
  plain          | "truncate big"
  string         | "a '\n-- +goose Down\n' '\n-- +goose Up\n'"
  escaped        | "a E'\\'\n-- migrate:down\n'"
  name           | "a \"\n-- +migrate Down\n\""
  dollars        | "a $$\n-- migrate:up\n$$"
  down_after_sql | "a -- +goose Down\nb"
  up_after_quote | "a '\n' -- +goose Up\nb"
}

// Text that's neither a statement nor a marker.
table Decoy       | text: Str {
  blank           | ""
  empty           | "--"
  bare            | "-- down"
  longer_down     | "-- migrate:downtime"
  longer_up       | "-- +goose Upgrade"
  half            | "-- +goose\n-- Down"
  joined          | "-- +gooseDown"
  parted          | "-- migrate: down"
  not_first       | "-- see +goose Down"
  three_dashes    | "--- +migrate Down"
  other_directive | "-- +goose StatementBegin"
  in_comment      | "/* /* */\n-- +goose Down\n*/"
  after_comment   | "/*\n*/ -- migrate:down"
  after_semicolon | "; -- migrate:up"
}

type Line =
  | marker(Tool, Spelling, is_down: Bool)
  | statement(Sample, omits_semicolon: Bool)
  | decoy(Decoy)

test "every statement outside a rollback gets a verdict, and no other does" (
  lines: List<Line>,
  is_from_windows: Bool,
) {
  var file = if is_from_windows { "\u{feff}" } else { "" }
  var is_rollback = false, expected = List<Source>(), unclosed_at: Int? = none
  for at, line in lines {
    match line {
      :marker(tool, spelling, is_down) => {
        file += marker(if is_down { tool.down } else { tool.up }, spelling)
        is_rollback = is_down
      }
      :statement(sample, omits_semicolon) => {
        is_unclosed = is_rollback and sample is :string | :dollars  // These quote an up marker.
        if unclosed_at is none and (is_unclosed or not is_rollback) {
          if is_unclosed { unclosed_at = file.size }
          expected.push(Source {
            file: "new.sql",
            line: file.count("\n") + 1,
            sql: sample.sql,
            opens_file: expected.is_empty(),
            section: if is_rollback { :rollback } else { :up },
            is_unclosed,
          })
        }

        file += sample.sql
        ends_anyway = at + 1 == lines.size or lines[at + 1] is :marker(_, _, _)
        if not (omits_semicolon and ends_anyway) { file += ";" }
      }
      :decoy(decoy) => file += decoy.text
    }

    file += if is_from_windows { "\r\n" } else { "\n" }
  }

  if unclosed_at is some(start) { expected[expected.size - 1].sql = file[start..] }
  expect review_of(file).release.map(judged => judged.source) == expected
}

// Between them, these change and read all that the checker remembers: tables, columns, indexes,
// constraints, the transaction, and the names in unchecked statements.
table Move     | sql: Str {
  create_table | "create table if not exists uncounted (id int)"
  drop_table   | "drop table if exists uncounted"
  rename_table | "alter table small rename to uncounted"
  add_column   | "alter table big add bio text"
  drop_column  | "alter table big drop if exists bio"
  widen        | "alter table big alter name type text"
  narrow       | "alter table big alter name type varchar(20)"
  create_index | "create unique index concurrently by_id on big (id)"
  drop_index   | "drop index if exists by_id"
  add_check    | "alter table big add constraint c check (id > 0) not valid"
  validate     | "alter table big validate constraint c"
  begin        | "begin"
  commit       | "commit"
  unparsed     | "update uncounted set bio = by_id"
}

type Stretch { tool: Tool, rollback: List<Move>, runs: Move }

fn with_rollbacks(file: [Stretch]) -> Text {
  var text = ""
  for stretch in file {
    rollback = stretch.rollback.map(move => move.sql).join("; ")
    text += "-- {stretch.tool.down}\n{rollback}\n-- {stretch.tool.up}\n{stretch.runs.sql};\n"
  }

  text
}

// Blank lines stand in for each rollback and its markers, so that the line numbers are the same.
fn without_rollbacks(file: [Stretch]) -> Text {
  file.map(stretch => "\n\n\n{stretch.runs.sql};\n").join("")
}

test "what a rollback would do never changes the report or whether it passes" (
  deployed: List<Stretch>,
  release: List<Stretch>,
) {
  outcome = review_of(with_rollbacks(release), "\n" + with_rollbacks(deployed))
  expected = review_of(without_rollbacks(release), "\n" + without_rollbacks(deployed))
  expect report.render(outcome, policy_with("")) == report.render(expected, policy_with(""))
  expect outcome.passes() == expected.passes()
}

test "what's never closed is unchecked even in a rollback" {
  start = "{each("", "drop table big ")}{each("'", "\"", "$$", "/*")}"
  unclosed = "{start}\n-- +goose Up\ntruncate big;"
  file = "\n-- +goose Down\ndrop table small;\n{unclosed}"
  expect verdicts(file) == "unchecked"
  expect review_of(file).release[0].source == Source {
    file: "new.sql",
    line: 4,
    sql: unclosed,
    opens_file: true,
    section: :rollback,
    is_unclosed: true,
  }

  expect review_of("", file).deployed.count(judged => judged.verdict is :unchecked(_)) == 1
  expect verdicts("drop table if exists small", file) == "loses breaks"
}

test "IF EXISTS isn't trusted about what a rollback's stray quote may hide" {
  // The stray quote pairs with the next, so the up section comes before the one that's left open.
  hidden = "\n-- migrate:down\nselect 'a;\n-- migrate:up\ncreate table t (a text default 'b');"
  expect verdicts("drop table if exists t", hidden) == "unchecked"
}

test "a marker's line may end with a lone CR, or with the file" {
  expect verdicts("truncate big\r-- migrate:down\rbegin\r-- migrate:up\rcommit\r-- migrate:down")
    == "loses; safe"
}

table Quote | opens: Str | closes: Str {
  string    | "'"        | "'"
  escaped   | "E'"       | "'"
  name      | "\""       | "\""
  dollars   | "$$"       | "$$"
  tagged    | "$f$"      | "$f$"
  comment   | "/*"       | "*/"
  nested    | "/* /*"    | "*/ */"
}

// What a rollback may be mistyped as.
type Scrap = opens(Quote) | closes(Quote) | move(Move) | semicolon | newline | dashes | backslash

fn scrawl(scraps: [Scrap]) -> Text {
  pieces: List<Str> = scraps.map(scrap => match scrap {
    :opens(quote) => quote.opens
    :closes(quote) => quote.closes
    :move(move) => move.sql
    :semicolon => ";"
    :newline => "\n"
    :dashes => "--"
    :backslash => "\\"
  })

  pieces.join(" ")
}

test "whatever is in a rollback, the statement after it is judged or part of an unchecked one" (
  rollback: List<Scrap>,
  later: List<Scrap>,
  tool: Tool,
  spelling: Spelling,
) {
  end = each("\n", "\r\n", "\r")
  rest = "{end}{marker(tool.up, spelling)}{end}truncate big; -- {scrawl(later)}"
  release = review_of("-- {tool.down}\n{scrawl(rollback)}{rest}").release
  expect release.first() is some(first) and match first.verdict {
    :risky(_) => first.source.sql == "truncate big"
    :unchecked(_) => first.source.sql.ends_with(rest)
    :safe => false
  }
}

// Each has a gap at the @, and the last three could be parsed if the right thing closed there.
const gapped: [Str] = [
  "@",
  "insert into big values (@)",
  "@ create table t (a text)",
  "create table t (a text default @)",
  "create table @ (a text)",
]

test "a rollback's quote that holds an up marker is treated like one that's never closed" {
  (tool, quote) = (each(Tool.all), each(Quote.all))
  (before, after) = each(gapped).cut('@')
  start = "{before}{quote.opens}\n-- {tool.up}"
  never_closed = "{start}\nalter table big alter name type text; "
  closed = "{never_closed}{quote.closes}{after else ""}"
  down = "\n-- {tool.down}\n"
  release = review_of(down + closed).release
  expect release.map(judged => judged.source.sql) == [closed]
  expect release[0].verdict == review_of(down + never_closed).release[0].verdict
  expect verdicts("alter table big alter name type varchar(30)", down + closed) == "unchecked"
}

test "a quote may close on the marker's own line" {
  quote = each(Quote.all)
  expect verdicts("-- +goose Down\n{quote.opens}\n-- +goose Up {quote.closes}\ntruncate big")
    == "unchecked"
}

test "a rollback's quote may hold any other line, and a quote elsewhere may hold a marker" {
  quote = each(Quote.all)
  line = each("-- +goose Down", "-- +goose Upgrade", "a -- +goose Up", "--- migrate:up")
  quoted = "{quote.opens}-- +goose Up\n{line}\n{quote.closes}"
  expect verdicts("-- +goose Down\n{quoted}\n-- +goose Up\ntruncate big") == "loses"
  expect verdicts(
    "-- +goose Down\n-- +goose Up\nselect {quote.opens}\n-- +goose Up\n{quote.closes}; truncate big"
  ) == "unchecked; loses"
}
