fn split(text: Str) -> List<Text> { split_statements("a.sql", text).map(source => source.sql) }

test "a statement knows its file and its first line" {
  expect split_statements("a.sql", "\u{feff}-- why\r\none\r\n two;;\n\n/* x */ three -- end") == [
    Source { file: "a.sql", line: 2, sql: "one\r\n two", opens_file: true },
    Source { file: "a.sql", line: 5, sql: "three", opens_file: false },
  ]
}

test "a file of comments has no statements" {
  expect split(each("", " ;\n; ", "-- a; b", "/* a; /* b; */ c; */")).is_empty()
}

test "each kind of token is told apart" {
  tokens = tokenize(`naïve$1 "A b" 1.5 'it''s' <= ::`)
  expect tokens.map(token => token.kind)
    == [:word, :quoted_name, :number, :string, :operator, :punctuation]
}

test "what's never closed takes the rest of the file, so none of it is lost" {
  rest = "{each("'", "\"", "$$", "$a$ $b$", "/* /* */", `E'\'`)} b; c;"
  expect split("a; {rest}") == ["a", rest]
  expect tokenize(rest).map(token => token.kind) == [:unclosed]
}

// Each of these could hide a semicolon that ends a statement, or show one that doesn't.
table Piece       | sql: Str {
  string          | "'a;''--'"
  backslash       | `'a\'`
  escaped         | `E'a\';'`
  name            | `"a;""'"`
  dollars         | "$$ a; ' $$"
  tagged          | "$f$ $$; $f$"
  dollars_in_word | "a$$"
  parameter       | "$1"
  block_comment   | "a /* ; /* ' */ ; */ b"
  line_comment    | "a +-- ; '\n b"
  old_mac_comment | "a -- ;\r b"
}

test "statements that are joined split back the same" (statements: List<(Piece, Piece)>) {
  written = statements.map(((first, second)) => "{first.sql} {second.sql}")
  expect split(written.join(";")) == written
}

fn directives_in(text: Str) -> List<Directive> { split_file("a.sql", text).1 }

fn placements(text: Str) -> List<Placement> { directives_in(text).map(found => found.placement) }

test "a directive knows its line, its text and the next statement" {
  text =
    "\u{feff}-- migcheck:a\r\none; two;\n \t--MigCheck: B \n/* x */ -- y\n;\n-- +goose Up\nthree"
  expect directives_in(text) == [
    Directive { line: 1, text: "a", placement: :above(0) },
    Directive { line: 3, text: " B ", placement: :above(2) },
  ]
}

test "a directive that isn't above a statement says where it is" {
  expect placements("{each("one", "one;", ";", "/* x */")} -- migcheck:a\ntwo") == [:mid_line]
  expect placements("one\n-- migcheck:a\n{each("", "two", "; two", "-- +goose Up\ntwo")}")
    == [:in_statement]
  down = "\n-- +goose Down\n"
  expect placements("one;\n-- migcheck:a{each("", "\n;", "{down}'", "{down}-- +goose Up\ntwo")}")
    == [:dangling]
}

test "a rollback's directives and statements aren't counted" {
  rollback = "-- +goose Down\n-- migcheck:a\nundo; -- migcheck:b\n-- migcheck:c\n-- +goose Up"
  expect placements("one\n{rollback}\n-- migcheck:d\ntwo") == [:above(1)]
}

test "what only looks like a directive isn't one" {
  text = each(
    "-- see migcheck:a",
    "--- migcheck:a",
    "-- migcheck a\n-- migcheck :a",
    "-- a -- migcheck:a",
    "/* migcheck:a */",
    "/* /* */\n-- migcheck:a\n*/",
    "do $$\n-- migcheck:a\n$$;",
    "'\n-- migcheck:a",
  )
  expect placements("{text}\none").is_empty()
}
