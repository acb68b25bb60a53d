fn read_file(contents: Str) -> SignOffs { read([Migration("a.sql", contents)]) }

fn refusal_of(contents: Str) -> Text {
  _ = read_file(contents) catch bad { return bad.problem }
  "not refused"
}

const signed = "-- migcheck:accept unchecked: seen"

test "letter case and spaces don't matter, and the reason is the rest of the line" {
  text = "\t--MIGCHECK:Accept\tUnchecked ,loses-DATA,unchecked :  It's: a, b; -- c \u{a0}\r\none"
  expect read_file(text)[0]
    == SignOff { concerns: [:unchecked, :loses_data, :unchecked], reason: "It's: a, b; -- c" }
}

test "any other comment that begins with migcheck: is refused" {
  (text, problem) = each(
    ("", "expected a sign-off"),
    ("ignore unchecked: seen", "expected a sign-off"),
    (" accept unchecked: seen", "expected a sign-off"),
    ("acceptunchecked: seen", "expected a sign-off"),
    ("accept: seen", "`` isn't one of"),
    ("accept unchecked,: seen", "`` isn't one of"),
    ("accept loses_data: seen", "`loses_data` isn't one of"),
    ("accept loses-data unchecked: seen", "`loses-data unchecked` isn't one of"),
    ("accept unchecked", "a sign-off needs a colon and then a reason"),
    ("accept unchecked: \t\u{a0}", "a sign-off needs a colon and then a reason"),
  )
  expect refusal_of("one;\n-- migcheck:{text}\ntwo").starts_with("a.sql:2: {problem}")
}

test "a sign-off that's out of place is refused" {
  (text, problem) = each(
    ("\none; {signed}\ntwo", "a sign-off has to be alone on its line"),
    ("one\n{signed}\n; two", "a sign-off can't be inside a statement"),
    ("{signed}\n{signed}\none", "the next statement already has a sign-off"),
    ("one;\n{signed}", "this sign-off has no statement"),
    ("\n{signed}\n-- migrate:down\n-- migrate:up\none", "this sign-off has no statement"),
  )
  expect refusal_of(text).starts_with("a.sql:2: {problem}")
}

test "what's never closed can't be signed off, but its neighbor can" {
  unclosed = "{each("", "two ")}{each("'", "\"", "$$", "/*")}; drop table users"
  expect refusal_of("{signed}\n{unclosed}").starts_with("a.sql:1: the next statement has a quote")
  expect read_file("{signed}\none; {unclosed}").keys() == [0]
}

test "a sign-off doesn't reach into the next file" {
  expect read([Migration("a.sql", signed), Migration("b.sql", "one")]) fails BadInput { .. }
}

table Piece  | text: Str                            | statements: Int {
  sign_off   | "-- migcheck:accept unchecked: @"    | 0
  after_sql  | "a; -- migcheck:accept unchecked: @" | 1
  statement  | "a;"                                 | 1
  two        | "a; b;"                              | 2
  unfinished | "a"                                  | 1
  semicolon  | ";"                                  | 0
  comment    | "-- a; /*"                           | 0
  in_comment | "/*\n-- migcheck:a\n*/"              | 0
  in_string  | "'\n-- migcheck:a\n';"               | 1
  command    | " \\echo it's; /* \\"                | 1
  stray      | "a \\gexec"                          | 1
  only_stray | "/* */ \\gexec"                      | 1
  quoted     | "'\n\\a' /*\n\\b */;"                | 1
  up         | "-- +goose Up"                       | 0
  down       | "-- +goose Down"                     | 0
}

// A plain model, which reads a file a piece at a time. Each sign-off's reason is its place.
type Model { reasons: Map<Int, Text> = Map(), statements: Int = 0, faults: List<Text> = [] }

// Returns the file's text.
fn Model.add_file(edit self, path: Str, pieces: [Piece]) -> Text {
  var text = "", is_rollback = false, is_unfinished = false, waiting = List<Text>()
  var signed_at: Text? = none  // the place of the latest statement's sign-off
  for piece in pieces {
    place = "{path}:{text.count("\n") + 1}"
    text += piece.text.replace("@", place) + "\n"
    if piece is :up | :down {
      is_rollback = piece is :down
      is_unfinished = false
      if is_rollback { @faults += replace(edit waiting, []) }
    } else if not is_rollback and piece is not :comment | :in_comment {
      if piece is :after_sql or (piece is :sign_off and is_unfinished) { @faults.push(place) }
      if piece is :sign_off {
        if not is_unfinished { waiting.push(place) }
        continue
      }

      begun = if is_unfinished { max(piece.statements - 1, 0) } else { piece.statements }
      if begun > 0 { signed_at = waiting.first() }
      if begun > 0 and not waiting.is_empty() {
        @reasons[@statements] = waiting.remove(0)
        @faults += replace(edit waiting, [])
      }

      if begun > 1 { signed_at = none }
      @statements += begun
      is_unfinished = piece is :unfinished | :stray | :only_stray
      if piece is :stray | :only_stray and signed_at is some(refused) {
        @reasons.swap_remove(@statements - 1)
        @faults.push(refused)
      }
    }
  }

  @faults += waiting
  text
}

type Pieces = List<Piece> where it.size <= 8
type Files = List<Pieces> where it.size <= 3

test "each sign-off covers just its next statement, or the release is refused" (files: Files) {
  var model = Model {}, written = List<Migration>(), mended = List<Migration>()
  for at, pieces in files {
    path = "{at}.sql"
    var text = model.add_file(path, pieces)
    written.push(Migration(path, text))
    for place in model.faults {
      text = text.replace("migcheck:accept unchecked: {place}\n", "\n")
    }

    mended.push(Migration(path, text))
  }

  expect Map.of_pairs(read(mended).map((at, sign_off) => (at, sign_off.reason))) == model.reasons
  _ = read(written) catch bad {
    expect model.faults.any(place => bad.problem.starts_with("{place}: "))
    return
  }

  expect model.faults == []
}
