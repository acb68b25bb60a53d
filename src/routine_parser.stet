// Parses the statements that are safe on any table. Only a few exact forms of each are read.
import ./names { Name }
import ./syntax { Routine }
import ./tokens { Tokens, Unparsed }

// Returns none for any other form, which is then a kind of statement that the checker can't parse.
pub fn parse_routine(edit input: Tokens) -> Routine? {
  {
    routine = parse_form(edit input)
    input.need_end()
    routine
  } catch Unparsed(_) {
    none
  }
}

fn parse_form(edit input: Tokens) -> Routine {
  if input.eat("comment on") { return parse_comment(edit input) }
  if input.eat("grant") { return parse_grant(edit input) }
  fail input.unexpected()
}

fn parse_comment(edit input: Tokens) -> Routine {
  comment = parse_comment_target(edit input)
  input.need("is")
  if not input.eat_kind(:string) { input.need("null") }
  comment
}

fn parse_comment_target(edit input: Tokens) -> Routine {
  if input.eat("table") { return :comment(input.name(), none) }
  input.need("column")
  first = input.identifier()
  input.need(".")
  second = input.identifier()
  if not input.eat(".") { return :comment(Name { local: first }, second) }
  :comment(Name { space: first, local: second }, input.identifier())
}

const table_privileges: [Str] = [
  "select", "insert", "update", "delete", "truncate", "references", "trigger", "maintain",
]

fn parse_grant(edit input: Tokens) -> Routine {
  if not input.eat_any(["all privileges", "all"]) {
    loop {
      if not input.eat_any(table_privileges) { fail input.unexpected() }
      if not input.eat(",") { break }
    }
  }

  input.need("on")
  input.skip("table")
  tables = input.name_list()
  input.need("to")
  loop {
    _ = input.identifier()  // A role.
    if not input.eat(",") { return :grant(tables) }
  }
}
