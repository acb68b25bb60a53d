// Parses the statements that are safe on any table. Only a few exact forms of each are read.
import ./column_types { parse_type }
import ./names { Name }
import ./syntax { SafeForm }
import ./tokens { Tokens, Unparsed }

// Returns none for any other form, which is then a kind of statement that the checker can't parse.
pub fn parse_safe_form(edit input: Tokens) -> SafeForm? {
  {
    form = parse_form(edit input)
    input.need_end()
    form
  } catch Unparsed(_) {
    none
  }
}

fn parse_form(edit input: Tokens) -> SafeForm {
  if input.eat("comment on") { return parse_comment(edit input) }
  if input.eat("grant") { return parse_grant(edit input) }
  if input.eat("insert into") { return parse_seed(edit input) }
  fail input.unexpected()
}

fn parse_comment(edit input: Tokens) -> SafeForm {
  comment = parse_comment_target(edit input)
  input.need("is")
  if not input.eat_kind(:string) { input.need("null") }
  comment
}

fn parse_comment_target(edit input: Tokens) -> SafeForm {
  if input.eat("table") { return :comment(input.name(), none) }
  input.need("column")
  first = input.identifier()
  input.need(".")
  second = input.identifier()
  if not input.eat(".") { return :comment(Name { local: first }, second) }
  :comment(Name { space: first, local: second }, input.identifier())
}

const table_privileges: [Str] = [
  "select", "insert", "update", "delete", "truncate", "references", "trigger", "maintain",
]

fn parse_grant(edit input: Tokens) -> SafeForm {
  if not input.eat_any(["all privileges", "all"]) {
    loop {
      if not input.eat_any(table_privileges) { fail input.unexpected() }
      if not input.eat(",") { break }
    }
  }

  input.need("on")
  input.skip("table")
  tables = input.name_list()
  input.need("to")
  loop {
    _ = input.identifier()  // A role.
    if not input.eat(",") { return :grant(tables) }
  }
}

fn parse_seed(edit input: Tokens) -> SafeForm {
  table = input.name()
  var columns = parse_optional_columns(edit input)
  input.need("values")
  values_per_row = parse_row(edit input)
  if not columns.is_empty() and columns.size != values_per_row { fail input.unexpected() }
  while input.eat(",") {
    if parse_row(edit input) != values_per_row { fail input.unexpected() }
  }

  if input.eat("on conflict") {
    columns += parse_optional_columns(edit input)
    input.need("do nothing")
  }

  :seed(table, columns, values_per_row)
}

fn parse_optional_columns(edit input: Tokens) -> List<Text> {
  if input.is_at("(") { input.column_list() } else { [] }
}

// Returns how many values it has.
fn parse_row(edit input: Tokens) -> Int {
  input.need("(")
  var values = 0
  loop {
    parse_seed_value(edit input)
    values += 1
    if not input.eat(",") { break }
  }

  input.need(")")
  values
}

// Any other expression may call a function, which could change rows.
fn parse_seed_value(edit input: Tokens) {
  if input.eat_any(["default", "now ( )", "current_timestamp"]) { return }
  if not (input.eat_kind(:string) or input.eat_any(["true", "false", "null"])) {
    parse_number(edit input)
  }

  if input.eat("::") { _ = parse_type(edit input) }
}

// The lexer cuts a number such as .5 or 1e-3 into several tokens.
fn parse_number(edit input: Tokens) {
  _ = input.eat_any(["-", "+"])
  start = input.at
  input.skip(".")
  if not input.eat_kind(:number) { fail input.unexpected() }
  if input.eat_kind(:word) and input.eat_any(["-", "+"]) { _ = input.eat_kind(:number) }
  if input.at > start + 1 and not is_decimal(input.sql_since(start)) { fail input.unexpected() }
}

fn is_decimal(text: Str) -> Bool {
  _ = text.parse_float() catch e { return e is :too_large }  // A numeric may still hold it.
  true
}
