// Parses a constraint, on a table or in a column's definition.
import ./expressions { parse_expression }
import ./names
import ./syntax { Condition, ConstraintDefinition, Reference }
import ./tokens { Tokens }

const openers: [Str] = ["constraint", "check", "unique", "primary", "foreign", "references"]

pub fn is_at_constraint(input: Tokens) -> Bool { openers.any(word => input.is_at(word)) }

// `column` is the one that's being defined, if any.
pub fn parse_constraint(edit input: Tokens, column: Str?) -> ConstraintDefinition {
  name: Text? = if input.eat("constraint") { input.identifier() } else { none }
  definition = if input.eat("check") {
    parse_check(edit input)
  } else if input.is_at("unique") or input.is_at("primary") {
    parse_key(edit input, column)
  } else {
    parse_foreign_key(edit input, column)
  }

  start = input.at
  _ = input.eat_any(["deferrable", "not deferrable"])
  _ = input.eat_any(["initially deferred", "initially immediate"])
  timing = input.sql_since(start)
  may_skip_rows = column is none and definition.rule is not :unique(_, _)
  is_valid = not (may_skip_rows and input.eat("not valid"))
  ConstraintDefinition { ..definition, name, is_valid, is_inline: column is not none, timing }
}

fn parse_check(edit input: Tokens) -> ConstraintDefinition {
  start = input.at
  input.need("(")
  condition = parse_expression(edit input)
  input.need(")")
  ConstraintDefinition {
    rule: :check(Condition {
      required: condition.required,
      may_require: condition.false_if_null.keys(),
    }),
    columns: Set.of(condition.columns).keys(),
    sql: "CHECK {input.sql_since(start)}",
  }
}

fn parse_key(edit input: Tokens, column: Str?) -> ConstraintDefinition {
  is_primary = not input.eat("unique")
  if is_primary { input.need("primary key") }
  if column is none and input.eat("using index") {
    return ConstraintDefinition { rule: :unique(is_primary, input.identifier()), columns: [] }
  }

  columns: List<Text> = if column is some(name) { [name] } else { input.column_list() }
  ConstraintDefinition { rule: :unique(is_primary, none), columns }
}

fn parse_foreign_key(edit input: Tokens, column: Str?) -> ConstraintDefinition {
  if column is none { input.need("foreign key") }
  columns: List<Text> = if column is some(name) { [name] } else { input.column_list() }
  start = input.at
  input.need("references")
  table = input.name()
  target = Reference { table, columns: if input.is_at("(") { input.column_list() } else { [] } }
  while input.eat_any(["on delete", "on update"]) {
    if not input.eat_any(["cascade", "restrict", "no action", "set null", "set default"]) {
      fail input.unexpected()
    }
  }

  sql = "FOREIGN KEY {names.quoted_list(columns)} {input.sql_since(start)}"
  ConstraintDefinition { rule: :foreign_key(target), columns, sql }
}
