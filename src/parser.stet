// Parses one statement. Every token has to be understood, or the whole statement is refused.
import ./column_types { IntegerType, parse_type }
import ./constraint_parser { is_at_constraint, parse_constraint }
import ./expressions { parse_expression, parse_value }
import ./lexer { Section, Source }
import ./names { Name }
import ./safe_form_parser { parse_safe_form }
import ./syntax { Action, ColumnDefinition, Fill, IndexDefinition, Statement }
import ./tokens { Tokens, Unparsed }

pub type Parsed = parsed(Statement) | unparsed(reason: Text)

pub fn parse_source(source: Source) -> Parsed { parse(source.sql, source.section) }

fn parse(sql: Str, section: Section = :up) -> Parsed {
  statement = parse_whole(sql, section) catch e {
    return match e {
      Unparsed(problem) => :unparsed(problem.reason)
      TooDeep(_) => :unparsed("an expression is nested too deeply")
    }
  }

  :parsed(statement)
}

fn parse_whole(sql: Str, section: Section) -> Statement {
  var input = Tokens(sql, section)
  statement = parse_statement(edit input)
  input.need_end()
  statement
}

fn parse_statement(edit input: Tokens) -> Statement {
  if input.eat("create table") { return parse_create_table(edit input) }
  if input.eat("alter table") { return parse_alter_table(edit input) }
  if input.eat("drop table") {
    if_exists = input.eat("if exists")
    dropped = input.name_list()
    skip_drop_behavior(edit input)
    return :drop_tables(dropped, if_exists)
  }

  if input.eat("create index") { return parse_create_index(edit input, is_unique: false) }
  if input.eat("create unique index") { return parse_create_index(edit input, is_unique: true) }
  if input.eat("drop index") {
    is_concurrent = input.eat("concurrently")
    if_exists = input.eat("if exists")
    dropped = input.name_list()
    skip_drop_behavior(edit input)
    return :drop_indexes(dropped, if_exists, is_concurrent)
  }

  // TRUNCATE's CASCADE is left unparsed, since it empties tables that the statement doesn't name.
  if input.eat_any(["truncate table", "truncate"]) { return :truncate(input.name_list()) }
  if input.eat_any(["begin transaction", "begin", "start transaction"]) { return :begin }
  if input.eat_any(["commit transaction", "commit"]) { return :commit }
  if input.eat_any(["set local", "set"]) { return parse_setting(edit input) }
  if parse_safe_form(edit input) is some(form) { return :safe_form(form) }
  fail Unparsed { reason: "the checker can't parse this kind of statement" }
}

// Other settings, such as search_path, can change what later statements mean.
fn parse_setting(edit input: Tokens) -> Statement {
  is_timeout = input.eat_any(["lock_timeout", "statement_timeout"])
    and input.eat_any(["=", "to"])
    and (input.eat_kind(:string) or input.eat_kind(:number))
  if not is_timeout { fail input.unexpected() }
  :set_timeout
}

fn skip_drop_behavior(edit input: Tokens) { _ = input.eat_any(["cascade", "restrict"]) }

fn parse_create_table(edit input: Tokens) -> Statement {
  if_missing = input.eat("if not exists")
  name = input.name()
  var contents = List<Action>()
  input.need("(")
  while not input.eat(")") {
    if not contents.is_empty() { input.need(",") }
    contents.push(parse_addition(edit input))
  }

  :create_table(name, contents, if_missing)
}

fn parse_alter_table(edit input: Tokens) -> Statement {
  input.skip("if exists")
  input.skip("only")
  name = input.name()
  if input.eat("rename to") {
    return :rename_table(name, Name { ..name, local: input.identifier() })
  }

  if input.eat("rename") {
    input.skip("column")
    column = input.identifier()
    input.need("to")
    return :alter_table(name, [:rename_column(column, input.identifier())])
  }

  var actions: List<Action> = [parse_action(edit input)]
  while input.eat(",") {
    action = parse_action(edit input)

    // No insert can run between two actions, so only a column's last default counts.
    if action is :set_default(column, _) {
      actions.retain(earlier => not (earlier is :set_default(same, _) and same == column))
    }

    actions.push(action)
  }

  :alter_table(name, actions)
}

fn parse_action(edit input: Tokens) -> Action {
  if input.eat("add column") { return parse_column(edit input) }
  if input.eat("add") { return parse_addition(edit input) }
  if input.eat("validate constraint") { return :validate_constraint(input.identifier()) }
  if input.eat("drop constraint") {
    if_exists = input.eat("if exists")
    name = input.identifier()
    skip_drop_behavior(edit input)
    return :drop_constraint(name, if_exists)
  }

  if input.eat_any(["drop column", "drop"]) {
    if_exists = input.eat("if exists")
    name = input.identifier()
    skip_drop_behavior(edit input)
    return :drop_column(name, if_exists)
  }

  input.need("alter")
  input.skip("column")
  column = input.identifier()
  if input.eat("set not null") { return :set_not_null(column) }
  if input.eat("drop not null") { return :drop_not_null(column) }
  if input.eat("set default") { return :set_default(column, parse_default(edit input)) }
  if input.eat("drop default") { return :set_default(column, :null) }
  input.skip("set data")
  input.need("type")
  parse_new_type(edit input, column)
}

fn parse_new_type(edit input: Tokens, column: Str) -> Action {
  to = parse_type(edit input)
  if not input.eat("using") { return :set_type(column, to, none) }
  start = input.at
  shape = parse_expression(edit input).shape
  is_cast = shape == :column(column) or shape == :cast(column, to)
  :set_type(column, to, if is_cast { none } else { input.sql_since(start) })
}

fn parse_addition(edit input: Tokens) -> Action {
  if is_at_constraint(input) { return :add_constraint(parse_constraint(edit input, none)) }
  parse_column(edit input)
}

fn parse_column(edit input: Tokens) -> Action {
  if_missing = input.eat("if not exists")
  name = input.identifier()
  var column = if parse_serial(edit input) is some(kind) {
    ColumnDefinition { name, column_type: :integer(kind), is_not_null: true, fill: :generated }
  } else {
    ColumnDefinition { name, column_type: parse_type(edit input) }
  }

  var has_default = false
  loop {
    if input.eat("not null") {
      column.is_not_null = true
    } else if column.fill is :null and input.eat("default") {
      column.fill = parse_default(edit input)
      has_default = true
    } else if input.eat_any(["generated always as identity", "generated by default as identity"]) {
      column.fill = :generated
      column.is_not_null = true
    } else if input.eat("generated always as (") {
      column.computed_from = parse_expression(edit input).columns
      input.need(") stored")
      column.fill = :generated
    } else if is_at_constraint(input) {
      column.constraints.push(parse_constraint(edit input, name))
    } else if input.eat("collate") {
      column.has_collation = input.name().local != "default"
    } else if not input.eat("null") {
      break
    }
  }

  is_empty = column.fill is :null and not has_default
  for edit constraint in column.constraints { constraint.is_on_empty_column = is_empty }
  :add_column(column, if_missing)
}

fn parse_serial(edit input: Tokens) -> IntegerType? {
  if input.eat_any(["smallserial", "serial2", `"smallserial"`, `"serial2"`]) { return :smallint }
  if input.eat_any(["serial", "serial4", `"serial"`, `"serial4"`]) { return :integer }
  if input.eat_any(["bigserial", "serial8", `"bigserial"`, `"serial8"`]) { return :bigint }
  none
}

fn parse_default(edit input: Tokens) -> Fill {
  start = input.at
  value = parse_value(edit input)
  if value.shape is :null { return :null }
  sql = input.sql_since(start)
  if value.is_volatile { :volatile(sql) } else { :constant(sql) }
}

fn parse_create_index(edit input: Tokens, is_unique: Bool) -> Statement {
  is_concurrent = input.eat("concurrently")
  if_missing = input.eat("if not exists")
  name: Text? = if input.is_at("on") { none } else { input.identifier() }
  input.need("on")
  table = input.name()

  start = input.at
  if input.eat("using") { _ = input.identifier() }
  input.need("(")
  var keys = List<Text>(), computed_from = List<Text>(), labels = List<Text>(), is_plain = true
  loop {
    key = parse_value(edit input)
    labels.push(key.label())
    if key.shape is :column(column) {
      keys.push(column)
    } else {
      computed_from += key.columns
      is_plain = false
    }

    skip_key_options(edit input)
    if not input.eat(",") { break }
  }

  input.need(")")
  included: List<Text> = if input.eat("include") { input.column_list() } else { [] }
  if input.eat("where") {
    computed_from += parse_expression(edit input).columns
    is_plain = false
  }

  sql = input.sql_since(start)
  :create_index(IndexDefinition {
    name,
    table,
    is_unique,
    is_concurrent,
    if_missing,
    keys,
    computed_from,
    included,
    labels: names.number_repeats(labels + included),
    is_plain,
    sql,
  })
}

fn skip_key_options(edit input: Tokens) {
  if input.eat("collate") { _ = input.name() }
  if not [",", ")", "asc", "desc", "nulls"].any(word => input.is_at(word)) {
    _ = input.name()  // An operator class.
  }

  _ = input.eat_any(["asc", "desc"])
  _ = input.eat_any(["nulls first", "nulls last"])
}
