// Parses the expressions in defaults, checks and indexes. It keeps no tree, only the few facts that
// decide whether a step is risky.
import ./column_types { ColumnType, parse_named_type }
import ./names { Name }
import ./tokens { Tokens }

pub type Shape = null | column(Text) | cast(column: Text, to: ColumnType) | other

pub data Expression {
  shape: Shape = :other,
  columns: List<Text> = [],   // every column that it reads
  required: List<Text> = [],  // the columns that it tests with IS NOT NULL, and can't do without
  // The columns whose being null may be enough to make it false, or true. A null in any other
  // makes it null, or leaves it to the rest.
  false_if_null: Set<Text> = Set(),
  true_if_null: Set<Text> = Set(),
  is_volatile: Bool = false,  // whether it may give each row a different value
  name: Text? = none,         // that of the column or the function that it is, beneath any casts
  cast_name: Text? = none,    // that of the type that it's last cast to
}

// What PostgreSQL calls this as a key, when it makes up a name for the index.
pub fn Expression.label(self) -> Text { @name else @cast_name else "expr" }

// Any other function is taken to be volatile, as PostgreSQL's are unless they say otherwise.
const stable_functions: List<Text> = [
  "now", "transaction_timestamp", "statement_timestamp", "timezone", "date_trunc", "lower", "upper",
  "jsonb_build_object", "jsonb_build_array",
]

const constants: [Str] = [
  "true", "false", "current_timestamp", "current_date", "current_time", "localtimestamp",
  "localtime", "current_user", "session_user",
]

// Any other function is taken to give null for a null.
const null_aware_functions: [Str] = [
  "coalesce", "concat", "concat_ws", "format", "greatest", "least", "num_nonnulls", "num_nulls",
]

const word_operators: [Str] = ["in", "not in", "like", "not like", "ilike", "not ilike"]

// Takes in the columns that `operand` reads, for any operator on the two.
fn Expression.absorb(edit self, take operand: Expression = Expression {}) {
  @shape = :other
  @name = none
  @cast_name = none
  @required.clear()
  @is_volatile = @is_volatile or operand.is_volatile
  @columns.append(operand.columns)
}

// Makes this the result of an operator that gives null for a null.
fn Expression.combine(edit self, take operand: Expression = Expression {}) {
  has_seen_null = @sees_null() or operand.sees_null()
  @absorb(operand)
  if has_seen_null { @go_either_way() }
}

fn Expression.sees_null(self) -> Bool {
  not (@false_if_null.is_empty() and @true_if_null.is_empty())
}

// For a value that the checker can't work out. If it reads several columns, no one of them is taken
// to settle it.
fn Expression.go_either_way(edit self) {
  read = Set.of(@columns)
  @false_if_null = if read.size == 1 { read } else { Set() }
  @true_if_null = @false_if_null
}

fn Expression.negate(edit self) {
  @absorb()
  swap(edit @false_if_null, edit @true_if_null)
}

// Makes this the result of a test that's false for a null, such as IS TRUE.
fn Expression.refuse_null(edit self) {
  @absorb()
  @true_if_null.add_all(@false_if_null)
  @false_if_null = Set.of(@columns)
}

fn Expression.conjoin(edit self, take next: Expression) {
  required = @required + next.required
  @false_if_null.add_all(next.false_if_null)
  @true_if_null.retain(column => next.true_if_null.has(column))
  @absorb(next)
  @required = required
}

fn Expression.disjoin(edit self, take next: Expression) {
  @true_if_null.add_all(next.true_if_null)
  @false_if_null.retain(column => next.false_if_null.has(column))
  @absorb(next)
}

// Makes this the result of IS DISTINCT FROM.
fn Expression.distinguish(edit self, take other: Expression) {
  has_null = @shape is :null or other.shape is :null
  has_constant = @columns.is_empty() or other.columns.is_empty()
  @combine(other)
  if not has_constant { return @go_either_way() }
  @refuse_null()
  if not has_null { @negate() }
}

pub fn parse_expression(edit input: Tokens) -> Expression {
  max_depth 500

  var expression = parse_conjunction(edit input)
  while input.eat("or") { expression.disjoin(parse_conjunction(edit input)) }
  expression
}

fn parse_conjunction(edit input: Tokens) -> Expression {
  var expression = parse_negation(edit input)
  while input.eat("and") { expression.conjoin(parse_negation(edit input)) }
  expression
}

fn parse_negation(edit input: Tokens) -> Expression {
  var negations = 0
  while input.eat("not") { negations += 1 }
  var expression = parse_test(edit input)
  for _ in 0..negations { expression.negate() }
  expression
}

fn parse_test(edit input: Tokens) -> Expression {
  var expression = parse_value(edit input)
  if input.eat("is not null") {
    tested = expression.shape
    expression.refuse_null()
    if tested is :column(name) { expression.required.push(name) }
  } else if input.eat_any(["is true", "is false"]) {
    expression.refuse_null()
  } else if input.eat_any(["is null", "is not true", "is not false"]) {
    expression.refuse_null()
    expression.negate()
  } else if input.eat("is distinct from") {
    expression.distinguish(parse_value(edit input))
  } else if input.eat("is not distinct from") {
    expression.distinguish(parse_value(edit input))
    expression.negate()
  } else if input.eat_any(word_operators) {
    expression.combine(parse_value(edit input))
  } else if input.eat_any(["between", "not between"]) {
    expression.combine(parse_value(edit input))
    input.need("and")
    expression.combine(parse_value(edit input))
  }

  expression
}

// An expression with no AND, OR, NOT or IS outside parentheses, which is what DEFAULT takes.
pub fn parse_value(edit input: Tokens) -> Expression {
  var expression = parse_operand(edit input)
  var has_operator = false
  loop {
    if input.eat_kind(:operator) {
      has_operator = true
    } else if not input.eat("at time zone") {
      return expression
    }

    expression.combine(parse_operand(edit input))
    if not has_operator { expression.name = "timezone" }
  }
}

fn parse_operand(edit input: Tokens) -> Expression {
  is_signed = input.eat_any(["-", "+"])
  var expression = parse_primary(edit input)
  while input.eat("::") {
    (to, cast_name) = parse_named_type(edit input)
    expression.cast_name = cast_name
    expression.shape = match expression.shape {
      :null => :null
      :column(name) => :cast(name, to)
      :cast(_, _) | :other => :other
    }
  }

  if is_signed { expression.combine() }
  expression
}

fn parse_primary(edit input: Tokens) -> Expression {
  if input.eat("null") { return Expression { shape: :null } }
  if input.eat_kind(:number) or input.eat_kind(:string) { return Expression {} }
  if input.eat_any(["(", "any (", "all ("]) { return parse_list(edit input, ")") }
  if input.eat_any(constants) {
    if input.eat("(") { _ = parse_list(edit input, ")") }  // A precision.
    return Expression {}
  }

  var expression = Expression {}
  if input.eat("array [") {
    expression.combine(parse_list(edit input, "]"))
    expression.name = "array"
    return expression
  }

  name = input.name()
  if input.eat_kind(:string) { return expression }  // A typed constant, such as interval '1 day'.
  if not input.eat("(") {
    return Expression { shape: :column(name.local), columns: [name.local], name: name.local }
  }

  expression.is_volatile = not is_stable(name)
  expression.combine(parse_list(edit input, ")"))
  if null_aware_functions.has(name.local) { expression.go_either_way() }
  expression.name = if name.local == "trim" { "btrim" } else { name.local }
  expression
}

fn is_stable(function: Name) -> Bool {
  function.space is "public" | "pg_catalog" and stable_functions.has(function.local)
}

fn parse_list(edit input: Tokens, close: Str) -> Expression {
  if input.eat(close) { return Expression {} }
  var expression = parse_expression(edit input)
  while input.eat(",") { expression.combine(parse_expression(edit input)) }
  input.need(close)
  expression
}
