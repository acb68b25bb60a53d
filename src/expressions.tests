fn parse(sql: Str) -> Expression {
  var input = Tokens(sql)
  expression = parse_expression(edit input)
  input.need_end()
  expression
}

test "a null is seen through casts and parentheses" {
  expect parse(each("NULL", "(null)", "NULL::character varying")).shape == :null
  expect parse(each("'null'", "array[null]", "f(null)")).shape == :other
}

test "a bare column is told from one that's computed on" {
  expect parse("(Age)").shape == :column("age")
  expect parse("age::int8").shape == :cast("age", :integer(:bigint))
  expect parse(each("-age", "age / 2", "age::int2::int8", "abs(age)", "not age")).shape == :other
}

test "a function is volatile unless it's known not to be" {
  expect parse(each("random()", "1 + lower(mine())", "app.now()", "nextval('s')")).is_volatile
  expect not parse(each("now() + interval '1 day'", "CURRENT_TIMESTAMP(3)", "-1.5")).is_volatile
}

test "every column that's read is listed" {
  expect parse("a in (1, b) or length(c) between d and 9 and e = any (array['x'])").columns
    == ["a", "b", "c", "d", "e"]
}

test "a column is required only if a null in it fails the whole condition" {
  expect parse(each("a is not null", "b > 0 and (a IS NOT NULL)")).required == ["a"]
  expect parse(
    each("a is not null or b", "not a is not null", "f(a) is not null", "a is null")
  ).required.is_empty()
}

test "an expression that's malformed or too deep is refused" {
  expect parse(each("", "1 +", "(1", "a b", "(select 1)", "a is")) fails tokens.Unparsed { .. }
  expect parse("(".repeat(10_000)) fails TooDeep {}
}
