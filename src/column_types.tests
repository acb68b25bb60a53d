fn read_type(sql: Str) -> ColumnType {
  var input = Tokens(sql)
  column_type = parse_type(edit input)
  input.need_end()
  column_type
}

fn change(before: Str, after: Str) -> Conversion { conversion(read_type(before), read_type(after)) }

test "two spellings of a type are one type" {
  expect read_type("INT4") == read_type("integer")
  expect read_type("character varying (20)") == read_type("varchar(20)")
  expect read_type("decimal(5)") == read_type("numeric(5, 0)")
  expect read_type("timestamp(3) with time zone") == read_type("timestamptz(3)")
  expect read_type("timestamp without time zone") == read_type("timestamp")
}

test "a looser limit leaves the rows alone" {
  expect change("varchar(20)", each("varchar(20)", "varchar(21)", "varchar", "text")) == :relaxed
  expect change("numeric(8,2)", each("numeric(9,2)", "numeric")) == :relaxed
}

test "a larger type keeps every value" {
  expect change("int", "bigint") == :widened
  expect change("real", "float8") == :widened
  expect change("numeric(8,2)", "numeric(9,3)") == :widened
  expect change("int", each("numeric(12,2)", "numeric", "text")) == :recast
}

test "a smaller type is narrowed" {
  expect change(each("varchar(21)", "text"), "varchar(20)") == :narrowed
  expect change("int", each("smallint", "numeric(11,2)")) == :narrowed
  expect change("numeric(8,2)", each("numeric(8,3)", "numeric(20,1)", "bigint")) == :narrowed
  expect change("double precision", "real") == :narrowed
}

test "nothing is assumed of other changes" {
  expect change(each("text", "timestamp", "int[]"), each("int", "date", "real")) == :unknown
}

test "a type prints as SQL" {
  sql = each(
    "bigint",
    "numeric(8,2)",
    "double precision",
    "varchar(3)[]",
    "timestamptz(3)",
    `"Role"`,
  )
  expect "{read_type(sql)}" == sql
}
