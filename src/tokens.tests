fn read_name(sql: Str) -> Name {
  var tokens = Tokens(sql)
  name = tokens.name()
  tokens.need_end()
  name
}

test "every spelling of a name is the same name" {
  expect read_name(each("users", "USERS", `"users"`, `Public . "users"`)) == Name { local: "users" }
  expect read_name("x".repeat(70)) == read_name("x".repeat(63))
}

test "quotes keep case, dots and keywords" {
  expect read_name(`"Users"`) != read_name("users")
  expect read_name(`"a.b"`) != read_name("a.b")
  expect not Tokens(`"drop"`).is_at("drop")
  expect read_name(each("table", `""`, "'a'", "a.", "")) fails Unparsed { .. }
}

test "a name that's printed reads back the same" (space: Text, local: Text) {
  name = Name { space: "{space.first_bytes(60)}s", local: "{local.first_bytes(60)}t" }
  expect read_name("{name}") == name
}
