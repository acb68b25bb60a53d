import ./csv_rows { BadRow }

const users = Name { local: "users" }

test "row counts name their tables as SQL does" {
  counts = parse_row_counts("table, rows\r\nPublic.Users, 12\r\n\r\n" + `"app.""Order""",0`)
  expect counts.size == 2 and counts[users] == 12
  expect counts[Name { space: "app", local: "Order" }] == 0
}

test "a bad row count is refused, with its line" {
  row = each("a,-1", "a,many", "a,", "a,99999999999999999999", "a b,1", "USERS,2")
  expect parse_row_counts("table,rows\nusers,1\n{row}\n") fails BadRow { line: 3, .. }
  expect parse_row_counts(each("users,1\n", "", "\"table,rows\"\na")) fails BadRow { line: 1, .. }
}

test "a table is large from the threshold up, or if it wasn't counted" {
  expect Policy { rows: parse_row_counts("table,rows\nusers,100000") }.is_large(users)
  expect not Policy { rows: parse_row_counts("table,rows\nusers,99999") }.is_large(users)
  expect Policy {}.is_large(users)
}

test "the blocking table overrides only what it lists" {
  supplied = Policy {
    blocking: parse_blocking("operation,blocks_writes\nadd_column,yes\nset_not_null,no"),
  }

  expect supplied.blocks(:add_column) and not supplied.blocks(:set_not_null)
  expect supplied.blocks(:rewrite_type) and not supplied.blocks(:drop_column)
}

test "a bad blocking table is refused, with its line" {
  row = each("ad_column,yes", "truncate,maybe", "add_column,no")
  expect parse_blocking("operation,blocks_writes\nadd_column,yes\n{row}") fails BadRow {
    line: 3,
    ..,
  }
}
