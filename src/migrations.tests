fn sorts_to(expected: Str) -> Bool {
  names = expected.words().map(name => "{name}")
  in_order(names.reversed()) == names
}

test "a folder's migrations are sorted by version" {
  expect sorts_to("0_z.sql 01_b.sql 2_a.sql 2_b.sql 10_a.SQL 99999999999999999999999_a.sql")
  expect sorts_to("V1__z.sql V1.2__b.sql V1_10__a.sql V2__2fa.sql V2.1__a.sql")
  expect sorts_to("2026-9-30-b.sql 2026-10-01-a.sql")
}

test "names that differ first in a number are in its order, wherever it is" (a: u32, b: u32) {
  if a >= b { return }
  prefix = each("", "V", "m", "migration_", "patch-2.", "20260101_part")
  (first, second) = each(("{a}", "{b}"), (a.zero_pad(12), "{b}"), ("{a}", b.zero_pad(12)))
  expect sorts_to("{prefix}{first}_z.sql {prefix}{second}_a.sql")
}

test "other files and down migrations are left out" {
  expect in_order(["README.md", "1.down.sql", "down.sql", "1.up.sql", "2_markdown.sql"])
    == ["1.up.sql", "2_markdown.sql"]
}
