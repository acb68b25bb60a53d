// Tries each way in which a change reaches a generated column through the one that it reads.
import ./fixtures { verdicts }

const stored = "g int generated always as (a + b) stored"

test "a required generated column breaks running code just if what it reads may be null" {
  (source, verdict) =
    each(("a int", "breaks"), ("a int default 0", "breaks"), ("a int not null", "safe"))
  deployed = "alter table small add {source}, add b int not null"
  add = "alter table small add {stored}"
  release = each(
    "{add} not null",
    "{add} primary key",
    "{add} check (g is not null)",
    "{add}; alter table small alter g set not null",
  )
  expect verdicts(release, deployed).ends_with(verdict)
  expect verdicts(add, deployed) == "safe"
}

test "a generated column goes, with its indexes, just when one that it reads is dropped" {
  (dropped, is_read) = each(("a", true), ("b", true), ("name", false))
  (rename, name) = each(("", dropped), ("alter table big rename {dropped} to c;", "c"))
  deployed = """
    alter table big add a int, add b int, add {stored};
    create index i on big (g);
    {rename} alter table big drop {name} cascade
    """
  expected = if is_read { "blocks" } else { "safe" }
  expect verdicts("alter table big add if not exists g serial", deployed) == expected
  expect verdicts("create index if not exists i on big (id)", deployed) == expected
}

test "a generated column may be dropped along with a column that it reads" {
  deployed = "alter table big add a int, add b int, add {stored}"
  expect verdicts(
    "alter table big {each("drop a, drop g", "drop g, drop a", "drop a, drop b")}",
    deployed,
  ) == "loses breaks"
}
