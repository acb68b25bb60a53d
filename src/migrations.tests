// Which files are migrations, and what order they're in.
import server/scenarios { CommandResult, main_host, run_command, write_file }
import ./machine { expect_refused, refusal, with_empty_disk }

fn sorts_to(expected: Str) -> Bool {
  names = expected.words().map(name => "{name}")
  in_order(names.reversed()) == names
}

test "a folder's migrations are sorted by version" {
  expect sorts_to("0_z.sql 01_b.sql 2_a.sql 2_b.sql 10_a.SQL 99999999999999999999999_a.sql")
  expect sorts_to("V1__z.sql V1.2__b.sql V1_10__a.sql V2__2fa.sql V2.1__a.sql")
  expect sorts_to("2026-9-30-b.sql 2026-10-01-a.sql")
}

test "names that differ first in a number are in its order, wherever it is" (a: u32, b: u32) {
  if a >= b { return }
  prefix = each("", "V", "m", "migration_", "patch-2.", "20260101_part")
  (first, second) = each(("{a}", "{b}"), (a.zero_pad(12), "{b}"), ("{a}", b.zero_pad(12)))
  expect sorts_to("{prefix}{first}_z.sql {prefix}{second}_a.sql")
}

test "a folder's down files, and those that aren't SQL, are left out" {
  expect in_order(["README.md", "1.down.sql", "down.sql", "1.up.sql", "2_markdown.sql"])
    == ["1.up.sql", "2_markdown.sql"]
}

const init = "CREATE TABLE users (id bigint, nick text);\n"
const add_bio = "ALTER TABLE users ADD bio text;\n"
const drop_nick = "ALTER TABLE users DROP nick;\n"

test "the tenth migration isn't taken to be deployed before the ninth" with scenarios {
  with_empty_disk(() => {
    write_file("m/migration_1.sql", "CREATE TABLE t (a int, b int)")
    write_file("m/migration_9.sql", "ALTER TABLE t ADD c int")
    write_file("m/migration_10.sql", "ALTER TABLE t DROP b")
    ran = run_command("m --from migration_9.sql")
    expect ran.exit_code == 1 and ran.stdout.ends_with("1 risky, 0 unchecked, 1 safe.\n")
  })
}

test "a folder with a file that has no number is refused" with scenarios {
  with_empty_disk(() => {
    name = each("hotfix.sql", "R__views.sql")
    write_file("m/1_init.sql", init)
    write_file("m/2_bio.sql", add_bio)
    write_file("m/{name}", drop_nick)
    expect run_command("m --from 2_bio.sql") == refusal(
      "m/{name} has no number, so its place is a guess. Number it, or name the files in order."
    )
    expect run_command("m/1_init.sql m/2_bio.sql m/{name} --from 2_bio.sql").exit_code == 1
  })
}

test "a folder whose names begin in different ways is refused" with scenarios {
  with_empty_disk(() => {
    write_file("m/V1__init.sql", init)
    write_file("m/U1__init.sql", "DROP TABLE users;\n")
    expect run_command("m --from V1__init.sql") == refusal(
      "m/U1__init.sql and m/V1__init.sql have different text before their first number, so their "
        + "order is a guess. Rename one, or name the files in order."
    )
  })
}

// Each file gets one statement that's unchecked, so that the report lists them all in order.
fn write_migrations(paths: [Text]) {
  for path in paths { write_file(path, "vacuum") }
}

fn expect_judged(ran: CommandResult, paths: [Text]) {
  expect ran.exit_code == 1 and ran.stderr == ""
  expect ran.stdout.lines()
      .filter_map(line => line.strip_suffix(":1: vacuum"))
      .map(path => "{path}")
    == paths
}

// Numbers can be compared only within a series.
table Naming | prefix: Str | series: Int {
  bare       | ""          | 0
  flyway     | "V"         | 0
  lower_v    | "v"         | 0
  undo       | "U"         | 1
  lower_u    | "u"         | 2
  two_vs     | "Vv"        | 3
  v_and_more | "V_"        | 4
  word       | "patch-"    | 5
}

// A file follows the folder's usual naming unless it has its own.
type Oddity = usual | named(Naming) | unnumbered
type Oddities = List<Oddity> where 1 <= it.size <= 5

test "a folder is judged in its numbers' order, or refused if they don't give one" (
  usual: Naming,
  files: Oddities,
) with scenarios {
  var paths = List<Text>(), unnumbered = List<Text>(), series = Map<Text, Int>()
  for at, file in files {
    naming = if file is :named(own) { own } else { usual }
    number = if file is :unnumbered { "x".repeat(at) } else { "{8 + at}" }
    path = "m/{naming.prefix}{number}_a.sql"
    paths.push(path)
    if file is :unnumbered { unnumbered.push(path) } else { series[path] = naming.series }
  }

  with_empty_disk(() => {
    write_migrations(paths + ["m/README.md", "m/undo.down.sql"])
    ran = run_command("m --from {paths[0]}")
    if paths.size > 1 and not unnumbered.is_empty() {
      expect_refused(ran, [])
      expect unnumbered.any(path => ran.stderr.contains(path))
    } else if Set.of(series.values()).size > 1 {
      expect_refused(ran, [])
      named = paths.filter(path => ran.stderr.contains(path))
      expect named is [one, other] and series[one] != series[other]
    } else {
      expect_judged(ran, paths)
    }
  })
}

test "a folder with a migration in a subfolder is refused" with scenarios {
  with_empty_disk(() => {
    write_file("m/1_init.sql", init)
    write_file("m/2_bio.sql", add_bio)
    write_file("m/2027/01/3_drop.sql", drop_nick)
    expect run_command("{each("m", "m/")} --from 2_bio.sql") == refusal(
      "the subfolder m/2027/01 has a migration, 3_drop.sql, which would be left out. "
        + "Move it up to m, or name the files in order."
    )
  })
}

table Subfolder | name: Str {
  year          | "2027"
  word          | "meta"
  hidden        | ".old"
  like_a_down   | "a.down.sql"
}

table Content | name: Str    | is_migration: Bool {
  numbered    | "2_b.sql"    | true
  up          | "up.sql"     | true
  upper_case  | "B.SQL"      | true
  down        | "down.sql"   | false
  paired_down | "2.down.sql" | false
  journal     | "sql.json"   | false
}

data Nested { first: Subfolder, deeper: Depth, content: Content }
type Depth = List<Subfolder> where it.size <= 3
type Tree = List<Nested> where it.size <= 4

test "a folder is checked only if none of its migrations is left out" (tree: Tree, has_own: Bool)
    with scenarios {
  var paths = List<Text>(), holders = List<Text>()
  for file in tree {
    holder = "m/" + ([file.first] + file.deeper).map(each => each.name).join("/")
    paths.push("{holder}/{file.content.name}")
    if file.content.is_migration { holders.push(holder) }
  }

  with_empty_disk(() => {
    write_migrations(paths + [if has_own { "m/1.sql" } else { "m/notes.txt" }])
    ran = run_command("m --from 1.sql")
    if not holders.is_empty() {
      expect_refused(ran, [])
      expect holders.any(holder => ran.stderr.contains(" {holder} "))
    } else if has_own {
      expect_judged(ran, ["m/1.sql"])
    } else {
      expect ran == refusal("m has no .sql files")
    }
  })
}

test "a subfolder that can't be read isn't taken to be empty" with scenarios {
  with_empty_disk(() => {
    write_file("db/1_init.sql", init)
    write_file("db/2_bio.sql", add_bio)
    write_file("db/locked/11_drop.sql", drop_nick)
    main_host().edit_disk(disk => disk.denied = ["db/locked/11_drop.sql"])
    expect run_command("db --from 2_bio.sql") == refusal(
      "db/locked may hold a migration, but it can't be read or is a link out of the folder. "
        + "Move it away, or name the files in order."
    )
  })
}

test "the shell's order, with 10 before 9, is refused" with scenarios {
  with_empty_disk(() => {
    write_file("m/1_init.sql", init)
    write_file("m/9_bio.sql", add_bio)
    write_file("m/10_drop.sql", drop_nick)
    expect run_command("m/10_drop.sql m/1_init.sql m/9_bio.sql --from 9_bio.sql") == refusal(
      "m/10_drop.sql comes before m/1_init.sql, though its number is larger, as when a shell "
        + "sorts them. Name them in order, or name their folder."
    )
  })
}

test "named files keep their order, and need no numbers" with scenarios {
  with_empty_disk(() => {
    write_file("m/1_init.sql", init)
    write_file("m/3_bio.sql", add_bio)
    write_file("m/2_age.sql", "ALTER TABLE users ADD age int;\n")
    write_file("m/scale_down.sql", "ALTER TABLE users DROP bio;\n")
    stdout = """
      m/scale_down.sql:1: ALTER TABLE users DROP bio
        LOSES DATA, BREAKS RUNNING CODE: It drops bio with all its values.
        Safer:
          1. Deploy code that no longer uses bio.
          2. Back up any data in bio that you may need.
          3. Drop it in a later release, once the old code has stopped.
               ALTER TABLE users DROP COLUMN bio;

      2 statements in this release: 1 risky, 0 unchecked, 1 safe.

      """
    expect run_command("m/1_init.sql m/3_bio.sql m/2_age.sql m/scale_down.sql --from 2_age.sql")
      == CommandResult { exit_code: 1, stdout }
  })
}

// Where a path may have its number, which is at the @.
table Layout | operand: Str      | file: Str {
  first      | "@.sql"           | ""
  plain      | "m/@_a.sql"       | ""
  minor      | "db2/V1.@__a.sql" | ""
  above      | "m/v@/up.sql"     | ""
  folder     | "m/release@"      | "/up.sql"
}

type Number = Int where 1 <= it <= 120
type Numbers = List<Number> where 1 <= it.size <= 5

test "a shell's order is judged if it's the numbers' order, and otherwise refused" (
  layout: Layout,
  numbers: Numbers,
) with scenarios {
  by_number = Set.of(numbers).keys().sorted().map(n => layout.operand.replace("@", "{n}"))
  by_shell = by_number.sorted()
  paths = by_number.map(operand => operand + layout.file)
  with_empty_disk(() => {
    write_migrations(paths)
    expect_judged(run_command("{by_number.join(" ")} --from {paths[0]}"), paths)
    if by_shell != by_number {
      expect_refused(run_command("{by_shell.join(" ")} --from {paths[0]}"), [])
    }
  })
}

type Width = Int where 1 <= it <= 4

test "two operands are refused just if the first one's number is larger and has more digits" (
  layout: Layout,
  first: (Number, Width),
  second: (Number, Width),
) with scenarios {
  (one, other) = (first.0.zero_pad(first.1), second.0.zero_pad(second.1))
  if one == other { return }
  operands: List<Text> = [layout.operand.replace("@", one), layout.operand.replace("@", other)]
  paths = operands.map(operand => operand + layout.file)
  with_empty_disk(() => {
    write_migrations(paths)
    ran = run_command("{operands.join(" ")} --from {paths[0]}")
    if first.0 > second.0 and one.size > other.size {
      expect_refused(ran, operands)
    } else {
      expect_judged(ran, paths)
    }
  })
}

test "only the first difference between two operands counts" with scenarios {
  paths: List<Text> = each(
    ["a/10.sql", "b/9.sql"],
    ["m/1_part10.sql", "m/2_part9.sql"],
    ["m/10.sql", "m/hotfix.sql"],
    ["m/99999999999999999999.sql", "m/100000000000000000000.sql"],
  )
  with_empty_disk(() => {
    write_migrations(paths)
    expect_judged(run_command("{paths.join(" ")} --from {paths[0]}"), paths)
  })
}

test "down files that a glob names aren't judged" with scenarios {
  with_empty_disk(() => {
    write_file("m/1.up.sql", init)
    write_file("m/1.down.sql", "DROP TABLE users;\n")
    write_file("m/2.up.sql", add_bio)
    write_file("m/2.down.sql", "ALTER TABLE users DROP bio;\n")
    write_file("m/3.up.sql", "ALTER TABLE users ADD age int;\n")
    write_file("m/3.down.sql", "ALTER TABLE users DROP age;\n")
    glob = "m/1.down.sql m/1.up.sql m/2.down.sql m/2.up.sql m/3.down.sql m/3.up.sql"
    stdout = "2 statements in this release: 0 risky, 0 unchecked, 2 safe.\n"
    expect run_command("{glob} --from 2.up.sql") == CommandResult { exit_code: 0, stdout }
    expect run_command("{each(glob, "m/2.down.sql")} --from 2.down.sql")
      == refusal("none of the migrations is named 2.down.sql")
  })
}

table Down  | path: Str {
  paired    | "m/@.down.sql"
  in_folder | "m/@/down.sql"
  shouted   | "m/@_a.DOWN.SQL"
  bare      | "down.sql"
}

type Downs = List<(Down, Number, u8)> where it.size <= 4

test "naming down files, anywhere among the operands, changes nothing" (
  numbers: Numbers,
  downs: Downs,
) with scenarios {
  ups = numbers.map(number => "m/{number}.up.sql")
  var operands = copy ups
  for (down, number, place) in downs {
    operands.insert(Int(place) % (operands.size + 1), down.path.replace("@", "{number}"))
  }

  with_empty_disk(() => {
    write_migrations(operands)
    from = "--from {each(operands)}"
    expect run_command("{operands.join(" ")} {from}") == run_command("{ups.join(" ")} {from}")
  })
}

test "what's only named like a down file is judged" with scenarios {
  (operand, path) = each(
    ("m/5_scale_down.sql", "m/5_scale_down.sql"),
    ("m/markdown.sql", "m/markdown.sql"),
    ("m/down.sql.txt", "m/down.sql.txt"),
    ("m/a.down.sql", "m/a.down.sql/1.sql"),
  )
  with_empty_disk(() => {
    write_migrations([path])
    expect_judged(run_command("{operand} --from {path}"), [path])
  })
}
