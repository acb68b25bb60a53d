// Finds the migration files, puts them in order, and divides them at the start of the release.
import cli
import io
import ./lexer { Directive, Source }

pub data Migration { path: Text, statements: List<Source>, directives: List<Directive> }

pub fn Migration.new(path: Str, contents: Str) -> Migration {
  (statements, directives) = lexer.split_file(path, contents)
  Migration { path, statements, directives }
}

pub data BadInput { problem: Text }

const digits = ascii_set("0123456789")

// The operands keep the order that they were given in.
pub fn load(operands: [cli.File]) -> List<Migration> {
  kept = operands.filter(operand => not is_down(operand.text()) or is_folder(operand))
  need_no_shell_order(kept.map(operand => operand.text()))
  var loaded = List<Migration>()
  for operand in kept {
    if is_folder(operand) {
      loaded.append(read_folder(operand))
    } else {
      loaded.push(read(operand.path(), operand.text()))
    }
  }

  loaded
}

fn is_folder(operand: cli.File) -> Bool { io.stat(operand.path())?.kind == :folder }

fn need_no_shell_order(paths: [Str]) {
  for at in 1..paths.size {
    if is_sorted_as_text(paths[at - 1], paths[at]) {
      fail BadInput {
        problem: "{paths[at - 1]} comes before {paths[at]}, though its number is larger, as when a "
          + "shell sorts them. Name them in order, or name their folder.",
      }
    }
  }
}

// Says whether `path` first differs from `next` in a number that's larger and has more digits.
fn is_sorted_as_text(path: Str, next: Str) -> Bool {
  next_runs = runs_in(next)
  for at, run in runs_in(path) {
    other = next_runs.get(at) else return false
    if run == other { continue }
    if not (run[0].is_digit() and other[0].is_digit()) { return false }
    return run.size > other.size and run > List.filled(run.size - other.size, u8('0')) + other
  }

  false
}

fn read_folder(folder: cli.File) -> List<Migration> {
  shown = folder.text().trim_suffix("/")
  names = in_order(io.list_names(folder.path()))
  need_none_below(folder.path(), shown)
  if names.is_empty() {
    fail BadInput { problem: "{folder.text()} has no .sql files" }
  }

  loaded = names.map(name => read("{folder.path()}/{name}", "{shown}/{name}"))
  need_one_series(shown, names)  // This comes last, since a name may turn out to be a folder's.
  loaded
}

// Fails unless it's certain that no subfolder, at any depth, has a migration.
fn need_none_below(folder: Path, shown: Str) {
  for entry in io.walk(folder, _ => true, on_failure: (name, _) => fail unseen("{shown}/{name}")) {
    (parent, name) = entry.name.cut_last('/')
    if name is some(file) and entry.stat.kind != :folder and is_migration(file) {
      fail BadInput {
        problem: "the subfolder {shown}/{parent} has a migration, {file}, which would be left out. "
          + "Move it up to {shown}, or name the files in order.",
      }
    }

    // The walk comes to whatever a link leads to, unless that's outside the folder.
    if entry.stat.kind == :link {
      _ = io.stat(entry.path) catch e {
        if e.reason is :denied { fail unseen("{shown}/{entry.name}") }
      }
    }
  }
}

fn unseen(path: Str) -> BadInput {
  BadInput {
    problem: "{path} may hold a migration, but it can't be read or is a link out of the folder. "
      + "Move it away, or name the files in order.",
  }
}

fn read(file: Path, path: Str) -> Migration { Migration(path, io.read_text(file)) }

// Picks the migrations from a folder's names, and sorts them so that 2 comes before 10.
fn in_order(names: [Text]) -> List<Text> {
  names
    .filter(name => is_migration(name))
    .sorted()
    .sorted_by(name => (version(name), with_numbers_aligned(name)))
}

// Numbers settle the order only if each name has one, after the same text.
fn need_one_series(folder: Str, names: [Text]) {
  if names.size < 2 { return }
  if names.first_where(name => series(name) is none) is some(name) {
    fail BadInput {
      problem: "{folder}/{name} has no number, so its place is a guess. "
        + "Number it, or name the files in order.",
    }
  }

  if names.first_where(name => series(name) != series(names[0])) is some(name) {
    fail BadInput {
      problem: "{folder}/{names[0]} and {folder}/{name} have different text before their first "
        + "number, so their order is a guess. Rename one, or name the files in order.",
    }
  }
}

// Returns the text before a name's first number, where a lone V counts as no text.
fn series(name: Str) -> Str? {
  text = name[..try name.find_in(digits)]
  if text is "V" | "v" { "" } else { text }
}

fn is_migration(name: Str) -> Bool { name.lower_ascii().ends_with(".sql") and not is_down(name) }

fn is_down(path: Str) -> Bool {
  lower = "/{path.lower_ascii()}"
  lower.ends_with("/down.sql") or lower.ends_with(".down.sql")
}

// Returns the numbers that begin a name such as V1.10__add.sql. Each is kept as its length and its
// digits, which sort as the number does however long it is.
fn version(name: Str) -> List<(Int, Text)> {
  var numbers = List<(Int, Text)>()
  for piece in name.trim_prefix("V").trim_prefix("v").split_in(ascii_set("._-")) {
    count = piece.skip(0, digits)
    number = piece[piece.skip(0, "0")..count]
    if count > 0 { numbers.push((number.size, number)) }
    if count == 0 or count < piece.size { break }
  }

  numbers
}

// Pads each number to the longest that a file's name can hold, so that m9 sorts before m10.
fn with_numbers_aligned(name: Str) -> List<u8> {
  var aligned = List<u8>()
  for run in runs_in(name) {
    if run[0].is_digit() { aligned.grow_by(max(255 - run.size, 0), '0') }
    aligned.extend(run)
  }

  aligned
}

// Cuts a name into its numbers and the text between them.
fn runs_in(name: Str) -> List<[u8]> { name.bytes.chunks_by(byte => byte.is_digit()) }

// Returns the migrations that are deployed, and those of the release that begins with `first`.
pub fn divide(all: [Migration], first: Str) -> ([Migration], [Migration]) {
  claim if succeeds {
    any start, migration in all {
      migration.is_named(first) and result.0 == all[..start] and result.1 == all[start..]
    }
  }

  start = position_of(all, first)
  (all[..start], all[start..])
}

pub fn statements_of(files: [Migration]) -> List<Source> {
  claim result == files.flat_map(each => each.statements)

  files.flat_map(each => each.statements)
}

// Returns the position of the one migration whose path is `name`, or ends with it.
pub fn position_of(all: [Migration], name: Str) -> Int {
  if all.count(migration => migration.is_named(name)) > 1 {
    fail BadInput { problem: "more than one migration is named {name}" }
  }

  all.find_where(migration => migration.is_named(name))
    else fail BadInput { problem: "none of the migrations is named {name}" }
}

fn Migration.is_named(self, name: Str) -> Bool { "/{@path}".ends_with("/{name}") }
