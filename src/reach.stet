// What an unchecked statement may have changed. The checker can't parse it, so it goes by its
// words, and errs on the side of too much.
import ./lexer { Source }
import ./words { Words, words_in }

pub type Reach {
  names: Words,
  new_names: Words,  // those that it may have moved a table to
  pub readonly mentions_indexes: Bool,
  // whether it may have put another table in the place of one that it names
  pub readonly replaces_tables: Bool,
  pub readonly is_unbounded: Bool,  // whether it may have changed tables that it doesn't name
  pub readonly runs_built_sql: Bool,
}

// Returns none for a statement that leaves every table's definition alone.
pub fn Reach.of(source: Source) -> Reach? {
  lower_case = source.sql.lower_ascii()
  words = words_in(lower_case)
  is_definition = has_any(words, ["alter", "create", "drop"]) and has_any(words, ["table", "index"])
  runs_built_sql = is_definition and has_execute(words)
  is_unbounded = (runs_built_sql and has_any(words, ["alter", "drop", "index"]))
    or changes_what_tables_use(words)
  if not (is_definition or is_unbounded) or only_holds_text(words[0], source) { return none }

  first_new_name = if words.has("schema") { 0 } else { words.find("rename") else words.size }
  Reach {
    names: Words.of(words),
    new_names: Words.of(words[first_new_name..]),
    mentions_indexes: words.has("index"),
    replaces_tables: may_replace_tables(words),
    is_unbounded,
    runs_built_sql,
  }
}

pub fn Reach.may_rename_to(self, name: Str) -> Bool {
  @replaces_tables and @new_names.mentions(name)
}

pub fn Reach.mentions(self, name: Str) -> Bool { @names.mentions(name) }

pub fn Reach.may_involve(self, table: Str) -> Bool { @is_unbounded or @mentions(table) }

pub fn undoes_transaction(sql: Str) -> Bool {
  start = sql.first_bytes(8).lower_ascii()
  start.starts_with("rollback") or start.starts_with("abort")
}

fn has_any(words: [Str], wanted: [Str]) -> Bool { wanted.any(word => words.has(word)) }

// These don't run the SQL in their strings, but a statement that one of them hides may.
fn only_holds_text(first_word: Str, source: Source) -> Bool {
  first_word is "insert" | "update" | "delete" | "copy" | "comment" | "grant" | "revoke"
    and not source.may_hide_others()
}

// What can follow a DROP that leaves its table in place.
const lesser_drops: [Str] = ["column", "constraint", "default", "index", "not", "policy", "trigger"]

fn may_replace_tables(words: [Str]) -> Bool {
  for at in 1..words.size {
    if words[at - 1] == "drop" and not lesser_drops.has(words[at]) { return true }
  }

  has_any(words, ["rename", "schema"])
}

// An EXECUTE may take its names from anywhere, unless it's the one in a trigger's definition.
fn has_execute(words: [Str]) -> Bool {
  for at in 1..words.size {
    if words[at - 1] == "execute" and words[at] is not "function" | "procedure" { return true }
  }

  false
}

// Dropping one of these with CASCADE drops the columns, defaults, checks and indexes that use it.
const used_by_tables: [Str] = [
  "collation", "domain", "extension", "function", "operator", "owned", "routine", "schema",
  "sequence", "type",
]

fn changes_what_tables_use(words: [Str]) -> Bool {
  cascades = words.has("cascade")
  renames = words.has("rename")
  for at in 1..words.size {
    if cascades and words[at - 1] == "drop" and used_by_tables.has(words[at]) { return true }
    if renames and words[at - 1] == "alter" and words[at] == "schema" { return true }
  }

  false
}
