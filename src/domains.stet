// The types that unchecked statements may have defined as domains. A domain's checks, default and
// NOT NULL apply to its columns, and the checker doesn't know them.
import ./column_types { ColumnType }
import ./words { words_in }

pub type Domains { words: Set<Text> = Set() }

pub fn Domains.new() -> Domains { Domains {} }

// Keeps the words that may be a new name, and not those of the type beneath it.
pub fn Domains.add_from(edit self, sql: Str) {
  lower_case = sql.lower_ascii()
  if not lower_case.contains("domain") { return }
  words = words_in(lower_case)
  var is_name = false, is_altering = false
  for at in 1..words.size {
    word = words[at]
    if word is "as" | "check" | "default" { is_name = false }
    if is_name { @words.add(word) }
    match (words[at - 1], word) {
      ("create", "domain") => is_name = true
      ("alter", "domain") => is_altering = true
      ("rename", "to") if is_altering => is_name = true
      else => {}
    }
  }
}

pub fn Domains.may_have(self, column_type: ColumnType) -> Bool {
  :other(spelling) = column_type else return false
  lower_case = spelling.lower_ascii()
  words_in(lower_case).last() is some(word) and @words.has(word)
}
