// Names that may exist in the database although the model doesn't have them. They come from
// unchecked statements and from the row counts. With such a name, there's no telling whether an
// IF EXISTS or an IF NOT EXISTS does anything.
import ./names { max_name_bytes }

pub type Unseen { words: Set<Text> = Set() }

const separators = ascii_set_where(c => c is not 'a'..='z' | '0'..='9' | '_')
const digits = ascii_set("0123456789")

// This looks inside strings too, since a DO block keeps its statements in one.
pub fn words_in(lower_case: Str) -> List<Str> {
  lower_case.split_in(separators).filter(word => not word.is_empty())
}

pub fn Unseen.new() -> Unseen { Unseen {} }

pub fn Unseen.of(words: [Str]) -> Unseen {
  var unseen = Unseen {}
  unseen.add(words)
  unseen
}

pub fn Unseen.add_names_in(edit self, text: Str) { @add(words_in(text.lower_ascii())) }

fn Unseen.add(edit self, words: [Str]) {
  for word in words { @words.add(word.first_bytes(max_name_bytes)) }
}

pub fn Unseen.may_have(self, name: Str) -> Bool {
  if name.find_in(separators) is none { return @words.has(name) }
  words_in(name.lower_ascii()).all(word => @words.has(word))
}

// Says whether PostgreSQL may have made this name up for a key or an index of one of the tables.
pub fn Unseen.may_have_generated(self, name: Str) -> Bool {
  (stem, some(suffix)) = name.cut_last('_') else return false
  if suffix.trim_chars(digits) is not "key" | "pkey" | "idx" { return false }
  var table = stem
  while not @may_have(table) {
    (shorter, some(_)) = table.cut_last('_') else return false
    table = shorter
  }

  true
}
