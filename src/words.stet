// The words of SQL that the checker can't parse. They're all that it has to go by, to tell which
// names that SQL may use.
import ./names { max_name_bytes }

// Each word is in lower case, and is kept as a name would be.
pub type Words { pub readonly all: Set<Text> = Set() }

const separators = ascii_set_where(c => c is not 'a'..='z' | '0'..='9' | '_')
const digits = ascii_set("0123456789")

// This looks inside strings too, since a DO block keeps its statements in one.
pub fn words_in(lower_case: Str) -> List<Str> {
  lower_case.split_in(separators).filter(word => not word.is_empty())
}

// PostgreSQL takes two words to be the same name if they differ only past its limit.
pub fn as_name(word: Str) -> Str { word.first_bytes(max_name_bytes) }

pub fn Words.new() -> Words { Words {} }

pub fn Words.of(found: [Str]) -> Words {
  var words = Words {}
  words.add(found)
  words
}

fn Words.add(edit self, found: [Str]) {
  for word in found { @all.add(as_name(word)) }
}

pub fn Words.add_from(edit self, text: Str) { @add(words_in(text.lower_ascii())) }

pub fn Words.add_all(edit self, other: Words) { @all.add_all(other.all) }

// A name such as "Full Name" counts as mentioned if each of its words is.
pub fn Words.mentions(self, name: Str) -> Bool {
  if name.find_in(separators) is none { return @all.has(name) }
  words_in(name.lower_ascii()).all(word => @all.has(word))
}

// Says whether PostgreSQL may have made this name up, for a key or an index of a table that's
// mentioned.
pub fn Words.may_generate(self, name: Str) -> Bool {
  (stem, some(suffix)) = name.cut_last('_') else return false
  if suffix.trim_chars(digits) is not "key" | "pkey" | "idx" { return false }
  var table = stem
  while not @mentions(table) {
    (shorter, some(_)) = table.cut_last('_') else return false
    table = shorter
  }

  true
}
