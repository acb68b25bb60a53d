// Names that may exist in the database although the model doesn't have them. They come from
// unchecked statements and from the row counts. With such a name, there's no telling whether an
// IF EXISTS or an IF NOT EXISTS does anything.
import ./names { max_name_bytes }

pub type Unseen { words: Set<Text> = Set() }

const separators = ascii_set_where(c => c is not 'a'..='z' | '0'..='9' | '_')

// This looks inside strings too, since a DO block keeps its statements in one.
pub fn words_in(lower_case: Str) -> List<Str> {
  lower_case.split_in(separators).filter(word => not word.is_empty())
}

pub fn Unseen.new() -> Unseen { Unseen {} }

pub fn Unseen.add_names_in(edit self, text: Str) {
  for word in words_in(text.lower_ascii()) { @words.add(word.first_bytes(max_name_bytes)) }
}

pub fn Unseen.may_have(self, name: Str) -> Bool {
  if name.find_in(separators) is none { return @words.has(name) }
  words_in(name.lower_ascii()).all(word => @words.has(word))
}
