// Names that may exist in the database although the model doesn't have them. They come from
// unchecked statements and from the row counts. With such a name, there's no telling whether an
// IF EXISTS or an IF NOT EXISTS does anything.
pub type Unseen { words: Set<Text> = Set() }

const separators = ascii_set_where(c => c is not 'a'..='z' | '0'..='9' | '_')

pub fn Unseen.new() -> Unseen { Unseen {} }

// This looks inside strings too, since a DO block keeps its statements in one.
pub fn Unseen.add_names_in(edit self, text: Str) {
  for word in text.lower_ascii().split_in(separators) { @words.add(word) }
}

pub fn Unseen.may_have(self, name: Str) -> Bool {
  name.lower_ascii().split_in(separators).all(word => word.is_empty() or @words.has(word))
}
