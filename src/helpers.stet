// The functions and procedures that unchecked statements define. One of them may run wherever it's
// named, and then changes the tables that are there by that time.
import ./lexer { Source, first_tokens }
import ./reach { Reach }
import ./words { Words, as_name, words_in }

// Each is kept under the first word of its name, which is "" if that has no ASCII letter or digit.
pub type Helpers { by_word: Map<Text, Helper> = Map() }

// This covers all the definitions of a name, since a later one may be an overload.
type Helper { words: Words = Words(), reaches: List<Frozen<Reach>> = [] }

pub fn Helpers.new() -> Helpers { Helpers {} }

pub fn Helpers.add_from(edit self, source: Source) {
  lower_case = source.sql.lower_ascii()
  defined = names_defined(lower_case)
  if defined.is_empty() { return }

  words = Words.of(words_in(lower_case))
  reach = Reach.of(source).map(found => Frozen.of(found))
  for name in defined {
    edit helper = @by_word.get_or_insert(as_name(words_in(name).first() else ""), Helper {})
    helper.words.add_all(words)
    if reach is some(found) { helper.reaches.push_unique(found) }
  }
}

// Returns the reach of each helper that the SQL names, and of those that they name in turn.
pub fn Helpers.named_in(self, sql: Str) -> List<Frozen<Reach>> {
  if @by_word.is_empty() { return [] }

  lower_case = sql.lower_ascii()
  var pending = words_in(lower_case), visited = Set<Text>(), reaches = List<Frozen<Reach>>()
  pending.push("")  // There's no telling whether such a name is there.
  while pending.pop() is some(word) {
    name = as_name(word)
    helper = @by_word.get(name) else continue
    if visited.has(name) { continue }
    visited.add(name)
    reaches += helper.reaches
    for each in helper.words.all {
      if @by_word.has(each) { pending.push(each) }
    }
  }

  reaches
}

// A statement that renames a helper defines the new name, by way of the old one.
fn names_defined(lower_case: Str) -> List<Str> {
  created = phrases_after("create", ["or", "function", "procedure"], lower_case)
  var defined = created.filter_map(phrase => name_created(phrase))
  if not phrases_after("alter", ["function", "procedure", "routine"], lower_case).is_empty() {
    defined += phrases_after("rename", ["to"], lower_case).filter_map(phrase => phrase.get(1))
  }

  defined
}

fn name_created(phrase: [Str]) -> Str? {
  header = phrase[..try phrase.find("(")]
  kind = try header.get(if header is ["or", "replace", ..] { 2 } else { 0 })
  if kind is "function" | "procedure" { header.last() } else { none }
}

const longest_phrase = "or replace function database . space . name (".words().count()

// Returns the first tokens after the keyword, wherever those begin with one of the openers. This
// looks inside strings too, since a DO block keeps its statements in one.
fn phrases_after(keyword: Str, openers: [Str], lower_case: Str) -> List<List<Str>> {
  var phrases = List<List<Str>>(), rest = lower_case
  while rest.cut_text(keyword) is (_, some(after)) {
    if first_tokens(after, 1) is [opener] and openers.has(opener.text) {
      phrases.push(first_tokens(after, longest_phrase).map(token => token.text))
    }

    rest = after
  }

  phrases
}
