// The terms of the lexer's claims, which say that splitting a file loses none of what it runs.
part of lexer

// Says that the tokens are all of the text from `at` on, in order, but for spaces and comments.
spec fn cover(tokens: [Token], text: [u8], at: Int) -> Bool {
  first = tokens.first() else return is_blank(text, at, text.size)
  is_next(first, text, at) and cover(tokens[1..], text, first.start + first.text.size)
}

// A marker is dropped like a comment, so it has to be one.
spec fn is_next(token: Token, text: [u8], at: Int) -> Bool {
  end = token.start + token.text.size
  is_blank(text, at, token.start)
    and end <= text.size
    and token.text.bytes == text[token.start..end]
    and (token.kind is not :marker(_)
      or (has_pair(text, token.start, '-', '-') and end == line_end(text, token.start + 2)))
}

// Says that there are only spaces and whole comments from `at` to `end`.
spec fn is_blank(text: [u8], at: Int, end: Int) -> Bool {
  decreases text.size - at

  if not 0 <= at < end <= text.size { return at == end }
  if text[at] is ' ' | '\t' | '\r' | '\n' | 0x0c { return is_blank(text, at + 1, end) }
  if has_pair(text, at, '-', '-') { return is_blank(text, line_end(text, at + 2), end) }
  has_pair(text, at, '/', '*')
    and comment_end(text, at + 2, 1) is some(after)
    and is_blank(text, after, end)
}

spec fn has_pair(text: [u8], at: Int, first: u8, second: u8) -> Bool {
  0 <= at < text.size - 1 and text[at] == first and text[at + 1] == second
}

spec fn line_end(text: [u8], at: Int) -> Int {
  claim result >= at
  decreases text.size - at

  if 0 <= at < text.size and text[at] is not '\r' | '\n' { line_end(text, at + 1) } else { at }
}

// Where `depth` nested comments that are open at `at` have all been closed.
spec fn comment_end(text: [u8], at: Int, depth: Int) -> Int? {
  claim if result is some(end) { end >= at }
  decreases text.size - at

  if depth <= 0 { return at }
  if not 0 <= at < text.size { return none }
  if has_pair(text, at, '*', '/') { return comment_end(text, at + 2, depth - 1) }
  if has_pair(text, at, '/', '*') { return comment_end(text, at + 2, depth + 1) }
  comment_end(text, at + 1, depth)
}

// Says that what's left to scan is the end of `text`.
spec fn scans(input: scan.Scanner, text: Str) -> Bool {
  input.text == text and input.rest.bytes == text.bytes[input.offset()..]
}

spec fn moves_on(before: scan.Scanner, after: scan.Scanner) -> Bool {
  after.remaining() <= before.remaining()
    and (not scans(before, before.text) or scans(after, before.text))
}

// Says that only spaces and comments were passed, so blank text from here on is blank from there.
spec fn skips_blanks(before: scan.Scanner, after: scan.Scanner) -> Bool {
  text = before.text.bytes
  moves_on(before, after)
    and (not scans(before, before.text) or every end in 0..=text.size {
      if is_blank(text, after.offset(), end) { is_blank(text, before.offset(), end) }
    })
}

proof fn spaces_are_blank(text: [u8], from: Int, to: Int) {
  require 0 <= from <= to <= text.size
  require every at in from..to { text[at] is ' ' | '\t' | '\r' | '\n' | 0x0c }
  claim every end in 0..=text.size {
    if is_blank(text, to, end) { is_blank(text, from, end) }
  }

  decreases to - from

  if from < to { spaces_are_blank(text, from + 1, to) }
}

// `next_token` in a form that claims can call.
fn advance(start: scan.Scanner, section: Section) -> (Token, scan.Scanner)? {
  var input = start
  token = try next_token(edit input, section)
  (token, input)
}

spec fn tokens_from(input: scan.Scanner, section: Section) -> [Token] {
  decreases input.remaining()

  (token, after) = advance(input, section) else return []
  if after.remaining() >= input.remaining() { return [] }
  [token] + tokens_from(after, token.next_section(section))
}

// The tokens of each statement that's kept, when these begin in `section`.
spec fn statements_in(tokens: [Token], section: Section) -> [[Token]] {
  decreases tokens.size

  first = tokens.first() else return []
  if first.kind is :marker(begun) { return statements_in(tokens[1..], begun) }
  if first.text == ";" { return statements_in(tokens[1..], section) }
  size = 1 + size_after(first, tokens[1..])
  later = statements_in(tokens[size..], section)
  if section is :up or tokens[size - 1].kind is :unclosed {
    [tokens[..size]] + later
  } else {
    later
  }
}

// How many of these tokens are in the statement of the one before them.
spec fn size_after(previous: Token, tokens: [Token]) -> Int {
  claim 0 <= result <= tokens.size

  first = tokens.first() else return 0
  if previous.kind is :command or first.kind is :marker(_) or first.text == ";" { return 0 }
  1 + size_after(first, tokens[1..])
}

// Says that the source is all of the text from the statement's first token to its last, and knows
// whether one of those may hide other statements.
spec fn spells(source: Source, statement: [Token], text: Str) -> Bool {
  statement.first() is some(first)
    and statement.last() is some(last)
    and first.start <= last.start + last.text.size <= text.size
    and source.sql.bytes == text.bytes[first.start..last.start + last.text.size]
    and source.is_unclosed == (last.kind is :unclosed)
    and source.has_backslash == any token in statement { token.kind is :backslash }
}

spec fn are_statements_of(sources: [Source], contents: Str) -> Bool {
  whole = contents.trim_prefix("\u{feff}")
  spell_all(sources, statements_in(tokens_from(scan.new(whole), :up), :up), whole)
}

spec fn spell_all(sources: [Source], statements: [[Token]], text: Str) -> Bool {
  sources.size == statements.size
    and every at, source in sources { spells(source, statements[at], text) }
}

spec fn with_next(next: Token?, input: scan.Scanner, section: Section) -> [Token] {
  token = next else return []
  [token] + tokens_from(input, token.next_section(section))
}

// The tokens outside every rollback, other than semicolons and markers.
spec fn running(tokens: [Token], section: Section) -> [Token] {
  first = tokens.first() else return []
  if first.kind is :marker(begun) { return running(tokens[1..], begun) }
  later = running(tokens[1..], section)
  if section is :up and first.text != ";" { [first] + later } else { later }
}

spec fn joined(statements: [[Token]]) -> [Token] {
  first = statements.first() else return []
  first + joined(statements[1..])
}

pub proof fn statements_are_what_runs(tokens: [Token], section: Section) {
  // Nothing outside a rollback is lost.
  claim every token in running(tokens, section) {
    joined(statements_in(tokens, section)).has(token)
  }

  // Nothing in one is kept, and nothing is repeated or moved, unless a quote is never closed.
  claim if every token in tokens { token.kind is not :unclosed } {
    joined(statements_in(tokens, section)) == running(tokens, section)
  }

  decreases tokens.size

  first = tokens.first() else return
  if first.kind is :marker(begun) {
    statements_are_what_runs(tokens[1..], begun)
  } else if first.text == ";" {
    statements_are_what_runs(tokens[1..], section)
  } else {
    size = 1 + size_after(first, tokens[1..])
    statements_are_what_runs(tokens[size..], section)
  }
}
