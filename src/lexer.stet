// Cuts SQL into tokens, and a migration file into the statements that deploying it runs.
part directives, lexer_claims, statements

import scan

pub type Section = up | rollback

pub type TokenKind =
  | word
  | quoted_name
  | number
  | string
  | operator
  | punctuation
  | command          // One of psql's, such as `\gexec`. It begins its line, and takes all of it.
  | backslash        // Any other that's outside quotes and comments.
  | marker(Section)  // A comment such as `-- +goose Down`, which begins a section.
  | unclosed         // A quote or a comment that counts as never closed. It takes the rest.

pub data Token { kind: TokenKind, text: Str, start: Size }

pub fn Token.end(self) -> Int { @start + @text.size }

fn Token.next_section(self, section: Section) -> Section {
  if @kind is :marker(begun) { begun } else { section }
}

const digits = ascii_set("0123456789")
const spaces = ascii_set(" \t\r\n\u{c}")
const indentation = ascii_set(" \t\u{c}")
const line_ends = ascii_set("\r\n")
const operator_bytes = ascii_set("+-*/<>=~!@#%^&|?")

// Where a quote ends depends on the section that it's in.
pub fn tokenize(sql: Str, first_section: Section = :up) -> List<Token> {
  claim result == tokens_from(scan.new(sql), first_section)
  claim cover(result, sql.bytes, 0)

  var input = scan.new(sql), tokens = List<Token>(), section = first_section
  loop {
    invariant tokens_from(scan.new(sql), first_section) == tokens + tokens_from(input, section)
    invariant if cover(tokens_from(input, section), sql.bytes, input.offset()) {
      cover(tokens_from(scan.new(sql), first_section), sql.bytes, 0)
    }

    token = next_token(edit input, section) else return tokens
    section = token.next_section(section)
    tokens.push(token)
  }
}

// Reads no further than `count` tokens.
pub fn first_tokens(sql: Str, count: Int) -> List<Token> {
  var input = scan.new(sql), tokens = List<Token>()
  while tokens.size < count and next_token(edit input, :up) is some(token) { tokens.push(token) }
  tokens
}

fn next_token(edit input: scan.Scanner, section: Section) -> Token? {
  claim result is none or input.remaining() < old input.remaining()
  claim if scans(old input, old input.text) {
    scans(input, old input.text) and match result {
      some(token) => is_next(token, input.text.bytes, old input.offset())
        and token.start + token.text.size == input.offset()
      none => is_blank(input.text.bytes, old input.offset(), input.text.size)
    }
  }

  loop {
    invariant skips_blanks(old input, input)

    skip_spaces(edit input)
    spec before = input
    start = input.offset()
    if input.eat("--") {
      comment = rest_of_line(edit input)
      prove skips_blanks(before, input)
      if section_named(comment) is some(begun) and begins_line(input.text, start) {
        return Token { kind: :marker(begun), text: input.text_since(start), start }
      }
    } else if input.eat("/*") {
      if not close_comment(edit input) or runs_to_end(edit input, start, section) {
        return Token { kind: :unclosed, text: input.text_since(start), start }
      }
    } else {
      var kind = try read_token(edit input)
      if runs_to_end(edit input, start, section) { kind = :unclosed }
      return Token { kind, text: input.text_since(start), start }
    }
  }
}

// A rollback's stray quote may have paired with one in the next up section. So if what began at
// `start` holds an up marker, this reads the rest of the text and returns true.
fn runs_to_end(edit input: scan.Scanner, start: Size, section: Section) -> Bool {
  claim moves_on(old input, input)
  claim result or identical(input, old input)

  if section is :up or not holds_up_marker(input, start) { return false }
  _ = input.eat_chars_while(_ => true)
  true
}

// Says whether a line that would be an up marker begins in what's been read since `start`.
fn holds_up_marker(input: scan.Scanner, start: Size) -> Bool {
  for at in start..input.offset() {
    if not line_ends.has(input.text[at]) { continue }
    var line = scan.new(input.text[at + 1..])
    line.skip_while(indentation)
    if line.eat("--") and section_named(rest_of_line(edit line)) == :up { return true }
  }

  false
}

fn skip_spaces(edit input: scan.Scanner) {
  claim skips_blanks(old input, input)

  input.skip_while(spaces)
  proof if scans(old input, old input.text) {
    spaces_are_blank(input.text.bytes, old input.offset(), input.offset())
  }
}

fn rest_of_line(edit input: scan.Scanner) -> Str {
  claim moves_on(old input, input)
  claim if scans(old input, old input.text) {
    input.offset() == line_end(input.text.bytes, old input.offset())
  }

  input.eat_until_one_of(line_ends)
}

fn section_named(comment: Str) -> Section? {
  first = (try comment.words().first()).lower_ascii()
  direction: Text = if first is "+goose" | "+migrate" {
    (try comment.words().get(1)).lower_ascii()
  } else {
    try first.strip_prefix("migrate:")
  }

  match direction {
    "up" => :up
    "down" => :rollback
    else => none
  }
}

// Says whether only indentation comes before `start` on its line.
fn begins_line(text: Str, start: Size) -> Bool {
  previous = text.bytes[..start].last_where(byte => not indentation.has(byte)) else return true
  line_ends.has(previous)
}

fn read_token(edit input: scan.Scanner) -> TokenKind? {
  claim moves_on(old input, input)
  claim (result is none) == (old input.remaining() == 0)
  claim result is none or input.remaining() < old input.remaining()
  claim result is not some(:marker(_))

  if input.eat("'") { return close_quote(edit input, "'", :string) }
  if input.eat("\"") { return close_quote(edit input, "\"", :quoted_name) }
  if input.eat("E'") or input.eat("e'") {
    return close_quote(edit input, "'", :string, has_escapes: true)
  }

  if dollar_tag(input.rest) is some(tag) { return read_dollar_quote(edit input, tag) }

  start = input.offset()
  if input.eat("\\") {
    if not begins_line(input.text, start) { return :backslash }
    _ = rest_of_line(edit input)
    return :command
  }

  if input.eat("::") { return :punctuation }
  if not input.eat_while(digits).is_empty() {
    if input.eat(".") { input.skip_while(digits) }
    return :number
  }

  if is_at_operator(input.rest) {
    while is_at_operator(input.rest) { _ = input.next() }
    return :operator
  }

  if not starts_word(try input.next()) { return :punctuation }
  _ = input.eat_chars_while(c => starts_word(c) or c.is_digit() or c == '$')
  :word
}

fn starts_word(c: Char) -> Bool { c is 'a'..='z' | 'A'..='Z' | '_' or Int(c) > 127 }

fn is_at_operator(rest: Str) -> Bool {
  first = rest.get(0) else return false
  operator_bytes.has(first) and not rest.starts_with("--") and not rest.starts_with("/*")
}

// Returns the $$ or $name$ that opens a dollar-quoted string, if the text begins with one.
fn dollar_tag(text: Str) -> Str? {
  var input = scan.new(text)
  if not input.eat("$") { return none }
  if starts_word(try input.peek()) {
    _ = input.eat_chars_while(c => starts_word(c) or c.is_digit())
  }

  if input.eat("$") { input.text_since(0) } else { none }
}

fn read_dollar_quote(edit input: scan.Scanner, tag: Str) -> TokenKind {
  claim moves_on(old input, input)

  _ = input.eat(tag)
  _ = input.eat_until_text(tag)
  if input.eat(tag) { :string } else { :unclosed }
}

// Reads past the closing quote. A doubled quote stands for itself.
fn close_quote(
  edit input: scan.Scanner,
  quote: Str,
  kind: TokenKind,
  has_escapes: Bool = false,
) -> TokenKind {
  claim moves_on(old input, input)

  loop {
    if input.eat(quote) {
      if not input.eat(quote) { return kind }
    } else {
      skipped = input.next() else return :unclosed
      if has_escapes and skipped == '\\' { _ = input.next() }
    }
  }
}

// Reads past the end of a block comment, which may nest. Returns false if it never ends.
fn close_comment(edit input: scan.Scanner) -> Bool {
  claim if scans(old input, old input.text) {
    scans(input, old input.text)
      and (not result or comment_end(input.text.bytes, old input.offset(), 1) == input.offset())
  }

  var depth = 1
  while depth > 0 {
    invariant if scans(old input, old input.text) {
      scans(input, old input.text)
        and comment_end(input.text.bytes, old input.offset(), 1)
          == comment_end(input.text.bytes, input.offset(), depth)
    }

    if input.eat("*/") {
      depth -= 1
    } else if input.eat("/*") {
      depth += 1
    } else if input.next() is none {
      return false
    }
  }

  true
}
