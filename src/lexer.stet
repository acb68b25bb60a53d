// Cuts SQL into tokens, and a migration file into statements.
import scan

pub type TokenKind =
  | word
  | quoted_name
  | number
  | string
  | operator
  | punctuation
  | unclosed  // A quote or a comment that never ends. It takes the rest of the text.

pub data Token { kind: TokenKind, text: Str, start: Size }

pub fn Token.end(self) -> Int { @start + @text.size }

// One statement as it was written, without its semicolon or the comments around it.
pub data Source { file: Text, line: Int, sql: Text, opens_file: Bool }

const digits = ascii_set("0123456789")
const spaces = ascii_set(" \t\r\n\u{c}")
const line_ends = ascii_set("\r\n")
const operator_bytes = ascii_set("+-*/<>=~!@#%^&|?")

pub fn tokenize(sql: Str) -> List<Token> {
  var input = scan.new(sql), tokens = List<Token>()
  while next_token(edit input) is some(token) { tokens.push(token) }
  tokens
}

pub fn split_statements(file: Str, contents: Str) -> List<Source> {
  text = contents.trim_prefix("\u{feff}")
  lines = scan.LineIndex.new(text)
  var input = scan.new(text), sources = List<Source>()
  while next_token(edit input) is some(first) {
    if first.text == ";" { continue }
    var end = first.end()
    while next_token(edit input) is some(token) and token.text != ";" { end = token.end() }
    sources.push(Source {
      file,
      line: lines.line_at(first.start),
      sql: text[first.start..end],
      opens_file: sources.is_empty(),
    })
  }

  sources
}

fn next_token(edit input: scan.Scanner) -> Token? {
  loop {
    input.skip_while(spaces)
    start = input.offset()
    if input.eat("--") {
      _ = input.eat_until_one_of(line_ends)
    } else if input.eat("/*") {
      if not close_comment(edit input) {
        return Token { kind: :unclosed, text: input.text_since(start), start }
      }
    } else {
      kind = try read_token(edit input)
      return Token { kind, text: input.text_since(start), start }
    }
  }
}

fn read_token(edit input: scan.Scanner) -> TokenKind? {
  if input.eat("'") { return close_quote(edit input, "'", :string) }
  if input.eat("\"") { return close_quote(edit input, "\"", :quoted_name) }
  if input.eat("E'") or input.eat("e'") {
    return close_quote(edit input, "'", :string, has_escapes: true)
  }

  if dollar_tag(input.rest) is some(tag) {
    _ = input.eat(tag)
    _ = input.eat_until_text(tag)
    return if input.eat(tag) { :string } else { :unclosed }
  }

  if input.eat("::") { return :punctuation }
  if not input.eat_while(digits).is_empty() {
    if input.eat(".") { input.skip_while(digits) }
    return :number
  }

  if is_at_operator(input.rest) {
    while is_at_operator(input.rest) { _ = input.next() }
    return :operator
  }

  if not starts_word(try input.next()) { return :punctuation }
  _ = input.eat_chars_while(c => starts_word(c) or c.is_digit() or c == '$')
  :word
}

fn starts_word(c: Char) -> Bool { c is 'a'..='z' | 'A'..='Z' | '_' or Int(c) > 127 }

fn is_at_operator(rest: Str) -> Bool {
  first = rest.get(0) else return false
  operator_bytes.has(first) and not rest.starts_with("--") and not rest.starts_with("/*")
}

// Returns the $$ or $name$ that opens a dollar-quoted string, if the text begins with one.
fn dollar_tag(text: Str) -> Str? {
  var input = scan.new(text)
  if not input.eat("$") { return none }
  if starts_word(try input.peek()) {
    _ = input.eat_chars_while(c => starts_word(c) or c.is_digit())
  }

  if input.eat("$") { input.text_since(0) } else { none }
}

// Reads past the closing quote. A doubled quote stands for itself.
fn close_quote(
  edit input: scan.Scanner,
  quote: Str,
  kind: TokenKind,
  has_escapes: Bool = false,
) -> TokenKind {
  loop {
    if input.eat(quote) {
      if not input.eat(quote) { return kind }
    } else {
      skipped = input.next() else return :unclosed
      if has_escapes and skipped == '\\' { _ = input.next() }
    }
  }
}

// Reads past the end of a block comment, which may nest. Returns false if it never ends.
fn close_comment(edit input: scan.Scanner) -> Bool {
  var depth = 1
  while depth > 0 {
    if input.eat("*/") {
      depth -= 1
    } else if input.eat("/*") {
      depth += 1
    } else if input.next() is none {
      return false
    }
  }

  true
}
