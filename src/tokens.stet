// A position in one statement's tokens, which the parsers move forward.
import ./lexer { Section, Token, TokenKind }
import ./names { Name }

pub data Unparsed { reason: Text }

pub type Tokens { tokens: List<Token>, pub readonly at: Int = 0 }

pub fn Tokens.new(sql: Str, section: Section = :up) -> Tokens {
  Tokens { tokens: lexer.tokenize(sql, section) }
}

// Says whether these keywords or symbols, which have spaces between them, come next.
pub fn Tokens.is_at(self, phrase: Str) -> Bool {
  var at = @at
  for word in phrase.words() {
    token = @tokens.get(at) else return false
    if not token.text.equals_no_case_ascii(word) { return false }
    at += 1
  }

  true
}

pub fn Tokens.eat(edit self, phrase: Str) -> Bool {
  if not @is_at(phrase) { return false }
  @at += phrase.words().count()
  true
}

// Passes over words that are optional, and change nothing that the checker tracks.
pub fn Tokens.skip(edit self, phrase: Str) { _ = @eat(phrase) }

pub fn Tokens.eat_any(edit self, phrases: [Str]) -> Bool {
  for phrase in phrases {
    if @eat(phrase) { return true }
  }

  false
}

pub fn Tokens.need(edit self, phrase: Str) {
  if not @eat(phrase) { fail @unexpected() }
}

pub fn Tokens.need_end(self) {
  if @at < @tokens.size { fail @unexpected() }
}

pub fn Tokens.eat_kind(edit self, kind: TokenKind) -> Bool {
  if @tokens.get(@at)?.kind != kind { return false }
  @at += 1
  true
}

pub fn Tokens.small_number(edit self) -> u32 {
  token = @tokens.get(@at) else fail @unexpected()
  digits = token.text.to_u64() else fail @unexpected()
  number = u32.of(digits) else fail @unexpected()
  @at += 1
  number
}

// Reads a name as PostgreSQL would store it.
pub fn Tokens.identifier(edit self) -> Text {
  token = @tokens.get(@at) else fail @unexpected()
  name = name_in(token) else fail @unexpected()
  @at += 1
  name.first_bytes(names.max_name_bytes)
}

fn name_in(token: Token) -> Text? {
  if token.kind is :quoted_name and token.text.size > 2 {
    return token.text[1..token.text.size - 1].replace(`""`, `"`)
  }

  word = token.text.lower_ascii()
  if token.kind is :word and not names.is_reserved(word) { word } else { none }
}

pub fn Tokens.name(edit self) -> Name {
  first = @identifier()
  if @eat(".") { Name { space: first, local: @identifier() } } else { Name { local: first } }
}

pub fn Tokens.name_list(edit self) -> List<Name> {
  var list: List<Name> = [@name()]
  while @eat(",") { list.push(@name()) }
  list
}

pub fn Tokens.column_list(edit self) -> List<Text> {
  @need("(")
  var columns: List<Text> = [@identifier()]
  while @eat(",") { columns.push(@identifier()) }
  @need(")")
  columns
}

// Returns the SQL that has been read since `at` was `start`, on one line and without comments.
pub fn Tokens.sql_since(self, start: Int) -> Text {
  var sql = ""
  for at in start..@at {
    if at > start and @tokens[at].start > @tokens[at - 1].end() { sql += " " }
    sql += @tokens[at].text
  }

  sql
}

pub fn Tokens.unexpected(self) -> Unparsed {
  token = @tokens.get(@at) else return Unparsed { reason: "the statement ends too early" }
  if token.kind is :unclosed {
    return Unparsed { reason: "a quote or a comment is never closed" }
  }

  Unparsed { reason: "the checker can't parse this from `{token.text.first_bytes(40)}` on" }
}
