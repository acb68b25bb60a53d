// The terms of the lexer's claims, which say that splitting a file loses none of what it runs.
part of lexer

// `next_token` in a form that claims can call.
fn advance(start: scan.Scanner) -> (Token, scan.Scanner)? {
  var input = start
  token = try next_token(edit input)
  (token, input)
}

spec fn tokens_from(input: scan.Scanner) -> [Token] {
  decreases input.remaining()

  (token, after) = advance(input) else return []
  if after.remaining() >= input.remaining() { return [] }
  [token] + tokens_from(after)
}

// The tokens of each statement that's kept, when these begin in `section`.
spec fn statements_in(tokens: [Token], section: Section) -> [[Token]] {
  decreases tokens.size

  first = tokens.first() else return []
  if first.kind is :marker(begun) { return statements_in(tokens[1..], begun) }
  if first.text == ";" { return statements_in(tokens[1..], section) }
  size = 1 + statement_size(tokens[1..])
  later = statements_in(tokens[size..], section)
  if section is :up or tokens[size - 1].kind is :unclosed {
    [tokens[..size]] + later
  } else {
    later
  }
}

spec fn statement_size(tokens: [Token]) -> Int {
  claim 0 <= result <= tokens.size

  first = tokens.first() else return 0
  if first.kind is :marker(_) or first.text == ";" { 0 } else { 1 + statement_size(tokens[1..]) }
}

// Says that the source is all of the text from the statement's first token to its last.
spec fn spells(source: Source, statement: [Token], text: Str) -> Bool {
  statement.first() is some(first)
    and statement.last() is some(last)
    and first.start <= last.start + last.text.size <= text.size
    and source.sql.bytes == text.bytes[first.start..last.start + last.text.size]
}

spec fn spell_all(sources: [Source], statements: [[Token]], text: Str) -> Bool {
  sources.size == statements.size
    and every at, source in sources { spells(source, statements[at], text) }
}

spec fn with_next(next: Token?, input: scan.Scanner) -> [Token] {
  if next is some(token) { [token] + tokens_from(input) } else { [] }
}

// The tokens outside every rollback, other than semicolons and markers.
spec fn running(tokens: [Token], section: Section) -> [Token] {
  first = tokens.first() else return []
  if first.kind is :marker(begun) { return running(tokens[1..], begun) }
  later = running(tokens[1..], section)
  if section is :up and first.text != ";" { [first] + later } else { later }
}

spec fn joined(statements: [[Token]]) -> [Token] {
  first = statements.first() else return []
  first + joined(statements[1..])
}

pub proof fn statements_are_what_runs(tokens: [Token], section: Section) {
  // Nothing outside a rollback is lost.
  claim every token in running(tokens, section) {
    joined(statements_in(tokens, section)).has(token)
  }

  // Nothing in one is kept, and nothing is repeated or moved, unless a quote is never closed.
  claim if every token in tokens { token.kind is not :unclosed } {
    joined(statements_in(tokens, section)) == running(tokens, section)
  }

  decreases tokens.size

  first = tokens.first() else return
  if first.kind is :marker(begun) {
    statements_are_what_runs(tokens[1..], begun)
  } else if first.text == ";" {
    statements_are_what_runs(tokens[1..], section)
  } else {
    size = 1 + statement_size(tokens[1..])
    runs_whole(tokens, section)
    statements_are_what_runs(tokens[size..], section)
  }
}

proof fn runs_whole(tokens: [Token], section: Section) {
  claim {
    size = statement_size(tokens)
    later = running(tokens[size..], section)
    running(tokens, section) == if section is :up { tokens[..size] + later } else { later }
  }
}
