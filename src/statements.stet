// Says where each statement of a file begins and ends. No other code decides that, or counts them.
part of lexer

// One statement as it was written, without its semicolon or the comments around it.
pub data Source {
  file: Text,
  line: Int,
  sql: Text,
  opens_file: Bool,
  // The parser cuts `sql` into tokens again, and needs this to get the same ones. In a rollback, a
  // quote that holds an up marker counts as never closed. Read as an up section's, it would close,
  // and the statement that hides the marker could pass as safe.
  section: Section = :up,
  is_unclosed: Bool = false,    // whether it has a quote or a comment that counts as never closed
  has_backslash: Bool = false,  // one that's outside quotes, comments and commands
}

pub fn Source.may_hide_others(self) -> Bool { @is_unclosed or @has_backslash }

// The offsets between which a comment is inside a statement. That lasts until whatever ends the
// statement, which may be well after its last token.
data Extent { start: Int, end: Int }

// A semicolon or a marker ends any statement before it, and isn't part of one.
fn Token.is_separator(self) -> Bool { @text == ";" or @kind is :marker(_) }

// A psql command ends its statement too, but is the last token of it.
fn Token.continues_statement(self, previous: Token) -> Bool {
  previous.kind is not :command and not @is_separator()
}

// This is for SQL that can't be signed off, such as an explanation's.
pub fn split_statements(file: Str, contents: Str) -> List<Source> {
  claim are_statements_of(result, contents)

  (sources, _) = split_file(file, contents)
  sources
}

// Leaves out the statements in a rollback, so that nothing later can judge or count them.
pub fn split_file(file: Str, contents: Str) -> (List<Source>, List<Directive>) {
  claim are_statements_of(result.0, contents)

  text = contents.trim_prefix("\u{feff}")
  lines = scan.LineIndex.new(text)
  var input = scan.new(text), section = Section.up
  var sources = List<Source>(), extents = List<Extent>()
  spec all = statements_in(tokens_from(input, :up), :up)
  spec var done: [[Token]] = []
  var next = next_token(edit input, section)
  while next is some(first) {
    invariant spell_all(sources, done, text)
    invariant all == done + statements_in(with_next(next, input, section), section)

    spec ahead = with_next(next, input, section)
    section = first.next_section(section)
    next = next_token(edit input, section)
    if first.is_separator() { continue }
    var last = first, has_backslash = first.kind is :backslash
    spec var size = 1
    while next is some(token) and token.continues_statement(last) {
      invariant 1 <= size <= ahead.size
        and ahead[size..] == with_next(next, input, section)
        and ahead[size - 1] == last
      invariant 1 + size_after(first, ahead[1..]) == size + size_after(last, ahead[size..])
      invariant has_backslash == any each in ahead[..size] { each.kind is :backslash }

      spec size += 1
      last = token
      if token.kind is :backslash { has_backslash = true }
      next = next_token(edit input, section)
    }

    // What's never closed may hide an up section, so it's kept for the parser to refuse.
    if section is :rollback and last.kind is not :unclosed { continue }
    spec done += [ahead[..size]]
    end = if last.kind is :command { last.end() } else { next?.start else text.size }
    extents.push(Extent { start: first.start, end })
    sources.push(Source {
      file,
      line: lines.line_at(first.start),
      sql: text[first.start..last.end()],
      opens_file: sources.is_empty(),
      section,
      is_unclosed: last.kind is :unclosed,
      has_backslash,
    })
  }

  (sources, find_directives(text, extents))
}
