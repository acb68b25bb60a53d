// Finds the comments that are addressed to the checker, and says where each one stands.
part of lexer

const directive_prefix = "migcheck:"

// A `--` comment that begins with that prefix. Its text is all that follows the prefix.
pub data Directive { line: Int, text: Text, placement: Placement }

pub type Placement =
  | above(statement: Size)  // The next statement's position among those that `split_file` returns.
  | mid_line
  | in_statement
  | dangling  // No statement follows before a down marker or the end of the file.

// Leaves out those in a rollback. There's an extent for each of the text's statements, in order.
fn find_directives(text: Str, extents: [Extent]) -> List<Directive> {
  // Most files have none, and needn't be cut into tokens again.
  if not holds_prefix(text) { return [] }

  lines = scan.LineIndex.new(text)
  var input = scan.new(text), section = Section.up
  var found = List<Directive>(), waiting = List<(Int, Str)>()
  loop {
    gap_start = input.offset()
    next = next_token(edit input, section)
    gap_end = next?.start else text.size
    if section is :up {
      for (offset, rest) in directives_in_gap(text[gap_start..gap_end]) {
        waiting.push((gap_start + offset, rest))
      }
    }

    if next is none or next?.kind == :marker(:rollback) {
      for (start, rest) in replace(edit waiting, []) {
        placement = placement_of(text, start, extents, limit: gap_end)
        found.push(Directive { line: lines.line_at(start), text: rest, placement })
      }
    }

    token = next else return found
    section = token.next_section(section)
  }
}

// `limit` is where the next down marker is, or else the end of the text.
fn placement_of(text: Str, start: Int, extents: [Extent], limit: Int) -> Placement {
  if not begins_line(text, start) { return :mid_line }
  at = extents.partition_point(each => each.end <= start)
  next = extents.get(at) else return :dangling
  if next.start < start { return :in_statement }
  if next.start < limit { :above(at) } else { :dangling }
}

// This goes from colon to colon, which is quicker than putting a large file in lower case.
fn holds_prefix(text: Str) -> Bool {
  name = directive_prefix.trim_suffix(":")
  text.split(':').any(piece => piece.last_bytes(name.size).equals_no_case_ascii(name))
}

// Returns each one's offset and text. The gap between two tokens has only spaces and comments.
fn directives_in_gap(gap: Str) -> List<(Size, Str)> {
  var input = scan.new(gap), found = List<(Size, Str)>()
  loop {
    skip_spaces(edit input)
    start = input.offset()
    if input.eat("--") {
      comment = rest_of_line(edit input).trim_start()
      if comment.first_bytes(directive_prefix.size).equals_no_case_ascii(directive_prefix) {
        found.push((start, comment[directive_prefix.size..]))
      }
    } else if not (input.eat("/*") and close_comment(edit input)) {
      return found
    }
  }
}
