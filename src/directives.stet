// Finds the comments that are addressed to the checker, and says where each one stands.
part of lexer

const directive_prefix = "migcheck:"

// A `--` comment that begins with that prefix. Its text is all that follows the prefix.
pub data Directive { line: Int, text: Text, placement: Placement }

pub type Placement =
  | above(statement: Size)  // The next statement's position in what `split_statements` returns.
  | mid_line
  | in_statement
  | dangling  // No statement follows before a down marker or the end of the file.

// Leaves out those in a rollback.
pub fn find_directives(contents: Str) -> List<Directive> {
  // Most files have none, and needn't be cut into tokens again.
  if not holds_prefix(contents) { return [] }

  text = contents.trim_prefix("\u{feff}")
  lines = scan.LineIndex.new(text)
  var input = scan.new(text), section = Section.up, is_in_statement = false, statements_begun = 0
  var found = List<Directive>(), first_waiting = 0
  loop {
    gap_start = input.offset()
    next = next_token(edit input, section)
    if section is :up {
      for (offset, rest) in directives_in_gap(text[gap_start..next?.start else text.size]) {
        start = gap_start + offset
        placement = placement_so_far(begins_line(text, start), is_in_statement)
        found.push(Directive { line: lines.line_at(start), text: rest, placement })
      }
    }

    token = next else return found
    section = token.next_section(section)
    if section is :rollback {
      first_waiting = found.size
    } else if not is_in_statement and not token.ends_statement() {
      for edit directive in found[first_waiting..] {
        if directive.placement is :dangling { directive.placement = :above(statements_begun) }
      }

      first_waiting = found.size
      statements_begun += 1
    }

    is_in_statement = not token.ends_statement() and token.kind is not :command
  }
}

// This goes from colon to colon, which is quicker than putting a large file in lower case.
fn holds_prefix(text: Str) -> Bool {
  name = directive_prefix.trim_suffix(":")
  text.split(':').any(piece => piece.last_bytes(name.size).equals_no_case_ascii(name))
}

table placement_so_far(is_alone: Bool, is_in_statement: Bool) -> Placement {
  false | _     => :mid_line
  true  | true  => :in_statement
  true  | false => :dangling
}

// Returns each one's offset and text. The gap between two tokens has only spaces and comments.
fn directives_in_gap(gap: Str) -> List<(Size, Str)> {
  var input = scan.new(gap), found = List<(Size, Str)>()
  loop {
    skip_spaces(edit input)
    start = input.offset()
    if input.eat("--") {
      comment = rest_of_line(edit input).trim_start()
      if comment.first_bytes(directive_prefix.size).equals_no_case_ascii(directive_prefix) {
        found.push((start, comment[directive_prefix.size..]))
      }
    } else if not (input.eat("/*") and close_comment(edit input)) {
      return found
    }
  }
}
