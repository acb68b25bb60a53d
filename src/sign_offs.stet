// Reads the comments by which a developer accepts a statement that they've reviewed by hand.
import unicode
import ./lexer { Directive, Source }
import ./migrations { BadInput, Migration }

// What can be wrong with a statement, in the order that the report lists it.
pub table Concern | word: Str {
  loses_data      | "loses-data"
  blocks_writes   | "blocks-writes"
  breaks_code     | "breaks-code"
  unchecked       | "unchecked"
}

pub data SignOff { concerns: List<Concern>, reason: Text }

// Each is kept under its statement's position in the release.
pub type SignOffs = Map<Int, SignOff>

data Refused { problem: Text }

pub fn read(release: [Migration]) -> SignOffs {
  // Each belongs to a statement of the release, and never to one that may hide others.
  claim if succeeds {
    are_on_single(result, release.flat_map(each => each.statements))
  }

  var found = SignOffs(), earlier_statements = 0
  for done, migration in release {
    invariant earlier_statements == release[..done].flat_map(each => each.statements).size
    invariant are_on_single(found, release[..done].flat_map(each => each.statements))

    for directive in migration.directives {
      {
        sign_off = parse(directive.text)
        position = earlier_statements + covered_by(directive, migration)
        if found.put(position, sign_off) is not none {
          fail Refused { problem: "the next statement already has a sign-off" }
        }
      } catch refused {
        fail BadInput { problem: "{migration.path}:{directive.line}: {refused.problem}" }
      }
    }

    earlier_statements += migration.statements.size
  }

  found
}

spec fn are_on_single(sign_offs: SignOffs, sources: [Source]) -> Bool {
  every at, _ in sign_offs { 0 <= at < sources.size and not sources[at].may_hide_others() }
}

fn parse(text: Str) -> SignOff {
  (head, rest) = text.cut(':')
  verb = head.words().first() else ""
  if not (verb.equals_no_case_ascii("accept") and head.starts_with(verb)) {
    fail Refused { problem: "expected a sign-off, as in `-- migcheck:accept unchecked: seed data`" }
  }

  concerns = head[verb.size..].split(',').map(word => parse_concern(word.trim()))
  reason = unicode.trim(rest else "")
  if reason.is_empty() {
    fail Refused { problem: "a sign-off needs a colon and then a reason" }
  }

  SignOff { concerns, reason }
}

fn parse_concern(word: Str) -> Concern {
  Concern.all.first_where(concern => concern.word.equals_no_case_ascii(word)) else {
    known = Concern.all.map(concern => concern.word).join(", ")
    fail Refused { problem: "`{word}` isn't one of a sign-off's words, which are {known}" }
  }
}

// Returns the position in its file of the statement that a sign-off covers.
fn covered_by(directive: Directive, migration: Migration) -> Size {
  problem = match directive.placement {
    :above(at) => {
      statement = migration.statements[at]
      if not statement.may_hide_others() { return at }
      cover = if statement.is_unclosed {
        "a quote or a comment that's never closed"
      } else {
        "a backslash that doesn't begin its line"
      }

      "the next statement has {cover}, so it may hide others and can't be signed off"
    }
    :mid_line => "a sign-off has to be alone on its line"
    :in_statement => "a sign-off can't be inside a statement. Is a semicolon missing?"
    :dangling => "this sign-off has no statement before the next down marker or the file's end"
  }

  fail Refused { problem }
}
