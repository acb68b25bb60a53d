// Replaces deployed, unchecked statements with the SQL that the user says they really ran.
import ./csv_rows
import ./lexer { Source }
import ./migrations { BadInput, Migration }
import ./policy { Policy }
import ./review { Judged }

// A migration's path, and a line of it.
type Place = (Text, Int)

// What replaces a statement is kept under its position in the history.
type Replacements = Map<Int, List<Source>>

// Returns the history, as explained by the CSV. The first `deployed` migrations make it up.
pub fn apply(csv: Str, all: [Migration], deployed: Size, rules: Policy) -> List<Source> {
  // Only a statement that's unchecked, and can't hide another, is replaced. The rest stay in order.
  claim if succeeds {
    written = migrations.statements_of(all[..deployed])
    any replacements: Replacements {
      are_for_gaps(replacements, review.check_history(written, rules))
        and are_alike(result, replaced(written, replacements))
    }
  }

  history = migrations.statements_of(all[..deployed])
  judged = review.check_history(history, rules)
  splice(history, read_replacements(csv, all, deployed, judged))
}

fn read_replacements(
  csv: Str,
  all: [Migration],
  deployed: Size,
  history: [Judged],
) -> Replacements {
  claim if succeeds { are_for_gaps(result, history) }

  gaps = find_gaps(history)
  var replacements = Replacements()
  for row in csv_rows.read(csv, "file,line,sql") {
    invariant are_for_gaps(replacements, history)

    (file, line, sql) = (row.cells[0], row.cells[1], row.cells[2])
    {
      number = line.to_int() else fail BadInput { problem: "`{line}` isn't a line's number" }
      migration = migrations.position_of(all, file)
      if migration >= deployed { continue }
      at = only_gap(gaps, (all[migration].path, number))
      if replacements.put(at, replacement_for(history[at].source, sql)) is not none {
        fail BadInput { problem: "an earlier row has the same place" }
      }
    } catch bad {
      fail row.bad("{file}:{line}: {bad.problem}")
    }
  }

  replacements
}

// Returns the positions of the unchecked statements that begin at each place.
fn find_gaps(history: [Judged]) -> Map<Place, List<Size>> {
  claim every _, positions in result {
    every at in positions { at < history.size and history[at].verdict is :unchecked(_) }
  }

  var gaps = Map<Place, List<Size>>()
  for at, judged in history {
    if judged.verdict is :unchecked(_) {
      gaps.get_or_insert((judged.source.file, judged.source.line), []).push(at)
    }
  }

  gaps
}

fn only_gap(gaps: Map<Place, List<Size>>, place: Place) -> Size {
  positions = gaps.get(place)
    else fail BadInput { problem: "no statement that's deployed but unchecked begins there" }
  [at] = positions else fail BadInput { problem: "more than one unchecked statement begins there" }
  at
}

fn replacement_for(source: Source, sql: Str) -> List<Source> {
  if source.is_unclosed { fail never_closed("the statement") }
  statements = lexer.split_statements(source.file, sql)
  if statements.any(each => each.is_unclosed) { fail never_closed("the row's SQL") }
  statements.map(each => Source { ..each, line: source.line })
}

fn never_closed(subject: Str) -> BadInput {
  BadInput {
    problem: "{subject} has a quote or a comment that's never closed, so it may hide statements",
  }
}

// A file's first statement begins a transaction, and that may now be another statement.
fn splice(history: [Source], replacements: Replacements) -> List<Source> {
  claim are_alike(result, replaced(history, replacements))

  var spliced = List<Source>(), opens_file = false
  for at, source in history {
    if source.opens_file { opens_file = true }
    statements: [Source] = replacements.get(at) else [source]
    for done, each in statements {
      invariant are_alike(spliced, replaced(history[..at], replacements) + statements[..done])

      spliced.push(Source { ..each, opens_file })
      opens_file = false
    }
  }

  spliced
}

spec fn are_for_gaps(replacements: Replacements, history: [Judged]) -> Bool {
  every at, _ in replacements {
    0 <= at < history.size
      and history[at].verdict is :unchecked(_)
      and not history[at].source.is_unclosed
  }
}

spec fn replaced(history: [Source], replacements: Replacements) -> [Source] {
  last = history.last() else return []
  earlier = replaced(history[..history.size - 1], replacements)
  if replacements.get(history.size - 1) is some(given) { earlier + given } else { earlier + [last] }
}

// Says that they're the same statements, whichever of them open their files.
spec fn are_alike(ones: [Source], others: [Source]) -> Bool {
  ones.size == others.size
    and every at, one in ones { one == Source { ..others[at], opens_file: one.opens_file } }
}
