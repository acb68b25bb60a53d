// Replaces deployed, unchecked statements with the SQL that the user says they really ran.
import ./csv_rows { Row }
import ./lexer { Source }
import ./migrations { BadInput, Migration }
import ./policy { Policy }
import ./review { Judged }

// A migration's path, and a line of it.
type Place = (Text, Int)

// What replaces a statement is kept under its position in the history.
type Replacements = Map<Int, List<Source>>

// Returns the history, as explained by the CSV. The first `deployed` migrations make it up.
pub fn apply(csv: Str, all: [Migration], deployed: Size, rules: Policy) -> List<Source> {
  history = migrations.statements_of(all[..deployed])
  gaps = find_gaps(review.check_history(history, rules))
  var replacements = Replacements()
  for row in csv_rows.read(csv, "file,line,sql") {
    (file, line, sql) = (row.cells[0], row.cells[1], row.cells[2])
    {
      number = line.to_int() else fail BadInput { problem: "`{line}` isn't a line's number" }
      migration = migrations.position_of(all, file)
      if migration >= deployed { continue }
      at = only_gap(gaps, (all[migration].path, number))
      if replacements.put(at, replacement_for(history[at], sql)) is not none {
        fail BadInput { problem: "an earlier row has the same place" }
      }
    } catch bad {
      fail row.bad("{file}:{line}: {bad.problem}")
    }
  }

  splice(history, replacements)
}

// Returns the positions of the unchecked statements that begin at each place.
fn find_gaps(history: [Judged]) -> Map<Place, List<Size>> {
  var gaps = Map<Place, List<Size>>()
  for at, judged in history {
    if judged.verdict is :unchecked(_) {
      gaps.get_or_insert((judged.source.file, judged.source.line), []).push(at)
    }
  }

  gaps
}

fn only_gap(gaps: Map<Place, List<Size>>, place: Place) -> Size {
  positions = gaps.get(place)
    else fail BadInput { problem: "no statement that's deployed but unchecked begins there" }
  [at] = positions else fail BadInput { problem: "more than one unchecked statement begins there" }
  at
}

fn replacement_for(source: Source, sql: Str) -> List<Source> {
  if source.is_unclosed() { fail never_closed("the statement") }
  statements = lexer.split_statements(source.file, sql)
  if statements.any(each => each.is_unclosed()) { fail never_closed("the row's SQL") }
  statements.map(each => Source { ..each, line: source.line })
}

fn never_closed(subject: Str) -> BadInput {
  BadInput {
    problem: "{subject} has a quote or a comment that's never closed, so it may hide statements",
  }
}

// A file's first statement begins a transaction, and that may now be another statement.
fn splice(history: [Source], replacements: Replacements) -> List<Source> {
  var spliced = List<Source>(), opens_file = false
  for at, source in history {
    if source.opens_file { opens_file = true }
    for each in replacements.get(at) else [source] {
      spliced.push(Source { ..each, opens_file })
      opens_file = false
    }
  }

  spliced
}
