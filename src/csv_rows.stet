// Reads the CSV files that the user supplies, each of which has a fixed header.
import csv

pub data BadRow { line: Int, problem: Text }

pub BadRow is Shown {
  fn text(self) -> Text { "line {@line}: {@problem}" }
}

pub data Row { line: Int, cells: List<Text> }

pub fn Row.bad(self, problem: Str) -> BadRow { BadRow { line: @line, problem } }

// Each row has a trimmed cell for each name in the header.
pub fn read(text: Str, header: Str) -> List<Row> {
  var reader = csv.named_reader(text, ','), rows = List<Row>()
  if reader.names.map(name => name.trim()) != header.split(',').list() {
    fail BadRow { line: 1, problem: "expected the header `{header}`" }
  }

  while reader.next() {
    rows.push(Row { line: reader.line, cells: reader.row.map(cell => "{cell.trim()}") })
  }

  rows
}
