// What the user supplies about their database: how large each table is, and which operations block
// writes.
import csv
import ./names { Name }
import ./tokens { Tokens }

// By default, an operation blocks if PostgreSQL holds up writes for a time that grows with the
// table. The others hold them up for a moment at most.
pub table Operation         | blocks_by_default: Bool {
  drop_table                | false
  truncate                  | false
  rename_table              | false
  add_column                | false
  add_column_with_default   | false
  add_computed_column       | true
  drop_column               | false
  rename_column             | false
  relax_type                | false
  relax_type_with_recheck   | true
  rewrite_type              | true
  set_not_null              | true
  set_not_null_checked      | false
  alter_default             | false
  drop_not_null             | false
  create_index              | true
  create_index_concurrently | false
  drop_index                | false
  drop_index_concurrently   | false
  add_unique                | true
  add_unique_using_index    | false
  add_check                 | true
  add_foreign_key           | true
  add_constraint_not_valid  | false
  validate_constraint       | false
  validate_under_lock       | true
  drop_constraint           | false
}

pub type RowCount = Int where it >= 0

pub const default_large: RowCount = 100_000

pub data Policy {
  rows: Map<Name, RowCount> = Map(),
  blocking: Map<Operation, Bool> = Map(),  // An operation that isn't listed keeps its default.
  large: RowCount = default_large,
}

pub fn Policy.blocks(self, operation: Operation) -> Bool {
  @blocking.get(operation) else operation.blocks_by_default
}

// A table that wasn't counted might be any size.
pub fn Policy.is_large(self, table: Name) -> Bool {
  rows = @rows.get(table) else return true
  rows >= @large
}

pub data BadRow { line: Int, problem: Text }

pub BadRow is Shown {
  fn text(self) -> Text { "line {@line}: {@problem}" }
}

pub fn parse_row_counts(text: Str) -> Map<Name, RowCount> {
  var counts = Map<Name, RowCount>()
  for row in read_pairs(text, "table,rows") {
    table = parse_table_name(row.key) catch _ { fail row.bad("`{row.key}` isn't a table's name") }
    count = parse_count(row.value) else fail row.bad("`{row.value}` isn't a number of rows")
    if counts.put(table, count) is not none { fail row.bad("{table} is listed twice") }
  }

  counts
}

pub fn parse_blocking(text: Str) -> Map<Operation, Bool> {
  var blocking = Map<Operation, Bool>()
  for row in read_pairs(text, "operation,blocks_writes") {
    operation = Operation.from_name(row.key) else {
      known = Operation.all.map(each => "{each.name}").join(", ")
      fail row.bad("`{row.key}` isn't one of the operations, which are {known}")
    }

    if row.value is not "yes" | "no" { fail row.bad("expected yes or no, not `{row.value}`") }
    if blocking.has(operation) { fail row.bad("{row.key} is listed twice") }
    blocking[operation] = row.value == "yes"
  }

  blocking
}

fn parse_table_name(text: Str) -> Name {
  var input = Tokens(text)
  name = input.name()
  input.need_end()
  name
}

fn parse_count(text: Str) -> RowCount? { RowCount.of(try text.to_int()) }

type Pair { line: Int, key: Text, value: Text }

fn Pair.bad(self, problem: Str) -> BadRow { BadRow { line: @line, problem } }

fn read_pairs(text: Str, header: Str) -> List<Pair> {
  var reader = csv.named_reader(text, ','), pairs = List<Pair>()
  if reader.names.map(name => name.trim()) != header.split(',').list() {
    fail BadRow { line: 1, problem: "expected the header `{header}`" }
  }

  while reader.next() {
    pairs.push(Pair { line: reader.line, key: reader.row[0].trim(), value: reader.row[1].trim() })
  }

  pairs
}
