// What the user supplies about their database: how large each table is, and which operations block
// writes.
import ./csv_rows
import ./names { Name }
import ./tokens { Tokens }

// By default, an operation blocks if PostgreSQL holds up writes for a time that grows with the
// table. The others hold them up for a moment at most.
pub table Operation         | blocks_by_default: Bool {
  drop_table                | false
  truncate                  | false
  rename_table              | false
  add_column                | false
  add_column_with_default   | false
  add_computed_column       | true
  drop_column               | false
  rename_column             | false
  relax_type                | false
  relax_type_with_recheck   | true
  rewrite_type              | true
  set_not_null              | true
  set_not_null_checked      | false
  alter_default             | false
  drop_not_null             | false
  create_index              | true
  create_index_concurrently | false
  drop_index                | false
  drop_index_concurrently   | false
  add_unique                | true
  add_unique_using_index    | false
  add_check                 | true
  add_foreign_key           | true
  add_constraint_not_valid  | false
  validate_constraint       | false
  validate_under_lock       | true
  drop_constraint           | false
}

pub type RowCount = Int where it >= 0

pub const default_large: RowCount = 100_000

pub data Policy {
  rows: Map<Name, RowCount> = Map(),
  blocking: Map<Operation, Bool> = Map(),  // An operation that isn't listed keeps its default.
  large: RowCount = default_large,
}

pub fn Policy.blocks(self, operation: Operation) -> Bool {
  @blocking.get(operation) else operation.blocks_by_default
}

// A table that wasn't counted might be any size.
pub fn Policy.is_large(self, table: Name) -> Bool {
  rows = @rows.get(table) else return true
  rows >= @large
}

pub fn parse_row_counts(text: Str) -> Map<Name, RowCount> {
  var counts = Map<Name, RowCount>()
  for row in csv_rows.read(text, "table,rows") {
    (key, value) = (row.cells[0], row.cells[1])
    table = parse_table_name(key) catch _ { fail row.bad("`{key}` isn't a table's name") }
    count = parse_count(value) else fail row.bad("`{value}` isn't a number of rows")
    if counts.put(table, count) is not none { fail row.bad("{table} is listed twice") }
  }

  counts
}

pub fn parse_blocking(text: Str) -> Map<Operation, Bool> {
  var blocking = Map<Operation, Bool>()
  for row in csv_rows.read(text, "operation,blocks_writes") {
    (key, value) = (row.cells[0], row.cells[1])
    operation = Operation.from_name(key) else {
      known = Operation.all.map(each => "{each.name}").join(", ")
      fail row.bad("`{key}` isn't one of the operations, which are {known}")
    }

    if value is not "yes" | "no" { fail row.bad("expected yes or no, not `{value}`") }
    if blocking.has(operation) { fail row.bad("{key} is listed twice") }
    blocking[operation] = value == "yes"
  }

  blocking
}

fn parse_table_name(text: Str) -> Name {
  var input = Tokens(text)
  name = input.name()
  input.need_end()
  name
}

fn parse_count(text: Str) -> RowCount? { RowCount.of(try text.to_int()) }
