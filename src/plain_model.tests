// Compares the checker with a plain model of the spec, on generated histories. There are only a
// few names, so that tables and columns are often dropped, renamed and made again.
import ./fixtures { summary }
import ./lexer { split_statements }
import ./policy { Policy }
import ./review

type TableName = big | small | uncounted
type ColumnName = a | b | c

table Width | limit: Int {
  narrow    | 5
  wide      | 9
}

type Move =
  | create
  | drop
  | rename(TableName)
  | add(ColumnName, Width, is_required: Bool, has_default: Bool)
  | touch(ColumnName, Touch)

type Touch = remove | rename(ColumnName) | resize(Width) | forbid_null | index(is_concurrent: Bool)

fn to_sql(name: TableName, move: Move) -> Text {
  alter = "alter table {name.name}"
  match move {
    :create => "create table {name.name} (a varchar(5), b varchar(9))"
    :drop => "drop table {name.name}"
    :rename(to) => "{alter} rename to {to.name}"
    :add(column, width, is_required, has_default) => {
      var sql = "{alter} add {column.name} varchar({width.limit})"
      if is_required { sql += " not null" }
      if has_default { sql += " default 'x'" }
      sql
    }
    :touch(column, :remove) => "{alter} drop {column.name}"
    :touch(column, :rename(to)) => "{alter} rename {column.name} to {to.name}"
    :touch(column, :resize(width)) => "{alter} alter {column.name} type varchar({width.limit})"
    :touch(column, :forbid_null) => "{alter} alter {column.name} set not null"
    :touch(column, :index(true)) => "create index concurrently on {name.name} ({column.name})"
    :touch(column, :index(false)) => "create index on {name.name} ({column.name})"
  }
}

type PlainColumn {
  width: Width,
  is_required: Bool = false,
  has_default: Bool = false,
  is_old: Bool = false,
  is_doubted: Bool = false,
}

type PlainTable {
  columns: Map<ColumnName, PlainColumn>,
  is_old: Bool = false,
  is_large: Bool = false,
  may_be_swapped: Bool = false,
}

fn PlainTable.verdict(
  self,
  loses: Bool = false,
  scans: Bool = false,
  breaks: Bool = false,
) -> Text {
  var words = List<Str>()
  if loses { words.push("loses") }
  if scans and @is_large { words.push("blocks") }
  if breaks { words.push("breaks") }
  if words.is_empty() or not @is_old { "safe" } else { words.join(" ") }
}

fn play(edit database: Map<TableName, PlainTable>, name: TableName, move: Move) -> Text {
  verdict = attempt(edit database, name, move)
  if verdict != "unchecked" { return verdict }

  // It may have run all the same, and changed the columns that it names. A drop or a rename may
  // have replaced its table.
  named: List<ColumnName> = match move {
    :create => [:a, :b]
    :add(column, _, _, _) | :touch(column, :resize(_) | :forbid_null | :index(_)) => [column]
    :drop | :rename(_) | :touch(_, :remove | :rename(_)) => ColumnName.all
  }

  for each, edit table in database {
    if each != name and move != :rename(each) { continue }
    if move == :rename(each) { table.may_be_swapped = true }
    for key, edit column in table.columns {
      if named.has(key) { column.is_doubted = true }
    }
  }

  verdict
}

fn attempt(edit database: Map<TableName, PlainTable>, name: TableName, move: Move) -> Text {
  if database.has(name) == (move is :create) { return "unchecked" }
  if database.get(name)?.may_be_swapped == true { return "unchecked" }
  match move {
    :create => {
      var columns = Map<ColumnName, PlainColumn>()
      columns[:a] = PlainColumn { width: :narrow }
      columns[:b] = PlainColumn { width: :wide }
      database[name] = PlainTable { columns }
      "safe"
    }
    :drop => {
      table = database[name]
      database.swap_remove(name)
      table.verdict(loses: true, breaks: true)
    }
    :rename(to) => {
      if database.has(to) { return "unchecked" }
      database[to] = database[name]
      database.swap_remove(name)
      database[to].verdict(breaks: true)
    }
    :add(column, width, is_required, has_default) => {
      if database[name].columns.has(column) { return "unchecked" }
      database[name].columns[column] = PlainColumn { width, is_required, has_default }
      database[name].verdict(breaks: is_required and not has_default)
    }
    :touch(column, touch) => database[name].touch(column, touch)
  }
}

fn PlainTable.touch(edit self, name: ColumnName, touch: Touch) -> Text {
  was = @columns.get(name) else return "unchecked"
  is_already_worst = match touch {
    :remove | :rename(_) => was.is_old
    :resize(width) => was.is_old and width.limit < was.width.limit
    :forbid_null => was.is_old and not was.is_required
    :index(_) => true
  }

  if @is_old and was.is_doubted and not is_already_worst { return "unchecked" }
  match touch {
    :remove => {
      @columns.swap_remove(name)
      @verdict(loses: was.is_old, breaks: was.is_old)
    }
    :rename(to) => {
      if @columns.has(to) { return "unchecked" }
      @columns.swap_remove(name)
      @columns[to] = was
      @verdict(breaks: was.is_old)
    }
    :resize(width) => {
      @columns[name].width = width
      shrinks = width.limit < was.width.limit
      @verdict(loses: shrinks and was.is_old, scans: shrinks, breaks: shrinks and was.is_old)
    }
    :forbid_null => {
      if was.is_required { return "safe" }
      @columns[name].is_required = true
      @verdict(scans: true, breaks: was.is_old or not was.has_default)
    }
    :index(is_concurrent) => @verdict(scans: not is_concurrent)
  }
}

fn fits(database: Map<TableName, PlainTable>, name: TableName, move: Move) -> Bool {
  var trial = database
  attempt(edit trial, name, move) != "unchecked"
}

test "the checker agrees with a plain model" (
  earlier: List<(TableName, Move)>,
  moves: List<(TableName, Move)>,
  // Most long histories have a misfit, whose doubts would hide other verdicts.
  skips_misfits: Bool,
) {
  var database = Map<TableName, PlainTable>(), deployed = "", release = "", expected = List<Text>()
  for (name, move) in TableName.all.map(each => (each, Move.create)) + earlier {
    if skips_misfits and not fits(database, name, move) { continue }
    _ = play(edit database, name, move)
    for _, edit table in database { table.may_be_swapped = false }  // Rows are counted afterward.
    deployed += "{to_sql(name, move)};"
  }

  for name, edit table in database {
    table.is_old = true
    table.is_large = name is not :small
    for _, edit column in table.columns { column.is_old = true }
  }

  for (name, move) in moves {
    if skips_misfits and not fits(database, name, move) { continue }
    expected.push(play(edit database, name, move))
    release += "{to_sql(name, move)};"
  }

  rules = Policy { rows: policy.parse_row_counts("table,rows\nbig,100000\nsmall,99999") }
  outcome =
    review.check_release(split_statements("1", deployed), split_statements("2", release), rules)
  expect outcome.release.map(judged => summary(judged.verdict)) == expected
  expect outcome.passes() == expected.all(verdict => verdict == "safe")
}
