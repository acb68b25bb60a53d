// The model of one table.
import ./changes { Change, Column, Index, Origin, TypeChange, duplicate, missing }
import ./names { quoted }
import ./syntax { Action, ColumnDefinition, Fill }

pub data Table {
  origin: Origin = :new,
  columns: Map<Text, Column> = Map(),
  indexes: Map<Text, Index> = Map(),
}

pub fn Table.alter(edit self, actions: [Action]) -> List<Change> {
  claim @origin == old @origin

  var made = List<Change>()

  // PostgreSQL does all of a statement's drops first, wherever they're written.
  for action in actions.sorted_by(action => not is_drop(action)) {
    if @apply(action) is some(change) { made.push(change) }
  }

  made
}

fn is_drop(action: Action) -> Bool { action is :drop_column(_, _) | :drop_not_null(_) }

// Returns none for an action that has nothing to do.
fn Table.apply(edit self, action: Action) -> Change? {
  match action {
    :add_column(definition, if_missing) => {
      if if_missing and @columns.has(definition.name) { return none }
      @add_column(definition)
    }
    :drop_column(name, if_exists) => {
      if if_exists and not @columns.has(name) { return none }
      @drop_column(name)
    }
    :rename_column(name, to) => @rename_column(name, to)
    :set_type(name, to, formula) => {
      column = @column(name)
      @columns[name].column_type = to
      :type_changed(TypeChange { column, to, formula, is_rechecked: @computes_from(name) })
    }
    :set_not_null(name) => @set_not_null(name)
    :drop_not_null(name) => {
      @columns[name] = Column { ..@column(name), is_not_null: false }
      :not_null_dropped
    }
    :set_default(name, fill) => @set_default(name, fill)
  }
}

fn Table.column(self, name: Str) -> Column {
  @columns.get(name) else fail missing("column", quoted(name))
}

pub fn Table.need_columns(self, needed: [Text]) {
  for name in needed { _ = @column(name) }
}

fn Table.insert_column(edit self, column: Column) {
  if @columns.has(column.name) { fail duplicate("column", quoted(column.name)) }
  @columns[column.name] = column
}

fn Table.add_column(edit self, definition: ColumnDefinition) -> Change {
  ColumnDefinition { name, column_type, is_not_null, fill } = definition
  column = Column { name, column_type, is_not_null, fill }
  @insert_column(column)
  :column_added(column)
}

fn Table.drop_column(edit self, name: Str) -> Change {
  column = @column(name)
  @columns.swap_remove(name)
  @indexes.retain(
    (_, index) => not (index.keys.has(name)
      or index.computed_from.has(name)
      or index.included.has(name))
  )
  :column_dropped(column)
}

fn Table.rename_column(edit self, name: Str, to: Str) -> Change {
  column = @column(name)
  @insert_column(Column { ..column, name: to })
  @columns.swap_remove(name)
  for _, edit index in @indexes {
    rename_in(edit index.keys, name, to)
    rename_in(edit index.computed_from, name, to)
    rename_in(edit index.included, name, to)
  }

  :column_renamed(column, to)
}

fn rename_in(edit columns: List<Text>, name: Str, to: Str) {
  for edit column in columns {
    if column == name { column = to }
  }
}

fn Table.computes_from(self, column: Str) -> Bool {
  @indexes.any((_, index) => index.computed_from.has(column))
}

fn Table.set_not_null(edit self, name: Str) -> Change? {
  column = @column(name)
  if column.is_not_null { return none }
  @columns[name].is_not_null = true
  :not_null_set(column)
}

fn Table.set_default(edit self, name: Str, fill: Fill) -> Change {
  column = @column(name)
  @columns[name].fill = fill
  loses_default = fill is :null and column.fill is not :null
  if loses_default and column.is_not_null {
    :required_default_dropped(column)
  } else {
    :default_changed
  }
}
