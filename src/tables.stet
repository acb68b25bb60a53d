// The model of one table.
part constraints, doubts, revalidation

import ./changes {
  Change, Column, Effect, Index, Mismatch, NewConstraint, NullCheck, Origin, TypeChange,
  conversion_of, doubted, duplicate, missing,
}
import ./column_types { ColumnType, conversion }
import ./domains { Domains }
import ./harms {
  blocks_referrer, is_destructive, keeps_columns, refers_to, reveals, reveals_rewrite,
}
import ./names { Name, quoted }
import ./policy { Policy }
import ./reach { Reach }
import ./schema { any_risky }
import ./syntax { Action, ColumnDefinition, ConstraintDefinition, Fill, Rule }
import ./unknowns { Unknowns }

pub data Table {
  local_name: Text,
  origin: Origin = :new,
  columns: Map<Text, Column> = Map(),
  indexes: Map<Text, Index> = Map(),
  constraints: Map<Text, Constraint> = Map(),
  implied_columns: Set<Text> = Set(),  // those that foreign keys named while the model lacked them
  is_doubted: Bool = false,  // whether it may be another table, which could have any names in it
  may_be_swapped: Bool = false,  // whether that happened in this release, so its origin is unknown
  // whether a live table may have a key to it that the model lacks
  may_be_referred_to: Bool = false,
}

// What a change to the table with this name has to know about the rest of the database.
pub data Surroundings { name: Name, tables: read Map<Name, Table>, unknowns: read Unknowns }

pub fn Table.mark_live(edit self, name: Name) {
  claim is_marked_live(old self, self, name)

  @origin = :live(name)
  for _, edit column in @columns { column.is_live = true }
  for _, edit index in @indexes { index.is_live = true }
}

// Says that the table and each of its columns and indexes is marked, and nothing else has changed.
pub spec fn is_marked_live(before: Table, after: Table, name: Name) -> Bool {
  identical(after, Table {
    ..before,
    origin: :live(name),
    columns: after.columns,
    indexes: after.indexes,
  })
    and (every key, _ in after.columns { before.columns.has(key) })
    and (every key, _ in after.indexes { before.indexes.has(key) })
    and (every key, column in before.columns {
      after.columns.get(key) == Column { ..column, is_live: true }
    })
    and (every key, index in before.indexes {
      after.indexes.get(key) == Index { ..index, is_live: true }
    })
}

pub fn Table.alter(edit self, actions: [Action], around: Surroundings) -> List<Change> {
  claim @origin == old @origin
  claim if succeeds {
    keeps_columns(old self, self) or any change in result { is_destructive(change) }
  }

  claim if succeeds and actions is [action] { reveals(result, old self, action) }
  claim if succeeds and actions is [action] { reveals_rewrite(result, old self, action, around) }
  claim if succeeds {
    sets_type(actions) or every change in result { change is not :type_changed(_) }
  }

  // PostgreSQL does a statement's drops first and its constraints last, wherever they're written.
  var made = @apply_all(actions.filter(action => phase(action) is :drops), around)
  made += @apply_all(actions.flat_map(action => @cascade_of(action)), around)
  constraints = actions.flat_map(action => @constraints_in(action))
  made += @apply_all(actions.filter(action => phase(action) is :columns), around)
  made += @apply_all(constraints, around)
  made += @apply_all(actions.filter(action => phase(action) is :validation), around)
  made
}

pub spec fn sets_type(actions: [Action]) -> Bool {
  any action in actions { action is :set_type(_, _, _) }
}

type Phase = drops | columns | constraints | validation

fn phase(action: Action) -> Phase {
  match action {
    :drop_column(_, _) | :drop_not_null(_) | :drop_constraint(_, _) => :drops
    :add_column(_, _) | :rename_column(_, _) | :set_type(_, _, _) => :columns
    :set_not_null(_) | :set_default(_, _) => :columns
    :add_constraint(_) => :constraints
    :validate_constraint(_) => :validation
  }
}

// A generated column is dropped along with any column that it reads.
fn Table.cascade_of(self, action: Action) -> List<Action> {
  :drop_column(source, _) = action else return []
  readers = @columns.keys().filter(name => @columns[name].computed_from.has(source))
  readers.map(name => Action.drop_column(name, true))
}

fn Table.constraints_in(self, action: Action) -> List<Action> {
  match action {
    :add_constraint(_) => [action]
    :add_column(column, _) if not @columns.has(column.name) =>
      column.constraints.map(definition => Action.add_constraint(definition))
    else => []
  }
}

fn Table.apply_all(edit self, actions: [Action], around: Surroundings) -> List<Change> {
  claim if succeeds {
    keeps_columns(old self, self) or any change in result { is_destructive(change) }
  }

  claim if actions.is_empty() { identical(self, old self) }
  claim if succeeds and actions is [action] { reveals(result, old self, action) }
  claim if succeeds and actions is [action] { reveals_rewrite(result, old self, action, around) }
  claim if succeeds {
    sets_type(actions) or every change in result { change is not :type_changed(_) }
  }

  var made = List<Change>()
  for done, action in actions {
    invariant if done == 0 { identical(self, old self) }

    // A live column is lost or narrowed only by a change that's reported.
    invariant keeps_columns(old self, self) or any change in made { is_destructive(change) }

    if @apply(action, around) is some(change) { made.push(change) }
  }

  made
}

// Returns the name in a DROP ... IF EXISTS that finds nothing to drop.
pub fn Table.skipped_drop(self, action: Action) -> Text? {
  match action {
    :drop_column(name, true) if not @columns.has(name) => name
    :drop_constraint(name, true) if not @constraints.has(name) => name
    else => none
  }
}

// Returns none for an action that has nothing to do.
fn Table.apply(edit self, action: Action, around: Surroundings) -> Change? {
  claim if succeeds {
    keeps_columns(old self, self) or (result is some(change) and is_destructive(change))
  }

  claim if succeeds {
    reveals(if result is some(change) { [change] } else { [] }, old self, action)
  }

  claim if succeeds {
    reveals_rewrite(if result is some(change) { [change] } else { [] }, old self, action, around)
  }

  claim if succeeds and result is some(:type_changed(_)) { action is :set_type(_, _, _) }

  if @origin is :live(_) or @may_block_referrer(action, around) {
    @need_certainty(action)
    @need_no_domain(action, around.unknowns.domains)
  }

  if @skipped_drop(action) is not none { return none }
  match action {
    :add_column(definition, if_missing) => {
      if if_missing and @columns.has(definition.name) { return none }
      may_exist = if_missing and around.unknowns.doubts_new_column(self, definition.name)
      @add_column(definition, is_doubted: may_exist)
    }
    :drop_column(name, _) => @drop_column(name)
    :rename_column(name, to) => @rename_column(name, to)
    :set_type(name, to, formula) => {
      column = @column(name)
      is_rechecked = @rechecks_on_retype(name, column.has_collation)
      @columns[name] = Column { ..column, column_type: to, has_collation: false }
      :type_changed(TypeChange { column, to, formula, is_rechecked })
    }
    :set_not_null(name) => @set_not_null(name)
    :drop_not_null(name) => {
      @columns[name] = Column { ..@column(name), is_not_null: false }
      :not_null_dropped
    }
    :set_default(name, fill) => @set_default(name, fill)
    :add_constraint(definition) => @add_constraint(definition, around)
    :validate_constraint(name) => @validate_constraint(name)
    :drop_constraint(name, _) => @drop_constraint(name)
  }
}

fn Table.column(self, name: Str) -> Column {
  @columns.get(name) else fail missing("column", quoted(name))
}

pub fn Table.need_columns(self, needed: [Text]) {
  for name in needed { _ = @column(name) }
}

fn Table.insert_column(edit self, column: Column) {
  if @columns.has(column.name) { fail duplicate("column", quoted(column.name)) }
  @columns[column.name] = column
}

fn Table.add_column(edit self, definition: ColumnDefinition, is_doubted: Bool) -> Change {
  ColumnDefinition {
    name,
    column_type,
    has_collation,
    is_not_null,
    fill,
    computed_from,
    constraints: _,
  } = definition

  reads_nulls = @doubts_any(computed_from)
    or computed_from.any(source => @columns.get(source)?.is_not_null == false)
  column = Column {
    name,
    column_type,
    has_collation,
    is_not_null,
    fill,
    computed_from,
    reads_nulls,
    is_doubted,
  }

  @insert_column(column)
  :column_added(column)
}

fn Table.drop_column(edit self, name: Str) -> Change {
  column = @column(name)
  @columns.swap_remove(name)
  @constraints.retain((_, constraint) => not constraint.columns.has(name))
  @indexes.retain((_, index) => not index.reads(name))
  :column_dropped(column)
}

fn Table.rename_column(edit self, name: Str, to: Str) -> Change {
  column = @column(name)
  @insert_column(Column { ..column, name: to })
  @columns.swap_remove(name)
  for _, edit each in @columns { rename_in(edit each.computed_from, name, to) }
  for _, edit index in @indexes {
    rename_in(edit index.keys, name, to)
    rename_in(edit index.computed_from, name, to)
    rename_in(edit index.included, name, to)
  }

  for _, edit constraint in @constraints {
    rename_in(edit constraint.columns, name, to)
    if edit constraint.rule is :check(condition) {
      rename_in(edit condition.required, name, to)
      rename_in(edit condition.may_require, name, to)
    }
  }

  :column_renamed(column, to)
}

pub fn rename_in(edit columns: List<Text>, name: Str, to: Str) {
  for edit column in columns {
    if column == name { column = to }
  }
}

// A change of type resets the column's collation, and so the order of the indexes on it. PostgreSQL
// doesn't look into an index that isn't plain, and builds it again.
fn Table.rechecks_on_retype(self, column: Str, has_collation: Bool) -> Bool {
  @indexes.any((_, index) => not index.is_plain and index.reads(column))
    or (has_collation and @indexes.any((_, index) => index.keys.has(column)))
    or @constraints.any(
      (_, each) => each.rule is :check(_) and each.is_valid and each.columns.has(column)
    )
}

fn Table.set_not_null(edit self, name: Str) -> Change? {
  column = @column(name)
  if column.is_not_null { return none }
  @columns[name].is_not_null = true
  :not_null_set(column, @null_check(name))
}

fn Table.set_default(edit self, name: Str, fill: Fill) -> Change {
  column = @column(name)
  @columns[name].fill = fill
  loses_default = fill is :null and column.fill is not :null
  is_required = column.is_not_null or @constraints.any((_, each) => each.may_require(name))
  if loses_default and is_required { :required_default_dropped(column) } else { :default_changed }
}
