// What must never pass as safe. It's said here in terms of the schema and the SQL, and without the
// rules in src/risks.stet, so that claims can hold those rules to it.
import ./changes { Change, Effect, Origin, conversion_of }
import ./column_types { conversion, has_room_for }
import ./names { Name }
import ./policy { Operation, Policy }
import ./risks { breaks_code, operation_of }
import ./schema { Schema }
import ./syntax { Action, IndexDefinition, Statement }
import ./tables { Surroundings, Table }

// Every live table and column is still there under its name, with room for all of its values.
pub spec fn keeps_tables(before: Schema, after: Schema) -> Bool {
  every name, table in before.tables {
    table.origin is :new
      or (after.tables.get(name) is some(kept)
        and kept.origin == table.origin
        and keeps_columns(table, kept))
  }
}

pub spec fn keeps_columns(before: Table, after: Table) -> Bool {
  every name, column in before.columns {
    not column.is_live
      or (after.columns.get(name) is some(kept)
        and kept.is_live
        and has_room_for(kept.column_type, column.column_type))
  }
}

// The only changes that may break those two.
pub spec fn is_destructive(change: Change) -> Bool {
  match change {
    :table_dropped | :table_renamed(_) => true
    :column_dropped(column) | :column_renamed(column, _) => column.is_live
    :type_changed(retype) => retype.column.is_live and not conversion_of(retype).keeps_values
    else => false
  }
}

pub spec fn any_destructive(effects: [Effect]) -> Bool {
  any effect in effects { effect.origin is :live(_) and is_destructive(effect.change) }
}

// Statements that mustn't pass, whatever an unchecked one may have changed. Of the ALTER TABLEs,
// this covers those that have one action.
pub spec fn needs_warning(model: Schema, statement: Statement, rules: Policy) -> Bool {
  match statement {
    :truncate(named) | :drop_tables(named, _) => any name in named {
      model.origin_of(name) is :live(_)
    }
    :rename_table(name, _) => model.origin_of(name) is :live(_)
    :create_index(definition) => not definition.is_concurrent
      and not (definition.if_missing and may_skip(model, definition))
      and blocks_large(model.origin_of(definition.table), :create_index, rules)
    :alter_table(name, [action]) => model.tables.get(name) is some(table)
      and (is_harmful(table, action, rules) or blocks_referrer(model.tables, name, action, rules))
    else => false
  }
}

pub spec fn is_harmful(table: Table, action: Action, rules: Policy) -> Bool {
  if table.origin is :new { return false }
  destroys(table, action)
    or demands_value(table, action)
    or (row_scan(table, action) is some(operation) and blocks_large(table.origin, operation, rules))
}

// Says that the action may rewrite a column, of a new table or a live one, that another table's
// valid foreign key refers to, and that the other table is large.
pub spec fn blocks_referrer(
  all: Map<Name, Table>,
  name: Name,
  action: Action,
  rules: Policy,
) -> Bool {
  table = all.get(name) else return false
  column = rewritten_column(table, action) else return false
  any owner, other in all {
    refers_to(all, owner, name, column) and blocks_large(other.origin, :add_foreign_key, rules)
  }
}

// The model keeps each column under its own name, but that's only tested.
spec fn rewritten_column(table: Table, action: Action) -> Text? {
  :set_type(name, _, _) = action else return none
  is_found = table.columns.get(name)?.name == name
  if is_found and row_scan(table, action) == :rewrite_type { name } else { none }
}

// Says that `owner` is another table, is live, and has a valid foreign key to the column.
pub spec fn refers_to(all: Map<Name, Table>, owner: Name, name: Name, column: Str) -> Bool {
  referrer = all.get(owner) else return false
  is_primary = all.get(name)?.primary_key().has(column) == true
  owner != name and referrer.origin is :live(_) and any _, constraint in referrer.constraints {
    constraint.is_valid
      and constraint.rule is :foreign_key(target)
      and target.table == name
      and (target.columns.has(column) or (target.columns.is_empty() and is_primary))
  }
}

spec fn blocks_large(origin: Origin, operation: Operation, rules: Policy) -> Bool {
  :live(name) = origin else return false
  is_small = rules.rows.get(name) is some(rows) and rows < rules.large
  (rules.blocking.get(operation) else true) and not is_small
}

// IF NOT EXISTS builds nothing only if an index of that name is certain to be there.
pub spec fn may_skip(model: Schema, definition: IndexDefinition) -> Bool {
  name = definition.name else return true
  any owner, table in model.tables {
    owner.space == definition.table.space and table.indexes.get(name)?.is_doubted == false
  }
}

// The operation by which an action may read every row while it holds the table's lock.
pub spec fn row_scan(table: Table, action: Action) -> Operation? {
  match action {
    :add_column(definition, false) if definition.fill is :volatile(_) | :generated =>
      :add_computed_column
    :set_type(name, to, formula)
      if table.columns.get(name) is some(column)
        and (column.is_doubted
          or formula is not none
          or conversion(column.column_type, to) is not :relaxed) => :rewrite_type
    :set_type(name, _, _) if not keeps_dependents(table, name) => :relax_type_with_recheck
    :set_not_null(name)
      if may_be_null(table, name) and not has_check(table, name, must_be_valid: true) =>
        :set_not_null
    :add_constraint(definition) => match definition.rule {
      :check(_) if definition.is_valid => :add_check
      :foreign_key(_) if definition.is_valid and not definition.is_on_empty_column =>
        :add_foreign_key
      :unique(_, none) => :add_unique
      else => none
    }
    else => none
  }
}

// Says that PostgreSQL can keep every index and check as it is when the column's type is loosened.
// It keeps only a plain index whose order stays the same, and proves each valid check again.
spec fn keeps_dependents(table: Table, name: Str) -> Bool {
  column = table.columns.get(name) else return true
  (every _, index in table.indexes {
    if index.is_plain {
      not (column.has_collation and index.keys.has(name))
    } else {
      not (index.keys.has(name) or index.computed_from.has(name) or index.included.has(name))
    }
  })
    and every _, constraint in table.constraints {
      not (constraint.rule is :check(_) and constraint.is_valid and constraint.columns.has(name))
    }
}

// Says that a live column may lose its name or some of its values.
spec fn destroys(table: Table, action: Action) -> Bool {
  match action {
    :drop_column(name, _) | :rename_column(name, _) => table.columns.get(name)?.is_live == true
    :set_type(name, to, formula) => table.columns.get(name) is some(column)
      and column.is_live
      and (column.is_doubted or formula is not none or not has_room_for(to, column.column_type))
    else => false
  }
}

// Says that an insert or an update which works today may be refused for a null.
pub spec fn demands_value(table: Table, action: Action) -> Bool {
  match action {
    :add_column(definition, false) => definition.is_not_null and definition.fill is :null
    :set_not_null(name) => table.columns.get(name)?.is_live == true
      and may_be_null(table, name)
      and not has_check(table, name, must_be_valid: false)
    :set_default(name, :null) => table.columns.get(name) is some(column)
      and (column.is_doubted or (column.is_not_null and column.fill is not :null))
    else => false
  }
}

spec fn may_be_null(table: Table, name: Str) -> Bool {
  table.columns.get(name) is some(column) and (column.is_doubted or not column.is_not_null)
}

// Says that a CHECK which isn't in doubt keeps nulls out of the column.
spec fn has_check(table: Table, name: Str, must_be_valid: Bool) -> Bool {
  any _, constraint in table.constraints {
    constraint.rule is :check(condition)
      and condition.required.has(name)
      and not constraint.is_doubted
      and (constraint.is_valid or not must_be_valid)
  }
}

// Says that the changes show what the action may do to a live table, for the rules to judge.
pub spec fn reveals(changes: [Change], table: Table, action: Action) -> Bool {
  if table.origin is :new { return true }
  scan = row_scan(table, action)
  (not destroys(table, action) or any change in changes { is_destructive(change) })
    and (not demands_value(table, action) or any change in changes { breaks_code(change) })
    and (scan is none or any change in changes { scan == operation_of(change) })
}

// Says that the changes show the rewrite of a column that a live table refers to.
pub spec fn reveals_rewrite(
  changes: [Change],
  table: Table,
  action: Action,
  around: Surroundings,
) -> Bool {
  column = rewritten_column(table, action) else return true
  (every owner, _ in around.tables { not refers_to(around.tables, owner, around.name, column) })
    or any change in changes {
      change is :type_changed(retype)
        and retype.column.name == column
        and conversion_of(retype) is not :relaxed
    }
}
