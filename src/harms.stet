// What must never pass as safe. It's said here in terms of the schema and the SQL, and without the
// rules in src/risks.stet, so that claims can hold those rules to it.
import ./changes { Change, Effect, conversion_of }
import ./column_types { has_room_for }
import ./schema { Schema }
import ./tables { Table }

// Every live table and column is still there under its name, with room for all of its values.
pub spec fn keeps_tables(before: Schema, after: Schema) -> Bool {
  every name, table in before.tables {
    table.origin is :new
      or (after.tables.get(name) is some(kept)
        and kept.origin == table.origin
        and keeps_columns(table, kept))
  }
}

pub spec fn keeps_columns(before: Table, after: Table) -> Bool {
  every name, column in before.columns {
    not column.is_live
      or (after.columns.get(name) is some(kept)
        and kept.is_live
        and has_room_for(kept.column_type, column.column_type))
  }
}

// The only changes that may break those two.
pub spec fn is_destructive(change: Change) -> Bool {
  match change {
    :table_dropped | :table_renamed(_) => true
    :column_dropped(column) | :column_renamed(column, _) => column.is_live
    :type_changed(retype) => retype.column.is_live and not conversion_of(retype).keeps_values
    else => false
  }
}

pub spec fn any_destructive(effects: [Effect]) -> Bool {
  any effect in effects { effect.origin is :live(_) and is_destructive(effect.change) }
}
