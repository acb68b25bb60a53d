// The rules that say which changes are risky.
import ./changes { Change, Column, Effect, conversion_of }
import ./column_types { conversion }
import ./policy { Operation, Policy }
import ./syntax { Rule }

pub data Risks { loses_data: Bool = false, blocks_writes: Bool = false, breaks_code: Bool = false }

pub fn Risks.any(self) -> Bool { @loses_data or @blocks_writes or @breaks_code }

pub fn assess(effect: Effect, rules: Policy) -> Risks {
  // A table created in this release never draws a warning, whatever the user supplied.
  claim if effect.origin is :new { result == Risks {} }

  // On any other table, a blocking operation is passed only if the table was counted as small.
  claim if effect.origin is :live(name) {
    operation = operation_of(effect.change)
    is_small = rules.rows.get(name) is some(rows) and rows < rules.large
    is_blocking = rules.blocking.get(operation) else operation.blocks_by_default
    result.blocks_writes == (is_blocking and not is_small)
  }

  // Nothing from before the release disappears unannounced, however few rows were counted.
  claim if effect.origin is :live(_) {
    match effect.change {
      :table_dropped => result.loses_data and result.breaks_code
      :table_emptied => result.loses_data
      :table_renamed(_) => result.breaks_code
      :column_dropped(column) if column.is_live => result.loses_data and result.breaks_code
      :column_renamed(column, _) if column.is_live => result.breaks_code
      :type_changed(retype) if retype.column.is_live =>
        result.loses_data or conversion(retype.column.column_type, retype.to).keeps_values
      else => true
    }
  }

  :live(counted_as) = effect.origin else return Risks {}
  Risks {
    loses_data: loses_data(effect.change),
    blocks_writes: rules.blocks(operation_of(effect.change)) and rules.is_large(counted_as),
    breaks_code: breaks_code(effect.change),
  }
}

pub fn operation_of(change: Change) -> Operation {
  match change {
    :table_dropped => :drop_table
    :table_emptied => :truncate
    :table_renamed(_) => :rename_table
    :column_added(column) => match column.fill {
      :null => :add_column
      :constant(_) => :add_column_with_default
      :volatile(_) | :generated => :add_computed_column
    }
    :column_dropped(_) => :drop_column
    :column_renamed(_, _) => :rename_column
    :type_changed(retype) if conversion_of(retype) is not :relaxed => :rewrite_type
    :type_changed(retype) => if retype.is_rechecked {
      :relax_type_with_recheck
    } else {
      :relax_type
    }
    :not_null_set(_, :all_rows) => :set_not_null_checked
    :not_null_set(_, :absent | :new_rows_only) => :set_not_null
    :not_null_dropped => :drop_not_null
    :default_changed | :required_default_dropped(_) => :alter_default
    :index_created(_, definition) if definition.is_concurrent => :create_index_concurrently
    :index_created(_, _) => :create_index
    :index_dropped(_, true) => :drop_index_concurrently
    :index_dropped(_, false) => :drop_index
    :constraint_added(added) => adding(added.definition.rule, added.reads_rows)
    :constraint_validated(_) => :validate_constraint
    :validated_under_lock(_) => :validate_under_lock
    :constraint_dropped(_, _) => :drop_constraint
    :foreign_key_revalidated(_) => :add_foreign_key
  }
}

table adding(rule: Rule, reads_rows: Bool) -> Operation {
  :check(_)                    | true  => :add_check
  :foreign_key(_)              | true  => :add_foreign_key
  :check(_) or :foreign_key(_) | false => :add_constraint_not_valid
  :unique(_, none)             | _     => :add_unique
  :unique(_, some(_))          | true  => :set_not_null  // A primary key has to look for nulls.
  :unique(_, some(_))          | false => :add_unique_using_index
}

fn loses_data(change: Change) -> Bool {
  match change {
    :table_dropped | :table_emptied => true
    :column_dropped(column) => column.is_live
    :type_changed(retype) => retype.column.is_live and not conversion_of(retype).keeps_values
    :table_renamed(_) | :column_added(_) | :column_renamed(_, _) => false
    :not_null_set(_, _) | :not_null_dropped | :default_changed | :required_default_dropped(_) =>
      false
    :index_created(_, _) | :index_dropped(_, _) => false
    :constraint_added(_) | :constraint_dropped(_, _) => false
    :constraint_validated(_) | :validated_under_lock(_) | :foreign_key_revalidated(_) => false
  }
}

// Running code was written for the schema from before the release, and may use all of it.
pub fn breaks_code(change: Change) -> Bool {
  match change {
    :table_dropped | :table_renamed(_) | :required_default_dropped(_) => true
    :column_added(column) => column.is_not_null and may_get_null(column)
    :column_dropped(column) | :column_renamed(column, _) => column.is_live
    :type_changed(retype) =>
      retype.column.is_live and conversion_of(retype) is not :relaxed | :widened
    :not_null_set(column, check) => check is :absent and may_get_null(column)
    :constraint_added(added) => added.newly_required.any(column => may_get_null(column))
    :constraint_validated(_) | :validated_under_lock(_) | :foreign_key_revalidated(_) => false
    :constraint_dropped(_, index) => index?.is_live == true
    :index_dropped(index, _) => index.is_live and index.is_unique  // ON CONFLICT needs it.
    :table_emptied | :not_null_dropped | :default_changed | :index_created(_, _) => false
  }
}

// Running code may write a null to a column that it knows, and leaves out one that it doesn't.
fn may_get_null(column: Column) -> Bool {
  column.is_live or column.fill is :null or column.reads_nulls
}
