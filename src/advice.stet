// The safer sequence for each kind of risky change.
import ./changes { Column, Effect, NewConstraint, TypeChange }
import ./names { Name, quoted }
import ./policy { Operation }

pub data Step { text: Text, command: Command? = none }
pub data Command { operation: Operation, sql: Text }

fn manual(text: Str) -> Step { Step { text } }

fn run(text: Str, operation: Operation, sql: Str) -> Step {
  Step { text, command: Command { operation, sql } }
}

pub fn safer_sequence(effect: Effect) -> List<Step> {
  claim not result.is_empty()

  table = effect.table
  match effect.change {
    :table_dropped => retire("{table}", :drop_table, "DROP TABLE {table}")
    :table_emptied => [
      manual("Back up {table}."),
      manual("Delete the rows that you no longer need in small batches, outside the migration."),
    ]
    :table_renamed(to) => move_table(table, to)
    :column_added(column) => add_gradually(table, column)
    :column_dropped(column) => retire_column(table, column)
    :column_renamed(column, to) =>
      replace_column(table, column, Column { ..column, name: to }, none)
    :type_changed(retype) => change_type(table, retype)
    :not_null_set(_, :all_rows) => at_a_quiet_time()
    :not_null_set(column, _) => [always_write(column.name)] + require_gradually(table, column.name)
    :required_default_dropped(column) => [
      always_write(column.name),
      run(
        "Drop the default in a later release.",
        :alter_default,
        "{alter_column(table, column.name)} DROP DEFAULT",
      ),
    ]
    :index_created(_, definition) if definition.is_concurrent => at_a_quiet_time()
    :index_created(name, definition) =>
      build_concurrently(table, name, definition.is_unique, definition.sql)
    :index_dropped(index, _) => retire_key(
      index.name,
      :drop_index_concurrently,
      "DROP INDEX CONCURRENTLY {Name { ..table, local: index.name }}",
    )
    :constraint_added(added) => constrain_gradually(table, added)
    :constraint_dropped(name, _) =>
      retire_key(name, :drop_constraint, "ALTER TABLE {table} DROP CONSTRAINT {quoted(name)}")
    :validated_under_lock(name) => [
      manual("End this migration before the validation, so that its locks are released."),
      validate(table, name),
    ]
    :foreign_key_revalidated(name) => [
      run(
        "Drop the foreign key before the change.",
        :drop_constraint,
        "ALTER TABLE {table} DROP CONSTRAINT {quoted(name)}",
      ),
      manual("Add it again after the change, with NOT VALID."),
      validate(table, name),
    ]
    :constraint_validated(_) | :not_null_dropped | :default_changed => at_a_quiet_time()
  }
}

// For a change that has no gentler form, and is only risky because the user's table says so.
fn at_a_quiet_time() -> List<Step> {
  [
    manual("Move this change to a migration of its own."),
    manual("Run that migration in a maintenance window."),
  ]
}

fn alter_column(table: Name, column: Str) -> Text {
  "ALTER TABLE {table} ALTER COLUMN {quoted(column)}"
}

// Leaves room for the suffix, so that PostgreSQL doesn't cut it off.
fn with_suffix(name: Str, suffix: Str) -> Text {
  name.first_bytes(names.max_name_bytes - suffix.size) + suffix
}

fn always_write(column: Str) -> Step {
  manual("Deploy code that always writes a value to {quoted(column)}.")
}

fn backfill(column: Str) -> Step {
  manual("Fill in {quoted(column)} where it's null, in small batches.")
}

fn retire(name: Str, operation: Operation, sql: Str) -> List<Step> {
  [
    manual("Deploy code that no longer uses {name}."),
    manual("Back up any data in {name} that you may need."),
    run("Drop it in a later release, once the old code has stopped.", operation, sql),
  ]
}

fn retire_column(table: Name, column: Column) -> List<Step> {
  name = quoted(column.name)
  steps = retire(name, :drop_column, "ALTER TABLE {table} DROP COLUMN {name}")
  if not column.is_not_null or column.fill is not :null { return steps }
  sql = "{alter_column(table, column.name)} DROP NOT NULL"
  [run("Let inserts leave {name} out.", :drop_not_null, sql)] + steps
}

fn move_table(table: Name, to: Name) -> List<Step> {
  [
    manual("In one transaction, rename {table} and create a view of {to} under the old name."),
    manual("Deploy code that uses {to}."),
    manual("Drop the view in a later release, once the old code has stopped."),
  ]
}

fn add_empty(table: Name, column: Column) -> Step {
  sql = "ALTER TABLE {table} ADD COLUMN {quoted(column.name)} {column.column_type}"
  run("Add {quoted(column.name)} as a plain column that allows nulls.", :add_column, sql)
}

fn add_gradually(table: Name, column: Column) -> List<Step> {
  fill_new_rows = match column.fill {
    :null => always_write(column.name)
    :generated if column.reads_nulls =>
      manual("Fill it for new rows from a trigger that allows for nulls in what it reads.")
    :generated => manual("Fill it for new rows from a sequence or a trigger.")
    :constant(sql) | :volatile(sql) => run(
      "Set the default, which only new rows get.",
      :alter_default,
      "{alter_column(table, column.name)} SET DEFAULT {sql}",
    )
  }

  var steps: List<Step> = [add_empty(table, column), fill_new_rows]
  steps += if column.is_not_null {
    require_gradually(table, column.name)
  } else {
    [backfill(column.name)]
  }

  steps
}

fn require_gradually(table: Name, column: Str) -> List<Step> {
  check = with_suffix(column, "_required")
  finish = run(
    "Set NOT NULL, which the valid check makes quick.",
    :set_not_null_checked,
    "{alter_column(table, column)} SET NOT NULL",
  )

  [backfill(column)]
    + add_then_validate(table, check, "CHECK ({quoted(column)} IS NOT NULL)")
    + [finish]
}

fn add_then_validate(table: Name, name: Str, definition: Str) -> List<Step> {
  sql = "ALTER TABLE {table} ADD CONSTRAINT {quoted(name)} {definition} NOT VALID"
  [
    run("Enforce the rule for new writes only.", :add_constraint_not_valid, sql),
    validate(table, name),
  ]
}

fn validate(table: Name, name: Str) -> Step {
  run(
    "Check the old rows in a separate migration, which lets writes go on.",
    :validate_constraint,
    "ALTER TABLE {table} VALIDATE CONSTRAINT {quoted(name)}",
  )
}

fn change_type(table: Name, retype: TypeChange) -> List<Step> {
  TypeChange { column, to, formula, is_rechecked: _ } = retype
  if not column.is_live {
    return [
      manual("Give {quoted(column.name)} the type {to} in the statement that adds it."),
      manual("Remove this change."),
    ]
  }

  successor = Column { ..column, name: with_suffix(column.name, "_new"), column_type: to }
  replace_column(table, column, successor, formula)
}

fn replace_column(table: Name, column: Column, successor: Column, formula: Text?) -> List<Step> {
  name = quoted(successor.name)
  [
    add_empty(table, successor),
    manual("Deploy code that writes to both columns."),
    manual(
      "Copy {formula else quoted(column.name)} to {name} in small batches, and check that every value arrives intact."
    ),
    manual("Give {name} the old column's default, constraints and indexes."),
  ] + retire_column(table, column)
}

fn build_concurrently(table: Name, name: Str, is_unique: Bool, definition: Str) -> List<Step> {
  kind = if is_unique { "UNIQUE INDEX" } else { "INDEX" }
  sql = "CREATE {kind} CONCURRENTLY {quoted(name)} ON {table} {definition}"
  [
    run("Build the index concurrently, outside any transaction.", :create_index_concurrently, sql),
    manual("If that fails, drop the invalid index that it leaves, and try again."),
  ]
}

fn retire_key(name: Str, operation: Operation, sql: Str) -> List<Step> {
  [
    manual("Deploy code that doesn't rely on {quoted(name)}, as an ON CONFLICT clause may."),
    run("Drop it in a later release, once the old code has stopped.", operation, sql),
  ]
}

fn constrain_gradually(table: Name, added: NewConstraint) -> List<Step> {
  definition = added.definition
  var steps = List<Step>()
  if definition.is_inline {
    steps.push(manual("Add the column without this constraint."))
  }

  for column in added.newly_required {
    steps.push(always_write(column.name))
    steps += if definition.rule is :check(_) {
      [backfill(column.name)]
    } else {
      require_gradually(table, column.name)
    }
  }

  :unique(is_primary, using_index) = definition.rule else return steps
    + add_then_validate(table, added.name, "{definition.sql} {definition.timing}".trim())
  if using_index is none {
    steps += build_concurrently(table, added.name, true, names.quoted_list(definition.columns))
  }

  kind = if is_primary { "PRIMARY KEY" } else { "UNIQUE" }
  rule = "{kind} USING INDEX {quoted(using_index else added.name)} {definition.timing}"
  sql = "ALTER TABLE {table} ADD CONSTRAINT {quoted(added.name)} {rule.trim()}"
  steps + [run("Turn the index into the constraint.", :add_unique_using_index, sql)]
}
