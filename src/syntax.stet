// The subset of SQL that the checker understands.
import ./column_types { ColumnType }
import ./names { Name }

pub type Statement =
  | create_table(name: Name, contents: List<Action>, if_missing: Bool)
  | drop_tables(names: List<Name>, if_exists: Bool)
  | truncate(names: List<Name>)
  | rename_table(name: Name, to: Name)
  | alter_table(name: Name, actions: List<Action>)
  | create_index(IndexDefinition)
  | drop_indexes(names: List<Name>, if_exists: Bool, is_concurrent: Bool)
  | begin
  | commit
  | set_timeout
  | safe_form(SafeForm)

// A statement that's safe on any table that it fits, since it leaves the schema and the existing
// rows alone, and lets writes go on.
pub type SafeForm =
  | comment(table: Name, column: Text?)
  | grant(tables: List<Name>)
  | seed(table: Name, columns: List<Text>, values_per_row: Int)  // Every column that it names.

// One of the parts of an ALTER TABLE or a CREATE TABLE.
pub type Action =
  | add_column(definition: ColumnDefinition, if_missing: Bool)
  | drop_column(name: Text, if_exists: Bool)
  | rename_column(name: Text, to: Text)
  | set_type(column: Text, to: ColumnType, formula: Text?)  // A USING that's more than a cast.
  | set_not_null(column: Text)
  | drop_not_null(column: Text)
  | set_default(column: Text, fill: Fill)
  | add_constraint(ConstraintDefinition)
  | validate_constraint(name: Text)
  | drop_constraint(name: Text, if_exists: Bool)

pub data ColumnDefinition {
  name: Text,
  column_type: ColumnType,
  has_collation: Bool = false,  // one that isn't the default
  is_not_null: Bool = false,
  fill: Fill = :null,
  computed_from: List<Text> = [],  // the columns that a stored expression reads
  constraints: List<ConstraintDefinition> = [],
}

// What a column gets when an INSERT leaves it out.
pub type Fill =
  | null
  | constant(sql: Text)
  | volatile(sql: Text)
  | generated  // A serial, an identity or a stored expression.

pub data IndexDefinition {
  name: Text?,
  table: Name,
  is_unique: Bool,
  is_concurrent: Bool,
  if_missing: Bool,
  keys: List<Text>,           // the keys that are plain columns
  computed_from: List<Text>,  // the columns that its expressions and its WHERE read
  included: List<Text>,
  labels: List<Text>,  // a word for each key and included column, to make up its name from
  is_plain: Bool,      // whether it has no expression and no WHERE
  sql: Text,           // all that follows the table's name
}

pub data ConstraintDefinition {
  name: Text? = none,
  rule: Rule,
  columns: List<Text>,
  is_valid: Bool = true,             // false after NOT VALID
  is_inline: Bool = false,           // whether it's part of a column's definition
  is_on_empty_column: Bool = false,  // whether that column has no DEFAULT, not even NULL
  timing: Text = "",                 // DEFERRABLE and the like
  // A check or a foreign key, as it would follow ADD CONSTRAINT and a name. A unique key leaves
  // this empty, since the advice never adds one as it was written.
  sql: Text = "",
}

pub type Rule =
  | check(Condition)
  | foreign_key(Reference)
  | unique(is_primary: Bool, using_index: Text?)

pub data Condition {
  required: List<Text>,     // the columns that PostgreSQL can tell it keeps nulls out of
  may_require: List<Text>,  // those, and any other in which it may refuse every null
}

// With no columns, it refers to the primary key.
pub data Reference { table: Name, columns: List<Text> }
