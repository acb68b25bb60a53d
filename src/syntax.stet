// The subset of SQL that the checker understands.
import ./column_types { ColumnType }
import ./names { Name }

pub type Statement =
  | create_table(name: Name, contents: List<Action>, if_missing: Bool)
  | drop_tables(names: List<Name>, if_exists: Bool)
  | truncate(names: List<Name>)
  | rename_table(name: Name, to: Name)
  | alter_table(name: Name, actions: List<Action>)
  | create_index(IndexDefinition)
  | drop_indexes(names: List<Name>, if_exists: Bool, is_concurrent: Bool)

// One of the parts of an ALTER TABLE or a CREATE TABLE.
pub type Action =
  | add_column(definition: ColumnDefinition, if_missing: Bool)
  | drop_column(name: Text, if_exists: Bool)
  | rename_column(name: Text, to: Text)
  | set_type(column: Text, to: ColumnType, formula: Text?)  // A USING that's more than a cast.
  | set_not_null(column: Text)
  | drop_not_null(column: Text)
  | set_default(column: Text, fill: Fill)

pub data ColumnDefinition {
  name: Text,
  column_type: ColumnType,
  is_not_null: Bool = false,
  fill: Fill = :null,
}

// What a column gets when an INSERT leaves it out.
pub type Fill =
  | null
  | constant(sql: Text)
  | volatile(sql: Text)
  | generated  // A serial, an identity or a stored expression.

pub data IndexDefinition {
  name: Text?,
  table: Name,
  is_unique: Bool,
  is_concurrent: Bool,
  if_missing: Bool,
  keys: List<Text>,           // the keys that are plain columns
  computed_from: List<Text>,  // the columns that its expressions and its WHERE read
  included: List<Text>,
  sql: Text,  // all that follows the table's name
}
