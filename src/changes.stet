// What a statement turned out to do, given the schema that it met. The model reports these facts,
// and src/risks.stet judges them.
import ./column_types { ColumnType, Conversion, conversion }
import ./names { Name }
import ./syntax { ConstraintDefinition, Fill, IndexDefinition }

// A live table was there before the release, under the name by which its rows were counted.
pub type Origin = new | live(counted_as: Name)

pub data Column {
  name: Text,
  column_type: ColumnType,
  has_collation: Bool,
  is_not_null: Bool,
  fill: Fill,
  computed_from: List<Text>,
  reads_nulls: Bool,         // whether one of those allowed nulls when it was added
  is_live: Bool = false,     // whether it was there before the release
  is_doubted: Bool = false,  // whether an unchecked statement may have changed it
}

pub data Index {
  name: Text,
  is_unique: Bool,
  keys: List<Text>,
  computed_from: List<Text> = [],
  included: List<Text> = [],
  is_plain: Bool = true,  // whether it has no expression and no WHERE
  is_live: Bool = false,
  is_doubted: Bool = false,
}

pub fn Index.reads(self, column: Str) -> Bool {
  @keys.has(column) or @computed_from.has(column) or @included.has(column)
}

pub data Effect { table: Name, origin: Origin, change: Change }

// A column that a change alters is given as it was beforehand.
pub type Change =
  | table_dropped
  | table_emptied
  | table_renamed(to: Name)
  | column_added(Column)
  | column_dropped(Column)
  | column_renamed(column: Column, to: Text)
  | type_changed(TypeChange)
  | not_null_set(column: Column, check: NullCheck)
  | not_null_dropped
  | default_changed
  | required_default_dropped(Column)
  | index_created(name: Text, definition: IndexDefinition)
  | index_dropped(index: Index, is_concurrent: Bool)
  | constraint_added(NewConstraint)
  | constraint_validated(name: Text)
  | validated_under_lock(name: Text)
  | constraint_dropped(name: Text, index: Index?)
  // The column that it refers to changed type, in a statement that rewrote that column's table.
  | foreign_key_revalidated(name: Text)

// Whether a CHECK already keeps nulls out of a column.
pub type NullCheck = absent | new_rows_only | all_rows

pub data NewConstraint {
  name: Text,
  definition: ConstraintDefinition,
  newly_required: List<Column>,
  reads_rows: Bool,
}

pub data TypeChange {
  column: Column,
  to: ColumnType,
  formula: Text?,
  // whether an index or a check that uses the column has to read every row again
  is_rechecked: Bool,
}

// A formula can do anything to the values.
pub fn conversion_of(retype: TypeChange) -> Conversion {
  if retype.formula is none { conversion(retype.column.column_type, retype.to) } else { :unknown }
}

// A statement that doesn't fit the schema, so that there's no telling what it does.
pub data Mismatch { reason: Text }

pub fn missing(kind: Str, name: Str) -> Mismatch {
  Mismatch { reason: "the earlier statements leave no {kind} {name}" }
}

pub fn duplicate(kind: Str, name: Str) -> Mismatch {
  Mismatch { reason: "{kind} {name} already exists" }
}

pub fn doubted(kind: Str, name: Str) -> Mismatch {
  Mismatch { reason: "an unchecked statement may have changed the {kind} {name}" }
}
