// The model of a table's constraints.
part of tables

// A unique constraint also has an index of the same name.
pub data Constraint { rule: Rule, columns: List<Text>, is_valid: Bool, is_doubted: Bool = false }

fn Constraint.requires(self, column: Str) -> Bool {
  @rule is :check(condition) and condition.required.has(column)
}

fn Constraint.may_require(self, column: Str) -> Bool {
  @rule is :check(condition) and condition.may_require.has(column)
}

pub fn Table.has_primary_key(self) -> Bool {
  @constraints.any((_, each) => each.rule is :unique(true, _))
}

// Returns no columns for a table that has none.
pub fn Table.primary_key(self) -> List<Text> {
  for _, constraint in @constraints {
    if constraint.rule is :unique(true, _) { return constraint.columns }
  }

  []
}

fn Table.null_check(self, column: Str) -> NullCheck {
  claim (result is not :absent) == any _, each in @constraints { each.requires(column) }
  claim (result is :all_rows)
    == any _, each in @constraints { each.requires(column) and each.is_valid }

  if not @constraints.any((_, each) => each.requires(column)) { return :absent }
  is_valid = @constraints.any((_, each) => each.requires(column) and each.is_valid)
  if is_valid { :all_rows } else { :new_rows_only }
}

fn Table.add_constraint(
  edit self,
  definition: ConstraintDefinition,
  around: Surroundings,
) -> Change {
  rule = definition.rule
  name = definition.name else @default_name(definition, around)
  if @constraints.has(name) { fail duplicate("constraint", quoted(name)) }
  if rule is :unique(true, _) and @has_primary_key() {
    fail duplicate("a primary key of", quoted(@local_name))
  }

  @need_columns(definition.columns)
  var columns = definition.columns
  if rule is :unique(_, using_index) { columns = @attach_index(name, columns, using_index) }

  nullable =
    required_by(rule, columns).map(each => @column(each)).filter(column => not column.is_not_null)
  newly_required = nullable.filter(column => @null_check(column.name) is :absent)
  reads_rows = match rule {
    // PostgreSQL knows that a column which it has just added with no default holds only nulls.
    :foreign_key(_) if definition.is_on_empty_column => false
    :foreign_key(_) | :check(_) => definition.is_valid
    :unique(_, none) => true
    :unique(_, some(_)) => nullable.any(column => @null_check(column.name) is not :all_rows)
  }

  // The name that it would get may belong to a constraint that the model lacks.
  is_doubted = definition.name is none and @doubts_any(columns)
  @constraints[name] = Constraint { rule, columns, is_valid: definition.is_valid, is_doubted }
  if rule is :unique(true, _) {
    for column in nullable { @columns[column.name].is_not_null = true }
  }

  :constraint_added(NewConstraint { name, definition, newly_required, reads_rows })
}

fn required_by(rule: Rule, columns: [Text]) -> List<Text> {
  match rule {
    :check(condition) => condition.may_require
    :unique(true, _) => columns
    :unique(false, _) | :foreign_key(_) => []
  }
}

// Gives a unique constraint a new index or the one that it names, and returns that index's keys.
fn Table.attach_index(edit self, name: Str, keys: [Text], existing: Str?) -> List<Text> {
  index = if existing is some(old_name) {
    @indexes.swap_remove(old_name) else fail missing("index", quoted(old_name))
  } else {
    Index { name, is_unique: true, keys }
  }

  if not index.is_unique { fail missing("unique index", quoted(index.name)) }
  if @indexes.has(name) { fail duplicate("index", quoted(name)) }
  @indexes[name] = Index { ..index, name }
  index.keys
}

fn Table.default_name(self, definition: ConstraintDefinition, around: Surroundings) -> Text {
  (columns, suffix): (List<Text>, Str) = match definition.rule {
    :unique(_, some(index)) => return index
    :unique(true, none) => ([], "pkey")
    :unique(false, none) => (definition.columns, "key")
    :foreign_key(_) => (definition.columns, "fkey")
    :check(_) if definition.columns.size == 1 => (definition.columns, "check")
    :check(_) => ([], "check")
  }

  names.generate(@local_name, columns, suffix, name => @uses(name) or around.uses(name))
}

fn Table.uses(self, name: Str) -> Bool { @constraints.has(name) or @indexes.has(name) }

// A name that's made up has to be free in the whole space, where a renamed table keeps its own.
fn Surroundings.uses(self, name: Str) -> Bool {
  @tables.any((other, table) => table.uses(name) and other.space == @name.space and other != @name)
}

fn Table.validate_constraint(edit self, name: Str) -> Change? {
  edit constraint = @constraints.get(name) else fail missing("constraint", quoted(name))
  if constraint.is_valid { return none }
  constraint.is_valid = true
  :constraint_validated(name)
}

fn Table.drop_constraint(edit self, name: Str) -> Change {
  constraint = @constraints.swap_remove(name) else fail missing("constraint", quoted(name))
  :constraint_dropped(
    name,
    if constraint.rule is :unique(_, _) { @indexes.swap_remove(name) } else { none },
  )
}
