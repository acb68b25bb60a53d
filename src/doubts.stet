// Marks what an unchecked statement may have changed, so that no later verdict rests on it.
part of tables

// A column, and the indexes and constraints that read it, are changed by way of each other.
pub fn Table.doubt(edit self, reach: Reach) {
  // No doubt is lost, and a column is doubted if it's named along with its table.
  claim every name, column in old @columns {
    if column.is_doubted or (reach.mentions(@local_name) and reach.mentions(name)) {
      @columns.get(name)?.is_doubted == true
    }
  }

  is_named = reach.mentions(@local_name)
  if reach.is_unbounded or (is_named and reach.replaces_tables) { return @doubt_all() }
  if not is_named and not reach.mentions_indexes { return }

  named = @columns.keys().filter(name => is_named and reach.mentions(name))
  var affected = @doubt_indexes(reach, named)
  if is_named {
    affected += @doubt_constraints(reach, named)
    if reach.mentions("references") { affected += @primary_key() }
  }

  for name, edit column in @columns {
    if named.has(name) or affected.has(name) { column.is_doubted = true }
  }
}

// Returns the columns of the indexes that are named, which they can be without their table.
fn Table.doubt_indexes(edit self, reach: Reach, columns: [Text]) -> List<Text> {
  var affected = List<Text>()
  for name, edit index in @indexes {
    is_named = reach.mentions(name)
    if is_named { affected += index.keys + index.computed_from }
    if is_named or columns.any(column => index.reads(column)) { index.is_doubted = true }
  }

  affected
}

// Returns the columns of the constraints that are named.
fn Table.doubt_constraints(edit self, reach: Reach, columns: [Text]) -> List<Text> {
  var affected = List<Text>()
  for name, edit constraint in @constraints {
    is_named = reach.mentions(name)
    if is_named { affected += constraint.columns }
    if is_named or constraint.columns.any(column => columns.has(column)) {
      constraint.is_doubted = true
    }
  }

  affected
}

pub fn Table.doubt_all(edit self) {
  @is_doubted = true
  for _, edit column in @columns { column.is_doubted = true }
  for _, edit index in @indexes { index.is_doubted = true }
  for _, edit constraint in @constraints { constraint.is_doubted = true }
}

pub fn Table.doubts_any(self, columns: [Text]) -> Bool {
  columns.any(name => @columns.get(name)?.is_doubted == true)
}

// Fails if something that's in doubt makes the action look less risky than it may be.
fn Table.need_certainty(self, action: Action) {
  if @is_doubted and @skipped_drop(action) is not none {
    fail doubted("table", quoted(@local_name))
  }

  match action {
    :add_column(definition, if_missing) => if if_missing { @need_certain_column(definition.name) }
    :drop_column(name, _) | :rename_column(name, _) => if @columns.get(name)?.is_live == false {
      @need_certain_column(name)
    }
    :set_type(name, to, formula) => {
      column = @column(name)
      looks_lossless = formula is none and conversion(column.column_type, to).keeps_values
      if looks_lossless or not column.is_live { @need_certain_column(name) }
    }
    :set_not_null(name) => @need_certain_nulls(name)
    :set_default(name, fill) => if fill is :null { @need_certain_column(name) }
    :add_constraint(definition) => {
      var columns = definition.columns
      if definition.rule is :unique(_, some(name)) and @indexes.get(name) is some(index) {
        if index.is_doubted { fail doubted("index", quoted(name)) }
        columns = index.keys
      }

      for name in required_by(definition.rule, columns) { @need_certain_nulls(name) }
    }
    :validate_constraint(name) => if @constraints.get(name)?.is_valid == true {
      @need_certain_constraint(name)
    }
    :drop_constraint(name, _) => if @indexes.get(name)?.is_live != true {
      @need_certain_constraint(name)
    }
    :drop_not_null(_) => {}
  }
}

// Fails if the action may look harmless only because a domain's rules are unknown.
fn Table.need_no_domain(self, action: Action, domains: Domains) {
  column_type = match action {
    :add_column(definition, _) => definition.column_type
    :set_type(name, to, none) if @column(name).column_type == to => to
    :set_default(name, :null) => @column(name).column_type
    else => return
  }

  if domains.may_have(column_type) { fail unknown_domain(column_type) }
}

fn unknown_domain(column_type: ColumnType) -> Mismatch {
  Mismatch { reason: "{column_type} may be a domain, whose rules the checker doesn't know" }
}

// A live column that's taken to allow nulls is already the worst case.
fn Table.need_certain_nulls(self, name: Str) {
  claim if succeeds {
    every _, each in @constraints { not (each.requires(name) and each.is_doubted) }
  }

  column = @column(name)
  if column.is_not_null or not column.is_live { @need_certain_column(name) }
  for key, constraint in @constraints {
    if constraint.requires(name) { @need_certain_constraint(key) }
  }
}

fn Table.need_certain_column(self, name: Str) {
  if @columns.get(name)?.is_doubted == true { fail doubted("column", quoted(name)) }
}

fn Table.need_certain_constraint(self, name: Str) {
  if @constraints.get(name)?.is_doubted == true { fail doubted("constraint", quoted(name)) }
}
