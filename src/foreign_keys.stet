// Keeps foreign keys in step with the tables that they refer to.
part of schema

fn Schema.update_foreign_keys(edit self, effects: [Effect]) {
  claim has_same_columns(old self, self)

  for effect in effects { @follow(effect) }
}

// What a foreign key refers to may exist, even if no migration made it.
fn Schema.note_targets(edit self, actions: [Action]) {
  claim has_same_columns(old self, self)

  for target in actions.flat_map(action => targets_of(action)) {
    if edit @tables.get(target.table) is some(table) {
      table.implied_columns.extend(target.columns.filter(name => not table.columns.has(name)))
    } else {
      @unknowns.note_target(target)
    }
  }
}

fn targets_of(action: Action) -> List<Reference> {
  definitions: [ConstraintDefinition] = match action {
    :add_column(column, _) => column.constraints
    :add_constraint(definition) => [definition]
    else => []
  }

  definitions.filter_map(each => if each.rule is :foreign_key(target) { target } else { none })
}

spec fn has_same_columns(before: Schema, after: Schema) -> Bool {
  (every name, _ in after.tables { before.tables.has(name) })
    and every name, table in before.tables {
      after.tables.get(name) is some(kept)
        and kept.origin == table.origin
        and identical(kept.columns, table.columns)
    }
}

fn Schema.follow(edit self, effect: Effect) {
  claim has_same_columns(old self, self)

  match effect.change {
    :table_renamed(to) => @edit_references(effect.table, target => target.table = to)
    :column_renamed(column, to) => @edit_references(
      effect.table,
      target => tables.rename_in(edit target.columns, column.name, to),
    )
    :table_dropped | :column_dropped(_) | :index_dropped(_, _) | :constraint_dropped(_, some(_)) =>
      @drop_dangling(effect.table)
    else => {}
  }
}

fn Schema.edit_references(edit self, name: Name, change: fn(edit Reference)) {
  for _, edit table in @tables {
    for _, edit constraint in table.constraints {
      if edit constraint.rule is :foreign_key(target) and target.table == name {
        change(edit target)
      }
    }
  }
}

// A drop that succeeds takes with it the foreign keys that relied on what it dropped.
fn Schema.drop_dangling(edit self, name: Name) {
  var dangling = List<(Name, Text)>()
  for owner, table in @tables {
    for key, constraint in table.constraints {
      if constraint.rule is :foreign_key(target) and target.table == name and not @has_key(target) {
        dangling.push((owner, key))
      }
    }
  }

  for (owner, key) in dangling { @tables[owner].constraints.swap_remove(key) }
}

fn Schema.has_key(self, target: Reference) -> Bool {
  table = @tables.get(target.table) else return false
  if target.columns.is_empty() { return table.has_primary_key() }
  table.indexes.any(
    (_, index) => index.is_unique and index.keys.sorted() == target.columns.sorted()
  )
}
