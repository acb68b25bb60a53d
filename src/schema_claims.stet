// The terms of the claims about the model.
part of schema

// Says that `after` has just the tables of `before`, and that all of each is marked as live.
pub spec fn is_deployed(before: Schema, after: Schema) -> Bool {
  after.is_in_release
    and (every name, _ in after.tables { before.tables.has(name) })
    and every name, table in before.tables {
      after.tables.get(name) is some(marked) and tables.is_marked_live(table, marked, name)
    }
}

pub spec fn Schema.origin_of(self, name: Name) -> Origin { @tables.get(name)?.origin else :new }

// Says that no table which the statement changes, or whose index it names, is from before the
// release.
pub spec fn Schema.is_all_new(self, statement: Statement) -> Bool {
  match statement {
    :begin | :commit | :set_timeout | :safe_form(_) | :create_table(_, _, _) => true
    :drop_tables(named, _) | :truncate(named) => every name in named { @origin_of(name) is :new }
    :rename_table(name, _) | :alter_table(name, _) => @origin_of(name) is :new
    :create_index(definition) => @origin_of(definition.table) is :new
    :drop_indexes(named, _, _) => every index in named {
      every name, table in @tables {
        if name.space == index.space and table.indexes.has(index.local) { table.origin is :new }
      }
    }
  }
}

// The one way that such a statement can touch a live table: it changes a column's type, and the
// live table's foreign key to the new one is checked again.
pub spec fn Schema.is_revalidation(self, statement: Statement, effect: Effect) -> Bool {
  statement is :alter_table(name, actions) and @is_revalidation_by(name, actions, effect)
}

spec fn Schema.is_revalidation_by(self, name: Name, actions: [Action], effect: Effect) -> Bool {
  tables.sets_type(actions) and tables.is_revalidation(@tables, name, effect)
}

// Says that the model has every table and column that's named, and a column for each value.
pub spec fn Schema.fits(self, form: SafeForm) -> Bool {
  match form {
    :comment(name, none) => @tables.has(name)
    :comment(name, some(column)) => @tables.get(name) is some(table) and table.columns.has(column)
    :grant(named) => every name in named { @tables.has(name) }
    :seed(name, columns, values_per_row) => @tables.get(name) is some(table)
      and values_per_row <= table.columns.size
      and every column in columns { table.columns.has(column) }
  }
}

pub spec fn keeps_origins(before: Schema, after: Schema, statement: Statement) -> Bool {
  every name, table in after.tables {
    former = if statement is :rename_table(from, to) and to == name { from } else { name }
    table.origin == before.origin_of(former)
  }
}

pub spec fn shows_risks(before: Schema, statement: Statement, effects: [Effect]) -> Bool {
  every rules: Policy {
    if needs_warning(before, statement, rules) { any_risky(effects, rules) }
  }
}

pub spec fn any_risky(effects: [Effect], rules: Policy) -> Bool {
  any effect in effects { assess(effect, rules).any() }
}

// What every step but a rename keeps to: no origin changes, and nothing live is lost unreported.
spec fn is_reported(before: Schema, after: Schema, effects: [Effect]) -> Bool {
  (every name, table in after.tables { table.origin == before.origin_of(name) })
    and (every effect in effects { before.tables.get(effect.table)?.origin == effect.origin })
    and (keeps_tables(before, after) or any_destructive(effects))
}
