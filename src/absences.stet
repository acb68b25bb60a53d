// Says when IF EXISTS and IF NOT EXISTS can't go by the model, which may lack a name that the
// database has.
part of schema

// Returns a name whose absence makes the statement look harmless, and isn't certain.
fn Schema.uncertain_absence(self, statement: Statement) -> Text? {
  match statement {
    :create_table(name, _, true) if not @tables.has(name) and @may_have_table(name) => name.local
    :drop_tables(named, true) => named.first_where(
      name => not @tables.has(name) and (@may_lack_tables or @may_have_table(name))
    )?.local
    :drop_indexes(named, true, _) => named.first_where(
      name => @owner_of(name) is none and (@may_lack_keys or @may_have_relation(name.local))
    )?.local
    :alter_table(name, actions) if @tables.has(name) =>
      actions.filter_map(action => @uncertain_drop(@tables[name], action)).first()
    else => none
  }
}

fn Schema.uncertain_drop(self, table: Table, action: Action) -> Text? {
  dropped = try table.skipped_drop(action)
  is_implied = action is :drop_column(_, _) and table.implied_columns.has(dropped)
  if is_implied or @may_have(dropped) { dropped } else { none }
}

fn Schema.may_have_table(self, name: Name) -> Bool {
  @may_have_relation(name.local)
    or @implied_tables.has(name)
    or (@may_be_misplaced() and @implied_tables.any((other, _) => other.local == name.local))
}

fn Schema.may_have(self, name: Str) -> Bool {
  @unseen.mentions(name) or @redefined.may_generate(name)
}

fn Schema.may_have_relation(self, local: Str) -> Bool {
  @may_have(local)
    or (@may_be_misplaced()
      and @tables.any((name, table) => name.local == local or table.indexes.has(local)))
}

// The model may have a table or an index, but in the wrong space.
fn Schema.may_be_misplaced(self) -> Bool {
  @unseen.mentions("search_path")
    or ["alter", "schema", "rename"].all(word => @redefined.mentions(word))
}
