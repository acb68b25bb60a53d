// Answers "may the database have this name?" for a name that the model lacks. Each step goes by
// different signs, so they're all here, with their reasons.
part of unknowns

// The first five are for a step of the release that looks harmless only because the name is absent.
// A yes makes that step unchecked. A wrong no could lose data unannounced, while a wrong yes costs
// one sign-off, so they all go by `mentioned`: even a comment or an UPDATE may be the only sign of
// a name.

// DROP TABLE IF EXISTS. After an EXECUTE, any name at all may be a table's.
pub fn Unknowns.may_drop_table(self, name: Name, tables: Map<Name, Table>) -> Bool {
  @may_lack_tables or @may_find_table(name, tables)
}

// CREATE TABLE IF NOT EXISTS. It leaves out `may_lack_tables`, or one EXECUTE would make every
// later such statement unchecked. README.md gives that as a limit.
pub fn Unknowns.may_find_table(self, name: Name, tables: Map<Name, Table>) -> Bool {
  @may_have_relation(name.local, tables)
    or @implied_tables.has(name)
    or (@may_be_misplaced() and @implied_tables.any((other, _) => other.local == name.local))
}

// DROP INDEX IF EXISTS. After an EXECUTE or a ROLLBACK, any name at all may be an index's.
pub fn Unknowns.may_drop_index(self, name: Name, tables: Map<Name, Table>) -> Bool {
  @may_lack_keys or @may_have_relation(name.local, tables)
}

// DROP CONSTRAINT IF EXISTS. It needs no `may_lack_keys`, since whatever sets that also puts each
// table in doubt, and `Table.need_certainty` then refuses the drop on a live one.
pub fn Unknowns.may_drop_constraint(self, name: Str) -> Bool { @may_have(name) }

// DROP COLUMN IF EXISTS. A foreign key can name a column, though not a constraint.
pub fn Unknowns.may_drop_column(self, table: Table, name: Str) -> Bool {
  table.implied_columns.has(name) or @may_have(name)
}

// The next three are for any step, deployed or not, that makes something in the model. A yes lets
// the step pass, but puts what it makes in doubt, since the database may have had another of that
// name. That doubt lasts, so they go only by the signs that could have made such a thing.

// CREATE TABLE IF NOT EXISTS, once it's deployed, as `may_find_table` stops it in a release. It
// goes by `mentioned`, since SELECT INTO makes a table with none of a definition's words.
pub fn Unknowns.doubts_new_table(self, name: Name) -> Bool {
  @mentioned.mentions(name.local) or @implied_tables.has(name)
}

// ADD COLUMN IF NOT EXISTS. It goes by `redefined`, since only a definition makes a column, and
// an UPDATE's strings could hold any word. A table that may be another one could have any column.
pub fn Unknowns.doubts_new_column(self, table: Table, name: Str) -> Bool {
  table.is_doubted or table.implied_columns.has(name) or @redefined.mentions(name)
}

// CREATE INDEX, which gave the index this name in the model. It goes by `redefined` too.
pub fn Unknowns.doubts_new_index(
  self,
  table: Table,
  definition: IndexDefinition,
  name: Str,
) -> Bool {
  // Without IF NOT EXISTS, a name that's taken makes the statement fail.
  if definition.name is not none {
    return definition.if_missing and (@redefined.mentions(name) or @redefined.may_generate(name))
  }

  // PostgreSQL makes up another name if this one is taken. It names an index after its columns,
  // which a hidden index would have put in doubt, or after its expressions, which may read any.
  table.doubts_any(definition.keys + definition.included)
    or (not definition.is_plain and @redefined.may_generate(name))
}

// Only a definition makes a key or an index, so a made-up name goes by `redefined`.
fn Unknowns.may_have(self, name: Str) -> Bool {
  @mentioned.mentions(name) or @redefined.may_generate(name)
}

// A table and an index can't share a name in one space, so this looks for either.
fn Unknowns.may_have_relation(self, local: Str, tables: Map<Name, Table>) -> Bool {
  @may_have(local)
    or (@may_be_misplaced()
      and tables.any((name, table) => name.local == local or table.indexes.has(local)))
}

// The model may have a table or an index, but in the wrong space. Setting search_path changes no
// definition, so it's only in `mentioned`.
fn Unknowns.may_be_misplaced(self) -> Bool {
  @mentioned.mentions("search_path")
    or ["alter", "schema", "rename"].all(word => @redefined.mentions(word))
}
