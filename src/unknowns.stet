// What the database may have that the model doesn't. The signs of it are gathered here, and
// absences.stet says which of them each step goes by. A doubt about something that the model does
// have is kept on its table, so that it follows renames, and is in doubts.stet.
part absences

import ./domains { Domains }
import ./helpers { Helpers }
import ./lexer { Source }
import ./names { Name }
import ./reach { Reach }
import ./syntax { IndexDefinition, Reference }
import ./tables { Table }
import ./words { Words }

pub type Unknowns {
  // the words of every unchecked statement, and of the counted tables that the model lacks
  mentioned: Words = Words(),
  // the words of just those unchecked statements that may change a table's definition
  redefined: Words = Words(),
  // the tables that foreign keys named while the model lacked them, with the columns that they
  // named
  implied_tables: Map<Name, Set<Text>> = Map(),
  // whether there may be tables, or indexes and keys, whose names no statement spells out
  may_lack_tables: Bool = false,
  may_lack_keys: Bool = false,
  pub readonly domains: Domains = Domains(),
  pub readonly helpers: Helpers = Helpers(),
}

pub fn Unknowns.new() -> Unknowns { Unknowns {} }

// This is for a table that's in the row counts, and not in the model.
pub fn Unknowns.note_counted(edit self, name: Name) { @mentioned.add_from(name.local) }

// This is for a foreign key to a table that the model lacks.
pub fn Unknowns.note_target(edit self, target: Reference) {
  @implied_tables.get_or_insert(target.table, Set()).extend(target.columns)
}

pub fn Unknowns.implied_columns(self, table: Name) -> Set<Text> {
  @implied_tables.get(table) else Set()
}

// `reach` is none for a statement that leaves every table's definition alone.
pub fn Unknowns.note_unchecked(edit self, sql: Str, reach: read Reach?) {
  @mentioned.add_from(sql)
  @domains.add_from(sql)
  found = reach else return
  @redefined.add_from(sql)
  if found.runs_built_sql {
    @may_lack_tables = true
    if found.is_unbounded { @may_lack_keys = true }
  }
}

pub fn Unknowns.note_helpers(edit self, source: Source) { @helpers.add_from(source) }

pub fn Unknowns.note_unnamed_keys(edit self) { @may_lack_keys = true }
