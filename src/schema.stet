// The model of the whole database, as each statement leaves it.
part foreign_keys, schema_claims

import ./changes { Change, Effect, Index, Mismatch, Origin, doubted, duplicate, missing }
import ./harms { any_destructive, blocks_referrer, is_harmful, keeps_tables, needs_warning }
import ./lexer { Source }
import ./names { Name }
import ./policy { Policy }
import ./reach { Reach, undoes_transaction }
import ./risks { assess }
import ./syntax { Action, ConstraintDefinition, IndexDefinition, Reference, SafeForm, Statement }
import ./tables { Surroundings, Table }
import ./unknowns { Unknowns }

pub type Schema {
  pub readonly tables: Map<Name, Table> = Map(),
  unknowns: Unknowns = Unknowns(),
  is_in_release: Bool = false,
  has_begun: Bool = false,  // whether a BEGIN is open
  holds_lock: Bool = false,
  uncommitted: List<Source> = [],  // the statements that a ROLLBACK may undo
}

pub fn Schema.new() -> Schema { Schema {} }

// Marks all that exists as live: it holds data, and running code uses it.
pub fn Schema.begin_release(edit self, counted: [Name]) {
  claim is_deployed(old self, self)

  @is_in_release = true
  for name in counted {
    if not @tables.has(name) { @unknowns.note_counted(name) }
  }

  for name, edit table in @tables { table.mark_live(name) }
}

pub fn Schema.note_unchecked(edit self, source: Source) {
  claim every name: Name { @origin_of(name) == (old self).origin_of(name) }

  @holds_lock = true
  @doubt(source)
  for reach in @unknowns.helpers.named_in(source.sql) { @doubt_tables(reach) }
  @unknowns.note_helpers(source)
  if not undoes_transaction(source.sql) { return }

  for undone in replace(edit @uncommitted, []) { @doubt(undone) }

  // A drop that's undone brings back indexes and constraints that it didn't name, on any table.
  @unknowns.note_unnamed_keys()
  for _, edit table in @tables {
    table.doubt_all()
    table.may_be_referred_to = true
  }
}

fn Schema.doubt(edit self, source: Source) {
  claim every name: Name { @origin_of(name) == (old self).origin_of(name) }

  reach = Reach.of(source)
  @unknowns.note_unchecked(source.sql, reach)
  if reach is some(found) { @doubt_tables(found) }
}

fn Schema.doubt_tables(edit self, reach: Reach) {
  claim every name: Name { @origin_of(name) == (old self).origin_of(name) }

  live_may_refer = reach.mentions("references")
    and @tables.any((_, table) => table.origin is :live(_) and reach.may_involve(table.local_name))
  for _, edit table in @tables {
    table.doubt(reach)
    if live_may_refer and reach.may_involve(table.local_name) { table.may_be_referred_to = true }
    if @is_in_release and reach.may_rename_to(table.local_name) { table.may_be_swapped = true }
  }
}

// Most tools run each file as one transaction.
pub fn Schema.begin_statement(edit self, source: Source) {
  if source.opens_file { @end_transaction() }
  @uncommitted.push(source)
}

fn Schema.end_transaction(edit self) {
  @uncommitted.clear()
  @has_begun = false
  @holds_lock = false
}

// Fails with a Mismatch if the statement doesn't fit.
pub fn Schema.apply(edit self, statement: Statement) -> List<Effect> {
  // As in the database, a statement happens entirely or not at all.
  claim if fails { identical(self, old self) }

  // A table is new when it's created, and keeps its origin from then on, even if it's renamed.
  claim if succeeds { keeps_origins(old self, self, statement) }

  claim if succeeds and (old self).is_all_new(statement) {
    every effect in result {
      effect.origin is :new or (old self).is_revalidation(statement, effect)
    }
  }

  claim if succeeds { keeps_tables(old self, self) or any_destructive(result) }
  claim if succeeds { shows_risks(old self, statement, result) }

  // A comment, a grant or a seed row has no effect, and neither takes a lock nor ends one.
  claim if statement is :safe_form(form) {
    identical(self, old self)
      and if (old self).fits(form) { succeeds and result.is_empty() } else { fails }
  }

  if @has_begun and is_concurrent(statement) {
    fail Mismatch { reason: "CONCURRENTLY can't run inside a transaction" }
  }

  if @is_in_release and @uncertain_absence(statement) is some(absent) {
    signs = "the row counts, a foreign key or an unchecked statement"
    fail Mismatch { reason: "{names.quoted(absent)} may exist, going by {signs}" }
  }

  is_locked = @holds_lock or takes_lock(statement)
  effects = @carry_out(statement, is_locked)
  @update_foreign_keys(effects)
  if statement is :create_table(_, actions, _) | :alter_table(_, actions) { @note_targets(actions) }

  // A concurrent statement shows that the file isn't being run as one transaction.
  if statement is :commit or is_concurrent(statement) {
    @end_transaction()
  } else {
    @holds_lock = is_locked
  }

  if statement is :begin { @has_begun = true }
  effects
}

// Returns a name whose absence makes the statement look harmless, and isn't certain.
fn Schema.uncertain_absence(self, statement: Statement) -> Text? {
  match statement {
    :create_table(name, _, true)
      if not @tables.has(name) and @unknowns.may_find_table(name, @tables) => name.local
    :drop_tables(named, true) => named.first_where(
      name => not @tables.has(name) and @unknowns.may_drop_table(name, @tables)
    )?.local
    :drop_indexes(named, true, _) => named.first_where(
      name => @owner_of(name) is none and @unknowns.may_drop_index(name, @tables)
    )?.local
    :alter_table(name, actions) if @tables.has(name) =>
      actions.filter_map(action => @uncertain_drop(@tables[name], action)).first()
    else => none
  }
}

fn Schema.uncertain_drop(self, table: Table, action: Action) -> Text? {
  dropped = try table.skipped_drop(action)
  may_exist = if action is :drop_column(_, _) {
    @unknowns.may_drop_column(table, dropped)
  } else {
    @unknowns.may_drop_constraint(dropped)
  }

  if may_exist { dropped } else { none }
}

fn is_concurrent(statement: Statement) -> Bool {
  statement is :drop_indexes(_, _, true)
    or (statement is :create_index(index) and index.is_concurrent)
}

// Even a quick change takes a lock that holds up writes until its transaction ends.
fn takes_lock(statement: Statement) -> Bool {
  match statement {
    :begin | :commit | :set_timeout | :safe_form(_) => false
    :alter_table(_, actions) => actions.any(action => action is not :validate_constraint(_))
    else => not is_concurrent(statement)
  }
}

fn Schema.carry_out(edit self, statement: Statement, is_locked: Bool) -> List<Effect> {
  claim if fails { identical(self, old self) }
  claim if succeeds { keeps_origins(old self, self, statement) }

  // A change is judged by the origin of the table that it's made to.
  claim if succeeds {
    every effect in result { (old @tables).get(effect.table)?.origin == effect.origin }
  }

  claim if succeeds and (old self).is_all_new(statement) {
    every effect in result {
      effect.origin is :new or (old self).is_revalidation(statement, effect)
    }
  }

  claim if succeeds { keeps_tables(old self, self) or any_destructive(result) }
  claim if succeeds { shows_risks(old self, statement, result) }
  claim if statement is :safe_form(form) {
    identical(self, old self)
      and if (old self).fits(form) { succeeds and result.is_empty() } else { fails }
  }

  match statement {
    :begin | :commit | :set_timeout => []
    :create_table(name, contents, if_missing) => {
      if not (if_missing and @tables.has(name)) { @create_table(name, contents, if_missing) }
      []
    }
    :drop_tables(dropped, if_exists) => @drop_tables(dropped, if_exists)
    :truncate(emptied) => emptied.map(name => @effect(name, :table_emptied))
    :rename_table(name, to) => [@rename_table(name, to)]
    :alter_table(name, actions) => @alter_table(name, actions, is_locked)
    :create_index(definition) => @create_index(definition)
    :drop_indexes(dropped, if_exists, concurrently) =>
      @drop_indexes(dropped, if_exists, concurrently)
    :safe_form(form) => {
      @need_fit(form)
      []
    }
  }
}

// A name that the model lacks leaves the statement unchecked, so that no later IF EXISTS takes that
// name to be absent.
fn Schema.need_fit(self, form: SafeForm) {
  match form {
    :comment(name, column) => {
      table = @table_of_any_origin(name)
      if column is some(commented) { table.need_columns([commented]) }
    }
    :grant(named) => for name in named { _ = @table_of_any_origin(name) }
    :seed(name, columns, values_per_row) => {
      table = @table_of_any_origin(name)
      table.need_columns(columns)
      if values_per_row > table.columns.size {
        fail Mismatch { reason: "a row has more values than {name} has columns" }
      }
    }
  }
}

fn Schema.table_of_any_origin(self, name: Name) -> read Table {
  @tables.get(name) else fail missing("table", "{name}")
}

fn Schema.table(self, name: Name) -> read Table {
  table = @table_of_any_origin(name)
  if table.may_be_swapped { fail doubted("table", "{name}") }
  table
}

fn Schema.surroundings(self, name: Name) -> Surroundings {
  Surroundings { name, tables: @tables, unknowns: @unknowns }
}

fn Schema.effect(self, name: Name, change: Change) -> Effect {
  Effect { table: name, origin: @table(name).origin, change }
}

fn Schema.create_table(edit self, name: Name, contents: [Action], if_missing: Bool) {
  if @tables.has(name) { fail duplicate("table", "{name}") }
  var table = Table { local_name: name.local, implied_columns: @unknowns.implied_columns(name) }

  _ = table.alter(contents, @surroundings(name))
  for _, edit constraint in table.constraints { constraint.is_valid = true }  // It has no rows.
  if if_missing and @unknowns.doubts_new_table(name) { table.doubt_all() }

  @tables[name] = table
}

fn Schema.drop_tables(edit self, named: [Name], if_exists: Bool) -> List<Effect> {
  claim if succeeds { is_reported(old self, self, result) } else { identical(self, old self) }
  claim if succeeds {
    every effect in result { named.has(effect.table) }
  }

  claim if succeeds and any name in named { (old self).origin_of(name) is :live(_) } {
    any_destructive(result)
  }

  dropped = named.filter(name => @tables.has(name) or not if_exists)
  effects = dropped.map(name => @effect(name, :table_dropped))
  prove every at, name in dropped {
    effects[at].origin == @origin_of(name) and effects[at].change is :table_dropped
  }

  for name in dropped { @tables.swap_remove(name) }

  effects
}

fn Schema.rename_table(edit self, name: Name, to: Name) -> Effect {
  effect = @effect(name, :table_renamed(to))
  if @tables.has(to) { fail duplicate("table", "{to}") }
  table = @tables.swap_remove(name) else panic("the table was just found")
  @tables[to] = Table { ..table, local_name: to.local }
  effect
}

fn Schema.alter_table(edit self, name: Name, actions: [Action], is_locked: Bool) -> List<Effect> {
  claim if succeeds { is_reported(old self, self, result) } else { identical(self, old self) }
  claim if succeeds and (old self).origin_of(name) is :new {
    every effect in result {
      effect.origin is :new or (old self).is_revalidation_by(name, actions, effect)
    }
  }

  claim if succeeds and actions is [action] {
    every rules: Policy {
      if is_harmful((old @tables)[name], action, rules) { any_risky(result, rules) }
    }
  }

  claim if succeeds and actions is [action] {
    every rules: Policy {
      if blocks_referrer(old @tables, name, action, rules) { any_risky(result, rules) }
    }
  }

  var table: Table = @table(name)  // A copy, in case a later action doesn't fit.
  var made = table.alter(actions, @surroundings(name))
  for edit change in made {
    if is_locked and change is :constraint_validated(constraint) {
      change = :validated_under_lock(constraint)
    }
  }

  @surroundings(name).need_no_hidden_rewrite(made)
  var effects = made.map(change => Effect { table: name, origin: table.origin, change })
  effects += @surroundings(name).revalidations(made)
  @tables[name] = table
  effects
}

// An index is in its table's space, and no other index there has its name.
fn Schema.owner_of(self, index: Name) -> Name? {
  claim if result is some(name) {
    name.space == index.space
      and @tables.get(name) is some(table)
      and table.indexes.has(index.local)
  }

  for name, table in @tables {
    if name.space == index.space and table.indexes.has(index.local) { return name }
  }

  none
}

fn Schema.has_index(self, space: Str, local: Str) -> Bool {
  @owner_of(Name { space, local }) is not none
}

fn Schema.create_index(edit self, definition: IndexDefinition) -> List<Effect> {
  claim if succeeds { is_reported(old self, self, result) } else { identical(self, old self) }
  claim if succeeds {
    if result.is_empty() {
      definition.if_missing and harms.may_skip(old self, definition)
    } else {
      result is [effect]
        and effect.table == definition.table
        and effect.change is :index_created(_, built)
        and built == definition
    }
  }

  IndexDefinition { table, is_unique, keys, computed_from, included, labels, is_plain, .. } =
    definition
  name = definition.name
    else names.generate(table.local, labels, "idx", each => @has_index(table.space, each))
  effect = @effect(table, :index_created(name, definition))
  if @owner_of(Name { ..table, local: name }) is some(owner) {
    if not definition.if_missing { fail duplicate("index", names.quoted(name)) }

    // If the old one is gone, this builds an index that the model wouldn't have.
    if @tables[owner].indexes[name].is_doubted { fail doubted("index", names.quoted(name)) }
    return []
  }

  @table(table).need_columns(keys + computed_from + included)

  is_doubted = @unknowns.doubts_new_index(@table(table), definition, name)
  @tables[table].indexes[name] = Index {
    name,
    is_unique,
    keys,
    computed_from,
    included,
    is_plain,
    is_doubted,
  }

  [effect]
}

fn Schema.drop_indexes(
  edit self,
  named: [Name],
  if_exists: Bool,
  is_concurrent: Bool,
) -> List<Effect> {
  claim if succeeds { is_reported(old self, self, result) } else { identical(self, old self) }
  claim if succeeds {
    every effect in result {
      any index in named {
        index.space == effect.table.space and (old @tables)[effect.table].indexes.has(index.local)
      }
    }
  }

  dropped = named.filter(name => @has_index(name.space, name.local) or not if_exists)
  var effects = List<Effect>()
  for name in dropped { effects.push(@index_drop(name, is_concurrent)) }
  for at, name in dropped { @tables[effects[at].table].indexes.swap_remove(name.local) }
  effects
}

fn Schema.index_drop(self, name: Name, is_concurrent: Bool) -> Effect {
  claim if succeeds {
    result.table.space == name.space
      and @tables.get(result.table) is some(table)
      and table.indexes.has(name.local)
      and table.origin == result.origin
  }

  table = @owner_of(name) else fail missing("index", "{name}")
  if @tables[table].constraints.has(name.local) {
    fail Mismatch { reason: "{name} belongs to a constraint, so it takes DROP CONSTRAINT" }
  }

  index = @tables[table].indexes[name.local]
  if @is_in_release and index.is_doubted and not (index.is_live and index.is_unique) {
    fail doubted("index", "{name}")
  }

  @effect(table, :index_dropped(index, is_concurrent))
}
