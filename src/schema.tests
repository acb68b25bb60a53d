import ./changes { Mismatch }
import ./lexer
import ./parser

const t = Name { local: "t" }
const u = Name { local: "u" }

// Returns the effects of the last statement.
fn Schema.run(edit self, sql: Str) -> List<Effect> {
  var effects = List<Effect>()
  for source in lexer.split_statements("test.sql", sql) {
    :parsed(statement) = parser.parse_source(source) else panic("the test's SQL parses")
    effects = @apply(statement)
  }

  effects
}

fn live(sql: Str) -> Schema {
  var model = Schema()
  _ = model.run(sql)
  model.begin_release([])
  model
}

test "a column keeps its history through a rename" {
  var model = live("create table t (a varchar(9) not null)")
  effects =
    model.run("alter table t alter a type text; alter table t rename a to b; alter table t drop b")
  expect effects[0].change is :column_dropped(column)
    and column.is_live
    and column.is_not_null
    and column.column_type == :text(none)
  expect model.tables[t].columns.is_empty()
}

test "a table's origin goes with the table, and not with its name" {
  var model = live("create table t (a int)")
  _ = model.run("alter table t rename to u; create table t (a int)")
  expect model.run("drop table t, u").map(effect => effect.origin) == [:new, :live(t)]
  expect model.tables.is_empty()
}

test "a statement with nothing to do has no effect" {
  var model = live("create table t (a int not null)")
  before = model
  sql = each(
    "create table if not exists t (b int)",
    "drop table if exists u",
    "alter table t add if not exists a text, drop if exists b, alter a set not null",
  )
  expect model.run(sql).is_empty() and model == before
}

test "a statement's drops come first" {
  var model = live("create table t (a int)")
  made = model.run("alter table t add a text, drop a").map(effect => effect.change)
  expect made is [:column_dropped(column), :column_added(_)] and column.is_live
}

test "a statement that doesn't fit is refused, with the reason" {
  var model = live("create table t (a int, b int); create table v ()")
  (sql, reason) = each(
    ("drop table t, u", "the earlier statements leave no table u"),
    ("truncate u", "the earlier statements leave no table u"),
    ("alter table t drop a, alter c type text", "the earlier statements leave no column c"),
    ("alter table t rename a to b", "column b already exists"),
    ("create table u (a int, a int)", "column a already exists"),
    ("create table t ()", "table t already exists"),
    ("alter table t rename to v", "table v already exists"),
  )
  expect model.run(sql) fails Mismatch(problem) and problem.reason == reason
}

test "a foreign key survives renames, and goes when its key is dropped" {
  var model = live("create table p (a int primary key, b int)")
  _ = model.run("create table t (x int references p {each("", "(a)")})")
  _ = model.run("alter table p rename to u; alter table u rename a to id; alter table u drop b")
  expect model.tables[t].constraints.keys() == ["t_x_fkey"]
  drop = each("drop table u", "alter table u drop id", "alter table u drop constraint p_pkey")
  _ = model.run("{drop} cascade")
  expect model.tables[t].constraints.is_empty()
}
