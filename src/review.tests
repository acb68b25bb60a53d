import ./disguises { hide }
import ./fixtures { review_of, verdicts }

test "drops lose data, whatever the row count" {
  name = each("big", "small", "uncounted")
  expect verdicts("drop table {name}") == "loses breaks"
  expect verdicts("alter table {name} drop id") == "loses breaks"
  expect verdicts("truncate {name}") == "loses"
}

test "renames break running code" {
  expect verdicts("alter table small rename {each("to tiny", "name to title")}") == "breaks"
}

test "a change of type is judged by what it does to the values and the rows" {
  expect verdicts("alter table big alter name type varchar(19)") == "loses blocks breaks"
  expect verdicts("alter table small alter name type varchar(19)") == "loses breaks"
  expect verdicts("alter table big alter name type text") == "safe"
  expect verdicts("alter table big alter name type text using left(name, 1)")
    == "loses blocks breaks"
  expect verdicts("alter table {each("big", "uncounted")} alter id type bigint") == "blocks"
  expect verdicts("alter table small alter id type bigint") == "safe"
  expect verdicts("alter table small alter id type text") == "breaks"
}

test "a required column breaks running code unless something fills it" {
  expect verdicts("alter table small add a int not null {each("", "default null")}") == "breaks"
  expect verdicts("alter table big add a int {each("", "not null default 0")}") == "safe"
  expect verdicts("alter table big add a {each("serial", "real default random()")}") == "blocks"
  expect verdicts("alter table big alter name set not null") == "blocks breaks"
  expect verdicts("alter table big alter plan drop default") == "breaks"
}

test "a column that's made required in two steps is caught too" {
  expect verdicts("alter table small add a int; alter table small alter a set not null")
    == "safe; breaks"
  expect verdicts("alter table small add a int default 0, alter a set not null") == "safe"
  expect verdicts(
    "alter table big add a int not null default 0; alter table big alter a drop default"
  ) == "safe; breaks"
}

test "a default that's replaced in one statement is never missing" {
  expect verdicts("alter table big alter plan drop default, alter plan set default 'paid'")
    == "safe"
}

type DefaultMove = drop | set | drop_other | set_other

test "one statement's changes to defaults are judged by where they end" (moves: List<DefaultMove>) {
  var sql = "alter table big alter plan type text", has_default = true
  for move in moves {
    sql += match move {
      :drop => ", alter plan set default null"
      :set => ", alter plan set default 'paid'"
      :drop_other => ", alter name drop default"
      :set_other => ", alter name set default ''"
    }

    if move is :drop | :set { has_default = move is :set }
  }

  expect verdicts(sql) == if has_default { "safe" } else { "breaks" }
}

test "an action is judged the same beside another" {
  action = each(
    "drop name",
    "add a int not null",
    "add a serial",
    "alter id type int8",
    "alter name type varchar(5)",
    "alter name set not null",
    "alter plan drop default",
    "add check (name is not null) not valid",
    "add unique (id)",
    "add foreign key (id) references small",
  )
  other =
    each("add z int", "drop if exists z", "alter id set default 0", "add check (id > 0) not valid")
  alone = verdicts("alter table big {action}")
  expect alone is not "safe" | "unchecked"
  expect verdicts("alter table big {each("{action}, {other}", "{other}, {action}")}") == alone
}

test "a generated column depends on the columns that it's computed from" {
  stored = "size int generated always as (length(name)) stored"
  expect verdicts("alter table small add {stored} not null") == "breaks"
  dropped = "alter table big add {stored}; alter table big drop name cascade, add name text"
  expect verdicts("alter table big add if not exists {stored}", dropped) == "blocks"
}

test "a column added in this release has no data or code to lose, but its table is still large" {
  add = "alter table big add a int"
  expect verdicts("{add}; alter table big {each("drop a", "rename a to b")}") == "safe; safe"
  expect verdicts("{add}; alter table big alter a type smallint") == "safe; blocks"
}

test "each statement meets the schema that the earlier ones left" {
  expect verdicts(
    "alter table small alter name type text; alter table small alter name type varchar(50)"
  ) == "safe; loses breaks"
  expect verdicts(
    "drop table small; alter table big rename to small; alter table small alter id type int8"
  ) == "loses breaks; breaks; blocks"
  expect verdicts("alter table big drop name; alter table big drop name")
    == "loses breaks; unchecked"
}

test "a table created in this release never blocks, even under a name that was counted" {
  expect verdicts("create table stray (id int); alter table stray alter id type int8")
    == "safe; safe"
  expect verdicts("drop table big; create table big (id int); alter table big alter id type int8")
    == "loses breaks; safe; safe"
}

test "the supplied table decides what blocks" {
  expect verdicts("alter table big add a int default 0", blocking: "add_column_with_default,yes")
    == "blocks"
  expect verdicts("alter table big alter id type int8", blocking: "rewrite_type,no") == "safe"
}

test "an unparsed statement fails the release, and the rest is still checked" {
  expect verdicts("vacuum full big; drop table big") == "unchecked; loses breaks"
  expect not review_of("vacuum full big").passes()
  expect review_of("alter table big add a int", deployed: "vacuum full big").passes()
}

test "an index on a large table has to be built concurrently" {
  expect verdicts("create index on big (name)") == "blocks"
  expect verdicts(
    "create unique index i on big using btree (lower(name) text_ops desc nulls last) include (id) where id > 0"
  ) == "blocks"
  expect verdicts("create index concurrently i on big (name)") == "safe"
  expect verdicts("create index on small (name)") == "safe"
  expect verdicts("create table stray (a int); create index on stray (a)") == "safe; safe"
  expect verdicts("create table if not exists big (id int); create index on big (id)")
    == "safe; blocks"
  expect verdicts("create index concurrently on {each("big (nope)", "nope (id)")}") == "unchecked"
}

test "running code may need a unique index" {
  indexes = "create unique index on big (id); create index on big (name)"
  expect verdicts("drop index big_name_idx; drop index concurrently big_id_idx", indexes)
    == "safe; breaks"
  expect verdicts("create unique index i on small (id); drop index i; drop index i")
    == "safe; safe; unchecked"
}

test "an index follows its column and its table" {
  index = "create index if not exists i on big (name)"
  again = "create index if not exists i on large (id)"
  moved = "alter table big rename name to title; alter table big rename to large"
  expect verdicts("{moved}; {again}", index) == "breaks; breaks; safe"
  expect verdicts("{moved}; alter table large drop title; {again}", index).ends_with("; blocks")
  expect verdicts("create index i on small (id)", index) == "unchecked"
}

test "a looser limit still rebuilds an index that's computed from the column" {
  relax = "alter table big alter name type text"
  expect verdicts(relax, "create index on big (name)") == "safe"
  expect verdicts(relax, "create index on big {each("(lower(name))", "(id) where name > ''")}")
    == "blocks"
}

test "a looser limit rebuilds a partial index on the column, and one that loses its collation" {
  deployed = each(
    "alter table big add a varchar(20); create unique index on big (a) where id is null",
    `alter table big add a varchar(20) collate "C" unique`,
  )
  expect verdicts("alter table big alter a type text", deployed) == "blocks"
}

test "a looser limit passes only if each index that uses the column is plain and keeps its order" {
  (collation, is_reset) = each(("", false), (`collate "default"`, false), (`collate "C"`, true))
  (keys, has_expression) =
    each(("a", false), ("id, a", false), ("id", false), ("a, abs(id)", true), ("lower(a)", true))
  included = each("", "include (a)")
  condition = each("", "where id > 0", "where true", "where a > ''")
  deployed = """
    alter table big add a varchar(5) {collation};
    create index on big ({keys}) {included} {condition}
    """
  uses_column = keys != "id" or included != "" or condition == "where a > ''"
  is_kept = not has_expression and condition == "" and not (is_reset and keys != "id")
  expect verdicts("alter table big alter a type text", deployed)
    == if is_kept or not uses_column { "safe" } else { "blocks" }
}

test "a column's collation is reset just once" {
  deployed = `alter table big add a varchar(5) collate "C" unique, alter a type varchar(9)`
  expect verdicts("alter table big alter a type text", deployed) == "safe"
}

test "a check that's made with its table is valid, whatever it says" {
  deployed = "create table t (a varchar(5), check (a > '') {each("", "not valid")})"
  expect verdicts("alter table t alter a type text", deployed) == "blocks"
}

test "a constraint blocks if it has to read the rows" {
  rule = each("check (id > 0)", "foreign key (id) references small (id) on delete set null")
  expect verdicts("alter table big add {rule}") == "blocks"
  expect verdicts("alter table big add constraint c {rule} not valid") == "safe"
  expect verdicts(
    "alter table big validate constraint c",
    "alter table big add constraint c {rule} not valid",
  ) == "safe"
  expect verdicts("alter table big alter name type text", "alter table big add check (name > '')")
    == "blocks"
}

test "rewriting a small table's key blocks the large table that refers to it" {
  key = "alter table small add primary key (id), add unique (name);"
  refer = "{key} alter table big add foreign key (id) references small {each("", "(id)")}"
  widen = "alter table small alter id type bigint"
  expect verdicts(widen, refer) == "blocks"
  expect verdicts(widen, "{refer} not valid") == "safe"
  expect verdicts(widen, "{refer} match full") == "unchecked"
  expect verdicts("alter table small alter name type varchar(5)", refer) == "loses breaks"
  expect verdicts(
    "alter table small alter name type text",
    "{key} alter table big add foreign key (name) references small (name)",
  ) == "safe"
}

test "a key blocks unless its index is already built" {
  key = each("unique", "primary key")
  expect verdicts("alter table big add {key} (id) deferrable") == "blocks"
  expect verdicts("alter table big add {key} using index i", "create unique index i on big (id)")
    == "safe"
  expect verdicts(
    "alter table big add primary key using index i",
    "create unique index i on big (name)",
  ) == "blocks breaks"
}

test "a new column's constraints are judged too" {
  expect verdicts(
    "alter table big add a int {each("unique", "check (a > 0)", "default 1 references small")}"
  ) == "blocks"
  expect verdicts("alter table big add a int references small") == "safe"
  expect verdicts("alter table small add a int primary key") == "breaks"
  expect verdicts("alter table big add if not exists id int unique") == "safe"
  expect verdicts("create table t (check (a > 0), a int primary key check (a < b), b int)")
    == "safe"
}

test "a new column that makes PostgreSQL visit every row blocks" {
  definition = each("int default null references small", `"bigserial"`)
  expect verdicts("alter table big add a {definition}") == "blocks"
}

test "a new column passes on a large table just if nothing fills it row by row or checks it" {
  quote = each("", `"`)
  (kind, is_serial) =
    each(("int4", false), ("smallserial", true), ("serial", true), ("serial8", true))
  default = if is_serial { "" } else { each("", "default null", "default null::int", "default 1") }
  key = each("", "references small")
  clauses = each("{default} {key}", "{key} {default}")
  reads_rows = is_serial or (default != "" and key != "")
  expect verdicts(
    "alter table big add a {quote}{kind}{quote} {clauses} {each("", ", alter a set default null")}"
  ).contains("blocks") == reads_rows
}

test "a check for nulls makes a column required" {
  check = "alter table big add constraint c check (name is not null)"
  set = "alter table big alter name set not null"
  expect verdicts("{check} not valid") == "breaks"
  expect verdicts(set, "{check} not valid") == "blocks"
  expect verdicts(set, check) == "safe"
  expect verdicts("{set}, drop constraint c", check) == "blocks breaks"
  expect verdicts(set, "{check}; alter table big rename name to a; alter table big add name text")
    == "blocks breaks"
  expect verdicts("alter table big alter name drop default", "{check}, alter name set default ''")
    == "breaks"
}

test "a check can make a column required without saying IS NOT NULL" {
  condition = each("not (name is null)", "coalesce(name, '') <> ''")
  expect verdicts("alter table big add check ({condition}) not valid") == "breaks"
}

test "a constraint with no name gets PostgreSQL's" {
  created = "create table t (a int primary key, b int unique references big check (b > 0))"
  expect verdicts("alter table t drop constraint {each("t_pkey", "t_b_key")}", created) == "breaks"
  expect verdicts("alter table t drop constraint {each("t_b_fkey", "t_b_check")}", created)
    == "safe"
}

test "IF EXISTS doesn't hide the drop of a key that PostgreSQL named" {
  expect verdicts("drop index if exists big_lower_idx", "create unique index on big (lower(name))")
    == "breaks"
  replaced = """
    create table t (id int primary key);
    alter table t rename to old;
    create table t (id int primary key)
    """
  expect verdicts("alter table t drop constraint if exists t_pkey1", replaced) == "breaks"
}

test "validation blocks while the transaction holds a lock" {
  add = "alter table big add constraint c check (id > 0) not valid"
  validate = "alter table big validate constraint c"
  expect verdicts("{add}, validate constraint c") == "blocks"
  expect verdicts("{add}; {validate}") == "safe; blocks"
  expect verdicts("begin; {add}; commit; {validate}") == "safe; safe; safe; safe"
  expect verdicts("set local lock_timeout = '5s'; {validate}", add) == "safe; safe"

  in_two_files = lexer.split_statements("1.sql", add) + lexer.split_statements("2.sql", validate)
  expect check_release(
    lexer.split_statements("0.sql", "create table big (id int)"),
    in_two_files,
    Policy {},
  ).passes()
}

test "what the checker can't follow about a session is unchecked" {
  expect verdicts("begin; create index concurrently on big (id)") == "safe; unchecked"
  expect verdicts(each("rollback", "set search_path = app", "commit and chain")) == "unchecked"
}

test "IF EXISTS isn't trusted about what an unchecked statement may have made" {
  hidden = "create table Copy as select 1; " + hide("alter table big add note text")
  expect verdicts("drop table if exists copy", hidden) == "unchecked"
  expect verdicts("alter table big drop if exists note", hidden) == "unchecked"
  expect verdicts("create table if not exists copy (a int); create index on copy (a)", hidden)
    == "unchecked; unchecked"
  expect verdicts("drop table if exists other; create table if not exists other ()", hidden)
    == "safe; safe"
}

test "IF EXISTS isn't trusted about a table that only the row counts know" {
  expect verdicts(each("drop table if exists stray", "create table if not exists stray ()"))
    == "unchecked"
}

test "a change to keys that PostgreSQL would refuse isn't passed" {
  keys = "alter table small add primary key (id); create index i on small (name)"
  sql = each(
    "alter table small add primary key (id)",
    "alter table small add unique using index i",
    "drop index small_pkey",
  )
  expect verdicts(sql, keys) == "unchecked"
}
