// Comments, grants and seed rows.
import ./fixtures { review_of, verdicts }

test "a comment is safe, whatever the table's size" {
  table = each("big", "small", "uncounted", `PUBLIC . "big"`)
  target = each("table {table}", "column {table}.id", "COLUMN {table}.\"id\"")
  text = each("'it''s; drop table big'", `E'a\'b'`, "$$a$$", "''", "NULL")
  expect verdicts("comment on {target} is {text}") == "safe"
}

test "a column's comment finds its table in any schema" {
  deployed = "create table app.t (a int); create table app (t int)"
  expect verdicts("comment on column {each("app.t.a", "app.t")} is ''", deployed) == "safe"
  expect verdicts("comment on column {each("t.a", "app.t.t", "app.a")} is ''", deployed)
    == "unchecked"
}

test "a grant is safe, whatever the tables' sizes" {
  privileges = each(
    "ALL",
    "all privileges",
    "select",
    "insert, update, delete, truncate, references, trigger, maintain",
  )
  tables = each("big", `small, public."big", uncounted`)
  roles = each("public", `reports, "Web App"`)
  expect verdicts("grant {privileges} on {each("", "TABLE")} {tables} to {roles}") == "safe"
}

test "each table of a grant has to be in the schema" {
  expect verdicts("grant all on {each("ghost, big", "big, ghost", "app.big")} to web")
    == "unchecked"
}

test "any other form is reported as it always was" {
  sql = each(
    "comment on index big is 'a'",
    "comment on constraint c on big is 'a'",
    "comment on table big",
    "comment on table big is",
    "comment on table big is 1",
    "comment on table big is 'a' || f()",
    "comment on table big is 'a; drop table big",
    "comment on table big is 'a' /* ; drop table big",
    "comment on table big, small is 'a'",
    "comment on column id is 'a'",
    "comment on column db.public.big.id is 'a'",
    "grant admin to web",
    "grant on big to web",
    "grant usage on big to web",
    "grant all, select on big to web",
    "grant select, on big to web",
    "grant select (id) on big to web",
    "grant all on schema big to web",
    "grant all on sequence big to web",
    "grant select on all tables in schema public to web",
    "grant select on big",
    "grant select on big to web,",
    "grant select on big to app.web",
    "grant select on big to web with grant option",
    "revoke select on big from web",
  )
  expect review_of(sql).release.map(judged => judged.verdict)
    == [:unchecked("the checker can't parse this kind of statement")]
}

// Each fits any table that has an `id`.
const routines: [Str] = [
  "comment on table @ is 'a'",
  "comment on column @.id is null",
  "grant all on @ to web",
]

fn each_routine(table: Str = "big") -> Text { each(routines).replace("@", table) }

test "one on a table that the schema lacks is unchecked, and shows that the table may exist" {
  sql = each_routine("ghost")
  expect review_of(sql).release[0].verdict
    == :unchecked("the earlier statements leave no table ghost")
  expect verdicts("drop table if exists ghost", sql) == "unchecked"
}

test "so is one on a column that it lacks" {
  sql = "comment on column big.ghost is 'a'"
  expect review_of(sql).release[0].verdict
    == :unchecked("the earlier statements leave no column ghost")
  expect verdicts("alter table big drop if exists ghost", sql) == "unchecked"
}

test "each meets the schema that the earlier statements left" {
  sql = each_routine("t")
  expect verdicts("create table t (id int); {sql}; drop table t; {sql}")
    == "safe; safe; safe; unchecked"
  expect verdicts("alter table big rename to t; {sql}") == "breaks; safe"
}

test "no doubt about a table makes one less safe" {
  hidden = each("alter table big alter id type text", "alter table small rename to big")
  expect verdicts("do $$ begin {hidden}; end $$; {each_routine()}") == "unchecked; safe"
}

test "none takes a lock or ends one" {
  sql = each_routine()
  add = "alter table big add constraint c check (id > 0) not valid"
  validate = "alter table big validate constraint c"
  expect verdicts("{sql}; {validate}", add) == "safe; safe"
  expect verdicts("{add}; {sql}; {validate}") == "safe; safe; blocks"
  expect verdicts("begin; {sql}; create index concurrently on big (id)") == "safe; safe; unchecked"
}
