import server/scenarios { CommandResult, run_command, write_file }
import ./disguises { hide }
import ./fixtures { verdicts }
import ./machine { with_empty_disk }

const relax = "alter table big alter name type varchar(30)"

test "a doubt stops what rests on it, and nothing else" {
  hidden = hide("alter table big alter name type text")
  expect verdicts(relax, hidden) == "unchecked"
  expect verdicts("{hidden}; {relax}") == "unchecked; unchecked"
  expect verdicts("alter table big add if not exists name text", hidden) == "unchecked"
  expect verdicts("alter table small alter name type text", hidden) == "safe"
  expect verdicts("alter table big alter id set not null, add a int", hidden) == "safe"
  expect verdicts("create index concurrently on big (name)", hidden) == "safe"
}

test "a step that's risky whatever was changed keeps its finding" {
  hidden = hide("alter table big alter name type text")
  expect verdicts("alter table big drop name", hidden) == "loses breaks"
  expect verdicts("alter table big alter name type varchar(5)", hidden) == "loses blocks breaks"
  expect verdicts("alter table big alter name set not null", hidden) == "blocks breaks"
}

test "a statement that changes no definition leaves no doubt" {
  deployed = each(
    "update big set name = 'alter table big drop name'",
    "comment on table big is 'drop name'",
    "create view v as select name from big",
    "drop trigger name on big",
    "alter table big owner to app",
    "alter table big alter id drop not null, alter id set storage plain",
  )
  expect verdicts(relax, deployed) == "safe"
}

test "a table that may have been replaced is doubted whole" {
  replaced =
    each("drop /* it */ table big", "alter table big rename to t", "alter table big set schema s")
  expect verdicts(relax, hide("{replaced}; alter table other add a int")) == "unchecked"
}

test "a doubt follows renames, and ends with its column" {
  hidden = hide("alter table big alter name type text")
  moved = "alter table big rename name to title; alter table big rename to large"
  expect verdicts("alter table large alter title type text", "{hidden}; {moved}") == "unchecked"
  expect verdicts(relax, "{hidden}; alter table big drop name, add name varchar(9)") == "safe"
}

test "a check that may be gone isn't trusted to keep nulls out, but a later one is" {
  check = "alter table big add constraint c check (name is not null);"
  set = "alter table big alter name set not null"
  expect verdicts(set, check + hide("alter table big drop constraint c")) == "unchecked"
  expect verdicts(set, hide("alter table big alter name type text") + "; {check}") == "safe"
}

test "a name is doubted however it's spelled" {
  name = each(`"Full Name"`, "naïve", "n".repeat(70))
  deployed =
    "alter table big add {name} varchar(5);" + hide("ALTER TABLE public.BIG ALTER {name} TYPE text")
  expect verdicts("alter table big alter {name} type varchar(9)", deployed) == "unchecked"
}

test "a rollback's stray quote may hide a change, whatever its statement begins with" {
  hidden = "\n-- migrate:down\ndelete from t where a = 'b;\n-- migrate:up\nalter table big alter name type text;"
  expect verdicts(relax, hidden) == "unchecked"
}

test "IF EXISTS isn't trusted about a name that PostgreSQL may have made up" {
  hidden = hide("alter table big add unique (id); create unique index on big (name)")
  expect verdicts("alter table big drop constraint if exists big_id_key", hidden) == "unchecked"
  expect verdicts("drop index if exists big_name_idx1", hidden) == "unchecked"
  expect verdicts("drop index if exists small_name_idx, big_by_name", hidden) == "safe"
}

test "a key with no name may not get the one that the model gives it" {
  add = "alter table big add unique (id)"
  expect verdicts("{add}; alter table big drop constraint big_id_key", hide(add))
    == "blocks; unchecked"
}

test "an unnamed index on any column's expression may not get the name that the model gives it" {
  deployed =
    hide("create unique index on big (lower(name))") + "; create index on big (lower(plan))"
  expect verdicts("drop index big_lower_idx", deployed) == "unchecked"
}

test "IF EXISTS isn't trusted about a table that may have been replaced" {
  hidden = hide("drop table uncounted; alter table big rename to uncounted")
  expect verdicts("alter table uncounted drop if exists plan", hidden) == "unchecked"
}

test "what IF NOT EXISTS may have found already there is in doubt" {
  hidden = hide(
    "alter table big add note text; create table t (a text); create unique index i on big (id)"
  )
  expect verdicts("alter table big add if not exists note text; alter table big drop note", hidden)
    == "safe; unchecked"
  expect verdicts("create index concurrently if not exists i on big (id); drop index i", hidden)
    == "safe; unchecked"
  expect verdicts(
    "alter table t alter a type varchar(9)",
    "{hidden}; create table if not exists t (a varchar(5))",
  ) == "unchecked"
  expect verdicts(
    "alter table big add if not exists a text; alter table big drop a",
    "update t set a = 1",
  ) == "safe; safe"
}

test "an unchecked statement may hold a lock through a validation" {
  added = "alter table big add constraint c check (id > 0) not valid"
  expect verdicts("lock table big; alter table big validate constraint c", added)
    == "unchecked; blocks"
}

test "a table that the release may have swapped isn't taken to be small or new" {
  swap = hide("drop table small; alter table big rename to small")
  expect verdicts("{swap}; create index on small (id)") == "unchecked; unchecked"
  expect verdicts("create index on small (id)", swap) == "safe"
  created = "create table t (id int);"
  expect verdicts(created + hide("drop table t; alter table big rename to t") + "; drop table t")
    == "safe; unchecked; unchecked"
  expect verdicts("{created} alter table t rename constraint c to d; create index on t (id)")
    == "safe; unchecked; safe"
}

test "a statement that can change tables without naming them puts them all in doubt" {
  deployed = each(
    hide("execute format('alter table %I alter %I type text', t, c)"),
    "drop extension pg_trgm cascade",
    "alter schema public rename to old",
  )
  expect verdicts(relax, deployed) == "unchecked"
  expect verdicts(
    "create index if not exists i on big (id)",
    "create index i on big (id); {deployed}",
  ) == "unchecked"
  expect verdicts("alter table big add a int; create index on small (id)", deployed) == "safe; safe"
}

test "a statement that only seems to change tables without naming them leaves no doubt" {
  deployed = each(
    hide("execute format('create table %I partition of t default', p)"),
    hide(
      "alter table small add a int; create trigger g after insert on small execute function f()"
    ),
    "drop function f",
    "drop view v cascade",
    "insert into notes values ('drop schema app cascade')",
  )
  expect verdicts(relax, deployed) == "safe"
}

test "IF EXISTS isn't trusted about a table that's known by another name than its SQL gave it" {
  (deployed, table) = each(
    (hide("execute format('create table events_%s (a int)', 2026)"), "events_2026"),
    ("set search_path = app; create table events (a int)", "app.events"),
  )
  expect verdicts("drop table if exists {table}", deployed) == "unchecked"
}

test "what a deployed transaction rolled back isn't taken to have happened" {
  (undone, release) = each(
    ("drop table uncounted", "drop table if exists uncounted"),
    ("alter table big alter name type varchar(5)", "alter table big alter name type varchar(9)"),
  )
  expect verdicts(release, "commit; begin; {undone}; rollback") == "unchecked"
}

test "a ROLLBACK leaves doubts however it's written, but not about what comes after it" {
  undo = each("ROLLBACK", "abort", "rollback/* all */work", "rollback to savepoint s")
  expect verdicts(relax, "alter table big alter name type varchar(5); {undo}") == "unchecked"
  expect verdicts(relax, "{undo}; alter table big drop name, add name varchar(5)") == "safe"
}

test "a column of a domain isn't passed as a plain one" {
  domain = "create domain email as text not null check (value like '%@%')"
  expect verdicts("alter table big add contact email", domain) == "unchecked"
}

test "no step on a deployed table passes by what a domain is taken to allow" {
  (defined, name) = each(
    ("create domain code as text check (value > '')", "code"),
    ("CREATE DOMAIN app.Code varchar(5) NOT NULL", "app.code"),
    ("set search_path = app; create domain code as uuid default gen_random_uuid()", "app.code"),
    (`create domain public."Post Code Part" as text not null`, `"Post Code Part"`),
    ("create domain d as text not null; alter domain d rename to code", "code"),
    (hide("create domain d as int; create domain code as text not null"), "code"),
  )
  deployed = "{defined}; alter table big add a {name} default 'x'"
  action = each(
    "add b {name}",
    "add if not exists b {name}",
    "alter a type {name}",
    "alter a drop default",
  )
  expect verdicts("alter table big {action}", deployed) == "unchecked"
  expect verdicts("alter table big drop a; create table t (a {name})", deployed)
    == "loses breaks; safe"
}

test "a domain leaves other types alone" {
  deployed =
    "create domain d as uuid check (value::citext > ''); create type mood as enum ('domain')"
  expect verdicts("alter table big add a {each("uuid", "citext", "mood", "дух")}", deployed)
    == "safe"
}

test "a deployed, unchecked change doesn't let a later step pass" with scenarios {
  (created, hidden, release, doubted) = each(
    (
      "CREATE TABLE users (email varchar(255));",
      "DO $$ BEGIN ALTER TABLE users ALTER email TYPE text; END $$",
      "ALTER TABLE users ALTER email TYPE varchar(300)",
      "column email",
    ),
    (
      "CREATE TABLE orders (total int NOT NULL, note text);",
      "ALTER TABLE orders ALTER total DROP NOT NULL, ALTER note SET STORAGE EXTERNAL",
      "ALTER TABLE orders ALTER total SET NOT NULL",
      "column total",
    ),
    (
      "CREATE TABLE orders (user_id int, status text); CREATE INDEX orders_user ON orders (user_id);",
      "ALTER INDEX orders_user RENAME TO old_one",
      "CREATE INDEX IF NOT EXISTS orders_user ON orders (user_id, status)",
      "index orders_user",
    ),
  )
  with_empty_disk(() => {
    write_file("m/1.sql", "{created}\n{hidden}")
    write_file("m/2.sql", release)
    stdout = """
      Already deployed but unchecked, so the schema may be incomplete:
        m/1.sql:2: {hidden}

      m/2.sql:1: {release}
        UNCHECKED: an unchecked statement may have changed the {doubted}. Review it by hand.

      1 statement in this release: 0 risky, 1 unchecked, 0 safe.

      """
    expect run_command("m --from 2.sql") == CommandResult { exit_code: 1, stdout }
  })
}
