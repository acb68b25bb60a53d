import ./fixtures { verdicts }

fn hide(sql: Str) -> Text { "do $$ begin {sql}; end $$;" }

const relax = "alter table big alter name type varchar(30)"

test "a doubt stops what rests on it, and nothing else" {
  hidden = hide("alter table big alter name type text")
  expect verdicts(relax, hidden) == "unchecked"
  expect verdicts("{hidden}{relax}") == "unchecked; unchecked"
  expect verdicts("alter table big add if not exists name text", hidden) == "unchecked"
  expect verdicts("alter table small alter name type text", hidden) == "safe"
  expect verdicts("alter table big alter id set not null, add a int", hidden) == "safe"
  expect verdicts("create index concurrently on big (name)", hidden) == "safe"
}

test "a step that's risky whatever was changed keeps its finding" {
  hidden = hide("alter table big alter name type text")
  expect verdicts("alter table big drop name", hidden) == "loses breaks"
  expect verdicts("alter table big alter name type varchar(5)", hidden) == "loses blocks breaks"
  expect verdicts("alter table big alter name set not null", hidden) == "blocks breaks"
}

test "a statement that changes no definition leaves no doubt" {
  deployed = each(
    "update big set name = 'alter table big drop name'",
    "comment on table big is 'drop name'",
    "create view v as select name from big",
    "drop trigger name on big",
    "alter table big owner to app",
    "alter table big alter id drop not null, alter id set storage plain",
  )
  expect verdicts(relax, deployed) == "safe"
}

test "a table that may have been replaced is doubted whole" {
  replaced =
    each("drop /* it */ table big", "alter table big rename to t", "alter table big set schema s")
  expect verdicts(relax, hide("{replaced}; alter table other add a int")) == "unchecked"
}

test "a doubt follows renames, and ends with its column" {
  hidden = hide("alter table big alter name type text")
  moved = "alter table big rename name to title; alter table big rename to large"
  expect verdicts("alter table large alter title type text", hidden + moved) == "unchecked"
  expect verdicts(relax, "{hidden} alter table big drop name, add name varchar(9)") == "safe"
}

test "a check that may be gone isn't trusted to keep nulls out, but a later one is" {
  check = "alter table big add constraint c check (name is not null);"
  set = "alter table big alter name set not null"
  expect verdicts(set, check + hide("alter table big drop constraint c")) == "unchecked"
  expect verdicts(set, hide("alter table big alter name type text") + check) == "safe"
}

test "a name is doubted however it's spelled" {
  name = each(`"Full Name"`, "naïve", "n".repeat(70))
  deployed =
    "alter table big add {name} varchar(5);" + hide("ALTER TABLE public.BIG ALTER {name} TYPE text")
  expect verdicts("alter table big alter {name} type varchar(9)", deployed) == "unchecked"
}

test "a rollback's stray quote may hide a change, whatever its statement begins with" {
  hidden = "\n-- migrate:down\ndelete from t where a = 'b;\n-- migrate:up\nalter table big alter name type text;"
  expect verdicts(relax, hidden) == "unchecked"
}
