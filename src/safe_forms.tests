// The three safe forms: comments, grants and seed rows.
import server/scenarios { CommandResult, run_command, write_file }
import ./disguises { hide }
import ./fixtures { review_of, verdicts }
import ./machine { refusal, with_files }
import ./review { Verdict }

test "a comment is safe, whatever the table's size" {
  table = each("big", "small", "uncounted", `PUBLIC . "big"`)
  target = each("table {table}", "column {table}.id", "COLUMN {table}.\"id\"")
  text = each("'it''s; drop table big'", `E'a\'b'`, "$$a$$", "''", "NULL")
  expect verdicts("comment on {target} is {text}") == "safe"
}

test "a column's comment finds its table in any schema" {
  deployed = "create table app.t (a int); create table app (t int)"
  expect verdicts("comment on column {each("app.t.a", "app.t")} is ''", deployed) == "safe"
  expect verdicts("comment on column {each("t.a", "app.t.t", "app.a")} is ''", deployed)
    == "unchecked"
}

test "a grant is safe, whatever the tables' sizes" {
  privileges = each(
    "ALL",
    "all privileges",
    "select",
    "insert, update, delete, truncate, references, trigger, maintain",
  )
  tables = each("big", `small, public."big", uncounted`)
  roles = each("public", `reports, "Web App"`)
  expect verdicts("grant {privileges} on {each("", "TABLE")} {tables} to {roles}") == "safe"
}

test "each table of a grant has to be in the schema" {
  expect verdicts("grant all on {each("ghost, big", "big, ghost", "app.big")} to web")
    == "unchecked"
}

test "seed rows are safe, whatever the table's size" {
  table = each("big", "small", `public."big"`)
  columns = each("", `(name, "id")`)
  rows = each("(1, 'a')", "(1, 'a'), (2, NULL), (3, DEFAULT)")
  ending = each("", "ON CONFLICT DO NOTHING", "on conflict (id, name) do nothing")
  expect verdicts("insert into {table} {columns} values {rows} {ending}") == "safe"
}

test "a seed row's value may be a literal, with or without a cast" {
  numbers: [Str] = ["0", "-9.50", "+ 1", "5.", ".5", "-.5e3", "1E5", "1.5e-3", "1.e+400"]
  literal = each(numbers + ["'a''); delete from big'", `e'\''`, "$t$a$t$", "TRUE", "false", "null"])
  cast = each("", "::int", " :: numeric(8, 2)", "::app.mood[]", "::timestamp with time zone")
  expect verdicts("insert into big values ({literal}{cast}, {literal}{cast})") == "safe"
}

test "a seed row's value may be the default or the time" {
  value = each("DEFAULT", "now()", "NOW ( )", "current_timestamp")
  expect verdicts("insert into big values ({value})") == "safe"
}

const other_values: [Str] = [
  "",
  "id",
  "f()",
  "now",
  "now(1)",
  "app.now()",
  `"now"()`,
  "current_date",
  "current_timestamp(3)",
  "now()::date",
  "default::int",
  "'1'::text::int",
  "1::",
  "cast(1 as int)",
  "date '2027'",
  "1 + 1",
  "1e5-3",
  "-'1'",
  "-null",
  "-",
  ".",
  ". 5",
  ".5.5",
  "1 e5",
  "1e",
  "1e-",
  "1e- 3",
  "1f",
  "(1)",
  "array[1]",
  "(select 1)",
]

test "an insert with a value other than a literal, the default or the time is unchecked" {
  expect verdicts("insert into big values (1), ({each(other_values)})") == "unchecked"
}

test "a seed row may leave out the last columns, but can't have more values than there are" {
  expect verdicts("insert into big values {each("(1)", "(1, 2, 3)")}") == "safe"
  expect review_of("insert into big values (1, 2, 3, 4)").release[0].verdict
    == :unchecked("a row has more values than big has columns")
}

test "SQL that's nearly a comment, a grant or a seed row is unchecked" {
  sql = each(
    "comment on index big is 'a'",
    "comment on constraint c on big is 'a'",
    "comment on table big",
    "comment on table big is",
    "comment on table big is 1",
    "comment on table big is 'a' || f()",
    "comment on table big is 'a; drop table big",
    "comment on table big is 'a' /* ; drop table big",
    "comment on table big, small is 'a'",
    "comment on column id is 'a'",
    "comment on column db.public.big.id is 'a'",
    "grant admin to web",
    "grant on big to web",
    "grant usage on big to web",
    "grant all, select on big to web",
    "grant select, on big to web",
    "grant select (id) on big to web",
    "grant all on schema big to web",
    "grant all on sequence big to web",
    "grant select on all tables in schema public to web",
    "grant select on big",
    "grant select on big to web,",
    "grant select on big to app.web",
    "grant select on big to web with grant option",
    "revoke select on big from web",
    "insert into big select 1",
    "insert into big (id) (select 1)",
    "insert into big default values",
    "insert into big values (1),",
    "insert into big values (1), (1, 2)",
    "insert into big (id, name) values (1)",
    "insert into big (id) values (1, 2)",
    "insert into big values (1) returning f()",
    "insert into big values (1) on conflict",
    "insert into big values (1) on conflict (id) do update set name = null",
    "insert into big values (1) on conflict on constraint c do nothing",
    "insert into big values (1) on conflict (id) where f() do nothing",
    "insert into big values (1) /* ; delete from big",
    "with gone as (delete from big) insert into big values (1)",
    "update big set id = 1",
    "delete from big",
  )
  expect review_of(sql).release.map(judged => judged.verdict)
    == [:unchecked("the checker can't parse this kind of statement")]
}

// Each fits any table that has an `id`.
const forms: [Str] = [
  "comment on table @ is 'a'",
  "comment on column @.id is null",
  "grant all on @ to web",
  "insert into @ values (1)",
]

fn each_form(table: Str = "big") -> Text { each(forms).replace("@", table) }

test "a safe form is unchecked on a table that the schema lacks, and shows that it may exist" {
  sql = each_form("ghost")
  expect review_of(sql).release[0].verdict
    == :unchecked("the earlier statements leave no table ghost")
  expect verdicts("drop table if exists ghost", sql) == "unchecked"
}

test "a safe form is unchecked on a column that the schema lacks, and shows that it may exist" {
  sql = each(
    "comment on column big.ghost is 'a'",
    "insert into big (id, ghost) values (1, 2)",
    "insert into big values (1) on conflict (ghost) do nothing",
  )
  expect review_of(sql).release[0].verdict
    == :unchecked("the earlier statements leave no column ghost")
  expect verdicts("alter table big drop if exists ghost", sql) == "unchecked"
}

test "a safe form meets the schema that the earlier statements left" {
  sql = each_form("t")
  expect verdicts("create table t (id int); {sql}; drop table t; {sql}")
    == "safe; safe; safe; unchecked"
  expect verdicts("alter table big rename to t; {sql}") == "breaks; safe"
}

test "a safe form passes on a table that's in doubt" {
  hidden = hide(each("alter table big alter id type text", "alter table small rename to big"))
  expect verdicts("{hidden}; {each_form()}") == "unchecked; safe"
}

test "a safe form neither takes a lock nor ends one" {
  sql = each_form()
  add = "alter table big add constraint c check (id > 0) not valid"
  validate = "alter table big validate constraint c"
  expect verdicts("{sql}; {validate}", add) == "safe; safe"
  expect verdicts("{add}; {sql}; {validate}") == "safe; safe; blocks"
  expect verdicts("begin; {sql}; create index concurrently on big (id)") == "safe; safe; unchecked"
}

// These have a space between each two tokens.
const longest_forms: [Str] = [
  "comment on table public . big is 'a'",
  "comment on column public . big . id is null",
  "grant update , delete on table big , small to web , reports",
  "insert into big ( id , name ) values ( - 1 :: int , now ( ) ) , ( default , 'a' ) on conflict ( id ) do nothing",
]

const harms: [Str] = [
  "update big set id = 1",
  "delete from big",
  "revoke all on big from web",
  "do update set id = 1",
  "on conflict (id) do update set id = 1",
  "with gone as (delete from big returning id)",
  "purge()",
  "(select purge())",
]

test "a change to rows or rights never passes, wherever it's put in a safe form" {
  form = each(longest_forms)
  expect review_of(form).passes()
  words = form.words().list()
  glue = each(" ", " , ", " ; ")
  harm = glue + each(harms) + glue
  for start in 0..=words.size {
    for end in start..=words.size {
      sql = words[..start].join(" ") + harm + words[end..].join(" ")
      expect review_of(sql).release.any(judged => judged.verdict is :unchecked(_))
    }
  }
}

table Step | sql: Str {
  add      | "alter table big add constraint c check (id > 0) not valid"
  validate | "alter table big validate constraint c"
  drop     | "alter table big drop constraint if exists c"
  index    | "create index concurrently on big (name)"
  relax    | "alter table big alter name type text"
  hidden   | hide("alter table big alter name type text")
  begin    | "begin"
  commit   | "commit"
  rollback | "rollback"
}

// Each step comes after the safe forms that these numbers pick.
type Steps = List<(List<u8>, Step)> where it.size <= 8

fn script(steps: Steps, has_forms: Bool) -> Text {
  var sql = ""
  for (picks, step) in steps {
    if has_forms {
      for pick in picks { sql += "{forms[pick % forms.size].replace("@", "big")};" }
    }

    sql += "{step.sql};"
  }

  sql
}

test "safe forms pass among any other steps, and change no other verdict" (
  deployed: Steps,
  release: Steps,
) {
  plain = review_of(script(release, false), script(deployed, false)).release
  var expected = List<Verdict>()
  for at, (picks, _) in release {
    expected.grow_by(picks.size, :safe)
    expected.push(plain[at].verdict)
  }

  mixed = review_of(script(release, true), script(deployed, true)).release
  expect mixed.map(judged => judged.verdict) == expected
}

// The first migration makes a large table, users, and a small one with many types, plans.
fn with_priced_plans(scene: fn()) {
  schema = """
    CREATE TABLE users (id bigint PRIMARY KEY, email varchar(255), nick text);
    CREATE TABLE plans (id int PRIMARY KEY, name varchar(20), price numeric(8,2), open boolean, extras jsonb, since timestamptz);

    """
  with_files(
    [("m/1_init.sql", schema), ("rows.csv", "table,rows\nusers,2000000\nplans,12\n")],
    scene,
  )
}

test "comments pass without a sign-off" with scenarios {
  with_priced_plans(() => {
    write_file(
      "m/2_notes.sql",
      """
        ALTER TABLE users ADD bio text;
        COMMENT ON TABLE users IS 'People who''ve signed up; one row each';
        comment on column public."users".bio is 'Shown on the profile';
        COMMENT ON COLUMN users.nick IS NULL;

        """,
    )
    stdout = "4 statements in this release: 0 risky, 0 unchecked, 4 safe.\n"
    expect run_command("m --from 2_notes.sql --rows rows.csv")
      == CommandResult { exit_code: 0, stdout }
  })
}

test "grants pass, and aren't listed even if they're signed off" with scenarios {
  with_priced_plans(() => {
    write_file(
      "m/2_rights.sql",
      """
        GRANT SELECT, INSERT ON users, plans TO reports, "Web App";
        -- migcheck:accept unchecked: the admin role
        GRANT ALL PRIVILEGES ON TABLE public.users TO admin;
        grant update, delete, truncate, references, trigger on plans to public;

        """,
    )
    stdout = "3 statements in this release: 0 risky, 0 unchecked, 3 safe.\n"
    expect run_command("m --from 2_rights.sql --rows rows.csv")
      == CommandResult { exit_code: 0, stdout }
  })
}

test "an explanation of a deployed grant is refused" with scenarios {
  with_priced_plans(() => {
    write_file("m/2_old.sql", "GRANT SELECT ON users TO reports;\n")
    write_file("m/3_new.sql", "ALTER TABLE users ADD bio text;\n")
    write_file(
      "explain.csv",
      """
        file,line,sql
        2_old.sql,1,

        """,
    )
    expect run_command("m --from 3_new.sql --rows rows.csv --explain explain.csv") == refusal(
      "explain.csv: line 2: 2_old.sql:1: no statement that's deployed but unchecked begins there"
    )
  })
}

test "seed rows pass without a sign-off" with scenarios {
  with_priced_plans(() => {
    write_file(
      "m/2_seed.sql",
      """
        INSERT INTO plans (id, name) VALUES (1, 'pro'), (2, NULL) ON CONFLICT (id) DO NOTHING;
        INSERT INTO plans VALUES
          (3, 'refund', -9.50, TRUE, '\{}'::jsonb, now()),
          (4, DEFAULT, 0, false, NULL, CURRENT_TIMESTAMP);
        insert into public.users (id, email) values (0, 'system') on conflict do nothing;

        """,
    )
    stdout = "3 statements in this release: 0 risky, 0 unchecked, 3 safe.\n"
    expect run_command("m --from 2_seed.sql --rows rows.csv")
      == CommandResult { exit_code: 0, stdout }
  })
}

test "deployed grants and inserts are listed only if they aren't safe forms" with scenarios {
  with_priced_plans(() => {
    write_file(
      "m/2_old.sql",
      """
        COMMENT ON TABLE plans IS 'What we sell';
        GRANT SELECT ON plans TO reports;
        INSERT INTO plans (id) VALUES (1);
        INSERT INTO plans (id) SELECT id FROM users;
        INSERT INTO plans (id) VALUES (1) ON CONFLICT (id) DO UPDATE SET name = NULL;
        GRANT admin TO reports;

        """,
    )
    write_file("m/3_new.sql", "ALTER TABLE plans ALTER name TYPE text;\n")
    stdout = """
      Already deployed but unchecked, so the schema may be incomplete:
        m/2_old.sql:4: INSERT INTO plans (id) SELECT id FROM users
        m/2_old.sql:5: INSERT INTO plans (id) VALUES (1) ON CONFLICT (id) DO UPDATE SET name = NULL
        m/2_old.sql:6: GRANT admin TO reports

      1 statement in this release: 0 risky, 0 unchecked, 1 safe.

      """
    expect run_command("m --from 3_new.sql --rows rows.csv")
      == CommandResult { exit_code: 0, stdout }
  })
}

test "changing rows or taking a right away is still unchecked" with scenarios {
  with_priced_plans(() => {
    write_file(
      "m/2_mix.sql",
      """
        GRANT SELECT ON plans TO web;
        REVOKE SELECT ON users FROM web;
        INSERT INTO plans (id) VALUES (1);
        UPDATE plans SET price = 0;
        DELETE FROM users;

        """,
    )
    stdout = """
      m/2_mix.sql:2: REVOKE SELECT ON users FROM web
        UNCHECKED: the checker can't parse this kind of statement. Review it by hand.

      m/2_mix.sql:4: UPDATE plans SET price = 0
        UNCHECKED: the checker can't parse this kind of statement. Review it by hand.

      m/2_mix.sql:5: DELETE FROM users
        UNCHECKED: the checker can't parse this kind of statement. Review it by hand.

      5 statements in this release: 0 risky, 3 unchecked, 2 safe.

      """
    expect run_command("m --from 2_mix.sql --rows rows.csv")
      == CommandResult { exit_code: 1, stdout }
  })
}

test "comments, grants and seed rows make no difference to a validation" with scenarios {
  with_priced_plans(() => {
    write_file(
      "m/2_checks.sql",
      """
        ALTER TABLE users ADD CONSTRAINT a CHECK (id >= 0) NOT VALID;
        ALTER TABLE users ADD CONSTRAINT b CHECK (id < 9000000) NOT VALID;

        """,
    )
    write_file(
      "m/3_a.sql",
      """
        COMMENT ON TABLE users IS 'People';
        GRANT SELECT ON users TO web;
        INSERT INTO plans (id) VALUES (1);
        ALTER TABLE users VALIDATE CONSTRAINT a;

        """,
    )
    write_file(
      "m/4_b.sql",
      """
        ALTER TABLE users ADD bio text;
        COMMENT ON COLUMN users.bio IS 'About me';
        ALTER TABLE users VALIDATE CONSTRAINT b;

        """,
    )
    stdout = """
      m/4_b.sql:3: ALTER TABLE users VALIDATE CONSTRAINT b
        BLOCKS WRITES: It checks every row against b while its transaction holds another step's lock.
        The operation validate_under_lock blocks writes, and users has a row count of 2,000,000.
        Safer:
          1. End this migration before the validation, so that its locks are released.
          2. Check the old rows in a separate migration, which lets writes go on.
               ALTER TABLE users VALIDATE CONSTRAINT b;

      7 statements in this release: 1 risky, 0 unchecked, 6 safe.

      """
    expect run_command("m --from 3_a.sql --rows rows.csv") == CommandResult { exit_code: 1, stdout }
  })
}

test "seed rows pass on a table that an explanation made" with scenarios {
  with_priced_plans(() => {
    write_file("m/2_old.sql", "DO $$ BEGIN CREATE TABLE tags (name text); END $$;\n")
    write_file("m/3_new.sql", "INSERT INTO tags VALUES ('new');\n")
    write_file(
      "explain.csv",
      """
        file,line,sql
        2_old.sql,1,CREATE TABLE tags (name text); GRANT SELECT ON tags TO web
        3_new.sql,1,
        3_new.sql,1,

        """,
    )
    stdout = "1 statement in this release: 0 risky, 0 unchecked, 1 safe.\n"
    expect run_command("m --from 3_new.sql --rows rows.csv --explain explain.csv")
      == CommandResult { exit_code: 0, stdout }
  })
}
