// Draws histories whose foreign keys name tables and columns that the migrations may never make.
// Those are in the database all the same, so no step may pass by taking them to be absent.
import server/scenarios { CommandResult, run_command, write_file }
import ./fixtures { review_of, verdicts }
import ./machine { with_empty_disk }

// `@` is what the key refers to.
table Form     | sql: Str {
  new_column   | "create table t (a int references @)"
  new_table    | "create table t (a int, foreign key (a) references @)"
  added_column | "alter table small add a int references @"
  added        | "alter table small add constraint f foreign key (id) references @ not valid"
  beside_other | "alter table small add a int references big, add b int references @"
  skipped      | "create table if not exists small (id int references @)"
}

table Target | name: Str {
  accounts   | "accounts"
  auth       | "auth.accounts"
  capital    | `"Accounts"`
  foreign    | "счета"
}

test "IF EXISTS trusts the absence of just the tables that no key named" (
  form: Form,
  named: Target,
  asked: Target,
  has_columns: Bool,
  is_deployed: Bool,
) {
  key = form.sql.replace("@", named.name + if has_columns { " (id)" } else { "" })
  expected = if named == asked { "unchecked" } else { "safe" }
  for step in ["drop table if exists @", "create table if not exists @ (id int)"] {
    sql = step.replace("@", asked.name)
    if is_deployed {
      expect verdicts(sql, key) == expected
    } else {
      expect verdicts("{key}; {sql}") == "safe; {expected}"
    }
  }
}

// What may come between a key to `p (code)` and the release's step on that column.
table Detour | before: Str         | after: Str                        | table: Str {
  direct     | "create table p ()" | ""                                | "p"
  renamed    | "create table p ()" | "alter table p rename to q"       | "q"
  made_later | ""                  | "create table if not exists p ()" | "p"
}

test "no step passes by the absence of a column that a key named" (form: Form, detour: Detour) {
  deployed = "{detour.before}; {form.sql.replace("@", "p (code)")}; {detour.after}"
  alter = "alter table {detour.table}"
  expect review_of("{alter} drop if exists code", deployed).release[0].verdict == :unchecked(
    "code may exist, going by the row counts, a foreign key or an unchecked statement"
  )
  expect verdicts("{alter} add if not exists code int; {alter} drop code", deployed)
    == "safe; unchecked"
  expect verdicts("alter table big drop if exists code", deployed) == "safe"
}

test "a key to what the checker had at that point leaves its absence certain" {
  made = each(
    "create table p (code int unique); {each(Form.all).sql.replace("@", "p (code)")}",
    "create table p (parent int references p (code), code int unique)",
    "create table p (); alter table p add parent int references p (code), add code int unique",
  )
  expect verdicts("drop table if exists p", "{made}; drop table p cascade") == "safe"
  expect verdicts("alter table p drop if exists code", "{made}; alter table p drop code cascade")
    == "safe"
}

test "a key's table may be in another schema than it seems" {
  deployed = "set search_path = app; create table t (a int references accounts)"
  expect verdicts("drop table if exists app.accounts", deployed) == "unchecked"
}

test "a table that's known only from a foreign key isn't dropped unannounced" with scenarios {
  with_empty_disk(() => {
    write_file("m/1.sql", "CREATE TABLE profiles (account_id int REFERENCES accounts (id));\n")
    write_file(
      "m/2.sql",
      """
        CREATE TABLE notes (user_id uuid REFERENCES auth.users);
        DROP TABLE IF EXISTS drafts;
        DROP TABLE IF EXISTS accounts CASCADE;

        """,
    )
    stdout = """
      m/2.sql:3: DROP TABLE IF EXISTS accounts CASCADE
        UNCHECKED: accounts may exist, going by the row counts, a foreign key or an unchecked
        statement. Review it by hand.

      3 statements in this release: 0 risky, 1 unchecked, 2 safe.

      """
    expect run_command("m --from 2.sql") == CommandResult { exit_code: 1, stdout }
  })
}

test "a table that's known only from a foreign key isn't taken to be new" with scenarios {
  with_empty_disk(() => {
    write_file("m/1.sql", "CREATE TABLE profiles (account_id int REFERENCES accounts (id));\n")
    write_file(
      "m/2.sql",
      """
        CREATE TABLE IF NOT EXISTS accounts (id int, email text);
        ALTER TABLE accounts DROP email;

        """,
    )
    stdout = """
      m/2.sql:1: CREATE TABLE IF NOT EXISTS accounts (id int, email text)
        UNCHECKED: accounts may exist, going by the row counts, a foreign key or an unchecked
        statement. Review it by hand.

      m/2.sql:2: ALTER TABLE accounts DROP email
        UNCHECKED: the earlier statements leave no table accounts. Review it by hand.

      2 statements in this release: 0 risky, 2 unchecked, 0 safe.

      """
    expect run_command("m --from 2.sql") == CommandResult { exit_code: 1, stdout }
  })
}
