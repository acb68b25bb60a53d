// An index or a constraint with no name gets one from PostgreSQL, and a later statement finds it by
// that. These tests expect the checker to know it by the same name, and by no other.
import server/scenarios { CommandResult, run_command, write_file }
import ./fixtures { verdicts }
import ./machine { with_empty_disk }

test "an index is named after all of its keys" {
  (keys, name) = each(
    ("(id, name)", "big_id_name_idx"),
    ("((id)) include (name) where plan > ''", "big_id_name_idx"),
    ("(id, lower(name))", "big_id_lower_idx"),
    ("(lower(name), pg_catalog.lower(plan), lower(''))", "big_lower_lower1_lower2_idx"),
    ("((id + 1), (-id), (name is null))", "big_expr_expr1_expr2_idx"),
    ("((id::text), (abs(id)::text))", "big_id_abs_idx"),
    ("(((name || plan)::integer), ((id + 1)::text::varchar))", "big_int4_varchar_idx"),
    ("(((id > 0)::boolean), ((id + 1)::decimal(9, 2)))", "big_bool_numeric_idx"),
    ("((array[id]), (name at time zone 'UTC'))", "big_array_timezone_idx"),
    ("(trim(name), coalesce(plan, ''))", "big_btrim_coalesce_idx"),
  )
  deployed = "create unique index on big {keys}"
  expect verdicts("drop index if exists {name}", deployed) == "breaks"
  expect verdicts(
    "create index if not exists {each("big_idx", "big_id_idx")} on big (id)",
    deployed,
  ) == "blocks"
}

table Addition | sql: Str                            | usual: Str                     | verdict: Str {
  primary_key  | "alter table t add primary key (a)" | "t_pkey"                       | "breaks"
  unique       | "alter table t add unique (a)"      | "t_a_key"                      | "breaks"
  check        | "alter table t add check (a > 0)"   | "t_a_check"                    | "safe"
  foreign_key  | "alter table t add foreign key (a) references big (id)" | "t_a_fkey" | "safe"
  index        | "create unique index on t (a)"      | "t_a_idx"                      | "breaks"
}

// A table that's moved aside keeps its names, and one in another schema doesn't get in the way.
type Move = add(Addition) | move_aside | drop | add_elsewhere

test "a made-up name is the first that's free in its schema" (moves: List<Move>) {
  create = "create table t (a int);"
  var deployed: Text = create, taken = Set<Text>(), own = Map<Text, Addition>()
  for at, move in moves {
    match move {
      :add(addition) => {
        if addition is :primary_key and own.values().has(addition) { continue }
        var name: Text = addition.usual, number = 0
        while taken.has(name) {
          number += 1
          name = "{addition.usual}{number}"
        }

        taken.add(name)
        own[name] = addition
        deployed += "{addition.sql};"
      }
      :move_aside => {
        own.clear()
        deployed += "alter table t rename to old{at}; {create}"
      }
      :drop => {
        taken.retain(name => not own.has(name))
        own.clear()
        deployed += "drop table t; {create}"
      }
      :add_elsewhere => deployed += "create table s{at}.t (a int primary key check (a > 0));"
    }
  }

  drops = own.map((name, addition) => {
    if addition is :index { "drop index {name}" } else { "alter table t drop constraint {name}" }
  })

  expect verdicts(drops.join(";"), deployed) == own.map((_, each) => each.verdict).join("; ")
}

test "a release finds the checks, keys and indexes that were deployed with no name" with scenarios {
  with_empty_disk(() => {
    write_file(
      "m/1.sql",
      """
        CREATE TABLE users (id bigint PRIMARY KEY, email varchar(255), nick text);
        ALTER TABLE users ADD CHECK (email IS NOT NULL), ADD UNIQUE (email);
        CREATE INDEX ON users (lower(nick));

        """,
    )
    write_file(
      "m/2.sql",
      """
        ALTER TABLE users ALTER email SET NOT NULL;
        ALTER TABLE users ALTER nick SET NOT NULL;
        DROP INDEX users_lower_idx;
        ALTER TABLE users DROP CONSTRAINT users_email_key;

        """,
    )
    write_file("rows.csv", "table,rows\nusers,2000000\n")
    stdout = """
      m/2.sql:2: ALTER TABLE users ALTER nick SET NOT NULL
        BLOCKS WRITES, BREAKS RUNNING CODE: It makes nick required, so a null there is refused. The
        operation set_not_null blocks writes, and users has a row count of 2,000,000.
        Safer:
          1. Deploy code that always writes a value to nick.
          2. Fill in nick where it's null, in small batches.
          3. Enforce the rule for new writes only.
               ALTER TABLE users ADD CONSTRAINT nick_required CHECK (nick IS NOT NULL) NOT VALID;
          4. Check the old rows in a separate migration, which lets writes go on.
               ALTER TABLE users VALIDATE CONSTRAINT nick_required;
          5. Set NOT NULL, which the valid check makes quick.
               ALTER TABLE users ALTER COLUMN nick SET NOT NULL;

      m/2.sql:4: ALTER TABLE users DROP CONSTRAINT users_email_key
        BREAKS RUNNING CODE: It drops the constraint users_email_key.
        Safer:
          1. Deploy code that doesn't rely on users_email_key, as an ON CONFLICT clause may.
          2. Drop it in a later release, once the old code has stopped.
               ALTER TABLE users DROP CONSTRAINT users_email_key;

      4 statements in this release: 2 risky, 0 unchecked, 2 safe.

      """
    expect run_command("m --from 2.sql --rows rows.csv") == CommandResult { exit_code: 1, stdout }
  })
}
