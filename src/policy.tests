import server/scenarios { CommandResult, run_command, write_file }
import ./csv_rows { BadRow }
import ./machine { with_empty_disk }

const users = Name { local: "users" }

test "row counts name their tables as SQL does" {
  counts = parse_row_counts("table, rows\r\nPublic.Users, 12\r\n\r\n" + `"app.""Order""",0`)
  expect counts.size == 2 and counts[users] == 12
  expect counts[Name { space: "app", local: "Order" }] == 0
}

test "a bad row count is refused, with its line" {
  row = each("a,-1", "a,many", "a,", "a,99999999999999999999", "a b,1", "USERS,2")
  expect parse_row_counts("table,rows\nusers,1\n{row}\n") fails BadRow { line: 3, .. }
  expect parse_row_counts(each("users,1\n", "", "\"table,rows\"\na")) fails BadRow { line: 1, .. }
}

test "a table is large from the threshold up, or if it wasn't counted" {
  expect Policy { rows: parse_row_counts("table,rows\nusers,100000") }.is_large(users)
  expect not Policy { rows: parse_row_counts("table,rows\nusers,99999") }.is_large(users)
  expect Policy {}.is_large(users)
}

test "the blocking table overrides only what it lists" {
  supplied = Policy {
    blocking: parse_blocking("operation,blocks_writes\nadd_column,yes\nset_not_null,no"),
  }

  expect supplied.blocks(:add_column) and not supplied.blocks(:set_not_null)
  expect supplied.blocks(:rewrite_type) and not supplied.blocks(:drop_column)
}

test "a bad blocking table is refused, with its line" {
  row = each("ad_column,yes", "truncate,maybe", "add_column,no")
  expect parse_blocking("operation,blocks_writes\nadd_column,yes\n{row}") fails BadRow {
    line: 3,
    ..,
  }
}

test "the supplied limit and blocking table decide the findings and the advice" with scenarios {
  with_empty_disk(() => {
    write_file(
      "m/1.sql",
      """
        CREATE TABLE users (id bigint PRIMARY KEY, email varchar(255), nick text);
        CREATE TABLE plans (id int);

        """,
    )
    write_file(
      "m/2.sql",
      """
        ALTER TABLE users ADD token uuid DEFAULT gen_random_uuid();
        ALTER TABLE plans ADD token uuid DEFAULT gen_random_uuid();
        CREATE INDEX ON users (nick);

        """,
    )
    write_file("rows.csv", "table,rows\nusers,500\nplans,499\n")
    write_file("blocking.csv", "operation,blocks_writes\nadd_column,yes\ncreate_index,no\n")
    stdout = """
      m/2.sql:1: ALTER TABLE users ADD token uuid DEFAULT gen_random_uuid()
        BLOCKS WRITES: It adds token, and gives every row a value. The operation add_computed_column
        blocks writes, and users has a row count of 500.
        Safer:
          1. Add token as a plain column that allows nulls. By your table this blocks too, so use a
             maintenance window.
               ALTER TABLE users ADD COLUMN token uuid;
          2. Set the default, which only new rows get.
               ALTER TABLE users ALTER COLUMN token SET DEFAULT gen_random_uuid();
          3. Fill in token where it's null, in small batches.

      3 statements in this release: 1 risky, 0 unchecked, 2 safe.

      """
    expect run_command("m --from 2.sql --rows rows.csv --blocking blocking.csv --large 500")
      == CommandResult { exit_code: 1, stdout }
  })
}

test "a row count follows its table through a rename, and leaves its old name" with scenarios {
  with_empty_disk(() => {
    write_file(
      "m/1.sql",
      "CREATE TABLE users (id bigint PRIMARY KEY, email varchar(255), nick text);\n",
    )
    write_file(
      "m/2.sql",
      """
        ALTER TABLE users RENAME TO people;
        CREATE TABLE users (id bigint);
        CREATE INDEX ON users (id);
        CREATE INDEX ON people (email);
        ALTER TABLE people RENAME nick TO alias;

        """,
    )
    write_file("rows.csv", "table,rows\nusers,2000000\n")
    stdout = """
      m/2.sql:1: ALTER TABLE users RENAME TO people
        BREAKS RUNNING CODE: It renames users to people, and running code knows only the old name.
        Safer:
          1. In one transaction, rename users and create a view of people under the old name.
          2. Deploy code that uses people.
          3. Drop the view in a later release, once the old code has stopped.

      m/2.sql:4: CREATE INDEX ON people (email)
        BLOCKS WRITES: It builds the index people_email_idx from every row. The operation create_index
        blocks writes, and people has a row count of 2,000,000.
        Safer:
          1. Build the index concurrently, outside any transaction.
               CREATE INDEX CONCURRENTLY people_email_idx ON people (email);
          2. If that fails, drop the invalid index that it leaves, and try again.

      m/2.sql:5: ALTER TABLE people RENAME nick TO alias
        BREAKS RUNNING CODE: It renames nick to alias.
        Safer:
          1. Add alias as a plain column that allows nulls.
               ALTER TABLE people ADD COLUMN alias text;
          2. Deploy code that writes to both columns.
          3. Copy nick to alias in small batches, and check that every value arrives intact.
          4. Give alias the old column's default, constraints and indexes.
          5. Deploy code that no longer uses nick.
          6. Back up any data in nick that you may need.
          7. Drop it in a later release, once the old code has stopped.
               ALTER TABLE people DROP COLUMN nick;

      5 statements in this release: 3 risky, 0 unchecked, 2 safe.

      """
    expect run_command("m --from 2.sql --rows rows.csv") == CommandResult { exit_code: 1, stdout }
  })
}
