// These tests run the real main on a simulated machine.
import server/scenarios { CommandResult, run_command, write_file }
import ./machine { refusal }

fn with_project(scene: fn()) {
  scenarios.run(
    main,
    autostart: false,
    files: [
      ("db/1_users.sql", "CREATE TABLE users (id int, name text);"),
      ("db/2_age.sql", "ALTER TABLE users ADD age smallint;"),
      ("db/10_widen.sql", "-- Make room.\nALTER TABLE users ALTER age TYPE int;"),
      ("docs/notes.txt", ""),
      ("rows.csv", "table,rows\nusers,500\n"),
      ("blocking.csv", "operation,blocks_writes\nrewrite_type,no\n"),
    ],
    scene,
  )
}

test "a safe release exits with 0" with scenarios {
  with_project(() => {
    safe = CommandResult { stdout: "2 statements in this release: 0 risky, 0 unchecked, 2 safe.\n" }
    expect run_command("db --from 2_age.sql --rows rows.csv") == safe
    expect run_command("db/ --from db/2_age.sql --blocking blocking.csv") == safe
    expect run_command("db/1_users.sql db/2_age.sql --from 1_users.sql") == safe
  })
}

test "a risky release exits with 1" with scenarios {
  with_project(() => {
    ran = run_command("db --from 10_widen.sql --rows rows.csv --large 500")
    expect ran.exit_code == 1
    expect ran.stdout.starts_with(
      "db/10_widen.sql:2: ALTER TABLE users ALTER age TYPE int\n  BLOCKS"
    )
  })
}

test "an unchecked statement exits with 1" with scenarios {
  with_project(() => {
    write_file("db/11_purge.sql", "DELETE FROM users")
    ran = run_command("db --from 11_purge.sql")
    expect ran.exit_code == 1 and ran.stdout.ends_with("0 risky, 1 unchecked, 0 safe.\n")
  })
}

test "a deployed, unchecked change doesn't let a later step pass" with scenarios {
  (created, hidden, release, doubted) = each(
    (
      "CREATE TABLE users (email varchar(255));",
      "DO $$ BEGIN ALTER TABLE users ALTER email TYPE text; END $$",
      "ALTER TABLE users ALTER email TYPE varchar(300)",
      "column email",
    ),
    (
      "CREATE TABLE orders (total int NOT NULL, note text);",
      "ALTER TABLE orders ALTER total DROP NOT NULL, ALTER note SET STORAGE EXTERNAL",
      "ALTER TABLE orders ALTER total SET NOT NULL",
      "column total",
    ),
    (
      "CREATE TABLE orders (user_id int, status text); CREATE INDEX orders_user ON orders (user_id);",
      "ALTER INDEX orders_user RENAME TO old_one",
      "CREATE INDEX IF NOT EXISTS orders_user ON orders (user_id, status)",
      "index orders_user",
    ),
  )
  with_project(() => {
    write_file("m/1.sql", "{created}\n{hidden}")
    write_file("m/2.sql", release)
    stdout = """
      Already deployed but unchecked, so the schema may be incomplete:
        m/1.sql:2: {hidden}

      m/2.sql:1: {release}
        UNCHECKED: an unchecked statement may have changed the {doubted}. Review it by hand.

      1 statement in this release: 0 risky, 1 unchecked, 0 safe.

      """
    expect run_command("m --from 2.sql") == CommandResult { exit_code: 1, stdout }
  })
}

test "input that can't be used exits with 2, and passes nothing" with scenarios {
  with_project(() => {
    expect run_command("db").exit_code == 2
    expect run_command("--from a.sql").exit_code == 2
    expect run_command("db --from age.sql") == refusal("none of the migrations is named age.sql")
    expect run_command("db db --from 2_age.sql")
      == refusal("more than one migration is named 2_age.sql")
    expect run_command("docs --from a.sql") == refusal("docs has no .sql files")
    expect run_command("a.sql --from a.sql") == refusal("a.sql: no such file or folder")
    expect run_command("db --from 2_age.sql --rows blocking.csv")
      == refusal("blocking.csv: line 1: expected the header `table,rows`")
    write_file("db/11_latin.sql", [0xe9])
    expect run_command("db --from 2_age.sql").exit_code == 2
  })
}

test "rewriting a new table's key blocks the large table that refers to it" with scenarios {
  with_project(() => {
    write_file("m/1.sql", "CREATE TABLE orders (id bigint);\n")
    write_file(
      "m/2.sql",
      """
        CREATE TABLE coupons (id int PRIMARY KEY);
        ALTER TABLE orders ADD coupon_id int REFERENCES coupons;
        ALTER TABLE coupons ALTER id TYPE bigint;

        """,
    )
    write_file("m/meta/journal.json", "\{}\n")
    write_file("rows.csv", "table,rows\norders,12000000\n")
    stdout = """
      m/2.sql:3: ALTER TABLE coupons ALTER id TYPE bigint
        BLOCKS WRITES: It rewrites the column that orders_coupon_id_fkey refers to, so every row of
        orders is checked again. The operation add_foreign_key blocks writes, and orders has a row
        count of 12,000,000.
        Safer:
          1. Drop the foreign key before the change.
               ALTER TABLE orders DROP CONSTRAINT orders_coupon_id_fkey;
          2. Add it again after the change, with NOT VALID.
          3. Check the old rows in a separate migration, which lets writes go on.
               ALTER TABLE orders VALIDATE CONSTRAINT orders_coupon_id_fkey;

      3 statements in this release: 1 risky, 0 unchecked, 2 safe.

      """
    expect run_command("m --from 2.sql --rows rows.csv") == CommandResult { exit_code: 1, stdout }
  })
}

test "a table that's known only from a foreign key isn't dropped unannounced" with scenarios {
  with_project(() => {
    write_file("m/1.sql", "CREATE TABLE profiles (account_id int REFERENCES accounts (id));\n")
    write_file(
      "m/2.sql",
      """
        CREATE TABLE notes (user_id uuid REFERENCES auth.users);
        DROP TABLE IF EXISTS drafts;
        DROP TABLE IF EXISTS accounts CASCADE;

        """,
    )
    stdout = """
      m/2.sql:3: DROP TABLE IF EXISTS accounts CASCADE
        UNCHECKED: accounts may exist, going by the row counts, a foreign key or an unchecked
        statement. Review it by hand.

      3 statements in this release: 0 risky, 1 unchecked, 2 safe.

      """
    expect run_command("m --from 2.sql") == CommandResult { exit_code: 1, stdout }
  })
}

test "a table that's known only from a foreign key isn't taken to be new" with scenarios {
  with_project(() => {
    write_file("m/1.sql", "CREATE TABLE profiles (account_id int REFERENCES accounts (id));\n")
    write_file(
      "m/2.sql",
      """
        CREATE TABLE IF NOT EXISTS accounts (id int, email text);
        ALTER TABLE accounts DROP email;

        """,
    )
    stdout = """
      m/2.sql:1: CREATE TABLE IF NOT EXISTS accounts (id int, email text)
        UNCHECKED: accounts may exist, going by the row counts, a foreign key or an unchecked
        statement. Review it by hand.

      m/2.sql:2: ALTER TABLE accounts DROP email
        UNCHECKED: the earlier statements leave no table accounts. Review it by hand.

      2 statements in this release: 0 risky, 2 unchecked, 0 safe.

      """
    expect run_command("m --from 2.sql") == CommandResult { exit_code: 1, stdout }
  })
}

test "a sign-off for a psql command doesn't accept the next statement" with scenarios {
  with_project(() => {
    write_file(
      "m/1.sql",
      """
          \\echo Here's the start; users
        CREATE TABLE users (id bigint PRIMARY KEY, email varchar(255), nick text);

        """,
    )
    write_file(
      "m/2.sql",
      """
        -- migcheck:accept unchecked: stop at an error
        \\set ON_ERROR_STOP on
        DROP TABLE users;

        """,
    )
    stdout = """
      Already deployed but unchecked, so the schema may be incomplete:
        m/1.sql:1: \\echo Here's the start; users

      m/2.sql:2: \\set ON_ERROR_STOP on
        ACCEPTED: stop at an error
        UNCHECKED: the checker can't parse this kind of statement. Review it by hand.

      m/2.sql:3: DROP TABLE users
        LOSES DATA, BREAKS RUNNING CODE: It drops users with all its rows, and running code may still
        use it.
        Safer:
          1. Deploy code that no longer uses users.
          2. Back up any data in users that you may need.
          3. Drop it in a later release, once the old code has stopped.
               DROP TABLE users;

      2 statements in this release: 1 risky, 0 unchecked, 0 safe, 1 accepted.

      """
    expect run_command("m --from 2.sql") == CommandResult { exit_code: 1, stdout }
  })
}

test "a sign-off for a statement with a backslash in mid-line is refused" with scenarios {
  with_project(() => {
    write_file(
      "m/1.sql",
      "CREATE TABLE users (id bigint PRIMARY KEY, email varchar(255), nick text);\n",
    )
    write_file(
      "m/2.sql",
      """
        -- migcheck:accept unchecked: fresh statistics
        SELECT 'ANALYZE users' \\gexec
        DROP TABLE users;

        """,
    )
    expect run_command("m --from 2.sql") == refusal(
      "m/2.sql:1: the next statement has a backslash that doesn't begin its line, so it may hide "
        + "others and can't be signed off"
    )
  })
}

test "a psql command ends the statement above it, unless it's in a quote" with scenarios {
  with_project(() => {
    write_file(
      "m/1.sql",
      """
        CREATE TABLE plans (code varchar(10) PRIMARY KEY, price int);
        CREATE TABLE orders (code varchar(10) REFERENCES plans);

        """,
    )
    write_file(
      "m/2.sql",
      """
        -- migcheck:accept unchecked: fresh statistics
        SELECT 'ANALYZE plans'
        \\gexec
        ALTER TABLE plans ALTER code TYPE varchar(20);
        ALTER TABLE plans ALTER price TYPE bigint;
        COMMENT ON TABLE plans IS 'See
        \\docs';

        """,
    )
    write_file("rows.csv", "table,rows\nplans,10\norders,12000000\n")
    stdout = """
      m/2.sql:2: SELECT 'ANALYZE plans' \\gexec
        ACCEPTED: fresh statistics
        UNCHECKED: the checker can't parse this kind of statement. Review it by hand.

      4 statements in this release: 0 risky, 0 unchecked, 3 safe, 1 accepted.

      """
    expect run_command("m --from 2.sql --rows rows.csv") == CommandResult { exit_code: 0, stdout }
  })
}

test "a helper that's defined before its table doesn't let values be rounded" with scenarios {
  with_project(() => {
    write_file(
      "m/1.sql",
      """
        CREATE FUNCTION widen(t text) RETURNS void LANGUAGE plpgsql AS
          $$ BEGIN EXECUTE format('ALTER TABLE %I ALTER total TYPE numeric(12,4)', t); END $$;
        CREATE TABLE orders (total numeric(10,2));
        SELECT widen('orders');
        CREATE TABLE refunds (total numeric(10,2));

        """,
    )
    write_file(
      "m/2.sql",
      """
        ALTER TABLE refunds ALTER total TYPE numeric(14,2);
        ALTER TABLE orders ALTER total TYPE numeric(14,2);

        """,
    )
    stdout = """
      Already deployed but unchecked, so the schema may be incomplete:
        m/1.sql:1: CREATE FUNCTION widen(t text) RETURNS void LANGUAGE plpgsql AS $$ BEGIN EXECUTE format('ALTER TABLE %I ALTER total TYPE numeric(12,4)', t); END $$
        m/1.sql:4: SELECT widen('orders')

      m/2.sql:2: ALTER TABLE orders ALTER total TYPE numeric(14,2)
        UNCHECKED: an unchecked statement may have changed the column total. Review it by hand.

      2 statements in this release: 0 risky, 1 unchecked, 1 safe.

      """
    expect run_command("m --from 2.sql") == CommandResult { exit_code: 1, stdout }
  })
}

test "changing varchar[] to text[], or back, blocks a large table" with scenarios {
  with_project(() => {
    write_file(
      "m/1.sql",
      """
        CREATE TABLE posts (tags character varying[], urls text[], title varchar);
        CREATE TABLE drafts (tags varchar[]);

        """,
    )
    write_file(
      "m/2.sql",
      """
        ALTER TABLE posts ALTER tags TYPE text[];
        ALTER TABLE posts ALTER urls TYPE varchar[];
        ALTER TABLE posts ALTER title TYPE text;
        ALTER TABLE drafts ALTER tags TYPE text[];

        """,
    )
    write_file("rows.csv", "table,rows\nposts,12000000\ndrafts,40\n")
    stdout = """
      m/2.sql:1: ALTER TABLE posts ALTER tags TYPE text[]
        BLOCKS WRITES: It changes tags from varchar[] to text[]. The operation rewrite_type blocks
        writes, and posts has a row count of 12,000,000.
        Safer:
          1. Add tags_new as a plain column that allows nulls.
               ALTER TABLE posts ADD COLUMN tags_new text[];
          2. Deploy code that writes to both columns.
          3. Copy tags to tags_new in small batches, and check that every value arrives intact.
          4. Give tags_new the old column's default, constraints and indexes.
          5. Deploy code that no longer uses tags.
          6. Back up any data in tags that you may need.
          7. Drop it in a later release, once the old code has stopped.
               ALTER TABLE posts DROP COLUMN tags;

      m/2.sql:2: ALTER TABLE posts ALTER urls TYPE varchar[]
        BLOCKS WRITES: It changes urls from text[] to varchar[]. The operation rewrite_type blocks
        writes, and posts has a row count of 12,000,000.
        Safer:
          1. Add urls_new as a plain column that allows nulls.
               ALTER TABLE posts ADD COLUMN urls_new varchar[];
          2. Deploy code that writes to both columns.
          3. Copy urls to urls_new in small batches, and check that every value arrives intact.
          4. Give urls_new the old column's default, constraints and indexes.
          5. Deploy code that no longer uses urls.
          6. Back up any data in urls that you may need.
          7. Drop it in a later release, once the old code has stopped.
               ALTER TABLE posts DROP COLUMN urls;

      4 statements in this release: 2 risky, 0 unchecked, 2 safe.

      """
    expect run_command("m --from 2.sql --rows rows.csv") == CommandResult { exit_code: 1, stdout }
  })
}

test "loosening a key beside a rewrite blocks the large table that refers to it" with scenarios {
  with_project(() => {
    write_file(
      "m/1.sql",
      """
        CREATE TABLE plans (code varchar(10) PRIMARY KEY, price int);
        CREATE TABLE orders (code varchar(10) REFERENCES plans);

        """,
    )
    write_file(
      "m/2.sql",
      "ALTER TABLE plans ALTER code TYPE varchar(20), ALTER price TYPE bigint;\n",
    )
    write_file("rows.csv", "table,rows\nplans,10\norders,12000000\n")
    stdout = """
      m/2.sql:1: ALTER TABLE plans ALTER code TYPE varchar(20), ALTER price TYPE bigint
        BLOCKS WRITES: It rewrites the column that orders_code_fkey refers to, so every row of orders
        is checked again. The operation add_foreign_key blocks writes, and orders has a row count of
        12,000,000.
        Safer:
          1. Drop the foreign key before the change.
               ALTER TABLE orders DROP CONSTRAINT orders_code_fkey;
          2. Add it again after the change, with NOT VALID.
          3. Check the old rows in a separate migration, which lets writes go on.
               ALTER TABLE orders VALIDATE CONSTRAINT orders_code_fkey;

      1 statement in this release: 1 risky, 0 unchecked, 0 safe.

      """
    expect run_command("m --from 2.sql --rows rows.csv") == CommandResult { exit_code: 1, stdout }
  })
}
