// Names that the model lacks, and that the database may have all the same.
import server/scenarios { CommandResult, run_command, write_file }
import ./machine { with_empty_disk }

test "IF EXISTS and IF NOT EXISTS go by the row counts and by unchecked statements" with scenarios {
  with_empty_disk(() => {
    write_file(
      "m/1.sql",
      """
        CREATE TABLE users (id bigint PRIMARY KEY, email varchar(255), nick text);
        DO $$ BEGIN ALTER TABLE users ADD bio text, ADD UNIQUE (nick); END $$;
        UPDATE users SET nick = 'age';

        """,
    )
    write_file(
      "m/2.sql",
      """
        DROP TABLE IF EXISTS legacy;
        DROP TABLE IF EXISTS nothing;
        ALTER TABLE users DROP CONSTRAINT IF EXISTS users_nick_key;
        ALTER TABLE users ADD IF NOT EXISTS bio text, ADD IF NOT EXISTS age int;
        ALTER TABLE users DROP age;
        ALTER TABLE users DROP bio;

        """,
    )
    write_file("rows.csv", "table,rows\nusers,2000000\nlegacy,0\n")
    stdout = """
      Already deployed but unchecked, so the schema may be incomplete:
        m/1.sql:2: DO $$ BEGIN ALTER TABLE users ADD bio text, ADD UNIQUE (nick); END $$
        m/1.sql:3: UPDATE users SET nick = 'age'

      m/2.sql:1: DROP TABLE IF EXISTS legacy
        UNCHECKED: legacy may exist, going by the row counts, a foreign key or an unchecked statement.
        Review it by hand.

      m/2.sql:3: ALTER TABLE users DROP CONSTRAINT IF EXISTS users_nick_key
        UNCHECKED: users_nick_key may exist, going by the row counts, a foreign key or an unchecked
        statement. Review it by hand.

      m/2.sql:6: ALTER TABLE users DROP bio
        UNCHECKED: an unchecked statement may have changed the column bio. Review it by hand.

      6 statements in this release: 0 risky, 3 unchecked, 3 safe.

      """
    expect run_command("m --from 2.sql --rows rows.csv") == CommandResult { exit_code: 1, stdout }
  })
}

test "a type may be a domain, and a table may be in another schema than it seems" with scenarios {
  with_empty_disk(() => {
    write_file(
      "m/1.sql",
      """
        CREATE TABLE users (id bigint PRIMARY KEY, email varchar(255), nick text);
        CREATE DOMAIN phone AS text NOT NULL;
        SET search_path = app;
        CREATE TABLE events (id int);

        """,
    )
    write_file(
      "m/2.sql",
      """
        ALTER TABLE users ADD mobile phone;
        CREATE TABLE contacts (mobile phone);
        DROP TABLE IF EXISTS app.events;
        DROP TABLE IF EXISTS app.nothing;

        """,
    )
    stdout = """
      Already deployed but unchecked, so the schema may be incomplete:
        m/1.sql:2: CREATE DOMAIN phone AS text NOT NULL
        m/1.sql:3: SET search_path = app

      m/2.sql:1: ALTER TABLE users ADD mobile phone
        UNCHECKED: phone may be a domain, whose rules the checker doesn't know. Review it by hand.

      m/2.sql:3: DROP TABLE IF EXISTS app.events
        UNCHECKED: events may exist, going by the row counts, a foreign key or an unchecked statement.
        Review it by hand.

      4 statements in this release: 0 risky, 2 unchecked, 2 safe.

      """
    expect run_command("m --from 2.sql") == CommandResult { exit_code: 1, stdout }
  })
}
