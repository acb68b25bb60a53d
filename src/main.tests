// The command's exit codes. The other tests that run it are with their subjects.
import server/scenarios { CommandResult, run_command, write_file }
import ./machine { refusal, with_files }

fn with_project(scene: fn()) {
  with_files(
    [
      ("db/1_users.sql", "CREATE TABLE users (id int, name text);"),
      ("db/2_age.sql", "ALTER TABLE users ADD age smallint;"),
      ("db/10_widen.sql", "-- Make room.\nALTER TABLE users ALTER age TYPE int;"),
      ("docs/notes.txt", ""),
      ("rows.csv", "table,rows\nusers,500\n"),
      ("blocking.csv", "operation,blocks_writes\nrewrite_type,no\n"),
    ],
    scene,
  )
}

test "a safe release exits with 0" with scenarios {
  with_project(() => {
    safe = CommandResult { stdout: "2 statements in this release: 0 risky, 0 unchecked, 2 safe.\n" }
    expect run_command("db --from 2_age.sql --rows rows.csv") == safe
    expect run_command("db/ --from db/2_age.sql --blocking blocking.csv") == safe
    expect run_command("db/1_users.sql db/2_age.sql --from 1_users.sql") == safe
  })
}

test "a risky release exits with 1" with scenarios {
  with_project(() => {
    ran = run_command("db --from 10_widen.sql --rows rows.csv --large 500")
    expect ran.exit_code == 1
    expect ran.stdout.starts_with(
      "db/10_widen.sql:2: ALTER TABLE users ALTER age TYPE int\n  BLOCKS"
    )
  })
}

test "an unchecked statement exits with 1" with scenarios {
  with_project(() => {
    write_file("db/11_purge.sql", "DELETE FROM users")
    ran = run_command("db --from 11_purge.sql")
    expect ran.exit_code == 1 and ran.stdout.ends_with("0 risky, 1 unchecked, 0 safe.\n")
  })
}

test "input that can't be used exits with 2, and passes nothing" with scenarios {
  with_project(() => {
    expect run_command("db").exit_code == 2
    expect run_command("--from a.sql").exit_code == 2
    expect run_command("db --from age.sql") == refusal("none of the migrations is named age.sql")
    expect run_command("db db --from 2_age.sql")
      == refusal("more than one migration is named 2_age.sql")
    expect run_command("docs --from a.sql") == refusal("docs has no .sql files")
    expect run_command("a.sql --from a.sql") == refusal("a.sql: no such file or folder")
    expect run_command("db --from 2_age.sql --rows blocking.csv")
      == refusal("blocking.csv: line 1: expected the header `table,rows`")
    write_file("db/11_latin.sql", [0xe9])
    expect run_command("db --from 2_age.sql").exit_code == 2
  })
}
