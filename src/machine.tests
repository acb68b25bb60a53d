// Runs the real main on a simulated machine, for the tests of each subject.
import server/scenarios { CommandResult }
import ./main

pub fn with_files(files: [(Str, [u8])], scene: fn()) {
  scenarios.run(main.main, autostart: false, files: files, scene)
}

pub fn with_empty_disk(scene: fn()) { with_files([], scene) }

// The first migration makes a large table, users, and a small one, plans.
pub fn with_plans(scene: fn()) {
  schema = """
    CREATE TABLE users (id bigint PRIMARY KEY, email varchar(255), nick text);
    CREATE TABLE plans (id int PRIMARY KEY, name varchar(20));

    """
  with_files(
    [("m/1_init.sql", schema), ("rows.csv", "table,rows\nusers,2000000\nplans,12\n")],
    scene,
  )
}

pub fn refusal(message: Str) -> CommandResult {
  CommandResult { exit_code: 2, stderr: "migcheck: {message}\n" }
}

pub fn expect_refused(ran: CommandResult, culprits: [Text]) {
  expect ran.exit_code == 2 and ran.stdout == ""
  expect culprits.all(path => ran.stderr.contains(path))
}
