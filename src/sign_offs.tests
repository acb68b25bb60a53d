import server/scenarios { CommandResult, run_command, write_file }
import ./machine { refusal, with_plans }

fn read_file(contents: Str) -> SignOffs { read([Migration("a.sql", contents)]) }

fn refusal_of(contents: Str) -> Text {
  _ = read_file(contents) catch bad { return bad.problem }
  "not refused"
}

const signed = "-- migcheck:accept unchecked: seen"

test "a sign-off's case and spaces don't matter, and its reason is the rest of the line" {
  text = "\t--MIGCHECK:Accept\tUnchecked ,loses-DATA,unchecked :  It's: a, b; -- c \u{a0}\r\none"
  expect read_file(text)[0]
    == SignOff { concerns: [:unchecked, :loses_data, :unchecked], reason: "It's: a, b; -- c" }
}

test "a comment that begins with migcheck: and isn't a sign-off is refused" {
  (text, problem) = each(
    ("", "expected a sign-off"),
    ("ignore unchecked: seen", "expected a sign-off"),
    (" accept unchecked: seen", "expected a sign-off"),
    ("acceptunchecked: seen", "expected a sign-off"),
    ("accept: seen", "`` isn't one of"),
    ("accept unchecked,: seen", "`` isn't one of"),
    ("accept loses_data: seen", "`loses_data` isn't one of"),
    ("accept loses-data unchecked: seen", "`loses-data unchecked` isn't one of"),
    ("accept unchecked", "a sign-off needs a colon and then a reason"),
    ("accept unchecked: \t\u{a0}", "a sign-off needs a colon and then a reason"),
  )
  expect refusal_of("one;\n-- migcheck:{text}\ntwo").starts_with("a.sql:2: {problem}")
}

test "a sign-off that's out of place is refused" {
  (text, problem) = each(
    ("\none; {signed}\ntwo", "a sign-off has to be alone on its line"),
    ("one\n{signed}\n; two", "a sign-off can't be inside a statement"),
    ("{signed}\n{signed}\none", "the next statement already has a sign-off"),
    ("one;\n{signed}", "this sign-off has no statement"),
    ("\n{signed}\n-- migrate:down\n-- migrate:up\none", "this sign-off has no statement"),
  )
  expect refusal_of(text).starts_with("a.sql:2: {problem}")
}

test "what's never closed can't be signed off, but its neighbor can" {
  unclosed = "{each("", "two ")}{each("'", "\"", "$$", "/*")}; drop table users"
  expect refusal_of("{signed}\n{unclosed}").starts_with("a.sql:1: the next statement has a quote")
  expect read_file("{signed}\none; {unclosed}").keys() == [0]
}

test "a sign-off doesn't reach into the next file" {
  expect read([Migration("a.sql", signed), Migration("b.sql", "one")]) fails BadInput { .. }
}

table Piece  | text: Str                            | statements: Int {
  sign_off   | "-- migcheck:accept unchecked: @"    | 0
  after_sql  | "a; -- migcheck:accept unchecked: @" | 1
  statement  | "a;"                                 | 1
  two        | "a; b;"                              | 2
  unfinished | "a"                                  | 1
  semicolon  | ";"                                  | 0
  comment    | "-- a; /*"                           | 0
  in_comment | "/*\n-- migcheck:a\n*/"              | 0
  in_string  | "'\n-- migcheck:a\n';"               | 1
  command    | " \\echo it's; /* \\"                | 1
  stray      | "a \\gexec"                          | 1
  only_stray | "/* */ \\gexec"                      | 1
  quoted     | "'\n\\a' /*\n\\b */;"                | 1
  up         | "-- +goose Up"                       | 0
  down       | "-- +goose Down"                     | 0
}

// A plain model, which reads a file a piece at a time. Each sign-off's reason is its place.
type Model { reasons: Map<Int, Text> = Map(), statements: Int = 0, faults: List<Text> = [] }

// Returns the file's text.
fn Model.add_file(edit self, path: Str, pieces: [Piece]) -> Text {
  var text = "", is_rollback = false, is_unfinished = false, waiting = List<Text>()
  var signed_at: Text? = none  // the place of the latest statement's sign-off
  for piece in pieces {
    place = "{path}:{text.count("\n") + 1}"
    text += piece.text.replace("@", place) + "\n"
    if piece is :up | :down {
      is_rollback = piece is :down
      is_unfinished = false
      if is_rollback { @faults += replace(edit waiting, []) }
    } else if not is_rollback and piece is not :comment | :in_comment {
      if piece is :after_sql or (piece is :sign_off and is_unfinished) { @faults.push(place) }
      if piece is :sign_off {
        if not is_unfinished { waiting.push(place) }
        continue
      }

      begun = if is_unfinished { max(piece.statements - 1, 0) } else { piece.statements }
      if begun > 0 { signed_at = waiting.first() }
      if begun > 0 and not waiting.is_empty() {
        @reasons[@statements] = waiting.remove(0)
        @faults += replace(edit waiting, [])
      }

      if begun > 1 { signed_at = none }
      @statements += begun
      is_unfinished = piece is :unfinished | :stray | :only_stray
      if piece is :stray | :only_stray and signed_at is some(refused) {
        @reasons.swap_remove(@statements - 1)
        @faults.push(refused)
      }
    }
  }

  @faults += waiting
  text
}

type Pieces = List<Piece> where it.size <= 8
type Files = List<Pieces> where it.size <= 3

test "each sign-off covers just its next statement, or the release is refused" (files: Files) {
  var model = Model {}, written = List<Migration>(), mended = List<Migration>()
  for at, pieces in files {
    path = "{at}.sql"
    var text = model.add_file(path, pieces)
    written.push(Migration(path, text))
    for place in model.faults {
      text = text.replace("migcheck:accept unchecked: {place}\n", "\n")
    }

    mended.push(Migration(path, text))
  }

  expect Map.of_pairs(read(mended).map((at, sign_off) => (at, sign_off.reason))) == model.reasons
  _ = read(written) catch bad {
    expect model.faults.any(place => bad.problem.starts_with("{place}: "))
    return
  }

  expect model.faults == []
}

test "a release whose statements are safe or accepted exits with 0" with scenarios {
  with_plans(() => {
    write_file(
      "m/2_drop.sql",
      "-- migcheck:accept loses-data, breaks-code: unused since May\n"
        + "\n"
        + "-- See the ticket.\n"
        + "ALTER TABLE users DROP COLUMN nick;\n"
        + "  --MIGCHECK:Accept Unchecked ,blocks-writes :  seed data: one row  \n"
        + "INSERT INTO plans VALUES (1, 'pro');\n"
        + "-- migcheck:accept blocks-writes: plans may grow\n"
        + "CREATE INDEX plans_name ON plans (name);\n",
    )
    stdout = """
      m/2_drop.sql:4: ALTER TABLE users DROP COLUMN nick
        ACCEPTED: unused since May
        LOSES DATA, BREAKS RUNNING CODE: It drops nick with all its values.
        Safer:
          1. Deploy code that no longer uses nick.
          2. Back up any data in nick that you may need.
          3. Drop it in a later release, once the old code has stopped.
               ALTER TABLE users DROP COLUMN nick;

      3 statements in this release: 0 risky, 0 unchecked, 2 safe, 1 accepted.

      """
    expect run_command("m --from 2_drop.sql --rows rows.csv")
      == CommandResult { exit_code: 0, stdout }
  })
}

test "a sign-off has to name every risk, and covers one statement" with scenarios {
  with_plans(() => {
    write_file(
      "m/2_mix.sql",
      """
        -- migcheck:accept loses-data, unchecked: backed up
        ALTER TABLE users DROP COLUMN nick, ADD UNIQUE (email);
        -- migcheck:accept loses-data: only test rows
        TRUNCATE plans; TRUNCATE users;

        """,
    )
    stdout = """
      m/2_mix.sql:2: ALTER TABLE users DROP COLUMN nick, ADD UNIQUE (email)
        NOT ACCEPTED: the sign-off leaves out blocks-writes, breaks-code.
        LOSES DATA, BREAKS RUNNING CODE: It drops nick with all its values.
        Safer:
          1. Deploy code that no longer uses nick.
          2. Back up any data in nick that you may need.
          3. Drop it in a later release, once the old code has stopped.
               ALTER TABLE users DROP COLUMN nick;
        BLOCKS WRITES: It adds the constraint users_email_key. The operation add_unique blocks writes,
        and users has a row count of 2,000,000.
        Safer:
          1. Build the index concurrently, outside any transaction.
               CREATE UNIQUE INDEX CONCURRENTLY users_email_key ON users (email);
          2. If that fails, drop the invalid index that it leaves, and try again.
          3. Turn the index into the constraint.
               ALTER TABLE users ADD CONSTRAINT users_email_key UNIQUE USING INDEX users_email_key;

      m/2_mix.sql:4: TRUNCATE plans
        ACCEPTED: only test rows
        LOSES DATA: It deletes every row of plans.
        Safer:
          1. Back up plans.
          2. Delete the rows that you no longer need in small batches, outside the migration.

      m/2_mix.sql:4: TRUNCATE users
        LOSES DATA: It deletes every row of users.
        Safer:
          1. Back up users.
          2. Delete the rows that you no longer need in small batches, outside the migration.

      3 statements in this release: 2 risky, 0 unchecked, 0 safe, 1 accepted.

      """
    expect run_command("m --from 2_mix.sql --rows rows.csv")
      == CommandResult { exit_code: 1, stdout }
  })
}

test "an accepted statement still raises doubts" with scenarios {
  with_plans(() => {
    write_file(
      "m/2_do.sql",
      """
        -- migcheck:accept unchecked: it only widens email
        DO $$ BEGIN ALTER TABLE users ALTER email TYPE text; END $$;
        -- migcheck:accept loses-data, blocks-writes, breaks-code: all fit
        ALTER TABLE users ALTER email TYPE varchar(300);

        """,
    )
    stdout = """
      m/2_do.sql:2: DO $$ BEGIN ALTER TABLE users ALTER email TYPE text; END $$
        ACCEPTED: it only widens email
        UNCHECKED: the checker can't parse this kind of statement. Review it by hand.

      m/2_do.sql:4: ALTER TABLE users ALTER email TYPE varchar(300)
        NOT ACCEPTED: the sign-off leaves out unchecked.
        UNCHECKED: an unchecked statement may have changed the column email. Review it by hand.

      2 statements in this release: 0 risky, 1 unchecked, 0 safe, 1 accepted.

      """
    expect run_command("m --from 2_do.sql --rows rows.csv")
      == CommandResult { exit_code: 1, stdout }
  })
}

test "sign-offs in deployed migrations and in rollbacks are ignored" with scenarios {
  with_plans(() => {
    write_file(
      "m/2_old.sql",
      """
        -- migcheck:accept everything
        ALTER TABLE plans ADD price int;
        -- migcheck:accept loses-data: left over

        """,
    )
    write_file(
      "m/3_new.sql",
      """
        -- +goose Down
        -- migcheck:accept nonsense
        SELECT 1;
        -- migcheck:accept loses-data: in the rollback
        -- +goose Up
        TRUNCATE plans;

        """,
    )
    stdout = """
      m/3_new.sql:6: TRUNCATE plans
        LOSES DATA: It deletes every row of plans.
        Safer:
          1. Back up plans.
          2. Delete the rows that you no longer need in small batches, outside the migration.

      1 statement in this release: 1 risky, 0 unchecked, 0 safe.

      """
    expect run_command("m --from 3_new.sql --rows rows.csv")
      == CommandResult { exit_code: 1, stdout }
  })
}

test "a sign-off with an unknown word is refused" with scenarios {
  with_plans(() => {
    write_file(
      "m/2_drop.sql",
      """
        ALTER TABLE users ADD bio text;
        -- migcheck:accept loses-data, breaks-cod: unused
        ALTER TABLE users DROP COLUMN nick;

        """,
    )
    expect run_command("m --from 2_drop.sql --rows rows.csv") == refusal(
      "m/2_drop.sql:2: `breaks-cod` isn't one of a sign-off's words, which are loses-data, "
        + "blocks-writes, breaks-code, unchecked"
    )
  })
}

test "a sign-off for a quote that's never closed is refused" with scenarios {
  with_plans(() => {
    write_file(
      "m/2_seed.sql",
      """
        -- migcheck:accept unchecked: seed data
        INSERT INTO plans VALUES (1, 'pro);
        DROP TABLE users;

        """,
    )
    expect run_command("m --from 2_seed.sql --rows rows.csv") == refusal(
      "m/2_seed.sql:1: the next statement has a quote or a comment that's never closed, so it may "
        + "hide others and can't be signed off"
    )
  })
}
