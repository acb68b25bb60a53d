// Draws statements that change several of a small table's types at once, and compares the warnings
// about large tables with a plain model of the foreign keys that PostgreSQL checks again.
import server/scenarios { CommandResult, run_command, write_file }
import ./disguises { hide }
import ./fixtures { last_verdict, review_of, verdicts }
import ./machine { with_empty_disk }
import ./review { Review, Verdict }

const plans = """
  create table plans (code varchar(5) primary key, name varchar(5) unique, note varchar(5));
  alter table big add code varchar(5) references plans;
  alter table uncounted add name varchar(5) references plans (name);
  alter table small add code varchar(5) references plans;
  """

// `referrer` is the large table whose key refers to the column.
table Column | referrer: Str? {
  code       | "big"
  name       | "uncounted"
  note       | none
}

table Retype | sql: Str                    | rewrites: Bool {
  same       | "varchar(5)"                | false
  looser     | "varchar(9)"                | false
  shorter    | "varchar(2)"                | true
  computed   | "varchar(9) using lower(@)" | true
}

type Retypes = List<(Column, Retype)> where 1 <= it.size <= 4

// PostgreSQL changes a column's type at most once in a statement.
fn statement_of(retypes: Map<Column, Retype>) -> Text {
  actions = retypes.map((column, to) => "alter @ type {to.sql}".replace("@", column.name))
  "alter table plans add extra int, {actions.join(", ")}"
}

fn reviewed(steps: Str, is_new: Bool) -> Review {
  if is_new { review_of(plans + steps) } else { review_of(steps, plans) }
}

fn revalidated(verdict: Verdict) -> List<Text> {
  :risky(findings) = verdict else return []
  findings
    .filter(finding => finding.effect.change is :foreign_key_revalidated(_))
    .map(finding => finding.effect.table.local)
}

test "a key is checked again just if its column's type changes and any change rewrites" (
  drawn: Retypes,
  is_new: Bool,
) {
  retypes = Map.of_pairs(drawn)
  rewrites = retypes.any((_, to) => to.rewrites)
  owed = retypes.keys().filter_map(column => if rewrites { column.referrer } else { none })
  expect revalidated(last_verdict(reviewed(statement_of(retypes), is_new))).join(" ")
    == owed.join(" ")
}

test "a change to a key's type doesn't pass if an unchecked statement hides a rewrite" (
  drawn: Retypes,
  lengthened: Column,
  is_new: Bool,
) {
  retypes = Map.of_pairs(drawn)
  hidden = hide("alter table plans alter {lengthened.name} type text")
  rewrites = retypes.any((column, to) => to.rewrites or column == lengthened)
  if rewrites and retypes.any((column, _) => column.referrer is not none) {
    expect last_verdict(reviewed("{hidden}; {statement_of(retypes)}", is_new)) is not :safe
  }
}

test "on a new table, a doubt or a domain counts just if it may hide a key's rewrite" {
  (unknown, retype) = each(
    ("alter table plans add a text; alter table plans alter a set storage main", "a type text"),
    ("create domain d as text check (value > ''); alter table plans add a d", "a type d"),
  )
  (beside, expected) = each(
    ("alter code type text", "unchecked"),
    ("alter code type varchar(2)", "blocks"),
    ("alter note type text", "safe"),
  )
  expect verdicts("{plans} {unknown}; alter table plans {beside}, alter {retype}")
    .ends_with("; {expected}")
}

test "loosening a key beside a rewrite blocks the large table that refers to it" with scenarios {
  with_empty_disk(() => {
    write_file(
      "m/1.sql",
      """
        CREATE TABLE plans (code varchar(10) PRIMARY KEY, price int);
        CREATE TABLE orders (code varchar(10) REFERENCES plans);

        """,
    )
    write_file(
      "m/2.sql",
      "ALTER TABLE plans ALTER code TYPE varchar(20), ALTER price TYPE bigint;\n",
    )
    write_file("rows.csv", "table,rows\nplans,10\norders,12000000\n")
    stdout = """
      m/2.sql:1: ALTER TABLE plans ALTER code TYPE varchar(20), ALTER price TYPE bigint
        BLOCKS WRITES: It rewrites the column that orders_code_fkey refers to, so every row of orders
        is checked again. The operation add_foreign_key blocks writes, and orders has a row count of
        12,000,000.
        Safer:
          1. Drop the foreign key before the change.
               ALTER TABLE orders DROP CONSTRAINT orders_code_fkey;
          2. Add it again after the change, with NOT VALID.
          3. Check the old rows in a separate migration, which lets writes go on.
               ALTER TABLE orders VALIDATE CONSTRAINT orders_code_fkey;

      1 statement in this release: 1 risky, 0 unchecked, 0 safe.

      """
    expect run_command("m --from 2.sql --rows rows.csv") == CommandResult { exit_code: 1, stdout }
  })
}

test "a doubt on a new table counts just beside a change to a key that's referred to"
    with scenarios {
  with_empty_disk(() => {
    write_file(
      "m/1.sql",
      "CREATE TABLE users (id bigint PRIMARY KEY, email varchar(255), nick text);\n",
    )
    write_file(
      "m/2.sql",
      """
        CREATE TABLE teams (code varchar(5) PRIMARY KEY, name varchar(5), note varchar(5));
        ALTER TABLE users ADD team varchar(5) REFERENCES teams;
        -- migcheck:accept unchecked: only a longer name
        DO $$ BEGIN ALTER TABLE teams ALTER name TYPE text; END $$;
        ALTER TABLE teams ALTER code TYPE varchar(7), ALTER note TYPE varchar(9);
        ALTER TABLE teams ALTER note TYPE varchar(2);
        ALTER TABLE teams ALTER code TYPE varchar(9), ALTER name TYPE varchar(9);

        """,
    )
    write_file("rows.csv", "table,rows\nusers,2000000\n")
    stdout = """
      m/2.sql:4: DO $$ BEGIN ALTER TABLE teams ALTER name TYPE text; END $$
        ACCEPTED: only a longer name
        UNCHECKED: the checker can't parse this kind of statement. Review it by hand.

      m/2.sql:7: ALTER TABLE teams ALTER code TYPE varchar(9), ALTER name TYPE varchar(9)
        UNCHECKED: an unchecked statement may have changed the column name. Review it by hand.

      6 statements in this release: 0 risky, 1 unchecked, 4 safe, 1 accepted.

      """
    expect run_command("m --from 2.sql --rows rows.csv") == CommandResult { exit_code: 1, stdout }
  })
}
