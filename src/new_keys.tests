// Draws releases in which other tables refer to a new one, and expects each of those tables to get
// the warnings that it would if the new one were deployed and small.
import server/scenarios { CommandResult, run_command, write_file }
import ./disguises { Disguise, Script, hide }
import ./fixtures { last_verdict, review_from_scratch, verdicts }
import ./machine { with_empty_disk }
import ./policy { Policy }
import ./review { Finding, Review, Verdict }

const history = "create table big (a int, b text); create table small (a int, b text);"
const coupons = """
  create table coupons (id int primary key, code varchar(5) unique, note varchar(5));
  create table uses (a int, b text);
  """

table Referrer | sql: Str {
  big          | "big"
  small        | "small"
  new          | "uses"
}

table Move   | sql: Str {
  by_key     | "alter table @ add constraint f foreign key (a) references coupons"
  by_name    | "alter table @ add foreign key (b) references coupons (code)"
  by_column  | "alter table @ add c int references coupons (id)"
  not_valid  | "alter table @ add constraint f foreign key (a) references coupons not valid"
  validate   | "alter table @ validate constraint f"
  drop       | "alter table @ drop constraint f"
  lengthen   | "alter table coupons alter code type text"
  move_code  | "alter table coupons rename code to name"
  move_table | "alter table coupons rename to offers"
}

const retypes: [Str] = [
  "alter table coupons alter id type bigint",
  "alter table coupons alter id type int using id + 1",
  "alter table coupons alter code type varchar(9)",
  "alter table coupons alter code type varchar(2)",
  "alter table coupons alter name type varchar(2)",
  "alter table coupons alter note type varchar(2)",
  "alter table coupons add d int, alter id type int2, alter code type varchar(2)",
  "alter table offers alter id type bigint",
]

type Steps = List<(Move, Referrer, Disguise)> where it.size <= 6

fn reviewed(deployed: Str, release: Str, helpers: Str = "") -> Review {
  rules = Policy { rows: policy.parse_row_counts("table,rows\nsmall,0\ncoupons,0\nuses,0") }
  review_from_scratch(helpers + history + deployed, release, rules)
}

fn findings(verdict: Verdict) -> List<Finding> {
  if verdict is :risky(found) { found } else { [] }
}

test "a new table's key draws the warnings about others that a deployed one would" (steps: Steps) {
  var script = Script {}
  for at, (move, referrer, disguise) in steps {
    sql = move.sql.replace("@", referrer.sql)
    fits = last_verdict(reviewed(coupons, script.plain + sql)) is not :unchecked(_)
    if fits { script.add(sql, disguise, at) }
  }

  for retype in retypes {
    owed = findings(last_verdict(reviewed(coupons, script.plain + retype)))
      .filter(finding => finding.effect.table.local == "big")
    expect findings(last_verdict(reviewed("", coupons + script.plain + retype))) == owed

    // Nor does it pass when the checker can't see all of those steps.
    expect owed.is_empty()
      or last_verdict(reviewed("", coupons + script.disguised + retype, script.helpers))
        is not :safe
  }
}

test "a key that may be rewritten is unchecked just if a deployed table may refer to it" {
  (referrer, expected) = each(("big", "unchecked"), ("uses", "safe"))
  refer = "alter table {referrer} add constraint f foreign key (name) references t"
  lengthen = hide("alter table t alter a type text")
  (column_type, steps, to) = each(
    ("varchar(5)", "{refer}; {lengthen}", "varchar(9)"),
    ("varchar(5)", "{refer} match full", "varchar(2)"),
    ("code", refer, "code"),
  )
  release = """
    create table t (a {column_type} primary key);
    create table uses (name text);
    {steps};
    alter table t alter a type {to}
    """
  expect verdicts(release, "create domain code as text check (value > '')").ends_with(expected)
}

test "a foreign key's drop that's rolled back doesn't let the rewrite pass" {
  release = """
    create table t (a int primary key);
    alter table big add b int references t;
    commit; begin; alter table big drop b; rollback;
    alter table t alter a type bigint
    """
  expect verdicts(release).ends_with("unchecked")
}

test "rewriting a new table's key blocks the large table that refers to it" with scenarios {
  with_empty_disk(() => {
    write_file("m/1.sql", "CREATE TABLE orders (id bigint);\n")
    write_file(
      "m/2.sql",
      """
        CREATE TABLE coupons (id int PRIMARY KEY);
        ALTER TABLE orders ADD coupon_id int REFERENCES coupons;
        ALTER TABLE coupons ALTER id TYPE bigint;

        """,
    )
    write_file("m/meta/journal.json", "\{}\n")
    write_file("rows.csv", "table,rows\norders,12000000\n")
    stdout = """
      m/2.sql:3: ALTER TABLE coupons ALTER id TYPE bigint
        BLOCKS WRITES: It rewrites the column that orders_coupon_id_fkey refers to, so every row of
        orders is checked again. The operation add_foreign_key blocks writes, and orders has a row
        count of 12,000,000.
        Safer:
          1. Drop the foreign key before the change.
               ALTER TABLE orders DROP CONSTRAINT orders_coupon_id_fkey;
          2. Add it again after the change, with NOT VALID.
          3. Check the old rows in a separate migration, which lets writes go on.
               ALTER TABLE orders VALIDATE CONSTRAINT orders_coupon_id_fkey;

      3 statements in this release: 1 risky, 0 unchecked, 2 safe.

      """
    expect run_command("m --from 2.sql --rows rows.csv") == CommandResult { exit_code: 1, stdout }
  })
}
