import server/scenarios { CommandResult, run_command, write_file }
import ./explanations
import ./disguises { hide }
import ./fixtures { verdicts }
import ./machine { with_empty_disk }
import ./migrations { Migration }
import ./policy { Policy }
import ./review

const body = "as $f$ begin execute format('alter table %I alter a type text', t); end $f$"
const widen = "create function widen(t text) returns void {body};"
const create = "create table t (a varchar(5));"
const relax = "alter table t alter a type varchar(9)"

test "a helper's doubts are raised where it's named, however it's defined and spelled" {
  kind = each("function", "OR REPLACE PROCEDURE", "/* (it) */ or replace\nfunction -- is\n")
  name = each("widen", "app.Create_It", `"Widen It"`, "расширить", "w".repeat(70))
  definition = each("@", hide("@")).replace("@", "create {kind} {name} () {body}")
  call = each("select @()", hide("call @()"), "update small set id = @()")
  expect verdicts(relax, "{definition}; {create}") == "safe"
  expect verdicts(relax, "{definition}; {create} {call.replace("@", name)}") == "unchecked"
}

test "a helper is followed through others, and through a change of name" {
  outer = "create function f() as 'select widen(1), f()';"
  defined = each(
    widen + outer,
    outer + widen,
    "create function f() as 'select g()'; create function g() as 'select f(), widen(1)'; {widen}",
    "{widen} alter function widen(text) rename to f;",
    "create function f(t text) {body}; create function f(n int) as 'select 1';",
  )
  expect verdicts(relax, "{defined} {create} select f()") == "unchecked"
}

test "a call raises no more doubts than its definition would" {
  deployed = each(
    "{widen} {create} select widen_more('t')",
    "{widen} select widen('t'); {create}",
    "{create} select widen('t'); create function widen() as 'select 1'",
    "create function f() as 'alter table small drop a'; {create} select f('t')",
    "create trigger g after insert on big execute function f(); {create} select f('t')",
    "\n-- migrate:down\n{widen}\n-- migrate:up\n{create} select widen('t')",
  )
  expect verdicts(relax, deployed) == "safe"
}

test "a helper that the release calls may swap a table" {
  swap = "create function f() as 'drop table small; alter table big rename to small'"
  expect verdicts("select f(); create index on small (id)", swap) == "unchecked; unchecked"
}

test "a helper whose definition is explained counts as defined elsewhere" {
  history = [Migration("1.sql", "{widen}\n{create}\nselect widen('t')")]
  (rows, passes) = each(("", false), ("1.sql,1,", true), ("1.sql,3,", true))
  deployed = explanations.apply("file,line,sql\n{rows}", history, 1, Policy {})
  outcome = review.check_release(deployed, Migration("2.sql", relax).statements, Policy {})
  expect outcome.passes() == passes
}

test "a helper that's defined before its table doesn't let values be rounded" with scenarios {
  with_empty_disk(() => {
    write_file(
      "m/1.sql",
      """
        CREATE FUNCTION widen(t text) RETURNS void LANGUAGE plpgsql AS
          $$ BEGIN EXECUTE format('ALTER TABLE %I ALTER total TYPE numeric(12,4)', t); END $$;
        CREATE TABLE orders (total numeric(10,2));
        SELECT widen('orders');
        CREATE TABLE refunds (total numeric(10,2));

        """,
    )
    write_file(
      "m/2.sql",
      """
        ALTER TABLE refunds ALTER total TYPE numeric(14,2);
        ALTER TABLE orders ALTER total TYPE numeric(14,2);

        """,
    )
    stdout = """
      Already deployed but unchecked, so the schema may be incomplete:
        m/1.sql:1: CREATE FUNCTION widen(t text) RETURNS void LANGUAGE plpgsql AS $$ BEGIN EXECUTE format('ALTER TABLE %I ALTER total TYPE numeric(12,4)', t); END $$
        m/1.sql:4: SELECT widen('orders')

      m/2.sql:2: ALTER TABLE orders ALTER total TYPE numeric(14,2)
        UNCHECKED: an unchecked statement may have changed the column total. Review it by hand.

      2 statements in this release: 0 risky, 1 unchecked, 1 safe.

      """
    expect run_command("m --from 2.sql") == CommandResult { exit_code: 1, stdout }
  })
}
