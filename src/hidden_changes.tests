// Hides some of a history's statements in DO blocks or in helpers, adds others that are rolled
// back, and expects that to hide no warning. The same history in plain sight says what they should
// be.
import ./disguises { Disguise, Script, hide }
import ./fixtures { last_verdict, review_from_scratch, summary }
import ./review { Review }

const start = """
  create table t (a varchar(5) not null default 'x', b varchar(5), constraint c check (b is not null));
  create unique index i on t (a);
  create index j on t (b);
  create table u (a text, b text);
  """

const column_moves: [Str] = [
  "alter table t add @ varchar(5)",
  "alter table t add if not exists @ varchar(5) default 'x'",
  "alter table t drop column @",
  "alter table t drop if exists @",
  "alter table t rename @ to e",
  "alter table t alter @ type varchar(9)",
  "alter table t alter @ type text",
  "alter table t alter @ set not null",
  "alter table t alter @ drop not null",
  "alter table t alter @ set default 'x'",
  "alter table t alter @ drop default",
  "alter table t add constraint c check (@ is not null) not valid",
  "alter table t add constraint d check (@ is not null and b > '')",
  "alter table t add unique (@)",
  "create unique index on t (@)",
  "create index concurrently on t (@)",
  "create index if not exists i on t (lower(@))",
  "create unique index concurrently if not exists k on t (@)",
]

const other_moves: [Str] = [
  "alter table t drop constraint c",
  "alter table t drop constraint if exists d",
  "alter table t drop constraint if exists t_a_key",
  "alter table t validate constraint c",
  "alter table t add constraint d primary key using index i",
  "alter table t add constraint c unique using index k",
  "drop index i",
  "drop index j",
  "drop index if exists k",
  "drop index if exists t_a_idx",
  "drop table t",
  "drop table t; alter table u rename to t",
  "drop index j; create unique index j on t (a)",
  "alter table t rename to v",
  "create table if not exists t (a varchar(5) not null, b varchar(5))",
  "create table if not exists v (a varchar(5))",
  "alter table v alter a type varchar(9)",
]

const moves: List<Text> = all_moves()

fn all_moves() -> List<Text> {
  columns: [Str] = ["a", "b", "e"]
  column_moves.flat_map(sql => columns.map(column => sql.replace("@", column)))
    + other_moves.map(sql => "{sql}")
}

type Step { move: u8, disguise: Disguise }
type History = List<Step> where it.size <= 6

fn reviewed(deployed: Str, release: Str, helpers: Str = "") -> Review {
  review_from_scratch(helpers + start + deployed, release)
}

// Leaves out the steps that the database would refuse.
fn script_of(steps: [Step], after: Str) -> Script {
  var script = Script {}
  for step in steps {
    move = step.move % moves.size
    judged = reviewed(after, script.plain + moves[move]).release
    fits = judged.all(each => each.verdict is not :unchecked(_))
    if fits { script.add(moves[move], step.disguise, move) }
  }

  script
}

fn expect_no_warning_lost(deployed: Script, release: Script) {
  helpers = deployed.helpers + release.helpers
  for sql in moves {
    owed = last_verdict(reviewed(deployed.plain, release.plain + sql))
    if owed is not :risky(_) { continue }
    given = last_verdict(reviewed(deployed.disguised, release.disguised + sql, helpers))
    if given is :unchecked(_) { continue }
    lost = summary(owed).words().filter(warning => not summary(given).contains(warning))
    expect lost.map(each => "{deployed.disguised} | {release.disguised} {sql}: {each}") == []
  }
}

test "hiding any one change hides no warning" {
  set_time_limit(120s)
  disguise = each(Disguise.hidden, Disguise.rolled_back, Disguise.called)
  for move in 0..moves.size {
    hidden = script_of([Step { move: u8(move), disguise }], "")
    expect_no_warning_lost(hidden, Script {})
  }
}

test "hiding changes in a history hides no warning" (earlier: History, later: History) {
  set_time_limit(120s)
  deployed = script_of(earlier, "")
  expect_no_warning_lost(deployed, script_of(later, deployed.plain))
}

test "no drop passes because a name was put together at run time" {
  (made, drop) = each(
    ("create table @ (a int)", "drop table if exists made_1"),
    ("create table @ partition of p default", "drop table if exists u, made_1"),
    ("alter table u rename to @", "drop table if exists made_1"),
    ("alter table u add @ int", "alter table u drop if exists made_1"),
    ("alter table u add constraint @ unique (a)", "alter table u drop constraint if exists made_1"),
    ("create unique index @ on u (a)", "drop index if exists made_1"),
    ("alter index i rename to @", "drop index if exists made_1"),
  )
  built =
    each("format('{made.replace("@", "made_%s")}', n)", "'{made.replace("@", "made_' || n || '")}'")
  expect last_verdict(reviewed(hide("execute {built}"), drop)) is :unchecked(_)
}

test "no step passes because its table is in another schema than it seems" {
  created = "create table w (a int); create unique index k on w (a);"
  deployed = each(
    "set search_path = app; {created}",
    "select set_config('search_path', 'app', false); {created}",
    "alter role deploy set search_path = app; {created}",
    "{created} alter schema public rename to app",
  )
  sql = each(
    "drop table if exists app.w",
    "drop index if exists app.k",
    "create table if not exists app.w (a int); create index on app.w (a)",
  )
  expect last_verdict(reviewed(deployed, sql)) is :unchecked(_)
}

test "a name that an EXECUTE or a search_path can't account for is taken to be absent" {
  partition = hide("execute format('create table %I partition of p default', n)")
  drop = each("drop index if exists z", "alter table u drop if exists z")
  expect last_verdict(reviewed(partition, drop)) is :safe
  expect last_verdict(reviewed("set search_path = app", "drop table if exists app.z")) is :safe
  expect last_verdict(reviewed("", "create table if not exists app.u (a int)")) is :safe
}
