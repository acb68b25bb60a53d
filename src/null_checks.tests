// Draws checks and works them out as SQL does, to see which of them refuse a null.
import ./fixtures { verdicts }

// A condition on one column, which is a boolean.
type Condition =
  | column
  | negated(Condition)
  | both(Condition, Condition)
  | either(Condition, Condition)
  | tested(Condition, Test)

table Test  | sql: Str                             | if_null: Bool | if_true: Bool | if_false: Bool {
  null      | "(@) is null"                        | true          | false         | false
  not_null  | "(@) is not null"                    | false         | true          | true
  yes       | "(@) is true"                        | false         | true          | false
  not_yes   | "(@) is not true"                    | true          | false         | true
  no        | "(@) is false"                       | false         | false         | true
  not_no    | "(@) is not false"                   | true          | true          | false
  present   | "(@) is distinct from null"          | false         | true          | true
  absent    | "null is not distinct from (@)"      | true          | false         | false
  differs   | "(@) is distinct from true"          | true          | false         | true
  same      | "(@) is not distinct from true"      | false         | true          | false
  filled    | "coalesce(@, false)"                 | false         | true          | false
  counted   | "num_nonnulls(@) = 1"                | false         | true          | true
  uncounted | "num_nulls(@) in (1, 2)"             | true          | false         | false
  compared  | "((@) is null)::int between 1 and 2" | true          | false         | false
}

fn to_sql(condition: Condition) -> Text {
  match condition {
    :column => "a"
    :negated(inner) => "not {to_sql(inner)}"
    :both(left, right) => "({to_sql(left)} and {to_sql(right)})"
    :either(left, right) => "({to_sql(left)} or {to_sql(right)})"
    :tested(inner, test) => test.sql.replace("@", to_sql(inner))
  }
}

fn value_for_null(condition: Condition) -> Bool? {
  match condition {
    :column => none
    :negated(inner) => not try value_for_null(inner)
    :both(left, right) => joined(value_for_null(left), value_for_null(right), wins: false)
    :either(left, right) => joined(value_for_null(left), value_for_null(right), wins: true)
    :tested(inner, test) => match value_for_null(inner) {
      none => test.if_null
      some(true) => test.if_true
      some(false) => test.if_false
    }
  }
}

fn joined(left: Bool?, right: Bool?, wins: Bool) -> Bool? {
  if left == wins or right == wins { return wins }
  if left is none or right is none { none } else { not wins }
}

const deployed = "create table t (a bool default true, b bool);"

test "a check on one column never passes if it refuses a null" (condition: Condition) {
  if value_for_null(condition) != false { return }
  add = "alter table t add check ({to_sql(condition)} {each("", "and b")}) not valid;"
  expect verdicts(add, deployed) == "breaks"
  expect verdicts("alter table t alter a drop default", deployed + add) == "breaks"
}

test "a common check that lets each column be null passes" {
  condition = each(
    "length(a::text) > 0",
    "a is null or length(a::text) between 1 and 9",
    "not (a is not null and not a)",
    "a is distinct from true",
    "a is not false",
    "a is not null or b is not null",
    "(a is null) = (b is null)",
    "num_nonnulls(a, b) <= 1",
  )
  expect verdicts("alter table t add check ({condition}) not valid", deployed) == "safe"
}

test "only a check that's certain to keep nulls out spares SET NOT NULL its scan" {
  check = "alter table t add check (coalesce(a, true))"
  expect verdicts("alter table t alter a set not null", deployed + check) == "blocks breaks"
}

test "what a check may require follows a rename" {
  renamed = "alter table t add check (not a is null); alter table t rename a to c"
  expect verdicts("alter table t alter c drop default", deployed + renamed) == "breaks"
}
