const t = Name { local: "t" }

fn action(sql: Str) -> Action? {
  :parsed(:alter_table(_, [only])) = parse("ALTER TABLE t {sql}") else return none
  only
}

fn added(sql: Str) -> ColumnDefinition? {
  if (try action("ADD COLUMN {sql}")) is :add_column(column, _) { column } else { none }
}

test "statements about whole tables are parsed" {
  expect parse("create table if not exists t ()") == :parsed(:create_table(t, [], true))
  expect parse("CREATE TABLE t (a int, b text)") is :parsed(:create_table(_, [_, _], false))
  expect parse("DROP TABLE IF EXISTS t, T CASCADE") == :parsed(:drop_tables([t, t], true))
  expect parse(each("TRUNCATE t", "TRUNCATE TABLE t")) == :parsed(:truncate([t]))
  expect parse("ALTER TABLE s.a RENAME TO b")
    == :parsed(:rename_table(Name { space: "s", local: "a" }, Name { space: "s", local: "b" }))
}

test "changes to a column are parsed" {
  expect action("DROP COLUMN IF EXISTS a") == :drop_column("a", true)
  expect action(each("RENAME a TO b", "RENAME COLUMN a TO b")) == :rename_column("a", "b")
  expect action("ALTER a SET NOT NULL") == :set_not_null("a")
  expect action("ALTER COLUMN a DROP NOT NULL") == :drop_not_null("a")
  expect action("ALTER a {each("DROP DEFAULT", "SET DEFAULT NULL")}") == :set_default("a", :null)
  expect action("ALTER a TYPE text {each("", "USING a", "USING a::text")}")
    == :set_type("a", :text(none), none)
  formula = each("left(a, 3)", "b", "a::varchar(3)")
  expect action("ALTER a SET DATA TYPE text USING {formula}")
    == :set_type("a", :text(none), formula)
}

test "a new column's default is parsed" {
  expect added("a text {each("DEFAULT '' NOT NULL", "NOT NULL DEFAULT ''")}") == ColumnDefinition {
    name: "a",
    column_type: :text(none),
    is_not_null: true,
    fill: :constant("''"),
  }

  expect added("a uuid DEFAULT gen_random_uuid()")?.fill == :volatile("gen_random_uuid()")
  generated =
    each("bigserial", "int GENERATED ALWAYS AS IDENTITY", "int GENERATED ALWAYS AS (b) STORED")
  expect added("a {generated}")?.fill == :generated
}

test "a statement that's only partly understood is refused" {
  sql = each(
    "UPDATE t SET a = 1",
    "CREATE TABLE t AS SELECT 1",
    "CREATE TABLE t (LIKE u)",
    "CREATE TABLE t (a int,)",
    "CREATE TABLE t (a int) INHERITS (u)",
    "CREATE TABLE t (a int) DROP TABLE u",
    "TRUNCATE t CASCADE",
    "ALTER TABLE t ADD a int, SET TABLESPACE slow",
    "ALTER TABLE t ADD INDEX by_a (a)",
    "ALTER TABLE t ADD a text DEFAULT 'open",
    "ALTER TABLE t ALTER a TYPE text COLLATE \"C\"",
    "ALTER TABLE t ADD a int DEFAULT {"(".repeat(1000)}",
    "ALTER TABLE t ADD a int WITH TIME ZONE",
    "ALTER TABLE t",
  )
  expect parse(sql) is :unparsed(_)
}
