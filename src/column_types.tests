import server/scenarios { CommandResult, run_command, write_file }
import ./machine { with_empty_disk }

fn read_type(sql: Str) -> ColumnType {
  var input = Tokens(sql)
  column_type = parse_type(edit input)
  input.need_end()
  column_type
}

fn change(before: Str, after: Str) -> Conversion { conversion(read_type(before), read_type(after)) }

test "two spellings of a type are one type" {
  expect read_type("INT4") == read_type("integer")
  expect read_type("character varying (20)") == read_type("varchar(20)")
  expect read_type("decimal(5)") == read_type("numeric(5, 0)")
  expect read_type("timestamp(3) with time zone") == read_type("timestamptz(3)")
  expect read_type("timestamp without time zone") == read_type("timestamp")
}

test "a looser limit leaves the rows alone" {
  expect change("varchar(20)", each("varchar(20)", "varchar(21)", "varchar", "text")) == :relaxed
  expect change("numeric(8,2)", each("numeric(9,2)", "numeric")) == :relaxed
}

test "a larger type keeps every value" {
  expect change("int", "bigint") == :widened
  expect change("real", "float8") == :widened
  expect change("numeric(8,2)", "numeric(9,3)") == :widened
  expect change("int", each("numeric(12,2)", "numeric", "text")) == :recast
}

test "a smaller type is narrowed" {
  expect change(each("varchar(21)", "text"), "varchar(20)") == :narrowed
  expect change("int", each("smallint", "numeric(11,2)")) == :narrowed
  expect change("numeric(8,2)", each("numeric(8,3)", "numeric(20,1)", "bigint")) == :narrowed
  expect change("double precision", "real") == :narrowed
}

test "a change between types that can't be compared is unknown" {
  expect change(each("text", "timestamp", "int[]"), each("int", "date", "real")) == :unknown
}

test "a type prints as SQL" {
  sql = each(
    "bigint",
    "numeric(8,2)",
    "double precision",
    "varchar(3)[]",
    "timestamptz(3)",
    `"Role"`,
  )
  expect "{read_type(sql)}" == sql
}

// Spellings, with the type that PostgreSQL's catalog has for each.
const catalog: [(Str, Str)] = [
  ("text", "text"),
  (`"text"`, "text"),
  ("varchar", "varchar"),
  (`"varchar"`, "varchar"),
  ("character varying", "varchar"),
  ("CHAR VARYING", "varchar"),
  ("char", "bpchar(1)"),
  ("character", "bpchar(1)"),
  ("bpchar", "bpchar"),
  (`"char"`, "char"),
  ("bit", "bit(1)"),
  (`"bit"`, "bit"),
  ("int", "int4"),
  (`"int4"`, "int4"),
  ("integer", "int4"),
  ("bigint", "int8"),
  ("decimal", "numeric"),
  ("numeric", "numeric"),
  (`"numeric"`, "numeric"),
  ("real", "float4"),
  ("float", "float8"),
  ("double precision", "float8"),
  ("timestamp", "timestamp"),
  (`"timestamp"`, "timestamp"),
  ("timestamp with time zone", "timestamptz"),
  ("timestamptz", "timestamptz"),
]

// Only a lone text or varchar is stored just as the other is. An array holds its element's type.
fn stored_as(in_catalog: Str, suffix: Str) -> Text {
  if in_catalog == "varchar" and suffix == "" { "text" } else { "{in_catalog}{suffix}" }
}

test "a change leaves the rows alone just if PostgreSQL stores both types alike" {
  suffix = each("", "[]")
  for (before, was) in catalog {
    for (after, becomes) in catalog {
      is_alike = stored_as(was, suffix) == stored_as(becomes, suffix)
      is_relaxed = change(before + suffix, after + suffix) is :relaxed
      expect (before, after, is_relaxed) == (before, after, is_alike)
    }
  }
}

test "a type is printed as one that PostgreSQL stores alike" {
  ((sql, in_catalog), suffix) = (each(catalog), each("", "[]"))
  printed = "{read_type(sql + suffix)}"
  expect catalog.any(
    ((spelling, other)) => spelling + suffix == printed
      and stored_as(other, suffix) == stored_as(in_catalog, suffix)
  )
}

test "text[] and varchar[] hold the same values, but char and \"char\" can't be compared" {
  expect change("varchar[]", "text[]") == :widened and change("text[]", "varchar[]") == :widened
  expect change("char", `"char"`) == :unknown and change(`"char"`, "char") == :unknown
  expect change("text[]", each("varchar(5)[]", "text")) == :unknown
}

test "changing varchar[] to text[], or back, blocks a large table" with scenarios {
  with_empty_disk(() => {
    write_file(
      "m/1.sql",
      """
        CREATE TABLE posts (tags character varying[], urls text[], title varchar);
        CREATE TABLE drafts (tags varchar[]);

        """,
    )
    write_file(
      "m/2.sql",
      """
        ALTER TABLE posts ALTER tags TYPE text[];
        ALTER TABLE posts ALTER urls TYPE varchar[];
        ALTER TABLE posts ALTER title TYPE text;
        ALTER TABLE drafts ALTER tags TYPE text[];

        """,
    )
    write_file("rows.csv", "table,rows\nposts,12000000\ndrafts,40\n")
    stdout = """
      m/2.sql:1: ALTER TABLE posts ALTER tags TYPE text[]
        BLOCKS WRITES: It changes tags from varchar[] to text[]. The operation rewrite_type blocks
        writes, and posts has a row count of 12,000,000.
        Safer:
          1. Add tags_new as a plain column that allows nulls.
               ALTER TABLE posts ADD COLUMN tags_new text[];
          2. Deploy code that writes to both columns.
          3. Copy tags to tags_new in small batches, and check that every value arrives intact.
          4. Give tags_new the old column's default, constraints and indexes.
          5. Deploy code that no longer uses tags.
          6. Back up any data in tags that you may need.
          7. Drop it in a later release, once the old code has stopped.
               ALTER TABLE posts DROP COLUMN tags;

      m/2.sql:2: ALTER TABLE posts ALTER urls TYPE varchar[]
        BLOCKS WRITES: It changes urls from text[] to varchar[]. The operation rewrite_type blocks
        writes, and posts has a row count of 12,000,000.
        Safer:
          1. Add urls_new as a plain column that allows nulls.
               ALTER TABLE posts ADD COLUMN urls_new varchar[];
          2. Deploy code that writes to both columns.
          3. Copy urls to urls_new in small batches, and check that every value arrives intact.
          4. Give urls_new the old column's default, constraints and indexes.
          5. Deploy code that no longer uses urls.
          6. Back up any data in urls that you may need.
          7. Drop it in a later release, once the old code has stopped.
               ALTER TABLE posts DROP COLUMN urls;

      4 statements in this release: 2 risky, 0 unchecked, 2 safe.

      """
    expect run_command("m --from 2.sql --rows rows.csv") == CommandResult { exit_code: 1, stdout }
  })
}
