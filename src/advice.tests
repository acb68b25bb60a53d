import ./fixtures { last_verdict, review_of, verdicts }

// Returns the SQL that's advised in place of the release's last statement.
fn advised(release: Str, deployed: Str = "") -> List<Text> {
  :risky(findings) = last_verdict(review_of(release, deployed)) else panic("it's risky")
  findings.flat_map(finding => safer_sequence(finding.effect)).filter_map(step => step.command?.sql)
}

test "a rename keeps the old column until nothing uses it" {
  expect advised(`alter table big rename name to "order"`)
    == [`ALTER TABLE big ADD COLUMN "order" varchar(20)`, "ALTER TABLE big DROP COLUMN name"]
}

test "a new type goes in a new column, and the old one stops being required" {
  expect advised("alter table big alter id type int8") == [
    "ALTER TABLE big ADD COLUMN id_new bigint",
    "ALTER TABLE big ALTER COLUMN id DROP NOT NULL",
    "ALTER TABLE big DROP COLUMN id",
  ]
}

test "a required column is added empty, filled and then required" {
  expect advised("alter table big add a uuid not null default gen_random_uuid()") == [
    "ALTER TABLE big ADD COLUMN a uuid",
    "ALTER TABLE big ALTER COLUMN a SET DEFAULT gen_random_uuid()",
    "ALTER TABLE big ADD CONSTRAINT a_required CHECK (a IS NOT NULL) NOT VALID",
    "ALTER TABLE big VALIDATE CONSTRAINT a_required",
    "ALTER TABLE big ALTER COLUMN a SET NOT NULL",
  ]
}

test "a key is built as an index first" {
  expect advised("alter table big add unique (id, name) deferrable") == [
    "CREATE UNIQUE INDEX CONCURRENTLY big_id_name_key ON big (id, name)",
    "ALTER TABLE big ADD CONSTRAINT big_id_name_key UNIQUE USING INDEX big_id_name_key deferrable",
  ]
}

test "the checker understands its own advice, and none of it blocks" {
  risky = each(
    "drop table big",
    "drop index i",
    "create unique index on big (lower(name)) where id > 0",
    "alter table big drop id",
    "alter table big drop constraint k",
    `alter table big rename id to "Key"`,
    "alter table big alter name type varchar(5)",
    "alter table big alter name set not null",
    "alter table big alter plan drop default",
    "alter table big add a int not null",
    "alter table big add a bigserial",
    "alter table big add primary key (id, name)",
    "alter table big add primary key using index i",
    "alter table big add check (name is not null)",
    "alter table big add foreign key (id) references small on delete cascade deferrable",
  )
  var deployed =
    "create unique index i on big (name); alter table big add constraint k unique (plan);"
  steps = advised(risky, deployed)
  expect not steps.is_empty()
  for sql in steps {
    verdict = verdicts(sql, deployed)
    expect verdict != "unchecked" and not verdict.contains("blocks")
    deployed += "{sql};"
  }
}
