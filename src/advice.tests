import ./fixtures { review_of }

// Returns the SQL that's advised in place of the release's last statement.
fn advised(release: Str) -> List<Text> {
  some(:risky(findings)) = review_of(release).release.last()?.verdict else panic("it's risky")
  findings.flat_map(finding => safer_sequence(finding.effect)).filter_map(step => step.command?.sql)
}

test "a rename keeps the old column until nothing uses it" {
  expect advised(`alter table big rename name to "order"`)
    == [`ALTER TABLE big ADD COLUMN "order" varchar(20)`, "ALTER TABLE big DROP COLUMN name"]
}

test "a new type goes in a new column, and the old one stops being required" {
  expect advised("alter table big alter id type int8") == [
    "ALTER TABLE big ADD COLUMN id_new bigint",
    "ALTER TABLE big ALTER COLUMN id DROP NOT NULL",
    "ALTER TABLE big DROP COLUMN id",
  ]
}

test "a required column is added empty, filled and then required" {
  expect advised("alter table big add a uuid not null default gen_random_uuid()") == [
    "ALTER TABLE big ADD COLUMN a uuid",
    "ALTER TABLE big ALTER COLUMN a SET DEFAULT gen_random_uuid()",
    "ALTER TABLE big ADD CONSTRAINT a_required CHECK (a IS NOT NULL) NOT VALID",
    "ALTER TABLE big VALIDATE CONSTRAINT a_required",
    "ALTER TABLE big ALTER COLUMN a SET NOT NULL",
  ]
}
