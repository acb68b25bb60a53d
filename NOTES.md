# Notes

## Rules that must always hold
1. Every statement outside a rollback gets a verdict, or else those that explain it do. One that the checker can't parse is reported as unchecked, unless it's deployed and explained. An unchecked statement never counts as safe, even if it's accepted.
2. Each statement is judged against the schema left by all earlier ones. With explanations, that's as if the deployed files held their SQL.
3. A table created in the same release never draws a blocking warning, and I'm never warned of a step that blocks only such tables.
4. I'm always warned of a step that blocks writes to a large table, or to one whose size I didn't give.
5. I'm always warned before data from before the release is dropped, or put in a type that can't hold it.
6. I'm always warned when running code would lose a name that it uses, or have to fill a column that it needn't fill today.
7. Each finding names its statement and gives a safer sequence.
8. What a rollback would do never changes a verdict, a total or the exit code.
9. A folder is checked only if its names settle the place of every migration in it, and none is left out.
10. A release passes only if each statement is safe, or its own sign-off names all that's wrong with it. A sign-off covers one statement, never the one after it, and never hides or changes a finding.
11. Comments, grants and seed rows on my tables need no sign-off, but a statement that changes or removes existing rows, or takes a right away, needs one. A comment, a grant or a seed row on a name that the checker doesn't know is unchecked, even if the name is a view's or an unchecked statement made it, since it may be the only sign that the name exists.

## Other rules
### What counts as risky
- The SQL and the built-in blocking table are those of PostgreSQL 12 and later.
- Running code is taken to use all of the schema from before the release, and none of what the release adds. So dropping or renaming a column added in the same release is safe.
- A drop is flagged even if the table's row count is 0, since counts go stale.
- Row counts use the names from before the release, spelled as in SQL, and follow a table through renames. A name with no schema is in `public`.
- A new constraint breaks running code only if it makes a column required. Other checks, unique keys and foreign keys are judged for blocking alone. A check is taken to do so if a null in that column may be enough to fail it, as with a `coalesce` of that column alone. Your own functions are taken to give null for a null.
- A generated column that's required is taken to break running code if any column that it reads allows nulls.
- A default that calls a function which the checker doesn't know is taken to be volatile. A `USING` that's more than a cast, or a change between types that it can't compare, is taken to lose data. It can't compare `char` with `"char"`, or `bit` with `"bit"`.
- An unchecked statement counts as taking a lock. A lock is taken to last until `COMMIT`, a `CONCURRENTLY` statement or the end of the file. `CONCURRENTLY` after `BEGIN` is unchecked, and so is `ROLLBACK`.
- An expression that's nested hundreds deep is unchecked.

### Files
- A folder's files are sorted by the numbers that begin their names, after an optional V, and then by name, with m9 before m10. Leading zeros count as digits when two operands are compared, so `03.sql` before `2.sql` is refused.
- A subfolder that's named like a migration is refused even if it's empty.
- Letter case doesn't matter in `.sql` or `down.sql`. A down file that you name is never opened, so it needn't exist.
- `--from` matches a migration's path as the report prints it, or its last parts, and has to match exactly one.
- A rollback's quote holds a marker's line even if it closes partway along that line.

### Sign-offs and psql commands
- `migcheck:accept` has no space in it, and needs one after it. A word may be repeated. Text in a string or a block comment is never a sign-off, and is never refused as one.
- A sign-off isn't alone on its line if a block comment or a semicolon comes before it. It's inside a statement until the semicolon, the marker or the psql command that ends that statement. An up marker or a lone semicolon may come between a sign-off and its statement.
- A psql command may follow tabs as well as spaces. A `--` on its line is part of it, and so is never a sign-off.

### Explanations
- The cells of `--explain` are trimmed, like those of the other CSVs.
- A statement in a row's `sql` that's unchecked itself is listed, on the row's line, and raises doubts. A down marker there begins a rollback that ends with the cell.
- A row for the release is ignored even if it repeats another's place, and is refused for that once its migration is deployed. Only a `line` that isn't a number, or a `file` that doesn't match exactly one migration, is refused early.

### Comments, grants and seed rows
- They're safe even if their table or column is in doubt, or the table's size and age are unknown. Seed rows don't add to a table's row count.
- A seed row's number may have a sign, a point and an exponent. An insert is unchecked if its rows differ in length, don't match the columns that it lists, or have more values than the table has columns.

### Names that the model lacks
- `DROP … IF EXISTS` and `CREATE TABLE IF NOT EXISTS` are unchecked if the model lacks the name, but any of these is so:
  - The row counts or an unchecked statement mention it, or it's one that PostgreSQL may have made up for such a statement's key or index.
  - Its table may have been replaced.
  - The model or a foreign key has it in another schema, and an unchecked statement has mentioned `search_path` or may have renamed a schema.
  - The step drops a table, after an `EXECUTE` that may make one.
  - The step drops an index, after an `EXECUTE` that may make or rename one, or after a `ROLLBACK`.
- `ALTER TABLE IF EXISTS` on an unknown table is always unchecked.
- A foreign key shows that its target may exist even if `IF NOT EXISTS` skipped that key. That goes by the full name, so a key to `auth.users` says nothing of `users`. If `IF NOT EXISTS` makes the target after all, it's in doubt.

### Doubts
- An unchecked statement puts things in doubt if it has `ALTER`, `CREATE` or `DROP`, and `TABLE` or `INDEX`, even in a string, unless it's an `INSERT`, `UPDATE`, `DELETE`, `COPY`, `COMMENT`, `GRANT` or `REVOKE` that can't hide another statement. If it renames anything, or drops what could be a table, all of each table that it names is in doubt.
- A function or a procedure is named wherever the first word of its name is, in any schema, and even in a string or a `DROP FUNCTION`. All of its earlier definitions count, under any name that it's been given, and so do the helpers that they name. One whose name has no ASCII letter or digit is taken to be named by every unchecked statement.
- Every table so far is put in doubt by an `EXECUTE` that may alter or drop one or build an index, by renaming a schema, by `ROLLBACK`, and by dropping with `CASCADE` something that tables use, such as a type or a function. After a `ROLLBACK`, its transaction's statements count as unchecked ones.
- After an unchecked statement in the release that may rename a table, every step on the table with the new name, other than a comment, a grant or a seed row, is unchecked, since its size and its age are unknown.
- A doubt follows its column, index or constraint through renames, and lasts until that's dropped, or the statement that raised it is explained. What's added later is in doubt only if its name may already be taken: it has `IF NOT EXISTS` and a name that such a statement mentions, or it has no name and reads a column that's in doubt.
- `CREATE INDEX IF NOT EXISTS` on an index that's in doubt is unchecked even if it's deployed, since it may have built another.
- On a deployed table, adding a column whose type may be a domain is unchecked. So is dropping such a column's default, or giving it the same type again.
- On a new table, doubts and domains count only for a change to the type of a column that a deployed table may refer to, and for the other changes of type in its statement if none is seen to rewrite the table. After a `ROLLBACK`, or an unchecked `REFERENCES` that may join the two tables, that's any of its columns.
