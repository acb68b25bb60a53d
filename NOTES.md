# Notes

## Open questions about the spec
- **Which database?** The spec doesn't say. The SQL and the built-in blocking table are those of PostgreSQL 12 and later.
- **Where does a release begin?** The user has to say, with `--from`. There's no default, since taking the whole history as one release would make every table new and every step safe.
- **How large is large?** 100,000 rows or more, unless `--large` says otherwise.
- **Should an unchecked statement that's already deployed fail the check?** It's reported as unchecked, but leaves the exit code alone. Otherwise one old `CREATE FUNCTION` would fail every later release.

## Rules that must always hold
1. A statement that the checker can't parse is reported as unchecked, and never passed as safe.
2. Each statement is judged against the schema left by all earlier ones.
3. A table created in the same release never draws a blocking warning.
4. I'm always warned of a step that blocks writes to a large table, or to one whose size I didn't give.
5. I'm always warned before data from before the release is dropped, or put in a type that can't hold it.
6. I'm always warned when running code would lose a name that it uses, or have to fill a column that it needn't fill today.
7. Each finding names its statement and gives a safer sequence.
