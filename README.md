# migcheck

migcheck tells you, before a release, which of its PostgreSQL migrations could take your site down. It flags each step that would lose data, block writes to a large table, or break code that's still running, and it describes a safer way to make the same change. It works out your schema by reading the migrations in order, and never connects to a database.

The first three sections cover everyday use. After them come [the fine print](#the-fine-print), the checker's [limits](#limits), and [what's proved and what's tested](#whats-proved-and-whats-tested).

## Checking a release
Give it every migration so far, as folders of `.sql` files or as files in order. Name the release's first migration with `--from`, and the ones before it are taken to be *deployed* already. This builds the program and checks the example in this repository:

    stet build
    tmp/main example/migrations --from 2_coupons.sql --rows example/rows.csv

The report begins with this finding:

    example/migrations/2_coupons.sql:5: CREATE INDEX orders_by_coupon ON orders (coupon_id)
      BLOCKS WRITES: It builds the index orders_by_coupon from every row. The operation create_index
      blocks writes, and orders has a row count of 12,000,000.
      Safer:
        1. Build the index concurrently, outside any transaction.
             CREATE INDEX CONCURRENTLY orders_by_coupon ON orders (coupon_id);
        2. If that fails, drop the invalid index that it leaves, and try again.

It ends with a statement that the checker doesn't understand, and the totals:

    example/migrations/3_tidy_users.sql:4: UPDATE users SET email = lower(email)
      UNCHECKED: the checker can't parse this kind of statement. Review it by hand.

    8 statements in this release: 4 risky, 1 unchecked, 3 safe.

Each statement of the release gets one of three verdicts:
- A **safe** statement is one in which the checker found no risk. It's counted, but isn't listed.
- A **risky** statement is listed with what could go wrong, and a safer sequence of steps.
- An **unchecked** statement is one that the checker can't judge, so you have to. It may be SQL that the checker doesn't read, or it may not fit the schema, or it may depend on what an earlier unchecked statement did.

To get a release through, rewrite each listed statement, or review it and [sign it off](#signing-off-a-step). The command exits with 0 if every statement of the release is safe or accepted by a sign-off, and with 1 otherwise. If it refuses its input, it exits with 2, prints no report, and says why on standard error.

| Option | What it gives |
|-|-|
| `--from NAME` | This is the release's first migration, and is required. |
| `--rows PATH` | This CSV has the header `table,rows`, and rows such as `orders,12000000`. A table that isn't listed is taken to be large. |
| `--large N` | A table is large if it has at least this many rows. The default is 100000. |
| `--blocking PATH` | This CSV has the header `operation,blocks_writes`, and rows such as `drop_index,yes`. It overrides [which operations block writes](#which-operations-block-writes). |
| `--explain PATH` | This CSV has the header `file,line,sql`. It says what deployed, unchecked statements [really did](#explaining-a-deployed-statement). |

## What it flags
- A step **loses data** if it drops a table or a column, empties a table with `TRUNCATE`, or changes a column to a type that may not keep every value.
- A step **breaks running code** if it drops or renames a table or a column, gives a column a narrower or different kind of type, makes a column required with nothing to fill it, or drops a unique key.
- A step **blocks writes** if it holds up a large table while it works through the rows. Building an index without `CONCURRENTLY` does that, and so do most changes of type and most new constraints.

A table that's created in the same release has no data or running code yet, so you can change it freely. The exception is a change of type that would block a deployed table with a foreign key to it.

## Signing off a step
Once you've reviewed a statement by hand, say so in a `--` comment that's alone on its line:

    -- migcheck:accept loses-data, breaks-code: unused since May
    ALTER TABLE users DROP COLUMN nick;

Name what you accept, from `loses-data`, `blocks-writes`, `breaks-code` and `unchecked`, and then give your reason. A sign-off covers just the next statement.

A risky statement is *accepted* if its sign-off names every risk of all its findings, and an unchecked one is accepted if it names `unchecked`. An accepted statement is still reported in full, and has its own total:

    db/2_drop.sql:2: ALTER TABLE users DROP COLUMN nick
      ACCEPTED: unused since May
      LOSES DATA, BREAKS RUNNING CODE: It drops nick with all its values.
      ...

    1 statement in this release: 0 risky, 0 unchecked, 0 safe, 1 accepted.

If the sign-off misses a risk, the report has a line such as `NOT ACCEPTED: the sign-off leaves out breaks-code.`, and the statement counts as if it were unsigned.

## The fine print
### Which operations block writes
These operations block writes unless `--blocking` says otherwise.

| Operation | What counts as it |
|-|-|
| `add_computed_column` | a new column that's serial or generated, or has a volatile default |
| `rewrite_type` | any change of type other than loosening a `varchar` or a `numeric`. That includes `varchar[]` to `text[]` and back, though those keep every value |
| `relax_type_with_recheck` | loosening a column that a check uses, or an index with an expression or a `WHERE`, and loosening an indexed column that has a `COLLATE` |
| `set_not_null` | `SET NOT NULL` without a valid `CHECK (… IS NOT NULL)` |
| `create_index`, `add_unique` | an index or a unique key that's added without `CONCURRENTLY` or `USING INDEX`. Primary keys count as unique |
| `add_check`, `add_foreign_key` | a check or a foreign key that's added without `NOT VALID`. A new column's `REFERENCES` counts only if something fills the column or it has a `DEFAULT`, even `NULL` |
| `validate_under_lock` | `VALIDATE CONSTRAINT` after another change in the same transaction or file. Comments, grants and seed rows neither take such a lock nor end one |

A change of type can also block another table. Rewriting a column counts as `add_foreign_key` for each valid foreign key that refers to it, even if the column's own table is new. If any change of type in a statement rewrites the table, each column whose type that statement changes counts as rewritten for this. The warning is about the table that has the foreign key.

These operations don't block by default: `drop_table`, `truncate`, `rename_table`, `add_column`, `add_column_with_default`, `drop_column`, `rename_column`, `relax_type`, `set_not_null_checked`, `alter_default`, `drop_not_null`, `create_index_concurrently`, `drop_index`, `drop_index_concurrently`, `add_unique_using_index`, `add_constraint_not_valid`, `validate_constraint` and `drop_constraint`.

### The SQL that it reads
It reads the common forms of `CREATE TABLE`, `DROP TABLE`, `TRUNCATE`, `CREATE INDEX`, `DROP INDEX`, `BEGIN`, `COMMIT`, `SET lock_timeout` and `SET statement_timeout`. With `ALTER TABLE` it reads renames, adding and dropping columns and constraints, `VALIDATE CONSTRAINT`, and changes to a column's type, default and `NOT NULL`.

It also reads three *safe forms*. They're safe whatever the table's size, so they need no sign-off and aren't listed, even once they're deployed. The earlier statements must have left the tables and columns that they name.

1. A **comment** is like `COMMENT ON TABLE users IS 'text'` or `COMMENT ON COLUMN users.nick IS 'text'`. Its text may be `NULL`.
2. A **grant** is like `GRANT SELECT, INSERT ON users, plans TO reports, web`. It may have any table privileges or `ALL [PRIVILEGES]`, and an optional `TABLE` after `ON`.
3. **Seed rows** are like `INSERT INTO plans (id, name) VALUES (1, 'pro'), (2, NULL)`, with or without the columns. A value is a number, a string, `TRUE`, `FALSE`, `NULL`, a cast of one of those by `::`, `DEFAULT`, `now()` or `CURRENT_TIMESTAMP`. It may end with `ON CONFLICT DO NOTHING`, with or without columns after `CONFLICT`.

Anything else is unchecked, including `INSERT … SELECT`, `DO UPDATE`, `UPDATE`, `DELETE` and `REVOKE`. So is a statement that doesn't fit the schema.

Outside quotes and comments, a backslash that begins a line, after any spaces, begins a psql command. That runs to the end of the line, whatever quotes or semicolons it holds, and its statement ends there and is unchecked. So an unfinished `SELECT` and the `\gexec` below it are one statement.

### What an unchecked statement leaves in doubt
The checker can't know what an unchecked statement did, so it goes by its words. If they could alter a table or an index, then the columns, indexes and constraints that they name are *in doubt* from then on. A later step is unchecked too if something in doubt makes it look less risky than it may be, such as loosening a type that may have changed, or `SET NOT NULL` on a column that may allow nulls again. Other steps are judged as usual.

An unchecked statement that names a function or a procedure which an earlier statement defines also raises the doubts that the definition would raise in its place.

A table or a column that a foreign key names, and that the checker lacks at that point, may exist, as when the migrations began after the database did. So dropping it with `IF EXISTS` is unchecked, and so is `CREATE TABLE IF NOT EXISTS` of it.

### Explaining a deployed statement
The report lists any deployed statements that are unchecked. They don't fail the check by themselves, but their doubts can leave later steps unchecked for good. To say what one really did, without editing its file, give `--explain` a CSV like this:

    file,line,sql
    2_fn.sql,1,
    3_do.sql,4,"ALTER TABLE users ALTER email TYPE text, ADD bio text"

`file` matches a migration as `--from` does. The unchecked statement that begins on that line is replaced by those in `sql`, which may be none, and they count as deployed on that line. The old one is no longer listed, and raises no doubt. A row for a migration of the release is ignored, so you can write it early.

A row is refused, by its `file:line`, if:
- it doesn't match exactly one migration, or repeats another row's place
- the report without `--explain` doesn't list exactly one statement on that line as deployed but unchecked
- that statement, or the row's `sql`, has a quote or a comment that's never closed

### The rules for sign-offs
The reason is the rest of the line. Letter case and the space around the words don't matter, and other comments may come between a sign-off and its statement. Spare words do no harm, and a safe statement stays safe and unlisted. Whether or not a statement is accepted, it changes the schema, takes locks and raises doubts as usual.

The checker refuses these, and gives their `path:line`:
- any other `--` comment that begins with `migcheck:`, such as one with an unknown word, no reason, or SQL before it
- a sign-off inside a statement, a second for one statement, and one with no statement before the next down marker or the end of its file
- a sign-off for a statement with a quote or a comment that's never closed, since that may hide others
- for the same reason, a sign-off for a statement with a backslash that's outside quotes, comments and [psql commands](#the-sql-that-it-reads), as in `SELECT … \gexec` on one line

In [rollbacks](#rollbacks) and deployed migrations, all such comments are ignored.

### The order of the migrations
The checker refuses to guess where a migration goes. It then exits with 2, prints no report, and says how to go on.

- **A folder** is sorted by the numbers in its migrations' names. If it has several, every name must hold a number, and all must have the same text before their first one. A lone `V` or `v` counts as no text. So `hotfix.sql` beside `1_init.sql` is refused.
- **A subfolder** that has a migration, at any depth, is refused. So is one that can't be read, and any link that leads out of the folder, since either may hide one. Other subfolders are skipped.
- **Files that you name** need no numbers, and keep your order, as do folders. But a shell's `db/*.sql` puts 10 before 9, so two are refused if one's path first differs from the next one's in a number that's larger and has more digits. You can still put a late 2 after 3.
- **Down files,** named `down.sql` or `*.down.sql`, are never migrations. They're skipped even if you name them, before the order is looked at, and `--from` can't match one.

A Flyway folder is refused if it has `R__` or `U` files. This checks just its `V` files, in order:

    dir=$(mktemp -d) && cp flyway/V*.sql "$dir" && tmp/main "$dir" --from V2__coupons.sql

It copies them because a shell or `sort -V` would put `V1.1__b.sql` before `V1__a.sql`. If some are in subfolders, add those to the `cp`.

### Rollbacks
A migration may keep its rollback in the same file, under these markers:

| Tool | Up | Down |
|-|-|-|
| goose | `-- +goose Up` | `-- +goose Down` |
| sql-migrate | `-- +migrate Up` | `-- +migrate Down` |
| dbmate | `-- migrate:up` | `-- migrate:down` |

A marker is a `--` comment that's alone on its line. Letter case and the space around its words don't matter, and more words may follow, such as `transaction:false`. It ends a statement that lacks its semicolon.

A rollback runs from a down marker to the next up marker or the end of its file. Its statements aren't judged, listed or counted, whether they're deployed or in the release. All else counts, including what precedes the first marker. A statement with a quote or a comment that's never closed is reported as unchecked even in a rollback, since it may hide an up section. A quote of any kind, or a block comment, that opens in a rollback counts as never closed if it holds a line which would be an up marker. Its statement is then unchecked from its first word to the end of the file.

## Limits
These are the known ways in which the checker gets things wrong. What they say about PostgreSQL hasn't been tried on a running server.

### What can let a risky release pass
**Files and their order**
- Names with the same number go by the rest of the name. So `2_a.sql` is taken to be deployed before `2_b.sql`, even if it was merged later, and after other text than a `V`, `m1.1_b.sql` before `m1_a.sql`.
- A title that begins with a digit is read as part of the version, so `3.1_fix.sql` comes before `3_2fa.sql`.
- A shell's `V*.sql` puts `V1.1__b.sql` before `V1__a.sql`, and that order isn't refused. Name their folder instead.
- If you name several folders, all those before the one that `--from` is in count as deployed, even their newest migrations.
- A folder's other files are skipped in silence, even numbered ones such as `3_c.pgsql` or goose's `4_d.go`.

**Rollbacks**
- Only the markers under [Rollbacks](#rollbacks) are recognized. A `-- down` section or a file named `2_down.sql` is judged as if it ran, since `5_scale_down.sql` must be judged. Once it's deployed, a later `DROP TABLE IF EXISTS` may seem to have nothing to drop.
- Prose can begin a rollback. Even in a goose file, `-- migrate:down is not possible here` hides the statements below it.

**Sign-offs, explanations and psql commands**
- Sign-offs and explanations are taken on trust. `unchecked` accepts whatever the statement does, even a drop that no finding mentions, and a wrong explanation gives a wrong schema.
- A sign-off covers all of a psql command's line, even after `\\`. So one for `\set a 1 \\ DROP TABLE users;` accepts the drop.
- An explanation replaces all of a statement that has a backslash in mid-line, including any other statement that it hides.
- A psql command is known only by its words. What `\i` reads or `\gexec` runs raises no doubt about a table that the statement doesn't name.

**Changes that the checker can't see**
- Doubts come only from the words of the migrations. They miss a change that's made by hand, or by a function that's defined elsewhere. A function counts as defined elsewhere once its definition is explained.
- They also miss a type that's redefined, and a domain that no migration creates, or whose name has no ASCII letter or is longer than 63 bytes.
- `search_path` raises no doubt when two schemas have the table. One that's set outside the migrations isn't allowed for at all, so `DROP TABLE IF EXISTS users` passes if only `app.users` is known.
- `CREATE TABLE IF NOT EXISTS` is taken to make a new table, even if one was given that name at run time, unless the row counts or a foreign key name it.
- A table that's known only from the row counts is taken to have no indexes, so `DROP INDEX IF EXISTS` of its unique one passes.
- A generated column that went with an unchecked `DROP COLUMN … CASCADE` is taken to be still there, so adding it back with `IF NOT EXISTS` passes.
- If a release drops a table, creates it again and then has a `ROLLBACK`, the deployed table is taken to be new. Emptying it or building an index on it then passes.

**Foreign keys**
- A key's target isn't checked. Keys to tables like `auth.users` are common, so a statement with a key to a table or a column that the checker lacks is judged as if that were there.
- Changing a column's type can block a large table that refers to it, with no warning, in three cases:
  - The key came from an unchecked statement, such as one with `MATCH SIMPLE`, and the change is signed off for its other risks.
  - The column's table is new, and the checker lacks the table that refers to it, as it does a partitioned one.
  - The table that refers to it was dropped by an unchecked statement, and made again with `IF NOT EXISTS`.

**Constraints and defaults that break running code**
- A check that only sometimes refuses a row passes, such as `CHECK (a IS NOT NULL OR b IS NOT NULL) NOT VALID`. That's so even if it refuses every insert by running code, as when both columns are new, or when its `OR id < 1000` spares only old rows.
- A check that makes two columns required at once can pass, such as `num_nulls(a, b) = 0` or `coalesce(a <> b, false)`.
- A default that its own constraint refuses passes, such as `DEFAULT ''` with `CHECK (a <> '') NOT VALID`, or a constant one with `UNIQUE` on a small table.
- Dropping a default passes even if a required generated column relies on it.
- Making a unique key deferrable passes, though `ON CONFLICT` on that key then fails.
- PostgreSQL 18's names for `NOT NULL` aren't known. After `DROP CONSTRAINT IF EXISTS t_c_not_null`, a `SET NOT NULL` on `c` passes.

**Rows**
- A step that will merely fail on old rows passes, such as `SET NOT NULL` on a small table's new column that got its default later.
- Copied data isn't followed. Once an `UPDATE` has moved values to a new column, narrowing that column isn't seen to lose them.
- A new table is taken to be empty, even once it's filled. Adding a foreign key from it passes, though that blocks the other table while it reads every row.
- Child tables aren't followed, so a change of type on an empty parent passes even if it rewrites a large child.
- An insert's triggers aren't looked at, and nor are its table's rules or the functions that its defaults and casts call. Seed rows pass even if one of those changes other rows.

**Locks**
- A lock is taken to end with its file. If your tool runs a whole release in one transaction, a `VALIDATE CONSTRAINT` in the next file blocks writes with no warning.
- A quick change holds its table's lock through a later slow step on another table in the same transaction. The finding names only the slow step's table.

### False alarms
- `VALIDATE CONSTRAINT` is flagged even if the change before it only created a table, or was a `DROP TABLE IF EXISTS` with nothing to drop.
- Some seed rows are unchecked: those with a cast such as `::int[][]`, `::int[3]` or `::interval day`, or a string such as `N'x'` or `U&'x'`. So are a comment whose text goes on in a second pair of quotes, and a grant `TO CURRENT_USER`.
- A link that leads out of a folder is refused, even if it's just a linked `README.md`. The checker may read only what its command line names, so it can't tell such a link from a subfolder of migrations.

### Faulty advice
Read the advised SQL before you run it.
- An advised column may differ from the one that you asked for. It loses its `COLLATE`, and `float(24)` becomes `double precision(24)`, which isn't a type.
- Some keywords lose their quotes, such as `"left"`, `"full"` and `"binary"`, which is a syntax error.
- A tab or a line end in a string is replaced with U+FFFD, so an advised check may enforce another rule.
- If a primary key's column has a `NOT VALID` check against nulls, the advice ends with a statement that blocks, and may be the very one that was flagged. Validate the check first.
- The advice for dropping a primary key's column begins with `DROP NOT NULL`, which PostgreSQL refuses while the key is there.

## What's proved, and what's tested
It's proved that every statement which the checker reads in a release gets a verdict, and that the release passes only if each one is safe, or you've signed off all that was found wrong with it. It's also proved that, apart from what you sign off, a release that passes keeps every deployed table and column that the checker knows of, with room for all of its values. Reading your files and their SQL is mostly only tested, and so are doubts and many of the rules for blocking and for required columns. Nothing has been compared with a running PostgreSQL.

### Proved
The proofs are about runs that finish, and take the parser's reading of a statement as given. They're also about *the model*, which is the checker's picture of the schema, and not about your database. So they don't protect a table that the model lacks, or wrongly takes to be new.

- **No text is lost.** A file's tokens are all of its text but spaces and comments. Its statements are exactly those tokens that are outside a rollback, cut at semicolons and markers, and after psql commands. All that's kept of a rollback is a statement with a quote or a comment that counts as never closed. Where a quote or a command ends, which backslashes begin commands, and which comments are markers, is only tested. So is the rule that a rollback's quote or comment can't hide an up marker.
- **Every statement gets a verdict.** One that the parser refuses is unchecked. The files are divided at `--from` with none left out, and a check exits with 0 only if each of the release's statements is safe or accepted.
- **A risky or unchecked statement is accepted just if its sign-off names all that the checker found wrong with it.** The verdicts and findings are those that the release would get unsigned, so an unchecked statement never becomes safe. No sign-off is kept for a statement with a quote or a comment that's never closed, or with a backslash outside quotes, comments and commands. Reading a sign-off, and finding the statement that it belongs to, is only tested.
- **Explanations replace only deployed statements that are unchecked without them,** and never one with a quote or a comment that's never closed. The others all stay, in order. Which statement a row picks, and what it puts there, is only tested.
- **Each statement meets the model that the earlier ones left.** The deployed ones start from an empty model. The release starts from the one that they left, with every table, column and index marked as deployed. A statement that doesn't fit is never partly applied.
- **A verdict leaves out no risk that was found.** A statement that fits the model has a finding for each risky change that the checker sees in it, and no others. On a deployed table, a blocking operation counts as blocking unless the table was counted as small.
- **A comment, a grant or a seed row is safe just if it fits the model,** which must have the tables and columns that it names, and a column for each value. A safe one leaves the model's tables, doubts and lock as they were. Which SQL counts as one of the three is only tested.
- **A statement about new tables is never risky,** except that a change of type may check again a deployed table's foreign key to the new one. A table is new unless it was deployed, whatever it's renamed to. The lock that such a statement takes can still make a later `VALIDATE CONSTRAINT` on a deployed table risky.
- **A release that passes keeps every deployed table and column** in the model, under its name, and with a type that has room for every value of the old one. Only a statement that's accepted by a sign-off with `loses-data`, `breaks-code` or `unchecked` can do otherwise.
- **These are never safe on a deployed table:** dropping, renaming or emptying it, and building an index on it without `CONCURRENTLY` if it's large and that blocks. With `IF NOT EXISTS`, a named index is let off only if the model has it and doesn't doubt it.
- **Nor is an `ALTER TABLE` on it with one action that:**
  - drops, renames or narrows a deployed column, or changes its type while it's in doubt or with a `USING` that's more than a cast
  - adds a `NOT NULL` column with no default, drops the default of a `NOT NULL` or doubted column, or sets `NOT NULL` on a deployed column that may hold nulls, with no check against them
  - on a large table, unless `--blocking` allows it: adds a computed column, rewrites a column, loosens one that an index or a check has to read again, sets `NOT NULL` on one that may hold nulls and has no valid check against them, builds a unique or primary key, or adds a check or a foreign key without `NOT VALID`

  These are only tested: `ADD COLUMN IF NOT EXISTS`, a check or a key in a new column's definition, and a primary key that's added with `USING INDEX`.
- **Nor is an `ALTER TABLE` with one action that rewrites a column which another large, deployed table refers to** by a valid foreign key in the model, unless `--blocking` allows `add_foreign_key`. The column's own table may be new or small. That the model keeps each column under its own name is only tested.
- Every finding has a safer sequence, and the lines for a statement that isn't safe begin by naming it.

### Only tested
Tests check each of the following, but no proof does.

- That a step which isn't safe is reported with *all* of its risks. A sign-off has to name only those that are reported.
- Finding, ordering, refusing and reading the files, and passing their statements on to the check. This is tried on generated folders and command lines.
- Reading the CSVs, what the parser makes of a statement, and that it refuses one that's never closed.
- That a statement which changes or removes rows, or takes a right away, is never read as a comment, a grant or a seed row. This is tried with such SQL put at every place in each form.
- Which comments are sign-offs, which are refused, and which statement each one covers. This is compared with a plain model on generated files.
- That a psql command's statement is unchecked, and that its sign-off never accepts the next line. This is tried with generated text around a backslash.
- That a sign-off adds its line to the report and changes only the totals. This is tried on generated releases.
- That an explained history is what it would be if the files held that SQL. This is tried on generated histories, and refusing a row on examples.
- That what a rollback would do changes nothing in the report. This is tried on generated migrations.
- The rest of what a statement does to the model, and that a harmless one passes. For tables, columns and building indexes, this is compared with a plain model on generated histories.
- Which columns a check makes required. Generated checks on one column are compared with SQL's logic.
- Which spellings name the same type. Pairs of them are compared with a list of the types in PostgreSQL's catalog.
- The names that PostgreSQL makes up for keys, checks and indexes.
- Blocking and required columns in an `ALTER TABLE` with several actions, and the other rules for constraints, foreign keys, dropped indexes and transactions.
- That rewriting a new table's key draws just the warnings about other tables that a deployed one would. This is tried on generated releases, with some steps hidden or rolled back.
- Which foreign keys a statement with several changes of type checks again. This is compared with a plain model on generated statements, also with a rewrite hidden.
- What an unchecked statement puts in doubt. Generated histories have some statements hidden in `DO` blocks or in procedures, and some rolled back, and have to lose no warning that they draw in plain sight.
- That a table or a column which only a foreign key names isn't taken to be absent. This is tried with a key in each place where one can be written.
- That the advised SQL draws no blocking warning from the checker itself.
- The whole report, the exit codes 1 and 2, and a history of 5,000 tables with an insert of a million rows, also with every gap explained and every step signed off. Another such history has a missing key target, a call of a helper and a psql command for each table.

### Neither proved nor tested
- What the checker assumes about PostgreSQL's locks, types and made-up names hasn't been compared with a running server.
- Doubts are a guess from a statement's words, and the [limits](#limits) say what they're known to miss.

[NOTES.md](NOTES.md) has the rules that must always hold, and the finer ones that this page leaves out.
