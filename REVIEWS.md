# Reviews
Each review is as it was written. Since then, bugs 1, 9, 10 and 11 have been fixed, though the statement with bug 1's key still passes, as README.md's limits say. A psql command, or the `\.` that ends a `COPY`'s data, is no longer joined to the statement after it. The rest is open.

## 2027-01-07, at f271a2b
I read all of the code and its claims, and ran the built program on:
- comments, grants and seed rows with odd strings, numbers, casts and names
- sign-offs together with doubts, `ROLLBACK`, foreign keys, checks and generated columns
- `--explain` rows that repeat, miss, or hold a rollback, `--blocking` tables, and row counts on each side of the limit
- odd file names, links, repeated operands, a pipe, text that isn't UTF-8, and broken row counts
- 30,000 random histories with damaged SQL, none of which made it panic
- 500,000 inserts, 100,000 sign-offs, a 25 MB string and 1,500 columns, each in a second or less. Histories of 5,000, 10,000 and 20,000 tables took 2, 9 and 33 s.

No PostgreSQL server was run, so what's said here about PostgreSQL is from knowledge of it.

Below, "deployed" is `m/1.sql`, "release" is `m/2.sql`, and the command is `tmp/main m --from 2.sql`. Where `users` isn't defined, the deployed file begins with `CREATE TABLE users (id bigint PRIMARY KEY, email varchar(255), nick text);`. Rules are those of NOTES.md.

### Bugs, worst first
1. **Dropping a table that's known only from a foreign key passes as safe.**

       -- deployed
       CREATE TABLE profiles (account_id int REFERENCES accounts (id));
       -- release
       DROP TABLE IF EXISTS accounts CASCADE;

   - Right: exit 1. The deployed statement shows that `accounts` exists, as when the migrations began after the database did. It doesn't fit the schema, so README.md makes it unchecked, and rule 5 demands a warning for the drop. With `COMMENT ON TABLE accounts IS 'x'` as the only sign of that table, the drop is unchecked.
   - Seen: `1 safe`, exit 0, and nothing is listed. The release `CREATE TABLE IF NOT EXISTS accounts (id int, email text); ALTER TABLE accounts DROP email;` passes too. So does a foreign key in the release to a table that was dropped, or to a column that never existed.

2. **A signed change of type blocks a large table with no warning, if the foreign key came from an unchecked statement.** The row counts are `plans,10` and `orders,12000000`.

       -- deployed
       CREATE TABLE plans (id bigint PRIMARY KEY);
       CREATE TABLE orders (plan_id bigint);
       ALTER TABLE orders ADD FOREIGN KEY (plan_id) REFERENCES plans MATCH SIMPLE;
       -- release
       -- migcheck:accept loses-data, breaks-code: ids are small
       ALTER TABLE plans ALTER id TYPE int;

   - Right: exit 1, as unchecked or as blocking `orders`. See rules 4 and 11, and README.md: a step is unchecked if a doubt makes it look less risky than it may be. Without `MATCH SIMPLE` it's `NOT ACCEPTED: the sign-off leaves out blocks-writes`, and the milder `TYPE numeric` is unchecked.
   - Seen: `ACCEPTED`, exit 0, and no finding about `orders`.

3. **A check that makes two columns required passes as safe.**

       -- release
       ALTER TABLE users ADD CHECK (num_nulls(email, nick) = 0) NOT VALID;

   - Right: it breaks running code, by rule 6. It refuses every null in either column, so it isn't README.md's "check that only sometimes refuses a row". `num_nulls(email) = 0` is flagged.
   - Seen: `1 safe`, exit 0. The same goes for `num_nonnulls(email, nick) = 2` and `coalesce(email <> nick, false)`.

4. **Dropping a default that a required generated column relies on passes as safe.**

       -- deployed
       CREATE TABLE items (qty int DEFAULT 1, total int GENERATED ALWAYS AS (qty * 5) STORED NOT NULL);
       -- release
       ALTER TABLE items ALTER qty DROP DEFAULT;

   - Right: it breaks running code, by rule 6. An insert that leaves out `qty` works today, and fails afterwards.
   - Seen: `1 safe`, exit 0.

5. **After a replacement is rolled back, the deployed table is taken to be new.**

       -- release
       BEGIN;
       -- migcheck:accept loses-data, breaks-code: dry run
       DROP TABLE users;
       CREATE TABLE users (id int);
       -- migcheck:accept unchecked: dry run
       ROLLBACK;
       TRUNCATE users;

   - Right: exit 1. The `TRUNCATE` empties the deployed table, and has no sign-off (rules 5 and 11).
   - Seen: `3 safe, 2 accepted`, exit 0. An index built on `users` there passes too.

6. **Creating a table draws a blocking warning for the step after it.**

       -- deployed
       ALTER TABLE users ADD CONSTRAINT c CHECK (email <> '') NOT VALID;
       -- release
       CREATE TABLE audit (id int);
       ALTER TABLE users VALIDATE CONSTRAINT c;

   - Right: both are safe, by SPEC.md and rule 3, since the only lock that blocks writes is on the new table. README.md's row for `validate_under_lock` says "after another change", so one of the two has to give way.
   - Seen: `BLOCKS WRITES`, exit 1. A `DROP TABLE IF EXISTS` with nothing to drop has the same effect.

7. **The advised SQL doesn't always make the same column.**
   - Input: `ALTER TABLE users ADD s text COLLATE "C" NOT NULL;` and `ALTER TABLE users ADD f float(24) DEFAULT random();`
   - Right: a safer sequence that runs, and ends with the column that was asked for (rule 7).
   - Seen: `ADD COLUMN s text`, with no step that gives the collation, and `ADD COLUMN f double precision(24)`, which isn't a type.

8. **Some seed rows still need a sign-off.**
   - Input: an `INSERT … VALUES` with `'{{1}}'::int[][]`, `'{1}'::int[3]` or `'1'::interval day`.
   - Right: safe, since each is a string cast by `::` (README.md, and rule 14).
   - Seen: unchecked, exit 1. So are the strings `N'x'` and `U&'x'`, a comment's text that's continued in a second pair of quotes on the next line, and a grant `TO CURRENT_USER`, though the owner may not have meant those.

### For the owner to decide
These may be deliberate, but each can hurt. I ran them all, and each exits with 0.

Not among README.md's limits:
- **Prose can begin a rollback.** In a goose file, `-- migrate:down is not possible for this one` hides the `DROP TABLE users` below it, which goose would run. The report says `0 statements`.
- **A folder's other files are skipped in silence,** even if they're numbered like `3_c.pgsql` or goose's `4_d.go`.
- **A title that begins with a digit is read as part of the version.** `3.1_fix.sql` sorts before `3_2fa.sql`, though after `3_mfa.sql`. So `--from 3_2fa.sql` takes the fix to be deployed.
- **Child tables aren't followed.** After `CREATE TABLE logs_2026 () INHERITS (logs)`, with the counts `logs,0` and `logs_2026,50000000`, a change of type on `logs` is safe, though it rewrites the child.
- **Copied data isn't followed.** Once a signed `UPDATE` has copied a column to a new one, and a signed `DROP` has removed the old one, cutting the new one to three characters is safe on a small table.
- **A default that its own constraint refuses passes.** `ADD country text NOT NULL DEFAULT ''` and then `CHECK (country <> '') NOT VALID` fail every insert by running code. A constant default with `UNIQUE`, on a small table, fails all but one.
- **The statement after `COPY … FROM stdin` is joined to its data.** So an `unchecked` sign-off for the data also accepts a `DROP TABLE` after the `\.` line.

Already among them:
- `CHECK (email IS NOT NULL OR id < 1000) NOT VALID` only sometimes refuses a row. But that's a usual way to spare old rows, and it makes `email` required in every new one.
- An `unchecked` sign-off for `ALTER TABLE users SET (fillfactor = 90), DROP nick` accepts the drop, and no finding mentions it.
- A deployed `-- down` section that drops `users` lets a later `DROP TABLE IF EXISTS users` pass.
- `--from 2_b.sql` takes `2_a.sql` to be deployed, even if it was merged later.
- A `VALIDATE CONSTRAINT` in the file after its `ADD CONSTRAINT` is safe, even if the tool runs both in one transaction.
- A seed row is safe on a table that the history gives an insert trigger.

## 2027-01-07, a second review, at 25ecdb2
The code hasn't changed since the review above, so its bugs stand. I read the code again, and ran the built program on:
- array types, `ALTER TABLE`s whose actions affect each other, partitioned tables, helper functions and psql commands
- the advised SQL, for primary keys, keywords as names, and odd strings
- 13,000 random histories, with each statement in turn hidden in a `DO` block. The only lost warnings were those of bug 13.
- CSVs with a byte order mark, CR line ends, UTF-16, a Latin-1 file name, several folders and a full disk
- 10,000 migrations with an explanation each (7 s), and 200,000 updates, a `COPY` of a million rows and a check with 100,000 values (each under a second)

Again no PostgreSQL server was run. What's said about it is from knowledge, and bugs 10 and 11 and parts of 15 rest on that alone. The files, the command and `users` are as above.

### Bugs, worst first
9. **A helper that's defined before its table lets a loss of data pass.**

       -- deployed
       CREATE FUNCTION widen(t text) RETURNS void LANGUAGE plpgsql AS
         $$ BEGIN EXECUTE format('ALTER TABLE %I ALTER total TYPE numeric(12,4)', t); END $$;
       CREATE TABLE orders (total numeric(10,2));
       SELECT widen('orders');
       -- release
       ALTER TABLE orders ALTER total TYPE numeric(14,2);

   - Right: exit 1, by rules 4 and 5. The release rewrites `orders`, and rounds every total from four places to two. README.md excuses a function that's "defined elsewhere", but this one is in the migrations. With the table made before the function, the release is unchecked.
   - Seen: `1 safe`, exit 0.

10. **Changing `varchar[]` to `text[]` passes on a large table.** The row count is `posts,12000000`.

        -- deployed
        CREATE TABLE posts (tags varchar[]);
        -- release
        ALTER TABLE posts ALTER tags TYPE text[];

    - Right: it blocks writes, by rule 4 and README.md's `rewrite_type`. Each stored array holds its element type, so PostgreSQL rewrites the table. From `varchar(20)[]` it's flagged.
    - Seen: `1 safe`, exit 0. The reverse change passes too, and so does `char` to `"char"`, which keeps only one byte of each value.

11. **Loosening a key while its small table is rewritten blocks a large table with no warning.** The row counts are `plans,10` and `orders,12000000`.

        -- deployed
        CREATE TABLE plans (code varchar(10) PRIMARY KEY, price int);
        CREATE TABLE orders (code varchar(10) REFERENCES plans);
        -- release
        ALTER TABLE plans ALTER code TYPE varchar(20), ALTER price TYPE bigint;

    - Right: it blocks `orders`, by rule 4. PostgreSQL adds the foreign key again when `code` changes type, and skips reading `orders` only if the statement rewrites neither table. As two statements, these would be safe.
    - Seen: `1 safe`, exit 0.

12. **Rewriting a new table's key passes if the table that refers to it is partitioned.** The row count is `events,12000000`.

        -- deployed
        CREATE TABLE events (kind int, day date) PARTITION BY RANGE (day);
        -- release
        CREATE TABLE kinds (id int PRIMARY KEY);
        -- migcheck:accept unchecked: quiet hour
        ALTER TABLE events ADD FOREIGN KEY (kind) REFERENCES kinds;
        ALTER TABLE kinds ALTER id TYPE bigint;

    - Right: exit 1. The last statement checks all of `events` again, and has no sign-off (rules 4 and 11). NOTES.md says that doubts count here, after "an unchecked `REFERENCES` that may join the two tables". Without `PARTITION BY`, it's flagged.
    - Seen: `2 safe, 1 accepted`, exit 0.

13. **A generated column that went with an unchecked drop is taken to be still there.**

        -- deployed
        CREATE TABLE posts (title text, body text, search text GENERATED ALWAYS AS (lower(body)) STORED);
        DO $$ BEGIN ALTER TABLE posts DROP COLUMN body CASCADE; END $$;
        -- release
        ALTER TABLE posts ADD COLUMN IF NOT EXISTS search text GENERATED ALWAYS AS (lower(title)) STORED;

    - Right: exit 1, by rule 4, since the release adds `search` again and rewrites `posts`. With the drop outside the `DO` block, it's `BLOCKS WRITES`.
    - Seen: `1 safe`, exit 0. Adding it back as `NOT NULL` or `UNIQUE` passes too.

14. **A foreign key is missed if its table was made again after an unchecked drop.** The row counts are `plans,10` and `orders,12000000`.

        -- deployed
        CREATE TABLE plans (id int PRIMARY KEY);
        CREATE TABLE orders (id int);
        DO $$ BEGIN DROP TABLE orders; END $$;
        CREATE TABLE IF NOT EXISTS orders (plan_id int REFERENCES plans);
        -- release
        ALTER TABLE plans ALTER id TYPE bigint;

    - Right: exit 1, by rule 4. With the drop outside the `DO` block, it's flagged as blocking `orders`.
    - Seen: `1 safe`, exit 0.

15. **More advice that isn't safer, or doesn't run.** Each should give a safer sequence that runs and has the same result (rule 7).
    - **It advises the very statement that it flags.** Deploy `CREATE TABLE t (id bigint)`, a `CHECK (id IS NOT NULL) NOT VALID` on it, and `CREATE UNIQUE INDEX t_pkey ON t (id)`. Then `ALTER TABLE t ADD CONSTRAINT t_pkey PRIMARY KEY USING INDEX t_pkey` is rightly `BLOCKS WRITES`, but its one safer step is that same statement. The advice for `ADD PRIMARY KEY (id)` ends with such a step too. Neither says to validate the check first, which makes it safe.
    - **Some keywords lose their quotes.** `ALTER TABLE users ADD "left" int NOT NULL` is advised as `ADD COLUMN left integer`, which is a syntax error. So are `"right"`, `"full"`, `"binary"`, `"authorization"` and `"collation"`.
    - **A string's tabs and line ends are replaced.** With a real tab and line end in `ADD CHECK (nick !~ '[…]')`, the advised check has U+FFFD for each. It's valid SQL, but enforces another rule.
    - **A primary key is told to allow nulls.** The first step for `ALTER TABLE users DROP id` is `ALTER COLUMN id DROP NOT NULL`, which PostgreSQL refuses while the key is there.

### For the owner to decide
I ran these too, and each exits with 0.

Not among README.md's limits:
- **A lock that's held through another table's slow step isn't reported.** After `ALTER TABLE users ADD bio text`, a signed `CREATE INDEX` on a large `archive` in the same transaction blocks `users` for the whole build. The finding names only `archive`.
- **A new table is taken to be empty, even once it's filled.** After a signed `INSERT INTO profiles SELECT … FROM users`, adding a foreign key from the new `profiles` to `users` is safe. It blocks writes to `users` while it reads every copied row.
- **A psql command is joined to the statement after it,** like `COPY`'s data. An `unchecked` sign-off for `\set ON_ERROR_STOP on` also accepts a `DROP TABLE users` on the next line.
- **A `search_path` that's set outside the migrations isn't allowed for.** With only `app.users` in the history and the row counts, `DROP TABLE IF EXISTS users` is safe.
- **A table that's known only from the row counts has no indexes.** With `legacy` listed there, `DROP INDEX IF EXISTS legacy_email_idx` is safe, though it may be a unique one.
- **Making a unique key deferrable passes.** After `ADD CONSTRAINT i UNIQUE USING INDEX i DEFERRABLE`, running code's `ON CONFLICT` on that key fails.
- **With several folders, all of an earlier one counts as deployed.** `core plug --from 3_c.sql` never judges `core/4_d.sql` if `3_c.sql` is in `plug`.
- **PostgreSQL 18's names for `NOT NULL` aren't known.** After a deployed `DROP CONSTRAINT IF EXISTS t_c_not_null`, a `SET NOT NULL` on `c` is safe.

Already among them:
- `ADD a int, ADD b int, ADD CHECK (a IS NOT NULL OR b IS NOT NULL) NOT VALID` only sometimes refuses a row. But both columns are new, so it refuses every insert by running code.
