# migcheck

Reads PostgreSQL migrations in order, tracks the schema, and flags the steps of a release that would lose data, block writes to a large table, or break code that's still running. It never connects to a database.

    stet build
    tmp/main example/migrations --from 2_coupons.sql --rows example/rows.csv

The report begins:

    example/migrations/2_coupons.sql:5: CREATE INDEX orders_by_coupon ON orders (coupon_id)
      BLOCKS WRITES: It builds the index orders_by_coupon from every row. The operation create_index
      blocks writes, and orders has a row count of 12,000,000.
      Safer:
        1. Build the index concurrently, outside any transaction.
             CREATE INDEX CONCURRENTLY orders_by_coupon ON orders (coupon_id);
        2. If that fails, drop the invalid index that it leaves, and try again.

Give it every migration so far, as files in order or as folders of `.sql` files.

| Option | Meaning |
|-|-|
| `--from NAME` | Required. The release's first migration. Those before it are already deployed. |
| `--rows PATH` | A CSV with the header `table,rows`. A table that isn't listed is taken to be large. |
| `--large N` | How many rows make a table large. The default is 100000. |
| `--blocking PATH` | A CSV with the header `operation,blocks_writes` and rows such as `drop_index,yes`. It overrides the defaults below. |

It exits with 0 if the whole release is safe, 1 if any of it is risky or unchecked, and 2 if it can't use its input.

## What it flags
- **Loses data:** dropping a table or a column, `TRUNCATE`, and a change of type that may not keep every value.
- **Breaks running code:** dropping or renaming a table or a column, a narrower or different kind of type, a column that becomes required with nothing to fill it, and dropping a unique key.
- **Blocks writes:** a blocking operation on a large table.

| Blocks by default | What it is |
|-|-|
| `add_computed_column` | a new column that's serial or generated, or has a volatile default |
| `rewrite_type` | any change of type other than loosening a `varchar` or a `numeric` |
| `relax_type_with_recheck` | loosening a type that a check, or an index's expression or `WHERE`, reads |
| `set_not_null` | without a valid `CHECK (… IS NOT NULL)` |
| `create_index`, `add_unique` | without `CONCURRENTLY` or `USING INDEX`. Primary keys count as unique |
| `add_check`, `add_foreign_key` | without `NOT VALID`. Rewriting a column counts as adding again the valid foreign keys that refer to it |
| `validate_under_lock` | `VALIDATE CONSTRAINT` after another change in the same transaction or file |

These don't block by default: `drop_table`, `truncate`, `rename_table`, `add_column`, `add_column_with_default`, `drop_column`, `rename_column`, `relax_type`, `set_not_null_checked`, `alter_default`, `drop_not_null`, `create_index_concurrently`, `drop_index`, `drop_index_concurrently`, `add_unique_using_index`, `add_constraint_not_valid`, `validate_constraint` and `drop_constraint`.

## The SQL that it reads
It reads the common forms of `CREATE TABLE`, `DROP TABLE`, `TRUNCATE`, `CREATE INDEX`, `DROP INDEX`, `BEGIN`, `COMMIT`, `SET lock_timeout` and `SET statement_timeout`. With `ALTER TABLE` it reads renames, adding and dropping columns and constraints, `VALIDATE CONSTRAINT`, and changes to a column's type, default and `NOT NULL`.

Anything else, including `INSERT`, `UPDATE` and `DELETE`, is reported as unchecked, and so is a statement that doesn't fit the schema. The checker can't know what such a statement did, so it goes by its words. If they could alter a table or an index, then the columns, indexes and constraints that they name are *in doubt* from then on. A later step is unchecked too if something in doubt makes it look less risky than it may be, such as loosening a type that may have changed, or `SET NOT NULL` on a column that may allow nulls again. Other steps are judged as usual.

## Rollbacks
A migration may keep its rollback in the same file, under these markers:

| Tool | Up | Down |
|-|-|-|
| goose | `-- +goose Up` | `-- +goose Down` |
| sql-migrate | `-- +migrate Up` | `-- +migrate Down` |
| dbmate | `-- migrate:up` | `-- migrate:down` |

A marker is a `--` comment that's alone on its line. Letter case and the space around its words don't matter, and more words may follow, such as `transaction:false`. It ends a statement that lacks its semicolon.

A rollback runs from a down marker to the next up marker or the end of its file. Its statements aren't judged, listed or counted, whether they're deployed or in the release. All else counts, including what precedes the first marker. A statement with a quote or a comment that's never closed is reported as unchecked even in a rollback, since it may hide an up section.

A rollback marked in any other way, such as by `-- down`, is judged as if it ran. Files named `down.sql` or `*.down.sql` are skipped in a folder, but judged if you name them on the command line.

## What's proved, and what's tested
Proved, for runs that finish:
- Every statement that's found outside a rollback gets a verdict. One that the parser refuses is unchecked, and its release doesn't pass. Finding them is only tested.
- The deployed statements, and the release's, are each judged against the model as the earlier ones left it. A statement that doesn't fit changes no table.
- A table is marked as new when it's created, and no statement changes that mark, not even a rename. A change to a new table is never assessed as a risk of any kind.
- On any other table, a blocking operation is assessed as blocking unless the table was counted as small.
- Dropping or renaming a table or a column that's marked as deployed, or emptying such a table, is always assessed as a risk. So is a change to such a column's type, unless the new type has room for every value of the old one.
- Every finding has a safer sequence, and the lines for a statement that isn't safe begin by naming it.

Only tested:
- Ordering the files, splitting them into statements, and what the parser accepts.
- Telling a rollback from the rest of its file, and that what it would do changes nothing in the report. Both are tried on generated migrations.
- Marking what's deployed when the release begins, what each statement does to the model, which operation it counts as, and gathering its risks into a verdict. For tables, columns and building indexes, this is compared with a plain model on generated histories.
- The rules for required columns, constraints and transactions.
- That the advised SQL draws no blocking warning from the checker itself.
- The whole report, the exit codes, and a history of 5,000 tables.

What the checker assumes about PostgreSQL's locks and types hasn't been compared with a running server.
