#!/bin/sh
# Tests each exit code of the built program, $PROGRAM, on real files. It runs in an empty folder.
set -e

expect_run() {
  expected_code=$1 expected_text=$2
  shift 2
  code=0
  "$PROGRAM" "$@" > out 2>&1 || code=$?
  if [ "$code" != "$expected_code" ] || ! grep -qF -- "$expected_text" out; then
    echo "$*: expected $expected_code and '$expected_text', but got $code and: $(cat out)"
    exit 1
  fi
}

mkdir db
echo 'CREATE TABLE users (id int);' > db/9_users.sql
echo 'ALTER TABLE users ALTER id TYPE bigint;' > db/10_widen.sql
printf 'table,rows\nusers,10\n' > rows.csv

expect_run 0 '0 risky, 0 unchecked, 1 safe' db --from 10_widen.sql --rows rows.csv
expect_run 1 'BLOCKS WRITES' db --from 10_widen.sql
expect_run 2 'no such file or folder' missing --from 10_widen.sql
expect_run 0 usage --help

# README.md's command for a Flyway folder. Each step fits only after the one before it.
mkdir flyway
echo 'CREATE TABLE t (a int);' > flyway/V1__init.sql
echo 'CREATE TABLE u (a int);' > flyway/V2__coupons.sql
echo 'ALTER TABLE u RENAME a TO b;' > flyway/V2.1__b.sql
echo 'ALTER TABLE u RENAME b TO c;' > flyway/V2_2__c.sql
echo 'ALTER TABLE u RENAME c TO d;' > flyway/V10__d.sql
echo 'DROP TABLE t;' > flyway/U1__init.sql
echo 'CREATE VIEW v AS SELECT 1;' > flyway/R__views.sql
expect_run 2 'R__views.sql has no number' flyway --from V2__coupons.sql
dir=$(mktemp -d -p .) && cp flyway/V*.sql "$dir"
expect_run 0 '0 risky, 0 unchecked, 4 safe' "$dir" --from V2__coupons.sql

# A link that stays in the folder hides nothing, but one that leaves it may lead to a migration.
mkdir db/meta elsewhere
ln -s .. db/meta/parent
ln -s nowhere db/dangling
ln -s loop db/loop
expect_run 0 '1 safe' db --from 10_widen.sql --rows rows.csv
echo 'DROP TABLE users;' > elsewhere/11_drop.sql
ln -s ../elsewhere db/later
expect_run 2 'db/later may hold a migration' db --from 10_widen.sql --rows rows.csv
rm db/later

mkdir db/11_empty.sql
expect_run 2 'db/11_empty.sql: ' db --from 10_widen.sql --rows rows.csv
