#!/bin/sh
# Runs the built program on a long history with many rollbacks and unchecked statements, and on
# statements that are huge or deeply nested.
set -e

mkdir db
awk 'BEGIN {
  for (i = 1; i <= 5000; i++) {
    file = "db/" i "_table.sql"
    print "CREATE TABLE t" i " (id serial PRIMARY KEY, a text, b int REFERENCES t1);" > file
    print "CREATE INDEX ON t" i " (a);" > file
    print "ALTER TABLE t" i " OWNER TO app;" > file
    print "-- +goose Down\nDROP TABLE t" i ";" > file
    close(file)
    print "CREATE INDEX ON t" i " (b); ALTER TABLE t" i " DROP a;" > "db/5001_release.sql"
  }

  file = "db/5002_odd.sql"
  for (i = 1; i <= 100000; i++) print "-- migrate:down\nDROP TABLE t1\n-- migrate:up" > file
  printf "INSERT INTO t1 (b) VALUES (0)" > file
  for (i = 1; i <= 1000000; i++) printf ", (%d)", i > file
  printf "; ALTER TABLE t1 ADD c int DEFAULT 0" > file
  for (i = 1; i <= 1000000; i++) printf " + 1" > file
  printf "; ALTER TABLE t1 ADD d int DEFAULT " > file
  for (i = 1; i <= 1000000; i++) printf "(" > file
}'

code=0
"$PROGRAM" db --from 5001_release.sql > out || code=$?
test "$code" = 1
test "$(tail -n 1 out)" = '10,003 statements in this release: 10,000 risky, 1 unchecked, 2 safe.'

# The same history with every gap explained, and the same release with every statement signed off.
awk 'BEGIN {
  print "file,line,sql" > "explain.csv"
  for (i = 1; i <= 5000; i++) {
    print i "_table.sql,3,ALTER TABLE t" i " ADD e int" > "explain.csv"
    file = "db/5001_release.sql"
    print "-- migcheck:accept blocks-writes: at night\nCREATE INDEX ON t" i " (e);" > file
    print "-- migcheck:accept loses-data, breaks-code: unused\nALTER TABLE t" i " DROP a;" > file
  }
}'
awk '/^INSERT/ {
  sub(/; ALTER TABLE t1 ADD d/, ";\n-- migcheck:accept unchecked: deep\nALTER TABLE t1 ADD d")
  print "-- migcheck:accept unchecked: seed data"
} 1' db/5002_odd.sql > signed
mv signed db/5002_odd.sql

"$PROGRAM" db --from 5001_release.sql --explain explain.csv > out
test "$(head -n 1 out)" = 'db/5001_release.sql:2: CREATE INDEX ON t1 (e)'
test "$(tail -n 1 out)" = \
  '10,003 statements in this release: 0 risky, 0 unchecked, 2 safe, 10,001 accepted.'

# A long history in which each table has a key to one that's missing, and is then given to a helper.
mkdir helped
awk 'BEGIN {
  file = "helped/1.sql"
  for (i = 1; i <= 5000; i++) {
    if (i % 50 == 1) {
      print "CREATE OR REPLACE FUNCTION widen(t text) RETURNS void AS $$ BEGIN" > file
      print "EXECUTE format($q$ALTER TABLE %I ALTER a TYPE text$q$, t); END $$;" > file
    }

    print "CREATE TABLE t" i " (a varchar(5), b int REFERENCES old" i " (id));" > file
    print "SELECT widen($$t" i "$$)\n\\g" > file
    print "ALTER TABLE t" i " ALTER a TYPE varchar(9); DROP TABLE IF EXISTS old" i ";" > "helped/2.sql"
  }
}'

code=0
"$PROGRAM" helped --from 2.sql > out || code=$?
test "$code" = 1
test "$(tail -n 1 out)" = '10,000 statements in this release: 0 risky, 10,000 unchecked, 0 safe.'
