#!/bin/sh
# Checks the log of a program that adds this package as a user would, and doesn't catch a refusal.
set -e
. test/new_project.inc

cat > src/main.stet <<'END'
import local/rowcol { Table }

fn main() {
  _ = sales().report(:listed(["tea", "jam", "tea"]), :listed(["Jan", "Jan"]), max)
}
END
cat "$package/test/sales.inc" >> src/main.stet

stet build -o main
status=0
./main 2> log || status=$?
cat log
test "$status" = 1
grep -qx 'error: the row tea is listed twice' log
