#!/bin/sh
# Checks the log of a program that adds this package as a user would, and doesn't catch a refusal.
set -e
. test/new_project.inc

cat > src/main.stet <<'END'
import local/rowcol { Table }

fn main() {
  sales = Table<Text, Text, Int>.of([
    ("jam", "Jan", 1),
    ("jam", "Mar", 2),
    ("oil", "Feb", 7),
    ("tea", "Feb", 4),
    ("tea", "Jan", 10),
  ])

  _ = sales.report(:listed(["tea", "jam", "tea"]), :listed(["Jan", "Jan"]), max)
}
END

stet build -o main
status=0
./main 2> log || status=$?
cat log
test "$status" = 1
grep -qx 'error: the row tea is listed twice' log
