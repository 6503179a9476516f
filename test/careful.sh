#!/bin/sh
# Releases programs that add this package as a user would, and have to prove their own indexing.
set -e
package=$PWD
project=$(mktemp -d)
trap 'rm -rf "$project"' EXIT
cd "$project"
stet new . tool empty
stet add "$package" local/rowcol

# Releases and runs the program on standard input, which has to print the arguments as its lines.
release() {
  cat > src/main.stet <<'END'
must only panic explicitly

import local/rowcol { Table }

fn sales() -> Table<Text, Text, Int> {
  Table.of([
    ("jam", "Jan", 1),
    ("jam", "Mar", 2),
    ("oil", "Feb", 7),
    ("tea", "Feb", 4),
    ("tea", "Jan", 10),
  ])
}

END
  cat >> src/main.stet
  stet release
  out/main > printed
  printf '%s\n' "$@" | diff - printed
}

release 'jam 1 - total 1' 'oil - 7 total 7' 'tea 10 4 total 10' 'Jan 10' 'Feb 7' <<'END'
fn shown(amount: Int?) -> Text {
  if amount is some(n) { "{n}" } else { "-" }
}

fn main() {
  report = sales().report(:all, :listed(["Jan", "Feb"]), max)
  for i, product in report.row_keys {
    var line = copy product
    for j, _ in report.column_keys { line.add(" {shown(report.values[i][j])}") }
    Console.print("{line} total {shown(report.row_totals[i])}")
  }

  for j, month in report.column_keys { Console.print("{month} {shown(report.column_totals[j])}") }
}
END

release 'Feb Jan Mar' 'jam 0 1 2' 'oil 7 0 0' 'tea 4 10 0' <<'END'
fn main() {
  grid = sales().to_grid_filled(0)
  Console.print(grid.column_keys.join(" "))
  for i, product in grid.row_keys {
    var line = copy product
    for j, _ in grid.column_keys { line.add(" {grid.values[i][j]}") }
    Console.print(line)
  }
}
END
