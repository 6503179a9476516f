#!/bin/sh
# Releases programs that add this package as a user would, and have to prove their own indexing.
set -e
. test/new_project.inc

# Releases and runs the program on standard input, which has to print the arguments as its lines.
release() {
  cat > src/main.stet <<'END'
must only panic explicitly

import local/rowcol { Grid, Report, Table }

END
  cat "$package/test/sales.inc" - >> src/main.stet
  stet release
  out/main > printed
  printf '%s\n' "$@" | diff - printed
}

release 'jam 1 - total 1' 'oil - 7 total 7' 'tea 10 4 total 10' 'Jan 10' 'Feb 7' <<'END'
fn shown(amount: Int?) -> Text {
  if amount is some(n) { "{n}" } else { "-" }
}

fn main() {
  report = sales().report(:all, :listed(["Jan", "Feb"]), max)
  for i, product in report.row_keys {
    var line = copy product
    for j, _ in report.column_keys { line.add(" {shown(report.values[i][j])}") }
    Console.print("{line} total {shown(report.row_totals[i])}")
  }

  for j, month in report.column_keys { Console.print("{month} {shown(report.column_totals[j])}") }
}
END

release 'Feb Jan Mar' 'jam 0 1 2' 'oil 7 0 0' 'tea 4 10 0' <<'END'
fn main() {
  grid = sales().to_grid_filled(0)
  Console.print(grid.column_keys.join(" "))
  for i, product in grid.row_keys {
    var line = copy product
    for j, _ in grid.column_keys { line.add(" {grid.values[i][j]}") }
    Console.print(line)
  }
}
END

# The same goes for every call that lays a table out, walked in any order. It mustn't depend on the
# package's proofs, so these are types and functions that those don't cover.
release 'called' 'called' 'called' '40 reads' <<'END'
type Sku { id: Int }
Sku is Ordered

data TooHigh {}

fn read_report<R: Key + Ordered + Copy + Owned, C: Key + Ordered + Copy + Owned, V: Copy + Owned, E>(
  edit reads: Int,
  table: Table<R, C, V>,
  combine: fn(take V, V) -> V fails E,
) {
  report = table.report(:all, :all, combine) catch _ { panic("nothing fails") }
  for j, _ in report.column_keys {
    count(edit reads, report.column_totals[j])
    for i in reverse 0..report.row_keys.size { count(edit reads, report.values[i][j]) }
  }

  for i, line in report.values {
    count(edit reads, (report.row_keys[i], report.row_totals[i]))
    for j, _ in line { count(edit reads, report.column_keys[j]) }
  }
}

fn read_grids<R: Key + Ordered + Copy + Owned, C: Key + Ordered + Copy + Owned, V: Copy + Owned>(
  edit reads: Int,
  table: Table<R, C, V>,
  blank: V,
) {
  (gapped, filled) = (table.to_grid(), table.to_grid_filled(blank))
  for j, _ in gapped.column_keys {
    for i, _ in gapped.row_keys { count(edit reads, gapped.values[i][j]) }
  }

  for i, line in filled.values {
    for j, _ in line { count(edit reads, (filled.row_keys[i], filled.column_keys[j])) }
  }
}

fn count<T>(edit reads: Int, _item: T) { reads += 1 }

fn main() {
  prices = Table<Sku, (Int, Text), F64>.of([
    (Sku { id: 1 }, (2026, "Jan"), 1.5),
    (Sku { id: 1 }, (2026, "Feb"), 2.5),
    (Sku { id: 2 }, (2026, "Jan"), 3.5),
  ])

  var reads = 0
  read_report(edit reads, prices, (a, b) => {
    Console.print("called")
    if a > 100.0 { fail TooHigh {} }
    a + b
  })

  read_grids(edit reads, prices, 0.0)
  read_grids(edit reads, sales().map((_, _, amount) => "{amount}").transposed(), "")
  read_grids(edit reads, Table<u8, Bool, ()>.of([(1, true, ())]), ())
  Console.print("{reads} reads")
}
END

# A function that's passed a report or a grid says what it needs, as README.md advises.
release 'jam 2' 'oil 7' 'tea 10' 'Feb 0' 'Jan 1' 'Mar 2' <<'END'
fn print_totals(report: Report<Text, Text, Int>) {
  require report.is_aligned()

  for at, product in report.row_keys { Console.print("{product} {report.row_totals[at] else 0}") }
}

fn print_first_row(grid: Grid<Text, Text, Int>) {
  require grid.is_aligned()

  if grid.row_keys.is_empty() { return }
  for at, month in grid.column_keys { Console.print("{month} {grid.values[0][at]}") }
}

fn main() {
  print_totals(sales().report(:all, :all, max))
  print_first_row(sales().to_grid_filled(0))
}
END
