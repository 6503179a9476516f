// Checks how long it takes to gather and to add millions of records, and that they come through to
// a report, on real threads. It's a script, since a test's clock is simulated.
import rowcol { Table }
import ../bench/timing { Timing, time_adding, time_gathering }

type Numbers = Table<Int, Int, Int>

// The aim is about 2, and bench/gather measures it. This leaves room for a busy machine, and adding
// the records one by one would still take several times too long.
const max_gathering_slowdown = 3

// The most that adding a long list may take, beside a loop of `add`. bench/add measures it.
const max_adding_slowdown = 2

data OverCap {}

fn sum(a: Int, b: Int) -> Int { a + b }

fn capped_sum(a: Int, b: Int) -> Int {
  if a + b > 10 { fail OverCap {} } else { a + b }
}

fn check(is_true: Bool, rule: Str) {
  Console.print("{if is_true { "ok" } else { "WRONG" }}: {rule}")
  if not is_true { panic("a check failed") }
}

// Whether a cell has this value by its keys, in its row and in its column.
fn holds(table: Numbers, row: Int, column: Int, value: Int) -> Bool {
  table.get(row, column) == value
    and table.row(row)?.get(column) == value
    and table.column(column)?.get(row) == value
}

fn check_whole_job(records: [(Int, Int, Int)]) {
  var table = Numbers.gather(records, sum), is_refused = false
  check(
    table.size == 13_000 and table.cells().all(cell => cell.value == 200),
    "13,000 cells of 200",
  )

  table.add(5, 5, 1, capped_sum) catch OverCap(_) { is_refused = true }
  check(is_refused and holds(table, 5, 5, 200), "an add that fails changes nothing")
  table.add(5, 5, 1, sum)
  check(holds(table, 5, 5, 201), "an add changes its cell")

  report = table.report(:all, :all, sum)
  check(report.row_totals == List.filled_by(1000, row => some(2600 + Int(row == 5))), "row totals")
  check(
    report.column_totals == List.filled_by(13, column => some(200_000 + Int(column == 5))),
    "column totals",
  )
  check(report.grand_total == 2_600_001 and report.not_shown == 0, "the grand total")
}

fn check_gathering(name: Str, records: [(Int, Int, Int)], cell_count: Int) {
  check_timing("gathering {name}", time_gathering(records), cell_count, max_gathering_slowdown)
}

fn check_adding(name: Str, cells: [(Int, Int, Int)], records: [(Int, Int, Int)], new_count: Int) {
  check_timing("adding {name}", time_adding(cells, records), new_count, max_adding_slowdown)
}

fn check_timing(name: Str, timing: Timing, new_count: Int, max_slowdown: Int) {
  Timing { time, baseline, new_cells } = timing
  check(new_cells == new_count, "{name} makes {new_count} cells")
  check(time <= baseline * max_slowdown, "{name}, {time} against {baseline}")
}

fn main() {
  repeats = List.filled_by(2_600_000, n => (n % 1000, n % 13, 1))
  check_whole_job(repeats)
  check_gathering("mostly repeats", repeats, 13_000)
  check_adding("mostly repeats", repeats[..1000], repeats, 12_000)

  distinct = List.filled_by(2_000_000, n => (n / 1000, n % 1000, 1))
  check_gathering("no repeats", distinct, 2_000_000)
  check_adding("no repeats", distinct[..1_000_000], distinct, 1_000_000)
}
