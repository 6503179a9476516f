// Takes millions of records through to a report, on real threads, and checks how long gathering
// and adding them take. It's a script, since a test's clock is simulated.
import rowcol { Table }

type Numbers = Table<Int, Int, Int>

// The aim is about 2, and bench/gather measures it. This leaves room for a busy machine, and adding
// the records one by one would still take several times too long.
const max_slowdown = 3

// The most that adding a long list may take, beside a loop of `add`. bench/add measures it.
const max_adding_slowdown = 2

data OverCap {}

fn sum(a: Int, b: Int) -> Int { a + b }

fn capped_sum(a: Int, b: Int) -> Int {
  if a + b > 10 { fail OverCap {} } else { a + b }
}

fn check(is_true: Bool, rule: Str) {
  Console.print("{if is_true { "ok" } else { "WRONG" }}: {rule}")
  if not is_true { panic("a check failed") }
}

// Whether a cell has this value by its keys, in its row and in its column.
fn holds(table: Numbers, row: Int, column: Int, value: Int) -> Bool {
  table.get(row, column) == value
    and table.row(row)?.get(column) == value
    and table.column(column)?.get(row) == value
}

fn check_whole_job(records: [(Int, Int, Int)]) {
  var table = Numbers.gather(records, sum), is_refused = false
  check(
    table.size == 13_000 and table.cells().all(cell => cell.value == 200),
    "13,000 cells of 200",
  )

  table.add(5, 5, 1, capped_sum) catch OverCap(_) { is_refused = true }
  check(is_refused and holds(table, 5, 5, 200), "an add that fails changes nothing")
  table.add(5, 5, 1, sum)
  check(holds(table, 5, 5, 201), "an add changes its cell")

  report = table.report(:all, :all, sum)
  check(report.row_totals == List.filled_by(1000, row => some(2600 + Int(row == 5))), "row totals")
  check(
    report.column_totals == List.filled_by(13, column => some(200_000 + Int(column == 5))),
    "column totals",
  )
  check(report.grand_total == 2_600_001 and report.not_shown == 0, "the grand total")
}

// Compares the best of several runs, taken in turns, so that a busy machine doesn't decide it.
fn check_speed(name: Str, records: [(Int, Int, Int)], cell_count: Int) {
  var building = 1h, gathering = 1h
  for _ in 0..7 {
    start = Clock.monotonic()
    built = Numbers.of(records)
    middle = Clock.monotonic()
    gathered = Numbers.gather(records, sum)
    gathering = min(gathering, Clock.monotonic() - middle)
    building = min(building, middle - start)
    if built.size != cell_count or gathered.size != cell_count { panic("no cell is lost") }
  }

  check(gathering <= building * max_slowdown, "gathering {name}, {gathering} against {building}")
}

// Adds the records to a table of `cells`, both one by one and in one call, and compares the best
// times.
fn check_adding(name: Str, cells: [(Int, Int, Int)], records: [(Int, Int, Int)], new_count: Int) {
  var looping = 1h, adding = 1h
  for _ in 0..3 {
    var looped = Numbers.of(cells), added = Numbers.of(cells)
    start = Clock.monotonic()
    for (row, column, value) in records { looped.add(row, column, value, sum) }
    middle = Clock.monotonic()
    new_cells = added.add_all(records, sum)
    adding = min(adding, Clock.monotonic() - middle)
    looping = min(looping, middle - start)
    if added != looped or new_cells != new_count { panic("both ways add the same cells") }
  }

  check(adding <= looping * max_adding_slowdown, "adding {name}, {adding} against {looping}")
}

fn main() {
  repeats = List.filled_by(2_600_000, n => (n % 1000, n % 13, 1))
  check_whole_job(repeats)
  check_speed("mostly repeats", repeats, 13_000)
  check_adding("mostly repeats", repeats[..1000], repeats, 12_000)

  distinct = List.filled_by(2_000_000, n => (n / 1000, n % 1000, 1))
  check_speed("no repeats", distinct, 2_000_000)
  check_adding("no repeats", distinct[..1_000_000], distinct, 1_000_000)
}
