// Checks that a call which touches a few cells isn't slowed by the rest of a large table. It's a
// script, since a test's clock is simulated.
import rowcol { Span, Table }

type Numbers = Table<Int, Int, Int>

const small_size = 20_000
const large_size = 2_000_000

// A search of a large table takes a few more steps, and a pass over it takes many times this.
const max_slowdown = 5

// Every cell has a row and a column of its own.
fn diagonal(size: Size) -> Numbers { Numbers.of(List.filled_by(size, n => (n, n, 1))) }

// Each row has 1,000 cells.
fn full(size: Size) -> Numbers {
  Numbers.of(List.filled_by(size, n => (n / 1000, n % 1000, 1)))
}

// It has no index, and builds one when the first short list takes its size past a power of two.
fn mapped() -> Numbers { diagonal((1 << 21) - 7).map((_, _, value) => value) }

// One row and one column have all the cells.
fn cross(size: Size) -> Numbers {
  Numbers.of(List.filled_by(size, n => if n % 2 == 0 { (key, n, 1) } else { (n, key, 1) }))
}

// `call` returns the number of cells that it found, which has to be 1.
fn time_of(call: fn() -> Int) -> Duration {
  start = Clock.monotonic()
  for _ in 0..100 {
    if call() != 1 { panic("each call finds one cell") }
  }

  Clock.monotonic() - start
}

// Compares the best of many short runs, taken in turns, so that a busy machine doesn't decide it.
// That leaves out any rare pause, which `is_run_quick` counts.
fn is_quick(name: Str, call: fn() -> Int, usual_call: fn() -> Int) -> Bool {
  var time = 1h, usual = 1h
  for _ in 0..200 {
    time = min(time, time_of(call))
    usual = min(usual, time_of(usual_call))
  }

  judge(name, time, usual)
}

fn judge(name: Str, time: Duration, usual: Duration) -> Bool {
  is_in_time = time <= usual * max_slowdown
  Console.print("{if is_in_time { "ok" } else { "TOO SLOW" }}: {name}, {time} against {usual}")
  is_in_time
}

type Call =
  | get
  | row
  | column
  | first_row
  | first_column
  | small_rectangle
  | strip_of_rows
  | strip_of_columns
  | row_from_a_column_on
  | column_from_a_row_on
  | shared_with_a_cell
  | cell_shared_with_it
  | compare_with_a_cell
  | report
  | replace
  | add
  | add_all
  | remove
  | remove_row
  | remove_column
  | transpose

// The calls all use the cell that has this row and this column.
const key = 7

// Makes the call, leaves the table as it was, and returns the number of cells that it found.
fn Call.make(self, edit table: Numbers) -> Int {
  (one, onward) = (Span<Int>.between(key, key), Span<Int> { low: :including(key) })
  found = match self {
    :get => table.get(key, key) else 0
    :row => table.row(key)?.size else 0
    :column => table.column(key)?.size else 0
    :first_row => table.rows().first()?.value.size else 0
    :first_column => table.columns().first()?.value.size else 0
    :small_rectangle => table.within(one, one).size
    :strip_of_rows => table.within(one, Span.all()).size
    :strip_of_columns => table.within(Span.all(), one).size
    :row_from_a_column_on => table.within(one, onward).size
    :column_from_a_row_on => table.within(onward, one).size
    :shared_with_a_cell => table.combine_shared(one_cell(), max).size
    :cell_shared_with_it => one_cell().combine_shared(table, max).size
    :compare_with_a_cell => Int(table != one_cell())
    :report => small_report(table)
    :replace => table.put(key, key, 1) else 0
    :add => {
      table.add(key, key, 1, max)
      table.get(key, key) else 0
    }
    :add_all => {
      // One record meets a stored cell, and the others make a cell in a new row and column.
      new_cells = table.add_all([(key, key, 1), (-1, -1, 1), (-1, -1, 1)], max)
      _ = table.remove(-1, -1)
      new_cells
    }
    :remove => table.remove(key, key) else 0
    :remove_row => table.remove_row(key)?.size else 0
    :remove_column => table.remove_column(key)?.size else 0
    :transpose => {
      table = replace(edit table, Numbers.new()).transposed()
      table.get(key, key) else 0
    }
  }

  if not table.has(key, key) { _ = table.put(key, key, 1) }
  found
}

fn one_cell() -> Numbers { Numbers.of([(key, key, 1)]) }

fn small_report(table: Numbers) -> Int {
  report = table.report(:listed([key, -1]), :listed([-1, key]), (a, b) => a + b) catch _ {
    panic("no key is listed twice")
  }

  report.grand_total else 0
}

// Adds `count` lists of ten new cells, and returns the time for all of them.
fn time_of_run(take table: Numbers, count: Size) -> Duration {
  size_before = table.size
  start = Clock.monotonic()
  for n in 0..count {
    records = List.filled_by(10, column => (5000 + n, column, 1))
    if table.add_all(records, (a, b) => a + b) != 10 { panic("each list has ten new cells") }
  }

  time = Clock.monotonic() - start
  if table.size != size_before + count * 10 { panic("no cell is lost") }
  time
}

// Compares one run on a large table with as many lists shared among `small_count` small ones. Each
// run starts on a new table, so even the best of them has all of its pauses.
fn is_run_quick(name: Str, count: Size, large: fn() -> Numbers, small_count: Size) -> Bool {
  var time = 1h, usual = 1h
  for _ in 0..3 {
    time = min(time, time_of_run(large(), count))
    var total = 0s
    for _ in 0..small_count { total += time_of_run(full(small_size), count / small_count) }
    usual = min(usual, total)
  }

  judge("{count} short lists {name}, beside small tables'", time, usual)
}

fn main() -> u8 {
  var small = diagonal(small_size), large = diagonal(large_size)
  one = Span<Int>.between(key, key)
  var are_quick = is_quick(
    "a strip, beside its only cell",
    () => large.within(one, Span.all()).size,
    () => large.within(one, one).size,
  )

  for call in Call.all {
    name = "{call.name}, beside a small table's"
    if not is_quick(name, () => call.make(edit large), () => call.make(edit small)) {
      are_quick = false
    }
  }

  (small, large) = (cross(small_size), cross(large_size))
  name = "a report on a long row and column, beside short ones"
  if not is_quick(name, () => small_report(large), () => small_report(small)) { are_quick = false }

  if not is_run_quick("as the index grows", 60_000, () => full(large_size), 1) { are_quick = false }

  // One small table would grow large in this run, and then hide pauses that came too often.
  if not is_run_quick("after `map`", 200_000, mapped, 50) { are_quick = false }

  if are_quick { 0 } else { 1 }
}
