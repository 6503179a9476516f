// Times each quick way of taking in a list of records beside a plainer one. bench/gather and
// bench/add print these times, and test/long_lists.stet holds them to their limits.
import rowcol { Table }

// The best time of a call, the best of the one that it's compared with, and the number of cells
// that it made.
pub data Timing { time: Duration, baseline: Duration, new_cells: Size }

pub fn Timing.slowdown(self) -> F64 { @time.float_seconds() / @baseline.float_seconds() }

// Times gathering by sum, beside `of` on the same list.
pub fn time_gathering<K: Key + Ordered + Copy + Owned>(records: [(K, K, Int)]) -> Timing {
  best_of<K>(
    runs: 7,
    cells: [],
    baseline: (edit table) => table = Table.of(records),
    call: (edit table) => {
      table = Table.gather(records, (a, b) => a + b)
      table.size
    },
    do_agree: (built, gathered) => built.size == gathered.size,
  )
}

// Times `add_all` by sum on a table of `cells`, beside a loop of `add`.
pub fn time_adding<K: Key + Ordered + Copy + Owned>(
  cells: [(K, K, Int)],
  records: [(K, K, Int)],
) -> Timing {
  best_of<K>(
    runs: 3,
    cells: cells,
    baseline: (edit table) => {
      for (row, column, value) in records { table.add(row, column, value, (a, b) => a + b) }
    },
    call: (edit table) => table.add_all(records, (a, b) => a + b),
    do_agree: (looped, added) => looped == added,
  )
}

// Runs the two in turns, so that a busy machine doesn't decide it. Each gets a new table of
// `cells`, whose building and dropping aren't timed. `call` returns the number of cells it made.
fn best_of<K: Key + Ordered + Copy + Owned>(
  runs: Size,
  cells: [(K, K, Int)],
  baseline: fn(edit Table<K, K, Int>),
  call: fn(edit Table<K, K, Int>) -> Size,
  do_agree: fn(Table<K, K, Int>, Table<K, K, Int>) -> Bool,
) -> Timing {
  var best = Timing { time: 1h, baseline: 1h, new_cells: 0 }
  for run in 0..runs {
    var first = Table<K, K, Int>.of(cells), second = Table<K, K, Int>.of(cells)
    start = Clock.monotonic()
    baseline(edit first)
    middle = Clock.monotonic()
    new_cells = call(edit second)
    end = Clock.monotonic()
    if not do_agree(first, second) { panic("both ways make the same cells") }
    if run > 0 and new_cells != best.new_cells { panic("each run makes as many cells") }

    best = Timing {
      time: min(best.time, end - middle),
      baseline: min(best.baseline, middle - start),
      new_cells,
    }
  }

  best
}
