// Times gathering two million records by sum, beside plain building from the same list.
import random
import rowcol { Table }

const record_count = 2_000_000

// Takes the best of several runs, in turns, so that a busy machine doesn't decide it.
fn compare<K: Key + Ordered + Copy + Owned>(name: Str, records: [(K, K, Int)]) {
  var building = 1h, gathering = 1h, size = 0
  for _ in 0..5 {
    start = Clock.monotonic()
    built = Table<K, K, Int>.of(records)
    middle = Clock.monotonic()
    gathered = Table<K, K, Int>.gather(records, (a, b) => a + b)
    building = min(building, middle - start)
    gathering = min(gathering, Clock.monotonic() - middle)
    if gathered.size != built.size { panic("both tables have a cell for each pair of keys") }
    size = gathered.size
  }

  ratio = gathering.float_seconds() / building.float_seconds()
  Console.print(
    "  {name}: {size} cells, of {building.ms()} ms, gather {gathering.ms()} ms, {ratio.to_fixed(2)} times"
  )
}

fn time_keys(name: Str, keys_of: fn(Int) -> (Int, Int)) {
  Console.print(name)
  records = List.filled_by(record_count, n => {
    (row, column) = keys_of(n)
    (row, column, 1)
  })

  compare("Int keys", records)
  compare<Text>("Text keys", records.map(((row, column, value)) => ("r{row}", "c{column}", value)))
}

fn main() {
  var rng = random.new(1)
  for (rows, columns) in [
    (1, 1),
    (1000, 13),
    (1000, 1000),
    (50_000, 4000),
    (10, 1_000_000),
    (1_000_000, 1_000_000),
  ] {
    time_keys(
      "Random records in {rows} rows and {columns} columns",
      _ => (rng.below(rows), rng.below(columns)),
    )
  }

  time_keys("A full table, in order", n => (n / 1000, n % 1000))
}
