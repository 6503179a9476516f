// Times gathering two million records by sum, beside plain building from the same list.
import random
import ../timing { Timing, time_gathering }

const record_count = 2_000_000

fn print_timing(name: Str, timing: Timing) {
  times = "of {timing.baseline.ms()} ms, gather {timing.time.ms()} ms"
  Console.print(
    "  {name}: {timing.new_cells} cells, {times}, {timing.slowdown().to_fixed(2)} times"
  )
}

fn time_keys(name: Str, keys_of: fn(Int) -> (Int, Int)) {
  Console.print(name)
  records = List.filled_by(record_count, n => {
    (row, column) = keys_of(n)
    (row, column, 1)
  })

  print_timing("Int keys", time_gathering(records))
  texts: List<(Text, Text, Int)> =
    records.map(((row, column, value)) => ("r{row}", "c{column}", value))
  print_timing("Text keys", time_gathering(texts))
}

fn main() {
  var rng = random.new(1)
  for (rows, columns) in [
    (1, 1),
    (1000, 13),
    (1000, 1000),
    (50_000, 4000),
    (10, 1_000_000),
    (1_000_000, 1_000_000),
  ] {
    time_keys(
      "Random records in {rows} rows and {columns} columns",
      _ => (rng.below(rows), rng.below(columns)),
    )
  }

  time_keys("A full table, in order", n => (n / 1000, n % 1000))
}
