// Times adding a million records by sum in one call, beside a loop that adds them one by one.
import random
import rowcol { Table }
import ../timing { Timing, time_adding }

const record_count = 1_000_000

fn print_timing(name: Str, timing: Timing) {
  times = "loop {timing.baseline.ms()} ms, add_all {timing.time.ms()} ms"
  Console.print("  {name}: {times}, {timing.slowdown().to_fixed(2)} times")
}

fn time_keys(name: Str, keys_of: fn(Int) -> (Int, Int)) {
  Console.print(name)
  numbers = List.filled_by(record_count, n => {
    (row, column) = keys_of(n)
    (row, column, 1)
  })

  texts: List<(Text, Text, Int)> =
    numbers.map(((row, column, value)) => ("r{row.zero_pad(6)}", "c{column.zero_pad(6)}", value))
  print_timing("Int keys, an empty table", time_adding<Int>([], numbers))
  print_timing("Int keys, stored cells", time_adding(numbers, numbers))
  print_timing("Text keys, an empty table", time_adding<Text>([], texts))
  print_timing("Text keys, stored cells", time_adding(texts, texts))
}

// About half of each list's records meet a stored cell, and the others make new ones.
fn time_short_lists() {
  var table = Table<Int, Int, Int>.of(List.filled_by(2_000_000, n => (n / 1000, n % 1000 * 2, 1)))
  var rng = random.new(2)
  lists = List.filled_by(1000, _ => List.filled_by(10, _ => (rng.below(2000), rng.below(2000), 1)))
  start = Clock.monotonic()
  for records in lists { _ = table.add_all(records, (a, b) => a + b) }
  Console.print("Ten records into two million cells: {(Clock.monotonic() - start) / lists.size}")
}

// Adds lists of ten new cells, and finds the one that waits longest for the index.
fn time_pauses(name: Str, take table: Table<Int, Int, Int>) {
  var total = 0s, longest = 0s
  for n in 0..60_000 {
    records = List.filled_by(10, column => (5000 + n, column, 1))
    start = Clock.monotonic()
    _ = table.add_all(records, (a, b) => a + b)
    time = Clock.monotonic() - start
    total += time
    longest = max(longest, time)
  }

  Console.print("60,000 lists into {name}: {total.ms()} ms, the slowest {longest.ms()} ms")
}

fn main() {
  time_short_lists()
  for rows in [20, 2000] {
    cells = List.filled_by(rows * 1000, n => (n / 1000, n % 1000, 1))
    time_pauses("{rows} rows of 1,000", Table.of(cells))
  }

  for size in [(1 << 21) - 7, (1 << 23) - 7] {
    diagonal = Table<Int, Int, Int>.of(List.filled_by(size, n => (n, n, 1)))
    time_pauses("a mapped diagonal of {size}", diagonal.map((_, _, value) => value))
  }

  // The loop is at its quickest when the records are in order.
  time_keys("A full table, in order", n => (n / 1000, n % 1000))
  time_keys("A diagonal, in order", n => (n, n))

  var rng = random.new(1)
  for (rows, columns) in [(1000, 13), (1000, 1000)] {
    time_keys(
      "Random records in {rows} rows and {columns} columns",
      _ => (rng.below(rows), rng.below(columns)),
    )
  }
}
