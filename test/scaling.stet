// Checks that a call which touches a few cells isn't slowed by the rest of a large table. It's a
// script, since a test's clock is simulated.
import rowcol { Span, Table }

type Numbers = Table<Int, Int, Int>

const large_size = 2_000_000

// A search of a large table takes a few more steps, and a pass over it takes many times this.
const max_slowdown = 5

// Every cell has a row and a column of its own.
fn diagonal(size: Size) -> Numbers { Numbers.of(List.filled_by(size, n => (n, n, 1))) }

// Returns the best time of many short runs, so that a busy machine doesn't change it. `call`
// returns the number of cells that it found, which has to be 1.
fn best_time(call: fn() -> Int) -> Duration {
  var best = 1h
  for _ in 0..200 {
    start = Clock.monotonic()
    for _ in 0..100 {
      if call() != 1 { panic("each call finds one cell") }
    }

    best = min(best, Clock.monotonic() - start)
  }

  best
}

fn is_quick(name: Str, time: Duration, usual: Duration) -> Bool {
  is_in_time = time <= usual * max_slowdown
  Console.print("{if is_in_time { "ok" } else { "TOO SLOW" }}: {name}, {time} against {usual}")
  is_in_time
}

fn main() -> u8 {
  large = diagonal(large_size)
  one = Span<Int>.between(7, 7)
  strip = best_time(() => large.within(one, Span.all()).size)
  cell = best_time(() => large.within(one, one).size)
  if is_quick("a strip, beside its only cell", strip, cell) { 0 } else { 1 }
}
