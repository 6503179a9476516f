#!/bin/sh
# Checks that one long list is quick to collect in a cell. The program is kept out of this project,
# where `stet prove` would spend minutes proving the whole package again for a table of lists.
set -e
. test/new_project.inc

cat > src/main.stet <<'END'
import local/rowcol { Table }

type Lists = Table<Int, Int, List<Int>>

// Collecting 160,000 numbers takes under 10 ms, or 20 s if the cell is copied for each of them.
const max_time = 500ms

fn appended(take a: List<Int>, b: List<Int>) -> List<Int> {
  a += b
  a
}

// `collect` has to make a table whose only cell has all of the records' numbers.
fn check(name: Str, collect: fn([(Int, Int, List<Int>)]) -> Lists) {
  numbers = List.filled_by(160_000, n => n)
  records = numbers.map(n => (1, 1, [n].list()))
  var time = 1h
  for _ in 0..3 {
    start = Clock.monotonic()
    table = collect(records)
    time = min(time, Clock.monotonic() - start)
    if table.size != 1 or table.get(1, 1) != numbers { panic("the cell has each number, in order") }
  }

  Console.print("{name}: {time}")
  if time > max_time { panic("collecting takes time in proportion to the records") }
}

fn main() {
  check("gather", records => Lists.gather(records, appended))
  check("add_all", records => {
    var table = Lists.new()
    if table.add_all(records, appended) != 1 { panic("one cell is new") }
    table
  })
}
END

stet build -o main
./main
