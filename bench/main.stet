// Times each operation on a million cells, in tables of several shapes.
import random
import rowcol { Span, Table }

const cell_count = 1_000_000

type Numbers = Table<Int, Int, Int>

// Prints the answer too, so that the work can't be optimized away.
fn time(name: Str, work: fn() -> Int) {
  start = Clock.monotonic()
  answer = work()
  elapsed = Clock.monotonic() - start
  Console.print(
    "  {name.pad_end(18)}{"{elapsed.micros().with_commas()}".pad_start(10)} us  ({answer})"
  )
}

fn time_shape(rows: Int, columns: Int) {
  require rows > 0, columns > 0

  Console.print("Random cells in {rows} rows and {columns} columns")
  var rng = random.new(1), table = Numbers.new()
  places = List.filled_by(cell_count, _ => (rng.below(rows), rng.below(columns)))

  time("put", () => {
    for (row, column) in places { _ = table.put(row, column, 1) }
    table.size
  })

  time("get", () => places.count(((row, column)) => table.has(row, column)))

  time("read by rows", () => {
    var total = 0
    for row in table.rows().iter() {
      for cell in row.value.iter() { total += cell.value }
    }

    total
  })

  time("read by columns", () => {
    var total = 0
    for column in table.columns().iter() {
      for cell in column.value.iter() { total += cell.value }
    }

    total
  })

  time("strip of rows", () => table.within(Span.between(0, rows / 100), Span.all()).size)
  time("strip of columns", () => table.within(Span.all(), Span.between(0, columns / 100)).size)
  time("regroup_rows", () => table.regroup_rows(row => row / 10, (a, b) => a + b).size)
  time("regroup_columns", () => table.regroup_columns(column => column / 10, (a, b) => a + b).size)
  time("combine_shared", () => table.combine_shared(table, (a, b) => a + b).size)
  time("combine_all", () => table.combine_all(table, (a, b) => (a else 0) + (b else 0)).size)

  corner = table.within(Span.between(0, 1999), Span.between(0, 1999))
  time("grid of a corner", () => corner.to_grid_filled(0).values.sum(row => row.size))

  time("transposed", () => {
    table = replace(edit table, Numbers.new()).transposed()
    table.size
  })

  time("remove", () => places.count(((row, column)) => table.remove(column, row) is not none))
}

fn main() {
  time_shape(2000, 2000)
  time_shape(10, 1_000_000)
  time_shape(1_000_000, 10)
  time_shape(1_000_000, 1_000_000)
}
