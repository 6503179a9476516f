// Times a mixed load on two tables of 2 million cells: prices under text keys, and then marks under
// integer keys. Give "prices" or "marks" as an argument to run just that one. The answers go to
// standard output and the times to standard error, so that two builds' answers can be compared.
import random { Rng }
import rowcol { Span, Table }

const cell_count = 2_000_000
const lookup_count = 2_000_000
const edit_count = 500_000
const rectangle_count = 10_000
const other_cell_count = 500_000

// The keys along one side of a table, in ascending order. Each run of `group_size` is a group.
type Axis<K> { keys: List<K>, group_size: Int }

// Returns the span of `count` keys, from the one at `first`.
fn Axis.span<K: Key + Ordered + Copy + Owned>(self, first: Int, count: Int) -> Span<K> {
  Span.between(@keys[first], @keys[first + count - 1])
}

fn Axis.groups<K: Key + Ordered + Copy + Owned>(self) -> List<Span<K>> {
  List.filled_by(@keys.size / @group_size, group => @span(group * @group_size, @group_size))
}

// The positions of a row's key and a column's key in their axes.
data Place { row: u32, column: u32 }

// Returns `count` different places, in no order.
fn random_places(edit rng: Rng, rows: Int, columns: Int, count: Int) -> List<Place> {
  var taken = List.filled(rows * columns / 64 + 1, u64(0)), places = List<Place>()
  while places.size < count {
    at = rng.below(rows * columns)
    bit = u64(1) << (at % 64)
    if (taken[at / 64] & bit) != 0 { continue }
    taken[at / 64] |= bit
    places.push(Place { row: u32(at / columns), column: u32(at % columns) })
  }

  places
}

type Stopwatch { total: Duration = 0s }

fn Stopwatch.time(edit self, name: Str, work: fn() -> Int) {
  start = Clock.monotonic()
  answer = work()
  elapsed = Clock.monotonic() - start
  @total += elapsed
  Console.print("{name}: {answer}")
  log_time(name, elapsed)
}

fn log_time(name: Str, elapsed: Duration) {
  _ = Stderr.write("  {name.pad_end(18)}{"{elapsed.ms()}".pad_start(6)} ms\n")
}

fn total<R: Key + Ordered + Copy + Owned, C: Key + Ordered + Copy + Owned>(
  table: Table<R, C, Int>,
) -> Int {
  var sum = 0
  for row in table.rows().iter() {
    for cell in row.value.iter() { sum += cell.value }
  }

  sum
}

fn run_load<R: Key + Ordered + Copy + Owned, C: Key + Ordered + Copy + Owned>(
  rows: Axis<R>,
  columns: Axis<C>,
  group_of_row: fn(R) -> R,
  group_of_column: fn(C) -> C,
) {
  var rng = random.new(1), watch = Stopwatch {}, table = Table<R, C, Int>.new()

  // The table starts with the first `cell_count` of these. The rest are empty.
  places = random_places(edit rng, rows.keys.size, columns.keys.size, cell_count * 3 / 2)
  (filled, empty) = (places[..cell_count], places[cell_count..])

  var cells = filled.map(at => (rows.keys[at.row], columns.keys[at.column], rng.below(10_000)))
  watch.time("build", () => {
    table = Table.of(cells)
    table.size
  })

  cells = []

  lookups = List.filled_by(lookup_count, _ => if rng.chance(0.2) {
    empty[rng.below(empty.size)]
  } else {
    filled[rng.below(filled.size)]
  })

  watch.time(
    "look up",
    () => lookups.sum(at => table.get(rows.keys[at.row], columns.keys[at.column]) else 0),
  )

  // A quarter of the edits add a cell, a quarter replace one, and half remove one.
  var edits =
    List.filled_by(edit_count, n => (if n % 4 == 0 { empty[n] } else { filled[n] }, n % 4 < 2))
  rng.shuffle(edit edits)
  watch.time("store or remove", () => {
    var sum = 0
    for n, (at, is_put) in edits {
      (row, column) = (rows.keys[at.row], columns.keys[at.column])
      sum += (if is_put { table.put(row, column, n) } else { table.remove(row, column) }) else 0
    }

    sum
  })

  watch.time("read rows", () => rows.keys.sum(key => {
    var sum = 0
    for cell in (table.row(key) else return 0).iter() { sum += cell.value }
    sum
  }))

  watch.time("read columns", () => columns.keys.sum(key => {
    var sum = 0
    for cell in (table.column(key) else return 0).iter() { sum += cell.value }
    sum
  }))

  watch.time(
    "strips of rows",
    () => rows.groups().sum(span => total(table.within(span, Span.all()))),
  )
  watch.time(
    "strips of columns",
    () => columns.groups().sum(span => total(table.within(Span.all(), span))),
  )

  watch.time("rectangles", () => {
    var sum = 0
    for _ in 0..rectangle_count {
      some_rows = rows.span(rng.below(rows.keys.size - 50), 50)
      some_columns = columns.span(rng.below(columns.keys.size - 50), 50)
      sum += total(table.within(some_rows, some_columns))
    }

    sum
  })

  watch.time("transpose", () => total(table.transposed()))
  watch.time("regroup rows", () => total(table.regroup_rows(group_of_row, (a, b) => a + b)))
  watch.time(
    "regroup columns",
    () => total(table.regroup_columns(group_of_column, (a, b) => a + b)),
  )
  watch.time("map", () => total(table.map((_, _, value) => value * 2 + 1)))

  // The edits didn't reach these places.
  half = other_cell_count / 2
  other_cells = (filled.last_items(half).list() + empty.last_items(half)).map(
    at => (rows.keys[at.row], columns.keys[at.column], rng.below(10_000))
  )
  var other = Table<R, C, Int>.new()
  watch.time("build the other", () => {
    other = Table.of(other_cells)
    other.size
  })

  watch.time("combine shared", () => total(table.combine_shared(other, (a, b) => a - b)))
  watch.time(
    "combine all",
    () => total(table.combine_all(other, (a, b) => (a else 0) + (b else 0))),
  )

  watch.time("grid", () => {
    strip = table.within(rows.span(20_000, 5000), columns.span(0, 500))
    strip.to_grid_filled(0).values.sum(row => row.sum())
  })

  watch.time("remove rows", () => {
    for at in 0..rows.keys.size by 10 { _ = table.remove_row(rows.keys[at]) }
    table.size
  })

  watch.time("remove columns", () => {
    for at in 0..columns.keys.size by 10 { _ = table.remove_column(columns.keys[at]) }
    table.size
  })

  Console.print("left: {total(table)} by rows, {total(table.transposed())} by columns")
  log_time("all", watch.total)
}

// Returns keys such as "cat017-203", whose groups are named by what's before the dash.
fn text_axis(prefix: Str, groups: Int, group_size: Int) -> Axis<Text> {
  keys = List.filled_by(
    groups * group_size,
    n => "{prefix}{(n / group_size).zero_pad(3)}-{(n % group_size).zero_pad(3)}",
  )

  Axis { keys, group_size }
}

fn group_name(key: Str) -> Text { key.cut('-').0 }

fn main() {
  only = Env.args().first()
  if only != "marks" {
    _ = Stderr.write("Prices\n")
    run_load(text_axis("cat", 200, 500), text_axis("geo", 25, 20), group_name, group_name)
  }

  if only != "prices" {
    _ = Stderr.write("Marks\n")
    students = Axis { keys: List.filled_by(50_000, n => 1_000_000 + n), group_size: 25 }
    assignments = Axis { keys: List.filled_by(4000, n => n), group_size: 100 }
    run_load(students, assignments, student => student / 25, assignment => assignment / 100)
  }
}
