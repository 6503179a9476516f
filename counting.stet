// Why a report can find the number of cells that it leaves out by subtraction. Nothing here is
// compiled.
import sorted { Entry, SortedMap, has_distinct_keys }
import ./lines { Lines }
import ./selection { are_distinct }
import ./walks { value_in }

// The number of a row's cells that a report on these keys leaves out.
pub spec fn outside_count<R: Key + Ordered, C: Key + Ordered, V>(
  row: Entry<R, SortedMap<C, V>>,
  rows: [R],
  columns: [C],
) -> Int {
  row.value.entries().count(cell => not (rows.has(row.key) and columns.has(cell.key)))
}

// The number of a row's cells that are in `columns`.
spec fn inside_count<C: Key + Ordered, V>(line: SortedMap<C, V>, columns: [C]) -> Int {
  line.entries().count(cell => columns.has(cell.key))
}

// The weight of the value under `key`, or 0 if there's none.
spec fn weight_at<K: Key + Ordered, T>(
  entries: [Entry<K, T>],
  key: K,
  weight: fn(T) -> Int,
) -> Int {
  if value_in(entries, key) is some(value) { weight(value) } else { 0 }
}

// Looking up some distinct keys comes to the same sum as picking out their entries.
proof fn keys_sum_as_entries<K: Key + Ordered, T>(
  entries: [Entry<K, T>],
  keys: [K],
  weight: fn(T) -> Int,
) {
  require has_distinct_keys(entries), are_distinct(keys)
  decreases keys.size

  claim keys.sum(key => weight_at(entries, key, weight))
    == entries.sum(entry => if keys.has(entry.key) { weight(entry.value) } else { 0 })

  if keys.size > 0 { keys_sum_as_entries(entries, keys[..keys.size - 1], weight) }
}

// A dense copy of a line has each of its cells that are in `columns` once.
proof fn places_count_as_cells<C: Key + Ordered, V>(
  line: SortedMap<C, V>,
  columns: [C],
  places: [V?],
) {
  require line.is_valid(), are_distinct(columns), places.size == columns.size
  require every at, column in columns { identical(places[at], line.value_of(column)) }

  claim places.count(place => place is not none) == inside_count(line, columns)

  keys_sum_as_entries(line.entries(), columns, _ => 1)
}

// The cells in a report's body, and those outside it, are all the cells that there are.
pub proof fn every_cell_is_counted<R: Key + Ordered + Copy + Owned, C: Key + Ordered + Copy + Owned, V: Copy + Owned>(
  lines: Lines<R, C, V>,
  rows: [R],
  columns: [C],
  body: [List<V?>],
) {
  spec entries = lines.by_key.entries()
  spec shown = body.sum(places => places.count(place => place is not none))

  require are_distinct(rows), are_distinct(columns), body.size == rows.size
  require every i, row in rows {
    body[i].size == columns.size
      and every j, column in columns { identical(body[i][j], lines.at(row, column)) }
  }

  claim shown + entries.sum(row => outside_count(row, rows, columns)) == lines.total()
  claim shown <= lines.total()

  prove every i, row in rows {
    body[i].count(place => place is not none)
      == weight_at(entries, row, line => inside_count(line, columns))
  } by {
    if lines.by_key.value_of(row) is some(line) { places_count_as_cells(line, columns, body[i]) }
  }

  prove shown == rows.sum(row => weight_at(entries, row, line => inside_count(line, columns)))
  keys_sum_as_entries(entries, rows, line => inside_count(line, columns))
}
