// Builds one table, so that its peak memory can be measured from outside:
//
//     stet build bench/memory/main.stet -o tmp/memory
//     /usr/bin/time -f '%M KiB' tmp/memory of int 2000000 2000 1000
import rowcol { Table }

fn build<K: Key + Ordered + Copy + Owned>(call: Str, size: Size, cell_at: fn(Int) -> (K, K, Int)) {
  var table = Table<K, K, Int>.new()
  if call == "of" {
    table = Table.of(List.filled_by(size, cell_at))
  } else {
    for n in 0..size {
      (row, column, value) = cell_at(n)
      _ = table.put(row, column, value)
    }
  }

  Console.print("{table.size} cells, {table.rows().size} rows, {table.columns().size} columns")
}

fn main() -> u8 {
  args = Env.args().map(arg => "{arg}")
  [call, keys, ..] = args else return usage()
  [size, rows, columns] = args[2..].filter_map(arg => arg.to_int()) else return usage()
  if not (call is "of" | "put" and 0 < rows <= size and columns > 0) { return usage() }

  match keys {
    "int" => build<Int>(call, size, n => (n * rows / size, n % columns, 1))
    "text" => build<Text>(
      call,
      size,
      n => ("r{(n * rows / size).zero_pad(7)}", "c{(n % columns).zero_pad(7)}", 1),
    )
    else => return usage()
  }

  0
}

fn usage() -> u8 {
  Log.line("usage: memory of|put int|text CELLS ROWS COLUMNS")
  2
}
