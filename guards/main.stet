// Proves that none of the package's guards can fail, that no `never` is reached and that every loop
// ends, by making every call under the two lines below.
//
// The first can't go in rowcol.stet, since each user would then have to run all of the package's
// proofs for their own types, before they could add it or release. For the same reason, a helper
// that has a `proved require` is `internal`, and not `pub`.
must only panic explicitly
must terminate

import ../rowcol { Span, Table }

fn main() {
  var marks = Table<Text, Int, Int>.of([("ann", 1, 70), ("bo", 2, 60)])
  other = Table<Text, Int, Int>.new()
  _ = Table<Text, Int, Int>.gather([("ann", 1, 70), ("ann", 1, 75)], max)

  _ = marks.put("cy", 1, 50)
  marks.add("cy", 1, 55, max)
  _ = marks.add_all([("cy", 1, 60), ("di", 2, 65)], max)
  _ = marks.remove("cy", 1)
  _ = marks.remove_row("bo")
  _ = marks.remove_column(2)

  _ = marks.get("ann", 1)
  _ = marks.has("ann", 1)
  _ = marks.is_empty()
  _ = marks.row("ann")
  _ = marks.column(1)
  _ = marks.rows()
  _ = marks.columns()
  _ = marks.cells()
  _ = marks == other

  _ = marks.within(Span.between("a", "c"), Span.all())
  _ = marks.regroup_rows(name => name.size, max)
  _ = marks.regroup_columns(_ => 0, max)
  _ = marks.map((_, _, mark) => mark)
  _ = marks.combine_shared(other, max)
  _ = marks.combine_all(other, (a, b) => max(a else 0, b else 0))
  _ = marks.to_grid()
  _ = marks.to_grid_filled(0)
  _ = marks.report(:listed(["ann"]), :all, max)
  _ = marks.transposed()
}
