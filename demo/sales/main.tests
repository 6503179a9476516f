import system { FakeStdout }

test "the report is printed in columns, with its gaps and totals" {
  var stdout = FakeStdout.new()
  with Console = edit stdout { main() }
  expect stdout.out.utf8_lossy().trim_end().lines() == [
    "Sales  Jan  Feb  Mar  Apr  Total",
    "tea     10    4    -    -     14",
    "rye      -    -    -    -      -",
    "jam      1    -    2    -      3",
    "Total   11    4    2    -     17",
    "Cells not shown: 1",
  ]
}
