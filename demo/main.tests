import system { FakeStdout }

test "the totals take the better of a mark and its resit" {
  var stdout = FakeStdout.new()
  with Console = edit stdout { main() }
  expect stdout.out.utf8_lossy().trim_end().lines().last_items(3)
    == ["Totals  Ann   Bo   Cy", "art      70  145    -", "math    175    -  130"]
}
