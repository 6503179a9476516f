// A grid as its user holds it, outside the package. rowcol.tests covers what goes into one.
import ./sales { summed_sales }

test "a grid can be edited a field at a time, and is aligned only when its fields match" {
  var grid = summed_sales().to_grid_filled(0)
  grid.row_keys.push("rye")
  expect not grid.is_aligned()
  grid.values.push([0, 0])
  expect not grid.is_aligned()
  grid.values[3].push(0)
  expect grid.is_aligned()
}
