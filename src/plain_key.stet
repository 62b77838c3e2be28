// The plain version of the key, which the tests and src/exact hold the command's to. Like
// plain.stet, it shares only data with that code, and the command doesn't use it.
import ./grid { Grid, Shape }

// Where a cell's center is, in widths of a cell.
fn center(shape: Shape, column: Int, row: Int) -> (F64, F64) {
  match shape {
    :square => (F64(column) - 0.5, F64(row) - 0.5)
    :hex => (F64(column) - 0.5 * F64(row % 2), (1.5 * F64(row) - 0.5) / 3.0.sqrt())
  }
}

// The name of the cell whose center is nearest to a pixel's.
pub fn name_at(grid: Grid, size: Int, column: Int, row: Int) -> Int {
  x = (F64(column) + 0.5) * F64(grid.cells) / F64(size)
  y = (F64(row) + 0.5) * F64(grid.cells) / F64(size)
  rows_down = if grid.shape is :hex { y * 2.0 / 3.0.sqrt() } else { y }
  (west, north) = (x.to_int_clamped(0, 99), rows_down.to_int_clamped(0, 99))
  var name = 0, least = F64.infinity()
  for down in north..north + 3 {
    for across in west..west + 3 {
      (center_x, center_y) = center(grid.shape, across, down)
      squared = (x - center_x) * (x - center_x) + (y - center_y) * (y - center_y)

      // A tie goes to the later one, which is east or south.
      if squared <= least { (name, least) = (100 * across + down, squared) }
    }
  }

  name
}
