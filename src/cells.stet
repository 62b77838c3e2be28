// The names of a grid's cells, and which cell holds each pixel.
part proofs/one_cell

import ./grid { Grid, Shape }

pub const most_cells = 80

// A grid whose columns and rows all have two digits.
pub type NamedGrid = Grid where it.cells <= most_cells

// Two digits of column, and then two of row. 0101 is the northwest cell that the map's north and
// west edges don't cut.
pub type Name = Int where 0 <= it <= 9999

pub data Cell { column: Int where 0 <= it <= 99, row: Int where 0 <= it <= 99 }

pub fn Cell.name(self) -> Name { 100 * @column + @row }

// How far east of the map's edge a cell's center is, in halves of a cell.
fn halves_east(shape: Shape, column: Int, row: Int) -> Int {
  if shape is :hex and row % 2 == 0 { 2 * column } else { 2 * column - 1 }
}

// Where a cell's center is, in widths of a cell from the map's northwest corner.
pub fn center_x(shape: Shape, cell: Cell) -> F64 {
  0.5 * F64(halves_east(shape, cell.column, cell.row))
}

pub fn center_y(shape: Shape, row: Int) -> F64 {
  if shape is :hex { (1.5 * F64(row) - 0.5) / 3.0.sqrt() } else { F64(row) - 0.5 }
}

// The column of a row of hexes that's nearest to `x`, where half a cell is `half` long.
fn hex_column(x: Int, row: Int, half: Int) -> Int {
  (if row % 2 == 0 { x + half } else { x + 2 * half }) / (2 * half)
}

// Whether a pixel's center is within the sides of the cell of this name, or on a west or north one.
pub spec fn holds(grid: Grid, size: Int, name: Int, column: Int, row: Int) -> Bool {
  // In these units, half a cell is `size` long.
  (x, y) = ((2 * column + 1) * grid.cells, (2 * row + 1) * grid.cells)
  (across, down) = (name / 100, name % 100)
  east = x - size * (2 * across - if grid.shape is :hex { down % 2 } else { 1 })
  if not (-size <= east < size) { return false }
  if grid.shape is :square { return -size <= y - size * (2 * down - 1) < size }

  // A hex's top and bottom at this x, times the root of three.
  (middle, reach) = (size * (3 * down - 1), 2 * size - east.abs())
  (top, bottom) = (max(middle - reach, 0), middle + reach)
  top * top <= 3 * y * y < bottom * bottom
}

// Returns the cell that holds a pixel's center, on a map that's `size` pixels square. A center
// that's on a line goes east or south. It uses whole numbers, so that rounding can't decide that.
pub fn cell_at(grid: NamedGrid, size: Int, column: Int, row: Int) -> Cell {
  require 0 <= column < size, 0 <= row < size
  claim holds(grid, size, result.name(), column, row)
  claim every name in 0..10_000 {
    if holds(grid, size, name, column, row) { name == result.name() }
  } by {
    is_not_in_two_cells(grid, size, name, result.name(), column, row)
  }

  // In these units, half a cell is `size` long.
  (x, y) = ((2 * column + 1) * grid.cells, (2 * row + 1) * grid.cells)
  if grid.shape is :square {
    return Cell { column: x / (2 * size) + 1, row: y / (2 * size) + 1 }
  }

  // With the map stretched southward by the root of three, the hexes' top sides slope at 45
  // degrees, and their tips are three halves of a cell apart. The stretched y is never whole, so no
  // center is on such a side.
  down = (3 * y * y).isqrt()
  (lower, below_tips) = (down / (3 * size) + 1, down % (3 * size))
  off_center = (x - size * halves_east(:hex, hex_column(x, lower, size), lower)).abs()
  hex_row = if off_center <= below_tips { lower } else { lower - 1 }
  hex = Cell { column: hex_column(x, hex_row, size), row: hex_row }
  spec (middle, reach) = (size * (3 * hex.row - 1), hex_reach(size, x, hex.column, hex.row))
  prove middle - reach <= down < middle + reach
  proof squares_keep_order(max(middle - reach, 0), down)
  proof squares_keep_order(down + 1, middle + reach)
  hex
}
