// Why each pixel is in exactly one cell.
part of cells

proof fn squares_keep_order(a: Int, b: Int) {
  claim if 0 <= a <= b { a * a <= b * b }
}

// With the map stretched as in `cell_at`, a hex's top or bottom at this x is this far from its
// middle.
spec fn hex_reach(half: Int, x: Int, column: Int, row: Int) -> Int {
  2 * half - (x - half * (2 * column - row % 2)).abs()
}

// Hexes in neighboring rows are at least half a cell apart across, and any others are too far down.
proof fn rows_do_not_overlap(half: Int, x: Int, upper: (Int, Int), lower: (Int, Int)) {
  require half > 0, 0 <= upper.1 < lower.1
  claim half * (3 * upper.1 - 1) + hex_reach(half, x, upper.0, upper.1)
    <= half * (3 * lower.1 - 1) - hex_reach(half, x, lower.0, lower.1)
}

proof fn is_not_in_two_rows(grid: Grid, size: Int, upper: Int, lower: Int, column: Int, row: Int) {
  require size > 0, upper >= 0, lower >= 0, upper % 100 < lower % 100
  claim not (holds(grid, size, upper, column, row) and holds(grid, size, lower, column, row))

  spec (x, y) = ((2 * column + 1) * grid.cells, (2 * row + 1) * grid.cells)
  if grid.shape is :hex {
    spec bottom = size * (3 * (upper % 100) - 1) + hex_reach(size, x, upper / 100, upper % 100)
    spec top = size * (3 * (lower % 100) - 1) - hex_reach(size, x, lower / 100, lower % 100)
    rows_do_not_overlap(size, x, (upper / 100, upper % 100), (lower / 100, lower % 100))
    prove if holds(grid, size, upper, column, row) { bottom >= 0 and 3 * y * y < bottom * bottom }
    prove if holds(grid, size, lower, column, row) and top >= 0 { top * top <= 3 * y * y }
    squares_keep_order(bottom, top)
  }
}

proof fn is_not_in_two_cells(grid: Grid, size: Int, a: Int, b: Int, column: Int, row: Int) {
  require size > 0, a >= 0, b >= 0
  claim if holds(grid, size, a, column, row) and holds(grid, size, b, column, row) { a == b }

  if a % 100 < b % 100 { is_not_in_two_rows(grid, size, a, b, column, row) }
  if b % 100 < a % 100 { is_not_in_two_rows(grid, size, b, a, column, row) }
}
