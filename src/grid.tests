test "squares of 80 pixels have lines on both sides of each 80th" (column: u16, row: u16) {
  (x, y) = (Int(column) % 2000, Int(row) % 2000)
  is_line = x % 80 is 0 | 79 or y % 80 is 0 | 79
  cover = Grid { shape: :square, cells: 25 }.cover(2000, x, y)
  expect cover.is_near(if is_line { 1.0 } else { 0.0 }, 1e-6)
}

// A hex's sides are halfway to its neighbors, whose centers are 1 from its own.
test "hex lines run halfway between the two nearest centers" (across: u8, down: u8) {
  (x, y) = (F64(across) / 64.0, F64(down) / 64.0)
  var squares = List<F64>()
  for row in -2..8 {
    for column in -2..8 {
      dx = x - F64(column) - if row % 2 == 0 { 0.5 } else { 0.0 }
      dy = y - (1.0 + 1.5 * F64(row)) / 3.0.sqrt()
      squares.push(dx * dx + dy * dy)
    }
  }

  squares.sort_by(square => square)
  expect line_distance(:hex, x, y).is_near((squares[1] - squares[0]) / 2.0, 1e-9)
}

test "any grid covers from none to all of a pixel" (grid: Grid, column: u8, row: u8) {
  expect 0.0 <= grid.cover(256, column, row) <= 1.0
}
