import ./plain_picture

fn Grid.cover(self, size: Int, column: Int, row: Int) -> F32 {
  var cover = F32(0)
  @lines(size, row - row % sweep_rows).each_crossing(column - column % lanes, (crossed, covers) => {
    if crossed == row % sweep_rows { cover = covers[column % lanes] }
  })

  cover
}

type Side = Int where 2 <= it <= 4000
type FewCells = Int where 1 <= it <= 200

test "the lines cover exactly what the plain version's do" (
  shape: Shape,
  cells: FewCells,
  size: Side,
  left: u16,
  top: u16,
) {
  grid = Grid { shape, cells }
  var found = [zeros; sweep_rows]
  grid.lines(size, top).each_crossing(left, (row, covers) => { found[row] = covers })
  for row, covers in found {
    for k, cover in covers {
      expect cover == plain_picture.grid_cover(grid, size, Int(left) + k, Int(top) + row)
    }
  }
}

test "squares of 80 pixels have lines on both sides of each 80th" (column: u16, row: u16) {
  (x, y) = (Int(column) % 2000, Int(row) % 2000)
  is_line = x % 80 is 0 | 79 or y % 80 is 0 | 79
  cover = Grid { shape: :square, cells: 25 }.cover(2000, x, y)
  expect cover.is_near(if is_line { 1.0 } else { 0.0 }, 1e-6)
}

// A hex's sides are halfway to its neighbors, whose centers are 1 from its own.
test "hex lines run halfway between the two nearest centers" (east: u8, south: u8) {
  (x, y) = (F64(east) / 64.0, F64(south) / 64.0)
  var squares = List<F64>()
  for row in -2..8 {
    for column in -2..8 {
      dx = x - F64(column) - if row % 2 == 0 { 0.5 } else { 0.0 }
      dy = y - (1.0 + 1.5 * F64(row)) / 3.0.sqrt()
      squares.push(dx * dx + dy * dy)
    }
  }

  squares.sort_by(square => square)
  distance = line_distance(:hex, across(:hex, x), down(:hex, y))
  expect distance.is_near((squares[1] - squares[0]) / 2.0, 1e-9)
}

test "any grid covers from none to all of a pixel" (grid: Grid, column: u8, row: u8) {
  expect 0.0 <= grid.cover(256, column, row) <= 1.0
}

test "a thousand squares of 20 pixels have lines, and clear ground between them" {
  grid = Grid { shape: :square, cells: 1000 }
  expect grid.cover(20_000, 20, 10) > 0.5
  expect grid.cover(20_000, 10, 10) == 0.0
}

type ManyCells = Int where 1 <= it <= 4000
type CellPixels = Int where 8 <= it <= 4000

test "however many cells there are, each has a clear middle and lines at its sides" (
  shape: Shape,
  cells: ManyCells,
  width: CellPixels,
  place: (u16, u16),
) {
  (column, row) = (Int(place.0) % cells, Int(place.1) % cells)
  (x, y) = match shape {
    :square => (F64(column) + 0.5, F64(row) + 0.5)
    :hex => (F64(column) + 0.5 + 0.5 * F64(row % 2), (1.0 + 1.5 * F64(row)) / 3.0.sqrt())
  }

  grid = Grid { shape, cells }
  sides = if shape is :hex { 6 } else { 4 }
  expect grid.cover_at(width, x, y) == 0.0
  for side in 0..sides {
    angle = F64(360 * side / sides).to_radians()
    expect grid.cover_at(width, x + 0.25 * angle.cos(), y + 0.25 * angle.sin()) == 0.0
    expect grid.cover_at(width, x + 0.5 * angle.cos(), y + 0.5 * angle.sin()) > 0.25
  }
}

// The cover of the pixel that holds a point, which is given in cells of `width` pixels.
fn Grid.cover_at(self, width: Int, x: F64, y: F64) -> F32 {
  column = (x * F64(width)).to_int() else panic("it's near the map")
  row = (y * F64(width)).to_int() else panic("it's near the map")
  @cover(@cells * width, column, row)
}
