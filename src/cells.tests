import ./plain_key
import ./plain_picture

fn name_at(shape: Shape, cells: Int, column: Int, row: Int) -> Text {
  cell_at(Grid { shape, cells }, 2000, column, row).name().zero_pad(4)
}

test name_at {
  :square, 25, 0, 0       => "0101"
  :square, 25, 79, 79     => "0101"
  :square, 25, 80, 79     => "0201"
  :square, 25, 79, 80     => "0102"
  :square, 80, 1999, 1999 => "8080"

  // These hexes are 80 pixels wide, and their rows are 69 apart.
  :hex, 25, 40, 46        => "0101"
  :hex, 25, 80, 115       => "0102"
  :hex, 25, 0, 0          => "0000"
  :hex, 25, 80, 0         => "0100"
  :hex, 25, 0, 115        => "0002"
  :hex, 80, 1999, 1999    => "8093"
}

// These cells are 62.5 pixels wide, so a line goes through the centers of column 62 and row 62.
test "a pixel whose center is on a line goes east or south" {
  expect name_at(:square, 32, 61, 61) == "0101"
  expect name_at(:square, 32, 62, 62) == "0202"
  expect name_at(:hex, 32, 61, 36) == "0101"
  expect name_at(:hex, 32, 62, 36) == "0201"
}

type Side = Int where 2 <= it <= 2000
type FewCells = Int where 1 <= it <= most_cells

test "a pixel is in the cell whose center is nearest" (
  shape: Shape,
  cells: FewCells,
  size: Side,
  row: u16,
) {
  grid = Grid { shape, cells }
  for column in 0..size {
    expect cell_at(grid, size, column, Int(row) % size).name()
      == plain_key.name_at(grid, size, column, Int(row) % size)
  }
}

test "the name changes only where the map has a line" (shape: Shape, cells: FewCells, at: u16) {
  (grid, across) = (Grid { shape, cells }, Int(at) % 2000)
  for i in 1..2000 {
    for (a, b) in [((i - 1, across), (i, across)), ((across, i - 1), (across, i))] {
      if name_at(shape, cells, a.0, a.1) != name_at(shape, cells, b.0, b.1) {
        cover = plain_picture.grid_cover(grid, 2000, a.0, a.1)
        expect cover + plain_picture.grid_cover(grid, 2000, b.0, b.1) > 0.99
      }
    }
  }
}
