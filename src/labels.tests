import ./grid { Grid, Shape }
import ./palette { by_depth, by_height, open_sea }
import ./plain_key
import ./plain_picture

// One row of a map that's all of one color, with its names.
fn row_on(ground: Color, grid: NamedGrid, size: MapSize, row: Int) -> List<Color> {
  var pixels =
    List.filled(size, [ground.red, ground.green, ground.blue]).flat_map(each => copy each[..])
  print_row(grid, size, row, edit pixels)
  pixels.chunks(3).map(each => Color { red: each[0], green: each[1], blue: each[2] })
}

// Returns the names of the cells that have ink in these rows, and checks where all of it is.
fn names_printed(grid: NamedGrid, size: MapSize, top: Int, bottom: Int) -> Set<Int> {
  var names = Set<Int>()
  width = F64(size) / F64(grid.cells)
  for row in top..bottom {
    for column, color in row_on(open_sea, grid, size, row) {
      if color == open_sea { continue }
      name = plain_key.name_at(grid, size, column, row)
      names.add(name)
      expect F64(row + 1) <= width * plain_key.center(grid.shape, name / 100, name % 100).1
      expect 100 * min(min(column, row), size - 1 - max(column, row)) >= size
      for (x, y) in [(column - 1, row), (column + 1, row), (column, row - 1)] {
        expect plain_picture.grid_cover(grid, size, x, y) == 0.0
      }
    }
  }

  names
}

type FewCells = Int where 1 <= it <= 80
type Extra = Int where 0 <= it <= 800

test "ink is in its cell's upper half, a pixel clear of the lines, and off the border" (
  shape: Shape,
  across: FewCells,
  extra: Extra,
  at: u16,
) {
  size = 40 * across + extra
  top = Int(at) % (size - 3)
  _ = names_printed(Grid { shape, cells: across }, size, top, top + 4)
}

// These have the widest lines for their size. The outer 1% takes 32 pixels, or most of a cell.
test "each of the smallest cells has its name, unless that would reach the border" {
  (shape, row, last) = each((Shape.hex, 2, 78), (Shape.hex, 3, 79), (Shape.square, 2, 79))
  bottom = (40.0 * plain_key.center(shape, 1, row).1).to_int_clamped(0, 200)
  expect names_printed(Grid { shape, cells: 80 }, 3200, bottom - 20, bottom + 2).keys().sorted()
    == List.filled_by(last - 1, i => 100 * (2 + i) + row)
}

test "a name that the map's edge cuts is left off, though a cell that's cut may have one" {
  expect names_printed(Grid { shape: :hex, cells: 3 }, 120, 0, 120).keys().sorted()
    == [101, 102, 103, 201, 202, 203, 301, 303]
  expect names_printed(Grid { shape: :hex, cells: 5 }, 200, 180, 200).keys().sorted()
    == [106, 206, 306, 406]
}

// As the web's guidelines for contrast measure it, with their allowance for glare.
fn luminance(color: Color) -> F64 {
  linear =
    [color.red, color.green, color.blue].map(c => ((F64(c) / 255.0 + 0.055) / 1.055).pow(2.4))
  0.05 + 0.2126 * linear[0] + 0.7152 * linear[1] + 0.0722 * linear[2]
}

test "each row of the smallest digits stands out, from open sea to snow" {
  ground = each(open_sea, by_depth[200], by_depth[0], by_height[0], by_height[184], by_height[1024])
  for row in 10..17 {
    shades = row_on(ground, Grid { shape: :square, cells: 1 }, 40, row).map(luminance)
    for left in [7, 13, 20, 26] {
      digit = shades[left..left + 7].sorted_by(shade => shade)
      rim = shades[left - 1..left + 8].sorted_by(shade => shade)
      expect rim[8] / digit[0] > 4.5
    }
  }
}

test "water looks like water, and land like land, under any part of a name" {
  for step in 0..=1024 by 4 {
    for tenths in 0..25 {
      sea = inked(by_depth[step], F64(tenths) / 10.0, 1.0)
      land = inked(by_height[step], F64(tenths) / 10.0, 1.0)
      expect sea.blue - 20 > sea.red and land.blue <= land.red
    }
  }
}

test "a large name's edges are a pixel or two wide, and follow the digits' curves" {
  // These rows cross the first 0 where its side curves at about 45 degrees.
  edges = List.filled_by(20, i => {
    colors = row_on(open_sea, Grid { shape: :square, cells: 1 }, 4400, 980 + i)
    rim = colors.find(water_inks.rim) else panic("there's a rim")
    expect colors[rim - 1] != open_sea and colors[rim - 3] == open_sea
    rim
  })

  for i in 2..edges.size { expect edges[i - 2] - edges[i] is 1..=3 }
}
