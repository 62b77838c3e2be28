// The plain pixel-by-pixel version of the painting, which the tests and src/exact hold the vector
// code to. It shares only data and the digits' shapes with that code, and the command doesn't use
// it.
import ./digits
import ./grid { Grid, Shape }
import ./labels { advance, cell_width, ink_reach, land_inks, lift, rim_reach, water_inks }
import ./palette { Color, by_depth, by_height }
import ./picture { Picture, land_grid_ink, shore_ink, water_grid_ink }
import ./plain_heights
import ./plain_key

fn channel(value: F32) -> u8 { u8((value + 0.5).to_int_clamped(0, 255)) }

fn mix_channel(from: u8, to: u8, share: F32) -> u8 {
  channel(F32(from) + (F32(to) - F32(from)) * share)
}

fn mix(from: Color, to: Color, share: F32) -> Color {
  Color {
    red: mix_channel(from.red, to.red, share),
    green: mix_channel(from.green, to.green, share),
    blue: mix_channel(from.blue, to.blue, share),
  }
}

// The greatest height that's under water. It counts down from one that's a little too high.
fn surface_at(level: Int) -> F32 {
  if level == 0 { return 0.0 }
  var height = F32(F64(level) / 10_000.0).nextafter(1.0)
  while plain_key.is_dry(height, level) { height = height.nextafter(-1.0) }
  height
}

// `east` and `south` are how much the ground rises from one pixel to the next.
pub fn shade(height: F32, east: F32, south: F32, size: Int, level: Int) -> Color {
  surface = surface_at(level)
  if not plain_key.is_dry(height, level) {
    return by_depth[((surface - height) * (1024.0 / (surface + 1.0))).to_int_clamped(0, 1024)]
  }

  step = if height <= 0.0 { 0 } else { (height * 1024.0).to_int_clamped(0, 1024) }
  scale = 0.11 * F32(size)
  (x, y) = (east * scale, south * scale)
  light = 0.45 + 0.55 * max((1.0 + 0.7071 * (x + y)) / (1.0 + x * x + y * y).sqrt(), 0.0)
  lit = Color {
    red: channel(F32(by_height[step].red) * light),
    green: channel(F32(by_height[step].green) * light),
    blue: channel(F32(by_height[step].blue) * light),
  }

  width = F32(size) / 1600.0
  shore = width * (east * east + south * south).sqrt()
  if height - surface >= shore {
    lit
  } else {
    mix(lit, shore_ink, min(width, 1.0) * (1.0 - (height - surface) / shore))
  }
}

const root_three = 1.7320508075688772

// How far `at` is from the nearest multiple of `period`.
fn off_multiple(at: F64, period: F64) -> F64 { (at - (at / period + 0.5).floor() * period).abs() }

// How far a point is inside the nearest hex of every other row, or outside it if that's negative.
// One of those hexes has its center at (0, 0).
fn depth_in_hex(x: F64, y: F64) -> F64 {
  (dx, dy) = (off_multiple(x, 1.0), off_multiple(y, root_three))
  0.5 - max(dx, 0.5 * dx + 0.5 * root_three * dy)
}

// How far a point is from the nearest line. All three are in widths of a cell.
fn line_distance(shape: Shape, x: F64, y: F64) -> F64 {
  match shape {
    :square => min(off_multiple(x, 1.0), off_multiple(y, 1.0))
    :hex => {
      down = y - 1.0 / root_three
      max(depth_in_hex(x - 0.5, down), depth_in_hex(x, down - 0.5 * root_three))
    }
  }
}

// How much of a pixel the lines cover, from 0 to 1, on a map that's `size` pixels square.
pub fn grid_cover(grid: Grid, size: Int, column: Int, row: Int) -> F32 {
  cell = F64(size) / F64(grid.cells)
  pixels = cell * line_distance(grid.shape, (F64(column) + 0.5) / cell, (F64(row) + 0.5) / cell)
  widths_across = if grid.cells <= 100 { 1000.0 } else { 10.0 * F64(grid.cells) }
  width = max(F64(size) / widths_across, 1.0)
  F32((0.5 * width + 0.5 - pixels).clamp(0.0, 1.0))
}

// A pixel's color once the name of the cell that holds it is printed.
fn labeled(color: Color, is_land: Bool, grid: Grid, size: Int, column: Int, row: Int) -> Color {
  name = plain_key.name_at(grid, size, column, row)
  (center_x, center_y) = plain_key.center(grid.shape, name / 100, name % 100)
  (scale, width) = (F64(size) / F64(grid.cells) / cell_width, 3.0 * advance + digits.width)
  (left, top) = (cell_width * center_x - 0.5 * width, cell_width * center_y - lift - digits.height)
  border = (F64(size) / 100.0).ceil()
  near = (min(left, top) - rim_reach) * scale
  far = (max(left + width, top + digits.height) + rim_reach) * scale
  if near < border or far > F64(size) - border { return color }

  (x, y) = ((F64(column) + 0.5 - left * scale) / scale, (F64(row) + 0.5 - top * scale) / scale)
  var distance = F64.infinity()
  for i, digit in name.zero_pad(4).bytes {
    distance = min(distance, digits.distance(digit - '0', x - F64(i) * advance, y))
  }

  inks = if is_land { land_inks } else { water_inks }
  rimmed = mix(color, inks.rim, F32(((rim_reach - distance) * scale + 0.5).clamp(0.0, 1.0)))
  mix(rimmed, inks.ink, F32(((ink_reach - distance) * scale + 0.5).clamp(0.0, 1.0)))
}

// Returns the red, green and blue of each pixel in the rows top..bottom.
pub fn paint(map: Picture, top: Int, bottom: Int) -> List<u8> {
  last = map.size - 1
  heights = List.filled_by(bottom - top + 2, i => {
    row = (top + i - 1).clamp(0, last)
    List.filled_by(map.size, column => plain_heights.height(map.island, map.size, column, row))
  })

  var pixels = List<u8>()
  for i in 0..bottom - top {
    (above, row, below) = (heights[i], heights[i + 1], heights[i + 2])
    for column, height in row {
      east = (row[min(column + 1, last)] - row[max(column - 1, 0)]) / 2.0
      south = (below[column] - above[column]) / 2.0
      is_land = plain_key.is_dry(height, map.sea_level)
      var color = shade(height, east, south, map.size, map.sea_level)
      if map.grid is some(lines) {
        cover = grid_cover(lines, map.size, column, top + i)
        color = if is_land {
          mix(color, land_grid_ink, 0.6 * cover)
        } else {
          mix(color, water_grid_ink, 0.3 * cover)
        }

        if map.has_labels {
          color = labeled(color, is_land, lines, map.size, column, top + i)
        }
      }

      pixels.extend([color.red, color.green, color.blue])
    }
  }

  pixels
}
