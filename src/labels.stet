// Prints each cell's name on a painted map, just above the cell's center.
import ./cells { Cell, NamedGrid }
import ./digits
import ./palette { Color }
import ./terrain { MapSize, is_border }

pub const least_cell_pixels = 40

// These lengths are in the units of digits.stet. They leave a name clear of the widest lines of a
// hex, whose top corners are nearest.
pub const cell_width = 44.0
pub const advance = 6.8    // from one digit to the next
pub const lift = 3.2       // from the cell's center up to the digits' feet
pub const ink_reach = 0.7  // from the pen's path
pub const rim_reach = 2.1

const name_width = 3.0 * advance + digits.width

// Dark ink inside a pale rim shows on any ground.
pub data Inks { ink: Color, rim: Color }

// Each pair has the hue of its ground, so a name doesn't hide the shore.
pub const land_inks = Inks {
  ink: Color { red: 0x20, green: 0x18, blue: 0x10 },
  rim: Color { red: 0xfa, green: 0xf4, blue: 0xe2 },
}

pub const water_inks = Inks {
  ink: Color { red: 0x06, green: 0x1a, blue: 0x32 },
  rim: Color { red: 0xd8, green: 0xee, blue: 0xfc },
}

// Where a name lies along one axis, in pixels. Its digits' box begins at `origin`, and with their
// rims they touch the pixels start..end.
data Span { origin: F64, start: Int, end: Int }

// `origin` and `length` are in units, each of which is `scale` pixels long.
fn Span.new(origin: F64, length: F64, scale: F64) -> Span {
  start = ((origin - rim_reach) * scale).floor().to_int() else panic("a name is near the map")
  end = ((origin + length + rim_reach) * scale).ceil().to_int() else panic("a name is near the map")
  Span { origin: origin * scale, start, end }
}

fn Span.is_inside_border(self, size: MapSize) -> Bool {
  100 * @start >= size and 100 * (size - @end) >= size
}

// How much of a pixel a pen covers, if it reaches `past` pixels past the pixel's center.
fn cover(past: F64) -> F32 { F32((past + 0.5).clamp(0.0, 1.0)) }

// `distance` is in units, from the pen's path.
fn inked(ground: Color, distance: F64, scale: F64) -> Color {
  inks = if ground.shows_water() { water_inks } else { land_inks }
  rimmed = palette.mix(ground.pixel(), inks.rim.pixel(), cover((rim_reach - distance) * scale))
  Color.of(palette.mix(rimmed, inks.ink.pixel(), cover((ink_reach - distance) * scale)))
}

// How far a point is from the pen's path, wherever that's near enough to matter. Only the digits
// on either side of it can be.
fn distance_to_name(cell: Cell, x: F64, y: F64) -> F64 {
  shown = [cell.column / 10, cell.column % 10, cell.row / 10, cell.row % 10]
  west = ((x - 0.5 * digits.width) / advance).to_int_clamped(0, 2)
  min(
    digits.distance(shown[west], x - F64(west) * advance, y),
    digits.distance(shown[west + 1], x - F64(west + 1) * advance, y),
  )
}

// Prints the part of a name that's `y` units below the top of its digits.
fn print_name(cell: Cell, across: Span, y: F64, scale: F64, edit pixels: [u8]) {
  claim every i in 0..pixels.size {
    across.start <= i / 3 < across.end or pixels[i] == (old pixels)[i]
  }

  for column in across.start..across.end {
    distance = distance_to_name(cell, (F64(column) + 0.5 - across.origin) / scale, y)
    at = 3 * column
    ground = Color { red: pixels[at], green: pixels[at + 1], blue: pixels[at + 2] }
    color = inked(ground, distance, scale)
    (pixels[at], pixels[at + 1], pixels[at + 2]) = (color.red, color.green, color.blue)
  }
}

// Prints the names over one row of a map, which `pixels` has the red, green and blue of.
pub fn print_row(grid: NamedGrid, size: MapSize, row: Int, edit pixels: [u8]) {
  // No name reaches the border.
  claim every i in 0..pixels.size {
    if is_border(i / 3, size) or is_border(row, size) { pixels[i] == (old pixels)[i] }
  }

  scale = F64(size) / F64(grid.cells) / cell_width
  for cell_row in 1..100 {
    top = cell_width * cells.center_y(grid.shape, cell_row) - lift - digits.height
    down = Span(top, digits.height, scale)
    if not (down.start <= row < down.end and down.is_inside_border(size)) { continue }

    for column in 1..=grid.cells {
      cell = Cell { column, row: cell_row }
      left = cell_width * cells.center_x(grid.shape, cell) - 0.5 * name_width
      across = Span(left, name_width, scale)
      if across.is_inside_border(size) {
        print_name(cell, across, (F64(row) + 0.5 - down.origin) / scale, scale, edit pixels)
      }
    }
  }
}
