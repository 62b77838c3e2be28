// Paints an island's map.
import ./grid { Grid }
import ./palette { Color }
import ./terrain { Island, MapSize, sea_floor }

pub data Picture { island: Island, size: MapSize, grid: Grid? = none }

// How much the ground rises from one pixel to the next, going east and going south.
data Slope { east: F32, south: F32 }

// A height of 1 is shaded as if it were this share of the map's width.
const relief: F32 = 0.11

const shore_ink = Color { red: 0x4a, green: 0x55, blue: 0x4a }

const land_grid_ink = Color { red: 0x28, green: 0x22, blue: 0x18 }
const water_grid_ink = Color { red: 0xc8, green: 0xe6, blue: 0xf5 }

// How brightly a sun in the northwest, 45 degrees up, lights a slope. Level ground gets 1.
inline fn hill_light(slope: Slope, size: MapSize) -> F32 {
  scale = relief * F32(size)
  (east, south) = (slope.east * scale, slope.south * scale)
  sun = (1.0 + 0.7071 * (east + south)) / (1.0 + east * east + south * south).sqrt()
  0.45 + 0.55 * max(sun, 0.0)
}

// How much of a pixel of land the shoreline covers. Height over steepness is about how many pixels
// away the water is.
inline fn shore_cover(height: F32, slope: Slope, size: MapSize) -> F32 {
  width = F32(size) / 1600.0
  steepness = (slope.east * slope.east + slope.south * slope.south).sqrt()
  if height >= width * steepness {
    0.0
  } else {
    min(width, 1.0) * (1.0 - height / (width * steepness))
  }
}

inline fn shade(height: F32, slope: Slope, size: MapSize) -> Color {
  claim if height == sea_floor { result == palette.open_sea }

  color = palette.color_of(height)
  if height <= 0.0 { return color }
  color.lit(hill_light(slope, size)).toward(shore_ink, shore_cover(height, slope, size))
}

fn paint_row(above: [F32], heights: [F32], below: [F32], size: MapSize) -> List<Color> {
  require above.size == size, heights.size == size, below.size == size

  claim result.size == size
  claim every column in 0..size {
    if heights[column] == sea_floor { result[column] == palette.open_sea }
  }

  List.filled_by(size, column => {
    (west, east) = (heights[max(column - 1, 0)], heights[min(column + 1, size - 1)])
    slope = Slope { east: (east - west) / 2.0, south: (below[column] - above[column]) / 2.0 }
    shade(heights[column], slope, size)
  })
}

// The lines are dark on land and pale on water, and the map shows through them.
fn draw_grid(lines: Grid, row: Int, heights: [F32], edit colors: [Color]) {
  require heights.size == colors.size

  for column, height in heights {
    cover = lines.cover(heights.size, column, row)
    if cover > 0.0 {
      (ink, strength) = if height > 0.0 {
        (land_grid_ink, F32(0.6))
      } else {
        (water_grid_ink, F32(0.3))
      }

      colors[column] = colors[column].toward(ink, strength * cover)
    }
  }
}

// Returns the red, green and blue of each pixel in the rows top..bottom.
pub fn Picture.paint(self, top: Int, bottom: Int) -> List<u8> {
  require 0 <= top < bottom <= @size

  // A slope needs the rows on both sides. At the map's edge, a row stands in for its neighbor.
  heights = @island.heights(@size, top - 1, bottom + 1)
  var pixels = List<u8>()
  for i in 0..bottom - top {
    var colors = paint_row(heights[i], heights[i + 1], heights[i + 2], @size)
    if @grid is some(lines) { draw_grid(lines, top + i, heights[i + 1], edit colors) }
    for color in colors { pixels.extend([color.red, color.green, color.blue]) }
  }

  pixels
}
