// Paints an island's map. Each sweep goes from west to east, 16 columns at a time, so the heights
// that it keeps fit in the processor's nearest cache.
part proofs/border

import masks
import cpu/simd
import cpu/simd512
import ./cells
import ./grid { Grid, Lines }
import ./labels
import ./palette { Color, Pixel }
import ./sea { Sea, SeaLevel }
import ./strips { Block, Strip, is_sea_floor, sea_block }
import ./terrain { Island, MapSize, is_border, sea_floor }
import ./tiling { sweep_rows }
import ./vectors { Lanes, lanes, larger, smaller, zeros }

pub data Picture {
  island: Island,
  size: MapSize,
  grid: Grid? = none,
  has_labels: Bool = false,
  sea_level: SeaLevel = 0,
} where not has_labels or (grid is some(named) and named.cells <= cells.most_cells)

// How much the ground rises from one pixel to the next, going east and going south.
data Slope { east: F32, south: F32 }

// A height of 1 is shaded as if it were this share of the map's width.
const relief: F32 = 0.11

pub const shore_ink = Color { red: 0x4a, green: 0x55, blue: 0x4a }

pub const land_grid_ink = Color { red: 0x28, green: 0x22, blue: 0x18 }
pub const water_grid_ink = Color { red: 0xc8, green: 0xe6, blue: 0xf5 }

// Whether a red, green or blue (channel 0, 1 or 2) is the open sea's. With a grid, it may also be
// up to 30% of the way from there to the ink's.
spec fn is_sea_channel(value: Int, channel: Int, has_grid: Bool) -> Bool {
  (bare, inked) = match channel {
    0 => (0x1b, 0x4f)
    1 => (0x45, 0x75)
    else => (0x6e, 0x97)
  }

  bare <= value <= if has_grid { inked } else { bare }
}

spec fn is_sea_pixel(pixel: Pixel, has_grid: Bool) -> Bool {
  every channel in 0..3 {
    is_sea_channel(u8.wrap(pixel >> (8 * channel)), channel, has_grid)
  }
}

// Whether the map's row `row`, whose bytes start at `start`, shows open sea wherever it's on the
// border, as far as column `end`.
pub spec fn Picture.shows_open_border(self, out: [u8], start: Int, row: Int, end: Int) -> Bool {
  every i in 0..3 * end {
    if is_border(i / 3, @size) or is_border(row, @size) {
      0 <= start + i < out.size and is_sea_channel(out[start + i], i % 3, @grid is not none)
    }
  }
}

// How brightly a sun in the northwest, 45 degrees up, lights a slope. Level ground gets 1.
inline fn hill_light(slope: Slope, size: MapSize) -> F32 {
  scale = relief * F32(size)
  (east, south) = (slope.east * scale, slope.south * scale)
  sun = (1.0 + 0.7071 * (east + south)) / (1.0 + east * east + south * south).sqrt()
  0.45 + 0.55 * larger(sun, 0.0)
}

inline fn shore_width(size: MapSize) -> F32 { F32(size) / 1600.0 }

inline fn Slope.squared(self) -> F32 { @east * @east + @south * @south }

// How much of a pixel of land the shoreline covers. Its height above the water, over its steepness,
// is about how many pixels away the water is.
inline fn shore_cover(height: F32, slope: Slope, size: MapSize) -> F32 {
  width = shore_width(size)
  shore = width * slope.squared().sqrt()
  if height >= shore { 0.0 } else { smaller(width, 1.0) * (1.0 - height / shore) }
}

// It's true wherever `shore_cover` is above 0, and takes no square root.
inline fn may_be_shore(height: F32, slope: Slope, size: MapSize) -> Bool {
  height * height <= 1.01 * shore_width(size) * shore_width(size) * slope.squared()
}

type Pixels = [Pixel; lanes]

// The heights of 16 pixels, and of their neighbors on each side.
data Ground { heights: Lanes, west: Lanes, east: Lanes, north: Lanes, south: Lanes }

inline fn Ground.slope(self, k: Int) -> Slope {
  Slope { east: (@east[k] - @west[k]) * 0.5, south: (@south[k] - @north[k]) * 0.5 }
}

inline fn Ground.shade(self, size: MapSize, sea: Sea) -> Pixels {
  claim every k in 0..lanes {
    if @heights[k] == sea_floor { result[k] == palette.open_sea.pixel() }
  }

  var pixels = [Pixel(0); lanes]
  for k in 0..lanes { pixels[k] = palette.color_of(@heights[k], sea) }
  land = masks.bitmask_x16(k => sea.is_land(@heights[k]))
  if land == 0 { return pixels }

  for k in 0..lanes {
    lit = palette.lit(pixels[k], hill_light(@slope(k), size))
    pixels[k] = if sea.is_land(@heights[k]) { lit } else { pixels[k] }
  }

  var above = zeros
  for k in 0..lanes { above[k] = @heights[k] - sea.surface }
  if land & masks.bitmask_x16(k => may_be_shore(above[k], @slope(k), size)) != 0 {
    for k in 0..lanes {
      inked = palette.mix(pixels[k], shore_ink.pixel(), shore_cover(above[k], @slope(k), size))
      pixels[k] = if sea.is_land(@heights[k]) { inked } else { pixels[k] }
    }
  }

  pixels
}

// The colors of 16 columns of a sweep. A row's heights are in the next row of their Block.
type Colors = [Pixels; sweep_rows]

type SweepRows = Int where 1 <= it <= sweep_rows

simd fn shade_block(
  west: Block,
  block: Block,
  east: Block,
  rows: SweepRows,
  size: MapSize,
  sea: Sea,
  edit colors: Colors,
) {
  claim every row in 0..rows, k in 0..lanes {
    if block[row + 1][k] == sea_floor { colors[row][k] == palette.open_sea.pixel() }
  }

  simd512.enable()
  simd.enable_gathers()
  for row in 0..rows {
    (before, heights, after) = (west[row + 1], block[row + 1], east[row + 1])
    var wests = zeros, easts = zeros
    for k in 0..lanes {
      wests[k] = if k == 0 { before[lanes - 1] } else { heights[k - 1] }
    }

    for k in 0..lanes {
      easts[k] = if k == lanes - 1 { after[0] } else { heights[k + 1] }
    }

    ground = Ground { heights, west: wests, east: easts, north: block[row], south: block[row + 2] }
    colors[row] = ground.shade(size, sea)
  }
}

// The lines are dark on land and pale on water, and the map shows through them.
inline fn under_line(pixel: Pixel, height: F32, cover: F32, sea: Sea) -> Pixel {
  claim if height == sea_floor and pixel == palette.open_sea.pixel() and grid.is_cover(cover) {
    is_sea_pixel(result, true)
  }

  proof sea_shows_through(0.3 * cover)
  is_land = sea.is_land(height)
  ink = if is_land { land_grid_ink.pixel() } else { water_grid_ink.pixel() }
  strength: F32 = if is_land { 0.6 } else { 0.3 }
  palette.mix(pixel, ink, strength * cover)
}

inline fn under_lines(pixels: Pixels, heights: Lanes, covers: Lanes, sea: Sea) -> Pixels {
  proved require every k in 0..lanes { grid.is_cover(covers[k]) }
  claim keeps_sea(pixels, heights, result)

  var inked = pixels
  for k in 0..lanes { inked[k] = under_line(pixels[k], heights[k], covers[k], sea) }

  inked
}

simd fn draw_grid(lines: Lines, left: Int, block: Block, sea: Sea, edit colors: Colors) {
  claim every row in 0..sweep_rows { keeps_sea((old colors)[row], block[row + 1], colors[row]) }

  simd512.enable()
  lines.each_crossing(left, (row, covers) => {
    // No row is inked twice.
    invariant every later in row..sweep_rows { colors[later] == (old colors)[later] }

    // So the open sea shows through each row, inked or not.
    invariant every i in 0..sweep_rows { keeps_sea((old colors)[i], block[i + 1], colors[i]) }

    colors[row] = under_lines(colors[row], block[row + 1], covers, sea)
  })
}

// Writes three bytes for each of the first `count` pixels, from `at` on.
inline fn store_pixels(pixels: Pixels, count: Int, at: Size, edit out: [u8]) {
  proved require 1 <= count <= lanes
  claim out.size == old out.size and at + 3 * count <= out.size
  claim every i in 0..3 * count { out[at + i] == u8.wrap(pixels[i / 3] >> (8 * (i % 3))) }
  claim every i in 0..out.size { at <= i < at + 3 * count or out[i] == (old out)[i] }

  if count == lanes {
    var bytes = [u8(0); 4 * lanes], packed = [u8(0); 4 * lanes]
    for k in 0..4 * lanes { bytes[k] = u8.wrap(pixels[k / 4] >> (8 * (k % 4))) }
    for k in 0..4 * lanes { packed[k] = bytes[(k / 3 * 4 + k % 3) % (4 * lanes)] }
    edit place = out[at..at + 3 * lanes]
    for k in 0..3 * lanes { place[k] = packed[k] }
  } else {
    for k in 0..3 * count { out[at + k] = u8.wrap(pixels[k / 3] >> (8 * (k % 3))) }
  }
}

// Writes each pixel of `colors` that's on the map, and leaves those to the west as they were.
simd fn store_colors(
  colors: Colors,
  rows: SweepRows,
  left: Size,
  size: MapSize,
  stride: Size,
  edit out: [u8],
) {
  require left < size
  proved require stride >= 3 * size
  spec count = min(lanes, size - left)
  claim every row in 0..rows {
    is_stored(old out, out, row * stride, left, colors[row], count)
  }

  simd512.enable()
  for row in 0..rows {
    invariant every i in row * stride..out.size { out[i] == (old out)[i] }

    store_pixels(colors[row], min(lanes, size - left), row * stride + 3 * left, edit out)
  }
}

const sea_colors: Colors = [[palette.open_sea.pixel(); lanes]; sweep_rows]

fn Picture.paint_sweep(self, top: Int, rows: SweepRows, stride: Size, edit out: [u8]) {
  proved require stride >= 3 * @size
  claim every row in 0..rows { @shows_open_border(out, row * stride, top + row, @size) }

  // The strip has a row more above and below, for the slopes.
  strip = Strip(@island, @size, top - 1, rows + 2)
  lines = @grid.map(grid => grid.lines(@size, top))
  sea = Sea(@sea_level)

  // These take turns to be the block that's painted and its two neighbors.
  var blocks = [sea_block; 3], colors = sea_colors
  strip.find_heights(0, edit blocks[0])
  for number in 0..@size.ceil_div(lanes) {
    invariant strip.has_open_border(number, blocks[number % 3])
    invariant if strip.is_open_sea(number) { is_sea_floor(blocks[number % 3], strip.rows) }
    invariant every row in 0..rows {
      @shows_open_border(out, row * stride, top + row, min(number * lanes, @size))
    }

    (left, west, here, east) = (number * lanes, (number + 2) % 3, number % 3, (number + 1) % 3)
    strip.find_heights(number + 1, edit blocks[east])
    if strip.is_open_sea(number) {
      // No land or shallows are painted over. README.md relies on this, though no claim does.
      prove is_sea_floor(blocks[here], strip.rows)
      colors = sea_colors
    } else {
      shade_block(blocks[west], blocks[here], blocks[east], rows, @size, sea, edit colors)
    }

    if lines is some(drawn) { draw_grid(drawn, left, blocks[here], sea, edit colors) }
    prove every row in 0..rows { @has_sea_colors(colors[row], left, top + row) }
    spec before = out
    store_colors(colors, rows, left, @size, stride, edit out)
    prove every row in 0..rows {
      @shows_open_border(out, row * stride, top + row, min(left + lanes, @size))
    } by {
      border_grows(self, before, out, row * stride, top + row, left, colors[row])
    }
  }
}

// Puts the red, green and blue of each pixel in the rows top..bottom in `out`. Each row starts
// `stride` bytes after the one before.
pub fn Picture.paint_into(self, top: Int, bottom: Int, stride: Size, edit out: [u8]) {
  require 0 <= top < bottom <= @size, stride >= 3 * @size

  // Each pixel of the border shows open sea, under the grid if there is one.
  claim every row in 0..bottom - top { @shows_open_border(out, row * stride, top + row, @size) }

  for number in 0..(bottom - top).ceil_div(sweep_rows) {
    done = number * sweep_rows
    rows = min(sweep_rows, bottom - top - done)
    @paint_sweep(top + done, rows, stride, edit out[done * stride..])
    prove every row in 0..done + rows { @shows_open_border(out, row * stride, top + row, @size) }
  }

  if @has_labels and @grid is some(named) {
    for row in 0..bottom - top {
      labels.print_row(named, @size, top + row, edit out[row * stride..row * stride + 3 * @size])
    }
  }
}

// Returns those rows by themselves, for the tests and src/exact.
pub fn Picture.paint(self, top: Int, bottom: Int) -> List<u8> {
  var pixels = List.filled(3 * @size * (bottom - top), u8(0))
  @paint_into(top, bottom, 3 * @size, edit pixels)
  pixels
}
