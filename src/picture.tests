import ./noise { OctaveCount }
import ./plain_picture
import ./wishes { Wishes }

type SmallSize = Int where 3 <= it <= 40

fn tilted(east: F32, south: F32) -> F32 { hill_light(Slope { east, south }, 100) }

test "slopes that face the northwest are lit, and those that face away are in shadow" {
  expect tilted(0.0, 0.0) == 1.0
  expect tilted(0.03, 0.0) > 1.05
  expect tilted(0.0, 0.03) > 1.05
  expect tilted(-0.03, 0.0) < 0.95
  expect tilted(0.0, -0.03) < 0.95
}

// The color of ground at a height of 0.3, between neighbors of these heights.
fn color_between(west: F32, east: F32, north: F32, south: F32) -> Color {
  var block = [[F32(0.3); lanes]; tiling.strip_rows], colors = [[Pixel(0); lanes]; sweep_rows]
  (block[1][0], block[1][2], block[0][1], block[2][1]) = (west, east, north, south)
  shade_block(block, block, block, 1, 3, Sea(0), edit colors)
  Color.of(colors[0][1])
}

test "the west and north sides of a hill are painted lighter than the others" {
  level = color_between(0.3, 0.3, 0.3, 0.3)
  expect color_between(0.3, 0.3, 0.1, 0.5).green > level.green
  expect color_between(0.3, 0.3, 0.5, 0.1).green < level.green
  expect color_between(0.1, 0.5, 0.3, 0.3).green > level.green
  expect color_between(0.5, 0.1, 0.3, 0.3).green < level.green
}

fn shade(height: F32, slope: Slope, size: MapSize, level: SeaLevel) -> Color {
  (east, south) = ([2.0 * slope.east; lanes], [2.0 * slope.south; lanes])
  ground = Ground { heights: [height; lanes], west: zeros, east, north: zeros, south }
  Color.of(ground.shade(size, Sea(level))[0])
}

test "water looks like water, and land doesn't, on any slope" (
  thousandths: i16,
  east: i16,
  south: i16,
  size: MapSize,
  moved: SeaLevel?,
) {
  level = moved else 0
  height = F32(level) / 10_000.0 + F32(thousandths) / 1000.0
  color = shade(height, Slope { east: F32(east) / 4096.0, south: F32(south) / 4096.0 }, size, level)
  if sea.feet(height) > level {
    expect color.blue <= color.red
  } else {
    expect color.blue - 20 > color.red
  }

  expect color == plain_picture.shade(height, F32(east) / 4096.0, F32(south) / 4096.0, size, level)
}

test "each depth looks like water and each height like land, in any light and under any ink" {
  level = each(0, -9000, -300, 2500)
  for step in -1024..=1024 {
    height = F32(step) / 1024.0
    for steepness in [F32(-4), -0.01, 0.0, 0.004, 4.0] {
      pixel = shade(height, Slope { east: steepness, south: steepness }, 2000, level).pixel()
      for cover in [F32(0), 0.5, 1.0] {
        color = Color.of(under_line(pixel, height, cover, Sea(level)))
        if 10_000 * step > 1024 * level {
          expect color.blue <= color.red
        } else {
          expect color.blue - 20 > color.red
        }
      }
    }
  }
}

test "the shoreline follows the sea, and land that's clear of it is shaded as before" {
  (slope, level) = (Slope { east: 0.001, south: 0.0 }, each(-5000, 2500))
  shore = F32(level) / 10_000.0
  inland = shade(shore + 0.0001, slope, 2000, -9000)
  expect shade(shore + 0.0001, slope, 2000, level).red < inland.red - 40
  expect shade(shore + 0.002, slope, 2000, level) == shade(shore + 0.002, slope, 2000, -9000)

  // The usual shoreline is gone once the sea has left it.
  expect shade(0.0001, slope, 2000, -300) == shade(-0.02, slope, 2000, -300)
}

test "pixels are exactly the plain version's" (
  seed: Text,
  octaves: OctaveCount,
  wished: Wishes,
  size: SmallSize,
  lines: Grid?,
  moved: SeaLevel?,
) {
  map = Picture {
    island: Island(seed, octaves, wished),
    size,
    grid: lines,
    sea_level: moved else 0,
  }

  expect map.paint(0, size) == plain_picture.paint(map, 0, size)
}

type CellsAcross = Int where 1 <= it <= 3
type CellPixels = Int where 40 <= it <= 50

test "labeled pixels are exactly the plain version's, in any band" (
  seed: Text,
  shape: grid.Shape,
  across: CellsAcross,
  width: CellPixels,
  at: u8,
  moved: SeaLevel?,
) {
  (size, lines) = (across * width + Int(at) % across, Grid { shape, cells: across })
  map = Picture {
    island: Island(seed, 1),
    size,
    grid: lines,
    has_labels: true,
    sea_level: moved else 0,
  }

  top = Int(at) % (size - 35)
  expect map.paint(top, top + 36) == plain_picture.paint(map, top, top + 36)
}

test "bands join with no seam" (seed: Text, wished: Wishes, size: SmallSize, lines: Grid?, at: u8) {
  map = Picture { island: Island(seed, 4, wished), size, grid: lines }
  cut = 1 + Int(at) % (size - 1)
  expect map.paint(0, cut) + map.paint(cut, size) == map.paint(0, size)
}

test "the picture's border is the color of open sea" (
  seed: Text,
  wished: Wishes,
  size: SmallSize,
  moved: SeaLevel?,
) {
  pixels = Picture { island: Island(seed, 4, wished), size, sea_level: moved else 0 }.paint(0, size)
  for i in 0..size {
    for pixel in [i, i * size, i * size + size - 1, (size - 1) * size + i] {
      expect pixels[3 * pixel..3 * pixel + 3] == [0x1b, 0x45, 0x6e]
    }
  }
}

test "a grid changes only its lines, and leaves water and land apart" (seed: Text) {
  bare = Picture { island: Island(seed, 4), size: 30 }
  before = bare.paint(0, 30)
  after = Picture { ..bare, grid: Grid { shape: :square, cells: 3 } }.paint(0, 30)
  for i in 0..900 {
    is_line = i % 10 is 0 | 9 or i / 30 % 10 is 0 | 9
    expect (before[3 * i..3 * i + 3] != after[3 * i..3 * i + 3]) == is_line
    expect (before[3 * i + 2] > before[3 * i]) == (after[3 * i + 2] > after[3 * i])
  }
}

test "raising the sea never paints water as land" (
  seed: Text,
  wished: Wishes,
  size: SmallSize,
  lines: Grid?,
  a: SeaLevel,
  b: SeaLevel,
) {
  map = Picture { island: Island(seed, 4, wished), size, grid: lines, sea_level: min(a, b) }
  (low, high) = (map.paint(0, size), Picture { ..map, sea_level: max(a, b) }.paint(0, size))
  for at in 0..low.size by 3 {
    if low[at + 2] > low[at] { expect high[at + 2] > high[at] }
  }
}
