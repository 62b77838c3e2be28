// An island's heights. The map runs from -1 in the west and north to 1 in the east and south,
// whatever its size in pixels. Sea level is 0, and the highest peaks are near 1.
//
// A change to any number or sum here changes the islands that people's seeds bring back.
import fnv
import masks
import splitmix
import cpu/simd512
import ./noise {
  Field, Lanes, Layers, OctaveCount, RowCount, Tile, lanes, larger, smaller, tile_rows, zeros,
}
import ./plain_island
import ./wishes { Region, Wishes }

// A map's side in pixels. Past this, an F32 can't tell a pixel's position from its neighbor's.
pub type MapSize = Int where 2 <= it <= 1 << 24

// The height of open sea. Nothing is deeper.
pub const sea_floor: F32 = -1.0

// The terrain sinks to the sea floor over `fade_width`, and stays there from `rim` to the edge.
const rim: F32 = 0.97
const fade_width: F32 = 0.14

const drift_distance: F32 = 0.8

// The mountain range: how far its heart is from the map's middle, how far it reaches from there,
// how far it drifts, and how much it lifts the land.
const range_offset: F32 = 0.34
const range_radius: F32 = 0.62
const range_drift: F32 = 0.2
const range_lift: F32 = 0.6

// All that the heights depend on.
pub data Island {
  land: Layers,
  drift_x: Layers,  // These two push each point aside, which bends capes and bays.
  drift_y: Layers,
  roughness: F32,
  crags: Layers,
  mountains: Region,
  peak_height: F32,
}

// Each part of the island has its own number from the seed, whatever is wished, so changing one
// wish leaves the other parts recognizable.
pub fn Island.new(seed: Str, octaves: OctaveCount, wished: Wishes = Wishes {}) -> Island {
  claim same as plain_island.island

  var state = fnv.hash_64(seed)
  (land, crags) = (splitmix.next(edit state), splitmix.next(edit state))
  (drift_x, drift_y) = (splitmix.next(edit state), splitmix.next(edit state))
  region = Int(splitmix.next(edit state) % u64(Region.all.size))
  Island {
    land: Layers(noise.octaves(land, octaves, wished.coast.frequency, wished.coast.gain)),
    drift_x: Layers(noise.octaves(drift_x, min(octaves, 3), 1.5, 0.42)),
    drift_y: Layers(noise.octaves(drift_y, min(octaves, 3), 1.5, 0.42)),
    roughness: wished.coast.roughness,
    crags: Layers(noise.octaves(crags, octaves, 4.2, 0.48)),
    mountains: wished.mountains else Region.all[region],
    peak_height: wished.peaks.height,
  }
}

// Rises smoothly from 0 to 1 as `t` does, and is level outside that.
inline fn smooth_step(t: F32) -> F32 {
  share = smaller(larger(t, 0.0), 1.0)
  share * share * (3.0 - 2.0 * share)
}

// A lopsided dome that's above 0 in the middle of the map. Its far slope is steep, and doesn't
// drift, so that the land nearly always ends before the fade would give it a straight shore.
inline fn dome(x: F32, y: F32, bent_x: F32, bent_y: F32) -> F32 {
  reach = x * x + y * y
  0.48 - 0.9 * (bent_x * bent_x + bent_y * bent_y) - 1.6 * (reach * reach * reach)
}

// The mountains lie in an oval that runs along their side of the island, or in a circle if they're
// in the center. This is the square of a point's distance from its heart, as the oval measures it.
inline fn range_distance_squared(toward_x: F32, toward_y: F32, x: F32, y: F32) -> F32 {
  (dx, dy) = (x - range_offset * toward_x, y - range_offset * toward_y)
  outward = dx * toward_x + dy * toward_y
  dx * dx + dy * dy + 1.2 * (outward * outward)
}

// It's 1 at the heart of the mountains, and falls to 0 around them.
inline fn range_share(distance_squared: F32) -> F32 {
  smooth_step(1.0 - distance_squared.sqrt() / range_radius)
}

// `inland` is 0 at the shore. The land rises from there more gently than the sea bed falls, and
// `crags` only stand on it some way in.
inline fn ground(inland: F32, crags: F32) -> F32 {
  larger(smaller(inland, 0.1 * inland), sea_floor) + smooth_step(inland / 0.7) * crags
}

// How much of its height a column or a row keeps.
inline fn edge_share(at: F32) -> F32 { smooth_step((rim - at.abs()) / fade_width) }

inline fn is_past_rim(x: F32, y: F32) -> Bool { (x.abs() >= rim) | (y.abs() >= rim) }

inline fn lower_toward_edges(tile: Tile, edit heights: Field) {
  claim every row in 0..tile.rows, k in 0..lanes {
    if is_past_rim(tile.xs[k], tile.ys[row]) { heights[row][k] == sea_floor }
  }

  var across = zeros, down = tile.ys
  for k in 0..lanes { across[k] = edge_share(tile.xs[k]) }
  for k in 0..2 * lanes { down[k] = edge_share(tile.ys[k]) }
  for row in 0..tile.rows {
    invariant every done in 0..row, k in 0..lanes {
      if is_past_rim(tile.xs[k], tile.ys[done]) { heights[done][k] == sea_floor }
    }

    var lowered = zeros
    for k in 0..lanes {
      height = heights[row][k]
      faded = height - (height - sea_floor) * (1.0 - across[k] * down[row])
      lowered[k] = if is_past_rim(tile.xs[k], tile.ys[row]) { sea_floor } else { faded }
    }

    heights[row] = lowered
  }
}

// Whether a column or a row is the first or the last, or within 1% of the map's width of them.
pub spec fn is_border(index: Int, size: Int) -> Bool {
  100 * index <= size - 1 or 100 * (size - 1 - index) <= size - 1
}

// A tile may hang over the map's edge.
pub type Corner = Int where -(1 << 25) <= it <= 1 << 25

type Step = Int where 1 <= it <= tile_rows

// Where each of n columns or rows lies, `step` apart. The map's first is at -1, and its last is at
// 1. Those beyond them lie there too.
inline fn positions<n>(first: Corner, step: Step, size: MapSize) -> [F32; n] {
  claim every k in 0..n {
    if is_border(first + step * k, size) { result[k].abs() >= rim }
  }

  var at = [F32(0); n]
  (start, last) = (i32(first), i32(size - 1))
  for k in 0..n {
    at[k] = F32(2 * min(max(start + i32(step * k), 0), last) - last) / F32(last)
  }

  at
}

// Returns the heights of `rows` rows of 16 pixels, from column `left` and row `top` on.
pub simd fn Island.tile_heights(
  self,
  size: MapSize,
  left: Corner,
  top: Corner,
  rows: RowCount,
) -> Field {
  claim every row in 0..rows, k in 0..lanes {
    if is_border(left + k, size) or is_border(top + row, size) { result[row][k] == sea_floor }
  }

  simd512.enable()
  tile = Tile { xs: positions(left, 1, size), ys: positions(top, 1, size), rows }
  (drift_xs, drift_ys, relief) =
    (@drift_x.rolling(tile), @drift_y.rolling(tile), @land.rolling(tile))
  (toward_x, toward_y) = (@mountains.x, @mountains.y)

  // Only the rows with land in them need crags, so those are gathered into a tile of their own.
  var heights = [zeros; tile_rows], ranges = [zeros; tile_rows]
  var land_rows = [0; tile_rows], land_ys = tile.ys, land_count = 0
  for row in 0..rows {
    y = tile.ys[row]
    var distances = zeros, range = zeros, inland = zeros
    for k in 0..lanes {
      (x, drift_x, drift_y) = (tile.xs[k], drift_xs[row][k], drift_ys[row][k])
      distances[k] = range_distance_squared(
        toward_x,
        toward_y,
        x + range_drift * drift_x,
        y + range_drift * drift_y,
      )
      inland[k] = dome(x, y, x + drift_distance * drift_x, y + drift_distance * drift_y)
        + @roughness * relief[row][k]
    }

    // The range lifts the land under it, so that a bay can't drown the mountains. Its square root
    // and division are slow, and most rows are well clear of it.
    if masks.bitmask_x16(k => distances[k] < 1.01 * range_radius * range_radius) != 0 {
      for k in 0..lanes {
        range[k] = range_share(distances[k])
        inland[k] += range_lift * range[k]
      }
    }

    for k in 0..lanes { heights[row][k] = larger(inland[k], sea_floor) }
    (land_rows[land_count], land_ys[land_count], ranges[land_count]) = (row, y, range)
    land_count += Int(masks.bitmask_x16(k => inland[k] > 0.0) != 0)
  }

  if land_count > 0 {
    ridges = @crags.ridged(Tile { xs: tile.xs, ys: land_ys, rows: land_count })
    for i in 0..land_count {
      row = land_rows[i]
      for k in 0..lanes {
        crags = 0.07 * ridges[i][k] + @peak_height * ranges[i][k] * (0.3 + ridges[i][k])
        heights[row][k] = ground(heights[row][k], crags)
      }
    }
  }

  lower_toward_edges(tile, edit heights)
  heights
}

data Bounds { low: F32, high: F32 }

// The bounds of some noise over tile k of a row of tiles, from its values at their corners.
inline fn bounds(corners: Field, row: Int, k: Int, slack: F32) -> Bounds {
  next = (k + 1) % lanes
  (a, b, c, d) = (corners[row][k], corners[row][next], corners[row + 1][k], corners[row + 1][next])
  Bounds {
    low: smaller(smaller(a, b), smaller(c, d)) - slack,
    high: larger(larger(a, b), larger(c, d)) + slack,
  }
}

inline fn Bounds.pushed(self, distance: F32, drift: Bounds) -> Bounds {
  Bounds { low: @low + distance * drift.low, high: @high + distance * drift.high }
}

// How near to `at` a number within the bounds can be.
inline fn Bounds.distance(self, at: F32) -> F32 { larger(larger(@low - at, at - @high), 0.0) }

// This is far more than rounding can add to `inland`.
const survey_margin: F32 = 0.001

// Says which tiles are sure to be open sea throughout, in two rows of them from `top` on. It takes
// the noise at their corners only, and gives each part of `inland` the most that it could be.
// That's about a third of the map, whose heights then needn't be worked out.
simd fn Island.find_open_sea(self, size: MapSize, top: Corner) -> List<[Bool; 2]> {
  simd512.enable()
  pixel = 2.0 / F32(size - 1)
  (width, height) = (F32(lanes) * pixel, F32(tile_rows) * pixel)
  (drift_x, drift_y) = (@drift_x.outline(width, height), @drift_y.outline(width, height))
  land = @land.outline(width, height)
  (heart_x, heart_y) = (range_offset * @mountains.x, range_offset * @mountains.y)

  // A row of 16 corners has 15 tiles between them.
  var is_open = List.filled(size.ceil_div(lanes), [false; 2])
  for first in 0..is_open.size by lanes - 1 {
    corners = Tile {
      xs: positions(first * lanes, lanes, size),
      ys: positions(top, tile_rows, size),
      rows: 3,
    }

    (drift_xs, drift_ys) = (drift_x.coarse.rolling(corners), drift_y.coarse.rolling(corners))
    relief = land.coarse.rolling(corners)
    for row in 0..2 {
      y = Bounds { low: corners.ys[row], high: corners.ys[row + 1] }
      var most = zeros
      for k in 0..lanes {
        x = Bounds { low: corners.xs[k], high: corners.xs[(k + 1) % lanes] }
        (push_x, push_y) =
          (bounds(drift_xs, row, k, drift_x.slack), bounds(drift_ys, row, k, drift_y.slack))
        bent_x = x.pushed(drift_distance, push_x).distance(0.0)
        bent_y = y.pushed(drift_distance, push_y).distance(0.0)
        dx = x.pushed(range_drift, push_x).distance(heart_x)
        dy = y.pushed(range_drift, push_y).distance(heart_y)
        most[k] = dome(x.distance(0.0), y.distance(0.0), bent_x, bent_y)
          + @roughness * bounds(relief, row, k, land.slack).high
          + range_lift * range_share(dx * dx + dy * dy)
      }

      for k in 0..min(lanes - 1, is_open.size - first) {
        is_open[first + k][row] = most[k] + survey_margin < sea_floor
      }
    }
  }

  is_open
}

// The heights of 16 columns, in two tiles.
pub type Block = [Lanes; 2 * tile_rows]

pub const sea_block: Block = [[sea_floor; lanes]; 2 * tile_rows]

// Up to 34 rows of a map, from `top` on, in blocks from west to east.
pub type Strip {
  island: read Island,
  size: MapSize,
  top: Corner,
  rows: Int where 1 <= it <= 2 * tile_rows,
  is_open: List<[Bool; 2]>,
}

pub fn Island.strip(self, size: MapSize, top: Corner, rows: Int) -> Strip {
  Strip { island: self, size, top, rows, is_open: @find_open_sea(size, top) }
}

// Whether a block is sure to be open sea throughout. Those past the map's edges are.
pub fn Strip.is_open_sea(self, number: Int) -> Bool {
  (@is_open.get(number) else [true; 2]) == [true; 2]
}

// Sets the block's rows that are in the strip.
pub simd fn Strip.find_heights(self, number: Int, edit block: Block) {
  claim every row in 0..@rows, k in 0..lanes {
    if is_border(number * lanes + k, @size) or is_border(@top + row, @size) {
      block[row][k] == sea_floor
    }
  }

  simd512.enable()
  is_open = @is_open.get(number) else [true; 2]
  for half in 0..2 {
    rows = min(tile_rows, @rows - half * tile_rows)
    if is_open[half] or rows < 1 {
      for row in 0..tile_rows { block[half * tile_rows + row] = [sea_floor; lanes] }
    } else {
      heights = @island.tile_heights(@size, number * lanes, @top + half * tile_rows, rows)
      for row in 0..tile_rows { block[half * tile_rows + row] = heights[row] }
    }
  }
}

// Returns the heights of the rows top..bottom, each from west to east, for the tests and src/exact.
pub fn Island.heights(self, size: MapSize, top: Corner, bottom: Corner) -> List<List<F32>> {
  var heights = List.filled(bottom - top, List<F32>()), block = sea_block
  for first in top..bottom by 2 * tile_rows {
    rows = min(2 * tile_rows, bottom - first)
    strip = @strip(size, first, rows)
    for left in 0..size by lanes {
      strip.find_heights(left / lanes, edit block)
      for row in 0..rows {
        heights[first - top + row].extend(block[row][..min(lanes, size - left)])
      }
    }
  }

  heights
}
