// An island's shape, and its heights for a tile of points. The map runs from -1 in the west and
// north to 1 in the east and south, whatever its size in pixels. A height of 0 is the usual sea
// level, and 1 is 10,000 feet. That's no limit: towering peaks can pass 1.4.
//
// A change to any number or sum here changes the islands that people's seeds bring back.
part skipping, proofs/point_height, proofs/open_sea

import fnv
import masks
import splitmix
import cpu/simd512
import ./noise { ByRow, Field, Layers, OctaveCount, Outline, RowCount, Tile, is_on_map, map_edge }
import ./plain_heights
import ./plain_island
import ./proofs/floats { is_minus_zero }
import ./tiling { tile_rows }
import ./vectors { Lanes, lanes, larger, smaller, zeros }
import ./wishes { Region, Wishes }

// A map's side in pixels. Past this, an F32 can't tell a pixel's position from its neighbor's.
pub type MapSize = Int where 2 <= it <= 1 << 24

// The height of open sea. Nothing is deeper.
pub const sea_floor: F32 = -1.0

// The terrain sinks to the sea floor over `fade_width`, and stays there from `rim` to the edge.
const rim: F32 = 0.97
const fade_width: F32 = 0.14

const drift_distance: F32 = 0.8

// The mountain range: how far its heart is from the map's middle, how far it reaches from there,
// how far it drifts, and how much it lifts the land.
const range_offset: F32 = 0.34
const range_radius: F32 = 0.62
const range_drift: F32 = 0.2
const range_lift: F32 = 0.6

// All that the heights depend on.
pub data Island {
  land: Layers,
  drift_x: Layers,  // These two push each point aside, which bends capes and bays.
  drift_y: Layers,
  roughness: F32 where 0.0 <= it <= 10.0,
  crags: Layers,
  mountains: Region,
  peak_height: F32 where 0.0 <= it <= 10.0,
}

// Each part of the island has its own number from the seed, whatever is wished, so changing one
// wish leaves the other parts recognizable.
pub fn Island.new(seed: Str, octaves: OctaveCount, wished: Wishes = Wishes {}) -> Island {
  claim same as plain_island.island

  var state = fnv.hash_64(seed)
  (land, crags) = (splitmix.next(edit state), splitmix.next(edit state))
  (drift_x, drift_y) = (splitmix.next(edit state), splitmix.next(edit state))
  region = Int(splitmix.next(edit state) % u64(Region.all.size))
  Island {
    land: Layers(noise.octaves(land, octaves, wished.coast.frequency, wished.coast.gain)),
    drift_x: Layers(noise.octaves(drift_x, min(octaves, 3), 1.5, 0.42)),
    drift_y: Layers(noise.octaves(drift_y, min(octaves, 3), 1.5, 0.42)),
    roughness: wished.coast.roughness,
    crags: Layers(noise.octaves(crags, octaves, 4.2, 0.48)),
    mountains: wished.mountains else Region.all[region],
    peak_height: wished.peaks.height,
  }
}

// Rises smoothly from 0 to 1 as `t` does, and is level outside that.
pub inline fn smooth_step(t: F32) -> F32 {
  share = smaller(larger(t, 0.0), 1.0)
  share * share * (3.0 - 2.0 * share)
}

// A lopsided dome that's above 0 in the middle of the map. Its far slope is steep, and doesn't
// drift, so that the land nearly always ends before the fade would give it a straight shore.
inline fn dome(x: F32, y: F32, bent_x: F32, bent_y: F32) -> F32 {
  reach = x * x + y * y
  0.48 - 0.9 * (bent_x * bent_x + bent_y * bent_y) - 1.6 * (reach * reach * reach)
}

// How far inland a point would be with no mountains.
inline fn Island.lowland(self, x: F32, y: F32, bent_x: F32, bent_y: F32, relief: F32) -> F32 {
  dome(x, y, bent_x, bent_y) + @roughness * relief
}

// The mountains lie in an oval that runs along their side of the island, or in a circle if they're
// in the center. This is the square of a point's distance from its heart, as the oval measures it.
inline fn range_distance_squared(toward_x: F32, toward_y: F32, x: F32, y: F32) -> F32 {
  (dx, dy) = (x - range_offset * toward_x, y - range_offset * toward_y)
  outward = dx * toward_x + dy * toward_y
  dx * dx + dy * dy + 1.2 * (outward * outward)
}

// It's 1 at the heart of the mountains, and falls to 0 around them.
inline fn range_share(distance_squared: F32) -> F32 {
  smooth_step(1.0 - distance_squared.sqrt() / range_radius)
}

// At this squared distance, `range_share` is surely 0.
const clear_of_range: F32 = 1.01 * range_radius * range_radius

// The range lifts the land under it, so that a bay can't drown the mountains.
inline fn lifted(lowland: F32, range: F32) -> F32 { lowland + range_lift * range }

// `inland` is 0 at the shore. The land rises from there more gently than the sea bed falls, and
// `crags` only stand on it some way in.
inline fn ground(inland: F32, crags: F32) -> F32 {
  larger(smaller(inland, 0.1 * inland), sea_floor) + smooth_step(inland / 0.7) * crags
}

inline fn Island.crag_height(self, range: F32, ridge: F32) -> F32 {
  0.07 * ridge + @peak_height * range * (0.3 + ridge)
}

// How much of its height a column or a row keeps.
pub inline fn edge_share(at: F32) -> F32 { smooth_step((rim - at.abs()) / fade_width) }

inline fn is_past_rim(x: F32, y: F32) -> Bool { (x.abs() >= rim) | (y.abs() >= rim) }

// `kept` is the product of its column's and its row's `edge_share`.
inline fn lowered(height: F32, kept: F32, x: F32, y: F32) -> F32 {
  faded = height - (height - sea_floor) * (1.0 - kept)
  if is_past_rim(x, y) { sea_floor } else { faded }
}

inline fn Island.lower_toward_edges(self, tile: Tile, edit heights: Field) {
  proved require every row in 0..tile.rows { @has_ground(heights[row], tile.xs, tile.ys[row]) }
  claim every row in 0..tile.rows, k in 0..lanes {
    identical(heights[row][k], @height_at(tile.xs[k], tile.ys[row]))
  }

  var across = zeros, down = tile.ys
  for k in 0..lanes { across[k] = edge_share(tile.xs[k]) }
  for k in 0..2 * lanes { down[k] = edge_share(tile.ys[k]) }
  for row in 0..tile.rows {
    invariant every later in row..tile.rows { identical(heights[later], (old heights)[later]) }
    invariant every done in 0..row, k in 0..lanes {
      identical(heights[done][k], @height_at(tile.xs[k], tile.ys[done]))
    }

    var faded = zeros
    for k in 0..lanes {
      faded[k] = lowered(heights[row][k], across[k] * down[row], tile.xs[k], tile.ys[row])
    }

    heights[row] = faded
  }
}

// Whether a column or a row is the first or the last, or within 1% of the map's width of them.
pub spec fn is_border(index: Int, size: Int) -> Bool {
  100 * index <= size - 1 or 100 * (size - 1 - index) <= size - 1
}

// The border is open sea, for every island and size.
pub proof fn border_is_open_sea(island: Island, size: MapSize, column: Int, row: Int) {
  claim if is_border(column, size) or is_border(row, size) {
    identical(island.pixel_height(size, column, row), sea_floor)
  }

  border_is_past_rim(column, size)
}

// A tile may hang over the map's edge.
pub type Corner = Int where -(1 << 25) <= it <= 1 << 25

type Step = Int where 1 <= it <= tile_rows

// Where a column or a row lies. The map's first is at -1, and its last is at 1. Those beyond them
// lie there too.
pub spec fn position(index: Int, size: MapSize) -> F32 {
  opaque
  F32(2 * min(max(index, 0), size - 1) - (size - 1)) / F32(size - 1)
}

inline fn positions<n>(first: Corner, step: Step, size: MapSize) -> [F32; n] {
  claim every k in 0..n { identical(result[k], position(first + step * k, size)) }

  var at = [F32(0); n]
  (start, last) = (i32(first), i32(size - 1))
  for k in 0..n {
    at[k] = F32(2 * min(max(start + i32(step * k), 0), last) - last) / F32(last)
  }

  at
}

// Returns how far inland each point of a row is, and its share of the mountain range.
inline fn Island.shape_row(
  self,
  xs: Lanes,
  y: F32,
  drift_xs: Lanes,
  drift_ys: Lanes,
  relief: Lanes,
) -> (Lanes, Lanes) {
  proved require is_on_map(y) and every k in 0..lanes {
    is_on_map(xs[k])
      and identical(drift_xs[k], rolling_at(@drift_x, xs[k], y))
      and identical(drift_ys[k], rolling_at(@drift_y, xs[k], y))
      and identical(relief[k], rolling_at(@land, xs[k], y))
  }

  claim every k in 0..lanes {
    identical(result.0[k], @inland_at(xs[k], y)) and identical(result.1[k], @range_at(xs[k], y))
  }

  (toward_x, toward_y) = (@mountains.x, @mountains.y)
  var distances = zeros, range = zeros, inland = zeros
  for k in 0..lanes {
    invariant every i in 0..k {
      identical(distances[i], @distance_at(xs[i], y))
        and identical(inland[i], @lowland_at(xs[i], y))
    }

    (x, drift_x, drift_y) = (xs[k], drift_xs[k], drift_ys[k])
    distances[k] = range_distance_squared(
      toward_x,
      toward_y,
      x + range_drift * drift_x,
      y + range_drift * drift_y,
    )
    inland[k] =
      @lowland(x, y, x + drift_distance * drift_x, y + drift_distance * drift_y, relief[k])
  }

  // The range's square root and division are slow, and most rows are well clear of it.
  if not any_below(distances, clear_of_range) {
    prove every k in 0..lanes {
      identical(inland[k], @inland_at(xs[k], y)) and identical(@range_at(xs[k], y), 0.0)
    } by {
      range_adds_nothing(self, xs[k], y)
    }

    return (inland, range)
  }

  for k in 0..lanes {
    invariant every i in k..lanes { identical(inland[i], @lowland_at(xs[i], y)) }
    invariant every i in 0..k {
      identical(inland[i], @inland_at(xs[i], y)) and identical(range[i], @range_at(xs[i], y))
    }

    range[k] = range_share(distances[k])
    inland[k] = lifted(inland[k], range[k])
    proof unfold @inland_at(xs[k], y)
    proof unfold @range_at(xs[k], y)
  }

  (inland, range)
}

inline fn any_below(values: Lanes, limit: F32) -> Bool {
  claim result or every k in 0..lanes { not values[k] < limit }

  masks.bitmask_x16(k => values[k] < limit) != 0
}

inline fn any_above(values: Lanes, limit: F32) -> Bool {
  claim result or every k in 0..lanes { not values[k] > limit }

  masks.bitmask_x16(k => values[k] > limit) != 0
}

// Only the rows with land in them need crags, so those are gathered into a tile of their own. Each
// of the first `count` has its number in the whole tile, its place and its shares of the range.
data LandRows { numbers: [Int; tile_rows], ys: ByRow, ranges: Field, count: Int }

inline fn Island.gather(
  self,
  tile: Tile,
  row: Int,
  inland: Lanes,
  range: Lanes,
  edit land: LandRows,
) {
  proved require 0 <= row < tile.rows and @has_gathered(land, tile, row)
  proved require every k in 0..lanes {
    identical(inland[k], @inland_at(tile.xs[k], tile.ys[row]))
      and identical(range[k], @range_at(tile.xs[k], tile.ys[row]))
  }

  claim @has_gathered(land, tile, row + 1)

  at = land.count
  (land.numbers[at], land.ys[at], land.ranges[at]) = (row, tile.ys[row], range)
  land.count += Int(any_above(inland, 0.0))
}

inline fn sea_bed(inland: Lanes) -> Lanes {
  claim every k in 0..lanes { identical(result[k], larger(inland[k], sea_floor)) }

  var beds = zeros
  for k in 0..lanes { beds[k] = larger(inland[k], sea_floor) }
  beds
}

inline fn Island.raise_land(self, tile: Tile, land: LandRows, edit heights: Field) {
  proved require tile.is_in_order() and is_rising(tile.ys) and @has_gathered(land, tile, tile.rows)
  proved require every row in 0..tile.rows { @has_sea_bed(heights[row], tile.xs, tile.ys[row]) }
  claim every row in 0..tile.rows { @has_ground(heights[row], tile.xs, tile.ys[row]) }

  if land.count == 0 { return }
  ridges = @crags.ridged(Tile { xs: tile.xs, ys: land.ys, rows: land.count })
  for i in 0..land.count {
    invariant every row in 0..tile.rows {
      if row < land.after(i) {
        @has_ground(heights[row], tile.xs, tile.ys[row])
      } else {
        identical(heights[row], (old heights)[row])
      }
    }

    row = land.numbers[i]
    heights[row] = @raise_row(heights[row], land.ranges[i], ridges[i])
    proof row_has_ground(
      self,
      heights[row],
      (old heights)[row],
      land.ranges[i],
      ridges[i],
      tile.xs,
      tile.ys[row],
    )
  }
}

inline fn Island.raise_row(self, beds: Lanes, ranges: Lanes, ridges: Lanes) -> Lanes {
  claim @is_raised(result, beds, ranges, ridges)

  var raised = zeros
  for k in 0..lanes {
    raised[k] = ground(beds[k], @crag_height(ranges[k], ridges[k]))
  }

  raised
}

// Returns the heights of `rows` rows of 16 pixels, from column `left` and row `top` on.
pub simd fn Island.tile_heights(
  self,
  size: MapSize,
  left: Corner,
  top: Corner,
  rows: RowCount,
) -> Field {
  // They're exactly those of `plain_heights.height`, which claims to return `pixel_height` too.
  claim every row in 0..rows, k in 0..lanes {
    identical(result[row][k], @pixel_height(size, left + k, top + row))
  }

  simd512.enable()
  tile = Tile { xs: positions(left, 1, size), ys: positions(top, 1, size), rows }
  proof tile_is_in_order(tile, size, left, 1, top, 1)
  (drift_xs, drift_ys, relief) =
    (@drift_x.rolling(tile), @drift_y.rolling(tile), @land.rolling(tile))

  var heights = [zeros; tile_rows]
  var land = LandRows { numbers: [0; tile_rows], ys: tile.ys, ranges: [zeros; tile_rows], count: 0 }
  for row in 0..rows {
    (inland, range) = @shape_row(tile.xs, tile.ys[row], drift_xs[row], drift_ys[row], relief[row])
    heights[row] = sea_bed(inland)
    proof row_has_sea_bed(self, heights[row], inland, tile.xs, tile.ys[row])
    @gather(tile, row, inland, range, edit land)
  }

  @raise_land(tile, land, edit heights)
  @lower_toward_edges(tile, edit heights)
  heights
}
