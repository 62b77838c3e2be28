// An island's heights. The map runs from -1 in the west and north to 1 in the east and south,
// whatever its size in pixels. Sea level is 0, and the highest peaks are near 1.
//
// A change to any number or sum here changes the islands that people's seeds bring back.
import fnv
import splitmix
import ./noise { Octave, OctaveCount }
import ./wishes { Wishes }

// A map's side in pixels. Past this, an F32 can't tell a pixel's position from its neighbor's.
pub type MapSize = Int where 2 <= it <= 1 << 24

// The height of open sea. Nothing is deeper.
pub const sea_floor: F32 = -1.0

// The terrain sinks to the sea floor over `fade_width`, and stays there from `rim` to the edge.
const rim: F32 = 0.97
const fade_width: F32 = 0.14

const drift_distance: F32 = 0.8

// All that the heights depend on.
pub data Island {
  land: List<Octave>,
  drift_x: List<Octave>,  // These two push each point aside, which bends capes and bays.
  drift_y: List<Octave>,
  roughness: F32,
}

pub fn Island.new(seed: Str, octaves: OctaveCount, wished: Wishes = Wishes {}) -> Island {
  coast = wished.coast
  var state = fnv.hash_64(seed)
  Island {
    land: noise.octaves(splitmix.next(edit state), octaves, coast.frequency, coast.gain),
    drift_x: noise.octaves(splitmix.next(edit state), min(octaves, 3), 1.5, 0.42),
    drift_y: noise.octaves(splitmix.next(edit state), min(octaves, 3), 1.5, 0.42),
    roughness: coast.roughness,
  }
}

// Where a column or a row lies on the map. The first is at -1, and the last is at 1.
pub inline fn position(index: Int, size: MapSize) -> F32 {
  require 0 <= index < size

  F32(2 * index - (size - 1)) / F32(size - 1)
}

// Rises smoothly from 0 to 1 as `t` does, and is level outside that.
inline fn smooth_step(t: F32) -> F32 {
  share = min(max(t, 0.0), 1.0)
  share * share * (3.0 - 2.0 * share)
}

// A lopsided dome that's above 0 in the middle of the map. Its far slope is steep, and doesn't
// drift, so that the land nearly always ends before the fade would give it a straight shore.
inline fn dome(x: F32, y: F32, bent_x: F32, bent_y: F32) -> F32 {
  reach = x * x + y * y
  0.48 - 0.9 * (bent_x * bent_x + bent_y * bent_y) - 1.6 * (reach * reach * reach)
}

// The land rises more gently than the sea bed falls.
inline fn ground(inland: F32) -> F32 { max(min(inland, 0.25 * inland), sea_floor) }

inline fn lower_toward_edges(height: F32, x: F32, y: F32) -> F32 {
  kept = smooth_step((rim - x.abs()) / fade_width) * smooth_step((rim - y.abs()) / fade_width)
  lowered = height - (height - sea_floor) * (1.0 - kept)
  if (x.abs() >= rim) | (y.abs() >= rim) { sea_floor } else { lowered }
}

simd fn Island.heights_along(self, xs: [F32], y: F32) -> List<F32> {
  claim result.size == xs.size
  claim every i in 0..xs.size {
    if xs[i].abs() >= rim or y.abs() >= rim { result[i] == sea_floor }
  }

  ys = List.filled(xs.size, y)
  (drift_xs, drift_ys) = (noise.rolling(@drift_x, xs, ys), noise.rolling(@drift_y, xs, ys))
  relief = noise.rolling(@land, xs, ys)

  var heights = List.filled(xs.size, F32(0))
  for i in 0..xs.size {
    (bent_x, bent_y) = (xs[i] + drift_distance * drift_xs[i], y + drift_distance * drift_ys[i])
    inland = dome(xs[i], y, bent_x, bent_y) + @roughness * relief[i]
    heights[i] = lower_toward_edges(ground(inland), xs[i], y)
  }

  heights
}

// Whether a column or a row is the first or the last, or within 1% of the map's width of them.
pub spec fn is_border(index: Int, size: Int) -> Bool {
  100 * index <= size - 1 or 100 * (size - 1 - index) <= size - 1
}

// Returns the height of each pixel in a row, from west to east.
pub fn Island.row_heights(self, size: MapSize, row: Int) -> List<F32> {
  require 0 <= row < size

  claim result.size == size
  claim every column in 0..size {
    if is_border(column, size) or is_border(row, size) { result[column] == sea_floor }
  }

  @heights_along(List.filled_by(size, column => position(column, size)), position(row, size))
}
