// An island's heights. The map runs from -1 in the west and north to 1 in the east and south,
// whatever its size in pixels. Sea level is 0, and the highest peaks are near 1.
//
// A change to any number or sum here changes the islands that people's seeds bring back.
import fnv
import splitmix
import ./noise { Octave, OctaveCount }
import ./wishes { Region, Wishes }

// A map's side in pixels. Past this, an F32 can't tell a pixel's position from its neighbor's.
pub type MapSize = Int where 2 <= it <= 1 << 24

// The height of open sea. Nothing is deeper.
pub const sea_floor: F32 = -1.0

// The terrain sinks to the sea floor over `fade_width`, and stays there from `rim` to the edge.
const rim: F32 = 0.97
const fade_width: F32 = 0.14

const drift_distance: F32 = 0.8

// All that the heights depend on.
pub data Island {
  land: List<Octave>,
  drift_x: List<Octave>,  // These two push each point aside, which bends capes and bays.
  drift_y: List<Octave>,
  roughness: F32,
  crags: List<Octave>,
  mountains: Region,
  peak_height: F32,
}

// Each part of the island has its own number from the seed, whatever is wished, so changing one
// wish leaves the other parts recognizable.
pub fn Island.new(seed: Str, octaves: OctaveCount, wished: Wishes = Wishes {}) -> Island {
  var state = fnv.hash_64(seed)
  (land, crags) = (splitmix.next(edit state), splitmix.next(edit state))
  (drift_x, drift_y) = (splitmix.next(edit state), splitmix.next(edit state))
  region = Int(splitmix.next(edit state) % u64(Region.all.size))
  Island {
    land: noise.octaves(land, octaves, wished.coast.frequency, wished.coast.gain),
    drift_x: noise.octaves(drift_x, min(octaves, 3), 1.5, 0.42),
    drift_y: noise.octaves(drift_y, min(octaves, 3), 1.5, 0.42),
    roughness: wished.coast.roughness,
    crags: noise.octaves(crags, octaves, 4.2, 0.48),
    mountains: wished.mountains else Region.all[region],
    peak_height: wished.peaks.height,
  }
}

// Where a column or a row lies on the map. The first is at -1, and the last is at 1.
pub inline fn position(index: Int, size: MapSize) -> F32 {
  require 0 <= index < size

  F32(2 * index - (size - 1)) / F32(size - 1)
}

// Rises smoothly from 0 to 1 as `t` does, and is level outside that.
inline fn smooth_step(t: F32) -> F32 {
  share = min(max(t, 0.0), 1.0)
  share * share * (3.0 - 2.0 * share)
}

// A lopsided dome that's above 0 in the middle of the map. Its far slope is steep, and doesn't
// drift, so that the land nearly always ends before the fade would give it a straight shore.
inline fn dome(x: F32, y: F32, bent_x: F32, bent_y: F32) -> F32 {
  reach = x * x + y * y
  0.48 - 0.9 * (bent_x * bent_x + bent_y * bent_y) - 1.6 * (reach * reach * reach)
}

// It's 1 at the heart of the mountains, and falls to 0 around them. They lie in an oval that runs
// along their side of the island, or in a circle if they're in the center.
inline fn range_share(toward_x: F32, toward_y: F32, x: F32, y: F32) -> F32 {
  (dx, dy) = (x - 0.34 * toward_x, y - 0.34 * toward_y)
  outward = dx * toward_x + dy * toward_y
  smooth_step(1.0 - (dx * dx + dy * dy + 1.2 * (outward * outward)).sqrt() / 0.62)
}

// `inland` is 0 at the shore. The land rises from there more gently than the sea bed falls, and
// `crags` only stand on it some way in.
inline fn ground(inland: F32, crags: F32) -> F32 {
  max(min(inland, 0.1 * inland), sea_floor) + smooth_step(inland / 0.7) * crags
}

inline fn lower_toward_edges(height: F32, x: F32, y: F32) -> F32 {
  kept = smooth_step((rim - x.abs()) / fade_width) * smooth_step((rim - y.abs()) / fade_width)
  lowered = height - (height - sea_floor) * (1.0 - kept)
  if (x.abs() >= rim) | (y.abs() >= rim) { sea_floor } else { lowered }
}

simd fn Island.heights_along(self, xs: [F32], y: F32) -> List<F32> {
  claim result.size == xs.size
  claim every i in 0..xs.size {
    if xs[i].abs() >= rim or y.abs() >= rim { result[i] == sea_floor }
  }

  ys = List.filled(xs.size, y)
  (drift_xs, drift_ys) = (noise.rolling(@drift_x, xs, ys), noise.rolling(@drift_y, xs, ys))
  (relief, ridges) = (noise.rolling(@land, xs, ys), noise.ridged(@crags, xs, ys))
  (toward_x, toward_y) = (@mountains.x, @mountains.y)

  var heights = List.filled(xs.size, F32(0))
  for i in 0..xs.size {
    (bent_x, bent_y) = (xs[i] + drift_distance * drift_xs[i], y + drift_distance * drift_ys[i])
    range = range_share(toward_x, toward_y, xs[i] + 0.2 * drift_xs[i], y + 0.2 * drift_ys[i])

    // The range lifts the land under it, so that a bay can't drown the mountains.
    inland = dome(xs[i], y, bent_x, bent_y) + @roughness * relief[i] + 0.6 * range
    crags = 0.07 * ridges[i] + @peak_height * range * (0.3 + ridges[i])
    heights[i] = lower_toward_edges(ground(inland, crags), xs[i], y)
  }

  heights
}

// Whether a column or a row is the first or the last, or within 1% of the map's width of them.
pub spec fn is_border(index: Int, size: Int) -> Bool {
  100 * index <= size - 1 or 100 * (size - 1 - index) <= size - 1
}

// Returns the height of each pixel in a row, from west to east.
pub fn Island.row_heights(self, size: MapSize, row: Int) -> List<F32> {
  require 0 <= row < size

  claim result.size == size
  claim every column in 0..size {
    if is_border(column, size) or is_border(row, size) { result[column] == sea_floor }
  }

  @heights_along(List.filled_by(size, column => position(column, size)), position(row, size))
}
