// Finds the tiles that can only be open sea, so that their heights needn't be worked out. This
// survey bounds the noise over a tile by its values at the corners, and puts those bounds through
// the island's own formulas. It's a part of terrain so that the formulas can stay private.
part of terrain

data Bounds { low: F32, high: F32 }

inline fn Bounds.around(a: F32, b: F32, c: F32, d: F32, slack: F32) -> Bounds {
  Bounds {
    low: smaller(smaller(a, b), smaller(c, d)) - slack,
    high: larger(larger(a, b), larger(c, d)) + slack,
  }
}

// The bounds of some noise over tile k of a row of tiles, from its values at their corners.
inline fn bounds_of(corners: Field, row: Int, k: Int, slack: F32) -> Bounds {
  next = (k + 1) % lanes
  Bounds.around(
    corners[row][k],
    corners[row][next],
    corners[row + 1][k],
    corners[row + 1][next],
    slack,
  )
}

inline fn Bounds.pushed(self, distance: F32, drift: Bounds) -> Bounds {
  Bounds { low: @low + distance * drift.low, high: @high + distance * drift.high }
}

// How near to `at` a number within the bounds can be.
inline fn Bounds.distance(self, at: F32) -> F32 { larger(larger(@low - at, -(@high - at)), 0.0) }

// Where a tile's points are, and what their noise can be.
data Limits { x: Bounds, y: Bounds, drift_x: Bounds, drift_y: Bounds, relief: Bounds }

inline fn Island.most_lowland(self, limits: Limits) -> F32 {
  bent_x = limits.x.pushed(drift_distance, limits.drift_x).distance(0.0)
  bent_y = limits.y.pushed(drift_distance, limits.drift_y).distance(0.0)
  @lowland(limits.x.distance(0.0), limits.y.distance(0.0), bent_x, bent_y, limits.relief.high)
}

inline fn Island.most_range(self, limits: Limits) -> F32 {
  dx = limits.x.pushed(range_drift, limits.drift_x).distance(range_offset * @mountains.x)
  dy = limits.y.pushed(range_drift, limits.drift_y).distance(range_offset * @mountains.y)
  range_share(dx * dx + dy * dy)
}

// How far inland a point within the limits can be, apart from rounding.
inline fn Island.most_inland(self, limits: Limits) -> F32 {
  lifted(@most_lowland(limits), @most_range(limits))
}

// This is far more than rounding can add.
const survey_margin: F32 = 0.001

inline fn is_surely_deep(most_inland: F32) -> Bool { most_inland + survey_margin < sea_floor }

// The outlines of an island's rolling noise, for the tiles of a map of one size.
pub type Outlines { drift_x: Outline, drift_y: Outline, land: Outline }

pub fn Island.outlines(self, size: MapSize) -> Outlines {
  pixel = 2.0 / F32(size - 1)
  (width, height) = (F32(lanes) * pixel, F32(tile_rows) * pixel)
  Outlines {
    drift_x: @drift_x.outline(width, height),
    drift_y: @drift_y.outline(width, height),
    land: @land.outline(width, height),
  }
}

// Whether the noise at pixel (k, row) of the tile at (left, top) is within the limits that the
// outlines give for that tile. That it always is, is only tested.
pub spec fn Island.keeps_to_outlines(
  self,
  outlines: Outlines,
  size: MapSize,
  left: Int,
  top: Int,
  k: Int,
  row: Int,
) -> Bool {
  opaque
  @keeps_to(outlines.limits(size, left, top), position(left + k, size), position(top + row, size))
}

// Returns `most_inland` for two rows of 15 tiles, from the noise at their corners.
inline fn Island.survey_tiles(
  self,
  outlines: Outlines,
  size: MapSize,
  left: Corner,
  top: Corner,
) -> [Lanes; 2] {
  claim every row in 0..2, k in 0..lanes - 1 {
    identical(result[row][k], @tile_most(outlines, size, left + k * lanes, top + row * tile_rows))
  }

  corners = Tile { xs: positions(left, lanes, size), ys: positions(top, tile_rows, size), rows: 3 }
  proof tile_is_in_order(corners, size, left, lanes, top, tile_rows)
  drift_xs = outlines.drift_x.coarse.rolling(corners)
  drift_ys = outlines.drift_y.coarse.rolling(corners)
  relief = outlines.land.coarse.rolling(corners)
  var most = [zeros; 2]
  for row in 0..2 {
    invariant every done in 0..row, k in 0..lanes - 1 {
      identical(most[done][k], @tile_most(outlines, size, left + k * lanes, top + done * tile_rows))
    }

    var found = zeros
    for k in 0..lanes {
      invariant every i in 0..min(k, lanes - 1) {
        identical(found[i], @tile_most(outlines, size, left + i * lanes, top + row * tile_rows))
      }

      limits = Limits {
        x: Bounds { low: corners.xs[k], high: corners.xs[(k + 1) % lanes] },
        y: Bounds { low: corners.ys[row], high: corners.ys[row + 1] },
        drift_x: bounds_of(drift_xs, row, k, outlines.drift_x.slack),
        drift_y: bounds_of(drift_ys, row, k, outlines.drift_y.slack),
        relief: bounds_of(relief, row, k, outlines.land.slack),
      }

      prove k == lanes - 1
        or identical(limits, outlines.limits(size, left + k * lanes, top + row * tile_rows))
      found[k] = @most_inland(limits)
      proof unfold @tile_most(outlines, size, left + k * lanes, top + row * tile_rows)
    }

    most[row] = found
  }

  most
}

// Says which tiles are sure to be open sea throughout, in two rows of them from `top` on. That's
// about a third of the map, whose heights then needn't be worked out.
pub simd fn Island.find_open_sea(
  self,
  outlines: Outlines,
  size: MapSize,
  top: Corner,
) -> List<[Bool; 2]> {
  claim @is_survey(outlines, size, top, result)

  simd512.enable()
  var is_open = List.filled(size.ceil_div(lanes), [false; 2])
  for first in 0..is_open.size by lanes - 1 {
    invariant @is_survey(outlines, size, top, is_open)

    most = @survey_tiles(outlines, size, first * lanes, top)
    for k in 0..min(lanes - 1, is_open.size - first) {
      is_open[first + k] = [is_surely_deep(most[0][k]), is_surely_deep(most[1][k])]
    }
  }

  is_open
}
