// Why a tile that the survey skips is open sea, so long as its noise keeps to its outlines.
part of terrain

spec fn Bounds.has(self, value: F32) -> Bool {
  is_modest(@low) and is_modest(@high) and @low <= value <= @high
}

spec fn outline_bounds(outline: Outline, x: Bounds, y: Bounds) -> Bounds {
  (a, b) = (rolling_at(outline.coarse, x.low, y.low), rolling_at(outline.coarse, x.high, y.low))
  (c, d) = (rolling_at(outline.coarse, x.low, y.high), rolling_at(outline.coarse, x.high, y.high))
  Bounds {
    low: smaller(smaller(a, b), smaller(c, d)) - outline.slack,
    high: larger(larger(a, b), larger(c, d)) + outline.slack,
  }
}

// What the outlines say of the tile whose northwest pixel is at (left, top).
spec fn Outlines.limits(self, size: MapSize, left: Int, top: Int) -> Limits {
  x = Bounds { low: position(left, size), high: position(left + lanes, size) }
  y = Bounds { low: position(top, size), high: position(top + tile_rows, size) }
  Limits {
    x,
    y,
    drift_x: outline_bounds(@drift_x, x, y),
    drift_y: outline_bounds(@drift_y, x, y),
    relief: outline_bounds(@land, x, y),
  }
}

spec fn Island.keeps_to(self, limits: Limits, x: F32, y: F32) -> Bool {
  limits.drift_x.has(rolling_at(@drift_x, x, y))
    and limits.drift_y.has(rolling_at(@drift_y, x, y))
    and limits.relief.has(rolling_at(@land, x, y))
}

spec fn Island.tile_most(self, outlines: Outlines, size: MapSize, left: Int, top: Int) -> F32 {
  opaque
  @most_inland(outlines.limits(size, left, top))
}

// Whether each tile that's marked as open is one whose limits allow for nothing else.
pub spec fn Island.is_survey(
  self,
  outlines: Outlines,
  size: MapSize,
  top: Int,
  is_open: [[Bool; 2]],
) -> Bool {
  is_open.size * lanes >= size and every number in 0..is_open.size, half in 0..2 {
    if is_open[number][half] {
      is_surely_deep(@tile_most(outlines, size, number * lanes, top + half * tile_rows))
    }
  }
}

proof fn push_keeps_bounds(at: Bounds, value: F32, distance: F32, drifts: Bounds, drift: F32) {
  require at.has(value),
    is_on_map(at.low),
    is_on_map(at.high),
    drifts.has(drift),
    0.0 <= distance <= 0.9
  claim at.pushed(distance, drifts).has(value + distance * drift)
}

spec fn is_nearer(near: F32, far: F32) -> Bool { 0.0 <= near * near <= far * far <= 1e7 }

proof fn distance_is_least(bounds: Bounds, value: F32, at: F32) {
  require bounds.has(value), is_on_map(at)
  claim is_nearer(bounds.distance(at), value - at)

  prove bounds.low - at <= value - at <= bounds.high - at
}

proof fn lengths_rise(near_x: F32, near_y: F32, x: F32, y: F32) {
  require is_nearer(near_x, x), is_nearer(near_y, y)
  claim 0.0 <= near_x * near_x + near_y * near_y <= x * x + y * y <= 3e7
}

proof fn slopes_fall(bends: (F32, F32), cubes: (F32, F32)) {
  require 0.0 <= bends.0 <= bends.1 <= 3e7, 0.0 <= cubes.0 <= cubes.1 <= 1e23
  claim -1e24 <= 0.48 - 0.9 * bends.1 - 1.6 * cubes.1 <= 0.48 - 0.9 * bends.0 - 1.6 * cubes.0 <= 1.0

  prove 0.9 * bends.0 <= 0.9 * bends.1 and 1.6 * cubes.0 <= 1.6 * cubes.1
}

proof fn dome_falls(near: (F32, F32, F32, F32), far: (F32, F32, F32, F32)) {
  require is_nearer(near.0, far.0),
    is_nearer(near.1, far.1),
    is_nearer(near.2, far.2),
    is_nearer(near.3, far.3)
  claim -1e24 <= dome(far.0, far.1, far.2, far.3) <= dome(near.0, near.1, near.2, near.3) <= 1.0

  (low, high) = (near.0 * near.0 + near.1 * near.1, far.0 * far.0 + far.1 * far.1)
  slopes_fall(
    (near.2 * near.2 + near.3 * near.3, far.2 * far.2 + far.3 * far.3),
    (low * low * low, high * high * high),
  )
}

proof fn lowland_falls(
  island: Island,
  near: (F32, F32, F32, F32),
  far: (F32, F32, F32, F32),
  reliefs: Bounds,
  relief: F32,
) {
  require is_nearer(near.0, far.0),
    is_nearer(near.1, far.1),
    is_nearer(near.2, far.2),
    is_nearer(near.3, far.3)
  require reliefs.has(relief)
  claim island.lowland(far.0, far.1, far.2, far.3, relief)
    <= island.lowland(near.0, near.1, near.2, near.3, reliefs.high)

  dome_falls(near, far)
  prove -1e5 <= island.roughness * relief <= island.roughness * reliefs.high <= 1e5
}

// Rounding can put two close steps out of order, by far less than this.
proof fn cubic_rises(low: F32, high: F32) {
  require 0.0 <= low <= 1.0, 0.0 <= high <= 1.0, low <= high + 0.0001
  claim low * low * (3.0 - 2.0 * low) <= high * high * (3.0 - 2.0 * high) + 0.001
}

proof fn range_falls(near: F32, far: F32) {
  require 0.0 <= near <= far <= 1e9
  claim range_share(far) <= range_share(near) + 0.001
  claim 0.0 <= range_share(near) <= 4.0

  (low, high) = (1.0 - far.sqrt() / range_radius, 1.0 - near.sqrt() / range_radius)
  cubic_rises(smaller(larger(low, 0.0), 1.0), smaller(larger(high, 0.0), 1.0))
}

proof fn oval_is_in_circle(toward_x: F32, toward_y: F32, x: F32, y: F32) {
  require is_on_map(toward_x), is_on_map(toward_y), is_modest(x), is_modest(y)

  spec dx = x - range_offset * toward_x
  spec dy = y - range_offset * toward_y
  claim dx * dx + dy * dy <= range_distance_squared(toward_x, toward_y, x, y)
  claim is_on_map(range_offset * toward_x) and is_on_map(range_offset * toward_y)
}

proof fn margin_covers_rounding(lowland: F32, range: F32, most_lowland: F32, most_range: F32) {
  require -1e8 <= lowland <= most_lowland, 0.0 <= range <= 4.0, 0.0 <= most_range <= 4.0
  require range <= most_range + 0.001, is_surely_deep(lifted(most_lowland, most_range))
  claim lifted(lowland, range) < sea_floor

  prove lifted(lowland, most_range) <= lifted(most_lowland, most_range)
  prove is_surely_deep(lifted(lowland, most_range))
  prove lowland <= 0.0

  cases lowland < -10.0
}

spec fn Limits.has(self, x: F32, y: F32) -> Bool {
  -map_edge <= @x.low <= x <= @x.high <= map_edge
    and -map_edge <= @y.low <= y <= @y.high <= map_edge
}

proof fn lowland_is_at_most(island: Island, limits: Limits, x: F32, y: F32) {
  require limits.has(x, y), island.keeps_to(limits, x, y)
  claim island.lowland_at(x, y) <= island.most_lowland(limits)

  (drift_x, drift_y) = (rolling_at(island.drift_x, x, y), rolling_at(island.drift_y, x, y))
  (bent_x, bent_y) = (x + drift_distance * drift_x, y + drift_distance * drift_y)
  bent_xs = limits.x.pushed(drift_distance, limits.drift_x)
  bent_ys = limits.y.pushed(drift_distance, limits.drift_y)
  push_keeps_bounds(limits.x, x, drift_distance, limits.drift_x, drift_x)
  push_keeps_bounds(limits.y, y, drift_distance, limits.drift_y, drift_y)
  size_is_least(limits.x, x)
  size_is_least(limits.y, y)
  size_is_least(bent_xs, bent_x)
  size_is_least(bent_ys, bent_y)
  near =
    (limits.x.distance(0.0), limits.y.distance(0.0), bent_xs.distance(0.0), bent_ys.distance(0.0))
  lowland_falls(island, near, (x, y, bent_x, bent_y), limits.relief, rolling_at(island.land, x, y))
}

proof fn size_is_least(bounds: Bounds, value: F32) {
  require bounds.has(value)
  claim is_nearer(bounds.distance(0.0), value)

  distance_is_least(bounds, value, 0.0)
}

proof fn range_is_at_most(island: Island, limits: Limits, x: F32, y: F32) {
  require limits.has(x, y), island.keeps_to(limits, x, y)
  claim island.range_at(x, y) <= island.most_range(limits) + 0.001
  claim 0.0 <= island.most_range(limits) <= 4.0

  toward = island.mountains
  (heart_x, heart_y) = (range_offset * toward.x, range_offset * toward.y)
  (drift_x, drift_y) = (rolling_at(island.drift_x, x, y), rolling_at(island.drift_y, x, y))
  (bent_x, bent_y) = (x + range_drift * drift_x, y + range_drift * drift_y)
  bent_xs = limits.x.pushed(range_drift, limits.drift_x)
  bent_ys = limits.y.pushed(range_drift, limits.drift_y)
  (dx, dy) = (bent_xs.distance(heart_x), bent_ys.distance(heart_y))
  push_keeps_bounds(limits.x, x, range_drift, limits.drift_x, drift_x)
  push_keeps_bounds(limits.y, y, range_drift, limits.drift_y, drift_y)
  oval_is_in_circle(toward.x, toward.y, bent_x, bent_y)
  distance_is_bounded(toward.x, toward.y, bent_x, bent_y)
  distance_is_least(bent_xs, bent_x, heart_x)
  distance_is_least(bent_ys, bent_y, heart_y)
  lengths_rise(dx, dy, bent_x - heart_x, bent_y - heart_y)
  range_falls(dx * dx + dy * dy, range_distance_squared(toward.x, toward.y, bent_x, bent_y))
}

proof fn sea_floor_stays(x: F32, y: F32) {
  claim identical(lowered(sea_floor, edge_share(x) * edge_share(y), x, y), sea_floor)

  nothing_fades(edge_share(x), edge_share(y))
}

proof fn nothing_fades(across: F32, down: F32) {
  require 0.0 <= across <= 4.0, 0.0 <= down <= 4.0
  claim sea_floor - (sea_floor - sea_floor) * (1.0 - across * down) == sea_floor
}

proof fn deep_limits_are_open_sea(island: Island, limits: Limits, x: F32, y: F32) {
  require limits.has(x, y),
    island.keeps_to(limits, x, y),
    is_surely_deep(island.most_inland(limits))
  claim identical(island.height_at(x, y), sea_floor)

  parts_are_bounded(island, x, y)
  lowland_is_at_most(island, limits, x, y)
  range_is_at_most(island, limits, x, y)
  margin_covers_rounding(
    island.lowland_at(x, y),
    island.range_at(x, y),
    island.most_lowland(limits),
    island.most_range(limits),
  )
  sea_floor_stays(x, y)
}

pub proof fn skipped_pixel_is_open_sea(
  island: Island,
  outlines: Outlines,
  size: MapSize,
  left: Int,
  top: Int,
  k: Int,
  row: Int,
) {
  require 0 <= k < lanes, 0 <= row < tile_rows
  claim if is_surely_deep(island.tile_most(outlines, size, left, top))
      and island.keeps_to_outlines(outlines, size, left, top, k, row) {
    identical(island.pixel_height(size, left + k, top + row), sea_floor)
  }

  (x, y, limits) =
    (position(left + k, size), position(top + row, size), outlines.limits(size, left, top))
  positions_rise(left, left + k, size)
  positions_rise(left + k, left + lanes, size)
  positions_rise(top, top + row, size)
  positions_rise(top + row, top + tile_rows, size)
  if is_surely_deep(island.most_inland(limits)) and island.keeps_to(limits, x, y) {
    deep_limits_are_open_sea(island, limits, x, y)
  }
}
