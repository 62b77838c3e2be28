// The height of one point, a stage at a time. The claims in terrain.stet and in plain_heights.stet
// tie both versions to these, and the lemmas say why the vector code's shortcuts change nothing.
part of terrain

spec fn rolling_at(layers: Layers, x: F32, y: F32) -> F32 {
  noise.rolling_at(layers.octaves, layers.octaves.size, x, y)
}

spec fn Island.ridge_at(self, x: F32, y: F32) -> F32 {
  noise.ridged_at(@crags.octaves, @crags.octaves.size, x, y).0
}

pub spec fn Island.lowland_at(self, x: F32, y: F32) -> F32 {
  opaque
  (drift_x, drift_y) = (rolling_at(@drift_x, x, y), rolling_at(@drift_y, x, y))
  @lowland(
    x,
    y,
    x + drift_distance * drift_x,
    y + drift_distance * drift_y,
    rolling_at(@land, x, y),
  )
}

pub spec fn Island.distance_at(self, x: F32, y: F32) -> F32 {
  opaque
  (drift_x, drift_y) = (rolling_at(@drift_x, x, y), rolling_at(@drift_y, x, y))
  range_distance_squared(
    @mountains.x,
    @mountains.y,
    x + range_drift * drift_x,
    y + range_drift * drift_y,
  )
}

pub spec fn Island.range_at(self, x: F32, y: F32) -> F32 {
  opaque
  range_share(@distance_at(x, y))
}

pub spec fn Island.inland_at(self, x: F32, y: F32) -> F32 {
  opaque
  lifted(@lowland_at(x, y), @range_at(x, y))
}

pub spec fn Island.ground_at(self, x: F32, y: F32) -> F32 {
  opaque
  ground_by_cases(@inland_at(x, y), @crag_height(@range_at(x, y), @ridge_at(x, y)))
}

spec fn ground_by_cases(inland: F32, crags: F32) -> F32 {
  if inland > 0.0 { return 0.1 * inland + smooth_step(inland / 0.7) * crags }
  if inland < sea_floor { sea_floor } else { inland }
}

pub spec fn Island.height_at(self, x: F32, y: F32) -> F32 {
  opaque
  lowered(@ground_at(x, y), edge_share(x) * edge_share(y), x, y)
}

// This is what `plain_heights.height` returns, for a pixel that's on the map.
pub spec fn Island.pixel_height(self, size: MapSize, column: Int, row: Int) -> F32 {
  @height_at(position(column, size), position(row, size))
}

pub proof fn positions_rise(first: Int, later: Int, size: MapSize) {
  require first <= later
  claim -map_edge <= position(first, size) <= position(later, size) <= map_edge

  last = size - 1
  floats.ratios_rise(2 * min(max(first, 0), last) - last, 2 * min(max(later, 0), last) - last, last)
}

spec fn is_rising(places: [F32]) -> Bool {
  every later in 0..places.size, first in 0..later + 1 {
    -map_edge <= places[first] <= places[later] <= map_edge
  }
}

proof fn places_rise(places: [F32], size: MapSize, start: Int, step: Step) {
  require every k in 0..places.size { identical(places[k], position(start + step * k, size)) }
  claim is_rising(places)

  prove every later in 0..places.size, first in 0..later + 1 {
    -map_edge <= places[first] <= places[later] <= map_edge
  } by {
    positions_rise(start + step * first, start + step * later, size)
  }
}

proof fn tile_is_in_order(
  tile: Tile,
  size: MapSize,
  left: Int,
  across: Step,
  top: Int,
  down: Step,
) {
  require every k in 0..lanes { identical(tile.xs[k], position(left + across * k, size)) }
  require every k in 0..2 * lanes { identical(tile.ys[k], position(top + down * k, size)) }
  claim tile.is_in_order() and is_rising(tile.xs) and is_rising(tile.ys)

  places_rise(tile.xs, size, left, across)
  places_rise(tile.ys, size, top, down)
}

proof fn border_is_past_rim(index: Int, size: MapSize) {
  claim if is_border(index, size) { position(index, size).abs() >= rim }
}

// These bounds are loose. They only have to rule out infinities and NaN.

proof fn step_is_bounded(t: F32) {
  claim 0.0 <= smooth_step(t) <= 4.0
  claim if t <= 0.0 { identical(smooth_step(t), 0.0) }
}

pub proof fn step_has_cases(t: F32) {
  claim if t <= 0.0 { identical(smooth_step(t), 0.0) }
  claim if t >= 1.0 { identical(smooth_step(t), 1.0) }
  claim if 0.0 < t < 1.0 { identical(smooth_step(t), t * t * (3.0 - 2.0 * t)) }

  step_is_bounded(t)
  prove identical(smooth_step(1.0), 1.0)
}

proof fn lowland_is_bounded(island: Island, x: F32, y: F32, bent_x: F32, bent_y: F32, relief: F32) {
  require is_on_map(x), is_on_map(y), is_modest(bent_x), is_modest(bent_y), is_modest(relief)

  spec lowland = island.lowland(x, y, bent_x, bent_y, relief)
  claim -1e8 <= lowland <= 1e8 and not is_minus_zero(lowland)

  (bend, reach) = (0.9 * (bent_x * bent_x + bent_y * bent_y), x * x + y * y)
  floats.difference_is_not_minus_zero(0.48, bend)
  floats.difference_is_not_minus_zero(0.48 - bend, 1.6 * (reach * reach * reach))
  prove -1e7 <= dome(x, y, bent_x, bent_y) <= 1e7
  floats.sum_is_not_minus_zero(dome(x, y, bent_x, bent_y), island.roughness * relief)
}

spec fn is_modest(value: F32) -> Bool { -2100.0 <= value <= 2100.0 }

proof fn drift_is_modest(at: F32, drift: F32) {
  require is_on_map(at), is_modest(drift)
  claim is_modest(at + drift_distance * drift) and is_modest(at + range_drift * drift)
}

proof fn distance_is_bounded(toward_x: F32, toward_y: F32, x: F32, y: F32) {
  require is_on_map(toward_x), is_on_map(toward_y), is_modest(x), is_modest(y)
  claim 0.0 <= range_distance_squared(toward_x, toward_y, x, y) <= 1e9
}

pub proof fn parts_are_bounded(island: Island, x: F32, y: F32) {
  require is_on_map(x), is_on_map(y)
  claim 0.0 <= island.distance_at(x, y) <= 1e9 and 0.0 <= island.range_at(x, y) <= 4.0
  claim -1e8 <= island.lowland_at(x, y) <= 1e8 and not is_minus_zero(island.lowland_at(x, y))
  claim -1e9 <= island.inland_at(x, y) <= 1e9 and not is_minus_zero(island.inland_at(x, y))

  noise.sums_are_bounded(island.drift_x, x, y)
  noise.sums_are_bounded(island.drift_y, x, y)
  noise.sums_are_bounded(island.land, x, y)
  (drift_x, drift_y) = (rolling_at(island.drift_x, x, y), rolling_at(island.drift_y, x, y))
  drift_is_modest(x, drift_x)
  drift_is_modest(y, drift_y)
  (bent_x, bent_y) = (x + drift_distance * drift_x, y + drift_distance * drift_y)
  lowland_is_bounded(island, x, y, bent_x, bent_y, rolling_at(island.land, x, y))
  toward = island.mountains
  distance_is_bounded(toward.x, toward.y, x + range_drift * drift_x, y + range_drift * drift_y)
  floats.sum_is_not_minus_zero(island.lowland_at(x, y), range_lift * island.range_at(x, y))
}

pub proof fn lowering_is_plain(height: F32, kept: F32, x: F32, y: F32) {
  require x.abs() < rim, y.abs() < rim
  claim identical(lowered(height, kept, x, y), height - (height + 1.0) * (1.0 - kept))

  prove identical(height - sea_floor, height + 1.0)
}

// The first shortcut: a row that's clear of the range isn't lifted.
proof fn range_adds_nothing(island: Island, x: F32, y: F32) {
  require is_on_map(x), is_on_map(y), not island.distance_at(x, y) < clear_of_range
  claim identical(island.range_at(x, y), 0.0)
  claim identical(island.inland_at(x, y), island.lowland_at(x, y))

  parts_are_bounded(island, x, y)
  range_ends(island.distance_at(x, y))

  // Adding 0 would change a -0, which the lowland never is.
  floats.zero_adds_nothing(island.lowland_at(x, y), range_lift * 0.0)
}

proof fn range_ends(distance: F32) {
  require clear_of_range <= distance
  claim identical(range_share(distance), 0.0)

  step_is_bounded(1.0 - distance.sqrt() / range_radius)
}

// The second: crags add nothing to water, so it's the same whether or not its row gets them.
proof fn ground_has_cases(inland: F32, crags: F32) {
  require -1e9 <= inland <= 1e9, not is_minus_zero(inland), -1e6 <= crags <= 1e6

  spec bed = larger(inland, sea_floor)
  claim identical(ground(bed, crags), ground_by_cases(inland, crags))
  claim if not inland > 0.0 { identical(bed, ground_by_cases(inland, crags)) }

  if inland > 0.0 {} else { water_keeps_its_bed(bed, crags) }
}

proof fn water_keeps_its_bed(bed: F32, crags: F32) {
  require sea_floor <= bed <= 0.0, not is_minus_zero(bed), -1e6 <= crags <= 1e6
  claim identical(ground(bed, crags), bed)

  prove bed <= 0.1 * bed

  step_is_bounded(bed / 0.7)
}

proof fn crags_are_bounded(island: Island, range: F32, ridge: F32) {
  require 0.0 <= range <= 4.0, is_modest(ridge)
  claim -1e6 <= island.crag_height(range, ridge) <= 1e6
}

proof fn point_has_ground(island: Island, x: F32, y: F32) {
  require is_on_map(x), is_on_map(y)

  spec bed = larger(island.inland_at(x, y), sea_floor)
  spec crags = island.crag_height(island.range_at(x, y), island.ridge_at(x, y))
  claim identical(ground(bed, crags), island.ground_at(x, y))
  claim if not island.inland_at(x, y) > 0.0 { identical(bed, island.ground_at(x, y)) }

  parts_are_bounded(island, x, y)
  noise.sums_are_bounded(island.crags, x, y)
  crags_are_bounded(island, island.range_at(x, y), island.ridge_at(x, y))
  ground_has_cases(island.inland_at(x, y), crags)
}

// What each stage leaves in a row.

spec fn Island.is_water(self, xs: Lanes, y: F32) -> Bool {
  opaque
  every k in 0..lanes { not @inland_at(xs[k], y) > 0.0 }
}

spec fn Island.has_ranges(self, ranges: Lanes, xs: Lanes, y: F32) -> Bool {
  opaque
  every k in 0..lanes { identical(ranges[k], @range_at(xs[k], y)) }
}

spec fn Island.has_ground(self, heights: Lanes, xs: Lanes, y: F32) -> Bool {
  opaque
  every k in 0..lanes { identical(heights[k], @ground_at(xs[k], y)) }
}

spec fn Island.has_sea_bed(self, heights: Lanes, xs: Lanes, y: F32) -> Bool {
  (not @is_water(xs, y) or @has_ground(heights, xs, y)) and every k in 0..lanes {
    identical(heights[k], larger(@inland_at(xs[k], y), sea_floor))
  }
}

spec fn Island.is_raised(self, raised: Lanes, beds: Lanes, ranges: Lanes, ridges: Lanes) -> Bool {
  every k in 0..lanes {
    identical(raised[k], ground(beds[k], @crag_height(ranges[k], ridges[k])))
  }
}

// The row that follows the first `count` rows with land.
spec fn LandRows.after(self, count: Int) -> Int {
  if 0 < count <= tile_rows { @numbers[count - 1] + 1 } else { 0 }
}

// Whether `land` has some of the tile's first `rows` rows, in order, and the rest are all water.
spec fn Island.has_gathered(self, land: LandRows, tile: Tile, rows: Int) -> Bool {
  0 <= land.count <= land.after(land.count) <= rows <= tile_rows
    and (every i in 0..land.count {
      0 <= land.after(i) <= land.numbers[i] < land.after(land.count)
        and land.numbers[0] <= land.numbers[i]
        and identical(land.ys[i], tile.ys[land.numbers[i]])
        and @has_ranges(land.ranges[i], tile.xs, land.ys[i])
    })
    and (every i in 0..land.count, row in 0..rows {
      if land.after(i) <= row < land.numbers[i] { @is_water(tile.xs, tile.ys[row]) }
    })
    and every row in land.after(land.count)..rows { @is_water(tile.xs, tile.ys[row]) }
}

proof fn row_has_sea_bed(island: Island, beds: Lanes, inland: Lanes, xs: Lanes, y: F32) {
  require is_on_map(y),
    every k in 0..lanes {
      is_on_map(xs[k])
        and identical(inland[k], island.inland_at(xs[k], y))
        and identical(beds[k], larger(inland[k], sea_floor))
    }

  claim island.has_sea_bed(beds, xs, y)

  prove every k in 0..lanes {
    inland[k] > 0.0 or identical(beds[k], island.ground_at(xs[k], y))
  } by {
    point_has_ground(island, xs[k], y)
  }
}

proof fn row_has_ground(
  island: Island,
  raised: Lanes,
  beds: Lanes,
  ranges: Lanes,
  ridges: Lanes,
  xs: Lanes,
  y: F32,
) {
  require island.is_raised(raised, beds, ranges, ridges)
  require island.has_sea_bed(beds, xs, y), island.has_ranges(ranges, xs, y)
  require is_on_map(y),
    every k in 0..lanes {
      is_on_map(xs[k]) and identical(ridges[k], island.ridge_at(xs[k], y))
    }

  claim island.has_ground(raised, xs, y)

  prove every k in 0..lanes { identical(raised[k], island.ground_at(xs[k], y)) } by {
    point_has_ground(island, xs[k], y)
  }
}
