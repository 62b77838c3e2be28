import ./plain_heights

// From -2 to 2, which is twice as far out as a map goes.
fn coordinate(n: i16) -> F32 { F32(n) / 16_384.0 }

// Points are from 2^-24 to 1/16 apart, so that every octave is sampled in each of the three ways.
test "a tile of points gets exactly the plain version's noise" (
  seed: u64,
  count: OctaveCount,
  corner: (i16, i16),
  rows: RowCount,
  closeness: u8,
) {
  layers = Layers(octaves(seed, count, 2.0, 0.55))
  gap = F32(1).ldexp(-4 - Int(closeness % 21))
  tile = Tile {
    xs: tables.filled_by(k => coordinate(corner.0) + gap * F32(k)),
    ys: tables.filled_by(row => coordinate(corner.1) + gap * F32(row)),
    rows,
  }

  (hills, crests) = (layers.rolling(tile), layers.ridged(tile))
  for row in 0..rows {
    y = tile.ys[row]
    for k, x in tile.xs {
      expect hills[row][k].bits() == plain_heights.rolling(layers.octaves, x, y).bits()
      expect crests[row][k].bits() == plain_heights.ridged(layers.octaves, x, y).bits()
    }
  }
}

test "more octaves leave the first ones as they were" (seed: u64, count: OctaveCount) {
  expect octaves(seed, count, 2.0, 0.5)[..] == octaves(seed, 20, 2.0, 0.5)[..count]
}

fn upright(key: u32) -> Octave {
  Octave { key, cosine: 1.0, sine: 0.0, shift_x: 0.0, shift_y: 0.0, weight: 1.0 }
}

fn sample(octave: Octave, x: F32, y: F32) -> F32 {
  Layers([octave]).rolling(Tile { xs: [x; lanes], ys: [y; 2 * lanes], rows: 1 })[0][0]
}

test "gradient noise is 0 at each corner of its lattice" (key: u32, column: i16, row: i16) {
  expect sample(upright(key), F32(column), F32(row)) == 0.0
}

test "noise has no seams between its cells" (key: u32, line: i8, along: i16) {
  (before, after, at) = (F32(line) - 0.001, F32(line) + 0.001, coordinate(along))
  expect sample(upright(key), before, at).is_near(sample(upright(key), after, at), 0.01)
  expect sample(upright(key), at, before).is_near(sample(upright(key), at, after), 0.01)
}

test "noise goes as far below 0 as above, and stays within 1" (key: u32) {
  values = List.filled_by(1600, i => sample(upright(key), F32(i % 40) - 19.5, F32(i / 40) - 19.5))

  expect values.all(value => value.abs() <= 1.0)
  expect 240 < values.count(value => value > 0.1) < 720
  expect 240 < values.count(value => value < -0.1) < 720
}

// In lane k, part k is 1 and the others are 0.
const single_parts: Gradients = tables.filled_by(part => only_lane(part))

fn only_lane(lane: Int) -> Lanes { tables.filled_by(k => F32(Int(k == lane))) }

// The noise is a sum of eight terms, each of which is a part of a gradient times one of these.
fn term(part: Int, dx: F32, dy: F32) -> F32 { blend_corners(dx, dy, single_parts, part) }

// The worst gradients give every term the same sign. A cell is the same in each of its quarters.
test "no gradients make noise higher than an outline allows for" {
  for i in 0..26 * 26 {
    (x, y) = (F32(i % 26) / 50.0, F32(i / 26) / 50.0)
    expect List.filled_by(8, part => term(part, x, y).abs()).sum() <= 1.0
  }
}

// The most that any gradients can bend the noise at a point, along the direction (east, south).
fn worst_curvature(x: F32, y: F32, east: F32, south: F32) -> F32 {
  (dx, dy) = (0.01 * east, 0.01 * south)
  var bends = F32(0)
  for part in 0..8 {
    bends += (
      term(part, x - dx, y - dy) - 2.0 * term(part, x, y) + term(part, x + dx, y + dy)
    ).abs()
  }

  bends / 0.0001
}

// No peak can hide between these samples. For any gradients, the curvature is a polynomial of
// degree 6 in x and in y, and a wave in twice the direction's angle. Among the Chebyshev points of
// m steps, a polynomial of degree n reaches at least cos(90 n / m degrees) of its peak (Ehlich and
// Zeller), and a wave that's sampled every 15 degrees reaches cos(7.5 degrees) of its own.
test "no gradients make noise more curved than an outline allows for" {
  points = List.filled_by(51, i => 0.5 - 0.5 * (1.8 * F32(i)).to_radians().cos())
  var most = F32(0)
  for turn in 0..24 {
    angle = (7.5 * F32(turn)).to_radians()
    (east, south) = (angle.cos(), angle.sin())
    for x in points {
      for y in points { most = max(most, worst_curvature(x, y, east, south)) }
    }
  }

  share_seen = F32(5.4).to_radians().cos().powi(2) * F32(7.5).to_radians().cos()
  differencing_error: F32 = 0.1
  expect 12.4 < most < share_seen * max_curvature - differencing_error
}

test "noise stays within its outline" (
  seed: u64,
  count: OctaveCount,
  corner: (i16, i16),
  closeness: u8,
) {
  layers = Layers(octaves(seed, count, 4.4, 0.61))
  gap = F32(1).ldexp(-6 - Int(closeness % 18))
  tile = Tile {
    xs: tables.filled_by(k => coordinate(corner.0) + gap * F32(k)),
    ys: tables.filled_by(row => coordinate(corner.1) + gap * F32(row)),
    rows: 17,
  }

  outline = layers.outline(15.0 * gap, 16.0 * gap)
  coarse = outline.coarse.rolling(tile)
  corners = [coarse[0][0], coarse[0][15], coarse[16][0], coarse[16][15]].sorted_by(value => value)
  for row in layers.rolling(tile) {
    expect row.all(value => corners[0] - outline.slack <= value <= corners[3] + outline.slack)
  }
}
