// Layered gradient noise, for a tile of points at a time.
//
// Each row of a tile is one vector, and each `for k in 0..lanes` is a run of vector instructions.
// The octaves are the outer loop, so each point still adds its own in order, and gets exactly the
// sum that plain_heights.stet does. Neighboring points mostly have the same lattice corners around
// them, so the corners of all but the finest octaves are hashed once for the whole tile.
part proofs/point_noise, proofs/tile_noise

import splitmix
import cpu/simd512
import ./plain_heights
import ./plain_island
import ./proofs/floats { is_minus_zero, whole_part }
import ./tables
import ./tiling { tile_rows }
import ./vectors { Lanes, lanes, larger, smaller, zeros }

// Coordinates are F32s, which can't place a point inside the cells of any finer octave.
pub type OctaveCount = Int where 1 <= it <= 20

// One layer of noise. A point's place on its lattice is the point turned and scaled by
// (cosine, sine), and then shifted. On a finer lattice, `lattice_line` would be wrong near the
// map's corners.
pub data Octave { key: u32, cosine: F32, sine: F32, shift_x: Share, shift_y: Share, weight: Share }
  where cosine.abs() + sine.abs() <= 3.9e6

// From 0 to 1, and not -0.
type Share = F32 where 0.0 <= it <= 1.0 and it.bits() != 0x8000_0000

// The map runs from -1 to 1, and proofs allow for rounding.
pub const map_edge: F32 = 1.000001

pub spec fn is_on_map(at: F32) -> Bool { -map_edge <= at <= map_edge }

// Returns octaves that are each twice as fine as the last, and weigh `gain` times as much. Asking
// for more leaves the first ones as they were.
pub fn octaves(seed: u64, count: OctaveCount, frequency: F32, gain: F32) -> List<Octave> {
  claim same as plain_island.layers

  var layers = List<Octave>(), state = seed
  var cosine = frequency, sine = F32(0), weight = F32(1)
  for _ in 0..count {
    // Turning each lattice hides its rows. The turn is a 3-4-5 triangle's, since `sin` and `cos`
    // needn't round the same way everywhere.
    (cosine, sine) = (cosine * 0.8 - sine * 0.6, cosine * 0.6 + sine * 0.8)
    bits = splitmix.next(edit state)
    layers.push(Octave {
      key: u32.wrap(bits),
      cosine,
      sine,
      shift_x: F32(u16.wrap(bits >> 32)) / 65_536.0,
      shift_y: F32(u16.wrap(bits >> 48)) / 65_536.0,
      weight,
    })

    (cosine, sine, weight) = (cosine * 2.0, sine * 2.0, weight * gain)
  }

  layers
}

pub type RowCount = Int where 1 <= it <= tile_rows

// A number for each row of a tile, padded to whole vectors.
pub type ByRow = [F32; 2 * lanes]

// The points (xs[k], ys[row]), for each row below `rows`.
pub data Tile { xs: Lanes, ys: ByRow, rows: RowCount }

// Whether its points are all on the map, and between its first and its last.
pub spec fn Tile.is_in_order(self) -> Bool {
  (every k in 0..lanes { -map_edge <= @xs[0] <= @xs[k] <= @xs[lanes - 1] <= map_edge })
    and every row in 0..@rows {
      -map_edge <= @ys[0] <= @ys[row] <= @ys[@rows - 1] <= map_edge
    }
}

// A number for each point of a tile.
pub type Field = [Lanes; tile_rows]

// Octaves with one in each lane, so that a tile can be placed on 16 lattices at once.
data OctaveLanes {
  key: [u32; lanes] = [0; lanes],
  cosine: Lanes = zeros,
  sine: Lanes = zeros,
  shift_x: Lanes = zeros,
  shift_y: Lanes = zeros,
}

pub type Layers { pub readonly octaves: List<Octave>, groups: List<OctaveLanes> }
  where octaves.size <= 20
  // `groups` has the same octaves again.
  claim @groups.size == (@octaves.size + lanes - 1) / lanes
  claim every i, octave in @octaves { @groups[i / lanes].has(i % lanes, octave) }

fn OctaveLanes.of(layers: [Octave]) -> OctaveLanes {
  require layers.size <= lanes
  claim every k, octave in layers { result.has(k, octave) }

  var group = OctaveLanes {}
  for k, octave in layers {
    (group.key[k], group.cosine[k], group.sine[k]) = (octave.key, octave.cosine, octave.sine)
    (group.shift_x[k], group.shift_y[k]) = (octave.shift_x, octave.shift_y)
  }

  group
}

pub fn Layers.new(take layers: List<Octave>) -> Layers {
  claim identical(result.octaves, old layers)

  var groups = List<OctaveLanes>()
  for number in 0..(layers.size + lanes - 1) / lanes {
    groups.push(OctaveLanes.of(layers[number * lanes..].first_items(lanes)))
  }

  Layers { octaves: layers, groups }
}

const column_step: u32 = 0x9e37_79b1
const row_step: u32 = 0x85eb_ca77

// Gradients are whole numbers, so the noise is 2^31 times too large until it's multiplied by this.
const unit: F32 = 1.0 / 2_147_483_648.0

// Adding 1.5 * 2^23 to a whole number leaves that number in the low bits of the sum, which is
// cheaper in a vector than a checked conversion.
const to_low_bits: F32 = 12_582_912.0

// Such a sum is never below 0. Saying so rules out NaN, which `bits` would take longer to test for.
inline fn bits_of(sum: F32) -> u32 { larger(sum, 0.0).bits() }

// Returns `whole * step`. The bits of `to_low_bits` are taken off last, along with other constants.
inline fn lattice_line(whole: F32, step: u32) -> u32 {
  bits_of(whole + to_low_bits) *% step -% to_low_bits.bits() *% step
}

// A lattice cell in each lane, as what its left and top sides put into a corner's hash.
data Cells { left: [u32; lanes], top: [u32; lanes] }

inline fn cells_at(keys: [u32; lanes], columns: Lanes, rows: Lanes) -> Cells {
  claim result.are_at(keys, columns, rows)

  var left = [u32(0); lanes], top = [u32(0); lanes]
  for k in 0..lanes {
    left[k] = lattice_line(columns[k], column_step)
    top[k] = lattice_line(rows[k], row_step) +% keys[k]
  }

  Cells { left, top }
}

// The x and then the y of the gradient at each corner: top left, top right, bottom left and bottom
// right.
type Gradients = [Lanes; 8]

type CellCorner = Int where 0 <= it < 4

inline fn corner_hash(left: u32, top: u32, corner: CellCorner) -> u32 {
  column = left +% u32(corner % 2) * column_step
  row = top +% u32(corner / 2) * row_step
  scrambled = (column ^ row) *% 0x7feb_352d
  (scrambled ^ (scrambled >> 15)) *% 0x846c_a68b
}

inline fn Cells.hash_corners(self) -> Gradients {
  claim every part in 0..8, k in 0..lanes {
    identical(result[part][k], gradient_part(@left[k], @top[k], part))
  }

  var gradients = [zeros; 8]
  for corner in 0..4 {
    for k in 0..lanes {
      hash = corner_hash(@left[k], @top[k], corner)
      gradients[2 * corner][k] = F32(i32.wrap(hash))
      gradients[2 * corner + 1][k] = F32(i32.wrap(hash <<% 16))
    }
  }

  gradients
}

inline fn ease(t: F32) -> F32 { t * t * t * (t * (t * 6.0 - 15.0) + 10.0) }

inline fn blend(from: F32, to: F32, share: F32) -> F32 { from + (to - from) * share }

// The noise at offset (dx, dy) in the cell whose gradients are in lane k.
inline fn blend_corners(dx: F32, dy: F32, parts: Gradients, k: Int) -> F32 {
  (share, back, up) = (ease(dx), dx - 1.0, dy - 1.0)
  upper = blend(parts[0][k] * dx + parts[1][k] * dy, parts[2][k] * back + parts[3][k] * dy, share)
  lower = blend(parts[4][k] * dx + parts[5][k] * up, parts[6][k] * back + parts[7][k] * up, share)
  blend(upper, lower, ease(dy))
}

// The cells that a tile touches, on each lane's lattice. They start at (column, row), whose
// gradients are `first`, and go on for at most `more` columns and rows after that.
data Spans { column: Lanes, row: Lanes, more: Lanes, first: Gradients }

inline fn scaled_range(from: F32, to: F32, scale: F32) -> (F32, F32) {
  (smaller(from * scale, to * scale), larger(from * scale, to * scale))
}

// The `column`, `row` and `more` of the rectangle between `xs` and between `ys`, on one lattice.
inline fn span(
  xs: (F32, F32),
  ys: (F32, F32),
  cosine: F32,
  sine: F32,
  shift_x: F32,
  shift_y: F32,
) -> (F32, F32, F32) {
  (x_cosine, x_sine) = (scaled_range(xs.0, xs.1, cosine), scaled_range(xs.0, xs.1, sine))
  (y_cosine, y_sine) = (scaled_range(ys.0, ys.1, cosine), scaled_range(ys.0, ys.1, sine))
  column = (x_cosine.0 - y_sine.1 + shift_x).floor()
  row = (x_sine.0 + y_cosine.0 + shift_y).floor()
  last_column = (x_cosine.1 - y_sine.0 + shift_x).floor()
  last_row = (x_sine.1 + y_cosine.1 + shift_y).floor()
  (column, row, larger(last_column - column, last_row - row))
}

inline fn Tile.x_ends(self) -> (F32, F32) { (@xs[0], @xs[lanes - 1]) }
inline fn Tile.y_ends(self) -> (F32, F32) { (@ys[0], @ys[@rows - 1]) }

inline fn OctaveLanes.spans(self, tile: Tile) -> Spans {
  claim every k in 0..lanes { result.has_first(k, @key[k]) }
  claim every k in 0..lanes {
    result.has_span(
      k,
      span(tile.x_ends(), tile.y_ends(), @cosine[k], @sine[k], @shift_x[k], @shift_y[k]),
    )
  }

  (xs, ys) = (tile.x_ends(), tile.y_ends())
  var column = zeros, row = zeros, more = zeros
  for k in 0..lanes {
    (column[k], row[k], more[k]) = span(xs, ys, @cosine[k], @sine[k], @shift_x[k], @shift_y[k])
  }

  Spans { column, row, more, first: cells_at(@key, column, row).hash_corners() }
}

// A tile on one octave's lattice, as the products that its columns and its rows share.
data Turned {
  x_cosines: Lanes = zeros,
  x_sines: Lanes = zeros,
  y_cosines: ByRow = [0.0; 2 * lanes],
  y_sines: ByRow = [0.0; 2 * lanes],
  shift_x: F32 = 0.0,
  shift_y: F32 = 0.0,
}

inline fn Turned.set(edit self, tile: Tile, octave: Octave) {
  claim @is_of(tile, octave)

  (cosine, sine) = (octave.cosine, octave.sine)
  for k in 0..lanes {
    (@x_cosines[k], @x_sines[k]) = (tile.xs[k] * cosine, tile.xs[k] * sine)
  }

  for k in 0..2 * lanes {
    (@y_cosines[k], @y_sines[k]) = (tile.ys[k] * cosine, tile.ys[k] * sine)
  }

  (@shift_x, @shift_y) = (octave.shift_x, octave.shift_y)
}

inline fn Turned.across(self, row: Int, k: Int) -> F32 { @x_cosines[k] - @y_sines[row] + @shift_x }
inline fn Turned.down(self, row: Int, k: Int) -> F32 { @x_sines[k] + @y_cosines[row] + @shift_y }

// The cell that each point of a row is in, and its offset there.
data Places { columns: Lanes, rows: Lanes, dx: Lanes, dy: Lanes }

inline fn Turned.places(self, row: Int) -> Places {
  proved require 0 <= row <= tile_rows
  claim result.are_of(self, row)

  var columns = zeros, rows = zeros, dx = zeros, dy = zeros
  for k in 0..lanes {
    (across, down) = (@across(row, k), @down(row, k))
    (columns[k], rows[k]) = (across.floor(), down.floor())
    (dx[k], dy[k]) = (across - columns[k], down - rows[k])
  }

  Places { columns, rows, dx, dy }
}

// There are three ways to sample an octave, by how many cells the tile touches. Each sets the
// tile's rows of `noise`.

inline fn sample_one_cell(
  tile: Tile,
  octave: Octave,
  turned: Turned,
  spans: Spans,
  lane: Int,
  edit noise: Field,
) {
  proved require 0 <= lane < lanes
    and turned.is_of(tile, octave)
    and spans.has_first(lane, octave.key)
  proved require tile.is_within(octave, spans.column[lane], spans.row[lane], 0)
  claim has_noise(noise, tile.rows, tile, octave)

  (left, top) = (spans.column[lane], spans.row[lane])
  spec lines = (lattice_line(left, column_step), lattice_line(top, row_step) +% octave.key)
  var cell = [zeros; 8]
  for part in 0..8 {
    invariant every done in 0..part, k in 0..lanes {
      identical(cell[done][k], gradient_part(lines.0, lines.1, done))
    }

    cell[part] = [spans.first[part][lane]; lanes]
  }

  for row in 0..tile.rows {
    var values = zeros
    for k in 0..lanes {
      invariant every i in 0..k { identical(values[i], octave.noise(tile.xs[i], tile.ys[row])) }

      (across, down) = (turned.across(row, k), turned.down(row, k))
      values[k] = blend_corners(across - left, down - top, cell, k) * unit
      proof one_cell_has_noise(cell, k, octave.key, across, down, left, top)
    }

    noise[row] = values
  }
}

// A window is 4 by 4 cells, so each of their Gradients fits in a vector, and a shuffle looks it up.
const window_side: F32 = 4.0
const window_columns: Lanes = tables.filled_by(k => F32(k % 4))
const window_rows: Lanes = tables.filled_by(k => F32(k / 4))

// Further out on the lattice, a cell's number in the window isn't proved to escape rounding.
const max_window_reach: F32 = 200_000.0

inline fn is_in_reach(left: F32, top: F32) -> Bool {
  left.abs() < max_window_reach and top.abs() < max_window_reach
}

inline fn window_origin(left: F32, top: F32) -> F32 { to_low_bits - (window_side * top + left) }

inline fn window_cell(column: F32, row: F32, origin: F32) -> Int {
  Int(bits_of(row.mul_add(window_side, column + origin)) % lanes)
}

inline fn hash_window(key: u32, left: F32, top: F32) -> Gradients {
  claim is_window(result, key, left, top)

  var lefts = zeros, tops = zeros
  for k in 0..lanes {
    (lefts[k], tops[k]) = (left + window_columns[k], top + window_rows[k])
  }

  cells_at([key; lanes], lefts, tops).hash_corners()
}

inline fn sample_window(
  tile: Tile,
  octave: Octave,
  turned: Turned,
  left: F32,
  top: F32,
  edit noise: Field,
) {
  proved require turned.is_of(tile, octave)
  proved require tile.is_within(octave, left, top, 3) and is_in_reach(left, top)
  claim has_noise(noise, tile.rows, tile, octave)

  (window, origin) = (hash_window(octave.key, left, top), window_origin(left, top))
  for row in 0..tile.rows {
    invariant has_noise(noise, row, tile, octave)

    at = turned.places(row)
    var values = zeros
    for k in 0..lanes {
      cell = window_cell(at.columns[k], at.rows[k], origin)
      values[k] = blend_corners(at.dx[k], at.dy[k], window, cell) * unit
      proof window_has_noise(
        window,
        octave.key,
        turned.across(row, k),
        turned.down(row, k),
        left,
        top,
      )
    }

    noise[row] = values
  }
}

// Each row's cells are found a pass early, so that the processor has other work while it waits for
// the hash's multiplications.
inline fn sample_any_cells(tile: Tile, octave: Octave, turned: Turned, edit noise: Field) {
  proved require turned.is_of(tile, octave)
  claim has_noise(noise, tile.rows, tile, octave)

  keys = [octave.key; lanes]
  var next = turned.places(0)
  var next_cells = cells_at(keys, next.columns, next.rows)
  for row in 0..tile.rows {
    invariant next.are_of(turned, row) and next_cells.are_at(keys, next.columns, next.rows)

    (at, cells) = (next, next_cells)
    next = turned.places(row + 1)
    next_cells = cells_at(keys, next.columns, next.rows)

    gradients = cells.hash_corners()
    var values = zeros
    for k in 0..lanes {
      values[k] = blend_corners(at.dx[k], at.dy[k], gradients, k) * unit
      proof own_cell_has_noise(gradients, k, octave.key, turned.across(row, k), turned.down(row, k))
    }

    noise[row] = values
  }
}

// `turned` is only room to work in.
inline fn sample_octave(
  tile: Tile,
  octave: Octave,
  spans: Spans,
  lane: Int,
  edit turned: Turned,
  edit noise: Field,
) {
  proved require tile.is_in_order() and 0 <= lane < lanes and spans.has_first(lane, octave.key)
  proved require spans.has_span(lane, tile.span(octave))
  claim has_noise(noise, tile.rows, tile, octave)

  proof tile_is_in_span(tile, octave)
  turned.set(tile, octave)
  (left, top, more) = (spans.column[lane], spans.row[lane], spans.more[lane])
  if more == 0.0 {
    sample_one_cell(tile, octave, turned, spans, lane, edit noise)
  } else if more <= window_side - 1.0 and is_in_reach(left, top) {
    sample_window(tile, octave, turned, left, top, edit noise)
  } else {
    sample_any_cells(tile, octave, turned, edit noise)
  }
}

// Calls `add(index, weight, noise)` for each octave in turn.
inline fn Layers.sample(self, tile: Tile, add: fn(Int, F32, Field)) {
  var turned = Turned {}, noise = [zeros; tile_rows]
  for number, group in @groups {
    spans = group.spans(tile)
    for lane in 0..min(lanes, @octaves.size - number * lanes) {
      octave = @octaves[number * lanes + lane]
      sample_octave(tile, octave, spans, lane, edit turned, edit noise)
      add(number * lanes + lane, octave.weight, noise)
    }
  }
}

inline fn add_rolling(rows: RowCount, weight: F32, noise: Field, edit sums: Field) {
  claim every row in 0..rows, k in 0..lanes {
    identical(sums[row][k], (old sums)[row][k] + weight * noise[row][k])
  }

  for row in 0..rows {
    for k in 0..lanes { sums[row][k] += weight * noise[row][k] }
  }
}

// Returns rolling noise around 0, for each point of the tile.
pub simd fn Layers.rolling(self, tile: Tile) -> Field {
  proved require tile.is_in_order()
  claim every row in 0..tile.rows, k in 0..lanes {
    identical(result[row][k], rolling_at(@octaves, @octaves.size, tile.xs[k], tile.ys[row]))
  }

  simd512.enable()
  var sums = [zeros; tile_rows]
  @sample(tile, (done, weight, noise) => {
    invariant every row in 0..tile.rows, k in 0..lanes {
      identical(
        sums[row][k],
        rolling_at(@octaves, min(done, @octaves.size), tile.xs[k], tile.ys[row]),
      )
    }

    add_rolling(tile.rows, weight, noise, edit sums)
  })

  sums
}

// Returns the new sum, and what to carry to the next octave. An octave counts for more where the
// one before it was high, so peaks are craggy and valleys are smooth.
inline fn add_ridge(sum: F32, carried: F32, weight: F32, noise: F32) -> (F32, F32) {
  crest = larger(1.0 - 2.0 * noise.abs(), 0.0)
  ridge = crest * crest * carried
  (sum + weight * ridge, smaller(0.2 + 1.4 * ridge, 1.0))
}

inline fn add_ridges(
  rows: RowCount,
  weight: F32,
  noise: Field,
  edit sums: Field,
  edit carried: Field,
) {
  claim every row in 0..rows, k in 0..lanes {
    identical(
      (sums[row][k], carried[row][k]),
      add_ridge((old sums)[row][k], (old carried)[row][k], weight, noise[row][k]),
    )
  }

  for row in 0..rows {
    invariant every later in row..rows {
      identical(sums[later], (old sums)[later]) and identical(carried[later], (old carried)[later])
    }

    var sum = zeros, carry = zeros
    for k in 0..lanes {
      (sum[k], carry[k]) = add_ridge(sums[row][k], carried[row][k], weight, noise[row][k])
    }

    (sums[row], carried[row]) = (sum, carry)
  }
}

// Returns noise with sharp crests, from 0 up.
pub simd fn Layers.ridged(self, tile: Tile) -> Field {
  proved require tile.is_in_order()
  claim every row in 0..tile.rows, k in 0..lanes {
    identical(result[row][k], ridged_at(@octaves, @octaves.size, tile.xs[k], tile.ys[row]).0)
  }

  simd512.enable()
  var sums = [zeros; tile_rows]
  var carried = [[F32(1); lanes]; tile_rows]
  @sample(tile, (done, weight, noise) => {
    invariant every row in 0..tile.rows, k in 0..lanes {
      identical(
        (sums[row][k], carried[row][k]),
        ridged_at(@octaves, min(done, @octaves.size), tile.xs[k], tile.ys[row]),
      )
    }

    add_ridges(tile.rows, weight, noise, edit sums, edit carried)
  })

  sums
}

// An octave's noise is within 1 of 0, and its second derivative along any line is within this,
// whatever its gradients are. The true peak is 12.56.
const max_curvature: F32 = 13.0

// Anywhere in a rectangle, rolling noise is within `slack` of the range that `coarse` has at the
// rectangle's four corners.
pub data Outline { coarse: Layers, slack: F32 }

// A curve strays from its chord by at most its curvature times an eighth of the chord's square.
// Once that's more than an octave's whole height, the corners say nothing about it, or the finer
// ones.
pub fn Layers.outline(self, width: F32, height: F32) -> Outline {
  var coarse = List<Octave>(), slack = F32(0)
  for octave in @octaves {
    scale_squared = octave.cosine * octave.cosine + octave.sine * octave.sine
    rounding = 0.00001 * (1.0 + scale_squared.sqrt())
    stray = max_curvature * scale_squared * (width * width + height * height) / 8.0 + rounding
    if stray < 1.0 { coarse.push(octave) }
    slack += octave.weight * min(stray, 1.0)
  }

  Outline { coarse: Layers(coarse), slack }
}
