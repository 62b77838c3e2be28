// Why a tile's points can share their cells' corners.
part of noise

spec fn OctaveLanes.has(self, lane: Int, octave: Octave) -> Bool {
  0 <= lane < lanes
    and @key[lane] == octave.key
    and identical(@cosine[lane], octave.cosine)
    and identical(@sine[lane], octave.sine)
    and identical(@shift_x[lane], octave.shift_x)
    and identical(@shift_y[lane], octave.shift_y)
}

spec fn Turned.is_of(self, tile: Tile, octave: Octave) -> Bool {
  every row in 0..tile.rows, k in 0..lanes {
    identical(@across(row, k), octave.across(tile.xs[k], tile.ys[row]))
      and identical(@down(row, k), octave.down(tile.xs[k], tile.ys[row]))
  }
}

spec fn Places.are_of(self, turned: Turned, row: Int) -> Bool {
  require 0 <= row <= tile_rows

  every k in 0..lanes {
    identical(@columns[k], turned.across(row, k).floor())
      and identical(@rows[k], turned.down(row, k).floor())
      and identical(@dx[k], turned.across(row, k) - @columns[k])
      and identical(@dy[k], turned.down(row, k) - @rows[k])
  }
}

// Whether the first `rows` rows of a field have an octave's noise.
spec fn has_noise(field: Field, rows: Int, tile: Tile, octave: Octave) -> Bool {
  require 0 <= rows <= tile_rows

  every row in 0..rows, k in 0..lanes {
    identical(field[row][k], octave.noise(tile.xs[k], tile.ys[row]))
  }
}

// Whether `first` is a line of the lattice, and `at` is in the cell that starts there, or in one of
// the `more` after it.
spec fn is_within(at: F32, first: F32, more: Int) -> Bool {
  opaque
  is_on_lattice(at)
    and -4e6 <= first <= 4e6
    and first == F32(whole_part(first))
    and 0 <= whole_part(at) - whole_part(first) <= more
}

spec fn Tile.is_within(self, octave: Octave, left: F32, top: F32, more: Int) -> Bool {
  every row in 0..@rows, k in 0..lanes {
    is_within(octave.across(@xs[k], @ys[row]), left, more)
      and is_within(octave.down(@xs[k], @ys[row]), top, more)
  }
}

spec fn Cells.are_at(self, keys: [u32; lanes], columns: Lanes, rows: Lanes) -> Bool {
  every k in 0..lanes {
    @left[k] == lattice_line(columns[k], column_step)
      and @top[k] == lattice_line(rows[k], row_step) +% keys[k]
  }
}

// Whether a lane has the gradients of the cell at (column, row).
spec fn has_cell(gradients: Gradients, lane: Int, key: u32, column: F32, row: F32) -> Bool {
  (left, top) = (lattice_line(column, column_step), lattice_line(row, row_step) +% key)
  0 <= lane < lanes and every part in 0..8 {
    identical(gradients[part][lane], gradient_part(left, top, part))
  }
}

spec fn is_window(window: Gradients, key: u32, left: F32, top: F32) -> Bool {
  every k in 0..lanes {
    has_cell(window, k, key, left + window_columns[k], top + window_rows[k])
  }
}

spec fn Spans.has_first(self, lane: Int, key: u32) -> Bool {
  0 <= lane < lanes and has_cell(@first, lane, key, @column[lane], @row[lane])
}

spec fn Tile.span(self, octave: Octave) -> (F32, F32, F32) {
  span(@x_ends(), @y_ends(), octave.cosine, octave.sine, octave.shift_x, octave.shift_y)
}

spec fn Spans.has_span(self, lane: Int, span: (F32, F32, F32)) -> Bool {
  require 0 <= lane < lanes

  identical((@column[lane], @row[lane], @more[lane]), span)
}

proof fn product_is_in_range(from: F32, at: F32, to: F32, scale: F32) {
  require -map_edge <= from <= at <= to <= map_edge, -4e6 <= scale <= 4e6

  spec range = scaled_range(from, to, scale)
  claim range.0 <= at * scale <= range.1
  claim range.0.abs() <= scale.abs() + 10.0 and range.1.abs() <= scale.abs() + 10.0
}

proof fn sum_is_in_range(
  a: F32,
  a_range: (F32, F32),
  b: F32,
  b_range: (F32, F32),
  scales: (F32, F32),
  shift: F32,
) {
  require a_range.0 <= a <= a_range.1, b_range.0 <= b <= b_range.1, 0.0 <= shift <= 1.0
  require scales.0.abs() + scales.1.abs() <= 3.9e6
  require a_range.0.abs() <= scales.0.abs() + 10.0, a_range.1.abs() <= scales.0.abs() + 10.0
  require b_range.0.abs() <= scales.1.abs() + 10.0, b_range.1.abs() <= scales.1.abs() + 10.0
  claim -4e6
    <= a_range.0 - b_range.1 + shift
    <= a - b + shift
    <= a_range.1 - b_range.0 + shift
    <= 4e6
  claim -4e6
    <= a_range.0 + b_range.0 + shift
    <= a + b + shift
    <= a_range.1 + b_range.1 + shift
    <= 4e6

  sum_stays_on_lattice(a_range.0, b_range.0, scales, shift)
  sum_stays_on_lattice(a_range.0, b_range.1, scales, shift)
  sum_stays_on_lattice(a_range.1, b_range.0, scales, shift)
  sum_stays_on_lattice(a_range.1, b_range.1, scales, shift)
  prove a_range.0 - b_range.1 <= a - b <= a_range.1 - b_range.0
  prove a_range.0 + b_range.0 <= a + b <= a_range.1 + b_range.1
}

proof fn cell_is_in_range(low: F32, at: F32, high: F32) {
  require -4e6 <= low <= at <= high <= 4e6, is_on_lattice(at)

  spec more = high.floor() - low.floor()
  claim more >= 0.0
  claim if more <= 0.0 { is_within(at, low.floor(), 0) }
  claim if more <= 3.0 { is_within(at, low.floor(), 3) }

  floats.whole_parts_rise(low, at)
  floats.whole_parts_rise(at, high)
  floats.whole_parts_rise(low, high)
  floats.floor_is_whole(low)
}

spec fn is_in_span(across: F32, down: F32, found: (F32, F32, F32)) -> Bool {
  (left, top, more) = found
  (more != 0.0 or (is_within(across, left, 0) and is_within(down, top, 0)))
    and (not more <= 3.0 or (is_within(across, left, 3) and is_within(down, top, 3)))
}

// Rounding keeps numbers in order, so no point of a tile lands beyond its corners.
proof fn point_is_in_span(xs: (F32, F32), ys: (F32, F32), octave: Octave, x: F32, y: F32) {
  require -map_edge <= xs.0 <= x <= xs.1 <= map_edge, -map_edge <= ys.0 <= y <= ys.1 <= map_edge

  spec found = span(xs, ys, octave.cosine, octave.sine, octave.shift_x, octave.shift_y)
  spec across = octave.across(x, y)
  spec down = octave.down(x, y)
  claim is_in_span(across, down, found)

  (cosine, sine, shift_x, shift_y) = (octave.cosine, octave.sine, octave.shift_x, octave.shift_y)
  stays_on_lattice(octave, x, y)
  scales_are_bounded(octave)
  product_is_in_range(xs.0, x, xs.1, cosine)
  product_is_in_range(xs.0, x, xs.1, sine)
  product_is_in_range(ys.0, y, ys.1, cosine)
  product_is_in_range(ys.0, y, ys.1, sine)
  (x_cosine, x_sine) = (scaled_range(xs.0, xs.1, cosine), scaled_range(xs.0, xs.1, sine))
  (y_cosine, y_sine) = (scaled_range(ys.0, ys.1, cosine), scaled_range(ys.0, ys.1, sine))
  sum_is_in_range(x * cosine, x_cosine, y * sine, y_sine, (cosine, sine), shift_x)
  sum_is_in_range(x * sine, x_sine, y * cosine, y_cosine, (sine, cosine), shift_y)
  cell_is_in_range(x_cosine.0 - y_sine.1 + shift_x, across, x_cosine.1 - y_sine.0 + shift_x)
  cell_is_in_range(x_sine.0 + y_cosine.0 + shift_y, down, x_sine.1 + y_cosine.1 + shift_y)
}

proof fn tile_is_in_span(tile: Tile, octave: Octave) {
  require tile.is_in_order()

  spec found = tile.span(octave)
  claim if found.2 == 0.0 { tile.is_within(octave, found.0, found.1, 0) }
  claim if found.2 <= 3.0 { tile.is_within(octave, found.0, found.1, 3) }

  prove every row in 0..tile.rows, k in 0..lanes {
    is_in_span(
      octave.across(tile.xs[k], tile.ys[row]),
      octave.down(tile.xs[k], tile.ys[row]),
      found,
    )
  } by {
    point_is_in_span(tile.x_ends(), tile.y_ends(), octave, tile.xs[k], tile.ys[row])
  }
}

proof fn first_cell_is_own(at: F32, first: F32) {
  require is_within(at, first, 0)
  claim identical(at - first, at - at.floor())
  claim bits_of(first + to_low_bits) == bits_of(at.floor() + to_low_bits)
}

proof fn own_cell_has_noise(gradients: Gradients, lane: Int, key: u32, across: F32, down: F32) {
  require 0 <= lane < lanes, has_cell(gradients, lane, key, across.floor(), down.floor())

  spec dx = across - across.floor()
  spec dy = down - down.floor()
  claim identical(blend_corners(dx, dy, gradients, lane) * unit, lattice_noise(key, across, down))
}

proof fn one_cell_has_noise(
  gradients: Gradients,
  lane: Int,
  key: u32,
  across: F32,
  down: F32,
  left: F32,
  top: F32,
) {
  require 0 <= lane < lanes, has_cell(gradients, lane, key, left, top)
  require is_within(across, left, 0), is_within(down, top, 0)
  claim identical(
    blend_corners(across - left, down - top, gradients, lane) * unit,
    lattice_noise(key, across, down),
  )

  first_cell_is_own(across, left)
  first_cell_is_own(down, top)
}

// A whole number that's within a window's reach, both as a float and as an Int.
spec fn is_near(line: F32, n: Int) -> Bool { -200_010 <= n <= 200_010 and line == F32(n) }

proof fn origin_is_exact(left: F32, top: F32, i: Int, j: Int) {
  require is_near(left, i), is_near(top, j)
  claim floats.holds_in_low_bits(window_origin(left, top), -4 * j - i)

  floats.has_no_fraction(window_origin(left, top), -4 * j - i)
}

proof fn column_is_added(column: F32, i: Int, sum: F32, n: Int) {
  require is_near(column, i), -1_100_000 <= n <= 1_100_000, floats.holds_in_low_bits(sum, n)
  claim floats.holds_in_low_bits(column + sum, n + i)

  floats.has_no_fraction(column + sum, n + i)
}

proof fn row_is_added(row: F32, j: Int, sum: F32, n: Int) {
  require is_near(row, j), -1_100_000 <= n <= 1_100_000, floats.holds_in_low_bits(sum, n)
  claim bits_of(row.mul_add(window_side, sum)) == 0x4b40_0000 + n + 4 * j

  floats.has_no_fraction(row.mul_add(window_side, sum), n + 4 * j)
}

proof fn offset_is_added(first: F32, i: Int, offset: F32, n: Int) {
  require is_near(first, i), 0 <= n <= 3, offset == F32(n)
  claim bits_of(first + offset + to_low_bits) == 0x4b40_0000 + i + n

  floats.has_no_fraction(first + offset + to_low_bits, i + n)
}

proof fn window_line_is_own(at: F32, first: F32, offset: F32) {
  require is_within(at, first, 3), first.abs() < max_window_reach

  spec ahead = whole_part(at) - whole_part(first)
  claim is_near(first, whole_part(first))
    and is_near(at.floor(), whole_part(at))
    and 0 <= ahead <= 3
  claim if offset == F32(ahead) {
    bits_of(first + offset + to_low_bits) == bits_of(at.floor() + to_low_bits)
  }

  prove -200_001 <= whole_part(first) <= 200_001
  low_bits_hold(at.floor(), whole_part(at))
  if offset == F32(ahead) { offset_is_added(first, whole_part(first), offset, ahead) }
}

proof fn window_is_in_rows(i: Int, j: Int) {
  require 0 <= i <= 3, 0 <= j <= 3
  claim window_columns[4 * j + i] == F32(i) and window_rows[4 * j + i] == F32(j)
}

// The cell that a point looks up in the window is hashed as its own cell is.
proof fn window_cell_is_own(across: F32, down: F32, left: F32, top: F32) {
  require is_within(across, left, 3), is_within(down, top, 3), is_in_reach(left, top)

  spec cell = window_cell(across.floor(), down.floor(), window_origin(left, top))
  claim lattice_line(left + window_columns[cell], column_step)
    == lattice_line(across.floor(), column_step)
  claim lattice_line(top + window_rows[cell], row_step) == lattice_line(down.floor(), row_step)

  window_line_is_own(across, left, window_columns[cell])
  window_line_is_own(down, top, window_rows[cell])
  (i, j, column, row) = (whole_part(left), whole_part(top), whole_part(across), whole_part(down))
  origin = window_origin(left, top)
  origin_is_exact(left, top, i, j)
  column_is_added(across.floor(), column, origin, -4 * j - i)
  row_is_added(down.floor(), row, across.floor() + origin, column - 4 * j - i)
  window_is_in_rows(column - i, row - j)
}

proof fn window_has_noise(
  window: Gradients,
  key: u32,
  across: F32,
  down: F32,
  left: F32,
  top: F32,
) {
  require is_within(across, left, 3), is_within(down, top, 3), is_in_reach(left, top)
  require is_window(window, key, left, top)

  spec cell = window_cell(across.floor(), down.floor(), window_origin(left, top))
  claim identical(
    blend_corners(across - across.floor(), down - down.floor(), window, cell) * unit,
    lattice_noise(key, across, down),
  )

  window_cell_is_own(across, down, left, top)
  own_cell_has_noise(window, cell, key, across, down)
}
