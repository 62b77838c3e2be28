// What one lane of the vector code works out for its point, and why that's the plain version's
// noise. The claims in noise.stet tie each lane to these.
part of noise

spec fn Octave.across(self, x: F32, y: F32) -> F32 { x * @cosine - y * @sine + @shift_x }
spec fn Octave.down(self, x: F32, y: F32) -> F32 { x * @sine + y * @cosine + @shift_y }

// One of a cell's Gradients. `left` and `top` are as in Cells.
spec fn gradient_part(left: u32, top: u32, part: Int) -> F32 {
  opaque

  require 0 <= part < 8
  claim -3e9 <= result <= 3e9

  hash = corner_hash(left, top, part / 2)
  if part % 2 == 0 { F32(i32.wrap(hash)) } else { F32(i32.wrap(hash <<% 16)) }
}

spec fn corner_term(left: u32, top: u32, corner: Int, dx: F32, dy: F32) -> F32 {
  require 0 <= corner < 4
  claim if -1.1 <= dx <= 1.1 and -1.1 <= dy <= 1.1 { -7e9 <= result <= 7e9 }

  gradient_part(left, top, 2 * corner) * dx + gradient_part(left, top, 2 * corner + 1) * dy
}

spec fn blend_terms(a: F32, b: F32, c: F32, d: F32, across: F32, down: F32) -> F32 {
  blend(blend(a, b, across), blend(c, d, across), down) * unit
}

spec fn cell_noise(left: u32, top: u32, dx: F32, dy: F32) -> F32 {
  opaque
  (a, b) = (corner_term(left, top, 0, dx, dy), corner_term(left, top, 1, dx - 1.0, dy))
  (c, d) = (corner_term(left, top, 2, dx, dy - 1.0), corner_term(left, top, 3, dx - 1.0, dy - 1.0))
  blend_terms(a, b, c, d, ease(dx), ease(dy))
}

// The noise at a place on a lattice.
spec fn lattice_noise(key: u32, across: F32, down: F32) -> F32 {
  opaque
  (column, row) = (across.floor(), down.floor())
  (left, top) = (lattice_line(column, column_step), lattice_line(row, row_step) +% key)
  cell_noise(left, top, across - column, down - row)
}

pub spec fn Octave.noise(self, x: F32, y: F32) -> F32 {
  lattice_noise(@key, @across(x, y), @down(x, y))
}

// The sum of the first `count` octaves, added in order.
pub spec fn rolling_at(octaves: [Octave], count: Int, x: F32, y: F32) -> F32 {
  require 0 <= count <= octaves.size

  if count == 0 { return 0.0 }
  octave = octaves[count - 1]
  rolling_at(octaves, count - 1, x, y) + octave.weight * octave.noise(x, y)
}

// The same for ridged noise, and what it carries to the next octave.
pub spec fn ridged_at(octaves: [Octave], count: Int, x: F32, y: F32) -> (F32, F32) {
  require 0 <= count <= octaves.size

  if count == 0 { return (0.0, 1.0) }
  octave = octaves[count - 1]
  (sum, carried) = ridged_at(octaves, count - 1, x, y)
  add_ridge(sum, carried, octave.weight, octave.noise(x, y))
}

spec fn is_on_lattice(at: F32) -> Bool { -4e6 <= at <= 4e6 and not is_minus_zero(at) }

proof fn scales_are_bounded(octave: Octave) {
  claim -4e6 <= octave.cosine <= 4e6 and -4e6 <= octave.sine <= 4e6
}

proof fn sum_stays_on_lattice(a: F32, b: F32, scales: (F32, F32), shift: F32) {
  require scales.0.abs() + scales.1.abs() <= 3.9e6, 0.0 <= shift <= 1.0
  require a.abs() <= scales.0.abs() + 10.0, b.abs() <= scales.1.abs() + 10.0
  claim -4e6 <= a <= 4e6 and -4e6 <= b <= 4e6
  claim -4e6 <= a - b + shift <= 4e6
  claim -4e6 <= a + b + shift <= 4e6

  prove scales.0.abs() <= 3.9e6 and scales.1.abs() <= 3.9e6
}

pub proof fn stays_on_lattice(octave: Octave, x: F32, y: F32) {
  require is_on_map(x), is_on_map(y)
  claim is_on_lattice(octave.across(x, y)) and is_on_lattice(octave.down(x, y))

  (cosine, sine) = (octave.cosine, octave.sine)
  scales_are_bounded(octave)
  sum_stays_on_lattice(x * cosine, y * sine, (cosine, sine), octave.shift_x)
  sum_stays_on_lattice(x * sine, y * cosine, (sine, cosine), octave.shift_y)
}

proof fn low_bits_hold(near: F32, n: Int) {
  require -4_000_000 <= n <= 4_000_000, near == F32(n)
  claim bits_of(near + to_low_bits) == 0x4b40_0000 + n

  floats.sum_is_exact(n)
}

proof fn lines_are_products(whole: F32, n: Int) {
  require -4_000_000 <= n <= 4_000_000, whole == F32(n)
  claim lattice_line(whole, column_step) == u32.wrap(n * column_step)
  claim lattice_line(whole, row_step) == u32.wrap(n * row_step)

  low_bits_hold(whole, n)
}

proof fn gradient_is_plain(key: u32, column: Int, row: Int, corner: Int) {
  require -4_000_000 <= column <= 4_000_000, -4_000_000 <= row <= 4_000_000, 0 <= corner < 4

  spec left = u32.wrap(column * column_step)
  spec top = u32.wrap(row * row_step) +% key
  claim identical(
    plain_heights.gradient(key, column + corner % 2, row + corner / 2),
    (gradient_part(left, top, 2 * corner), gradient_part(left, top, 2 * corner + 1)),
  )

  floats.shift_is_product(corner_hash(left, top, corner))
}

// The plain version's term for one corner of the cell that (across, down) is in.
spec fn plain_term(key: u32, across: F32, down: F32, i: Int, j: Int) -> F32 {
  require -4e6 <= across <= 4e6, -4e6 <= down <= 4e6, 0 <= i <= 1, 0 <= j <= 1

  (column, row) = (whole_part(across), whole_part(down))
  (along_x, along_y) = plain_heights.gradient(key, column + i, row + j)
  along_x * (across - F32(column) - F32(i)) + along_y * (down - F32(row) - F32(j))
}

spec fn plain_blend(key: u32, across: F32, down: F32) -> F32 {
  require -4e6 <= across <= 4e6, -4e6 <= down <= 4e6

  share = ease(across - F32(whole_part(across)))
  upper = blend(plain_term(key, across, down, 0, 0), plain_term(key, across, down, 1, 0), share)
  lower = blend(plain_term(key, across, down, 0, 1), plain_term(key, across, down, 1, 1), share)
  blend(upper, lower, ease(down - F32(whole_part(down)))) * unit
}

pub proof fn lattice_noise_is_plain(key: u32, across: F32, down: F32) {
  require is_on_lattice(across), is_on_lattice(down)
  claim identical(lattice_noise(key, across, down), plain_blend(key, across, down))

  (column, row) = (whole_part(across), whole_part(down))
  floats.same_difference(across, F32(column), across.floor())
  floats.same_difference(down, F32(row), down.floor())
  lines_are_products(across.floor(), column)
  lines_are_products(down.floor(), row)
  gradient_is_plain(key, column, row, 0)
  gradient_is_plain(key, column, row, 1)
  gradient_is_plain(key, column, row, 2)
  gradient_is_plain(key, column, row, 3)
  (left, top) = (u32.wrap(column * column_step), u32.wrap(row * row_step) +% key)
  (dx, dy) = (across - F32(column), down - F32(row))
  prove identical(dx - 0.0, dx) and identical(dy - 0.0, dy)
  prove identical(plain_term(key, across, down, 0, 0), corner_term(left, top, 0, dx, dy))
  prove identical(plain_term(key, across, down, 1, 0), corner_term(left, top, 1, dx - 1.0, dy))
  prove identical(plain_term(key, across, down, 0, 1), corner_term(left, top, 2, dx, dy - 1.0))
  prove identical(
    plain_term(key, across, down, 1, 1),
    corner_term(left, top, 3, dx - 1.0, dy - 1.0),
  )
  prove identical(lattice_noise(key, across, down), cell_noise(left, top, dx, dy)) by {
    unfold lattice_noise(key, across, down)
  }
}

pub proof fn ridge_is_plain(sum: F32, carried: F32, weight: F32, noise: F32) {
  require 0.0 <= carried <= 1.0, -100.0 <= noise <= 100.0

  spec crest = max(1.0 - 2.0 * noise.abs(), 0.0)
  spec ridge = crest * crest * carried
  claim identical(
    add_ridge(sum, carried, weight, noise),
    (sum + weight * ridge, min(0.2 + 1.4 * ridge, 1.0)),
  )
  claim 0.0 <= ridge <= 1.01

  prove 0.0 <= ridge <= 1.01
}

// These bounds are loose. They only have to rule out NaN, which `larger` and `max` differ on.

proof fn ease_is_bounded(t: F32) {
  require -0.001 <= t <= 1.001
  claim -2.0 <= ease(t) <= 2.0
}

proof fn blend_is_bounded(a: F32, b: F32, c: F32, d: F32, across: F32, down: F32) {
  require -7e9 <= a <= 7e9, -7e9 <= b <= 7e9, -7e9 <= c <= 7e9, -7e9 <= d <= 7e9
  require -2.0 <= across <= 2.0, -2.0 <= down <= 2.0
  claim -100.0 <= blend_terms(a, b, c, d, across, down) <= 100.0
}

proof fn cell_noise_is_bounded(left: u32, top: u32, dx: F32, dy: F32) {
  require -0.001 <= dx <= 1.001, -0.001 <= dy <= 1.001
  claim -100.0 <= cell_noise(left, top, dx, dy) <= 100.0

  ease_is_bounded(dx)
  ease_is_bounded(dy)
  (a, b) = (corner_term(left, top, 0, dx, dy), corner_term(left, top, 1, dx - 1.0, dy))
  (c, d) = (corner_term(left, top, 2, dx, dy - 1.0), corner_term(left, top, 3, dx - 1.0, dy - 1.0))
  prove -1.1 <= dx - 1.0 <= 1.1 and -1.1 <= dy - 1.0 <= 1.1
  blend_is_bounded(a, b, c, d, ease(dx), ease(dy))
}

pub proof fn noise_is_bounded(octave: Octave, x: F32, y: F32) {
  require is_on_map(x), is_on_map(y)
  claim -100.0 <= octave.noise(x, y) <= 100.0

  stays_on_lattice(octave, x, y)
  (across, down) = (octave.across(x, y), octave.down(x, y))
  (column, row) = (across.floor(), down.floor())
  cell_noise_is_bounded(
    lattice_line(column, column_step),
    lattice_line(row, row_step) +% octave.key,
    across - column,
    down - row,
  )
}

proof fn sum_grows_slowly(sum: F32, count: Int, weight: F32, value: F32) {
  require 0 <= count < 20, -101.0 * F32(count) <= sum <= 101.0 * F32(count)
  require 0.0 <= weight <= 1.0, -100.0 <= value <= 100.0
  claim -101.0 * F32(count + 1) <= sum + weight * value <= 101.0 * F32(count + 1)
}

proof fn sums_grow_slowly(octaves: [Octave], count: Int, x: F32, y: F32) {
  require 0 <= count <= octaves.size <= 20, is_on_map(x), is_on_map(y)
  claim -101.0 * F32(count) <= rolling_at(octaves, count, x, y) <= 101.0 * F32(count)
  claim -101.0 * F32(count) <= ridged_at(octaves, count, x, y).0 <= 101.0 * F32(count)
  claim 0.0 <= ridged_at(octaves, count, x, y).1 <= 1.0

  if count > 0 {
    octave = octaves[count - 1]
    (sum, carried) = ridged_at(octaves, count - 1, x, y)
    crest = max(1.0 - 2.0 * octave.noise(x, y).abs(), 0.0)
    sums_grow_slowly(octaves, count - 1, x, y)
    noise_is_bounded(octave, x, y)
    ridge_is_plain(sum, carried, octave.weight, octave.noise(x, y))
    sum_grows_slowly(
      rolling_at(octaves, count - 1, x, y),
      count - 1,
      octave.weight,
      octave.noise(x, y),
    )
    sum_grows_slowly(sum, count - 1, octave.weight, crest * crest * carried)
  }
}

pub proof fn sums_are_bounded(layers: Layers, x: F32, y: F32) {
  require is_on_map(x), is_on_map(y)
  claim -2100.0 <= rolling_at(layers.octaves, layers.octaves.size, x, y) <= 2100.0
  claim -2100.0 <= ridged_at(layers.octaves, layers.octaves.size, x, y).0 <= 2100.0

  sums_grow_slowly(layers.octaves, layers.octaves.size, x, y)
}
