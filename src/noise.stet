// Layered gradient noise, for a whole row of points at a time.
//
// Each pass of a loop here is one lane of a vector: it hashes the four lattice corners around its
// point, and blends them. The octaves are the outer loop, so each point still adds its own in
// order, and gets exactly the sum that plain.stet does.
import splitmix
import cpu/simd512

// Coordinates are F32s, which can't place a point inside the cells of any finer octave.
pub type OctaveCount = Int where 1 <= it <= 20

// One layer of noise. A point's place on its lattice is the point turned and scaled by
// (cosine, sine), and then shifted.
pub data Octave { key: u32, cosine: F32, sine: F32, shift_x: F32, shift_y: F32, weight: F32 }

// Returns octaves that are each twice as fine as the last, and weigh `gain` times as much. Asking
// for more leaves the first ones as they were.
pub fn octaves(seed: u64, count: OctaveCount, frequency: F32, gain: F32) -> List<Octave> {
  var layers = List<Octave>(), state = seed
  var cosine = frequency, sine = F32(0), weight = F32(1)
  for _ in 0..count {
    // Turning each lattice hides its rows. The turn is a 3-4-5 triangle's, since `sin` and `cos`
    // needn't round the same way everywhere.
    (cosine, sine) = (cosine * 0.8 - sine * 0.6, cosine * 0.6 + sine * 0.8)
    bits = splitmix.next(edit state)
    layers.push(Octave {
      key: u32.wrap(bits),
      cosine,
      sine,
      shift_x: F32(u16.wrap(bits >> 32)) / 65_536.0,
      shift_y: F32(u16.wrap(bits >> 48)) / 65_536.0,
      weight,
    })

    (cosine, sine, weight) = (cosine * 2.0, sine * 2.0, weight * gain)
  }

  layers
}

const column_step: u32 = 0x9e37_79b1
const row_step: u32 = 0x85eb_ca77

// The height at offset (dx, dy) of the slope that a corner's hash gives it, times 2^31.
inline fn corner_slope(corner: u32, dx: F32, dy: F32) -> F32 {
  scrambled = corner *% 0x7feb_352d
  hash = (scrambled ^ (scrambled >> 15)) *% 0x846c_a68b
  F32(i32.wrap(hash)) * dx + F32(i32.wrap(hash <<% 16)) * dy
}

inline fn ease(t: F32) -> F32 { t * t * t * (t * (t * 6.0 - 15.0) + 10.0) }

inline fn blend(from: F32, to: F32, share: F32) -> F32 { from + (to - from) * share }

// Adding 1.5 * 2^23 to a whole number leaves that number in the low bits of the sum, which is
// cheaper in a vector than a checked conversion.
inline fn lattice_line(whole: F32) -> u32 { (whole + 12_582_912.0).bits() -% 0x4b40_0000 }

// One octave's noise at a point, from -1 to 1.
inline fn sample(octave: Octave, x: F32, y: F32) -> F32 {
  across = x * octave.cosine - y * octave.sine + octave.shift_x
  down = x * octave.sine + y * octave.cosine + octave.shift_y
  (column, row) = (across.floor(), down.floor())
  (dx, dy) = (across - column, down - row)

  // The four corners share their multiplications, as neighbors are one step apart.
  left = lattice_line(column) *% column_step
  top = lattice_line(row) *% row_step +% octave.key
  (right, bottom) = (left +% column_step, top +% row_step)

  share = ease(dx)
  upper = blend(corner_slope(left ^ top, dx, dy), corner_slope(right ^ top, dx - 1.0, dy), share)
  lower = blend(
    corner_slope(left ^ bottom, dx, dy - 1.0),
    corner_slope(right ^ bottom, dx - 1.0, dy - 1.0),
    share,
  )

  blend(upper, lower, ease(dy)) * (1.0 / 2_147_483_648.0)
}

// Returns rolling noise around 0, for each point (xs[i], ys[i]).
pub simd fn rolling(layers: [Octave], xs: [F32], ys: [F32]) -> List<F32> {
  require xs.size == ys.size

  claim result.size == xs.size

  simd512.enable()
  var sums = List.filled(xs.size, F32(0))
  for octave in layers {
    for i in 0..xs.size { sums[i] += octave.weight * sample(octave, xs[i], ys[i]) }
  }

  sums
}

// Returns noise with sharp crests, from 0 up. An octave counts for more where the one before it was
// high, so peaks are craggy and valleys are smooth.
pub simd fn ridged(layers: [Octave], xs: [F32], ys: [F32]) -> List<F32> {
  require xs.size == ys.size

  claim result.size == xs.size

  simd512.enable()
  var sums = List.filled(xs.size, F32(0)), carried = List.filled(xs.size, F32(1))
  for octave in layers {
    for i in 0..xs.size {
      crest = max(1.0 - 2.0 * sample(octave, xs[i], ys[i]).abs(), 0.0)
      ridge = crest * crest * carried[i]
      sums[i] += octave.weight * ridge
      carried[i] = min(0.2 + 1.4 * ridge, 1.0)
    }
  }

  sums
}
