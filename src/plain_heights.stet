// The plain point-by-point version of the heights, which the vector code is held to. The command
// doesn't use it. Its code shares only data with the vector code, and has to stay that way: a slip
// in a shared function would be in both. The claims on both say that they give the same number.
import ./noise { Octave, is_on_map }
import ./terrain { Island, MapSize }
import ./wishes { Region }

// The gradient at a lattice corner. Each part is from -2^31 to 2^31.
pub fn gradient(key: u32, column: Int, row: Int) -> (F32, F32) {
  var hash = u32.wrap(column * 0x9e37_79b1) ^ u32.wrap(row * 0x85eb_ca77 + key)
  hash = hash *% 0x7feb_352d
  hash ^= hash >> 15
  hash = hash *% 0x846c_a68b
  (F32(i32.wrap(hash)), F32(i16.wrap(hash)) * 65_536.0)
}

fn mix(from: F32, to: F32, share: F32) -> F32 { from + (to - from) * share }

fn quintic(t: F32) -> F32 { t * t * t * (t * (t * 6.0 - 15.0) + 10.0) }

pub fn gradient_noise(octave: Octave, x: F32, y: F32) -> F32 {
  proved require is_on_map(x) and is_on_map(y)
  claim identical(result, octave.noise(x, y))

  across = x * octave.cosine - y * octave.sine + octave.shift_x
  down = x * octave.sine + y * octave.cosine + octave.shift_y
  proof noise.stays_on_lattice(octave, x, y)
  proof noise.lattice_noise_is_plain(octave.key, across, down)
  column = across.floor().to_int() else panic("a point is on the lattice")
  row = down.floor().to_int() else panic("a point is on the lattice")
  (dx, dy) = (across - F32(column), down - F32(row))

  var corners = [[F32(0); 2]; 2]
  for j in 0..2 {
    for i in 0..2 {
      (along_x, along_y) = gradient(octave.key, column + i, row + j)
      corners[j][i] = along_x * (dx - F32(i)) + along_y * (dy - F32(j))
    }
  }

  upper = mix(corners[0][0], corners[0][1], quintic(dx))
  lower = mix(corners[1][0], corners[1][1], quintic(dx))
  mix(upper, lower, quintic(dy)) / 2_147_483_648.0
}

pub fn rolling(layers: [Octave], x: F32, y: F32) -> F32 {
  proved require is_on_map(x) and is_on_map(y)
  claim identical(result, noise.rolling_at(layers, layers.size, x, y))

  var sum = F32(0)
  for octave in layers { sum += octave.weight * gradient_noise(octave, x, y) }
  sum
}

pub fn ridged(layers: [Octave], x: F32, y: F32) -> F32 {
  proved require is_on_map(x) and is_on_map(y)
  claim identical(result, noise.ridged_at(layers, layers.size, x, y).0)

  var sum = F32(0), carried = F32(1)
  for done, octave in layers {
    invariant 0.0 <= carried <= 1.0
    invariant identical((sum, carried), noise.ridged_at(layers, done, x, y))

    proof noise.noise_is_bounded(octave, x, y)
    proof noise.ridge_is_plain(sum, carried, octave.weight, octave.noise(x, y))
    crest = max(1.0 - 2.0 * gradient_noise(octave, x, y).abs(), 0.0)
    ridge = crest * crest * carried
    sum += octave.weight * ridge
    carried = min(0.2 + 1.4 * ridge, 1.0)
  }

  sum
}

fn cubic(t: F32) -> F32 {
  claim t.is_nan() or identical(result, terrain.smooth_step(t))

  proof terrain.step_has_cases(t)
  if t <= 0.0 { 0.0 } else if t >= 1.0 { 1.0 } else { t * t * (3.0 - 2.0 * t) }
}

table toward(mountains: Region) -> (F32, F32) {
  :north     => (0.0, -1.0)
  :northeast => (0.7071, -0.7071)
  :east      => (1.0, 0.0)
  :southeast => (0.7071, 0.7071)
  :south     => (0.0, 1.0)
  :southwest => (-0.7071, 0.7071)
  :west      => (-1.0, 0.0)
  :northwest => (-0.7071, -0.7071)
  :center    => (0.0, 0.0)
}

// The height of one pixel of a map that's `size` pixels square.
pub fn height(island: Island, size: MapSize, column: Int, row: Int) -> F32 {
  require 0 <= column < size, 0 <= row < size
  claim identical(result, island.pixel_height(size, column, row))

  last = size - 1
  (x, y) = (F32(2 * column - last) / F32(last), F32(2 * row - last) / F32(last))
  height_at(island, x, y)
}

fn height_at(island: Island, x: F32, y: F32) -> F32 {
  proved require is_on_map(x) and is_on_map(y)
  claim identical(result, island.height_at(x, y))

  if max(x.abs(), y.abs()) >= 0.97 { return -1.0 }

  (drift_x, drift_y) =
    (rolling(island.drift_x.octaves, x, y), rolling(island.drift_y.octaves, x, y))
  (bent_x, bent_y) = (x + 0.8 * drift_x, y + 0.8 * drift_y)
  squared = x * x + y * y
  dome = 0.48 - 0.9 * (bent_x * bent_x + bent_y * bent_y) - 1.6 * (squared * squared * squared)

  (toward_x, toward_y) = toward(island.mountains)
  dx = x + 0.2 * drift_x - 0.34 * toward_x
  dy = y + 0.2 * drift_y - 0.34 * toward_y
  outward = dx * toward_x + dy * toward_y
  range = cubic(1.0 - (dx * dx + dy * dy + 1.2 * (outward * outward)).sqrt() / 0.62)

  inland = dome + island.roughness * rolling(island.land.octaves, x, y) + 0.6 * range
  proof terrain.parts_are_bounded(island, x, y)
  prove identical(range, island.range_at(x, y))
  prove identical(inland, island.inland_at(x, y))

  var ground = if inland < -1.0 { F32(-1) } else { inland }
  if inland > 0.0 {
    ridge = ridged(island.crags.octaves, x, y)
    crags = 0.07 * ridge + island.peak_height * range * (0.3 + ridge)
    ground = 0.1 * inland + cubic(inland / 0.7) * crags
  }

  prove identical(ground, island.ground_at(x, y))
  kept = cubic((0.97 - x.abs()) / 0.14) * cubic((0.97 - y.abs()) / 0.14)
  proof terrain.lowering_is_plain(ground, kept, x, y)
  ground - (ground + 1.0) * (1.0 - kept)
}
