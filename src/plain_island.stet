// The island that a seed and wishes stand for, which `Island.new` is proved to give. It has its own
// copy of each step and number, so that a change to the command's can't go unnoticed. A change here
// too gives people's seeds other islands.
import fnv
import splitmix
import ./noise { Layers, Octave, OctaveCount }
import ./terrain { Island }
import ./wishes { Coast, Peaks, Region, Wishes }

// The two versions share std's hashes, so these hold them to their published values.
expect fnv.hash_64("foobar") == 0x8594_4171_f739_67e8
expect splitmix.mix(splitmix.increment) == 0xe220_a839_7b1d_cdaf

pub fn layers(seed: u64, count: OctaveCount, frequency: F32, gain: F32) -> List<Octave> {
  var octaves = List<Octave>(), state = seed
  var cosine = frequency, sine = F32(0), weight = F32(1)
  for _ in 0..count {
    (cosine, sine) = (cosine * 0.8 - sine * 0.6, cosine * 0.6 + sine * 0.8)
    bits = splitmix.next(edit state)
    shift_x = F32(u16.wrap(bits >> 32)) / 65_536.0
    shift_y = F32(u16.wrap(bits >> 48)) / 65_536.0
    octaves.push(Octave { key: u32.wrap(bits), cosine, sine, shift_x, shift_y, weight })
    (cosine, sine, weight) = (cosine * 2.0, sine * 2.0, weight * gain)
  }

  octaves
}

// Its roughness, frequency and gain.
table shore(coast: Coast) -> (F32, F32, F32) {
  :smooth    => (0.45, 1.8, 0.42)
  :natural   => (0.85, 2.1, 0.53)
  :ragged    => (0.75, 2.9, 0.61)
  :shattered => (1.25, 4.4, 0.54)
}

table peak_height(peaks: Peaks) -> F32 {
  :flat     => 0.0
  :hills    => 0.17
  :high     => 0.38
  :towering => 0.58
}

table drawn_region(number: u64) -> Region {
  0    => :north
  1    => :northeast
  2    => :east
  3    => :southeast
  4    => :south
  5    => :southwest
  6    => :west
  7    => :northwest
  else => :center
}

pub fn island(seed: Str, octaves: OctaveCount, wished: Wishes) -> Island {
  var state = fnv.hash_64(seed)
  (land, crags) = (splitmix.next(edit state), splitmix.next(edit state))
  (drift_x, drift_y) = (splitmix.next(edit state), splitmix.next(edit state))
  region = drawn_region(splitmix.next(edit state) % 9)
  (roughness, frequency, gain) = shore(wished.coast)
  Island {
    land: Layers(layers(land, octaves, frequency, gain)),
    drift_x: Layers(layers(drift_x, min(octaves, 3), 1.5, 0.42)),
    drift_y: Layers(layers(drift_y, min(octaves, 3), 1.5, 0.42)),
    roughness,
    crags: Layers(layers(crags, octaves, 4.2, 0.48)),
    mountains: wished.mountains else region,
    peak_height: peak_height(wished.peaks),
  }
}
