// The Adler-32 checksum, which ends a zlib stream.
import cpu/simd512
import ./vectors { byte_lanes }

const modulus = 65_521

// The checksum of `size` bytes.
pub data Adler { low: Int = 1, high: Int = 0, size: Int = 0 }

// A group's sums fit in 16 bits, and a span's in 32.
const group_vectors = 16
const group = group_vectors * byte_lanes
const span_groups = 256

// Each lane sums its own byte of every vector, as `low` would, and those sums, as `high` would.
simd fn of_groups(bytes: [u8]) -> Adler {
  require bytes.size % group == 0, bytes.size <= span_groups * group

  simd512.enable()
  var lows = [u32(0); byte_lanes], highs = [u32(0); byte_lanes]
  for first in 0..bytes.size by group {
    var low = [u16(0); byte_lanes], high = [u16(0); byte_lanes]
    for i in 0..group_vectors {
      for k in 0..byte_lanes {
        low[k] += bytes[first + i * byte_lanes + k]
        high[k] += low[k]
      }
    }

    for k in 0..byte_lanes {
      highs[k] += group_vectors * lows[k] + high[k]
      lows[k] += low[k]
    }
  }

  var low = 1, high = bytes.size
  for k in 0..byte_lanes {
    low += lows[k]
    high += byte_lanes * Int(highs[k]) - k * Int(lows[k])
  }

  Adler { low: low % modulus, high: high % modulus, size: bytes.size }
}

pub fn Adler.of(bytes: [u8]) -> Adler {
  whole = bytes.size - bytes.size % group
  var sum = Adler {}
  for span in bytes[..whole].chunks(span_groups * group) { sum = sum.followed_by(of_groups(span)) }

  var low = sum.low, high = sum.high
  for byte in bytes[whole..] {
    low += byte
    high += low
  }

  Adler { low: low % modulus, high: high % modulus, size: bytes.size }
}

// Returns the checksum of these bytes followed by `next`'s.
pub fn Adler.followed_by(self, next: Adler) -> Adler {
  Adler {
    low: (@low + next.low - 1).floor_mod(modulus),
    high: (@high + next.high + (@low - 1) * next.size).floor_mod(modulus),
    size: @size + next.size,
  }
}

pub fn Adler.bytes(self) -> [u8; 4] { u32(@high * 65_536 + @low).be_bytes() }
