// The Adler-32 checksum, which ends a zlib stream.
import cpu/simd512

const modulus = 65_521

// The checksum of `size` bytes.
pub data Adler { low: Int = 1, high: Int = 0, size: Int = 0 }

const block = 64  // the bytes in a vector

// A group's sums fit in 16 bits, and a span's in 32.
const group_blocks = 16
const group = group_blocks * block
const span_groups = 256

// Each lane sums its own byte of every block, as `low` would, and those sums, as `high` would.
simd fn of_groups(bytes: [u8]) -> Adler {
  require bytes.size % group == 0, bytes.size <= span_groups * group

  simd512.enable()
  var lows = [u32(0); block], highs = [u32(0); block]
  for first in 0..bytes.size by group {
    var low = [u16(0); block], high = [u16(0); block]
    for i in 0..group_blocks {
      for k in 0..block {
        low[k] += bytes[first + i * block + k]
        high[k] += low[k]
      }
    }

    for k in 0..block {
      highs[k] += group_blocks * lows[k] + high[k]
      lows[k] += low[k]
    }
  }

  var low = 1, high = bytes.size
  for k in 0..block {
    low += lows[k]
    high += block * Int(highs[k]) - k * Int(lows[k])
  }

  Adler { low: low % modulus, high: high % modulus, size: bytes.size }
}

pub fn Adler.of(bytes: [u8]) -> Adler {
  whole = bytes.size - bytes.size % group
  var sum = Adler {}
  for span in bytes[..whole].chunks(span_groups * group) { sum = sum.followed_by(of_groups(span)) }

  var low = sum.low, high = sum.high
  for byte in bytes[whole..] {
    low += byte
    high += low
  }

  Adler { low: low % modulus, high: high % modulus, size: bytes.size }
}

// Returns the checksum of these bytes followed by `next`'s.
pub fn Adler.followed_by(self, next: Adler) -> Adler {
  Adler {
    low: (@low + next.low - 1).floor_mod(modulus),
    high: (@high + next.high + (@low - 1) * next.size).floor_mod(modulus),
    size: @size + next.size,
  }
}

pub fn Adler.bytes(self) -> [u8; 4] { u32(@high * 65_536 + @low).be_bytes() }
