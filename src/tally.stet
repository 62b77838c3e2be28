// Counts how often each byte comes up in a filtered picture, where nearly all are close to 0.
//
// Each of those 63 values has a bit in one of eight planes. A shuffle turns a vector of bytes into
// one plane's bits, and full adders then sum all 512 columns of bits at once (Harley and Seal's
// method). Any other byte is counted by itself.
import masks
import cpu/simd512
import ./tables
import ./vectors { ByteLanes, byte_lanes }

const zero_bytes: ByteLanes = [0; byte_lanes]

// A byte's bin is its value plus `reach`. The last bin stands for all those that are further out.
const reach: u8 = 31
const far_bin: u8 = 63

const planes = 8

const plane_bits: [ByteLanes; planes] = tables.filled_by(plane => {
  tables.filled_by(bin => if bin / 8 == plane and bin != far_bin { u8(1) << (bin % 8) } else { 0 })
})

const group = 16 * byte_lanes

// Adds two bits to each column of `sums`, and returns the carries.
inline fn add_bits(edit sums: ByteLanes, a: ByteLanes, b: ByteLanes) -> ByteLanes {
  var carries = zero_bytes
  for k in 0..byte_lanes {
    carries[k] = (sums[k] & a[k]) | (sums[k] & b[k]) | (a[k] & b[k])
    sums[k] = sums[k] ^ a[k] ^ b[k]
  }

  carries
}

// A sum for each column of bits, as its ones, twos, fours and eights.
type Digits = [ByteLanes; 4]

// Adds 16 vectors of bits to the digits, and returns the sixteens.
inline fn add_sixteen(edit digits: Digits, bits: fn(Int) -> ByteLanes) -> ByteLanes {
  var twos = [zero_bytes; 8], fours = [zero_bytes; 4], eights = [zero_bytes; 2]
  for i in 0..8 {
    twos[i] = add_bits(edit digits[0], bits(2 * i), bits(2 * i + 1))
  }

  for i in 0..4 {
    fours[i] = add_bits(edit digits[1], twos[2 * i], twos[2 * i + 1])
  }

  for i in 0..2 {
    eights[i] = add_bits(edit digits[2], fours[2 * i], fours[2 * i + 1])
  }

  add_bits(edit digits[3], eights[0], eights[1])
}

inline fn look_up(table: ByteLanes, bins: ByteLanes) -> ByteLanes {
  var bits = zero_bytes
  for k in 0..byte_lanes { bits[k] = table[bins[k] % byte_lanes] }
  bits
}

// Counts each set bit `weight` times, for the value that it stands for.
simd fn count_bits(edit counts: [Int], plane: Int, bits: ByteLanes, weight: Int) {
  simd512.enable()
  for bit in 0..8 {
    set = masks.bitmask_x64(k => bits[k] & (u8(1) << bit) != 0)
    counts[u8(8 * plane + bit) -% reach] += weight * set.count_ones()
  }
}

// Counts a group's far bytes, and returns the bins of them all.
inline fn sort_into_bins(edit counts: [Int], bytes: [u8]) -> [ByteLanes; 16] {
  require bytes.size == group

  var bins = [zero_bytes; 16]
  for i in 0..16 {
    for k in 0..byte_lanes {
      bins[i][k] = min(bytes[i * byte_lanes + k] +% reach, far_bin)
    }

    var far = masks.bitmask_x64(k => bins[i][k] == far_bin)
    while far != 0 {
      counts[bytes[i * byte_lanes + masks.first_set_bit(far)]] += 1
      far = masks.clear_first_set_bit(far)
    }
  }

  bins
}

// Returns a count for each of the 256 values.
pub simd fn count(bytes: [u8]) -> List<Int> {
  simd512.enable()
  var counts = List.filled(256, 0)
  var low = [[zero_bytes; 4]; planes]
  var high = [[zero_bytes; 4]; planes]
  var sixteens = [[zero_bytes; 16]; planes]
  whole = bytes.size - bytes.size % group
  for first in 0..whole by 16 * group {
    groups = min((whole - first) / group, 16)
    for number in 0..groups {
      bins = sort_into_bins(edit counts, bytes[first..].chunk(number, group))
      for plane in 0..planes {
        var table = zero_bytes
        for k in 0..byte_lanes { table[k] = plane_bits[plane][k] }
        sixteens[plane][number] = add_sixteen(edit low[plane], i => look_up(table, bins[i]))
      }
    }

    for plane in 0..planes {
      for number in groups..16 { sixteens[plane][number] = zero_bytes }
      count_bits(edit counts, plane, add_sixteen(edit high[plane], i => sixteens[plane][i]), 256)
    }
  }

  for plane in 0..planes {
    for place in 0..4 {
      count_bits(edit counts, plane, low[plane][place], 1 << place)
      count_bits(edit counts, plane, high[plane][place], 16 << place)
    }
  }

  for byte in bytes[whole..] { counts[byte] += 1 }
  counts
}
