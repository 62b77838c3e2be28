// Finds the runs of equal bytes in a piece of a DEFLATE stream, and squeezes them out in place.
import masks
import cpu/simd512
import ./tables
import ./vectors { byte_lanes }

const min_run = 4  // A run of three may be sent too, but its literals are usually shorter.
const max_run = 258

// A run's symbol, and the extra bits that follow its code. They end with a 0, which is the code for
// a distance of 1.
pub data RunToken { symbol: u16, extra: u8 = 0, extra_bits: u8 = 0 }

fn run_token(length: Int) -> RunToken {
  if length == max_run { return RunToken { symbol: 285, extra_bits: 1 } }
  excess = u8(length - 3)
  bits = max(excess.bit_width() - 3, 0)
  RunToken {
    symbol: u16(257 + 4 * bits + (excess >> bits)),
    extra: u8(excess % (1 << bits)),
    extra_bits: u8(bits + 1),
  }
}

const run_tokens: [RunToken; max_run + 1] =
  tables.filled_by(length => run_token(max(length, min_run)))

// A run has been replaced by two zeros at `at`, which hold the places of its code and extra bits.
pub data Run { at: u32, token: RunToken }

// Of a piece's bytes, those before `taken` have been squeezed into those before `kept`.
pub data Squeeze { taken: Size = 0, kept: Size = 0, runs: List<Run> = [] }

// Keeps the bytes up to `end` as they are.
inline fn Squeeze.keep(edit self, edit bytes: [u8], end: Size) {
  count = end - @taken
  if count <= byte_lanes and @kept + byte_lanes <= @taken and @taken + byte_lanes <= bytes.size {
    // Copying too much is quicker, and spoils only what has been taken already.
    var moved = [u8(0); byte_lanes]
    for k in 0..byte_lanes { moved[k] = bytes[@taken + k] }
    for k in 0..byte_lanes { bytes[@kept + k] = moved[k] }
  } else {
    bytes.copy_items(@taken, @kept, count)
  }

  (@taken, @kept) = (end, @kept + count)
}

// Replaces the bytes in start..end, which all repeat the one before them. A longer stretch than a
// run can hold starts again with a literal.
inline fn Squeeze.replace(edit self, edit bytes: [u8], start: Size, end: Size) {
  var from = start
  while from + min_run <= end {
    length = min(end - from, max_run)
    @keep(edit bytes, from)
    bytes.store_le16(@kept, 0)
    @runs.push(Run { at: u32(@kept), token: run_tokens[length] })
    (@taken, @kept) = (from + length, @kept + 2)
    from += length + 1
  }
}

// Returns a bit for each of the 64 bytes from `at` on that repeats the one before it.
inline fn repeats(bytes: [u8], at: Size) -> u64 {
  require at >= 1

  if at + byte_lanes <= bytes.size {
    return masks.bitmask_x64(k => bytes[at + k] == bytes[at + k - 1])
  }

  var found: u64 = 0
  for i in at..bytes.size { found |= u64(bytes[i] == bytes[i - 1]) << (i - at) }
  found
}

// Replaces each run, and moves what's left to the front.
pub simd fn squeeze(edit bytes: [u8]) -> Squeeze {
  simd512.enable()
  var done = Squeeze {}, next = repeats(bytes, 1), start = 0, in_run: u64 = 0
  for at in 1..bytes.size by byte_lanes {
    // Reading a vector ahead also keeps the reads clear of what `replace` writes.
    here = replace(edit next, repeats(bytes, at + byte_lanes))
    var fours = here
    for i in 1..min_run { fours &= (here >> i) | (next <<% (byte_lanes - i)) }

    var edges = fours ^ ((fours <<% 1) | in_run)
    if edges == 0 { continue }
    if in_run == 1 {
      done.replace(edit bytes, start, at + masks.first_set_bit(edges) + min_run - 1)
      edges = masks.clear_first_set_bit(edges)
    }

    while edges != 0 {
      start = at + masks.first_set_bit(edges)
      edges = masks.clear_first_set_bit(edges)
      if edges == 0 { break }
      done.replace(edit bytes, start, at + masks.first_set_bit(edges) + min_run - 1)
      edges = masks.clear_first_set_bit(edges)
    }

    in_run = fours >> (byte_lanes - 1)
  }

  done.keep(edit bytes, bytes.size)
  done
}
