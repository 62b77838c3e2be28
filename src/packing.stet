// Packs the codes of a DEFLATE stream into bytes, lowest bit first.
import cpu/simd512
import ./huffman { Code }
import ./runs { Run }
import ./vectors { ByteLanes, byte_lanes }

// Where the next bits go: after `count` bits of the byte at `at`, which are `bits`.
pub data Cursor { at: Size, bits: u64 = 0, count: Int where 0 <= it < 8 = 0 }

// It needs room for 8 bytes.
pub inline fn Cursor.put(edit self, edit out: [u8], bits: u32, length: Int) {
  require 0 <= length <= 32

  (word, count) = (@bits | (u64(bits) << @count), @count + length)
  out.store_le64(@at, word)
  (@at, @bits, @count) = (@at + (count >> 3), word >> (count & ~7), count & 7)
}

pub inline fn Cursor.put_code(edit self, edit out: [u8], code: Code) {
  @put(edit out, code.bits, code.length)
}

// The literals' codes, a byte at a time, which is how shuffles can look them up.
data CodeTables { low: [u8; 256], high: [u8; 256], length: [u8; 256] }

fn CodeTables.new(codes: [Code]) -> CodeTables {
  var tables = CodeTables { low: [0; 256], high: [0; 256], length: [0; 256] }
  for literal in 0..256 {
    code = codes[literal]
    (tables.low[literal], tables.high[literal]) = (u8.wrap(code.bits), u8(code.bits >> 8))
    tables.length[literal] = code.length
  }

  tables
}

inline fn look_up(table: [u8; 256], literals: ByteLanes) -> ByteLanes {
  var found = [u8(0); byte_lanes]
  for first in 0..256 by byte_lanes {
    var quarter = [u8(0); byte_lanes]
    for k in 0..byte_lanes { quarter[k] = table[first + k] }
    for k in 0..byte_lanes {
      entry = quarter[literals[k] % byte_lanes]
      found[k] = if literals[k] >= u8(first) { entry } else { found[k] }
    }
  }

  found
}

const batch_size = 16 * byte_lanes

// The code and its length for each token of a batch, in two bytes apiece.
data Batch {
  bits: [u8; 2 * batch_size] = [0; 2 * batch_size],
  lengths: [u8; 2 * batch_size] = [0; 2 * batch_size],
}

inline fn Batch.set(edit self, at: Int, bits: u16, length: u8) {
  @bits.store_le16(2 * at, bits)
  @lengths.store_le16(2 * at, length)
}

// Codes every token as a literal.
inline fn Batch.set_literals(edit self, tables: CodeTables, tokens: [u8]) {
  require tokens.size == batch_size

  for at in 0..batch_size by byte_lanes {
    var literals = [u8(0); byte_lanes]
    for k in 0..byte_lanes { literals[k] = tokens[at + k] }
    (low, high) = (look_up(tables.low, literals), look_up(tables.high, literals))
    length = look_up(tables.length, literals)
    for k in 0..byte_lanes { @set(at + k, u16(low[k]) | (u16(high[k]) << 8), length[k]) }
  }
}

// Adds the code that's `shift` bits up in `codes` to the end of those that have been joined.
inline fn join(joined: (u64, u64), codes: u64, lengths: u64, shift: Int) -> (u64, u64) {
  (bits, length) = joined
  (bits | (((codes >> shift) & 0x7fff) << length), length + ((lengths >> shift) & 15))
}

// Returns the bits of four tokens from `at` on, and how many there are.
inline fn Batch.four(self, at: Int) -> (u64, u64) {
  (codes, lengths) = (@bits.load_le64(2 * at), @lengths.load_le64(2 * at))
  two = join((codes & 0x7fff, lengths & 15), codes, lengths, 16)
  join(join(two, codes, lengths, 32), codes, lengths, 48)
}

// Shifts a number of two words to the left.
inline fn shift_wide(low: u64, high: u64, shift: u64) -> (u64, u64) {
  (low <<% shift, (high <<% shift) | ((low >> 1) >> (63 - shift)))
}

const batch_eights = batch_size / 8

// Eight tokens take from 8 to 120 bits. So wherever they start in a byte, they fit in two words,
// and the rest of that byte comes from the eight before them. That lets vectors do all of the
// shifting.
data Eights {
  low: [u64; batch_eights] = [0; batch_eights],
  high: [u64; batch_eights] = [0; batch_eights],
  length: [u64; batch_eights] = [0; batch_eights],
  start: [u64; batch_eights] = [0; batch_eights],                // in bits
  byte_before: [u64; batch_eights + 1] = [0; batch_eights + 1],  // the 8 bits that come before
}

// Joins a vector's tokens, from the eight that's numbered `first` on.
inline fn Eights.join_vector(edit self, batch: Batch, first: Int) {
  var fours = [u64(0); 16], lengths = [u64(0); 16]
  for k in 0..16 { (fours[k], lengths[k]) = batch.four(8 * first + 4 * k) }
  var lefts = [u64(0); 8], left_lengths = [u64(0); 8]
  var rights = [u64(0); 8], right_lengths = [u64(0); 8]
  for k in 0..8 { (lefts[k], left_lengths[k]) = (fours[2 * k], lengths[2 * k]) }
  for k in 0..8 {
    (rights[k], right_lengths[k]) = (fours[2 * k + 1], lengths[2 * k + 1])
  }

  for k in 0..8 {
    (@low[first + k], @high[first + k]) = shift_wide(rights[k], 0, left_lengths[k])
    @low[first + k] |= lefts[k]
    @length[first + k] = left_lengths[k] + right_lengths[k]
    tail = (rights[k] << 4) | (lefts[k] >> (left_lengths[k] - 4))
    @byte_before[first + k + 1] = tail >> (right_lengths[k] - 4)
  }
}

// Writes the batch's first `count` tokens. It needs room for 16 bytes more than they take.
inline fn Cursor.put_batch(
  edit self,
  edit out: [u8],
  batch: Batch,
  count: Int,
  edit eights: Eights,
) {
  require 0 <= count <= batch_size

  whole = count / byte_lanes * 8
  for first in 0..whole by 8 { eights.join_vector(batch, first) }

  var end = u64(@count)
  for i in 0..whole {
    eights.start[i] = end
    end += eights.length[i]
  }

  eights.byte_before[0] = @bits << (8 - @count)
  for i in 0..whole {
    shift = eights.start[i] % 8
    (low, high) = shift_wide(eights.low[i], eights.high[i], shift)
    (eights.low[i], eights.high[i]) = (low | (eights.byte_before[i] >> (8 - shift)), high)
  }

  edit rest = out[@at..]
  for i in 0..whole {
    at = Int(eights.start[i] / 8)
    rest.store_le64(at + 8, eights.high[i])
    rest.store_le64(at, eights.low[i])
  }

  (@at, @count) = (@at + Int(end / 8), Int(end % 8))
  @bits = eights.byte_before[whole] >> (8 - @count)
  for at in 8 * whole..count {
    @put(edit out, batch.bits.load_le16(2 * at), batch.lengths[2 * at])
  }
}

// Writes what `runs.squeeze` left, given a code for each symbol. It needs room for 16 bytes more
// than that takes.
pub simd fn Cursor.put_tokens(edit self, edit out: [u8], tokens: [u8], runs: [Run], codes: [Code]) {
  require codes.size >= 256

  simd512.enable()
  tables = CodeTables(codes)
  var cursor = self, batch = Batch {}, eights = Eights {}
  var padded = [u8(0); batch_size], next_run = 0
  for first in 0..tokens.size by batch_size {
    count = min(batch_size, tokens.size - first)
    if count < batch_size { padded[..count].copy_from(tokens[first..]) }
    batch.set_literals(
      tables,
      if count < batch_size { padded[..] } else { tokens[first..first + batch_size] },
    )

    while next_run < runs.size and runs[next_run].at < first + count {
      (at, token) = (Int(runs[next_run].at) - first, runs[next_run].token)
      if at >= 0 {
        batch.set(at, codes[token.symbol].bits, codes[token.symbol].length)
      }

      if at == batch_size - 1 { break }  // The next batch has its extra bits.
      batch.set(at + 1, token.extra, token.extra_bits)
      next_run += 1
    }

    cursor.put_batch(edit out, batch, count, edit eights)
  }

  self = cursor
}
