// Compresses the pieces of a DEFLATE stream (RFC 1951), each by itself, so that they can be made
// side by side. A filtered picture is mostly small numbers and runs of zeros, so this looks only
// for runs, and leaves the rest to a Huffman code.
import ./huffman { Code }
import ./packing { Cursor }
import ./runs { Run, squeeze }
import ./tally

// The empty block that ends a stream of pieces.
pub const last_block: [u8; 5] = [1, 0, 0, 0xff, 0xff]

const symbol_count = 286
const end_of_block = 256

fn count_symbols(tokens: [u8], runs: [Run]) -> List<Int> {
  var counts = tally.count(tokens)
  counts.grow_to(symbol_count, 0)
  for run in runs { counts[run.token.symbol] += 1 }
  counts[0] -= 2 * runs.size
  counts[end_of_block] = 1
  counts
}

const header_bits = 3 + 5 + 5 + 4 + 19 * 3 + (symbol_count + 2) * 4

fn put_header(edit cursor: Cursor, edit out: [u8], codes: [Code]) {
  cursor.put(edit out, 0b100, 3)  // This block isn't the last, and has its own codes.
  cursor.put(edit out, symbol_count - 257, 5)

  // A complete code needs two distances, though only the first is used.
  cursor.put(edit out, 2 - 1, 5)
  cursor.put(edit out, 19 - 4, 4)

  // Each length is sent as itself, in four bits, so the three codes for repeats are left out.
  for i in 0..19 {
    cursor.put(edit out, if i < 3 { 0 } else { 4 }, 3)
  }

  for code in codes { cursor.put_code(edit out, Code(code.length, 4)) }
  for _ in 0..2 { cursor.put_code(edit out, Code(1, 4)) }
}

// Adds whole bytes to `out` that can follow any other piece. It spoils `bytes`, which it works in.
pub fn compress_piece(edit bytes: [u8], edit out: List<u8>) {
  if bytes.is_empty() { return }

  squeezed = squeeze(edit bytes)
  (tokens, runs) = (bytes[..squeezed.kept], squeezed.runs[..])
  counts = count_symbols(tokens, runs)
  codes = huffman.codes_for(counts)

  var size = header_bits + runs.sum(run => Int(run.token.extra_bits))
  for symbol, count in counts { size += count * codes[symbol].length }
  var cursor = Cursor { at: out.size }
  out.grow_by(size / 8 + 24, 0)  // The cursor writes ahead.
  put_header(edit cursor, edit out, codes)
  cursor.put_tokens(edit out, tokens, runs, codes)
  cursor.put_code(edit out, codes[end_of_block])

  // An empty stored block brings the stream to a whole byte.
  cursor.put(edit out, 0, 3)
  cursor.put(edit out, 0, (8 - cursor.count) % 8)
  cursor.put(edit out, 0xffff_0000, 32)
  out.truncate(cursor.at)
}
