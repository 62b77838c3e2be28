// The plain version of deflate.stet, which has to write the same bytes.
import cursor/low_bits

const symbol_count = 286
const end_of_block = 256
const max_code_bits = 15
const min_run = 4  // A run of three may be sent too, but its literals are usually shorter.
const max_run = 258

// A symbol, and the extra bits that follow its code. After a run's length, they end with a 0, which
// is the code for a distance of 1.
data Token { symbol: u16, extra: u8 = 0, extra_bits: u8 = 0 }

fn run_token(length: Int) -> Token {
  require 3 <= length <= max_run

  if length == max_run { return Token { symbol: 285, extra_bits: 1 } }
  excess = u8(length - 3)
  bits = max(excess.bit_width() - 3, 0)
  Token {
    symbol: u16(257 + 4 * bits + (excess >> bits)),
    extra: u8(excess % (1 << bits)),
    extra_bits: u8(bits + 1),
  }
}

fn tokenize(bytes: [u8]) -> List<Token> {
  var tokens = List<Token>(), at = 0
  while at < bytes.size {
    byte = bytes[at]
    tokens.push(Token { symbol: byte })
    at += 1

    var run = 0
    while run < max_run and at + run < bytes.size and bytes[at + run] == byte { run += 1 }
    if run >= min_run {
      tokens.push(run_token(run))
      at += run
    }
  }

  tokens.push(Token { symbol: end_of_block })
  tokens
}

// Returns each symbol's depth in a Huffman tree, or 0 if it isn't used.
fn tree_depths(counts: [Int]) -> List<Int> {
  var depths = List.filled(counts.size, 0), trees = List<(Int, List<Int>)>()
  for symbol, count in counts {
    if count > 0 { trees.push((count, [symbol])) }
  }

  loop {
    trees.sort_by(tree => -tree.0)
    lightest = trees.pop() else return depths
    next = trees.pop() else return depths
    symbols = lightest.1 + next.1
    for symbol in symbols { depths[symbol] += 1 }
    trees.push((lightest.0 + next.0, symbols))
  }
}

// Evens the counts out until no code is longer than the format allows.
pub fn code_lengths(take counts: List<Int>) -> List<Int> {
  loop {
    lengths = tree_depths(counts)
    if lengths.all(length => length <= max_code_bits) { return lengths }
    for edit count in counts { count = count.ceil_div(2) }
  }
}

// Returns a code with its bits in the order that they're written.
fn reversed(code: Int, length: Int) -> Int {
  var turned = 0
  for bit in 0..length { turned = turned * 2 + ((code >> bit) & 1) }
  turned
}

// Shorter codes come first, and those of one length are in the order of their symbols.
fn canonical_codes(lengths: [Int]) -> List<Int> {
  var codes = List.filled(lengths.size, 0), next = 0
  for length in 1..=max_code_bits {
    next *= 2
    for symbol in 0..lengths.size {
      if lengths[symbol] == length {
        codes[symbol] = reversed(next, length)
        next += 1
      }
    }
  }

  codes
}

fn put_header(edit out: low_bits.Writer, lengths: [Int]) {
  out.put(0b100, 3)  // This block isn't the last, and has its own codes.
  out.put(symbol_count - 257, 5)
  out.put(2 - 1, 5)  // A complete code needs two distances, though only the first is used.
  out.put(19 - 4, 4)

  // Each length is sent as itself, in four bits, so the three codes for repeats are left out.
  for i in 0..19 {
    out.put(if i < 3 { 0 } else { 4 }, 3)
  }

  for length in lengths { out.put(reversed(length, 4), 4) }
  for _ in 0..2 { out.put(reversed(1, 4), 4) }
}

// Returns whole bytes that can follow any other piece.
pub fn compress_piece(bytes: [u8]) -> List<u8> {
  if bytes.is_empty() { return [] }

  tokens = tokenize(bytes)
  var counts = List.filled(symbol_count, 0)
  for token in tokens { counts[token.symbol] += 1 }
  lengths = code_lengths(counts)
  codes = canonical_codes(lengths)

  var out = low_bits.Writer.new()
  put_header(edit out, lengths)
  for token in tokens {
    length = lengths[token.symbol]
    out.put(codes[token.symbol] | (Int(token.extra) << length), length + token.extra_bits)
  }

  // An empty stored block brings the stream to a whole byte.
  out.put(0, 3)
  out.align()
  out.put(0xffff_0000, 32)
  out.finish()
}
