// The lengths of RFC 1951, section 3.2.5.
const length_bases = [
  3, 4, 5, 6, 7, 8, 9, 10, 11, 13, 15, 17, 19, 23, 27, 31, 35, 43, 51, 59, 67, 83, 99, 115, 131,
  163, 195, 227, 258,
]

const length_bits = [
  0, 0, 0, 0, 0, 0, 0, 0, 1, 1, 1, 1, 2, 2, 2, 2, 3, 3, 3, 3, 4, 4, 4, 4, 5, 5, 5, 5, 0,
]

const length_order = [16, 17, 18, 0, 8, 7, 9, 6, 10, 5, 11, 4, 12, 3, 13, 2, 14, 1, 15]

// Maps each (length, code) to its symbol. Like zlib, it refuses a code that isn't complete.
fn code_book(lengths: [Int]) -> Map<(Int, Int), Int> {
  var book = Map<(Int, Int), Int>(), code = 0
  for bits in 1..=15 {
    code *= 2
    for symbol, length in lengths {
      if length == bits {
        book[(bits, code)] = symbol
        code += 1
      }
    }
  }

  if code != 1 << 15 { panic("the code isn't complete") }
  book
}

fn read_symbol(edit reader: low_bits.Reader, book: Map<(Int, Int), Int>) -> Int {
  var code = 0
  for bits in 1..=15 {
    code = code * 2 + reader.unsigned(1)
    if book.get((bits, code)) is some(symbol) { return symbol }
  }

  panic("no such code")
}

fn read_block(edit reader: low_bits.Reader, edit out: List<u8>) {
  literal_count = reader.unsigned(5) + 257
  distance_count = reader.unsigned(5) + 1
  var header = List.filled(19, 0), lengths = List<Int>()
  for i in 0..reader.unsigned(4) + 4 { header[length_order[i]] = reader.unsigned(3) }
  header_book = code_book(header)
  for _ in 0..literal_count + distance_count { lengths.push(read_symbol(edit reader, header_book)) }
  (literals, distances) = (code_book(lengths[..literal_count]), code_book(lengths[literal_count..]))
  loop {
    symbol = read_symbol(edit reader, literals)
    if symbol == 256 { return }
    if symbol < 256 {
      out.push(u8(symbol))
    } else {
      length = length_bases[symbol - 257] + reader.unsigned(length_bits[symbol - 257])
      distance = read_symbol(edit reader, distances) + 1
      for _ in 0..length { out.push(out[out.size - distance]) }
    }
  }
}

// A slow reader, for as much of the format as is written here.
fn inflate(stream: [u8]) -> List<u8> {
  var reader = low_bits.reader(stream), out = List<u8>()
  loop {
    is_last = reader.unsigned(1) == 1
    match reader.unsigned(2) {
      0 => {
        _ = reader.align()
        if reader.unsigned(32) != 0xffff_0000 { panic("a stored block isn't empty") }
      }
      2 => read_block(edit reader, edit out)
      else => panic("another kind of block")
    }

    if is_last {
      if reader.remaining() > 0 { panic("there's more after the last block") }
      return out
    }
  }
}

fn round_trip(bytes: [u8]) -> List<u8> { inflate(concat([compress_piece(bytes), last_block])) }

test "pieces that are joined read back as their bytes" (first: List<u8>, second: List<u8>) {
  stream = concat([compress_piece(first), compress_piece(second), last_block])
  expect inflate(stream) == first + second
}

test "a run of every length reads back" {
  var bytes = List<u8>()
  for length in 1..=520 { bytes.grow_by(length, u8(length % 2)) }
  expect round_trip(bytes) == bytes
}

test "bytes whose best code would be too long read back" {
  var bytes = List<u8>(), counts = List<Int>(), count = 1, next = 2
  for symbol in 1..=20 {
    for _ in 0..count { bytes.extend([u8(symbol), 0]) }
    counts.push(count)
    (count, next) = (next, count + next)
  }

  expect tree_depths(counts).any(depth => depth > max_code_bits)
  expect round_trip(bytes) == bytes
}

test "a long run takes little room" {
  expect compress_piece(List.filled(100_000, u8(0))).size < 400
}
