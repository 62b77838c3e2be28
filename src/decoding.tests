// Reads back what the program writes, by the formats' own rules.
import crc
import cursor/low_bits

// The lengths of RFC 1951, section 3.2.5.
const length_bases = [
  3, 4, 5, 6, 7, 8, 9, 10, 11, 13, 15, 17, 19, 23, 27, 31, 35, 43, 51, 59, 67, 83, 99, 115, 131,
  163, 195, 227, 258,
]

const length_bits = [
  0, 0, 0, 0, 0, 0, 0, 0, 1, 1, 1, 1, 2, 2, 2, 2, 3, 3, 3, 3, 4, 4, 4, 4, 5, 5, 5, 5, 0,
]

const length_order = [16, 17, 18, 0, 8, 7, 9, 6, 10, 5, 11, 4, 12, 3, 13, 2, 14, 1, 15]

// Maps each (length, code) to its symbol. Like zlib, it refuses a code that isn't complete.
fn code_book(lengths: [Int]) -> Map<(Int, Int), Int> {
  var book = Map<(Int, Int), Int>(), code = 0
  for bits in 1..=15 {
    code *= 2
    for symbol, length in lengths {
      if length == bits {
        book[(bits, code)] = symbol
        code += 1
      }
    }
  }

  if code != 1 << 15 { panic("the code isn't complete") }
  book
}

fn read_symbol(edit reader: low_bits.Reader, book: Map<(Int, Int), Int>) -> Int {
  var code = 0
  for bits in 1..=15 {
    code = code * 2 + reader.unsigned(1)
    if book.get((bits, code)) is some(symbol) { return symbol }
  }

  panic("no such code")
}

fn read_block(edit reader: low_bits.Reader, edit out: List<u8>) {
  literal_count = reader.unsigned(5) + 257
  distance_count = reader.unsigned(5) + 1
  var header = List.filled(19, 0), lengths = List<Int>()
  for i in 0..reader.unsigned(4) + 4 { header[length_order[i]] = reader.unsigned(3) }
  header_book = code_book(header)
  for _ in 0..literal_count + distance_count { lengths.push(read_symbol(edit reader, header_book)) }
  (literals, distances) = (code_book(lengths[..literal_count]), code_book(lengths[literal_count..]))
  loop {
    symbol = read_symbol(edit reader, literals)
    if symbol == 256 { return }
    if symbol < 256 {
      out.push(u8(symbol))
    } else {
      length = length_bases[symbol - 257] + reader.unsigned(length_bits[symbol - 257])
      distance = read_symbol(edit reader, distances) + 1
      for _ in 0..length { out.push(out[out.size - distance]) }
    }
  }
}

// A slow reader, for as much of the format as is written here.
pub fn inflate(stream: [u8]) -> List<u8> {
  var reader = low_bits.reader(stream), out = List<u8>()
  loop {
    is_last = reader.unsigned(1) == 1
    match reader.unsigned(2) {
      0 => {
        _ = reader.align()
        if reader.unsigned(32) != 0xffff_0000 { panic("a stored block isn't empty") }
      }
      2 => read_block(edit reader, edit out)
      else => panic("another kind of block")
    }

    if is_last {
      if reader.remaining() > 0 { panic("there's more after the last block") }
      return out
    }
  }
}

pub fn adler32(bytes: [u8]) -> Int {
  var low = 1, high = 0
  for byte in bytes {
    low = (low + byte) % 65_521
    high = (high + low) % 65_521
  }

  high * 65_536 + low
}

pub fn paeth(left: Int, above: Int, corner: Int) -> Int {
  guess = left + above - corner
  [left, above, corner].min_by(neighbor => (guess - neighbor).abs()) else panic("there are three")
}

pub data Picture { size: Int, pixels: List<u8> }

fn unfilter(filtered: [u8], size: Int) -> Picture {
  width = 3 * size
  if filtered.size != size * (width + 1) { panic("the rows don't fill the picture") }

  var pixels = List<u8>()
  for y in 0..size {
    for x in 0..width {
      at = pixels.size
      left = if x >= 3 { Int(pixels[at - 3]) } else { 0 }
      above = if y > 0 { Int(pixels[at - width]) } else { 0 }
      corner = if x >= 3 and y > 0 { Int(pixels[at - width - 3]) } else { 0 }
      guess = match filtered[y * (width + 1)] {
        1 => left
        4 => paeth(left, above, corner)
        else => panic("another filter")
      }

      pixels.push(u8.wrap(guess + filtered[y * (width + 1) + 1 + x]))
    }
  }

  Picture { size, pixels }
}

fn number_at(bytes: [u8], at: Int) -> Int { Int(bytes.be32(at) else panic("it's cut off")) }

pub fn read_png(file: [u8]) -> Picture {
  if not file.starts_with([137, 80, 78, 71, 13, 10, 26, 10]) { panic("it isn't a PNG") }

  var at = 8, chunks = List<List<u8>>()
  while at < file.size {
    end = at + 8 + number_at(file, at)
    if number_at(file, end) != crc.crc32(0, file[at + 4..end]) { panic("a CRC is wrong") }
    chunks.push(file[at + 4..end])
    at = end + 4
  }

  size = number_at(chunks[0], 4)
  side = u32(size).be_bytes()
  if chunks[0] != concat(["IHDR", side, side, [u8(8), 2, 0, 0, 0]]) { panic("another header") }
  if chunks[chunks.size - 1] != "IEND".bytes { panic("there's no end") }

  var stream = List<u8>()
  for chunk in chunks[1..chunks.size - 1] {
    stream.extend(chunk.strip_prefix("IDAT") else panic("another chunk"))
  }

  filtered = inflate(stream[2..stream.size - 4])
  if number_at(stream, stream.size - 4) != adler32(filtered) { panic("the checksum is wrong") }
  unfilter(filtered, size)
}
