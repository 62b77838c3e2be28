// Writes a square RGB picture as a PNG. Each band of rows is painted, filtered and compressed by
// itself, in one buffer, so bands can be made side by side and the whole picture is never in
// memory.
import crc
import parallel
import cpu/simd512
import ./adler { Adler }
import ./deflate
import ./vectors { byte_lanes }

// This doesn't depend on the machine, so neither do the file's bytes.
const band_rows = 32

const batch_bands = 32

const signature: [u8; 8] = [0x89, 'P', 'N', 'G', '\r', '\n', 0x1a, '\n']
const zlib_header: [u8; 2] = [0x78, 0x01]
const sub_filter: u8 = 1
const paeth_filter: u8 = 4

// Returns a chunk to add the body to, with room for its size.
fn start_chunk(kind: Str) -> List<u8> { concat([[u8(0); 4], kind]) }

fn finish_chunk(take bytes: List<u8>) -> List<u8> {
  bytes.store_be32(0, u32(bytes.size - 8))
  bytes.put_be32(crc.crc32(0, bytes[4..]))
  bytes
}

fn chunk(kind: Str, body: [u8]) -> List<u8> { finish_chunk(concat([start_chunk(kind), body])) }

// The predictor as PNG defines it: the first of the neighbors that's nearest to a guess.
spec fn nearest_neighbor(left: Int, above: Int, corner: Int) -> Int {
  guess = left + above - corner
  (to_left, to_above) = ((guess - left).abs(), (guess - above).abs())
  least = min(min(to_left, to_above), (guess - corner).abs())
  if to_left == least { left } else if to_above == least { above } else { corner }
}

// This way of finding it needs no more than a byte for any step.
inline fn paeth(left: u8, above: u8, corner: u8) -> u8 {
  claim result == nearest_neighbor(left, above, corner)

  (low, high) = (min(left, above), max(left, above))
  (to_low, to_high) = (high.saturating_sub(corner), corner.saturating_sub(low))
  nearer = if to_high <= to_low.saturating_sub(to_high) { high } else { corner }
  if to_low <= to_high.saturating_sub(to_low) { low } else { nearer }
}

// It goes from right to left, so that a pixel's neighbor hasn't been changed yet.
simd fn subtract_paeth(above: [u8], edit row: [u8]) {
  require row.size >= 3, above.size == row.size

  simd512.enable()
  var end = row.size
  while end >= byte_lanes + 3 {
    at = end - byte_lanes
    var rest = [u8(0); byte_lanes]
    for k in 0..byte_lanes {
      rest[k] = row[at + k] -% paeth(row[at + k - 3], above[at + k], above[at + k - 3])
    }

    for k in 0..byte_lanes { row[at + k] = rest[k] }
    end = at
  }

  for i in reverse 3..end { row[i] = row[i] -% paeth(row[i - 3], above[i], above[i - 3]) }
  for i in 0..3 { row[i] = row[i] -% above[i] }
}

// Filters each line in place, and puts the filter's number in its first byte. The first line can't
// refer to the band above.
simd fn filter_band(edit band: [u8], line: Size) {
  require line >= 4, band.size >= line

  for at in reverse line..band.size by line {
    band[at] = paeth_filter
    band.edit_split(
      at,
      (before, after) => subtract_paeth(before[at - line + 1..], edit after[1..line]),
    )
  }

  band[0] = sub_filter
  for i in reverse 4..line { band[i] = band[i] -% band[i - 3] }
}

// A band's chunk of the file, and the checksum of what was compressed into it.
pub data Piece { chunk: List<u8>, checksum: Adler }

pub fn band_count(size: Int) -> Int { size.ceil_div(band_rows) }

// `paint(top, bottom, stride, edit out)` puts the red, green and blue of each pixel in the rows
// top..bottom in `out`. Each row starts `stride` bytes after the one before.
pub fn piece(size: Int, number: Int, paint: pure fn(Int, Int, Size, edit [u8])) -> Piece {
  (top, line) = (number * band_rows, 1 + 3 * size)
  bottom = min(top + band_rows, size)
  var band = List.filled((bottom - top) * line, u8(0))
  paint(top, bottom, line, edit band[1..])
  filter_band(edit band, line)
  checksum = Adler.of(band)
  var bytes = start_chunk("IDAT")
  deflate.compress_piece(edit band, edit bytes)
  Piece { chunk: finish_chunk(bytes), checksum }
}

fn file_start(size: Int) -> List<u8> {
  side = u32(size).be_bytes()
  header = concat([side, side, [u8(8), 2, 0, 0, 0]])  // 8-bit RGB, not interlaced
  concat([signature, chunk("IHDR", header), chunk("IDAT", zlib_header)])
}

fn file_end(checksum: Adler) -> List<u8> {
  concat([chunk("IDAT", concat([deflate.last_block, checksum.bytes()])), chunk("IEND", "")])
}

// Turns a picture's pieces into a file. It has to be given all of them, from north to south.
pub type Assembler { size: Int, done: Int = 0, checksum: Adler = Adler {} }

pub fn Assembler.new(size: Int) -> Assembler { Assembler { size } }

// Passes the next piece to `add`, with the file's start before the first and its end after the
// last.
pub fn Assembler.put<E>(edit self, next: Piece, add: fn([u8]) fails E) {
  if @done == 0 { add(file_start(@size)) }
  add(next.chunk)
  @done += 1
  @checksum = @checksum.followed_by(next.checksum)
  if @done == band_count(@size) { add(file_end(@checksum)) }
}

// Passes a whole file to `add`, making a batch of pieces at a time on all cores.
pub fn write<E>(size: Int, paint: pure fn(Int, Int, Size, edit [u8]), add: fn([u8]) fails E) {
  require size >= 1

  var assembler = Assembler(size)
  for first in 0..band_count(size) by batch_bands {
    count = min(batch_bands, band_count(size) - first)
    for made in parallel.filled_by(count, i => piece(size, first + i, paint)) {
      assembler.put(made, add)
    }
  }
}
