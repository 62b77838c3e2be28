// Writes a square RGB picture as a PNG. Bands of rows are painted and compressed on all cores, a
// batch at a time, so the whole picture is never in memory.
import crc
import parallel
import ./deflate

// These don't depend on the machine, so neither do the file's bytes.
const band_rows = 32
const batch_bands = 32

const signature: [u8; 8] = [0x89, 'P', 'N', 'G', '\r', '\n', 0x1a, '\n']
const zlib_header: [u8; 2] = [0x78, 0x01]
const sub_filter: u8 = 1
const paeth_filter: u8 = 4
const adler_modulus = 65_521

// The Adler-32 checksum of `size` bytes.
data Adler { low: Int = 1, high: Int = 0, size: Int = 0 }

fn Adler.of(bytes: [u8]) -> Adler {
  var low = 1, high = 0
  for part in bytes.chunks(1 << 16) {
    for byte in part {
      low += byte
      high += low
    }

    (low, high) = (low % adler_modulus, high % adler_modulus)
  }

  Adler { low, high, size: bytes.size }
}

// Returns the checksum of these bytes followed by `next`'s.
fn Adler.followed_by(self, next: Adler) -> Adler {
  Adler {
    low: (@low + next.low - 1).floor_mod(adler_modulus),
    high: (@high + next.high + (@low - 1) * next.size).floor_mod(adler_modulus),
    size: @size + next.size,
  }
}

fn Adler.bytes(self) -> [u8; 4] { u32(@high * 65_536 + @low).be_bytes() }

fn chunk(kind: Str, body: [u8]) -> List<u8> {
  checksum = crc.crc32(crc.crc32(0, kind), body)
  concat([u32(body.size).be_bytes(), kind, body, checksum.be_bytes()])
}

// Returns whichever neighbor is nearest to left + above - corner.
inline fn paeth(left: u8, above: u8, corner: u8) -> u8 {
  (across, down) = (i16(above) - i16(corner), i16(left) - i16(corner))
  (to_left, to_above, to_corner) = (across.abs(), down.abs(), (across + down).abs())
  nearer = if to_above <= to_corner { above } else { corner }
  if to_left <= min(to_above, to_corner) { left } else { nearer }
}

simd fn subtract_paeth(above: [u8], row: [u8], edit out: [u8]) {
  require row.size >= 3, above.size == row.size, out.size == row.size

  for i in 0..3 { out[i] = row[i] -% above[i] }
  for i in 3..row.size { out[i] = row[i] -% paeth(row[i - 3], above[i], above[i - 3]) }
}

// Returns each row after its filter's number. The first row can't refer to the band above.
fn filter_band(pixels: [u8], row_bytes: Int) -> List<u8> {
  var out = List<u8>()
  out.push(sub_filter)
  out.extend(pixels[..3])
  for i in 3..row_bytes { out.push(pixels[i] -% pixels[i - 3]) }

  for at in row_bytes..pixels.size by row_bytes {
    out.push(paeth_filter)
    start = out.size
    out.grow_by(row_bytes, 0)
    subtract_paeth(pixels[at - row_bytes..at], pixels[at..at + row_bytes], edit out[start..])
  }

  out
}

// `paint(top, bottom)` returns the red, green and blue of each pixel in the rows top..bottom.
pub fn write<E>(size: Int, paint: pure fn(Int, Int) -> List<u8>, add: fn([u8]) fails E) {
  require size >= 1

  side = u32(size).be_bytes()
  add(signature)
  add(chunk("IHDR", concat([side, side, [u8(8), 2, 0, 0, 0]])))  // 8-bit RGB, not interlaced
  add(chunk("IDAT", zlib_header))

  var checksum = Adler {}
  band_count = size.ceil_div(band_rows)
  for first in 0..band_count by batch_bands {
    bands = parallel.filled_by(min(batch_bands, band_count - first), i => {
      top = (first + i) * band_rows
      var filtered = filter_band(paint(top, min(top + band_rows, size)), 3 * size)
      var compressed = List<u8>()
      band_checksum = Adler.of(filtered)
      deflate.compress_piece(edit filtered, edit compressed)
      (chunk("IDAT", compressed), band_checksum)
    })

    for (bytes, band_checksum) in bands {
      add(bytes)
      checksum = checksum.followed_by(band_checksum)
    }
  }

  add(chunk("IDAT", concat([deflate.last_block, checksum.bytes()])))
  add(chunk("IEND", ""))
}
