import random
import ./decoding { Picture, read_png }

type Side = Int where 1 <= it <= 2 * band_rows + 2

// With few shades there are runs, and ties between a pixel's neighbors.
test "a picture reads back as it was painted" (size: Side, seed: u64, has_few_shades: Bool) {
  var rng = random.new(seed), pixels = List<u8>(), file = List<u8>()
  for _ in 0..3 * size * size {
    pixels.push(u8(rng.below(if has_few_shades { 4 } else { 256 })))
  }

  write(
    size,
    (top, bottom, stride, edit out) => {
      for row in top..bottom {
        at = (row - top) * stride
        out[at..at + 3 * size].copy_from(pixels.chunk(row, 3 * size))
      }
    },
    bytes => { file.extend(bytes) },
  )

  expect read_png(file) == Picture { size, pixels }
}

test "the predictor is the format's" (left: u8, above: u8) {
  for corner in 0..256 {
    expect paeth(left, above, u8(corner)) == decoding.paeth(left, above, corner)
  }
}

expect chunk("IEND", "") == [0, 0, 0, 0, 'I', 'E', 'N', 'D', 0xae, 0x42, 0x60, 0x82]
