import random
import ./decoding { Picture, read_png }

type Side = Int where 1 <= it <= 2 * band_rows + 2

// With few shades there are runs, and ties between a pixel's neighbors.
test "a picture reads back as it was painted" (size: Side, seed: u64, has_few_shades: Bool) {
  var rng = random.new(seed), pixels = List<u8>(), file = List<u8>()
  for _ in 0..3 * size * size {
    pixels.push(u8(rng.below(if has_few_shades { 4 } else { 256 })))
  }

  write(
    size,
    (top, bottom) => copy pixels[3 * size * top..3 * size * bottom],
    bytes => { file.extend(bytes) },
  )

  expect read_png(file) == Picture { size, pixels }
}

test "checksums join as their bytes do" (first: List<u8>, second: List<u8>) {
  expect Adler.of(first).followed_by(Adler.of(second)) == Adler.of(first + second)
}

expect Adler.of("Wikipedia").bytes() == [0x11, 0xe6, 0x03, 0x98]
expect chunk("IEND", "") == [0, 0, 0, 0, 'I', 'E', 'N', 'D', 0xae, 0x42, 0x60, 0x82]
