import random

test "the counts are those of a plain loop" (seed: u64, size: u16, spread: u8, middle: u8) {
  var rng = random.new(seed), bytes = List<u8>(), counts = List.filled(256, 0)
  for _ in 0..size % (20 * group) {
    byte = u8.wrap(Int(middle) + rng.below(Int(spread) + 1) - spread / 2)
    bytes.push(byte)
    counts[byte] += 1
  }

  expect count(bytes) == counts
}

test "every value is counted as itself" {
  var bytes = List<u8>()
  for value in 0..256 { bytes.grow_by(value + 1, u8(value)) }
  expect count(bytes) == List.filled_by(256, value => value + 1)
}
