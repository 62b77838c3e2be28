import random
import ./decoding { inflate }
import ./plain_deflate

fn compress(take bytes: List<u8>) -> List<u8> {
  var out = List<u8>()
  compress_piece(edit bytes, edit out)
  out
}

fn round_trip(bytes: List<u8>) -> List<u8> { inflate(concat([compress(bytes), last_block])) }

test "pieces that are joined read back as their bytes" (first: List<u8>, second: List<u8>) {
  stream = concat([compress(first), compress(second), last_block])
  expect inflate(stream) == first + second
}

test "a run of every length reads back" {
  var bytes = List<u8>()
  for length in 1..=520 { bytes.grow_by(length, u8(length % 2)) }
  expect round_trip(bytes) == bytes
  expect compress(bytes) == plain_deflate.compress_piece(bytes)
}

test "bytes whose best code would be too long read back" {
  var bytes = List<u8>(), count = 1, next = 2
  for symbol in 1..=20 {
    for _ in 0..count { bytes.extend([u8(symbol), 0]) }
    (count, next) = (next, count + next)
  }

  // These are so rare that eight of their codes take the most room that they can.
  for symbol in 100..140 { bytes.insert(symbol, u8(symbol)) }
  expect round_trip(bytes) == bytes
  expect compress(bytes) == plain_deflate.compress_piece(bytes)
}

test "the bytes are the plain version's" (seed: u64, stretches: u8, spread: u8) {
  var rng = random.new(seed), bytes = List<u8>()
  for _ in 0..8 * Int(stretches) {
    length = match rng.below(40) {
      0 => 255 + rng.below(12)
      1 => rng.below(600)
      2..=12 => rng.below(8)
      else => 1
    }

    bytes.grow_by(length, u8(rng.below(Int(spread) + 1)))
  }

  expect compress(bytes) == plain_deflate.compress_piece(bytes)
}

test "a long run takes little room" { expect compress(List.filled(100_000, u8(0))).size < 400 }
