import ./decoding { inflate }

fn round_trip(bytes: [u8]) -> List<u8> { inflate(concat([compress_piece(bytes), last_block])) }

test "pieces that are joined read back as their bytes" (first: List<u8>, second: List<u8>) {
  stream = concat([compress_piece(first), compress_piece(second), last_block])
  expect inflate(stream) == first + second
}

test "a run of every length reads back" {
  var bytes = List<u8>()
  for length in 1..=520 { bytes.grow_by(length, u8(length % 2)) }
  expect round_trip(bytes) == bytes
}

test "bytes whose best code would be too long read back" {
  var bytes = List<u8>(), counts = List<Int>(), count = 1, next = 2
  for symbol in 1..=20 {
    for _ in 0..count { bytes.extend([u8(symbol), 0]) }
    counts.push(count)
    (count, next) = (next, count + next)
  }

  expect tree_depths(counts).any(depth => depth > max_code_bits)
  expect round_trip(bytes) == bytes
}

test "a long run takes little room" {
  expect compress_piece(List.filled(100_000, u8(0))).size < 400
}
