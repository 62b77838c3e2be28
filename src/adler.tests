import random
import ./decoding { adler32 }

test "checksums join as their bytes do" (first: List<u8>, second: List<u8>) {
  expect Adler.of(first).followed_by(Adler.of(second)) == Adler.of(first + second)
}

test "long stretches get the plain version's checksum" (seed: u64, size: u16) {
  var rng = random.new(seed), bytes = List<u8>()
  for _ in 0..size % 4000 { bytes.push(u8(rng.below(256))) }
  expect Adler.of(bytes).bytes() == u32(adler32(bytes)).be_bytes()
}

test "the largest sums fit" {
  bytes = List.filled((span_groups + 1) * group + 1, u8(255))
  expect Adler.of(bytes).bytes() == u32(adler32(bytes)).be_bytes()
}

expect Adler.of("Wikipedia").bytes() == [0x11, 0xe6, 0x03, 0x98]
