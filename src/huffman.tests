import ./plain_deflate

// Small counts make many ties.
test "lengths are the plain version's" (numbers: List<u8>, has_ties: Bool) {
  counts = numbers.map(number => Int(if has_ties { number % 4 } else { number }))
  expect code_lengths(counts) == plain_deflate.code_lengths(counts)
}

test "a tree that would be too deep is evened out" {
  var counts: List<Int> = [1, 2]
  for i in 2..20 { counts.push(counts[i - 1] + counts[i - 2]) }
  expect tree_depths(counts).any(depth => depth > max_bits)
  expect code_lengths(counts) == plain_deflate.code_lengths(counts)
}
