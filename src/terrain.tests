import ./plain

type SmallSize = Int where 2 <= it <= 40

fn Island.all_heights(self, size: MapSize) -> List<List<F32>> {
  List.filled_by(size, row => @row_heights(size, row))
}

test "heights are exactly the plain version's" (seed: Text, octaves: OctaveCount, size: SmallSize) {
  island = Island(seed, octaves)
  for row, heights in island.all_heights(size) {
    for column, height in heights {
      expect height.bits() == plain.height(island, size, column, row).bits()
      expect height.is_finite()
    }
  }
}

// A map of 2n - 1 pixels has a pixel at each place that a map of n does.
test "a larger map shows the same island" (seed: Text, size: SmallSize) {
  island = Island(seed, 4)
  larger = island.all_heights(2 * size - 1)
  for row, heights in island.all_heights(size) {
    for column, height in heights { expect height == larger[2 * row][2 * column] }
  }
}

test "another seed gives another island" (seed: Text) {
  expect Island(seed, 4).all_heights(8) != Island(seed + "1", 4).all_heights(8)
}
