import ./plain
import ./wishes { Coast }

type SmallSize = Int where 2 <= it <= 40

fn Island.all_heights(self, size: MapSize) -> List<List<F32>> {
  List.filled_by(size, row => @row_heights(size, row))
}

test "heights are exactly the plain version's" (
  seed: Text,
  octaves: OctaveCount,
  wished: Wishes,
  size: SmallSize,
) {
  island = Island(seed, octaves, wished)
  for row, heights in island.all_heights(size) {
    for column, height in heights {
      expect height.bits() == plain.height(island, size, column, row).bits()
      expect height.is_finite()
    }
  }
}

// A map of 2n - 1 pixels has a pixel at each place that a map of n does.
test "a larger map shows the same island" (seed: Text, wished: Wishes, size: SmallSize) {
  island = Island(seed, 4, wished)
  larger = island.all_heights(2 * size - 1)
  for row, heights in island.all_heights(size) {
    for column, height in heights { expect height == larger[2 * row][2 * column] }
  }
}

test "another seed gives another island" (seed: Text) {
  expect Island(seed, 4).all_heights(8) != Island(seed + "1", 4).all_heights(8)
}

fn land_pixels(heights: [List<F32>]) -> Int {
  heights.sum(row => row.count(height => height > 0.0))
}

test "land covers from a tenth to a half of the map" (
  seed: Text,
  octaves: OctaveCount,
  wished: Wishes,
) {
  expect 90 <= land_pixels(Island(seed, octaves, wished).all_heights(30)) <= 450
}

// Counts the sides of pixels that have land on one side and water on the other.
fn shore_length(seed: Str, coast: Coast) -> Int {
  heights = Island(seed, 5, Wishes { coast }).all_heights(64)
  var length = 0
  for row in 1..heights.size {
    for column in 1..heights.size {
      is_land = heights[row][column] > 0.0
      length += Int(is_land != (heights[row - 1][column] > 0.0))
      length += Int(is_land != (heights[row][column - 1] > 0.0))
    }
  }

  length
}

test "each kind of coast is longer than the one before, over a few islands" {
  lengths = Coast.all.map(coast => ["a", "b", "c", "d"].sum(seed => shore_length(seed, coast)))
  for i in 1..lengths.size { expect 10 * lengths[i] > 11 * lengths[i - 1] }
}
