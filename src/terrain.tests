import crc
import sim
import ./plain_heights
import ./strips
import ./wishes { Coast, Peaks }

type SmallSize = Int where 2 <= it <= 40

fn Island.all_heights(self, size: MapSize) -> List<List<F32>> {
  strips.heights_of(self, size, 0, size)
}

test "heights are exactly the plain version's" (
  seed: Text,
  octaves: OctaveCount,
  wished: Wishes,
  size: SmallSize,
) {
  island = Island(seed, octaves, wished)
  for row, heights in island.all_heights(size) {
    for column, height in heights {
      expect height.bits() == plain_heights.height(island, size, column, row).bits()
      expect height.is_finite()
    }
  }
}

// On a small map, a tile covers many cells of nearly every octave. On a large one, it covers few.
test "a tile of a map of any size has exactly the plain version's heights" (
  seed: Text,
  octaves: OctaveCount,
  wished: Wishes,
  rows: RowCount,
) {
  island = Island(seed, octaves, wished)
  size = 2 + Sim.below((1 << (5 + Sim.below(20))) - 1)
  (left, top) = (Sim.below(size), Sim.below(size))
  heights = island.tile_heights(size, left, top, rows)
  for row in 0..min(rows, size - top) {
    for k in 0..min(lanes, size - left) {
      expect heights[row][k].bits()
        == plain_heights.height(island, size, left + k, top + row).bits()
    }
  }
}

test "the finest octaves of each coast are within an Octave's limits" (seed: Text) {
  for coast in Coast.all {
    expect Island(seed, 20, Wishes { coast }).land.octaves.size == 20
  }
}

// A map of 2n - 1 pixels has a pixel at each place that a map of n does.
test "a larger map shows the same island" (seed: Text, wished: Wishes, size: SmallSize) {
  island = Island(seed, 4, wished)
  larger = island.all_heights(2 * size - 1)
  for row, heights in island.all_heights(size) {
    for column, height in heights { expect height == larger[2 * row][2 * column] }
  }
}

test "another seed gives another island" (seed: Text) {
  expect Island(seed, 4).all_heights(8) != Island(seed + "1", 4).all_heights(8)
}

fn land_pixels(heights: [List<F32>]) -> Int {
  heights.sum(row => row.count(height => height > 0.0))
}

test "land covers from a tenth to a half of the map" (
  seed: Text,
  octaves: OctaveCount,
  wished: Wishes,
) {
  expect 90 <= land_pixels(Island(seed, octaves, wished).all_heights(30)) <= 450
}

// Counts the sides of pixels that have land on one side and water on the other.
fn shore_length(seed: Str, coast: Coast) -> Int {
  heights = Island(seed, 5, Wishes { coast }).all_heights(64)
  var length = 0
  for row in 1..heights.size {
    for column in 1..heights.size {
      is_land = heights[row][column] > 0.0
      length += Int(is_land != (heights[row - 1][column] > 0.0))
      length += Int(is_land != (heights[row][column - 1] > 0.0))
    }
  }

  length
}

test "each kind of coast is longer than the one before, over a few islands" {
  lengths = Coast.all.map(coast => ["a", "b", "c", "d"].sum(seed => shore_length(seed, coast)))
  for i in 1..lengths.size { expect 10 * lengths[i] > 11 * lengths[i - 1] }
}

// Returns how far east and south of the middle the highest 2% of the map lies, in hundredths of
// its width.
fn high_ground(island: Island) -> (Int, Int) {
  heights = island.all_heights(51).flat_map(row => row)
  highest = List.filled_by(heights.size, i => i).sorted_by(i => -heights[i])
  (2 * highest[..50].sum(i => i % 51 - 25) / 50, 2 * highest[..50].sum(i => i / 51 - 25) / 50)
}

test "the high ground is where the mountains were wished" (
  seed: Text,
  coast: Coast,
  mountains: Region,
  peaks: Peaks,
) {
  if peaks is :flat { return }
  (east, south) = high_ground(Island(seed, 4, Wishes { coast, mountains, peaks }))
  if mountains.name.starts_with("north") { expect south < 0 }
  if mountains.name.starts_with("south") { expect south > 0 }
  if mountains.name.ends_with("east") { expect east > 0 }
  if mountains.name.ends_with("west") { expect east < 0 }
  if mountains is :center { expect max(east.abs(), south.abs()) <= 12 }
}

// One island's may stray further, as NOTES.md says.
test "the high ground is nearest to the compass point that was wished, over a few islands" {
  point = each(0..8)
  wished = Wishes { mountains: Region.all[point], peaks: :hills }
  places = ["a", "b", "c", "d"].map(seed => high_ground(Island(seed, 4, wished)))
  (east, south) = (places.sum(place => place.0), places.sum(place => place.1))
  bearing = F64(east).atan2(F64(-south)).to_degrees()
  expect (bearing / 45.0).round().to_int()?.floor_mod(8) == point
}

fn summit(seed: Str, wished: Wishes) -> F32 {
  Island(seed, 4, wished).all_heights(24).flat_map(row => row).max() else panic("it has pixels")
}

test "each kind of peak is higher than the one before" (seed: Text, wished: Wishes) {
  summits = Peaks.all.map(peaks => summit(seed, Wishes { ..wished, peaks }))
  for i in 1..summits.size { expect summits[i] > summits[i - 1] }
}

// If this fails, a seed that someone wrote down no longer brings back their island.
test "each seed and wish still gives the island that it first did" {
  var checksum: u32 = 0
  for i in 0..10 {
    mountains = Region.all.get(i)  // The last leaves it to the seed.
    wished = Wishes { coast: Coast.all[i % 4], mountains, peaks: Peaks.all[i / 2 % 4] }
    for height in Island("isle {i}", 8, wished).all_heights(16).flat_map(row => row) {
      checksum = crc.crc32(checksum, height.bits().le_bytes())
    }
  }

  expect checksum == 3_057_165_860
}
