import sim
import ./wishes { Coast }

fn place(index: Int, size: MapSize) -> F32 {
  F32(2 * index.clamp(0, size - 1) - (size - 1)) / F32(size - 1)
}

// This is what the proof about skipped tiles takes for granted.
test "an island's noise keeps to its outlines, in a tile of a map of any size" (
  seed: Text,
  octaves: OctaveCount,
  wished: Wishes,
) {
  island = Island(seed, octaves, wished)
  size = 2 + Sim.below((1 << (5 + Sim.below(20))) - 1)
  (left, top, outlines) = (Sim.below(size), Sim.below(size) - 1, island.outlines(size))
  xs = List.filled_by(lanes + 1, k => place(left + k, size))
  ys = List.filled_by(tile_rows + 1, row => place(top + row, size))
  for (layers, outline) in [
    (island.drift_x, outlines.drift_x),
    (island.drift_y, outlines.drift_y),
    (island.land, outlines.land),
  ] {
    corners = List
      .filled_by(
        4,
        i => plain_heights.rolling(
          outline.coarse.octaves,
          xs[i % 2 * lanes],
          ys[i / 2 * tile_rows],
        ),
      )
      .sorted_by(value => value)
    (low, high) = (corners[0] - outline.slack, corners[3] + outline.slack)
    for y in ys {
      expect xs.all(x => low <= plain_heights.rolling(layers.octaves, x, y) <= high)
    }
  }
}

// The tiles next to those that are left out are the ones that the survey was least sure of.
fn Island.skips_only_open_sea(self, size: MapSize, top: Corner) -> Bool {
  is_open = @find_open_sea(@outlines(size), size, top)
  for half in 0..2 {
    for number in 1..is_open.size - 1 {
      if is_open[number][half] and not (is_open[number - 1][half] and is_open[number + 1][half]) {
        heights = @tile_heights(size, number * lanes, top + half * tile_rows, tile_rows)
        if heights != [[sea_floor; lanes]; tile_rows] { return false }
      }
    }
  }

  true
}

// Larger maps are too slow for a test, and are left to src/exact.
test "the tiles that are taken for open sea are open sea" (
  seed: Text,
  octaves: OctaveCount,
  wished: Wishes,
) {
  size = 200 + Sim.below(1 << (7 + Sim.below(9)))
  expect Island(seed, octaves, wished).skips_only_open_sea(size, Sim.below(size) - 1)
}

test "the tiles that are taken for open sea on a poster are open sea" {
  island = Island("poster", 10, Wishes { coast: each(Coast.all), mountains: :north })
  for top in 500..10_800 by 2400 { expect island.skips_only_open_sea(10_800, top) }
}
