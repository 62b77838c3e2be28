// Compares the heights, pixels and keys of large maps with the plain versions', bit for bit. The
// tests in src/ run vector code a lane at a time, and this runs the real instructions.
import parallel
import random
import /src/grid { Grid, Shape }
import /src/key
import /src/noise { OctaveCount }
import /src/picture { Picture }
import /src/plain_heights
import /src/plain_key
import /src/plain_picture
import /src/sea { SeaLevel }
import /src/strips { Strip, sea_block }
import /src/terrain { Island, MapSize }
import /src/tiling { strip_rows }
import /src/vectors { lanes }
import /src/wishes { Coast, Peaks, Wishes }

fn has_plain_heights(map: Picture, top: Int, bottom: Int) -> Bool {
  for i, heights in strips.heights_of(map.island, map.size, top, bottom) {
    for column in 0..map.size {
      expected = plain_heights.height(map.island, map.size, column, top + i)
      if heights[column].bits() != expected.bits() { return false }
    }
  }

  true
}

// Compares bands of `rows` rows, whose tops are `apart` rows apart.
fn is_exact(name: Str, map: Picture, rows: Int = 50, apart: Int = 50) -> Bool {
  bands = parallel.filled_by(map.size.ceil_div(apart), band => {
    (top, bottom) = (apart * band, min(apart * band + rows, map.size))
    (
      has_plain_heights(map, top, bottom),
      map.paint(top, bottom) == plain_picture.paint(map, top, bottom),
    )
  })

  (heights, pixels) = (bands.count(band => not band.0), bands.count(band => not band.1))
  Console.print("{name}: of {bands.size} bands, {heights} differ in heights and {pixels} in pixels")
  heights == 0 and pixels == 0
}

// How many blocks were taken for open sea, how many had land, and how many heights were wrong.
data Sample { skipped: Int = 0, with_land: Int = 0, wrong: Int = 0 }

// Compares parts of one strip of a random map: the blocks where the skipping of open sea starts or
// stops, which it's least sure of, and some others all along it.
fn sample_strip(number: Int) -> Sample {
  var rng = random.new(u64(number)), sample = Sample {}, block = sea_block
  wished = Wishes { coast: Coast.all[rng.below(4)], peaks: Peaks.all[rng.below(4)] }
  island = Island("isle {number}", 1 + rng.below(20), wished)
  most = 1 << (9 + number % 16)
  size = if rng.below(4) == 0 { most } else { most - rng.below(most / 2) }
  (top, blocks) = (rng.below(size - strip_rows + 1), size.ceil_div(lanes))
  strip = Strip(island, size, top, strip_rows)
  var chosen = List.filled_by(20, _ => rng.below(blocks))
  for at in 1..blocks {
    if strip.is_open_sea(at - 1) != strip.is_open_sea(at) { chosen.extend([at - 1, at]) }
  }

  for at in chosen {
    strip.find_heights(at, edit block)
    sample.skipped += Int(strip.is_open_sea(at))
    sample.with_land += Int(block.any(row => row.any(height => height > 0.0)))
    for row in 0..strip_rows {
      for k in 0..min(lanes, size - at * lanes) {
        expected = plain_heights.height(island, size, at * lanes + k, top + row)
        sample.wrong += Int(block[row][k].bits() != expected.bits())
      }
    }
  }

  sample
}

fn are_strips_exact() -> Bool {
  samples = parallel.filled_by(480, sample_strip)
  (skipped, with_land) = (samples.sum(each => each.skipped), samples.sum(each => each.with_land))
  wrong = samples.sum(each => each.wrong)
  Console.print("strips: {wrong} heights differ; {skipped} blocks skipped, {with_land} with land")
  wrong == 0 and skipped > 1000 and with_land > 1000
}

fn is_key_exact(island: Island, grid: Grid, level: SeaLevel = 0) -> Bool {
  is_same = key.text(island, grid, 2000, level) == plain_key.text(island, grid, 2000, level)
  Console.print("key to {grid} at {level} feet: {if is_same { "the same" } else { "it differs" }}")
  is_same
}

fn map_of(
  seed: Str,
  octaves: OctaveCount,
  wished: Wishes,
  size: MapSize,
  grid: Grid? = none,
) -> Picture {
  Picture { island: Island(seed, octaves, wished), size, grid }
}

fn labeled(size: MapSize, grid: Grid) -> Picture {
  Picture { island: Island("names", 3), size, grid, has_labels: true }
}

fn at_level(sea_level: SeaLevel, size: MapSize, grid: Grid) -> Picture {
  Picture { ..labeled(size, grid), sea_level }
}

fn main() -> u8 {
  northern = Wishes { coast: :ragged, mountains: :north }
  wild = Wishes { coast: :shattered, peaks: :towering }
  gentle = Wishes { coast: :smooth, mountains: :center, peaks: :hills }
  (hexes, squares) = (Grid { shape: :hex, cells: 25 }, Grid { shape: :square, cells: 7 })

  (most_hexes, most_squares) = (Grid { shape: :hex, cells: 80 }, Grid { shape: :square, cells: 80 })

  // Odd sizes leave some points over after the last whole vector.
  results = [
    is_exact("full size", map_of("Skull Rock", 8, northern, 2000, hexes)),
    is_exact("fine", map_of("fine", 20, wild, 511, squares)),
    is_exact("coarse", map_of("coarse", 1, gentle, 333)),
    is_exact("tiny", map_of("tiny", 8, Wishes { mountains: :southwest, peaks: :flat }, 15)),
    is_exact("poster", map_of("poster", 10, northern, 10_800, hexes), rows: 34, apart: 1000),
    is_exact("huge", map_of("huge", 20, wild, 200_003, squares), rows: 2, apart: 60_000),
    is_exact("labeled hexes", labeled(3200, most_hexes), rows: 40, apart: 395),
    is_exact("labeled squares", labeled(3333, most_squares), rows: 40, apart: 411),
    is_exact("labeled poster", labeled(10_800, hexes), rows: 2, apart: 170),
    is_exact("flood", at_level(777, 2000, hexes), apart: 150),
    is_exact("ebb", at_level(-300, 2000, squares), apart: 150),
    is_exact("lowest ebb", at_level(-9000, 1001, hexes)),
    are_strips_exact(),
    is_key_exact(Island("fine", 12, wild), Grid { shape: :hex, cells: 80 }),
    is_key_exact(Island("flood", 8, wild), hexes, level: 777),
    is_key_exact(Island("ebb", 8, wild), most_squares, level: -4321),

    // These lines go through pixels' centers.
    is_key_exact(Island("Skull Rock", 8, northern), Grid { shape: :square, cells: 32 }),
  ]

  if results.has(false) { 1 } else { 0 }
}
