// Compares every height and pixel of full-sized maps with the plain versions', bit for bit. The
// tests in src/ run vector code a lane at a time, and this runs the real instructions.
import parallel
import /src/grid { Grid }
import /src/noise { OctaveCount, tile_rows }
import /src/picture { Picture }
import /src/plain
import /src/plain_picture
import /src/terrain { Island, MapSize }
import /src/wishes { Wishes }

const block_rows = 2 * tile_rows

fn is_exact(
  seed: Str,
  octaves: OctaveCount,
  wished: Wishes,
  size: MapSize,
  grid: Grid? = none,
) -> Bool {
  island = Island(seed, octaves, wished)
  start = Clock.monotonic()
  fast = parallel
    .filled_by(size.ceil_div(block_rows), band => {
      island.heights(size, band * block_rows, min((band + 1) * block_rows, size))
    })
    .flatten()

  middle = Clock.monotonic()
  slow = parallel.filled_by(size, row => {
    List.filled_by(size, column => plain.height(island, size, column, row))
  })

  end = Clock.monotonic()
  var wrong = 0
  for row in 0..size {
    for column in 0..size {
      wrong += Int(fast[row][column].bits() != slow[row][column].bits())
    }
  }

  Console.print("{seed}: {wrong} heights differ; vector {middle - start}, plain {end - middle}")

  map = Picture { island, size, grid }
  spoiled = parallel
    .filled_by(size.ceil_div(50), band => {
      (top, bottom) = (50 * band, min(50 * band + 50, size))
      Int(map.paint(top, bottom) != plain_picture.paint(map, top, bottom))
    })
    .sum()

  Console.print("{seed}: {spoiled} bands of pixels differ")
  wrong == 0 and spoiled == 0
}

fn main() -> u8 {
  // Odd sizes leave some points over after the last whole vector.
  results = [
    is_exact("Skull Rock", 8, Wishes { coast: :ragged, mountains: :north }, 2000, Grid {
      shape: :hex,
      cells: 25,
    }),
    is_exact("fine", 20, Wishes { coast: :shattered, peaks: :towering }, 511, Grid {
      shape: :square,
      cells: 7,
    }),
    is_exact("coarse", 1, Wishes { coast: :smooth, mountains: :center, peaks: :hills }, 333),
    is_exact("tiny", 8, Wishes { mountains: :southwest, peaks: :flat }, 15),
  ]

  if results.has(false) { 1 } else { 0 }
}
