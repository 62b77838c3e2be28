// Why a strip may fill a skipped tile with the sea floor's height.
part of strips

proof fn skipping_is_right(strip: Strip, number: Int, half: Int) {
  require 0 <= half < 2
  claim if strip.skips(number)[half] {
    every row in 0..tile_rows, k in 0..lanes { strip.is_right(number, half, row, k, sea_floor) }
  }

  (left, top) = (number * lanes, strip.top + half * tile_rows)
  if strip.skips(number)[half] {
    prove every row in 0..tile_rows, k in 0..lanes {
      strip.is_right(number, half, row, k, sea_floor)
    } by {
      terrain.skipped_pixel_is_open_sea(strip.island, strip.outlines, strip.size, left, top, k, row)
      terrain.border_is_open_sea(strip.island, strip.size, left + k, top + row)
    }
  }
}
