// Works out an island's heights a strip at a time, and skips the tiles that are taken for open sea.
// The map and the key both get their heights here.
part proofs/skipped_tile

import cpu/simd512
import ./terrain { Corner, Island, MapSize, Outlines, is_border, sea_floor }
import ./tiling { strip_rows, tile_rows }
import ./vectors { Lanes, lanes }

// The heights of 16 columns, in two tiles.
pub type Block = [Lanes; strip_rows]

pub const sea_block: Block = [[sea_floor; lanes]; strip_rows]

// Whether a block is at the sea floor throughout its first `rows` rows.
pub spec fn is_sea_floor(block: Block, rows: Int) -> Bool {
  every row in 0..min(rows, strip_rows), k in 0..lanes { block[row][k] == sea_floor }
}

// The heights of some rows of a map, from `top` on, in blocks from west to east.
pub type Strip {
  island: read Island,
  pub readonly size: MapSize,
  pub readonly top: Corner,
  pub readonly rows: Int where 1 <= it <= strip_rows,
  outlines: Outlines,
  is_open: List<[Bool; 2]>,
}
  claim @island.is_survey(@outlines, @size, @top, @is_open)

pub fn Strip.new(island: Island, size: MapSize, top: Corner, rows: Int) -> Strip {
  claim identical(result.island, island)
    and (result.size, result.top, result.rows) == (size, top, rows)

  // Bad outlines would excuse any skipping, so it has to have those that the tests try.
  claim identical(result.outlines, island.outlines(size))

  outlines = island.outlines(size)
  is_open = island.find_open_sea(outlines, size, top)
  Strip { island, size, top, rows, outlines, is_open }
}

// Whether a block's upper and lower tiles are taken for open sea. Those past the map's edges are.
inline fn Strip.skips(self, number: Int) -> [Bool; 2] { @is_open.get(number) else [true; 2] }

pub fn Strip.is_open_sea(self, number: Int) -> Bool { @skips(number) == [true; 2] }

// Whether a height is right for pixel (k, row) of a block's upper or lower tile. It has to be the
// plain version's, unless the tile was skipped and its noise strays from the outlines there.
spec fn Strip.is_right(self, number: Int, half: Int, row: Int, k: Int, height: F32) -> Bool {
  require 0 <= half < 2

  (left, top) = (number * lanes, @top + half * tile_rows)
  identical(height, @island.pixel_height(@size, left + k, top + row))
    or (height == sea_floor
      and @skips(number)[half]
      and not @island.keeps_to_outlines(@outlines, @size, left, top, k, row))
}

// Whether a block's upper or lower tile has the right heights, in the rows that are in the strip.
spec fn Strip.has_heights(self, number: Int, half: Int, block: Block) -> Bool {
  require 0 <= half < 2

  every row in 0..min(tile_rows, @rows - half * tile_rows), k in 0..lanes {
    @is_right(number, half, row, k, block[half * tile_rows + row][k])
  }
}

// Whether a block is at the sea floor, wherever it's in the strip and on the map's border.
pub spec fn Strip.has_open_border(self, number: Int, block: Block) -> Bool {
  every row in 0..@rows, k in 0..lanes {
    if is_border(number * lanes + k, @size) or is_border(@top + row, @size) {
      block[row][k] == sea_floor
    }
  }
}

// Sets the block's rows that are in the strip.
pub simd fn Strip.find_heights(self, number: Int, edit block: Block) {
  claim @has_heights(number, 0, block) and @has_heights(number, 1, block)
  claim @has_open_border(number, block)
  claim if @is_open_sea(number) { is_sea_floor(block, @rows) }

  simd512.enable()
  is_open = @skips(number)
  for half in 0..2 {
    invariant half < 1 or @has_heights(number, 0, block)
    invariant half < 2 or @has_heights(number, 1, block)  // Each tile is right after its turn.
    invariant if @is_open_sea(number) { is_sea_floor(block, half * tile_rows) }

    rows = min(tile_rows, @rows - half * tile_rows)
    if is_open[half] or rows < 1 {
      proof skipping_is_right(self, number, half)
      for row in 0..tile_rows { block[half * tile_rows + row] = [sea_floor; lanes] }
    } else {
      heights = @island.tile_heights(@size, number * lanes, @top + half * tile_rows, rows)
      for row in 0..tile_rows { block[half * tile_rows + row] = heights[row] }
    }
  }
}

// Returns the heights of the rows top..bottom, each from west to east. Every key is made from
// these.
pub fn heights_of(island: Island, size: MapSize, top: Corner, bottom: Corner) -> List<List<F32>> {
  var heights = List.filled(bottom - top, List<F32>()), block = sea_block
  for first in top..bottom by strip_rows {
    rows = min(strip_rows, bottom - first)
    strip = Strip(island, size, first, rows)
    for left in 0..size by lanes {
      strip.find_heights(left / lanes, edit block)
      for row in 0..rows {
        heights[first - top + row].extend(block[row][..min(lanes, size - left)])
      }
    }
  }

  heights
}
