// A playing grid to draw over the map.
import masks
import ./tables
import ./tiling { sweep_rows }
import ./vectors { Lanes, lanes, zeros }

pub type Shape = square | hex
pub type CellCount = Int where it >= 1

// `cells` fit across the map, starting at its northwest corner. Hexes stand on a point, in rows.
pub data Grid { shape: Shape, cells: CellCount }

const root_three = 1.7320508075688772

// How far `at` is from the nearest multiple of `period`.
inline fn off_multiple(at: F64, period: F64) -> F64 {
  (at - (at / period + 0.5).floor() * period).abs()
}

// A pixel's distance from the lines comes from two numbers for its column and two for its row, in
// widths of a cell. With hexes, they're how far it is from the nearest center in the even rows of
// hexes, and in the odd ones. With squares, both are how far it is from the nearest line.
data RowOffsets { even: [F64; sweep_rows], odd: [F64; sweep_rows] }

inline fn across(shape: Shape, x: F64) -> (F64, F64) {
  (off_multiple(if shape is :hex { x - 0.5 } else { x }, 1.0), off_multiple(x, 1.0))
}

inline fn down(shape: Shape, y: F64) -> (F64, F64) {
  match shape {
    :square => (off_multiple(y, 1.0), off_multiple(y, 1.0))
    :hex => {
      from_center = y - 1.0 / root_three
      (
        off_multiple(from_center, root_three),
        off_multiple(from_center - 0.5 * root_three, root_three),
      )
    }
  }
}

inline fn smaller(a: F64, b: F64) -> F64 {
  if a < b { a } else { b }
}

inline fn larger(a: F64, b: F64) -> F64 {
  if a > b { a } else { b }
}

// How far out a point is in a hex, from 0 at its center to 0.5 on its sides.
inline fn hex_reach(dx: F64, dy: F64) -> F64 { larger(dx, 0.5 * dx + 0.5 * root_three * dy) }

// How far a point is from the nearest line.
inline fn line_distance(shape: Shape, dx: (F64, F64), dy: (F64, F64)) -> F64 {
  match shape {
    :square => smaller(dx.0, dy.0)
    :hex => 0.5 - smaller(hex_reach(dx.0, dy.0), hex_reach(dx.1, dy.1))
  }
}

// A grid's lines across one sweep of a map. A cell is `cell` pixels wide, and a line tints the
// pixels within `reach` of its middle.
pub type Lines { shape: Shape, cell: F64, reach: F64, rows: RowOffsets }

// In pixels. It's a thousandth of the map or a tenth of a cell, whichever is less, but at least 1.
fn Grid.line_width(self, size: Int) -> F64 { max(F64(size) / max(1000.0, 10.0 * F64(@cells)), 1.0) }

pub fn Grid.lines(self, size: Int, top: Int) -> Lines {
  cell = F64(size) / F64(@cells)
  var rows = RowOffsets { even: [0.0; sweep_rows], odd: [0.0; sweep_rows] }
  for i in 0..sweep_rows {
    (rows.even[i], rows.odd[i]) = down(@shape, (F64(top + i) + 0.5) / cell)
  }

  Lines { shape: @shape, cell, reach: 0.5 * @line_width(size) + 0.5, rows }
}

const lane_middles: [F64; lanes] = tables.filled_by(k => F64(k) + 0.5)

// Calls `draw(row, covers)` with how much of each of 16 pixels from `left` on the lines cover, from
// 0 to 1. It leaves out rows that they're sure to miss.
pub inline fn Lines.each_crossing(self, left: Int, draw: fn(Int, Lanes)) {
  match @shape {
    :square => @each_crossing_of(:square, left, draw)
    :hex => @each_crossing_of(:hex, left, draw)
  }
}

inline fn Lines.each_crossing_of(self, shape: Shape, left: Int, draw: fn(Int, Lanes)) {
  var even = [0.0; lanes], odd = [0.0; lanes]
  first = F64(left)
  for k in 0..lanes {
    (even[k], odd[k]) = across(shape, (first + lane_middles[k]) / @cell)
  }

  // No pixel of a row is nearer to a line than one with these offsets would be.
  nearest = match shape {
    :square => (extreme(even, smaller), 0.0)
    :hex => (extreme(even, larger), extreme(odd, larger))
  }

  var crossed = u64(
    masks.bitmask_x32(
      row => @cell * line_distance(shape, nearest, (@rows.even[row], @rows.odd[row])) < @reach
    )
  )
  while crossed != 0 {
    row = masks.first_set_bit(crossed)
    crossed = masks.clear_first_set_bit(crossed)
    draw(row, @covers(shape, even, odd, (@rows.even[row], @rows.odd[row])))
  }
}

inline fn Lines.covers(
  self,
  shape: Shape,
  even: [F64; lanes],
  odd: [F64; lanes],
  dy: (F64, F64),
) -> Lanes {
  claim every k in 0..lanes { is_cover(result[k]) }

  var covers = zeros
  for k in 0..lanes {
    pixels = @cell * line_distance(shape, (even[k], odd[k]), dy)
    covers[k] = F32(smaller(larger(@reach - pixels, 0.0), 1.0))
  }

  covers
}

// From 0 to 1, and proofs allow for rounding.
pub spec fn is_cover(cover: F32) -> Bool { -0.0001 <= cover <= 1.0001 }

// Picks one of the values by a knockout, which takes four vector steps.
inline fn extreme(values: [F64; lanes], pick: fn(F64, F64) -> F64) -> F64 {
  var eight = [0.0; 8], four = [0.0; 4]
  for k in 0..8 { eight[k] = pick(values[k], values[k + 8]) }
  for k in 0..4 { four[k] = pick(eight[k], eight[k + 4]) }
  pick(pick(four[0], four[2]), pick(four[1], four[3]))
}
