// A playing grid to draw over the map.

pub type Shape = square | hex
pub type CellCount = Int where it >= 1

// `cells` fit across the map, starting at its northwest corner. Hexes stand on a point, in rows.
pub data Grid { shape: Shape, cells: CellCount }

const root_three = 1.7320508075688772

// How far `at` is from the nearest multiple of `period`.
inline fn off_multiple(at: F64, period: F64) -> F64 {
  (at - (at / period + 0.5).floor() * period).abs()
}

// How far a point is inside the nearest hex of every other row, or outside it if that's negative.
// One of those hexes has its center at (0, 0).
inline fn depth_in_hex(x: F64, y: F64) -> F64 {
  (dx, dy) = (off_multiple(x, 1.0), off_multiple(y, root_three))
  0.5 - max(dx, 0.5 * dx + 0.5 * root_three * dy)
}

// How far a point is from the nearest line. All three are in widths of a cell.
inline fn line_distance(shape: Shape, x: F64, y: F64) -> F64 {
  match shape {
    :square => min(off_multiple(x, 1.0), off_multiple(y, 1.0))
    :hex => {
      down = y - 1.0 / root_three
      max(depth_in_hex(x - 0.5, down), depth_in_hex(x, down - 0.5 * root_three))
    }
  }
}

// How much of a pixel the lines cover, from 0 to 1, on a map that's `size` pixels square.
pub inline fn Grid.cover(self, size: Int, column: Int, row: Int) -> F32 {
  cell = F64(size) / F64(@cells)
  pixels = cell * line_distance(@shape, (F64(column) + 0.5) / cell, (F64(row) + 0.5) / cell)
  width = max(F64(size) / 1000.0, 1.0)
  F32((0.5 * width + 0.5 - pixels).clamp(0.0, 1.0))
}
