// How the map's rows are divided up to be worked on. These three sizes depend on each other.

// The noise and the heights are worked out a tile at a time. Each of its rows is one vector.
pub const tile_rows = 17

// A strip is the heights of two rows of tiles, across the whole map.
pub const strip_rows = 2 * tile_rows

// A sweep is the rows that are painted from one strip. A pixel's slope needs its neighbors'
// heights, so that leaves out the strip's first row and its last.
pub const sweep_rows = strip_rows - 2

// The grid has a bit for each row of a sweep in a mask of 32, which is why a tile has 17. It also
// lets one sweep paint a band of the PNG.
expect sweep_rows == 32
