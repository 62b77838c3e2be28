// island SEED [--out FILE] [--key FILE] [OPTIONS]
import cli
import io
import ./cells { NamedGrid, most_cells }
import ./destinations { Destination }
import ./grid { CellCount, Grid, Shape }
import ./key
import ./labels { least_cell_pixels }
import ./noise { OctaveCount }
import ./output { KeyRequest, Request }
import ./picture { Picture }
import ./sea { SeaLevel }
import ./terrain { Island, MapSize }
import ./wishes { Coast, Peaks, Region, Wishes }

// `cells` has no default, so that it can be refused without --grid. Its help is a comment, which
// can't name this, so a test holds the two together.
const usual_cells = 25

// Draws an island map for a tabletop game, as a PNG.
data Options {
  seed: Text,                // any word, phrase or number
  out: cli.FileOrDash?,      // where to write the map, which is needed unless there's a key
  key: cli.FileOrDash?,      // where to write a key to the grid's cells, as CSV
  mountains: Region?,        // where the mountains are, if the seed isn't to choose
  peaks: Peaks = :high,      // how high they are
  coast: Coast = :natural,   // how broken the shore is
  sea_level: SeaLevel = 0,   // how far to raise the sea, or lower it if negative
  grid: Shape?,              // draw a playing grid
  cells: CellCount?,         // how many of its cells fit across the map (25 by default)
  labels: Bool,              // print each cell's name on the map
  size: MapSize = 2000,      // the map's width and height
  octaves: OctaveCount = 8,  // how many layers of ever finer detail
}

Options is cli.Cli {
  seed as "SEED",
  out as "-o --out FILE",
  key as "--key FILE",
  mountains as "--mountains",
  peaks as "--peaks",
  coast as "--coast",
  sea_level as "--sea-level FEET",
  grid as "--grid",
  cells as "--cells N",
  labels as "--labels",
  size as "--size PIXELS",
  octaves as "--octaves N"
}

// Every rule that's about more than one option is here. Only the first that's broken is reported.
fn Options.request(self) -> Request {
  if @labels and @out is none { fail mistake("--labels needs --out") }
  if @out is none and @key is none { fail mistake("--out is needed") }
  if @cells is not none and @grid is none { fail mistake("--cells needs --grid") }

  grid = @grid.map(shape => Grid { shape, cells: @cells else usual_cells })
  map_to = @out.map(file => Destination { path: file.path() })
  wanted_key = @key.map(file => KeyRequest {
    grid: named_for("--key", grid),
    to: Destination { path: file.path() },
  })

  if @labels { check_room_for_labels(named_for("--labels", grid), @size) }
  if map_to is some(to) and wanted_key is some(wanted) and to.is_same_place(wanted.to) {
    fail mistake("--out and --key can't go to the same place")
  }

  wished = Wishes { coast: @coast, mountains: @mountains, peaks: @peaks }
  picture = Picture {
    island: Island(@seed, @octaves, wished),
    size: @size,
    grid,
    has_labels: @labels,
    sea_level: @sea_level,
  }

  Request { picture, map_to, key: wanted_key }
}

// Returns the grid, for an option that needs its cells to have names.
fn named_for(option: Literal, grid: Grid?) -> NamedGrid {
  drawn = grid else fail mistake("{option} needs --grid")
  NamedGrid.of(drawn) else fail mistake("{option} needs --cells of at most {most_cells}")
}

fn check_room_for_labels(grid: NamedGrid, size: MapSize) {
  least = least_cell_pixels * grid.cells
  if size < least {
    fail mistake(
      "--labels needs cells at least {least_cell_pixels} pixels wide, so use --size {least} or more"
    )
  }
}

fn mistake(message: LogLine) -> cli.Error { cli.invalid("island", message) }

fn main() -> u8 {
  // Whatever --size is, the key is that of the 2,000-pixel map.
  claim before key.text(_, _, size, _) { size == 2000 }

  run(key.map_size)
}

// The tests pass a smaller size, as they aren't optimized.
fn run(key_size: MapSize) -> u8 {
  request = cli.read<Options>("island").request() catch e { return cli.report(e) }
  output.write(request, key_size) catch e { return io.report(1, "island: {e}") }

  0
}
