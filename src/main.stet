// island SEED [--out FILE] [--key FILE] [OPTIONS]
import cli
import io
import ./cells { most_cells }
import ./destinations { Destination }
import ./grid { CellCount, Grid, Shape }
import ./key
import ./labels { least_cell_pixels }
import ./noise { OctaveCount }
import ./output
import ./picture { Picture }
import ./sea { SeaLevel }
import ./terrain { Island, MapSize }
import ./wishes { Coast, Peaks, Region, Wishes }

const usual_cells = 25

// Draws an island map for a tabletop game, as a PNG.
data Options {
  seed: Text,                // any word, phrase or number
  out: cli.FileOrDash?,      // where to write the map, which is needed unless there's a key
  key: cli.FileOrDash?,      // where to write a key to the grid's cells, as CSV
  mountains: Region?,        // where the mountains are, if the seed isn't to choose
  peaks: Peaks = :high,      // how high they are
  coast: Coast = :natural,   // how broken the shore is
  sea_level: SeaLevel = 0,   // how far to raise the sea, or lower it if negative
  grid: Shape?,              // draw a playing grid
  cells: CellCount?,         // how many of its cells fit across the map (25 by default)
  labels: Bool,              // print each cell's name on the map
  size: MapSize = 2000,      // the map's width and height
  octaves: OctaveCount = 8,  // how many layers of ever finer detail
}
  where not labels or out is not none, "--labels needs --out",
    out is not none or key is not none, "--out is needed",
    cells is none or grid is not none, "--cells needs --grid",
    key is none or grid is not none, "--key needs --grid",
    key is none or (cells else usual_cells) <= most_cells, "--key needs --cells of at most 80",
    not labels or grid is not none, "--labels needs --grid",
    not labels or (cells else usual_cells) <= most_cells, "--labels needs --cells of at most 80"

Options is cli.Cli {
  seed as "SEED",
  out as "-o --out FILE",
  key as "--key FILE",
  mountains as "--mountains",
  peaks as "--peaks",
  coast as "--coast",
  sea_level as "--sea-level FEET",
  grid as "--grid",
  cells as "--cells N",
  labels as "--labels",
  size as "--size PIXELS",
  octaves as "--octaves N"
}

// Finds the mistakes that a `where` can't word, or can't see.
fn Options.refusal(self) -> LogLine? {
  if @labels {
    least = least_cell_pixels * (@cells else usual_cells)
    if @size < least {
      return "--labels needs cells at least 40 pixels wide, so use --size {least} or more"
    }
  }

  if @out is some(out)
      and @key is some(key)
      and Destination { path: out.path() }.is_same_place(Destination { path: key.path() }) {
    return "--out and --key can't go to the same place"
  }

  none
}

fn main() -> u8 {
  // Whatever --size is, the key is that of the 2,000-pixel map.
  claim before key.text(_, _, size, _) { size == 2000 }

  run(key.map_size)
}

// The tests pass a smaller size, as they aren't optimized.
fn run(key_size: MapSize) -> u8 {
  options = cli.read<Options>("island") catch e { return cli.report(e) }
  if options.refusal() is some(reason) { return cli.report(cli.invalid("island", reason)) }

  wished = Wishes { coast: options.coast, mountains: options.mountains, peaks: options.peaks }
  map = Picture {
    island: Island(options.seed, options.octaves, wished),
    size: options.size,
    grid: options.grid.map(shape => Grid { shape, cells: options.cells else usual_cells }),
    has_labels: options.labels,
    sea_level: options.sea_level,
  }

  write_files(options, map, key_size) catch e { return io.report(1, "island: {e}") }

  0
}

// Both are checked before either is opened, since a name such as /dev/fd/7 that the user left
// closed could come to mean the other one. The map is written while the key's file is open, so
// neither changes unless both can be opened.
fn write_files(options: Options, map: Picture, key_size: MapSize) {
  key_file = options.key else return write_map(options, map)
  Destination { path: key_file.path() }.check()
  if options.out is some(out) { Destination { path: out.path() }.check() }

  csv = key.text(map.island, map.grid else panic("--key needs --grid"), key_size, map.sea_level)
  io.save_or_print(key_file.path(), add => {
    write_map(options, map)
    add(csv)
  })
}

fn write_map(options: Options, map: Picture) {
  if options.out is some(out) { output.write(map, out.path()) }
}
