// island SEED --out FILE [OPTIONS]
import cli
import io
import ./grid { CellCount, Grid, Shape }
import ./noise { OctaveCount }
import ./output
import ./picture { Picture }
import ./terrain { Island, MapSize }
import ./wishes { Coast, Peaks, Region, Wishes }

// Draws an island map for a tabletop game, as a PNG.
data Options {
  seed: Text,                // any word, phrase or number
  out: cli.FileOrDash,       // where to write the map
  mountains: Region?,        // where the mountains are, if the seed isn't to choose
  peaks: Peaks = :high,      // how high they are
  coast: Coast = :natural,   // how broken the shore is
  grid: Shape?,              // draw a playing grid
  cells: CellCount?,         // how many of its cells fit across the map (25 by default)
  size: MapSize = 2000,      // the map's width and height
  octaves: OctaveCount = 8,  // how many layers of ever finer detail
} where cells is none or grid is not none, "--cells needs --grid"

Options is cli.Cli {
  seed as "SEED",
  out as "-o --out FILE",
  mountains as "--mountains",
  peaks as "--peaks",
  coast as "--coast",
  grid as "--grid",
  cells as "--cells N",
  size as "--size PIXELS",
  octaves as "--octaves N"
}

fn main() -> u8 {
  options = cli.read<Options>("island") catch e { return cli.report(e) }
  wished = Wishes { coast: options.coast, mountains: options.mountains, peaks: options.peaks }
  map = Picture {
    island: Island(options.seed, options.octaves, wished),
    size: options.size,
    grid: options.grid.map(shape => Grid { shape, cells: options.cells else 25 }),
  }

  output.write(map, options.out.path()) catch e { return io.report(1, "island: {e}") }

  0
}
