// The key for a hex crawl: a line of CSV about each cell that holds land or lake.
import ./bodies { Body }
import ./cells { Name, NamedGrid }
import ./grid { Grid }
import ./sea { Sea, SeaLevel, feet, is_above }
import ./strips
import ./terrain { Island, MapSize }

// The key describes the map of this size, whatever size is drawn.
pub const map_size = 2000

type Kind = beach | plains | forest | hills | mountains | snow

table kind_at(feet: Int) -> Kind {
  ..=130      => :beach
  131..=900   => :plains
  901..=2400  => :forest
  2401..=4200 => :hills
  4201..=7200 => :mountains
  else        => :snow
}

// What a cell holds. The counts are of pixels.
data Contents {
  pixels: Int = 0,
  land: Int = 0,
  summit: Int = Int.min_value(),
  by_kind: [Int; 6] = [0; 6],
  by_isle: Map<Int, Int> = Map(),
  has_sea: Bool = false,
  has_lake: Bool = false,
}

fn Contents.add(edit self, height: F32, body: Body, sea: Sea) {
  claim @pixels == old @pixels + 1 and @land == old @land + Int(sea.is_land(height))

  @pixels += 1
  if sea.is_land(height) {
    @land += 1
    @summit = max(@summit, feet(height))
    @by_kind[Int(kind_at(feet(height)))] += 1
  }

  match body {
    :sea => @has_sea = true
    :lake => @has_lake = true
    :pond => {}
    :isle(number) => @by_isle.increment(number)
  }
}

table water(has_sea: Bool, has_lake: Bool) -> Str {
  true  | true  => "both"
  true  | false => "sea"
  false | true  => "lake"
  false | false => "none"
}

// The columns that come after the cell's name.
fn Contents.columns(self) -> Text {
  held = water(@has_sea, @has_lake)
  if @land == 0 { return "water,0,,{held}," }

  kind = Kind.all.max_by(each => (@by_kind[Int(each)], Int(each))) else panic("there are kinds")
  isle =
    @by_isle.entry_list().min_by(each => (-each.value, each.key)) else panic("land is on an isle")
  "{kind.name},{(100 * @land).ceil_div(@pixels)},{@summit},{held},{isle.key}"
}

// Pixels are numbered in reading order, from 0.
spec fn is_in_cell(grid: Grid, size: MapSize, name: Int, pixel: Int) -> Bool {
  opaque
  cells.holds(grid, size, name, pixel % size, pixel / size)
}

// Whether a cell's counts are right for the pixels before `end`.
spec fn Contents.has_counted(
  self,
  grid: Grid,
  size: MapSize,
  name: Int,
  heights: [F32],
  level: SeaLevel,
  end: Int,
) -> Bool {
  0 <= end <= heights.size
    and @pixels == range_list(0, end).count(pixel => is_in_cell(grid, size, name, pixel))
    and @land == range_list(0, end)
      .count(pixel => is_in_cell(grid, size, name, pixel) and is_land_pixel(heights, level, pixel))
}

spec fn is_land_pixel(heights: [F32], level: SeaLevel, pixel: Int) -> Bool {
  heights.get(pixel) is some(height) and is_above(height, level)
}

// Returns what each cell holds, by its name.
fn count_cells(grid: NamedGrid, size: MapSize, heights: [F32], level: SeaLevel) -> List<Contents> {
  claim result.size == 10_000
  claim every name in 0..10_000 {
    result[name].has_counted(grid, size, name, heights, level, heights.size)
  }

  claim every pixel in 0..heights.size {
    if is_land_pixel(heights, level, pixel) {
      any name in 0..10_000 {
        is_in_cell(grid, size, name, pixel) and result[name].land > 0
      }
    }
  }

  sea = Sea(level)
  found = bodies.find(heights, size, sea)
  var by_name = List.filled(10_000, Contents {})
  for pixel, height in heights {
    invariant every name in 0..10_000 {
      by_name[name].has_counted(grid, size, name, heights, level, pixel)
    }

    invariant every done in 0..pixel {
      if is_land_pixel(heights, level, done) {
        any name in 0..10_000 {
          is_in_cell(grid, size, name, done) and by_name[name].land > 0
        }
      }
    }

    own = cells.cell_at(grid, size, pixel % size, pixel / size).name()
    prove every name in 0..10_000 { is_in_cell(grid, size, name, pixel) == (name == own) }
    prove sea.is_land(height) == is_land_pixel(heights, level, pixel)
    prove range_list(0, pixel + 1) == range_list(0, pixel) + [pixel]
    by_name[own].add(height, found.at(pixel), sea)
  }

  by_name
}

data Line { name: Name, contents: Contents }

// `heights` are those of a map that's `size` pixels square, in reading order.
fn lines(grid: NamedGrid, size: MapSize, heights: [F32], level: SeaLevel) -> List<Line> {
  // Every pixel of land is in a line's cell, no cell has two lines, and each counts just its own.
  claim every pixel in 0..heights.size {
    if is_land_pixel(heights, level, pixel) {
      any line in result { is_in_cell(grid, size, line.name, pixel) }
    }
  }

  claim every i in 1..result.size { result[i - 1].name < result[i].name }
  claim every line in result {
    line.contents.has_counted(grid, size, line.name, heights, level, heights.size)
  }

  by_name = count_cells(grid, size, heights, level)
  var listed = List<Line>()
  for name, contents in by_name {
    invariant every line in listed { line.name < name }
    invariant every done in 0..name {
      if by_name[done].land > 0 {
        any line in listed { line.name == done }
      }
    }

    if contents.land > 0 or contents.has_lake { listed.push(Line { name, contents }) }
  }

  listed
}

fn text_of(grid: NamedGrid, size: MapSize, heights: [F32], level: SeaLevel) -> Text {
  var csv = "cell,terrain,land,summit,water,isle\n"
  for line in lines(grid, size, heights, level) {
    csv.add("{line.name.zero_pad(4)},{line.contents.columns()}\n")
  }

  csv
}

pub fn text(island: Island, grid: NamedGrid, size: MapSize, level: SeaLevel) -> Text {
  text_of(grid, size, strips.heights_of(island, size, 0, size).join([]), level)
}
