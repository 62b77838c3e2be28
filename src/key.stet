// The key for a hex crawl: a line of CSV about each cell that holds land or lake.
import ./bodies { Body }
import ./cells { NamedGrid }
import ./terrain { Island, MapSize }

// The key describes the map of this size, whatever size is drawn.
pub const map_size = 2000

// An F64 holds the product exactly.
fn feet(height: F32) -> Int {
  (10_000.0 * F64(height)).ceil().to_int() else panic("a height is near 1 at most")
}

type Kind = beach | plains | forest | hills | mountains | snow

table kind_at(feet: Int) -> Kind {
  1..=130     => :beach
  131..=900   => :plains
  901..=2400  => :forest
  2401..=4200 => :hills
  4201..=7200 => :mountains
  else        => :snow
}

// What a cell holds. The counts are of pixels.
data Contents {
  pixels: Int = 0,
  land: Int = 0,
  summit: Int = 0,
  by_kind: [Int; 6] = [0; 6],
  by_isle: Map<Int, Int> = Map(),
  has_sea: Bool = false,
  has_lake: Bool = false,
}

fn Contents.add(edit self, height: F32, body: Body) {
  @pixels += 1
  if height > 0.0 {
    @land += 1
    @summit = max(@summit, feet(height))
    @by_kind[Int(kind_at(feet(height)))] += 1
  }

  match body {
    :sea => @has_sea = true
    :lake => @has_lake = true
    :pond => {}
    :isle(number) => @by_isle.increment(number)
  }
}

table water(has_sea: Bool, has_lake: Bool) -> Str {
  true  | true  => "both"
  true  | false => "sea"
  false | true  => "lake"
  false | false => "none"
}

// The columns that come after the cell's name.
fn Contents.columns(self) -> Text {
  held = water(@has_sea, @has_lake)
  if @land == 0 { return "water,0,,{held}," }

  kind = Kind.all.max_by(each => (@by_kind[Int(each)], Int(each))) else panic("there are kinds")
  isle =
    @by_isle.entry_list().min_by(each => (-each.value, each.key)) else panic("land is on an isle")
  "{kind.name},{(100 * @land).ceil_div(@pixels)},{@summit},{held},{isle.key}"
}

// Returns what each cell holds, by its name.
fn survey(grid: NamedGrid, size: MapSize, heights: [F32]) -> List<Contents> {
  found = bodies.find(heights, size)
  var by_name = List.filled(10_000, Contents {})
  for pixel, height in heights {
    name = cells.cell_at(grid, size, pixel % size, pixel / size).name()
    by_name[name].add(height, found.at(pixel))
  }

  by_name
}

// `heights` are those of a map that's `size` pixels square, in reading order.
fn text_of(grid: NamedGrid, size: MapSize, heights: [F32]) -> Text {
  var csv = "cell,terrain,land,summit,water,isle\n"
  for name, contents in survey(grid, size, heights) {
    if contents.land > 0 or contents.has_lake {
      csv.add("{name.zero_pad(4)},{contents.columns()}\n")
    }
  }

  csv
}

pub fn text(island: Island, grid: NamedGrid, size: MapSize) -> Text {
  text_of(grid, size, island.heights(size, 0, size).join([]))
}
