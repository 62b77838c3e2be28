import random
import ./grid { Shape }
import ./noise { OctaveCount }
import ./picture { Picture }
import ./plain_key
import ./wishes { Wishes }

test "each kind goes up to and includes its limit" {
  for i, limit in [130, 900, 2400, 4200, 7200] {
    expect (kind_at(limit), kind_at(limit + 1)) == (Kind.all[i], Kind.all[i + 1])
  }
}

// The key's lines for squares over a map whose heights are `height(column, row)`.
fn lines_of(
  across: Int,
  size: MapSize,
  height: fn(Int, Int) -> F32,
  level: SeaLevel = 0,
) -> List<Text> {
  heights = List.filled_by(size * size, at => height(at % size, at / size))
  csv = text_of(Grid { shape: :square, cells: across }, size, heights, level)
  csv.lines()[1..].map(line => "{line}")
}

test "a map with no land has only the header" {
  expect text(Island("skull", 8), Grid { shape: :hex, cells: 80 }, 2, 0)
    == "cell,terrain,land,summit,water,isle\n"
}

test "one pixel of land is 1%, and all but one is 100%" {
  expect lines_of(1, 20, (x, y) => if (x, y) == (3, 3) { 1e-9 } else { 0.0 })
    == ["0101,beach,1,1,sea,1"]
  expect lines_of(1, 20, (x, y) => if (x, y) == (3, 3) { 0.0 } else { 0.5 })
    == ["0101,mountains,100,5000,none,1"]
}

test "a tie goes to the higher kind, and to the lower isle" {
  // The eastern isle is the larger, though 0101 has one pixel of each.
  height_of = [[F32(0.75), 0.0, 0.0, 0.0], [0.0, 0.0, 0.0625, 0.0625]]
  expect lines_of(2, 6, (x, y) => if x < 4 and y < 2 { height_of[y][x] } else { 0.0 })
    == ["0101,snow,23,7500,sea,1", "0201,plains,12,625,sea,1"]
}

test "a cell with lake and no land has a line, and one with only a pond doesn't" {
  lake = lines_of(3, 12, (x, y) => if x is 0 | 11 or y is 0 | 11 { 0.25 } else { -0.5 })
  expect lake[3..5] == ["0201,hills,25,2500,lake,1", "0202,water,0,,lake,"]
  pond = lines_of(3, 9, (x, y) => if x is 0 | 8 or y is 0 | 8 { 0.25 } else { -0.5 })
  expect pond[3..5] == ["0201,hills,34,2500,none,1", "0203,hills,34,2500,none,1"]
}

test "bared sea bed is beach, and its summit may be 0 or below" {
  (height, summit) = each((F32(-0.00123), "-12"), (F32(-1e-9), "0"), (F32(-0.5), "-5000"))
  expect lines_of(1, 20, (x, y) => if (x, y) == (3, 3) { height } else { -1.0 }, level: -5001)
    == ["0101,beach,1,{summit},sea,1"]
}

test "isles part and drown as the sea rises, and their heights stay as they were" {
  ridge = [F32(-1), 0.25, 0.0625, 0.5, 0.5, -1.0]
  (level, expected) = each(
    (624, "0101,hills,23,2500,sea,1 0201,mountains,23,5000,sea,1"),
    (625, "0101,hills,12,2500,sea,2 0201,mountains,23,5000,sea,1"),
    (4999, "0201,mountains,23,5000,sea,1"),
    (5000, ""),
  )
  expect lines_of(2, 6, (x, y) => if y == 1 { ridge[x] } else { -1.0 }, level).join(" ") == expected
}

type SmallSize = Int where 2 <= it <= 30
type FewCells = Int where 1 <= it <= 12
type Percent = Int where 0 <= it <= 100

// With few pixels in a cell there are ties, and a wall makes lakes.
test "the key to scattered land is the plain version's" (
  shape: Shape,
  across: FewCells,
  size: SmallSize,
  land: Percent,
  seed: u64,
  moved: SeaLevel?,
) {
  level = moved else 0
  var rng = random.new(seed), heights = List<F32>()
  wall = rng.below(size)
  for pixel in 0..size * size {
    is_wall = [pixel % size, pixel / size].any(i => i == wall or i == size - 1)
    height = F32(rng.float())
    rise = if is_wall or rng.below(100) < land { height * height } else { -height }
    heights.push(F32(level) / 10_000.0 + rise)
  }

  grid = Grid { shape, cells: across }
  expect text_of(grid, size, heights, level) == plain_key.text_of(grid, size, heights, level)
}

test "an island's key is the plain version's" (
  seed: Text,
  octaves: OctaveCount,
  wished: Wishes,
  grid: NamedGrid,
  size: SmallSize,
  moved: SeaLevel?,
) {
  (island, level) = (Island(seed, octaves, wished), moved else 0)
  expect text(island, grid, size, level) == plain_key.text(island, grid, size, level)
}

test "the cells that are painted with land have a summit, and no others" (
  seed: Text,
  grid: NamedGrid,
  size: SmallSize,
  moved: SeaLevel?,
) {
  (island, sea_level) = (Island(seed, 4), moved else 0)
  var painted = Set<Text>()
  for pixel, color in Picture { island, size, sea_level }.paint(0, size).chunks(3) {
    name = plain_key.name_at(grid, size, pixel % size, pixel / size)
    if color[2] <= color[0] { painted.add(name.zero_pad(4)) }
  }

  csv = text(island, grid, size, sea_level)
  expect csv.lines()[1..].filter_map(line => {
    if line.contains(",water,") { none } else { some("{line[..4]}") }
  }) == painted.keys().sorted()
}
