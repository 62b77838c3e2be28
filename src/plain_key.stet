// The plain version of the key, which the tests and src/exact hold the command's to. Like
// plain_heights.stet, it shares only data with that code, and the command doesn't use it.
import ./bodies { Body }
import ./grid { Grid, Shape }
import ./plain_heights
import ./terrain { Island, MapSize }

// Where a cell's center is, in widths of a cell.
pub fn center(shape: Shape, column: Int, row: Int) -> (F64, F64) {
  match shape {
    :square => (F64(column) - 0.5, F64(row) - 0.5)
    :hex => (F64(column) - 0.5 * F64(row % 2), (1.5 * F64(row) - 0.5) / 3.0.sqrt())
  }
}

// The name of the cell whose center is nearest to a pixel's.
pub fn name_at(grid: Grid, size: Int, column: Int, row: Int) -> Int {
  x = (F64(column) + 0.5) * F64(grid.cells) / F64(size)
  y = (F64(row) + 0.5) * F64(grid.cells) / F64(size)
  rows_down = if grid.shape is :hex { y * 2.0 / 3.0.sqrt() } else { y }
  (west, north) = (x.to_int_clamped(0, 99), rows_down.to_int_clamped(0, 99))
  var name = 0, least = F64.infinity()
  for down in north..north + 3 {
    for across in west..west + 3 {
      (center_x, center_y) = center(grid.shape, across, down)
      squared = (x - center_x) * (x - center_x) + (y - center_y) * (y - center_y)

      // A tie goes to the later one, which is east or south.
      if squared <= least { (name, least) = (100 * across + down, squared) }
    }
  }

  name
}

// It counts up to the answer, from a foot or two below.
fn feet(height: F32) -> Int {
  var feet = (height * 10_000.0).to_int_clamped(-1_000_000, 1_000_000) - 1
  while F64(feet) < F64(height) * 10_000.0 { feet += 1 }
  feet
}

pub fn is_dry(height: F32, level: Int) -> Bool { feet(height) > level }

// Returns the pixels that are joined to `start`, and marks them as seen.
fn flood(heights: [F32], size: Int, level: Int, start: Int, edit is_seen: [Bool]) -> List<Int> {
  is_land = is_dry(heights[start], level)
  var found: List<Int> = [start], done = 0
  is_seen[start] = true
  while done < found.size {
    (x, y) = (found[done] % size, found[done] / size)
    done += 1
    for row in max(y - 1, 0)..min(y + 2, size) {
      for column in max(x - 1, 0)..min(x + 2, size) {
        next = row * size + column
        is_joined = is_dry(heights[next], level) == is_land and (is_land or row == y or column == x)
        if is_joined and not is_seen[next] {
          is_seen[next] = true
          found.push(next)
        }
      }
    }
  }

  found
}

// Returns each pixel's body, in reading order.
pub fn bodies_of(heights: [F32], size: Int, level: Int) -> List<Body> {
  var is_seen = List.filled(heights.size, false), result = List.filled(heights.size, Body.pond)
  var isles = List<List<Int>>()
  for start, height in heights {
    if is_seen[start] { continue }
    pixels = flood(heights, size, level, start, edit is_seen)
    if is_dry(height, level) {
      isles.push(pixels)
    } else if pixels.any(at => [at % size, at / size].any(i => i == 0 or i == size - 1)) {
      for at in pixels { result[at] = :sea }
    } else if pixels.size >= 100 {
      for at in pixels { result[at] = :lake }
    }
  }

  for i, isle in isles {
    larger = isles.count(other => other.size > isle.size)
    equal_and_earlier = isles[..i].count(other => other.size == isle.size)
    for at in isle { result[at] = :isle(1 + larger + equal_and_earlier) }
  }

  result
}

// Each kind, and the feet that it's above.
const kinds: List<(Text, Int)> = [
  ("beach", -10_000),
  ("plains", 130),
  ("forest", 900),
  ("hills", 2400),
  ("mountains", 4200),
  ("snow", 7200),
]

fn line(name: Int, heights: [F32], bodies: [Body], level: Int) -> Text {
  land = heights.filter(height => is_dry(height, level)).map(feet)
  (has_sea, has_lake) = (bodies.has(:sea), bodies.has(:lake))
  if land.is_empty() and not has_lake { return "" }
  water = ["none", "sea", "lake", "both"][Int(has_sea) + 2 * Int(has_lake)]
  summit = land.max() else return "{name.zero_pad(4)},water,0,,{water},\n"

  var terrain = "", most = 0
  for i, (kind, above) in kinds {
    count = land.count(at => at > above and (i == kinds.size - 1 or at <= kinds[i + 1].1))
    if count >= most { (terrain, most) = (kind, count) }
  }

  var percent = 0
  while percent * heights.size < 100 * land.size { percent += 1 }

  numbers = bodies.filter_map(body => if body is :isle(number) { some(number) } else { none })
  var isle = 0, largest = 0
  for number in Set.of(numbers).keys().sorted() {
    count = numbers.count(other => other == number)
    if count > largest { (isle, largest) = (number, count) }
  }

  "{name.zero_pad(4)},{terrain},{percent},{summit},{water},{isle}\n"
}

// The key of a map that's `size` pixels square, with these heights in reading order.
pub fn text_of(grid: Grid, size: Int, heights: [F32], level: Int) -> Text {
  bodies = bodies_of(heights, size, level)
  var by_name = Map<Int, List<Int>>(), csv = "cell,terrain,land,summit,water,isle\n"
  for at in 0..heights.size {
    by_name.get_or_insert(name_at(grid, size, at % size, at / size), []).push(at)
  }

  for name in by_name.keys().sorted() {
    pixels = by_name.get(name) else panic("it's one of the keys")
    csv.add(line(name, pixels.map(at => heights[at]), pixels.map(at => bodies[at]), level))
  }

  csv
}

pub fn text(island: Island, grid: Grid, size: MapSize, level: Int) -> Text {
  heights =
    List.filled_by(size * size, at => plain_heights.height(island, size, at % size, at / size))
  text_of(grid, size, heights, level)
}
