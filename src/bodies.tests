import random
import ./plain_key
import ./sea { SeaLevel }

// Takes rows with # for land, and shows each pixel as ~ (sea), L (lake), . (pond) or its isle.
fn sketch(rows: [Str]) -> List<Text> {
  heights = rows.join("").bytes.map(c => if c == '#' { F32(0.1) } else { F32(0) })
  found = find(heights, rows.size, Sea(0))
  List.filled_by(rows.size, row => {
    List
      .filled_by(rows.size, column => match found.at(row * rows.size + column) {
        :sea => "~"
        :lake => "L"
        :pond => "."
        :isle(number) => "{number}"
      })
      .join("")
  })
}

test "land joins by its corners, and water doesn't" {
  expect sketch([".#.", "#.#", ".#."]) == ["~1~", "1.1", "~1~"]
}

test "nothing joins around the map's edge" {
  expect sketch(["#.#", "#.#", "..#"]) == ["2~1", "2~1", "~~1"]
}

test "larger isles come first, and equal ones in reading order" {
  expect sketch(["....#", "#...#", "#....", ".....", ".###."])
    == ["~~~~2", "3~~~2", "3~~~~", "~~~~~", "~111~"]
}

test "enclosed water is a lake from 100 pixels on, and an isle in it is its own" {
  (wall, open) = ("############", "#..........#")
  var rows = List.filled_by(12, row => if row is 0 | 11 { wall } else { open })
  expect sketch(rows)[5] == "1LLLLLLLLLL1"
  rows[5] = "#....#.....#"
  expect sketch(rows)[5] == "1....2.....1"
}

type Side = Int where 1 <= it <= 24
type Percent = Int where 0 <= it <= 100

test "each pixel has the plain version's body" (
  size: Side,
  land: Percent,
  is_walled: Bool,
  seed: u64,
  level: SeaLevel,
) {
  var rng = random.new(seed), heights = List<F32>()
  for pixel in 0..size * size {
    is_wall = is_walled and [pixel % size, pixel / size].any(i => i == 0 or i == size - 1)
    rise: F32 = if is_wall or rng.below(100) < land { 0.1 } else { -0.1 }
    heights.push(F32(level) / 10_000.0 + rise)
  }

  found = find(heights, size, Sea(level))
  expect List.filled_by(heights.size, pixel => found.at(pixel))
    == plain_key.bodies_of(heights, size, level)
}
