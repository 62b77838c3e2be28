// The plain version of the key, which the tests and src/exact hold the command's to. Like
// plain.stet, it shares only data with that code, and the command doesn't use it.
import ./bodies { Body }
import ./grid { Grid, Shape }

// Where a cell's center is, in widths of a cell.
fn center(shape: Shape, column: Int, row: Int) -> (F64, F64) {
  match shape {
    :square => (F64(column) - 0.5, F64(row) - 0.5)
    :hex => (F64(column) - 0.5 * F64(row % 2), (1.5 * F64(row) - 0.5) / 3.0.sqrt())
  }
}

// The name of the cell whose center is nearest to a pixel's.
pub fn name_at(grid: Grid, size: Int, column: Int, row: Int) -> Int {
  x = (F64(column) + 0.5) * F64(grid.cells) / F64(size)
  y = (F64(row) + 0.5) * F64(grid.cells) / F64(size)
  rows_down = if grid.shape is :hex { y * 2.0 / 3.0.sqrt() } else { y }
  (west, north) = (x.to_int_clamped(0, 99), rows_down.to_int_clamped(0, 99))
  var name = 0, least = F64.infinity()
  for down in north..north + 3 {
    for across in west..west + 3 {
      (center_x, center_y) = center(grid.shape, across, down)
      squared = (x - center_x) * (x - center_x) + (y - center_y) * (y - center_y)

      // A tie goes to the later one, which is east or south.
      if squared <= least { (name, least) = (100 * across + down, squared) }
    }
  }

  name
}

// Returns the pixels that are joined to `start`, and marks them as seen.
fn flood(heights: [F32], size: Int, start: Int, edit is_seen: [Bool]) -> List<Int> {
  is_land = heights[start] > 0.0
  var found: List<Int> = [start], done = 0
  is_seen[start] = true
  while done < found.size {
    (x, y) = (found[done] % size, found[done] / size)
    done += 1
    for row in max(y - 1, 0)..min(y + 2, size) {
      for column in max(x - 1, 0)..min(x + 2, size) {
        next = row * size + column
        is_joined = (heights[next] > 0.0) == is_land and (is_land or row == y or column == x)
        if is_joined and not is_seen[next] {
          is_seen[next] = true
          found.push(next)
        }
      }
    }
  }

  found
}

// Returns each pixel's body, in reading order.
pub fn bodies_of(heights: [F32], size: Int) -> List<Body> {
  var is_seen = List.filled(heights.size, false), result = List.filled(heights.size, Body.pond)
  var isles = List<List<Int>>()
  for start, height in heights {
    if is_seen[start] { continue }
    pixels = flood(heights, size, start, edit is_seen)
    if height > 0.0 {
      isles.push(pixels)
    } else if pixels.any(at => [at % size, at / size].any(i => i == 0 or i == size - 1)) {
      for at in pixels { result[at] = :sea }
    } else if pixels.size >= 100 {
      for at in pixels { result[at] = :lake }
    }
  }

  for i, isle in isles {
    larger = isles.count(other => other.size > isle.size)
    equal_and_earlier = isles[..i].count(other => other.size == isle.size)
    for at in isle { result[at] = :isle(1 + larger + equal_and_earlier) }
  }

  result
}
