// Finds a map's sea, lakes and isles.
import graph { UnionFind }
import ./sea { Sea }

const least_lake = 100  // pixels

// A pond is water that's neither sea nor lake. Isles are numbered from 1, most pixels first.
pub type Body = sea | lake | pond | isle(Int)

// Each pixel has the place of its body in `bodies`.
pub type Bodies { places: List<Size>, bodies: List<Body> }

// Pixels are numbered in reading order, from 0.
pub fn Bodies.at(self, pixel: Int) -> Body { @bodies[@places[pixel]] }

// Returns, for each pixel, the first pixel of its body.
fn first_pixels(heights: [F32], size: Size, sea: Sea) -> List<Size> {
  var joined = UnionFind.new()
  for row in 0..size {
    for column in 0..size {
      (pixel, above) = (row * size + column, (row - 1) * size + column)
      is_land = sea.is_land(heights[pixel])
      if column > 0 and sea.is_land(heights[pixel - 1]) == is_land {
        _ = joined.union(pixel - 1, pixel)
      }

      if row == 0 { continue }

      // Land also joins by corners.
      reach = Int(is_land)
      for other in above - min(reach, column)..=above + min(reach, size - 1 - column) {
        if sea.is_land(heights[other]) == is_land { _ = joined.union(other, pixel) }
      }
    }
  }

  joined.labels(heights.size)
}

data Extent { is_land: Bool, pixels: Int = 0, touches_border: Bool = false }

// `heights` are those of a map that's `size` pixels square, in reading order.
pub fn find(heights: [F32], size: Size, sea: Sea) -> Bodies {
  require heights.size == size * size

  // Each first pixel's number gives way to its body's place, in the order that they're met.
  var places = first_pixels(heights, size, sea), extents = List<Extent>()
  for pixel, height in heights {
    if places[pixel] == pixel {
      places[pixel] = extents.size
      extents.push(Extent { is_land: sea.is_land(height) })
    } else {
      places[pixel] = places[places[pixel]]
    }

    extents[places[pixel]].pixels += 1
  }

  for i in 0..size {
    for pixel in [i, i * size, i * size + size - 1, (size - 1) * size + i] {
      extents[places[pixel]].touches_border = true
    }
  }

  Bodies { places, bodies: classify(extents) }
}

fn classify(extents: [Extent]) -> List<Body> {
  var bodies = List<Body>(), isles = List<Int>()
  for place, extent in extents {
    if extent.is_land { isles.push(place) }
    bodies.push(
      if extent.touches_border { :sea } else if extent.pixels >= least_lake { :lake } else { :pond }
    )
  }

  isles.sort_by(place => (-extents[place].pixels, place))
  for rank, place in isles { bodies[place] = :isle(rank + 1) }
  bodies
}
