// The shapes of the digits, as lines and arcs for a round pen to follow, so they're smooth at any
// size. Each touches all four sides of its box, whose top left corner is (0, 0).
pub const width = 4.0
pub const height = 8.0

data Point { x: F64, y: F64 }

inline fn Point.minus(self, other: Point) -> Point { Point { x: @x - other.x, y: @y - other.y } }

inline fn Point.dot(self, other: Point) -> F64 { @x * other.x + @y * other.y }

inline fn Point.length(self) -> F64 { @dot(self).sqrt() }

inline fn Point.times(self, factor: F64) -> Point { Point { x: @x * factor, y: @y * factor } }

// `middle` points from the center to the arc's middle, and `cosine` is that of half its angle. The
// ends are given from the center too.
data Arc { center: Point, radius: F64, middle: Point, cosine: F64, start: Point, end: Point }

type Stroke = line(Point, Point) | arc(Arc)

fn line(from_x: F64, from_y: F64, to_x: F64, to_y: F64) -> Stroke {
  :line(Point { x: from_x, y: from_y }, Point { x: to_x, y: to_y })
}

fn heading(degrees: F64) -> Point {
  Point { x: degrees.to_radians().cos(), y: degrees.to_radians().sin() }
}

// The angles are in degrees, clockwise from the right.
fn arc(x: F64, y: F64, radius: F64, from: F64, to: F64) -> Stroke {
  :arc(Arc {
    center: Point { x, y },
    radius,
    middle: heading((from + to) / 2.0),
    cosine: heading((to - from) / 2.0).x,
    start: heading(from).times(radius),
    end: heading(to).times(radius),
  })
}

const strokes: List<List<Stroke>> = [
  [arc(2, 2, 2, 180, 360), line(4, 2, 4, 6), arc(2, 6, 2, 0, 180), line(0, 6, 0, 2)],
  [line(0.2, 1.5, 2, 0), line(2, 0, 2, 8), line(0, 8, 4, 8)],
  [arc(2, 2, 2, 180, 397), line(3.6, 3.2, 0, 8), line(0, 8, 4, 8)],
  [arc(2, 2, 2, 200, 450), line(1.5, 4, 2, 4), arc(2, 6, 2, 270, 540)],
  [line(1.9, 0, 0, 5.9), line(0, 5.9, 4, 5.9), line(3.1, 3.4, 3.1, 8)],
  [
    line(3.7, 0, 0.3, 0),
    line(0.3, 0, 0.3, 3.3),
    line(0.3, 3.3, 1.65, 3.3),
    arc(1.65, 5.65, 2.35, 270, 450),
    line(1.65, 8, 0, 8),
  ],
  [line(2.7, 0, 0.2, 5.125), arc(2, 6, 2, 0, 360)],
  [line(0, 0, 4, 0), line(4, 0, 1.3, 8)],
  [arc(2, 2, 2, 0, 360), arc(2, 6, 2, 0, 360)],
  [arc(2, 2, 2, 0, 360), line(3.8, 2.875, 1.3, 8)],
]

fn Stroke.distance(self, point: Point) -> F64 {
  match self {
    :line(start, end) => {
      (along, offset) = (end.minus(start), point.minus(start))
      offset.minus(along.times((offset.dot(along) / along.dot(along)).clamp(0.0, 1.0))).length()
    }
    :arc(bow) => {
      offset = point.minus(bow.center)
      if offset.dot(bow.middle) >= bow.cosine * offset.length() {
        (offset.length() - bow.radius).abs()
      } else {
        min(offset.minus(bow.start).length(), offset.minus(bow.end).length())
      }
    }
  }
}

// How far a point is from the pen's path.
pub fn distance(digit: Int, x: F64, y: F64) -> F64 {
  require 0 <= digit <= 9

  var least = F64.infinity()
  for stroke in strokes[digit] { least = min(least, stroke.distance(Point { x, y })) }
  least
}
