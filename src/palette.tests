fn Color.is_watery(self) -> Bool { Int(@blue) > Int(@red) + 20 }

fn brightness(color: Color) -> Int { Int(color.red) + color.green + color.blue }

test "every depth looks like water, and no height does" {
  expect by_depth.all(color => color.is_watery())
  expect by_height.all(color => color.blue <= color.red)
}

test "sea level is water, and anything above it is land" {
  expect Color.of(color_of(0.0, Sea(0))).is_watery()
  expect not Color.of(color_of(F32.smallest_normal(), Sea(0))).is_watery()
}

test "water gets darker with depth, down to the open sea" {
  expect by_depth.map(color => -brightness(color)).is_sorted()
  expect by_depth.last() == open_sea
}

test "at every sea level, water runs from surf at the shore to open sea at the floor" {
  for level in -9000..=9000 {
    sea = Sea(level)
    expect color_of(sea.surface, sea) == by_depth[0].pixel()
    expect color_of(sea_floor, sea) == open_sea.pixel()
  }
}

test "land that stays dry keeps its color, and bared sea bed has the beach's" {
  expect color_of(0.18, Sea(each(-9000, 1799))) == color_of(0.18, Sea(0))
  expect color_of(each(F32(0), -0.01, -0.89), Sea(-9000)) == rgb(0xe6d7a3).pixel()
}

expect color_of(5.0, Sea(0)) == color_of(1.0, Sea(0))
