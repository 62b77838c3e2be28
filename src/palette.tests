fn Color.is_watery(self) -> Bool { Int(@blue) > Int(@red) + 20 }

fn brightness(color: Color) -> Int { Int(color.red) + color.green + color.blue }

test "every depth looks like water, and no height does" {
  expect by_depth.all(color => color.is_watery())
  expect by_height.all(color => color.blue <= color.red)
}

test "sea level is water, and anything above it is land" {
  expect Color.of(color_of(0.0)).is_watery()
  expect not Color.of(color_of(F32.smallest_normal())).is_watery()
}

test "water gets darker with depth, down to the open sea" {
  expect by_depth.map(color => -brightness(color)).is_sorted()
  expect by_depth.last() == open_sea
}

expect color_of(5.0) == color_of(1.0)
