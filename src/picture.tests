import ./wishes { Wishes }

type SmallSize = Int where 3 <= it <= 40

fn tilted(east: F32, south: F32) -> F32 { hill_light(Slope { east, south }, 100) }

test "slopes that face the northwest are lit, and those that face away are in shadow" {
  expect tilted(0.0, 0.0) == 1.0
  expect tilted(0.03, 0.0) > 1.05
  expect tilted(0.0, 0.03) > 1.05
  expect tilted(-0.03, 0.0) < 0.95
  expect tilted(0.0, -0.03) < 0.95
}

test "the west and north sides of a hill are painted lighter than the others" {
  (low, middle, high) = ([F32(0.1); 3], [F32(0.3); 3], [F32(0.5); 3])
  level = paint_row(middle, middle, middle, 3)[1]
  expect paint_row(low, middle, high, 3)[1].green > level.green
  expect paint_row(high, middle, low, 3)[1].green < level.green
  expect paint_row(middle, [0.1, 0.3, 0.5], middle, 3)[1].green > level.green
  expect paint_row(middle, [0.5, 0.3, 0.1], middle, 3)[1].green < level.green
}

test "water looks like water, and land doesn't, on any slope" (
  thousandths: i16,
  east: i16,
  south: i16,
  size: MapSize,
) {
  height = F32(thousandths) / 1000.0
  color = shade(height, Slope { east: F32(east) / 4096.0, south: F32(south) / 4096.0 }, size)
  if height > 0.0 { expect color.blue <= color.red } else { expect color.blue - 20 > color.red }
}

test "bands join with no seam" (seed: Text, wished: Wishes, size: SmallSize, lines: Grid?, at: u8) {
  map = Picture { island: Island(seed, 4, wished), size, grid: lines }
  cut = 1 + Int(at) % (size - 1)
  expect map.paint(0, cut) + map.paint(cut, size) == map.paint(0, size)
}

test "the picture's border is the color of open sea" (seed: Text, wished: Wishes, size: SmallSize) {
  pixels = Picture { island: Island(seed, 4, wished), size }.paint(0, size)
  for i in 0..size {
    for pixel in [i, i * size, i * size + size - 1, (size - 1) * size + i] {
      expect pixels[3 * pixel..3 * pixel + 3] == [0x1b, 0x45, 0x6e]
    }
  }
}

test "a grid changes only its lines, and leaves water and land apart" (seed: Text) {
  bare = Picture { island: Island(seed, 4), size: 30 }
  before = bare.paint(0, 30)
  after = Picture { ..bare, grid: Grid { shape: :square, cells: 3 } }.paint(0, 30)
  for i in 0..900 {
    is_line = i % 10 is 0 | 9 or i / 30 % 10 is 0 | 9
    expect (before[3 * i..3 * i + 3] != after[3 * i..3 * i + 3]) == is_line
    expect (before[3 * i + 2] > before[3 * i]) == (after[3 * i + 2] > after[3 * i])
  }
}
