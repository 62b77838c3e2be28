// Draws five digits side by side, two characters to a unit.
fn sketch(first: Int) -> Text {
  List
    .filled_by(9, row => {
      marks = List.filled_by(60, i => {
        if distance(first + i / 12, F64(i % 12) / 2.0, F64(row)) < 0.45 { "#" } else { "." }
      })

      marks.join("")
    })
    .join("\n")
}

test "the digits look like themselves" {
  expect sketch(0) == """
    ..#####........##.........#####.......#####........##.......
    ##.....##....####.......##.....##...##.....##......##.......
    #.......#.......#.......#.......#...........#.....##........
    #.......#.......#..............##..........##....##...#.....
    #.......#.......#............###.......####......##...##....
    #.......#.......#...........##.............##...##....##....
    #.......#.......#.........###.......#.......#...#########...
    ##.....##.......#........##.........##.....##.........##....
    ..#####.....#########...#########.....#####...........##....
    """
  expect sketch(5) == """
    #########........##.....#########.....#####.......#####.....
    ##..............##.............##...##.....##...##.....##...
    ##.............##.............##....#.......#...#.......#...
    ######........##..............#.....##.....##...##.....##...
    ......##.....######..........##.......#####.......######....
    .......##...##.....##.......##......##.....##........##.....
    ........#...#.......#.......#.......#.......#.......##......
    ......###...##.....##......##.......##.....##......##.......
    #######.......#####.......##..........#####.......##........
    """
}

test "each digit touches all four sides of its box, and stays inside" {
  for digit in 0..10 {
    for outside in [
      List.filled_by(801, i => distance(digit, -1.0, F64(i) / 100.0)),
      List.filled_by(801, i => distance(digit, width + 1.0, F64(i) / 100.0)),
      List.filled_by(401, i => distance(digit, F64(i) / 100.0, -1.0)),
      List.filled_by(401, i => distance(digit, F64(i) / 100.0, height + 1.0)),
    ] {
      expect outside.all(away => away > 0.999) and outside.any(away => away < 1.001)
    }
  }
}

// A jump would show as a notch in a large digit's edge.
test "the distance changes no faster than the point moves" (x: u8, y: u8) {
  (across, down) = (F64(x) / 32.0 - 2.0, F64(y) / 20.0 - 2.0)
  for digit in 0..10 {
    here = distance(digit, across, down)
    expect distance(digit, across + 0.04, down).is_near(here, 0.0401)
    expect distance(digit, across, down + 0.05).is_near(here, 0.0501)
  }
}
