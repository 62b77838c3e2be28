test "over a quarter of an ordinary map is known to be open sea" {
  island = Island("skull", 8)
  tiles = List.filled_by(10, i => Strip(island, 2000, 85 + 200 * i, strip_rows).is_open).flatten()
  expect 4 * tiles.count(is_open => is_open[0]) > tiles.size
}
