// Why the open sea's color reaches the border's bytes.
part of picture

// Whether the pixels that showed bare open sea still show it, under a grid.
spec fn keeps_sea(bare: Pixels, heights: Lanes, inked: Pixels) -> Bool {
  every k in 0..lanes {
    if heights[k] == sea_floor and bare[k] == palette.open_sea.pixel() {
      is_sea_pixel(inked[k], true)
    }
  }
}

proof fn channels_are_bytes(red: u32, green: u32, blue: u32) {
  require red < 256, green < 256, blue < 256

  spec pixel = red | (green << 8) | (blue << 16)
  claim u8.wrap(pixel) == red and u8.wrap(pixel >> 8) == green and u8.wrap(pixel >> 16) == blue
}

proof fn sea_shows_through(share: F32) {
  claim if -0.001 <= share <= 0.301 {
    is_sea_pixel(palette.mix(palette.open_sea.pixel(), water_grid_ink.pixel(), share), true)
  }

  if -0.001 <= share <= 0.301 {
    red = (27.0 + 173.0 * share + 0.5).to_int_clamped(0, 255)
    green = (69.0 + 161.0 * share + 0.5).to_int_clamped(0, 255)
    blue = (110.0 + 135.0 * share + 0.5).to_int_clamped(0, 255)
    prove is_sea_channel(red, 0, true)
    prove is_sea_channel(green, 1, true)
    prove is_sea_channel(blue, 2, true)
    prove palette.mix(palette.open_sea.pixel(), water_grid_ink.pixel(), share)
      == u32(red) | (u32(green) << 8) | (u32(blue) << 16)
    channels_are_bytes(u32(red), u32(green), u32(blue))
  }
}

// Whether the row that starts at `start` has kept its first `left` pixels, and then has these.
spec fn is_stored(
  before: [u8],
  now: [u8],
  start: Int,
  left: Int,
  pixels: Pixels,
  count: Int,
) -> Bool {
  0 <= start
    and 0 <= left
    and 0 <= count <= lanes
    and start + 3 * (left + count) <= now.size
    and now.size == before.size
    and (every i in start..start + 3 * left { now[i] == before[i] })
    and every i in 0..3 * count {
      now[start + 3 * left + i] == u8.wrap(pixels[i / 3] >> (8 * (i % 3)))
    }
}

spec fn Picture.has_sea_colors(self, pixels: Pixels, left: Int, row: Int) -> Bool {
  every k in 0..lanes {
    if is_border(left + k, @size) or is_border(row, @size) {
      is_sea_pixel(pixels[k], @grid is not none)
    }
  }
}

proof fn border_grows(
  map: Picture,
  before: [u8],
  now: [u8],
  start: Int,
  row: Int,
  left: Int,
  pixels: Pixels,
) {
  require map.shows_open_border(before, start, row, left), map.has_sea_colors(pixels, left, row)
  require is_stored(before, now, start, left, pixels, min(lanes, map.size - left))
  claim map.shows_open_border(now, start, row, min(left + lanes, map.size))
}
