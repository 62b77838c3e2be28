// Paints an island's map.
import ./palette
import ./terrain { Island, MapSize }

pub data Picture { island: Island, size: MapSize }

// Returns the red, green and blue of each pixel in the rows top..bottom.
pub fn Picture.paint(self, top: Int, bottom: Int) -> List<u8> {
  require 0 <= top < bottom <= @size

  var pixels = List<u8>()
  for row in top..bottom {
    for height in @island.row_heights(@size, row) {
      color = palette.color_of(height)
      pixels.extend([color.red, color.green, color.blue])
    }
  }

  pixels
}
