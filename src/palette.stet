// The color of each height.
import ./sea { Sea }
import ./tables
import ./terrain { sea_floor }

pub data Color { red: u8, green: u8, blue: u8 }

fn rgb(hex: Int) -> Color {
  Color { red: u8(hex >> 16), green: u8.wrap(hex >> 8), blue: u8.wrap(hex) }
}

// A color in one lane of a vector. Its lowest byte is red, and then come green and blue.
pub type Pixel = u32

pub inline fn Color.pixel(self) -> Pixel { u32(@red) | (u32(@green) << 8) | (u32(@blue) << 16) }

pub fn Color.of(pixel: Pixel) -> Color {
  Color { red: u8.wrap(pixel), green: u8.wrap(pixel >> 8), blue: u8.wrap(pixel >> 16) }
}

// Whether a painted pixel is water, for code that no longer has its height. This is safe because
// each color of water below has far more blue than red, and none of land has more. Shading scales
// both alike, and each ink leans the way that its ground does. palette.tests and picture.tests
// check that for every depth and height.
pub inline fn Color.shows_water(self) -> Bool { @blue > @red }

// Returns the pixel whose channels are `f(shift)`, rounded.
inline fn pixel_by(f: fn(Shift) -> F32) -> Pixel {
  rounded(f(0)) | (rounded(f(8)) << 8) | (rounded(f(16)) << 16)
}

type Shift = Int where 0 <= it <= 16

inline fn rounded(value: F32) -> u32 { u32((value + 0.5).to_int_clamped(0, 255)) }

inline fn channel(pixel: Pixel, shift: Shift) -> F32 { F32(i32((pixel >> shift) & 255)) }

// Returns the color that's `share` of the way from one to the other.
pub inline fn mix(from: Pixel, to: Pixel, share: F32) -> Pixel {
  pixel_by(shift => channel(from, shift) + (channel(to, shift) - channel(from, shift)) * share)
}

pub inline fn lit(pixel: Pixel, light: F32) -> Pixel {
  pixel_by(shift => channel(pixel, shift) * light)
}

const ramp_steps = 1024

data Stop { at: F32, color: Color }

// Returns the colors from 0 to 1 in small steps. The stops have to be in order, and span that.
fn ramp(stops: [Stop]) -> List<Color> {
  List.filled_by(ramp_steps + 1, step => {
    at = F32(step) / F32(ramp_steps)
    next = stops[1..].find_where(stop => stop.at >= at) else panic("the last stop is at 1")
    (low, high) = (stops[next], stops[next + 1])
    Color.of(mix(low.color.pixel(), high.color.pixel(), (at - low.at) / (high.at - low.at)))
  })
}

pub const open_sea = Color { red: 0x1b, green: 0x45, blue: 0x6e }

pub const by_depth: List<Color> = ramp([
  Stop { at: 0.0, color: rgb(0xb4e6dc) },   // surf
  Stop { at: 0.04, color: rgb(0x7fd0ce) },  // shallows
  Stop { at: 0.18, color: rgb(0x4aabc0) },
  Stop { at: 0.3, color: rgb(0x2f7fa6) },  // the edge of the shelf
  Stop { at: 0.55, color: rgb(0x225c88) },
  Stop { at: 1.0, color: open_sea },
])

pub const by_height: List<Color> = ramp([
  Stop { at: 0.0, color: rgb(0xe6d7a3) },  // beach
  Stop { at: 0.008, color: rgb(0xdccf96) },
  Stop { at: 0.018, color: rgb(0x9fba6c) },  // grass
  Stop { at: 0.09, color: rgb(0x72a056) },
  Stop { at: 0.18, color: rgb(0x538449) },  // forest
  Stop { at: 0.3, color: rgb(0x8d9659) },   // moor
  Stop { at: 0.42, color: rgb(0xa98f64) },
  Stop { at: 0.56, color: rgb(0x8c7866) },  // rock
  Stop { at: 0.68, color: rgb(0xa59d96) },
  Stop { at: 0.76, color: rgb(0xeeedea) },  // snow
  Stop { at: 1.0, color: rgb(0xfbfaf8) },
])

// Both ramps in one table, so that one gather serves a row of land and water.
const land_start = ramp_steps + 1

const ramps: [Pixel; 2 * land_start] = tables.filled_by(i => {
  if i < land_start { by_depth[i].pixel() } else { by_height[i - land_start].pixel() }
})

// Land has the same color at every sea level. Bared sea bed is below 0, and so has the beach's.
pub inline fn color_of(height: F32, sea: Sea) -> Pixel {
  claim if height == sea_floor { result == open_sea.pixel() }

  at = if sea.is_land(height) { height } else { sea.depth(height) }
  step = i32((at * F32(ramp_steps)).to_int_clamped(0, ramp_steps))
  ramps[if sea.is_land(height) { step + land_start } else { step }]
}
