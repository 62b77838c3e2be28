// The color of each height.
import ./terrain { sea_floor }

pub data Color { red: u8, green: u8, blue: u8 }

fn rgb(hex: Int) -> Color {
  Color { red: u8(hex >> 16), green: u8.wrap(hex >> 8), blue: u8.wrap(hex) }
}

inline fn channel(value: F32) -> u8 { u8((value + 0.5).to_int_clamped(0, 255)) }

inline fn mix_channel(from: u8, to: u8, share: F32) -> u8 {
  channel(F32(from) + (F32(to) - F32(from)) * share)
}

// Returns the color that's `share` of the way to `other`.
pub inline fn Color.toward(self, other: Color, share: F32) -> Color {
  Color {
    red: mix_channel(@red, other.red, share),
    green: mix_channel(@green, other.green, share),
    blue: mix_channel(@blue, other.blue, share),
  }
}

pub inline fn Color.lit(self, light: F32) -> Color {
  Color {
    red: channel(F32(@red) * light),
    green: channel(F32(@green) * light),
    blue: channel(F32(@blue) * light),
  }
}

const ramp_steps = 1024

data Stop { at: F32, color: Color }

// Returns the colors from 0 to 1 in small steps. The stops have to be in order, and span that.
fn ramp(stops: [Stop]) -> List<Color> {
  List.filled_by(ramp_steps + 1, step => {
    at = F32(step) / F32(ramp_steps)
    next = stops[1..].find_where(stop => stop.at >= at) else panic("the last stop is at 1")
    (low, high) = (stops[next], stops[next + 1])
    low.color.toward(high.color, (at - low.at) / (high.at - low.at))
  })
}

pub const open_sea = Color { red: 0x1b, green: 0x45, blue: 0x6e }

const by_depth: List<Color> = ramp([
  Stop { at: 0.0, color: rgb(0xb4e6dc) },   // surf
  Stop { at: 0.04, color: rgb(0x7fd0ce) },  // shallows
  Stop { at: 0.18, color: rgb(0x4aabc0) },
  Stop { at: 0.3, color: rgb(0x2f7fa6) },  // the edge of the shelf
  Stop { at: 0.55, color: rgb(0x225c88) },
  Stop { at: 1.0, color: open_sea },
])

const by_height: List<Color> = ramp([
  Stop { at: 0.0, color: rgb(0xe6d7a3) },  // beach
  Stop { at: 0.008, color: rgb(0xdccf96) },
  Stop { at: 0.018, color: rgb(0x9fba6c) },  // grass
  Stop { at: 0.09, color: rgb(0x72a056) },
  Stop { at: 0.18, color: rgb(0x538449) },  // forest
  Stop { at: 0.3, color: rgb(0x8d9659) },   // moor
  Stop { at: 0.42, color: rgb(0xa98f64) },
  Stop { at: 0.56, color: rgb(0x8c7866) },  // rock
  Stop { at: 0.68, color: rgb(0xa59d96) },
  Stop { at: 0.76, color: rgb(0xeeedea) },  // snow
  Stop { at: 1.0, color: rgb(0xfbfaf8) },
])

inline fn step_of(share: F32) -> Int { (share * F32(ramp_steps)).to_int_clamped(0, ramp_steps) }

pub inline fn color_of(height: F32) -> Color {
  claim if height == sea_floor { result == open_sea }

  if height <= sea_floor { return open_sea }
  if height > 0.0 { by_height[step_of(height)] } else { by_depth[step_of(-height)] }
}
