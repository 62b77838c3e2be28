// Which ground is land, and which is under the sea. The map and the key both ask here.
part proofs/surface

import ./terrain { sea_floor }

// In feet above the usual sea level, which heights are always measured from.
pub type SeaLevel = Int where -9000 <= it <= 9000

// A height in feet, rounded up. An F64 holds the product exactly.
pub fn feet(height: F32) -> Int {
  (10_000.0 * F64(height)).ceil().to_int() else panic("a height is a small, finite number")
}

// `surface` is the greatest height that's under water, so land is told by one comparison.
pub type Sea { pub readonly surface: F32, per_depth: F32 }
  claim -0.91 <= @surface <= 0.91
  claim 0.9999 <= (@surface - sea_floor) * @per_depth <= 1.0001

// The rule for land. Rounding up never takes a number past a whole one, so it can be left out.
pub spec fn is_above(height: F32, level: Int) -> Bool { 10_000.0 * F64(height) > F64(level) }

fn surface_at(level: SeaLevel) -> F32 {
  nearest = F32(level) / 10_000.0
  if feet(nearest) > level { nearest.nextafter(-1.0) } else { nearest }
}

pub fn Sea.new(level: SeaLevel) -> Sea {
  claim every height: F32 { result.is_land(height) == is_above(height, level) }

  surface = surface_at(level)
  proof surface_parts_land_from_water(level)
  prove -0.91 <= surface <= 0.91
  Sea { surface, per_depth: 1.0 / (surface - sea_floor) }
}

pub inline fn Sea.is_land(self, height: F32) -> Bool { height > @surface }

// From 0 at the surface to 1 at the sea floor, so the open sea is the deepest water at every level.
pub inline fn Sea.depth(self, height: F32) -> F32 { (@surface - height) * @per_depth }

pub proof fn rising_never_bares_land(height: F32, low: SeaLevel, high: SeaLevel) {
  claim if low <= high and Sea(high).is_land(height) { Sea(low).is_land(height) }
}
