// Why one comparison with the surface tells land from water exactly. The prover can't follow
// `nextafter`, so the build tries every level, as it does for the facts in floats.stet.
part of sea

// Whether the surface isn't above the level, and the very next F32 is.
fn has_exact_surface(level: SeaLevel) -> Bool {
  surface = surface_at(level)
  next = surface.nextafter(1.0)
  -0.91 <= surface < next <= 0.91
    and Int(next.ordered_bits()) == Int(surface.ordered_bits()) + 1
    and 10_000.0 * F64(surface) <= F64(level) < 10_000.0 * F64(next)
}

// The levels up to `below` all have one.
type ExactSurfaces { below: Int where -9000 <= it <= 9001 }
  claim every level in -9000..@below { has_exact_surface(level) }

fn try_surfaces() -> ExactSurfaces {
  for level in -9000..9001 {
    if not has_exact_surface(level) { return ExactSurfaces { below: level } }
  }

  ExactSurfaces { below: 9001 }
}

const exact_surfaces: ExactSurfaces = try_surfaces()

proof fn surface_was_tried(tried: ExactSurfaces, level: SeaLevel) {
  require level < tried.below
  claim has_exact_surface(level)
}

proof fn order_is_kept(low: F32, high: F32) {
  claim if low <= high { 10_000.0 * F64(low) <= 10_000.0 * F64(high) }
}

proof fn surface_parts_land_from_water(level: SeaLevel) {
  spec surface = surface_at(level)
  claim -0.91 <= surface <= 0.91
  claim every height: F32 { (height > surface) == is_above(height, level) }

  surface_was_tried(exact_surfaces, level)

  // No height lies between the two, as their bits are consecutive.
  next = surface.nextafter(1.0)
  prove every height: F32 { (height > surface) == is_above(height, level) } by {
    order_is_kept(height, surface)
    order_is_kept(next, height)
  }
}
