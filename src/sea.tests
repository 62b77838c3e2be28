// The F32 that's nearest to 0.09 is a little above it, and the one for 0.42 a little below.
test feet {
  1e-30    => 1
  0.09     => 901
  0.42     => 4200
  0.5      => 5000
  1.25     => 12_500
  -1e-30   => 0
  -0.00123 => -12
  -1.0     => -10_000
}

test "at every level, land starts with the first height that's more feet than that" {
  for level in -9000..=9000 {
    sea = Sea(level)
    above = sea.surface.nextafter(1.0)
    expect feet(sea.surface) == level and not sea.is_land(sea.surface)
    expect feet(above) == level + 1 and sea.is_land(above)
  }
}

expect Sea(0).surface.bits() == 0
