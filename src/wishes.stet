// What a game master can wish for, and the numbers that each wish stands for.

// The noise that breaks up the shore has this strength, starts at this frequency, and keeps this
// much of its weight from one octave to the next.
pub table Coast | roughness: F32 | frequency: F32 | gain: F32 {
  smooth        | 0.45           | 1.8            | 0.42
  natural       | 0.85           | 2.1            | 0.53
  ragged        | 0.75           | 2.9            | 0.61
  shattered     | 1.25           | 4.4            | 0.54
}

pub data Wishes { coast: Coast = :natural }
