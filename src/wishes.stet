// What a game master can wish for, and the numbers that each wish stands for.

// The noise that breaks up the shore has this strength, starts at this frequency, and keeps this
// much of its weight from one octave to the next.
pub table Coast | roughness: F32 | frequency: F32 | gain: F32 {
  smooth        | 0.45           | 1.8            | 0.42
  natural       | 0.85           | 2.1            | 0.53
  ragged        | 0.75           | 2.9            | 0.61
  shattered     | 1.25           | 4.4            | 0.54
}

// The way from the middle of the map to the mountains.
pub table Region | x: F32  | y: F32 {
  north          | 0.0     | -1.0
  northeast      | 0.7071  | -0.7071
  east           | 1.0     | 0.0
  southeast      | 0.7071  | 0.7071
  south          | 0.0     | 1.0
  southwest      | -0.7071 | 0.7071
  west           | -1.0    | 0.0
  northwest      | -0.7071 | -0.7071
  center         | 0.0     | 0.0
}

pub table Peaks | height: F32 {
  flat          | 0.0
  hills         | 0.17
  high          | 0.38
  towering      | 0.58
}

// With no wish for where the mountains are, the seed chooses.
pub data Wishes { coast: Coast = :natural, mountains: Region? = none, peaks: Peaks = :high }
