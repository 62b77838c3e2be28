// What all the vector code shares. A vector is 512 bits, and a loop over its lanes becomes a run of
// vector instructions.

pub const lanes = 16
pub type Lanes = [F32; lanes]
pub const zeros: Lanes = [0.0; lanes]

// A vector of bytes has four times as many lanes.
pub const byte_lanes = 64
pub type ByteLanes = [u8; byte_lanes]

// Unlike `min` and `max`, these are one instruction each, as they don't look out for NaN or -0.
pub inline fn smaller(a: F32, b: F32) -> F32 {
  if a < b { a } else { b }
}

pub inline fn larger(a: F32, b: F32) -> F32 {
  if a > b { a } else { b }
}
