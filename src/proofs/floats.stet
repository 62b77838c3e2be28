// Facts about F32s that hold whole numbers, which the noise's tricks with bits rely on. The prover
// takes the worst case of each rounding, so it can't see that one is exact. Instead the build tries
// every number, and the type of the constant that it gets says how far the fact held.

pub spec fn is_minus_zero(value: F32) -> Bool { identical(value, -0.0) }

pub proof fn sum_is_not_minus_zero(a: F32, b: F32) {
  require not is_minus_zero(a) or not is_minus_zero(b)
  claim not is_minus_zero(a + b)
}

pub proof fn difference_is_not_minus_zero(a: F32, b: F32) {
  require not is_minus_zero(a)
  claim not is_minus_zero(a - b)
}

pub proof fn zero_adds_nothing(value: F32, zero: F32) {
  require not is_minus_zero(value), zero == 0.0
  claim identical(value + zero, value)
}

// Two equal numbers can only differ in the sign of a zero.
pub proof fn same_difference(from: F32, a: F32, b: F32) {
  require not is_minus_zero(from), a == b
  claim identical(from - a, from - b)
}

pub proof fn fraction_is_small(at: F32) {
  require -4e6 <= at <= 4e6
  claim -0.001 <= at - at.floor() <= 1.001
}

pub proof fn ratios_rise(low: Int, high: Int, whole: Int) {
  require 1 <= whole < 1 << 24, -whole <= low <= high <= whole
  claim -1.000001 <= F32(low) / F32(whole)
  claim F32(low) / F32(whole) <= F32(high) / F32(whole)
  claim F32(high) / F32(whole) <= 1.000001
}

// The whole number at or below `at`.
pub spec fn whole_part(at: F32) -> Int {
  opaque

  claim if -4e6 <= at <= 4e6 { at.floor().to_int() == result }
  claim if -4e6 <= at <= 4e6 {
    -4_000_000 <= result <= 4_000_000 and F32(result) == at.floor()
  }

  at.floor().to_int() else 0
}

pub proof fn floor_is_whole(at: F32) {
  require -4e6 <= at <= 4e6
  claim -4e6 <= at.floor() <= 4e6 and whole_part(at.floor()) == whole_part(at)

  prove at.floor().floor() == at.floor()
}

pub proof fn whole_parts_rise(low: F32, high: F32) {
  require -4e6 <= low <= high <= 4e6

  spec more = high.floor() - low.floor()
  claim whole_part(low) <= whole_part(high) and more >= 0.0
  claim if more <= 0.0 { whole_part(high) == whole_part(low) }
  claim if more <= 3.0 { whole_part(high) <= whole_part(low) + 3 }
}

// The numbers from -4,000,000 up to `below` all stay exact when 1.5 * 2^23 is added.
type ExactSums { below: Int where -4_000_000 <= it <= 4_000_001 }
  claim every n in -4_000_000..@below { has_exact_sum(n) }

fn has_exact_sum(n: Int) -> Bool {
  sum = F32(n) + 12_582_912.0
  Int(sum.bits()) - 0x4b40_0000 == n and F64(sum) == F64(n) + 12_582_912.0
}

fn try_sums() -> ExactSums {
  for n in -4_000_000..4_000_001 {
    if not has_exact_sum(n) { return ExactSums { below: n } }
  }

  ExactSums { below: 4_000_001 }
}

const exact_sums: ExactSums = try_sums()

proof fn sum_was_tried(tried: ExactSums, n: Int) {
  require -4_000_000 <= n < tried.below
  claim has_exact_sum(n)
}

pub proof fn sum_is_exact(n: Int) {
  require -4_000_000 <= n <= 4_000_000
  claim (F32(n) + 12_582_912.0).bits() == 0x4b40_0000 + n
  claim F64(F32(n) + 12_582_912.0) == F64(n) + 12_582_912.0

  sum_was_tried(exact_sums, n)
}

pub spec fn holds_in_low_bits(sum: F32, n: Int) -> Bool {
  -4_000_000 <= n <= 4_000_000
    and 8e6 <= sum <= 2e7
    and sum.bits() == 0x4b40_0000 + n
    and F64(sum) == F64(n) + 12_582_912.0
}

// Those sums have consecutive bits, so there's no F32 between two of them.
pub proof fn has_no_fraction(sum: F32, n: Int) {
  require -4_000_000 < n < 4_000_000, 8e6 <= sum <= 2e7
  require (F64(sum) - F64(n) - 12_582_912.0).abs() <= 0.99
  claim holds_in_low_bits(sum, n)

  sum_is_exact(n - 1)
  sum_is_exact(n)
  sum_is_exact(n + 1)
  (before, after) = (F32(n - 1) + 12_582_912.0, F32(n + 1) + 12_582_912.0)
  prove 8e6 <= before < sum < after

  // A positive float's bits rise with it, which leaves only one pattern.
  prove before.bits() < sum.bits() < after.bits()
}

// The i16s up to `below` all stay exact when they're multiplied by 2^16.
type ExactProducts { below: Int where -32_768 <= it <= 32_768 }
  claim every n in -32_768..@below { F32(n * 65_536).bits() == (F32(n) * 65_536.0).bits() }

fn try_products() -> ExactProducts {
  for n in -32_768..32_768 {
    if F32(n * 65_536).bits() != (F32(n) * 65_536.0).bits() { return ExactProducts { below: n } }
  }

  ExactProducts { below: 32_768 }
}

const exact_products: ExactProducts = try_products()

proof fn product_was_tried(tried: ExactProducts, n: Int) {
  require -32_768 <= n < tried.below
  claim identical(F32(n * 65_536), F32(n) * 65_536.0)
}

pub proof fn shift_is_product(hash: u32) {
  claim identical(F32(i32.wrap(hash <<% 16)), F32(i16.wrap(hash)) * 65_536.0)

  product_was_tried(exact_products, i16.wrap(hash))
}
