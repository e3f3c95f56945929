// Small helpers for code that works on the lanes of vectors.

import masks { Lane32 }

// Visits the bits that are set, from the lowest up.
pub inline fn each_bit(bits: u32, visit: fn(Lane32)) {
  var left = bits
  while left != 0 {
    visit(left.trailing_zeros())
    left &= left - 1
  }
}

// Returns the lowest `count` bits, or all 32 if it's more than that.
pub inline fn lowest_bits(count: Size) -> u32 { u32((1 << min(count, 32)) - 1) }

// These take fewer instructions than `min` and `max`, which look out for a NaN and for -0.
pub inline fn lesser(a: F32, b: F32) -> F32 {
  if a < b { a } else { b }
}

pub inline fn greater(a: F32, b: F32) -> F32 {
  if a > b { a } else { b }
}
