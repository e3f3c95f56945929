// Small helpers for code that works on the lanes of vectors.

import masks { Lane32 }

// For a loop over the bits that are set, from the lowest up.
pub type Bits { pub readonly left: u32 }

pub inline fn Bits.new(bits: u32) -> Bits { Bits { left: bits } }

pub Bits is Iterator {
  inline fn next(edit self) -> Lane32? {
    claim if result is some(bit) {
      has_bit32(old @left, bit) and @left < old @left
    } else {
      old @left == 0
    }

    claim every bit in 0..32 {
      has_bit32(@left, bit) == (has_bit32(old @left, bit) and result != bit)
    }

    if @left == 0 { return none }
    bit = @left.trailing_zeros()
    @left &= @left - 1
    bit
  }
}

pub proof fn ones_are_counted(bits: u32) {
  claim bits.count_ones() == range_list(0, 32).count(bit => has_bit32(bits, bit))
}

// Returns the lowest `count` bits, or all 32 if it's more than that.
pub inline fn lowest_bits(count: Size) -> u32 {
  claim every bit in 0..32 { has_bit32(result, bit) == (bit < count) }

  u32((1 << min(count, 32)) - 1)
}

// These take fewer instructions than `min` and `max`, which look out for a NaN and for -0.
pub inline fn lesser(a: F32, b: F32) -> F32 {
  if a < b { a } else { b }
}

pub inline fn greater(a: F32, b: F32) -> F32 {
  if a > b { a } else { b }
}
