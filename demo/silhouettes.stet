// The shapes of a grate and of a figure, on a square of 64 by 64 texels.

pub const side = 64

pub fn is_in_grate(x: Int, y: Int) -> Bool { (x + 2) % 16 < 4 or (y + 2) % 32 < 4 }

pub type Limb = head | body | arm | leg | spear

// Returns none where the figure has a hole.
pub fn limb_at(x: Int, y: Int) -> Limb? {
  out = (2 * x - 63).abs() / 2  // from the middle
  if out * out + 2 * (y - 8) * (y - 8) / 3 < 45 { return :head }
  if 16 <= y < 40 and out < 12 - (y - 16) / 8 { return :body }
  if 17 <= y < 36 and 0 <= out - (y - 2) * 2 / 3 < 5 { return :arm }
  if y >= 40 and 0 <= out - (y - 36) / 5 < if y < 61 { 8 } else { 11 } { return :leg }
  if (x - 57).abs() <= if y < 9 { y / 2 } else { 1 } { return :spear }
  none
}
