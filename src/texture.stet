// Textures, and the loop that copies their texels into a span.

import cpu/simd

import ./camera { Side, max_side }
import ./tile { Path }

pub data WrongTexelCount { expected: Int, given: Int }

WrongTexelCount is Shown {
  fn text(self) -> Text {
    "the texture needs {@expected} texels, but was given {@given}"
  }
}

// Pixels are only ever copied, so they can be in any format, such as a u8 in a palette or a u16.
pub type Texture<Pixel: Plain> {
  pub readonly width: Side,
  pub readonly height: Side,
  internal readonly texels: List<Pixel>,
} where texels.size == width * height

// The texels go row by row, from the top left.
pub fn Texture.new(width: Side, height: Side, take texels: List<Pixel>) -> Texture<Pixel>
    fails WrongTexelCount {
  if texels.size != width * height {
    fail WrongTexelCount { expected: width * height, given: texels.size }
  }

  Texture { width, height, texels }
}

const lanes = 8

// A centre that's exactly between two texels would get either one by chance of rounding, or at the
// texture's edge, the one from the opposite edge. Moving on by this much of a texel settles it.
const nudge: F32 = 0.00390625

// Appends the `size` pixels of a span to a picture.
internal simd fn Texture.paint(self, path: Path, size: Size, edit picture: List<Pixel>) {
  claim picture.size == old picture.size + size
  claim identical(picture[..old picture.size], old picture)

  simd.enable_gathers()
  (left, top) = (path.across.start + nudge / F32(@width), path.down.start + nudge / F32(@height))
  var ks = [F32(0); lanes], positions = [u32(0); lanes], pixels = [@texels[0]; lanes]
  for lane in 0..lanes { ks[lane] = path.first + F32(lane) }

  for done in 0..size by lanes {
    for lane in 0..lanes {
      along = ks[lane] / (1.0 + path.bend * ks[lane])
      column = texel_at(left + path.across.rate * along, @width)
      row = texel_at(top + path.down.rate * along, @height)
      positions[lane] = position(row, column, @width, @height)
      ks[lane] += F32(lanes)
    }

    // Narrow pixels can't be gathered, so in the loop above this would keep it all from vectors.
    for lane in 0..lanes { pixels[lane] = @texels[positions[lane]] }

    if done + lanes <= size {
      picture.extend(pixels)
    } else {
      picture.extend(pixels[..size - done])
    }
  }
}

// The claim is what lets the loop above read its texels with no guard.
inline fn position(row: u32, column: u32, width: Side, height: Side) -> u32 {
  require row < height, column < width
  claim result < width * height

  row * u32(width) + column
}

// Rounding can take a fraction up to 1, and lanes past the end of a span can be beyond the horizon,
// so the answer is held inside the texture.
inline fn texel_at(copies: F32, size: Side) -> u32 {
  claim result < size

  texel = (copies - copies.floor()) * F32(size)
  min(u32(texel.to_int_clamped(0, max_side)), u32(size - 1))
}
