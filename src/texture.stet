// Textures, and the loop that copies their texels into a span.

import cpu/simd
import cpu/simd512

import ./camera { Side, max_side }
import ./lanes { each_bit }
import ./runs { Runs }
import ./tile { Paths }

pub data WrongTexelCount { expected: Int, given: Int }

WrongTexelCount is Shown {
  fn text(self) -> Text {
    "the texture needs {@expected} texels, but was given {@given}"
  }
}

// Pixels are only ever copied, so they can be in any format, such as a u8 in a palette or a u16.
pub type Texture<Pixel: Plain> {
  pub readonly width: Side,
  pub readonly height: Side,

  // Rounding can take a place that's just inside the right or the bottom edge onto that edge, so
  // the last column and the last row are here twice.
  internal readonly texels: List<Pixel>,
} where texels.size == (width + 1) * (height + 1)

// The texels go row by row, from the top left.
pub fn Texture.new(width: Side, height: Side, take texels: List<Pixel>) -> Texture<Pixel>
    fails WrongTexelCount {
  if texels.size != width * height {
    fail WrongTexelCount { expected: width * height, given: texels.size }
  }

  texels.reserve_exact(width + height + 1)
  texels.grow_by(width + height + 1, texels[0])
  for row in reverse 0..=height {
    start = row * (width + 1)
    texels.copy_items(min(row, height - 1) * width, start, width)
    texels[start + width] = texels[start + width - 1]
  }

  Texture { width, height, texels }
}

// Pixels are painted in blocks of this many.
pub const block_size = 16

// A centre that's exactly between two texels would get either one by chance of rounding, or at the
// texture's edge, the one from the opposite edge. Moving on by this much of a texel settles it.
const nudge: F32 = 0.00390625

// Finding a block's texels takes many steps that wait for each other. So each block is copied this
// many blocks later, by when the processor has the answer.
const lag = 4

// Paints a span on each row of `canvas`, whose rows are `stride` apart. A span's last block runs on
// past its end.
internal simd fn Texture.paint(self, spans: Runs, paths: Paths, stride: u16, edit canvas: [Pixel]) {
  simd512.enable()
  (width, height) = (F32(@width), F32(@height))
  var texels = [[u32(0); block_size]; lag], targets = [u32(0); lag], found = 0
  each_bit(spans.rows(), row => {
    (left, top) = (paths.across.start[row] + nudge / width, paths.down.start[row] + nudge / height)
    (bend, across, down) = (paths.bend[row], paths.across.rate[row], paths.down.rate[row])
    var ks = [F32(0); block_size]
    for lane in 0..block_size { ks[lane] = paths.first[row] + F32(lane) }

    for target in row * stride + spans.start[row]..row * stride + spans.end[row] by block_size {
      turn = found & (lag - 1)
      if found >= lag {
        copy_block(@texels, texels[turn], targets[turn], edit canvas)
      }

      for lane in 0..block_size {
        along = ks[lane] / (1.0 + bend * ks[lane])
        texels[turn][lane] = texel_at(top + down * along, height) * u32(@width + 1)
          + texel_at(left + across * along, width)
        ks[lane] += F32(block_size)
      }

      targets[turn] = u32(target)
      found += 1
    }
  })

  for block in max(found - lag, 0)..found {
    copy_block(@texels, texels[block % lag], targets[block % lag], edit canvas)
  }
}

// Lanes past the end of a span can be beyond the horizon, where this gives 0.
inline fn texel_at(copies: F32, size: F32) -> u32 {
  claim result <= max_side

  u32(((copies - copies.floor()) * size).to_int_clamped(0, max_side))
}

inline fn copy_block<Pixel: Plain>(
  texels: [Pixel],
  positions: [u32; block_size],
  target: Int,
  edit canvas: [Pixel],
) {
  simd.enable_gathers()
  edit block = canvas[target..target + block_size]
  for lane in 0..block_size { block[lane] = texels[positions[lane]] }
}
