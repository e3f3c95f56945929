// Textures, and the loop that copies their texels into a span.

import cpu/simd
import cpu/simd512

import ./camera { Side, max_side }
import ./lanes { each_bit }
import ./runs { Runs, strip_height }
import ./tile { Paths }

pub data WrongTexelCount { expected: Int, given: Int }

WrongTexelCount is Shown {
  fn text(self) -> Text {
    "the texture needs {@expected} texels, but was given {@given}"
  }
}

// Pixels are only ever copied, so they can be in any format, such as a u8 in a palette or a u16.
pub type Texture<Pixel: Plain> {
  pub readonly width: Side,
  pub readonly height: Side,

  // Rounding can take a place that's just inside the right or the bottom edge onto that edge, so
  // the last column and the last row are here twice.
  internal readonly texels: List<Pixel>,
} where texels.size == (width + 1) * (height + 1)

// The texels go row by row, from the top left.
pub fn Texture.new(width: Side, height: Side, take texels: List<Pixel>) -> Texture<Pixel>
    fails WrongTexelCount {
  if texels.size != width * height {
    fail WrongTexelCount { expected: width * height, given: texels.size }
  }

  texels.reserve_exact(width + height + 1)
  texels.grow_by(width + height + 1, texels[0])
  for row in reverse 0..=height {
    start = row * (width + 1)
    texels.copy_items(min(row, height - 1) * width, start, width)
    texels[start + width] = texels[start + width - 1]
  }

  Texture { width, height, texels }
}

// Pixels are painted in blocks of this many.
pub const block_size = 16

// A centre that's exactly between two texels would get either one by chance of rounding, or at the
// texture's edge, the one from the opposite edge. Moving on by this much of a texel settles it.
const nudge: F32 = 0.00390625

// Paints a span on each row of `canvas`, whose rows are `stride` apart. A span's last block runs on
// past its end.
internal simd fn Texture.paint(self, spans: Runs, paths: Paths, stride: u16, edit canvas: [Pixel]) {
  simd512.enable()
  var lefts = [F32(0); strip_height], tops = [F32(0); strip_height]
  for row in 0..strip_height {
    lefts[row] = paths.across.start[row] + nudge / F32(@width)
    tops[row] = paths.down.start[row] + nudge / F32(@height)
  }

  var belt = Belt {}
  each_bit(spans.rows(), row => {
    var ks = [F32(0); block_size]
    for lane in 0..block_size { ks[lane] = paths.first[row] + F32(lane) }

    for target in row * stride + spans.start[row]..row * stride + spans.end[row] by block_size {
      belt.advance(self, target, edit canvas)
      for lane in 0..block_size {
        along = ks[lane] / (1.0 + paths.bend[row] * ks[lane])
        belt.in_copies.across[lane] = lefts[row] + paths.across.rate[row] * along
        belt.in_copies.down[lane] = tops[row] + paths.down.rate[row] * along
        ks[lane] += F32(block_size)
      }
    }
  })

  for _ in 0..belt_length { belt.advance(self, 0, edit canvas) }
}

// Where each pixel of a block falls in the texture.
type Places {
  across: [F32; block_size] = [0.0; block_size],
  down: [F32; block_size] = [0.0; block_size],
}

const belt_length = 4

// A block takes a long chain of steps, each of which waits for the last. So that the processor has
// other work meanwhile, four blocks are under way at once, each at a different stage.
type Belt {
  in_copies: Places = Places {},
  in_texels: Places = Places {},
  positions: [[u32; block_size]; 2] = [[0; block_size]; 2],
  targets: [Int; belt_length] = [0; belt_length],  // where on the canvas each block goes
  steps: Int = 0,
}

// Paints the oldest block, and moves the others on to make room for one that goes to `target`.
inline fn Belt.advance<Pixel: Plain>(
  edit self,
  texture: Texture<Pixel>,
  target: Int,
  edit canvas: [Pixel],
) {
  simd.enable_gathers()
  edit positions = @positions[@steps & 1]
  oldest = replace(edit @targets[@steps & (belt_length - 1)], target)
  if @steps >= belt_length {
    edit block = canvas[oldest..][..block_size]
    for lane in 0..block_size { block[lane] = texture.texels[positions[lane]] }
  }

  for lane in 0..block_size {
    (column, row) = (whole(@in_texels.across[lane]), whole(@in_texels.down[lane]))
    positions[lane] = row * u32(texture.width + 1) + column
  }

  for lane in 0..block_size {
    @in_texels.across[lane] = fraction(@in_copies.across[lane]) * F32(texture.width)
    @in_texels.down[lane] = fraction(@in_copies.down[lane]) * F32(texture.height)
  }

  @steps += 1
}

inline fn fraction(copies: F32) -> F32 { copies - copies.floor() }

// Lanes past the end of a span can be beyond the horizon, where this gives 0.
inline fn whole(texels: F32) -> u32 {
  claim result <= max_side

  u32(texels.to_int_clamped(0, max_side))
}
