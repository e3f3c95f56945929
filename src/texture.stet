// Textures, and the loop that copies their texels into a span.

import cpu/simd
import cpu/simd512

import ./camera { Side, max_side }
import ./lanes { each_bit }
import ./runs { Runs, strip_height }
import ./tile { Paths }

pub data WrongTexelCount { expected: Int, given: Int }

WrongTexelCount is Shown {
  fn text(self) -> Text {
    "the texture needs {@expected} texels, but was given {@given}"
  }
}

// Pixels are only ever copied, so they can be in any format, such as a u8 in a palette or a u16.
pub type Texture<Pixel: Plain> {
  pub readonly width: Side,
  pub readonly height: Side,
  internal readonly texels: List<Pixel>,
} where texels.size == width * height

// The texels go row by row, from the top left.
pub fn Texture.new(width: Side, height: Side, take texels: List<Pixel>) -> Texture<Pixel>
    fails WrongTexelCount {
  if texels.size != width * height {
    fail WrongTexelCount { expected: width * height, given: texels.size }
  }

  Texture { width, height, texels }
}

// Pixels are painted in blocks of this many, though a span's last block may be shorter.
pub const block_size = 16

// A centre that's exactly between two texels would get either one by chance of rounding, or at the
// texture's edge, the one from the opposite edge. Moving on by this much of a texel settles it.
const nudge: F32 = 0.00390625

// Paints a span on each row of `canvas`, and returns how many texels it read. `unwritten` is an
// empty slice at the place that the canvas will be copied to, so that the memory there can be
// fetched meanwhile.
internal simd fn Texture.paint(
  self,
  spans: Runs,
  paths: Paths,
  edit canvas: [List<Pixel>],
  unwritten: [Pixel],
) -> Int {
  simd512.enable()
  var lefts = [F32(0); strip_height], tops = [F32(0); strip_height]
  for row in 0..strip_height {
    lefts[row] = paths.across.start[row] + nudge / F32(@width)
    tops[row] = paths.down.start[row] + nudge / F32(@height)
  }

  var belt = Belt {}
  each_bit(spans.rows(), row => {
    (end, in_frame) = (u16(spans.end[row]), row * canvas[row].size)
    var start = u16(spans.start[row])
    while start < end {
      block = Block { row: u16(row), start, size: min(end - start, block_size) }
      unwritten.prefetch(in_frame + start)
      belt.advance(self, block, edit canvas)
      for lane in 0..block_size {
        k = F32(i32(start) + i32(lane)) - paths.anchor[row]
        along = k / (1.0 + paths.bend[row] * k)
        belt.in_copies.across[lane] = lefts[row] + paths.across.rate[row] * along
        belt.in_copies.down[lane] = tops[row] + paths.down.rate[row] * along
      }

      start += block.size
    }
  })

  for _ in 0..belt_length { belt.advance(self, Block {}, edit canvas) }
  belt.texels_read
}

// Some neighbouring pixels of a span.
type Block { row: u16 = 0, start: u16 = 0, size: u16 = 0 } where size <= block_size

// Where each pixel of a block falls in the texture.
type Places {
  across: [F32; block_size] = [0.0; block_size],
  down: [F32; block_size] = [0.0; block_size],
}

// The texel of each pixel of a block. One test of `limit` lets them all be read with no guard.
type Positions { at: [u32; block_size], limit: u32 }
  where every lane in 0..block_size { at[lane] < limit }

const belt_length = 4

type BeltPlace = Int where 0 <= it < belt_length

// A block takes a long chain of steps, each of which waits for the last. So that the processor has
// other work meanwhile, four blocks are under way at once, each at a different stage.
type Belt {
  in_copies: Places = Places {},
  in_texels: Places = Places {},
  positions: [Positions; 2] = [Positions { at: [0; block_size], limit: 1 }; 2],
  blocks: [Block; belt_length] = [Block {}; belt_length],
  oldest: BeltPlace = 0,
  texels_read: Int = 0,
}

// Paints the oldest block, and moves the others on to make room for `next`.
inline fn Belt.advance<Pixel: Plain>(
  edit self,
  texture: Texture<Pixel>,
  next: Block,
  edit canvas: [List<Pixel>],
) {
  simd.enable_gathers()
  edit positions = @positions[@oldest & 1]
  block = replace(edit @blocks[@oldest], next)
  @texels_read += texture.copy_texels(
    positions,
    edit canvas[block.row][block.start..Int(block.start) + block.size],
  )

  positions = texture.positions_of(@in_texels)
  for lane in 0..block_size {
    @in_texels.across[lane] = fraction(@in_copies.across[lane]) * F32(texture.width)
    @in_texels.down[lane] = fraction(@in_copies.down[lane]) * F32(texture.height)
  }

  @oldest = (@oldest + 1) % belt_length
}

inline fn fraction(copies: F32) -> F32 { copies - copies.floor() }

inline fn Texture.positions_of(self, places: Places) -> Positions {
  var at = [u32(0); block_size]
  for lane in 0..block_size {
    (column, row) = (whole(places.across[lane], @width), whole(places.down[lane], @height))
    at[lane] = position(row, column, @width, @height)
  }

  Positions { at, limit: u32(@texels.size) }
}

inline fn position(row: u32, column: u32, width: Side, height: Side) -> u32 {
  require row < height, column < width
  claim result < width * height

  row * u32(width) + column
}

// Rounding can take a fraction up to 1, and lanes past the end of a span can be beyond the horizon,
// so the answer is held inside the texture.
inline fn whole(texels: F32, size: Side) -> u32 {
  claim result < size

  min(u32(texels.to_int_clamped(0, max_side)), u32(size - 1))
}

// Returns how many texels it read.
inline fn Texture.copy_texels(self, positions: Positions, edit pixels: [Pixel]) -> Int {
  require positions.limit <= @texels.size, pixels.size <= block_size

  // A whole block has a loop of its own, which becomes vector code.
  if pixels.size == block_size {
    for lane in 0..block_size { pixels[lane] = @texels[positions.at[lane]] }
  } else {
    for lane in 0..pixels.size { pixels[lane] = @texels[positions.at[lane]] }
  }

  pixels.size
}
