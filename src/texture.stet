// Textures, and the loop that copies their texels into a span.

part path, sampler, stencil, proofs/texture

import masks { Lane16, Lane32 }
import cpu/simd
import cpu/simd512

import ./camera { Ramp, Side, max_side }
import ./lanes { Bits }
import ./runs { Columns, Rows, Runs, strip_height }
import ./tile { Gradient, Skin }

pub data WrongTexelCount { expected: Int, given: Int }

WrongTexelCount is Shown {
  fn text(self) -> Text {
    "the texture needs {@expected} texels, but was given {@given}"
  }
}

// Pixels are only ever copied, so they can be in any format, such as a u8 in a palette or a u16.
pub type Texture<Pixel: Plain> {
  pub readonly width: Side,
  pub readonly height: Side,
  texels: List<Pixel>,
  holes: List<u32> = [],  // a bit for each texel, or empty if they're all solid
} where texels.size == width * height

// The texels go row by row, from the top left.
pub fn Texture.new(width: Side, height: Side, take texels: List<Pixel>) -> Texture<Pixel>
    fails WrongTexelCount {
  claim if succeeds {
    every at: Int { not result.is_hole(at) }
  }

  if texels.size != width * height {
    fail WrongTexelCount { expected: width * height, given: texels.size }
  }

  Texture { width, height, texels }
}

// Makes a texture in which each texel that equals `key` is a hole.
pub fn Texture.keyed<Pixel: Plain + Equal>(
  width: Side,
  height: Side,
  take texels: List<Pixel>,
  key: Pixel,
) -> Texture<Pixel> fails WrongTexelCount {
  claim fails == ((old texels).size != width * height)
  claim if succeeds {
    identical(result.texels, old texels)
      and every at, texel in old texels { result.is_hole(at) == (texel == key) }
  }

  var texture = Texture(width, height, texels)
  texture.holes = holes_in(texture.texels, key)
  texture
}

// Every texel is read here, so that a claim can count the reads.
internal inline fn Texture.texel(self, position: Size) -> Pixel { @texels[position] }

// The texel that the pixel in column x takes, in a span that follows `path`.
internal spec fn Texture.texel_for(self, path: Path, x: Int) -> Pixel {
  opaque
  @texels[@position_of(@in_texels(path.place_of(i32.wrap(x), @texel_size())))]
}

// Pixels are painted in blocks of this many, though a span's last block may be shorter.
const block_size = 16

// Where a canvas will be copied to, in a frame or a buffer. It's only used to fetch that memory
// while the canvas is painted, so that the copy doesn't wait for it. `start` is an empty slice.
pub type Destination<Pixel: Plain> { start: [Pixel], stride: Int }

// The canvas will go just past the end of `before`, with its rows `stride` pixels apart.
pub fn Destination.after(before: [Pixel], stride: Int) -> Destination<Pixel> {
  Destination { start: before[before.size..], stride }
}

// Paints a span on each row of `canvas`, and returns how many texels it read.
internal simd fn Texture.paint(
  self,
  spans: Runs,
  paths: Paths,
  edit canvas: [List<Pixel>],
  destination: Destination<Pixel>,
) -> Int {
  // It reads one texel for each pixel of the spans, and no more.
  claim result == Texture.texel.calls.size, result == spans.pixel_count()

  // Each of those pixels gets its own texel, and the others are left alone.
  claim has_same_shape(canvas, old canvas)
  claim every row in 0..min(canvas.size, strip_height) {
    every x, was in (old canvas)[row] {
      identical(canvas[row][x], if spans.has(row, x) { @texel_for(paths.get(row), x) } else { was })
    }
  }

  simd512.enable()
  var belt = Belt {}
  for row in Bits(spans.rows()) {
    // Each block on the belt carries its own numbers, from here until the belt is empty.
    invariant belt.is_loaded_from(self, paths)
    invariant every at in 0..strip_height {
      if has_bit32(_rest.left, at) { spans.size(at) > 0 }
    }

    invariant belt.has_reached(_rest.left, 0, 0xffff, self, spans, paths, canvas, old canvas)
    invariant belt.texels_read == Texture.texel.calls.size
    invariant belt.pixels_taken() + pixels_on(_rest.left, spans) == spans.pixel_count()

    (end, row_start) = (u16(spans.end[row]), row * destination.stride)
    var start = u16(spans.start[row])
    while start < end {
      invariant belt.is_loaded_from(self, paths)
      invariant belt.has_reached(_rest.left, row, start, self, spans, paths, canvas, old canvas)
      invariant belt.texels_read == Texture.texel.calls.size
      invariant belt.pixels_taken() + end - start + pixels_on(_rest.left, spans)
        == spans.pixel_count()

      block = Block { row: u32(row), start, size: min(end - start, block_size) }
      destination.start.prefetch(row_start + start)
      belt.advance(self, paths, block, edit canvas)
      start += block.size
    }
  }

  for step in 0..belt_length {
    invariant belt.is_loaded_from(self, paths)
    invariant belt.has_reached(0, 0, 0xffff, self, spans, paths, canvas, old canvas)
    invariant belt.texels_read == Texture.texel.calls.size
    invariant belt.pixels_taken() == spans.pixel_count()
    invariant every age in 0..step { belt.blocks[(belt.oldest + 3 - age) % belt_length].size == 0 }

    belt.advance(self, paths, Block {}, edit canvas)
  }

  belt.texels_read
}

pub spec fn has_same_shape<Pixel: Exact>(a: [List<Pixel>], b: [List<Pixel>]) -> Bool {
  a.size == b.size and every row in 0..a.size { a[row].size == b[row].size }
}

// Some neighbouring pixels of a span.
type Block { row: BlockRow = 0, start: u16 = 0, size: BlockSize = 0 }
type BlockRow = u32 where it < strip_height
type BlockSize = u16 where it <= block_size

// Where each pixel of a block falls in the texture.
type Places {
  across: [F32; block_size] = [0.0; block_size],
  down: [F32; block_size] = [0.0; block_size],
}

inline fn Places.get(self, lane: Lane16) -> Place {
  Place { across: @across[lane], down: @down[lane] }
}

inline fn Places.set(edit self, lane: Lane16, place: Place) {
  (@across[lane], @down[lane]) = (place.across, place.down)
}

// The texel of each pixel of a block. One test of `limit` lets them all be read with no guard.
type Positions { at: [u32; block_size], limit: u32 }
  where every lane in 0..block_size { at[lane] < limit }

const belt_length = 4

type BeltPlace = Int where 0 <= it < belt_length

// A block takes a long chain of steps, each of which waits for the last. So that the processor has
// other work meanwhile, four blocks are under way at once, each at a different stage.
type Belt {
  in_copies: Places = Places {},
  in_texels: Places = Places {},
  positions: [Positions; 2] = [Positions { at: [0; block_size], limit: 1 }; 2],
  blocks: [Block; belt_length] = [Block {}; belt_length],
  oldest: BeltPlace = 0,
  texels_read: Int = 0,
}

// Paints the oldest block, and moves the others on to make room for `next`.
inline fn Belt.advance<Pixel: Plain>(
  edit self,
  texture: Texture<Pixel>,
  paths: Paths,
  next: Block,
  edit canvas: [List<Pixel>],
) {
  proved require @is_loaded_from(texture, paths)
  claim @is_loaded_from(texture, paths)
  claim @oldest == (old @oldest + 1) % belt_length
  claim every at in 0..belt_length {
    @blocks[at] == if at == old @oldest { next } else { (old @blocks)[at] }
  }

  claim @texels_read == old @texels_read + Texture.texel.calls.size
  claim @pixels_taken() == (old self).pixels_taken() + next.size
  claim has_same_shape(canvas, old canvas)
  claim every row in 0..min(canvas.size, strip_height) {
    every x, was in (old canvas)[row] {
      identical(
        canvas[row][x],
        if (old @blocks)[old @oldest].has(row, x) {
          texture.texel_for(paths.get(row), x)
        } else {
          was
        },
      )
    }
  }

  simd.enable_gathers()
  edit positions = @positions[@oldest % 2]
  block = replace(edit @blocks[@oldest], next)
  end = Int(block.start) + block.size
  @texels_read += texture.copy_texels(positions, edit canvas[block.row][block.start..end])

  positions = texture.positions_of(@in_texels)
  for lane in 0..block_size {
    @in_texels.set(lane, texture.in_texels(@in_copies.get(lane)))
  }

  (path, texel) = (paths.get(next.row), texture.texel_size())
  for lane in 0..block_size {
    @in_copies.set(lane, path.place_of(i32(next.start) + i32(lane), texel))
  }

  @oldest = (@oldest + 1) % belt_length
}

// The width and the height of a texel, in copies of the texture.
inline fn Texture.texel_size(self) -> Place {
  Place { across: 1.0 / F32(@width), down: 1.0 / F32(@height) }
}

inline fn Texture.in_texels(self, copies: Place) -> Place {
  Place {
    across: fraction(copies.across) * F32(@width),
    down: fraction(copies.down) * F32(@height),
  }
}

inline fn fraction(copies: F32) -> F32 { copies - copies.floor() }

inline fn Texture.positions_of(self, places: Places) -> Positions {
  claim every lane in 0..block_size { result.at[lane] == @position_of(places.get(lane)) }

  var at = [u32(0); block_size]
  for lane in 0..block_size { at[lane] = @position_of(places.get(lane)) }
  Positions { at, limit: u32(@texels.size) }
}

inline fn Texture.position_of(self, texels: Place) -> u32 {
  claim result < @texels.size

  position(whole(texels.down, @height), whole(texels.across, @width), @width, @height)
}

inline fn position(row: u32, column: u32, width: Side, height: Side) -> u32 {
  require row < height, column < width
  claim result < width * height

  row * u32(width) + column
}

// Rounding can take a fraction up to 1, and lanes past the end of a span can be beyond the horizon,
// so the answer is held inside the texture.
inline fn whole(texels: F32, size: Side) -> u32 {
  claim result < size

  min(u32(texels.to_int_clamped(0, max_side)), u32(size - 1))
}

// Returns how many texels it read.
inline fn Texture.copy_texels(self, positions: Positions, edit pixels: [Pixel]) -> Int {
  require positions.limit <= @texels.size, pixels.size <= block_size
  claim result == Texture.texel.calls.size, result == pixels.size
  claim every lane in 0..pixels.size { identical(pixels[lane], @texels[positions.at[lane]]) }

  // A whole block has a loop of its own, which becomes vector code.
  if pixels.size == block_size {
    for lane in 0..block_size { pixels[lane] = @texel(positions.at[lane]) }
  } else {
    for lane in 0..pixels.size { pixels[lane] = @texel(positions.at[lane]) }
  }

  pixels.size
}
