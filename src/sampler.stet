// Finds a pixel's texel from that pixel alone. A Path is quicker, but its rounding depends on where
// its span ends, and so on the other polygons. That would move holes, or paint them. It can also
// carry a pixel over the edge of a sprite's texture.

part of texture

// All that it takes to find a polygon's texels on the screen: its skin, its nearness, and the size
// of its texture.
pub data Sampler { skin: Skin, nearness: Ramp, width: Side, height: Side }

internal fn Texture.sampler(self, skin: Skin, nearness: Ramp) -> Sampler {
  Sampler { skin, nearness, width: @width, height: @height }
}

// Painting requires this, which spares it from checking the position of each texel.
pub fn Sampler.is_for<Pixel: Plain>(self, texture: Texture<Pixel>) -> Bool {
  @width == texture.width and @height == texture.height
}

// Says whether each pixel has to find its own texel, and can't follow a Path.
internal fn Texture.is_sampled(self, sampler: Sampler) -> Bool {
  @has_holes() or not sampler.skin.repeats
}

internal spec fn Texture.sampled_texel(self, sampler: Sampler, x: Int, y: Int) -> Pixel {
  require sampler.is_for(self)

  @texels[sampler.position_for(x, y)]
}

// The position of the texel that a pixel takes.
pub spec fn Sampler.position_for(self, x: Int, y: Int) -> u32 {
  opaque
  @position(i32.wrap(x), i32.wrap(y))
}

pub inline fn Sampler.position(self, x: i32, y: i32) -> u32 {
  claim result < @width * @height

  farness = 1.0 / @nearness_at(F64(x), F64(y))
  across = @skin.across.base(@width) + @skin.across.from_eye(F64(x), F64(y), farness)
  down = @skin.down.base(@height) + @skin.down.from_eye(F64(x), F64(y), farness)
  position(@texel_at(down, @height), @texel_at(across, @width), @width, @height)
}

// Returns the column or the row, out of `size`, that's this many copies along. A texture that
// doesn't repeat keeps to its first or last one.
inline fn Sampler.texel_at(self, copies: F64, size: Side) -> u32 {
  claim result < size

  in_copy = if @skin.repeats { copies - copies.floor() } else { copies }
  whole(F32((in_copy * F64(size)).floor()), size)
}

inline fn Sampler.nearness_at(self, x: F64, y: F64) -> F64 {
  // The nearness may not fit in an F64, but each of these parts does, so their sum rounds just
  // once.
  (high, low) = (FloatRamp(@nearness, ~0x3ff_ffff), FloatRamp(@nearness, 0x3ff_ffff))
  high.at(x, y) + low.at(x, y)
}

// Some of the bits of a Ramp's numbers.
type FloatRamp { at_origin: F64, per_column: F64, per_row: F64 }

fn FloatRamp.new(ramp: Ramp, bits: Int) -> FloatRamp {
  FloatRamp {
    at_origin: F64(ramp.at_origin & bits),
    per_column: F64(ramp.per_column & bits),
    per_row: F64(ramp.per_row & bits),
  }
}

inline fn FloatRamp.at(self, x: F64, y: F64) -> F64 {
  x.mul_add(@per_column, y.mul_add(@per_row, @at_origin))
}

// Paints a span on each row of `canvas`, which starts at the row `top`. Returns how many texels it
// read.
internal simd fn Texture.paint_sampled(
  self,
  spans: Runs,
  top: Int,
  sampler: Sampler,
  edit canvas: [List<Pixel>],
) -> Int {
  require sampler.is_for(self)
  claim result == Texture.texel.calls.size, result == spans.pixel_count()
  claim has_same_shape(canvas, old canvas)
  claim every row in 0..min(canvas.size, strip_height) {
    every x, was in (old canvas)[row] {
      identical(
        canvas[row][x],
        if spans.has(row, x) { @sampled_texel(sampler, x, top + row) } else { was },
      )
    }
  }

  simd512.enable()
  var texels_read = 0
  for row in Bits(spans.rows()) {
    invariant texels_read == Texture.texel.calls.size
    invariant texels_read + pixels_on(_rest.left, spans) == spans.pixel_count()
    invariant every at in 0..strip_height {
      if has_bit32(_rest.left, at) { spans.size(at) > 0 }
    }

    invariant has_same_shape(canvas, old canvas)
    invariant every at in 0..min(canvas.size, strip_height) {
      every x, was in (old canvas)[at] {
        is_done = spans.has(at, x) and not has_bit32(_rest.left, at)
        identical(canvas[at][x], if is_done { @sampled_texel(sampler, x, top + at) } else { was })
      }
    }

    (start, end) = (spans.start[row], spans.end[row])
    texels_read += @sample_span(sampler, start, i32(top + row), edit canvas[row][start..end])
  }

  texels_read
}

// Paints the pixels of the row y from the column `start` on, and returns how many texels it read.
inline fn Texture.sample_span(
  self,
  sampler: Sampler,
  start: i16,
  y: i32,
  edit pixels: [Pixel],
) -> Int {
  require sampler.is_for(self), pixels.size <= max_side
  claim result == Texture.texel.calls.size, result == pixels.size
  claim every at, pixel in pixels { identical(pixel, @sampled_texel(sampler, start + at, y)) }

  simd.enable_gathers()
  var done = 0
  while done < pixels.size {
    var at = [u32(0); block_size]
    for lane in 0..block_size {
      at[lane] = sampler.position(i32(start) + i32(done) + i32(lane), y)
    }

    positions = Positions { at, limit: u32(@texels.size) }
    done += @copy_texels(positions, edit pixels[done..min(done + block_size, pixels.size)])
  }

  done
}
