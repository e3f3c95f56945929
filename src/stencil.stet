// Says where on the screen a polygon has holes, without reading any of its colours.

part of texture

// The painter takes its texels from the same Sampler, so it can't paint a hole.
pub type Stencil { sampler: Sampler, holes: [u32] }
  where sampler.width * sampler.height <= 32 * holes.size

spec fn is_marked(holes: [u32], position: Int) -> Bool {
  has_bit32(holes.get(position >> 5) else 0, position & 31)
}

pub spec fn Texture.is_hole(self, position: Int) -> Bool { is_marked(@holes, position) }

// The texel that the sampler gives a pixel is a hole.
internal spec fn Texture.has_hole_at(self, sampler: Sampler, x: Int, y: Int) -> Bool {
  @is_hole(sampler.position_for(x, y))
}

// Some texel that isn't a hole has this colour.
pub spec fn Texture.has_colour(self, colour: Pixel) -> Bool {
  any at in 0..@texels.size { identical(@texels[at], colour) and not @is_hole(at) }
}

pub spec fn Stencil.has_hole(self, x: Int, y: Int) -> Bool {
  is_marked(@holes, @sampler.position_for(x, y))
}

// Returns a bit for each texel, which is set if it's the key. If none is, the list is empty.
fn holes_in<Pixel: Plain + Equal>(texels: [Pixel], key: Pixel) -> List<u32> {
  claim every at, texel in texels { is_marked(result, at) == (texel == key) }

  if not texels.has(key) { return [] }
  var holes = List.filled(texels.size.ceil_div(32), u32(0))
  for at, texel in texels {
    invariant every other in 0..texels.size {
      is_marked(holes, other) == (other < at and texels[other] == key)
    }

    holes[at >> 5] |= u32(texel == key) << (at & 31)
  }

  holes
}

internal fn Texture.has_holes(self) -> Bool { not @holes.is_empty() }

internal fn Texture.stencil(self, sampler: Sampler) -> Stencil {
  Stencil { sampler, holes: @holes }
}

// Returns those of `rows` on which the polygon is solid in that row's column. The strip starts at
// the row `top`.
pub inline fn Stencil.solid_rows(self, rows: Rows, columns: Columns, top: Int) -> Rows {
  claim every row in 0..strip_height {
    has_bit32(result, row) == (has_bit32(rows, row) and not @has_hole(columns[row], top + row))
  }

  var holes: Rows = 0
  for first in 0..strip_height by block_size {
    if u16.wrap(rows >> first) == 0 { continue }
    var at = [u32(0); block_size]
    for lane in 0..block_size {
      at[lane] = @sampler.position(columns[first + lane], i32.wrap(top) +% i32(first + lane))
    }

    holes |= u32(@holes_at(at)) << first
  }

  rows & ~holes
}

inline fn Stencil.holes_at(self, at: [u32; block_size]) -> u16 {
  require every lane in 0..block_size { at[lane] >> 5 < @holes.size }
  claim every lane in 0..block_size { has_bit32(result, lane) == is_marked(@holes, at[lane]) }

  simd.enable_gathers()
  var words = [u32(0); block_size]
  for lane in 0..block_size { words[lane] = @holes[at[lane] >> 5] }
  masks.bitmask_x16(lane => (words[lane] >> (at[lane] & 31)) & 1 != 0)
}
