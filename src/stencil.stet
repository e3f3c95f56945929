// Says where on the screen a polygon has holes, without reading any of its colours.

part of texture

// The painter takes its texels from the same Sampler, so it can't paint a hole.
pub type Stencil { sampler: Sampler, holes: [u32] }

// Returns a bit for each texel, which is set if it's the key. If none is, the list is empty.
fn holes_in<Pixel: Plain + Equal>(texels: [Pixel], key: Pixel) -> List<u32> {
  if not texels.has(key) { return [] }
  var holes = List.filled(texels.size.ceil_div(32), u32(0))
  for at, texel in texels { holes[at >> 5] |= u32(texel == key) << (at & 31) }
  holes
}

internal fn Texture.has_holes(self) -> Bool { not @holes.is_empty() }

internal fn Texture.stencil(self, skin: Skin, nearness: Ramp) -> Stencil {
  Stencil { sampler: @sampler(skin, nearness), holes: @holes }
}

const rows_at_once = 8

// Returns those of `rows` on which the polygon is solid in that row's column. The strip starts at
// the row `top`.
pub inline fn Stencil.solid_rows(self, rows: Rows, columns: Columns, top: Int) -> Rows {
  simd.enable_gathers()
  var holes: Rows = 0
  for first in 0..strip_height by rows_at_once {
    if (rows >> first) & ((1 << rows_at_once) - 1) == 0 { continue }
    for lane in 0..rows_at_once {
      at = @sampler.position(columns[first + lane], i32.wrap(top + first + lane))
      holes |= ((@holes[at >> 5] >> (at & 31)) & 1) << (first + lane)
    }
  }

  rows & ~holes
}
