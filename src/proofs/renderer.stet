// Why a band whose spans have no holes is painted with none.

part of renderer

proof fn solid_shades_are_paint<Pixel: Plain>(
  slots: [Slot],
  top: Int,
  row: Lane32,
  x: Int,
  surfaces: Surfaces,
  textures: [Texture<Pixel>],
  lens: Lens,
  background: Pixel,
) {
  spec surface = owner_of(slots, row, x).surface

  require surface == gap or surfaces.is_solid_at(surface, x, top + row, textures, lens)

  claim if shade(slots, top, row, x, surfaces, textures, lens, background) is some(pixel) {
    is_paint(pixel, textures, background)
  }
}

proof fn band_is_paint<Pixel: Plain>(
  renderer: Renderer<Pixel>,
  pixels: [Pixel],
  textures: [Texture<Pixel>],
  lens: Lens,
) {
  spec band = renderer.inserter.spans.band
  spec width = renderer.width
  spec background = renderer.painter.background

  require renderer.inserter.shows_no_hole(textures, lens), pixels.size == band.bottom * width
  require every y in band.top..band.bottom {
    every x in 0..width {
      identical(pixels.get(y * width + x), renderer.shade_of(x, y, textures, lens))
    }
  }

  claim every at in band.top * width..pixels.size {
    is_paint(pixels[at], textures, background)
  } by {
    spec y = at / width
    spec x = at % width
    spec strip = band.strip_of(y)
    prove band.top <= y < band.bottom, at == y * width + x
    each_row_has_a_lane(band, y)
    solid_shades_are_paint(
      renderer.inserter.spans.slots_of(strip),
      band.top_of(strip),
      band.lane_of(y),
      x,
      renderer.inserter.surfaces,
      textures,
      lens,
      background,
    )
  }
}

proof fn band_in_window_is_paint<Pixel: Plain>(
  renderer: Renderer<Pixel>,
  buffer: [Pixel],
  before: [Pixel],
  window: Window,
  textures: [Texture<Pixel>],
  lens: Lens,
) {
  spec band = renderer.inserter.spans.band
  spec background = renderer.painter.background

  require renderer.inserter.shows_no_hole(textures, lens)
  require renderer.has_painted(buffer, before, window, band.bottom, textures, lens)

  claim every at in 0..buffer.size {
    if window.has(at, band.top, band.bottom) { is_paint(buffer[at], textures, background) }
  } by {
    spec y = window.y_at(at)
    spec strip = band.strip_of(y)
    each_row_has_a_lane(band, y)

    // The pixel's span is solid there, so its shade isn't a hole.
    solid_shades_are_paint(
      renderer.inserter.spans.slots_of(strip),
      band.top_of(strip),
      band.lane_of(y),
      window.x_at(at),
      renderer.inserter.surfaces,
      textures,
      lens,
      background,
    )
  }
}
