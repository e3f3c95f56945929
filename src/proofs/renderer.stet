// What holds between two strips of a frame, and why a band whose spans have no holes is painted
// with none.

part of renderer

// The painting has kept up with the resolver, apart from some whole strips of its last band.
spec fn Renderer.has_reached(
  self,
  progress: Progress,
  textures: [Texture<Pixel>],
  lens: Lens,
) -> Bool {
  spans = @inserter.spans
  strip = spans.band.strip_of(progress.top)
  lens.width == @width
    and lens.height == @height
    and @resolver.is_within(@height)
    and progress.top <= @resolver.top
    and progress.painted.texels <= progress.top * @width
    and if progress.top == @resolver.top {
      progress.painted.spans == @resolver.held
    } else {
      @inserter.is_sound(textures, lens)
        and spans.width == @width
        and spans.band.top_of(strip) == progress.top
        and spans.band.bottom == @resolver.top
        and progress.painted.spans == @resolver.held - spans.held + spans.kept_in(strip)
    }
}

proof fn solid_shades_are_paint<Pixel: Plain>(
  slots: [Slot],
  top: Int,
  row: Lane32,
  x: Int,
  surfaces: Surfaces,
  textures: [Texture<Pixel>],
  lens: Lens,
  background: Pixel,
) {
  spec surface = owner_of(slots, row, x).surface

  require surface == gap or surfaces.is_solid_at(surface, x, top + row, textures, lens)

  claim if shade(slots, top, row, x, surfaces, textures, lens, background) is some(pixel) {
    is_paint(pixel, textures, background)
  }
}

proof fn strip_is_paint<Pixel: Plain>(
  painter: Painter<Pixel>,
  inserter: Inserter,
  textures: [Texture<Pixel>],
  lens: Lens,
) {
  spec spans = inserter.spans

  require inserter.shows_no_hole(textures, lens),
    painter.shows(spans, inserter.surfaces, textures, lens)
  require spans.band.top <= painter.top, painter.bottom <= spans.band.bottom

  claim painter.has_only_paint(spans.width, textures)

  prove every y in painter.top..painter.bottom {
    every x in 0..spans.width {
      if painter.pixel(x, y) is some(pixel) { is_paint(pixel, textures, painter.background) }
    }
  } by {
    spec strip = spans.band.strip_of(y)
    each_row_has_a_lane(spans.band, y)
    solid_shades_are_paint(
      spans.slots_of(strip),
      spans.band.top_of(strip),
      spans.band.lane_of(y),
      x,
      inserter.surfaces,
      textures,
      lens,
      painter.background,
    )
  }
}

proof fn appended_rows_are_paint<Pixel: Plain>(
  painter: Painter<Pixel>,
  pixels: [Pixel],
  width: Side,
  textures: [Texture<Pixel>],
) {
  require painter.has_only_paint(width, textures), pixels.size == painter.bottom * width
  require every y in painter.top..painter.bottom {
    every x in 0..width { identical(pixels.get(y * width + x), painter.pixel(x, y)) }
  }

  claim every at in painter.top * width..pixels.size {
    is_paint(pixels[at], textures, painter.background)
  } by {
    spec y = at / width
    spec x = at % width
    prove identical(pixels.get(y * width + x), painter.pixel(x, y))
  }
}
