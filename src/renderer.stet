// Draws a frame, in these steps:
// 1. `Survey` checks every polygon, and picks those that may be in view.
// 2. `Scene` puts those on the screen, and counts their runs.
// 3. `Queue` hands them out from the nearest on, and skips those that are plainly hidden.
// 4. `Spans` inserts their runs into a sorted list for each row of a band. Polygons with holes go
//    in last, over a `Backdrop` of what the solid ones left.
// 5. Only then does `Painter` texture the spans that are left, into a new frame or a buffer.

part proofs/renderer

import masks { Lane32 }

import ./band { Band, Row, each_row_has_a_lane }
import ./bounds { View }
import ./camera { Camera, Lens, Side }
import ./frame { Counts, Frame }
import ./inserter { Inserter }
import ./painter { Painted, Painter, is_paint, shade }
import ./polygon { Polygon }
import ./refusal { Refusal }
import ./resolver { Resolver }
import ./scene { Shot }
import ./slots { Slot, gap, owner_of, spans_fit_their_strip }
import ./spans { Spans, area_of_a_strip }
import ./surfaces { Surfaces }
import ./survey { Survey, is_repeated, lacks_texture }
import ./texture { Destination, Texture }
import ./window { DoesNotFit, Window }

// Holds the span pool. No frame depends on an earlier one, but most of the lists keep their memory.
pub type Renderer<Pixel: Plain> {
  width: Side,
  height: Side,
  painter: Painter<Pixel>,
  inserter: Inserter,
  survey: Survey = Survey(),
  picked: List<u32> = [],
  resolver: Resolver = Resolver(),
}

// `pool_size` is the most spans that a band holds at once. A frame that needs more is drawn in
// bands, and is only refused if a single row does, which can't happen if `pool_size` is at least
// `width`. `background` goes where no polygon is seen.
pub fn Renderer.new(
  width: Side,
  height: Side,
  pool_size: Size,
  background: Pixel,
) -> Renderer<Pixel> {
  claim result.pool_holds_a_row() == (pool_size >= width)
  claim result.inserter.spans.capacity <= pool_size

  Renderer {
    width,
    height,
    painter: Painter(width, height, background),
    // No frame could use more.
    inserter: Inserter { spans: Spans(min(pool_size, width * height)) },
  }
}

pub spec fn Renderer.pool_holds_a_row(self) -> Bool { @inserter.spans.capacity >= @width }

// Draws the polygons, which may be in any order, but need different numbers.
pub fn Renderer.draw(
  edit self,
  camera: Camera,
  polygons: [Polygon],
  textures: [Texture<Pixel>],
) -> Frame<Pixel> fails Refusal {
  claim terminates
  claim if succeeds { result.pixels.size == @width * @height }
  claim if succeeds { result.counts.add_up() }
  claim if succeeds { result.counts.textured_pixels == Texture.texel.calls.size }
  claim if succeeds { Texture.texel.calls.size <= result.pixels.size }
  claim if (old self).pool_holds_a_row() { never fails :pool_full(_) }
  claim @pool_holds_a_row() == (old self).pool_holds_a_row()

  // Apart from a full pool, a frame is refused just when something is wrong with it.
  claim (fails :bad_camera) == not camera.is_usable()
  claim if fails :repeated_number(number) { is_repeated(number, polygons) }
  claim if fails :missing_texture(number) { lacks_texture(number, polygons, textures.size) }
  claim if succeeds {
    every number: Int {
      not is_repeated(number, polygons) and not lacks_texture(number, polygons, textures.size)
    }
  }

  // A hole is never painted.
  claim if succeeds {
    every pixel in result.pixels { is_paint(pixel, textures, @painter.background) }
  }

  // A band is never painted with some of its runs missing.
  claim before Renderer.paint(_, _, _, _, _, _) { last Resolver.resolve_next returned _ }

  lens = Lens.of(camera, @width, @height) else fail Refusal.bad_camera

  // This comes before any list can grow, so that it gets the memory that the last frame gave back.
  var pixels = List<Pixel>()
  pixels.reserve_exact(@width * @height)

  // The shot borrows this list while the renderer changes, so it's taken out until the end.
  var picked = @picked.take()
  @prepare(polygons, textures.size, lens, edit picked)
  shot = Shot { polygons, picked, lens }

  // A band is only painted once all of its runs are in, so an attempt that fails textures nothing.
  var painted = Painted {}
  while @resolver.top < @height {
    decreases @height - @resolver.top

    @resolver.resolve_next(edit @inserter, shot, textures)
    band = @inserter.spans.band
    spec resolved = self
    @paint(band, textures, lens, edit pixels, edit painted)
    proof band_is_paint(resolved, pixels, textures, lens)
  }

  @picked = picked
  Frame {
    width: @width,
    height: @height,
    pixels,
    counts: @resolver.counts(@inserter.scene.runs, painted),
  }
}

// Draws what `draw` would, straight into `buffer`, and returns the counts. The picture's pixel
// (x, y) goes to the position (row + y) * stride + column + x, and no other pixel is changed.
// A refusal changes none.
pub fn Renderer.draw_into(
  edit self,
  camera: Camera,
  polygons: [Polygon],
  textures: [Texture<Pixel>],
  edit buffer: [Pixel],
  stride: Int,
  column: Int,
  row: Int,
) -> Counts fails DoesNotFit | Refusal {
  spec area = Window { width: old @width, height: old @height, stride, column, row }

  claim terminates
  claim if succeeds { result.add_up() }
  claim if succeeds { result.textured_pixels == Texture.texel.calls.size }
  claim if succeeds { Texture.texel.calls.size <= @width * @height }
  claim if (old self).pool_holds_a_row() { never fails Refusal.pool_full(_) }
  claim @pool_holds_a_row() == (old self).pool_holds_a_row()

  // No pixel outside the picture's rectangle is changed.
  claim every at in 0..buffer.size {
    area.has(at, 0, @height) or identical(buffer[at], (old buffer)[at])
  }

  // Whatever the rectangle had, each of its pixels is now the background or a solid texel's colour.
  claim if succeeds {
    every at in 0..buffer.size {
      if area.has(at, 0, @height) { is_paint(buffer[at], textures, @painter.background) }
    }
  }

  // A picture that doesn't fit is refused for that, and otherwise the refusals are those of `draw`.
  claim (fails DoesNotFit) == not area.lies_in(buffer.size)
  claim (fails Refusal.bad_camera) == (area.lies_in(buffer.size) and not camera.is_usable())
  claim if fails Refusal.repeated_number(number) { is_repeated(number, polygons) }
  claim if fails Refusal.missing_texture(number) { lacks_texture(number, polygons, textures.size) }
  claim if succeeds {
    every number: Int {
      not is_repeated(number, polygons) and not lacks_texture(number, polygons, textures.size)
    }
  }

  // A refusal changes no pixel. For a full pool, that rests on the trial, and is only tested.
  claim if fails and not fails Refusal.pool_full(_) { identical(buffer, old buffer) }
  claim before Renderer.paint_into(_, _, _, _, _, _, _) {
    (old self).pool_holds_a_row() or Resolver.rehearse returned _
  }

  // A band is never painted with some of its runs missing.
  claim before Renderer.paint_into(_, _, _, _, _, _, _) { last Resolver.resolve_next returned _ }

  window = Window { width: @width, height: @height, stride, column, row }
  if not window.fits(buffer.size) { fail DoesNotFit {} }
  lens = Lens.of(camera, @width, @height) else fail Refusal.bad_camera

  var picked = @picked.take()
  @prepare(polygons, textures.size, lens, edit picked)
  shot = Shot { polygons, picked, lens }

  // A painted band can't be taken back, so a pool that may be refused is tried on every band first.
  if @inserter.spans.capacity < @width { @resolver.rehearse(edit @inserter, shot, textures) }

  var painted = Painted {}
  while @resolver.top < @height {
    invariant every at in 0..buffer.size {
      if window.has(at, 0, @resolver.top) {
        is_paint(buffer[at], textures, @painter.background)
      } else {
        identical(buffer[at], (old buffer)[at])
      }
    }

    invariant painted.spans == @resolver.held, painted.texels == Texture.texel.calls.size
    invariant Texture.texel.calls.size <= @resolver.top * @width, @resolver.top <= @height
    decreases @height - @resolver.top

    @resolver.resolve_next(edit @inserter, shot, textures)
    band = @inserter.spans.band
    spec resolved = self
    spec before = buffer
    @paint_into(band, textures, lens, window, edit buffer, edit painted)
    proof band_in_window_is_paint(resolved, buffer, before, window, textures, lens)
  }

  @picked = picked
  @resolver.counts(@inserter.scene.runs, painted)
}

// Checks the polygons, and queues those that may be in view. `picked` is set to their positions.
fn Renderer.prepare(
  edit self,
  polygons: [Polygon],
  texture_count: Size,
  lens: Lens,
  edit picked: List<u32>,
) {
  @survey.scan(polygons, texture_count, View(lens), edit picked)
  @resolver.start(edit @inserter, Shot { polygons, picked, lens })
}

// What a pixel of the band that was last resolved shows.
spec fn Renderer.shade_of(self, x: Int, y: Row, textures: [Texture<Pixel>], lens: Lens) -> Pixel? {
  (strip, row) = (@inserter.spans.band.strip_of(y), @inserter.spans.band.lane_of(y))
  top = @inserter.spans.band.top_of(strip)
  shade(
    @inserter.spans.slots_of(strip),
    top,
    row,
    x,
    @inserter.surfaces,
    textures,
    lens,
    @painter.background,
  )
}

// Adds the rows of `band` to a frame. Pixels are only ever appended, so none is written twice.
fn Renderer.paint(
  edit self,
  band: Band,
  textures: [Texture<Pixel>],
  lens: Lens,
  edit pixels: List<Pixel>,
  edit painted: Painted,
) {
  proved require @inserter.spans.is_valid(),
    @inserter.spans.band == band,
    @inserter.spans.width == @width
  proved require @inserter.spans.fits_the_pool()
  proved require pixels.size == band.top * @width
  claim pixels.size == old pixels.size + band.size() * @width
  claim identical(pixels[..old pixels.size], old pixels)

  // Each pixel comes from its own span, and no other texel is read.
  claim every y in band.top..band.bottom {
    every x in 0..@width {
      identical(pixels.get(y * @width + x), (old self).shade_of(x, y, textures, lens))
    }
  }

  claim Texture.texel.calls.size == @inserter.spans.pixels_in(band.strip_count())
  claim Texture.texel.calls.size <= band.size() * @width
  claim painted.texels == old painted.texels + Texture.texel.calls.size
  claim painted.spans == old painted.spans + @inserter.spans.held

  for strip in 0..band.strip_count() {
    spec done = min(band.top + (strip << band.grain.bits), band.bottom)

    invariant pixels.size == done * @width
    invariant pixels.size >= old pixels.size, identical(pixels[..old pixels.size], old pixels)
    invariant @inserter.surfaces.look_like(old @inserter.surfaces, lens)
    invariant every y in band.top..done {
      every x in 0..@width {
        identical(pixels.get(y * @width + x), (old self).shade_of(x, y, textures, lens))
      }
    }

    invariant Texture.texel.calls.size == @inserter.spans.pixels_in(strip)
    invariant Texture.texel.calls.size <= pixels.size - old pixels.size
    invariant painted.texels == old painted.texels + Texture.texel.calls.size
    invariant painted.spans == old painted.spans + @inserter.spans.kept_in(strip)

    @paint_strip(strip, textures, lens, Destination.after(pixels, @width), edit painted)
    top = band.top_of(strip)
    @painter.append_rows(top, band.height_of(strip), @width, edit pixels)
    prove top + band.height_of(strip)
      == min(band.top + ((strip + 1) << band.grain.bits), band.bottom)
  }
}

// Puts the rows of `band` in a window of `buffer`.
fn Renderer.paint_into(
  edit self,
  band: Band,
  textures: [Texture<Pixel>],
  lens: Lens,
  window: Window,
  edit buffer: [Pixel],
  edit painted: Painted,
) {
  proved require @inserter.spans.is_valid(),
    @inserter.spans.band == band,
    @inserter.spans.width == @width
  proved require @inserter.spans.fits_the_pool()
  proved require window.lies_in(buffer.size), window.width == @width, band.bottom <= window.height

  // Each of the band's pixels is the one that `paint` gives, and no other is changed.
  claim (old self).has_painted(buffer, old buffer, window, band.bottom, textures, lens)
  claim Texture.texel.calls.size == @inserter.spans.pixels_in(band.strip_count())
  claim Texture.texel.calls.size <= band.size() * @width
  claim painted.texels == old painted.texels + Texture.texel.calls.size
  claim painted.spans == old painted.spans + @inserter.spans.held

  for strip in 0..band.strip_count() {
    spec done = min(band.top + (strip << band.grain.bits), band.bottom)

    invariant @inserter.surfaces.look_like(old @inserter.surfaces, lens)
    invariant (old self).has_painted(buffer, old buffer, window, done, textures, lens)
    invariant Texture.texel.calls.size == @inserter.spans.pixels_in(strip)
    invariant Texture.texel.calls.size <= (done - band.top) * @width
    invariant painted.texels == old painted.texels + Texture.texel.calls.size
    invariant painted.spans == old painted.spans + @inserter.spans.kept_in(strip)

    top = band.top_of(strip)
    @paint_strip(
      strip,
      textures,
      lens,
      Destination.after(buffer[..window.start_of(top)], window.stride),
      edit painted,
    )
    @painter.copy_rows(top, band.height_of(strip), window, edit buffer)
    prove top + band.height_of(strip)
      == min(band.top + ((strip + 1) << band.grain.bits), band.bottom)
  }
}

// The buffer shows the band's rows down to `bottom`, and elsewhere has what it had before.
spec fn Renderer.has_painted(
  self,
  buffer: [Pixel],
  before: [Pixel],
  window: Window,
  bottom: Row,
  textures: [Texture<Pixel>],
  lens: Lens,
) -> Bool {
  every at in 0..buffer.size {
    if window.has(at, @inserter.spans.band.top, bottom) {
      identical(some(buffer[at]), @shade_of(window.x_at(at), window.y_at(at), textures, lens))
    } else {
      identical(some(buffer[at]), before.get(at))
    }
  }
}

// Paints a strip of the band that was last resolved on the painter's canvas, and counts its spans.
fn Renderer.paint_strip(
  edit self,
  strip: Int,
  textures: [Texture<Pixel>],
  lens: Lens,
  destination: Destination<Pixel>,
  edit painted: Painted,
) {
  proved require @inserter.spans.is_valid(),
    @inserter.spans.width == @width,
    0 <= strip < @inserter.spans.band.strip_count()
  claim @inserter.surfaces.look_like(old @inserter.surfaces, lens)
  claim every row in 0..min(@inserter.spans.band.height_of(strip), @painter.canvas.size) {
    every x in 0..min(@width, @painter.canvas[row].size) {
      y = @inserter.spans.band.top_of(strip) + row
      identical(some(@painter.canvas[row][x]), (old self).shade_of(x, y, textures, lens))
    }
  }

  claim Texture.texel.calls.size
    == @inserter.spans.pixels_in(strip + 1) - @inserter.spans.pixels_in(strip)
  claim Texture.texel.calls.size <= @inserter.spans.band.height_of(strip) * @width
  claim painted.texels == old painted.texels + Texture.texel.calls.size
  claim painted.spans
    == old painted.spans + @inserter.spans.kept_in(strip + 1) - @inserter.spans.kept_in(strip)

  band = @inserter.spans.band
  (top, slots) = (band.top_of(strip), @inserter.spans.slots(strip))
  proof spans_fit_their_strip(slots)
  proof area_of_a_strip(band, strip, @width, slots[slots.size - 1].end)
  more = @painter.paint_strip(slots, top, edit @inserter.surfaces, textures, lens, destination)
  prove every row in 0..min(band.height_of(strip), @painter.canvas.size) {
    every x in 0..min(@width, @painter.canvas[row].size) {
      identical(some(@painter.canvas[row][x]), (old self).shade_of(x, top + row, textures, lens))
    }
  } by {
    prove band.strip_of(top + row) == strip, band.lane_of(top + row) == row
    prove @inserter.spans.right_edge(strip)[row] == @width
  }

  prove more.texels <= band.height_of(strip) * @width
  painted.spans += more.spans
  painted.texels += more.texels
}
