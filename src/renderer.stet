// Draws a frame, in these steps:
// 1. `Survey` checks every polygon, and picks those that may be in view.
// 2. `Scene` puts those on the screen, and counts their runs.
// 3. `Resolver` settles what's seen in a band of rows, whose height `Pacer` chooses. `Queue` hands
//    it the polygons from the nearest on, and `Inserter` puts their runs into `Spans`, which has a
//    sorted list for each row. Those with holes go in last, from `HoledLayer`.
// 4. Only then does `Painter` texture the band's spans, a strip of up to 32 rows at a time. Each
//    strip is added to a new frame, or copied into a buffer.

part proofs/renderer

import masks { Lane32 }

import ./band { Row, each_row_has_a_lane }
import ./bounds { View }
import ./camera { Camera, Lens, Side }
import ./frame { Counts, Frame }
import ./inserter { Inserter }
import ./painter { Painted, Painter, is_paint, shade }
import ./polygon { Polygon }
import ./refusal { Refusal }
import ./resolver { Resolver }
import ./scene { Shot }
import ./slots { Slot, gap, owner_of, pixels_in_spans }
import ./spans { Spans }
import ./surfaces { Surfaces }
import ./survey { Survey, is_repeated, lacks_texture }
import ./texture { Destination, Texture }
import ./window { DoesNotFit, Window }

// Holds the span pool. No frame depends on an earlier one, but most of the lists keep their memory.
// memory.tests counts each of those, towards README.md's limit.
pub type Renderer<Pixel: Plain> {
  width: Side,
  height: Side,
  painter: Painter<Pixel>,
  inserter: Inserter,
  survey: Survey = Survey(),
  picked: List<u32> = [],  // the positions of the polygons that may be in view
  resolver: Resolver = Resolver(),
}

// `pool_size` is the most spans that a band holds at once. A frame that needs more is drawn in
// bands, and is only refused if a single row does, which can't happen if `pool_size` is at least
// `width`. `background` goes where no polygon is seen.
pub fn Renderer.new(
  width: Side,
  height: Side,
  pool_size: Size,
  background: Pixel,
) -> Renderer<Pixel> {
  claim result.pool_holds_a_row() == (pool_size >= width)
  claim result.inserter.spans.capacity <= pool_size

  spans = Spans(min(pool_size, width * height))  // No frame could use more.
  Renderer {
    width,
    height,
    painter: Painter(width, height, background),
    inserter: Inserter { spans },
  }
}

pub spec fn Renderer.pool_holds_a_row(self) -> Bool { @inserter.spans.capacity >= @width }

// Draws the polygons, which may be in any order, but need different numbers.
pub fn Renderer.draw(
  edit self,
  camera: Camera,
  polygons: [Polygon],
  textures: [Texture<Pixel>],
) -> Frame<Pixel> fails Refusal {
  claim terminates
  claim if succeeds { result.pixels.size == @width * @height }
  claim if succeeds { result.counts.add_up() }
  claim if succeeds { result.counts.textured_pixels == Texture.texel.calls.size }
  claim if succeeds { Texture.texel.calls.size <= result.pixels.size }
  claim if (old self).pool_holds_a_row() { never fails :pool_full(_) }
  claim @pool_holds_a_row() == (old self).pool_holds_a_row()

  // Apart from a full pool, a frame is refused just when something is wrong with it.
  claim (fails :bad_camera) == not camera.is_usable()
  claim if fails :repeated_number(number) { is_repeated(number, polygons) }
  claim if fails :missing_texture(number) { lacks_texture(number, polygons, textures.size) }
  claim if succeeds {
    every number: Int {
      not is_repeated(number, polygons) and not lacks_texture(number, polygons, textures.size)
    }
  }

  // A hole is never painted.
  claim if succeeds {
    every pixel in result.pixels { is_paint(pixel, textures, @painter.background) }
  }

  // A band is never painted with some of its runs missing.
  claim before Painter.paint(_, _, _, _, _, _, _) { last Resolver.resolve_next returned _ }

  lens = Lens.of(camera, @width, @height) else fail Refusal.bad_camera

  // This comes before any list can grow, so that it gets the memory that the last frame gave back.
  // Pixels are only ever appended, so none is written twice.
  var pixels = List<Pixel>()
  pixels.reserve_exact(@width * @height)
  @start(polygons, textures.size, lens)

  var progress = Progress {}
  while progress.top < @height {
    invariant @has_reached(progress, textures, lens), pixels.size == progress.top * @width
    invariant progress.painted.texels == Texture.texel.calls.size
    invariant progress.top == @resolver.top or last Resolver.resolve_next returned _
    invariant every pixel in pixels { is_paint(pixel, textures, @painter.background) }
    decreases @height - progress.top

    @paint_next_strip(edit progress, polygons, textures, lens, Destination.after(pixels, @width))
    @painter.append_rows(@width, edit pixels)
    proof appended_rows_are_paint(@painter, pixels, @width, textures)
  }

  Frame { width: @width, height: @height, pixels, counts: @counts(progress) }
}

// Draws what `draw` would, straight into `buffer`, and returns the counts. The picture's pixel
// (x, y) goes to the position (row + y) * stride + column + x, and no other pixel is changed.
// A refusal changes none.
pub fn Renderer.draw_into(
  edit self,
  camera: Camera,
  polygons: [Polygon],
  textures: [Texture<Pixel>],
  edit buffer: [Pixel],
  stride: Int,
  column: Int,
  row: Int,
) -> Counts fails DoesNotFit | Refusal {
  spec area = Window { width: old @width, height: old @height, stride, column, row }

  claim terminates
  claim if succeeds { result.add_up() }
  claim if succeeds { result.textured_pixels == Texture.texel.calls.size }
  claim if succeeds { Texture.texel.calls.size <= @width * @height }
  claim if (old self).pool_holds_a_row() { never fails Refusal.pool_full(_) }
  claim @pool_holds_a_row() == (old self).pool_holds_a_row()

  // No pixel outside the picture's rectangle is changed.
  claim every at in 0..buffer.size {
    area.has(at, 0, @height) or identical(buffer[at], (old buffer)[at])
  }

  // Whatever the rectangle had, each of its pixels is now the background or a solid texel's colour.
  claim if succeeds {
    every at in 0..buffer.size {
      if area.has(at, 0, @height) { is_paint(buffer[at], textures, @painter.background) }
    }
  }

  // A picture that doesn't fit is refused for that, and otherwise the refusals are those of `draw`.
  claim (fails DoesNotFit) == not area.lies_in(buffer.size)
  claim (fails Refusal.bad_camera) == (area.lies_in(buffer.size) and not camera.is_usable())
  claim if fails Refusal.repeated_number(number) { is_repeated(number, polygons) }
  claim if fails Refusal.missing_texture(number) { lacks_texture(number, polygons, textures.size) }
  claim if succeeds {
    every number: Int {
      not is_repeated(number, polygons) and not lacks_texture(number, polygons, textures.size)
    }
  }

  // A refusal changes no pixel. For a full pool, that rests on the trial, and is only tested.
  claim if fails and not fails Refusal.pool_full(_) { identical(buffer, old buffer) }
  claim before Painter.copy_rows(_, _, _) {
    (old self).pool_holds_a_row() or Resolver.rehearse returned _
  }

  // A band is never painted with some of its runs missing.
  claim before Painter.paint(_, _, _, _, _, _, _) { last Resolver.resolve_next returned _ }

  window = Window { width: @width, height: @height, stride, column, row }
  if not window.fits(buffer.size) { fail DoesNotFit {} }
  lens = Lens.of(camera, @width, @height) else fail Refusal.bad_camera
  @start(polygons, textures.size, lens)

  // A painted band can't be taken back, so a pool that may be refused is tried on every band first.
  if @inserter.spans.capacity < @width {
    @resolver.rehearse(edit @inserter, Shot { polygons, picked: @picked, lens }, textures)
  }

  var progress = Progress {}
  while progress.top < @height {
    invariant @has_reached(progress, textures, lens)
    invariant progress.painted.texels == Texture.texel.calls.size
    invariant progress.top == @resolver.top or last Resolver.resolve_next returned _
    invariant every at in 0..buffer.size {
      if window.has(at, 0, progress.top) {
        is_paint(buffer[at], textures, @painter.background)
      } else {
        identical(buffer[at], (old buffer)[at])
      }
    }

    decreases @height - progress.top

    destination = Destination.after(buffer[..window.start_of(progress.top)], stride)
    @paint_next_strip(edit progress, polygons, textures, lens, destination)
    @painter.copy_rows(window, edit buffer)
  }

  @counts(progress)
}

// Checks the polygons, and queues those that may be in view.
fn Renderer.start(edit self, polygons: [Polygon], texture_count: Size, lens: Lens) {
  @survey.scan(polygons, texture_count, View(lens), edit @picked)
  @resolver.start(edit @inserter, Shot { polygons, picked: @picked, lens })
}

// The rows above `top` have been painted.
type Progress { top: Row = 0, painted: Painted = Painted {} }

// Paints the next strip of the picture on the painter's canvas, and resolves a band first if the
// last one is used up. A band is only painted once all of its runs are in, so an attempt that
// fails textures nothing.
fn Renderer.paint_next_strip(
  edit self,
  edit progress: Progress,
  polygons: [Polygon],
  textures: [Texture<Pixel>],
  lens: Lens,
  destination: Destination<Pixel>,
) fails Refusal {
  proved require @has_reached(progress, textures, lens), progress.top < @height
  claim terminates
  claim if fails { fails :pool_full(_) and not @pool_holds_a_row() }
  claim if succeeds { @has_reached(progress, textures, lens) }
  claim if succeeds {
    old progress.top == @painter.top < @painter.bottom == progress.top
  }

  // Each pixel comes from its own span, and no other texel is read.
  claim if succeeds {
    @painter.shows(@inserter.spans, @inserter.surfaces, textures, lens)
  }

  claim if succeeds {
    Texture.texel.calls.size
      == pixels_in_spans(@inserter.spans.slots_of(@inserter.spans.band.strip_of(@painter.top)))
  }

  claim progress.painted.texels == old progress.painted.texels + Texture.texel.calls.size
  claim if succeeds { @painter.has_only_paint(@width, textures) }

  if progress.top == @resolver.top {
    @resolver.resolve_next(edit @inserter, Shot { polygons, picked: @picked, lens }, textures)
  }

  strip = @inserter.spans.band.strip_of(progress.top)
  painted =
    @painter.paint(@inserter.spans, strip, edit @inserter.surfaces, textures, lens, destination)
  proof strip_is_paint(@painter, @inserter, textures, lens)
  progress.top = @painter.bottom
  progress.painted.spans += painted.spans
  progress.painted.texels += painted.texels
}

fn Renderer.counts(self, progress: Progress) -> Counts {
  @resolver.counts(@inserter.scene.runs, progress.painted)
}
