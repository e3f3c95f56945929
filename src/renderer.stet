// Draws a frame, in these steps:
// 1. `Survey` checks every polygon, and picks those that may be in view.
// 2. `Scene` puts those on the screen, and counts their runs.
// 3. `Queue` hands them out from the nearest on, and skips those that are plainly hidden.
// 4. `Spans` inserts their runs into a sorted list for each row of a band. Polygons with holes go
//    in last, over a `Backdrop` of what the solid ones left.
// 5. Only then does `Painter` texture the spans that are left, into a new frame or a buffer.

part proofs/renderer

import masks { Lane32 }
import cpu/simd512

import ./backdrop { Backdrop }
import ./band { Band, Grain, Row, each_row_has_a_lane }
import ./bounds { View }
import ./camera { Camera, Lens, Side }
import ./frame { Counts, Frame }
import ./inserter { Inserter }
import ./painter { Painted, Painter, is_paint, shade }
import ./polygon { Polygon }
import ./queue { Queue }
import ./refusal { Refusal }
import ./scene { Shot }
import ./slots { Slot, gap, owner_of, spans_fit_their_strip }
import ./spans { Crowded, PoolFull, Spans, area_of_a_strip }
import ./surfaces { Surfaces }
import ./survey { Survey, is_repeated, lacks_texture }
import ./texture { Texture }
import ./window { DoesNotFit, Window }

// Holds the span pool. No frame depends on an earlier one, but most of the lists keep their memory.
pub type Renderer<Pixel: Plain> {
  width: Side,
  height: Side,
  painter: Painter<Pixel>,
  inserter: Inserter,
  survey: Survey = Survey(),
  picked: List<u32> = [],
  queues: [Queue; 2] = [Queue(), Queue()],  // one for each Layer
  deferred: List<u32> = [],  // the polygons with holes that the solid ones may not hide
  backdrop: Backdrop = Backdrop(),
}

// `pool_size` is the most spans that a band holds at once. A frame that needs more is drawn in
// bands, and is only refused if a single row does, which can't happen if `pool_size` is at least
// `width`. `background` goes where no polygon is seen.
pub fn Renderer.new(
  width: Side,
  height: Side,
  pool_size: Size,
  background: Pixel,
) -> Renderer<Pixel> {
  claim result.pool_holds_a_row() == (pool_size >= width)
  claim result.inserter.spans.capacity <= pool_size

  Renderer {
    width,
    height,
    painter: Painter(width, height, background),
    // No frame could use more.
    inserter: Inserter { spans: Spans(min(pool_size, width * height)) },
  }
}

pub spec fn Renderer.pool_holds_a_row(self) -> Bool { @inserter.spans.capacity >= @width }

// Draws the polygons, which may be in any order, but need different numbers.
pub fn Renderer.draw(
  edit self,
  camera: Camera,
  polygons: [Polygon],
  textures: [Texture<Pixel>],
) -> Frame<Pixel> fails Refusal {
  claim terminates
  claim if succeeds { result.pixels.size == @width * @height }
  claim if succeeds { result.counts.add_up() }
  claim if succeeds { result.counts.textured_pixels == Texture.texel.calls.size }
  claim if succeeds { Texture.texel.calls.size <= result.pixels.size }
  claim if (old self).pool_holds_a_row() { never fails :pool_full(_) }
  claim @pool_holds_a_row() == (old self).pool_holds_a_row()

  // Apart from a full pool, a frame is refused just when something is wrong with it.
  claim (fails :bad_camera) == not camera.is_usable()
  claim if fails :repeated_number(number) { is_repeated(number, polygons) }
  claim if fails :missing_texture(number) { lacks_texture(number, polygons, textures.size) }
  claim if succeeds {
    every number: Int {
      not is_repeated(number, polygons) and not lacks_texture(number, polygons, textures.size)
    }
  }

  // A hole is never painted.
  claim if succeeds {
    every pixel in result.pixels { is_paint(pixel, textures, @painter.background) }
  }

  // A band is never painted with some of its runs missing.
  claim before Renderer.paint(_, band, _, _, _, _) {
    last Renderer.resolve(_, band, _, _, _) returned _
  }

  lens = Lens.of(camera, @width, @height) else fail Refusal.bad_camera

  // This comes before any list can grow, so that it gets the memory that the last frame gave back.
  var pixels = List<Pixel>()
  pixels.reserve_exact(@width * @height)

  // The shot borrows this list while the renderer changes, so it's taken out until the end.
  var picked = @picked.take()
  @prepare(polygons, textures.size, lens, edit picked)
  shot = Shot { polygons, picked, lens }

  // A band is only painted once all of its runs are in, so an attempt that fails textures nothing.
  var progress = Progress(@height), painted = Painted {}
  while progress.top() < @height {
    decreases @height - progress.top()

    band = @resolve_next(edit progress, shot, textures)
    spec resolved = self
    @paint(band, textures, lens, edit pixels, edit painted)
    proof band_is_paint(resolved, pixels, textures, lens)
  }

  @picked = picked
  Frame {
    width: @width,
    height: @height,
    pixels,
    counts: progress.counts(@inserter.scene.runs, painted),
  }
}

// Draws what `draw` would, straight into `buffer`, and returns the counts. The picture's pixel
// (x, y) goes to the position (row + y) * stride + column + x, and no other pixel is changed.
// A refusal changes none.
pub fn Renderer.draw_into(
  edit self,
  camera: Camera,
  polygons: [Polygon],
  textures: [Texture<Pixel>],
  edit buffer: [Pixel],
  stride: Int,
  column: Int,
  row: Int,
) -> Counts fails DoesNotFit | Refusal {
  spec area = Window { width: old @width, height: old @height, stride, column, row }

  claim terminates
  claim if succeeds { result.add_up() }
  claim if succeeds { result.textured_pixels == Texture.texel.calls.size }
  claim if succeeds { Texture.texel.calls.size <= @width * @height }
  claim if (old self).pool_holds_a_row() { never fails Refusal.pool_full(_) }
  claim @pool_holds_a_row() == (old self).pool_holds_a_row()

  // No pixel outside the picture's rectangle is changed.
  claim every at in 0..buffer.size {
    area.has(at, 0, @height) or identical(buffer[at], (old buffer)[at])
  }

  // Whatever the rectangle had, each of its pixels is now the background or a solid texel's colour.
  claim if succeeds {
    every at in 0..buffer.size {
      if area.has(at, 0, @height) { is_paint(buffer[at], textures, @painter.background) }
    }
  }

  // A picture that doesn't fit is refused for that, and otherwise the refusals are those of `draw`.
  claim (fails DoesNotFit) == not area.lies_in(buffer.size)
  claim (fails Refusal.bad_camera) == (area.lies_in(buffer.size) and not camera.is_usable())
  claim if fails Refusal.repeated_number(number) { is_repeated(number, polygons) }
  claim if fails Refusal.missing_texture(number) { lacks_texture(number, polygons, textures.size) }
  claim if succeeds {
    every number: Int {
      not is_repeated(number, polygons) and not lacks_texture(number, polygons, textures.size)
    }
  }

  // A refusal changes no pixel. For a full pool, that rests on the trial, and is only tested.
  claim if fails and not fails Refusal.pool_full(_) { identical(buffer, old buffer) }
  claim before Renderer.paint_into(_, _, _, _, _, _, _) {
    (old self).pool_holds_a_row() or Renderer.rehearse returned _
  }

  // A band is never painted with some of its runs missing.
  claim before Renderer.paint_into(_, band, _, _, _, _, _) {
    last Renderer.resolve(_, band, _, _, _) returned _
  }

  window = Window { width: @width, height: @height, stride, column, row }
  if not window.fits(buffer.size) { fail DoesNotFit {} }
  lens = Lens.of(camera, @width, @height) else fail Refusal.bad_camera

  var picked = @picked.take()
  @prepare(polygons, textures.size, lens, edit picked)
  shot = Shot { polygons, picked, lens }

  // A painted band can't be taken back, so a pool that may be refused is tried on every band first.
  if @inserter.spans.capacity < @width { @rehearse(shot, textures) }

  var progress = Progress(@height), painted = Painted {}
  while progress.top() < @height {
    invariant every at in 0..buffer.size {
      if window.has(at, 0, progress.top()) {
        is_paint(buffer[at], textures, @painter.background)
      } else {
        identical(buffer[at], (old buffer)[at])
      }
    }

    invariant painted.spans == progress.held, painted.texels == Texture.texel.calls.size
    invariant Texture.texel.calls.size <= progress.top() * @width, progress.top() <= @height
    decreases @height - progress.top()

    band = @resolve_next(edit progress, shot, textures)
    spec resolved = self
    spec before = buffer
    @paint_into(band, textures, lens, window, edit buffer, edit painted)
    proof band_in_window_is_paint(resolved, buffer, before, window, textures, lens)
  }

  @picked = picked
  progress.counts(@inserter.scene.runs, painted)
}

// Checks the polygons, and queues those that may be in view. `picked` is set to their positions.
fn Renderer.prepare(
  edit self,
  polygons: [Polygon],
  texture_count: Size,
  lens: Lens,
  edit picked: List<u32>,
) {
  @survey.scan(polygons, texture_count, View(lens), edit picked)
  @queues[Int(Layer.solid)].fill(edit @inserter.scene, Shot { polygons, picked, lens })
  @inserter.surfaces.clear(picked.size)
}

// A band gets its solid polygons first, so that none with holes is cut into pieces where they hide
// it.
type Layer = solid | holed

type Height = Int where it > 0

// Where a layer's next band starts, and what the earlier attempts have shown about its shape.
type Cursor { top: Row = 0, band_height: Height, grain: Grain = :coarse, retries: Int = 0 }

// The rows above `holed.top` are finished, and those from there up to `solid.top` are in the
// backdrop.
type Progress {
  solid: Cursor,
  holed: Cursor,
  bands: Int = 0,  // that are finished
  held: Int = 0,   // spans that those were left with
  split: Int = 0,
}

fn Progress.new(height: Side) -> Progress {
  Progress { solid: Cursor { band_height: height }, holed: Cursor { band_height: height } }
}

fn Progress.top(self) -> Row { @holed.top }

// Each run, and each piece that's split off, is discarded unless a finished band held it.
fn Progress.counts(self, runs: Int, painted: Painted) -> Counts {
  Counts {
    runs,
    kept: painted.spans,
    split: @split,
    discarded: runs + @split - @held,
    textured_pixels: painted.texels,
    bands: @bands,
    retries: @solid.retries + @holed.retries,
  }
}

fn Progress.add_band(edit self, spans: Spans) {
  (@bands, @held, @split) = (@bands + 1, @held + spans.held, @split + spans.split)
}

// Resolves the next band that's to be painted, and moves `progress` past it.
fn Renderer.resolve_next(
  edit self,
  edit progress: Progress,
  shot: Shot,
  textures: [Texture<Pixel>],
) -> Band fails Refusal {
  proved require progress.top() < @height, progress.top() <= progress.solid.top <= @height
  claim terminates
  claim if succeeds {
    result.top == (old progress).top()
      and progress.top() == result.bottom
      and result.bottom <= progress.solid.top <= @height
  }

  claim if succeeds { progress.held == old progress.held + @inserter.spans.held }
  claim if succeeds {
    @inserter.spans.band == result and @inserter.spans.width == @width
  }

  claim if succeeds { @inserter.is_sound(textures, shot.lens) }
  claim if succeeds { last Renderer.resolve(_, result, _, _, _) returned _ }
  claim if fails { fails :pool_full(_) and not @pool_holds_a_row() }

  if progress.holed.top == progress.solid.top {
    band = @fit(:solid, edit progress.solid, @height, shot, textures)
    @drop_hidden(shot)
    if @deferred.is_empty() {
      progress.holed.top = band.bottom
      progress.add_band(@inserter.spans)
      return band
    }

    @backdrop.fill(@inserter.spans)
    @queues[Int(Layer.holed)].fill_with(@deferred, @inserter.scene, shot)
    progress.split += @inserter.spans.split
  }

  band = @fit(:holed, edit progress.holed, progress.solid.top, shot, textures)
  progress.add_band(@inserter.spans)
  band
}

// Resolves a layer's next band above the row `end`, shortening it until it fits the pool, and moves
// `cursor` past it.
fn Renderer.fit(
  edit self,
  layer: Layer,
  edit cursor: Cursor,
  end: Row,
  shot: Shot,
  textures: [Texture<Pixel>],
) -> Band fails Refusal {
  proved require cursor.top < end
  claim terminates
  claim if succeeds {
    result.top == old cursor.top and cursor.top == result.bottom and result.bottom <= end
  }

  claim if succeeds {
    @inserter.spans.band == result and @inserter.spans.width == @width
  }

  claim if succeeds { @inserter.is_sound(textures, shot.lens) }
  claim if succeeds { last Renderer.resolve(_, result, _, _, _) returned _ }
  claim if fails { fails :pool_full(_) and not @pool_holds_a_row() }

  top = cursor.top
  loop {
    decreases (cursor.grain.bits, cursor.band_height)

    band = Band { top, bottom: min(top + cursor.band_height, end), grain: cursor.grain }
    @resolve(band, layer, shot, textures) catch trouble {
      match trouble {
        Crowded(crowded) => cursor.grain = crowded.grain
        PoolFull(_) if band.size() == 1 => fail Refusal.pool_full(top)
        PoolFull(_) => {
          cursor.band_height = band.size() / 2
          cursor.retries += 1
        }
      }

      continue
    }

    cursor.top = band.bottom

    // Without this, one crowded row would make all the bands below it short.
    if @inserter.spans.is_mostly_unused() {
      cursor.band_height = max(cursor.band_height, band.size() * 2)
    }

    return band
  }
}

// Resolves the same bands that drawing the frame will, and fails if that would, but paints nothing.
fn Renderer.rehearse(edit self, shot: Shot, textures: [Texture<Pixel>]) fails Refusal {
  claim terminates
  claim if fails { fails :pool_full(_) }

  var progress = Progress(@height)
  while progress.top() < @height { _ = @resolve_next(edit progress, shot, textures) }
}

// Fills the span lists of `band`, with the solid polygons, or with the backdrop and then those that
// have holes.
simd fn Renderer.resolve(
  edit self,
  band: Band,
  layer: Layer,
  shot: Shot,
  textures: [Texture<Pixel>],
) {
  claim @inserter.spans.is_valid(), @inserter.spans.band == band, @inserter.spans.width == @width
  claim if band.size() == 1 and @pool_holds_a_row() { never fails PoolFull }
  claim if succeeds { Spans.insert never failed }
  claim if succeeds { @inserter.spans.fits_the_pool() }
  claim if fails Crowded { grain } { grain.bits < band.grain.bits }
  claim if succeeds { @inserter.shows_no_hole(textures, shot.lens) }

  // Each band goes through the whole of its layer's queue.
  claim before Queue.next(_, _, _, _) { Queue.rewind called }
  claim if succeeds { last Queue.next returned none }

  simd512.enable()
  @inserter.spans.clear(band, @width)
  match layer {
    :solid => @deferred.clear()
    :holed => @inserter.restore(@backdrop, textures, shot.lens)
  }

  @queues[Int(layer)].rewind()
  while @queues[Int(layer)].next(@inserter.spans.openings, @inserter.scene, shot) is some(id) {
    invariant @inserter.is_sound(textures, shot.lens)
    decreases @queues[Int(layer)].work_left()

    if layer is :holed or not textures[shot.polygon(id).tile.texture].has_holes() {
      @inserter.insert(id, shot, textures)
    } else if @inserter.would_show(id, shot) {
      @deferred.push(id)
    }
  }
}

// Keeps just the deferred polygons that the band's solid ones, which are all in, don't hide.
fn Renderer.drop_hidden(edit self, shot: Shot) {
  proved require @inserter.spans.is_valid()
  claim @inserter.spans.is_valid(), @inserter.keeps_the_spans_of(old @inserter, shot.lens)

  if @deferred.is_empty() { return }
  @inserter.spans.reopen()
  var kept = 0
  for at in 0..@deferred.size {
    @deferred[kept] = @deferred[at]
    kept += Int(@inserter.would_show(@deferred[at], shot))
  }

  @deferred.truncate(kept)
}

// What a pixel of the band that was last resolved shows.
spec fn Renderer.shade_of(self, x: Int, y: Row, textures: [Texture<Pixel>], lens: Lens) -> Pixel? {
  (strip, row) = (@inserter.spans.band.strip_of(y), @inserter.spans.band.lane_of(y))
  top = @inserter.spans.band.top_of(strip)
  shade(
    @inserter.spans.slots_of(strip),
    top,
    row,
    x,
    @inserter.surfaces,
    textures,
    lens,
    @painter.background,
  )
}

// Adds the rows of `band` to a frame. Pixels are only ever appended, so none is written twice.
fn Renderer.paint(
  edit self,
  band: Band,
  textures: [Texture<Pixel>],
  lens: Lens,
  edit pixels: List<Pixel>,
  edit painted: Painted,
) {
  proved require @inserter.spans.is_valid(),
    @inserter.spans.band == band,
    @inserter.spans.width == @width
  proved require @inserter.spans.fits_the_pool()
  proved require pixels.size == band.top * @width
  claim pixels.size == old pixels.size + band.size() * @width
  claim identical(pixels[..old pixels.size], old pixels)

  // Each pixel comes from its own span, and no other texel is read.
  claim every y in band.top..band.bottom {
    every x in 0..@width {
      identical(pixels.get(y * @width + x), (old self).shade_of(x, y, textures, lens))
    }
  }

  claim Texture.texel.calls.size == @inserter.spans.pixels_in(band.strip_count())
  claim Texture.texel.calls.size <= band.size() * @width
  claim painted.texels == old painted.texels + Texture.texel.calls.size
  claim painted.spans == old painted.spans + @inserter.spans.held

  for strip in 0..band.strip_count() {
    spec done = min(band.top + (strip << band.grain.bits), band.bottom)

    invariant pixels.size == done * @width
    invariant pixels.size >= old pixels.size, identical(pixels[..old pixels.size], old pixels)
    invariant @inserter.surfaces.look_like(old @inserter.surfaces, lens)
    invariant every y in band.top..done {
      every x in 0..@width {
        identical(pixels.get(y * @width + x), (old self).shade_of(x, y, textures, lens))
      }
    }

    invariant Texture.texel.calls.size == @inserter.spans.pixels_in(strip)
    invariant Texture.texel.calls.size <= pixels.size - old pixels.size
    invariant painted.texels == old painted.texels + Texture.texel.calls.size
    invariant painted.spans == old painted.spans + @inserter.spans.kept_in(strip)

    @paint_strip(strip, textures, lens, pixels, @width, edit painted)
    top = band.top_of(strip)
    @painter.append_rows(top, band.height_of(strip), @width, edit pixels)
    prove top + band.height_of(strip)
      == min(band.top + ((strip + 1) << band.grain.bits), band.bottom)
  }
}

// Puts the rows of `band` in a window of `buffer`.
fn Renderer.paint_into(
  edit self,
  band: Band,
  textures: [Texture<Pixel>],
  lens: Lens,
  window: Window,
  edit buffer: [Pixel],
  edit painted: Painted,
) {
  proved require @inserter.spans.is_valid(),
    @inserter.spans.band == band,
    @inserter.spans.width == @width
  proved require @inserter.spans.fits_the_pool()
  proved require window.lies_in(buffer.size), window.width == @width, band.bottom <= window.height

  // Each of the band's pixels is the one that `paint` gives, and no other is changed.
  claim (old self).has_painted(buffer, old buffer, window, band.bottom, textures, lens)
  claim Texture.texel.calls.size == @inserter.spans.pixels_in(band.strip_count())
  claim Texture.texel.calls.size <= band.size() * @width
  claim painted.texels == old painted.texels + Texture.texel.calls.size
  claim painted.spans == old painted.spans + @inserter.spans.held

  for strip in 0..band.strip_count() {
    spec done = min(band.top + (strip << band.grain.bits), band.bottom)

    invariant @inserter.surfaces.look_like(old @inserter.surfaces, lens)
    invariant (old self).has_painted(buffer, old buffer, window, done, textures, lens)
    invariant Texture.texel.calls.size == @inserter.spans.pixels_in(strip)
    invariant Texture.texel.calls.size <= (done - band.top) * @width
    invariant painted.texels == old painted.texels + Texture.texel.calls.size
    invariant painted.spans == old painted.spans + @inserter.spans.kept_in(strip)

    top = band.top_of(strip)
    @paint_strip(strip, textures, lens, buffer[..window.start_of(top)], window.stride, edit painted)
    @painter.copy_rows(top, band.height_of(strip), window, edit buffer)
    prove top + band.height_of(strip)
      == min(band.top + ((strip + 1) << band.grain.bits), band.bottom)
  }
}

// The buffer shows the band's rows down to `bottom`, and elsewhere has what it had before.
spec fn Renderer.has_painted(
  self,
  buffer: [Pixel],
  before: [Pixel],
  window: Window,
  bottom: Row,
  textures: [Texture<Pixel>],
  lens: Lens,
) -> Bool {
  every at in 0..buffer.size {
    if window.has(at, @inserter.spans.band.top, bottom) {
      identical(some(buffer[at]), @shade_of(window.x_at(at), window.y_at(at), textures, lens))
    } else {
      identical(some(buffer[at]), before.get(at))
    }
  }
}

// Paints a strip of the band that was last resolved on the painter's canvas, and counts its spans.
fn Renderer.paint_strip(
  edit self,
  strip: Int,
  textures: [Texture<Pixel>],
  lens: Lens,
  frame: [Pixel],
  stride: Int,
  edit painted: Painted,
) {
  proved require @inserter.spans.is_valid(),
    @inserter.spans.width == @width,
    0 <= strip < @inserter.spans.band.strip_count()
  claim @inserter.surfaces.look_like(old @inserter.surfaces, lens)
  claim every row in 0..min(@inserter.spans.band.height_of(strip), @painter.canvas.size) {
    every x in 0..min(@width, @painter.canvas[row].size) {
      y = @inserter.spans.band.top_of(strip) + row
      identical(some(@painter.canvas[row][x]), (old self).shade_of(x, y, textures, lens))
    }
  }

  claim Texture.texel.calls.size
    == @inserter.spans.pixels_in(strip + 1) - @inserter.spans.pixels_in(strip)
  claim Texture.texel.calls.size <= @inserter.spans.band.height_of(strip) * @width
  claim painted.texels == old painted.texels + Texture.texel.calls.size
  claim painted.spans
    == old painted.spans + @inserter.spans.kept_in(strip + 1) - @inserter.spans.kept_in(strip)

  band = @inserter.spans.band
  (top, slots) = (band.top_of(strip), @inserter.spans.slots(strip))
  proof spans_fit_their_strip(slots)
  proof area_of_a_strip(band, strip, @width, slots[slots.size - 1].end)
  more = @painter.paint_strip(slots, top, edit @inserter.surfaces, textures, lens, frame, stride)
  prove every row in 0..min(band.height_of(strip), @painter.canvas.size) {
    every x in 0..min(@width, @painter.canvas[row].size) {
      identical(some(@painter.canvas[row][x]), (old self).shade_of(x, top + row, textures, lens))
    }
  } by {
    prove band.strip_of(top + row) == strip, band.lane_of(top + row) == row
    prove @inserter.spans.right_edge(strip)[row] == @width
  }

  prove more.texels <= band.height_of(strip) * @width
  painted.spans += more.spans
  painted.texels += more.texels
}
