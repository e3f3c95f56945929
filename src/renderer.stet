// Draws a frame, in these steps:
// 1. `Survey` checks every polygon, and picks those that may be in view.
// 2. `Scene` puts those on the screen, and counts their runs.
// 3. `Queue` hands them out from the nearest on, and skips those that are plainly hidden.
// 4. `Spans` inserts their runs into a sorted list for each row of a band, less their holes.
// 5. Only then does `Painter` texture the spans that are left, into a new frame or a buffer.

part proofs/renderer

import masks { Lane32 }
import cpu/simd512

import ./band { Band, Grain, Row, each_row_has_a_lane }
import ./bounds { View }
import ./camera { Camera, Lens, Side }
import ./painter { Painter, is_paint, shade }
import ./polygon { Polygon }
import ./queue { Queue }
import ./runs { Patch, Runs, strip_height }
import ./scene { Scene, Shot }
import ./slots { Slot, gap, owner_of, spans_fit_their_strip }
import ./spans { Crowded, PoolFull, Spans, area_of_a_strip }
import ./surfaces { Surfaces }
import ./survey { Survey, is_repeated, lacks_texture }
import ./texture { Texture }
import ./window { DoesNotFit, Window }

pub type Refusal =
  | bad_camera
  | repeated_number(Int)
  | missing_texture(polygon: Int)
  | pool_full(row: Int)

Refusal is Shown {
  fn text(self) -> Text {
    match self {
      :bad_camera => "the camera needs finite angles, and a field of view from 1 to 179 degrees"
      :repeated_number(number) => "two polygons have the number {number}"
      :missing_texture(number) => "the texture of polygon {number} isn't in the list"
      :pool_full(row) => "row {row} needs more spans than the renderer's pool_size"
    }
  }
}

// A run is what one polygon covers of one row. kept == runs + split - discarded.
pub data Counts {
  runs: Int = 0,
  kept: Int = 0,             // spans that were textured
  split: Int = 0,            // times that something nearer cut a run or a span in two
  discarded: Int = 0,        // runs and spans that were wholly hidden
  textured_pixels: Int = 0,  // texels that were read
  bands: Int = 0,            // bands of rows that were painted
  retries: Int = 0,          // bands that filled the pool, whose work is in no other count
}

pub spec fn Counts.add_up(self) -> Bool { @kept == @runs + @split - @discarded }

fn Counts.add_band(edit self, spans: Spans) {
  @bands += 1
  @runs += spans.runs
  @split += spans.split
  @discarded += spans.discarded
}

// Completes the counts of a frame that has this many runs. Those never inserted are all hidden.
fn Counts.finish(edit self, runs: Int, retries: Int) {
  @discarded += runs - @runs
  (@runs, @retries) = (runs, retries)
}

// The pixels go row by row, from the top left.
pub data Frame<Pixel: Plain> { width: Side, height: Side, pixels: List<Pixel>, counts: Counts }

// Holds the span pool. No frame depends on an earlier one, but most of the lists keep their memory.
pub type Renderer<Pixel: Plain> {
  width: Side,
  height: Side,
  painter: Painter<Pixel>,
  spans: Spans,
  survey: Survey = Survey(),
  picked: List<u32> = [],
  scene: Scene = Scene(),
  queue: Queue = Queue(),
  deferred: List<u32> = [],  // the polygons with holes that may be seen in the band
  holed: Queue = Queue(),    // the same, in order
  surfaces: Surfaces = Surfaces(),
}

// `pool_size` is the most spans that are held at once. A frame that needs more is drawn in bands,
// and is only refused if a single row does, which can't happen if `pool_size` is at least `width`.
// `background` goes where no polygon is seen.
pub fn Renderer.new(
  width: Side,
  height: Side,
  pool_size: Size,
  background: Pixel,
) -> Renderer<Pixel> {
  claim result.pool_holds_a_row() == (pool_size >= width)
  claim result.spans.capacity <= pool_size

  Renderer {
    width,
    height,
    painter: Painter(width, height, background),
    spans: Spans(min(pool_size, width * height)),  // No frame could use more.
  }
}

pub spec fn Renderer.pool_holds_a_row(self) -> Bool { @spans.capacity >= @width }

// Draws the polygons, which may be in any order, but need different numbers.
pub fn Renderer.draw(
  edit self,
  camera: Camera,
  polygons: [Polygon],
  textures: [Texture<Pixel>],
) -> Frame<Pixel> fails Refusal {
  claim terminates
  claim if succeeds { result.pixels.size == @width * @height }
  claim if succeeds { result.counts.add_up() }
  claim if succeeds { result.counts.textured_pixels == Texture.texel.calls.size }
  claim if succeeds { Texture.texel.calls.size <= result.pixels.size }
  claim if (old self).pool_holds_a_row() { never fails :pool_full(_) }
  claim @pool_holds_a_row() == (old self).pool_holds_a_row()

  // Apart from a full pool, a frame is refused just when something is wrong with it.
  claim (fails :bad_camera) == not camera.is_usable()
  claim if fails :repeated_number(number) { is_repeated(number, polygons) }
  claim if fails :missing_texture(number) { lacks_texture(number, polygons, textures.size) }
  claim if succeeds {
    every number: Int {
      not is_repeated(number, polygons) and not lacks_texture(number, polygons, textures.size)
    }
  }

  // A hole is never painted.
  claim if succeeds {
    every pixel in result.pixels { is_paint(pixel, textures, @painter.background) }
  }

  // A band is never painted with some of its runs missing.
  claim before Renderer.paint(_, band, _, _, _) { last Renderer.resolve(_, band, _, _) returned _ }

  lens = Lens.of(camera, @width, @height) else fail Refusal.bad_camera

  // This comes before any list can grow, so that it gets the memory that the last frame gave back.
  var frame = Frame<Pixel> { width: @width, height: @height, pixels: [], counts: Counts {} }
  frame.pixels.reserve_exact(@width * @height)

  // The shot borrows this list while the renderer changes, so it's taken out until the end.
  var picked = @picked.take()
  @prepare(polygons, textures.size, lens, edit picked)
  shot = Shot { polygons, picked, lens }

  // A band is only painted once all of its runs are in, so an attempt that fails textures nothing.
  var progress = Progress { band_height: @height }
  while progress.top < @height {
    decreases @height - progress.top

    band = @resolve_next(edit progress, shot, textures)
    spec resolved = self
    @paint(band, textures, lens, edit frame)
    proof band_is_paint(resolved, frame.pixels, textures, lens)
  }

  frame.counts.finish(@scene.runs, progress.retries)
  @picked = picked
  frame
}

// Draws what `draw` would, straight into `buffer`, and returns the counts. The picture's pixel
// (x, y) goes to the position (row + y) * stride + column + x, and no other pixel is changed.
// A refusal changes none.
pub fn Renderer.draw_into(
  edit self,
  camera: Camera,
  polygons: [Polygon],
  textures: [Texture<Pixel>],
  edit buffer: [Pixel],
  stride: Int,
  column: Int,
  row: Int,
) -> Counts fails DoesNotFit | Refusal {
  spec area = Window { width: old @width, height: old @height, stride, column, row }

  claim terminates
  claim if succeeds { result.add_up() }
  claim if succeeds { result.textured_pixels == Texture.texel.calls.size }
  claim if succeeds { Texture.texel.calls.size <= @width * @height }
  claim if (old self).pool_holds_a_row() { never fails Refusal.pool_full(_) }
  claim @pool_holds_a_row() == (old self).pool_holds_a_row()

  // No pixel outside the picture's rectangle is changed.
  claim every at in 0..buffer.size {
    area.has(at, 0, @height) or identical(buffer[at], (old buffer)[at])
  }

  // Whatever the rectangle had, each of its pixels is now the background or a solid texel's colour.
  claim if succeeds {
    every at in 0..buffer.size {
      if area.has(at, 0, @height) { is_paint(buffer[at], textures, @painter.background) }
    }
  }

  // A picture that doesn't fit is refused for that, and otherwise the refusals are those of `draw`.
  claim (fails DoesNotFit) == not area.lies_in(buffer.size)
  claim (fails Refusal.bad_camera) == (area.lies_in(buffer.size) and not camera.is_usable())
  claim if fails Refusal.repeated_number(number) { is_repeated(number, polygons) }
  claim if fails Refusal.missing_texture(number) { lacks_texture(number, polygons, textures.size) }
  claim if succeeds {
    every number: Int {
      not is_repeated(number, polygons) and not lacks_texture(number, polygons, textures.size)
    }
  }

  // A refusal changes no pixel. For a full pool, that rests on the trial, and is only tested.
  claim if fails and not fails Refusal.pool_full(_) { identical(buffer, old buffer) }
  claim before Renderer.paint_into(_, _, _, _, _, _, _) {
    (old self).pool_holds_a_row() or Renderer.rehearse returned _
  }

  // A band is never painted with some of its runs missing.
  claim before Renderer.paint_into(_, band, _, _, _, _, _) {
    last Renderer.resolve(_, band, _, _) returned _
  }

  window = Window { width: @width, height: @height, stride, column, row }
  if not window.fits(buffer.size) { fail DoesNotFit {} }
  lens = Lens.of(camera, @width, @height) else fail Refusal.bad_camera

  var picked = @picked.take()
  @prepare(polygons, textures.size, lens, edit picked)
  shot = Shot { polygons, picked, lens }

  // A painted band can't be taken back, so a pool that may be refused is tried on every band first.
  if @spans.capacity < @width { @rehearse(shot, textures) }

  var progress = Progress { band_height: @height }, counts = Counts {}
  while progress.top < @height {
    invariant every at in 0..buffer.size {
      if window.has(at, 0, progress.top) {
        is_paint(buffer[at], textures, @painter.background)
      } else {
        identical(buffer[at], (old buffer)[at])
      }
    }

    invariant counts.add_up(), counts.textured_pixels == Texture.texel.calls.size
    invariant Texture.texel.calls.size <= progress.top * @width, progress.top <= @height
    decreases @height - progress.top

    band = @resolve_next(edit progress, shot, textures)
    spec resolved = self
    spec before = buffer
    @paint_into(band, textures, lens, window, edit buffer, edit counts)
    proof band_in_window_is_paint(resolved, buffer, before, window, textures, lens)
  }

  counts.finish(@scene.runs, progress.retries)
  @picked = picked
  counts
}

// Checks the polygons, and queues those that may be in view. `picked` is set to their positions.
fn Renderer.prepare(
  edit self,
  polygons: [Polygon],
  texture_count: Size,
  lens: Lens,
  edit picked: List<u32>,
) {
  @survey.scan(polygons, texture_count, View(lens), edit picked)
  @queue.fill(edit @scene, Shot { polygons, picked, lens })
  @surfaces.clear(picked.size)
}

// Where a frame's next band starts, and what the earlier attempts have shown about its shape.
type Progress { top: Row = 0, band_height: Int, grain: Grain = :coarse, retries: Int = 0 }

// Resolves the next band, shortening it until it fits the pool, and moves `progress` past it.
fn Renderer.resolve_next(
  edit self,
  edit progress: Progress,
  shot: Shot,
  textures: [Texture<Pixel>],
) -> Band fails Refusal {
  proved require progress.top < @height, progress.band_height > 0
  claim terminates
  claim if succeeds {
    result.top == old progress.top and progress.top == result.bottom and result.bottom <= @height
  }

  claim progress.band_height > 0
  claim if succeeds {
    @spans.is_valid() and @spans.band == result and @spans.width == @width
  }

  claim if succeeds {
    @spans.fits_the_pool() and @shows_no_hole(textures, shot.lens)
  }

  claim if succeeds { last Renderer.resolve(_, result, _, _) returned _ }
  claim if fails { fails :pool_full(_) and not @pool_holds_a_row() }

  top = progress.top
  loop {
    decreases (progress.grain.bits, progress.band_height)

    band = Band { top, bottom: min(top + progress.band_height, @height), grain: progress.grain }
    @resolve(band, shot, textures) catch trouble {
      match trouble {
        Crowded(crowded) => progress.grain = crowded.grain
        PoolFull(_) if band.size() == 1 => fail Refusal.pool_full(top)
        PoolFull(_) => {
          progress.band_height = band.size() / 2
          progress.retries += 1
        }
      }

      continue
    }

    progress.top = band.bottom

    // Without this, one crowded row would make all the bands below it short.
    if @spans.is_mostly_unused() { progress.band_height = band.size() * 2 }
    return band
  }
}

// Resolves the same bands that drawing the frame will, and fails if that would, but paints nothing.
fn Renderer.rehearse(edit self, shot: Shot, textures: [Texture<Pixel>]) fails Refusal {
  claim terminates
  claim if fails { fails :pool_full(_) }

  var progress = Progress { band_height: @height }
  while progress.top < @height { _ = @resolve_next(edit progress, shot, textures) }
}

// Fills the span lists of `band`. Polygons with holes go in last, so that none is cut into pieces
// where a solid one will hide it.
simd fn Renderer.resolve(edit self, band: Band, shot: Shot, textures: [Texture<Pixel>]) {
  claim @spans.is_valid(), @spans.band == band, @spans.width == @width
  claim if band.size() == 1 and @pool_holds_a_row() { never fails PoolFull }
  claim if succeeds { Spans.insert never failed }
  claim if succeeds { @spans.fits_the_pool() }
  claim if fails Crowded { grain } { grain.bits < band.grain.bits }
  claim if succeeds { @shows_no_hole(textures, shot.lens) }

  // Each band goes through the whole queue.
  claim before Queue.next(_, _, _, _) { Queue.rewind called }
  claim if succeeds { last Queue.next returned none }

  simd512.enable()
  @spans.clear(band, @width)
  @deferred.clear()
  @queue.rewind()
  while @queue.next(@spans.openings, @scene, shot) is some(id) {
    decreases @queue.work_left()

    if not textures[shot.polygon(id).tile.texture].has_holes() {
      @insert(id, shot, textures)
    } else if @would_show(id, shot) {
      @deferred.push(id)
    }
  }

  @spans.reopen()
  @holed.fill_with(@deferred, @scene, shot)
  @holed.rewind()
  while @holed.next(@spans.openings, @scene, shot) is some(id) { @insert(id, shot, textures) }
}

// Inserts a polygon's runs on the rows of the band.
inline fn Renderer.insert(edit self, id: u32, shot: Shot, textures: [Texture<Pixel>]) {
  (band, patch) = (@spans.band, @scene.patch(id))
  for strip in band.strip_of(patch.top)..=band.strip_of(patch.bottom - 1) {
    runs = @open_runs(id, patch, strip, shot) else continue
    surface = @surfaces.position_of(id, @scene, shot)
    stencil = @surfaces.stencil(surface, textures, shot.lens)
    @spans.insert(strip, runs, surface, @surfaces.all, stencil)
  }
}

// Says whether the band's spans leave any of a polygon's outline to be seen.
simd fn Renderer.would_show(edit self, id: u32, shot: Shot) -> Bool {
  simd512.enable()
  (band, patch) = (@spans.band, @scene.patch(id))
  for strip in band.strip_of(patch.top)..=band.strip_of(patch.bottom - 1) {
    runs = @open_runs(id, patch, strip, shot) else continue
    surface = @surfaces.position_of(id, @scene, shot)
    if @spans.would_show(strip, runs, @surfaces.all[surface], @surfaces.all) { return true }
  }

  false
}

// Returns a polygon's runs on a strip, or none if they miss its openings.
inline fn Renderer.open_runs(edit self, id: u32, patch: Patch, strip: Int, shot: Shot) -> Runs? {
  (top, rows) = (@spans.band.top_of(strip), @spans.band.rows_of(strip))
  if @spans.openings.meeting(patch, top) & rows == 0 { return none }
  runs = @scene.trace(id, top, rows, shot)
  if runs.overlap(@spans.openings.get(top)).rows() == 0 { none } else { runs }
}

// Each pixel of the band is in a gap, or belongs to a surface that's solid there.
spec fn Renderer.shows_no_hole(self, textures: [Texture<Pixel>], lens: Lens) -> Bool {
  every strip in 0..@spans.band.strip_count() {
    every row in 0..strip_height {
      every x: Int {
        (surface, y) = (@spans.owner(strip, row, x).surface, @spans.band.top_of(strip) + row)
        surface == gap or @surfaces.is_solid_at(surface, x, y, textures, lens)
      }
    }
  }
}

// What a pixel of the band that was last resolved shows.
spec fn Renderer.shade_of(self, x: Int, y: Row, textures: [Texture<Pixel>], lens: Lens) -> Pixel? {
  (strip, row) = (@spans.band.strip_of(y), @spans.band.lane_of(y))
  top = @spans.band.top_of(strip)
  shade(@spans.slots_of(strip), top, row, x, @surfaces, textures, lens, @painter.background)
}

// Adds the rows of `band` to a frame. Pixels are only ever appended, so none is written twice.
fn Renderer.paint(
  edit self,
  band: Band,
  textures: [Texture<Pixel>],
  lens: Lens,
  edit frame: Frame<Pixel>,
) {
  proved require @spans.is_valid(), @spans.band == band, @spans.width == @width
  proved require @spans.fits_the_pool()
  proved require frame.pixels.size == band.top * @width
  claim frame.pixels.size == old frame.pixels.size + band.size() * @width
  claim identical(frame.pixels[..old frame.pixels.size], old frame.pixels)

  // Each pixel comes from its own span, and no other texel is read.
  claim every y in band.top..band.bottom {
    every x in 0..@width {
      identical(frame.pixels.get(y * @width + x), (old self).shade_of(x, y, textures, lens))
    }
  }

  claim Texture.texel.calls.size == @spans.pixels_in(band.strip_count())
  claim Texture.texel.calls.size <= band.size() * @width
  claim frame.counts.textured_pixels == old frame.counts.textured_pixels + Texture.texel.calls.size
  claim if (old frame.counts).add_up() { frame.counts.add_up() }

  for strip in 0..band.strip_count() {
    spec done = min(band.top + (strip << band.grain.bits), band.bottom)

    invariant frame.pixels.size == done * @width
    invariant frame.pixels.size >= old frame.pixels.size,
      identical(frame.pixels[..old frame.pixels.size], old frame.pixels)
    invariant @surfaces.look_like(old @surfaces, lens)
    invariant every y in band.top..done {
      every x in 0..@width {
        identical(frame.pixels.get(y * @width + x), (old self).shade_of(x, y, textures, lens))
      }
    }

    invariant Texture.texel.calls.size == @spans.pixels_in(strip)
    invariant Texture.texel.calls.size <= frame.pixels.size - old frame.pixels.size
    invariant frame.counts.textured_pixels
      == old frame.counts.textured_pixels + Texture.texel.calls.size
    invariant frame.counts.kept == old frame.counts.kept + @spans.kept_in(strip)

    @paint_strip(strip, textures, lens, frame.pixels, @width, edit frame.counts)
    top = band.top_of(strip)
    @painter.append_rows(top, band.height_of(strip), @width, edit frame.pixels)
    prove top + band.height_of(strip)
      == min(band.top + ((strip + 1) << band.grain.bits), band.bottom)
  }

  frame.counts.add_band(@spans)
}

// Puts the rows of `band` in a window of `buffer`.
fn Renderer.paint_into(
  edit self,
  band: Band,
  textures: [Texture<Pixel>],
  lens: Lens,
  window: Window,
  edit buffer: [Pixel],
  edit counts: Counts,
) {
  proved require @spans.is_valid(), @spans.band == band, @spans.width == @width
  proved require @spans.fits_the_pool()
  proved require window.lies_in(buffer.size), window.width == @width, band.bottom <= window.height

  // Each of the band's pixels is the one that `paint` gives, and no other is changed.
  claim (old self).has_painted(buffer, old buffer, window, band.bottom, textures, lens)
  claim Texture.texel.calls.size == @spans.pixels_in(band.strip_count())
  claim Texture.texel.calls.size <= band.size() * @width
  claim counts.textured_pixels == old counts.textured_pixels + Texture.texel.calls.size
  claim if (old counts).add_up() { counts.add_up() }

  for strip in 0..band.strip_count() {
    spec done = min(band.top + (strip << band.grain.bits), band.bottom)

    invariant @surfaces.look_like(old @surfaces, lens)
    invariant (old self).has_painted(buffer, old buffer, window, done, textures, lens)
    invariant Texture.texel.calls.size == @spans.pixels_in(strip)
    invariant Texture.texel.calls.size <= (done - band.top) * @width
    invariant counts.textured_pixels == old counts.textured_pixels + Texture.texel.calls.size
    invariant counts.kept == old counts.kept + @spans.kept_in(strip)

    top = band.top_of(strip)
    @paint_strip(strip, textures, lens, buffer[..window.start_of(top)], window.stride, edit counts)
    @painter.copy_rows(top, band.height_of(strip), window, edit buffer)
    prove top + band.height_of(strip)
      == min(band.top + ((strip + 1) << band.grain.bits), band.bottom)
  }

  counts.add_band(@spans)
}

// The buffer shows the band's rows down to `bottom`, and elsewhere has what it had before.
spec fn Renderer.has_painted(
  self,
  buffer: [Pixel],
  before: [Pixel],
  window: Window,
  bottom: Row,
  textures: [Texture<Pixel>],
  lens: Lens,
) -> Bool {
  every at in 0..buffer.size {
    if window.has(at, @spans.band.top, bottom) {
      identical(some(buffer[at]), @shade_of(window.x_at(at), window.y_at(at), textures, lens))
    } else {
      identical(some(buffer[at]), before.get(at))
    }
  }
}

// Paints a strip of the band that was last resolved on the painter's canvas, and counts its spans.
fn Renderer.paint_strip(
  edit self,
  strip: Int,
  textures: [Texture<Pixel>],
  lens: Lens,
  frame: [Pixel],
  stride: Int,
  edit counts: Counts,
) {
  proved require @spans.is_valid(), @spans.width == @width, 0 <= strip < @spans.band.strip_count()
  claim @surfaces.look_like(old @surfaces, lens)
  claim every row in 0..min(@spans.band.height_of(strip), @painter.canvas.size) {
    every x in 0..min(@width, @painter.canvas[row].size) {
      y = @spans.band.top_of(strip) + row
      identical(some(@painter.canvas[row][x]), (old self).shade_of(x, y, textures, lens))
    }
  }

  claim Texture.texel.calls.size == @spans.pixels_in(strip + 1) - @spans.pixels_in(strip)
  claim Texture.texel.calls.size <= @spans.band.height_of(strip) * @width
  claim counts.textured_pixels == old counts.textured_pixels + Texture.texel.calls.size
  claim counts.kept == old counts.kept + @spans.kept_in(strip + 1) - @spans.kept_in(strip)

  band = @spans.band
  (top, slots) = (band.top_of(strip), @spans.slots(strip))
  proof spans_fit_their_strip(slots)
  proof area_of_a_strip(band, strip, @width, slots[slots.size - 1].end)
  painted = @painter.paint_strip(slots, top, edit @surfaces, textures, lens, frame, stride)
  prove every row in 0..min(band.height_of(strip), @painter.canvas.size) {
    every x in 0..min(@width, @painter.canvas[row].size) {
      identical(some(@painter.canvas[row][x]), (old self).shade_of(x, top + row, textures, lens))
    }
  } by {
    prove band.strip_of(top + row) == strip, band.lane_of(top + row) == row
    prove @spans.right_edge(strip)[row] == @width
  }

  prove painted.texels <= band.height_of(strip) * @width
  counts.kept += painted.spans
  counts.textured_pixels += painted.texels
}
