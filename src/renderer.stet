// Draws a frame, in these steps:
// 1. `Survey` checks every polygon, and picks those that may be in view.
// 2. `Scene` puts those on the screen, and counts their runs.
// 3. `Queue` hands them out from the nearest on, and skips those that are plainly hidden.
// 4. `Spans` inserts their runs into a sorted list for each row of a band.
// 5. Only then does `Painter` texture the spans that are left.

import cpu/simd512

import ./band { Band, Grain }
import ./bounds { View }
import ./camera { Camera, Lens, Side }
import ./painter { Painter }
import ./polygon { Polygon }
import ./queue { Queue }
import ./runs { Runs, left_of }
import ./scene { Scene, Shot }
import ./slots { gap }
import ./spans { Crowded, PoolFull, Spans }
import ./surfaces { Surfaces }
import ./survey { Survey }
import ./texture { Texture }

pub type Refusal =
  | bad_camera
  | repeated_number(Int)
  | missing_texture(polygon: Int)
  | pool_full(row: Int)

Refusal is Shown {
  fn text(self) -> Text {
    match self {
      :bad_camera => "the camera needs finite angles, and a field of view from 1 to 179 degrees"
      :repeated_number(number) => "two polygons have the number {number}"
      :missing_texture(number) => "the texture of polygon {number} isn't in the list"
      :pool_full(row) => "row {row} needs more spans than the renderer's pool_size"
    }
  }
}

// A run is what one polygon covers of one row. kept == runs + split - discarded.
pub data Counts {
  runs: Int = 0,
  kept: Int = 0,             // spans that were textured
  split: Int = 0,            // times that something nearer cut a run or a span in two
  discarded: Int = 0,        // runs and spans that were wholly hidden
  textured_pixels: Int = 0,  // texels that were read
  bands: Int = 0,            // bands of rows that were painted
  retries: Int = 0,          // bands that filled the pool, whose work is in no other count
}

// The pixels go row by row, from the top left.
pub data Frame<Pixel: Plain> { width: Side, height: Side, pixels: List<Pixel>, counts: Counts }

// Holds the span pool. No frame depends on an earlier one, but the lists keep their
// memory.
pub type Renderer<Pixel: Plain> {
  width: Side,
  height: Side,
  painter: Painter<Pixel>,
  spans: Spans,
  survey: Survey = Survey(),
  picked: List<u32> = [],
  scene: Scene = Scene(),
  queue: Queue = Queue(),
  surfaces: Surfaces = Surfaces(),
}

// `pool_size` is the most spans that are held at once. A frame that needs more is drawn in bands,
// and is only refused if a single row does, which can't happen if `pool_size` is at least `width`.
// `background` goes where no polygon is seen.
pub fn Renderer.new(
  width: Side,
  height: Side,
  pool_size: Size,
  background: Pixel,
) -> Renderer<Pixel> {
  Renderer {
    width,
    height,
    painter: Painter(width, height, background),
    spans: Spans(min(pool_size, width * height)),  // No frame could use more.
  }
}

// Draws the polygons, which may be in any order, but need different numbers.
pub fn Renderer.draw(
  edit self,
  camera: Camera,
  polygons: [Polygon],
  textures: [Texture<Pixel>],
) -> Frame<Pixel> fails Refusal {
  claim if succeeds { result.pixels.size == @width * @height }
  tested claim if succeeds {
    result.counts.kept == result.counts.runs + result.counts.split - result.counts.discarded
  }

  // A band is never painted with some of its runs missing.
  claim before Renderer.paint(_, band, _, _, _) { last Renderer.resolve(_, band, _) returned _ }

  lens = Lens.of(camera, @width, @height) else fail Refusal.bad_camera

  // This comes before any list can grow, so that it gets the memory that the last frame gave back.
  var frame = Frame<Pixel> { width: @width, height: @height, pixels: [], counts: Counts {} }
  frame.pixels.reserve_exact(@width * @height)

  // The shot borrows this list while the renderer changes, so it's taken out until the end.
  var picked = @picked.take()
  @survey.scan(polygons, textures.size, View(lens), edit picked)
  shot = Shot { polygons, picked, lens }
  @queue.fill(edit @scene, shot)
  @surfaces.clear(picked.size)

  // A band is only painted once all of its runs are in, so an attempt that fails textures nothing.
  var top = 0, band_height: Int = @height, grain = Grain.coarse
  while top < @height {
    band = Band { top, bottom: min(top + band_height, @height), grain }
    @resolve(band, shot) catch trouble {
      match trouble {
        Crowded(crowded) => grain = crowded.grain
        PoolFull(_) if band.size() == 1 => fail Refusal.pool_full(top)
        PoolFull(_) => {
          band_height = band.size() / 2
          frame.counts.retries += 1
        }
      }

      continue
    }

    @paint(band, textures, lens, edit frame)
    top = band.bottom

    // Without this, one crowded row would make all the bands below it short.
    if @spans.is_mostly_unused() { band_height = band.size() * 2 }
  }

  // The runs that were never inserted are all hidden.
  frame.counts.discarded += @scene.runs - frame.counts.runs
  frame.counts.runs = @scene.runs
  @picked = picked
  frame
}

// Fills the span lists of `band`.
simd fn Renderer.resolve(edit self, band: Band, shot: Shot) {
  simd512.enable()
  @spans.clear(band, @width)
  @queue.rewind()
  while @queue.next(@spans.openings, @scene, shot) is some(id) {
    patch = @scene.patch(id)
    for strip in band.strip_of(patch.top)..=band.strip_of(patch.bottom - 1) {
      (top, rows) = (band.top_of(strip), band.rows_of(strip))
      if @spans.openings.meeting(patch, top) & rows == 0 { continue }
      runs = @scene.trace(id, top, rows, shot)
      if runs.overlap(@spans.openings.get(top)).rows() == 0 { continue }
      surface = @surfaces.position_of(id, @scene, shot)
      @spans.insert(strip, runs, surface, @surfaces.all)
    }
  }
}

// Adds the rows of `band` to a frame. Pixels are only ever appended, so none is written twice.
fn Renderer.paint(
  edit self,
  band: Band,
  textures: [Texture<Pixel>],
  lens: Lens,
  edit frame: Frame<Pixel>,
) {
  claim frame.pixels.size == old frame.pixels.size + band.size() * @width
  claim identical(frame.pixels[..old frame.pixels.size], old frame.pixels)

  for y in band.top..band.bottom {
    strip = band.strip_of(y)
    if y == band.top_of(strip) { @paint_strip(strip, y, textures, lens, edit frame) }
    frame.pixels.extend(@painter.row(y - band.top_of(strip), @width))
  }

  frame.counts.bands += 1
  frame.counts.runs += @spans.runs
  frame.counts.split += @spans.split
  frame.counts.discarded += @spans.discarded
}

simd fn Renderer.paint_strip(
  edit self,
  strip: Int,
  top: Int,
  textures: [Texture<Pixel>],
  lens: Lens,
  edit frame: Frame<Pixel>,
) {
  simd512.enable()
  slots = @spans.slots(strip)
  for at in 1..slots.size {
    (spans, surface) = (Runs { start: slots[at - 1].end, end: slots[at].end }, slots[at].surface)
    if left_of(spans.end, spans.start) != 0 { panic("a row's spans are in order") }
    if surface == gap {
      @painter.paint_gaps(spans)
      continue
    }

    (nearness, skin) = (@surfaces.all[surface].depth.nearness, @surfaces.skin(surface, lens))
    frame.counts.textured_pixels += @painter.paint_spans(
      spans,
      top,
      nearness,
      skin,
      textures[skin.texture],
      frame.pixels,
    )
    frame.counts.kept += spans.rows().count_ones()
  }
}
