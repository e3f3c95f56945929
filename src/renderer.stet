// Draws a frame: places each polygon on the screen, resolves the spans, and only then paints.

import sorted

import ./bounds { View }
import ./camera { Camera, Lens, Side }
import ./depth { Depth }
import ./outline { Outline, Outlines, Run }
import ./polygon { Polygon }
import ./runs { strip_height }
import ./spans { PoolFull, Spans, gap }
import ./surface { Extent, Surface }
import ./survey { Survey }
import ./texture { Texture }
import ./tile { Skin }

pub type Refusal =
  | bad_camera
  | repeated_number(Int)
  | missing_texture(polygon: Int)
  | pool_full(row: Int)

Refusal is Shown {
  fn text(self) -> Text {
    match self {
      :bad_camera => "the camera needs finite angles, and a field of view from 1 to 179 degrees"
      :repeated_number(number) => "two polygons have the number {number}"
      :missing_texture(number) => "the texture of polygon {number} isn't in the list"
      :pool_full(row) => "row {row} needs more spans than the renderer's pool_size"
    }
  }
}

// A run is what one polygon covers of one row. kept == runs + split - discarded.
pub data Counts {
  runs: Int = 0,
  kept: Int = 0,       // spans that were textured
  split: Int = 0,      // times that something nearer cut a run or a span in two
  discarded: Int = 0,  // runs and spans that were wholly hidden
  textured_pixels: Int = 0,
  bands: Int = 0,    // bands of rows that were painted
  retries: Int = 0,  // bands that filled the pool, whose work is in no other count
}

// The pixels go row by row, from the top left.
pub data Frame<Pixel: Plain> { width: Side, height: Side, pixels: List<Pixel>, counts: Counts }

// A polygon that may be on the screen. `surface` is its position in `surfaces` and `skins`.
type Placed { outline: Outline, number: Int, surface: u32 }

// Holds the span pool. No frame depends on an earlier one, but the lists keep their
// memory.
pub type Renderer<Pixel: Plain> {
  width: Side,
  height: Side,
  background: Pixel,
  spans: Spans,
  survey: Survey = Survey(),
  outlines: Outlines = Outlines(),
  placed: List<Placed> = [],
  surfaces: List<Surface> = [],
  skins: List<Skin> = [],
}

// `pool_size` is the most spans that are held at once. A frame that needs more is drawn in bands,
// and is only refused if a single row does, which can't happen if `pool_size` is at least `width`.
// `background` goes where no polygon is seen.
pub fn Renderer.new(
  width: Side,
  height: Side,
  pool_size: Size,
  background: Pixel,
) -> Renderer<Pixel> {
  Renderer {
    width,
    height,
    background,
    spans: Spans(min(pool_size, width * height)),  // No frame could use more.
  }
}

// Draws the polygons, which may be in any order, but need different numbers.
pub fn Renderer.draw(
  edit self,
  camera: Camera,
  polygons: [Polygon],
  textures: [Texture<Pixel>],
) -> Frame<Pixel> fails Refusal {
  tested claim if succeeds { result.pixels.size == @width * @height }
  tested claim if succeeds {
    result.counts.kept == result.counts.runs + result.counts.split - result.counts.discarded
  }

  // A band is never painted with some of its runs missing.
  claim before Renderer.paint(_, band, _, _) { last Renderer.resolve(_, band) returned _ }

  lens = Lens.of(camera, @width, @height) else fail Refusal.bad_camera
  @survey.scan(polygons, textures.size, View(lens))
  @place(polygons, lens)

  var frame = Frame<Pixel> { width: @width, height: @height, pixels: [], counts: Counts {} }
  frame.pixels.reserve(@width * @height)

  // A band is only painted once all of its runs are in, so an attempt that fails textures nothing.
  var top = 0, band_height: Int = @height
  while top < @height {
    band = Run { start: top, end: min(top + band_height, @height) }
    @resolve(band) catch PoolFull(_) {
      if band.size() == 1 { fail Refusal.pool_full(top) }
      band_height = band.size() / 2
      frame.counts.retries += 1
      continue
    }

    @paint(band, textures, edit frame)
    top = band.end

    // Without this, one crowded row would make all the bands below it short.
    if @spans.is_mostly_unused() { band_height = band.size() * 2 }
  }

  frame
}

fn Renderer.place(edit self, polygons: [Polygon], lens: Lens) {
  @outlines.clear()
  @placed.clear()
  @surfaces.clear()
  @skins.clear()
  for at in @survey.picked {
    polygon = polygons[at]
    outline = @outlines.add(polygon, lens) else continue
    depth = Depth.of(polygon, lens)
    @placed.push(Placed { outline, number: polygon.number, surface: u32(@surfaces.size) })
    extent = Extent { nearest: F32(outline.nearest), farthest: F32(outline.farthest) }
    @surfaces.push(Surface(depth, extent, @width, @height))
    @skins.push(Skin(polygon.tile, depth, lens))
  }

  // Any order gives the same picture. But with the nearest first, few hidden runs ever take a span,
  // and with one fixed order, the counts and the refusals don't depend on the caller's.
  sorted.sort_unstable(edit @placed, (a, b) => {
    (a.outline.nearest, a.number) < (b.outline.nearest, b.number)
  })
}

// Fills the span lists of `band`.
fn Renderer.resolve(edit self, band: Run) {
  @spans.clear(band, @width)
  for placed in @placed {
    rows = placed.outline.rows.overlap(band)
    if rows.is_empty() { continue }
    for strip in (rows.start - band.start) / strip_height
        ..=(rows.end - 1 - band.start) / strip_height {
      top = band.start + strip * strip_height
      part = rows.overlap(Run { start: top, end: top + strip_height })
      @spans.insert(
        strip,
        @outlines.trace(placed.outline, top, part, @width),
        placed.surface,
        @surfaces,
      )
    }
  }
}

// Adds the rows of `band` to a frame. Pixels are only ever appended, so none is written twice.
fn Renderer.paint(self, band: Run, textures: [Texture<Pixel>], edit frame: Frame<Pixel>) {
  require band.start <= band.end
  tested claim frame.pixels.size == old frame.pixels.size + band.size() * @width
  claim identical(frame.pixels[..old frame.pixels.size], old frame.pixels)

  for y in band.start..band.end {
    (slots, row) = (@spans.slots((y - band.start) / strip_height), (y - band.start) % strip_height)
    if slots[0].end[row] != 0 or slots[slots.size - 1].end[row] != @width {
      panic("the slots cover each row")
    }

    for at in 1..slots.size {
      columns = Run { start: slots[at - 1].end[row], end: slots[at].end[row] }
      surface = slots[at].surface
      if surface == gap { frame.pixels.grow_by(columns.size(), @background) }
      if surface == gap or columns.is_empty() { continue }

      skin = @skins[surface]
      path = skin.path(@surfaces[surface].depth, y, columns)
      textures[skin.texture].paint(path, columns.size(), edit frame.pixels)
      frame.counts.kept += 1
      frame.counts.textured_pixels += columns.size()
    }
  }

  frame.counts.bands += 1
  frame.counts.runs += @spans.runs
  frame.counts.split += @spans.split
  frame.counts.discarded += @spans.discarded
}
