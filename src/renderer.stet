// Draws a frame: places each polygon on the screen, resolves the spans, and only then paints.

import sorted

import ./camera { Camera, Lens, Side }
import ./depth { Depth }
import ./outline { Outline, Outlines, Run }
import ./polygon { Polygon }
import ./spans { Spans }
import ./texture { Texture }
import ./tile { Skin }

pub type Refusal =
  | bad_camera
  | repeated_number(Int)
  | missing_texture(polygon: Int)
  | pool_full(row: Int)

Refusal is Shown {
  fn text(self) -> Text {
    match self {
      :bad_camera => "the camera needs finite angles, and a field of view from 1 to 179 degrees"
      :repeated_number(number) => "two polygons have the number {number}"
      :missing_texture(number) => "the texture of polygon {number} isn't in the list"
      :pool_full(row) => "row {row} needs more spans than the renderer's pool_size"
    }
  }
}

// A run is what one polygon covers of one row. kept == runs + split - discarded.
pub data Counts {
  runs: Int = 0,
  kept: Int = 0,       // spans that were textured
  split: Int = 0,      // times that something nearer cut a run or a span in two
  discarded: Int = 0,  // runs and spans that were wholly hidden
  textured_pixels: Int = 0,
}

// The pixels go row by row, from the top left.
pub data Frame<Pixel: Plain> { width: Side, height: Side, pixels: List<Pixel>, counts: Counts }

// A polygon that may be on the screen. `surface` is its position in `depths` and `skins`.
type Placed { outline: Outline, number: Int, surface: u32 }

// Holds the span pool. No frame depends on an earlier one, but the lists keep their
// memory.
pub type Renderer<Pixel: Plain> {
  width: Side,
  height: Side,
  background: Pixel,
  spans: Spans,
  runs: List<Run>,
  numbers: Set<Int> = Set(),
  outlines: Outlines = Outlines(),
  placed: List<Placed> = [],
  depths: List<Depth> = [],
  skins: List<Skin> = [],
}

// `pool_size` is the most spans that are held at once. `background` goes where no polygon is seen.
pub fn Renderer.new(
  width: Side,
  height: Side,
  pool_size: Size,
  background: Pixel,
) -> Renderer<Pixel> {
  Renderer {
    width,
    height,
    background,
    spans: Spans(height, min(pool_size, width * height)),  // No frame could use more.
    runs: List.filled(height, Run { start: 0, end: 0 }),
  }
}

// Draws the polygons, which may be in any order, but need different numbers.
pub fn Renderer.draw(
  edit self,
  camera: Camera,
  polygons: [Polygon],
  textures: [Texture<Pixel>],
) -> Frame<Pixel> fails Refusal {
  lens = Lens.of(camera, @width, @height) else fail Refusal.bad_camera
  @check(polygons, textures.size)
  @place(polygons, lens)

  var frame = Frame<Pixel> { width: @width, height: @height, pixels: [], counts: Counts {} }
  frame.pixels.reserve(@width * @height)
  rows = Run { start: 0, end: @height }
  if @resolve(rows) is some(row) { fail Refusal.pool_full(row) }
  @paint(rows, textures, edit frame)
  frame
}

// Polygons that are out of sight are checked too, so that a mistake doesn't wait to be looked at.
fn Renderer.check(edit self, polygons: [Polygon], texture_count: Size) {
  @numbers.clear()
  for polygon in polygons {
    if not @numbers.add(polygon.number) { fail Refusal.repeated_number(polygon.number) }
    if polygon.tiling.texture >= texture_count { fail Refusal.missing_texture(polygon.number) }
  }
}

fn Renderer.place(edit self, polygons: [Polygon], lens: Lens) {
  @outlines.clear()
  @placed.clear()
  @depths.clear()
  @skins.clear()
  for polygon in polygons {
    outline = @outlines.add(polygon, lens) else continue
    depth = Depth.of(polygon, lens)
    @placed.push(Placed { outline, number: polygon.number, surface: u32(@depths.size) })
    @depths.push(depth)
    @skins.push(Skin(polygon.tiling, depth, lens))
  }

  // Any order gives the same picture. But with the nearest first, few hidden runs ever take a span,
  // and with one fixed order, the counts and the refusals don't depend on the caller's.
  sorted.sort_unstable(edit @placed, (a, b) => {
    (a.outline.nearest, a.number) < (b.outline.nearest, b.number)
  })
}

// Fills the span lists of `band`. If the pool runs out, returns the row at which it did.
fn Renderer.resolve(edit self, band: Run) -> Int? {
  @spans.clear(band)
  for placed in @placed {
    rows = placed.outline.rows.overlap(band)
    if rows.is_empty() { continue }
    @outlines.trace(placed.outline, rows, @width, edit @runs)
    for y in rows.start..rows.end {
      if @runs[y].is_empty() { continue }
      @spans.insert(y, @runs[y], placed.surface, @depths) catch _ { return y }
    }
  }

  none
}

// Adds the rows of `band` to a frame. Pixels are only ever appended, so none is written twice.
fn Renderer.paint(self, band: Run, textures: [Texture<Pixel>], edit frame: Frame<Pixel>) {
  for y in band.start..band.end {
    var done = 0
    @spans.each(y, (columns, surface) => {
      frame.pixels.grow_by(columns.start - done, @background)
      skin = @skins[surface]
      path = skin.path(@depths[surface], y, columns)
      textures[skin.texture].paint(path, columns.end - columns.start, edit frame.pixels)

      frame.counts.kept += 1
      frame.counts.textured_pixels += columns.end - columns.start
      done = columns.end
    })

    frame.pixels.grow_by(@width - done, @background)
  }

  frame.counts.runs += @spans.runs
  frame.counts.split += @spans.split
  frame.counts.discarded += @spans.discarded
}
