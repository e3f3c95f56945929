// The plain version of the whole renderer, which takes one polygon, one row and one pixel at a
// time. The real one has to give exactly its pixels, counts and refusals.

import ./camera { Camera, Lens, Side }
import ./depth { Depth }
import ./frame { Counts, Frame }
import ./helpers { runs_on_screen }
import ./outline { Outlines, Run }
import ./polygon { Polygon }
import ./refusal { Refusal }
import ./texture { Texture }
import ./tile { Gradient, Skin }

pub const background = -1

// A texture that has this value has to be made with it as its key.
pub const key = -2

// `runs` has an item for each row of the screen.
data Placed { nearest: Int, runs: List<Run>, depth: Depth, skin: Skin, texture: read Texture<Int> }
data Span { columns: Run, owner: Int }

// `peak` is the most spans that the band held at any moment.
data Band { rows: List<List<Span>>, counts: Counts = Counts {}, peak: Int = 0 }

pub fn draw(
  width: Side,
  height: Side,
  pool_size: Size,
  camera: Camera,
  polygons: [Polygon],
  textures: [Texture<Int>],
) -> Frame<Int> fails Refusal {
  lens = Lens.of(camera, width, height) else fail Refusal.bad_camera
  by_number = polygons.sorted_by(polygon => polygon.number)
  var numbers = Set<Int>()
  for polygon in by_number {
    if not numbers.add(polygon.number) { fail Refusal.repeated_number(polygon.number) }
  }

  for polygon in by_number {
    if polygon.tile.texture >= textures.size { fail Refusal.missing_texture(polygon.number) }
  }

  placed = polygons
    .filter_map(polygon => place(polygon, textures[polygon.tile.texture], lens))
    .sorted_by(one => (one.texture.has_holes(), one.nearest, one.depth.number))
  capacity = min(pool_size, width * height)

  solids = placed.count(one => not one.texture.has_holes())

  var frame = Frame { width, height, pixels: List<Int>(), counts: Counts {} }
  var solid_pace = Pace { band_height: height }, pace = Pace { band_height: height }
  while solid_pace.top < height {
    (rows, solid) = solid_pace.next(height, capacity, tried => solid_band(placed, solids, tried))
    if not solid.exposes_holes(placed, solids, rows) {
      paint(edit frame, holed_band(placed, solids, rows), rows, placed)
      continue
    }

    pace.top = rows.start
    while pace.top < rows.end {
      (part, band) = pace.next(rows.end, capacity, tried => holed_band(placed, solids, tried))
      paint(edit frame, band, part, placed)
    }
  }

  frame.counts.retries = solid_pace.retries + pace.retries
  frame
}

data Pace { top: Int = 0, band_height: Int, retries: Int = 0 }

// Returns the next band above the row `end` that fits the pool.
fn Pace.next(edit self, end: Int, capacity: Size, fill: fn(Run) -> Band) -> (Run, Band)
    fails Refusal {
  loop {
    rows = Run { start: @top, end: min(@top + @band_height, end) }
    band = fill(rows)
    if band.peak <= capacity {
      @top = rows.end
      if band.peak * 3 <= capacity { @band_height = max(@band_height, rows.size() * 2) }
      return (rows, band)
    }

    if rows.size() == 1 { fail Refusal.pool_full(@top) }
    @band_height = rows.size() / 2
    @retries += 1
  }
}

fn paint(edit frame: Frame<Int>, band: Band, rows: Run, placed: [Placed]) {
  frame.pixels.grow_by(rows.size() * frame.width, background)
  for y in rows.start..rows.end {
    for span in band.rows[y - rows.start] {
      for x in span.columns.start..span.columns.end {
        frame.pixels[y * frame.width + x] = texel(placed[span.owner], span.columns, x, y)
        frame.counts.textured_pixels += 1
      }
    }
  }

  frame.counts.bands += 1
  frame.counts.runs += band.counts.runs
  frame.counts.kept += band.counts.kept
  frame.counts.split += band.counts.split
  frame.counts.discarded += band.counts.discarded
}

// Puts a frame in a buffer that it fits.
pub fn paste(frame: Frame<Int>, edit buffer: [Int], stride: Int, column: Int, row: Int) {
  for y in 0..frame.height {
    for x in 0..frame.width {
      buffer[(row + y) * stride + column + x] = frame.pixels[y * frame.width + x]
    }
  }
}

fn place(polygon: Polygon, texture: Texture<Int>, lens: Lens) -> Placed? {
  var outlines = Outlines()
  outline = try outlines.add(polygon, lens)
  runs = runs_on_screen(outlines, outline, lens)
  depth = Depth.of(polygon, lens)
  skin = Skin(polygon.tile, depth, lens, polygon.repeats)
  Placed { nearest: outline.nearest, runs, depth, skin, texture }
}

// Inserts the polygons from `first` up to `end`.
fn Band.insert_all(edit self, placed: [Placed], first: Int, end: Int, rows: Run) {
  for owner in first..end {
    for y in rows.start..rows.end {
      columns = placed[owner].runs[y]
      if not columns.is_empty() { @insert(y - rows.start, y, Span { columns, owner }, placed) }
    }
  }
}

// The first `solids` of the polygons have no holes.
fn solid_band(placed: [Placed], solids: Int, rows: Run) -> Band {
  var band = Band { rows: List.filled(rows.size(), List<Span>()) }
  band.insert_all(placed, 0, solids, rows)
  band
}

// The pool starts with just the spans that the solid polygons were left with.
fn holed_band(placed: [Placed], solids: Int, rows: Run) -> Band {
  var band = solid_band(placed, solids, rows)
  band.peak = band.counts.kept
  band.insert_all(placed, solids, placed.size, rows)
  band
}

// Says whether the outline of some polygon with holes is in front of a band's solid ones anywhere.
fn Band.exposes_holes(self, placed: [Placed], solids: Int, rows: Run) -> Bool {
  for owner in solids..placed.size {
    for y in rows.start..rows.end {
      run = Span { columns: placed[owner].runs[y], owner }
      if not run.columns.is_empty() and @nearest(y - rows.start, y, run, placed).has(true) {
        return true
      }
    }
  }

  false
}

// Says for each pixel of a run whether it's nearer than what the row has.
fn Band.nearest(self, row: Int, y: Int, run: Span, placed: [Placed]) -> List<Bool> {
  var is_seen = List.filled(run.columns.size(), true)
  for span in @rows[row] {
    shared = span.columns.overlap(run.columns)
    if shared.is_empty() { continue }
    won = placed[run.owner].depth.hiding(placed[span.owner].depth, y, shared)
    for x in shared.start..shared.end { is_seen[x - run.columns.start] = won.start <= x < won.end }
  }

  is_seen
}

// Gives a run each stretch in which it's solid and nearest, from left to right.
fn Band.insert(edit self, row: Int, y: Int, run: Span, placed: [Placed]) {
  (polygon, is_seen) = (placed[run.owner], @nearest(row, y, run, placed))
  var pieces = List<Run>()
  for x in run.columns.start..run.columns.end {
    if not is_seen[x - run.columns.start] or polygon.has_hole_at(x, y) { continue }
    if pieces.last()?.end == x {
      pieces[pieces.size - 1].end += 1
    } else {
      pieces.push(Run { start: x, end: x + 1 })
    }
  }

  for columns in pieces { @add(row, Span { ..run, columns }) }
  @counts.runs += 1
  @count_pieces(pieces.size)
}

// Cuts back the spans that are in a piece's way, and then adds it.
fn Band.add(edit self, row: Int, piece: Span) {
  for span in @rows[row].take() {
    if span.columns.overlap(piece.columns).is_empty() {
      @rows[row].push(span)
      continue
    }

    (left, right) = (
      Run { ..span.columns, end: piece.columns.start },
      Run { ..span.columns, start: piece.columns.end },
    )
    remains = [left, right].filter(side => not side.is_empty())
    @hold(remains.size - 1)
    @count_pieces(remains.size)
    for columns in remains { @rows[row].push(Span { ..span, columns }) }
  }

  @rows[row].push(piece)
  @hold(1)
}

fn Band.hold(edit self, more: Int) {
  @counts.kept += more
  @peak = max(@peak, @counts.kept)
}

fn Band.count_pieces(edit self, pieces: Int) {
  if pieces == 0 { @counts.discarded += 1 } else { @counts.split += pieces - 1 }
}

fn Placed.has_hole_at(self, x: Int, y: Int) -> Bool {
  @texture.has_holes() and @own_texel(x, y) == key
}

// A sprite, or a polygon with holes, gives a pixel a texel that doesn't depend on its span.
fn Placed.own_texel(self, x: Int, y: Int) -> Int {
  row = @index_along(@skin.down, @texture.height, x, y)
  @texture.texel(row * @texture.width + @index_along(@skin.across, @texture.width, x, y))
}

fn Placed.index_along(self, gradient: Gradient, size: Side, x: Int, y: Int) -> Int {
  over = gradient.at_origin + gradient.per_column * F64(x) + gradient.per_row * F64(y)
  var copies = with_tie_shift(gradient, size) + over * (1.0 / F64(@depth.nearness.at(x, y)))
  if @skin.repeats { copies -= copies.floor() }
  (copies * F64(size)).to_int_clamped(0, size - 1)
}

// Every rounding here and above is part of the answer, so the order of the operations matters.
fn texel(owner: Placed, span: Run, x: Int, y: Int) -> Int {
  (nearness, texture) = (owner.depth.nearness, owner.texture)
  if texture.has_holes() or not owner.skin.repeats { return owner.own_texel(x, y) }
  anchor = if nearness.per_column > 0 { span.end - 1 } else { span.start }
  far = span.start + span.end - 1 - anchor
  farness = 1.0 / F64(nearness.at(anchor, y))
  bend = F64(nearness.per_column) * farness
  at_far = F32(F64(nearness.at(far, y)) * farness)
  along = F32(x - anchor) / F32(bend).mul_add(F32(x - far), at_far)
  sample = Sample { x: F64(anchor), y: F64(y), farness, bend, along }
  row = sample.texel(owner.skin.down, texture.height)
  texture.texel(row * texture.width + sample.texel(owner.skin.across, texture.width))
}

fn with_tie_shift(gradient: Gradient, size: Side) -> F64 {
  gradient.at_eye + min(gradient.tie_shift, 0.00390625 / F64(size))
}

data Sample { x: F64, y: F64, farness: F64, bend: F64, along: F32 }

fn Sample.texel(self, gradient: Gradient, size: Side) -> Int {
  from_eye = (gradient.at_origin + gradient.per_column * @x + gradient.per_row * @y) * @farness
  at_anchor = with_tie_shift(gradient, size) + from_eye
  texels = (at_anchor - at_anchor.floor()) * F64(size)
  edge = (texels + 0.5).floor()
  rate = (gradient.per_column * @farness - from_eye * @bend) * F64(size)

  // Both terms are moved towards the later texel, by 2 and 5 roundings of an F32.
  start = F32(texels - edge + (texels - edge).abs() * 2.0 / 16_777_216.0)
  step = F32(rate + rate.abs().copysign(F64(@along)) * 5.0 / 16_777_216.0)
  middle = F32((edge + 0.5) * (1.0 / F64(size)))
  copies = step.mul_add(@along, start).floor().mul_add(1.0 / F32(size), middle)
  ((copies - copies.floor()) * F32(size)).to_int_clamped(0, size - 1)
}
