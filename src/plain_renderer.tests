// The plain version of the whole renderer, which takes one polygon, one row and one pixel at a
// time. The real one has to give exactly its pixels, counts and refusals.

import ./camera { Camera, Lens, Side }
import ./depth { Depth }
import ./outline { Outlines, Run }
import ./polygon { Polygon }
import ./renderer { Counts, Frame, Refusal }
import ./scenes
import ./texture { Texture }
import ./tile { Gradient, Skin }

pub const background = -1

// A texture that has this value has to be made with it as its key.
pub const key = -2

// `runs` has an item for each row of the screen.
data Placed { nearest: Int, runs: List<Run>, depth: Depth, skin: Skin, texture: read Texture<Int> }
data Span { columns: Run, owner: Int }

// `peak` is the most spans that the band held at any moment.
data Band { rows: List<List<Span>>, counts: Counts = Counts {}, peak: Int = 0 }

pub fn draw(
  width: Side,
  height: Side,
  pool_size: Size,
  camera: Camera,
  polygons: [Polygon],
  textures: [Texture<Int>],
) -> Frame<Int> fails Refusal {
  lens = Lens.of(camera, width, height) else fail Refusal.bad_camera
  by_number = polygons.sorted_by(polygon => polygon.number)
  var numbers = Set<Int>()
  for polygon in by_number {
    if not numbers.add(polygon.number) { fail Refusal.repeated_number(polygon.number) }
  }

  for polygon in by_number {
    if polygon.tile.texture >= textures.size { fail Refusal.missing_texture(polygon.number) }
  }

  placed = polygons
    .filter_map(polygon => place(polygon, textures[polygon.tile.texture], lens))
    .sorted_by(one => (one.texture.has_holes(), one.nearest, one.depth.number))
  capacity = min(pool_size, width * height)

  var pixels = List.filled(width * height, background), counts = Counts {}
  var top = 0, band_height: Int = height
  while top < height {
    rows = Run { start: top, end: min(top + band_height, height) }
    band = resolve(placed, rows)
    if band.peak > capacity {
      if rows.size() == 1 { fail Refusal.pool_full(top) }
      band_height = rows.size() / 2
      counts.retries += 1
      continue
    }

    for y in rows.start..rows.end {
      for span in band.rows[y - top] {
        owner = placed[span.owner]
        for x in span.columns.start..span.columns.end {
          pixels[y * width + x] = texel(owner, span.columns, x, y)
          counts.textured_pixels += 1
        }
      }
    }

    counts.bands += 1
    counts.runs += band.counts.runs
    counts.kept += band.counts.kept
    counts.split += band.counts.split
    counts.discarded += band.counts.discarded
    top = rows.end
    if band.peak * 3 <= capacity { band_height = rows.size() * 2 }
  }

  Frame { width, height, pixels, counts }
}

// Puts a frame in a buffer that it fits.
pub fn paste(frame: Frame<Int>, edit buffer: [Int], stride: Int, column: Int, row: Int) {
  for y in 0..frame.height {
    for x in 0..frame.width {
      buffer[(row + y) * stride + column + x] = frame.pixels[y * frame.width + x]
    }
  }
}

fn place(polygon: Polygon, texture: Texture<Int>, lens: Lens) -> Placed? {
  var outlines = Outlines()
  outline = try outlines.add(polygon, lens)
  runs = scenes.runs_on_screen(outlines, outline, lens)
  depth = Depth.of(polygon, lens)
  skin = Skin(polygon.tile, depth, lens, polygon.repeats)
  Placed { nearest: outline.nearest, runs, depth, skin, texture }
}

fn resolve(placed: [Placed], rows: Run) -> Band {
  var band = Band { rows: List.filled(rows.size(), List<Span>()) }
  for owner, polygon in placed {
    for y in rows.start..rows.end {
      columns = polygon.runs[y]
      if not columns.is_empty() {
        band.insert(y - rows.start, y, Span { columns, owner }, placed)
      }
    }
  }

  band
}

// Gives a run each stretch in which it's solid and nearest, from left to right.
fn Band.insert(edit self, row: Int, y: Int, run: Span, placed: [Placed]) {
  polygon = placed[run.owner]
  var is_seen = List.filled(run.columns.size(), true)
  for span in @rows[row] {
    shared = span.columns.overlap(run.columns)
    if shared.is_empty() { continue }
    won = polygon.depth.hiding(placed[span.owner].depth, y, shared)
    for x in shared.start..shared.end { is_seen[x - run.columns.start] = won.start <= x < won.end }
  }

  var pieces = List<Run>()
  for x in run.columns.start..run.columns.end {
    if not is_seen[x - run.columns.start] or polygon.has_hole_at(x, y) { continue }
    if pieces.last()?.end == x {
      pieces[pieces.size - 1].end += 1
    } else {
      pieces.push(Run { start: x, end: x + 1 })
    }
  }

  for columns in pieces { @add(row, Span { ..run, columns }) }
  @counts.runs += 1
  @count_pieces(pieces.size)
}

// Cuts back the spans that are in a piece's way, and then adds it.
fn Band.add(edit self, row: Int, piece: Span) {
  for span in @rows[row].take() {
    if span.columns.overlap(piece.columns).is_empty() {
      @rows[row].push(span)
      continue
    }

    (left, right) = (
      Run { ..span.columns, end: piece.columns.start },
      Run { ..span.columns, start: piece.columns.end },
    )
    remains = [left, right].filter(side => not side.is_empty())
    @hold(remains.size - 1)
    @count_pieces(remains.size)
    for columns in remains { @rows[row].push(Span { ..span, columns }) }
  }

  @rows[row].push(piece)
  @hold(1)
}

fn Band.hold(edit self, more: Int) {
  @counts.kept += more
  @peak = max(@peak, @counts.kept)
}

fn Band.count_pieces(edit self, pieces: Int) {
  if pieces == 0 { @counts.discarded += 1 } else { @counts.split += pieces - 1 }
}

fn Placed.has_hole_at(self, x: Int, y: Int) -> Bool {
  @texture.has_holes() and @own_texel(x, y) == key
}

// A sprite, or a polygon with holes, gives a pixel a texel that doesn't depend on its span.
fn Placed.own_texel(self, x: Int, y: Int) -> Int {
  row = @index_along(@skin.down, @texture.height, x, y)
  @texture.texel(row * @texture.width + @index_along(@skin.across, @texture.width, x, y))
}

fn Placed.index_along(self, gradient: Gradient, size: Side, x: Int, y: Int) -> Int {
  over = gradient.at_origin + gradient.per_column * F64(x) + gradient.per_row * F64(y)
  var copies = gradient.at_eye + over * (1.0 / F64(@depth.nearness.at(x, y)))
  copies += 0.00390625 / F64(size)
  if @skin.repeats { copies -= copies.floor() }
  (F32(copies) * F32(size)).to_int_clamped(0, size - 1)
}

// Every rounding here and above is part of the answer, so the order of the operations matters.
fn texel(owner: Placed, span: Run, x: Int, y: Int) -> Int {
  (nearness, texture) = (owner.depth.nearness, owner.texture)
  if texture.has_holes() or not owner.skin.repeats { return owner.own_texel(x, y) }
  anchor = if nearness.per_column > 0 { span.end - 1 } else { span.start }
  farness = 1.0 / F64(nearness.at(anchor, y))
  bend = F64(nearness.per_column) * farness
  along = F32(x - anchor) / (1.0 + F32(bend) * F32(x - anchor))
  sample = Sample { x: F64(anchor), y: F64(y), farness, bend, along }
  row = sample.texel(owner.skin.down, texture.height)
  texture.texel(row * texture.width + sample.texel(owner.skin.across, texture.width))
}

data Sample { x: F64, y: F64, farness: F64, bend: F64, along: F32 }

fn Sample.texel(self, gradient: Gradient, size: Side) -> Int {
  from_eye = (gradient.at_origin + gradient.per_column * @x + gradient.per_row * @y) * @farness
  start = gradient.at_eye + from_eye
  rate = F32(gradient.per_column * @farness - from_eye * @bend)
  copies = F32(start - start.floor()) + 0.00390625 / F32(size) + rate * @along
  ((copies - copies.floor()) * F32(size)).to_int_clamped(0, size - 1)
}
