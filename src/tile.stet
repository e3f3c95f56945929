// Places a texture in the world, and finds where in it each pixel of a span falls.

import masks { Lane32 }
import cpu/simd512

import ./camera { Lens, Ramp }
import ./depth { Depth }
import ./runs { Runs, strip_height }
import ./space { PackedPoint, Point, Vector }

// Where one copy of a texture lies. It repeats from there without end, so polygons with the same
// Tile join without a seam. If it isn't in a polygon's plane, it's cast straight onto it.
pub data Tile {
  texture: Size,  // a position in the list of textures that the frame is drawn with
  top_left: Point,
  top_right: Point,
  bottom_left: Point,
}

// A Tile as a polygon keeps it, in 32 bytes. Its corners aren't in line.
pub type PackedTile {
  pub readonly texture: Size,
  top_left: PackedPoint,
  top_right: PackedPoint,
  bottom_left: PackedPoint,
}

// Returns none if the tile's corners are in line.
pub fn PackedTile.of(tile: Tile) -> PackedTile? {
  top = tile.top_right.offset_from(tile.top_left)
  if top.cross(tile.bottom_left.offset_from(tile.top_left)).is_zero() { return none }
  PackedTile {
    texture: tile.texture,
    top_left: PackedPoint(tile.top_left),
    top_right: PackedPoint(tile.top_right),
    bottom_left: PackedPoint(tile.bottom_left),
  }
}

// A Tile, solved for the number of copies across and down that a step in the world makes.
type Tiling { origin: Point, across: Axis, down: Axis }

fn PackedTile.solve(self) -> Tiling {
  origin = @top_left.unpack()
  top = @top_right.unpack().offset_from(origin)
  side = @bottom_left.unpack().offset_from(origin)
  normal = top.cross(side)
  scale = F64(normal.wide_dot(normal))
  Tiling { origin, across: Axis(side.cross(normal), scale), down: Axis(normal.cross(top), scale) }
}

type Axis { x: F64, y: F64, z: F64 }

fn Axis.new(vector: Vector, scale: F64) -> Axis {
  Axis { x: F64(vector.x) / scale, y: F64(vector.y) / scale, z: F64(vector.z) / scale }
}

fn Axis.along(self, vector: Vector) -> F64 {
  @x * F64(vector.x) + @y * F64(vector.y) + @z * F64(vector.z)
}

// One texture coordinate over the screen. At a pixel it's
// `at_eye + (at_origin + per_column * x + per_row * y) / nearness`.
pub data Gradient { at_eye: F64, at_origin: F64, per_column: F64, per_row: F64 }

fn Gradient.new(axis: Axis, origin: Point, lens: Lens, distance: F64) -> Gradient {
  Gradient {
    at_eye: axis.along(lens.eye.offset_from(origin)),
    at_origin: axis.along(lens.corner) * distance,
    per_column: axis.along(lens.right) * distance,
    per_row: axis.along(lens.down) * distance,
  }
}

// A polygon's tiling as one frame's camera sees it.
pub data Skin { texture: Size, repeats: Bool, across: Gradient, down: Gradient }

pub fn Skin.new(tile: PackedTile, depth: Depth, lens: Lens, repeats: Bool = true) -> Skin {
  tiling = tile.solve()
  Skin {
    texture: tile.texture,
    repeats,
    across: Gradient(tiling.across, tiling.origin, lens, F64(depth.distance)),
    down: Gradient(tiling.down, tiling.origin, lens, F64(depth.distance)),
  }
}

// Returns how many copies of the texture across and down a pixel is.
pub inline fn Skin.copies_at(self, nearness: Ramp, x: F64, y: F64) -> (F64, F64) {
  farness = farness_at(nearness, x, y)
  (@across.at_eye + @across.from_eye(x, y, farness), @down.at_eye + @down.from_eye(x, y, farness))
}

// A place in a texture, or a step from one to another.
pub data Place { across: F32, down: F32 }

// A span's path through its texture, in copies of the texture. It's at `start` in column `anchor`.
pub data Path { anchor: F32, bend: F32, start: Place, rate: Place }

pub inline fn Path.place_of(self, x: i32) -> Place {
  columns = F32(x) - @anchor
  along = columns / (1.0 + @bend * columns)
  Place { across: @start.across + @rate.across * along, down: @start.down + @rate.down * along }
}

type Floats = [F32; strip_height]

// The paths of the spans on each row of a strip, side by side.
pub data Paths {
  anchor: Floats = [0.0; strip_height],
  bend: Floats = [0.0; strip_height],
  across: Courses = Courses {},
  down: Courses = Courses {},
}

pub data Courses { start: Floats = [0.0; strip_height], rate: Floats = [0.0; strip_height] }

pub inline fn Paths.get(self, row: Lane32) -> Path {
  Path {
    anchor: @anchor[row],
    bend: @bend[row],
    start: Place { across: @across.start[row], down: @down.start[row] },
    rate: Place { across: @across.rate[row], down: @down.rate[row] },
  }
}

inline fn Paths.set(edit self, row: Lane32, path: Path) {
  (@anchor[row], @bend[row]) = (path.anchor, path.bend)
  (@across.start[row], @down.start[row]) = (path.start.across, path.start.down)
  (@across.rate[row], @down.rate[row]) = (path.rate.across, path.rate.down)
}

const rows_at_once = 8

// Sets the paths of the rows that have a span, in the strip that starts at the row `top`.
pub simd fn Skin.find_paths(self, nearness: Ramp, top: Int, spans: Runs, edit paths: Paths) {
  claim every row in 0..strip_height {
    if spans.size(row) > 0 { identical(paths.get(row), @path(nearness, top, spans, row)) }
  }

  simd512.enable()
  rows = spans.rows()
  for first in 0..strip_height by rows_at_once {
    if (rows >> first) & ((1 << rows_at_once) - 1) == 0 { continue }
    for lane in 0..rows_at_once {
      paths.set(first + lane, @path(nearness, top, spans, first + lane))
    }
  }
}

pub inline fn Skin.path(self, nearness: Ramp, top: Int, spans: Runs, row: Lane32) -> Path {
  // An F32 is only precise near the anchor, so that's the span's nearer end, where texels are
  // largest.
  anchor = if nearness.per_column > 0 { i32(spans.end[row]) - 1 } else { i32(spans.start[row]) }
  (x, y) = (F64(anchor), F64(top) + F64(i32(row)))
  farness = farness_at(nearness, x, y)
  bend = F64(nearness.per_column) * farness
  (across, down) = (@across.course(x, y, farness, bend), @down.course(x, y, farness, bend))
  Path {
    anchor: F32(x),
    bend: F32(bend),
    start: Place { across: across.0, down: down.0 },
    rate: Place { across: across.1, down: down.1 },
  }
}

inline fn Gradient.course(self, x: F64, y: F64, farness: F64, bend: F64) -> (F32, F32) {
  from_eye = @from_eye(x, y, farness)
  start = @at_eye + from_eye
  (F32(start - start.floor()), F32(@per_column * farness - from_eye * bend))
}

inline fn Gradient.from_eye(self, x: F64, y: F64, farness: F64) -> F64 {
  (@at_origin + @per_column * x + @per_row * y) * farness
}

inline fn farness_at(nearness: Ramp, x: F64, y: F64) -> F64 {
  // The nearness may not fit in an F64, but each of these parts does, so their sum rounds just
  // once.
  (high, low) = (FloatRamp(nearness, ~0x3ff_ffff), FloatRamp(nearness, 0x3ff_ffff))
  1.0 / (high.at(x, y) + low.at(x, y))
}

// Some of the bits of a Ramp's numbers.
type FloatRamp { at_origin: F64, per_column: F64, per_row: F64 }

fn FloatRamp.new(ramp: Ramp, bits: Int) -> FloatRamp {
  FloatRamp {
    at_origin: F64(ramp.at_origin & bits),
    per_column: F64(ramp.per_column & bits),
    per_row: F64(ramp.per_row & bits),
  }
}

inline fn FloatRamp.at(self, x: F64, y: F64) -> F64 {
  x.mul_add(@per_column, y.mul_add(@per_row, @at_origin))
}
