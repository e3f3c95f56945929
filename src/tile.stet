// Places a texture in the world, and finds where in it each pixel of a span falls.

import masks { Lane32 }
import cpu/simd512

import ./camera { Lens, Ramp, Side }
import ./depth { Depth }
import ./runs { Runs, strip_height }
import ./space { PackedPoint, Point, Vector }

// Where one copy of a texture lies. It repeats from there without end, so polygons with the same
// Tile join without a seam. If it isn't in a polygon's plane, it's cast straight onto it.
pub data Tile {
  texture: Size,  // a position in the list of textures that the frame is drawn with
  top_left: Point,
  top_right: Point,
  bottom_left: Point,
}

// A Tile as a polygon keeps it, in 32 bytes. Its corners aren't in line.
pub type PackedTile {
  pub readonly texture: Size,
  top_left: PackedPoint,
  top_right: PackedPoint,
  bottom_left: PackedPoint,
}

// Returns none if the tile's corners are in line.
pub fn PackedTile.of(tile: Tile) -> PackedTile? {
  top = tile.top_right.offset_from(tile.top_left)
  if top.cross(tile.bottom_left.offset_from(tile.top_left)).is_zero() { return none }
  PackedTile {
    texture: tile.texture,
    top_left: PackedPoint(tile.top_left),
    top_right: PackedPoint(tile.top_right),
    bottom_left: PackedPoint(tile.bottom_left),
  }
}

// A Tile, solved for the number of copies across and down that a step in the world makes.
type Tiling { origin: Point, across: Axis, down: Axis }

fn PackedTile.solve(self) -> Tiling {
  origin = @top_left.unpack()
  top = @top_right.unpack().offset_from(origin)
  side = @bottom_left.unpack().offset_from(origin)
  normal = top.cross(side)
  scale = F64(normal.wide_dot(normal))
  Tiling { origin, across: Axis(side.cross(normal), scale), down: Axis(normal.cross(top), scale) }
}

type Axis { x: F64, y: F64, z: F64 }

fn Axis.new(vector: Vector, scale: F64) -> Axis {
  Axis { x: F64(vector.x) / scale, y: F64(vector.y) / scale, z: F64(vector.z) / scale }
}

fn Axis.along(self, vector: Vector) -> F64 {
  @x * F64(vector.x) + @y * F64(vector.y) + @z * F64(vector.z)
}

// The rounding in `along` is in proportion to this, however much its terms cancel.
fn Axis.bulk(self, vector: Vector) -> F64 {
  (@x * F64(vector.x)).abs() + (@y * F64(vector.y)).abs() + (@z * F64(vector.z)).abs()
}

// A centre that's exactly between two texels has to take the later one. So each number is moved on
// by a little more than rounding could take off it, and not by a fixed part of a texel, which an
// enlargement would show. These are 32 roundings of an F64, where the worst case is about 24, and 5
// of an F32, where it's 4.
const wide_nudge = 16.0 * F64.epsilon()
const narrow_nudge = 2.5 * F64(F32.epsilon())

// One texture coordinate over the screen. At a pixel it's
// `at_eye + (at_origin + per_column * x + per_row * y) / nearness`.
pub data Gradient { at_eye: F64, at_origin: F64, per_column: F64, per_row: F64, leeway: F64 }

fn Gradient.new(axis: Axis, origin: Point, lens: Lens, depth: Depth) -> Gradient {
  (eye, distance, nearness) = (lens.eye.offset_from(origin), F64(depth.distance), depth.nearness)
  (per_column, per_row) = (axis.along(lens.right) * distance, axis.along(lens.down) * distance)
  ray_bulk = axis.bulk(lens.corner)
    + axis.bulk(lens.right) * F64(lens.width)
    + axis.bulk(lens.down) * F64(lens.height)

  // On a wall that's square on, every centre may be a tie, until the camera's rounding moves them
  // all by a hair. So it's moved on by a thousandth of a pixel too.
  leeway = if nearness.per_column == 0 and nearness.per_row == 0 {
    max(per_column.abs(), per_row.abs()) / F64(nearness.at_origin) / 1000.0
  } else {
    0.0
  }

  // The epsilon is for taking the fraction of a negative number of copies.
  Gradient {
    at_eye: axis.along(eye) + (wide_nudge * axis.bulk(eye) + F64.epsilon()),
    at_origin: (axis.along(lens.corner) + wide_nudge * ray_bulk) * distance,
    per_column,
    per_row,
    leeway,
  }
}

// Returns `at_eye` with its leeway, which is held to a 256th of one of `size` texels.
inline fn Gradient.base(self, size: F64) -> F64 {
  most = 1.0 / (256.0 * size)
  @at_eye + if @leeway < most { @leeway } else { most }
}

// A polygon's tiling as one frame's camera sees it.
pub data Skin { texture: Size, repeats: Bool, across: Gradient, down: Gradient }

pub fn Skin.new(tile: PackedTile, depth: Depth, lens: Lens, repeats: Bool = true) -> Skin {
  tiling = tile.solve()
  Skin {
    texture: tile.texture,
    repeats,
    across: Gradient(tiling.across, tiling.origin, lens, depth),
    down: Gradient(tiling.down, tiling.origin, lens, depth),
  }
}

// Returns how many copies of the texture across and down a pixel is. `size` is its width and
// height.
pub inline fn Skin.copies_at(
  self,
  nearness: Ramp,
  size: (Side, Side),
  x: F64,
  y: F64,
) -> (F64, F64) {
  farness = 1.0 / nearness_at(nearness, x, y)
  across = @across.base(F64(size.0)) + @across.from_eye(x, y, farness)
  (across, @down.base(F64(size.1)) + @down.from_eye(x, y, farness))
}

// A place in a texture, or a step from one to another.
pub data Place { across: F32, down: F32 }

// A span's path through its texture. In column x, its nearness is `at_far + bend * (x - far)` times
// what it is in column `anchor`. Neither term is negative, so they can't cancel near the horizon.
//
// Every rounding is then a small part of the way from the anchor. With the nudges, they come to
// under 14 * 2^-24 of it, which is a seventieth of a pixel at the end of the longest span.
pub data Path { anchor: F32, far: F32, at_far: F32, bend: F32, across: Course, down: Course }

// One coordinate of a path. `start` and `rate` are in texels, from the edge that's nearest to the
// anchor, since an F32 is only precise near 0. `middle` is the middle of the texel that begins at
// that edge, in copies of the texture.
pub data Course { start: F32, rate: F32, middle: F32 }

// Returns the middle of a pixel's texel. That and `texel`, its size, are in copies of the texture.
pub inline fn Path.place_of(self, x: i32, texel: Place) -> Place {
  along = (F32(x) - @anchor) / @bend.mul_add(F32(x) - @far, @at_far)
  Place { across: @across.at(along, texel.across), down: @down.at(along, texel.down) }
}

inline fn Course.at(self, along: F32, texel: F32) -> F32 {
  @rate.mul_add(along, @start).floor().mul_add(texel, @middle)
}

type Floats = [F32; strip_height]

// The paths of the spans on each row of a strip, side by side.
pub data Paths {
  anchor: Floats = [0.0; strip_height],
  far: Floats = [0.0; strip_height],
  at_far: Floats = [1.0; strip_height],
  bend: Floats = [0.0; strip_height],
  across: Courses = Courses {},
  down: Courses = Courses {},
}

pub data Courses {
  start: Floats = [0.0; strip_height],
  rate: Floats = [0.0; strip_height],
  middle: Floats = [0.0; strip_height],
}

pub inline fn Paths.get(self, row: Lane32) -> Path {
  Path {
    anchor: @anchor[row],
    far: @far[row],
    at_far: @at_far[row],
    bend: @bend[row],
    across: @across.get(row),
    down: @down.get(row),
  }
}

inline fn Paths.set(edit self, row: Lane32, path: Path) {
  (@anchor[row], @far[row]) = (path.anchor, path.far)
  (@at_far[row], @bend[row]) = (path.at_far, path.bend)
  @across.set(row, path.across)
  @down.set(row, path.down)
}

inline fn Courses.get(self, row: Lane32) -> Course {
  Course { start: @start[row], rate: @rate[row], middle: @middle[row] }
}

inline fn Courses.set(edit self, row: Lane32, course: Course) {
  (@start[row], @rate[row], @middle[row]) = (course.start, course.rate, course.middle)
}

const rows_at_once = 8

// Sets the paths of the rows that have a span, in the strip that starts at the row `top`.
pub simd fn Skin.find_paths(
  self,
  nearness: Ramp,
  size: (Side, Side),
  top: Int,
  spans: Runs,
  edit paths: Paths,
) {
  claim every row in 0..strip_height {
    if spans.size(row) > 0 {
      identical(paths.get(row), @path(nearness, size, top, spans, row))
    }
  }

  simd512.enable()
  rows = spans.rows()
  for first in 0..strip_height by rows_at_once {
    if (rows >> first) & ((1 << rows_at_once) - 1) == 0 { continue }
    for lane in 0..rows_at_once {
      paths.set(first + lane, @path(nearness, size, top, spans, first + lane))
    }
  }
}

// `size` is the texture's width and height.
pub inline fn Skin.path(
  self,
  nearness: Ramp,
  size: (Side, Side),
  top: Int,
  spans: Runs,
  row: Lane32,
) -> Path {
  // An F32 is only precise near the anchor, so that's the span's nearer end, where texels are
  // largest.
  (first, last) = (F64(i32(spans.start[row])), F64(i32(spans.end[row]) - 1))
  (x, far, way) = if nearness.per_column > 0 { (last, first, -1.0) } else { (first, last, 1.0) }
  y = F64(top) + F64(i32(row))
  farness = 1.0 / nearness_at(nearness, x, y)
  anchor = Anchor { x, y, farness, bend: F64(nearness.per_column) * farness, way }
  Path {
    anchor: F32(x),
    far: F32(far),
    at_far: F32(nearness_at(nearness, far, y) * farness),
    bend: F32(anchor.bend),
    across: @across.course(anchor, F64(size.0)),
    down: @down.course(anchor, F64(size.1)),
  }
}

// `way` is 1 if the rest of the span is to the right, and otherwise -1.
type Anchor { x: F64, y: F64, farness: F64, bend: F64, way: F64 }

inline fn Gradient.course(self, anchor: Anchor, size: F64) -> Course {
  from_eye = @from_eye(anchor.x, anchor.y, anchor.farness)
  copies = @base(size) + from_eye
  texels = (copies - copies.floor()) * size
  edge = (texels + 0.5).floor()
  (start, rate) = (texels - edge, (@per_column * anchor.farness - from_eye * anchor.bend) * size)
  Course {
    start: F32(start + start.abs() * F64(F32.epsilon())),
    rate: F32(rate + rate.abs() * (narrow_nudge * anchor.way)),
    middle: F32((edge + 0.5) * (1.0 / size)),
  }
}

inline fn Gradient.from_eye(self, x: F64, y: F64, farness: F64) -> F64 {
  (@at_origin + @per_column * x + @per_row * y) * farness
}

inline fn nearness_at(nearness: Ramp, x: F64, y: F64) -> F64 {
  // The nearness may not fit in an F64, but each of these parts does, so their sum rounds just
  // once.
  (high, low) = (FloatRamp(nearness, ~0x3ff_ffff), FloatRamp(nearness, 0x3ff_ffff))
  high.at(x, y) + low.at(x, y)
}

// Some of the bits of a Ramp's numbers.
type FloatRamp { at_origin: F64, per_column: F64, per_row: F64 }

fn FloatRamp.new(ramp: Ramp, bits: Int) -> FloatRamp {
  FloatRamp {
    at_origin: F64(ramp.at_origin & bits),
    per_column: F64(ramp.per_column & bits),
    per_row: F64(ramp.per_row & bits),
  }
}

inline fn FloatRamp.at(self, x: F64, y: F64) -> F64 {
  x.mul_add(@per_column, y.mul_add(@per_row, @at_origin))
}
