// Places a texture in the world, and works out how it lies across the screen.

import ./camera { Lens, Side }
import ./depth { Depth }
import ./space { PackedPoint, Point, Vector }

// Where one copy of a texture lies. It repeats from there without end, so polygons with the same
// Tile join without a seam. If it isn't in a polygon's plane, it's cast straight onto it.
pub data Tile {
  texture: Size,  // a position in the list of textures that the frame is drawn with
  top_left: Point,
  top_right: Point,
  bottom_left: Point,
}

// A Tile as a polygon keeps it, in 32 bytes. Its corners aren't in line.
pub type PackedTile {
  pub readonly texture: Size,
  top_left: PackedPoint,
  top_right: PackedPoint,
  bottom_left: PackedPoint,
}

// Returns none if the tile's corners are in line.
pub fn PackedTile.of(tile: Tile) -> PackedTile? {
  top = tile.top_right.offset_from(tile.top_left)
  if top.cross(tile.bottom_left.offset_from(tile.top_left)).is_zero() { return none }
  PackedTile {
    texture: tile.texture,
    top_left: PackedPoint(tile.top_left),
    top_right: PackedPoint(tile.top_right),
    bottom_left: PackedPoint(tile.bottom_left),
  }
}

// A Tile, solved for the number of copies across and down that a step in the world makes.
type Tiling { origin: Point, across: Axis, down: Axis }

fn PackedTile.solve(self) -> Tiling {
  origin = @top_left.unpack()
  top = @top_right.unpack().offset_from(origin)
  side = @bottom_left.unpack().offset_from(origin)
  normal = top.cross(side)
  scale = F64(normal.wide_dot(normal))
  Tiling { origin, across: Axis(side.cross(normal), scale), down: Axis(normal.cross(top), scale) }
}

type Axis { x: F64, y: F64, z: F64 }

fn Axis.new(vector: Vector, scale: F64) -> Axis {
  Axis { x: F64(vector.x) / scale, y: F64(vector.y) / scale, z: F64(vector.z) / scale }
}

fn Axis.along(self, vector: Vector) -> F64 {
  @x * F64(vector.x) + @y * F64(vector.y) + @z * F64(vector.z)
}

// The rounding in `along` is in proportion to this, however much its terms cancel.
fn Axis.bulk(self, vector: Vector) -> F64 {
  (@x * F64(vector.x)).abs() + (@y * F64(vector.y)).abs() + (@z * F64(vector.z)).abs()
}

// A centre that's exactly between two texels has to take the later one. So each number is moved on
// by a little more than rounding could take off it, and not by a fixed part of a texel, which an
// enlargement would show. This is 32 roundings of an F64, where the worst case is about 24.
const wide_nudge = 16.0 * F64.epsilon()

// One texture coordinate over the screen. At a pixel it's
// `at_eye + (at_origin + per_column * x + per_row * y) / nearness`. `tie_shift` is a further step,
// in copies of the texture, that settles near ties in favour of the later texel.
pub data Gradient { at_eye: F64, at_origin: F64, per_column: F64, per_row: F64, tie_shift: F64 }

fn Gradient.new(axis: Axis, origin: Point, lens: Lens, depth: Depth) -> Gradient {
  (eye, distance, nearness) = (lens.eye.offset_from(origin), F64(depth.distance), depth.nearness)
  (per_column, per_row) = (axis.along(lens.right) * distance, axis.along(lens.down) * distance)
  ray_bulk = axis.bulk(lens.corner)
    + axis.bulk(lens.right) * F64(lens.width)
    + axis.bulk(lens.down) * F64(lens.height)

  // On a wall that's square on, every centre may be a tie, until the camera's rounding moves them
  // all by a hair. So it's moved on by a thousandth of a pixel too.
  tie_shift = if nearness.per_column == 0 and nearness.per_row == 0 {
    max(per_column.abs(), per_row.abs()) / F64(nearness.at_origin) / 1000.0
  } else {
    0.0
  }

  // The epsilon is for taking the fraction of a negative number of copies.
  Gradient {
    at_eye: axis.along(eye) + (wide_nudge * axis.bulk(eye) + F64.epsilon()),
    at_origin: (axis.along(lens.corner) + wide_nudge * ray_bulk) * distance,
    per_column,
    per_row,
    tie_shift,
  }
}

// Returns `at_eye` with its `tie_shift`, which is held to a 256th of one of `size` texels.
pub inline fn Gradient.base(self, size: Side) -> F64 {
  most = 1.0 / (256.0 * F64(size))
  @at_eye + if @tie_shift < most { @tie_shift } else { most }
}

// Returns what a pixel adds to `base`. `farness` is 1 over its nearness.
pub inline fn Gradient.from_eye(self, x: F64, y: F64, farness: F64) -> F64 {
  (@at_origin + @per_column * x + @per_row * y) * farness
}

// A polygon's tiling as one frame's camera sees it.
pub data Skin { texture: Size, repeats: Bool, across: Gradient, down: Gradient }

pub fn Skin.new(tile: PackedTile, depth: Depth, lens: Lens, repeats: Bool = true) -> Skin {
  tiling = tile.solve()
  Skin {
    texture: tile.texture,
    repeats,
    across: Gradient(tiling.across, tiling.origin, lens, depth),
    down: Gradient(tiling.down, tiling.origin, lens, depth),
  }
}
