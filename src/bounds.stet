// Rules out most of the polygons that can't be seen, many at a time, without reading their corners.
// The test is rough, but only ever errs by keeping a polygon.

import masks { Lane64 }
import cpu/simd512

import ./camera { Lens }
import ./lanes { lesser }
import ./space { Point, Vector }

// Lengths are counted in cells of this size, so that they fit in 16 bits.
const cell = 8

// The length of a rough normal, whose three parts have 10 bits each.
const unit = 511

// A ball that holds a polygon, and the direction of its front, or zero if both sides are drawn. The
// centre is within half a cell of the polygon, along each axis. The numbers are packed into words,
// from the top bits down, so that there are only three to copy into a Batch.
pub type Bounds { x_y: i32, z_radius: i32, front: i32 }

inline fn Bounds.centre(self) -> (i32, i32, i32) {
  (@x_y >> 16, (@x_y <<% 16) >> 16, @z_radius >> 16)
}

inline fn Bounds.radius(self) -> i32 { @z_radius & 0xffff }

pub spec fn Bounds.holds(self, point: Point) -> Bool {
  (x, y, z) = @centre()
  square(point.x - x * cell) + square(point.y - y * cell) + square(point.z - z * cell)
    < square(@radius() * cell)
}

spec fn square(n: Int) -> Int { n * n }

pub fn Bounds.new(corners: [Point], front: Vector?) -> Bounds {
  claim every corner in corners { result.holds(corner) }

  x = mean_in_cells(corners, corner => corner.x)
  y = mean_in_cells(corners, corner => corner.y)
  z = mean_in_cells(corners, corner => corner.z)

  var widest = 0
  for at, corner in corners {
    invariant every done in corners[..at] {
      square(done.x - x * cell) + square(done.y - y * cell) + square(done.z - z * cell) <= widest
    }

    out = Vector { x: corner.x - x * cell, y: corner.y - y * cell, z: corner.z - z * cell }
    widest = max(widest, out.dot(out))
  }

  radius = widest.isqrt() / cell + 1
  prove widest < square(radius * cell)
  Bounds {
    x_y: packed(i16(x), i16(y)),
    z_radius: packed(i16(z), i16.wrap(u16(radius))),
    front: if front is some(normal) { packed_direction(normal) } else { 0 },
  }
}

fn packed(high: i16, low: i16) -> i32 {
  claim result >> 16 == high, (result <<% 16) >> 16 == low, result & 0xffff == u16.wrap(low)

  (i32(high) <<% 16) | i32(u16.wrap(low))
}

fn mean_in_cells(corners: [Point], part: fn(Point) -> Int) -> Int {
  (corners.sum(part) + corners.size * cell / 2).floor_div(corners.size * cell)
}

fn packed_direction(vector: Vector) -> i32 {
  var bits = 0
  for part in direction(vector) {
    bits = (bits << 10) | ((part * F32(unit)).round().to_int_clamped(-unit, unit) & 0x3ff)
  }

  i32.wrap(bits << 2)
}

fn direction(vector: Vector) -> [F32; 3] {
  (x, y, z) = (F32(vector.x), F32(vector.y), F32(vector.z))
  scale = 1.0 / (x * x + y * y + z * z).sqrt()
  [x * scale, y * scale, z * scale]
}

// What a camera can see: its eye, in cells, and the inward direction of each side of the screen.
pub type View { eye: [F32; 3], sides: [[F32; 3]; 4] }

pub fn View.new(lens: Lens) -> View {
  View {
    eye: [F32(lens.eye.x) / F32(cell), F32(lens.eye.y) / F32(cell), F32(lens.eye.z) / F32(cell)],
    sides: [
      direction(lens.to_x),
      direction(lens.to_y),
      direction(lens.to_depth.times(lens.width - 1).minus(lens.to_x)),
      direction(lens.to_depth.times(lens.height - 1).minus(lens.to_y)),
    ],
  }
}

// Floats are out by less than this many cells, from one end of the world to the other.
const rounding: F32 = 0.125

// How many polygons are tested at once.
pub const bounds_lanes = 64

// The Bounds of several polygons, side by side.
pub type Batch {
  x_y: [i32; bounds_lanes] = [0; bounds_lanes],
  z_radius: [i32; bounds_lanes] = [0; bounds_lanes],
  front: [i32; bounds_lanes] = [0; bounds_lanes],
}

pub fn Batch.new() -> Batch { Batch {} }

pub inline fn Batch.get(self, lane: Lane64) -> Bounds {
  Bounds { x_y: @x_y[lane], z_radius: @z_radius[lane], front: @front[lane] }
}

pub inline fn Batch.put(edit self, lane: Int, bounds: Bounds) {
  (@x_y[lane], @z_radius[lane], @front[lane]) = (bounds.x_y, bounds.z_radius, bounds.front)
}

// Returns a bit for each polygon, which is clear if it's off the screen or faces away.
pub simd fn View.may_see(self, batch: Batch) -> u64 {
  claim every lane in 0..bounds_lanes { has_bit(result, lane) == @keeps(batch.get(lane)) }

  simd512.enable()
  var clearance = [F32(0); bounds_lanes]
  for lane in 0..bounds_lanes { clearance[lane] = @clearance(batch.get(lane)) }

  var seen: u64 = 0
  for first in 0..bounds_lanes by 16 {
    invariant every lane in 0..bounds_lanes {
      has_bit(seen, lane) == (lane < first and clearance[lane] > 0.0)
    }

    seen |= u64(masks.bitmask_x16(lane => clearance[first + lane] > 0.0)) << first
  }

  seen
}

pub spec fn View.keeps(self, bounds: Bounds) -> Bool {
  opaque
  @clearance(bounds) > 0.0
}

// This is positive if the polygon may be seen.
inline fn View.clearance(self, bounds: Bounds) -> F32 {
  (centre, radius) = (bounds.centre(), F32(bounds.radius()))
  (x, y, z) = (F32(centre.0) - @eye[0], F32(centre.1) - @eye[1], F32(centre.2) - @eye[2])
  room = lesser(
    lesser(dot(@sides[0], x, y, z, radius), dot(@sides[1], x, y, z, radius)),
    lesser(dot(@sides[2], x, y, z, radius), dot(@sides[3], x, y, z, radius)),
  )

  // Each part of the normal is out by less than 1, and the centre by less than a cell.
  word = bounds.front
  front = [F32(word >> 22), F32((word <<% 10) >> 22), F32((word <<% 20) >> 22)]
  facing = x.abs() + y.abs() + z.abs() - dot(front, x, y, z, -F32(unit))
  lesser(room + rounding, facing)
}

inline fn dot(direction: [F32; 3], x: F32, y: F32, z: F32, extra: F32) -> F32 {
  x.mul_add(direction[0], y.mul_add(direction[1], z.mul_add(direction[2], extra)))
}
