// Points and vectors on the world's integer grid.

// Visibility is worked out in exact integers. This limit and the camera's `longest_ray` are what
// keep a product of two offsets and a ray inside an Int.
pub const max_coordinate = 100_000

pub type Coordinate = Int where -max_coordinate <= it <= max_coordinate

// A place in the world, in whatever unit the game chooses. x is east, y is north and z is up.
pub data Point { x: Coordinate, y: Coordinate, z: Coordinate }

pub fn Point.new(x: Coordinate, y: Coordinate, z: Coordinate) -> Point { Point { x, y, z } }

// Returns the vector that leads from `origin` to this point.
internal fn Point.offset_from(self, origin: Point) -> Vector {
  Vector { x: @x - origin.x, y: @y - origin.y, z: @z - origin.z }
}

// A Point in a third of the space, with 20 bits for each coordinate.
pub type PackedPoint { bits: Int }

pub fn PackedPoint.new(point: Point) -> PackedPoint {
  (x, y, z) = (point.x + max_coordinate, point.y + max_coordinate, point.z + max_coordinate)
  PackedPoint { bits: (x << 40) | (y << 20) | z }
}

pub fn PackedPoint.unpack(self) -> Point {
  (x, y, z) = (@bits >> 40, (@bits >> 20) & 0xf_ffff, @bits & 0xf_ffff)
  Point(x - max_coordinate, y - max_coordinate, z - max_coordinate)
}

pub data Vector { x: Int, y: Int, z: Int }

pub fn Vector.is_zero(self) -> Bool { @x == 0 and @y == 0 and @z == 0 }

pub fn Vector.times(self, n: Int) -> Vector { Vector { x: @x * n, y: @y * n, z: @z * n } }

pub fn Vector.minus(self, other: Vector) -> Vector {
  Vector { x: @x - other.x, y: @y - other.y, z: @z - other.z }
}

pub fn Vector.dot(self, other: Vector) -> Int { @x * other.x + @y * other.y + @z * other.z }

// The same for claims, where it can't overflow.
pub spec fn exact_dot(a: Vector, b: Vector) -> Int { a.x * b.x + a.y * b.y + a.z * b.z }

// The dot product of two cross products, which may not fit in an Int.
pub fn Vector.wide_dot(self, other: Vector) -> i128 {
  i128(@x) * other.x + i128(@y) * other.y + i128(@z) * other.z
}

pub fn Vector.cross(self, other: Vector) -> Vector {
  Vector {
    x: @y * other.z - @z * other.y,
    y: @z * other.x - @x * other.z,
    z: @x * other.y - @y * other.x,
  }
}
