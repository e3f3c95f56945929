// Turns a camera into one integer ray for each pixel. This is the only step of visibility that
// rounds, and it's the same for every polygon.

import ./space { Point, Vector, exact_dot }

pub const max_side = 16_384

// A width or a height, in pixels or texels.
pub type Side = Int where 1 <= it <= max_side

// Angles are in degrees. With none given, the camera looks north.
pub data Camera {
  eye: Point,
  yaw: F64 = 0.0,             // to the right, so 90 is east
  pitch: F64 = 0.0,           // upward
  roll: F64 = 0.0,            // clockwise
  field_of_view: F64 = 90.0,  // from the left edge to the right, from 1 to 179
}

pub spec fn Camera.is_usable(self) -> Bool {
  @yaw.is_finite() and @pitch.is_finite() and @roll.is_finite() and 1.0 <= @field_of_view <= 179.0
}

// A whole number that changes evenly across the screen.
pub data Ramp { at_origin: Int, per_column: Int, per_row: Int }

pub fn Ramp.at(self, x: Int, y: Int) -> Int { @at_origin + @per_column * x + @per_row * y }

// The same for claims, where it can't overflow.
pub spec fn Ramp.value(self, x: Int, y: Int) -> Int { @at_origin + @per_column * x + @per_row * y }

// A point that's in front of the eye has a positive depth, and is seen at the pixel
// (x / depth, y / depth).
pub data Projected { x: Int, y: Int, depth: Int }

// The ray through the centre of the pixel (x, y) is `corner + x * right + y * down`.
pub type Lens {
  pub readonly width: Side,
  pub readonly height: Side,
  pub readonly eye: Point,
  pub readonly corner: Vector,
  pub readonly right: Vector,
  pub readonly down: Vector,
  pub readonly to_x: Vector,
  pub readonly to_y: Vector,
  pub readonly to_depth: Vector,
}

// Longer rays would be more precise, but see `space.max_coordinate`.
const longest_ray = 16_777_216.0
const longest_step = 16_384.0

// Returns none if an angle isn't finite, or the field of view is out of range.
pub fn Lens.of(camera: Camera, width: Side, height: Side) -> Lens? {
  claim (result is not none) == camera.is_usable()

  if not [camera.yaw, camera.pitch, camera.roll].all(angle => angle.is_finite()) { return none }
  if not 1.0 <= camera.field_of_view <= 179.0 { return none }

  (half_width, half_height) = (F64(width) / 2.0, F64(height) / 2.0)
  focus = half_width / (camera.field_of_view / 2.0).to_radians().tan()
  reach = (focus * focus + half_width * half_width + half_height * half_height).sqrt()
  step = min(longest_step, (longest_ray / reach).floor())

  right = camera.turn(step, 0.0, 0.0)
  down = camera.turn(0.0, 0.0, -step)
  centre = camera.turn(0.0, step * focus, 0.0)
  corner = Vector {
    x: centre.x - (right.x * (width - 1) + down.x * (height - 1)) / 2,
    y: centre.y - (right.y * (width - 1) + down.y * (height - 1)) / 2,
    z: centre.z - (right.z * (width - 1) + down.z * (height - 1)) / 2,
  }

  Lens {
    width,
    height,
    eye: camera.eye,
    corner,
    right,
    down,
    to_x: down.cross(corner),
    to_y: corner.cross(right),
    to_depth: right.cross(down),
  }
}

// The dot product of `vector` with a pixel's ray.
pub spec fn Lens.dot_ray(self, vector: Vector, x: Int, y: Int) -> Int {
  exact_dot(vector, @corner) + x * exact_dot(vector, @right) + y * exact_dot(vector, @down)
}

// Returns the dot product of `vector` with each pixel's ray.
pub fn Lens.ramp(self, vector: Vector) -> Ramp {
  Ramp {
    at_origin: vector.dot(@corner),
    per_column: vector.dot(@right),
    per_row: vector.dot(@down),
  }
}

pub fn Lens.project(self, point: Point) -> Projected {
  offset = point.offset_from(@eye)
  Projected { x: offset.dot(@to_x), y: offset.dot(@to_y), depth: offset.dot(@to_depth) }
}

// Returns a level step of this length to the camera's right, by its yaw alone. Halves are rounded
// away from zero.
internal fn Camera.rightward(self, length: F64) -> Vector {
  (east, north) = clockwise(1.0, 0.0, @yaw)
  Vector {
    x: nearest(length * exactly(east, @yaw)),
    y: nearest(length * exactly(north, @yaw)),
    z: 0,
  }
}

// Floats make the sine of 30 degrees a hair under a half, which would round some steps the wrong
// way. Apart from 0 and 1, a half is the only sine or cosine that could make an exact tie.
fn exactly(sine: F64, degrees: F64) -> F64 {
  if degrees % 30.0 == 0.0 and 0.25 < sine.abs() < 0.75 { F64(0.5).copysign(sine) } else { sine }
}

// Converts a vector from the camera's own axes to the world's.
fn Camera.turn(self, right: F64, ahead: F64, up: F64) -> Vector {
  (x, rolled_up) = clockwise(right, up, @roll)
  (z, y) = clockwise(rolled_up, ahead, @pitch)
  (east, north) = clockwise(x, y, @yaw)
  Vector { x: nearest(east), y: nearest(north), z: nearest(z) }
}

fn clockwise(x: F64, y: F64, degrees: F64) -> (F64, F64) {
  radians = (degrees % 360.0).to_radians()
  (x * radians.cos() + y * radians.sin(), y * radians.cos() - x * radians.sin())
}

fn nearest(length: F64) -> Int { length.round().to_int() else panic("the angles are finite") }
