// Random cameras and polygons for the tests.

import random { Rng }

import ./camera { Camera }
import ./helpers { hole, shape }
import ./polygon { Polygon, Sides }
import ./space { Point, max_coordinate }
import ./texture { Texture }
import ./tile { Tile }

// On a coarse grid and with a square-on camera, edges often pass exactly through pixel centres,
// and depths often tie. `vast` is such a grid that reaches the ends of the world.
// `boundless` has every point, and so the numbers that floats round most.
pub table World | cells: Int     | cell: Int {
  coarse        | 4              | 1
  fine          | 1000           | 1
  vast          | 4              | max_coordinate / 4
  boundless     | max_coordinate | 1
}

pub fn random_point(edit rng: Rng, world: World) -> Point {
  (reach, cell) = (world.cells, world.cell)
  Point(
    rng.between(-reach, reach) * cell,
    rng.between(-reach, reach) * cell,
    rng.between(-reach, reach) * cell,
  )
}

pub fn random_camera(edit rng: Rng, world: World) -> Camera {
  eye = random_point(edit rng, world)
  if rng.chance(0.5) { return Camera { eye, yaw: 90.0 * F64(rng.below(4)) } }
  Camera {
    eye,
    yaw: 360.0 * rng.float(),
    pitch: 360.0 * rng.float(),
    roll: 360.0 * rng.float(),
    field_of_view: if rng.chance(0.8) { 60.0 + 119.0 * rng.float() } else { 1.0 + rng.float() },
  }
}

// Returns a triangle, a rectangle along the axes, a slanted quadrilateral, or a hexagon with two
// needless corners. Its number is its texture too.
pub fn random_polygon(edit rng: Rng, world: World, number: Size) -> Polygon {
  loop {
    (a, b) = (random_point(edit rng, world), random_point(edit rng, world))
    corners: List<Point> = match rng.below(6) {
      0 => [a, Point(b.x, a.y, a.z), Point(b.x, a.y, b.z), Point(a.x, a.y, b.z)]
      1 => [a, Point(b.x, a.y, a.z), Point(b.x, b.y, a.z), Point(a.x, b.y, a.z)]
      2 => in_plane(a, b, [(2, 0), (2, 0), (1, 1), (0, 2), (-2, 2), (-2, 0), (0, -2), (2, -2)])
      3 => in_plane(a, b, quadrilateral(edit rng))
      else => [a, b, random_point(edit rng, world)]
    }

    sides: Sides = if rng.chance(0.2) { :front } else { :both }
    return shape(number, corners, number, sides) catch :no_area { continue }
  }
}

// Most sprites face the camera, and the others are seen at a slant or from behind.
pub fn random_sprite(edit rng: Rng, world: World, number: Size, camera: Camera) -> Polygon {
  loop {
    foot = random_point(edit rng, world)
    width = 2 * rng.between(1, world.cells) * world.cell + rng.below(2)
    height = rng.between(1, 2 * world.cells) * world.cell
    facing = if rng.chance(0.7) { camera } else { random_camera(edit rng, world) }
    return Polygon.sprite(number, number, foot, width, height, facing) catch :outside_the_world {
      continue
    }
  }
}

pub fn random_polygon_or_sprite(
  edit rng: Rng,
  world: World,
  number: Size,
  camera: Camera,
) -> Polygon {
  if rng.chance(0.3) {
    random_sprite(edit rng, world, number, camera)
  } else {
    random_polygon(edit rng, world, number)
  }
}

// There's a corner on each side of a square, so two may be the same, or three in line.
fn quadrilateral(edit rng: Rng) -> List<(Int, Int)> {
  [
    (rng.between(-2, 2), -2),
    (2, rng.between(-2, 2)),
    (rng.between(-2, 2), 2),
    (-2, rng.between(-2, 2)),
  ]
}

// Each corner is some quarters of `a` plus some quarters of `b`.
fn in_plane(a: Point, b: Point, steps: [(Int, Int)]) -> List<Point> {
  var corners = List<Point>()
  for (i, j) in steps {
    x = a.x / 4 * i + b.x / 4 * j
    y = a.y / 4 * i + b.y / 4 * j
    z = a.z / 4 * i + b.z / 4 * j
    corners.push(Point(x, y, z))
  }

  corners
}

// Up to 24 polygons, in no order.
pub fn random_scene(edit rng: Rng, world: World) -> List<Polygon> {
  var polygons = List<Polygon>()
  for number in 0..rng.below(25) { polygons.push(random_polygon(edit rng, world, number)) }

  rng.shuffle(edit polygons)
  polygons
}

// A tile that may have no area, and is seldom in any polygon's plane.
pub fn random_tile(edit rng: Rng, world: World) -> Tile {
  Tile {
    texture: 0,
    top_left: random_point(edit rng, world),
    top_right: random_point(edit rng, world),
    bottom_left: random_point(edit rng, world),
  }
}

// About half of the texels are holes. Each solid texel is `64 * number` plus its position.
pub fn riddled(edit rng: Rng, number: Int) -> Texture<Int> {
  (width, height) = (rng.between(1, 8), rng.between(1, 8))
  texels =
    List.filled_by(width * height, at => if rng.chance(0.5) { hole } else { 64 * number + at })
  Texture.keyed(width, height, texels, hole)
}
