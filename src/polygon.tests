import ./helpers { shape }
import ./space { Coordinate }

const eye = Point(0, 0, 9)

fn on_the_floor(corners: [(Coordinate, Coordinate)]) -> Polygon {
  shape(1, corners.map(((x, y)) => Point(x, y, 0)))
}

test "the front is the side from which the corners run anticlockwise" {
  expect on_the_floor([(0, 0), (4, 0), (4, 4), (0, 4)]).facing(eye).normal.z > 0
  expect on_the_floor([(0, 4), (4, 4), (4, 0), (0, 0)]).facing(eye).normal.z < 0
}

test "corners may repeat, or lie along an edge" {
  expect on_the_floor([(0, 0), (0, 0), (2, 0), (4, 0), (4, 4), (0, 0)]).facing(eye).normal.z > 0
}

test "a polygon with no area is refused" {
  expect on_the_floor([]) fails :no_area
  expect on_the_floor([(0, 0), (4, 0)]) fails :no_area
  expect on_the_floor([(0, 0), (4, 4), (9, 9)]) fails :no_area
}

test "a dart, a bow tie and a star are refused" {
  expect on_the_floor([(0, 0), (4, 1), (8, 0), (4, 8)]) fails :not_convex
  expect on_the_floor([(0, 0), (4, 4), (4, 0), (0, 4)]) fails :not_convex
  expect on_the_floor([(0, 10), (-6, -8), (10, 3), (-10, 3), (6, -8)]) fails :not_convex
}

test "a corner that's one unit out of the plane is refused" {
  corners = [Point(0, 0, 0), Point(900, 0, 0), Point(900, 900, 0), Point(0, 900, 1)]
  expect shape(1, corners) fails :not_flat
}

test "a tile with no area is refused" {
  (a, b, c) = (Point(0, 0, 0), Point(4, 0, 0), Point(0, 4, 0))
  tile = Tile { texture: 0, top_left: a, top_right: b, bottom_left: each(a, Point(8, 0, 0)) }
  expect Polygon(1, [a, b, c], tile) fails :tile_has_no_area
}

test "a polygon can be as large as the world" {
  far = max_coordinate
  corners = [
    Point(-far, -far, -far),
    Point(far, -far, -far),
    Point(far, far, far),
    Point(-far, far, far),
  ]

  expect shape(1, corners).corners.size == 4
}

test "any three corners make a polygon, unless they're in line" (a: Point, b: Point, c: Point) {
  if b.offset_from(a).cross(c.offset_from(a)).is_zero() {
    expect shape(1, [a, b, c]) fails :no_area
  } else {
    expect shape(1, [a, b, c]).corners == [a, b, c]
  }
}
