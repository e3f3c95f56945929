import ./helpers { ahead, shape }
import ./space { Coordinate, Point, max_coordinate }

const row = Run { start: 0, end: 8 }

// The depth of a wall that runs from (-8, left) to (8, right), on 8 by 4 pixels. At y = 8, their
// centres are at odd values of x.
fn wall_depth(number: Int, left: Coordinate, right: Coordinate) -> Depth {
  lens = Lens.of(ahead, 8, 4) else panic("the camera is good")
  Depth.of(shape(number, [Point(-8, left, 0), Point(8, right, 0), Point(8, right, 5)]), lens)
}

test "the nearer wall wins by one unit, even at the end of the world" {
  near = wall_depth(2, max_coordinate - 1, max_coordinate - 1)
  far = wall_depth(1, max_coordinate, max_coordinate)
  expect near.hiding(far, 0, row) == row
  expect far.hiding(near, 0, row).is_empty()
}

test "of two walls in one plane, the lower number wins" {
  expect wall_depth(1, 7, 10).hiding(wall_depth(2, 7, 10), 3, row) == row
  expect wall_depth(2, 7, 10).hiding(wall_depth(1, 7, 10), 3, row).is_empty()
}

test "where walls cross on a pixel's centre, the lower number gets that pixel" {
  flat = wall_depth(5, 8, 8)

  // These cross the flat wall at x = 1, which is column 4.
  expect wall_depth(1, -1, 15).hiding(flat, 0, Run { start: 0, end: 7 }) == Run { start: 0, end: 5 }
  expect wall_depth(9, -1, 15).hiding(flat, 0, Run { start: 0, end: 7 }) == Run { start: 0, end: 4 }
  expect wall_depth(1, 17, 1).hiding(flat, 0, row) == Run { start: 4, end: 8 }
  expect wall_depth(9, 17, 1).hiding(flat, 0, row) == Run { start: 5, end: 8 }
}

type Small = Int where -6 <= it <= 6
type Distance = Int where 1 <= it <= 4

fn small_depth(number: Int, parts: (Small, Small, Distance)) -> Depth {
  nearness = Ramp { at_origin: parts.0, per_column: parts.1, per_row: 1 }
  Depth { nearness, distance: parts.2, number }
}

test "two polygons share out a row, with no pixel for both or neither" (
  a: (Small, Small, Distance),
  b: (Small, Small, Distance),
) {
  first = small_depth(1, a).hiding(small_depth(2, b), 1, row)
  second = small_depth(2, b).hiding(small_depth(1, a), 1, row)
  for x in 0..8 {
    expect (first.start <= x < first.end) != (second.start <= x < second.end)
  }
}
