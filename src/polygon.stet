// Flat, convex polygons. Each is checked once, when it's made, and not in every frame.

part sprite

import ./bounds { Bounds }
import ./camera { Camera }
import ./space { Point, Vector, exact_dot, max_coordinate }
import ./tile { PackedTile, Tile }

// The front is the side from which the corners run anticlockwise.
pub type Sides = both | front

pub type BadPolygon = no_area | not_flat | not_convex | tile_has_no_area

BadPolygon is Shown {
  fn text(self) -> Text {
    match self {
      :no_area => "the polygon has no area"
      :not_flat => "the polygon's corners aren't exactly in one plane, so cut it into triangles"
      :not_convex => "the polygon isn't convex"
      :tile_has_no_area => "the corners of the polygon's tile are in line"
    }
  }
}

// Each frame reads every polygon, so this leaves out what's only needed for the few that are seen.
pub type Polygon {
  pub readonly number: Int,
  pub readonly corners: List<Point>,
  pub readonly sides: Sides,
  internal readonly repeats: Bool = true,  // false for a sprite, which shows one copy of its tile
  internal readonly bounds: Bounds,
  internal readonly tile: PackedTile,
}
  claim normal_of(@corners) is some(normal) and is_normal_to(normal, @corners)

// The corners are all in one plane, which `normal` is square to.
spec fn is_normal_to(normal: Vector, corners: [Point]) -> Bool {
  not normal.is_zero()
    and every corner in corners { exact_dot(normal, corner.offset_from(corners[0])) == 0 }
}

// Where polygons are equally near, the one with the lowest `number` is seen.
// Corners may repeat, or lie along an edge.
pub fn Polygon.new(number: Int, corners: [Point], tile: Tile, sides: Sides = :both) -> Polygon
    fails BadPolygon {
  normal = normal_of(corners) else fail BadPolygon.no_area
  if corners.any(corner => corner.offset_from(corners[0]).dot(normal) != 0) {
    fail BadPolygon.not_flat
  }

  if not is_convex(corners, normal) { fail BadPolygon.not_convex }
  packed = PackedTile.of(tile) else fail BadPolygon.tile_has_no_area
  bounds = Bounds(corners, if sides is :front { normal } else { none })
  Polygon { number, corners, sides, bounds, tile: packed }
}

// `normal` points out of a polygon's front, and `height` is how far the eye is in front of it,
// times the length of the normal.
pub data Facing { normal: Vector, height: Int }

internal fn Polygon.facing(self, eye: Point) -> Facing {
  claim is_normal_to(result.normal, @corners)

  normal = normal_of(@corners) else panic("a polygon has an area")
  Facing { normal, height: eye.offset_from(@corners[0]).dot(normal) }
}

fn normal_of(corners: [Point]) -> Vector? {
  for i in 2..corners.size {
    normal = corners[i - 1].offset_from(corners[0]).cross(corners[i].offset_from(corners[0]))
    if not normal.is_zero() { return normal }
  }

  none
}

// Every corner is tried against every edge, since a star turns the same way at each of its points.
fn is_convex(corners: [Point], normal: Vector) -> Bool {
  for i, start in corners {
    edge = corners[(i + 1) % corners.size].offset_from(start)
    if corners.any(corner => edge.cross(corner.offset_from(start)).wide_dot(normal) < 0) {
      return false
    }
  }

  true
}
