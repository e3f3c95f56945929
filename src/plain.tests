// The plain version: casts each pixel's ray at a polygon, one triangle at a time. It shares the
// lens's rays with the renderer, and none of its arithmetic.

import ./camera { Lens }
import ./polygon { Polygon }
import ./space { Point, Vector }
import ./tile { Tile }

type Wide = [i128; 3]

// The ray meets the polygon at `eye + ray * over / under`. Both numbers are positive.
pub data Hit { over: i128, under: i128 }

pub fn cast(lens: Lens, x: Int, y: Int, polygon: Polygon) -> Hit? {
  (right, down) = (wide(lens.right), wide(lens.down))
  ray = ray_at(lens, x, y)

  a = between(lens.eye, polygon.corners[0])
  for i in 2..polygon.corners.size {
    b = between(lens.eye, polygon.corners[i - 1])
    c = between(lens.eye, polygon.corners[i])
    facing = volume(a, b, c).sign()
    if facing == 0 or (facing > 0 and polygon.sides is :front) { continue }

    // A ray that grazes an edge is moved a hair to the right, or failing that, down.
    is_inside = [(a, b), (b, c), (c, a)].all(((p, q)) => {
      side = volume(p, q, ray)
      to_right = if side != 0 { side } else { volume(p, q, right) }
      (if to_right != 0 { to_right } else { volume(p, q, down) }).sign() == facing
    })

    if is_inside {
      under = volume(a, b, ray) + volume(b, c, ray) + volume(c, a, ray)
      return Hit { over: volume(a, b, c).abs(), under: under.abs() }
    }
  }

  none
}

// Returns the number of the polygon that a pixel should show.
pub fn seen_at(lens: Lens, x: Int, y: Int, polygons: [Polygon]) -> Int? {
  var best: (Hit, Int)? = none
  for polygon in polygons {
    hit = cast(lens, x, y, polygon) else continue
    if best is some((held, number)) {
      if (held.over * hit.under, number) < (hit.over * held.under, polygon.number) { continue }
    }

    best = (hit, polygon.number)
  }

  (try best).1
}

// Returns how many copies of the tile across and down the pixel's ray hits.
pub fn place_in(tile: Tile, lens: Lens, x: Int, y: Int, hit: Hit) -> (F64, F64) {
  place_along(tile, lens, ray_at(lens, x, y), F64(hit.over) / F64(hit.under))
}

// The same for the point `eye + ray * reach`, by Cramer's rule.
fn place_along(tile: Tile, lens: Lens, ray: Wide, reach: F64) -> (F64, F64) {
  (top, side) = (between(tile.top_left, tile.top_right), between(tile.top_left, tile.bottom_left))
  (normal, eye) = (cross(top, side), between(tile.top_left, lens.eye))
  whole = F64(volume(top, side, normal))
  across = F64(volume(eye, side, normal)) + reach * F64(volume(ray, side, normal))
  down = F64(volume(top, eye, normal)) + reach * F64(volume(top, ray, normal))
  (across / whole, down / whole)
}

// Says whether a texel, of a texture of this size, is seen within a fiftieth of a pixel of a centre
// that the polygon covers. `texel` is its position, row by row.
pub fn is_near(
  texel: Int,
  size: (Int, Int),
  polygon: Polygon,
  tile: Tile,
  lens: Lens,
  x: Int,
  y: Int,
) -> Bool {
  corner = polygon.corners[0]
  normals = List.filled_by(polygon.corners.size - 2, i => {
    cross(between(corner, polygon.corners[i + 1]), between(corner, polygon.corners[i + 2]))
  })

  normal = normals.first_where(one => one != [0, 0, 0]) else panic("a polygon has an area")
  height = dot(normal, between(lens.eye, corner))

  var across = List<F64>(), down = List<F64>()
  for (right, below) in [(-1, 0), (1, 0), (0, -1), (0, 1)] {
    var ray = ray_at(lens, 50 * x + right, 50 * y + below)
    for k in 0..3 { ray[k] += 49 * wide(lens.corner)[k] }

    // Every texel is seen, again and again, on the way to the horizon.
    if dot(normal, ray).sign() != height.sign() { return true }
    place = place_along(tile, lens, ray, F64(height) / F64(dot(normal, ray)))
    across.push(place.0)
    down.push(place.1)
  }

  is_among(texel % size.0, size.0, across) and is_among(texel / size.0, size.1, down)
}

// Some place between the least and the greatest of `copies` is in the texel.
fn is_among(texel: Int, size: Int, copies: [F64]) -> Bool {
  in_order = copies.sorted_by(place => place)
  (low, high) = (in_order[0], in_order[copies.size - 1])

  // A polygon that's edge on to its tile may lie all along an edge, where this test rounds too.
  rounding = 4.0 * F64.epsilon() * (1.0 + high.abs())
  holds(texel, size, (low + high) / 2.0, ((high - low) / 2.0 + rounding) * F64(size))
}

// Says whether `texel` holds the place that's `copies` along a texture of `size`, within `slack`.
pub fn holds(texel: Int, size: Int, copies: F64, slack: F64) -> Bool {
  off = copies - (F64(texel) + 0.5) / F64(size)
  (off - off.round()).abs() * F64(size) <= 0.5 + slack
}

fn ray_at(lens: Lens, x: Int, y: Int) -> Wide {
  (right, down) = (wide(lens.right), wide(lens.down))
  var ray = wide(lens.corner)
  for k in 0..3 { ray[k] += right[k] * x + down[k] * y }
  ray
}

fn wide(v: Vector) -> Wide { [i128(v.x), i128(v.y), i128(v.z)] }

fn between(start: Point, end: Point) -> Wide {
  [i128(end.x - start.x), i128(end.y - start.y), i128(end.z - start.z)]
}

fn cross(a: Wide, b: Wide) -> Wide {
  [volume(a, b, [1, 0, 0]), volume(a, b, [0, 1, 0]), volume(a, b, [0, 0, 1])]
}

fn dot(a: Wide, b: Wide) -> i128 { a[0] * b[0] + a[1] * b[1] + a[2] * b[2] }

fn volume(a: Wide, b: Wide, c: Wide) -> i128 {
  a[0] * (b[1] * c[2] - b[2] * c[1])
    + a[1] * (b[2] * c[0] - b[0] * c[2])
    + a[2] * (b[0] * c[1] - b[1] * c[0])
}
