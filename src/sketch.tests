// A margin that's too small spoils about one frame in a thousand, or far fewer. So these tests
// measure the rounding itself, and aim at the places where it's worst.

import random { Rng }

import ./camera { Camera, Ramp }
import ./helpers { ahead, shape }
import ./random_scenes { World, random_camera, random_point }

fn sketch_of(polygon: Polygon, lens: Lens) -> Sketches {
  var quads = Quads(), sketches = Sketches()
  quads.put(0, polygon)
  sketches.draw(quads, lens)
  sketches
}

// Eleven roundings of an F32 as large as the width, and the fraction that's dropped.
fn worst_error(width: Side) -> F64 { 11.0 * F64((width + 1) * one) / F64(1 << 24) + 1.0 }

test "the margin covers the worst error, at every width" {
  for width in 1..=max_side {
    expect F64(margin(width)) > worst_error(width)
    expect F64(doubt_of(width) - margin(width)) > worst_error(width)
  }
}

// Returns where the row y enters and leaves the edges, in columns.
fn true_crossings(edges: [Ramp], y: Int) -> (F64, F64) {
  var left = -F64.infinity(), right = F64.infinity()
  for edge in edges {
    column = -F64(edge.at(0, y)) / F64(edge.per_column)
    if edge.per_column > 0 { left = max(left, column) } else { right = min(right, column) }
  }

  (left, right)
}

fn error_of(crossing: i32, column: F64, width: Side) -> F64 {
  place = (column + 1.0) * F64(one) + F64(margin(width))
  (F64(crossing) - place.clamp(F64(one / 2), F64(width * one + one / 2))).abs()
}

test "no crossing is out by more than the worst error" (seed: u64, world: World) {
  var rng = random.new(seed)
  width = rng.between(1, max_side >> rng.below(10))
  lens = try Lens.of(random_camera(edit rng, world), width, max_side >> rng.below(10))
  for _ in 0..20 {
    corners = List.filled_by(3, _ => random_point(edit rng, world))
    polygon = shape(0, corners) catch :no_area { continue }
    (offsets, sign) =
      (corners.map(corner => corner.offset_from(lens.eye)), polygon.facing(lens.eye).height.sign())
    edges = List.filled_by(3, i => lens.ramp(offsets[(i + 1) % 3].cross(offsets[i]).times(sign)))
    sketches = sketch_of(polygon, lens)

    // A level edge has no crossing. scene.tests tries those.
    if sketches.unsketched & 1 != 0 or edges.any(edge => edge.per_column == 0) { continue }
    top = rng.below(lens.height - strip_height + 1)
    found = sketches.crossings<strip_height>(0, F32(top), width)
    for row in 0..strip_height {
      (left, right) = true_crossings(edges, top + row)
      expect error_of(found.left[row], left, width) <= worst_error(width)
      expect error_of(found.right[row], right, width) <= worst_error(width)
    }
  }
}

test "a corner at the safe depth is out by less than a sixteenth of a pixel" (seed: u64) {
  var rng = random.new(seed)
  camera = random_camera(edit rng, :boundless)
  lens = try Lens.of(camera, max_side >> rng.below(15), max_side >> rng.below(15))
  for _ in 0..50 {
    corner = random_point(edit rng, :boundless)
    (exact, offset) = (lens.project(corner), Triple(corner.offset_from(lens.eye)))
    expect offset.dot(Triple(lens.to_depth)).to_int() == exact.depth

    // Dividing by the depth, and adding to the quotient, take six roundings of an F32.
    for (axis, place) in [(lens.to_x, exact.x), (lens.to_y, exact.y)] {
      error = (try offset.dot(Triple(axis)).to_int()) - place
      expect F64(error.abs()) / safe_depth + 6.0 * F64(max_side) / F64(1 << 24) < F64(sixteenth)
    }
  }
}

test "a patch has each corner that's exactly on a pixel's centre" (seed: u64) {
  var rng = random.new(seed)
  lens = try Lens.of(ahead, 320, 240)
  for _ in 0..20 {
    pixels = List.filled_by(3, _ => (rng.below(320), rng.below(240), rng.between(1, 300)))
    corners = pixels.map(
      ((x, y, depth)) => Point((2 * x - 319) * depth, 320 * depth, (239 - 2 * y) * depth)
    )
    patch = sketch_of(shape(0, corners) catch :no_area { continue }, lens).patch(0)
    expect pixels.all(
      ((x, y, _)) => patch.left <= x < patch.right and patch.top <= y < patch.bottom
    )
  }
}

test "a polygon with a corner that isn't safely deep could be anywhere" {
  // With so narrow a view, a step ahead adds only a few hundred to the depth.
  lens = try Lens.of(Camera { eye: Point(0, 0, 0), field_of_view: 1.0 }, max_side, 8)
  polygon = shape(0, [Point(9, 1, 9), Point(9, 90_000, 9), Point(20, 90_000, 9)])
  expect sketch_of(polygon, lens).patch(0) == Patch { left: 0, right: max_side, top: 0, bottom: 8 }
}

test "the eye is put on the right side of a vast polygon, however close to its plane" (seed: u64) {
  var rng = random.new(seed)
  far = max_coordinate
  lens = try Lens.of(Camera { eye: Point(-far, -far, -far) }, 8, 8)
  for _ in 0..20 {
    // The first two corners and the eye make the largest cross product that the world has room for.
    a = Point(far - rng.below(3), rng.below(3) - far, rng.below(3) - far)
    b = Point(rng.below(3) - far, far - rng.below(3), far - rng.below(3))
    c = Point(far - rng.below(3), far - rng.below(3), far - rng.below(3))
    polygon = shape(0, [a, b, c], 0, :front)
    (sketches, height) = (sketch_of(polygon, lens), polygon.facing(lens.eye).height)
    expect (sketches.facing_away & 1 != 0) == (height < 0)
    if height == 0 { expect sketches.unsketched & 1 != 0 }
  }
}
