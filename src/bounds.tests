import random

import ./camera { Camera }
import ./helpers { ahead, shape }
import ./plain
import ./polygon { Polygon }
import ./random_scenes { World, random_camera, random_point, random_polygon }

fn is_kept(polygon: Polygon, lens: Lens) -> Bool {
  var batch = Batch()
  batch.put(0, polygon.bounds)
  View(lens).may_see(batch) & 1 != 0
}

test "a polygon is ruled out if it's off the screen, or faces away" {
  corners = [Point(-50, 500, 0), Point(50, 500, 0), Point(0, 500, 50)]
  lens = try Lens.of(ahead, 8, 8)
  expect is_kept(shape(0, corners, 0, :front), lens)
  expect is_kept(shape(0, corners.reversed()), lens)
  expect not is_kept(shape(0, corners.reversed(), 0, :front), lens)

  (yaw, pitch) = each((60.0, 0.0), (-60.0, 0.0), (0.0, 60.0), (0.0, -60.0), (180.0, 0.0))
  turned = try Lens.of(Camera { eye: Point(0, 0, 0), yaw, pitch }, 8, 8)
  expect not is_kept(shape(0, corners), turned)
}

test "no ray hits a polygon that's ruled out" (seed: u64, world: World) {
  var rng = random.new(seed)
  (width, height) = (rng.between(1, 6), rng.between(1, 6))
  lens = try Lens.of(random_camera(edit rng, world), width, height)
  for number in 0..30 {
    polygon = random_polygon(edit rng, world, number)
    if is_kept(polygon, lens) { continue }
    for at in 0..width * height {
      expect plain.cast(lens, at % width, at / width, polygon) is none
    }
  }
}

// The next two tests aim at the error margins, which random scenes almost never come near.
test "a ball that only just reaches a side of the screen is kept" (seed: u64) {
  var rng = random.new(seed)
  lens = try Lens.of(random_camera(edit rng, :boundless), 320, 240)
  view = View { ..View(lens), sides: [View(lens).sides[0]; 4] }
  length = F64(lens.to_x.wide_dot(lens.to_x)).sqrt()
  for _ in 0..1000 {
    near = random_point(edit rng, :boundless)
    (x, y, z) = (near.x / cell, near.y / cell, near.z / cell)
    outside = -F64(lens.project(Point(x * cell, y * cell, z * cell)).x) / length
    radius = (outside / F64(cell)).ceil().to_int(1, 30_000) else continue
    bounds = Bounds { x_y: packed(i16(x), i16(y)), z_radius: packed(i16(z), i16(radius)), front: 0 }
    expect view.clearance(bounds) > 0.0
  }
}

test "a polygon that only just faces the eye is kept, from near or far" (seed: u64) {
  var rng = random.new(seed)
  for _ in 0..200 {
    corners = List.filled_by(3, _ => random_point(edit rng, :coarse))
    polygon = shape(0, corners, 0, :front) catch :no_area { continue }

    // The eye is within a step of the polygon's plane.
    (step, along) = (corners[1].offset_from(corners[0]), rng.below(1 << rng.below(14)))
    eye = Point(
      corners[0].x + step.x * along + rng.between(-1, 1),
      corners[0].y + step.y * along + rng.between(-1, 1),
      corners[0].z + step.z * along + rng.between(-1, 1),
    )

    if polygon.facing(eye).height <= 0 { continue }
    all_around = View { ..View(try Lens.of(Camera { eye }, 8, 8)), sides: [[0.0; 3]; 4] }
    expect all_around.clearance(polygon.bounds) > 0.0
  }
}

test "a far speck on any corner pixel of the screen is kept" {
  lens = try Lens.of(ahead, 320, 240)
  (x, y, z) = (each(-319, 319) * 300, 320 * 300, each(-239, 239) * 300)
  expect is_kept(
    shape(0, [Point(x - 1, y, z - 1), Point(x + 1, y, z - 1), Point(x, y, z + 1)]),
    lens,
  )
}
