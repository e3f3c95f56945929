import random

import ./camera { Camera }
import ./plain
import ./polygon { Polygon }
import ./scenes { World, shape }

fn is_kept(polygon: Polygon, lens: Lens) -> Bool {
  var batch = Batch()
  batch.put(0, polygon.bounds)
  View(lens).may_see(batch) & 1 != 0
}

test "a polygon is ruled out if it's off the screen, or faces away" {
  corners = [Point(-50, 500, 0), Point(50, 500, 0), Point(0, 500, 50)]
  ahead = try Lens.of(Camera { eye: Point(0, 0, 0) }, 8, 8)
  expect is_kept(shape(0, corners, 0, :front), ahead)
  expect is_kept(shape(0, corners.reversed()), ahead)
  expect not is_kept(shape(0, corners.reversed(), 0, :front), ahead)

  (yaw, pitch) = each((60.0, 0.0), (-60.0, 0.0), (0.0, 60.0), (0.0, -60.0), (180.0, 0.0))
  turned = try Lens.of(Camera { eye: Point(0, 0, 0), yaw, pitch }, 8, 8)
  expect not is_kept(shape(0, corners), turned)
}

test "no ray hits a polygon that's ruled out" (seed: u64, world: World) {
  var rng = random.new(seed)
  (width, height) = (rng.between(1, 6), rng.between(1, 6))
  lens = try Lens.of(scenes.random_camera(edit rng, world), width, height)
  for number in 0..30 {
    polygon = scenes.random_polygon(edit rng, world, number)
    if is_kept(polygon, lens) { continue }
    for at in 0..width * height {
      expect plain.cast(lens, at % width, at / width, polygon) is none
    }
  }
}
