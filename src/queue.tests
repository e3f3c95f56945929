import random

import ./band { Band }
import ./camera { Camera, Lens }
import ./helpers { shape }
import ./space { Point }

test "polygons come in order of their nearest corners, and then their numbers" (seed: u64) {
  var rng = random.new(seed)

  // The camera faces south, which gives some corners a depth of -0.
  lens = try Lens.of(Camera { eye: Point(0, 0, 0), yaw: 180.0 }, 8, 8)
  var polygons = List.filled_by(rng.below(300), number => {
    near = Point(rng.between(-1, 1), rng.between(-1, 1) * 90_000 + rng.between(-3, 3), -90_000)
    shape(number, [near, Point(-90_000, -99_000, 9), Point(90_000, -99_000, 9)])
  })

  expected = polygons.sorted_by(polygon => -polygon.corners[0].y).map(polygon => polygon.number)
  rng.shuffle(edit polygons)
  picked = List.filled_by(polygons.size, at => u32(at))
  shot = Shot { polygons, picked, lens }

  var scene = Scene(), queue = Queue(), openings = Openings(), found = List<Int>()
  openings.open(Band { top: 0, bottom: 8 }, 8)
  queue.fill(edit scene, shot)
  while queue.next(openings, scene, shot) is some(id) { found.push(polygons[id].number) }
  expect found == expected
}
