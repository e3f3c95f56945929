import random

import ./camera { Camera, max_side }
import ./scenes { World, shape }
import ./space { Point }

test "traced runs are the outline's, on screens of any size" (seed: u64, world: World) {
  var rng = random.new(seed), scene = Scene(), camera = scenes.random_camera(edit rng, world)

  // This leaves some edges very nearly level.
  if rng.chance(0.5) { camera.roll += rng.float() / 50.0 }
  lens = try Lens.of(camera, max_side >> rng.below(14), max_side >> rng.below(14))
  for number in 0..20 {
    polygon = scenes.random_polygon(edit rng, world, number)
    top = rng.below(lens.height)
    rows = lowest_bits(lens.height - top)

    var exact = Scene()
    exact.place_exactly([polygon], 0, lens)
    scene.place([polygon], [0], lens)
    expect scene.only_runs(top, rows, polygon, lens) == exact.only_runs(top, rows, polygon, lens)
  }
}

// Returns the runs of the scene's one polygon, within the rows that it was placed on.
fn Scene.only_runs(edit self, top: Int, rows: Rows, polygon: Polygon, lens: Lens) -> Runs {
  placed = @placed.first() else return no_runs
  within = lowest_bits(max(placed.bottom - top, 0)) & ~lowest_bits(max(placed.top - top, 0))
  runs = @trace(0, top, rows, [polygon], lens)
  runs.on(runs.rows() & within, no_runs)
}

test "ordinary polygons need no outline, even with level edges or a corner behind the eye" {
  lens = try Lens.of(Camera { eye: Point(0, 0, 0) }, 40, 32)
  wall = shape(0, [Point(-70, 311, 50), Point(90, 311, 50), Point(90, 311, -60)])
  floor = shape(1, [Point(-72, -9, -57), Point(94, -9, -57), Point(94, 311, -57)])
  var scene = Scene()
  scene.place([wall, floor], [0, 1], lens)
  for at in 0..2 {
    expect scene.trace(u32(at), 0, lowest_bits(32), [wall, floor], lens).rows() != 0
  }

  expect scene.outlines.is_empty()
}

test "polygons come in order of their nearest corners, and then their numbers" (seed: u64) {
  var rng = random.new(seed), scene = Scene(), found = List<u32>()
  lens = try Lens.of(Camera { eye: Point(0, 0, 0) }, 8, 8)
  var polygons = List.filled_by(rng.below(300), number => {
    y = rng.between(-1, 1) * 90_000 + rng.between(-3, 3)
    shape(number, [Point(0, y, -40_000), Point(-50_000, 99_000, 9), Point(50_000, 99_000, 9)])
  })

  expected = polygons.sorted_by(polygon => polygon.corners[0].y).map(polygon => polygon.number)
  rng.shuffle(edit polygons)
  scene.place(polygons, List.filled_by(polygons.size, at => u32(at)), lens)
  scene.find_in(Run { start: 0, end: 8 }, edit found)
  expect found.map(at => polygons[scene.placed[at].polygon].number) == expected
}
