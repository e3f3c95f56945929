import random

import ./camera { Camera, max_side }
import ./scenes { World, shape }
import ./space { Point }

test "a polygon's runs and their count are the outline's, on screens of any size" (
  seed: u64,
  world: World,
) {
  var rng = random.new(seed), camera = scenes.random_camera(edit rng, world)

  // This leaves some edges very nearly level.
  if rng.chance(0.5) { camera.roll += rng.float() / 50.0 }
  lens = try Lens.of(camera, max_side >> rng.below(14), max_side >> rng.below(14))
  for number in 0..min(20, max_side / lens.height) {
    check_runs(scenes.random_polygon(edit rng, world, number), lens)
  }
}

fn check_runs(polygon: Polygon, lens: Lens) {
  var scene = Scene(), shown = List<u32>(), outlines = Outlines()
  polygons = [polygon]
  shot = Shot { polygons, picked: [0], lens }
  scene.place(shot, edit shown)

  var expected = List<(Int, Run)>(), found = List<(Int, Run)>()
  if outlines.add(polygon, lens) is some(outline) {
    for y, run in scenes.runs_on_screen(outlines, outline, lens) {
      if not run.is_empty() { expected.push((y, run)) }
    }
  }

  if not shown.is_empty() {
    patch = scene.patch(0)
    for top in Int(patch.top)..patch.bottom by strip_height {
      runs = scene.trace(0, top, lowest_bits(patch.bottom - top), shot)
      for row in Bits(runs.rows()) {
        found.push((top + row, Run { start: runs.start[row], end: runs.end[row] }))
      }
    }

    expect found.all(((_, run)) => patch.left <= run.start and run.end <= patch.right)
  }

  expect found == expected
  expect scene.runs == expected.size
}

test "ordinary polygons need no outline, even with level edges or a corner behind the eye" {
  lens = try Lens.of(Camera { eye: Point(0, 0, 0) }, 40, 32)
  polygons = [
    shape(0, [Point(-70, 311, 50), Point(90, 311, 50), Point(90, 311, -60)]),
    shape(1, [Point(-72, -9, -57), Point(94, -9, -57), Point(94, 311, -57)]),
  ]

  var scene = Scene(), shown = List<u32>()
  shot = Shot { polygons, picked: [0, 1], lens }
  scene.place(shot, edit shown)
  for id in 0..2 { expect scene.trace(id, 0, lowest_bits(32), shot).rows() != 0 }
  expect scene.outlines.is_empty()
}
