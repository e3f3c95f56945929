import random

import ./camera { Camera, max_side }
import ./helpers { ahead, runs_on_screen, shape }
import ./plain
import ./random_scenes { World, random_camera, random_polygon }
import ./space { Point, max_coordinate }

test "a polygon's runs and their count are the outline's, on screens of any size" (
  seed: u64,
  world: World,
) {
  var rng = random.new(seed), camera = random_camera(edit rng, world)

  // This leaves some edges very nearly level.
  if rng.chance(0.5) { camera.roll += rng.float() / 50.0 }
  lens = try Lens.of(camera, max_side >> rng.below(14), max_side >> rng.below(14))
  for number in 0..min(20, max_side / lens.height) {
    check_runs(random_polygon(edit rng, world, number), lens)
  }
}

test "edges through pixel centres get the outline's runs, at 320 by 240" {
  var rng = random.new(1)
  lens = try Lens.of(Camera { eye: Point(0, -5, 0) }, 320, 240)
  for number in 0..200 { check_runs(random_polygon(edit rng, :coarse, number), lens) }
}

test "a long, far edge that runs along a row's centres gets the outline's runs" {
  (far, pitch) = (max_coordinate, F64(each(30..60)))
  lens = try Lens.of(Camera { eye: Point(0, -far, -far), pitch, field_of_view: 4.0 }, 64, 512)
  for y in 0..lens.height {
    // Only some rows' rays pass through a point of the world. This goes to the last that does.
    (north, up) = (lens.corner.y + y * lens.down.y, lens.corner.z + y * lens.down.z)
    (step_north, step_up) = (north / north.gcd(up), up / north.gcd(up))
    steps = 2 * far / max(step_north, step_up)
    if steps == 0 { continue }
    end = Point(far, steps * step_north - far, steps * step_up - far)
    check_runs(shape(0, [end, Point { ..end, x: 1 - far }, Point(0, far, -far)]), lens)
  }
}

// The shortcuts that skip a polygon behind another take every pixel to be within its extent.
fn check_extent(scene: Scene, polygon: Polygon, lens: Lens, runs: [(Int, Run)]) {
  depths = polygon.corners.map(corner => lens.project(corner).depth).sorted()
  (nearest, farthest) = (depths[0], depths[depths.size - 1])
  expect scene.nearest(0) == F64(nearest)
  expect scene.extent(0) == Extent { nearest: F32(nearest), farthest: F32(farthest) }

  for (y, run) in runs.first_items(3) + runs.last_items(3) {
    for x in [run.start, run.end - 1] {
      hit = plain.cast(lens, x, y, polygon) else panic("a ray hits each pixel of a run")
      expect nearest * hit.under
        <= lens.to_depth.dot(lens.corner) * hit.over
        <= farthest * hit.under
    }
  }
}

fn check_runs(polygon: Polygon, lens: Lens) {
  var scene = Scene(), shown = List<u32>(), outlines = Outlines()
  polygons = [polygon]
  shot = Shot { polygons, picked: [0], lens }
  scene.place(shot, edit shown)

  var expected = List<(Int, Run)>(), found = List<(Int, Run)>()
  if outlines.add(polygon, lens) is some(outline) {
    for y, run in runs_on_screen(outlines, outline, lens) {
      if not run.is_empty() { expected.push((y, run)) }
    }
  }

  if not shown.is_empty() {
    patch = scene.patch(0)
    for top in Int(patch.top)..patch.bottom by strip_height {
      runs = scene.trace(0, top, lowest_bits(patch.bottom - top), shot)
      for row in Bits(runs.rows()) {
        found.push((top + row, Run { start: runs.start[row], end: runs.end[row] }))
      }
    }

    expect found.all(((_, run)) => patch.left <= run.start and run.end <= patch.right)
    check_extent(scene, polygon, lens, found)
  }

  expect found == expected
  expect scene.runs == expected.size
}

test "ordinary polygons need no outline, even with level edges or a corner behind the eye" {
  lens = try Lens.of(ahead, 40, 32)
  polygons = [
    shape(0, [Point(-70, 311, 50), Point(90, 311, 50), Point(90, 311, -60)]),
    shape(1, [Point(-72, -9, -57), Point(94, -9, -57), Point(94, 311, -57)]),
  ]

  var scene = Scene(), shown = List<u32>()
  shot = Shot { polygons, picked: [0, 1], lens }
  scene.place(shot, edit shown)
  for id in 0..2 { expect scene.trace(id, 0, lowest_bits(32), shot).rows() != 0 }
  expect scene.outlines.is_empty()
}
