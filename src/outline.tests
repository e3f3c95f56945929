import random

import ./camera { Camera }
import ./helpers { ahead, runs_on_screen, shape }
import ./plain
import ./random_scenes { World, random_camera, random_polygon }
import ./space { Point }

fn runs_of(polygon: Polygon, lens: Lens) -> List<Run> {
  var outlines = Outlines()
  outline =
    outlines.add(polygon, lens) else return List.filled(lens.height, Run { start: 0, end: 0 })
  runs_on_screen(outlines, outline, lens)
}

// Draws a polygon on 8 by 4 pixels. At y = 8, their centres are at odd values of x and z.
fn sketch(corners: [Point]) -> Text {
  lens = Lens.of(ahead, 8, 4) else panic("the camera is good")
  runs_of(shape(1, corners), lens)
    .map(run => List.filled_by(8, x => if run.start <= x < run.end { "#" } else { "." }).join(""))
    .join(" ")
}

test "a centre on a left or top edge is covered, and one on a right or bottom edge isn't" {
  square = [Point(-3, 8, -1), Point(3, 8, -1), Point(3, 8, 3), Point(-3, 8, 3)]
  expect sketch(square) == "..###... ..###... ........ ........"
}

test "a floor that runs behind the eye is drawn, and not mirrored above it" {
  floor = [Point(-3, -99, -3), Point(4, -99, -3), Point(4, 99, -3), Point(-3, 99, -3)]
  expect sketch(floor) == "........ ........ ...##... ..####.."
}

test "a polygon that's edge on, or behind the eye, covers nothing" {
  blank = "........ ........ ........ ........"
  expect sketch([Point(-9, -9, 0), Point(9, -9, 0), Point(0, 9, 0)]) == blank
  expect sketch([Point(-9, -1, -9), Point(9, -1, -9), Point(0, -1, 9)]) == blank
}

test "a run is exactly the pixels whose rays hit the polygon" (seed: u64, world: World) {
  var rng = random.new(seed)
  (width, height) = (rng.between(1, 16), rng.between(1, 12))
  lens = try Lens.of(random_camera(edit rng, world), width, height)
  for number in 0..8 {
    polygon = random_polygon(edit rng, world, number)
    for y, run in runs_of(polygon, lens) {
      for x in 0..width {
        expect (run.start <= x < run.end) == (plain.cast(lens, x, y, polygon) is not none)
      }
    }
  }
}

test "from inside a closed box, each pixel is covered exactly once" (seed: u64, world: World) {
  var rng = random.new(seed)
  camera = random_camera(edit rng, world)
  inside = Point(camera.eye.x / 2, camera.eye.y / 2, camera.eye.z / 2)
  lens = try Lens.of(Camera { ..camera, eye: inside }, 24, 16)
  size = world.cells * world.cell

  // One half of each face is cut in two again, so that corners meet the middles of edges too.
  triangles = [[(-1, -1), (1, -1), (1, 1)], [(-1, -1), (0, 0), (-1, 1)], [(0, 0), (1, 1), (-1, 1)]]

  var covers = List.filled(24 * 16, 0)
  for face in 0..6 {
    out = if face < 3 { size } else { -size }
    for triangle in triangles {
      corners = triangle.map(((i, j)) => match face % 3 {
        0 => Point(out, i * size, j * size)
        1 => Point(i * size, out, j * size)
        else => Point(i * size, j * size, out)
      })

      for y, run in runs_of(shape(1, corners), lens) {
        for x in run.start..run.end { covers[y * 24 + x] += 1 }
      }
    }
  }

  expect covers.all(count => count == 1)
}
