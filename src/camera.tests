import random

const origin = Point(0, 0, 0)

// Says whether a point is seen within a twentieth of a pixel of (x, y), on a screen of 321 by 241.
fn sees(camera: Camera, point: Point, x: F64, y: F64) -> Bool {
  lens = Lens.of(camera, 321, 241) else panic("the camera is good")
  seen = lens.project(point)
  seen.depth > 0
    and (F64(seen.x) / F64(seen.depth) - x).abs() < 0.05
    and (F64(seen.y) / F64(seen.depth) - y).abs() < 0.05
}

test "the camera looks north, with east on the right" {
  camera = Camera { eye: Point(5, 6, 7) }
  expect sees(camera, Point(5, 106, 7), 160.0, 120.0)
  expect sees(camera, Point(105, 106, 7), 320.5, 120.0)
  expect sees(camera, Point(5, 327, 107), 160.0, 70.0)
}

test "yaw turns right, pitch turns up and roll turns clockwise" {
  expect sees(Camera { eye: origin, yaw: 90.0 }, Point(100, 0, 0), 160.0, 120.0)
  expect sees(Camera { eye: origin, pitch: 45.0 }, Point(0, 100, 100), 160.0, 120.0)
  expect sees(Camera { eye: origin, roll: 90.0 }, Point(0, 321, -100), 210.0, 120.0)

  all_three = Camera { eye: origin, yaw: 90.0, pitch: 90.0, roll: 90.0 }
  expect sees(all_three, Point(100, 40, 321), 210.0, 140.0)
}

test "the field of view runs from the left edge to the right" {
  expect sees(Camera { eye: origin, field_of_view: 60.0 }, Point(-10_000, 17_321, 0), -0.5, 120.0)
}

// Returns the pixel at which a lens sees the direction that belongs at (x, y), from the middle.
fn pixel_of(camera: Camera, lens: Lens, x: F64, y: F64) -> (F64, F64) {
  (yaw, pitch, roll) =
    (camera.yaw.to_radians(), camera.pitch.to_radians(), camera.roll.to_radians())
  focus = F64(lens.width) / 2.0 / (camera.field_of_view.to_radians() / 2.0).tan()
  (across, up) = (x * roll.cos() - y * roll.sin(), -x * roll.sin() - y * roll.cos())
  (level, z) = (focus * pitch.cos() - up * pitch.sin(), focus * pitch.sin() + up * pitch.cos())
  (east, north) = (level * yaw.sin() + across * yaw.cos(), level * yaw.cos() - across * yaw.sin())
  parts = [lens.to_x, lens.to_y, lens.to_depth].map(
    v => east * F64(v.x) + north * F64(v.y) + z * F64(v.z)
  )
  (parts[0] / parts[2], parts[1] / parts[2])
}

// The ray caster shares the lens, so it can't see this error.
test "rounding the camera moves a corner of the picture no further than NOTES.md says" (seed: u64) {
  var rng = random.new(seed)
  limits = [
    (320, 240, 1, 120, 0.3),
    (1920, 1080, 30, 120, 0.4),
    (320, 240, 179, 179, 2.0),
    (1920, 1080, 1, 179, 12.0),
  ]
  for (width, height, narrowest, widest, limit) in limits {
    for degrees in [narrowest, rng.between(narrowest, widest), widest] {
      (yaw, pitch, roll) = (360.0 * rng.float(), 360.0 * rng.float(), 360.0 * rng.float())
      camera = Camera { eye: origin, yaw, pitch, roll, field_of_view: F64(degrees) }
      lens = try Lens.of(camera, width, height)
      (x, y) = (F64(rng.below(2) * (width - 1)), F64(rng.below(2) * (height - 1)))
      seen = pixel_of(camera, lens, x - F64(width - 1) / 2.0, y - F64(height - 1) / 2.0)
      expect (seen.0 - x).abs() < limit and (seen.1 - y).abs() < limit
    }
  }
}

test "on the largest screen, a corner can be as far out as NOTES.md says" {
  (camera, across_or_down, in_a_line) = each(
    (Camera { eye: origin, yaw: 225.0, pitch: 9.0, roll: 315.0 }, 14.0, 19.0),
    (
      Camera { eye: origin, yaw: 143.0, pitch: 32.0, roll: 301.0, field_of_view: 179.0 },
      1097.0,
      1550.0,
    ),
  )

  (lens, half) = (try Lens.of(camera, max_side, max_side), F64(max_side - 1) / 2.0)
  var along_an_axis = 0.0, straight = 0.0
  for (x, y) in [(-half, -half), (half, -half), (-half, half), (half, half)] {
    seen = pixel_of(camera, lens, x, y)
    (across, down) = ((seen.0 - half - x).abs(), (seen.1 - half - y).abs())
    along_an_axis = max(along_an_axis, max(across, down))
    straight = max(straight, across.hypot(down))
  }

  expect (along_an_axis.round(), straight.round()) == (across_or_down, in_a_line)
}

test "a camera with a bad angle has no lens" {
  bad = each(0.0 / 0.0, F64.infinity())
  expect Lens.of(Camera { eye: origin, yaw: bad }, 8, 8) is none
  expect Lens.of(Camera { eye: origin, pitch: bad }, 8, 8) is none
  expect Lens.of(Camera { eye: origin, roll: bad }, 8, 8) is none
  expect Lens.of(Camera { eye: origin, field_of_view: each(bad, 0.9, 179.1) }, 8, 8) is none
}

test "every ray is short enough, and points ahead" (yaw: F64, pitch: i16, roll: i16) {
  if not yaw.is_finite() { return }
  for field_of_view in [1.0, 90.0, 179.0] {
    for (width, height) in [(1, 1), (1, max_side), (max_side, 1), (max_side, max_side)] {
      camera = Camera { eye: origin, yaw, pitch: F64(pitch), roll: F64(roll), field_of_view }
      lens = try Lens.of(camera, width, height)
      expect lens.to_depth.dot(lens.corner) > 0
      for axis in [Point(1, 0, 0), Point(0, 1, 0), Point(0, 0, 1)] {
        part = lens.ramp(axis.offset_from(origin))
        for (x, y) in [(0, 0), (width, 0), (0, height), (width, height)] {
          expect part.at(x, y).abs() < 17_000_000
        }
      }
    }
  }
}
