import ./renderer { Renderer }
import ./texture { Texture }

const origin = Point(0, 0, 0)

fn sprite(foot: Point, width: Int, height: Int, yaw: F64) -> Polygon {
  Polygon.sprite(1, 0, foot, width, height, Camera { eye: origin, yaw })
}

test "a sprite is turned by the camera's yaw, and by nothing else" (
  eye: Point,
  pitch: F64,
  roll: F64,
) {
  expect Polygon.sprite(1, 0, origin, 100, 50, Camera { eye, yaw: 30.0, pitch, roll }).corners
    == [Point(-43, 25, 50), Point(-43, 25, 0), Point(43, -25, 0), Point(43, -25, 50)]
}

test "half of a sprite's width is rounded to whole numbers, with halves away from zero" {
  (width, yaw, x, y) = each(
    (3, 0, 2, 0),
    (3, 90, 0, -2),
    (3, 180, -2, 0),
    (3, 270, 0, 2),
    (2, 45, 1, -1),
    (102, 30, 44, -26),
    (102, 60, 26, -44),
    (102, 120, -26, -44),
    (102, 150, -44, -26),
    (102, 210, -44, 26),
    (102, 240, -26, 44),
    (102, 300, 26, 44),
    (102, 330, 44, 26),
  )

  turns = each(0, -1, 1_000_000)
  expect sprite(origin, width, 1, F64(yaw + 360 * turns)).corners[1..3]
    == [Point(-x, -y, 0), Point(x, y, 0)]
}

test "a sprite that can't be made fails with its reason" {
  expect sprite(origin, each(1, 0, Int.min_value()), 50, 0.0) fails :too_narrow
  expect sprite(origin, 100, each(0, Int.min_value()), 0.0) fails :too_low
  expect sprite(origin, 100, 50, each(0.0 / 0.0, F64.infinity())) fails :bad_yaw
  expect sprite(Point(99_990, 0, 0), 100, 50, 0.0) fails :outside_the_world
  expect sprite(Point(99_990, 0, 0), 100, 50, 90.0).corners[2] == Point(99_990, -50, 0)
}

test "a sprite can reach the ends of the world, and no further" {
  (foot, size, yaw) = (Point(0, 0, -max_coordinate), 2 * max_coordinate, each(0.0, 90.0))
  expect sprite(foot, size, size, yaw).corners[0].z == max_coordinate
  expect sprite(foot, each(size + 1, Int.max_value()), size, yaw) fails :outside_the_world
  expect sprite(foot, size, each(size + 1, Int.max_value()), yaw) fails :outside_the_world
}

test "no numbers make a sprite panic" (foot: Point, width: Int, height: Int, yaw: F64) {
  made = sprite(foot, width, height, yaw) catch _ { return }
  expect made.corners.size == 4
}

test "the narrowest sprite can be made at any yaw" (thousandths: i32) {
  expect sprite(origin, 2, 1, F64(thousandths) / 1000.0).sides == :both
}

test "a sprite's last pixel shows its last column, though it's a hair from the edge" {
  camera = Camera { eye: Point(15, -257, 64) }
  columns = Texture(32, 32, List.filled_by(32 * 32, at => at % 32))
  var renderer = Renderer(320, 1, 100, -1)
  pixels = renderer.draw(camera, [sprite(origin, 128, 128, 0.0)], [columns]).pixels
  expect (pixels[111], pixels[190]) == (0, 31)
  expect pixels[111..191].is_sorted() and pixels.count(pixel => pixel != -1) == 80
}

test "a sprite's last row of pixels shows its last row, though it's a hair from the edge" {
  camera = Camera { eye: Point(0, -257, 49), roll: 90.0 }
  rows = Texture(32, 32, List.filled_by(32 * 32, at => at / 32))
  var renderer = Renderer(320, 1, 100, -1)
  pixels = renderer.draw(camera, [sprite(origin, 128, 128, 0.0)], [rows]).pixels
  expect (pixels[111], pixels[190]) == (0, 31)
}
