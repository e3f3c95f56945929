// A hall, a side room and a courtyard. The polygons are made in no useful order.

import spanrooms { Camera, Point, Polygon, Tile }

import ./paints { Paint, shades }
import ./rectangle { Rectangle }

const cell = 256
const ceiling = 512

// North is at the top. # is a wall, o is a pillar and * is a crystal.
const plan: List<Text> = [
  "###########",
  "#.........#",
  "#..o.o.o..#",
  "#.........#",
  "#.........#",
  "####..#####",
  "#.......#.#",
  "#.o....o#.#",
  "#....*....#",
  "#.o....o#.#",
  "#.......#.#",
  "###########",
]

pub const sky: u32 = 0x8fc4f0
pub const entrance = Camera { eye: Point(930, 330, 210), yaw: 14.0, field_of_view: 85.0 }

type Builder { polygons: List<Polygon> = [] }

pub fn polygons() -> List<Polygon> {
  var level = Builder {}

  // These lie exactly in the floor and the wall, and are seen because their numbers are lower.
  rug = Rectangle(Point(1120, 1536, 0), Point(1440, 1536, 0), Point(1120, 256, 0))
  level.add(:rug, 5, rug, 1, 4)
  for x in [700, 1660] {
    top = Point(x, 1536, 440)
    level.add(:banner, 5, Rectangle(top, Point { ..top, x: x + 200 }, Point { ..top, z: 140 }))
  }

  (east, door, north) = (11 * cell, 7 * cell, 12 * cell)
  floor = Rectangle(Point(0, door, 0), Point(east, door, 0), Point(0, 0, 0))
  lawn = Rectangle(Point(0, north, 0), Point(east, north, 0), Point(0, door, 0))
  roof = Rectangle(Point(0, 0, ceiling), Point(east, 0, ceiling), Point(0, door, ceiling))
  level.add(:flagstone, 4, floor, 11, 7)
  level.add(:grass, 5, lawn, 11, 5)
  level.add(:plank, 3, roof, 11, 7)

  for row, line in plan {
    for column, mark in line.bytes {
      (x, y) = (column * cell + cell / 2, (plan.size - row) * cell - cell / 2)
      match mark {
        '#' => level.prism(:brick, x, y, [(-128, -128), (128, -128), (128, 128), (-128, 128)], 2)
        'o' => level.prism(:marble, x, y, octagon, 1)
        '*' => level.crystal(x, y)
        else => {}
      }
    }
  }

  level.polygons
}

pub const octagon: List<(Int, Int)> = [
  (-20, -48),
  (20, -48),
  (48, -20),
  (48, 20),
  (20, 48),
  (-20, 48),
  (-48, 20),
  (-48, -20),
]

// Returns a grate in the courtyard's doorway, and a figure that's partly behind a pillar. The
// figure has to be made again whenever the camera turns.
pub fn grate_and_figure(camera: Camera) -> List<Polygon> {
  (left, right, y) = (4 * cell, 6 * cell, 6 * cell + 32)
  doorway = Rectangle(Point(left, y, ceiling), Point(right, y, ceiling), Point(left, y, 0))
  grate = doorway.polygon(-1, doorway.tile_by_count(Paint.grate.texture(5), 2, 2), :both)
  figure = Polygon.sprite(-2, Paint.figure.texture(5), Point(660, 1330, 0), 240, 320, camera)
  [grate, figure]
}

// Adds a rectangle with a number of copies of its texture across and down.
fn Builder.add(
  edit self,
  paint: Paint,
  shade: Int,
  face: Rectangle,
  across: Int = 1,
  down: Int = 1,
) {
  tile = face.tile_by_count(paint.texture(shade), across, down)
  @polygons.push(face.polygon(@polygons.size, tile, :front))
}

// Adds walls from floor to ceiling, around an anticlockwise outline. The light is in the southwest.
fn Builder.prism(edit self, paint: Paint, x: Int, y: Int, outline: [(Int, Int)], copies: Int) {
  for i, (left_x, left_y) in outline {
    (right_x, right_y) = outline[(i + 1) % outline.size]
    (dx, dy) = (right_x - left_x, right_y - left_y)
    shade = 3 + (2 * dx - dy) / max(dx.abs(), dy.abs()) * 2 / 3
    top_left = Point(x + left_x, y + left_y, ceiling)
    top_right = Point(x + right_x, y + right_y, ceiling)
    @add(paint, shade, Rectangle(top_left, top_right, Point { ..top_left, z: 0 }), 1, copies)
  }
}

// Adds two tetrahedra that pass through each other, so that no order of whole polygons would do.
fn Builder.crystal(edit self, x: Int, y: Int) {
  for flip in [1, -1] {
    tips = [(0, 0, 150), (-122, -71, -50), (122, -71, -50), (0, 141, -50)].map(
      ((dx, dy, dz)) => Point(x + dx * flip, y + dy * flip, 150 + dz * flip)
    )
    for face in 0..4 {
      (a, b, c) = (tips[face], tips[(face + 1) % 4], tips[(face + 2) % 4])
      texture = Paint.crystal.texture((face * 2 + flip + 2) % shades)
      tile = Tile { texture, top_left: a, top_right: b, bottom_left: c }
      @polygons.push(Polygon(@polygons.size, [a, b, c], tile))
    }
  }
}
