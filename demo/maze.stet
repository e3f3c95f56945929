// A closed level of square rooms that are joined by doorways, and a walk through it.

import random { Rng }
import spanrooms { Camera, Point, Polygon, Tile }

import ./rectangle { Rectangle }

pub const texture_count = 21

// A level with grates and figures needs these two textures as well.
pub const grate_texture = texture_count
pub const figure_texture = texture_count + 1

const room = 1024  // from the middle of one wall to the middle of the next
const half_wall = 16
const ceiling = 384
const half_door = 112
const lintel = 272

// The canopy's height, and the size of its tile.
const canopy = 500
const canopy_tile_east = 112
const canopy_tile_north = 136

const movers = 4
const mover_faces = 8

// The movers' polygons have the lowest numbers, and `moving` has their positions in `polygons`.
// Any figures are the last of the polygons, and `feet` says where they stand.
pub type Maze {
  rooms: Int,
  pub readonly polygons: List<Polygon> = [],
  moving: List<Int> = [],
  feet: List<Point> = [],
}

// Builds a level of `rooms` by `rooms`, with about 50 polygons in each, and shuffles them.
pub fn Maze.new(rooms: Int) -> Maze {
  var maze = Maze { rooms }, rng = random.new(1)
  for number in 0..movers * mover_faces { maze.polygons.push(maze.mover_face(number, 0)) }
  for row in 0..rooms {
    for column in 0..rooms { maze.add_room(column, row, edit rng) }
  }

  rng.shuffle(edit maze.polygons)
  for at, polygon in maze.polygons {
    if polygon.number < movers * mover_faces { maze.moving.push(at) }
  }

  maze
}

// Puts a grate in each doorway, and a figure in each room.
pub fn Maze.add_grates_and_figures(edit self) {
  var rng = random.new(2)
  for room_number in 0..@rooms * @rooms {
    (column, row) = (room_number % @rooms, room_number / @rooms)
    (x, y) = (column * room + room / 2, row * room + room / 2)
    if column + 1 < @rooms { @add_grate(Wall { x, y, east: 1, north: 0 }) }
    if row + 1 < @rooms { @add_grate(Wall { x, y, east: 0, north: 1 }) }
    @feet.push(Point(x + rng.between(-300, 300), y + rng.between(-300, 300), 0))
  }

  for foot in @feet { @polygons.push(figure(@polygons.size, foot, @camera(0))) }
}

// A grate fills the middle of a doorway, with two copies of its texture each way.
fn Maze.add_grate(edit self, wall: Wall) {
  doorway = Rectangle(
    wall.at(-half_door, lintel, half_wall),
    wall.at(half_door, lintel, half_wall),
    wall.at(-half_door, 0, half_wall),
  )

  @polygons.push(doorway.polygon(@polygons.size, doorway.tile_by_count(grate_texture, 2, 2), :both))
}

// Spreads one square over the whole level, above its ceilings, where it's never seen.
pub fn Maze.add_canopy(edit self, texture: Size) {
  side = @rooms * room
  square = Rectangle(Point(0, 0, canopy), Point(side, 0, canopy), Point(0, side, canopy))
  tile = square.tile_by_size(texture, canopy_tile_east, canopy_tile_north)
  @polygons.push(square.polygon(@polygons.size, tile, :both))
}

fn figure(number: Int, foot: Point, camera: Camera) -> Polygon {
  Polygon.sprite(number, figure_texture, foot, 160, 200, camera)
}

// Puts the moving objects where they are in a frame, and turns the figures to its camera.
pub fn Maze.advance(edit self, frame: Int) {
  for at in @moving { @polygons[at] = @mover_face(@polygons[at].number, frame) }

  (first, camera) = (@polygons.size - @feet.size, @camera(frame))
  for i, foot in @feet { @polygons[first + i] = figure(first + i, foot, camera) }
}

// The camera walks around a square of rooms, through their doorways, and looks about as it goes.
pub fn Maze.camera(self, frame: Int) -> Camera {
  (x, y, heading) = @along_route(frame * 8)
  time = F64(frame)
  Camera {
    eye: Point(x, y, 170 + swing(6, time / 7.0)),
    yaw: heading + 50.0 * (time / 61.0).sin(),
    pitch: 9.0 * (time / 43.0).sin(),
    roll: 2.0 * (time / 29.0).sin(),
  }
}

// Returns a place on the route, and a heading that turns smoothly at its corners.
fn Maze.along_route(self, distance: Int) -> (Int, Int, F64) {
  low = @rooms / 4 * room + room / 2
  high = @rooms * room - low
  (leg, gone) = (distance / (high - low) % 4, distance % (high - low))
  heading = 90.0 * (F64(leg - 1) + min(F64(gone) / 400.0, 1.0))
  match leg {
    0 => (low, low + gone, heading)
    1 => (low + gone, high, heading)
    2 => (high, high - gone, heading)
    else => (high - gone, low, heading)
  }
}

fn swing(reach: Int, angle: F64) -> Int { (F64(reach) * angle.sin()).to_int_clamped(-reach, reach) }

// The movers are octahedra that keep ahead of the camera, and swing through each other.
fn Maze.mover_face(self, number: Int, frame: Int) -> Polygon {
  (mover, face) = (number / mover_faces, number % mover_faces)
  (route_x, route_y, _) = @along_route(frame * 8 + 600)
  angle = F64(frame) / 23.0 + 1.7 * F64(mover)
  (x, y, z) = (route_x + swing(90, angle), route_y + swing(90, 1.3 * angle), 120 + 20 * mover)
  (dx, dy, dz) = (face % 2 * 120 - 60, face / 2 % 2 * 120 - 60, face / 4 * 160 - 80)
  (a, b, c) = (Point(x + dx, y, z), Point(x, y + dy, z), Point(x, y, z + dz))
  tile = Tile { texture: mover, top_left: a, top_right: b, bottom_left: c }
  Polygon(number, if dx * dy * dz > 0 { [a, b, c] } else { [a, c, b] }, tile, :front)
}

fn Maze.add_room(edit self, column: Int, row: Int, edit rng: Rng) {
  (x, y) = (column * room + room / 2, row * room + room / 2)
  @add_horizontal_square(x, y, room / 2, 0, any_texture(edit rng))
  @add_horizontal_square(x, y, room / 2, ceiling, any_texture(edit rng))

  wall_texture = any_texture(edit rng)
  for (east, north) in [(0, 1), (1, 0), (0, -1), (-1, 0)] {
    has_door = 0 <= column + east < @rooms and 0 <= row + north < @rooms
    @add_wall(Wall { x, y, east, north }, has_door, wall_texture)
  }

  // Each quarter of the room has a pillar, or a crate with another on top.
  for i, (east, north) in [(1, 1), (-1, -1), (1, -1), (-1, 1)] {
    (at_x, at_y) = (x + east * rng.between(160, 400), y + north * rng.between(160, 400))
    texture = any_texture(edit rng)
    if i < 2 {
      @add_box(at_x, at_y, 36, 0, ceiling, texture)
    } else {
      @add_box(at_x, at_y, 56, 0, 96, texture)
      @add_box(at_x, at_y, 30, 96, 150, texture)
    }
  }
}

// The last texture is kept for the posters.
fn any_texture(edit rng: Rng) -> Size { rng.below(texture_count - 1) }

// The wall that's seen by looking in the direction (east, north) from (x, y), a room's middle.
data Wall { x: Int, y: Int, east: Int, north: Int }

fn Wall.at(self, right: Int, z: Int, into: Int = 0) -> Point {
  ahead = room / 2 - half_wall + into
  Point(@x + @east * ahead + @north * right, @y + @north * ahead - @east * right, z)
}

fn Maze.add_wall(edit self, wall: Wall, has_door: Bool, texture: Size) {
  // The poster lies in the wall, and is seen because its number is lower.
  @add(Rectangle(wall.at(220, 290), wall.at(380, 290), wall.at(220, 130)), texture_count - 1, 160)

  (end, door) = (room / 2 - half_wall, half_door)
  parts: List<(Int, Int, Int)> = if has_door {
    [(-end, -door, 0), (-door, door, lintel), (door, end, 0)]
  } else {
    [(-end, end, 0)]
  }

  for (left, right, z) in parts {
    @add(Rectangle(wall.at(left, ceiling), wall.at(right, ceiling), wall.at(left, z)), texture)
  }

  // Of the two rooms that share a doorway, one lines it.
  if has_door and wall.east + wall.north > 0 {
    lining = [(-door, 0), (-door, lintel), (door, lintel), (door, 0)]
    for i in 0..3 {
      ((right, z), below) = (lining[i + 1], wall.at(lining[i].0, lining[i].1))
      @add(Rectangle(wall.at(right, z), wall.at(right, z, 2 * half_wall), below), texture)
    }
  }
}

fn Maze.add_box(edit self, x: Int, y: Int, half: Int, bottom: Int, top: Int, texture: Size) {
  corners = [(-1, -1), (1, -1), (1, 1), (-1, 1)].map(
    ((east, north)) => Point(x + east * half, y + north * half, top)
  )
  for i, corner in corners {
    @add(Rectangle(corner, corners[(i + 1) % 4], Point { ..corner, z: bottom }), texture)
  }

  if top < ceiling { @add_horizontal_square(x, y, half, top, texture) }
}

// The square faces up, unless it's the ceiling.
fn Maze.add_horizontal_square(edit self, x: Int, y: Int, half: Int, z: Int, texture: Size) {
  up = if z == ceiling { -half } else { half }
  corner = Point(x - half, y + up, z)
  @add(Rectangle(corner, Point { ..corner, x: x + half }, Point { ..corner, y: y - up }), texture)
}

// Adds a rectangle along the axes, whose texture repeats every `repeat` units.
fn Maze.add(edit self, face: Rectangle, texture: Size, repeat: Int = 256) {
  @polygons.push(face.polygon(@polygons.size, face.tile_by_size(texture, repeat, repeat), :front))
}
