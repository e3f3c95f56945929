// Where the edges of texels fall on the screen, however large or small they're drawn.

import random { Rng }

import ./camera { Camera, Lens, Side, max_side }
import ./depth { Depth }
import ./frame { Counts }
import ./helpers {
  ahead, hole, lettered, nothing, numbered, outcome_with_pool, panel, square_at, tile_of, tiled,
}
import ./outline { Run }
import ./painter { Painter }
import ./plain
import ./polygon { Polygon }
import ./random_scenes {
  World, random_camera, random_point, random_polygon, random_sprite, random_tile, riddled,
}
import ./renderer { Renderer }
import ./runs { no_runs }
import ./space { Point, Vector }
import ./texture { Destination, Texture }
import ./tile { Skin, Tile }

fn drawn(width: Side, height: Side, camera: Camera, polygon: Polygon, letters: Str) -> List<u8> {
  var renderer = Renderer<u8>.new(width, height, width, '-')
  renderer.draw(camera, [polygon], [lettered(letters)]).pixels
}

// A row that has `size` of each letter.
fn stripes(letters: Str, size: Size) -> List<u8> {
  letters.bytes.flat_map(letter => List.filled(size, letter))
}

test "an enlarged texture has texels of equal size, and no stripe of its opposite edge" {
  (width, height, letters) = each((320, 240, "AB"), (1920, 1080, "AB"), (1920, 1080, "ABCDEFGH"))
  expect drawn(width, height, ahead, panel(1, 80, 0), letters)
    == stripes(letters, width / letters.size).repeat(height)
}

test "an enlarged sprite isn't shifted" {
  figure = Polygon.sprite(1, 0, Point(0, 80, -80), 160, 160, ahead)
  expect drawn(1920, 1080, ahead, figure, "AB") == stripes("AB", 960).repeat(1080)
}

test "an enlarged texture isn't shifted up" {
  var renderer = Renderer<u8>.new(1920, 1920, 1920, '-')
  frame = renderer.draw(ahead, [panel(1, 80, 0)], [lettered("AB", 2)])
  expect frame.pixels == stripes("AB", 1920 * 960)
}

test "an enlarged grate has no solid line down its open side" {
  var renderer = Renderer<u8>.new(320, 240, 320, '-')
  frame = renderer.draw(ahead, [panel(1, 80, 0), panel(2, 160, 1)], [lettered("A."), lettered("w")])
  expect frame.pixels == stripes("Aw", 160).repeat(240)
  expect Counts { ..frame.counts, bands: 0, retries: 0 }
    == Counts { runs: 480, kept: 480, textured_pixels: 76_800 }
}

test "a tie in the middle of an enlarged texture takes the later texel, from either side" {
  (half, wall) = (each(160, 960), panel(1, 80, 0))
  behind = Camera { eye: Point(0, 160, 0), yaw: 180.0 }
  expect drawn(2 * half + 1, 1, ahead, wall, "AB") == stripes("AB", half) + stripes("B", 1)
  expect drawn(2 * half + 1, 1, behind, wall, "AB") == stripes("B", 1) + stripes("BA", half)
}

// Solid polygons, those with holes and sprites find their texels in different ways.
type Kind = solid | holed | sprite

// With a background of 0, a hole shows its own position, as every other texel does.
fn Kind.texture(self, width: Side, height: Side) -> Texture<Int> {
  numbered(width, height, has_hole: self is :holed)
}

// Checks the pixels on both sides of each change of texel, and at the ends of the screen.
fn check_edges(
  screen: (Side, Side),
  camera: Camera,
  polygon: Polygon,
  tile: Tile,
  texture: Texture<Int>,
) {
  (width, height) = screen
  lens = Lens.of(camera, width, height) else panic("the camera is good")
  var renderer = Renderer(width, height, width, 0)
  pixels = renderer.draw(camera, [polygon], [texture]).pixels
  step = if width > height { 1 } else { width }
  for at, texel in pixels {
    if pixels.get(at - step) == texel and pixels.get(at + step) == texel { continue }
    (x, y) = (at % width, at / width)
    if plain.cast(lens, x, y, polygon) is none { continue }
    expect plain.is_near(texel, (texture.width, texture.height), polygon, tile, lens, x, y)
  }
}

// A number from 1 up to 2^bits, which is as likely to be small as large.
fn any_scale(edit rng: Rng, bits: Int) -> Int { rng.between(1, 1 << rng.between(0, bits)) }

fn any_step(edit rng: Rng, reach: Int) -> Vector {
  Vector {
    x: rng.between(-reach, reach),
    y: rng.between(-reach, reach),
    z: rng.between(-reach, reach),
  }
}

fn moved(point: Point, a: Vector, i: Int, b: Vector, j: Int) -> Point {
  Point(point.x + a.x * i + b.x * j, point.y + a.y * i + b.y * j, point.z + a.z * i + b.z * j)
}

test "however large a texel is drawn, its edges are within a fiftieth of a pixel" (
  seed: u64,
  kind: Kind,
) {
  var rng = random.new(seed)
  long = any_scale(edit rng, 11)
  screen: (Side, Side) = if rng.chance(0.7) { (long, 4) } else { (4, long) }
  many = any_scale(edit rng, 14)
  (width, height) = if rng.chance(0.5) { (many, 2) } else { (2, many) }

  // The camera looks at a place where four texels meet, from near or far, and may zoom in on it.
  middle = Point(rng.between(-9999, 9999), rng.between(-9999, 9999), rng.between(-9999, 9999))
  back = any_step(edit rng, any_scale(edit rng, 10))
  camera = Camera {
    eye: moved(middle, back, -1, back, 0),
    yaw: F64(back.x).atan2(F64(back.y)).to_degrees() + 0.2 * rng.float(),
    pitch: F64(back.z).atan2(F64(back.x).hypot(F64(back.y))).to_degrees(),
    roll: 360.0 * rng.float(),
    field_of_view: F64(any_scale(edit rng, 7)),
  }

  reach = any_scale(edit rng, (30_000 / max(many, 2)).bit_width() - 1)
  (right, down) = (any_step(edit rng, reach), any_step(edit rng, reach))
  (column, row) = (rng.below(width + 1), rng.below(height + 1))
  corners = [(0, 0), (0, height), (width, height), (width, 0)].map(
    ((i, j)) => moved(middle, right, i - column, down, j - row)
  )

  foot = Point { ..middle, z: middle.z - reach * row }
  polygon = if kind is :sprite {
    Polygon.sprite(0, 0, foot, 2 * reach * (width / 2 + 1), reach * height, camera)
  } else {
    Polygon(0, corners, tile_of(corners)) catch :no_area { return }
  }

  check_edges(screen, camera, polygon, tile_of(polygon.corners), kind.texture(width, height))
}

test "any tile on any polygon has its texels within a fiftieth of a pixel" (
  seed: u64,
  world: World,
) {
  var rng = random.new(seed)
  camera = random_camera(edit rng, world)
  for kind in [Kind.solid, :holed, :solid, :holed] {
    tile = tile_of(List.filled_by(4, _ => random_point(edit rng, world)))
    corners = random_polygon(edit rng, world, 0).corners
    polygon = Polygon(0, corners, tile) catch :tile_has_no_area { continue }
    texture = kind.texture(any_scale(edit rng, 6), any_scale(edit rng, 6))
    check_edges((rng.between(4, 200), 3), camera, polygon, tile, texture)
  }
}

test "a floor that lies all along an edge of its tile takes the later texel" {
  kind = each(Kind.solid, Kind.holed)
  corners = [Point(-900, 900, -50), Point(-900, 0, -50), Point(900, 0, -50), Point(900, 900, -50)]
  tile = tile_of([Point(0, 0, 50), Point(0, 175, 50), Point(0, 0, 0), Point(0, 200, 75)])
  var renderer = Renderer(40, 40, 40, 0)
  camera = Camera { ..ahead, yaw: 13.0, pitch: -70.0, field_of_view: 40.0 }
  frame = renderer.draw(camera, [Polygon(0, corners, tile)], [kind.texture(52, 1)])
  expect frame.pixels.all(texel => texel == 0)
}

test "texels are as sharp at the far end of the longest span" {
  (size, yaw, kind) = (each(7, 1000), each(0.0, 31.0, -44.0), each(Kind.solid, Kind.holed))
  corners = square_at(9000).map(corner => Point { ..corner, x: 10 * corner.x })
  tile = tile_of(square_at(9000))
  camera = Camera { ..ahead, yaw, field_of_view: 60.0 }
  check_edges((max_side, 1), camera, Polygon(0, corners, tile), tile, kind.texture(size, 1))
}

// A wall along the y axis, which has one copy of its texture from y = `start` to `start + length`.
fn receding(x: Int, end: Int, start: Int, length: Int, is_turned: Bool = false) -> Polygon {
  corners = [Point(x, 0, 64), Point(x, 0, -64), Point(x, end, -64), Point(x, end, 64)]
  (along, below) = (Point(x, start + length, 64), Point(x, start, -64))
  (top_right, bottom_left) = if is_turned { (below, along) } else { (along, below) }
  Polygon(0, corners, Tile { texture: 0, top_left: Point(x, start, 64), top_right, bottom_left })
}

test "a centre that's just where a copy starts takes its first texel, far along a wall" {
  (x, column) = each((8, 160), (1, 160), (24, 161))
  var renderer = Renderer(320, 240, 320, -1)
  frame = renderer.draw(ahead, [receding(x, 4096, 0, 64)], [numbered(64, 1)])
  expect frame.pixels[120 * 320 + column] == 0
}

test "every exact tie on a receding wall takes the later texel, across and down" (seed: u64) {
  var rng = random.new(seed)
  (width, x) = (2 * any_scale(edit rng, 11), any_scale(edit rng, 6) * (2 * rng.below(2) - 1))
  (start, length) = (rng.between(-999, 999), any_scale(edit rng, 8) * (2 * rng.below(2) - 1))

  // With up to 5 texels to a unit, a span may be 500,000 texels long.
  size = length.abs() * rng.between(1, 5)
  (kind, is_turned) = (each(Kind.solid, Kind.holed), rng.chance(0.5))
  texture = if is_turned { kind.texture(1, size) } else { kind.texture(size, 1) }
  var renderer = Renderer(width, 1, width, 0)
  frame = renderer.draw(ahead, [receding(x, 100_000, start, length, is_turned)], [texture])

  lens = try Lens.of(ahead, width, 1)
  for column, texel in frame.pixels {
    // The centre's ray meets the wall at y = over / under.
    (over, under) = (x * lens.corner.y, lens.corner.x + column * lens.right.x)
    if under.sign() != x.sign() or over / under >= 100_000 { continue }
    (along, each_texel) = ((over - start * under) * size, length * under)
    if along % each_texel == 0 { expect texel == (along / each_texel).floor_mod(size) }
  }
}

test "the greatest enlargement is as sharp, a whole world away from where its tile starts" {
  // From 1 unit away, in the narrowest view of the longest row, a unit is 938,000 pixels long.
  (far, kind) = (99_999, each(Kind.solid, Kind.holed))
  camera = Camera { eye: Point(far, 0, far), yaw: 0.013 * F64(each(-9..=9)), field_of_view: 1.0 }
  corners = [(-1, 1), (-1, -1), (1, -1), (1, 1)].map(((x, z)) => Point(far + x, 1, far + z))
  tile = tile_of([(0, 0), (-1, 1), (0, 2), (1, 1)].map(((x, z)) => Point(x - far, 1, z - far)))
  check_edges((max_side, 1), camera, Polygon(0, corners, tile), tile, kind.texture(999, 7))
}

test "a wall with two texels to a pixel takes every later one, though the camera is rounded" {
  // On these screens, rounding moves the rays by about a 20,000th of a pixel.
  (width, height) = each((1806, 2), (1809, 2), (1920, 4), (4000, 2))
  (kind, roll) = (each(Kind.solid, Kind.holed), each(0.0, 180.0))
  square = tiled(0, square_at(width), down: 2)
  var renderer = Renderer(width, height, width, 0)
  frame = renderer.draw(Camera { ..ahead, roll }, [square], [kind.texture(2 * width, 2)])

  // With an odd width, the rows' centres are where a copy starts, and otherwise in its middle.
  first = 2 * width * (1 - width % 2) + 1
  upright = List.filled_by(width, x => first + 2 * x).repeat(height)
  expect frame.pixels == if roll == 0.0 { upright } else { upright.reversed() }
}

// Paints one span, without the rest of the renderer.
fn painted(polygon: Polygon, texture: Texture<Int>, lens: Lens, y: Int, columns: Run) -> List<Int> {
  depth = Depth.of(polygon, lens)
  var spans = no_runs, painter = Painter(lens.width, 1, -1)
  (spans.start[0], spans.end[0]) = (i16(columns.start), i16(columns.end))
  sampler = texture.sampler(Skin(polygon.tile, depth, lens), depth.nearness)
  _ = painter.paint_spans(spans, y, sampler, texture, Destination.after([], lens.width))
  painter.row(0, lens.width)[columns.start..columns.end]
}

test "a texture is upright, repeats, and starts cleanly on a pixel's centre" {
  // At y = 12, the centres are at odd values of x and z, which are the edges of the texels.
  lens = try Lens.of(ahead, 12, 2)
  corners = [Point(-11, 12, 1), Point(-11, 12, -3), Point(13, 12, -3), Point(13, 12, 1)]
  tile = Tile {
    texture: 0,
    top_left: Point(-9, 12, 1),
    top_right: Point(-3, 12, 1),
    bottom_left: Point(-9, 12, -3),
  }

  (wall, row) = (Polygon(1, corners, tile), Run { start: 0, end: 12 })
  expect painted(wall, numbered(3, 2), lens, 0, row) == [2, 0, 1, 2, 0, 1, 2, 0, 1, 2, 0, 1]
  expect painted(wall, numbered(3, 2), lens, 1, row) == [5, 3, 4, 5, 3, 4, 5, 3, 4, 5, 3, 4]
}

test "centres on the edges of texels get the later texel, for any width of texture" {
  width = each(1..40)
  lens = try Lens.of(ahead, 100, 1)
  (top_left, bottom_left) = (Point(-99, 100, 1), Point(-99, 100, -1))
  tile = Tile { texture: 0, top_left, top_right: Point(2 * width - 99, 100, 1), bottom_left }
  wall = Polygon(1, [top_left, bottom_left, Point(200, 100, 0)], tile)
  expect painted(wall, numbered(width, 1), lens, 0, Run { start: 0, end: 100 })
    == List.filled_by(100, x => x % width)
}

// README.md's limit is a part of a pixel, and the tests below measure in parts of a texel. That's
// tighter wherever texels are drawn small, since a fiftieth of a pixel may then be many texels. The
// renderer does this well in these scenes, so the tests are kept to catch a loss of precision in
// the distance, which the limit would let through. A polygon with holes or a sprite is held closer,
// since each of its pixels is worked out in F64s.
const solid_slack = 0.01
const sampled_slack = 0.005

// Checks a row against ray casting, to a hundredth of a texel and a hundredth of a pixel.
fn check_row(polygon: Polygon, tile: Tile, texture: Texture<Int>, lens: Lens, y: Int) {
  var places = List<(F64, F64)>(), end = 0
  for x in 0..lens.width {
    hit = plain.cast(lens, x, y, polygon) else continue
    places.push(plain.place_in(tile, lens, x, y, hit))
    end = x + 1
  }

  if places.is_empty() { return }
  for i, texel in painted(polygon, texture, lens, y, Run { start: end - places.size, end }) {
    (across, down) = places[i]
    (before, after) = (places[max(i - 1, 0)], places[min(i + 1, places.size - 1)])
    pixel_across = max((across - before.0).abs(), (across - after.0).abs()) * F64(texture.width)
    pixel_down = max((down - before.1).abs(), (down - after.1).abs()) * F64(texture.height)
    expect plain.holds(
      texel % texture.width,
      texture.width,
      across,
      solid_slack * (1.0 + pixel_across),
    )
    expect plain.holds(
      texel / texture.width,
      texture.height,
      down,
      solid_slack * (1.0 + pixel_down),
    )
  }
}

test "a wall that runs to the end of the world is still sharp beside the eye" {
  x = each(-3, 3)
  lens = try Lens.of(ahead, max_side, 1)
  corners = [Point(x, -9, 50), Point(x, -9, -50), Point(x, 100_000, 0)]
  tile = Tile {
    texture: 0,
    top_left: Point(x, 0, 5),
    top_right: Point(x, 7, 5),
    bottom_left: Point(x, 0, -2),
  }

  check_row(Polygon(1, corners, tile), tile, numbered(1024, 3), lens, 0)
}

test "each pixel gets the texel that its ray hits" (seed: u64, world: World) {
  var rng = random.new(seed)
  lens = try Lens.of(random_camera(edit rng, world), rng.between(1, 40), 6)
  texture = numbered(rng.between(1, 70), rng.between(1, 70))
  for _ in 0..6 {
    tile = random_tile(edit rng, world)
    corners = random_polygon(edit rng, world, 0).corners
    polygon = Polygon(0, corners, tile) catch :tile_has_no_area { continue }
    for y in 0..lens.height { check_row(polygon, tile, texture, lens, y) }
  }
}

test "each pixel shows the texel that its ray hits, on the nearest polygon" (seed: u64) {
  var rng = random.new(seed)
  camera = random_camera(edit rng, :fine)
  tiles = List.filled_by(10, texture => {
    (x, y, z) = (rng.below(500), rng.below(500), rng.below(500))
    top_left = Point(x, y, z)
    Tile { texture, top_left, top_right: Point(x + 300, y, 0), bottom_left: Point(0, y + 200, z) }
  })

  polygons = tiles.map(tile => {
    Polygon(tile.texture, random_polygon(edit rng, :fine, 0).corners, tile)
  })

  lens = try Lens.of(camera, 32, 24)
  :drawn(frame) = outcome_with_pool(40, camera, polygons) else panic("a row fits")
  for at, pixel in frame.pixels {
    (x, y) = (at % 32, at / 32)
    number = plain.seen_at(lens, x, y, polygons) else continue
    hit = try plain.cast(lens, x, y, polygons[number])
    (across, down) = plain.place_in(tiles[number], lens, x, y, hit)
    expect pixel / 16 == number
    expect plain.holds(pixel % 4, 4, across, solid_slack)
      and plain.holds(pixel / 4 % 4, 4, down, solid_slack)
  }
}

test "a polygon has its holes and colours where its rays hit its tile" (seed: u64, world: World) {
  var rng = random.new(seed)
  camera = random_camera(edit rng, world)
  lens = try Lens.of(camera, 24, 8)
  var renderer = Renderer(24, 8, 24, nothing)
  for _ in 0..6 {
    tile = random_tile(edit rng, world)
    corners = random_polygon(edit rng, world, 0).corners
    polygon = Polygon(0, corners, tile) catch :tile_has_no_area { continue }
    texture = riddled(edit rng, 0)
    for at, pixel in renderer.draw(camera, [polygon], [texture]).pixels {
      hit = plain.cast(lens, at % 24, at / 24, polygon) else continue
      (across, down) = plain.place_in(tile, lens, at % 24, at / 24, hit)
      expect List.filled_by(texture.width * texture.height, i => i).any(position => {
        texture.texel(position) == (if pixel == nothing { hole } else { pixel })
          and plain.holds(position % texture.width, texture.width, across, sampled_slack)
          and plain.holds(position / texture.width, texture.height, down, sampled_slack)
      })
    }
  }
}

test "each pixel of a sprite shows the texel that its ray hits, in one copy" (
  seed: u64,
  world: World,
) {
  var rng = random.new(seed)
  camera = random_camera(edit rng, world)
  (width, height) = (rng.between(1, 70), rng.between(1, 70))
  texture = numbered(width, height)
  lens = try Lens.of(camera, 40, 12)
  var renderer = Renderer(40, 12, 40, -1)
  for _ in 0..6 {
    figure = random_sprite(edit rng, world, 0, camera)
    tile = tile_of(figure.corners)
    for at, texel in renderer.draw(camera, [figure], [texture]).pixels {
      hit = plain.cast(lens, at % 40, at / 40, figure) else continue
      (across, down) = plain.place_in(tile, lens, at % 40, at / 40, hit)
      expect (across * F64(width) - F64(texel % width) - 0.5).abs() <= 0.5 + sampled_slack
      expect (down * F64(height) - F64(texel / width) - 0.5).abs() <= 0.5 + sampled_slack
    }
  }
}
