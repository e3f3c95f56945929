import random

import ./camera { Lens }
import ./depth { Depth }
import ./helpers { ahead, numbered }
import ./outline { Run }
import ./painter { Painter }
import ./plain { holds }
import ./polygon { Polygon }
import ./random_scenes { World, random_camera, random_polygon, random_tile }
import ./runs { no_runs }
import ./space { Point }
import ./tile { Tile }

fn painted(polygon: Polygon, texture: Texture<Int>, lens: Lens, y: Int, columns: Run) -> List<Int> {
  depth = Depth.of(polygon, lens)
  var spans = no_runs, painter = Painter(lens.width, 1, -1)
  (spans.start[0], spans.end[0]) = (i16(columns.start), i16(columns.end))
  skin = Skin(polygon.tile, depth, lens)
  _ = painter.paint_spans(spans, y, depth.nearness, skin, texture, [], lens.width)
  painter.row(0, lens.width)[columns.start..columns.end]
}

// Checks a row against ray casting, to a hundredth of a texel and a hundredth of a pixel.
fn check_row(polygon: Polygon, tile: Tile, texture: Texture<Int>, lens: Lens, y: Int) {
  var places = List<(F64, F64)>(), end = 0
  for x in 0..lens.width {
    hit = plain.cast(lens, x, y, polygon) else continue
    places.push(plain.place_in(tile, lens, x, y, hit))
    end = x + 1
  }

  if places.is_empty() { return }
  for i, texel in painted(polygon, texture, lens, y, Run { start: end - places.size, end }) {
    (across, down) = places[i]
    (before, after) = (places[max(i - 1, 0)], places[min(i + 1, places.size - 1)])
    pixel_across = max((across - before.0).abs(), (across - after.0).abs()) * F64(texture.width)
    pixel_down = max((down - before.1).abs(), (down - after.1).abs()) * F64(texture.height)
    expect holds(texel % texture.width, texture.width, across, (1.0 + pixel_across) / 100.0)
    expect holds(texel / texture.width, texture.height, down, (1.0 + pixel_down) / 100.0)
  }
}

expect Texture<u8>.new(2, 2, [1, 2, 3]) fails WrongTexelCount { expected: 4, given: 3 }

test "a texture is upright, repeats, and starts cleanly on a pixel's centre" {
  // At y = 12, the centres are at odd values of x and z, which are the edges of the texels.
  lens = try Lens.of(ahead, 12, 2)
  corners = [Point(-11, 12, 1), Point(-11, 12, -3), Point(13, 12, -3), Point(13, 12, 1)]
  tile = Tile {
    texture: 0,
    top_left: Point(-9, 12, 1),
    top_right: Point(-3, 12, 1),
    bottom_left: Point(-9, 12, -3),
  }

  (wall, row) = (Polygon(1, corners, tile), Run { start: 0, end: 12 })
  expect painted(wall, numbered(3, 2), lens, 0, row) == [2, 0, 1, 2, 0, 1, 2, 0, 1, 2, 0, 1]
  expect painted(wall, numbered(3, 2), lens, 1, row) == [5, 3, 4, 5, 3, 4, 5, 3, 4, 5, 3, 4]
}

test "centres on the edges of texels get the later texel, for any width of texture" {
  width = each(1..40)
  lens = try Lens.of(ahead, 100, 1)
  (top_left, bottom_left) = (Point(-99, 100, 1), Point(-99, 100, -1))
  tile = Tile { texture: 0, top_left, top_right: Point(2 * width - 99, 100, 1), bottom_left }
  wall = Polygon(1, [top_left, bottom_left, Point(200, 100, 0)], tile)
  expect painted(wall, numbered(width, 1), lens, 0, Run { start: 0, end: 100 })
    == List.filled_by(100, x => x % width)
}

test "a wall that runs to the end of the world is still sharp beside the eye" {
  x = each(-3, 3)
  lens = try Lens.of(ahead, max_side, 1)
  corners = [Point(x, -9, 50), Point(x, -9, -50), Point(x, 100_000, 0)]
  tile = Tile {
    texture: 0,
    top_left: Point(x, 0, 5),
    top_right: Point(x, 7, 5),
    bottom_left: Point(x, 0, -2),
  }

  check_row(Polygon(1, corners, tile), tile, numbered(1024, 3), lens, 0)
}

test "each pixel gets the texel that its ray hits" (seed: u64, world: World) {
  var rng = random.new(seed)
  lens = try Lens.of(random_camera(edit rng, world), rng.between(1, 40), 6)
  texture = numbered(rng.between(1, 70), rng.between(1, 70))
  for _ in 0..6 {
    tile = random_tile(edit rng, world)
    corners = random_polygon(edit rng, world, 0).corners
    polygon = Polygon(0, corners, tile) catch :tile_has_no_area { continue }
    for y in 0..lens.height { check_row(polygon, tile, texture, lens, y) }
  }
}

test "a place that's rounded onto the far edge takes the last texel" {
  var spans = no_runs, paths = Paths {}, canvas = [List.filled(1, -1)]
  (spans.start[0], spans.end[0]) = (0, 1)
  (paths.across.middle[0], paths.down.middle[0]) = (-1.0e-10, -1.0e-10)
  _ = numbered(3, 2).paint(spans, paths, edit canvas, [], 1)
  expect canvas[0] == [5]
}

test "a span takes one texel for each of its pixels, and touches no other pixel" {
  (start, size) = (each(0, 5), each(0..35))
  var spans = no_runs, canvas = List.filled(3, List.filled(60, -1))
  (spans.start[1], spans.end[1]) = (i16(start), i16(start + size))
  expect numbered(1, 1).paint(spans, Paths {}, edit canvas, [], 60) == size
  expect canvas[1] == List.filled_by(60, x => if start <= x < start + size { 0 } else { -1 })
  expect (canvas[0] + canvas[2]).all(pixel => pixel == -1)
}
