// What shows through holes.

import random { Rng }

import ./camera { Camera, Lens, Side, max_side }
import ./frame { Counts }
import ./helpers {
  ahead, back_wall, grate, grate_and_wall_textures, hole, lettered, nothing, panel, summary,
}
import ./plain
import ./polygon { Polygon }
import ./random_scenes { World, random_camera, random_polygon_or_sprite, riddled }
import ./renderer { Renderer }
import ./space { Point }
import ./texture { Texture, WrongTexelCount }
import ./tile { Tile }

const textures = grate_and_wall_textures() + [lettered("xy.z...x")]

fn drawn(polygons: [Polygon]) -> Text {
  var renderer = Renderer<u8>.new(8, 1, 100, '-')
  summary(renderer.draw(ahead, polygons, textures))
}

expect Texture<u8>.keyed(2, 2, [1, 2, 3], 1) fails WrongTexelCount { expected: 4, given: 3 }

test "a wall or the background shows through a grate" {
  expect drawn([grate(), back_wall()]) == "ABwwCDwE 2 5 3 0 8"
  expect drawn([grate()]) == "AB--CD-E 1 3 2 0 5"
}

test "a wall shows through two grates, in any order" {
  (a, b, c) = each((0, 1, 2), (0, 2, 1), (1, 0, 2), (1, 2, 0), (2, 0, 1), (2, 1, 0))
  all = [grate(), back_wall(), panel(3, 120, 2)]
  expect drawn([all[a], all[b], all[c]]) == "ABwzCDwE 3 6 3 0 8"
}

test "a hole wins no tie" {
  expect drawn([panel(1, 160, 0), back_wall()]) == "ABwwCDwE 2 5 3 0 8"
  expect drawn([panel(3, 160, 0), back_wall()]) == "wwwwwwww 2 1 0 1 8"
}

test "the holes are those of the texture that's given for the frame" {
  var renderer = Renderer<u8>.new(8, 1, 100, '-')
  answers = [Texture(8, 1, copy "AB..CD.E".bytes), lettered("........"), lettered("AB..CD.E")].map(
    texture => summary(renderer.draw(ahead, [grate(), back_wall()], [texture, lettered("w")]))
  )
  expect answers == ["AB..CD.E 2 1 0 1 8", "wwwwwwww 2 1 0 1 8", "ABwwCDwE 2 5 3 0 8"]
}

test "each piece of a grate is a span in the pool" {
  var enough = Renderer<u8>.new(8, 2, 5, '-'), too_small = Renderer<u8>.new(8, 2, 4, '-')
  frame = enough.draw(ahead, [grate(), back_wall()], textures)
  expect summary(frame) == "ABwwCDwEABwwCDwE 4 10 6 0 16"
  expect (frame.counts.bands, frame.counts.retries) == (2, 1)
  expect too_small.draw(ahead, [grate(), back_wall()], textures) fails :pool_full(0)
}

test "a pool as wide as the screen holds a hole in every other pixel" {
  var renderer = Renderer<u8>.new(8, 1, 8, '-')
  frame = renderer.draw(ahead, [grate(), back_wall()], [lettered("A.B.C.D."), lettered("w")])
  expect summary(frame) == "AwBwCwDw 2 8 6 0 8"
}

test "a sprite has holes too, whichever way the camera faces" {
  (yaw, foot) = each((0.0, Point(0, 80, -20)), (90.0, Point(80, 0, -20)))
  camera = Camera { ..ahead, yaw }
  figure = Polygon.sprite(1, 0, foot, 80, 40, camera)
  var renderer = Renderer<u8>.new(8, 2, 100, '-')
  expect summary(renderer.draw(camera, [figure], [lettered(".ab.c.de", 2)]))
    == "---ab-----c-de-- 2 3 1 0 5"
}

// Compares a scene with what each of its polygons shows alone, put together by ray casting.
fn check_layers(edit rng: Rng, width: Side, height: Side, camera: Camera, polygons: [Polygon]) {
  lens = Lens.of(camera, width, height) else panic("the camera is good")
  riddles = List.filled_by(polygons.size, number => riddled(edit rng, number))
  var roomy = Renderer(width, height, width * height, nothing)
  alone = polygons.map(polygon => roomy.draw(camera, [polygon], riddles).pixels)
  expected = List.filled_by(width * height, at => {
    solid_here = polygons.filter(polygon => alone[polygon.number][at] != nothing)
    (plain.seen_at(lens, at % width, at / width, solid_here) else nothing)
  })

  whole = roomy.draw(camera, polygons, riddles)
  expect whole.pixels.map(pixel => pixel.floor_div(64)) == expected
  expect not whole.pixels.has(hole)
  expect whole.counts.textured_pixels == expected.count(number => number != nothing)

  var shuffled = copy polygons
  for pool_size in [width / 2, width] {
    rng.shuffle(edit shuffled)
    var cramped = Renderer(width, height, pool_size, nothing)
    frame = cramped.draw(camera, shuffled, riddles) catch refusal {
      expect refusal is :pool_full(_) and pool_size < width
      continue
    }

    expect frame.pixels == whole.pixels
    expect Counts { ..frame.counts, bands: 1, retries: 0 } == whole.counts
  }
}

test "each pixel shows the nearest polygon that's solid there, whatever the order or the pool" (
  seed: u64,
  world: World,
) {
  var rng = random.new(seed)
  camera = random_camera(edit rng, world)
  polygons =
    List.filled_by(rng.below(12), i => random_polygon_or_sprite(edit rng, world, i, camera))
  check_layers(edit rng, rng.between(1, 20), rng.between(1, 12), camera, polygons)
}

test "holes stay put behind other polygons, even where rounding picks the texel" {
  // The floor's tile is so small that a pixel's step is thousands of texels.
  var rng = random.new(each(0..8))
  tile = Tile {
    texture: 0,
    top_left: Point(0, 0, 0),
    top_right: Point(1, 0, 0),
    bottom_left: Point(0, 1, 0),
  }

  far = 100_000
  floor = Polygon(0, [Point(-far, far, -900), Point(far, far, -900), Point(0, -far, -900)], tile)
  bars = List.filled_by(
    6,
    i => Polygon.sprite(i + 1, i + 1, Point(rng.between(-90, 90), 100, -50), 6, 100, ahead),
  )
  check_layers(edit rng, 400, 8, Camera { ..ahead, roll: 3.0 + rng.float() }, [floor] + bars)
}

test "the widest row can have a hole in every other pixel" {
  var renderer = Renderer<u8>.new(max_side, 2, max_side, '-')
  frame = renderer.draw(
    ahead,
    [grate(), back_wall()],
    [lettered("A.".repeat(max_side / 2)), lettered("w")],
  )
  expect frame.pixels == "Aw".repeat(max_side).bytes
  expect (frame.counts.kept, frame.counts.bands) == (2 * max_side, 2)
}
