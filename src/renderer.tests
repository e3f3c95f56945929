// Compares the renderer with the plain one, which has to give exactly the same answers.

import random { Rng }

import /demo/maze { Maze, texture_count }
import ./band { Grain }
import ./helpers { Outcome, ahead, outcome, shape }
import ./plain_renderer { background, key }
import ./random_scenes { World, random_camera, random_polygon, random_polygon_or_sprite }
import ./space { Point }

// Checks that a renderer, which may have drawn before, gives exactly the plain version's answer,
// both as a frame and in a buffer.
fn compare(
  edit renderer: Renderer<Int>,
  pool_size: Size,
  camera: Camera,
  polygons: [Polygon],
  textures: [Texture<Int>],
) {
  (width, height) = (renderer.width, renderer.height)
  expected =
    outcome(() => plain_renderer.draw(width, height, pool_size, camera, polygons, textures))
  expect outcome(() => renderer.draw(camera, polygons, textures)) == expected
  compare_in_buffer(edit renderer, camera, polygons, textures, expected)
}

fn compare_in_buffer(
  edit renderer: Renderer<Int>,
  camera: Camera,
  polygons: [Polygon],
  textures: [Texture<Int>],
  expected: Outcome,
) {
  var rng = random.new(u64(polygons.size * renderer.width + renderer.height))
  (column, row) = (rng.below(3), rng.below(3))
  stride = column + renderer.width + rng.below(3)
  size = (row + renderer.height - 1) * stride + column + renderer.width + rng.below(3) * 5

  // No two of these are the same, and none is a texel, the key or the background.
  var buffer = List.filled_by(size, at => -10 - at), wanted = copy buffer
  match expected {
    :drawn(frame) => {
      plain_renderer.paste(frame, edit wanted, stride, column, row)
      expect renderer.draw_into(camera, polygons, textures, edit buffer, stride, column, row)
        == frame.counts
    }
    :refused(refusal) => {
      expect renderer.draw_into(
        camera,
        polygons,
        textures,
        edit buffer,
        stride,
        column,
        row,
      ) fails Refusal(given) and given == refusal
    }
  }

  expect buffer == wanted
}

// No two texels are the same. About half of the sides are powers of two.
fn random_textures(edit rng: Rng, count: Size) -> List<Texture<Int>> {
  List.filled_by(count, i => {
    (width, height) = (random_side(edit rng), random_side(edit rng))
    Texture(width, height, List.filled_by(width * height, at => at * count + i))
  })
}

fn random_side(edit rng: Rng) -> Side {
  if rng.chance(0.5) { 1 << rng.below(6) } else { rng.between(1, 40) }
}

test "random scenes get the plain version's answers" (seed: u64, world: World) {
  var rng = random.new(seed)
  (width, height, pool_size) = (rng.between(1, 50), rng.between(1, 100), 1 << rng.below(11))
  textures = random_textures(edit rng, 40)
  var renderer = Renderer(width, height, pool_size, background)
  for _ in 0..2 {
    polygons = List.filled_by(rng.below(41), i => random_polygon(edit rng, world, i))
    compare(edit renderer, pool_size, random_camera(edit rng, world), polygons, textures)
  }
}

// Most of these have holes, which are few or many, and scattered or in stripes.
fn random_holed_textures(edit rng: Rng, count: Size) -> List<Texture<Int>> {
  List.filled_by(count, i => {
    (width, height) = (random_side(edit rng), random_side(edit rng))
    (share, is_striped) = (1.6 * rng.float() - 0.4, rng.chance(0.5))
    is_hole =
      List.filled_by(if is_striped { width } else { width * height }, _ => rng.float() < share)
    texels = List.filled_by(width * height, at => if is_hole[at % is_hole.size] {
      key
    } else {
      at * count + i
    })

    Texture.keyed(width, height, texels, key)
  })
}

test "random scenes with holes and sprites get the plain version's answers" (
  seed: u64,
  world: World,
) {
  var rng = random.new(seed)
  (width, height, pool_size) = (rng.between(1, 40), rng.between(1, 70), 1 << rng.below(12))
  camera = random_camera(edit rng, world)
  polygons =
    List.filled_by(rng.below(16), i => random_polygon_or_sprite(edit rng, world, i, camera))
  var renderer = Renderer(width, height, pool_size, background)
  for _ in 0..2 {
    compare(edit renderer, pool_size, camera, polygons, random_holed_textures(edit rng, 16))
  }
}

test "one renderer draws both ways in any mix, with pools that are often refused partway down" (
  seed: u64,
  world: World,
) {
  var rng = random.new(seed)
  (width, height, pool_size) = (rng.between(8, 24), rng.between(2, 70), rng.between(1, 9))
  textures = random_holed_textures(edit rng, 6)
  var renderer = Renderer(width, height, pool_size, background)
  for _ in 0..4 {
    camera = random_camera(edit rng, world)
    polygons = List.filled_by(rng.below(7), i => random_polygon(edit rng, world, i))
    expected =
      outcome(() => plain_renderer.draw(width, height, pool_size, camera, polygons, textures))
    if rng.chance(0.3) {
      expect outcome(() => renderer.draw(camera, polygons, textures)) == expected
    } else {
      compare_in_buffer(edit renderer, camera, polygons, textures, expected)
    }
  }
}

test "a walk through rooms gets the plain version's answers" {
  pool_size = each(80, 4096)
  var rng = random.new(1), level = Maze(5), renderer = Renderer(80, 70, pool_size, background)
  textures = random_textures(edit rng, texture_count)
  for frame in 0..1000 by 50 {
    level.advance(frame)
    camera = level.camera(frame)
    compare(edit renderer, pool_size, camera, level.polygons, textures)

    // Square on to the walls, edges are level or upright, and often pass through pixel centres.
    compare(edit renderer, pool_size, Camera { eye: camera.eye }, level.polygons, textures)
  }
}

test "a walk past grates and figures gets the plain version's answers" {
  pool_size = each(80, 4096)
  var rng = random.new(1), level = Maze(4), renderer = Renderer(80, 70, pool_size, background)
  level.add_grates_and_figures()
  textures = random_textures(edit rng, texture_count) + [
    Texture.keyed(3, 2, [key, key, 1, key, 2, 3], key),
    Texture.keyed(3, 3, [key, 4, key, 5, 6, 7, 8, key, 9], key),
  ]

  for frame in 0..1000 by 70 {
    level.advance(frame)
    compare(edit renderer, pool_size, level.camera(frame), level.polygons, textures)
  }
}

test "most of a level's polygons miss the openings, and are never inserted" {
  var rng = random.new(1), renderer = Renderer(80, 64, 4096, background)
  level = Maze(6)
  _ = renderer.draw(level.camera(80), level.polygons, random_textures(edit rng, texture_count))
  expect renderer.inserter.surfaces.all.size * 3 < renderer.picked.size
}

test "a crowd of specks is drawn in thinner strips, with the same answers" {
  (count, pool_size, grain) =
    each((500, 4096, Grain.medium), (2500, 4096, Grain.fine), (2500, 600, Grain.medium))
  var rng = random.new(1), renderer = Renderer(96, 21, pool_size, background)
  var polygons = List.filled_by(count, i => {
    (x, y, z) = (rng.between(-960, 960), rng.between(900, 1000), rng.between(-210, 210))
    shape(i, [Point(x, y, z), Point(x + 40, y, z), Point(x, y + 30, z + 40)], i % 9)
  })

  polygons.push(shape(-1, [Point(-900, 950, -300), Point(900, 990, 0), Point(0, 970, 300)]))
  compare(edit renderer, pool_size, ahead, polygons, random_textures(edit rng, 9))
  expect renderer.inserter.spans.band.grain == grain
}

test "a narrow pool's trial changes no answer, even where strips get thinner" {
  var rng = random.new(1), renderer = Renderer(2048, 32, 700, background)
  polygons = List.filled_by(900, i => {
    (x, z) = (rng.between(-2040, 2040), rng.between(-32, 28))
    shape(i, [Point(x, 2048, z), Point(x + 8, 2048, z), Point(x, 2048, z + 3)])
  })

  compare(edit renderer, 700, ahead, polygons, random_textures(edit rng, 1))
  expect renderer.inserter.spans.band.grain == :medium and renderer.inserter.spans.band.top > 0
}

test "a fence of 300 bars is drawn in whole strips" {
  bars = List.filled_by(300, i => {
    x = 4 * i - 640
    shape(i, [Point(x, 640, -30), Point(x + 2, 640, -30), Point(x + 2, 640, 30), Point(x, 640, 30)])
  })

  var rng = random.new(1), renderer = Renderer(640, 40, 32_768, background)
  compare(edit renderer, 32_768, ahead, bars, random_textures(edit rng, 1))
  expect renderer.inserter.spans.band.grain == :coarse
}

test "strips stay whole for any row of tall bars, since thinner ones would save nothing" {
  var rng = random.new(each(0..30)), renderer = Renderer(4096, 40, 100_000, background)

  // Each bar has a pixel on every row.
  var bars = List.filled_by(rng.between(200, 1000), i => {
    (x, low, high) = (8 * i - 4096, -rng.between(200, 400), rng.between(200, 400))
    corners = [(x, low), (x + 4, low), (x + 4, high), (x, high)]
    shape(rng.below(1000) * 1000 + i, corners.map(((east, up)) => Point(east, 4096, up)))
  })

  if rng.chance(0.5) {
    bars.push(shape(-1, [
      Point(-30_000, 5000, -900),
      Point(30_000, 5000, -900),
      Point(0, 5000, 900),
    ]))
  }

  camera = Camera { eye: Point(0, 0, 0), yaw: 20.0 * rng.float() - 10.0, roll: rng.float() }
  _ = renderer.draw(camera, bars, random_textures(edit rng, 1))
  expect renderer.inserter.spans.band.grain == :coarse
}
