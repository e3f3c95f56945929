// What polygons cost when they're wholly hidden by polygons without holes.

import random { Rng }
import runtime

import /demo/maze { Maze, grate_texture, texture_count }
import /demo/silhouettes
import ./camera { Camera, Lens }
import ./frame { Counts, Frame }
import ./helpers {
  Outcome, ahead, hole, lettered, nothing, outcome, panel, shape, square_at, tiled,
}
import ./plain
import ./polygon { Polygon }
import ./random_scenes { World, random_camera, random_polygon_or_sprite }
import ./renderer { Renderer }
import ./space { Coordinate, Point }
import ./texture { Texture }

// A test's steps stand in for time, since they're the same in every run.
fn steps() -> Int {
  runtime.read(:test_steps) else panic("a test counts its steps")
}

test "a hidden grate with a near corner takes nothing from the pool" {
  corners = [
    Point(-400, 10, 100),
    Point(-400, 10, -100),
    Point(400, 400, -100),
    Point(400, 400, 100),
  ]
  textures = [lettered("A.B.C.D."), lettered("w")]
  var renderer = Renderer<u8>.new(8, 1, 1, '-')
  frame = renderer.draw(ahead, [tiled(1, corners), panel(2, 80, 1)], textures)
  expect frame.pixels == "wwwwwwww".bytes
  expect frame.counts
    == Counts { runs: 2, kept: 1, split: 0, discarded: 1, textured_pixels: 8, bands: 1 }
}

test "a canopy with holes changes no picture, and costs about what a solid one does" {
  set_time_limit(120s)
  pool_size = each(4096, 320, 100)
  bars = List.filled_by(64 * 64, at => u8(silhouettes.is_in_grate(at % 64, at / 64)))
  textures = List.filled_by(texture_count, i => Texture<u8>.new(1, 1, [u8(i + 2)]))
    + [Texture.keyed(64, 64, bars, 0)]

  var bare = Maze(10), solid = Maze(10), holed = Maze(10)
  solid.add_canopy(0)
  holed.add_canopy(grate_texture)

  var renderer = Renderer(320, 240, pool_size, u8(0))
  for number in 0..1000 by 125 {
    camera = bare.camera(number)
    start = steps()
    _ = renderer.draw(camera, solid.polygons, textures)
    middle = steps()
    frame = renderer.draw(camera, holed.polygons, textures)
    expect steps() - middle <= (middle - start) * 5 / 4
    expect frame.pixels == renderer.draw(camera, bare.polygons, textures).pixels
  }
}

// By ray casting, `solids` leave no pixel of the polygon to be seen.
fn is_hidden(polygon: Polygon, solids: [Polygon], lens: Lens) -> Bool {
  all = solids + [polygon]
  for at in 0..lens.width * lens.height {
    (x, y) = (at % lens.width, at / lens.width)
    if plain.cast(lens, x, y, polygon) is none { continue }
    if plain.seen_at(lens, x, y, all) == polygon.number { return false }
  }

  true
}

// Draws a frame, and leaves out the counts that include hidden runs.
fn visible_outcome(
  lens: Lens,
  pool_size: Size,
  camera: Camera,
  polygons: [Polygon],
  textures: [Texture<Int>],
) -> Outcome {
  var renderer = Renderer(lens.width, lens.height, pool_size, nothing)
  outcome(() => {
    frame = renderer.draw(camera, polygons, textures)
    Frame { ..frame, counts: Counts { ..frame.counts, runs: 0, discarded: 0 } }
  })
}

test "hidden polygons with holes change no picture, band or refusal, with any pool" (
  seed: u64,
  world: World,
) {
  var rng = random.new(seed)
  camera = random_camera(edit rng, world)
  lens = try Lens.of(camera, rng.between(4, 16), rng.between(1, 5))
  all = List.filled_by(30, i => random_polygon_or_sprite(edit rng, world, i, camera))
  has_holes = List.filled_by(30, i => i % 2 == 0)
  textures =
    List.filled_by(30, i => Texture.keyed(2, 1, [i, if has_holes[i] { hole } else { i }], hole))

  // Some of the polygons with holes may be seen, and those are in both frames.
  solids = all.filter(polygon => not has_holes[polygon.number])
  (hidden, seen) = (
    all.filter(polygon => has_holes[polygon.number] and is_hidden(polygon, solids, lens)),
    all.filter(polygon => has_holes[polygon.number] and not is_hidden(polygon, solids, lens)),
  )

  scene = solids + seen.first_items(rng.below(3))
  for pool_size in [1, 2, 3, 4, 6, 9, 16, 80] {
    expect visible_outcome(lens, pool_size, camera, scene + hidden, textures)
      == visible_outcome(lens, pool_size, camera, scene, textures)
  }
}

// Fills a screen that's 128 wide, and has a hole in every other column of its pixels.
fn grille() -> Polygon { tiled(0, square_at(64), across: 2) }

// Each of these hides the next, and none reaches the sides of the screen.
fn rectangle(number: Int, texture: Size) -> Polygon {
  corners = [(-3900, 4000), (-3900, -4000), (3900, -4000), (3900, 4000)]
  shape(number, corners.map(((x, z)) => Point(x, 3999 + number, z)), texture)
}

// How many more steps a frame of 128 by 32 takes with the hidden polygons, which change no pixel.
fn cost_of(hidden: [Polygon], scene: [Polygon], pool_size: Size) -> Int {
  textures = [lettered("A."), lettered("w")]
  all = scene + hidden
  var renderer = Renderer<u8>.new(128, 32, pool_size, '-')
  start = steps()
  with_them = renderer.draw(ahead, all, textures)
  middle = steps()
  without = renderer.draw(ahead, scene, textures)
  end = steps()
  expect with_them.pixels == without.pixels
  (middle - start) - (end - middle)
}

test "hidden rectangles add about as little behind a fine grille as they do without it" {
  hidden = List.filled_by(200, i => rectangle(i + 2, 1))
  expect cost_of(hidden, [grille(), rectangle(1, 1)], 128)
    <= cost_of(hidden, [rectangle(1, 1)], 128) * 5 / 4
}

// On the screen it's behind the first rectangle. Its tip is far below, and may be nearer than that,
// so that it takes spans before it's hidden.
fn hidden_triangle(edit rng: Rng, number: Int, tip: Coordinate, texture: Size) -> Polygon {
  y = 9000 - 10 * number
  (left, right) = (rng.between(-5000, -100), rng.between(100, 5000))
  corners = [Point(left, y, 3000), Point(right, y, 3000), Point(0, tip + number, -90_000)]
  shape(number, corners, texture)
}

test "no hidden polygons cost more behind a grille, whatever their corners, holes or pool" (
  seed: u64,
) {
  var rng = random.new(seed)
  (pool_size, tip, holed_share) =
    (128 << rng.below(7), rng.between(0, 8000), F64(rng.below(3)) / 2.0)
  hidden =
    List.filled_by(60, i => hidden_triangle(edit rng, i + 2, tip, Int(not rng.chance(holed_share))))
  expect cost_of(hidden, [grille(), rectangle(1, 1)], pool_size)
    <= cost_of(hidden, [rectangle(1, 1)], pool_size) * 5 / 4
}
