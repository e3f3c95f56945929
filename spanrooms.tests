import random
import tasks

import ./src/camera { Lens, max_side }
import ./src/helpers { ahead, nothing, outcome_with_pool, shape, wall }
import ./src/plain
import ./src/random_scenes { World, random_camera, random_polygon, random_scene }

// Each texture is one texel, which is its own position, so a picture shows polygons' numbers.
fn labels(count: Size) -> List<Texture<Int>> {
  List.filled_by(count, i => Texture(1, 1, [i]) catch _ { panic("it has one texel") })
}

test "a frame has the nearest walls, and counts its spans" {
  pillar = wall(0, (-1, 4), (1, 4))
  back = wall(1, (-6, 8), (8, 8))
  hidden = wall(2, (-9, 20), (9, 20))
  var renderer = Renderer(8, 1, 8, nothing)
  frame = renderer.draw(ahead, [hidden, back, pillar], labels(3))
  expect frame.pixels == [nothing, 1, 1, 0, 0, 1, 1, 1]
  expect frame.counts
    == Counts { runs: 3, kept: 3, split: 1, discarded: 1, textured_pixels: 7, bands: 1 }
}

test "a wall behind narrow bars takes one texel for each pixel" {
  var polygons = List.filled_by(8, i => wall(i, (8 * i - 32, 32), (8 * i - 28, 32)))
  polygons.push(wall(8, (-50, 40), (50, 40)))
  var renderer = Renderer(64, 40, 64 * 40, nothing)
  frame = renderer.draw(ahead, polygons, labels(9))
  expect frame.pixels == List.filled_by(64 * 40, at => if at % 8 < 4 { at % 64 / 8 } else { 8 })
  expect frame.counts.textured_pixels == 64 * 40
}

test "a poster with a lower number is never pierced by its wall" (yaw: u8) {
  poster = wall(0, (-700, 30), (700, 90))
  behind = wall(1, (-1400, 0), (1400, 120))
  var renderer = Renderer(16, 4, 64, nothing)
  camera = Camera { ..ahead, yaw: F64(yaw) / 16.0, roll: F64(yaw), field_of_view: 50.0 }
  expect renderer.draw(camera, [behind, poster], labels(2)).pixels.all(pixel => pixel == 0)
}

test "a wall that starts at the depth where another ends can still win a tie with it" {
  (front, behind) = (wall(2, (1, 8), (4, 4)), wall(1, (1, 8), (20, 20)))
  hidden = wall(0, (4, 8), (7, 9))
  var renderer = Renderer(8, 1, 8, nothing)
  expect renderer.draw(ahead, [front, behind, hidden], labels(3)).pixels[4..] == [1, 2, 2, 2]
}

test "a wall with only a front is seen through from behind" {
  corners = wall(0, (-9, 4), (9, 4)).corners
  var renderer = Renderer(2, 1, 2, nothing)
  expect renderer.draw(ahead, [shape(0, corners, 0, :front)], labels(1)).pixels == [0, 0]

  turned = shape(0, corners.reversed(), 0, :front)
  expect renderer.draw(ahead, [turned], labels(1)).pixels == [nothing, nothing]
}

test "a frame that can't be drawn is refused, even if the fault is out of sight" {
  (seen, unseen) = (wall(0, (-9, 4), (0, 4)), wall(1, (-9, -4), (9, -4)))
  var renderer = Renderer(8, 1, 1, nothing)
  expect renderer.draw(Camera { ..ahead, field_of_view: 0.0 }, [], labels(0)) fails :bad_camera
  expect renderer.draw(ahead, [unseen, seen, unseen], labels(2)) fails :repeated_number(1)
  expect renderer.draw(ahead, [seen, unseen], labels(1)) fails :missing_texture(1)
  expect renderer.draw(ahead, [seen, wall(1, (0, 4), (9, 4))], labels(2)) fails :pool_full(0)
  expect renderer.draw(ahead, [seen], labels(1)).counts.kept == 1
}

test "a frame with two faults gets the same refusal in either order" {
  (first, second) = (wall(1, (-9, 4), (0, 4)), wall(2, (0, 4), (9, 4)))
  var renderer = Renderer(8, 1, 8, nothing)
  expect renderer.draw(ahead, [first, second], labels(1)) fails :missing_texture(1)
  expect renderer.draw(ahead, [second, first], labels(1)) fails :missing_texture(1)
}

test "each pixel shows the polygon that ray casting finds" (seed: u64, world: World) {
  var rng = random.new(seed)
  (width, height) = (rng.between(1, 16), rng.between(1, 12))
  var renderer = Renderer(width, height, width * height, nothing)

  // Nothing of the first frame may be left in the second.
  for _ in 0..2 {
    (camera, polygons) = (random_camera(edit rng, world), random_scene(edit rng, world))
    lens = try Lens.of(camera, width, height)
    expected = List.filled_by(width * height, at => {
      plain.seen_at(lens, at % width, at / width, polygons) else nothing
    })

    frame = renderer.draw(camera, polygons, labels(polygons.size))
    expect frame.pixels == expected

    var runs = 0, stretches = 0
    for y in 0..height {
      columns = List.filled_by(width, x => x)
      runs += polygons.count(
        polygon => columns.any(x => plain.cast(lens, x, y, polygon) is not none)
      )
      row = expected[y * width..(y + 1) * width]
      stretches += columns.count(x => row[x] != nothing and (x == 0 or row[x - 1] != row[x]))
    }

    counts = frame.counts
    expect (counts.runs, counts.kept) == (runs, stretches)
    expect counts.kept == counts.runs + counts.split - counts.discarded
    expect counts.textured_pixels == expected.count(pixel => pixel != nothing)
  }
}

test "each pixel shows the texel that its ray hits, on the nearest polygon" (seed: u64) {
  var rng = random.new(seed)
  camera = random_camera(edit rng, :fine)
  tiles = List.filled_by(10, texture => {
    (x, y, z) = (rng.below(500), rng.below(500), rng.below(500))
    top_left = Point(x, y, z)
    Tile { texture, top_left, top_right: Point(x + 300, y, 0), bottom_left: Point(0, y + 200, z) }
  })

  polygons = tiles.map(tile => {
    Polygon(tile.texture, random_polygon(edit rng, :fine, 0).corners, tile)
  })

  lens = try Lens.of(camera, 32, 24)
  :drawn(frame) = outcome_with_pool(40, camera, polygons) else panic("a row fits")
  for at, pixel in frame.pixels {
    (x, y) = (at % 32, at / 32)
    number = plain.seen_at(lens, x, y, polygons) else continue
    hit = try plain.cast(lens, x, y, polygons[number])
    (across, down) = plain.place_in(tiles[number], lens, x, y, hit)
    expect pixel / 16 == number
    expect plain.holds(pixel % 4, 4, across, 0.01) and plain.holds(pixel / 4 % 4, 4, down, 0.01)
  }
}

test "the order of the polygons changes nothing" (seed: u64, world: World) {
  var rng = random.new(seed)
  camera = random_camera(edit rng, world)
  var polygons = random_scene(edit rng, world)
  pool_size = each(3, 32, 32 * 24)
  first = outcome_with_pool(pool_size, camera, polygons)
  rng.shuffle(edit polygons)
  expect outcome_with_pool(pool_size, camera, polygons) == first
}

test "a small pool gives the same picture, or a refusal" (seed: u64, world: World) {
  var rng = random.new(seed)
  (camera, polygons) = (random_camera(edit rng, world), random_scene(edit rng, world))
  :drawn(whole) = outcome_with_pool(32 * 24, camera, polygons) else panic("the pool is large")
  expect (whole.counts.bands, whole.counts.retries) == (1, 0)

  for pool_size in [0, 1, 2, 3, 5, 8, 32, 70] {
    match outcome_with_pool(pool_size, camera, polygons) {
      :drawn(frame) => {
        expect frame.pixels == whole.pixels
        expect Counts { ..frame.counts, bands: 1, retries: 0 } == whole.counts
      }
      :refused(refusal) => expect refusal is :pool_full(_) and pool_size < 32
    }
  }
}

test "a full pool halves the bands, down to one row, before the frame is refused" {
  polygons = [wall(0, (-1, 4), (1, 4)), wall(1, (-9, 8), (9, 8))]  // Each row has three spans.
  for (pool_size, bands, retries) in [(72, 1, 0), (71, 2, 1), (35, 4, 2), (3, 24, 4)] {
    :drawn(Frame { counts, .. }) =
      outcome_with_pool(pool_size, ahead, polygons) else panic("a row fits")
    expect (counts.kept, counts.bands, counts.retries) == (72, bands, retries)
  }

  expect outcome_with_pool(2, ahead, polygons) == :refused(:pool_full(0))
}

// Thin slats in front of a wall, which give each pixel of one row a span of its own.
fn slats_on(row: Int) -> List<Polygon> {
  z = 24 - 2 * row
  var polygons = List.filled_by(16, i => {
    x = 4 * i - 32
    corners = [Point(x, 32, z), Point(x, 32, z - 2), Point(x + 2, 32, z - 2), Point(x + 2, 32, z)]
    shape(i, corners, i)
  })

  polygons.push(wall(16, (-50, 40), (50, 40)))
  polygons
}

test "a pool as wide as the screen is enough, and a refusal names the row that needs more" {
  row = each(0, 13, 23)
  expect outcome_with_pool(32, ahead, slats_on(row)) is :drawn(frame)
    and frame.counts.kept == 32 + 23
  expect outcome_with_pool(31, ahead, slats_on(row)) == :refused(:pool_full(row))
}

test "the bands grow again below a crowded row" {
  expect outcome_with_pool(32, ahead, slats_on(0)) is :drawn(frame) and frame.counts.bands == 6
}

test "a grille that the camera rises past takes no more memory than its pool" {
  tasks.isolated(limits: tasks.Limits { memory: 600_000 }, f: () => {
    slats = List.filled_by(320, i => {
      x = 4 * i - 640
      shape(i, [Point(x, 640, 0), Point(x + 2, 640, 0), Point(x + 2, 640, 2), Point(x, 640, 2)])
    })

    var renderer = Renderer(640, 240, 640, u8(0))
    for z in -238..240 by 4 {
      frame = renderer.draw(Camera { eye: Point(0, 0, z) }, slats, [Texture<u8>.new(1, 1, [1])])
      expect frame.counts.kept == 320
    }
  })
}

test "memory is set by the pool, the screen and the polygons, whatever was drawn before" {
  seed = each(0..4)
  (width, height, pool_size, count) = (128, 1024, 1000, 1000)
  budget = width * height + 200 * (width + height) + 300 * pool_size + 600 * count
  tasks.isolated(limits: tasks.Limits { memory: budget }, f: () => {
    var rng = random.new(seed), renderer = Renderer(width, height, pool_size, u8(0))
    for _ in 0..40 {
      // Each frame has a swarm of specks or slats, at a new place on the screen.
      (low, spread, size) =
        (rng.between(-height, height - 128), 4 << rng.below(6), 2 << rng.below(3))
      swarm = List.filled_by(count, i => {
        (x, y, z) = (rng.between(-width, width), width, low + rng.below(spread))
        shape(i, [Point(x, y, z), Point(x + 3, y, z), Point(x, y, z + size)])
      })

      expect renderer.draw(ahead, swarm, [Texture<u8>.new(1, 1, [1])]).counts.kept > 0
    }
  })
}

test "the longest rows and columns are exact, at the ends of the world" (seed: u64) {
  var rng = random.new(seed)
  (width, height) = if rng.chance(0.5) { (max_side, 1) } else { (1, max_side) }
  (camera, polygons) = (random_camera(edit rng, :vast), random_scene(edit rng, :vast))
  lens = try Lens.of(camera, width, height)
  var renderer = Renderer(width, height, max_side, nothing)
  pixels = renderer.draw(camera, polygons, labels(polygons.size)).pixels

  // Casting every ray would be slow, so this casts those at the ends and on both sides of a change.
  for at, pixel in pixels {
    if 0 < at < max_side - 1 and pixels[at - 1] == pixel and pixels[at + 1] == pixel { continue }
    expect pixel == (plain.seen_at(lens, at % width, at / width, polygons) else nothing)
  }
}

test "a program that matches on every refusal of `draw` needs no case for a buffer" {
  :refused(refusal) = outcome_with_pool(0, ahead, slats_on(0)) else panic("the pool is empty")
  is_fault_of_scene = match refusal {
    :bad_camera | :repeated_number(_) | :missing_texture(_) => true
    :pool_full(_) => false
  }

  expect not is_fault_of_scene
}
