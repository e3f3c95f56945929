// How much memory a renderer takes.

import random
import runtime
import tasks

import ./backdrop { Scrap }
import ./band { Grain }
import ./bounds { bounds_lanes }
import ./camera { Camera, Projected, Side }
import ./helpers { ahead, lettered, panel, shape, square_at, tiled }
import ./outline { Edge, Outline }
import ./polygon { Polygon }
import ./queue { Entry, Group, group_size }
import ./refusal { Refusal }
import ./renderer { Renderer }
import ./runs { Runs, strip_height }
import ./sketch { Sketches, sketch_lanes }
import ./slots { Slot }
import ./space { Point }
import ./spans { Strip, shrinks_per_pool }
import ./surface { Surface }
import ./surfaces { LazySkin }
import ./texture { Texture }

const pixel_bytes = 2

data Screen { width: Side, height: Side, pool_size: Size }

// README.md's figures.
const for_the_renderer = 50_000
const pixels_per_column = 33
const per_row = 400
const per_span = 2000
const per_polygon = 1100
const per_corner = 180

fn Screen.limit(self, polygons: [Polygon]) -> Int {
  for_the_renderer
    + pixels_per_column * @width * pixel_bytes
    + per_row * @height
    + per_span * @pool_size
    + per_polygon * polygons.size
    + per_corner * polygons.sum(polygon => polygon.corners.size)
}

fn memory_left() -> Int { runtime.read(:memory_left) else panic("there's a limit") }

// The tests from here to `Screen.refusals` are the count behind those figures. They name each list
// that a renderer keeps, and measure its items, so one fails if a new field breaks the limit. A new
// list has to be added by hand.

// What each item of a List<T> takes.
fn bytes_of<T: Owned>() -> Int {
  tasks.isolated(limits: tasks.Limits { memory: 100_000_000 }, f: () => {
    at_first = memory_left()
    var items = List<T>()
    items.reserve_exact(4096)
    (at_first - memory_left() + items.size) / 4096
  })
}

// The most that some lists take, given the bytes that each has in use. Those in `doubling` may have
// as much again to spare, and those in `exact` have none. While a list grows, shrinks or is sorted
// it has a second block, but only one list does so at a time.
fn worst_case(doubling: [Int], exact: [Int] = []) -> Int {
  2 * doubling.sum() + exact.sum() + ((doubling + exact).max() else 0)
}

// A row has a gap on each side of each span, so a strip needs up to two slots for each span, one
// for each row, and `left_edge`.
test "the count for each span of the pool is within the limit" {
  // The pool may be full when a run with holes wins as many pieces again, and each of those cuts a
  // slot in two. `cut_holes` stops there.
  in_use = 4 * bytes_of<Slot>()
  not_given_back = (2 * bytes_of<Slot>()).ceil_div(shrinks_per_pool)
  (strips, moved) = (in_use + not_given_back, in_use)
  (pieces, uncut) = (bytes_of<Runs>(), bytes_of<Runs>())
  backdrop = bytes_of<Scrap>()
  expect worst_case([strips, pieces, uncut], exact: [moved, backdrop]) <= per_span
}

test "the count for each row is within the limit" {
  rows = 1 << Grain.fine.bits  // in the thinnest strip
  strips = bytes_of<Strip>() / rows
  empty_slots = (rows + 1) * bytes_of<Slot>() / rows
  openings = 2 * bytes_of<i16>()

  // A strip's slots grow apart from the other strips', so their second block isn't counted here.
  expect worst_case([strips, openings]) + 2 * empty_slots <= per_row
}

test "the count for each polygon is within the limit" {
  id = bytes_of<u32>()
  picked = [id]

  // A polygon has up to 32 bits of marks. A full Set<Int> was measured at 40 bytes a number.
  (marks, suspects, numbers) = (4, bytes_of<Int>(), 40)
  survey = [marks, suspects, numbers]
  scene = [bytes_of<Sketches>().ceil_div(sketch_lanes), id, bytes_of<Outline?>()]
  queue = [id, bytes_of<Group>().ceil_div(group_size), bytes_of<Entry>()]
  deferred = [id]
  surfaces = [bytes_of<Surface>(), bytes_of<LazySkin>(), bytes_of<u32?>()]

  // Each of the two layers has a queue.
  expect worst_case(picked[..] + survey + scene + queue + queue + deferred + surfaces)
    <= per_polygon
}

test "the count for each corner is within the limit" {
  expect worst_case([bytes_of<Edge>(), bytes_of<Projected>()]) <= per_corner
}

test "the count for each column, and for the renderer itself, is within the limit" {
  // The painter's canvas is made by copying one more row.
  expect strip_height + 1 <= pixels_per_column

  // However small the pool, a run has a piece on each row of a strip, which adds two slots.
  (slots, pieces) = (strip_height * bytes_of<Slot>(), strip_height * bytes_of<Runs>())
  inserting = worst_case([2 * slots, pieces, pieces], exact: [3 * slots])

  // However few the polygons, the lists that hold several in an item start with a whole one.
  batches = bytes_of<Sketches>() + 2 * bytes_of<Group>() + 2 * bounds_lanes * bytes_of<u32>()
  canvas = strip_height * bytes_of<List<u16>>()
  expect bytes_of<Renderer<u16>>() + inserting + batches + canvas <= for_the_renderer
}

// Draws a frame for each camera with one renderer, and returns how many were refused. A task's
// limit is loose about the spare room in lists, so what the renderer is left holding is checked
// too.
fn Screen.refusals(self, cameras: [Camera], polygons: [Polygon], textures: [Texture<u16>]) -> Int {
  (limit, buffer_bytes) = (@limit(polygons), @width * @height * pixel_bytes)
  tasks.isolated(limits: tasks.Limits { memory: limit + buffer_bytes }, f: () => {
    var buffer = List.filled(@width * @height, u16(0))
    at_first = memory_left()
    var renderer = Renderer(@width, @height, @pool_size, u16(0)), refused = 0
    for camera in cameras {
      _ = renderer.draw_into(
        camera,
        polygons,
        textures,
        edit buffer,
        @width,
        0,
        0,
      ) catch Refusal(_) {
        refused += 1
      }

      expect at_first - memory_left() <= limit
    }

    refused
  })
}

fn keyed_by(is_solid: fn(Int) -> Bool) -> Texture<u16> {
  Texture.keyed(64, 64, List.filled_by(64 * 64, at => u16(is_solid(at))), 0)
}

test "a wall with a texel to each pixel, half of them holes, stays within the limit" {
  set_time_limit(120s)
  (width, height) = each((320, 240), (1920, 1080))
  var rng = random.new(1)
  (pool_size, is_noisy) = (each(width, 10), each(true, false))
  texture = keyed_by(at => if is_noisy { rng.chance(0.5) } else { (at + at / 64) % 2 == 0 })
  screen = Screen { width, height, pool_size }
  expect screen.refusals([ahead], [tiled(1, square_at(width / 2), across: 64, down: 64)], [texture])
    == Int(pool_size == 10)
}

test "no holes take a renderer past the limit, whether its frames are drawn or refused" (
  seed: u64,
) {
  var rng = random.new(seed)
  screen = Screen {
    width: rng.between(1, 400),
    height: rng.between(1, 48),
    pool_size: rng.below(1 << rng.between(1, 10)),
  }

  // Each layer has about a texel to a pixel, and few holes or many.
  shares = List.filled_by(rng.between(1, 4), _ => rng.float().powi(rng.between(1, 4)))
  textures = shares.map(share => keyed_by(_ => rng.chance(share)))
  polygons = List.filled_by(shares.size, i => {
    interval = rng.between(200, 900)
    tiled(i, square_at(4 * screen.width + i), i, across: interval, down: interval)
  })

  cameras = List.filled_by(2, _ => Camera { ..ahead, roll: 45.0 * F64(rng.below(8)) })
  _ = screen.refusals(cameras, polygons, textures)
}

test "strips that fill the pool in turn, and are then covered, don't each keep its memory" {
  // Each strip has one row of bars, and then a plate in front. The bars go in first, since their
  // corner that's off the screen is the nearer. The plate's only hole is off the screen too.
  var polygons = List<Polygon>()
  for strip in 0..128 {
    (y, top) = (20_480 + 10 * strip, 32 * strip - 2032)
    (high, low) = (y * top / 2048, y * (top - 1) / 2048)
    bars = [(-4000, y, high), (-4000, y, low), (4000, y + 8, low), (4000, y + 8, high)]
    plate = [(-4000, high + 15), (-4000, low - 15), (4000, low - 15), (4000, high + 15)]
    polygons.push(
      tiled(2 * strip, bars.map(((x, depth, z)) => Point(x, depth, z)), across: y / 1024)
    )
    polygons.push(tiled(2 * strip + 1, plate.map(((x, z)) => Point(x, y + 1, z)), across: 16_000))
  }

  camera = Camera { ..ahead, field_of_view: 2.0 * F64(160.0 / 2048.0).atan().to_degrees() }
  screen = Screen { width: 320, height: 4096, pool_size: 800 }
  expect screen.refusals([camera], polygons, [Texture<u16>.keyed(2, 1, [1, 0], 0)]) == 0
}

test "polygons that take the most memory stay within the limit, just after their lists double" {
  // Each has holes, needs an outline, is seen, and has a number that looks like a repeat at first.
  count = each(1025, 2049)
  polygons = List.filled_by(count, i => {
    (x, z) = (i % 32 * 16 - 256, i / 32 * 8 - 260)
    corners = [(0, 4), (0, 0), (4, 0), (6, 2), (4, 4)]
    tiled(i << 32, corners.map(((right, up)) => Point(x + right, 256, z + up)), across: 999)
  })

  screen = Screen { width: 128, height: 132, pool_size: 40 }
  expect screen.refusals([ahead], polygons, [Texture<u16>.keyed(2, 1, [1, 0], 0)]) == 0
}

test "a row that has a full pool of bars, and is offered as many again, stays within the limit" {
  pool_size = each(257, 1025)
  screen = Screen { width: 4 * pool_size, height: 1, pool_size }
  polygons = [0, 1].map(i => tiled(i, square_at(2 * pool_size), i, across: 4, down: 4))
  textures = [Texture<u16>.keyed(4, 1, [1, 0, 0, 0], 0), Texture<u16>.keyed(4, 1, [0, 0, 1, 0], 0)]
  expect screen.refusals([ahead], polygons, textures) == 1
}

test "drawing into a buffer takes no memory for a second picture" {
  (width, height) = (960, 640)
  tasks.isolated(limits: tasks.Limits { memory: width * height * 3 / 2 }, f: () => {
    var renderer = Renderer<u8>.new(width, height, width, '-')
    var buffer = List.filled(width * height, u8('#'))
    _ = renderer.draw_into(ahead, [panel(1, 160, 0)], [lettered("w")], edit buffer, width, 0, 0)
    expect buffer.all(pixel => pixel == 'w')
  })
}

// README.md's limit is for the worst scene, and is so loose for solid polygons that it would miss a
// renderer whose strips kept their memory from frame to frame. So the last two tests have much
// tighter budgets. Those are what these scenes take, with room to spare, and not a promise to
// users.
test "a grille that the camera rises past takes no more memory than its pool" {
  tasks.isolated(limits: tasks.Limits { memory: 600_000 }, f: () => {
    slats = List.filled_by(320, i => {
      x = 4 * i - 640
      shape(i, [Point(x, 640, 0), Point(x + 2, 640, 0), Point(x + 2, 640, 2), Point(x, 640, 2)])
    })

    var renderer = Renderer(640, 240, 640, u8(0))
    for z in -238..240 by 4 {
      frame = renderer.draw(Camera { eye: Point(0, 0, z) }, slats, [Texture<u8>.new(1, 1, [1])])
      expect frame.counts.kept == 320
    }
  })
}

test "memory is set by the pool, the screen and the polygons, whatever was drawn before" {
  seed = each(0..4)
  (width, height, pool_size, count) = (128, 1024, 1000, 1000)
  budget = width * height + 200 * (width + height) + 300 * pool_size + 600 * count
  tasks.isolated(limits: tasks.Limits { memory: budget }, f: () => {
    var rng = random.new(seed), renderer = Renderer(width, height, pool_size, u8(0))
    for _ in 0..40 {
      // Each frame has a swarm of specks or slats, at a new place on the screen.
      (low, spread, size) =
        (rng.between(-height, height - 128), 4 << rng.below(6), 2 << rng.below(3))
      swarm = List.filled_by(count, i => {
        (x, y, z) = (rng.between(-width, width), width, low + rng.below(spread))
        shape(i, [Point(x, y, z), Point(x + 3, y, z), Point(x, y, z + size)])
      })

      expect renderer.draw(ahead, swarm, [Texture<u8>.new(1, 1, [1])]).counts.kept > 0
    }
  })
}
