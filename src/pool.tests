// What the size of the pool does to bands, retries and refusals.

import random

import ./camera { Side }
import ./frame { Counts, Frame }
import ./helpers {
  ahead, back_wall, grate, grate_and_wall_textures, lettered, outcome_with_pool, panel, shape,
  square_at, summary, tiled, wall,
}
import ./polygon { Polygon }
import ./random_scenes { World, random_camera, random_scene }
import ./renderer { Renderer }
import ./space { Point }
import ./texture { Texture }

test "a small pool gives the same picture, or a refusal" (seed: u64, world: World) {
  var rng = random.new(seed)
  (camera, polygons) = (random_camera(edit rng, world), random_scene(edit rng, world))
  :drawn(whole) = outcome_with_pool(32 * 24, camera, polygons) else panic("the pool is large")
  expect (whole.counts.bands, whole.counts.retries) == (1, 0)

  for pool_size in [0, 1, 2, 3, 5, 8, 32, 70] {
    match outcome_with_pool(pool_size, camera, polygons) {
      :drawn(frame) => {
        expect frame.pixels == whole.pixels
        expect Counts { ..frame.counts, bands: 1, retries: 0 } == whole.counts
      }
      :refused(refusal) => expect refusal is :pool_full(_) and pool_size < 32
    }
  }
}

test "a full pool halves the bands, down to one row, before the frame is refused" {
  polygons = [wall(0, (-1, 4), (1, 4)), wall(1, (-9, 8), (9, 8))]  // Each row has three spans.
  for (pool_size, bands, retries) in [(72, 1, 0), (71, 2, 1), (35, 4, 2), (3, 24, 4)] {
    :drawn(Frame { counts, .. }) =
      outcome_with_pool(pool_size, ahead, polygons) else panic("a row fits")
    expect (counts.kept, counts.bands, counts.retries) == (72, bands, retries)
  }

  expect outcome_with_pool(2, ahead, polygons) == :refused(:pool_full(0))
}

// Thin slats in front of a wall, which give each pixel of one row a span of its own.
fn slats_on(row: Int) -> List<Polygon> {
  z = 24 - 2 * row
  var polygons = List.filled_by(16, i => {
    x = 4 * i - 32
    corners = [Point(x, 32, z), Point(x, 32, z - 2), Point(x + 2, 32, z - 2), Point(x + 2, 32, z)]
    shape(i, corners, i)
  })

  polygons.push(wall(16, (-50, 40), (50, 40)))
  polygons
}

test "a pool as wide as the screen is enough, and a refusal names the row that needs more" {
  row = each(0, 13, 23)
  expect outcome_with_pool(32, ahead, slats_on(row)) is :drawn(frame)
    and frame.counts.kept == 32 + 23
  expect outcome_with_pool(31, ahead, slats_on(row)) == :refused(:pool_full(row))
}

test "the bands grow again below a crowded row" {
  expect outcome_with_pool(32, ahead, slats_on(0)) is :drawn(frame) and frame.counts.bands == 6
}

// A frame's summary, and then its bands and retries.
fn with_bands(pool_size: Size, height: Side, polygons: [Polygon], textures: [Texture<u8>]) -> Text {
  var renderer = Renderer<u8>.new(8, height, pool_size, '-')
  frame = renderer.draw(ahead, polygons, textures)
  "{summary(frame)} {frame.counts.bands} {frame.counts.retries}"
}

test "solid polygons take room in the pool if the one that hides them has holes anywhere" {
  halves = [0, 1].map(i => {
    corners = square_at(160).map(corner => Point { ..corner, x: corner.x / 2 + 160 * i - 80 })
    tiled(2 + i, corners, 1)
  })

  polygons = [panel(1, 80, 0)] + halves
  (holed, solid) = ([lettered(".A.", 3), lettered("w")], [lettered("BAB", 3), lettered("w")])
  expect with_bands(2, 1, polygons, holed) == "AAAAAAAA 3 1 0 2 8 1 0"
  expect with_bands(1, 1, polygons, holed) fails :pool_full(0)
  expect with_bands(1, 1, polygons, solid) == "AAAAAAAA 3 1 0 2 8 1 0"
}

test "the bands that a grate needs change no other count" {
  (pool_size, bands, retries) = each((40, 1, 0), (10, 4, 2), (5, 8, 3))
  expect with_bands(pool_size, 8, [grate(), back_wall()], grate_and_wall_textures())
    == "{"ABwwCDwE".repeat(8)} 16 40 24 0 64 {bands} {retries}"
}

test "an empty pool draws any frame that has no spans" {
  expect with_bands(0, 1, [], []) == "-------- 0 0 0 0 0 1 0"
  expect with_bands(0, 1, [panel(1, 80, 0)], [lettered(".")]) == "-------- 1 0 0 1 0 1 0"
  expect with_bands(0, 1, [panel(1, 80, 0)], [lettered("w")]) fails :pool_full(0)
}
