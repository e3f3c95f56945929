// What the size of the pool does to bands, retries and refusals.

import random

import ./helpers { ahead, outcome_with_pool, shape, wall }
import ./polygon { Polygon }
import ./random_scenes { World, random_camera, random_scene }
import ./renderer { Counts, Frame }
import ./space { Point }

test "a small pool gives the same picture, or a refusal" (seed: u64, world: World) {
  var rng = random.new(seed)
  (camera, polygons) = (random_camera(edit rng, world), random_scene(edit rng, world))
  :drawn(whole) = outcome_with_pool(32 * 24, camera, polygons) else panic("the pool is large")
  expect (whole.counts.bands, whole.counts.retries) == (1, 0)

  for pool_size in [0, 1, 2, 3, 5, 8, 32, 70] {
    match outcome_with_pool(pool_size, camera, polygons) {
      :drawn(frame) => {
        expect frame.pixels == whole.pixels
        expect Counts { ..frame.counts, bands: 1, retries: 0 } == whole.counts
      }
      :refused(refusal) => expect refusal is :pool_full(_) and pool_size < 32
    }
  }
}

test "a full pool halves the bands, down to one row, before the frame is refused" {
  polygons = [wall(0, (-1, 4), (1, 4)), wall(1, (-9, 8), (9, 8))]  // Each row has three spans.
  for (pool_size, bands, retries) in [(72, 1, 0), (71, 2, 1), (35, 4, 2), (3, 24, 4)] {
    :drawn(Frame { counts, .. }) =
      outcome_with_pool(pool_size, ahead, polygons) else panic("a row fits")
    expect (counts.kept, counts.bands, counts.retries) == (72, bands, retries)
  }

  expect outcome_with_pool(2, ahead, polygons) == :refused(:pool_full(0))
}

// Thin slats in front of a wall, which give each pixel of one row a span of its own.
fn slats_on(row: Int) -> List<Polygon> {
  z = 24 - 2 * row
  var polygons = List.filled_by(16, i => {
    x = 4 * i - 32
    corners = [Point(x, 32, z), Point(x, 32, z - 2), Point(x + 2, 32, z - 2), Point(x + 2, 32, z)]
    shape(i, corners, i)
  })

  polygons.push(wall(16, (-50, 40), (50, 40)))
  polygons
}

test "a pool as wide as the screen is enough, and a refusal names the row that needs more" {
  row = each(0, 13, 23)
  expect outcome_with_pool(32, ahead, slats_on(row)) is :drawn(frame)
    and frame.counts.kept == 32 + 23
  expect outcome_with_pool(31, ahead, slats_on(row)) == :refused(:pool_full(row))
}

test "the bands grow again below a crowded row" {
  expect outcome_with_pool(32, ahead, slats_on(0)) is :drawn(frame) and frame.counts.bands == 6
}
