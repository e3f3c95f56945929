// Holds a renderer to README.md's limit on its bytes.

import random
import runtime
import tasks

import ./camera { Camera, Side }
import ./polygon { Polygon }
import ./renderer { Refusal, Renderer }
import ./scenes { panel }
import ./space { Point }
import ./texture { Texture }
import ./tile { Tile }

const ahead = Camera { eye: Point(0, 0, 0) }
const pixel_bytes = 2

data Screen { width: Side, height: Side, pool_size: Size }

fn Screen.limit(self, polygons: [Polygon]) -> Int {
  50_000
    + 33 * @width * pixel_bytes
    + 400 * @height
    + 2000 * @pool_size
    + 1100 * polygons.size
    + 180 * polygons.sum(polygon => polygon.corners.size)
}

fn memory_left() -> Int { runtime.read(:memory_left) else panic("there's a limit") }

// Draws a frame for each camera with one renderer, and returns how many were refused. A task's
// limit is loose about the spare room in lists, so what the renderer is left holding is checked
// too.
fn Screen.refusals(self, cameras: [Camera], polygons: [Polygon], textures: [Texture<u16>]) -> Int {
  (limit, buffer_bytes) = (@limit(polygons), @width * @height * pixel_bytes)
  tasks.isolated(limits: tasks.Limits { memory: limit + buffer_bytes }, f: () => {
    var buffer = List.filled(@width * @height, u16(0))
    at_first = memory_left()
    var renderer = Renderer(@width, @height, @pool_size, u16(0)), refused = 0
    for camera in cameras {
      _ = renderer.draw_into(
        camera,
        polygons,
        textures,
        edit buffer,
        @width,
        0,
        0,
      ) catch Refusal(_) {
        refused += 1
      }

      expect at_first - memory_left() <= limit
    }

    refused
  })
}

// A panel on which a texture repeats at this interval.
fn tiled(number: Int, distance: Int, interval: Int, texture: Size) -> Polygon {
  corners = panel(number, distance, texture).corners
  top_right = Point { ..corners[0], x: corners[0].x + interval }
  bottom_left = Point { ..corners[0], z: corners[0].z - interval }
  Polygon(number, corners, Tile { texture, top_left: corners[0], top_right, bottom_left })
}

fn holed(is_solid: fn(Int) -> Bool) -> Texture<u16> {
  Texture.keyed(64, 64, List.filled_by(64 * 64, at => u16(is_solid(at))), 0)
}

test "a wall with a texel to each pixel, half of them holes, stays within the limit" {
  set_time_limit(120s)
  (width, height) = each((320, 240), (1920, 1080))
  var rng = random.new(1)
  (pool_size, is_noisy) = (each(width, 10), each(true, false))
  texture = holed(at => if is_noisy { rng.chance(0.5) } else { (at + at / 64) % 2 == 0 })
  screen = Screen { width, height, pool_size }
  expect screen.refusals([ahead], [tiled(1, width / 2, 64, 0)], [texture]) == Int(pool_size == 10)
}
