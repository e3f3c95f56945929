// What polygons cost when they're wholly hidden by polygons without holes.

import runtime

import /demo/cutouts
import /demo/maze { Maze, grate_texture, texture_count }
import ./camera { Camera }
import ./polygon { Polygon }
import ./renderer { Counts, Renderer }
import ./scenes { panel }
import ./space { Point }
import ./texture { Texture }
import ./tile { Tile }

const ahead = Camera { eye: Point(0, 0, 0) }

// A test's steps stand in for time, since they're the same in every run.
fn steps() -> Int {
  runtime.read(:test_steps) else panic("a test counts its steps")
}

test "a hidden grate with a near corner takes nothing from the pool" {
  corners = [
    Point(-400, 10, 100),
    Point(-400, 10, -100),
    Point(400, 400, -100),
    Point(400, 400, 100),
  ]
  tile = Tile { texture: 0, top_left: corners[0], top_right: corners[3], bottom_left: corners[1] }
  textures = [Texture.keyed(8, 1, copy "A.B.C.D.".bytes, '.'), Texture<u8>.new(1, 1, ['w'])]
  var renderer = Renderer<u8>.new(8, 1, 1, '-')
  frame = renderer.draw(ahead, [Polygon(1, corners, tile), panel(2, 80, 1)], textures)
  expect frame.pixels == "wwwwwwww".bytes
  expect frame.counts
    == Counts { runs: 2, kept: 1, split: 0, discarded: 1, textured_pixels: 8, bands: 1 }
}

test "a canopy with holes changes no picture, and costs about what a solid one does" {
  set_time_limit(120s)
  pool_size = each(4096, 320, 100)
  bars = List.filled_by(64 * 64, at => u8(cutouts.is_in_grate(at % 64, at / 64)))
  textures = List.filled_by(texture_count, i => Texture<u8>.new(1, 1, [u8(i + 2)]))
    + [Texture.keyed(64, 64, bars, 0)]

  var bare = Maze(10), solid = Maze(10), holed = Maze(10)
  solid.add_canopy(0)
  holed.add_canopy(grate_texture)

  var renderer = Renderer(320, 240, pool_size, u8(0))
  for number in 0..1000 by 125 {
    camera = bare.camera(number)
    start = steps()
    _ = renderer.draw(camera, solid.polygons, textures)
    middle = steps()
    frame = renderer.draw(camera, holed.polygons, textures)
    expect steps() - middle <= (middle - start) * 5 / 4
    expect frame.pixels == renderer.draw(camera, bare.polygons, textures).pixels
  }
}
