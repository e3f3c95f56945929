// Times 2,000 rectangles behind a fine grille at 1920 by 1080, of which the first hides the rest.
// They add about 0.01 s, as they do without the grille.

import spanrooms { Camera, Point, Polygon, Renderer, Texture, Tile }

fn main() -> u8 {
  textures = [Texture.keyed(2, 1, copy "A.".bytes, '.'), Texture<u8>.new(1, 1, ['w'])]
  all = [upright(0, 960, 960, 960, 0)]
    + List.filled_by(2000, i => upright(i + 1, 3900, 4000 + i, 4000, 1))

  // The two frames take turns, and each keeps its best time, since the machine's speed may drift.
  var renderer = Renderer<u8>.new(1920, 1080, 1920, '-'), with_one = 1h, with_all = 1h
  camera = Camera { eye: Point(0, 0, 0) }
  for _ in 0..2 {
    start = Clock.monotonic()
    expected = renderer.draw(camera, all[..2], textures)
    middle = Clock.monotonic()
    frame = renderer.draw(camera, all, textures)
    with_one = min(with_one, middle - start)
    with_all = min(with_all, Clock.monotonic() - middle)
    if frame.pixels != expected.pixels { return 1 }
  }

  Console.print("{with_one} with one rectangle, and {with_all} with all")
  if with_all <= with_one * 2 { 0 } else { 1 }
}

// A rectangle that's square on to the camera, and whose texture repeats every 2 units across.
fn upright(number: Int, x: Int, y: Int, z: Int, texture: Size) -> Polygon {
  corners = [Point(-x, y, z), Point(-x, y, -z), Point(x, y, -z), Point(x, y, z)]
  top_right = Point(2 - x, y, z)
  Polygon(number, corners, Tile {
    texture,
    top_left: corners[0],
    top_right,
    bottom_left: corners[1],
  })
}
