// Draws the largest screen through the largest sprite, whose texture is the largest too, and has a
// hole in every other column. Build this to run it, since `stet run` doesn't optimize.

import spanrooms { Camera, Point, Polygon, Renderer, Texture }

const side = 16_384
const far = 100_000

fn main() -> u8 {
  bars = List.filled_by(side * side, at => if at % 2 == 0 { u8('|') } else { u8('.') })
  textures = [Texture.keyed(side, side, bars, '.'), Texture<u8>.new(1, 1, ['w'])]

  // The wall is in the sprite's plane, and loses every tie with its bars.
  camera = Camera { eye: Point(0, -far, 0) }
  polygons = [0, 1].map(i => Polygon.sprite(i, i, Point(0, 0, -far), 2 * far, 2 * far, camera))
  var renderer = Renderer<u8>.new(side, side, side, '-')
  frame = renderer.draw(camera, polygons, textures)
  Console.print("{frame.counts}")

  is_right = frame.pixels.chunks(2).all(pair => pair == "|w".bytes)
    and frame.counts.kept == side * side
    and frame.counts.textured_pixels == side * side
  if is_right { 0 } else { 1 }
}
