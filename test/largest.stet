// Draws the largest screen, from a corner of the largest world, through a crowd of polygons.
// Then it draws that through the largest sprite, with the largest texture that has holes.

import spanrooms { Camera, Frame, Point, Polygon, Renderer, Texture, Tile }

const side = 16_384
const far = 100_000
const unseen: u8 = 0
const bar: u8 = 2
const hole: u8 = 3

fn main() -> u8 {
  tile = Tile {
    texture: 0,
    top_left: Point(0, 0, 0),
    top_right: Point(900, 0, 300),
    bottom_left: Point(0, 900, 500),
  }

  // A closed box around the whole world.
  var polygons = List<Polygon>()
  square = [(-far, -far), (far, -far), (far, far), (-far, far)]
  for out in [-far, far] {
    polygons.push(Polygon(polygons.size, square.map(((a, b)) => Point(out, a, b)), tile))
    polygons.push(Polygon(polygons.size, square.map(((a, b)) => Point(a, out, b)), tile))
    polygons.push(Polygon(polygons.size, square.map(((a, b)) => Point(a, b, out)), tile))
  }

  for i in 0..64_000 {
    (x, y, z) = (i % 40 * 4900 - 98_000, i / 40 % 40 * 4900 - 98_000, i / 1600 * 4900 - 98_000)
    corners = [Point(x, y, z), Point(x + 500, y, z), Point(x, y + 300, z + 500)]
    polygons.push(Polygon(polygons.size, corners, tile))
  }

  var textures: List<Texture<u8>> = [Texture<u8>.new(side, side, List.filled(side * side, u8(1)))]
  camera = Camera { eye: Point(1 - far, 1 - far, 1 - far), yaw: 45.0, pitch: 35.0, roll: 10.0 }
  var renderer = Renderer(side, side, side, unseen)
  if not is_whole(renderer.draw(camera, polygons, textures)) { return 1 }

  bars = List.filled_by(side * side, at => if at % 128 < 64 { bar } else { hole })
  textures.push(Texture.keyed(side, side, bars, hole))
  facing = Camera { eye: Point(0, 1 - far, 0) }
  polygons.push(Polygon.sprite(-1, 1, Point(0, 0, -far), 2 * far, 2 * far, facing))
  frame = renderer.draw(facing, polygons, textures)
  if is_whole(frame) and frame.counts.kept > 200 * side { 0 } else { 1 }
}

fn is_whole(frame: Frame<u8>) -> Bool {
  counts = frame.counts
  Console.print("{counts}")

  frame.pixels.size == side * side
    and not frame.pixels.has(hole)
    and not frame.pixels.has(unseen)
    and counts.textured_pixels == side * side
    and counts.kept == counts.runs + counts.split - counts.discarded
    and counts.bands > 1
}
