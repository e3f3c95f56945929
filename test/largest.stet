// Draws the largest screen, from a corner of the largest world, through a crowd of polygons. It
// does so as a frame, and then into a buffer that has a border and a short last row.

import spanrooms { Camera, Point, Polygon, Renderer, Texture, Tile }

const side = 16_384
const far = 100_000
const unseen: u8 = 0
const border: u8 = 2

fn main() -> u8 {
  tile = Tile {
    texture: 0,
    top_left: Point(0, 0, 0),
    top_right: Point(900, 0, 300),
    bottom_left: Point(0, 900, 500),
  }

  // A closed box around the whole world.
  var polygons = List<Polygon>()
  square = [(-far, -far), (far, -far), (far, far), (-far, far)]
  for out in [-far, far] {
    polygons.push(Polygon(polygons.size, square.map(((a, b)) => Point(out, a, b)), tile))
    polygons.push(Polygon(polygons.size, square.map(((a, b)) => Point(a, out, b)), tile))
    polygons.push(Polygon(polygons.size, square.map(((a, b)) => Point(a, b, out)), tile))
  }

  for i in 0..64_000 {
    (x, y, z) = (i % 40 * 4900 - 98_000, i / 40 % 40 * 4900 - 98_000, i / 1600 * 4900 - 98_000)
    corners = [Point(x, y, z), Point(x + 500, y, z), Point(x, y + 300, z + 500)]
    polygons.push(Polygon(polygons.size, corners, tile))
  }

  textures = [Texture<u8>.new(side, side, List.filled(side * side, u8(1)))]
  camera = Camera { eye: Point(1 - far, 1 - far, 1 - far), yaw: 45.0, pitch: 35.0, roll: 10.0 }
  var renderer = Renderer(side, side, side, unseen)
  frame = renderer.draw(camera, polygons, textures)
  counts = frame.counts
  Console.print("{counts}")

  stride = side + 3
  var buffer = List.filled(side * stride + 2 + side, border)
  counts_in_buffer = renderer.draw_into(camera, polygons, textures, edit buffer, stride, 2, 1)

  is_right = frame.pixels.size == side * side
    and not frame.pixels.has(unseen)
    and counts.textured_pixels == side * side
    and counts.kept == counts.runs + counts.split - counts.discarded
    and counts.bands > 1
    and counts_in_buffer == counts
    and buffer.count(pixel => pixel == border) == buffer.size - side * side
    and buffer[stride + 2..].chunks(stride).all(row => row[..side] == frame.pixels[..side])
  if is_right { 0 } else { 1 }
}
