// Draws some rooms with span pools of several sizes, prints the counts and saves rooms.bmp.

import io
import spanrooms { Frame, Renderer }

import ./level
import ./paints

const width = 640
const height = 480

fn main() {
  (polygons, textures) =
    (level.polygons() + level.grate_and_figure(level.entrance), paints.textures())
  Console.print("{polygons.size} polygons on {width} by {height} pixels")

  for pool_size in [8, 640, 20_000] {
    var renderer = Renderer(width, height, pool_size, level.sky)
    frame = renderer.draw(level.entrance, polygons, textures) catch refusal {
      Console.print("pool of {pool_size}: refused, because {refusal}")
      continue
    }

    counts = frame.counts
    spans = "{counts.kept} spans kept, {counts.split} split, {counts.discarded} discarded"
    Console.print("pool of {pool_size}: {spans}, in {counts.bands.with_noun("band", "bands")}")
    io.save("rooms.bmp", as_bmp(frame))
  }

  Console.print("saved rooms.bmp")
}

fn as_bmp(frame: Frame<u32>) -> List<u8> {
  var file = copy "BM".bytes
  for field in [54 + 4 * frame.pixels.size, 0, 54, 40, frame.width, frame.height] {
    file.put_le32(u32(field))
  }

  file.put_le16(1)     // planes
  file.put_le16(32)    // bits in a pixel
  file.grow_by(24, 0)  // no compression, resolution or palette

  // A BMP begins with its bottom row.
  for y in reverse 0..frame.height {
    for pixel in frame.pixels[y * frame.width..(y + 1) * frame.width] { file.put_le32(pixel) }
  }

  file
}
