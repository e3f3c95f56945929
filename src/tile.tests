// Where the edges of texels fall on the screen, however large or small they're drawn.

import ./camera { Camera, Side }
import ./polygon { Polygon }
import ./renderer { Counts, Frame, Renderer }
import ./scenes { panel }
import ./texture { Texture }

const ahead = Camera { eye: Point(0, 0, 0) }

fn lettered(letters: Str, height: Side = 1) -> Texture<u8> {
  Texture.keyed(letters.size / height, height, copy letters.bytes, '.')
}

fn drawn(width: Side, height: Side, camera: Camera, polygon: Polygon, letters: Str) -> List<u8> {
  var renderer = Renderer<u8>.new(width, height, width, '-')
  renderer.draw(camera, [polygon], [lettered(letters)]).pixels
}

// A row that has `size` of each letter.
fn stripes(letters: Str, size: Size) -> List<u8> {
  letters.bytes.flat_map(letter => List.filled(size, letter))
}

test "an enlarged texture has texels of equal size, and no stripe of its opposite edge" {
  (width, height, letters) = each((320, 240, "AB"), (1920, 1080, "AB"), (1920, 1080, "ABCDEFGH"))
  expect drawn(width, height, ahead, panel(1, 80, 0), letters)
    == stripes(letters, width / letters.size).repeat(height)
}

test "an enlarged sprite isn't shifted" {
  figure = Polygon.sprite(1, 0, Point(0, 80, -80), 160, 160, ahead)
  expect drawn(1920, 1080, ahead, figure, "AB") == stripes("AB", 960).repeat(1080)
}

test "an enlarged texture isn't shifted up" {
  var renderer = Renderer<u8>.new(1920, 1920, 1920, '-')
  frame = renderer.draw(ahead, [panel(1, 80, 0)], [lettered("AB", 2)])
  expect frame.pixels == stripes("AB", 1920 * 960)
}

test "an enlarged grate has no solid line down its open side" {
  var renderer = Renderer<u8>.new(320, 240, 320, '-')
  frame = renderer.draw(ahead, [panel(1, 80, 0), panel(2, 160, 1)], [lettered("A."), lettered("w")])
  expect frame.pixels == stripes("Aw", 160).repeat(240)
  expect Counts { ..frame.counts, bands: 0, retries: 0 }
    == Counts { runs: 480, kept: 480, textured_pixels: 76_800 }
}

test "a tie in the middle of an enlarged texture takes the later texel, from either side" {
  (half, wall) = (each(160, 960), panel(1, 80, 0))
  behind = Camera { eye: Point(0, 160, 0), yaw: 180.0 }
  expect drawn(2 * half + 1, 1, ahead, wall, "AB") == stripes("AB", half) + stripes("B", 1)
  expect drawn(2 * half + 1, 1, behind, wall, "AB") == stripes("B", 1) + stripes("BA", half)
}
