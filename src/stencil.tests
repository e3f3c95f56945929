import ./camera { Camera }
import ./polygon { Polygon }
import ./renderer { Counts, Frame, Renderer }
import ./space { Point }
import ./tile { Tile }

const ahead = Camera { eye: Point(0, 0, 0) }

// A square that fills the screen with one copy of a texture.
fn panel(number: Int, distance: Int, texture: Size) -> Polygon {
  corners = [(-1, 1), (-1, -1), (1, -1), (1, 1)].map(
    ((x, z)) => Point(x * distance, distance, z * distance)
  )
  tile = Tile { texture, top_left: corners[0], top_right: corners[3], bottom_left: corners[1] }
  Polygon(number, corners, tile)
}

fn solid(letters: Str) -> Texture<u8> { Texture(letters.size, 1, copy letters.bytes) }

fn holed(letters: Str, height: Side = 1) -> Texture<u8> {
  Texture.keyed(letters.size / height, height, copy letters.bytes, '.')
}

fn grate() -> Polygon { panel(1, 80, 0) }
fn wall() -> Polygon { panel(2, 160, 1) }
fn textures() -> List<Texture<u8>> { [holed("AB..CD.E"), solid("w"), holed("xy.z...x")] }

// The picture, and then the runs, kept, split, discarded and texels read.
fn summary(frame: Frame<u8>) -> Text {
  Counts { runs, kept, split, discarded, textured_pixels, .. } = frame.counts
  "{frame.pixels.utf8_lossy()} {runs} {kept} {split} {discarded} {textured_pixels}"
}

fn drawn(polygons: [Polygon]) -> Text {
  var renderer = Renderer<u8>.new(8, 1, 100, '-')
  summary(renderer.draw(ahead, polygons, textures()))
}

expect Texture<u8>.keyed(2, 2, [1, 2, 3], 1) fails WrongTexelCount { expected: 4, given: 3 }

test "a wall or the background shows through a grate" {
  expect drawn([grate(), wall()]) == "ABwwCDwE 2 5 3 0 8"
  expect drawn([grate()]) == "AB--CD-E 1 3 2 0 5"
}

test "a wall shows through two grates, in any order" {
  (a, b, c) = each((0, 1, 2), (0, 2, 1), (1, 0, 2), (1, 2, 0), (2, 0, 1), (2, 1, 0))
  all = [grate(), wall(), panel(3, 120, 2)]
  expect drawn([all[a], all[b], all[c]]) == "ABwzCDwE 3 6 3 0 8"
}

test "a hole wins no tie" {
  expect drawn([panel(1, 160, 0), wall()]) == "ABwwCDwE 2 5 3 0 8"
  expect drawn([panel(3, 160, 0), wall()]) == "wwwwwwww 2 1 0 1 8"
}

test "the holes are those of the texture that's given for the frame" {
  var renderer = Renderer<u8>.new(8, 1, 100, '-')
  answers = [solid("AB..CD.E"), holed("........"), holed("AB..CD.E")].map(
    texture => summary(renderer.draw(ahead, [grate(), wall()], [texture, solid("w")]))
  )
  expect answers == ["AB..CD.E 2 1 0 1 8", "wwwwwwww 2 1 0 1 8", "ABwwCDwE 2 5 3 0 8"]
}

test "each piece of a grate is a span in the pool" {
  var enough = Renderer<u8>.new(8, 2, 5, '-'), too_small = Renderer<u8>.new(8, 2, 4, '-')
  frame = enough.draw(ahead, [grate(), wall()], textures())
  expect summary(frame) == "ABwwCDwEABwwCDwE 4 10 6 0 16"
  expect (frame.counts.bands, frame.counts.retries) == (2, 1)
  expect too_small.draw(ahead, [grate(), wall()], textures()) fails :pool_full(0)
}

test "a pool as wide as the screen holds a hole in every other pixel" {
  var renderer = Renderer<u8>.new(8, 1, 8, '-')
  frame = renderer.draw(ahead, [grate(), wall()], [holed("A.B.C.D."), solid("w")])
  expect summary(frame) == "AwBwCwDw 2 8 6 0 8"
}

test "a sprite has holes too, whichever way the camera faces" {
  (yaw, foot) = each((0.0, Point(0, 80, -20)), (90.0, Point(80, 0, -20)))
  camera = Camera { ..ahead, yaw }
  figure = Polygon.sprite(1, 0, foot, 80, 40, camera)
  var renderer = Renderer<u8>.new(8, 2, 100, '-')
  expect summary(renderer.draw(camera, [figure], [holed(".ab.c.de", 2)]))
    == "---ab-----c-de-- 2 3 1 0 5"
}
