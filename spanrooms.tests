import random

import ./src/camera { Lens, max_side }
import ./src/helpers {
  ahead, lettered, nothing, outcome_with_pool, panel, shape, square_at, summary, tile_of, wall,
}
import ./src/plain
import ./src/random_scenes { World, random_camera, random_scene }

// Each texture is one texel, which is its own position, so a picture shows polygons' numbers.
fn labels(count: Size) -> List<Texture<Int>> {
  List.filled_by(count, i => Texture(1, 1, [i]) catch _ { panic("it has one texel") })
}

test "a frame has the nearest walls, and counts its spans" {
  pillar = wall(0, (-1, 4), (1, 4))
  back = wall(1, (-6, 8), (8, 8))
  hidden = wall(2, (-9, 20), (9, 20))
  var renderer = Renderer(8, 1, 8, nothing)
  frame = renderer.draw(ahead, [hidden, back, pillar], labels(3))
  expect frame.pixels == [nothing, 1, 1, 0, 0, 1, 1, 1]
  expect frame.counts
    == Counts { runs: 3, kept: 3, split: 1, discarded: 1, textured_pixels: 7, bands: 1 }
}

test "a wall behind narrow bars takes one texel for each pixel" {
  var polygons = List.filled_by(8, i => wall(i, (8 * i - 32, 32), (8 * i - 28, 32)))
  polygons.push(wall(8, (-50, 40), (50, 40)))
  var renderer = Renderer(64, 40, 64 * 40, nothing)
  frame = renderer.draw(ahead, polygons, labels(9))
  expect frame.pixels == List.filled_by(64 * 40, at => if at % 8 < 4 { at % 64 / 8 } else { 8 })
  expect frame.counts.textured_pixels == 64 * 40
}

test "a poster with a lower number is never pierced by its wall" (yaw: u8) {
  poster = wall(0, (-700, 30), (700, 90))
  behind = wall(1, (-1400, 0), (1400, 120))
  var renderer = Renderer(16, 4, 64, nothing)
  camera = Camera { ..ahead, yaw: F64(yaw) / 16.0, roll: F64(yaw), field_of_view: 50.0 }
  expect renderer.draw(camera, [behind, poster], labels(2)).pixels.all(pixel => pixel == 0)
}

test "a wall that starts at the depth where another ends can still win a tie with it" {
  (front, behind) = (wall(2, (1, 8), (4, 4)), wall(1, (1, 8), (20, 20)))
  hidden = wall(0, (4, 8), (7, 9))
  var renderer = Renderer(8, 1, 8, nothing)
  expect renderer.draw(ahead, [front, behind, hidden], labels(3)).pixels[4..] == [1, 2, 2, 2]
}

test "a wall with only a front is seen through from behind" {
  corners = wall(0, (-9, 4), (9, 4)).corners
  var renderer = Renderer(2, 1, 2, nothing)
  expect renderer.draw(ahead, [shape(0, corners, 0, :front)], labels(1)).pixels == [0, 0]

  turned = shape(0, corners.reversed(), 0, :front)
  expect renderer.draw(ahead, [turned], labels(1)).pixels == [nothing, nothing]
}

test "a frame that can't be drawn is refused, even if the fault is out of sight" {
  (seen, unseen) = (wall(0, (-9, 4), (0, 4)), wall(1, (-9, -4), (9, -4)))
  var renderer = Renderer(8, 1, 1, nothing)
  expect renderer.draw(Camera { ..ahead, field_of_view: 0.0 }, [], labels(0)) fails :bad_camera
  expect renderer.draw(ahead, [unseen, seen, unseen], labels(2)) fails :repeated_number(1)
  expect renderer.draw(ahead, [seen, unseen], labels(1)) fails :missing_texture(1)
  expect renderer.draw(ahead, [seen, wall(1, (0, 4), (9, 4))], labels(2)) fails :pool_full(0)
  expect renderer.draw(ahead, [seen], labels(1)).counts.kept == 1
}

test "a frame with two faults gets the same refusal in either order" {
  (first, second) = (wall(1, (-9, 4), (0, 4)), wall(2, (0, 4), (9, 4)))
  var renderer = Renderer(8, 1, 8, nothing)
  expect renderer.draw(ahead, [first, second], labels(1)) fails :missing_texture(1)
  expect renderer.draw(ahead, [second, first], labels(1)) fails :missing_texture(1)
}

test "each pixel shows the polygon that ray casting finds" (seed: u64, world: World) {
  var rng = random.new(seed)
  (width, height) = (rng.between(1, 16), rng.between(1, 12))
  var renderer = Renderer(width, height, width * height, nothing)

  // Nothing of the first frame may be left in the second.
  for _ in 0..2 {
    (camera, polygons) = (random_camera(edit rng, world), random_scene(edit rng, world))
    lens = try Lens.of(camera, width, height)
    expected = List.filled_by(width * height, at => {
      plain.seen_at(lens, at % width, at / width, polygons) else nothing
    })

    frame = renderer.draw(camera, polygons, labels(polygons.size))
    expect frame.pixels == expected

    var runs = 0, stretches = 0
    for y in 0..height {
      columns = List.filled_by(width, x => x)
      runs += polygons.count(
        polygon => columns.any(x => plain.cast(lens, x, y, polygon) is not none)
      )
      row = expected[y * width..(y + 1) * width]
      stretches += columns.count(x => row[x] != nothing and (x == 0 or row[x - 1] != row[x]))
    }

    counts = frame.counts
    expect (counts.runs, counts.kept) == (runs, stretches)
    expect counts.kept == counts.runs + counts.split - counts.discarded
    expect counts.textured_pixels == expected.count(pixel => pixel != nothing)
  }
}

test "the order of the polygons changes nothing" (seed: u64, world: World) {
  var rng = random.new(seed)
  camera = random_camera(edit rng, world)
  var polygons = random_scene(edit rng, world)
  pool_size = each(3, 32, 32 * 24)
  first = outcome_with_pool(pool_size, camera, polygons)
  rng.shuffle(edit polygons)
  expect outcome_with_pool(pool_size, camera, polygons) == first
}

test "the longest rows and columns are exact, at the ends of the world" (seed: u64) {
  var rng = random.new(seed)
  (width, height) = if rng.chance(0.5) { (max_side, 1) } else { (1, max_side) }
  (camera, polygons) = (random_camera(edit rng, :vast), random_scene(edit rng, :vast))
  lens = try Lens.of(camera, width, height)
  var renderer = Renderer(width, height, max_side, nothing)
  pixels = renderer.draw(camera, polygons, labels(polygons.size)).pixels

  // Casting every ray would be slow, so this casts those at the ends and on both sides of a change.
  for at, pixel in pixels {
    if 0 < at < max_side - 1 and pixels[at - 1] == pixel and pixels[at + 1] == pixel { continue }
    expect pixel == (plain.seen_at(lens, at % width, at / width, polygons) else nothing)
  }
}

test "a program that matches on every refusal of `draw` needs no case for a buffer" {
  :refused(refusal) =
    outcome_with_pool(0, ahead, [wall(0, (-9, 4), (9, 4))]) else panic("the pool is empty")
  is_fault_of_scene = match refusal {
    :bad_camera | :repeated_number(_) | :missing_texture(_) => true
    :pool_full(_) => false
  }

  expect not is_fault_of_scene
}

test "a tile that isn't in a wall's plane is cast onto it, with its holes" {
  (letters, expected) = each(("ABCDEFGH", "BCCDEFHC 1 1 0 0 8"), ("AB.DEFGH", "B--DEFH- 1 2 1 0 5"))
  corners = [Point(-120, 20, 80), Point(-120, 20, -80), Point(200, 180, -80), Point(200, 180, 80)]
  slanted = Polygon(1, corners, tile_of(square_at(80)))
  var renderer = Renderer<u8>.new(8, 1, 8, '-')
  frame = renderer.draw(ahead, [slanted], [lettered(letters)])
  expect summary(frame) == expected
  expect (frame.counts.bands, frame.counts.retries) == (1, 0)
}

data Colour { red: u8, green: u8, blue: u8 }

test "a pixel can be a record, which is only a hole if all of it is the key" {
  (key, grey) = (Colour { red: 255, green: 0, blue: 255 }, Colour { red: 9, green: 9, blue: 9 })
  (less_blue, no_red) = (Colour { ..key, blue: 254 }, Colour { ..key, red: 0 })
  texture = Texture.keyed(4, 1, [key, less_blue, no_red, key], key)
  var renderer = Renderer(4, 1, 8, grey)
  frame = renderer.draw(ahead, [panel(1, 80, 0)], [texture])
  expect frame.pixels == [grey, less_blue, no_red, grey]
  expect frame.counts == Counts { runs: 1, kept: 1, textured_pixels: 2, bands: 1 }
}

fn sprite_message(width: Int, height: Int, yaw: F64) -> Text {
  camera = Camera { ..ahead, yaw }
  _ = Polygon.sprite(1, 0, Point(99_990, 0, 0), width, height, camera) catch fault {
    return "{fault}"
  }

  "made"
}

test "a sprite with several faults fails for the first, and says what it is" {
  expect sprite_message(1, 0, F64.infinity()) == "a sprite has to be at least 2 wide"
  expect sprite_message(100, 0, F64.infinity()) == "a sprite has to be at least 1 high"
  expect sprite_message(100, 50, F64.infinity()) == "a sprite needs a camera whose yaw is finite"
  expect sprite_message(100, 50, 0.0) == "a corner of the sprite would be outside the world"
}

fn frame_message(
  camera: Camera,
  polygons: [Polygon],
  pool_size: Size = 8,
  pixels: Size = 8,
) -> Text {
  var renderer = Renderer<u8>.new(8, 1, pool_size, '-'), buffer = List.filled(pixels, u8('#'))
  _ = renderer.draw_into(camera, polygons, [lettered("w")], edit buffer, 8, 0, 0) catch refusal {
    return "{refusal}"
  }

  "drawn"
}

test "each refusal says what's wrong" {
  seven = panel(7, 80, 0)
  expect frame_message(Camera { ..ahead, field_of_view: 0.0 }, [])
    == "the camera needs finite angles, and a field of view from 1 to 179 degrees"
  expect frame_message(ahead, [seven, seven]) == "two polygons have the number 7"
  expect frame_message(ahead, [panel(7, 80, 1)]) == "the texture of polygon 7 isn't in the list"
  expect frame_message(ahead, [seven], pool_size: 0)
    == "row 0 needs more spans than the renderer's pool_size"
  expect frame_message(ahead, [seven], pixels: 7)
    == "the picture doesn't fit the buffer at that stride, column and row"
}
