import spanrooms { Renderer }

import ./paints

test "no sky shows through the side room, whichever way the camera turns" (yaw: u8, pitch: i8) {
  camera = Camera { eye: Point(2400, 400, 200), yaw: 150.0 + F64(yaw), pitch: F64(pitch) }
  var renderer = Renderer(64, 48, 256, sky)
  expect renderer.draw(camera, polygons(), textures).counts.textured_pixels == 64 * 48
}

test "the courtyard shows through the grate, and a pillar hides part of the figure" {
  var renderer = Renderer(160, 120, 4096, sky)
  [grate, figure] = grate_and_figure(entrance) else panic("there are two")
  expect renderer.draw(entrance, polygons() + [grate], textures).pixels.has(sky)

  alone = renderer.draw(entrance, [figure], textures).pixels
  in_hall = renderer.draw(entrance, polygons() + [figure], textures).pixels
  covered = List.filled_by(alone.size, at => at).filter(at => alone[at] != sky)
  expect covered.size / 4 < covered.count(at => in_hall[at] == alone[at]) < covered.size * 9 / 10
}

const textures = paints.textures() catch _ { panic("each texture has all of its texels") }
