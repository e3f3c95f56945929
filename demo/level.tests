import spanrooms { Renderer }

import ./paints

test "no sky shows through the side room, whichever way the camera turns" (yaw: u8, pitch: i8) {
  camera = Camera { eye: Point(2400, 400, 200), yaw: 150.0 + F64(yaw), pitch: F64(pitch) }
  var renderer = Renderer(64, 48, 256, sky)
  expect renderer.draw(camera, polygons(), textures).counts.textured_pixels == 64 * 48
}

const textures = paints.textures() catch _ { panic("each texture has all of its texels") }
