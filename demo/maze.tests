import spanrooms { Renderer, Texture }

test "the level is closed, wherever the walk has got to" (number: u16) {
  var level = Maze(3)
  level.advance(number)
  textures = List.filled(texture_count, Texture<u8>.new(1, 1, [1]))
  var renderer = Renderer(32, 24, 256, u8(0))
  expect not renderer.draw(level.camera(number), level.polygons, textures).pixels.has(0)
}
