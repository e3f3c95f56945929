// What the proof of `Texture.paint` says about its belt.

part of texture

spec fn Block.has(self, row: Int, x: Int) -> Bool { row == @row and @start <= x < @start + @size }

// The pixels that have been put on the belt, whether or not they've come off it.
spec fn Belt.pixels_taken(self) -> Int {
  @texels_read + @blocks[0].size + @blocks[1].size + @blocks[2].size + @blocks[3].size
}

spec fn Belt.has(self, row: Int, x: Int) -> Bool {
  @blocks[0].has(row, x)
    or @blocks[1].has(row, x)
    or @blocks[2].has(row, x)
    or @blocks[3].has(row, x)
}

// Where a pixel of the block falls, in copies of the texture.
spec fn Block.place<Pixel: Plain>(
  self,
  lane: Lane16,
  texture: Texture<Pixel>,
  paths: Paths,
) -> Place {
  paths.get(@row).place_of(i32(@start + lane), texture.texel_size())
}

// Each stage holds the numbers of the block that has got that far.
spec fn Belt.is_loaded_from<Pixel: Plain>(self, texture: Texture<Pixel>, paths: Paths) -> Bool {
  (third, fourth) = (@blocks[(@oldest + 2) % belt_length], @blocks[(@oldest + 3) % belt_length])
  @positions[@oldest % 2].are_for(@blocks[@oldest], texture, paths)
    and @positions[(@oldest + 1) % 2].are_for(@blocks[(@oldest + 1) % belt_length], texture, paths)
    and (every lane in 0..Int(third.size) {
      identical(@in_texels.get(lane), texture.in_texels(third.place(lane, texture, paths)))
    })
    and every lane in 0..Int(fourth.size) {
      identical(@in_copies.get(lane), fourth.place(lane, texture, paths))
    }
}

spec fn Positions.are_for<Pixel: Plain>(
  self,
  block: Block,
  texture: Texture<Pixel>,
  paths: Paths,
) -> Bool {
  every lane in 0..Int(block.size) {
    @at[lane] == texture.position_of(texture.in_texels(block.place(lane, texture, paths)))
  }
}

// The spans' pixels that come before a place are painted or on the belt, and no others are.
spec fn Belt.has_reached<Pixel: Plain>(
  self,
  waiting: u32,
  next_row: Int,
  next_x: Int,
  texture: Texture<Pixel>,
  spans: Runs,
  paths: Paths,
  canvas: [List<Pixel>],
  before: [List<Pixel>],
) -> Bool {
  has_same_shape(canvas, before) and every row in 0..min(canvas.size, strip_height) {
    every x in 0..before[row].size {
      if spans.has(row, x) and not has_bit32(waiting, row) and (row != next_row or x < next_x) {
        @has(row, x) or identical(canvas[row][x], texture.texel_for(paths.get(row), x))
      } else {
        not @has(row, x) and identical(canvas[row][x], before[row][x])
      }
    }
  }
}

spec fn pixels_on(rows: u32, spans: Runs) -> Int {
  range_list(0, strip_height).sum(row => if has_bit32(rows, row) { spans.size(row) } else { 0 })
}
