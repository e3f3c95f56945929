// The textured rectangles that both levels are built from.

import spanrooms { Point, Polygon, Sides, Tile }

// Its front is the side from which these corners are where their names say.
pub data Rectangle { top_left: Point, top_right: Point, bottom_left: Point }

pub fn Rectangle.new(top_left: Point, top_right: Point, bottom_left: Point) -> Rectangle {
  Rectangle { top_left, top_right, bottom_left }
}

pub fn Rectangle.polygon(self, number: Int, tile: Tile, sides: Sides) -> Polygon {
  bottom_right = Point(
    @top_right.x + @bottom_left.x - @top_left.x,
    @top_right.y + @bottom_left.y - @top_left.y,
    @top_right.z + @bottom_left.z - @top_left.z,
  )

  Polygon(number, [@top_left, @bottom_left, bottom_right, @top_right], tile, sides)
}

// Returns a tile that fits this many copies of a texture across the rectangle, and down it.
pub fn Rectangle.tile_by_count(self, texture: Size, across: Int, down: Int) -> Tile {
  Tile {
    texture,
    top_left: @top_left,
    top_right: moved(@top_left, @top_right, length => length / across),
    bottom_left: moved(@top_left, @bottom_left, length => length / down),
  }
}

// Returns a tile of this width and height, for a rectangle that lies along the axes.
pub fn Rectangle.tile_by_size(self, texture: Size, width: Int, height: Int) -> Tile {
  Tile {
    texture,
    top_left: @top_left,
    top_right: moved(@top_left, @top_right, length => length.sign() * width),
    bottom_left: moved(@top_left, @bottom_left, length => length.sign() * height),
  }
}

// Moves `start` along each axis, by a step that depends on how far `end` is along it.
fn moved(start: Point, end: Point, step: fn(Int) -> Int) -> Point {
  Point(
    start.x + step(end.x - start.x),
    start.y + step(end.y - start.y),
    start.z + step(end.z - start.z),
  )
}
