// The camera, polygons, textures and outcomes that several files of tests share.

import ./camera { Camera, Lens, Side }
import ./frame { Counts, Frame }
import ./outline { Outline, Outlines, Run }
import ./polygon { Polygon, Sides }
import ./refusal { Refusal }
import ./renderer { Renderer }
import ./runs { strip_height }
import ./space { Coordinate, Point }
import ./texture { Texture }
import ./tile { Tile }

pub const ahead = Camera { eye: Point(0, 0, 0) }

// The background and the key, where pixels are numbers.
pub const nothing = -1
pub const hole = -2

// Makes a polygon for a test that doesn't look at where its texels fall.
pub fn shape(number: Int, corners: [Point], texture: Size = 0, sides: Sides = :both) -> Polygon {
  tile = Tile {
    texture,
    top_left: Point(0, 0, 0),
    top_right: Point(9, 0, 0),
    bottom_left: Point(0, 9, 9),
  }

  Polygon(number, corners, tile, sides)
}

// A tall wall that stands between two places on the floor.
pub fn wall(
  number: Size,
  left: (Coordinate, Coordinate),
  right: (Coordinate, Coordinate),
) -> Polygon {
  corners = [
    Point(left.0, left.1, -99),
    Point(right.0, right.1, -99),
    Point(right.0, right.1, 99),
    Point(left.0, left.1, 99),
  ]

  shape(number, corners, number)
}

// One copy of a texture. The corners run from its top left to its bottom left, and on around.
pub fn tile_of(corners: [Point], texture: Size = 0) -> Tile {
  Tile { texture, top_left: corners[0], top_right: corners[3], bottom_left: corners[1] }
}

// A polygon that holds one copy of its texture, unless that's to repeat every `across` units to the
// east, or every `down` units downward.
pub fn tiled(
  number: Int,
  corners: [Point],
  texture: Size = 0,
  across: Int? = none,
  down: Int? = none,
) -> Polygon {
  var tile = tile_of(corners, texture)
  if across is some(step) {
    tile.top_right = Point { ..corners[0], x: corners[0].x + step }
  }

  if down is some(step) {
    tile.bottom_left = Point { ..corners[0], z: corners[0].z - step }
  }

  Polygon(number, corners, tile)
}

// The corners of a square that just fills the view `ahead`.
pub fn square_at(distance: Int) -> List<Point> {
  [(-1, 1), (-1, -1), (1, -1), (1, 1)].map(((x, z)) => Point(x * distance, distance, z * distance))
}

// That square, with one copy of a texture.
pub fn panel(number: Int, distance: Int, texture: Size) -> Polygon {
  tiled(number, square_at(distance), texture)
}

// With `grate_and_wall_textures`, these two make the row ABwwCDwE.
pub fn grate() -> Polygon { panel(1, 80, 0) }
pub fn back_wall() -> Polygon { panel(2, 160, 1) }

pub fn grate_and_wall_textures() -> List<Texture<u8>> { [lettered("AB..CD.E"), lettered("w")] }

// A texture of letters, in which a dot is a hole.
pub fn lettered(letters: Str, height: Side = 1) -> Texture<u8> {
  Texture.keyed(letters.size / height, height, copy letters.bytes, '.')
}

// Each texel is its own position. With `has_hole`, the first is a hole.
pub fn numbered(width: Side, height: Side, has_hole: Bool = false) -> Texture<Int> {
  texels = List.filled_by(width * height, at => at)
  if has_hole { Texture.keyed(width, height, texels, 0) } else { Texture(width, height, texels) }
}

pub type Outcome = drawn(Frame<Int>) | refused(Refusal)

pub fn outcome(draw: fn() -> Frame<Int> fails Refusal) -> Outcome {
  :drawn(draw() catch refusal { return :refused(refusal) })
}

// Draws on 32 by 24 pixels. Each polygon's texels are 16 times its number, plus their positions in
// a texture of 4 by 4.
pub fn outcome_with_pool(pool_size: Size, camera: Camera, polygons: [Polygon]) -> Outcome {
  textures = List.filled_by(polygons.size, i => {
    Texture(4, 4, List.filled_by(16, at => i * 16 + at)) catch _ { panic("it has 16 texels") }
  })

  var renderer = Renderer(32, 24, pool_size, nothing)
  outcome(() => renderer.draw(camera, polygons, textures))
}

// Returns an outline's run on each row of the screen.
pub fn runs_on_screen(outlines: Outlines, outline: Outline, lens: Lens) -> List<Run> {
  var all = List.filled(lens.height, Run { start: 0, end: 0 })
  for top in outline.rows.start..outline.rows.end by strip_height {
    rows = Run { start: top, end: min(top + strip_height, outline.rows.end) }
    runs = outlines.trace(outline, top, rows, lens.width)
    for row in 0..rows.size() {
      all[top + row] = Run { start: runs.start[row], end: runs.end[row] }
    }
  }

  all
}

// The picture, and then the runs, kept, split, discarded and texels read.
pub fn summary(frame: Frame<u8>) -> Text {
  Counts { runs, kept, split, discarded, textured_pixels, .. } = frame.counts
  "{frame.pixels.utf8_lossy()} {runs} {kept} {split} {discarded} {textured_pixels}"
}
