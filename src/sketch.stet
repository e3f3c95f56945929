// Finds the runs of triangles and quadrilaterals in floats, which is much quicker than
// outline.stet. It keeps track of rounding, and says which rows or polygons need an exact Outline
// after all.

import masks { Lane16 }
import cpu/simd512

import ./camera { Lens, Side, max_side }
import ./lanes { Bits, greater, lesser }
import ./polygon { Polygon }
import ./runs { Patch, Rows, Runs, columns, strip_height }
import ./space { Point, Vector, max_coordinate }

// How many polygons are sketched at once.
pub const sketch_lanes = 16

type Floats = [F32; sketch_lanes]

// The first four corners of each of several polygons. A triangle's last corner is given twice.
pub type Quads {
  x: [[i32; sketch_lanes]; 4] = [[0; sketch_lanes]; 4],
  y: [[i32; sketch_lanes]; 4] = [[0; sketch_lanes]; 4],
  z: [[i32; sketch_lanes]; 4] = [[0; sketch_lanes]; 4],
  has_more_corners: [Bool; sketch_lanes] = [false; sketch_lanes],
  is_one_sided: [Bool; sketch_lanes] = [false; sketch_lanes],
}

pub fn Quads.new() -> Quads { Quads {} }

pub inline fn Quads.put(edit self, lane: Lane16, polygon: Polygon) {
  require polygon.corners.size >= 3

  corners = polygon.corners
  (@has_more_corners[lane], @is_one_sided[lane]) = (corners.size > 4, polygon.sides is :front)
  for i in 0..4 {
    corner = corners[min(i, corners.size - 1)]
    (@x[i][lane], @y[i][lane], @z[i][lane]) = (i32(corner.x), i32(corner.y), i32(corner.z))
  }
}

// Places along a row are in fixed point.
const fraction_bits = 15
const one = 1 << fraction_bits
const fraction = one - 1

// Rounding moves a crossing by less than 2^-20 of the width, which is 16 roundings of an F32 where
// the worst case is about 11. Dropping its fraction moves it by less than 1 more.
fn margin(width: Side) -> i32 { i32(width / 32 + 2) }

// A crossing has the margin added to it, so its true place is less than this before it.
fn doubt_of(width: Side) -> i32 { 2 * margin(width) }

// On the row y, an edge crosses at `(y - pivot) * slope + at_pivot`. That has a column and a margin
// added to it, so its whole part is the first column to the right of the edge. The pivot is the row
// on which the edge is nearest to column 0, so the two terms never cancel, however level it is.
type Edges {
  pivot: Floats = [0.0; sketch_lanes],
  slope: Floats = [0.0; sketch_lanes],
  at_pivot: Floats = [0.0; sketch_lanes],
  side: [i32; sketch_lanes] = [0; sketch_lanes],  // 0 for a left edge, and -1 for a right one
}

// Several polygons on the screen, one in each lane.
pub type Sketches {
  edges: [Edges; 4] = [Edges {}; 4],

  // The least and the greatest depth of a corner. The first is exact.
  pub readonly nearest: [F64; sketch_lanes] = [0.0; sketch_lanes],
  pub readonly farthest: Floats = [0.0; sketch_lanes],

  // A polygon covers no pixel outside these.
  left: [i16; sketch_lanes] = [0; sketch_lanes],
  right: [i16; sketch_lanes] = [0; sketch_lanes],
  top: [i16; sketch_lanes] = [0; sketch_lanes],
  bottom: [i16; sketch_lanes] = [0; sketch_lanes],

  // These have a bit for each lane. Nothing else is known of a polygon that's unsketched.
  facing_away: u16 = 0,
  pub readonly unsketched: u16 = 0,
}

pub fn Sketches.new() -> Sketches { Sketches {} }

pub simd fn Sketches.draw(edit self, quads: Quads, lens: Lens) {
  simd512.enable()
  @find_extents(quads, lens)
  @find_edges(quads, lens)
}

// A corner that's at least this deep is put on the screen to within a sixteenth of a pixel.
const safe_depth = 65_536.0
const sixteenth: F32 = 0.0625

inline fn Sketches.find_extents(edit self, quads: Quads, lens: Lens) {
  (to_x, to_y, to_depth) = (Triple(lens.to_x), Triple(lens.to_y), Triple(lens.to_depth))
  var nearest = [F64.infinity(); sketch_lanes], farthest = [F32(0); sketch_lanes]
  var left = [F32.infinity(); sketch_lanes], right = [-F32.infinity(); sketch_lanes]
  var top = copy left, bottom = copy right
  for i in 0..4 {
    for lane in 0..sketch_lanes {
      corner = quads.offset(i, lane, lens.eye)
      depth = corner.dot(to_depth)
      scale = 1.0 / F32(depth)
      (x, y) = (F32(corner.dot(to_x)) * scale, F32(corner.dot(to_y)) * scale)
      nearest[lane] = if depth < nearest[lane] { depth } else { nearest[lane] }
      farthest[lane] = greater(farthest[lane], F32(depth))
      (left[lane], right[lane]) = (lesser(left[lane], x), greater(right[lane], x))
      (top[lane], bottom[lane]) = (lesser(top[lane], y), greater(bottom[lane], y))
    }
  }

  (@nearest, @farthest) = (nearest, farthest)
  (width, height) = (i32(lens.width), i32(lens.height))
  for lane in 0..sketch_lanes {
    // A polygon that comes close to the eye, or reaches behind it, could be anywhere.
    is_ahead = F32(nearest[lane]) > F32(safe_depth)
    (start, end) = covered(left[lane], right[lane], is_ahead, width)
    (@left[lane], @right[lane]) = (i16(start), i16(end))
    rows = if (start < end) & (farthest[lane] > 0.0) { height } else { 0 }
    (first_row, end_row) = covered(top[lane], bottom[lane], is_ahead, rows)
    (@top[lane], @bottom[lane]) = (i16(first_row), i16(end_row))
  }
}

// Returns the start and the end of the pixels, out of `size`, whose centres may be in a range.
inline fn covered(low: F32, high: F32, is_known: Bool, size: i32) -> (i32, i32) {
  (start, end) = (next_whole(low - sixteenth), min(next_whole(high + sixteenth), size))
  (if is_known { start } else { 0 }, if is_known { end } else { size })
}

inline fn next_whole(place: F32) -> i32 {
  claim 0 <= result <= max_side

  i32((place + 1.0).to_int_clamped(0, max_side))
}

// A part of a cross product is twice the area of a triangle in the world, so each of the three
// terms of a height is at most this cube, and fits in an F64. The sum of two is only rounded if the
// third is too small to cancel it. So a height always has the right sign.
claim (2 * max_coordinate).power(3) + 2 < 1 << 53

// These are the same edges as an Outline's. The cross products and the two steps are whole numbers
// that fit in an F64, so only `height` and `at_origin` are rounded before the divisions.
inline fn Sketches.find_edges(edit self, quads: Quads, lens: Lens) {
  (corner, right, down) = (Triple(lens.corner), Triple(lens.right), Triple(lens.down))

  // A polygon is unsketched if `spare_precision` ends up negative.
  var height = [F32(0); sketch_lanes], spare_precision = [F32(0); sketch_lanes]
  for lane in 0..sketch_lanes {
    inward = quads.offset(1, lane, lens.eye).cross(quads.offset(0, lane, lens.eye))
    height[lane] = F32(inward.dot(quads.offset(2, lane, lens.eye)))

    // The height is 0 if the polygon is edge on, or its first three corners are in line.
    spare_precision[lane] = height[lane].abs() - 0.5
  }

  bias = F32(one + margin(lens.width))
  for i in 0..4 {
    edit edges = @edges[i]
    for lane in 0..sketch_lanes {
      inward = quads.offset((i + 1) % 4, lane, lens.eye).cross(quads.offset(i, lane, lens.eye))
      (at_origin, per_row) = (inward.dot(corner), inward.dot(down))
      (per_column, size) = (F32(inward.dot(right)), F32(inward.size()))
      pivot = i32((0.5 - F32(at_origin) / F32(per_row)).to_int_clamped(0, max_side))
      inside = F32(per_row.mul_add(F64(pivot), at_origin))

      // `at_origin` is out by less than size * 2^-27, which has to be lost in the other roundings.
      across = per_column.abs().mul_add(F32(lens.width), inside.abs())
      spare_precision[lane] = lesser(spare_precision[lane], across - size)

      // A level edge crosses each row far off the screen, and so does an edge with no length.
      scale = -F32(one) / (if per_column == 0.0 { 1.0e-6 } else { per_column })
      edges.pivot[lane] = F32(pivot)
      edges.slope[lane] = F32(per_row) * scale
      edges.at_pivot[lane] = (if size == 0.0 { 1.0 } else { inside }).mul_add(scale, bias)
      edges.side[lane] = if per_column < 0.0 { -1 } else { 0 }
      edges.side[lane] ^= if (height[lane] < 0.0) & (size != 0.0) { -1 } else { 0 }
    }
  }

  @facing_away = masks.bitmask_x16(lane => height[lane] < 0.0)
    & masks.bitmask_x16(lane => quads.is_one_sided[lane])
  @unsketched = masks.bitmask_x16(lane => spare_precision[lane] < 0.0)
    | masks.bitmask_x16(lane => quads.has_more_corners[lane])
}

// Returns a bit for each polygon that was sketched, and may cover a pixel.
pub inline fn Sketches.sketched(self) -> u32 { @taller_than(0) & ~(@facing_away | @unsketched) }

pub inline fn Sketches.taller_than(self, rows: i16) -> u16 {
  masks.bitmask_x16(lane => i32(@bottom[lane]) - i32(@top[lane]) > i32(rows))
}

pub inline fn Sketches.patch(self, lane: Lane16) -> Patch {
  Patch { left: @left[lane], right: @right[lane], top: @top[lane], bottom: @bottom[lane] }
}

// Fills in what couldn't be sketched, apart from the edges.
pub fn Sketches.set(edit self, lane: Lane16, patch: Patch, nearest: Int, farthest: Int) {
  (@left[lane], @right[lane]) = (patch.left, patch.right)
  (@top[lane], @bottom[lane]) = (patch.top, patch.bottom)
  (@nearest[lane], @farthest[lane]) = (F64(nearest), F32(farthest))
}

// Where a polygon's runs start and end on n rows, in fixed point.
type Crossings<n> { left: [i32; n], right: [i32; n] }

inline fn Sketches.crossings<n>(self, lane: Lane16, top: F32, width: Side) -> Crossings<n> {
  // With the bits of the right edges flipped, the greatest signed number is the last left edge, and
  // the greatest unsigned one is the first right edge. Places off the screen are moved to just
  // beside it, half way between two columns, where they're in no doubt.
  limit = i32(width * one + one / 2)
  var left = [i32(one / 2); n], flipped = [~u32(limit); n], right = [i32(0); n]
  for i in 0..4 {
    edges = @edges[i]
    for row in 0..n {
      rise = F32(row) + top - edges.pivot[lane]
      crossing = rise.mul_add(edges.slope[lane], edges.at_pivot[lane])
      bits = i32(crossing.to_int_clamped(one / 2, (max_side + 1) * one)) ^ edges.side[lane]
      (left[row], flipped[row]) = (max(left[row], bits), max(flipped[row], u32.wrap(bits)))
    }
  }

  for row in 0..n {
    (left[row], right[row]) = (min(left[row], limit), i32.wrap(~flipped[row]))
  }

  Crossings { left, right }
}

// `doubtful` has the rows on which rounding may have changed the run.
pub data Trace { runs: Runs, doubtful: Rows }

// Traces one of the polygons on the strip that starts at the row `top`.
pub inline fn Sketches.trace(self, lane: Lane16, top: Int, width: Side) -> Trace {
  Crossings { left, right } = @crossings<strip_height>(lane, F32(top), width)
  doubt = doubt_of(width)
  Trace {
    runs: Runs {
      start: columns(row => i16(left[row] >> fraction_bits)),
      end: columns(row => i16(right[row] >> fraction_bits)),
    },
    doubtful: masks.bitmask_x32(row => min(left[row] & fraction, right[row] & fraction) < doubt),
  }
}

// How many runs some polygons have, and a bit for each polygon that has any. That leaves out those
// that are `doubtful`.
pub data Census { runs: Int, with_runs: u16, doubtful: u16 }

// Counts the runs of the polygons in `lanes`, on the 16 rows of each that follow its first `done`.
pub inline fn Sketches.census(self, lanes: u32, done: i16, width: Side) -> Census {
  var tops = [F32(0); sketch_lanes]
  for lane in 0..sketch_lanes { tops[lane] = F32(@top[lane]) + F32(done) }

  // These have a bit for each row on which a polygon has a run.
  var surely = [u16(0); sketch_lanes], perhaps = [u16(0); sketch_lanes]
  doubt = doubt_of(width)
  for lane in Bits(lanes) {
    Crossings { left, right } = @crossings<16>(lane, tops[lane], width)
    surely[lane] = masks.bitmask_x16(row => (left[row] | fraction) < right[row] - doubt)
    perhaps[lane] = masks.bitmask_x16(row => ((left[row] - doubt) | fraction) < right[row])
  }

  var settled = [u32(0); sketch_lanes], runs: u32 = 0
  for lane in 0..sketch_lanes {
    rows = (i32(@bottom[lane]) - i32(@top[lane]) - i32(done)).clamp(0, 16)
    on_screen = u32(surely[lane]) & ((u32(1) << rows) - 1)
    settled[lane] = if surely[lane] == perhaps[lane] { on_screen } else { 0 }
    runs += u32(settled[lane].count_ones())
  }

  Census {
    runs,
    with_runs: masks.bitmask_x16(lane => settled[lane] != 0),
    doubtful: masks.bitmask_x16(lane => surely[lane] != perhaps[lane]),
  }
}

// A Vector in floats.
type Triple { x: F64, y: F64, z: F64 }

fn Triple.new(vector: Vector) -> Triple {
  Triple { x: F64(vector.x), y: F64(vector.y), z: F64(vector.z) }
}

inline fn Quads.offset(self, i: Int, lane: Lane16, eye: Point) -> Triple {
  Triple {
    x: F64(@x[i][lane]) - F64(eye.x),
    y: F64(@y[i][lane]) - F64(eye.y),
    z: F64(@z[i][lane]) - F64(eye.z),
  }
}

inline fn Triple.size(self) -> F64 { @x.abs() + @y.abs() + @z.abs() }

inline fn Triple.dot(self, other: Triple) -> F64 {
  @x.mul_add(other.x, @y.mul_add(other.y, @z * other.z))
}

inline fn Triple.cross(self, other: Triple) -> Triple {
  Triple {
    x: @y.mul_add(other.z, -(@z * other.y)),
    y: @z.mul_add(other.x, -(@x * other.z)),
    z: @x.mul_add(other.y, -(@y * other.x)),
  }
}
