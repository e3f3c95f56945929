// Finds the runs of triangles and quadrilaterals in floats, which is much quicker than
// outline.stet. It keeps track of rounding, and says which rows or polygons need an exact Outline
// after all.

import masks { Lane16 }
import cpu/simd512

import ./camera { Lens, Side, max_side }
import ./lanes { greater, lesser }
import ./space { Point, Vector }

pub const batch_size = 16

type Floats = [F32; batch_size]

// Four corners of each of several polygons. A triangle's last corner is given twice.
pub type Quads {
  x: [[i32; batch_size]; 4] = [[0; batch_size]; 4],
  y: [[i32; batch_size]; 4] = [[0; batch_size]; 4],
  z: [[i32; batch_size]; 4] = [[0; batch_size]; 4],
}

pub fn Quads.new() -> Quads { Quads {} }

pub inline fn Quads.put(edit self, lane: Lane16, corners: [Point]) {
  require corners.size >= 3

  for i in 0..4 {
    corner = corners[min(i, corners.size - 1)]
    (@x[i][lane], @y[i][lane], @z[i][lane]) = (i32(corner.x), i32(corner.y), i32(corner.z))
  }
}

// Places along a row are in fixed point.
const fraction_bits = 15
const one = 1 << fraction_bits

// Rounding moves a crossing by less than 2^-20 of the width, which is 16 roundings of an F32 where
// the worst case is about 11. Dropping its fraction moves it by less than 1 more.
fn margin(width: Side) -> Int { width / 32 + 2 }

// On the row y, an edge crosses at `(y - pivot) * slope + at_pivot`. That has a column and a margin
// added to it, so its whole part is the first column to the right of the edge. The pivot is the row
// on which the edge is nearest to column 0, so the two terms never cancel, however level it is.
type Edges {
  pivot: Floats = [0.0; batch_size],
  slope: Floats = [0.0; batch_size],
  at_pivot: Floats = [0.0; batch_size],
  side: [i32; batch_size] = [0; batch_size],  // 0 for a left edge, and -1 for a right one
}

// Several polygons on the screen, one in each lane.
pub type Sketches {
  edges: [Edges; 4] = [Edges {}; 4],

  // The least and the greatest depth of a corner. The first is exact.
  pub readonly nearest: [F64; batch_size] = [0.0; batch_size],
  pub readonly farthest: Floats = [0.0; batch_size],

  // A polygon covers no pixel outside these rows.
  pub readonly top: [i16; batch_size] = [0; batch_size],
  pub readonly bottom: [i16; batch_size] = [0; batch_size],

  // These have a bit for each lane. Nothing else is known of a polygon that's doubtful.
  pub readonly from_behind: u16 = 0,
  pub readonly doubtful: u16 = 0,
}

pub fn Sketches.new() -> Sketches { Sketches {} }

pub simd fn Sketches.draw(edit self, quads: Quads, lens: Lens) {
  simd512.enable()
  @find_extents(quads, lens)
  @find_edges(quads, lens)
}

// A corner that's at least this deep is put on the screen to within a sixteenth of a pixel.
const safe_depth = 65_536.0
const sixteenth: F32 = 0.0625

inline fn Sketches.find_extents(edit self, quads: Quads, lens: Lens) {
  (to_x, to_y, to_depth) = (Triple(lens.to_x), Triple(lens.to_y), Triple(lens.to_depth))
  var nearest = [F64.infinity(); batch_size], farthest = [F32(0); batch_size]
  var left = [F32.infinity(); batch_size], right = [-F32.infinity(); batch_size]
  var top = copy left, bottom = copy right
  for i in 0..4 {
    for lane in 0..batch_size {
      corner = quads.offset(i, lane, lens.eye)
      depth = corner.dot(to_depth)
      scale = 1.0 / F32(depth)
      (x, y) = (F32(corner.dot(to_x)) * scale, F32(corner.dot(to_y)) * scale)
      nearest[lane] = if depth < nearest[lane] { depth } else { nearest[lane] }
      farthest[lane] = greater(farthest[lane], F32(depth))
      (left[lane], right[lane]) = (lesser(left[lane], x), greater(right[lane], x))
      (top[lane], bottom[lane]) = (lesser(top[lane], y), greater(bottom[lane], y))
    }
  }

  (@nearest, @farthest) = (nearest, farthest)
  (width, height) = (i32(lens.width), i32(lens.height))
  for lane in 0..batch_size {
    (first_row, end_row) = (next_whole(top[lane] - sixteenth), next_whole(bottom[lane] + sixteenth))
    has_columns =
      next_whole(left[lane] - sixteenth) < min(next_whole(right[lane] + sixteenth), width)

    // A polygon that comes close to the eye, or reaches behind it, could be on any row.
    is_ahead = F32(nearest[lane]) > F32(safe_depth)
    if_ahead = if has_columns { min(end_row, height) } else { 0 }
    if_close = if farthest[lane] > 0.0 { height } else { 0 }
    @top[lane] = i16(if is_ahead { first_row } else { 0 })
    @bottom[lane] = i16(if is_ahead { if_ahead } else { if_close })
  }
}

inline fn next_whole(place: F32) -> i32 {
  claim 0 <= result <= max_side

  i32((place + 1.0).to_int_clamped(0, max_side))
}

// These are the same edges as an Outline's. The cross products and the two steps are whole numbers
// that fit in an F64, so only `height` and `at_origin` are rounded before the divisions.
inline fn Sketches.find_edges(edit self, quads: Quads, lens: Lens) {
  (corner, right, down) = (Triple(lens.corner), Triple(lens.right), Triple(lens.down))

  // A polygon is doubtful if `leeway` ends up negative.
  var height = [F32(0); batch_size], leeway = [F32(0); batch_size]
  for lane in 0..batch_size {
    inward = quads.offset(1, lane, lens.eye).cross(quads.offset(0, lane, lens.eye))
    height[lane] = F32(inward.dot(quads.offset(2, lane, lens.eye)))
    leeway[lane] = height[lane].abs() - F32(inward.size()).mul_add(1.0e-9, 0.5)
  }

  bias = F32(one + margin(lens.width))
  for i in 0..4 {
    edit edges = @edges[i]
    for lane in 0..batch_size {
      inward = quads.offset((i + 1) % 4, lane, lens.eye).cross(quads.offset(i, lane, lens.eye))
      (at_origin, per_row) = (inward.dot(corner), inward.dot(down))
      (per_column, size) = (F32(inward.dot(right)), F32(inward.size()))
      pivot = i32((0.5 - F32(at_origin) / F32(per_row)).to_int_clamped(0, max_side))
      inside = F32(per_row.mul_add(F64(pivot), at_origin))

      // `at_origin` is out by less than size * 2^-27, which has to be lost in the other roundings.
      across = per_column.abs().mul_add(F32(lens.width), inside.abs())
      leeway[lane] = lesser(leeway[lane], across - size)

      // A level edge crosses each row far off the screen, and so does an edge with no length.
      scale = -F32(one) / (if per_column == 0.0 { 1.0e-6 } else { per_column })
      edges.pivot[lane] = F32(pivot)
      edges.slope[lane] = F32(per_row) * scale
      edges.at_pivot[lane] = (if size == 0.0 { 1.0 } else { inside }).mul_add(scale, bias)
      edges.side[lane] = if per_column < 0.0 { -1 } else { 0 }
      edges.side[lane] ^= if (height[lane] < 0.0) & (size != 0.0) { -1 } else { 0 }
    }
  }

  @from_behind = masks.bitmask_x16(lane => height[lane] < 0.0)
  @doubtful = masks.bitmask_x16(lane => leeway[lane] < 0.0)
}

// A polygon's runs on n rows, and a bit for each row on which rounding may have changed the run.
pub data Trace<n> { start: [i16; n], end: [i16; n], doubtful: u32 }

// Traces one of the polygons from the row `top` down.
pub inline fn Sketches.trace<n>(self, lane: Lane16, top: Int, width: Side) -> Trace<n> {
  require n <= 32

  // With the bits of the right edges flipped, the greatest signed number is the last left edge, and
  // the greatest unsigned one is the first right edge.
  limit = i32(width * one + one / 2)
  var left = [i32(one / 2); n], right = [~u32(limit); n]
  for i in 0..4 {
    edges = @edges[i]
    for row in 0..n {
      rise = F32(row) + F32(top) - edges.pivot[lane]
      crossing = rise.mul_add(edges.slope[lane], edges.at_pivot[lane])
      bits = i32(crossing.to_int_clamped(one / 2, (max_side + 1) * one)) ^ edges.side[lane]
      (left[row], right[row]) = (max(left[row], bits), max(right[row], u32.wrap(bits)))
    }
  }

  var trace = Trace<n> { start: [0; n], end: [0; n], doubtful: 0 }
  for row in 0..n {
    (start, end) = (u32.wrap(min(left[row], limit)), ~right[row])
    trace.start[row] = i16.wrap(start >> fraction_bits)
    trace.end[row] = i16.wrap(end >> fraction_bits)
    is_close = min(start % one, end % one) <= u32(2 * margin(width))
    trace.doubtful |= if is_close { u32(1) << row } else { 0 }
  }

  trace
}

// A Vector in floats.
type Triple { x: F64, y: F64, z: F64 }

fn Triple.new(vector: Vector) -> Triple {
  Triple { x: F64(vector.x), y: F64(vector.y), z: F64(vector.z) }
}

inline fn Quads.offset(self, i: Int, lane: Lane16, eye: Point) -> Triple {
  Triple {
    x: F64(@x[i][lane]) - F64(eye.x),
    y: F64(@y[i][lane]) - F64(eye.y),
    z: F64(@z[i][lane]) - F64(eye.z),
  }
}

inline fn Triple.size(self) -> F64 { @x.abs() + @y.abs() + @z.abs() }

inline fn Triple.dot(self, other: Triple) -> F64 {
  @x.mul_add(other.x, @y.mul_add(other.y, @z * other.z))
}

inline fn Triple.cross(self, other: Triple) -> Triple {
  Triple {
    x: @y.mul_add(other.z, -(@z * other.y)),
    y: @z.mul_add(other.x, -(@x * other.z)),
    z: @x.mul_add(other.y, -(@y * other.x)),
  }
}
