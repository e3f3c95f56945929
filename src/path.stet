// Finds where in its texture each pixel of a span falls, by following a path along the span.

part of texture

// A place in a texture, or a step from one to another.
pub data Place { across: F32, down: F32 }

// A span's path through its texture. In column x, its nearness is `at_far + bend * (x - far)` times
// what it is in column `anchor`. Neither term is negative, so they can't cancel near the horizon.
//
// Every rounding is then a small part of the way from the anchor. With the nudges, they come to
// under 14 * 2^-24 of it, which is a seventieth of a pixel at the end of the longest span.
pub data Path { anchor: F32, far: F32, at_far: F32, bend: F32, across: Course, down: Course }

// One coordinate of a path. `start` and `rate` are in texels, from the edge that's nearest to the
// anchor, since an F32 is only precise near 0. `middle` is the middle of the texel that begins at
// that edge, in copies of the texture.
pub data Course { start: F32, rate: F32, middle: F32 }

// Returns the middle of a pixel's texel. That and `texel`, its size, are in copies of the texture.
pub inline fn Path.place_of(self, x: i32, texel: Place) -> Place {
  along = (F32(x) - @anchor) / @bend.mul_add(F32(x) - @far, @at_far)
  Place { across: @across.at(along, texel.across), down: @down.at(along, texel.down) }
}

inline fn Course.at(self, along: F32, texel: F32) -> F32 {
  @rate.mul_add(along, @start).floor().mul_add(texel, @middle)
}

type Floats = [F32; strip_height]

// The paths of the spans on each row of a strip, side by side.
pub data Paths {
  anchor: Floats = [0.0; strip_height],
  far: Floats = [0.0; strip_height],
  at_far: Floats = [1.0; strip_height],
  bend: Floats = [0.0; strip_height],
  across: Courses = Courses {},
  down: Courses = Courses {},
}

pub data Courses {
  start: Floats = [0.0; strip_height],
  rate: Floats = [0.0; strip_height],
  middle: Floats = [0.0; strip_height],
}

pub inline fn Paths.get(self, row: Lane32) -> Path {
  Path {
    anchor: @anchor[row],
    far: @far[row],
    at_far: @at_far[row],
    bend: @bend[row],
    across: @across.get(row),
    down: @down.get(row),
  }
}

inline fn Paths.set(edit self, row: Lane32, path: Path) {
  (@anchor[row], @far[row]) = (path.anchor, path.far)
  (@at_far[row], @bend[row]) = (path.at_far, path.bend)
  @across.set(row, path.across)
  @down.set(row, path.down)
}

inline fn Courses.get(self, row: Lane32) -> Course {
  Course { start: @start[row], rate: @rate[row], middle: @middle[row] }
}

inline fn Courses.set(edit self, row: Lane32, course: Course) {
  (@start[row], @rate[row], @middle[row]) = (course.start, course.rate, course.middle)
}

const rows_at_once = 8

// Sets the paths of the rows that have a span, in the strip that starts at the row `top`.
pub simd fn Sampler.find_paths(self, top: Int, spans: Runs, edit paths: Paths) {
  claim every row in 0..strip_height {
    if spans.size(row) > 0 { identical(paths.get(row), @path(top, spans, row)) }
  }

  simd512.enable()
  rows = spans.rows()
  for first in 0..strip_height by rows_at_once {
    if (rows >> first) & ((1 << rows_at_once) - 1) == 0 { continue }
    for lane in 0..rows_at_once { paths.set(first + lane, @path(top, spans, first + lane)) }
  }
}

pub inline fn Sampler.path(self, top: Int, spans: Runs, row: Lane32) -> Path {
  // An F32 is only precise near the anchor, so that's the span's nearer end, where texels are
  // largest.
  (first, last) = (F64(i32(spans.start[row])), F64(i32(spans.end[row]) - 1))
  (x, far, way) = if @nearness.per_column > 0 { (last, first, -1.0) } else { (first, last, 1.0) }
  y = F64(top) + F64(i32(row))
  farness = 1.0 / @nearness_at(x, y)
  anchor = Anchor { x, y, farness, bend: F64(@nearness.per_column) * farness, way }
  Path {
    anchor: F32(x),
    far: F32(far),
    at_far: F32(@nearness_at(far, y) * farness),
    bend: F32(anchor.bend),
    across: anchor.course(@skin.across, @width),
    down: anchor.course(@skin.down, @height),
  }
}

// `way` is 1 if the rest of the span is to the right, and otherwise -1.
type Anchor { x: F64, y: F64, farness: F64, bend: F64, way: F64 }

// This does for a path's F32s what tile.stet's `wide_nudge` does for F64s. It's 5 roundings, where
// the worst case is 4.
const narrow_nudge = 2.5 * F64(F32.epsilon())

// Returns the course of a coordinate that has `size` texels to a copy.
inline fn Anchor.course(self, gradient: Gradient, size: Side) -> Course {
  from_eye = gradient.from_eye(@x, @y, @farness)
  copies = gradient.base(size) + from_eye
  texels = (copies - copies.floor()) * F64(size)
  edge = (texels + 0.5).floor()
  (start, rate) = (texels - edge, (gradient.per_column * @farness - from_eye * @bend) * F64(size))
  Course {
    start: F32(start + start.abs() * F64(F32.epsilon())),
    rate: F32(rate + rate.abs() * (narrow_nudge * @way)),
    middle: F32((edge + 0.5) * (1.0 / F64(size))),
  }
}
