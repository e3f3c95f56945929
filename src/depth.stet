// Decides which of two polygons is seen, and where along a row that changes. No answer depends on
// rounding, so polygons in one plane tie exactly, and never flicker.

import masks { Lane32 }

import ./camera { Lens, Ramp, Side }
import ./outline { Run }
import ./polygon { Facing, Polygon }
import ./runs { strip_height }
import ./space { exact_dot }

// At a pixel, the inverse of the polygon's depth is `nearness / distance`.
pub data Depth { nearness: Ramp, distance: Int, number: Int } where distance > 0

// The eye mustn't be in the polygon's plane.
pub fn Depth.of(polygon: Polygon, lens: Lens) -> Depth {
  // Each pixel's ray meets the polygon's plane after `distance / nearness` times its own length.
  spec outward = polygon.facing(lens.eye).normal

  claim every corner in polygon.corners {
    every y: Int {
      every x: Int {
        lens.dot_ray(outward, x, y) * result.distance
          == exact_dot(outward, corner.offset_from(lens.eye)) * result.nearness.value(x, y)
      }
    }
  }

  claim result.number == polygon.number

  Facing { normal, height } = polygon.facing(lens.eye)
  away = normal.times(-height.sign())
  prove every corner in polygon.corners {
    exact_dot(normal, corner.offset_from(lens.eye)) == -height
  }

  Depth { nearness: lens.ramp(away), distance: height.abs(), number: polygon.number }
}

pub spec fn hides(a: Depth, b: Depth, x: Int, y: Int) -> Bool {
  a_nearness = a.nearness.at_origin + a.nearness.per_column * x + a.nearness.per_row * y
  b_nearness = b.nearness.at_origin + b.nearness.per_column * x + b.nearness.per_row * y
  a_nearness * b.distance > b_nearness * a.distance
    or (a_nearness * b.distance == b_nearness * a.distance and a.number < b.number)
}

// Returns the part of `columns` in which this polygon hides `other`, on the row y. Two planes cross
// at most once along a row, so that part is a single run, which may be empty.
pub fn Depth.hiding(self, other: Depth, y: Int, columns: Run) -> Run {
  require columns.start < columns.end
  claim columns.start <= result.start, result.end <= columns.end
  claim every x in columns.start..columns.end {
    (result.start <= x < result.end) == hides(self, other, x, y)
  }

  first = @lead(other, columns.start, y)
  last = @lead(other, columns.end - 1, y)
  if first > 0 and last > 0 { return columns }
  if first <= 0 and last <= 0 { return Run { start: columns.end, end: columns.end } }

  gain = i128(@nearness.per_column) * other.distance - i128(other.nearness.per_column) * @distance
  if first > 0 {
    Run { start: columns.start, end: columns.start + Int((first - 1) / -gain) + 1 }
  } else {
    Run { start: columns.start + Int(-first / gain) + 1, end: columns.end }
  }
}

// How far one polygon is in front of another, over the columns and rows of a strip. It hides the
// other where this is positive, and doesn't where it's `-doubt` or less.
pub data Lead { at_origin: i32, per_column: i32, per_row: i32, doubt: i32 }

pub spec fn Lead.at(self, x: Int, row: Int) -> Int { @at_origin + @per_column * x + @per_row * row }

pub spec fn Lead.agrees(self, x: Int, row: Int, is_hiding: Bool) -> Bool {
  @at(x, row).abs() < 1 << 31 and if is_hiding { @at(x, row) > -@doubt } else { @at(x, row) <= 0 }
}

pub inline fn Lead.in_lane(self, x: i32, row: Lane32) -> i32 {
  claim if @at(x, row).abs() < 1 << 31 { result == @at(x, row) }

  @at_origin +% @per_column *% x +% @per_row *% i32(row)
}

// Returns the lead on the strip that starts at the row `top`. It's exact, unless low bits have to
// be dropped to make it fit.
pub inline fn Depth.lead_on_strip(self, other: Depth, top: Int, width: Side) -> Lead {
  claim every row in 0..strip_height {
    every x in 0..width { result.agrees(x, row, hides(self, other, x, top + row)) }
  }

  at_origin = @lead(other, 0, top)
  per_column =
    i128(@nearness.per_column) * other.distance - i128(other.nearness.per_column) * @distance
  per_row = i128(@nearness.per_row) * other.distance - i128(other.nearness.per_row) * @distance
  narrowed(at_origin, per_column, per_row, width)
}

inline fn narrowed(at_origin: i128, per_column: i128, per_row: i128, width: Side) -> Lead {
  claim every row in 0..strip_height {
    every x in 0..width {
      result.agrees(x, row, at_origin + per_column * x + per_row * row > 0)
    }
  }

  largest = at_origin.abs() + per_column.abs() * width + per_row.abs() * strip_height
  dropped = bits_over_30(largest)
  lead = Lead {
    at_origin: i32(at_origin >> dropped),
    per_column: i32(per_column >> dropped),
    per_row: i32(per_row >> dropped),
    doubt: if dropped == 0 { 0 } else { i32(width + strip_height) },
  }

  prove every row in 0..strip_height {
    every x in 0..width {
      lead.agrees(x, row, at_origin + per_column * x + per_row * row > 0)
    }
  } by {
    dropping_bits_keeps_the_sign(at_origin, per_column, per_row, width, 1 << dropped, lead, x, row)
  }

  lead
}

proof fn dropping_bits_keeps_the_sign(
  at_origin: Int,
  per_column: Int,
  per_row: Int,
  width: Side,
  unit: Int,
  lead: Lead,
  x: Int,
  row: Int,
) {
  require 0 <= x < width, 0 <= row < strip_height
  require at_origin.abs() + per_column.abs() * width + per_row.abs() * strip_height
    < unit * (1 << 30)
  require 0 <= at_origin - lead.at_origin * unit < unit
  require 0 <= per_column - lead.per_column * unit < unit
  require 0 <= per_row - lead.per_row * unit < unit
  require lead.doubt == if unit == 1 { 0 } else { width + strip_height }
  claim lead.agrees(x, row, at_origin + per_column * x + per_row * row > 0)

  exact = at_origin + per_column * x + per_row * row
  prove 0 <= exact - lead.at(x, row) * unit <= (unit - 1) * (1 + x + row)
}

inline fn bits_over_30(size: i128) -> Int {
  require size >= 0
  claim 0 <= result < 100, size >> result < 1 << 30

  high = Int(size >> 64)
  if high != 0 { high.bit_width() + 34 } else { (u64.wrap(size) >> 30).bit_width() }
}

// This is positive where the polygon hides `other`. The 1 for a lower number can only break a tie.
fn Depth.lead(self, other: Depth, x: Int, y: Int) -> i128 {
  i128(@nearness.at(x, y)) * other.distance
    - i128(other.nearness.at(x, y)) * @distance
    + Int(@number < other.number)
}
