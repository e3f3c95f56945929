// Decides which of two polygons is seen, and where along a row that changes. Nothing is rounded, so
// polygons in one plane tie exactly, and never flicker.

import ./camera { Lens, Ramp }
import ./outline { Run }
import ./polygon { Facing, Polygon }

// At a pixel, the inverse of the polygon's depth is `nearness / distance`.
pub data Depth { nearness: Ramp, distance: Int, number: Int } where distance > 0

// The eye mustn't be in the polygon's plane.
pub fn Depth.of(polygon: Polygon, lens: Lens) -> Depth {
  Facing { normal, height } = polygon.facing(lens.eye)
  away = normal.times(-height.sign())
  Depth { nearness: lens.ramp(away), distance: height.abs(), number: polygon.number }
}

spec fn hides(a: Depth, b: Depth, x: Int, y: Int) -> Bool {
  a_nearness = a.nearness.at_origin + a.nearness.per_column * x + a.nearness.per_row * y
  b_nearness = b.nearness.at_origin + b.nearness.per_column * x + b.nearness.per_row * y
  a_nearness * b.distance > b_nearness * a.distance
    or (a_nearness * b.distance == b_nearness * a.distance and a.number < b.number)
}

// Returns the part of `columns` in which this polygon hides `other`, on the row y. Two planes cross
// at most once along a row, so that part is a single run, which may be empty.
pub fn Depth.hiding(self, other: Depth, y: Int, columns: Run) -> Run {
  require columns.start < columns.end
  claim every x in columns.start..columns.end {
    (result.start <= x < result.end) == hides(self, other, x, y)
  }

  first = @lead(other, columns.start, y)
  last = @lead(other, columns.end - 1, y)
  if first > 0 and last > 0 { return columns }
  if first <= 0 and last <= 0 { return Run { start: columns.end, end: columns.end } }

  gain = i128(@nearness.per_column) * other.distance - i128(other.nearness.per_column) * @distance
  if first > 0 {
    Run { start: columns.start, end: columns.start + Int((first - 1) / -gain) + 1 }
  } else {
    Run { start: columns.start + Int(-first / gain) + 1, end: columns.end }
  }
}

// Says whether the two polygons tie at every pixel.
pub fn Depth.is_in_plane_of(self, other: Depth) -> Bool {
  (mine, theirs) = (@nearness, other.nearness)
  i128(mine.at_origin) * other.distance == i128(theirs.at_origin) * @distance
    and i128(mine.per_column) * other.distance == i128(theirs.per_column) * @distance
    and i128(mine.per_row) * other.distance == i128(theirs.per_row) * @distance
}

// This is positive where the polygon hides `other`. The 1 for a lower number can only break a tie.
fn Depth.lead(self, other: Depth, x: Int, y: Int) -> i128 {
  i128(@nearness.at(x, y)) * other.distance
    - i128(other.nearness.at(x, y)) * @distance
    + Int(@number < other.number)
}
