// Decides which of two polygons is seen on every row of a strip at once. Floats settle nearly all
// rows. A row that their rounding could have changed goes to the exact test in depth.stet.

import ./camera { Side, max_side }
import ./depth { Depth }
import ./lanes { Bits }
import ./outline { Run }
import ./runs { Columns, Rows, Runs, columns, left_of, leftmost, rightmost }

// The inverse of a polygon's depth, over the screen. `slack` is well above anything that rounding
// can add to it, here or in `Surface.hiding`.
type Estimate { at_origin: F32, per_column: F32, per_row: F32, slack: F32 }

// This is 32 roundings of an F32, where the worst case is about 10.
const tolerance: F32 = 1.0 / 524_288.0

// The least and the greatest depth of a polygon's corners. Rounding may make two depths equal, but
// never swaps them.
pub data Extent { nearest: F32, farthest: F32 }

// A polygon whose runs are being inserted.
pub type Surface { pub readonly depth: Depth, pub readonly extent: Extent, estimate: Estimate }

pub fn Surface.new(depth: Depth, extent: Extent, width: Side, height: Side) -> Surface {
  scale = 1.0 / F64(depth.distance)
  at_origin = F32(F64(depth.nearness.at_origin) * scale)
  per_column = F32(F64(depth.nearness.per_column) * scale)
  per_row = F32(F64(depth.nearness.per_row) * scale)
  largest = at_origin.abs() + per_column.abs() * F32(width) + per_row.abs() * F32(height)
  estimate = Estimate { at_origin, per_column, per_row, slack: largest * tolerance }
  Surface { depth, extent, estimate }
}

// Returns the part of each of `shared` in which this surface hides `other`. The strip starts at the
// row `top`.
pub inline fn Surface.hiding(self, other: Surface, top: Int, shared: Runs) -> Runs {
  (mine, theirs) = (@estimate, other.estimate)
  slack = mine.slack + theirs.slack
  per_row = mine.per_row - theirs.per_row
  lead = per_row.mul_add(F32(top), mine.at_origin - theirs.at_origin)

  // A gain that's too small to divide by is replaced with one that's too small to matter.
  var gain = mine.per_column - theirs.per_column
  if gain.abs() < slack * tolerance { gain = slack * tolerance }

  // On each row, the first column that's past the crossing of the two planes is one from `early` to
  // `late`.
  per_lead = -1.0 / gain
  (crossing, spread) = (lead.mul_add(per_lead, 1.0), slack * per_lead.abs())
  early = line_within(shared, crossing - spread, per_row * per_lead)
  late = line_within(shared, crossing + spread, per_row * per_lead)
  won = if gain > 0.0 { Runs { ..shared, start: late } } else { Runs { ..shared, end: early } }

  doubtful = left_of(early, late)
  if doubtful == 0 { return won }
  hiding_exactly(@depth, other.depth, top, shared, doubtful).on(doubtful, won)
}

// Returns the columns that a straight line passes through, or the nearest ends of the runs.
inline fn line_within(runs: Runs, at_top: F32, per_row: F32) -> Columns {
  line = columns(row => i16(F32(row).mul_add(per_row, at_top).to_int_clamped(0, max_side)))
  leftmost(rightmost(line, runs.start), runs.end)
}

// Only the given rows of the result mean anything.
simd fn hiding_exactly(depth: Depth, other: Depth, top: Int, shared: Runs, rows: Rows) -> Runs {
  if depth.is_in_plane_of(other) {
    return if depth.number < other.number { shared } else { Runs { ..shared, end: shared.start } }
  }

  var won = shared
  for row in Bits(rows) {
    run = depth.hiding(other, top + row, Run { start: shared.start[row], end: shared.end[row] })
    (won.start[row], won.end[row]) = (i16(run.start), i16(run.end))
  }

  won
}
