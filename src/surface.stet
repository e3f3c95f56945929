// Decides which of two polygons is seen on every row of a strip at once. Floats guess where their
// planes cross, and whole numbers check the guess. A row that's still in doubt goes to the exact
// test in depth.stet.

import masks

import ./camera { Side, max_side }
import ./depth { Depth, Lead, hides }
import ./lanes { Bits }
import ./outline { Run }
import ./runs { Columns, Rows, Runs, columns, leftmost, rightmost, strip_height }

// The least and the greatest depth of a polygon's corners. Rounding may make two depths equal, but
// never swaps them.
pub data Extent { nearest: F32, farthest: F32 }

// A polygon whose runs are being inserted.
pub data Surface { depth: Depth, extent: Extent }

// Returns the part of each of `shared` in which this surface hides `other`. The strip starts at the
// row `top`.
pub inline fn Surface.hiding(self, other: Surface, top: Int, shared: Runs, width: Side) -> Runs {
  claim if shared.is_within(width) {
    every row in 0..strip_height { is_won_on(row, result, @depth, other.depth, top, shared) }
  }

  // Two planes cross at most once along a row. So a guess at where they do is right if the pixels
  // on both sides of it are.
  lead = @depth.lead_on_strip(other.depth, top, width)
  crossing = leftmost(rightmost(guess_crossing(lead), shared.start), shared.end)
  (left, right) = (Runs { ..shared, end: crossing }, Runs { ..shared, start: crossing })
  is_gaining = lead.per_column > 0
  (won, lost) = if is_gaining { (right, left) } else { (left, right) }
  (won_at, lost_at) = (-i32(not is_gaining), -i32(is_gaining))
  surely_won = masks.bitmask_x32(row => lead.in_lane(i32(crossing[row]) + won_at, row) > 0)
  surely_lost =
    masks.bitmask_x32(row => lead.in_lane(i32(crossing[row]) + lost_at, row) <= -lead.doubt)

  doubtful = (won.rows() & ~surely_won) | (lost.rows() & ~surely_lost)
  prove if shared.is_within(width) {
    every row in 0..strip_height {
      has_bit32(doubtful, row) or is_won_on(row, won, @depth, other.depth, top, shared)
    }
  }

  if doubtful == 0 { return won }
  hiding_exactly(@depth, other.depth, top, shared, doubtful).on(doubtful, won)
}

// On this row, `won` has just those pixels of `shared` at which `depth` hides `other`.
pub spec fn is_won_on(
  row: Int,
  won: Runs,
  depth: Depth,
  other: Depth,
  top: Int,
  shared: Runs,
) -> Bool {
  every x: Int {
    won.has(row, x) == (shared.has(row, x) and hides(depth, other, x, top + row))
  }
}

// Returns the first column of each row that's past the place where the lead changes sign, or so.
inline fn guess_crossing(lead: Lead) -> Columns {
  per_lead = if lead.per_column == 0 { F32(4 * max_side) } else { -1.0 / F32(lead.per_column) }
  (at_top, per_row) =
    ((F32(lead.at_origin) - 0.5).mul_add(per_lead, 1.0), F32(lead.per_row) * per_lead)
  columns(row => i16(F32(row).mul_add(per_row, at_top).to_int_clamped(0, max_side)))
}

// Only the given rows of the result mean anything.
simd fn hiding_exactly(depth: Depth, other: Depth, top: Int, shared: Runs, rows: Rows) -> Runs {
  claim every row in 0..strip_height {
    if has_bit32(rows, row) { is_won_on(row, result, depth, other, top, shared) }
  }

  var won = shared
  for row in Bits(rows) {
    invariant every done in 0..strip_height {
      if has_bit32(rows, done) and not has_bit32(_rest.left, done) {
        is_won_on(done, won, depth, other, top, shared)
      }
    }

    run = depth.hiding(other, top + row, Run { start: shared.start[row], end: shared.end[row] })
    (won.start[row], won.end[row]) = (i16(run.start), i16(run.end))
  }

  won
}
