// Finds the run of pixels that a polygon covers on each row.
//
// An edge and the eye make a plane, and a pixel is covered if its ray is on the inner side of every
// such plane. That test is exact, so neighbours leave no cracks, and it works for corners that are
// behind the eye, so nothing has to be clipped. A centre that's exactly on an edge belongs to the
// polygon on its right, or under a level edge, to the one below.

import ./camera { Lens, Projected, Ramp, Side, max_side }
import ./polygon { Polygon }
import ./runs { Runs, strip_height }
import ./space { Vector }

// Columns or rows, from `start` up to but not including `end`.
pub data Run { start: Int, end: Int }

pub fn Run.is_empty(self) -> Bool { @start >= @end }

pub spec fn Run.has(self, at: Int) -> Bool { @start <= at < @end }

pub fn Run.size(self) -> Int { @end - @start }

pub fn Run.overlap(self, other: Run) -> Run {
  Run { start: max(@start, other.start), end: min(@end, other.end) }
}

// On `rows`, a pixel is inside the edge if `inside` isn't negative there.
internal type Edge { inside: Ramp, rows: Run }

spec fn Edge.admits(self, x: Int, y: Int) -> Bool { not @rows.has(y) or @inside.value(x, y) >= 0 }

// One polygon's shape on the screen.
pub type Outline {
  pub readonly rows: Run,
  pub readonly nearest: Int,  // the least depth of any corner
  pub readonly farthest: Int,
  edges: Run,  // positions in the Outlines that it came from
}

// The outlines of one frame. The lists keep their memory from one frame to the next.
pub type Outlines { edges: List<Edge> = [], corners: List<Projected> = [] }

pub fn Outlines.new() -> Outlines { Outlines {} }

pub fn Outlines.clear(edit self) { @edges.clear() }

// Returns none if the polygon plainly covers no pixel.
pub fn Outlines.add(edit self, polygon: Polygon, lens: Lens) -> Outline? {
  height = polygon.facing(lens.eye).height
  if height == 0 or (height < 0 and polygon.sides is :front) { return none }

  @corners.clear()
  for corner in polygon.corners { @corners.push(lens.project(corner)) }
  if is_off_screen(@corners, lens) { return none }

  var nearest = Int.max_value(), farthest = 0
  for corner in @corners {
    (nearest, farthest) = (min(nearest, corner.depth), max(farthest, corner.depth))
  }

  // A polygon that reaches behind the eye has no top or bottom, so each edge is tried on every row.
  is_ahead = nearest > 0
  first_edge = @edges.size
  last = @corners.size - 1
  var rows = Run { start: lens.height, end: 0 }
  var tail = polygon.corners[last].offset_from(lens.eye)
  var tail_row = if is_ahead { row_below(@corners[last], lens) } else { 0 }
  for i, corner in polygon.corners {
    head = corner.offset_from(lens.eye)
    head_row = if is_ahead { row_below(@corners[i], lens) } else { lens.height }
    edge_rows = Run { start: min(tail_row, head_row), end: max(tail_row, head_row) }
    inward = inward_of(tail, head, height)
    if not edge_rows.is_empty() and not inward.is_zero() {
      @edges.push(Edge { inside: with_fill_rule(lens.ramp(inward)), rows: edge_rows })
      rows = Run { start: min(rows.start, edge_rows.start), end: max(rows.end, edge_rows.end) }
    }

    tail = head
    if is_ahead { tail_row = head_row }
  }

  if rows.is_empty() { return none }
  Outline { rows, nearest, farthest, edges: Run { start: first_edge, end: @edges.size } }
}

// Returns the outline's runs on the strip that starts at the row `top`, but only on `rows`. Those
// have to be among both the strip's rows and the outline's own.
pub fn Outlines.trace(self, outline: Outline, top: Int, rows: Run, width: Side) -> Runs {
  // A run has exactly the pixels that are inside all of the outline's edges.
  claim every row in 0..strip_height {
    every x: Int {
      result.has(row, x)
        == (0 <= x < width and rows.has(top + row) and @admit(outline.edges, x, top + row))
    }
  }

  var runs = Runs { start: [0; strip_height], end: [0; strip_height] }
  runs.end[rows.start - top..rows.end - top].fill(i16(width))
  for done, edge in @edges[outline.edges.start..outline.edges.end] {
    invariant every row in 0..strip_height {
      every x: Int {
        edges = Run { ..outline.edges, end: outline.edges.start + done }
        runs.has(row, x) == (0 <= x < width and rows.has(top + row) and @admit(edges, x, top + row))
      }
    }

    shared = edge.rows.overlap(rows)
    if not shared.is_empty() { trim(edit runs, top, shared, edge.inside) }
  }

  runs
}

spec fn Outlines.admit(self, edges: Run, x: Int, y: Int) -> Bool {
  every at, edge in @edges { not edges.has(at) or edge.admits(x, y) }
}

fn is_off_screen(corners: [Projected], lens: Lens) -> Bool {
  corners.all(corner => corner.depth <= 0)
    or corners.all(corner => corner.x < 0)
    or corners.all(corner => corner.y < 0)
    or corners.all(corner => corner.x > corner.depth * (lens.width - 1))
    or corners.all(corner => corner.y > corner.depth * (lens.height - 1))
}

// Returns the first row whose centres aren't above the corner, or the height if there's none.
fn row_below(corner: Projected, lens: Lens) -> Int {
  corner.y.ceil_div(corner.depth).clamp(0, lens.height)
}

// Returns the inward normal of the plane through the eye and an edge. `height` is positive if the
// polygon is seen from its front.
inline fn inward_of(tail: Vector, head: Vector, height: Int) -> Vector {
  if height > 0 { head.cross(tail) } else { tail.cross(head) }
}

// Neighbours that face the same way run along their shared edge in opposite directions. Unless it's
// seen end on, each pixel is inside it for exactly one of them.
pub proof fn a_shared_edge_leaves_no_crack(
  a: Vector,
  b: Vector,
  height: Int,
  lens: Lens,
  x: Int,
  y: Int,
) {
  claim if lens.ramp(inward_of(a, b, height)) returns mine
      and lens.ramp(inward_of(b, a, height)) returns theirs {
    mine == Ramp { at_origin: 0, per_column: 0, per_row: 0 }
      or (with_fill_rule(mine).value(x, y) >= 0) != (with_fill_rule(theirs).value(x, y) >= 0)
  }
}

// Leaves out the centres that are exactly on a right or a bottom edge.
fn with_fill_rule(inside: Ramp) -> Ramp {
  is_left_or_top = inside.per_column > 0 or (inside.per_column == 0 and inside.per_row > 0)
  if is_left_or_top { inside } else { Ramp { ..inside, at_origin: inside.at_origin - 1 } }
}

// Cuts the runs of `rows` down to where `inside` isn't negative.
fn trim(edit runs: Runs, top: Int, rows: Run, inside: Ramp) {
  proved require can_be_trimmed(runs)
  claim is_trimmed(runs, old runs, top, Edge { inside, rows })

  if inside.per_column == 0 {
    for y in rows.start..rows.end {
      invariant is_trimmed(runs, old runs, top, Edge { inside, rows: Run { ..rows, end: y } })

      if inside.at(0, y) < 0 { runs.end[y - top] = 0 }
    }

    return
  }

  var columns = Quotient(inside.at(0, rows.start), inside.per_row, inside.per_column.abs())
  if inside.per_column > 0 {
    for done, edit start in runs.start[rows.start - top..rows.end - top] {
      invariant columns.is_at(inside.value(0, rows.start + done), inside.per_row, inside.per_column)

      // The rows that are done have lost just the pixels outside the edge, as in the loop below.
      invariant is_trimmed(runs, old runs, top, Edge {
        inside,
        rows: Run { ..rows, end: rows.start + done },
      })

      prove every x: Int {
        (inside.value(x, rows.start + done) >= 0) == (x >= -columns.whole)
      }

      start = i16(max(min(-columns.next(), max_side), start))
    }
  } else {
    for done, edit end in runs.end[rows.start - top..rows.end - top] {
      invariant columns.is_at(
        inside.value(0, rows.start + done),
        inside.per_row,
        -inside.per_column,
      )
      invariant is_trimmed(runs, old runs, top, Edge {
        inside,
        rows: Run { ..rows, end: rows.start + done },
      })

      end = i16(min(max(columns.next() + 1, 0), end))
    }
  }
}

spec fn can_be_trimmed(runs: Runs) -> Bool {
  every row in 0..strip_height { 0 <= runs.start[row] and runs.end[row] <= max_side }
}

spec fn is_trimmed(runs: Runs, before: Runs, top: Int, edge: Edge) -> Bool {
  can_be_trimmed(runs) and every row in 0..strip_height {
    every x: Int {
      runs.has(row, x) == (before.has(row, x) and edge.admits(x, top + row))
    }
  }
}

// Gives (first + n * step) / divisor, rounded down, for n = 0, 1, 2 and so on, by adding alone.
type Quotient { whole: Int, rest: Int, whole_step: Int, rest_step: Int, divisor: Int }

spec fn Quotient.is_at(self, value: Int, step: Int, divisor: Int) -> Bool {
  @divisor == divisor
    and 0 <= @rest < divisor
    and 0 <= @rest_step < divisor
    and @whole * divisor + @rest == value
    and @whole_step * divisor + @rest_step == step
}

fn Quotient.new(first: Int, step: Int, divisor: Int) -> Quotient {
  (whole, whole_step) = (first.floor_div(divisor), step.floor_div(divisor))
  Quotient {
    whole,
    rest: first - whole * divisor,
    whole_step,
    rest_step: step - whole_step * divisor,
    divisor,
  }
}

fn Quotient.next(edit self) -> Int {
  current = @whole
  @rest += @rest_step
  carry = Int(@rest >= @divisor)
  @whole += @whole_step + carry
  @rest -= @divisor & -carry
  current
}
