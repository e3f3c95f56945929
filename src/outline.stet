// Finds the run of pixels that a polygon covers on each row.
//
// An edge and the eye make a plane, and a pixel is covered if its ray is on the inner side of every
// such plane. That test is exact, so neighbours leave no cracks, and it works for corners that are
// behind the eye, so nothing has to be clipped. A centre that's exactly on an edge belongs to the
// polygon on its right, or under a level edge, to the one below.

import ./camera { Lens, Projected, Ramp, Side, max_side }
import ./polygon { Polygon }
import ./runs { Runs, strip_height }

// Columns or rows, from `start` up to but not including `end`.
pub data Run { start: Int, end: Int }

pub fn Run.is_empty(self) -> Bool { @start >= @end }

pub fn Run.size(self) -> Int { @end - @start }

pub fn Run.overlap(self, other: Run) -> Run {
  Run { start: max(@start, other.start), end: min(@end, other.end) }
}

// On `rows`, a pixel is inside the edge if `inside` isn't negative there.
type Edge { inside: Ramp, rows: Run }

// One polygon's shape on the screen.
pub type Outline {
  pub readonly rows: Run,
  pub readonly nearest: Int,  // the least depth of any corner
  pub readonly farthest: Int,
  edges: Run,  // positions in the Outlines that it came from
}

// The outlines of one frame. The lists keep their memory from one frame to the next.
pub type Outlines { edges: List<Edge> = [], corners: List<Projected> = [] }

pub fn Outlines.new() -> Outlines { Outlines {} }

pub fn Outlines.clear(edit self) { @edges.clear() }

// Returns none if the polygon plainly covers no pixel.
pub fn Outlines.add(edit self, polygon: Polygon, lens: Lens) -> Outline? {
  height = polygon.facing(lens.eye).height
  if height == 0 or (height < 0 and polygon.sides is :front) { return none }

  @corners.clear()
  for corner in polygon.corners { @corners.push(lens.project(corner)) }
  if is_off_screen(@corners, lens) { return none }

  var nearest = Int.max_value(), farthest = 0
  for corner in @corners {
    (nearest, farthest) = (min(nearest, corner.depth), max(farthest, corner.depth))
  }

  // A polygon that reaches behind the eye has no top or bottom, so each edge is tried on every row.
  is_ahead = nearest > 0
  first_edge = @edges.size
  last = @corners.size - 1
  var rows = Run { start: lens.height, end: 0 }
  var tail = polygon.corners[last].offset_from(lens.eye)
  var tail_row = if is_ahead { row_below(@corners[last], lens) } else { 0 }
  for i, corner in polygon.corners {
    head = corner.offset_from(lens.eye)
    head_row = if is_ahead { row_below(@corners[i], lens) } else { lens.height }
    edge_rows = Run { start: min(tail_row, head_row), end: max(tail_row, head_row) }
    inward = if height > 0 { head.cross(tail) } else { tail.cross(head) }
    if not edge_rows.is_empty() and not inward.is_zero() {
      @edges.push(Edge { inside: with_fill_rule(lens.ramp(inward)), rows: edge_rows })
      rows = Run { start: min(rows.start, edge_rows.start), end: max(rows.end, edge_rows.end) }
    }

    tail = head
    if is_ahead { tail_row = head_row }
  }

  if rows.is_empty() { return none }
  Outline { rows, nearest, farthest, edges: Run { start: first_edge, end: @edges.size } }
}

// Returns the outline's runs on the strip that starts at the row `top`, but only on `rows`. Those
// have to be among both the strip's rows and the outline's own.
pub fn Outlines.trace(self, outline: Outline, top: Int, rows: Run, width: Side) -> Runs {
  var runs = Runs { start: [0; strip_height], end: [0; strip_height] }
  runs.end[rows.start - top..rows.end - top].fill(i16(width))
  for edge in @edges[outline.edges.start..outline.edges.end] {
    shared = edge.rows.overlap(rows)
    if not shared.is_empty() { trim(edit runs, top, shared, edge.inside) }
  }

  runs
}

fn is_off_screen(corners: [Projected], lens: Lens) -> Bool {
  corners.all(corner => corner.depth <= 0)
    or corners.all(corner => corner.x < 0)
    or corners.all(corner => corner.y < 0)
    or corners.all(corner => corner.x > corner.depth * (lens.width - 1))
    or corners.all(corner => corner.y > corner.depth * (lens.height - 1))
}

// Returns the first row whose centres aren't above the corner, or the height if there's none.
fn row_below(corner: Projected, lens: Lens) -> Int {
  corner.y.ceil_div(corner.depth).clamp(0, lens.height)
}

// Leaves out the centres that are exactly on a right or a bottom edge.
fn with_fill_rule(inside: Ramp) -> Ramp {
  is_left_or_top = inside.per_column > 0 or (inside.per_column == 0 and inside.per_row > 0)
  if is_left_or_top { inside } else { Ramp { ..inside, at_origin: inside.at_origin - 1 } }
}

// Cuts the runs of `rows` down to where `inside` isn't negative.
fn trim(edit runs: Runs, top: Int, rows: Run, inside: Ramp) {
  if inside.per_column == 0 {
    for y in rows.start..rows.end {
      if inside.at(0, y) < 0 { runs.end[y - top] = 0 }
    }

    return
  }

  var columns = Quotient(inside.at(0, rows.start), inside.per_row, inside.per_column.abs())
  if inside.per_column > 0 {
    for edit start in runs.start[rows.start - top..rows.end - top] {
      start = i16(max(min(-columns.next(), max_side), start))
    }
  } else {
    for edit end in runs.end[rows.start - top..rows.end - top] {
      end = i16(min(max(columns.next() + 1, 0), end))
    }
  }
}

// Gives (first + n * step) / divisor, rounded down, for n = 0, 1, 2 and so on, by adding alone.
type Quotient { whole: Int, rest: Int, whole_step: Int, rest_step: Int, divisor: Int }

fn Quotient.new(first: Int, step: Int, divisor: Int) -> Quotient {
  (whole, whole_step) = (first.floor_div(divisor), step.floor_div(divisor))
  Quotient {
    whole,
    rest: first - whole * divisor,
    whole_step,
    rest_step: step - whole_step * divisor,
    divisor,
  }
}

fn Quotient.next(edit self) -> Int {
  current = @whole
  @rest += @rest_step
  carry = Int(@rest >= @divisor)
  @whole += @whole_step + carry
  @rest -= @divisor & -carry
  current
}
