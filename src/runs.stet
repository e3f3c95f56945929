// The screen is worked on in strips of 32 rows, with a row in each lane of a vector.

import masks

pub const strip_height = 32

// A column for each row of a strip.
pub type Columns = [i16; strip_height]

// Some of the rows of a strip, with a bit for each.
pub type Rows = u32

// A run for each row of a strip. A row has none unless its start is less than its end.
pub data Runs { start: Columns, end: Columns }

pub spec fn Runs.has(self, row: Int, x: Int) -> Bool {
  0 <= row < strip_height and @start[row] <= x < @end[row]
}

// No run reaches past either side of a screen of this width.
pub spec fn Runs.is_within(self, width: Int) -> Bool {
  every row in 0..strip_height {
    @start[row] >= @end[row] or (0 <= @start[row] and @end[row] <= width)
  }
}

pub spec fn any_has(all: [Runs], row: Int, x: Int) -> Bool {
  any runs in all { runs.has(row, x) }
}

pub spec fn Runs.is_inside(self, other: Runs) -> Bool {
  every row in 0..strip_height {
    @start[row] >= @end[row] or (other.start[row] <= @start[row] and @end[row] <= other.end[row])
  }
}

pub proof fn lies_inside(runs: Runs, other: Runs) {
  require every row in 0..strip_height {
    every x: Int {
      if runs.has(row, x) { other.has(row, x) }
    }
  }

  claim runs.is_inside(other)

  prove every row in 0..strip_height {
    if runs.start[row] < runs.end[row] {
      other.has(row, runs.start[row]) and other.has(row, runs.end[row] - 1)
    }
  }
}

// Each row that has no run is as it is in `no_runs`.
pub spec fn Runs.is_tidy(self) -> Bool {
  every row in 0..strip_height {
    @start[row] < @end[row] or (@start[row] == i16.max_value() and @end[row] == 0)
  }
}

pub spec fn Runs.size(self, row: Int) -> Int {
  if 0 <= row < strip_height { max(Int(@end[row]) - @start[row], 0) } else { 0 }
}

pub spec fn Runs.is_on_first_row(self) -> Bool {
  every row in 1..strip_height { @size(row) == 0 }
}

pub spec fn Runs.pixel_count(self) -> Int { range_list(0, strip_height).sum(row => @size(row)) }

// A rectangle of the screen, which doesn't include its right or bottom edge.
pub data Patch { left: i16, right: i16, top: i16, bottom: i16 }

pub spec fn Patch.has(self, x: Int, y: Int) -> Bool { @left <= x < @right and @top <= y < @bottom }

// No column is to the right of these starts, or to the left of these ends.
pub const no_runs = Runs { start: [i16.max_value(); strip_height], end: [0; strip_height] }

// Returns the rows that have a run.
pub inline fn Runs.rows(self) -> Rows { left_of(@start, @end) }

pub inline fn Runs.overlap(self, other: Runs) -> Runs {
  Runs { start: rightmost(@start, other.start), end: leftmost(@end, other.end) }
}

// A row that has no run has to be as it is in `no_runs`, here and in `patch`.
pub inline fn Runs.hull(self, other: Runs) -> Runs {
  Runs { start: leftmost(@start, other.start), end: rightmost(@end, other.end) }
}

// Returns a patch that's just wide enough for all the runs.
pub inline fn Runs.patch(self, top: i16, bottom: i16) -> Patch {
  claim every row in 0..strip_height { result.left <= @start[row] and @end[row] <= result.right }
  claim result.top == top, result.bottom == bottom

  var left = i16.max_value(), right: i16 = 0
  for row in 0..strip_height {
    (left, right) = (min(left, @start[row]), max(right, @end[row]))
  }

  Patch { left, right, top, bottom }
}

// Returns these runs on `rows`, and `other` elsewhere.
pub inline fn Runs.on(self, rows: Rows, other: Runs) -> Runs {
  Runs { start: pick(rows, @start, other.start), end: pick(rows, @end, other.end) }
}

pub spec fn is_at_most(a: Columns, b: Columns) -> Bool {
  every row in 0..strip_height { a[row] <= b[row] }
}

pub inline fn left_of(a: Columns, b: Columns) -> Rows {
  claim every row in 0..strip_height { has_bit32(result, row) == (a[row] < b[row]) }
  claim (result == 0) == is_at_most(b, a)

  masks.bitmask_x32(row => a[row] < b[row])
}

pub inline fn leftmost(a: Columns, b: Columns) -> Columns {
  claim every row in 0..strip_height { result[row] == min(a[row], b[row]) }

  columns(row => min(a[row], b[row]))
}

pub inline fn rightmost(a: Columns, b: Columns) -> Columns {
  claim every row in 0..strip_height { result[row] == max(a[row], b[row]) }

  columns(row => max(a[row], b[row]))
}

// Returns `a` on `rows`, and `b` elsewhere.
pub inline fn pick(rows: Rows, a: Columns, b: Columns) -> Columns {
  claim every row in 0..strip_height {
    result[row] == if has_bit32(rows, row) { a[row] } else { b[row] }
  }

  columns(row => if (rows >> row) & 1 != 0 { a[row] } else { b[row] })
}

pub inline fn columns(column_of: fn(masks.Lane32) -> i16) -> Columns {
  var all = [i16(0); strip_height]
  for row in 0..strip_height { all[row] = column_of(row) }
  all
}
