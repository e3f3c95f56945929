// Counts the spans that an insertion adds, splits and removes.

import ./runs { Columns, Rows, columns, pick, rightmost, strip_height }

// What one insertion did to a strip.
pub data Tally {
  rows: Rows = 0,  // where the runs won something
  added: Int = 0,
  split: Int = 0,
  removed: Int = 0,
  change: Columns = [0; strip_height],  // how many more spans each row has
  most: Columns = [0; strip_height],    // the greatest that `change` has been
}

pub inline fn Tally.cut(edit self, split: Rows, removed: Rows) {
  if split | removed == 0 { return }
  @split += split.count_ones()
  @removed += removed.count_ones()
  @change = plus(plus(@change, split, 1), removed, -1)
}

pub inline fn Tally.add(edit self, rows: Rows) {
  @rows |= rows
  @added += rows.count_ones()
  @change = plus(@change, rows, 1)
  @most = rightmost(@most, @change)
}

inline fn plus(counts: Columns, rows: Rows, step: i16) -> Columns {
  pick(rows, columns(row => counts[row] + step), counts)
}

// Returns the most extra spans that the insertion needs, if the rows take theirs from the pool in
// turn, each from left to right.
pub inline fn Tally.highest(self) -> Int {
  if @removed == 0 { return @added + @split }
  var total = 0, highest = 0
  for row in 0..strip_height {
    highest = max(highest, total + @most[row])
    total += @change[row]
  }

  highest
}
