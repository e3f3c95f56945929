// Counts the spans that an insertion adds, splits and removes.

import ./lanes { ones_are_counted }
import ./runs { Columns, Rows, columns, is_at_most, pick, rightmost, strip_height }

// What one insertion did to a strip.
pub data Tally {
  rows: Rows = 0,  // where the runs won something
  added: Int = 0,
  split: Int = 0,
  removed: Size = 0,
  change: Columns = [0; strip_height],  // how many more spans each row has
  most: Columns = [0; strip_height],    // the greatest that `change` has been
}

pub spec fn total(counts: Columns) -> Int {
  range_list(0, strip_height).sum(row => counts.get(row) else 0)
}

// The totals agree with the rows.
pub spec fn Tally.adds_up(self) -> Bool {
  @added + @split - @removed == total(@change) and every row in 0..strip_height { @most[row] >= 0 }
}

pub inline fn Tally.cut(edit self, split: Rows, removed: Rows) {
  claim if (old self).adds_up() { @adds_up() }
  claim every row in 0..strip_height {
    @change[row] == (old @change)[row] + Int(has_bit32(split, row)) - Int(has_bit32(removed, row))
  }

  if split | removed == 0 { return }
  @split += split.count_ones()
  @removed += removed.count_ones()
  @change = plus(plus(@change, split, 1), removed, -1)
}

pub inline fn Tally.add(edit self, rows: Rows) {
  claim if (old self).adds_up() { @adds_up() }
  claim every row in 0..strip_height {
    @change[row] == (old @change)[row] + Int(has_bit32(rows, row))
      and @most[row] == max((old @most)[row], @change[row])
  }

  @rows |= rows
  @added += rows.count_ones()
  @change = plus(@change, rows, 1)
  @most = rightmost(@most, @change)
}

inline fn plus(counts: Columns, rows: Rows, step: i16) -> Columns {
  claim every row in 0..strip_height {
    result[row] == counts[row] + if has_bit32(rows, row) { step } else { 0 }
  }

  claim total(result) == total(counts) + step * rows.count_ones()

  sums = pick(rows, columns(row => counts[row] + step), counts)
  proof total_grows(sums, counts, rows, step, strip_height)
  proof ones_are_counted(rows)
  sums
}

proof fn total_grows(sums: Columns, counts: Columns, rows: Rows, step: Int, n: Int) {
  require 0 <= n <= strip_height
  require every row in 0..strip_height {
    sums[row] == counts[row] + if has_bit32(rows, row) { step } else { 0 }
  }

  claim range_list(0, n).sum(row => sums.get(row) else 0)
    == range_list(0, n).sum(row => counts.get(row) else 0)
      + step * range_list(0, n).count(row => has_bit32(rows, row))

  if n > 0 { total_grows(sums, counts, rows, step, n - 1) }
}

// Returns the most extra spans that the insertion needs, if the rows take theirs from the pool in
// turn, each from left to right.
pub inline fn Tally.highest(self) -> Int {
  proved require @adds_up(), is_at_most(@change, @most)
  claim @added + @split - @removed <= result <= total(@most)

  if @removed == 0 { return @added + @split }
  var taken = 0, highest = 0
  for row in 0..strip_height {
    invariant max(taken, highest) <= range_list(0, row).sum(done => @most.get(done) else 0)
    invariant taken <= highest, taken == range_list(0, row).sum(done => @change.get(done) else 0)

    highest = max(highest, taken + @most[row])
    taken += @change[row]
  }

  highest
}
