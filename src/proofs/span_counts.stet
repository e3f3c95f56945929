// Why a tally has the change in a strip's number of spans.

part of slots

// How many more spans the slots from `first` up to `after` have on a row, once the columns from
// `start` to `end` are cut out of them.
spec fn spans_cut(slots: [Slot], first: Int, after: Int, start: Int, end: Int, row: Lane32) -> Int {
  if not 0 < first < after <= slots.size { return 0 }
  (left, right) = (Int(slots[after - 2].end[row]), Int(slots[after - 1].end[row]))
  is_span = slots[after - 1].surface != gap and left < right
  spans_cut(slots, first, after - 1, start, end, row)
    + if is_span { Int(left < start) + Int(end < right) - 1 } else { 0 }
}

spec fn spans_gained(slots: [Slot], first: Int, after: Int, piece: Runs, row: Lane32) -> Int {
  if piece.size(row) > 0 {
    spans_cut(slots, first, after, piece.start[row], piece.end[row], row)
  } else {
    0
  }
}

proof fn a_cut_between_spans_is_free(slots: [Slot], first: Int, after: Int, at: Int, row: Lane32) {
  require are_in_order(slots), 0 <= at < slots.size
  claim spans_cut(slots, first, after, slots[at].end[row], slots[at].end[row], row) == 0

  if 0 < first < after {
    a_cut_between_spans_is_free(slots, first, after - 1, at, row)
  }
}

proof fn spans_join(a: [Slot], b: [Slot], row: Int) {
  require a.size > 0, b.size > 0
  claim spans_on(a + b, row)
    == spans_on(a, row) + spans_in(a[a.size - 1].end, b[0], row) + spans_on(b, row)

  if b.size > 1 { spans_join(a, b[..b.size - 1], row) }
}

proof fn both_parts_are_counted(
  slots: [Slot],
  first: Int,
  after: Int,
  start: Columns,
  slot: Slot,
  row: Lane32,
) {
  require are_in_order(slots), 0 < first <= after <= slots.size
  require slots[first - 1].end[row] <= start[row] <= slot.end[row]
  claim spans_on(left_parts(slots, first, after, start), row)
      + spans_on(right_parts(slots, first, after, slot), row)
    == spans_on(slots[..after], row)
      + spans_cut(slots, first, after, start[row], slot.end[row], row)

  if after > first {
    both_parts_are_counted(slots, first, after - 1, start, slot, row)
    left_parts_on_a_row(slots, first, after - 1, start, row, 0)
    right_parts_on_a_row(slots, first, after - 1, slot, row, 0)
  }
}

proof fn parts_are_counted(
  slots: [Slot],
  before: [Slot],
  first: Int,
  after: Int,
  start: Columns,
  slot: Slot,
  row: Lane32,
) {
  require are_in_order(before), 0 < first <= after <= before.size
  require before[first - 1].end[row] <= start[row] <= slot.end[row] <= before[after - 1].end[row]

  spec left = left_parts(before, first, after, start)
  spec right = right_parts(before, first, after, slot)

  require identical(slots, left + right + before[after..])

  claim spans_on(slots, row)
    == spans_on(before, row)
      + spans_in(start, slot, row)
      + spans_cut(before, first, after, start[row], slot.end[row], row)

  both_parts_are_counted(before, first, after, start, slot, row)
  left_parts_on_a_row(before, first, after, start, row, 0)
  right_parts_on_a_row(before, first, after, slot, row, 0)
  spans_join(left, right, row)
  if after < before.size {
    spans_join(left + right, before[after..], row)
    spans_join(before[..after], before[after..], row)
  }
}

proof fn spans_need_pixels(slots: [Slot]) {
  require are_in_order(slots), slots.size > 0
  claim every row in 0..strip_height {
    spans_on(slots, row) <= slots[slots.size - 1].end[row] - slots[0].end[row]
  }

  if slots.size > 1 { spans_need_pixels(slots[..slots.size - 1]) }
}

// The step of a loop that counts a strip's spans a slot at a time.
pub proof fn one_more_slot(slots: [Slot], at: Int) {
  require 0 < at < slots.size

  spec rows = left_of(slots[at - 1].end, slots[at].end)
  claim span_count(slots[..at + 1])
    == span_count(slots[..at]) + if slots[at].surface == gap { 0 } else { rows.count_ones() }

  ones_are_counted(rows)
  prove every row in 0..strip_height {
    spans_on(slots[..at + 1], row)
      == spans_on(slots[..at], row) + Int(slots[at].surface != gap and has_bit32(rows, row))
  }
}

pub proof fn gaps_are_not_counted(slots: [Slot]) {
  require every at in 1..slots.size { slots[at].surface == gap }
  claim span_count(slots) == 0

  if slots.size > 1 { gaps_are_not_counted(slots[..slots.size - 1]) }
}

pub proof fn spans_fit_their_strip(slots: [Slot]) {
  require are_in_order(slots), slots.size > 0, is_at_most(left_edge.end, slots[0].end)
  claim pixels_in_spans(slots) <= total(slots[slots.size - 1].end)

  if slots.size > 1 {
    spans_fit_their_strip(slots[..slots.size - 1])
    spans = Runs { start: slots[slots.size - 2].end, end: slots[slots.size - 1].end }
    prove every row in 0..strip_height { spans.size(row) + spans.start[row] == spans.end[row] }
  }
}
