// Why cutting a slot in keeps the order of a strip's slots, and the owners of its other pixels.

part of slots

// The slots before `first`, and then what's to the left of `start` of those up to `after`.
spec fn left_parts(slots: [Slot], first: Int, after: Int, start: Columns) -> [Slot] {
  require 0 < first <= after <= slots.size
  claim result.size >= first

  if after == first { return slots[..first] }
  end = leftmost(slots[after - 1].end, start)
  earlier = left_parts(slots, first, after - 1, start)
  if left_of(slots[after - 2].end, end) != 0 {
    earlier + [Slot { ..slots[after - 1], end }]
  } else {
    earlier
  }
}

// `slot`, and then what's to the right of it of the slots from `first` up to `after`.
spec fn right_parts(slots: [Slot], first: Int, after: Int, slot: Slot) -> [Slot] {
  require 0 < first <= after <= slots.size
  claim result.size >= 1

  if after == first { return [slot] }
  last = slots[after - 1]
  earlier = right_parts(slots, first, after - 1, slot)
  if left_of(rightmost(slots[after - 2].end, slot.end), last.end) != 0 {
    earlier + [Slot { ..last, end: rightmost(last.end, slot.end) }]
  } else {
    earlier
  }
}

// Each of `parts`, from `first` on, has only pixels that have its owner in `slots`.
spec fn keep_owners(parts: [Slot], first: Int, slots: [Slot], row: Lane32, x: Int) -> Bool {
  every i in max(first, 1)..parts.size {
    if parts[i - 1].end[row] <= x < parts[i].end[row] {
      identical(parts[i].owner(), owner_of(slots, row, x))
    }
  }
}

spec fn rise_to(slots: [Slot], row: Lane32, end: Int) -> Bool {
  slots.size > 0 and slots[slots.size - 1].end[row] == end and every j in 0..slots.size {
    every i in 0..j { slots[i].end[row] <= slots[j].end[row] }
  }
}

proof fn left_parts_on_a_row(
  slots: [Slot],
  first: Int,
  after: Int,
  start: Columns,
  row: Lane32,
  x: Int,
) {
  require 0 < first <= after <= slots.size,
    are_in_order(slots),
    slots[first - 1].end[row] <= start[row]

  spec parts = left_parts(slots, first, after, start)
  claim every i in 0..first { identical(parts[i], slots[i]) }
  claim rise_to(parts, row, min(slots[after - 1].end[row], start[row]))
  claim keep_owners(parts, first, slots, row, x)

  if after > first { left_parts_on_a_row(slots, first, after - 1, start, row, x) }
}

proof fn right_parts_on_a_row(
  slots: [Slot],
  first: Int,
  after: Int,
  slot: Slot,
  row: Lane32,
  x: Int,
) {
  require 0 < first <= after <= slots.size,
    are_in_order(slots),
    slots[first - 1].end[row] <= slot.end[row]

  spec parts = right_parts(slots, first, after, slot)
  claim identical(parts[0], slot)
  claim rise_to(parts, row, max(slots[after - 1].end[row], slot.end[row]))
  claim keep_owners(parts, 1, slots, row, x)

  if after > first { right_parts_on_a_row(slots, first, after - 1, slot, row, x) }
}

proof fn joined_on_a_row(
  slots: [Slot],
  before: [Slot],
  first: Int,
  after: Int,
  left: [Slot],
  right: [Slot],
  start: Int,
  row: Lane32,
  x: Int,
) {
  require 0 < first <= after <= before.size, are_in_order(before), first <= left.size
  require identical(slots, left + right + before[after..])
  require every i in 0..first { identical(left[i], before[i]) }
  require rise_to(left, row, start),
    rise_to(right, row, before[after - 1].end[row]),
    start <= right[0].end[row]
  require keep_owners(left, first, before, row, x), keep_owners(right, 1, before, row, x)
  claim rise_to(slots, row, before[before.size - 1].end[row])
  claim identical(
    owner_of(slots, row, x),
    if start <= x < right[0].end[row] { right[0].owner() } else { owner_of(before, row, x) },
  )
}

proof fn parts_make_a_splice(
  slots: [Slot],
  before: [Slot],
  first: Int,
  after: Int,
  start: Columns,
  slot: Slot,
) {
  require are_in_order(before), 0 < first <= after <= before.size
  require is_at_most(before[first - 1].end, start),
    is_at_most(start, slot.end),
    is_at_most(slot.end, before[after - 1].end)

  spec left = left_parts(before, first, after, start)
  spec right = right_parts(before, first, after, slot)

  require identical(slots, left + right + before[after..])

  claim is_spliced(slots, before, first, [Runs { start, end: slot.end }], slot.owner())

  left_parts_on_a_row(before, first, after, start, 0, 0)
  prove every row in 0..strip_height { rise_to(slots, row, before[before.size - 1].end[row]) } by {
    left_parts_on_a_row(before, first, after, start, row, 0)
    right_parts_on_a_row(before, first, after, slot, row, 0)
  }

  prove every row in 0..strip_height {
    every x: Int {
      identical(
        owner_of(slots, row, x),
        if start[row] <= x < slot.end[row] { slot.owner() } else { owner_of(before, row, x) },
      )
    }
  } by {
    left_parts_on_a_row(before, first, after, start, row, x)
    right_parts_on_a_row(before, first, after, slot, row, x)
    joined_on_a_row(slots, before, first, after, left, right, start[row], row, x)
  }
}
