// Neighbouring rows have nearly the same list, so the 32 lists of a strip are kept side by side, as
// one list of slots. A slot has one surface, and for each row a span of it, which may be empty. It
// starts where the slot before it ends, so the spans of a row are in order and can't overlap. A
// span is never cut between two slots.
//
//     slot:   0 (wall)   1 (crate)   2 (wall)   3 (gap)
//     row 0:  0..50      50..50      50..50     50..64
//     row 1:  0..20      20..30      30..51     51..64

import ./runs { Columns, Runs, left_of, leftmost, rightmost, strip_height }
import ./tally { Tally }

// `surface` is a position in the list that `insert` is given, or else `gap`.
pub data Slot { end: Columns, surface: u32, farthest: F32 }

// Marks a slot in which nothing is seen. Gaps aren't spans, and aren't counted.
pub const gap = u32.max_value()

// Every strip begins with this slot, which only says where the next one starts.
pub const left_edge = Slot { end: [0; strip_height], surface: gap, farthest: F32.infinity() }

// Returns the first slot that ends to the right of `columns` on some row. There has to be one.
pub inline fn first_past(slots: [Slot], columns: Columns) -> Int {
  var before = 0, size = slots.size
  while size > 1 {
    half = size >> 1
    before += half & -Int(left_of(columns, slots[before + half].end) == 0)
    size -= half
  }

  before + 1
}

// Puts a piece that runs from `start` to `slot.end` in among the slots, and cuts them back to make
// room. No slot before `from` is in its way.
pub inline fn splice(
  edit slots: List<Slot>,
  from: Int,
  start: Columns,
  slot: Slot,
  edit moved: List<Slot>,
  edit tally: Tally,
) {
  piece = Runs { start, end: slot.end }
  rows = piece.rows()
  var first = from
  while left_of(start, slots[first].end) == 0 { first += 1 }

  // The piece goes after the last slot that keeps something on its left.
  var after = first, last_left = first - 1
  while left_of(slots[after - 1].end, piece.end) != 0 {
    span = Runs { start: slots[after - 1].end, end: slots[after].end }
    met = span.rows() & rows
    (left, right) = (met & left_of(span.start, piece.start), met & left_of(piece.end, span.end))
    if left != 0 { last_left = after }
    counted = if slots[after].surface == gap { 0 } else { met }
    tally.cut(counted & left & right, counted & ~left & ~right)
    after += 1
  }

  tally.add(rows)

  // On the other rows, the new slot is empty, and lies between two spans.
  cut = piece.on(rows, Runs { start: slots[last_left].end, end: slots[last_left].end })
  if moved.size <= after - first { moved.grow_to(after - first + 1, left_edge) }
  moved[0] = Slot { ..slot, end: cut.end }
  var lefts = first, rights = 1, edge = slots[first - 1].end
  for at in first..after {
    old_slot = slots[at]
    slots[lefts] = Slot { ..old_slot, end: leftmost(old_slot.end, cut.start) }
    lefts += Int(left_of(edge, leftmost(old_slot.end, cut.start)) != 0)
    moved[rights] = Slot { ..old_slot, end: rightmost(old_slot.end, cut.end) }
    rights += Int(left_of(rightmost(edge, cut.end), old_slot.end) != 0)
    edge = old_slot.end
  }

  replace_items(edit slots, lefts, after, moved[..rights])
}

inline fn replace_items(edit slots: List<Slot>, from: Int, to: Int, items: [Slot]) {
  (rest, end) = (slots.size - to, from + items.size)
  while slots.size < end + rest { slots.push(left_edge) }
  slots.copy_items(to, end, rest)
  slots[from..end].copy_from(items)
  slots.truncate(end + rest)
}
