// Neighbouring rows have nearly the same list, so the 32 lists of a strip are kept side by side, as
// one list of slots. A slot has one surface, and for each row a span of it, which may be empty. It
// starts where the slot before it ends, so the spans of a row are in order and can't overlap. A
// span is never cut between two slots.
//
//     slot:   0 (wall)   1 (crate)   2 (wall)   3 (gap)
//     row 0:  0..50      50..50      50..50     50..64
//     row 1:  0..20      20..30      30..51     51..64

part proofs/slots, proofs/span_counts

import masks { Lane32 }

import ./lanes { ones_are_counted }
import ./runs { Columns, Runs, any_has, is_at_most, left_of, leftmost, rightmost, strip_height }
import ./tally { Tally, total }

// `surface` is a position in the list that `insert` is given, or else `gap`.
pub data Slot { end: Columns, surface: u32, farthest: F32 }

// Marks a slot in which nothing is seen. Gaps aren't spans, and aren't counted.
pub const gap = u32.max_value()

// Every strip begins with this slot, which only says where the next one starts.
pub const left_edge = Slot { end: [0; strip_height], surface: gap, farthest: F32.infinity() }

// On every row, each slot ends at or after those before it.
pub spec fn are_in_order(slots: [Slot]) -> Bool {
  every j in 0..slots.size {
    every i in 0..j { is_at_most(slots[i].end, slots[j].end) }
  }
}

// The slots are in order, and share out each row from column 0 to `right_edge`.
pub spec fn share_out(slots: [Slot], right_edge: Columns) -> Bool {
  slots.size > 0 and are_in_order(slots) and every row in 0..strip_height {
    slots[0].end[row] == 0 and slots[slots.size - 1].end[row] == right_edge[row]
  }
}

// What a slot says of its pixels.
pub spec data Owner { surface: u32, farthest: F32 }

pub spec fn Slot.owner(self) -> Owner { Owner { surface: @surface, farthest: @farthest } }

// The position of the slot that has a pixel.
pub spec fn slot_at(slots: [Slot], row: Lane32, x: Int) -> Int {
  opaque

  claim 0 <= result <= slots.size
  claim every i in 0..result { slots[i].end[row] <= x }
  claim result == slots.size or x < slots[result].end[row]

  slots.find_where(slot => x < slot.end[row]) else slots.size
}

pub spec fn owner_of(slots: [Slot], row: Lane32, x: Int) -> Owner {
  at = slot_at(slots, row, x)
  if at < slots.size { slots[at].owner() } else { left_edge.owner() }
}

// 1 if a slot that starts at `start` has a span on the row, and otherwise 0.
pub spec fn spans_in(start: Columns, slot: Slot, row: Int) -> Int {
  Int(0 <= row < strip_height and slot.surface != gap and start[row] < slot.end[row])
}

pub spec fn spans_on(slots: [Slot], row: Int) -> Int {
  last = slots.size - 1
  if last < 1 {
    0
  } else {
    spans_on(slots[..last], row) + spans_in(slots[last - 1].end, slots[last], row)
  }
}

pub spec fn span_count(slots: [Slot]) -> Int {
  opaque
  range_list(0, strip_height).sum(row => spans_on(slots, row))
}

pub spec fn pixels_in_spans(slots: [Slot]) -> Int {
  last = slots.size - 1
  if last < 1 { return 0 }
  spans = Runs { start: slots[last - 1].end, end: slots[last].end }
  pixels_in_spans(slots[..last]) + if slots[last].surface == gap { 0 } else { spans.pixel_count() }
}

// Returns the first slot that ends to the right of `columns` on some row. There has to be one.
pub inline fn first_past(slots: [Slot], columns: Columns) -> Int {
  proved require slots.size > 0, is_at_most(slots[0].end, columns)
  claim 0 < result <= slots.size, is_at_most(slots[result - 1].end, columns)

  var before = 0, size = slots.size
  while size > 1 {
    half = size >> 1
    before += half & -Int(left_of(columns, slots[before + half].end) == 0)
    size -= half
  }

  before + 1
}

// Gives a surface the pixels of its pieces. No slot before `from` is in their way.
pub inline fn splice_all(
  edit slots: List<Slot>,
  from: Int,
  pieces: [Runs],
  surface: u32,
  farthest: F32,
  edit moved: List<Slot>,
) -> Tally {
  proved require are_in_order(slots), 0 < from <= slots.size
  proved require surface != gap, is_at_most(left_edge.end, slots[0].end)
  proved require every piece in pieces {
    piece.is_tidy() and is_at_most(slots[from - 1].end, piece.start)
  }

  claim is_spliced(slots, old slots, from, pieces, Owner { surface, farthest })
  claim result.adds_up(), is_at_most(result.change, result.most)
  claim span_count(slots) == span_count(old slots) + result.added + result.split - result.removed

  // At no time did a row have more spans than pixels.
  claim span_count(old slots) + total(result.most) <= total(slots[slots.size - 1].end)

  var tally = Tally {}
  proof spans_need_pixels(slots)
  for at, piece in pieces {
    invariant is_spliced(slots, old slots, from, pieces[..at], Owner { surface, farthest })
    invariant every row in 0..strip_height {
      spans_on(slots, row) == spans_on(old slots, row) + tally.change[row]
        and spans_on(old slots, row) + tally.most[row] <= slots[slots.size - 1].end[row]
    }

    splice(
      edit slots,
      from,
      piece.start,
      Slot { end: piece.end, surface, farthest },
      edit moved,
      edit tally,
    )
    proof spans_need_pixels(slots)
  }

  tally
}

// Puts a piece that runs from `start` to `slot.end` in among the slots, and cuts them back to make
// room. No slot before `from` is in its way.
inline fn splice(
  edit slots: List<Slot>,
  from: Int,
  start: Columns,
  slot: Slot,
  edit moved: List<Slot>,
  edit tally: Tally,
) {
  proved require are_in_order(slots), 0 < from <= slots.size, is_at_most(slots[from - 1].end, start)
  proved require Runs { start, end: slot.end }.is_tidy(), slot.surface != gap, tally.adds_up()
  claim is_spliced(slots, old slots, from, [Runs { start, end: slot.end }], slot.owner())
  claim tally.adds_up()
  claim every row in 0..strip_height {
    tally.change[row] - (old tally).change[row] == spans_on(slots, row) - spans_on(old slots, row)
      and tally.most[row] == max((old tally).most[row], tally.change[row])
  }

  piece = Runs { start, end: slot.end }

  // Holes can leave a run in thousands of pieces, which mustn't each walk past all the others.
  is_at_hand = left_of(start, slots[from].end) != 0
  first = if is_at_hand { from } else { from + first_past(slots[from..], start) }
  (last_left, after) = count_cuts(slots, first, piece, edit tally)
  tally.add(piece.rows())

  // On the other rows, the new slot is empty, and lies between two spans.
  cut = piece.on(piece.rows(), Runs { start: slots[last_left].end, end: slots[last_left].end })
  prove every row in 0..strip_height {
    spans_gained(slots, first, after, piece, row)
      == spans_cut(slots, first, after, cut.start[row], cut.end[row], row)
  } by {
    a_cut_between_spans_is_free(slots, first, after, last_left, row)
  }

  cut_in(edit slots, first, after, cut.start, Slot { ..slot, end: cut.end }, edit moved)
}

// `slots` is `before` with the pixels of `pieces` given to `owner`, and no other pixel changed.
pub spec fn is_spliced(
  slots: [Slot],
  before: [Slot],
  from: Int,
  pieces: [Runs],
  owner: Owner,
) -> Bool {
  0 < from <= before.size
    and from <= slots.size
    and are_in_order(slots)
    and (every i in 0..from { slots[i].end == before[i].end })
    and (every row in 0..strip_height {
      slots[slots.size - 1].end[row] == before[before.size - 1].end[row]
    })
    and every row in 0..strip_height {
      every x: Int {
        identical(
          owner_of(slots, row, x),
          if any_has(pieces, row, x) { owner } else { owner_of(before, row, x) },
        )
      }
    }
}

// Counts the spans that a piece splits or removes. Returns the last slot that keeps something on
// its left, which is where the piece goes, and the first slot that's wholly past it.
inline fn count_cuts(slots: [Slot], first: Int, piece: Runs, edit tally: Tally) -> (Int, Int) {
  proved require 0 < first <= slots.size, tally.adds_up()
  claim first <= result.0 + 1 <= result.1 <= slots.size,
    is_at_most(piece.end, slots[result.1 - 1].end)
  claim tally.adds_up(), tally.most == (old tally).most
  claim every row in 0..strip_height {
    tally.change[row] == (old tally).change[row] + spans_gained(slots, first, result.1, piece, row)
  }

  var after = first, last_left = first - 1
  while left_of(slots[after - 1].end, piece.end) != 0 {
    span = Runs { start: slots[after - 1].end, end: slots[after].end }
    met = span.rows() & piece.rows()
    (left, right) = (met & left_of(span.start, piece.start), met & left_of(piece.end, span.end))
    if left != 0 { last_left = after }
    counted = if slots[after].surface == gap { 0 } else { met }
    tally.cut(counted & left & right, counted & ~left & ~right)
    after += 1
  }

  (last_left, after)
}

// Replaces the slots from `first` up to `after` with their parts to the left of `start`, then
// `slot`, and then their parts to the right of that. A part that's empty on every row is dropped.
inline fn cut_in(
  edit slots: List<Slot>,
  first: Int,
  after: Int,
  start: Columns,
  slot: Slot,
  edit moved: List<Slot>,
) {
  proved require are_in_order(slots), 0 < first <= after <= slots.size
  proved require is_at_most(slots[first - 1].end, start), is_at_most(start, slot.end)
  proved require is_at_most(slot.end, slots[after - 1].end)
  claim is_spliced(slots, old slots, first, [Runs { start, end: slot.end }], slot.owner())
  claim every row in 0..strip_height {
    spans_on(slots, row)
      == spans_on(old slots, row)
        + spans_in(start, slot, row)
        + spans_cut(old slots, first, after, start[row], slot.end[row], row)
  }

  spec before = slots

  // With spare room, `moved` would take a renderer past the count of bytes in memory.tests.
  if moved.size <= after - first {
    moved.reserve_exact(after - first + 1 - moved.size)
    moved.grow_to(after - first + 1, left_edge)
  }

  moved[0] = slot
  var lefts = first, rights = 1, edge = slots[first - 1].end
  for at in first..after {
    invariant first <= lefts <= at, 0 < rights <= at - first + 1
    invariant slots.size == before.size, moved.size > after - first, edge == before[at - 1].end
    invariant every i in at..slots.size { identical(slots[i], before[i]) }
    invariant identical(slots[..lefts], left_parts(before, first, at, start))
    invariant identical(moved[..rights], right_parts(before, first, at, slot))

    old_slot = slots[at]
    slots[lefts] = Slot { ..old_slot, end: leftmost(old_slot.end, start) }
    lefts += Int(left_of(edge, leftmost(old_slot.end, start)) != 0)
    moved[rights] = Slot { ..old_slot, end: rightmost(old_slot.end, slot.end) }
    rights += Int(left_of(rightmost(edge, slot.end), old_slot.end) != 0)
    edge = old_slot.end
  }

  replace_items(edit slots, lefts, after, moved[..rights])
  proof parts_make_a_splice(slots, before, first, after, start, slot)
  prove every row in 0..strip_height {
    spans_on(slots, row)
      == spans_on(before, row)
        + spans_in(start, slot, row)
        + spans_cut(before, first, after, start[row], slot.end[row], row)
  } by {
    parts_are_counted(slots, before, first, after, start, slot, row)
  }
}

inline fn replace_items(edit slots: List<Slot>, from: Int, to: Int, items: [Slot]) {
  proved require 0 <= from <= to <= slots.size
  claim identical(slots, (old slots)[..from] + items + (old slots)[to..])

  (rest, end) = (slots.size - to, from + items.size)
  while slots.size < end + rest { slots.push(left_edge) }
  if end != to { slots.copy_items(to, end, rest) }
  slots[from..end].copy_from(items)
  slots.truncate(end + rest)
}
