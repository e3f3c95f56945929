// A sorted list of spans for each row of a band, which together hold no more than the pool's size.
//
// Neighbouring rows have nearly the same list, so the 32 lists of a strip are kept side by side, as
// one list of slots. A slot has one surface, and for each row a span of it, which may be empty. It
// starts where the slot before it ends, so the spans of a row are in order and can't overlap. A
// span is never cut between two slots.
//
//     slot:   0 (wall)   1 (crate)   2 (wall)   3 (gap)
//     row 0:  0..50      50..50      50..50     50..64
//     row 1:  0..20      20..30      30..51     51..64

import cpu/simd512

import ./band { Band, Grain }
import ./camera { Side }
import ./openings { Openings }
import ./outline { Run }
import ./runs {
  Columns, Rows, Runs, columns, left_of, leftmost, no_runs, pick, rightmost, strip_height,
}
import ./surface { Surface }

// `surface` is a position in the list that `insert` is given, or else `gap`.
pub data Slot { end: Columns, surface: u32, farthest: F32 }

// Marks a slot in which nothing is seen. Gaps aren't spans, and aren't counted.
pub const gap = u32.max_value()

// Every strip begins with this slot, which only says where the next one starts.
const left_edge = Slot { end: [0; strip_height], surface: gap, farthest: F32.infinity() }

pub data PoolFull {}

// A strip has more than `crowd` slots, and the band would be quicker with this grain.
pub data Crowded { grain: Grain }

const crowd = 512

// `misses` counts the insertions that won nothing, since the strip's openings were worked out.
type Strip { slots: List<Slot> = [], misses: Int = 0 }

// An insertion costs about as much as looking for openings in this many slots.
const slots_per_miss = 8

pub type Spans {
  capacity: Size,
  pub readonly width: Side = 1,
  pub readonly band: Band = Band { top: 0, bottom: 1 },
  strips: List<Strip> = [],
  pub readonly openings: Openings = Openings(),
  pieces: List<Runs> = [],  // what the runs that are being inserted have won, from left to right
  moved: List<Slot> = [],   // room for `splice` to work in
  peak: Int = 0,            // the most spans that were held at once since `clear`
  pub readonly runs: Int = 0,
  pub readonly split: Int = 0,
  pub readonly discarded: Int = 0,
}

pub fn Spans.new(capacity: Size) -> Spans { Spans { capacity } }

// Takes back every span and resets the counts.
pub simd fn Spans.clear(edit self, band: Band, width: Side) {
  @strips.grow_to(band.strip_count(), Strip {})
  for at, edit strip in @strips[..band.strip_count()] {
    right_edge = pick(band.rows_of(at), [i16(width); strip_height], left_edge.end)
    strip.misses = 0
    strip.slots.clear()
    strip.slots.extend([left_edge, Slot { ..left_edge, end: right_edge }])
  }

  @openings.open(band, width)
  (@band, @width, @peak, @runs, @split, @discarded) = (band, width, 0, 0, 0, 0)
}

// Says whether two thirds of the pool have never been needed since `clear`.
pub fn Spans.is_mostly_unused(self) -> Bool { @peak * 3 <= @capacity }

pub fn Spans.slots(self, strip: Int) -> [Slot] { @strips[strip].slots }

// Gives a surface each pixel of `runs` that's empty, or whose surface it hides. After a failure the
// band has to be cleared.
pub simd fn Spans.insert(edit self, strip: Int, runs: Runs, surface: u32, surfaces: [Surface]) {
  simd512.enable()
  (rows, top) = (runs.rows(), @band.top_of(strip))
  open = runs.overlap(@openings.get(top))
  if open.rows() == 0 { return @discard(rows) }
  offered = open.on(open.rows(), no_runs)

  edit slots = @strips[strip].slots
  first = first_past(slots, offered.start)
  find_pieces(slots[first - 1..], offered, surfaces[surface], surfaces, top, @width, edit @pieces)
  if @pieces.is_empty() {
    @note_miss(strip, surfaces[surface].extent.nearest)
    return @discard(rows)
  }

  var tally = Tally {}
  for piece in @pieces {
    slot = Slot { end: piece.end, surface, farthest: surfaces[surface].extent.farthest }
    splice(edit slots, first, piece.start, slot, edit @moved, edit tally)
  }

  held = @runs + @split - @discarded
  if held + tally.added + tally.split > @peak {
    @peak = max(@peak, held + tally.highest())
    if @peak > @capacity { fail PoolFull {} }
  }

  if slots.size > crowd and @band.grain.finer is some(grain) { fail Crowded { grain } }

  @runs += rows.count_ones()
  @split += tally.split + tally.added - tally.rows.count_ones()
  @discarded += tally.removed + (rows & ~tally.rows).count_ones()
}

// Counts runs that are wholly hidden.
inline fn Spans.discard(edit self, rows: Rows) {
  @runs += rows.count_ones()
  @discarded += rows.count_ones()
}

// Openings that are out of date are only too wide, so they're left until that has wasted some work.
inline fn Spans.note_miss(edit self, strip: Int, nearest: F32) {
  @strips[strip].misses += 1
  slots = @strips[strip].slots[..]
  if @strips[strip].misses * slots_per_miss < slots.size { return }

  var opening = no_runs
  for at in 1..slots.size {
    span = Runs { start: slots[at - 1].end, end: slots[at].end }
    open = span.rows() & (if slots[at].farthest < nearest { 0 } else { Rows.max_value() })
    opening = opening.hull(span).on(open, opening)
  }

  @openings.set(@band.top_of(strip), @band.rows_of(strip), opening)
  @strips[strip].misses = 0
}

// Returns the first slot that ends to the right of `columns` on some row. There has to be one.
inline fn first_past(slots: [Slot], columns: Columns) -> Int {
  var before = 0, size = slots.size
  while size > 1 {
    half = size >> 1
    before += half & -Int(left_of(columns, slots[before + half].end) == 0)
    size -= half
  }

  before + 1
}

// Sets `pieces` to the longest stretches of `runs` in which `surface` is seen.
inline fn find_pieces(
  slots: [Slot],
  runs: Runs,
  surface: Surface,
  surfaces: [Surface],
  top: Int,
  width: Side,
  edit pieces: List<Runs>,
) {
  pieces.clear()
  var growing = no_runs, start = slots[0].end
  for slot in slots[1..] {
    if left_of(start, runs.end) == 0 { break }
    shared = runs.overlap(Runs { start, end: slot.end })
    start = slot.end
    if shared.rows() == 0 or slot.farthest < surface.extent.nearest { continue }

    won = if slot.surface == gap {
      shared
    } else {
      surface.hiding(surfaces[slot.surface], top, shared, width)
    }

    (won_rows, open) = (won.rows(), growing.rows())
    joined = won_rows & open & ~left_of(growing.end, won.start)
    if won_rows & open != joined {
      // Some row starts another piece. The fewest slots are needed if all the rows whose pieces are
      // over go out together.
      may_grow = left_of(growing.end, runs.end) & ~left_of(growing.end, slot.end)
      over = open & ~joined & ~may_grow
      pieces.push(growing.on(over, no_runs))
      growing = no_runs.on(over, growing)
    }

    growing = Runs {
      start: pick(won_rows & ~joined, won.start, growing.start),
      end: pick(won_rows, won.end, growing.end),
    }
  }

  if growing.rows() != 0 { pieces.push(growing) }
}

// Puts a piece that runs from `start` to `slot.end` in among the slots, and cuts them back to make
// room. No slot before `from` is in its way.
inline fn splice(
  edit slots: List<Slot>,
  from: Int,
  start: Columns,
  slot: Slot,
  edit moved: List<Slot>,
  edit tally: Tally,
) {
  piece = Runs { start, end: slot.end }
  rows = piece.rows()
  var first = from
  while left_of(start, slots[first].end) == 0 { first += 1 }

  // The piece goes after the last slot that keeps something on its left.
  var after = first, last_left = first - 1
  while left_of(slots[after - 1].end, piece.end) != 0 {
    span = Runs { start: slots[after - 1].end, end: slots[after].end }
    met = span.rows() & rows
    (left, right) = (met & left_of(span.start, piece.start), met & left_of(piece.end, span.end))
    if left != 0 { last_left = after }
    counted = if slots[after].surface == gap { 0 } else { met }
    tally.cut(counted & left & right, counted & ~left & ~right)
    after += 1
  }

  tally.add(rows)

  // On the other rows, the new slot is empty, and lies between two spans.
  cut = piece.on(rows, Runs { start: slots[last_left].end, end: slots[last_left].end })
  if moved.size <= after - first { moved.grow_to(after - first + 1, left_edge) }
  moved[0] = Slot { ..slot, end: cut.end }
  var lefts = first, rights = 1, edge = slots[first - 1].end
  for at in first..after {
    old_slot = slots[at]
    slots[lefts] = Slot { ..old_slot, end: leftmost(old_slot.end, cut.start) }
    lefts += Int(left_of(edge, leftmost(old_slot.end, cut.start)) != 0)
    moved[rights] = Slot { ..old_slot, end: rightmost(old_slot.end, cut.end) }
    rights += Int(left_of(rightmost(edge, cut.end), old_slot.end) != 0)
    edge = old_slot.end
  }

  replace_items(edit slots, lefts, after, moved[..rights])
}

inline fn replace_items(edit slots: List<Slot>, from: Int, to: Int, items: [Slot]) {
  (rest, end) = (slots.size - to, from + items.size)
  while slots.size < end + rest { slots.push(left_edge) }
  slots.copy_items(to, end, rest)
  slots[from..end].copy_from(items)
  slots.truncate(end + rest)
}

// What one insertion did to a strip.
type Tally {
  rows: Rows = 0,  // where the runs won something
  added: Int = 0,
  split: Int = 0,
  removed: Int = 0,
  change: Columns = [0; strip_height],  // how many more spans each row has
  most: Columns = [0; strip_height],    // the greatest that `change` has been
}

inline fn Tally.cut(edit self, split: Rows, removed: Rows) {
  if split | removed == 0 { return }
  @split += split.count_ones()
  @removed += removed.count_ones()
  @change = plus(plus(@change, split, 1), removed, -1)
}

inline fn Tally.add(edit self, rows: Rows) {
  @rows |= rows
  @added += rows.count_ones()
  @change = plus(@change, rows, 1)
  @most = rightmost(@most, @change)
}

inline fn plus(counts: Columns, rows: Rows, step: i16) -> Columns {
  pick(rows, columns(row => counts[row] + step), counts)
}

// Returns the most extra spans that the insertion needs, if the rows take theirs from the pool in
// turn, each from left to right.
inline fn Tally.highest(self) -> Int {
  if @removed == 0 { return @added + @split }
  var total = 0, highest = 0
  for row in 0..strip_height {
    highest = max(highest, total + @most[row])
    total += @change[row]
  }

  highest
}
