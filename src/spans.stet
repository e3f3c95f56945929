// A sorted list of spans for each row of a band, which together hold no more than the pool's size.

import cpu/simd512

import ./band { Band, Grain }
import ./camera { Side }
import ./openings { Openings }
import ./runs { Rows, Runs, left_of, no_runs, pick, strip_height }
import ./slots { Slot, first_past, gap, left_edge, splice }
import ./surface { Surface }
import ./tally { Tally }

pub data PoolFull {}

// A strip has more than `crowd` slots, and the band would be quicker with this grain.
pub data Crowded { grain: Grain }

const crowd = 512

// `misses` counts the insertions that won nothing, since the strip's openings were worked out.
type Strip { slots: List<Slot> = [], misses: Int = 0 }

// An insertion costs about as much as looking for openings in this many slots.
const slots_per_miss = 8

pub type Spans {
  capacity: Size,
  pub readonly width: Side = 1,
  pub readonly band: Band = Band { top: 0, bottom: 1 },
  strips: List<Strip> = [],
  pub readonly openings: Openings = Openings(),
  pieces: List<Runs> = [],  // what the runs that are being inserted have won, from left to right
  moved: List<Slot> = [],   // room for `splice` to work in
  peak: Int = 0,            // the most spans that were held at once since `clear`
  pub readonly runs: Int = 0,
  pub readonly split: Int = 0,
  pub readonly discarded: Int = 0,
}

pub fn Spans.new(capacity: Size) -> Spans { Spans { capacity } }

// Takes back every span and resets the counts.
pub simd fn Spans.clear(edit self, band: Band, width: Side) {
  @strips.grow_to(band.strip_count(), Strip {})
  for at, edit strip in @strips[..band.strip_count()] {
    right_edge = pick(band.rows_of(at), [i16(width); strip_height], left_edge.end)
    strip.misses = 0
    strip.slots.clear()
    strip.slots.extend([left_edge, Slot { ..left_edge, end: right_edge }])
  }

  @openings.open(band, width)
  (@band, @width, @peak, @runs, @split, @discarded) = (band, width, 0, 0, 0, 0)
}

// Says whether two thirds of the pool have never been needed since `clear`.
pub fn Spans.is_mostly_unused(self) -> Bool { @peak * 3 <= @capacity }

pub fn Spans.slots(self, strip: Int) -> [Slot] { @strips[strip].slots }

// Gives a surface each pixel of `runs` that's empty, or whose surface it hides. After a failure the
// band has to be cleared.
pub simd fn Spans.insert(edit self, strip: Int, runs: Runs, surface: u32, surfaces: [Surface]) {
  simd512.enable()
  (rows, top) = (runs.rows(), @band.top_of(strip))
  open = runs.overlap(@openings.get(top))
  if open.rows() == 0 { return @discard(rows) }
  offered = open.on(open.rows(), no_runs)

  edit slots = @strips[strip].slots
  first = first_past(slots, offered.start)
  find_pieces(slots[first - 1..], offered, surfaces[surface], surfaces, top, @width, edit @pieces)
  if @pieces.is_empty() {
    @note_miss(strip, surfaces[surface].extent.nearest)
    return @discard(rows)
  }

  var tally = Tally {}
  for piece in @pieces {
    slot = Slot { end: piece.end, surface, farthest: surfaces[surface].extent.farthest }
    splice(edit slots, first, piece.start, slot, edit @moved, edit tally)
  }

  held = @runs + @split - @discarded
  if held + tally.added + tally.split > @peak {
    @peak = max(@peak, held + tally.highest())
    if @peak > @capacity { fail PoolFull {} }
  }

  if slots.size > crowd and @band.grain.finer is some(grain) { fail Crowded { grain } }

  @runs += rows.count_ones()
  @split += tally.split + tally.added - tally.rows.count_ones()
  @discarded += tally.removed + (rows & ~tally.rows).count_ones()
}

// Counts runs that are wholly hidden.
inline fn Spans.discard(edit self, rows: Rows) {
  @runs += rows.count_ones()
  @discarded += rows.count_ones()
}

// Openings that are out of date are only too wide, so they're left until that has wasted some work.
inline fn Spans.note_miss(edit self, strip: Int, nearest: F32) {
  @strips[strip].misses += 1
  slots = @strips[strip].slots[..]
  if @strips[strip].misses * slots_per_miss < slots.size { return }

  var opening = no_runs
  for at in 1..slots.size {
    span = Runs { start: slots[at - 1].end, end: slots[at].end }
    open = span.rows() & (if slots[at].farthest < nearest { 0 } else { Rows.max_value() })
    opening = opening.hull(span).on(open, opening)
  }

  @openings.set(@band.top_of(strip), @band.rows_of(strip), opening)
  @strips[strip].misses = 0
}

// Sets `pieces` to the longest stretches of `runs` in which `surface` is seen.
inline fn find_pieces(
  slots: [Slot],
  runs: Runs,
  surface: Surface,
  surfaces: [Surface],
  top: Int,
  width: Side,
  edit pieces: List<Runs>,
) {
  pieces.clear()
  var growing = no_runs, start = slots[0].end
  for slot in slots[1..] {
    if left_of(start, runs.end) == 0 { break }
    shared = runs.overlap(Runs { start, end: slot.end })
    start = slot.end
    if shared.rows() == 0 or slot.farthest < surface.extent.nearest { continue }

    won = if slot.surface == gap {
      shared
    } else {
      surface.hiding(surfaces[slot.surface], top, shared, width)
    }

    (won_rows, open) = (won.rows(), growing.rows())
    joined = won_rows & open & ~left_of(growing.end, won.start)
    if won_rows & open != joined {
      // Some row starts another piece. The fewest slots are needed if all the rows whose pieces are
      // over go out together.
      may_grow = left_of(growing.end, runs.end) & ~left_of(growing.end, slot.end)
      over = open & ~joined & ~may_grow
      pieces.push(growing.on(over, no_runs))
      growing = no_runs.on(over, growing)
    }

    growing = Runs {
      start: pick(won_rows & ~joined, won.start, growing.start),
      end: pick(won_rows, won.end, growing.end),
    }
  }

  if growing.rows() != 0 { pieces.push(growing) }
}
