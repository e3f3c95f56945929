// A sorted list of spans for each row of a band, which together hold no more than the pool's size.

part pieces, proofs/spans

import masks { Lane32 }
import cpu/simd512

import ./band { Band, Grain }
import ./camera { Side }
import ./depth { hides }
import ./openings { Openings }
import ./runs {
  Columns, Rows, Runs, any_has, columns, is_at_most, left_of, lies_inside, no_runs, pick,
  strip_height,
}
import ./slots {
  Owner, Slot, are_in_order, first_past, gap, gaps_are_not_counted, left_edge, owner_of, share_out,
  span_count, splice_all,
}
import ./surface { Surface }
import ./tally { Tally, total }
import ./texture { Stencil }

pub data PoolFull {}

// A strip has more than `crowd` slots, and the band would be quicker with this grain.
pub data Crowded { grain: Grain }

const crowd = 512

internal type Strip {
  slots: List<Slot> = [],
  spans: Columns = [0; strip_height],  // how many each row has
  misses: Int = 0,  // insertions that won nothing, since the strip's openings were worked out
}

// A row needs up to two slots for each of its spans, however thin its strip is. So thinner strips
// only help if this one has well over what its fullest row needs.
inline fn Strip.is_crowded(self) -> Bool {
  @slots.size > crowd and @spans.all(spans => @slots.size > 3 * Int(spans))
}

inline fn add_to(edit counts: Columns, change: Columns) {
  for row in 0..strip_height { counts[row] += change[row] }
}

// An insertion costs about as much as looking for openings in this many slots.
const slots_per_miss = 8

pub type Spans {
  pub readonly capacity: Size,
  pub readonly width: Side = 1,
  pub readonly band: Band = Band { top: 0, bottom: 1 },
  strips: List<Strip> = [],
  pub readonly openings: Openings = Openings(),
  pieces: List<Runs> = [],  // what the runs that are being inserted have won, from left to right
  uncut: List<Runs> = [],  // room for `cut_holes` to work in
  moved: List<Slot> = [],  // room for `splice` to work in
  peak: Int = 0,  // the most spans that were held at once since `clear`
  freed: Int = 0,  // spans that were removed since the strips last gave back memory
  pub readonly held: Int = 0,  // how many spans there are
  pub readonly split: Int = 0,  // times that a run or a span was cut in two since `clear`
}

pub fn Spans.new(capacity: Size) -> Spans { Spans { capacity } }

pub spec fn Spans.right_edge(self, strip: Int) -> Columns {
  pick(@band.rows_of(strip), [i16(@width); strip_height], left_edge.end)
}

// On each row of the band, the spans and gaps are in order, and every pixel is in just one of them.
// `held` agrees with the spans that are really there.
pub spec fn Spans.is_valid(self) -> Bool {
  @band.strip_count() <= @strips.size
    and (every strip in 0..@band.strip_count() {
      share_out(@strips[strip].slots, @right_edge(strip))
    })
    and @held == @kept_in(@band.strip_count())
    and (@band.size() > 1 or @peak <= @width)
    and every y: Int {
      every x: Int {
        if @openings.has(x, y) { 0 <= x < @width }
      }
    }
}

// The band has no more spans than the pool allows. `is_valid` says that this counts them.
pub spec fn Spans.fits_the_pool(self) -> Bool { @held <= @peak <= @capacity }

// How many spans the first strips have.
pub spec fn Spans.kept_in(self, strips: Int) -> Int {
  @strips[..strips.clamp(0, @strips.size)].sum(strip => span_count(strip.slots))
}

pub spec fn Spans.slots_of(self, strip: Int) -> [Slot] {
  if 0 <= strip < @strips.size { @strips[strip].slots } else { [] }
}

pub spec fn Spans.owner(self, strip: Int, row: Lane32, x: Int) -> Owner {
  owner_of(@slots_of(strip), row, x)
}

// A surface takes a pixel that's empty, or whose surface it hides. It's only compared with one
// that isn't wholly nearer.
pub spec fn wins(surface: Surface, owner: Owner, surfaces: [Surface], x: Int, y: Int) -> Bool {
  not owner.farthest < surface.extent.nearest
    and (owner.surface == gap
      or (owner.surface < surfaces.size
        and hides(surface.depth, surfaces[owner.surface].depth, x, y)))
}

// Takes back every span and resets the counts.
pub simd fn Spans.clear(edit self, band: Band, width: Side) {
  claim @is_valid(), @fits_the_pool(), @band == band, @width == width
  claim every strip in 0..band.strip_count() {
    every row in 0..strip_height {
      every x: Int {
        identical(@owner(strip, row, x), Owner { surface: gap, farthest: F32.infinity() })
      }
    }
  }

  // The whole band is open.
  claim every y in band.top..band.bottom {
    every x in 0..width { @openings.has(x, y) }
  }

  // Any one strip may take the whole pool, so none can keep its memory for the next band.
  @strips.clear()
  @strips.grow_by(band.strip_count(), Strip {})
  for at, edit strip in @strips {
    right_edge = pick(band.rows_of(at), [i16(width); strip_height], left_edge.end)
    strip.slots.extend([left_edge, Slot { ..left_edge, end: right_edge }])
  }

  prove every at in 0..band.strip_count() { span_count(@strips[at].slots) == 0 } by {
    gaps_are_not_counted(@strips[at].slots)
  }

  @openings.open(band, width)
  @freed = 0
  (@band, @width, @peak, @held, @split) = (band, width, 0, 0, 0)
}

// Says whether two thirds of the pool have never been needed since `clear`.
pub fn Spans.is_mostly_unused(self) -> Bool { @peak * 3 <= @capacity }

pub fn Spans.slots(self, strip: Int) -> [Slot] { @strips[strip].slots }

// Gives a surface each pixel of `runs` that's empty, or whose surface it hides, unless its stencil
// has a hole there. After a failure the band has to be cleared.
pub simd fn Spans.insert(
  edit self,
  strip: Int,
  runs: Runs,
  surface: u32,
  surfaces: [Surface],
  stencil: Stencil? = none,
) {
  proved require @is_valid(), 0 <= strip < @band.strip_count()
  require surface < surfaces.size, surface != gap
  claim @is_valid()
  claim if succeeds and (old self).fits_the_pool() { @fits_the_pool() }

  // The surface gets the open pixels of its runs that it wins and is solid at, and every other
  // pixel is left alone.
  claim every row in 0..strip_height {
    every x: Int {
      (was, y) = ((old self).owner(strip, row, x), @band.top_of(strip) + row)
      is_won = has_bit32(@band.rows_of(strip), row)
        and runs.has(row, x)
        and (old @openings).has(x, y)
        and wins(surfaces[surface], was, surfaces, x, y)
        and not (stencil is some(holes) and holes.has_hole(x, y))
      fails
        or identical(
          @owner(strip, row, x),
          if is_won {
            Owner { surface, farthest: surfaces[surface].extent.farthest }
          } else {
            was
          },
        )
    }
  }

  claim every other in 0..@band.strip_count() {
    other == strip or identical(@strips[other], (old @strips)[other])
  }

  // A pixel is only closed if what it shows is wholly nearer than this surface.
  claim @closes_only_nearer(old @openings, strip, surfaces[surface].extent.nearest)

  // One row never needs more spans than it has pixels.
  claim if @band.size() == 1 and @capacity >= @width { never fails PoolFull }
  claim if fails Crowded { grain } { grain.bits < @band.grain.bits }

  simd512.enable()
  first = @find_won(strip, runs, surfaces[surface], surfaces) else return
  if stencil is some(holes) and not @pieces.is_empty() { @drop_holes(strip, first, holes) }
  if @pieces.is_empty() { return @note_miss(strip, surfaces[surface].extent.nearest) }

  tally = @splice_pieces(strip, first, surface, surfaces[surface].extent.farthest)
  if @peak > @capacity { fail PoolFull {} }
  if @strips[strip].is_crowded() and @band.grain.finer is some(grain) { fail Crowded { grain } }
  @note_removed(tally.removed)
}

// Sets `pieces` to what a surface wins of the open pixels of `runs`, and returns the first slot
// that may be in their way. Returns none if no pixel is open.
inline fn Spans.find_won(
  edit self,
  strip: Int,
  runs: Runs,
  surface: Surface,
  surfaces: [Surface],
) -> Int? {
  proved require @is_valid(), 0 <= strip < @band.strip_count()
  claim identical(self, Spans { ..old self, pieces: @pieces })
  claim if result is some(first) { @can_splice(strip, first) }
  claim if result is not none and @band.size() == 1 { fit_one_row(@pieces, @width) }
  claim every row in 0..strip_height {
    every x: Int {
      (was, y) = (@owner(strip, row, x), @band.top_of(strip) + row)
      (result is not none and any_has(@pieces, row, x))
        == (has_bit32(@band.rows_of(strip), row)
          and runs.has(row, x)
          and @openings.has(x, y)
          and wins(surface, was, surfaces, x, y))
    }
  }

  top = @band.top_of(strip)
  offered = @open_part(runs, top)
  if offered.rows() == 0 { return none }
  slots = @strips[strip].slots[..]
  first = first_past(slots, offered.start)
  find_pieces(slots, first, offered, surface, surfaces, top, @width, edit @pieces)
  prove every row in 0..strip_height {
    slots[slots.size - 1].end[row] == if has_bit32(@band.rows_of(strip), row) { @width } else { 0 }
  }

  prove if @band.size() == 1 {
    every piece in @pieces { piece.is_on_first_row() }
  } by {
    pieces_keep_to_the_first_row(@pieces)
  }

  first
}

// No slot of the strip that's before `first` is in the way of `pieces`.
spec fn Spans.can_splice(self, strip: Int, first: Int) -> Bool {
  slots = @slots_of(strip)
  0 < first <= slots.size and every piece in @pieces {
    piece.is_tidy() and is_at_most(slots[first - 1].end, piece.start)
  }
}

// Cuts the holes out of `pieces`. They're only looked for in what's been won, so a hidden polygon's
// cost nothing.
inline fn Spans.drop_holes(edit self, strip: Int, first: Int, stencil: Stencil) {
  proved require @is_valid(), 0 <= strip < @band.strip_count(), @can_splice(strip, first)
  claim identical(self, Spans { ..old self, pieces: @pieces, uncut: @uncut })
  claim if fit_one_row(old @pieces, @capacity) { succeeds }
  claim if succeeds { @can_splice(strip, first) }
  claim if succeeds {
    every row in 0..strip_height {
      every x: Int {
        any_has(@pieces, row, x)
          == (any_has(old @pieces, row, x) and not stencil.has_hole(x, @band.top_of(strip) + row))
      }
    }
  }

  spec edge = @slots_of(strip)[first - 1].end
  swap(edit @pieces, edit @uncut)
  cut_holes(@uncut, stencil, @band.top_of(strip), @capacity, edit @pieces)
  prove every piece in @pieces { is_at_most(edge, piece.start) } by {
    pieces_start_past(piece, @pieces, edge)
  }
}

// Gives a surface the pixels of `pieces`, and counts what that does to the spans.
inline fn Spans.splice_pieces(
  edit self,
  strip: Int,
  first: Int,
  surface: u32,
  farthest: F32,
) -> Tally {
  proved require @is_valid(), 0 <= strip < @band.strip_count()
  proved require @can_splice(strip, first), surface != gap
  claim @is_valid()

  edit slots = @strips[strip].slots
  tally = splice_all(edit slots, first, @pieces, surface, farthest, edit @moved)
  prove if @band.size() == 1 { total(slots[slots.size - 1].end) == @width } by {
    area_of_a_strip(@band, strip, @width, slots[slots.size - 1].end)
  }

  add_to(edit @strips[strip].spans, tally.change)
  if @held + tally.added + tally.split > @peak { @peak = max(@peak, @held + tally.highest()) }
  @held += tally.added + tally.split - tally.removed
  @split += tally.split + tally.added - tally.rows.count_ones()
  tally
}

// A strip keeps the memory of the spans that it loses. If that went on, each strip in turn could
// fill the pool, be covered, and keep a whole pool's worth. So all of them give back their spare
// room each time that an eighth of a pool has been removed. That copies every slot, so doing it
// more often would be slower, and less often would add to the count of bytes in memory.tests.
internal const shrinks_per_pool = 8

inline fn Spans.note_removed(edit self, spans: Size) {
  claim identical(self, Spans { ..old self, freed: @freed })

  @freed += spans
  if @freed > @capacity / shrinks_per_pool {
    give_back_memory(edit @strips)
    @freed = 0
  }
}

fn give_back_memory(edit strips: List<Strip>) {
  claim identical(strips, old strips)

  for edit strip in strips { strip.slots.shrink_to_fit() }
}

// Says whether `insert` would give a surface any pixel if it had no holes, and gives it none.
pub simd fn Spans.would_show(
  edit self,
  strip: Int,
  runs: Runs,
  surface: Surface,
  surfaces: [Surface],
) -> Bool {
  proved require @is_valid(), 0 <= strip < @band.strip_count()
  claim @is_valid(), @has_the_slots_of(old self)
  claim @closes_only_nearer(old @openings, strip, surface.extent.nearest)

  // It's only turned down if it wins none of the open pixels of its runs.
  claim result or every row in 0..strip_height {
    every x: Int {
      (was, y) = ((old self).owner(strip, row, x), @band.top_of(strip) + row)
      not (has_bit32(@band.rows_of(strip), row)
        and runs.has(row, x)
        and (old @openings).has(x, y)
        and wins(surface, was, surfaces, x, y))
    }
  }

  simd512.enable()
  if @find_won(strip, runs, surface, surfaces) is none { return false }
  if @pieces.is_empty() { @note_miss(strip, surface.extent.nearest) }
  not @pieces.is_empty()
}

pub spec fn Spans.has_the_slots_of(self, other: Spans) -> Bool {
  every strip: Int { identical(@slots_of(strip), other.slots_of(strip)) }
}

// Returns the open pixels of `runs`, on the strip that starts at the row `top`.
inline fn Spans.open_part(self, runs: Runs, top: Int) -> Runs {
  proved require @is_valid()
  claim result.is_tidy(), is_at_most(left_edge.end, result.start)
  claim every row in 0..strip_height {
    every x: Int {
      result.has(row, x) == (runs.has(row, x) and @openings.has(x, top + row))
    }
  }

  open = runs.overlap(@openings.get(top))
  prove every row in 0..strip_height {
    every x: Int {
      open.has(row, x) == (runs.has(row, x) and @openings.has(x, top + row))
    }
  }

  prove every row in 0..strip_height {
    if open.size(row) > 0 { open.has(row, open.start[row]) and open.start[row] >= 0 }
  }

  open.on(open.rows(), no_runs)
}

// Pixels are closed for polygons that come later, so they're opened before starting from the
// nearest again.
pub fn Spans.reopen(edit self) {
  claim if (old self).is_valid() { @is_valid() }
  claim every y in @band.top..@band.bottom {
    every x in 0..@width { @openings.has(x, y) }
  }

  @openings.open(@band, @width)
}

pub spec fn Spans.closes_only_nearer(self, before: Openings, strip: Int, depth: F32) -> Bool {
  every y: Int {
    every x: Int {
      row = y - @band.top_of(strip)
      if before.has(x, y) and not @openings.has(x, y) {
        0 <= row < strip_height and @owner(strip, row, x).farthest < depth
      }
    }
  }
}

// Openings that are out of date are only too wide, so they're left until that has wasted some work.
inline fn Spans.note_miss(edit self, strip: Int, nearest: F32) {
  proved require @is_valid(), 0 <= strip < @band.strip_count()
  claim @is_valid(), @closes_only_nearer(old @openings, strip, nearest)
  claim @strips.size == old @strips.size,
    identical(@strips[strip].slots, (old @strips)[strip].slots)
  claim every other in 0..@strips.size {
    other == strip or identical(@strips[other], (old @strips)[other])
  }

  @strips[strip].misses += 1
  slots = @strips[strip].slots[..]
  if @strips[strip].misses * slots_per_miss < slots.size { return }

  @openings.set(@band.top_of(strip), @band.rows_of(strip), opening_of(slots, nearest))
  @strips[strip].misses = 0
}

// Returns a run on each row that has every pixel whose slot isn't wholly nearer than `depth`.
inline fn opening_of(slots: [Slot], depth: F32) -> Runs {
  proved require are_in_order(slots), slots.size > 0, is_at_most(left_edge.end, slots[0].end)
  claim every row in 0..strip_height {
    every x: Int {
      if slots[0].end[row] <= x < slots[slots.size - 1].end[row] {
        result.has(row, x) or owner_of(slots, row, x).farthest < depth
      } else {
        not result.has(row, x)
      }
    }
  }

  var opening = no_runs
  for at in 1..slots.size {
    invariant every row in 0..strip_height {
      opening.start[row] >= slots[0].end[row] and opening.end[row] <= max(slots[at - 1].end[row], 0)
    }

    invariant opening.is_tidy()
    invariant every row in 0..strip_height {
      every x: Int {
        if slots[0].end[row] <= x < slots[at - 1].end[row] {
          opening.has(row, x) or owner_of(slots, row, x).farthest < depth
        } else {
          not opening.has(row, x)
        }
      }
    }

    span = Runs { start: slots[at - 1].end, end: slots[at].end }
    open = span.rows() & (if slots[at].farthest < depth { 0 } else { Rows.max_value() })
    opening = opening.hull(span).on(open, opening)
  }

  opening
}
