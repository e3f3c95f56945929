// A sorted list of spans for each row, all linked through one pool of a fixed size. The spans of a
// row are never empty and never overlap, even midway through an insertion, so a row can't hold more
// spans than it has pixels.

import ./camera { Side }
import ./depth { Depth }
import ./outline { Run }

// `surface` is a position in the list of depths that `insert` is given.
type Span { start: u16, end: u16, surface: u32, next: u32 }

// Every list ends at this span. It lies to the right of any screen, so it stops every search.
const last: u32 = 0
const sentinel = Span { start: 0xffff, end: 0xffff, surface: 0, next: last }

pub data PoolFull {}

// `pool` holds the sentinel, then a head for each row, and then the spans themselves.
pub type Spans {
  pool: List<Span>,
  height: Side,
  unused: Int,        // Nothing from here on has been handed out since `clear`.
  freed: u32 = last,  // The start of a list of spans that were handed back.
  pub readonly runs: Int = 0,
  pub readonly split: Int = 0,
  pub readonly discarded: Int = 0,
}

pub fn Spans.new(height: Side, capacity: Size) -> Spans {
  Spans { pool: List.filled(1 + height + capacity, sentinel), height, unused: 1 + height }
}

// Takes back every span and resets the counts. Only `rows` may be used until the next call.
pub fn Spans.clear(edit self, rows: Run) {
  @pool[head_of(rows.start)..head_of(rows.end)].fill(sentinel)
  (@unused, @freed) = (1 + @height, last)
  (@runs, @split, @discarded) = (0, 0, 0)
}

// Says whether two thirds of the pool have never been needed since `clear`.
pub fn Spans.is_mostly_unused(self) -> Bool {
  first = 1 + @height
  (@unused - first) * 3 <= @pool.size - first
}

// Visits a row's spans from left to right.
pub fn Spans.each(self, y: Int, visit: fn(Run, u32)) {
  var at = @pool[head_of(y)].next
  while at != last {
    span = @pool[at]
    visit(Run { start: span.start, end: span.end }, span.surface)
    at = span.next
  }
}

// Gives a surface each pixel of `run` that's empty, or whose surface it hides. After a failure the
// row is only partly changed, and has to be cleared.
pub fn Spans.insert(edit self, y: Int, run: Run, surface: u32, depths: [Depth]) {
  require run.start < run.end

  var before = head_of(y), at = @pool[before].next
  while @pool[at].end <= run.start { (before, at) = (at, @pool[at].next) }

  // The run has won every pixel from `won_from` up to the span `at`, but has no span for them yet.
  var won_from = run.start, pieces = 0
  while @pool[at].start < run.end {
    span = @pool[at]
    shared = run.overlap(Run { start: span.start, end: span.end })
    won = depths[surface].hiding(depths[span.surface], y, shared)
    if not won.is_empty() {
      (keeps_left, keeps_right) = (span.start < won.start, won.end < span.end)
      if keeps_left {
        @pool[at].end = u16(won.start)
        if keeps_right {
          // The next pass meets this right half, and finds that the run wins none of it.
          @add_after(at, Run { start: won.end, end: span.end }, span.surface)
          @split += 1
        }
      } else if keeps_right {
        @pool[at].start = u16(won.end)
      } else {
        at = @remove_after(before)
        @discarded += 1
        continue
      }
    }

    // What's left of the span stays, and so ends the stretch that the run has won.
    stays = @pool[at]
    if won_from < stays.start {
      @add_after(before, Run { start: won_from, end: stays.start }, surface)
      pieces += 1
    }

    (won_from, before, at) = (stays.end, at, stays.next)
  }

  if won_from < run.end {
    @add_after(before, Run { start: won_from, end: run.end }, surface)
    pieces += 1
  }

  @runs += 1
  if pieces == 0 { @discarded += 1 } else { @split += pieces - 1 }
}

fn head_of(y: Int) -> u32 { u32(1 + y) }

fn Spans.add_after(edit self, before: u32, columns: Run, surface: u32) {
  var at = @freed
  if at != last {
    @freed = @pool[at].next
  } else {
    if @unused == @pool.size { fail PoolFull {} }
    at = u32(@unused)
    @unused += 1
  }

  next = replace(edit @pool[before].next, at)
  @pool[at] = Span { start: u16(columns.start), end: u16(columns.end), surface, next }
}

// Returns the span that now follows `before`.
fn Spans.remove_after(edit self, before: u32) -> u32 {
  at = @pool[before].next
  next = replace(edit @pool[at].next, @freed)
  @freed = at
  @pool[before].next = next
  next
}
