// Holes can need much shorter bands than the solid polygons do. So the solid polygons' spans are
// set aside, and each shorter band starts from its rows of them. A hidden polygon is then tried
// just as often as it would be with no holes in front.

import ./band { Band, Row }
import ./runs { Runs, columns }
import ./slots { Slot, gap }
import ./spans { Spans }

// One slot's spans, in a strip that has the rows from `top` up to `bottom`.
pub data Scrap { top: Row, bottom: Row, surface: u32, spans: Runs }

// Returns its spans on the strip that starts at the row `top`.
pub inline fn Scrap.spans_from(self, top: Row) -> Runs {
  shift = top - @top
  if shift == 0 { return @spans }
  Runs {
    start: columns(row => @spans.start.get(row + shift) else 0),
    end: columns(row => @spans.end.get(row + shift) else 0),
  }
}

// The scraps go from the top down. The list keeps its memory from one frame to the next.
pub type Backdrop { scraps: List<Scrap> = [] }

pub fn Backdrop.new() -> Backdrop { Backdrop {} }

// The scraps are counted first so that their list has no spare room, as the count of bytes in
// memory.tests assumes.
pub fn Backdrop.fill(edit self, spans: Spans) {
  var count = 0
  for strip in 0..spans.band.strip_count() {
    count += spans.slots(strip).count(slot => slot.surface != gap)
  }

  @scraps.clear()
  @scraps.reserve_exact(count)
  for strip in 0..spans.band.strip_count() {
    (top, slots) = (spans.band.top_of(strip), spans.slots(strip))
    bottom = top + spans.band.height_of(strip)
    for at in 1..slots.size {
      Slot { end, surface, .. } = slots[at]
      if surface == gap { continue }
      @scraps.push(Scrap { top, bottom, surface, spans: Runs { start: slots[at - 1].end, end } })
    }
  }
}

// Returns the scraps whose strips share a row with `band`.
pub fn Backdrop.meeting(self, band: Band) -> [Scrap] {
  first = @scraps.partition_point(scrap => scrap.bottom <= band.top)
  @scraps[first..@scraps.partition_point(scrap => scrap.top < band.bottom)]
}
