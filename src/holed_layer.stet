// The polygons whose textures have holes. They go into a band after all of its solid ones, so that
// none is cut into pieces where those hide it. If any is then seen, this layer takes the band over,
// and finishes it in shorter bands of its own. So a polygon with holes doesn't save the work of
// resolving the solid ones behind it.

import cpu/simd512

import ./backdrop { Backdrop }
import ./band { Band, Row }
import ./camera { Side }
import ./inserter { Inserter }
import ./pacer { Pacer }
import ./queue { Queue }
import ./refusal { Refusal }
import ./scene { Shot }
import ./spans { Crowded, PoolFull, Spans }
import ./texture { Texture }

// The lists keep their memory from one frame to the next.
pub type HoledLayer {
  deferred: List<u32> = [],  // the polygons that the band's solid ones may not hide
  queue: Queue = Queue(),    // those that they didn't
  backdrop: Backdrop = Backdrop(),
  pub readonly bottom: Row = 0,  // of the last band that was taken over
  pub readonly pacer: Pacer = Pacer(1),
}

pub fn HoledLayer.new() -> HoledLayer { HoledLayer {} }

// Gets ready for a screen of this height.
pub fn HoledLayer.restart(edit self, height: Side) { (@bottom, @pacer) = (0, Pacer(height)) }

pub fn HoledLayer.clear_deferred(edit self) { @deferred.clear() }

// Keeps a polygon for later, unless the solid ones that are in so far hide it.
pub inline fn HoledLayer.defer(edit self, id: u32, edit inserter: Inserter, shot: Shot) {
  proved require inserter.spans.is_valid()
  claim inserter.spans.is_valid(), inserter.keeps_the_spans_of(old inserter, shot.lens)

  if inserter.would_show(id, shot) { @deferred.push(id) }
}

// Takes over a band whose solid polygons are all in. Returns false if they hide all of the deferred
// ones, so that the band is already finished.
pub fn HoledLayer.take_over(edit self, edit inserter: Inserter, shot: Shot) -> Bool {
  proved require inserter.spans.is_valid()
  claim inserter.spans.is_valid(), inserter.keeps_the_spans_of(old inserter, shot.lens)
  claim @bottom == if result { inserter.spans.band.bottom } else { old @bottom }

  if @deferred.is_empty() { return false }
  inserter.spans.reopen()
  var kept = 0
  for at in 0..@deferred.size {
    @deferred[kept] = @deferred[at]
    kept += Int(inserter.would_show(@deferred[at], shot))
  }

  if kept == 0 { return false }
  @backdrop.fill(inserter.spans)
  @queue.fill_with(@deferred[..kept], inserter.scene, shot)
  @bottom = inserter.spans.band.bottom
  true
}

// Resolves as many rows as fit the pool, from the row `top` of the band that was taken over.
pub fn HoledLayer.resolve_from<Pixel: Plain>(
  edit self,
  top: Row,
  edit inserter: Inserter,
  shot: Shot,
  textures: [Texture<Pixel>],
) fails Refusal {
  proved require top < @bottom

  @pacer.fit(top, @bottom, band => {
    resolve_holed(band, @backdrop, edit @queue, edit inserter, shot, textures)
  })

  @pacer.learn_from(inserter.spans)
}

// Fills the span lists of `band` with the backdrop, and then with the polygons that have holes.
simd fn resolve_holed<Pixel: Plain>(
  band: Band,
  backdrop: Backdrop,
  edit queue: Queue,
  edit inserter: Inserter,
  shot: Shot,
  textures: [Texture<Pixel>],
) {
  claim inserter.spans.is_valid(), inserter.spans.band == band
  claim inserter.spans.width == shot.lens.width
  claim if band.size() == 1 and inserter.spans.capacity >= shot.lens.width { never fails PoolFull }
  claim if fails Crowded { grain } { grain.bits < band.grain.bits }
  claim if succeeds { inserter.is_sound(textures, shot.lens) }
  claim if succeeds { Spans.insert never failed }

  // The band goes through the whole queue.
  claim before Queue.next(_, _, _, _) { Queue.rewind called }
  claim if succeeds { last Queue.next returned none }

  simd512.enable()
  inserter.spans.clear(band, shot.lens.width)
  inserter.restore(backdrop, textures, shot.lens)
  queue.rewind()
  while queue.next(inserter.spans.openings, inserter.scene, shot) is some(id) {
    invariant inserter.is_sound(textures, shot.lens)
    decreases queue.work_left()

    inserter.insert(id, shot, textures)
  }
}
