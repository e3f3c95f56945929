// Settles what each pixel shows, a band at a time from the top down. A band gets the solid polygons
// here, and then `HoledLayer` adds any with holes that are seen in it.
//
// Several steps skip work. `View` rules out polygons by a ball around each, `Queue` skips those
// that miss the `Openings`, `Spans` doesn't compare a run with a polygon that's wholly nearer, and
// `HoledLayer` drops what the solid polygons hide. Each has claims about what it may skip. That
// together they lose no wall rests on renderer.tests, which compares them with a plain renderer.

import cpu/simd512

import ./band { Band, Row }
import ./camera { Side }
import ./frame { Counts }
import ./holed_layer { HoledLayer }
import ./inserter { Inserter }
import ./pacer { Pacer }
import ./painter { Painted }
import ./queue { Queue }
import ./refusal { Refusal }
import ./scene { Shot }
import ./spans { Crowded, PoolFull, Spans }
import ./texture { Texture }

pub type Resolver {
  queue: Queue = Queue(),  // all of the polygons that cover a pixel
  pacer: Pacer = Pacer(1),
  holed: HoledLayer = HoledLayer(),

  pub readonly top: Row = 0,   // the rows above this are in finished bands
  bands: Int = 0,              // how many of those there are
  pub readonly held: Int = 0,  // the spans that they were left with
  split: Int = 0,
}

pub fn Resolver.new() -> Resolver { Resolver {} }

// Puts a frame's polygons on the screen, and starts from its top.
pub fn Resolver.start(edit self, edit inserter: Inserter, shot: Shot) {
  @queue.fill(edit inserter.scene, shot)
  inserter.surfaces.clear(shot.picked.size)
  @restart(shot.lens.height)
}

fn Resolver.restart(edit self, height: Side) {
  (@pacer, @top, @bands, @held, @split) = (Pacer(height), 0, 0, 0, 0)
  @holed.restart(height)
}

pub spec fn Resolver.is_at_start(self) -> Bool { @top == 0 and @held == 0 and @holed.bottom == 0 }

// No band that's under way reaches below a screen of this height.
pub spec fn Resolver.is_within(self, height: Int) -> Bool {
  @top <= height and @holed.bottom <= height
}

// Leaves the next finished band in the inserter's spans.
pub fn Resolver.resolve_next<Pixel: Plain>(
  edit self,
  edit inserter: Inserter,
  shot: Shot,
  textures: [Texture<Pixel>],
) fails Refusal {
  proved require @top < shot.lens.height, @is_within(shot.lens.height)
  claim terminates
  claim if succeeds {
    inserter.spans.band.top == old @top
      and inserter.spans.band.bottom == @top
      and @is_within(shot.lens.height)
  }

  claim if succeeds { @held == old @held + inserter.spans.held }
  claim if succeeds { inserter.spans.width == shot.lens.width }
  claim if succeeds { inserter.is_sound(textures, shot.lens) }
  claim if fails {
    fails :pool_full(_) and inserter.spans.capacity < shot.lens.width
  }

  // A band is never finished by an attempt that stopped with some of its runs missing.
  claim fails
    or last holed_layer.resolve_holed(inserter.spans.band, _, _, _, _, _) returned _
    or (holed_layer.resolve_holed never called
      and last resolve_solid(inserter.spans.band, _, _, _, _, _) returned _)

  if @top >= @holed.bottom {
    @pacer.fit(@top, shot.lens.height, band => {
      resolve_solid(band, edit @queue, edit @holed, edit inserter, shot, textures)
    })

    @pacer.learn_from(inserter.spans)
    @split += inserter.spans.split
    if not @holed.take_over(edit inserter, shot) { return @finish_band(inserter.spans) }
  }

  @holed.resolve_from(@top, edit inserter, shot, textures)
  @split += inserter.spans.split
  @finish_band(inserter.spans)
}

fn Resolver.finish_band(edit self, spans: Spans) {
  (@top, @bands, @held) = (spans.band.bottom, @bands + 1, @held + spans.held)
}

// Fills the span lists of `band` with the solid polygons, and defers those that have holes.
simd fn resolve_solid<Pixel: Plain>(
  band: Band,
  edit queue: Queue,
  edit holed: HoledLayer,
  edit inserter: Inserter,
  shot: Shot,
  textures: [Texture<Pixel>],
) {
  claim inserter.spans.is_valid(), inserter.spans.band == band
  claim inserter.spans.width == shot.lens.width
  claim if band.size() == 1 and inserter.spans.capacity >= shot.lens.width { never fails PoolFull }
  claim if fails Crowded { grain } { grain.bits < band.grain.bits }
  claim if succeeds { inserter.is_sound(textures, shot.lens) }
  claim if succeeds { Spans.insert never failed }

  // The band goes through the whole queue.
  claim before Queue.next(_, _, _, _) { Queue.rewind called }
  claim if succeeds { last Queue.next returned none }

  simd512.enable()
  inserter.spans.clear(band, shot.lens.width)
  holed.clear_deferred()
  queue.rewind()
  while queue.next(inserter.spans.openings, inserter.scene, shot) is some(id) {
    invariant inserter.is_sound(textures, shot.lens)
    decreases queue.work_left()

    if textures[shot.polygon(id).tile.texture].has_holes() {
      holed.defer(id, edit inserter, shot)
    } else {
      inserter.insert(id, shot, textures)
    }
  }
}

// Resolves the same bands that drawing the frame will, and fails if that would. Otherwise it goes
// back to the top.
pub fn Resolver.rehearse<Pixel: Plain>(
  edit self,
  edit inserter: Inserter,
  shot: Shot,
  textures: [Texture<Pixel>],
) fails Refusal {
  proved require @is_at_start()
  claim terminates
  claim if fails { fails :pool_full(_) } else { @is_at_start() }

  while @top < shot.lens.height { @resolve_next(edit inserter, shot, textures) }
  @restart(shot.lens.height)
}

// Returns the counts of a finished frame that has this many runs. Each run, and each piece that was
// split off, is discarded unless a finished band held it.
pub fn Resolver.counts(self, runs: Int, painted: Painted) -> Counts {
  Counts {
    runs,
    kept: painted.spans,
    split: @split,
    discarded: runs + @split - @held,
    textured_pixels: painted.texels,
    bands: @bands,
    retries: @pacer.retries + @holed.pacer.retries,
  }
}
