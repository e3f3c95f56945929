// Puts the polygons of a scene into the spans of a band, less their holes.

import cpu/simd512

import ./backdrop { Backdrop }
import ./camera { Lens }
import ./runs { Patch, Runs, no_runs, strip_height }
import ./scene { Scene, Shot }
import ./slots { gap }
import ./spans { Crowded, PoolFull, Spans }
import ./surfaces { Surfaces }
import ./texture { Texture }

// A span names its polygon by a position in `surfaces`.
pub data Inserter { spans: Spans, scene: Scene = Scene(), surfaces: Surfaces = Surfaces() }

// The band's spans are in order, fit the pool and have no holes.
pub spec fn Inserter.is_sound<Pixel: Plain>(self, textures: [Texture<Pixel>], lens: Lens) -> Bool {
  @spans.is_valid() and @spans.fits_the_pool() and @shows_no_hole(textures, lens)
}

// Each pixel of the band is in a gap, or belongs to a surface that's solid there.
pub spec fn Inserter.shows_no_hole<Pixel: Plain>(
  self,
  textures: [Texture<Pixel>],
  lens: Lens,
) -> Bool {
  every strip in 0..@spans.band.strip_count() {
    every row in 0..strip_height {
      every x: Int {
        (surface, y) = (@spans.owner(strip, row, x).surface, @spans.band.top_of(strip) + row)
        surface == gap or @surfaces.is_solid_at(surface, x, y, textures, lens)
      }
    }
  }
}

pub spec fn Inserter.keeps_the_spans_of(self, before: Inserter, lens: Lens) -> Bool {
  @spans.has_the_slots_of(before.spans) and @surfaces.keeps(before.surfaces, lens)
}

// A surface's runs on one strip.
type Offer { strip: Int, runs: Runs, surface: u32 }

// The strips, from `strip` to `last`, on which a polygon is still to be traced.
type Walk { id: u32, patch: Patch, strip: Int, last: Int }

inline fn Inserter.walk(self, id: u32) -> Walk {
  (band, patch) = (@spans.band, @scene.patch(id))
  Walk { id, patch, strip: band.strip_of(patch.top), last: band.strip_of(patch.bottom - 1) }
}

// Moves past the next strip on which the polygon has an open pixel, and returns its runs there.
inline fn Inserter.next_offer(edit self, edit walk: Walk, shot: Shot) -> Offer? {
  claim @surfaces.keeps(old @surfaces, shot.lens)
  claim if result is some(offer) { old walk.strip <= offer.strip < walk.strip <= walk.last + 1 }

  while walk.strip <= walk.last {
    strip = walk.strip
    walk.strip += 1

    (top, rows) = (@spans.band.top_of(strip), @spans.band.rows_of(strip))
    if @spans.openings.meeting(walk.patch, top) & rows == 0 { continue }
    runs = @scene.trace(walk.id, top, rows, shot)
    if runs.overlap(@spans.openings.get(top)).rows() == 0 { continue }
    return Offer { strip, runs, surface: @surfaces.position_of(walk.id, @scene, shot) }
  }

  none
}

// Inserts a polygon's runs on the rows of the band.
pub inline fn Inserter.insert<Pixel: Plain>(
  edit self,
  id: u32,
  shot: Shot,
  textures: [Texture<Pixel>],
) {
  proved require @is_sound(textures, shot.lens)
  claim @spans.is_valid()
  claim if succeeds { @is_sound(textures, shot.lens) }
  claim if succeeds { Spans.insert never failed }
  claim if @spans.band.size() == 1 and @spans.capacity >= @spans.width { never fails PoolFull }
  claim if fails Crowded { grain } { grain.bits < @spans.band.grain.bits }

  var walk = @walk(id)
  while @next_offer(edit walk, shot) is some(offer) {
    invariant @is_sound(textures, shot.lens)
    decreases walk.last + 1 - walk.strip

    @insert_offer(offer, textures, shot.lens)
  }
}

// Says whether the band's spans leave any of a polygon's outline to be seen.
pub simd fn Inserter.would_show(edit self, id: u32, shot: Shot) -> Bool {
  proved require @spans.is_valid()
  claim @spans.is_valid(), @keeps_the_spans_of(old self, shot.lens)

  simd512.enable()
  var walk = @walk(id)
  while @next_offer(edit walk, shot) is some(offer) {
    decreases walk.last + 1 - walk.strip

    surface = @surfaces.all[offer.surface]
    if @spans.would_show(offer.strip, offer.runs, surface, @surfaces.all) { return true }
  }

  false
}

// Inserts the backdrop's spans on the rows of the band.
pub fn Inserter.restore<Pixel: Plain>(
  edit self,
  backdrop: Backdrop,
  textures: [Texture<Pixel>],
  lens: Lens,
) {
  proved require @is_sound(textures, lens)
  claim @spans.is_valid()
  claim if succeeds { @is_sound(textures, lens) }
  claim if succeeds { Spans.insert never failed }
  claim if @spans.band.size() == 1 and @spans.capacity >= @spans.width { never fails PoolFull }
  claim if fails Crowded { grain } { grain.bits < @spans.band.grain.bits }

  band = @spans.band
  for scrap in backdrop.meeting(band) {
    invariant @is_sound(textures, lens)

    for strip in band.strip_of(scrap.top)..=band.strip_of(scrap.bottom - 1) {
      runs = scrap.spans_from(band.top_of(strip)).on(band.rows_of(strip), no_runs)
      @insert_offer(Offer { strip, runs, surface: scrap.surface }, textures, lens)
    }
  }
}

inline fn Inserter.insert_offer<Pixel: Plain>(
  edit self,
  offer: Offer,
  textures: [Texture<Pixel>],
  lens: Lens,
) {
  proved require @is_sound(textures, lens), 0 <= offer.strip < @spans.band.strip_count()
  claim @spans.is_valid()
  claim if succeeds { @is_sound(textures, lens) }
  claim if succeeds { Spans.insert never failed }
  claim if @spans.band.size() == 1 and @spans.capacity >= @spans.width { never fails PoolFull }
  claim if fails Crowded { grain } { grain.bits < @spans.band.grain.bits }

  stencil = @surfaces.stencil(offer.surface, textures, lens)

  // Without this step, only the prover's longer search finds the proof.
  prove @shows_no_hole(textures, lens)
  @spans.insert(offer.strip, offer.runs, offer.surface, @surfaces.all, stencil)
}
