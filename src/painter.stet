// Turns a strip's spans into pixels.

import masks { Lane32 }
import cpu/simd512

import ./band { Row }
import ./camera { Lens, Side }
import ./lanes { Bits }
import ./runs { Runs, strip_height }
import ./slots {
  Slot, are_in_order, gap, gaps_are_not_counted, one_more_slot, pixels_in_spans, slot_at,
  span_count, spans_fit_their_strip,
}
import ./spans { Spans, area_of_a_strip }
import ./surfaces { Surfaces }
import ./texture { Destination, Paths, Sampler, Texture, has_same_shape }
import ./window { Window, row_is_one_stretch }

// A slot has a span on each of a strip's rows, but a frame only grows at its end. So a strip is put
// together on a canvas, and finished rows go into the frame, or the caller's buffer.
pub type Painter<Pixel: Plain> {
  pub readonly background: Pixel,
  pub readonly canvas: List<List<Pixel>>,
  pub readonly top: Row = 0,  // the canvas has the picture's rows from here up to `bottom`
  pub readonly bottom: Row = 0,
  paths: Paths = Paths {},
}

pub fn Painter.new(width: Side, height: Side, background: Pixel) -> Painter<Pixel> {
  canvas = List.filled(min(height, strip_height), List.filled(width, background))
  Painter { background, canvas }
}

// What the canvas has for a pixel of the picture.
pub spec fn Painter.pixel(self, x: Int, y: Int) -> Pixel? { (try @canvas.get(y - @top)).get(x) }

// Each pixel of the canvas's rows is the one that the band's spans give it.
pub spec fn Painter.shows(
  self,
  spans: Spans,
  surfaces: Surfaces,
  textures: [Texture<Pixel>],
  lens: Lens,
) -> Bool {
  every y in @top..@bottom {
    every x in 0..spans.width {
      (strip, row) = (spans.band.strip_of(y), spans.band.lane_of(y))
      (slots, top) = (spans.slots_of(strip), spans.band.top_of(strip))
      @pixel(x, y) is none
        or identical(@pixel(x, y), shade(slots, top, row, x, surfaces, textures, lens, @background))
    }
  }
}

pub spec fn Painter.has_only_paint(self, width: Int, textures: [Texture<Pixel>]) -> Bool {
  every y in @top..@bottom {
    every x in 0..width {
      if @pixel(x, y) is some(pixel) { is_paint(pixel, textures, @background) }
    }
  }
}

// What a pixel shows, in a strip that starts at the row `top`. It depends on the slot that has the
// pixel, and on nothing that was painted before.
pub spec fn shade<Pixel: Plain>(
  slots: [Slot],
  top: Int,
  row: Lane32,
  x: Int,
  surfaces: Surfaces,
  textures: [Texture<Pixel>],
  lens: Lens,
  background: Pixel,
) -> Pixel? {
  at = slot_at(slots, row, x)
  (left, slot) = (try slots.get(at - 1), try slots.get(at))
  if slot.surface == gap { return background }
  (surface, skin) = (try surfaces.all.get(slot.surface), try surfaces.skin_of(slot.surface, lens))
  spans = Runs { start: left.end, end: slot.end }
  texture = try textures.get(skin.texture)
  texel_in(spans, top, texture.sampler(skin, surface.depth.nearness), texture, row, x)
}

// The texel that a pixel of one of `spans` takes.
spec fn texel_in<Pixel: Plain>(
  spans: Runs,
  top: Int,
  sampler: Sampler,
  texture: Texture<Pixel>,
  row: Lane32,
  x: Int,
) -> Pixel {
  require sampler.is_for(texture)

  if texture.is_sampled(sampler) {
    texture.sampled_texel(sampler, x, top + row)
  } else {
    texture.texel_for(sampler.path(top, spans, row), x)
  }
}

// The pixel is the background, or has the colour of a texel that isn't a hole.
pub spec fn is_paint<Pixel: Plain>(
  pixel: Pixel,
  textures: [Texture<Pixel>],
  background: Pixel,
) -> Bool {
  opaque
  identical(pixel, background) or any texture in textures { texture.has_colour(pixel) }
}

// How many spans were painted, and how many texels were read for them.
pub data Painted { spans: Int = 0, texels: Int = 0 }

// Paints one of a band's strips on the canvas.
pub fn Painter.paint(
  edit self,
  spans: Spans,
  strip: Int,
  edit surfaces: Surfaces,
  textures: [Texture<Pixel>],
  lens: Lens,
  destination: Destination<Pixel>,
) -> Painted {
  proved require spans.is_valid(), spans.fits_the_pool(), 0 <= strip < spans.band.strip_count()
  claim @top == spans.band.top_of(strip), @bottom == @top + spans.band.height_of(strip)
  claim @shows(spans, old surfaces, textures, lens), surfaces.look_like(old surfaces, lens)
  claim result.spans == span_count(spans.slots_of(strip))
  claim result.texels == Texture.texel.calls.size,
    result.texels == pixels_in_spans(spans.slots_of(strip))
  claim result.texels <= (@bottom - @top) * spans.width

  (band, slots) = (spans.band, spans.slots(strip))
  (@top, @bottom) = (band.top_of(strip), band.top_of(strip) + band.height_of(strip))
  proof spans_fit_their_strip(slots)
  proof area_of_a_strip(band, strip, spans.width, slots[slots.size - 1].end)
  prove every y in @top..@bottom {
    band.strip_of(y) == strip
      and band.lane_of(y) == y - @top
      and spans.right_edge(strip)[y - @top] == spans.width
  }

  @paint_slots(slots, @top, edit surfaces, textures, lens, destination)
}

// Paints the slots of a strip that starts at the row `top`.
simd fn Painter.paint_slots(
  edit self,
  slots: [Slot],
  top: Int,
  edit surfaces: Surfaces,
  textures: [Texture<Pixel>],
  lens: Lens,
  destination: Destination<Pixel>,
) -> Painted {
  proved require slots.size > 0, are_in_order(slots)
  claim result.spans == span_count(slots)
  claim result.texels == Texture.texel.calls.size, result.texels == pixels_in_spans(slots)
  claim surfaces.look_like(old surfaces, lens), has_same_shape(@canvas, old @canvas)

  // Every pixel that the slots share out is painted afresh.
  claim every row in 0..min(@canvas.size, strip_height) {
    every x, pixel in @canvas[row] {
      if slots[0].end[row] <= x < slots[slots.size - 1].end[row] {
        identical(some(pixel), shade(slots, top, row, x, old surfaces, textures, lens, @background))
      }
    }
  }

  simd512.enable()
  var painted = Painted {}
  proof gaps_are_not_counted(slots[..1])
  for at in 1..slots.size {
    invariant painted.spans == span_count(slots[..at])
    invariant painted.texels == Texture.texel.calls.size,
      painted.texels == pixels_in_spans(slots[..at])
    invariant surfaces.look_like(old surfaces, lens), has_same_shape(@canvas, old @canvas)
    invariant every row in 0..min(@canvas.size, strip_height) {
      every x, pixel in @canvas[row] {
        if slots[0].end[row] <= x < slots[at - 1].end[row] {
          identical(
            some(pixel),
            shade(slots, top, row, x, old surfaces, textures, lens, @background),
          )
        }
      }
    }

    (spans, surface) = (Runs { start: slots[at - 1].end, end: slots[at].end }, slots[at].surface)
    proof one_more_slot(slots, at)
    prove every row in 0..strip_height {
      every x: Int {
        if spans.has(row, x) { slot_at(slots, row, x) == at }
      }
    }

    if surface == gap {
      @paint_gaps(spans)
      continue
    }

    skin = surfaces.skin(surface, lens)
    texture = textures[skin.texture]
    sampler = texture.sampler(skin, surfaces.all[surface].depth.nearness)
    painted.texels += @paint_spans(spans, top, sampler, texture, destination)
    painted.spans += spans.rows().count_ones()
  }

  painted
}

fn Painter.paint_gaps(edit self, gaps: Runs) {
  claim has_same_shape(@canvas, old @canvas)
  claim every row in 0..min(@canvas.size, strip_height) {
    every x, was in (old @canvas)[row] {
      identical(@canvas[row][x], if gaps.has(row, x) { @background } else { was })
    }
  }

  for row in Bits(gaps.rows()) {
    invariant every at in 0..min(@canvas.size, strip_height) {
      every x, was in (old @canvas)[at] {
        identical(
          @canvas[at][x],
          if gaps.has(at, x) and not has_bit32(_rest.left, at) { @background } else { was },
        )
      }
    }

    @canvas[row][gaps.start[row]..gaps.end[row]].fill(@background)
  }
}

// Returns how many texels it read.
pub fn Painter.paint_spans(
  edit self,
  spans: Runs,
  top: Int,
  sampler: Sampler,
  texture: Texture<Pixel>,
  destination: Destination<Pixel>,
) -> Int {
  require sampler.is_for(texture)
  claim result == Texture.texel.calls.size, result == spans.pixel_count()
  claim has_same_shape(@canvas, old @canvas)
  claim every row in 0..min(@canvas.size, strip_height) {
    every x, was in (old @canvas)[row] {
      identical(
        @canvas[row][x],
        if spans.has(row, x) { texel_in(spans, top, sampler, texture, row, x) } else { was },
      )
    }
  }

  if texture.is_sampled(sampler) {
    return texture.paint_sampled(spans, top, sampler, edit @canvas)
  }

  sampler.find_paths(top, spans, edit @paths)
  texture.paint(spans, @paths, edit @canvas, destination)
}

// Adds the canvas's rows to a frame that has all of those above them.
pub fn Painter.append_rows(self, width: Side, edit frame: List<Pixel>) {
  require frame.size == @top * width, 0 <= @bottom - @top <= @canvas.size
  claim frame.size == @bottom * width, identical(frame[..old frame.size], old frame)
  claim every y in @top..@bottom {
    width <= @canvas[y - @top].size
      and every x in 0..width { identical(frame.get(y * width + x), @pixel(x, y)) }
  }

  for row in 0..@bottom - @top { frame.extend(@row(row, width)) }
}

// Copies the canvas's rows to their place in a window of `buffer`.
pub fn Painter.copy_rows(self, window: Window, edit buffer: [Pixel]) {
  proved require window.lies_in(buffer.size), @top <= @bottom <= window.height
  claim every at in 0..buffer.size {
    identical(some(buffer[at]), @copied(at, @bottom, window, old buffer))
  }

  for y in @top..@bottom {
    invariant every at in 0..buffer.size {
      identical(some(buffer[at]), @copied(at, y, window, old buffer))
    }

    proof row_is_one_stretch(window, buffer.size, y)
    start = window.start_of(y)
    buffer[start..start + window.width].copy_from(@row(y - @top, window.width))
  }
}

// What a position holds once the canvas's rows down to `bottom` have been copied over `before`.
pub spec fn Painter.copied(self, at: Int, bottom: Int, window: Window, before: [Pixel]) -> Pixel? {
  if window.has(at, @top, bottom) {
    @pixel(window.x_at(at), window.y_at(at))
  } else {
    before.get(at)
  }
}

// Returns a finished row of the strip.
pub fn Painter.row(self, row: Int, width: Side) -> [Pixel] {
  claim result.size == width

  @canvas[row][..width]
}
