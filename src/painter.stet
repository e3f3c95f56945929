// Turns a strip's spans into pixels.

import ./camera { Ramp, Side }
import ./lanes { Bits }
import ./runs { Runs, strip_height }
import ./texture { Texture }
import ./tile { Paths, Skin }

// A slot has a span on each of a strip's rows, but a frame only grows at its end. So a strip is put
// together on a canvas, and finished rows go into the frame.
pub type Painter<Pixel: Plain> {
  background: Pixel,
  canvas: List<List<Pixel>>,
  paths: Paths = Paths {},
}

pub fn Painter.new(width: Side, height: Side, background: Pixel) -> Painter<Pixel> {
  canvas = List.filled(min(height, strip_height), List.filled(width, background))
  Painter { background, canvas }
}

pub fn Painter.paint_gaps(edit self, gaps: Runs) {
  for row in Bits(gaps.rows()) {
    @canvas[row][gaps.start[row]..gaps.end[row]].fill(@background)
  }
}

// Returns how many texels it read. The strip starts at the row `top`, and will be appended to
// `frame`.
pub fn Painter.paint_spans(
  edit self,
  spans: Runs,
  top: Int,
  nearness: Ramp,
  skin: Skin,
  texture: Texture<Pixel>,
  frame: [Pixel],
) -> Int {
  skin.find_paths(nearness, top, spans, edit @paths)
  texture.paint(spans, @paths, edit @canvas, frame[frame.size..])
}

// Returns a finished row of the strip.
pub fn Painter.row(self, row: Int, width: Side) -> [Pixel] {
  claim result.size == width

  @canvas[row][..width]
}
