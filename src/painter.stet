// Turns a strip's spans into pixels.

import ./camera { Ramp, Side }
import ./lanes { each_bit }
import ./runs { Runs, strip_height }
import ./texture { Texture, block_size }
import ./tile { Paths, Skin }

// A span is painted in whole blocks, so it spills to the right. A strip is therefore put together
// on a canvas with longer rows, from left to right, and only finished rows go into the frame.
pub type Painter<Pixel: Plain> {
  background: Pixel,
  stride: u16,
  canvas: List<Pixel>,
  paths: Paths = Paths {},
}

pub fn Painter.new(width: Side, height: Side, background: Pixel) -> Painter<Pixel> {
  stride = width + block_size
  canvas = List.filled(stride * min(height, strip_height), background)
  Painter { background, stride: u16(stride), canvas }
}

pub fn Painter.paint_gaps(edit self, gaps: Runs) {
  each_bit(gaps.rows(), row => {
    @canvas[row * @stride + gaps.start[row]..row * @stride + gaps.end[row]].fill(@background)
  })
}

// The strip starts at the row `top`, and will be appended to `frame`.
pub fn Painter.paint_spans(
  edit self,
  spans: Runs,
  top: Int,
  nearness: Ramp,
  skin: Skin,
  texture: Texture<Pixel>,
  frame: [Pixel],
) {
  skin.find_paths(nearness, top, spans, edit @paths)
  texture.paint(spans, @paths, @stride, edit @canvas, frame[frame.size..])
}

// Returns a finished row of the strip.
pub fn Painter.row(self, row: Int, width: Side) -> [Pixel] {
  claim result.size == width

  @canvas[row * @stride..][..width]
}
