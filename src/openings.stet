// Polygons come nearest first. So once a pixel's polygon is wholly nearer than the one that's being
// inserted, no later one can have that pixel. A row's opening is a run that holds all of its other
// pixels. In a level of rooms it soon shrinks to a doorway, and most polygons miss it.

import ./camera { Side }
import ./outline { Run }
import ./runs { Runs, strip_height }

// The lists have an item for each row from `top` down, and go on for a strip past the band.
pub type Openings { top: Int = 0, start: List<i16> = [], end: List<i16> = [] }

pub fn Openings.new() -> Openings { Openings {} }

pub fn Openings.open(edit self, band: Run, width: Side) {
  @top = band.start
  @start.clear()
  @start.grow_by(band.size() + strip_height, 0)
  @end.clear()
  @end.grow_by(band.size() + strip_height, i16(width))
}

// Sets the openings of the strip that starts at the row `top`.
pub inline fn Openings.set(edit self, top: Int, runs: Runs) {
  @start[top - @top..][..strip_height].copy_from(runs.start)
  @end[top - @top..][..strip_height].copy_from(runs.end)
}

// Cuts the runs of n rows, from `top` down, to the parts that are in the openings.
pub inline fn Openings.clip<n>(self, top: Int, edit start: [i16; n], edit end: [i16; n]) {
  (starts, ends) = (@start[top - @top..][..n], @end[top - @top..][..n])
  for row in 0..n {
    (start[row], end[row]) = (max(start[row], starts[row]), min(end[row], ends[row]))
  }
}
