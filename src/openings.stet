// Polygons come nearest first. So once a pixel's polygon is wholly nearer than the one that's being
// inserted, no later one can have that pixel. A row's opening is a run that holds all of its other
// pixels. In a level of rooms it soon shrinks to a doorway, and most polygons miss it.

import ./band { Band }
import ./camera { Side }
import ./lanes { lowest_bits }
import ./runs { Patch, Rows, Runs, columns, no_runs, strip_height }

// The lists have an item for each row from `top` down. They go on for a strip past the band, where
// nothing is open.
pub type Openings { top: i16 = 0, bottom: i16 = 0, start: List<i16> = [], end: List<i16> = [] }

pub fn Openings.new() -> Openings { Openings {} }

pub spec fn Openings.has(self, x: Int, y: Int) -> Bool {
  0 <= y - @top < min(@start.size, @end.size) and @start[y - @top] <= x < @end[y - @top]
}

// No pixel of the patch is open, in the band's rows.
pub spec fn Openings.miss(self, patch: Patch) -> Bool {
  every y: Int {
    every x: Int { not (y < @bottom and @has(x, y) and patch.has(x, y)) }
  }
}

pub fn Openings.open(edit self, band: Band, width: Side) {
  claim every y: Int {
    every x: Int {
      @has(x, y) == (band.top <= y < band.bottom and 0 <= x < width)
    }
  }

  claim @bottom == band.bottom

  (@top, @bottom) = (i16(band.top), i16(band.bottom))
  @start.clear()
  @start.grow_by(band.size() + strip_height, 0)
  @end.clear()
  @end.grow_by(band.size(), i16(width))
  @end.extend(no_runs.end)
}

// Returns the openings of the strip that starts at the row `top`.
pub inline fn Openings.get(self, top: Int) -> Runs {
  claim every row in 0..strip_height {
    every x: Int { result.has(row, x) == @has(x, top + row) }
  }

  (starts, ends) = (@start[top - @top..][..strip_height], @end[top - @top..][..strip_height])
  Runs { start: columns(row => starts[row]), end: columns(row => ends[row]) }
}

pub inline fn Openings.set(edit self, top: Int, rows: Rows, runs: Runs) {
  claim every y: Int {
    every x: Int {
      @has(x, y)
        == if has_bit32(rows, y - top) { runs.has(y - top, x) } else { (old self).has(x, y) }
    }
  }

  all = runs.on(rows, @get(top))
  @start[top - @top..][..strip_height].copy_from(all.start)
  @end[top - @top..][..strip_height].copy_from(all.end)
}

// Returns a patch that holds the openings of the rows from `top` up to `bottom`.
pub inline fn Openings.around(self, top: i16, bottom: i16) -> Patch {
  claim every y in Int(top)..Int(min(bottom, @bottom)) {
    every x: Int {
      if @has(x, y) { result.has(x, y) }
    }
  }

  (first, end) = (max(top, @top), min(bottom, @bottom))
  var widest = no_runs, y: Int = first
  while y < end {
    invariant y >= first, (y - first) % strip_height == 0
    invariant every done in Int(first)..min(y, end) {
      every x: Int {
        if @has(x, done) { widest.has((done - first) % strip_height, x) }
      }
    }

    widest = widest.hull(@get(y)).on(lowest_bits(end - y), widest)
    y += strip_height
  }

  widest.patch(first, end)
}

// Returns the rows, from `top` down, whose openings a patch meets or is below.
pub inline fn Openings.meeting(self, patch: Patch, top: Int) -> Rows {
  claim every row in 0..strip_height {
    every x: Int {
      if @has(x, top + row) and patch.has(x, top + row) { has_bit32(result, row) }
    }
  }

  sides = Runs { start: [patch.left; strip_height], end: [patch.right; strip_height] }
  @get(top).overlap(sides).rows() & lowest_bits(patch.bottom - top)
}

// The patch has to reach into the band.
pub inline fn Openings.may_show(self, patch: Patch) -> Bool {
  claim result or @miss(patch)

  var top: Int = max(patch.top, @top)
  loop {
    if @meeting(patch, top) != 0 { return true }
    top += strip_height
    if top >= min(patch.bottom, @bottom) { return false }
  }
}
