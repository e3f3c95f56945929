// The polygons that may be on the screen in one frame. Each has an id, which is its position among
// those that the survey picked.

import cpu/simd512

import ./camera { Lens }
import ./lanes { Bits, lowest_bits }
import ./outline { Outline, Outlines, Run }
import ./polygon { Polygon }
import ./runs { Patch, Rows, Runs, no_runs, strip_height }
import ./sketch { Quads, Sketches, sketch_lanes }
import ./surface { Extent }

// What a frame is drawn from. `picked` has the position in `polygons` of each id.
pub data Shot { polygons: [Polygon], picked: [u32], lens: Lens }

pub fn Shot.polygon(self, id: Int) -> read Polygon { @polygons[@picked[id]] }

// The lists keep their memory from one frame to the next.
pub type Scene {
  sketches: List<Sketches> = [],

  // An id gets an outline if it can't be sketched, or when one of its rows turns out to need it.
  outline_of: List<u32> = [],
  outlines: List<Outline?> = [],
  edges: Outlines = Outlines(),

  pub readonly runs: Int = 0,  // of all the polygons, whether they're hidden or not
}

const no_outline = u32.max_value()

pub fn Scene.new() -> Scene { Scene {} }

// Puts the polygons on the screen, and sets `shown` to the ids of those that cover a pixel.
pub simd fn Scene.place(edit self, shot: Shot, edit shown: List<u32>) {
  simd512.enable()
  @runs = 0
  @outlines.clear()
  @edges.clear()
  @outline_of.clear()
  @outline_of.grow_by(shot.picked.size, no_outline)
  shown.clear()

  var quads = Quads()
  for first in 0..shot.picked.size by sketch_lanes {
    count = min(shot.picked.size - first, sketch_lanes)
    for lane in 0..count { quads.put(lane, shot.polygon(first + lane)) }

    // The corners are scattered in memory, so the next batch's are asked for now.
    for at in shot.picked[first + count..].first_items(sketch_lanes) {
      shot.polygons[at].corners.prefetch(0)
      shot.polygons[at].corners.prefetch(3)
    }

    batch = first / sketch_lanes
    if @sketches.size == batch { @sketches.push(Sketches()) }
    @sketches[batch].draw(quads, shot.lens)

    var with_runs = @count_runs(batch, @sketches[batch].sketched() & lowest_bits(count), shot)
    for lane in Bits(@sketches[batch].unsketched & lowest_bits(count)) {
      with_runs |= u32(@place_exactly(first + lane, shot)) << lane
    }

    for lane in Bits(with_runs) { shown.push(u32(first + lane)) }
  }
}

// Counts the runs of some of a batch's sketches, and returns a bit for each that has any. It goes
// 16 rows at a time, which is all that most of them have.
inline fn Scene.count_runs(edit self, batch: Int, lanes: u32, shot: Shot) -> u32 {
  var unfinished = lanes, with_runs: u32 = 0, done: i16 = 0
  while unfinished != 0 {
    census = @sketches[batch].census(unfinished, done, shot.lens.width)
    @runs += census.runs
    with_runs |= census.with_runs
    for lane in Bits(census.doubtful) {
      id = batch * sketch_lanes + lane
      rows = @trace_exactly(id, @patch(id).top + done, lowest_bits(16), shot).rows()
      @runs += rows.count_ones()
      with_runs |= u32(rows != 0) << lane
    }

    done += 16
    unfinished &= @sketches[batch].taller_than(done)
  }

  with_runs
}

// Places a polygon by its outline, and counts its runs. Returns false if it has none.
simd fn Scene.place_exactly(edit self, id: Int, shot: Shot) -> Bool {
  outline = @outline(id, shot) else return false
  var widest = no_runs
  for top in outline.rows.start..outline.rows.end by strip_height {
    runs = @trace_exactly(id, top, Rows.max_value(), shot)
    widest = widest.hull(runs).on(runs.rows(), widest)
    @runs += runs.rows().count_ones()
  }

  patch = widest.patch(i16(outline.rows.start), i16(outline.rows.end))
  @sketches[id / sketch_lanes].set(id % sketch_lanes, patch, outline.nearest, outline.farthest)
  patch.left < patch.right
}

// The polygon covers no pixel outside this.
pub inline fn Scene.patch(self, id: Size) -> Patch {
  @sketches[id / sketch_lanes].patch(id % sketch_lanes)
}

// The exact depth of the polygon's nearest corner.
pub inline fn Scene.nearest(self, id: Size) -> F64 {
  @sketches[id / sketch_lanes].nearest[id % sketch_lanes]
}

pub fn Scene.extent(self, id: Size) -> Extent {
  Extent {
    nearest: F32(@nearest(id)),
    farthest: @sketches[id / sketch_lanes].farthest[id % sketch_lanes],
  }
}

// Returns a polygon's runs on `rows`, of the strip that starts at the row `top`.
pub inline fn Scene.trace(edit self, id: Size, top: Int, rows: Rows, shot: Shot) -> Runs {
  sketches = @sketches[id / sketch_lanes]
  lane = id % sketch_lanes
  if (sketches.unsketched >> lane) & 1 != 0 { return @trace_exactly(id, top, rows, shot) }
  trace = sketches.trace(lane, top, shot.lens.width)
  runs = trace.runs.on(rows, no_runs)
  doubtful = trace.doubtful & rows
  if doubtful == 0 { return runs }
  @trace_exactly(id, top, doubtful, shot).on(doubtful, runs)
}

// Traces from the first of `rows` to the last.
fn Scene.trace_exactly(edit self, id: Int, top: Int, rows: Rows, shot: Shot) -> Runs {
  outline = @outline(id, shot) else return no_runs
  wanted =
    outline.rows.overlap(Run { start: top + rows.trailing_zeros(), end: top + rows.bit_width() })
  if wanted.is_empty() { no_runs } else { @edges.trace(outline, top, wanted, shot.lens.width) }
}

fn Scene.outline(edit self, id: Int, shot: Shot) -> Outline? {
  if @outline_of[id] == no_outline {
    @outline_of[id] = u32(@outlines.size)
    @outlines.push(@edges.add(shot.polygon(id), shot.lens))
  }

  @outlines[@outline_of[id]]
}
