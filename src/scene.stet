// The polygons that may be on the screen in one frame, from the nearest to the farthest.

import hint
import masks
import sorted
import cpu/simd512
import sorted/numbers

import ./camera { Lens, Side }
import ./lanes { each_bit, lowest_bits }
import ./openings { Openings }
import ./outline { Outline, Outlines, Run }
import ./polygon { Polygon }
import ./runs { Rows, Runs, no_runs, strip_height }
import ./sketch { Quads, Sketches, batch_size }
import ./surface { Extent }

// `polygon` is a position in the caller's list, and `sketch` and `outline` are in the Scene's. One
// with a sketch only gets an outline if a row turns out to need it.
pub type Placed {
  nearest: F64,
  pub readonly extent: Extent,
  pub readonly polygon: u32,
  pub readonly top: i16,
  pub readonly bottom: i16,
  sketch: u32? = none,
  outline: u32? = none,
}

// The rows of 32 polygons that are next to each other in the order.
type Heights { top: [i16; 32] = [0; 32], bottom: [i16; 32] = [0; 32] }

// The lists keep their memory from one frame to the next.
pub type Scene {
  pub readonly placed: List<Placed> = [],
  order: List<u32> = [],  // positions in `placed`
  heights: List<Heights> = [],
  sketches: List<Sketches> = [],
  outlines: List<Outline?> = [],
  edges: Outlines = Outlines(),
}

pub fn Scene.new() -> Scene { Scene {} }

// `picked` has positions in `polygons`.
pub simd fn Scene.place(edit self, polygons: [Polygon], picked: [u32], lens: Lens) {
  @placed.clear()
  @outlines.clear()
  @edges.clear()

  var quads = Quads()
  for first in 0..picked.size by batch_size {
    group = picked[first..].first_items(batch_size)
    var many_sided: u32 = 0, one_sided: u32 = 0
    for lane, at in group {
      polygon = polygons[at]
      quads.put(lane, polygon.corners)
      many_sided |= u32(polygon.corners.size > 4) << lane
      one_sided |= u32(polygon.sides is :front) << lane
    }

    if @sketches.size == first / batch_size { @sketches.push(Sketches()) }
    edit sketches = @sketches[first / batch_size]
    sketches.draw(quads, lens)

    in_group = lowest_bits(group.size)
    exact = (many_sided | sketches.doubtful) & in_group
    has_rows = masks.bitmask_x16(lane => sketches.top[lane] < sketches.bottom[lane])
    each_bit(in_group & has_rows & ~exact & ~(one_sided & sketches.from_behind), lane => {
      nearest = sketches.nearest[lane]
      @placed.push(Placed {
        nearest,
        extent: Extent { nearest: F32(nearest), farthest: sketches.farthest[lane] },
        polygon: group[lane],
        top: sketches.top[lane],
        bottom: sketches.bottom[lane],
        sketch: u32(first + lane),
      })
    })

    each_bit(exact, lane => @place_exactly(polygons, group[lane], lens))
  }

  @sort(polygons)
  @heights.clear()
  @heights.grow_by(@order.size.ceil_div(32), Heights {})
  for rank, at in @order {
    edit heights = @heights[rank / 32]
    (heights.top[rank % 32], heights.bottom[rank % 32]) = (@placed[at].top, @placed[at].bottom)
  }
}

fn Scene.place_exactly(edit self, polygons: [Polygon], at: u32, lens: Lens) {
  outline = @edges.add(polygons[at], lens) else return
  @placed.push(Placed {
    nearest: F64(outline.nearest),
    extent: Extent { nearest: F32(outline.nearest), farthest: F32(outline.farthest) },
    polygon: at,
    top: i16(outline.rows.start),
    bottom: i16(outline.rows.end),
    outline: u32(@outlines.size),
  })

  @outlines.push(outline)
}

// Any order gives the same picture. But with the nearest first, few hidden runs ever take a span,
// and with one fixed order, the counts and the refusals don't depend on the caller's.
fn Scene.sort(edit self, polygons: [Polygon]) {
  // Each key has a position in its low bits, and as much of the depth as fits above that. Adding 0
  // turns -0 into 0.
  low_bits = lowest_bits(@placed.size.bit_width())
  @order.clear()
  for at, placed in @placed {
    @order.push(((placed.extent.nearest + 0.0).ordered_bits() & ~low_bits) | u32(at))
  }

  numbers.sort_u32s(edit @order)

  var start = 0
  while start < @order.size {
    last_key = @order[start] | low_bits
    var end = start
    while end < @order.size and @order[end] <= last_key {
      @order[end] &= low_bits
      end += 1
    }

    if end - start > 1 { sort_exactly(edit @order[start..end], @placed, polygons) }
    start = end
  }
}

fn sort_exactly(edit order: [u32], placed: [Placed], polygons: [Polygon]) {
  sorted.sort_unstable(edit order, (a, b) => {
    (placed[a].nearest, polygons[placed[a].polygon].number)
      < (placed[b].nearest, polygons[placed[b].polygon].number)
  })
}

// Sets `found` to the polygons that reach into `band`, in order, as positions in `placed`.
pub simd fn Scene.find_in(self, band: Run, edit found: List<u32>) {
  simd512.enable()
  (top, bottom) = (i16(band.start), i16(band.end))
  found.clear()
  for i, heights in @heights {
    meets = masks.bitmask_x32(k => (heights.top[k] < bottom) & (heights.bottom[k] > top))
    each_bit(meets, k => found.push(@order[i * 32 + k]))
  }
}

// Returns how many runs `placed[at]` has on `rows`, but only if they plainly all miss the openings.
pub inline fn Scene.count_if_hidden(
  self,
  at: u32,
  rows: Run,
  openings: Openings,
  width: Side,
) -> Int? {
  sketch = try @placed[at].sketch
  var count = 0
  for top in rows.start..rows.end by 16 {
    var trace = @sketches[sketch / batch_size].trace<16>(sketch % batch_size, top, width)
    wanted = lowest_bits(rows.end - top)
    count += (wanted & masks.bitmask_x16(row => trace.start[row] < trace.end[row])).count_ones()
    openings.clip(top, edit trace.start, edit trace.end)
    open = masks.bitmask_x16(row => trace.start[row] < trace.end[row])
    if wanted & (trace.doubtful | open) != 0 { return none }
  }

  count
}

// Returns the runs of `placed[at]` on `rows`, of the strip that starts at the row `top`.
pub inline fn Scene.trace(
  edit self,
  at: u32,
  top: Int,
  rows: Rows,
  polygons: [Polygon],
  lens: Lens,
) -> Runs {
  sketch = @placed[at].sketch else return @trace_exactly(at, top, rows, polygons, lens)
  trace = @sketches[sketch / batch_size].trace<strip_height>(sketch % batch_size, top, lens.width)
  runs = Runs { start: trace.start, end: trace.end }.on(rows, no_runs)
  doubtful = trace.doubtful & rows
  if doubtful == 0 { return runs }
  @trace_exactly(at, top, doubtful, polygons, lens).on(doubtful, runs)
}

// Traces from the first of `rows` to the last.
fn Scene.trace_exactly(
  edit self,
  at: u32,
  top: Int,
  rows: Rows,
  polygons: [Polygon],
  lens: Lens,
) -> Runs {
  hint.no_inline()
  edit placed = @placed[at]
  position = placed.outline else u32(@outlines.size)
  if placed.outline is none {
    placed.outline = position
    @outlines.push(@edges.add(polygons[placed.polygon], lens))
  }

  outline = @outlines[position] else return no_runs
  wanted =
    outline.rows.overlap(Run { start: top + rows.trailing_zeros(), end: top + rows.bit_width() })
  if wanted.is_empty() { no_runs } else { @edges.trace(outline, top, wanted, lens.width) }
}
