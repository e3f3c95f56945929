// Finds the pieces of some runs that are seen: those that win against the spans, less their holes.

part of spans

// The pieces are all on a strip's first row, and have no more than this many pixels.
spec fn fit_one_row(pieces: [Runs], pixels: Int) -> Bool {
  pixels_on_row(pieces, 0) <= pixels and every piece in pieces { piece.is_on_first_row() }
}

spec fn pixels_on_row(pieces: [Runs], row: Int) -> Int { pieces.sum(piece => piece.size(row)) }

// Sets `pieces` to the longest stretches of `runs` in which `surface` is seen. No slot before
// `first` is in their way.
inline fn find_pieces(
  slots: [Slot],
  first: Int,
  runs: Runs,
  surface: Surface,
  surfaces: [Surface],
  top: Int,
  width: Side,
  edit pieces: List<Runs>,
) {
  proved require are_in_order(slots),
    0 < first <= slots.size,
    is_at_most(slots[first - 1].end, runs.start)
  proved require every row in 0..strip_height {
    0 <= slots[0].end[row] and slots[slots.size - 1].end[row] <= width
  }

  claim every piece in pieces {
    piece.is_tidy() and is_at_most(slots[first - 1].end, piece.start)
  }

  claim every row in 0..strip_height {
    every x: Int {
      any_has(pieces, row, x)
        == (runs.has(row, x)
          and x < slots[slots.size - 1].end[row]
          and wins(surface, owner_of(slots, row, x), surfaces, x, top + row))
    }
  }

  claim pixels_on_row(pieces, 0) <= width

  pieces.clear()
  var growing = no_runs, start = slots[first - 1].end
  for at in first..slots.size {
    invariant start == slots[at - 1].end, is_at_most(growing.end, start)
    invariant pixels_on_row(pieces, 0) + growing.size(0) <= start[0]
    invariant growing.is_tidy() and is_at_most(slots[first - 1].end, growing.start)
    invariant every row in 0..strip_height {
      every x: Int {
        (any_has(pieces, row, x) or growing.has(row, x))
          == (runs.has(row, x)
            and x < start[row]
            and wins(surface, owner_of(slots, row, x), surfaces, x, top + row))
      }
    }

    slot = slots[at]
    if left_of(start, runs.end) == 0 { break }
    shared = runs.overlap(Runs { start, end: slot.end })
    start = slot.end
    if shared.rows() == 0 or slot.farthest < surface.extent.nearest { continue }

    won = if slot.surface == gap {
      shared
    } else {
      surface.hiding(surfaces[slot.surface], top, shared, width)
    }

    prove shared.is_within(width)
    prove won.is_inside(shared) by { lies_inside(won, shared) }
    grow(edit growing, won, slot.end, runs.end, edit pieces)
  }

  if growing.rows() != 0 { pieces.push(growing) }
}

// Sets `pieces` to the longest stretches of `uncut` that have no hole. It fails as soon as there
// are more than `room`, so that a pool's memory isn't overrun just to find that it's full.
simd fn cut_holes(uncut: [Runs], stencil: Stencil, top: Int, room: Size, edit pieces: List<Runs>) {
  proved require every whole in uncut { whole.is_tidy() and is_at_most(left_edge.end, whole.start) }
  claim if fit_one_row(uncut, room) { succeeds }
  claim every piece in pieces { piece.is_tidy() }
  claim if succeeds {
    every row in 0..strip_height {
      every x: Int {
        any_has(pieces, row, x) == (any_has(uncut, row, x) and not stencil.has_hole(x, top + row))
      }
    }
  }

  simd512.enable()
  pieces.clear()
  var count = 0
  for at, whole in uncut {
    invariant if fit_one_row(uncut, room) { count <= pixels_on_row(uncut[..at], 0) }
    invariant every row in 0..strip_height {
      every x: Int {
        any_has(pieces, row, x)
          == (any_has(uncut[..at], row, x) and not stencil.has_hole(x, top + row))
      }
    }

    add_solid_parts(whole, stencil, top, room, edit count, edit pieces)
  }
}

// Each row moves on by a pixel at a time, from its own start. `count` counts the stretches.
inline fn add_solid_parts(
  whole: Runs,
  stencil: Stencil,
  top: Int,
  room: Size,
  edit count: Int,
  edit pieces: List<Runs>,
) {
  proved require is_at_most(left_edge.end, whole.start), every piece in pieces { piece.is_tidy() }
  claim every piece in pieces { piece.is_tidy() }
  claim if whole.is_on_first_row() { count <= old count + whole.size(0) }
  claim if fails { count > room }
  claim if succeeds {
    every row in 0..strip_height {
      every x: Int {
        any_has(pieces, row, x)
          == (any_has(old pieces, row, x)
            or (whole.has(row, x) and not stencil.has_hole(x, top + row)))
      }
    }
  }

  var growing = no_runs, rest = whole, was_solid: Rows = 0
  spec var steps = 0
  while rest.rows() != 0 {
    invariant rest.end == whole.end, is_at_most(whole.start, rest.start)
    invariant if whole.is_on_first_row() { count + rest.size(0) <= old count + whole.size(0) }
    invariant growing.is_tidy(), is_at_most(growing.end, rest.start)
    invariant every row in 0..strip_height {
      every x: Int {
        (any_has(pieces, row, x) or growing.has(row, x))
          == (any_has(old pieces, row, x)
            or (whole.has(row, x) and x < rest.start[row] and not stencil.has_hole(x, top + row)))
      }
    }

    invariant every row in 0..strip_height { rest.size(row) == 0 or rest.start[row] >= steps }
    decreases i16.max_value() - steps

    next = Runs {
      start: rest.start,
      end: pick(rest.rows(), columns(row => rest.start[row] +% 1), rest.start),
    }

    solid = stencil.solid_rows(rest.rows(), rest.start, top)
    prove if whole.is_on_first_row() {
      rest.size(0) > 0 and (solid & ~was_solid).count_ones() <= 1
    } by {
      one_row_is_one_bit(rest, solid & ~was_solid)
    }

    count += (solid & ~was_solid).count_ones()
    if count > room { fail PoolFull {} }
    was_solid = solid
    grow(edit growing, next.on(solid, no_runs), next.end, whole.end, edit pieces)
    rest.start = next.end
    spec steps += 1
  }

  if growing.rows() != 0 { pieces.push(growing) }
}

// Adds what was won of one slot to the piece that's growing, and finishes that on the rows where
// they don't touch.
inline fn grow(
  edit growing: Runs,
  won: Runs,
  slot_end: Columns,
  run_end: Columns,
  edit pieces: List<Runs>,
) {
  proved require growing.is_tidy()
  proved require won.is_inside(Runs { start: growing.end, end: slot_end })
  claim growing.is_tidy()
  claim pixels_on_row(pieces, 0) + growing.size(0)
    <= pixels_on_row(old pieces, 0) + (old growing).size(0) + won.size(0)
  claim every row in 0..strip_height {
    if won.size(row) > 0 {
      growing.end[row] == won.end[row]
        and growing.start[row] >= min(won.start[row], (old growing).start[row])
    } else {
      growing.end[row] <= max((old growing).end[row], 0)
        and growing.start[row] >= (old growing).start[row]
    }
  }

  claim pieces.size >= old pieces.size,
    every i, piece in pieces {
      if i < old pieces.size {
        piece == (old pieces)[i]
      } else {
        piece.is_tidy() and is_at_most((old growing).start, piece.start)
      }
    }

  claim every row in 0..strip_height {
    every x: Int {
      (any_has(pieces, row, x) or growing.has(row, x))
        == (any_has(old pieces, row, x) or (old growing).has(row, x) or won.has(row, x))
    }
  }

  (won_rows, open) = (won.rows(), growing.rows())
  joined = won_rows & open & ~left_of(growing.end, won.start)
  if won_rows & open != joined {
    // Some row starts another piece. The fewest slots are needed if all the rows whose pieces are
    // over go out together.
    may_grow = left_of(growing.end, run_end) & ~left_of(growing.end, slot_end)
    over = open & ~joined & ~may_grow
    pieces.push(growing.on(over, no_runs))
    growing = no_runs.on(over, growing)
  }

  growing = Runs {
    start: pick(won_rows & ~joined, won.start, growing.start),
    end: pick(won_rows, won.end, growing.end),
  }
}
