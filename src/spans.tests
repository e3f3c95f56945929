import ./camera { Ramp }
import ./depth { Depth }
import ./outline { Run }
import ./surface { Extent }

const width = 8

type Column = Int where 0 <= it < width
type Slope = Int where -2 <= it <= 2
type Level = Int where -3 <= it <= 3

// A run from `first` to `last`, whose nearness is `level` at column 4.
data Stroke { first: Column, last: Column, level: Level, slope: Slope = 0 }

fn Stroke.columns(self) -> Run {
  Run { start: min(@first, @last), end: max(@first, @last) + 1 }
}

fn Stroke.nearness(self, x: Int) -> Int { 20 + @level + @slope * (x - 4) }

// Each stroke's number is its position.
fn inserted(strokes: [Stroke], capacity: Size = width) -> Spans {
  surfaces = List.filled_by(strokes.size, i => {
    nearness = Ramp { at_origin: strokes[i].nearness(0), per_column: strokes[i].slope, per_row: 0 }
    depth = Depth { nearness, distance: 1, number: i }
    Surface { depth, extent: Extent { nearest: 0.0, farthest: 1.0 } }
  })

  var spans = Spans(capacity)
  spans.clear(Band { top: 0, bottom: 1 }, width)
  for i, stroke in strokes {
    var runs = no_runs
    (runs.start[0], runs.end[0]) = (i16(stroke.columns().start), i16(stroke.columns().end))
    spans.insert(0, runs, u32(i), surfaces)
  }

  spans
}

fn Spans.listed(self) -> List<(Int, Int, Int)> {
  var found = List<(Int, Int, Int)>()
  var start: i16 = 0
  for slot in @slots(0) {
    if slot.surface != gap { found.push((start, slot.end[0], slot.surface)) }
    start = slot.end[0]
  }

  found
}

const far_wall = Stroke { first: 0, last: 7, level: 0 }
const pillar = Stroke { first: 3, last: 4, level: 1 }

test "a pillar splits a wall, whichever comes first" {
  wall_first = inserted([far_wall, pillar])
  expect wall_first.listed() == [(0, 3, 0), (3, 5, 1), (5, 8, 0)]
  expect (wall_first.held, wall_first.split) == (3, 1)

  pillar_first = inserted([pillar, far_wall])
  expect pillar_first.listed() == [(0, 3, 1), (3, 5, 0), (5, 8, 1)]
  expect (pillar_first.held, pillar_first.split) == (3, 1)
}

test "a hidden run is discarded, whichever comes first" {
  near_wall = Stroke { ..far_wall, level: 2 }
  (strokes, wall) = each(([pillar, near_wall], 1), ([near_wall, pillar], 0))
  spans = inserted(strokes)
  expect spans.listed() == [(0, 8, wall)]
  expect (spans.held, spans.split) == (1, 0)
}

test "walls that cross are both trimmed, and neither is split" {
  spans = inserted([far_wall, Stroke { ..far_wall, slope: 1 }])
  expect spans.listed() == [(0, 5, 0), (5, 8, 1)]
  expect (spans.held, spans.split) == (2, 0)
}

test "the pool holds exactly its capacity, and reuses what's discarded" {
  expect inserted([far_wall, pillar], 3).listed().size == 3
  expect inserted([far_wall, pillar], 2) fails PoolFull {}

  nearer = [far_wall, Stroke { ..far_wall, level: 1 }, Stroke { ..far_wall, level: 2 }]
  expect inserted(nearer, 1).listed() == [(0, 8, 2)]
}

test "the pool has to hold the most spans that a row has, even partway through an insertion" {
  specks = [2, 4, 6].map(x => Stroke { first: x, last: x, level: if x == 2 { 1 } else { -1 } })

  // The wall takes a span on the left of the first speck, before it frees the other two.
  expect inserted(specks + [far_wall], 4).listed() == [(0, 2, 3), (2, 3, 0), (3, 8, 3)]
  expect inserted(specks + [far_wall], 3) fails PoolFull {}
}

test "the spans are the longest runs of what a depth buffer would hold" (strokes: [Stroke]) {
  var expected = List<(Int, Int, Int)>()
  for x in 0..width {
    var best: Int? = none
    for i, stroke in strokes {
      if not stroke.columns().start <= x < stroke.columns().end { continue }
      if best is some(held) and strokes[held].nearness(x) >= stroke.nearness(x) { continue }
      best = i
    }

    surface = best else continue
    if expected.last() is some(left) and left.1 == x and left.2 == surface {
      expected[expected.size - 1].1 += 1
    } else {
      expected.push((x, x + 1, surface))
    }
  }

  spans = inserted(strokes)
  expect spans.listed() == expected
  expect expected.size == spans.held
}
