import random { Rng }

import ./camera { Ramp }

fn of_any_size(edit rng: Rng, bits: Int) -> Int {
  reach = 1 << rng.below(bits + 1)
  rng.between(-reach, reach)
}

fn ramp_near(edit rng: Rng, ramp: Ramp, bits: Int) -> Ramp {
  Ramp {
    at_origin: ramp.at_origin + of_any_size(edit rng, bits + 14),
    per_column: ramp.per_column + of_any_size(edit rng, bits),
    per_row: ramp.per_row + of_any_size(edit rng, bits),
  }
}

// A bad guess would only be slow, so no proof or picture would show it.
test "the guess is the first column past the crossing" {
  gaining = Lead { at_origin: -700, per_column: 100, per_row: -200, doubt: 0 }
  expect guess_crossing(gaining) == columns(row => i16(8 + 2 * row))

  losing = Lead { at_origin: 700, per_column: -100, per_row: 200, doubt: 0 }
  expect guess_crossing(losing) == columns(row => i16(7 + 2 * row))

  level = Lead { at_origin: 3, per_column: 0, per_row: -1, doubt: 0 }
  expect guess_crossing(level) == columns(row => if row < 3 { max_side } else { 0 })
}

test "the quick and the exact test agree, however close two planes are" (seed: u64) {
  var rng = random.new(seed)
  for _ in 0..20 {
    (width, top) = (1 << rng.below(15), rng.below(max_side - strip_height))
    nearness = ramp_near(edit rng, Ramp { at_origin: 1 << 15, per_column: 0, per_row: 0 }, 44)
    first = Depth { nearness, distance: 1 + of_any_size(edit rng, 54).abs(), number: 1 }
    second = Depth {
      nearness: if rng.chance(0.2) {
        nearness
      } else {
        ramp_near(edit rng, nearness, rng.below(45))
      },
      distance: first.distance + rng.below(2),
      number: 2 * rng.below(2),
    }

    extent = Extent { nearest: 0.0, farthest: 1.0 }
    shared = Runs { start: columns(_ => i16(rng.below(width))), end: [i16(width); strip_height] }
    other = Surface { depth: second, extent }
    won = Surface { depth: first, extent }.hiding(other, top, shared, width)
    for row in 0..strip_height {
      exact = first.hiding(second, top + row, Run { start: shared.start[row], end: width })
      found = Run { start: won.start[row], end: won.end[row] }
      expect found == exact or (found.is_empty() and exact.is_empty())
    }
  }
}
