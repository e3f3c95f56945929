import random { Rng }

import ./camera { Ramp }
import ./runs { strip_height }

fn of_any_size(edit rng: Rng, bits: Int) -> Int {
  reach = 1 << rng.below(bits + 1)
  rng.between(-reach, reach)
}

fn ramp_near(edit rng: Rng, ramp: Ramp, bits: Int) -> Ramp {
  Ramp {
    at_origin: ramp.at_origin + of_any_size(edit rng, bits + 14),
    per_column: ramp.per_column + of_any_size(edit rng, bits),
    per_row: ramp.per_row + of_any_size(edit rng, bits),
  }
}

test "floats and the exact test agree, however close two planes are" (seed: u64) {
  var rng = random.new(seed)
  for _ in 0..20 {
    (width, top) = (1 << rng.below(15), rng.below(max_side - strip_height))
    nearness = ramp_near(edit rng, Ramp { at_origin: 1 << 15, per_column: 0, per_row: 0 }, 44)
    first = Depth { nearness, distance: 1 + of_any_size(edit rng, 54).abs(), number: 1 }
    second = Depth {
      nearness: if rng.chance(0.2) {
        nearness
      } else {
        ramp_near(edit rng, nearness, rng.below(45))
      },
      distance: first.distance + rng.below(2),
      number: 2 * rng.below(2),
    }

    extent = Extent { nearest: 0.0, farthest: 1.0 }
    shared = Runs { start: columns(_ => i16(rng.below(width))), end: [i16(width); strip_height] }
    other = Surface(second, extent, width, top + strip_height)
    won = Surface(first, extent, width, top + strip_height).hiding(other, top, shared)
    for row in 0..strip_height {
      exact = first.hiding(second, top + row, Run { start: shared.start[row], end: width })
      found = Run { start: won.start[row], end: won.end[row] }
      expect found == exact or (found.is_empty() and exact.is_empty())
    }
  }
}
