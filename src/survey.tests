import random

import ./camera { Lens }
import ./helpers { ahead, shape }
import ./space { Point }

// Scans polygons with these numbers and textures, of which only texture 0 exists.
fn fault_in(polygons: [(Int, Size)]) -> Refusal? {
  corners = [Point(0, -99, 0), Point(9, -99, 0), Point(0, -99, 9)]
  lens = Lens.of(ahead, 8, 8) else panic("the camera is good")
  made = polygons.map(((number, texture)) => shape(number, corners, texture))
  var survey = Survey(), picked = List<u32>()
  survey.scan(made, 1, View(lens), edit picked) catch refusal { return refusal }
  none
}

test "numbers that only share their low bits aren't repeats" {
  polygons = List.filled_by(40, i => ((i - 20) * 0x1_0000_0000, Size(0)))
  expect fault_in(polygons + [(Int.min_value(), 0), (Int.max_value(), 0)]) is none
  expect fault_in(polygons + [polygons[3]]) == :repeated_number(polygons[3].0)
}

test "a repeat is reported before a missing texture, wherever they are" {
  (repeat_at, missing_at) = (each(1, 15, 16, 39), each(1, 15, 16, 39))
  var polygons = List.filled_by(40, i => (i, Size(0)))
  polygons[missing_at].1 = 1
  expect fault_in(polygons) == :missing_texture(missing_at)
  polygons[repeat_at].0 = 0
  expect fault_in(polygons) == :repeated_number(0)
}

test "the order of faulty polygons changes no refusal" (seed: u64) {
  var rng = random.new(seed)
  reach = 1 << rng.below(20)
  var polygons =
    List.filled_by(rng.below(200), _ => (rng.between(-reach, reach), Size(Int(rng.chance(0.03)))))
  first = fault_in(polygons)
  rng.shuffle(edit polygons)
  expect fault_in(polygons) == first
}
