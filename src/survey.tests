import ./camera { Camera, Lens }
import ./scenes { shape }
import ./space { Point }

// Scans polygons with these numbers and textures, of which only texture 0 exists.
fn fault_in(polygons: [(Int, Size)]) -> Refusal? {
  corners = [Point(0, -99, 0), Point(9, -99, 0), Point(0, -99, 9)]
  lens = Lens.of(Camera { eye: Point(0, 0, 0) }, 8, 8) else panic("the camera is good")
  made = polygons.map(((number, texture)) => shape(number, corners, texture))
  var survey = Survey(), picked = List<u32>()
  survey.scan(made, 1, View(lens), edit picked) catch refusal { return refusal }
  none
}

test "numbers that only share their low bits aren't repeats" {
  polygons = List.filled_by(40, i => ((i - 20) * 0x1_0000_0000, Size(0)))
  expect fault_in(polygons + [(Int.min_value(), 0), (Int.max_value(), 0)]) is none
  expect fault_in(polygons + [polygons[3]]) == :repeated_number(polygons[3].0)
}

test "the first fault is the one that's reported" {
  (repeat_at, missing_at) = (each(1, 15, 16, 39), each(1, 15, 16, 39))
  var polygons = List.filled_by(40, i => (i, Size(0)))
  polygons[repeat_at].0 = 0
  polygons[missing_at].1 = 1
  expect fault_in(polygons)
    == if repeat_at <= missing_at { :repeated_number(0) } else { :missing_texture(missing_at) }
}
