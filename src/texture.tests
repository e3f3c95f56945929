import ./helpers { numbered }
import ./runs { no_runs }

expect Texture<u8>.new(2, 2, [1, 2, 3]) fails WrongTexelCount { expected: 4, given: 3 }

test "a place that's rounded onto the far edge takes the last texel" {
  var spans = no_runs, paths = Paths {}, canvas = [List.filled(1, -1)]
  (spans.start[0], spans.end[0]) = (0, 1)
  (paths.across.middle[0], paths.down.middle[0]) = (-1.0e-10, -1.0e-10)
  _ = numbered(3, 2).paint(spans, paths, edit canvas, Destination.after([], 1))
  expect canvas[0] == [5]
}

test "a span takes one texel for each of its pixels, and touches no other pixel" {
  (start, size) = (each(0, 5), each(0..35))
  var spans = no_runs, canvas = List.filled(3, List.filled(60, -1))
  (spans.start[1], spans.end[1]) = (i16(start), i16(start + size))
  expect numbered(1, 1).paint(spans, Paths {}, edit canvas, Destination.after([], 60)) == size
  expect canvas[1] == List.filled_by(60, x => if start <= x < start + size { 0 } else { -1 })
  expect (canvas[0] + canvas[2]).all(pixel => pixel == -1)
}
