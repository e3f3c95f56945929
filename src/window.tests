const picture = Window { width: 8, height: 2, stride: 12, column: 3, row: 1 }
const most = Int.max_value()

test "a buffer's last row may be short, but has to hold the picture's last pixel" {
  expect picture.fits(35) and not picture.fits(34)
}

test "a picture may touch the right or the bottom of its buffer, but not cross any side" {
  expect Window { ..picture, column: 4 }.fits(48) and Window { ..picture, row: 2 }.fits(48)
  expect not Window { ..picture, column: each(5, -1) }.fits(48)
  expect not Window { ..picture, row: each(3, -1) }.fits(48)
  expect not Window { ..picture, stride: each(10, 0, -12) }.fits(48)
}

test "no number is too large to be refused" {
  huge = each(1 << 62, most, Int.min_value())
  expect not Window { ..picture, stride: huge }.fits(48)
  expect not Window { ..picture, column: huge }.fits(48)
  expect not Window { ..picture, row: huge }.fits(48)
  expect not Window { ..picture, stride: most, column: huge - huge.sign() * 8, row: huge }.fits(48)
}

test "a picture of one row, at the top, fits with any stride that's wide enough" {
  expect Window { ..picture, height: 1, row: 0, stride: each(11, 1 << 62, most) }.fits(11)
}
