// The rectangle of a caller's buffer that a picture is drawn in.

import ./camera { Side }

// This isn't a case of Refusal, since a new case would break every `match` on one.
pub data DoesNotFit {}

DoesNotFit is Shown {
  fn text(self) -> Text {
    "the picture doesn't fit the buffer at that stride, column and row"
  }
}

// All of these count pixels. The last three are the caller's, and may be any numbers at all.
pub data Window { width: Side, height: Side, stride: Int, column: Int, row: Int }

// The window lies inside a buffer of this size, whose last row may be short.
pub spec fn Window.lies_in(self, size: Int) -> Bool {
  last_pixel = (@row + @height - 1) * @stride + @column + @width - 1
  @column >= 0 and @row >= 0 and @column + @width <= @stride and last_pixel < size
}

pub fn Window.fits(self, size: Size) -> Bool {
  claim never panics
  claim result == @lies_in(size)

  right = i128(@column) + @width
  last_row = i128(@row) + @height - 1
  @column >= 0 and @row >= 0 and right <= @stride and last_row * @stride + right <= size
}

// Where the picture's row y starts in the buffer.
pub fn Window.start_of(self, y: Int) -> Int { (@row + y) * @stride + @column }

// The picture's column and row at a position in the buffer. They may be outside the picture.
pub spec fn Window.x_at(self, at: Int) -> Int { at % max(@stride, 1) - @column }
pub spec fn Window.y_at(self, at: Int) -> Int { at / max(@stride, 1) - @row }

// The position is in the window, on the picture's rows from `top` up to `bottom`.
pub spec fn Window.has(self, at: Int, top: Int, bottom: Int) -> Bool {
  0 <= @x_at(at) < @width and top <= @y_at(at) < bottom
}

// A row of the picture is the positions that follow its start, and no others.
pub proof fn row_is_one_stretch(window: Window, size: Int, y: Int) {
  require window.lies_in(size), 0 <= y < window.height

  spec start = (window.row + y) * window.stride + window.column
  claim 0 <= start <= size - window.width
  claim every at in 0..size {
    if start <= at < start + window.width {
      window.y_at(at) == y and window.x_at(at) == at - start
    } else {
      not window.has(at, y, y + 1)
    }
  }
}
