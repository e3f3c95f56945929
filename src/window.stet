// The rectangle of a caller's buffer that a picture is drawn in.

import ./camera { Side }

// This isn't a case of Refusal, since a new case would break every `match` on one.
pub data DoesNotFit {}

DoesNotFit is Shown {
  fn text(self) -> Text {
    "the picture doesn't fit the buffer at that stride, column and row"
  }
}

// All of these count pixels. The last three are the caller's, and may be any numbers at all.
pub data Window { width: Side, height: Side, stride: Int, column: Int, row: Int }

// Says whether the window lies inside a buffer of this size, whose last row may be short.
pub fn Window.fits(self, size: Size) -> Bool {
  right = i128(@column) + @width
  last_row = i128(@row) + @height - 1
  @column >= 0 and @row >= 0 and right <= @stride and last_row * @stride + right <= size
}

// Where the picture's row y starts in the buffer.
pub fn Window.start_of(self, y: Int) -> Int { (@row + y) * @stride + @column }
