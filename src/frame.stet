// What drawing gives back.

import ./camera { Side }

// The pixels go row by row, from the top left.
pub data Frame<Pixel: Plain> { width: Side, height: Side, pixels: List<Pixel>, counts: Counts }

// A run is all that one polygon's outline covers of one row, and a span is a piece of a run.
// kept == runs + split - discarded.
pub data Counts {
  runs: Int = 0,             // of all the polygons, whether they're hidden or not
  kept: Int = 0,             // spans that were textured
  split: Int = 0,            // times that a hole or something nearer cut a run or a span in two
  discarded: Int = 0,        // runs and spans of which holes and nearer polygons left nothing
  textured_pixels: Int = 0,  // texels that were read, which leaves out looking up holes
  bands: Int = 0,            // bands of rows that were painted
  retries: Int = 0,          // bands that filled the pool, whose work is in no other count
}

pub spec fn Counts.add_up(self) -> Bool { @kept == @runs + @split - @discarded }
