// A band is the rows that are resolved at one time. It's cut into strips from its top.

import masks { Lane32 }

import ./camera { max_side }
import ./lanes { lowest_bits }
import ./runs { Rows }

pub type Row = Int where 0 <= it <= max_side

// A strip with thousands of slots is slow to insert into. So where small polygons crowd the screen,
// strips get fewer rows, and leave their other lanes unused.
pub table Grain | bits: Int | finer: Grain? {
  coarse        | 5         | :medium
  medium        | 3         | :fine
  fine          | 1         | none
}

pub data Band { top: Row, bottom: Row, grain: Grain = :coarse } where top < bottom

pub fn Band.size(self) -> Int { @bottom - @top }

pub fn Band.strip_count(self) -> Int { @strip_of(@bottom - 1) + 1 }

// Returns the strip that has the row y, or the nearest one to it.
pub fn Band.strip_of(self, y: Int) -> Int { (y.clamp(@top, @bottom - 1) - @top) >> @grain.bits }

pub fn Band.top_of(self, strip: Int) -> Row { @top + (strip << @grain.bits) }

pub spec fn Band.lane_of(self, y: Int) -> Lane32 { (y - @top).floor_mod(1 << @grain.bits) }

pub fn Band.height_of(self, strip: Int) -> Int { min(@bottom - @top_of(strip), 1 << @grain.bits) }

pub fn Band.rows_of(self, strip: Int) -> Rows { lowest_bits(@height_of(strip)) }

// The claims about spans and pixels are made a strip at a time. This says that they miss no row.
pub proof fn each_row_has_a_lane(band: Band, y: Int) {
  require band.top <= y < band.bottom

  spec strip = band.strip_of(y)
  claim 0 <= strip < band.strip_count(), band.top_of(strip) + band.lane_of(y) == y
  claim has_bit32(band.rows_of(strip), band.lane_of(y))
}
