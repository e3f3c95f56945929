// Hands out a band's polygons in order of their nearest corners, and then their numbers.
//
// Any order gives the same picture. But with the nearest first, few hidden runs ever take a span,
// and with one fixed order, the counts and the refusals don't depend on the caller's. A polygon
// that misses the openings changes nothing, so all are sorted roughly, and only the others exactly.

import masks
import sorted
import cpu/simd512
import sorted/numbers

import ./lanes { lowest_bits }
import ./openings { Openings }
import ./runs { Patch }
import ./scene { Scene, Shot }

const group_size = 16

// Polygons that are next to each other in the rough order, and their patches.
type Group {
  keys: [u32; group_size] = [u32.max_value(); group_size],
  left: [i16; group_size] = [0; group_size],
  right: [i16; group_size] = [0; group_size],
  top: [i16; group_size] = [i16.max_value(); group_size],
  bottom: [i16; group_size] = [0; group_size],
}

type Entry { nearest: F64, number: Int, id: u32 }

// The lists keep their memory from one frame to the next.
pub type Queue {
  // A key has an id in its `id_bits`, and as much of the depth as fits above them.
  keys: List<u32> = [],
  id_bits: u32 = 0,
  groups: List<Group> = [],

  opened: Size = 0,         // how many groups the band has got to
  waiting: u32 = 0,         // the lanes of the last of those that are still to be looked at
  ready: List<Entry> = [],  // in exact order, with the next one last
}

pub fn Queue.new() -> Queue { Queue {} }

// Places a frame's polygons in `scene`, and sorts those that cover a pixel.
pub fn Queue.fill(edit self, edit scene: Scene, shot: Shot) {
  scene.place(shot, edit @keys)
  @id_bits = lowest_bits(shot.picked.size.bit_width())

  // Adding 0 turns -0 into 0.
  for edit key in @keys {
    key |= (F32(scene.nearest(key)) + 0.0).ordered_bits() & ~@id_bits
  }

  numbers.sort_u32s(edit @keys)

  @groups.clear()
  @groups.grow_by(@keys.size.ceil_div(group_size), Group {})
  for at, key in @keys {
    edit group = @groups[at / group_size]
    (lane, patch) = (at % group_size, scene.patch(key & @id_bits))
    (group.keys[lane], group.left[lane], group.right[lane]) = (key, patch.left, patch.right)
    (group.top[lane], group.bottom[lane]) = (patch.top, patch.bottom)
  }
}

// Goes back to the nearest polygon.
pub fn Queue.rewind(edit self) {
  (@opened, @waiting) = (0, 0)
  @ready.clear()
}

// Returns the id of the next polygon that may show through the openings.
pub simd fn Queue.next(edit self, openings: Openings, scene: Scene, shot: Shot) -> u32? {
  simd512.enable()
  if not @ready.is_empty() { return @ready.pop()?.id }

  // Once one polygon is found, only those of roughly the same depth could come before it.
  var last_key = u32.max_value()
  loop {
    if @waiting == 0 {
      if @opened == @groups.size or @groups[@opened].keys[0] > last_key { break }
      @waiting = @groups[@opened].near_openings(openings)
      @opened += 1
      continue
    }

    group = @groups[@opened - 1]
    lane = @waiting.trailing_zeros()
    if group.keys[lane] > last_key { break }
    @waiting &= @waiting - 1
    if openings.may_show(group.patch(lane)) {
      id = group.keys[lane] & @id_bits
      @ready.push(Entry { nearest: scene.nearest(id), number: shot.polygon(id).number, id })
      last_key = group.keys[lane] | @id_bits
    }
  }

  if @ready.size > 1 {
    sorted.sort_unstable(edit @ready, (a, b) => (a.nearest, a.number) > (b.nearest, b.number))
  }

  @ready.pop()?.id
}

// Returns a bit for each patch that meets one rectangle around the openings of the group's rows.
inline fn Group.near_openings(self, openings: Openings) -> u16 {
  var top = i16.max_value(), bottom: i16 = 0
  for lane in 0..group_size {
    (top, bottom) = (min(top, @top[lane]), max(bottom, @bottom[lane]))
  }

  open = openings.around(top, bottom)
  masks.bitmask_x16(lane => max(@left[lane], open.left) < min(@right[lane], open.right))
    & masks.bitmask_x16(lane => max(@top[lane], open.top) < min(@bottom[lane], open.bottom))
}

inline fn Group.patch(self, lane: Int) -> Patch {
  Patch { left: @left[lane], right: @right[lane], top: @top[lane], bottom: @bottom[lane] }
}
