// Hands out a band's polygons in order of their nearest corners, and then their numbers.
//
// Any order gives the same picture. But with the nearest first, few hidden runs ever take a span,
// and with one fixed order, the counts and the refusals don't depend on the caller's. A polygon
// that misses the openings changes nothing, so all are sorted roughly, and only the others exactly.

import masks { Lane16 }
import cpu/simd512
import sorted/numbers

import ./lanes { lowest_bits }
import ./openings { Openings }
import ./runs { Patch }
import ./scene { Scene, Shot }

internal const group_size = 16

// Polygons that are next to each other in the rough order, and their patches.
internal type Group {
  keys: [u32; group_size] = [u32.max_value(); group_size],
  left: [i16; group_size] = [0; group_size],
  right: [i16; group_size] = [0; group_size],
  top: [i16; group_size] = [i16.max_value(); group_size],
  bottom: [i16; group_size] = [0; group_size],
}

internal type Entry { nearest: F64, number: Int, id: u32 }

// The lists keep their memory from one frame to the next.
pub type Queue {
  // A key has an id in its `id_bits`, and as much of the depth as fits above them.
  keys: List<u32> = [],
  id_bits: u32 = 0,
  groups: List<Group> = [],

  opened: Size = 0,         // how many groups the band has got to
  waiting: u32 = 0,         // the lanes of the last of those that are still to be looked at
  ready: List<Entry> = [],  // in exact order, with the next one last
}

pub fn Queue.new() -> Queue { Queue {} }

spec fn Queue.has_at(self, group: Int, lane: Lane16, id: u32, patch: Patch) -> Bool {
  0 <= group < @groups.size
    and @groups[group].keys[lane] & @id_bits == id
    and @groups[group].patch(lane) == patch
}

// The frame has this polygon, with this patch.
pub spec fn Queue.has(self, id: u32, patch: Patch) -> Bool {
  any group in 0..@groups.size {
    any lane in 0..group_size { @has_at(group, lane, id, patch) }
  }
}

spec fn Queue.is_waiting(self, group: Int, lane: Int) -> Bool {
  group >= @opened or (group == @opened - 1 and has_bit32(@waiting, lane))
}

// The polygon hasn't yet been handed out or skipped, in this band.
pub spec fn Queue.still_has(self, id: u32, patch: Patch) -> Bool {
  (any entry in @ready { entry.id == id }) or any group in 0..@groups.size {
    any lane in 0..group_size { @is_waiting(group, lane) and @has_at(group, lane, id, patch) }
  }
}

// This falls each time that a polygon is handed out.
pub spec fn Queue.work_left(self) -> Int {
  max(@groups.size - @opened, 0) * (1 << group_size) + @waiting + @ready.size
}

// Places a frame's polygons in `scene`, and sorts those that cover a pixel.
pub fn Queue.fill(edit self, edit scene: Scene, shot: Shot) {
  scene.place(shot, edit @keys)
  @sort(scene, shot.picked.size)
}

// Sorts some of the polygons that `scene` already has.
pub fn Queue.fill_with(edit self, ids: [u32], scene: Scene, shot: Shot) {
  @keys.clear()
  @keys.extend(ids)
  @sort(scene, shot.picked.size)
}

// Turns the ids in `keys` into keys, and puts them in groups.
fn Queue.sort(edit self, scene: Scene, id_count: Size) {
  claim every id in old @keys {
    if id < id_count { @has(id, scene.patch(id)) }
  }

  @id_bits = lowest_bits(id_count.bit_width())

  // Adding 0 turns -0 into 0.
  for at, edit key in @keys {
    invariant every done, id in old @keys {
      if done >= at { @keys[done] == id } else { id >= id_count or @keys[done] & @id_bits == id }
    }

    prove if key < id_count { key & @id_bits == key }
    key |= (F32(scene.nearest(key)) + 0.0).ordered_bits() & ~@id_bits
  }

  numbers.sort_u32s(edit @keys)
  prove every id in old @keys {
    if id < id_count {
      any key in @keys { key & @id_bits == id }
    }
  }

  @groups.clear()
  @groups.grow_by(@keys.size.ceil_div(group_size), Group {})
  for at, key in @keys {
    invariant every done in 0..at {
      id = @keys[done] & @id_bits
      @has_at(done / group_size, done % group_size, id, scene.patch(id))
    }

    edit group = @groups[at / group_size]
    (lane, patch) = (at % group_size, scene.patch(key & @id_bits))
    (group.keys[lane], group.left[lane], group.right[lane]) = (key, patch.left, patch.right)
    (group.top[lane], group.bottom[lane]) = (patch.top, patch.bottom)
  }
}

// Goes back to the nearest polygon.
pub fn Queue.rewind(edit self) {
  claim every id: u32 {
    every patch: Patch {
      if @has(id, patch) { @still_has(id, patch) }
    }
  }

  (@opened, @waiting) = (0, 0)
  @ready.clear()
}

// Returns the id of the next polygon that may show through the openings.
pub simd fn Queue.next(edit self, openings: Openings, scene: Scene, shot: Shot) -> u32? {
  // A polygon is only skipped if its patch has no open pixel.
  claim every id: u32 {
    every patch: Patch {
      if (old self).still_has(id, patch) {
        @still_has(id, patch) or result == id or openings.miss(patch)
      }
    }
  }

  claim if result is none {
    every id: u32 {
      every patch: Patch { not @still_has(id, patch) }
    }
  } else {
    @work_left() < (old self).work_left()
  }

  simd512.enable()
  if @ready.is_empty() { @get_ready(openings, scene, shot) }
  @ready.pop()?.id
}

// Finds the next polygon that may show, and those that its key is too rough to put after it.
inline fn Queue.get_ready(edit self, openings: Openings, scene: Scene, shot: Shot) {
  claim every at in 0..@groups.size {
    every lane in 0..group_size { @accounts_for(at, lane, old self, openings) }
  }

  claim @work_left() <= (old self).work_left()
  claim if @ready.is_empty() { @opened == @groups.size and @waiting == 0 }

  // Once one polygon is found, only those of roughly the same depth could come before it.
  var last_key = u32.max_value()
  loop {
    invariant @work_left() <= (old self).work_left(), @ready.size > 0 or last_key == u32.max_value()
    invariant every at in 0..@groups.size {
      every lane in 0..group_size { @accounts_for(at, lane, old self, openings) }
    }

    decreases (max(@groups.size - @opened, 0), @waiting)

    if @waiting == 0 {
      if @opened == @groups.size or @groups[@opened].keys[0] > last_key { break }
      @waiting = @groups[@opened].near_openings(openings)
      @opened += 1
      continue
    }

    group = @groups[@opened - 1]
    lane = @waiting.trailing_zeros()
    if group.keys[lane] > last_key { break }
    @waiting &= @waiting - 1
    if openings.may_show(group.patch(lane)) {
      id = group.keys[lane] & @id_bits
      @ready.push(Entry { nearest: scene.nearest(id), number: shot.polygon(id).number, id })
      last_key = group.keys[lane] | @id_bits
    }
  }

  if @ready.size > 1 {
    @ready.sort_with((a, b) => (a.nearest, a.number) > (b.nearest, b.number))
  }
}

// A polygon that was waiting still is, or is ready, or can't be seen.
spec fn Queue.accounts_for(
  self,
  group: Int,
  lane: Lane16,
  before: Queue,
  openings: Openings,
) -> Bool {
  if 0 <= group < @groups.size and before.is_waiting(group, lane) {
    @is_waiting(group, lane)
      or openings.miss(@groups[group].patch(lane))
      or any entry in @ready { entry.id == @groups[group].keys[lane] & @id_bits }
  }
}

// Returns a bit for each patch that meets one rectangle around the openings of the group's rows.
inline fn Group.near_openings(self, openings: Openings) -> u16 {
  claim every lane in 0..group_size { has_bit32(result, lane) or openings.miss(@patch(lane)) }

  var top = i16.max_value(), bottom: i16 = 0
  for lane in 0..group_size {
    (top, bottom) = (min(top, @top[lane]), max(bottom, @bottom[lane]))
  }

  open = openings.around(top, bottom)
  masks.bitmask_x16(lane => max(@left[lane], open.left) < min(@right[lane], open.right))
    & masks.bitmask_x16(lane => max(@top[lane], open.top) < min(@bottom[lane], open.bottom))
}

inline fn Group.patch(self, lane: Int) -> Patch {
  Patch { left: @left[lane], right: @right[lane], top: @top[lane], bottom: @bottom[lane] }
}
