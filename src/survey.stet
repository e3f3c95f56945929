// The one pass that a frame makes over all of its polygons. It checks each, and picks those that
// may be seen.

import masks
import cpu/filters
import cpu/simd512

import ./bounds { Batch, View, bounds_lanes }
import ./polygon { Polygon }
import ./refusal { Refusal }

// The lists keep their memory from one frame to the next.
pub type Survey {
  marks: List<u64> = [],     // a bit for each number, shared by those whose low bits are the same
  suspects: List<Int> = [],  // numbers whose bit was already set, or that have no texture
  numbers: Set<Int> = Set(),
}

pub fn Survey.new() -> Survey { Survey {} }

pub spec fn is_repeated(number: Int, polygons: [Polygon]) -> Bool {
  any later in 0..polygons.size {
    any earlier in 0..later {
      polygons[earlier].number == number and polygons[later].number == number
    }
  }
}

pub spec fn lacks_texture(number: Int, polygons: [Polygon], texture_count: Int) -> Bool {
  any polygon in polygons {
    polygon.number == number and polygon.tile.texture >= texture_count
  }
}

// Sets `picked` to the positions of the polygons that may be seen.
// Polygons that are out of sight are checked too, so that a mistake doesn't wait to be looked at.
pub simd fn Survey.scan(
  edit self,
  polygons: [Polygon],
  texture_count: Size,
  view: View,
  edit picked: List<u32>,
) {
  claim every at, polygon in polygons {
    if view.keeps(polygon.bounds) { is_picked(picked, picked.size, at) }
  }

  claim if fails { fails :repeated_number(_) or fails :missing_texture(_) }

  // The refusal names the lowest number that's repeated, or else the lowest with no texture. So it
  // doesn't depend on the order of the polygons.
  claim if fails :repeated_number(named) { is_repeated(named, polygons) }
  claim if fails :missing_texture(named) { lacks_texture(named, polygons, texture_count) }
  claim every number: Int {
    if is_repeated(number, polygons) { fails :repeated_number(named) and named <= number }
  }

  claim every number: Int {
    if lacks_texture(number, polygons, texture_count) {
      fails :repeated_number(_) or (fails :missing_texture(named) and named <= number)
    }
  }

  simd512.enable()
  @suspects.clear()
  @marks.clear()
  @marks.grow_by(1 << (polygons.size / 4).bit_width(), 0)

  var batch = Batch(), count = 0
  for first in 0..polygons.size by bounds_lanes {
    invariant every at, polygon in polygons {
      if at < first and view.keeps(polygon.bounds) { is_picked(picked, count, at) }
    }

    invariant every at, polygon in polygons {
      if at < first { is_marked(@marks, polygon.number) }
    }

    invariant every at, polygon in polygons {
      if at < first and is_at_fault(at, polygons, texture_count) { @suspects.has(polygon.number) }
    }

    group = polygons[first..].first_items(bounds_lanes)
    doubtful = read_group(group, texture_count, edit @marks, edit batch)
    append_numbers(group, doubtful, edit @suspects)

    seen = view.may_see(batch) & (u64.max_value() >> (bounds_lanes - group.size))
    prove every lane, polygon in group {
      if view.keeps(polygon.bounds) { has_bit(seen, lane) }
    }

    count = append_positions(first, seen, edit picked, count)
  }

  picked.truncate(count)
  if not @suspects.is_empty() { @check_suspects(polygons, texture_count) }
}

// Appends the number of each polygon whose bit is in `lanes`.
inline fn append_numbers(group: [Polygon], lanes: u64, edit numbers: List<Int>) {
  claim every number in old numbers { numbers.has(number) }
  claim every lane, polygon in group {
    if has_bit(lanes, lane) { numbers.has(polygon.number) }
  }

  var left = lanes
  while left != 0 {
    invariant every lane, polygon in group {
      if has_bit(lanes, lane) { has_bit(left, lane) or numbers.has(polygon.number) }
    }

    numbers.push(group[masks.first_set_bit(left)].number)
    left = masks.clear_first_set_bit(left)
  }
}

// Puts `first + bit` after the first `count` of `picked`, for each of `bits`. Returns the new
// count.
inline fn append_positions(first: Size, bits: u64, edit picked: List<u32>, count: Size) -> Size {
  require count <= picked.size, first + bounds_lanes <= 1 << 32
  claim result <= picked.size
  claim every at: Int {
    if is_picked(old picked, count, at) or has_bit(bits, at - first) {
      is_picked(picked, result, at)
    }
  }

  if picked.size < count + bounds_lanes { picked.grow_by(bounds_lanes, 0) }
  var end = count
  for quarter in 0..4 {
    invariant every at: Int {
      if is_picked(old picked, count, at)
          or (has_bit(bits, at - first) and at < first + 16 * quarter) {
        is_picked(picked, end, at)
      }
    }

    end = append_sixteen(first + 16 * quarter, u16.wrap(bits >> (16 * quarter)), edit picked, end)
  }

  end
}

inline fn append_sixteen(first: Size, bits: u16, edit picked: [u32], count: Size) -> Size {
  require first + 16 <= 1 << 32
  claim result <= picked.size
  claim every at: Int {
    if is_picked(old picked, count, at) or has_bit(bits, at - first) {
      is_picked(picked, result, at)
    }
  }

  var positions = [u32(first); 16]
  for lane in 0..16 { positions[lane] += u32(lane) }
  filters.append_selected_u32(positions, bits, edit picked, count)
}

spec fn is_picked(picked: [u32], count: Int, position: Int) -> Bool {
  any at in 0..min(count, picked.size) { picked[at] == position }
}

// Marks each polygon's number, and puts its bounds in the batch. Returns a bit for each polygon
// that may be repeated, or has no texture.
simd fn read_group(
  group: [Polygon],
  texture_count: Size,
  edit marks: [u64],
  edit batch: Batch,
) -> u64 {
  require marks.size.is_power_of_two(), group.size <= bounds_lanes
  claim every lane, polygon in group { batch.get(lane) == polygon.bounds }
  claim every number: Int {
    if is_marked(old marks, number) { is_marked(marks, number) }
  }

  claim every polygon in group { is_marked(marks, polygon.number) }
  claim every lane, polygon in group {
    if is_marked(old marks, polygon.number) or is_at_fault(lane, group, texture_count) {
      has_bit(result, lane)
    }
  }

  var doubtful: u64 = 0
  for lane, polygon in group {
    invariant every number: Int {
      if is_marked(old marks, number) { is_marked(marks, number) }
    }

    invariant every done in 0..lane { is_marked(marks, group[done].number) }
    invariant every done in 0..lane {
      if is_marked(old marks, group[done].number) or is_at_fault(done, group, texture_count) {
        has_bit(doubtful, done)
      }
    }

    if has_mark(marks, polygon.number) or polygon.tile.texture >= texture_count {
      doubtful |= u64(1) << lane
    }

    mark(edit marks, polygon.number)
    batch.put(lane, polygon.bounds)
  }

  doubtful
}

spec fn is_marked(marks: [u64], number: Int) -> Bool {
  opaque
  has_bit(marks.get((number >> 6) & (marks.size - 1)) else 0, number & 63)
}

inline fn has_mark(marks: [u64], number: Int) -> Bool {
  claim result == is_marked(marks, number)

  (word, bit) = mark_of(number, marks.size)
  marks[word] & bit != 0
}

inline fn mark(edit marks: [u64], number: Int) {
  claim every other: Int {
    if other == number or is_marked(old marks, other) { is_marked(marks, other) }
  }

  (word, bit) = mark_of(number, marks.size)
  marks[word] |= bit
}

inline fn mark_of(number: Int, words: Size) -> (Int, u64) {
  ((number >> 6) & (words - 1), u64(1) << (number & 63))
}

// The polygon has no texture, or the number of an earlier one.
spec fn is_at_fault(at: Int, polygons: [Polygon], texture_count: Int) -> Bool {
  0 <= at < polygons.size
    and (polygons[at].tile.texture >= texture_count
      or any earlier in 0..at { polygons[earlier].number == polygons[at].number })
}

// Fails for the lowest suspect that's repeated, or else the lowest that has no texture.
fn Survey.check_suspects(edit self, polygons: [Polygon], texture_count: Size) {
  claim if fails { fails :repeated_number(_) or fails :missing_texture(_) }
  claim if fails :repeated_number(named) { is_repeated(named, polygons) }
  claim if fails :missing_texture(named) { lacks_texture(named, polygons, texture_count) }
  claim every number in old @suspects {
    if is_repeated(number, polygons) { fails :repeated_number(named) and named <= number }
  }

  claim every number in old @suspects {
    if lacks_texture(number, polygons, texture_count) {
      fails :repeated_number(_) or (fails :missing_texture(named) and named <= number)
    }
  }

  @marks.fill(0)
  for at, number in @suspects {
    invariant every done in @suspects[..at] { is_marked(@marks, done) }

    mark(edit @marks, number)
  }

  @numbers.clear()
  var repeated: Int? = none, untextured: Int? = none
  for at, polygon in polygons {
    invariant every other: Int {
      @numbers.has(other)
        == (is_marked(@marks, other) and any done in polygons[..at] { done.number == other })
    }

    invariant every other in @suspects {
      if is_repeated(other, polygons[..at]) { repeated is some(lowest) and lowest <= other }
    }

    invariant every other in @suspects {
      if lacks_texture(other, polygons[..at], texture_count) {
        untextured is some(lowest) and lowest <= other
      }
    }

    number = polygon.number
    if not has_mark(@marks, number) { continue }
    if not @numbers.add(number) { repeated = min(repeated else number, number) }
    if polygon.tile.texture >= texture_count { untextured = min(untextured else number, number) }
  }

  if repeated is some(number) { fail Refusal.repeated_number(number) }
  if untextured is some(number) { fail Refusal.missing_texture(number) }
}
