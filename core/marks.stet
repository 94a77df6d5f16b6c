// Marks say which of a rule's fields could have made a difference in a stretch.

import ./batch { Row, Tally, lanes }
import ./policy { Policy }
import ./rule { Scale }
import ./trace { Ticks }

// This has a bit for each mark.
pub type MarkSet = u16

// A frame missed its refresh.
pub const missed: MarkSet = 1

const max_floors = 7
const max_ceilings = 8

// The other marks are for a scale that went below a floor, and a load that went above a ceiling.
// Both lists are sorted, and are thinned if there are more values than bits.
pub type Marks { floors: List<u16>, ceilings: List<u16> }
  where floors.size <= max_floors and ceilings.size <= max_ceilings

pub spec fn has_mark(set: MarkSet, bit: Int) -> Bool { 0 <= bit < 16 and (set >> bit) & 1 == 1 }

// A replay that got this far has left each mark that it should have, and maybe others.
pub spec fn Marks.record(
  self,
  left: MarkSet,
  repeats: Int,
  lowest_scale: Int,
  highest_load: Int,
) -> Bool {
  opaque

  (repeats <= 0 or has_mark(left, 0))
    and (every at, floor in @floors { lowest_scale >= floor or has_mark(left, 1 + at) })
    and every at, ceiling in @ceilings {
      min(highest_load, u16.max_value()) <= ceiling or has_mark(left, 1 + max_floors + at)
    }
}

// The set has a mark that's left whenever the scale goes below this, or the load above this.
pub spec fn Marks.watch_scale(self, set: MarkSet, scale: Int) -> Bool {
  any at, floor in @floors { floor >= scale and has_mark(set, 1 + at) }
}

pub spec fn Marks.watch_load(self, set: MarkSet, load: Int) -> Bool {
  any at, ceiling in @ceilings {
    ceiling <= min(load, u16.max_value() - 1) and has_mark(set, 1 + max_floors + at)
  }
}

// Rule a leaves one of the set's marks before rule b could act differently. It has to have the
// lower floor, since a rule that's held up by its own floor leaves no mark.
pub spec fn Marks.tell_apart(self, set: MarkSet, a: Policy, b: Policy) -> Bool {
  opaque

  a.rises_like(b)
    and (a.lowest == b.lowest or (a.lowest < b.lowest and @watch_scale(set, b.lowest)))
    and (a.miss_step == b.miss_step or has_mark(set, 0))
    and ((a.drop_step == b.drop_step and a.drop_above == b.drop_above)
      or ((a.drop_step == 0 or @watch_load(set, a.drop_above))
        and (b.drop_step == 0 or @watch_load(set, b.drop_above))))
}

pub fn Marks.new(scales: [Scale], loads: [Ticks]) -> Marks {
  floors = thinned(Set.of(scales.map(scale => u16(scale))).keys().sorted().reversed(), max_floors)
  ceilings = thinned(Set.of(loads.map(load => ceiling_for(load))).keys().sorted(), max_ceilings)
  Marks { floors: floors.reversed(), ceilings }
}

// A Tally's highest load stops at the top of a u16, which therefore has to be above every ceiling.
fn ceiling_for(load: Ticks) -> u16 { u16(min(load, u16.max_value() - 1)) }

// Keeps the first value, and others at even steps.
fn thinned(values: [u16], most: Int) -> List<u16> {
  count = min(values.size, most)
  List.filled_by(count, at => values[at * values.size / count])
}

// Returns a mark that's left whenever the scale goes below this one, which Marks.new was given.
pub fn Marks.below(self, scale: Scale) -> MarkSet {
  claim @watch_scale(result, scale)

  floor_mark(@floors.find_where(floor => floor >= scale) else panic("the highest floor is kept"))
}

// Returns a mark that's left whenever the load goes above this one, which Marks.new was given.
pub fn Marks.above(self, load: Ticks) -> MarkSet {
  claim @watch_load(result, load)

  at = @ceilings.find_last_where(ceiling => ceiling <= ceiling_for(load))
  ceiling_mark(at else panic("the lowest ceiling is kept"))
}

fn floor_mark(at: Int) -> MarkSet { mark_at(1 + at) }
fn ceiling_mark(at: Int) -> MarkSet { mark_at(1 + max_floors + at) }

inline fn mark_at(bit: Int) -> MarkSet {
  claim 0 <= bit < 16 and every other in 0..16 { has_mark(result, other) == (other == bit) }

  u16(1 << bit)
}

// Returns the marks that each lane has left.
pub simd fn Marks.left_by(self, tally: Tally) -> Row {
  claim every k in 0..lanes {
    @record(result[k], tally.repeats[k], tally.lowest_scale[k], tally.highest_load[k])
  }

  var left: Row = [0; lanes]
  for k in 0..lanes {
    left[k] = if tally.repeats[k] > 0 { missed } else { 0 }
  }

  for at, floor in @floors {
    invariant every k in 0..lanes {
      (tally.repeats[k] == 0 or has_mark(left[k], 0)) and every done in 0..at {
        tally.lowest_scale[k] >= @floors[done] or has_mark(left[k], 1 + done)
      }
    }

    mark_where(edit left, 1 + at, k => tally.lowest_scale[k] < floor)
  }

  spec below = left
  for at, ceiling in @ceilings {
    invariant every k in 0..lanes {
      (every bit in 0..16 { not has_mark(below[k], bit) or has_mark(left[k], bit) })
        and every done in 0..at {
          tally.highest_load[k] <= @ceilings[done] or has_mark(left[k], 1 + max_floors + done)
        }
    }

    mark_where(edit left, 1 + max_floors + at, k => tally.highest_load[k] > ceiling)
  }

  left
}

inline fn mark_where(edit left: Row, bit: Int, is_marked: fn(Int) -> Bool) {
  claim every k in 0..lanes {
    every other in 0..16 {
      has_mark(left[k], other)
        == (has_mark((old left)[k], other) or (other == bit and is_marked(k)))
    }
  }

  mark = mark_at(bit)
  for k in 0..lanes {
    left[k] |= if is_marked(k) { mark } else { 0 }
  }
}
