// Marks say which of a rule's fields could have made a difference in a stretch.

import ./batch { Row, Tally, lanes }
import ./rule { Scale }
import ./trace { Ticks }

// This has a bit for each mark.
pub type MarkSet = u16

// A frame missed its refresh.
pub const missed: MarkSet = 1

const max_floors = 7
const max_ceilings = 8

// The other marks are for a scale that went below a floor, and a load that went above a ceiling.
// Both lists are sorted, and are thinned if there are more values than bits.
pub type Marks { floors: List<u16>, ceilings: List<u16> }
  where floors.size <= max_floors and ceilings.size <= max_ceilings

pub fn Marks.new(scales: [Scale], loads: [Ticks]) -> Marks {
  floors = thinned(Set.of(scales.map(scale => u16(scale))).keys().sorted().reversed(), max_floors)
  ceilings = thinned(Set.of(loads.map(load => ceiling_for(load))).keys().sorted(), max_ceilings)
  Marks { floors: floors.reversed(), ceilings }
}

// A Tally's highest load stops at the top of a u16, which therefore has to be above every ceiling.
fn ceiling_for(load: Ticks) -> u16 { u16(min(load, u16.max_value() - 1)) }

// Keeps the first value, and others at even steps.
fn thinned(values: [u16], most: Int) -> List<u16> {
  count = min(values.size, most)
  List.filled_by(count, at => values[at * values.size / count])
}

// Returns a mark that's left whenever the scale goes below this one, which Marks.new was given.
pub fn Marks.below(self, scale: Scale) -> MarkSet {
  floor_mark(@floors.find_where(floor => floor >= scale) else panic("the highest floor is kept"))
}

// Returns a mark that's left whenever the load goes above this one, which Marks.new was given.
pub fn Marks.above(self, load: Ticks) -> MarkSet {
  at = @ceilings.find_last_where(ceiling => ceiling <= load)
  ceiling_mark(at else panic("the lowest ceiling is kept"))
}

fn floor_mark(at: Int) -> MarkSet { u16(2 << at) }
fn ceiling_mark(at: Int) -> MarkSet { u16(2 << (max_floors + at)) }

// Returns the marks that each lane has left.
pub simd fn Marks.left_by(self, tally: Tally) -> Row {
  var left: Row = [0; lanes]
  for k in 0..lanes {
    left[k] = if tally.repeats[k] > 0 { missed } else { 0 }
  }

  for at, floor in @floors {
    mark = floor_mark(at)
    for k in 0..lanes {
      left[k] |= if tally.lowest_scale[k] < floor { mark } else { 0 }
    }
  }

  for at, ceiling in @ceilings {
    mark = ceiling_mark(at)
    for k in 0..lanes {
      left[k] |= if tally.highest_load[k] > ceiling { mark } else { 0 }
    }
  }

  left
}
