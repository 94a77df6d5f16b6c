// Lays rules out in sheets, which are replayed one by one. A sheet has a cell for each of its
// rules.

import ./batch { Setting }
import ./rule { QueueLength, Rule, max_queue }

// The cells of a sheet are in strips, each of which fills a vector.
pub const strip_size = 32

const max_strips = 32

pub data Sheet {
  queue: QueueLength,
  strips: List<Strip>,
  // Each cell's rule.
  settings: List<Setting>,
  places: List<Place>,
}

// `used` has a bit for each cell that holds a rule.
pub data Strip { used: u32 }

// The cell that has the caller's rule with this index.
pub data Place { rule: Size, cell: u16 }

// Makes about `wanted` sheets or more, if there are rules enough.
pub fn sheets_of(rules: [Rule], wanted: Int) -> List<Sheet> {
  batches = (rules.size / (wanted * batch.lanes)).clamp(1, max_strips * strip_size / batch.lanes)
  var sheets = List<Sheet>()
  for queue in 1..=max_queue {
    var alike = List<Size>()
    for at, rule in rules {
      if rule.queue == queue { alike.push(at) }
    }

    for chosen in alike.chunks(batches * batch.lanes) { sheets.push(sheet_of(rules, chosen)) }
  }

  sheets
}

fn sheet_of(rules: [Rule], chosen: [Size]) -> Sheet {
  Sheet {
    queue: rules[chosen[0]].queue,
    strips: chosen.chunks(strip_size).map(cells => Strip { used: u32((1 << cells.size) - 1) }),
    settings: chosen.map(at => Setting.of(rules[at])),
    places: List.filled_by(chosen.size, cell => Place { rule: chosen[cell], cell: u16(cell) }),
  }
}
