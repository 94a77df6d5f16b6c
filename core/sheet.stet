// Lays rules out in sheets, so that rules which often act alike can share their replays.
//
// Four of a rule's fields say how it drops, and they seldom all matter. While no frame misses, for
// instance, miss_step makes no difference. A sheet has a cell for each pairing of a way to drop
// with a way to rise, as a Grid's rules do, and links each cell to those that differ from it in
// just one of the four.

import ./batch { drop_word, highest_load_within, lanes, rise_word }
import ./marks { MarkSet, Marks, missed }
import ./rule { QueueLength, Rule, Scale, Step, full_scale, max_queue }

// A strip's cells fill a vector. They have the same way to drop, unless their sheet has no links.
pub const strip_size = 32

// A larger sheet would share more, but wouldn't stay in the cache.
const max_strips = 640

// A sheet without links gains nothing from being larger than the cache.
const max_unlinked_batches = 16

// With fewer ways to rise, most of each strip would be empty.
const min_ways_to_rise = strip_size / 4

pub data Sheet {
  queue: QueueLength,
  marks: Marks,
  // The extremes of its rules' fields. The second is zero if there are no links.
  lowest: Scale,
  largest_drop_step: Step,
  // Links always lead to earlier strips.
  strips: List<Strip>,
  // The cells' rules. Many strips may have the same one of these.
  drops: List<StripWords>,
  rises: List<StripWords>,
  places: List<Place>,
}

pub fn Sheet.cell_count(self) -> Size { @strips.sum(strip => strip.used.count_ones()) }

pub type StripWords = [u64; strip_size]

pub data Strip {
  // This has a bit for each cell that holds a rule.
  used: u32,
  // Its places in the sheet's drops and rises.
  drop: u16,
  rise: u16,
  links: Links = Links {},
  // The links all lead to strips before this one.
  needs: u16 = 0,
}

// A cell acts just like the one in the same place of this strip, if both start a stretch in one
// state and that one's replay leaves none of these marks.
pub data Link { strip: u16, unless: MarkSet }

// There's at most one link for each of the four fields.
pub data Links { items: [Link; 4] = [Link { strip: 0, unless: 0 }; 4], size: u8 = 0 }
  where size <= 4

pub inline fn Links.all(self) -> [Link] { @items[..@size] }

fn Links.push(edit self, link: Link) {
  @items[@size] = link
  @size += 1
}

// The cell that has the caller's rule with this index.
pub data Place { rule: Size, cell: u16 }

// Makes about `wanted` sheets or more, if there are rules enough.
pub fn sheets_of(rules: [Rule], wanted: Int) -> List<Sheet> {
  var sheets = List<Sheet>()
  for queue in 1..=max_queue {
    var alike = List<Size>()
    for at, rule in rules {
      if rule.queue == queue { alike.push(at) }
    }

    if alike.is_empty() { continue }
    share = (wanted * alike.size).ceil_div(rules.size)
    sheets.append(linked_sheets(rules, alike, share) else unlinked_sheets(rules, alike, share))
  }

  sheets
}

fn unlinked_sheets(rules: [Rule], alike: [Size], wanted: Int) -> List<Sheet> {
  batches = (alike.size / (wanted * lanes)).clamp(1, max_unlinked_batches)

  // With so few rules, it's better to keep more cores busy than to fill a batch.
  size = if alike.size <= 2 * lanes and wanted >= 16 { strip_size } else { batches * lanes }
  alike.chunks(size).map(chosen => {
    cells = chosen.chunks(strip_size).list()
    Sheet {
      queue: rules[chosen[0]].queue,
      marks: Marks.new([], []),
      lowest: chosen.map(at => rules[at].lowest).min() else full_scale,
      largest_drop_step: 0,
      strips: List.filled_by(cells.size, at => Strip {
        used: first_bits(cells[at].size),
        drop: u16(at),
        rise: u16(at),
      }),
      drops: cells.map(some_cells => words_of(some_cells, at => drop_word(rules[at]))),
      rises: cells.map(some_cells => words_of(some_cells, at => rise_word(rules[at]))),
      places: List.filled_by(chosen.size, cell => Place { rule: chosen[cell], cell: u16(cell) }),
    }
  })
}

fn words_of<T: Copy>(cells: [T], word: fn(T) -> u64) -> StripWords {
  var words: StripWords = [0; strip_size]
  for k, cell in cells { words[k] = word(cell) }
  words
}

fn first_bits(count: Int) -> u32 { u32((1 << count) - 1) }

// A way to drop has these fields, in this order.
type Drop = [u16; 4]

const lowest = 0
const miss_step = 1
const drop_step = 2
const drop_above = 3

fn drop_of(rule: Rule) -> Drop {
  [u16(rule.lowest), u16(rule.miss_step), u16(rule.drop_step), rule.drop_above]
}

fn word_for(drop: Drop) -> u64 {
  drop_word(Rule {
    lowest: drop[lowest],
    miss_step: drop[miss_step],
    drop_step: drop[drop_step],
    drop_above: drop[drop_above],
  })
}

// A rule's index, and the numbers of its ways to drop and to rise.
type Pairing { rule: Size, drop: u32, rise: u32 }

// Returns none if the rules are too few, or too unlike a grid, for links to pay.
fn linked_sheets(rules: [Rule], alike: [Size], wanted: Int) -> List<Sheet>? {
  if alike.size <= 2 * lanes { return none }

  var drop_numbers = Map<Drop, u32>(), rise_numbers = Map<u64, u32>(), pairings = List<Pairing>()
  for at in alike {
    drop = drop_numbers.get_or_insert(drop_of(rules[at]), u32(drop_numbers.size))
    rise = rise_numbers.get_or_insert(rise_word(rules[at]), u32(rise_numbers.size))
    if drop_numbers.size * rise_numbers.size > 2 * alike.size { return none }
    pairings.push(Pairing { rule: at, drop, rise })
  }

  (drops, rises) = (drop_numbers.keys(), rise_numbers.keys())
  if drops.size == 1 or rises.size < min_ways_to_rise { return none }

  // Each sheet gets up to `height` ways to drop, and up to `width` ways to rise.
  height = min(drops.size, max_strips)
  width = strip_size * (rises.size.ceil_div(strip_size) / wanted).clamp(1, max_strips / height)
  across = rises.size.ceil_div(width)

  var sheets = List<Sheet>(), layouts = List<Layout>()
  for some_drops in drops.chunks(height) {
    family = Family.of(some_drops)

    // Each wave may have to wait for a batch of its own.
    if height * min(width, rises.size) < family.waves.size * lanes / 2 { return none }
    for some_rises in rises.chunks(width) {
      layout = Layout.of(family, some_rises.size)
      sheets.push(linked_sheet(rules[alike[0]].queue, family, layout, some_rises))
      layouts.push(layout)
    }
  }

  for edit sheet in sheets { sheet.places.reserve(sheet.cell_count()) }
  for pairing in pairings {
    (drop, rise) = (Int(pairing.drop), Int(pairing.rise))
    number = drop / height * across + rise / width
    strip = layouts[number].strip_of(drop % height, rise % width / strip_size)
    cell = u16(Int(strip) * strip_size + rise % strip_size)
    sheets[number].places.push(Place { rule: pairing.rule, cell })
  }

  sheets
}

// Ways to drop, and the links between them, in which a `strip` is the number of a way to drop. The
// links from those in one wave all lead to earlier waves.
type Family { drops: List<Drop>, marks: Marks, links: List<List<Link>>, waves: List<List<Size>> }

fn Family.of(drops: [Drop]) -> Family {
  marks = Marks.new(
    drops.map(drop => Scale(drop[lowest])),
    drops.map(drop => highest_load_within(drop[drop_above])),
  )

  // In sorted order, the last one that differs in just one field has the next lower value of it.
  var links = List.filled(drops.size, List<Link>()), waves = List<List<Size>>()
  var wave_of = List.filled(drops.size, 0), latest = Map<(Int, Drop), Size>()
  for at in List.filled_by(drops.size, at => at).sorted_by(at => drops[at]) {
    for field in 0..4 {
      var others = drops[at]
      others[field] = 0
      if latest.get((field, others)) is some(lower) {
        links[at].push(Link {
          strip: u16(lower),
          unless: telling_marks(drops[lower], drops[at], marks),
        })

        wave_of[at] = max(wave_of[at], wave_of[lower] + 1)
      }

      latest[(field, others)] = at
    }

    waves.grow_to(wave_of[at] + 1, [])
    waves[wave_of[at]].push(at)
  }

  Family { drops, marks, links, waves }
}

// Returns the marks without which two ways to drop act alike.
fn telling_marks(a: Drop, b: Drop, marks: Marks) -> MarkSet {
  var telling: MarkSet = 0
  if a[lowest] != b[lowest] { telling |= marks.below(max(a[lowest], b[lowest])) }
  if a[miss_step] != b[miss_step] { telling |= missed }
  if a[drop_step] != b[drop_step] or a[drop_above] != b[drop_above] {
    for drop in [a, b] {
      if drop[drop_step] > 0 {
        telling |= marks.above(highest_load_within(drop[drop_above]))
      }
    }
  }

  telling
}

// Each way to drop has `columns` strips. They're in order of wave and then of column, so that by
// the time a strip is reached, the batches that it needs have usually filled up and been replayed.
type Layout { columns: Int, order: List<(Size, Size)>, strips: List<u16> }

fn Layout.of(family: Family, rises: Int) -> Layout {
  columns = rises.ceil_div(strip_size)
  var order = List<(Size, Size)>(), strips = List.filled(family.drops.size * columns, u16(0))
  for wave in family.waves {
    for column in 0..columns {
      for drop in wave {
        strips[drop * columns + column] = u16(order.size)
        order.push((drop, column))
      }
    }
  }

  Layout { columns, order, strips }
}

fn Layout.strip_of(self, drop: Int, column: Int) -> u16 { @strips[drop * @columns + column] }

fn linked_sheet(queue: QueueLength, family: Family, layout: Layout, rises: [u64]) -> Sheet {
  columns = rises.chunks(strip_size).list()
  strips = layout.order.map(((drop, column)) => {
    var strip = Strip { used: first_bits(columns[column].size), drop: u16(drop), rise: u16(column) }
    for link in family.links[drop] {
      other = layout.strip_of(link.strip, column)
      strip.links.push(Link { strip: other, unless: link.unless })
      strip.needs = max(strip.needs, other + 1)
    }

    strip
  })

  Sheet {
    queue,
    marks: family.marks,
    lowest: family.drops.map(drop => drop[lowest]).min() else full_scale,
    largest_drop_step: family.drops.map(drop => drop[drop_step]).max() else 0,
    strips,
    drops: family.drops.map(drop => [word_for(drop); strip_size]),
    rises: columns.map(words => words_of(words, word => word)),
    places: [],
  }
}
