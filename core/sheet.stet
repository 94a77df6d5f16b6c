// Lays rules out in sheets, so that rules which often act alike can share their replays.
//
// Four of a rule's fields say how it drops, and they seldom all matter. While no frame misses, for
// instance, miss_step makes no difference. A sheet has a cell for each pairing of a way to drop
// with a way to rise, as a Grid's rules do, and links each cell to those that differ from it in
// just one of the four.

part proofs/sheet

import ./batch {
  drop_word, highest_load_within, hold, holds_rise, lanes, policy_in, rise_word,
  words_hold_their_rule,
}
import ./marks { MarkSet, Marks, has_mark, missed }
import ./policy { Policy }
import ./rule { QueueLength, Rule, Scale, Step, full_scale, max_queue }
import ./trace { ticks_per_refresh }

// A strip's cells fill a vector. They have the same way to drop, unless their sheet has no links.
pub const strip_size = 32

// A larger sheet would share more, but wouldn't stay in the cache.
const max_strips = 640

// A sheet without links gains nothing from being larger than the cache.
const max_unlinked_batches = 16

// With fewer ways to rise, most of each strip would be empty.
const min_ways_to_rise = strip_size / 4

pub data Sheet {
  queue: QueueLength,
  marks: Marks,
  // The extremes of its rules' fields. The second is zero if there are no links.
  lowest: Scale,
  largest_drop_step: Step,
  // Links always lead to earlier strips.
  strips: List<Strip>,
  // The cells' rules. Many strips may have the same one of these.
  drops: List<StripWords>,
  rises: List<StripWords>,
  places: List<Place>,
}

pub fn Sheet.cell_count(self) -> Size { @strips.sum(strip => strip.used.count_ones()) }

pub type StripWords = [u64; strip_size]

pub data Strip {
  // This has a bit for each cell that holds a rule.
  used: u32,
  // Its places in the sheet's drops and rises.
  drop: u16,
  rise: u16,
  links: Links = Links {},
  // The links all lead to strips before this one.
  needs: u16 = 0,
}

// A cell acts just like the one in the same place of this strip, if both start a stretch in one
// state and that one's replay leaves none of these marks.
pub data Link { strip: u16, unless: MarkSet }

// There's at most one link for each of the four fields.
pub data Links { items: [Link; 4] = [Link { strip: 0, unless: 0 }; 4], size: u8 = 0 }
  where size <= 4

pub inline fn Links.all(self) -> [Link] { @items[..@size] }

fn Links.push(edit self, link: Link) {
  @items[@size] = link
  @size += 1
}

// The cell that has the caller's rule with this index.
pub data Place { rule: Size, cell: u16 }

pub spec fn has_bit(bits: u32, k: Int) -> Bool { 0 <= k < strip_size and (bits >> k) & 1 == 1 }

pub spec fn Sheet.is_used(self, strip: Int, k: Int) -> Bool {
  0 <= strip < @strips.size and has_bit(@strips[strip].used, k)
}

// A cell's two words, and the policy that they hold.
pub spec fn Sheet.words(self, strip: Int, k: Int) -> (u64, u64) {
  own = @strips.get(strip) else return (0, 0)
  if not (0 <= k < strip_size and own.drop < @drops.size and own.rise < @rises.size) {
    return (0, 0)
  }

  (@drops[own.drop][k], @rises[own.rise][k])
}

pub spec fn Sheet.policy(self, strip: Int, k: Int) -> Policy {
  opaque

  policy_in(@words(strip, k).0, @words(strip, k).1)
}

// Each used cell has a rule, and each of its links leads to an earlier cell that it may copy.
pub spec fn Sheet.is_sound(self) -> Bool {
  (every number, strip in @strips { strip.leads_back(number) })
    and every number in 0..@strips.size {
      every k in 0..strip_size { not @is_used(number, k) or @has_sound_cell(number, k) }
    }
}

pub spec fn Strip.leads_back(self, number: Int) -> Bool {
  @needs <= number and every at in 0..@links.size { @links.items[at].strip < @needs }
}

pub spec fn Sheet.has_sound_cell(self, strip: Int, k: Int) -> Bool {
  opaque

  own = @strips.get(strip) else return false
  links = own.links
  hold(@words(strip, k).0, @words(strip, k).1, @policy(strip, k))
    and @policy(strip, k).lowest >= @lowest
    and every at in 0..links.size { @may_copy(links.items[at], k, @policy(strip, k)) }
}

pub spec fn Sheet.may_copy(self, link: Link, k: Int, own: Policy) -> Bool {
  other = @policy(link.strip, k)
  @is_used(link.strip, k)
    and @marks.tell_apart(link.unless, other, own)
    and max(other.drop_step, own.drop_step) <= @largest_drop_step
}

// The place's cell has the caller's rule.
pub spec fn Sheet.serves(self, place: Place, rules: [Rule]) -> Bool {
  (strip, k) = (Int(place.cell) / strip_size, Int(place.cell) % strip_size)
  place.rule < rules.size
    and @is_used(strip, k)
    and @queue == rules[place.rule].queue
    and @policy(strip, k) == Policy.of(rules[place.rule])
}

pub spec fn Sheet.is_for(self, rules: [Rule]) -> Bool {
  opaque

  @is_sound() and every place in @places { @serves(place, rules) }
}

pub spec fn Sheet.has_place_for(self, rule: Int) -> Bool {
  any place in @places { place.rule == rule }
}

pub spec fn have_place_for(sheets: [Sheet], rule: Int) -> Bool {
  any sheet in sheets { sheet.has_place_for(rule) }
}

// Makes about `wanted` sheets or more, if there are rules enough.
pub fn sheets_of(rules: [Rule], wanted: Int) -> List<Sheet> {
  claim every sheet in result { sheet.is_for(rules) }
  claim every at in 0..rules.size { have_place_for(result, at) }

  var sheets = List<Sheet>()
  for queue in 1..max_queue + 1 {
    invariant every at, rule in rules { rule.queue >= queue or have_place_for(sheets, at) }

    var alike = List<Size>()
    for at, rule in rules {
      invariant every index in alike { index < rules.size and rules[index].queue == queue }
      invariant every index in 0..at { rules[index].queue != queue or alike.has(index) }

      if rule.queue == queue { alike.push(at) }
    }

    if alike.is_empty() { continue }
    share = (wanted * alike.size).ceil_div(rules.size)
    sheets.append(linked_sheets(rules, alike, share) else unlinked_sheets(rules, alike, share))
  }

  sheets
}

fn unlinked_sheets(rules: [Rule], alike: [Size], wanted: Int) -> List<Sheet> {
  proved require have_one_queue(rules, alike)
  claim every sheet in result { sheet.is_for(rules) }
  claim every at in alike { have_place_for(result, at) }

  batches = (alike.size / (wanted * lanes)).clamp(1, max_unlinked_batches)

  // With so few rules, it's better to keep more cores busy than to fill a batch.
  size = if alike.size <= 2 * lanes and wanted >= 16 { strip_size } else { batches * lanes }
  var sheets = List<Sheet>(), first: Size = 0
  while first < alike.size {
    end = min(first + size, alike.size)
    sheet = unlinked_sheet(rules, alike[first..end])
    sheets.push(sheet)
    first = end
  }

  sheets
}

fn unlinked_sheet(rules: [Rule], chosen: [Size]) -> Sheet {
  proved require have_one_queue(rules, chosen)
  claim result.is_for(rules)
  claim every at in chosen { result.has_place_for(at) }

  count = chosen.size.ceil_div(strip_size)
  sheet = Sheet {
    queue: rules[chosen[0]].queue,
    marks: Marks.new([], []),
    lowest: chosen.map(at => rules[at].lowest).min() else full_scale,
    largest_drop_step: 0,
    strips: List.filled_by(count, at => Strip {
      used: used_in(at, chosen.size),
      drop: u16(at),
      rise: u16(at),
    }),
    drops: in_strips(chosen.map(at => drop_word(rules[at]))),
    rises: in_strips(chosen.map(at => rise_word(rules[at]))),
    places: List.filled_by(chosen.size, cell => Place { rule: chosen[cell], cell: u16(cell) }),
  }

  prove every number in 0..count {
    every k in 0..strip_size {
      if sheet.is_used(number, k) {
        has_own_rule(sheet, number, k, rules[chosen[number * strip_size + k]])
      }
    }
  } by {
    stands_alone(sheet, number, k, rules[chosen[number * strip_size + k]])
  }

  prove every cell, at in chosen { sheet.places[cell].rule == at }
  sheet
}

fn in_strips(words: [u64]) -> List<StripWords> {
  claim result.size == words.size.ceil_div(strip_size)
  claim every number, row in result {
    every k in 0..min(strip_size, words.size - number * strip_size) {
      row[k] == words[number * strip_size + k]
    }
  }

  var rows = List<StripWords>.filled(words.size.ceil_div(strip_size), [0; strip_size])
  for at, word in words { rows[at / strip_size][at % strip_size] = word }

  rows
}

// Returns the bits for one of the strips that this many cells fill.
fn used_in(strip: Int, cells: Int) -> u32 {
  claim every k in 0..strip_size { has_bit(result, k) == (strip * strip_size + k < cells) }

  u32((1 << min(cells - strip * strip_size, strip_size)) - 1)
}

// A way to drop has these fields, in this order.
type Drop = [u16; 4]

const lowest = 0
const miss_step = 1
const drop_step = 2
const drop_above = 3

fn drop_of(rule: Rule) -> Drop {
  [u16(rule.lowest), u16(rule.miss_step), u16(rule.drop_step), rule.drop_above]
}

fn word_for(drop: Drop) -> u64 {
  claim is_word_for(result, drop)

  drop_word(Rule {
    lowest: drop[lowest],
    miss_step: drop[miss_step],
    drop_step: drop[drop_step],
    drop_above: drop[drop_above],
  })
}

// A rule's index, and the numbers of its ways to drop and to rise.
type Pairing { rule: Size, drop: u32, rise: u32 }

// Returns none if the rules are too few, or too unlike a grid, for links to pay.
fn linked_sheets(rules: [Rule], alike: [Size], wanted: Int) -> List<Sheet>? {
  claim if result is some(sheets) {
    (every sheet in sheets { sheet.is_for(rules) })
      and every at in alike { have_place_for(sheets, at) }
  }

  if alike.size <= 2 * lanes { return none }

  var drop_numbers = Map<Drop, u32>(), rise_numbers = Map<u64, u32>(), pairings = List<Pairing>()
  for done, at in alike {
    invariant every word, _ in rise_numbers { is_rise(word) }
    invariant pairings.size == done and every i, pairing in pairings { pairing.rule == alike[i] }

    drop = drop_numbers.get_or_insert(drop_of(rules[at]), u32(drop_numbers.size))
    rise = rise_numbers.get_or_insert(rise_word(rules[at]), u32(rise_numbers.size))
    if drop_numbers.size * rise_numbers.size > 2 * alike.size { return none }
    pairings.push(Pairing { rule: at, drop, rise })
  }

  (drops, rises) = (drop_numbers.keys(), rise_numbers.keys())
  if drops.size == 1 or rises.size < min_ways_to_rise { return none }

  // Each sheet gets up to `height` ways to drop, and up to `width` ways to rise.
  height = min(drops.size, max_strips)
  width = strip_size * (rises.size.ceil_div(strip_size) / wanted).clamp(1, max_strips / height)
  across = rises.size.ceil_div(width)

  var sheets = List<Sheet>(), layouts = List<Layout>()
  for some_drops in drops.chunks(height) {
    family = Family.of(some_drops)

    // Each wave may have to wait for a batch of its own.
    if height * min(width, rises.size) < family.waves.size * lanes / 2 { return none }
    for column in 0..across {
      some_rises = rises[column * width..].first_items(width)
      layout = Layout.of(family, some_rises.size)
      sheet = linked_sheet(rules[alike[0]].queue, family, layout, some_rises)
      sheets.push(sheet)
      layouts.push(layout)
    }
  }

  for edit sheet in sheets { sheet.places.reserve(sheet.cell_count()) }
  for done, pairing in pairings {
    invariant every sheet in sheets { sheet.is_for(rules) }
    invariant every i in 0..done { have_place_for(sheets, alike[i]) }

    (drop, rise) = (Int(pairing.drop), Int(pairing.rise))
    number = drop / height * across + rise / width
    strip = layouts[number].strip_of(drop % height, rise % width / strip_size)
    cell = u16(Int(strip) * strip_size + rise % strip_size)
    sheets[number].add_place(Place { rule: pairing.rule, cell }, rules)
  }

  sheets
}

// The proofs don't follow how a rule's cell is found, so this checks that it's the right one.
fn Sheet.add_place(edit self, place: Place, rules: [Rule]) {
  proved require @is_for(rules)
  claim @is_for(rules) and @has_place_for(place.rule)
  claim every rule: Int {
    if (old self).has_place_for(rule) { @has_place_for(rule) }
  }

  (strip, k) = (@strips[Int(place.cell) / strip_size], Int(place.cell) % strip_size)
  rule = rules[place.rule]
  is_its_cell = (strip.used >> k) & 1 == 1
    and @queue == rule.queue
    and @drops[strip.drop][k] == drop_word(rule)
    and @rises[strip.rise][k] == rise_word(rule)
  if not is_its_cell { panic("a rule's cell holds that rule") }

  proof words_hold_their_rule(rule)
  @places.push(place)
  proof keeps_its_cells(old self, self, rules)
}

// Ways to drop, and the links between them, in which a `strip` is the number of a way to drop. The
// links from those in one wave all lead to earlier waves.
type Family { drops: List<Drop>, marks: Marks, links: List<List<Link>>, waves: List<List<Size>> }

fn Family.of(drops: [Drop]) -> Family {
  claim result.is_sound()

  marks = Marks.new(
    drops.map(drop => Scale(drop[lowest])),
    drops.map(drop => highest_load_within(drop[drop_above])),
  )

  // In sorted order, the last one that differs in just one field has the next lower value of it.
  var links = List.filled(drops.size, List<Link>()), waves = List<List<Size>>()
  var wave_of = List.filled(drops.size, 0), latest = Map<(Int, Drop), Size>()
  for at in List.filled_by(drops.size, at => at).sorted_by(at => drops[at]) {
    invariant links_tell(links, drops, marks)

    for field in 0..4 {
      invariant links_tell(links, drops, marks)

      var others = drops[at]
      others[field] = 0
      if latest.get((field, others)) is some(lower) {
        links[at].push(Link {
          strip: u16(lower),
          unless: telling_marks(drops[lower], drops[at], marks),
        })

        wave_of[at] = max(wave_of[at], wave_of[lower] + 1)
      }

      latest[(field, others)] = at
    }

    waves.grow_to(wave_of[at] + 1, [])
    waves[wave_of[at]].push(at)
  }

  Family { drops, marks, links, waves }
}

// Returns the marks without which b acts just as a does.
fn telling_marks(a: Drop, b: Drop, marks: Marks) -> MarkSet {
  require a[lowest] <= b[lowest]
  claim tells(marks, result, a, b)

  for_floor = if a[lowest] != b[lowest] { marks.below(b[lowest]) } else { 0 }
  for_miss = if a[miss_step] != b[miss_step] { missed } else { 0 }
  differ = a[drop_step] != b[drop_step] or a[drop_above] != b[drop_above]
  (for_a, for_b) = if differ { (heavy_mark(a, marks), heavy_mark(b, marks)) } else { (0, 0) }

  for_floor | for_miss | for_a | for_b
}

fn heavy_mark(drop: Drop, marks: Marks) -> MarkSet {
  claim watches_load(marks, result, drop)

  if drop[drop_step] > 0 { marks.above(highest_load_within(drop[drop_above])) } else { 0 }
}

// Each way to drop has `columns` strips. They're in order of wave and then of column, so that by
// the time a strip is reached, the batches that it needs have usually filled up and been replayed.
type Layout { columns: Int, order: List<(Size, Size)>, strips: List<u16> }

fn Layout.of(family: Family, rises: Int) -> Layout {
  columns = rises.ceil_div(strip_size)
  var order = List<(Size, Size)>(), strips = List.filled(family.drops.size * columns, u16(0))
  for wave in family.waves {
    for column in 0..columns {
      for drop in wave {
        strips[drop * columns + column] = u16(order.size)
        order.push((drop, column))
      }
    }
  }

  Layout { columns, order, strips }
}

// The proofs don't follow how a layout is made, so this checks its answer.
fn Layout.strip_of(self, drop: Int, column: Int) -> u16 {
  claim result < @order.size and @order[result].0 == drop and @order[result].1 == column

  strip = @strips[drop * @columns + column]
  if @order[strip] != (drop, column) { panic("a layout has a strip for each drop and column") }
  strip
}

fn linked_sheet(queue: QueueLength, family: Family, layout: Layout, rises: [u64]) -> Sheet {
  proved require family.is_sound() and every word in rises { is_rise(word) }
  claim result.is_sound() and result.places.is_empty()

  var strips = List<Strip>()
  for number in 0..layout.order.size {
    invariant every done, strip in strips { is_strip_for(strip, done, family, layout, rises.size) }

    strips.push(linked_strip(number, family, layout, rises.size))
  }

  sheet = Sheet {
    queue,
    marks: family.marks,
    lowest: family.drops.map(drop => drop[lowest]).min() else full_scale,
    largest_drop_step: family.drops.map(drop => drop[drop_step]).max() else 0,
    strips,
    drops: family.drops.map(drop => [word_for(drop); strip_size]),
    rises: in_strips(rises),
    places: [],
  }

  prove is_laid_out(sheet, family, layout, rises)
  prove every number in 0..sheet.strips.size {
    every k in 0..strip_size {
      if sheet.is_used(number, k) { sheet.has_sound_cell(number, k) }
    }
  } by {
    has_sound_links(sheet, family, layout, rises, number, k)
  }

  sheet
}

fn linked_strip(number: Size, family: Family, layout: Layout, rises: Size) -> Strip {
  proved require family.is_sound()
  claim is_strip_for(result, number, family, layout, rises)

  (drop, column) = layout.order[number]
  var strip = Strip { used: used_in(column, rises), drop: u16(drop), rise: u16(column) }
  for link in family.links[drop] {
    other = layout.strip_of(link.strip, column)
    if other >= number { panic("a link leads to an earlier wave") }
    strip.links.push(Link { strip: other, unless: link.unless })
    strip.needs = max(strip.needs, other + 1)
  }

  strip
}
