// Why the sheets that sheet.stet makes are sound.

part of sheet

spec fn have_one_queue(rules: [Rule], chosen: [Size]) -> Bool {
  (every at in chosen { at < rules.size })
    and every at in chosen { rules[at].queue == rules[chosen[0]].queue }
}

spec fn has_own_rule(sheet: Sheet, strip: Int, k: Int, rule: Rule) -> Bool {
  sheet.has_sound_cell(strip, k) and sheet.policy(strip, k) == Policy.of(rule)
}

proof fn stands_alone(sheet: Sheet, strip: Int, k: Int, rule: Rule) {
  require sheet.is_used(strip, k), sheet.strips[strip].links.size == 0, rule.lowest >= sheet.lowest
  require sheet.words(strip, k) == (drop_word(rule), rise_word(rule))
  claim has_own_rule(sheet, strip, k, rule)
}

// One more place changes nothing about the cells.
proof fn keeps_its_cells(before: Sheet, after: Sheet, rules: [Rule]) {
  require before.is_for(rules), after == Sheet { ..before, places: after.places }
  require every place in after.places { before.places.has(place) or before.serves(place, rules) }
  claim after.is_for(rules)
}

spec fn is_rise(word: u64) -> Bool { holds_rise(word, policy_in(0, word)) }

spec fn threshold_of(drop: Drop) -> Int { Int(drop[drop_above]) * ticks_per_refresh / 100 }

spec fn is_word_for(word: u64, drop: Drop) -> Bool {
  u32.wrap(word) == threshold_of(drop)
    and drop[lowest] >= 1
    and u8.wrap(word >> 32) == drop[lowest] <= full_scale
    and u8.wrap(word >> 40) == drop[drop_step] <= full_scale
    and u8.wrap(word >> 48) == drop[miss_step] <= full_scale
}

spec fn watches_load(marks: Marks, set: MarkSet, drop: Drop) -> Bool {
  drop[drop_step] == 0 or marks.watch_load(set, threshold_of(drop))
}

// This is Marks.tell_apart for two ways to drop.
spec fn tells(marks: Marks, set: MarkSet, a: Drop, b: Drop) -> Bool {
  opaque

  (a[lowest] == b[lowest] or (a[lowest] < b[lowest] and marks.watch_scale(set, b[lowest])))
    and (a[miss_step] == b[miss_step] or has_mark(set, 0))
    and ((a[drop_step] == b[drop_step] and a[drop_above] == b[drop_above])
      or (watches_load(marks, set, a) and watches_load(marks, set, b)))
}

spec fn links_tell(links: [List<Link>], drops: [Drop], marks: Marks) -> Bool {
  links.size == drops.size and every at, own in links {
    every link in own {
      link.strip < drops.size and tells(marks, link.unless, drops[link.strip], drops[at])
    }
  }
}

spec fn Family.is_sound(self) -> Bool { links_tell(@links, @drops, @marks) }

spec fn is_strip_for(
  strip: Strip,
  number: Int,
  family: Family,
  layout: Layout,
  rises: Int,
) -> Bool {
  (drop, column) = layout.order.get(number) else return false
  strip.drop == drop < family.drops.size
    and strip.rise == column
    and strip.leads_back(number)
    and (every k in 0..strip_size { has_bit(strip.used, k) == (column * strip_size + k < rises) })
    and every at in 0..strip.links.size {
      link = strip.links.items[at]
      layout.order.get(link.strip) is some((lower, its_column))
        and its_column == column
        and lower < family.drops.size
        and tells(family.marks, link.unless, family.drops[lower], family.drops[drop])
    }
}

spec fn is_laid_out(sheet: Sheet, family: Family, layout: Layout, rises: [u64]) -> Bool {
  sheet.marks == family.marks
    and sheet.strips.size == layout.order.size
    and sheet.drops.size == family.drops.size
    and sheet.rises.size == rises.size.ceil_div(strip_size)
    and (every number, strip in sheet.strips {
      is_strip_for(strip, number, family, layout, rises.size)
    })
    and (every at, drop in family.drops {
      drop[lowest] >= sheet.lowest
        and drop[drop_step] <= sheet.largest_drop_step
        and every k in 0..strip_size { is_word_for(sheet.drops[at][k], drop) }
    })
    and every number, row in sheet.rises {
      every k in 0..min(strip_size, rises.size - number * strip_size) { is_rise(row[k]) }
    }
}

proof fn has_sound_links(
  sheet: Sheet,
  family: Family,
  layout: Layout,
  rises: [u64],
  number: Int,
  k: Int,
) {
  require is_laid_out(sheet, family, layout, rises), sheet.is_used(number, k)
  claim sheet.has_sound_cell(number, k)

  (strip, own) = (sheet.strips[number], sheet.policy(number, k))
  prove is_strip_for(strip, number, family, layout, rises.size)
  prove hold(sheet.words(number, k).0, sheet.words(number, k).1, own)
  prove every at in 0..strip.links.size { sheet.may_copy(strip.links.items[at], k, own) } by {
    link = strip.links.items[at]
    other = sheet.strips[link.strip]
    prove is_strip_for(other, link.strip, family, layout, rises.size)
  }
}
