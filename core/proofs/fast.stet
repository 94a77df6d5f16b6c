// Why the totals of the cells, over groups of traces, make up each rule's score.

part of fast

spec fn frames_at(traces: [List<Frame>], at: Int) -> [Frame] {
  if 0 <= at < traces.size { traces[at] } else { [] }
}

// The score over the traces that have these indexes.
spec fn total_over(setup: Setup, traces: [List<Frame>], chosen: [Int]) -> Sums {
  claim result.are_counts()

  Sums {
    frames: chosen.sum(at => frames_at(traces, at).size),
    repeats: chosen.sum(at => setup.score(frames_at(traces, at)).repeats),
    total_delay: chosen.sum(at => setup.score(frames_at(traces, at)).total_delay),
    total_scale: chosen.sum(at => setup.score(frames_at(traces, at)).total_scale),
    pulsing: chosen.sum(at => setup.score(frames_at(traces, at)).pulsing),
  }
}

spec fn is_total_over(
  own: Score,
  traces: [List<Frame>],
  chosen: [Int],
  device: Device,
  rule: Rule,
) -> Bool {
  Sums.of(own) == total_over(Setup.of(device, rule), traces, chosen)
}

spec fn are_totals_over(
  all: [Score],
  traces: [List<Frame>],
  chosen: [Int],
  device: Device,
  rules: [Rule],
) -> Bool {
  all.size == rules.size
    and every at, rule in rules { is_total_over(all[at], traces, chosen, device, rule) }
}

pub spec fn are_scores_on(all: [Score], frames: [Frame], device: Device, rules: [Rule]) -> Bool {
  all.size == rules.size
    and every at, rule in rules { Sums.of(all[at]) == Setup.of(device, rule).score(frames) }
}

spec fn are_sheets_for(sheets: [Sheet], rules: [Rule]) -> Bool {
  (every sheet in sheets { sheet.is_for(rules) })
    and every at in 0..rules.size { have_place_for(sheets, at) }
}

spec fn are_for_lanes(traces: [List<Frame>], chosen: [Size], device: Device) -> Bool {
  every at in chosen {
    at < traces.size
      and capacity.accepts_trace(traces[at], device)
      and not is_refused(traces[at], device)
  }
}

// These are all the traces' indexes, once each.
spec fn cover(traces: [List<Frame>], chosen: [Int]) -> Bool {
  is_permutation(chosen, range_list(0, traces.size))
}

// The same for as many of the first traces as there are indexes.
spec fn cover_the_first(traces: [List<Frame>], chosen: [Int]) -> Bool {
  chosen.size <= traces.size and is_permutation(chosen, range_list(0, chosen.size))
}

proof fn total_in_order(setup: Setup, traces: [List<Frame>], count: Int) {
  require 0 <= count <= traces.size
  claim total_over(setup, traces, range_list(0, count)) == setup.total(traces[..count])

  if count > 0 { total_in_order(setup, traces, count - 1) }
}

proof fn total_in_any_order(setup: Setup, traces: [List<Frame>], chosen: [Int]) {
  require cover(traces, chosen)
  claim total_over(setup, traces, chosen) == setup.total(traces)

  total_in_order(setup, traces, traces.size)
}

proof fn totals_join(setup: Setup, traces: [List<Frame>], first: [Int], second: [Int]) {
  claim total_over(setup, traces, first + second)
    == total_over(setup, traces, first).plus(total_over(setup, traces, second))
}

proof fn counts_at_least(
  setup: Setup,
  traces: [List<Frame>],
  first: [Int],
  second: [Int],
  done: Int,
) {
  spec part = total_over(setup, traces, first + second[..done])
    .plus(setup.score(frames_at(traces, second[done])))

  require 0 <= done < second.size, cover_the_first(traces, first + second)

  claim if part.are_too_large() { setup.total(traces).are_too_large() }

  count = first.size + second.size
  total_in_order(setup, traces, count)
  prove total_over(setup, traces, first + second) == setup.total(traces[..count])
  prove setup.total(traces) == setup.total(traces[..count]).plus(setup.total(traces[count..]))
  rest = total_over(setup, traces, second[done + 1..])
  prove total_over(setup, traces, first + second) == part.plus(rest) by {
    totals_join(setup, traces, first + second[..done], [second[done]])
    totals_join(setup, traces, first + second[..done] + [second[done]], second[done + 1..])
    prove first + second[..done] + [second[done]] + second[done + 1..] == first + second
  }
}

spec fn are_sheet_totals(
  totals: [Totals],
  sheet: Sheet,
  traces: [List<Frame>],
  chosen: [Int],
  device: Device,
) -> Bool {
  totals.size == sheet.strips.size and every strip in 0..sheet.strips.size {
    every k in 0..strip_size {
      if sheet.is_used(strip, k) {
        total = total_over(setup_in(sheet, device, strip, k), traces, chosen)
        totals[strip].sums(k) == Sums { ..total, frames: 0 }
      }
    }
  }
}

proof fn halves_add_up(
  first: [Totals],
  second: [Totals],
  both: [Totals],
  sheet: Sheet,
  traces: [List<Frame>],
  chosen: [Int],
  half: Int,
  device: Device,
) {
  require 0 <= half <= chosen.size, both.size == first.size
  require are_sheet_totals(first, sheet, traces, chosen[..half], device)
  require are_sheet_totals(second, sheet, traces, chosen[half..], device)
  require every strip, totals in both {
    every k in 0..strip_size {
      totals.sums(k) == first[strip].sums(k).plus(second[strip].sums(k))
    }
  }

  claim are_sheet_totals(both, sheet, traces, chosen, device)
}

spec fn is_in_cell(own: Score, totals: [Totals], cell: u16) -> Bool {
  (strip, k) = (Int(cell) / strip_size, Int(cell) % strip_size)
  strip < totals.size and totals[strip].sums(k) == Sums { ..Sums.of(own), frames: 0 }
}

proof fn places_have_totals(
  sheet: Sheet,
  totals: [Totals],
  traces: [List<Frame>],
  chosen: [Int],
  device: Device,
  rules: [Rule],
) {
  require sheet.is_for(rules), are_sheet_totals(totals, sheet, traces, chosen, device)
  claim every place in sheet.places {
    (strip, k) = (Int(place.cell) / strip_size, Int(place.cell) % strip_size)
    place.rule < rules.size
      and strip < totals.size
      and totals[strip].sums(k)
        == Sums { ..total_over(Setup.of(device, rules[place.rule]), traces, chosen), frames: 0 }
  }

  unfold sheet.is_for(rules)
}
