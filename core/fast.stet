// The fast version, which divides the rules into sheets and the traces into groups, and replays
// each pair on any core.

part proofs/fast

import parallel
import ./capacity
import ./cells { Totals }
import ./course { Run, Setup }
import ./plain
import ./proofs/trip { setup_in }
import ./replay { Replay }
import ./rule { Rule }
import ./score { Score, Sums }
import ./sheet { Sheet, have_place_for, sheets_of, strip_size }
import ./trace {
  Device, Extent, Frame, Trace, TraceError, exact_ticks, is_refused, longest_replay,
  max_replay_ticks, ticks_per_refresh, work_in,
}

// This many jobs keep the cores busy to the end, though the jobs' lengths differ.
pub const wanted_jobs = 24

// Returns each rule's total score over the traces, in the rules' order.
pub fn scores(traces: [List<Frame>], device: Device, rules: [Rule]) -> List<Score>
    fails TraceError {
  claim if succeeds { plain.are_totals(result, traces, device, rules) }
  claim fails == plain.cannot_score(traces, device, rules)
  claim if fails :no_frames { plain.lack_frames(traces) }
  claim if fails :too_long { plain.are_too_long(traces, device, rules) }

  // The plain version is hundreds of times slower, so a trace only gets it for a known reason.
  claim before scores_plainly(frames, _, _) {
    is_beyond_lanes(frames, device) or are_too_long_together(traces, device)
  }

  // Beyond those, this says that it doesn't panic, and which reason it gives when both are true.
  tested claim same as plain.scores

  if traces.is_empty() { fail :no_frames }

  (in_lanes, others) = divide(traces, device)
  var totals = scores_in_lanes(traces, in_lanes, device, rules)
  for done, at in others {
    invariant are_totals_over(totals, traces, in_lanes + others[..done], device, rules)
    invariant every earlier in others[..done] { not is_refused(traces[earlier], device) }

    prove every rule in rules {
      setup = Setup.of(device, rule)
      if total_over(setup, traces, in_lanes + others[..done])
          .plus(setup.score(traces[at]))
          .are_too_large() {
        setup.total(traces).are_too_large()
      }
    } by {
      counts_at_least(Setup.of(device, rule), traces, in_lanes, others, done)
    }

    add_plainly(edit totals, traces[at], device, rules)
  }

  prove every at in 0..traces.size { (in_lanes + others).has(at) }
  prove every rule in rules {
    total_over(Setup.of(device, rule), traces, in_lanes + others)
      == Setup.of(device, rule).total(traces)
  } by {
    total_in_any_order(Setup.of(device, rule), traces, in_lanes + others)
  }

  totals
}

// These two have the limits that users are told of, so that a slip in the code's can't move them.
spec fn is_beyond_lanes(frames: [Frame], device: Device) -> Bool {
  is_refused(frames, device)
    or exact_ticks(device.feedback_delay_us, device) > 60 * ticks_per_refresh
    or any work in work_in(frames, device) { work.gpu > 8_191 * ticks_per_refresh }
}

spec fn are_too_long_together(traces: [List<Frame>], device: Device) -> Bool {
  traces.sum(frames => longest_replay(frames, device)) > (1 << 42) * ticks_per_refresh
}

// Scores traces one at a time, with rules that are laid out just once for all of them.
pub type Scorer {
  pub readonly traces: [List<Frame>],
  pub readonly device: Device,
  pub readonly rules: [Rule],
  sheets: List<Sheet>,
}
  claim are_sheets_for(@sheets, @rules)

pub fn Scorer.new(traces: [List<Frame>], device: Device, rules: [Rule]) -> Scorer {
  require not traces.is_empty(), traces.all(frames => not frames.is_empty())
  claim result.traces == traces and result.device == device and result.rules == rules

  all = List<Size>.filled_by(traces.size, at => at)
  Scorer { traces, device, rules, sheets: sheets_for(traces, all, rules) }
}

// Returns each rule's score on the trace that has this index.
pub fn Scorer.scores_on(self, at: Size) -> List<Score> fails TraceError {
  require at < @traces.size
  claim fails == is_refused(@traces[at], @device)
  claim if succeeds { are_scores_on(result, @traces[at], @device, @rules) }
  claim before scores_plainly(frames, _, _) { is_beyond_lanes(frames, @device) }

  if Extent.of(@traces[at], @device) is some(extent) and capacity.accepts(extent, @device) {
    return scores_on_sheets(@traces, [at], @device, @rules, @sheets)
  }

  scores_plainly(@traces[at], @device, @rules)
}

// Returns the indexes of the traces that the lanes can take, and of the others. It stops at the
// first that's refused.
fn divide(traces: [List<Frame>], device: Device) -> (List<Size>, List<Size>) {
  claim are_for_lanes(traces, result.0, device) and every at in result.1 { at < traces.size }
  claim cover_the_first(traces, result.0 + result.1)
  claim (any at in result.1 { is_refused(traces[at], device) })
    or cover(traces, result.0 + result.1)
  claim are_too_long_together(traces, device)
    or every at in result.1 { is_beyond_lanes(traces[at], device) }

  // The lanes take no more than one trace is allowed to hold, so that their totals can't overflow.
  var in_lanes = List<Size>(), others = List<Size>(), length = 0
  for at, measured in parallel.map(traces, frames => Extent.of(frames, device)) {
    invariant are_for_lanes(traces, in_lanes, device)
      and every other in others { other < traces.size }

    invariant length <= traces[..at].sum(frames => longest_replay(frames, device))
    invariant are_too_long_together(traces, device)
      or every other in others { is_beyond_lanes(traces[other], device) }

    // Each trace so far is in just one of the lists.
    invariant is_permutation(in_lanes + others, range_list(0, at))

    if measured is some(extent)
        and capacity.accepts(extent, device)
        and length + extent.length <= max_replay_ticks {
      in_lanes.push(at)
      length += extent.length
    } else {
      others.push(at)
      if measured is none { break }
    }
  }

  (in_lanes, others)
}

fn add_plainly(edit totals: [Score], frames: [Frame], device: Device, rules: [Rule])
    fails TraceError {
  require totals.size == rules.size
  proved require every total in totals { total.pulsing <= total.total_scale }
  claim (fails :no_frames) == frames.is_empty()
  claim if fails {
    is_refused(frames, device) or any at, rule in rules {
      Sums.of((old totals)[at]).plus(Setup.of(device, rule).score(frames)).are_too_large()
    }
  }

  claim if succeeds {
    not is_refused(frames, device) and every at, rule in rules {
      Sums.of(totals[at]) == Sums.of((old totals)[at]).plus(Setup.of(device, rule).score(frames))
    }
  }

  for at, part in scores_plainly(frames, device, rules) {
    totals[at] = totals[at].checked_add(part) else fail :too_long
  }
}

fn scores_plainly(frames: [Frame], device: Device, rules: [Rule]) -> List<Score> fails TraceError {
  claim fails == is_refused(frames, device)
  claim (fails :no_frames) == frames.is_empty()
  claim if succeeds { are_scores_on(result, frames, device, rules) }

  trace = Trace.new(frames, device)
  all = parallel.map(rules, rule => plain.score(trace, rule))
  prove every at, own in all { Sums.of(own) == Setup.of(device, rules[at]).score(frames) }
  all
}

fn scores_in_lanes(
  traces: [List<Frame>],
  chosen: [Size],
  device: Device,
  rules: [Rule],
) -> List<Score> {
  proved require are_for_lanes(traces, chosen, device)
  claim are_totals_over(result, traces, chosen, device, rules)

  if chosen.is_empty() { return List.filled(rules.size, score.nothing) }
  scores_on_sheets(traces, chosen, device, rules, sheets_for(traces, chosen, rules))
}

// The fewer ways the traces can be divided, the more sheets it takes to keep the cores busy.
fn sheets_for(traces: [List<Frame>], chosen: [Size], rules: [Rule]) -> List<Sheet> {
  claim are_sheets_for(result, rules)

  sizes = chosen.map(at => traces[at].size)
  longest = sizes.max() else panic("a trace was chosen")
  sheets_of(rules, wanted_jobs.ceil_div(sizes.sum() / longest))
}

fn scores_on_sheets(
  traces: [List<Frame>],
  chosen: [Size],
  device: Device,
  rules: [Rule],
  sheets: [Sheet],
) -> List<Score> {
  proved require are_for_lanes(traces, chosen, device) and are_sheets_for(sheets, rules)
  claim are_totals_over(result, traces, chosen, device, rules)

  frames = chosen.sum(at => traces[at].size)
  job_frames = frames.ceil_div(wanted_jobs.ceil_div(max(1, sheets.size)))
  var shares = List<Share>()
  for sheet in sheets {
    invariant every number, share in shares {
      share.sheet == sheets[number]
        and share.traces == traces
        and share.chosen == chosen
        and share.device == device
    }

    shares.push(Share { sheet, traces, chosen, device })
  }

  all_totals = parallel.map(shares, share => share.totals(job_frames))
  prove every number, totals in all_totals { shares[number].comes_to(totals) }

  // These are made last, so that they can have the memory that the replays have given back.
  var all = List.filled(rules.size, Score { ..score.nothing, frames })
  for number, totals in all_totals {
    invariant every at, rule in rules {
      if have_place_for(sheets[..number], at) {
        is_total_over(all[at], traces, chosen, device, rule)
      }
    }

    proof places_have_totals(sheets[number], totals, traces, chosen, device, rules)
    hand_out(sheets[number], totals, edit all)
  }

  all
}

// Gives each of a sheet's rules the totals of its cell.
fn hand_out(sheet: Sheet, totals: [Totals], edit all: [Score]) {
  claim every at, own in all {
    own.frames == (old all)[at].frames
      and ((own == (old all)[at] and not sheet.has_place_for(at))
        or any place in sheet.places { place.rule == at and is_in_cell(own, totals, place.cell) })
  }

  for place in sheet.places {
    (strip, k) = (Int(place.cell) / strip_size, Int(place.cell) % strip_size)
    all[place.rule].repeats = totals[strip].repeats[k]
    all[place.rule].total_delay = totals[strip].delay[k]
    all[place.rule].total_scale = totals[strip].scale[k]
    all[place.rule].pulsing = totals[strip].pulsing[k]
  }
}

// A sheet, and the traces that it's to be taken through. Its claim goes with it to another core.
type Share { sheet: read Sheet, traces: [List<Frame>], chosen: [Size], device: Device }
  claim @sheet.is_sound() and are_for_lanes(@traces, @chosen, @device)

spec fn Share.comes_to(self, totals: [Totals]) -> Bool {
  opaque

  are_sheet_totals(totals, @sheet, @traces, @chosen, @device)
}

// Halves the chosen traces until they're about a job's worth. Adding the halves up as soon as
// they're done keeps few of their totals in memory at once.
fn Share.totals(self, job_frames: Int) -> List<Totals> {
  claim @comes_to(result)
  decreases @chosen.size

  (traces, chosen) = (@traces, @chosen)
  frames = chosen.sum(at => traces[at].size)
  if chosen.size <= 1 or 2 * frames <= 3 * job_frames { return @run_job() }

  var half = 1, taken = traces[chosen[0]].size
  while half < chosen.size - 1 and 2 * taken + traces[chosen[half]].size <= frames {
    taken += traces[chosen[half]].size
    half += 1
  }

  (early, late) =
    (Share { ..self, chosen: chosen[..half] }, Share { ..self, chosen: chosen[half..] })

  // allow(deep-input): a part's frames halve every level or two, and a job has at least a 24th.
  var (first, second) =
    parallel.both_complete(() => early.totals(job_frames), () => late.totals(job_frames))

  spec first_half = first
  for at, edit totals in first { totals.add(second[at]) }
  proof halves_add_up(first_half, second, first, @sheet, traces, chosen, half, @device)
  first
}

fn Share.run_job(self) -> List<Totals> {
  claim @comes_to(result)

  var replay = Replay.new(@sheet, @device)
  for done, at in @chosen {
    invariant replay.is_for(@sheet, @device)
    invariant every strip in 0..@sheet.strips.size {
      every k in 0..strip_size {
        if @sheet.is_used(strip, k) {
          total = total_over(setup_in(@sheet, @device, strip, k), @traces, @chosen[..done])
          replay.sums(strip, k) == Sums { ..total, frames: 0 }
        }
      }
    }

    replay.add(@sheet, @traces[at], @device)
  }

  replay.finish()
}
