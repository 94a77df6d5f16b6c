// The fast version, which divides the rules into sheets and the traces into groups, and replays
// each pair on any core.

import parallel
import ./batch { max_delay_refreshes }
import ./cells { Totals }
import ./plain
import ./replay { Replay }
import ./rule { Rule }
import ./score { Score }
import ./sheet { Sheet, sheets_of, strip_size }
import ./trace { Device, Extent, Frame, Trace, TraceError, max_replay_ticks, ticks_per_refresh }
import ./wide

// This many jobs keep the cores busy to the end, though the jobs' lengths differ.
const wanted_jobs = 24

// Returns each rule's total score over the traces, in the rules' order.
pub fn scores(traces: [List<Frame>], device: Device, rules: [Rule]) -> List<Score>
    fails TraceError {
  claim if succeeds { result.size == rules.size }
  tested claim same as plain.scores

  if traces.is_empty() { fail :no_frames }

  // The lanes take no more than one trace is allowed to hold, so that their totals can't overflow.
  var in_lanes = List<Size>(), others = List<Size>(), length = 0
  for at, measured in parallel.map(traces, frames => Extent.of(frames, device)) {
    if measured is some(extent)
        and fits_lanes(extent, device)
        and length + extent.length <= max_replay_ticks {
      in_lanes.push(at)
      length += extent.length
    } else {
      others.push(at)
      if measured is none { break }
    }
  }

  var totals = scores_in_lanes(traces, in_lanes, device, rules)
  for at in others {
    trace = Trace.new(traces[at], device)
    for number, part in parallel.map(rules, rule => plain.score(trace, rule)) {
      totals[number] = totals[number].checked_add(part) else fail :too_long
    }
  }

  totals
}

fn fits_lanes(extent: Extent, device: Device) -> Bool {
  extent.longest_gap <= wide.max_stretch_ticks
    and device.ticks(device.feedback_delay_us) <= max_delay_refreshes * ticks_per_refresh
}

fn scores_in_lanes(
  traces: [List<Frame>],
  chosen: [Size],
  device: Device,
  rules: [Rule],
) -> List<Score> {
  claim result.size == rules.size

  longest =
    chosen.map(at => traces[at].size).max() else return List.filled(rules.size, score.nothing)
  frames = chosen.sum(at => traces[at].size)
  sheets = sheets_of(rules, wanted_jobs.ceil_div(frames / longest))
  job_frames = frames.ceil_div(wanted_jobs.ceil_div(max(1, sheets.size)))
  all_totals = parallel.map(sheets, sheet => totals_of(sheet, traces, chosen, device, job_frames))

  // These are made last, so that they can have the memory that the replays have given back.
  var all = List.filled(rules.size, Score { ..score.nothing, frames })
  for number, totals in all_totals {
    for place in sheets[number].places {
      (strip, k) = (Int(place.cell) / strip_size, Int(place.cell) % strip_size)
      all[place.rule].repeats = totals[strip].repeats[k]
      all[place.rule].total_delay = totals[strip].delay[k]
      all[place.rule].total_scale = totals[strip].scale[k]
    }
  }

  all
}

// Halves the chosen traces until they're about a job's worth. Adding the halves up as soon as
// they're done keeps few of their totals in memory at once.
fn totals_of(
  sheet: Sheet,
  traces: [List<Frame>],
  chosen: [Size],
  device: Device,
  job_frames: Int,
) -> List<Totals> {
  frames = chosen.sum(at => traces[at].size)
  if chosen.size == 1 or 2 * frames <= 3 * job_frames {
    return run_job(sheet, traces, chosen, device)
  }

  var half = 1, taken = traces[chosen[0]].size
  while half < chosen.size - 1 and 2 * taken + traces[chosen[half]].size <= frames {
    taken += traces[chosen[half]].size
    half += 1
  }

  var (first, second) = parallel.both_complete(
    () => totals_of(sheet, traces, chosen[..half], device, job_frames),
    () => totals_of(sheet, traces, chosen[half..], device, job_frames),
  )

  for at, edit totals in first { totals.add(second[at]) }
  first
}

fn run_job(sheet: Sheet, traces: [List<Frame>], chosen: [Size], device: Device) -> List<Totals> {
  var replay = Replay.new(sheet, device)
  for at in chosen { replay.add(sheet, traces[at], device) }
  replay.finish()
}
