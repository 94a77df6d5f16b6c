// The fast version, which divides the rules into sheets and the traces into groups, and replays
// each pair on any core.

import parallel
import ./batch { max_delay_refreshes }
import ./cells { Totals }
import ./plain
import ./replay { Replay }
import ./rule { Rule }
import ./score { Score }
import ./sheet { Sheet, sheets_of, strip_size }
import ./trace { Device, Extent, Frame, Trace, TraceError, max_replay_ticks, ticks_per_refresh }
import ./wide

// This many jobs keep the cores busy to the end, though the jobs' lengths differ.
const wanted_jobs = 48

// Returns each rule's total score over the traces, in the rules' order.
pub fn scores(traces: [List<Frame>], device: Device, rules: [Rule]) -> List<Score>
    fails TraceError {
  claim if succeeds { result.size == rules.size }
  tested claim same as plain.scores

  if traces.is_empty() { fail :no_frames }

  // The lanes don't check their totals, so they take no more than one trace is allowed to hold.
  var in_lanes = List<Size>(), others = List<Size>(), length = 0
  for at, measured in parallel.map(traces, frames => Extent.of(frames, device)) {
    if measured is some(extent)
        and fits_lanes(extent, device)
        and length + extent.length <= max_replay_ticks {
      in_lanes.push(at)
      length += extent.length
    } else {
      others.push(at)
      if measured is none { break }
    }
  }

  var totals = List.filled(rules.size, score.nothing)
  replay_in_lanes(traces, in_lanes, device, rules, edit totals)
  for at in others {
    trace = Trace.new(traces[at], device)
    for number, part in parallel.map(rules, rule => plain.score(trace, rule)) {
      totals[number] = totals[number].checked_add(part) else fail :too_long
    }
  }

  totals
}

fn fits_lanes(extent: Extent, device: Device) -> Bool {
  extent.longest_gap <= wide.max_stretch_ticks
    and device.ticks(device.feedback_delay_us) <= max_delay_refreshes * ticks_per_refresh
}

fn replay_in_lanes(
  traces: [List<Frame>],
  chosen: [Size],
  device: Device,
  rules: [Rule],
  edit scores: [Score],
) {
  longest = chosen.map(at => traces[at].size).max() else return
  frames = chosen.sum(at => traces[at].size)
  sheets = sheets_of(rules, wanted_jobs.ceil_div(frames / longest))
  if sheets.is_empty() { return }

  groups = groups_of(traces, chosen, frames.ceil_div(wanted_jobs.ceil_div(sheets.size)))
  parts = parallel.filled_by(sheets.size * groups.size, job => {
    totals_of(sheets[job / groups.size], traces, groups[job % groups.size], device)
  })

  for edit score in scores { score.frames = frames }
  for job, totals in parts {
    for place in sheets[job / groups.size].places {
      (strip, k) = (Int(place.cell) / strip_size, Int(place.cell) % strip_size)
      scores[place.rule].repeats += totals[strip].repeats[k]
      scores[place.rule].total_delay += totals[strip].delay[k]
      scores[place.rule].total_scale += totals[strip].scale[k]
    }
  }
}

// Divides the chosen traces into groups, of which all but the last have at least this many frames.
fn groups_of(traces: [List<Frame>], chosen: [Size], frames: Int) -> List<List<Size>> {
  var groups = List<List<Size>>(), room = 0
  for at in chosen {
    if room <= 0 {
      groups.push([])
      room = frames
    }

    groups[groups.size - 1].push(at)
    room -= traces[at].size
  }

  groups
}

fn totals_of(sheet: Sheet, traces: [List<Frame>], group: [Size], device: Device) -> List<Totals> {
  var replay = Replay.new(sheet, device)
  for at in group { replay.add(sheet, traces[at], device) }
  replay.finish()
}
