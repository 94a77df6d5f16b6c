// Works out what the trials should return, from timelines and by comparing every pair of scores. It
// runs none of the fast version's code.

import pacing { Breach, Broken, Budget, BudgetOutcome, Device, Frame, Rule, Score, Steps, Ties }
import parallel

pub fn score(traces: [List<Frame>], device: Device, rule: Rule) -> Score {
  var total = Score { frames: 0, repeats: 0, total_delay: 0, total_scale: 0 }
  for frames in traces {
    timings = pacing.timeline(frames, device, rule)
    total.frames += timings.size
    total.repeats += timings[timings.size - 1].refresh - timings[0].refresh + 1 - timings.size
    total.total_delay += timings.sum(timing => timing.shown() - timing.start)
    total.total_scale += timings.sum(timing => timing.report.scale)
    for at in 1..timings.size {
      total.pulsing += max(0, timings[at].report.scale - timings[at - 1].report.scale)
    }
  }

  total
}

// Checks the score of one rule in every `stride`, and logs the first that's wrong.
pub fn sample_agrees(
  scores: [Score],
  traces: [List<Frame>],
  device: Device,
  rules: [Rule],
  stride: Int,
) -> Bool {
  for at in 0..rules.size by stride {
    expected = score(traces, device, rules[at])
    if scores[at] != expected {
      Log.line("rule {at} scored {scores[at]}, and should have scored {expected}")
      return false
    }
  }

  true
}

// What one rule does on all the traces.
pub data Record { total: Score, breach: Breach?, meets: List<Bool> }

pub fn record(traces: [List<Frame>], device: Device, rule: Rule, budget: Budget) -> Record {
  var total = score([], device, rule), breach: Breach? = none, meets = List<Bool>()
  for at in 0..traces.size {
    own = score(traces[at..at + 1], device, rule)
    total = total.checked_add(own) else panic("the totals fit")
    broken = limits_broken(own, device, budget)
    meets.push(broken == Broken {})
    if breach is none and not meets[at] { breach = Breach { trace: at, broken } }
  }

  Record { total, breach, meets }
}

// An average is over a whole number just when it's still over once it has been rounded up.
fn limits_broken(own: Score, device: Device, budget: Budget) -> Broken {
  divisor = i128(own.frames) * pacing.ticks_per_refresh * device.refresh_millihertz
  delay_us = (i128(own.total_delay) * 1_000_000_000 + divisor - 1) / divisor
  Broken {
    repeats: is_over((1_000 * own.repeats).ceil_div(own.frames), budget.most_repeats_per_1000),
    pulsing: is_over((1_000 * own.pulsing).ceil_div(own.frames), budget.most_pulsing_per_1000),
    delay: is_over(delay_us, budget.longest_delay_us),
    sharpness: budget.lowest_sharpness_percent is some(lowest)
      and 100 * own.total_scale / (64 * own.frames) < lowest,
  }
}

fn is_over(figure: i128, limit: Int?) -> Bool { limit is some(most) and figure > most }

// This has the default choice about ties.
pub fn outcome(
  traces: [List<Frame>],
  device: Device,
  rules: [Rule],
  budget: Budget,
) -> BudgetOutcome {
  records = parallel.map(rules, rule => record(traces, device, rule, budget))
  scores = records.map(it => it.total)
  BudgetOutcome {
    scores,
    kept: unbeaten(scores, :keep, device),
    shortlist: shortlist(records, :keep, device),
    breaches: records.map(it => it.breach),
    rules_meeting: rules_meeting(records, traces.size),
  }
}

pub fn rules_meeting(records: [Record], traces: Size) -> List<Size> {
  List<Size>.filled_by(traces, at => records.count(it => it.meets[at]))
}

pub fn shortlist(records: [Record], ties: Ties, device: Device) -> List<Size> {
  within = List<Size>.filled_by(records.size, at => at).filter(at => records[at].breach is none)
  places = unbeaten(within.map(at => records[at].total), ties, device)
  places.map(place => within[place]).sorted_by(at => {
    own = records[at].total
    (-own.total_scale, own.repeats, own.total_delay, own.pulsing)
  })
}

pub fn unbeaten(scores: [Score], ties: Ties, device: Device) -> List<Size> {
  steps = if ties is :round(given) { given } else { Steps {} }
  exact = scores.map(own => rounded(own, Steps {}, device))
  figures = scores.map(own => rounded(own, steps, device))
  List<Size>.filled_by(scores.size, at => at).filter(at => {
    if ties is :keep {
      return not scores.any(other => is_better_on_all(other, scores[at]))
    }

    not exact.any(other => is_ahead(other, exact[at]))
      and not figures.any(other => is_ahead(other, figures[at]))
  })
}

fn is_better_on_all(a: Score, b: Score) -> Bool {
  a.repeats < b.repeats and a.total_delay < b.total_delay and a.total_scale > b.total_scale
}

// Each is a number of whole steps, or the total if there's no step.
type Rounded { repeats: i128, delay: i128, sharpness: i128 }

fn rounded(own: Score, steps: Steps, device: Device) -> Rounded {
  divisor = i128(own.frames) * pacing.ticks_per_refresh * device.refresh_millihertz
  repeats = i128(own.repeats) * 1_000 / own.frames
  delay_us = i128(own.total_delay) * 1_000_000_000 / divisor
  percent = i128(own.total_scale) * 100 / (64 * own.frames)
  Rounded {
    repeats: steps.repeats_per_1000.map(step => repeats / step) else own.repeats,
    delay: steps.delay_us.map(step => delay_us / step) else own.total_delay,
    sharpness: steps.sharpness_percent.map(step => percent / step) else own.total_scale,
  }
}

fn is_ahead(a: Rounded, b: Rounded) -> Bool {
  a != b and a.repeats <= b.repeats and a.delay <= b.delay and a.sharpness >= b.sharpness
}
