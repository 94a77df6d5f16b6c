// Times one call of try_rules on a studio's library of captures, or on one of the odder loads that
// tuning mustn't slow down. The time goes to standard error, and a digest of the whole outcome to
// standard output, so that two builds can be compared. With `budget`, the call is try_budget. With
// `plain`, that outcome is worked out from each rule's timelines instead, which takes minutes.
//
//     library traces|clips|tiny|scattered|cpu_bound|fast_display [budget|plain]

import pacing { Broken, Budget, BudgetOutcome, Device, Frame, Grid, Rule, Score }
import random
import ../checks/reference

type Load = traces | clips | tiny | scattered | cpu_bound | fast_display
type Mode = rules | budget | plain

const console = Device { refresh_millihertz: 59_940, feedback_delay_us: 30_000 }

// This is loose, so that some rules meet it even on a clip that has a hitch.
const budget = Budget {
  most_repeats_per_1000: 700,
  most_pulsing_per_1000: 400,
  longest_delay_us: 70_000,
  lowest_sharpness_percent: 70,
}

// This makes 34,992 rules.
pub const grid = Grid {
  queue: [1, 2, 3],
  lowest: [32, 40, 48],
  smoothing: [0, 1, 3],
  drop_above: [80, 90, 95, 100],
  drop_step: [1, 2, 4],
  miss_step: [0, 4, 8],
  raise_below: [60, 70, 80],
  raise_step: [1, 2, 4],
  patience: [2, 8, 15, 30],
}

// Graphics work wanders between 60% and 140% of a refresh, with noise on every frame and a burst
// every ten seconds or so. A loading hitch of up to two seconds comes every few minutes.
fn capture(edit rng: random.Rng, size: Int, device: Device, most_cpu_percent: Int) -> List<Frame> {
  refresh_us = 1_000_000_000 / Int(device.refresh_millihertz)
  (low, high) = (refresh_us * 60 / 100, refresh_us * 140 / 100)
  var scenery = rng.between(low, high), burst = 0, burst_left = 0
  List.filled_by(size, _ => {
    scenery = (scenery + rng.between(-refresh_us / 100, refresh_us / 100)).clamp(low, high)
    if burst_left == 0 and rng.below(600) == 0 {
      (burst, burst_left) = (refresh_us * rng.between(25, 75) / 100, rng.between(10, 50))
    }

    var gpu_us = scenery * rng.between(950, 1_050) / 1_000
    if burst_left > 0 { (gpu_us, burst_left) = (gpu_us + burst, burst_left - 1) }
    var cpu_us = rng.between(refresh_us / 4, refresh_us * most_cpu_percent / 100)
    if rng.below(10_000) == 0 {
      hitch = rng.below(2_000_000)
      if rng.chance(0.5) { cpu_us += hitch } else { gpu_us += hitch }
    }

    Frame { cpu_us: u32(cpu_us), gpu_us: u32(gpu_us) }
  })
}

// These have nothing in common, unlike a grid's.
fn scattered_rule(edit rng: random.Rng) -> Rule {
  Rule {
    queue: rng.between(1, 4),
    lowest: rng.between(16, 56),
    smoothing: rng.between(0, 6),
    drop_above: u16(rng.between(60, 120)),
    drop_step: rng.between(0, 8),
    miss_step: rng.between(0, 16),
    raise_below: u16(rng.between(40, 100)),
    raise_step: rng.between(1, 6),
    patience: u16(rng.between(1, 60)),
  }
}

fn mix(edit digest: Int, parts: [Int]) {
  for part in parts { digest = digest *% 1_000_003 +% part }
}

fn summary(frames: Int, scores: [Score], kept: [Size]) -> Text {
  var digest = 0, pulsing = 0
  for score in scores {
    mix(edit digest, [score.frames, score.repeats, score.total_delay, score.total_scale])
    mix(edit pulsing, [score.pulsing])
  }

  for at in kept { mix(edit digest, [at]) }
  "{frames} frames, {kept.size} of {scores.size} rules kept: {digest}, pulsing: {pulsing}"
}

fn budget_summary(outcome: BudgetOutcome) -> Text {
  var digest = 0
  for at in outcome.shortlist { mix(edit digest, [at]) }
  for count in outcome.rules_meeting { mix(edit digest, [count]) }
  for breach in outcome.breaches {
    broken = breach?.broken else Broken {}
    Broken { repeats, pulsing, delay, sharpness } = broken
    mix(edit digest, [
      breach?.trace else -1,
      Int(repeats),
      Int(pulsing),
      Int(delay),
      Int(sharpness),
    ])
  }

  within = outcome.breaches.count(breach => breach is none)
  "{outcome.shortlist.size} of {within} within budget shortlisted: {digest}"
}

fn main() -> u8 {
  (name, mode) = match Env.args().map(arg => "{arg}") {
    [only] => (only, Mode.rules)
    [first, "budget"] => (first, Mode.budget)
    [first, "plain"] => (first, Mode.plain)
    else => return usage()
  }

  load = Load.from_name(name) else return usage()

  var rng = random.new(1)
  device = if load is :fast_display {
    Device { ..console, refresh_millihertz: 240_000 }
  } else {
    console
  }

  traces = match load {
    :traces => List.filled_by(40, at => capture(edit rng, 1_800 + at * 17 % 40 * 875, device, 60))
    :clips => List.filled_by(2_500, _ => capture(edit rng, 300, device, 60))
    :tiny => [capture(edit rng, 60, device, 60)]
    :scattered | :fast_display => List.filled_by(5, _ => capture(edit rng, 15_000, device, 60))
    :cpu_bound => List.filled_by(5, _ => capture(edit rng, 15_000, device, 130))
  }

  rules = match load {
    :tiny => Grid { queue: [1, 2], drop_step: [1, 4] }.rules()
    :scattered => List.filled_by(35_000, _ => scattered_rule(edit rng))
    else => grid.rules()
  }

  frames = traces.sum(trace => trace.size)
  started = Clock.monotonic()
  if mode is :rules {
    outcome = pacing.try_rules(traces, device, rules)
    Log.line("{Clock.monotonic() - started}")
    Console.print(summary(frames, outcome.scores, outcome.kept))
    return 0
  }

  outcome = if mode is :plain {
    reference.outcome(traces, device, rules, budget)
  } else {
    pacing.try_budget(traces, device, rules, budget)
  }

  Log.line("{Clock.monotonic() - started}")
  Console.print("{summary(frames, outcome.scores, outcome.kept)}; {budget_summary(outcome)}")
  0
}

fn usage() -> u8 {
  Log.line("usage: library traces|clips|tiny|scattered|cpu_bound|fast_display [budget|plain]")
  2
}
