// Times one call of try_rules on a studio's library of captures, or on one of the odder loads that
// tuning mustn't slow down. The time goes to standard error, and a digest of the whole outcome to
// standard output, so that two builds can be compared. With `plain`, the outcome is worked out
// from each rule's timelines instead, which takes minutes.
//
//     library traces|clips|tiny|scattered|cpu_bound|fast_display [plain]

import pacing { Device, Frame, Grid, Outcome, Rule }
import random
import ./reference

type Load = traces | clips | tiny | scattered | cpu_bound | fast_display

const console = Device { refresh_millihertz: 59_940, feedback_delay_us: 30_000 }

// This makes 34,992 rules.
const grid = Grid {
  queue: [1, 2, 3],
  lowest: [32, 40, 48],
  smoothing: [0, 1, 3],
  drop_above: [80, 90, 95, 100],
  drop_step: [1, 2, 4],
  miss_step: [0, 4, 8],
  raise_below: [60, 70, 80],
  raise_step: [1, 2, 4],
  patience: [2, 8, 15, 30],
}

// Graphics work wanders between 60% and 140% of a refresh, with noise on every frame and a burst
// every ten seconds or so. A loading hitch of up to two seconds comes every few minutes.
fn capture(edit rng: random.Rng, size: Int, device: Device, most_cpu_percent: Int) -> List<Frame> {
  refresh_us = 1_000_000_000 / Int(device.refresh_millihertz)
  (low, high) = (refresh_us * 60 / 100, refresh_us * 140 / 100)
  var scenery = rng.between(low, high), burst = 0, burst_left = 0
  List.filled_by(size, _ => {
    scenery = (scenery + rng.between(-refresh_us / 100, refresh_us / 100)).clamp(low, high)
    if burst_left == 0 and rng.below(600) == 0 {
      (burst, burst_left) = (refresh_us * rng.between(25, 75) / 100, rng.between(10, 50))
    }

    var gpu_us = scenery * rng.between(950, 1_050) / 1_000
    if burst_left > 0 { (gpu_us, burst_left) = (gpu_us + burst, burst_left - 1) }
    var cpu_us = rng.between(refresh_us / 4, refresh_us * most_cpu_percent / 100)
    if rng.below(10_000) == 0 {
      hitch = rng.below(2_000_000)
      if rng.chance(0.5) { cpu_us += hitch } else { gpu_us += hitch }
    }

    Frame { cpu_us: u32(cpu_us), gpu_us: u32(gpu_us) }
  })
}

// These have nothing in common, unlike a grid's.
fn scattered_rule(edit rng: random.Rng) -> Rule {
  Rule {
    queue: rng.between(1, 4),
    lowest: rng.between(16, 56),
    smoothing: rng.between(0, 6),
    drop_above: u16(rng.between(60, 120)),
    drop_step: rng.between(0, 8),
    miss_step: rng.between(0, 16),
    raise_below: u16(rng.between(40, 100)),
    raise_step: rng.between(1, 6),
    patience: u16(rng.between(1, 60)),
  }
}

fn digest(outcome: Outcome) -> Int {
  var sum = 0
  for score in outcome.scores {
    for part in [score.frames, score.repeats, score.total_delay, score.total_scale] {
      sum = sum *% 1_000_003 +% part
    }
  }

  for at in outcome.kept { sum = sum *% 1_000_003 +% at }
  sum
}

fn main() -> u8 {
  (name, is_plain) = match Env.args().map(arg => "{arg}") {
    [only] => (only, false)
    [first, "plain"] => (first, true)
    else => return usage()
  }

  load = Load.from_name(name) else return usage()

  var rng = random.new(1)
  device = if load is :fast_display {
    Device { ..console, refresh_millihertz: 240_000 }
  } else {
    console
  }

  traces = match load {
    :traces => List.filled_by(40, at => capture(edit rng, 1_800 + at * 17 % 40 * 875, device, 60))
    :clips => List.filled_by(2_500, _ => capture(edit rng, 300, device, 60))
    :tiny => [capture(edit rng, 60, device, 60)]
    :scattered | :fast_display => List.filled_by(5, _ => capture(edit rng, 15_000, device, 60))
    :cpu_bound => List.filled_by(5, _ => capture(edit rng, 15_000, device, 130))
  }

  rules = match load {
    :tiny => Grid { queue: [1, 2], drop_step: [1, 4] }.rules()
    :scattered => List.filled_by(35_000, _ => scattered_rule(edit rng))
    else => grid.rules()
  }

  started = Clock.monotonic()
  outcome = if is_plain {
    reference.outcome(traces, device, rules)
  } else {
    pacing.try_rules(traces, device, rules)
  }

  Log.line("{Clock.monotonic() - started}")

  frames = traces.sum(trace => trace.size)
  Console.print(
    "{frames} frames, {outcome.kept.size} of {rules.size} rules kept: {digest(outcome)}"
  )
  0
}

fn usage() -> u8 {
  Log.line("usage: library traces|clips|tiny|scattered|cpu_bound|fast_display [plain]")
  2
}
