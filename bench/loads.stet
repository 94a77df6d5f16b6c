// What the benchmark times: a studio's library of captures, and some odder loads that tuning
// mustn't slow down.

import pacing { Budget, Device, Frame, Grid, Rule }
import random

pub type Load = traces | clips | tiny | scattered | cpu_bound | fast_display

const console = Device { refresh_millihertz: 59_940, feedback_delay_us: 30_000 }

// This is loose, so that some rules meet it even on a clip that has a hitch.
pub const budget = Budget {
  most_repeats_per_1000: 700,
  most_pulsing_per_1000: 400,
  longest_delay_us: 70_000,
  lowest_sharpness_percent: 70,
}

// This makes 34,992 rules.
pub const grid = Grid {
  queue: [1, 2, 3],
  lowest: [32, 40, 48],
  smoothing: [0, 1, 3],
  drop_above: [80, 90, 95, 100],
  drop_step: [1, 2, 4],
  miss_step: [0, 4, 8],
  raise_below: [60, 70, 80],
  raise_step: [1, 2, 4],
  patience: [2, 8, 15, 30],
}

pub data Input { traces: List<List<Frame>>, device: Device, rules: List<Rule> }

pub fn Input.frame_count(self) -> Int { @traces.sum(frames => frames.size) }

// A load has the same input every time, which test/digests.txt relies on.
pub fn Load.input(self) -> Input {
  var rng = random.new(1)
  device = if self is :fast_display {
    Device { ..console, refresh_millihertz: 240_000 }
  } else {
    console
  }

  traces = match self {
    :traces => List.filled_by(40, at => capture(edit rng, 1_800 + at * 17 % 40 * 875, device, 60))
    :clips => List.filled_by(2_500, _ => capture(edit rng, 300, device, 60))
    :tiny => [capture(edit rng, 60, device, 60)]
    :scattered | :fast_display => List.filled_by(5, _ => capture(edit rng, 15_000, device, 60))
    :cpu_bound => List.filled_by(5, _ => capture(edit rng, 15_000, device, 130))
  }

  rules = match self {
    :tiny => Grid { queue: [1, 2], drop_step: [1, 4] }.rules()
    :scattered => List.filled_by(35_000, _ => scattered_rule(edit rng))
    else => grid.rules()
  }

  Input { traces, device, rules }
}

// Graphics work wanders between 60% and 140% of a refresh, with noise on every frame and a burst
// every ten seconds or so. A loading hitch of up to two seconds comes every few minutes.
fn capture(edit rng: random.Rng, size: Int, device: Device, most_cpu_percent: Int) -> List<Frame> {
  refresh_us = 1_000_000_000 / Int(device.refresh_millihertz)
  (low, high) = (refresh_us * 60 / 100, refresh_us * 140 / 100)
  var scenery = rng.between(low, high), burst = 0, burst_left = 0
  List.filled_by(size, _ => {
    scenery = (scenery + rng.between(-refresh_us / 100, refresh_us / 100)).clamp(low, high)
    if burst_left == 0 and rng.below(600) == 0 {
      (burst, burst_left) = (refresh_us * rng.between(25, 75) / 100, rng.between(10, 50))
    }

    var gpu_us = scenery * rng.between(950, 1_050) / 1_000
    if burst_left > 0 { (gpu_us, burst_left) = (gpu_us + burst, burst_left - 1) }
    var cpu_us = rng.between(refresh_us / 4, refresh_us * most_cpu_percent / 100)
    if rng.below(10_000) == 0 {
      hitch = rng.below(2_000_000)
      if rng.chance(0.5) { cpu_us += hitch } else { gpu_us += hitch }
    }

    Frame { cpu_us: u32(cpu_us), gpu_us: u32(gpu_us) }
  })
}

// These have nothing in common, unlike a grid's.
fn scattered_rule(edit rng: random.Rng) -> Rule {
  Rule {
    queue: rng.between(1, 4),
    lowest: rng.between(16, 56),
    smoothing: rng.between(0, 6),
    drop_above: u16(rng.between(60, 120)),
    drop_step: rng.between(0, 8),
    miss_step: rng.between(0, 16),
    raise_below: u16(rng.between(40, 100)),
    raise_step: rng.between(1, 6),
    patience: u16(rng.between(1, 60)),
  }
}
