// Draws awkward loads: grids of any shape up to 200,000 rules, frames at the limits of the lanes,
// and rates from 1 Hz to the highest.

import pacing {
  Budget, Device, Frame, Grid, Patience, QueueLength, Rule, Scale, Smoothing, Step, StepSize, Steps,
  Ties,
}
import random { Rng }

// What a trial is given, and two choices about ties to try it with. Only the second has steps.
pub data Load {
  traces: List<List<Frame>>,
  device: Device,
  rules: List<Rule>,
  budget: Budget,
  choices: List<Ties>,
}

pub fn Load.draw(seed: Int) -> Load {
  var rng = random.new(seed)
  device = any_device(edit rng)
  rules = any_rules(edit rng)

  // More rules get fewer frames, so that the plain version is quick.
  frames = (one_of(edit rng, [100_000, 2_000_000]) / max(1, rules.size)).clamp(30, 20_000)
  count = one_of(edit rng, [1, 1, 1, 2, 3, 20, 60])
  var traces = List.filled_by(count, _ => {
    size = 1 + rng.below(2 * frames / count)
    any_frames(edit rng, size, device)
  })

  exact: Ties = if rng.below(2) == 0 { :keep } else { :drop }
  budget = any_budget(edit rng, device)
  choices: List<Ties> = [exact, :round(any_steps(edit rng, device))]
  for _ in 0..one_of(edit rng, [0, 0, 1, 5]) {
    edit paused = traces[rng.below(count)]
    at = one_of(edit rng, [0, rng.below(paused.size), rng.below(paused.size)])
    paused[at].cpu_us = any_pause(edit rng, refresh_us(device.refresh_millihertz))
  }

  Load { traces, device, rules, budget, choices }
}

fn one_of(edit rng: Rng, values: [Int]) -> Int { rng.choice(values) else panic("there's a choice") }

fn refresh_us(millihertz: Int) -> Int { max(1, 1_000_000_000 / millihertz) }

// At 62.5 Hz a refresh is a whole number of microseconds, which makes ties common.
fn any_device(edit rng: Rng) -> Device {
  rate = one_of(edit rng, [62_500, 62_500, 59_940, 1_000, 240_000, 1_000_000, 0xffff_ffff])
  refreshes = one_of(edit rng, [0, 1, 2, 3, 4, 5, 12, 30, 59, 60])
  refresh = refresh_us(rate)
  extra = one_of(edit rng, [0, 1, refresh / 2])
  Device { refresh_millihertz: u32(rate), feedback_delay_us: u32(refreshes * refresh + extra) }
}

// How a scene's work on one processor is drawn. The first four are at most a refresh.
type Cost = idle | quarters | whole | light | near_full | heavy | narrow_edge | slow | hitch

fn Cost.draw(self, edit rng: Rng, refresh: Int) -> u32 {
  u32(match self {
    :idle => rng.below(2)
    :quarters => refresh * rng.below(5) / 4
    :whole => refresh
    :light => rng.below(refresh)
    :near_full => refresh * rng.between(80, 120) / 100
    :heavy => rng.below(3 * refresh)
    :narrow_edge => max(0, one_of(edit rng, [0, 3, 4]) * refresh - rng.below(6))
    :slow => rng.below(20 * refresh)
    :hitch => rng.below(4_200 * refresh)
  })
}

fn any_cost(edit rng: Rng, among: Int) -> Cost { Cost.all[rng.below(among)] }

// Most of these are near the length at which the lanes start to cut a pause short, or beyond it.
fn any_pause(edit rng: Rng, refresh: Int) -> u32 {
  longest = Int(u32.max_value())
  near_limit = min(32_768 * refresh + rng.between(-refresh, refresh), longest)
  u32(one_of(edit rng, [near_limit, rng.below(near_limit), rng.below(longest), longest]))
}

fn any_frames(edit rng: Rng, count: Size, device: Device) -> List<Frame> {
  refresh = refresh_us(device.refresh_millihertz)
  scene_frames = one_of(edit rng, [2, 20, 100, 400, 100_000])
  frames_per_spike = one_of(edit rng, [10, 90, 500, 1_000_000])
  var cpu = Cost.idle, gpu = Cost.idle
  List.filled_by(count, at => {
    if at == 0 or rng.below(scene_frames) == 0 {
      among = if rng.chance(0.9) { 4 } else { Cost.all.size }
      cpu = any_cost(edit rng, among)
      gpu = if rng.chance(0.4) { :near_full } else { any_cost(edit rng, Cost.all.size) }
    }

    (for_cpu, for_gpu) = match rng.below(2 * frames_per_spike) {
      0 => (any_cost(edit rng, Cost.all.size), gpu)
      1 => (cpu, any_cost(edit rng, Cost.all.size))
      else => (cpu, gpu)
    }

    Frame { cpu_us: for_cpu.draw(edit rng, refresh), gpu_us: for_gpu.draw(edit rng, refresh) }
  })
}

// These are mostly up to `usual`, and may repeat.
fn any_values(edit rng: Rng, count: Size, low: Int, usual: Int, high: Int) -> List<Int> {
  List.filled_by(count, _ => match rng.below(12) {
    0 => low
    1 => high
    2 => rng.between(low, high)
    else => rng.between(low, usual)
  })
}

// Makes at most this many rules.
fn any_grid(edit rng: Rng, most: Int) -> Grid {
  var fields = List.filled_by(9, at => at), sizes = List<Size>.filled(9, 1), room = most
  rng.shuffle(edit fields)
  for field in fields {
    size = if field == 0 { 1 + rng.below(3) } else { one_of(edit rng, [1, 1, 2, 3, 5, 9, 33, 700]) }
    sizes[field] = min(size, room)
    room /= sizes[field]
  }

  (percentage, step) = (one_of(edit rng, [130, 130, 450]), one_of(edit rng, [8, 64]))
  patience = one_of(edit rng, [4, 30, 400])
  Grid {
    queue: any_values(edit rng, sizes[0], 1, 4, 4).map(it => QueueLength(it)),
    lowest: any_values(edit rng, sizes[1], 1, 64, 64).map(it => Scale(it)),
    smoothing: any_values(edit rng, sizes[2], 0, 8, 8).map(it => Smoothing(it)),
    drop_above: any_values(edit rng, sizes[3], 0, percentage, 65_535).map(it => u16(it)),
    drop_step: any_values(edit rng, sizes[4], 0, step, 64).map(it => Step(it)),
    miss_step: any_values(edit rng, sizes[5], 0, step, 64).map(it => Step(it)),
    raise_below: any_values(edit rng, sizes[6], 0, percentage, 65_535).map(it => u16(it)),
    raise_step: any_values(edit rng, sizes[7], 0, step, 64).map(it => Step(it)),
    patience: any_values(edit rng, sizes[8], 1, patience, 65_535).map(it => Patience(it)),
  }
}

// A grid, which may have holes and strays and be shuffled, or else unrelated rules.
fn any_rules(edit rng: Rng) -> List<Rule> {
  most = one_of(edit rng, [4, 70, 300, 1_000, 5_000, 30_000, 200_000])
  var rules = List<Rule>(), strays = rng.below(most / 4)
  if rng.below(6) > 0 {
    rules = any_grid(edit rng, most).rules()
    strays = one_of(edit rng, [0, 0, 0, 1, 3])
  }

  if rng.chance(0.3) { rules.retain(_ => rng.below(5) > 0) }
  for _ in 0..strays { rules.append(any_grid(edit rng, 1).rules()) }
  if rng.chance(0.4) { rng.shuffle(edit rules) }
  rules
}

fn any_limit(edit rng: Rng, usual: Int) -> Int? {
  if rng.chance(0.5) { return none }
  drawn = rng.below(usual)
  one_of(edit rng, [drawn, drawn, drawn, drawn, drawn, 0, Int.min_value(), Int.max_value()])
}

fn any_budget(edit rng: Rng, device: Device) -> Budget {
  Budget {
    most_repeats_per_1000: any_limit(edit rng, 2_000),
    most_pulsing_per_1000: any_limit(edit rng, 2_000),
    longest_delay_us: any_limit(edit rng, 8 * refresh_us(device.refresh_millihertz)),
    lowest_sharpness_percent: any_limit(edit rng, 101),
  }
}

fn any_step(edit rng: Rng, usual: Int) -> StepSize? {
  if rng.chance(0.25) { return none }
  drawn = 1 + rng.below(usual)
  StepSize(one_of(edit rng, [drawn, drawn, drawn, 1, 1, Int.max_value()]))
}

fn any_steps(edit rng: Rng, device: Device) -> Steps {
  Steps {
    repeats_per_1000: any_step(edit rng, 200),
    delay_us: any_step(edit rng, refresh_us(device.refresh_millihertz)),
    sharpness_percent: any_step(edit rng, 20),
  }
}
