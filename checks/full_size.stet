// Replays an hour of play under 4,096 rules, and checks a sample of the scores against
// the plain version.

import pacing { Device, Frame, Grid }
import random
import ./reference

const device = Device { refresh_millihertz: 59_940, feedback_delay_us: 30_000 }

const grid = Grid {
  queue: [1, 2, 3, 4],
  lowest: [16, 40],
  smoothing: [0, 3],
  drop_above: [70, 85, 95, 110],
  drop_step: [1, 6],
  miss_step: [0, 8],
  raise_below: [60, 90],
  raise_step: [1, 3],
  patience: [1, 4, 16, 64],
}

// The stride is odd, so that the sample has rules from every lane.
const sample_stride = 31

// The load wanders, and there's a hitch of up to five seconds about once in three minutes.
fn hour_of_play() -> List<Frame> {
  var rng = random.new(7), frames = List<Frame>(), load = 15_000
  for _ in 0..60 * 60 * 60 {
    load = (load + rng.between(-300, 300)).clamp(8_000, 26_000)
    cpu_us = u32(3_000 + rng.below(7_000) + hitch(edit rng))
    frames.push(Frame { cpu_us, gpu_us: u32(load + rng.below(2_000) + hitch(edit rng)) })
  }

  frames
}

fn hitch(edit rng: random.Rng) -> Int {
  if rng.below(20_000) == 0 { rng.below(5_000_000) } else { 0 }
}

fn main() -> u8 {
  traces = [hour_of_play()]
  rules = grid.rules()
  scores = pacing.try_rules(traces, device, rules).scores
  if reference.sample_agrees(scores, traces, device, rules, sample_stride) { 0 } else { 1 }
}
