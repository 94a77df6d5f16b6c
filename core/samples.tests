// Generates traces and rules that are close to real ones, so that queues fill, rules act and times
// tie. The generated values of their own types seldom do any of that.

import sim
import ./grid { Grid }
import ./rule { Rule, Scale, Smoothing, Step }
import ./trace { Device, Frame, Trace }

pub fn any_device() -> Device {
  Device {
    refresh_millihertz: sim.one_of([62_500, 62_500, 59_940, 30_000, 144_000]),
    feedback_delay_us: u32(sim.one_of([0, 1, 4_000, 16_000, 32_000, Sim.below(150_000)])),
  }
}

// At 62.5 Hz, a multiple of 4 ms is a whole number of quarter refreshes, which makes ties common.
fn any_cost() -> u32 {
  match Sim.below(20) {
    0 => u32(Sim.below(3_000_000))
    1..=10 => u32(4_000 * Sim.below(6))
    else => u32(Sim.below(20_000))
  }
}

pub fn any_frames(count: Size) -> List<Frame> {
  List.filled_by(count, _ => Frame { cpu_us: any_cost() / 2, gpu_us: any_cost() })
}

// Scenes of steady or noisy play, from idle to four refreshes a frame, with a rare hitch. Unlike
// any_frames, these have long runs that fit the narrow lanes.
pub fn any_play(count: Size, device: Device) -> List<Frame> {
  refresh_us = 1_000_000_000 / Int(device.refresh_millihertz)
  var cpu = 0, gpu = 0, noise = 1, step = 1, frames = List<Frame>()
  for at in 0..count {
    if at == 0 or Sim.below(25) == 0 {
      cpu = sim.one_of([0, 1, 4, 4, 8, 8, 15, 16])
      gpu = sim.one_of([0, 4, 8, 12, 14, 16, 20, 24, Sim.below(32), Sim.below(48)])
      (noise, step) = sim.one_of([(1, 1), (4, 1), (4, 4), (2, 16)])
    }

    cpu_us = max(cpu - Sim.below(noise), Int(cpu > 0)) * refresh_us / 16
    gpu_us = (gpu + step * Sim.below(noise)) * refresh_us / 16
    frames.push(match Sim.below(200) {
      0 => Frame { cpu_us: u32(refresh_us + Sim.below(3 * refresh_us)), gpu_us: u32(gpu_us) }
      1 => Frame { cpu_us: u32(cpu_us), gpu_us: u32(Sim.below(sim.one_of([5, 100]) * refresh_us)) }
      else => Frame { cpu_us: u32(cpu_us), gpu_us: u32(gpu_us) }
    })
  }

  frames
}

pub fn any_trace(count: Size) -> Trace { Trace.new(any_frames(count), any_device()) }

pub fn any_rule() -> Rule {
  Rule {
    queue: 1 + Sim.below(4),
    lowest: sim.one_of([1, 32, 64, 1 + Sim.below(64)]),
    smoothing: sim.one_of([0, 0, 1, Sim.below(9)]),
    drop_above: any_percentage(),
    drop_step: any_step(),
    miss_step: any_step(),
    raise_below: any_percentage(),
    raise_step: any_step(),
    patience: u16(sim.one_of([1, 2, 1 + Sim.below(8), 65_535])),
  }
}

pub fn any_rules(count: Size) -> List<Rule> { List.filled_by(count, _ => any_rule()) }

// A grid with one queue length, at least 16 ways to drop, and 12 or 36 ways to rise.
pub fn any_grid() -> Grid {
  Grid {
    queue: [1 + Sim.below(4)],
    lowest: two_of<Scale>([1, 32, 40, 48, 56, 63, 64]),
    miss_step: two_of<Step>([0, 1, 4, 8, 64]),
    drop_step: two_of<Step>([0, 1, 2, 8, 64]),
    drop_above: two_of<u16>([0, 50, 75, 90, 100, 125, 399, 400, 900]),
    smoothing: two_of<Smoothing>([0, 1, 3, 8]),
    raise_below: if Sim.below(4) == 0 { [0, 60, 110] } else { [75] },
    raise_step: two_of<Step>([0, 1, 4, 64]),
    patience: [1, 3, 20],
  }
}

fn two_of<T: Copy>(values: [T]) -> List<T> {
  first = Sim.below(values.size)
  [values[first], values[(first + 1 + Sim.below(values.size - 1)) % values.size]]
}

fn any_percentage() -> u16 { u16(sim.one_of([0, 50, 75, 100, Sim.below(150), 65_535])) }
fn any_step() -> Int { sim.one_of([0, 1, 4, Sim.below(65)]) }
