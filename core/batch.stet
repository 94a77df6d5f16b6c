// What goes into a replay of many rules side by side, one in each SIMD lane, and what comes out.

import ./rule { QueueLength, Rule, max_queue }
import ./trace { Ticks, ticks_per_refresh }

// This is several vectors, so that the processor has other work while one waits on a multiply.
pub const lanes = 64

// Each refresh of feedback delay is one more recent frame for the lanes to remember.
pub const max_delay_refreshes = 60
pub const max_window = max_queue + max_delay_refreshes

// A trace is replayed a stretch at a time, and a stretch's totals have to fit a Tally.
pub const max_stretch_frames = 255

pub type Row = [u16; lanes]

// Between stretches, a lane's state is packed into a few words. This holds one of them for each
// lane.
pub type Words = [u64; lanes]

// What all the lanes have in common. The rules in a batch have one queue length, so that they all
// wait on the same earlier frame.
pub data Pipeline {
  queue: QueueLength,
  feedback_delay: Int where 0 <= it <= max_delay_refreshes * ticks_per_refresh,
}

// A frame starts after the one `queue` before it has appeared, and each frame before that one was
// drawn at least a refresh earlier. So the report from this many frames ago has always arrived.
pub fn Pipeline.window(self) -> Int { @queue + @feedback_delay.ceil_div(ticks_per_refresh) }

// A rule's other fields, with its percentages turned into ticks.
pub data Setting {
  drop_above: u32,
  raise_below: u32,
  patience: u16,
  smoothing: u8,
  lowest: u8,
  drop_step: u8,
  miss_step: u8,
  raise_step: u8,
}

pub fn Setting.of(rule: Rule) -> Setting {
  Setting {
    drop_above: u32(highest_load_within(rule.drop_above)),
    raise_below: u32((Int(rule.raise_below) * ticks_per_refresh).ceil_div(100)),
    patience: rule.patience,
    smoothing: u8(rule.smoothing),
    lowest: u8(rule.lowest),
    drop_step: u8(rule.drop_step),
    miss_step: u8(rule.miss_step),
    raise_step: u8(rule.raise_step),
  }
}

pub fn highest_load_within(percentage: u16) -> Ticks { Int(percentage) * ticks_per_refresh / 100 }

// A Setting for each lane.
pub data Settings {
  drop_above: [u32; lanes] = [0; lanes],
  raise_below: [u32; lanes] = [0; lanes],
  patience: Row = [0; lanes],
  smoothing: [u8; lanes] = [0; lanes],
  lowest: [u8; lanes] = [0; lanes],
  drop_step: [u8; lanes] = [0; lanes],
  miss_step: [u8; lanes] = [0; lanes],
  raise_step: [u8; lanes] = [0; lanes],
}

pub inline fn Settings.put(edit self, lane: Int, setting: Setting) {
  @drop_above[lane] = setting.drop_above
  @raise_below[lane] = setting.raise_below
  @patience[lane] = setting.patience
  @smoothing[lane] = setting.smoothing
  @lowest[lane] = setting.lowest
  @drop_step[lane] = setting.drop_step
  @miss_step[lane] = setting.miss_step
  @raise_step[lane] = setting.raise_step
}

// Each lane's totals for one stretch, and the extremes that its rule reached. A load that's too
// high for a u16 is given as the highest that fits.
pub data Tally {
  repeats: Row = [0; lanes],
  scale: Row = [0; lanes],
  delay: [u32; lanes] = [0; lanes],
  lowest_scale: Row = [0; lanes],
  highest_load: Row = [0; lanes],
}
