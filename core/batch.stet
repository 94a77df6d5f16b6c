// What goes into a replay of many rules side by side, one in each SIMD lane, and what comes out.

import ./rule { QueueLength, Rule, Step, max_queue }
import ./trace { Ticks, ticks_per_refresh }

// This is several vectors, so that the processor has other work while one waits on a multiply.
pub const lanes = 64

// Each refresh of feedback delay is one more recent frame for the lanes to remember.
pub const max_delay_refreshes = 60
pub const max_window = max_queue + max_delay_refreshes

// A trace is replayed a stretch at a time, and a stretch's totals have to fit a Tally.
pub const max_stretch_frames = 255

pub type Row = [u16; lanes]

pub inline fn row_of(item: fn(Int) -> u16) -> Row {
  var row: Row = [0; lanes]
  for k in 0..lanes { row[k] = item(k) }
  row
}

// Between stretches, a lane's state is packed into a few words. This holds one of them for each
// lane.
pub type Words = [u64; lanes]

// What all the lanes have in common. The rules in a batch have one queue length, so that they all
// wait on the same earlier frame.
pub data Pipeline {
  queue: QueueLength,
  feedback_delay: Int where 0 <= it <= max_delay_refreshes * ticks_per_refresh,
}

// A frame starts after the one `queue` before it has appeared, and each frame before that one was
// drawn at least a refresh earlier. So the report from this many frames ago has always arrived.
pub fn Pipeline.window(self) -> Int { @queue + @feedback_delay.ceil_div(ticks_per_refresh) }

// A rule's other fields are packed into two words, with its percentages turned into ticks. One word
// says how it drops, and the other how it rises.
pub fn drop_word(rule: Rule) -> u64 {
  u64(highest_load_within(rule.drop_above))
    | (u64(rule.lowest) << 32)
    | (u64(rule.drop_step) << 40)
    | (u64(rule.miss_step) << 48)
}

pub fn rise_word(rule: Rule) -> u64 {
  u64((Int(rule.raise_below) * ticks_per_refresh).ceil_div(100))
    | (u64(rule.smoothing) << 32)
    | (u64(rule.raise_step) << 40)
    | (u64(rule.patience) << 48)
}

pub fn highest_load_within(percentage: u16) -> Ticks { Int(percentage) * ticks_per_refresh / 100 }

// Each lane's two words, and the largest drop_step of any rule that may copy a lane's results.
pub data Settings { drops: Words = [0; lanes], rises: Words = [0; lanes], largest_drop_step: Step }

pub inline fn Settings.drop_above(self, lane: Int) -> u32 { u32.wrap(@drops[lane]) }
pub inline fn Settings.lowest(self, lane: Int) -> u8 { u8.wrap(@drops[lane] >> 32) }
pub inline fn Settings.drop_step(self, lane: Int) -> u8 { u8.wrap(@drops[lane] >> 40) }
pub inline fn Settings.miss_step(self, lane: Int) -> u8 { u8.wrap(@drops[lane] >> 48) }
pub inline fn Settings.raise_below(self, lane: Int) -> u32 { u32.wrap(@rises[lane]) }
pub inline fn Settings.smoothing(self, lane: Int) -> u8 { u8.wrap(@rises[lane] >> 32) }
pub inline fn Settings.raise_step(self, lane: Int) -> u8 { u8.wrap(@rises[lane] >> 40) }
pub inline fn Settings.patience(self, lane: Int) -> u16 { u16(@rises[lane] >> 48) }

// Each lane's totals for one stretch, and the extremes that its rule reached. A load that's too
// high for a u16 is given as the highest that fits. One may be left out if its frame missed,
// and the lane's miss_step is at least the largest drop_step.
pub data Tally {
  repeats: Row = [0; lanes],
  scale: Row = [0; lanes],
  // The narrow lanes count delay in refreshes, and the wide ones in ticks.
  delay_refreshes: Row = [0; lanes],
  delay_ticks: [u32; lanes] = [0; lanes],
  lowest_scale: Row = [0; lanes],
  highest_load: Row = [0; lanes],
}
