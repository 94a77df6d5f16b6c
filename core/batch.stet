// What goes into a replay of many rules side by side, one in each SIMD lane, and what comes out.

import ./capacity { max_delay_ticks }
import ./policy { Policy }
import ./rule { QueueLength, Rule, Step }
import ./trace { Ticks, ticks_per_refresh }

// This is several vectors, so that the processor has other work while one waits on a multiply.
pub const lanes = 64

pub type Row = [u16; lanes]

pub inline fn row_of(item: fn(Int) -> u16) -> Row {
  var row: Row = [0; lanes]
  for k in 0..lanes { row[k] = item(k) }
  row
}

// Between stretches, a lane's state is packed into a few words. This holds one of them for each
// lane.
pub type Words = [u64; lanes]

pub spec fn state_in(packed: [Words], lane: Int) -> [u64] {
  opaque

  require 0 <= lane < lanes
  claim result.size == packed.size and every at in 0..packed.size { result[at] == packed[at][lane] }

  packed.map(words => words[lane])
}

// What all the lanes have in common. The rules in a batch have one queue length, so that they all
// wait on the same earlier frame.
pub data Pipeline { queue: QueueLength, feedback_delay: Int where 0 <= it <= max_delay_ticks }

// A frame starts after the one `queue` before it has appeared, and each frame before that one was
// drawn at least a refresh earlier. So the report from this many frames ago has always arrived.
pub fn Pipeline.window(self) -> Int { @queue + @feedback_delay.ceil_div(ticks_per_refresh) }

// A rule's other fields are packed into two words, with its percentages turned into ticks. One word
// says how it drops, and the other how it rises.
pub fn drop_word(rule: Rule) -> u64 {
  u64(highest_load_within(rule.drop_above))
    | (u64(rule.lowest) << 32)
    | (u64(rule.drop_step) << 40)
    | (u64(rule.miss_step) << 48)
}

pub fn rise_word(rule: Rule) -> u64 {
  u64((Int(rule.raise_below) * ticks_per_refresh).ceil_div(100))
    | (u64(rule.smoothing) << 32)
    | (u64(rule.raise_step) << 40)
    | (u64(rule.patience) << 48)
}

// Two words hold this policy, where a Settings looks for its fields.
pub spec fn hold(drop: u64, rise: u64, policy: Policy) -> Bool {
  u32.wrap(drop) == policy.drop_above
    and u8.wrap(drop >> 32) == policy.lowest
    and u8.wrap(drop >> 40) == policy.drop_step
    and u8.wrap(drop >> 48) == policy.miss_step
    and holds_rise(rise, policy)
}

pub spec fn holds_rise(rise: u64, policy: Policy) -> Bool {
  u32.wrap(rise) == policy.raise_below
    and u8.wrap(rise >> 32) == policy.smoothing
    and u8.wrap(rise >> 40) == policy.raise_step
    and rise >> 48 == policy.patience
}

// The policy that two words hold, if they hold one.
pub spec fn policy_in(drop: u64, rise: u64) -> Policy {
  Policy {
    drop_above: min(Int(u32.wrap(drop)), (1 << 24) - 1),
    lowest: Int(u8.wrap(drop >> 32)).clamp(1, 64),
    drop_step: min(Int(u8.wrap(drop >> 40)), 64),
    miss_step: min(Int(u8.wrap(drop >> 48)), 64),
    raise_below: min(Int(u32.wrap(rise)), (1 << 24) - 1),
    smoothing: min(Int(u8.wrap(rise >> 32)), 8),
    raise_step: min(Int(u8.wrap(rise >> 40)), 64),
    patience: max(u16(rise >> 48), 1),
  }
}

pub proof fn words_hold_their_rule(rule: Rule) {
  claim hold(drop_word(rule), rise_word(rule), Policy.of(rule))
  claim policy_in(drop_word(rule), rise_word(rule)) == Policy.of(rule)
}

pub fn highest_load_within(percentage: u16) -> Ticks { Int(percentage) * ticks_per_refresh / 100 }

// Each lane's two words, and the largest drop_step of any rule that may copy a lane's results.
pub data Settings { drops: Words = [0; lanes], rises: Words = [0; lanes], largest_drop_step: Step }

pub inline fn Settings.drop_above(self, lane: Int) -> u32 { u32.wrap(@drops[lane]) }
pub inline fn Settings.lowest(self, lane: Int) -> u8 { u8.wrap(@drops[lane] >> 32) }
pub inline fn Settings.drop_step(self, lane: Int) -> u8 { u8.wrap(@drops[lane] >> 40) }
pub inline fn Settings.miss_step(self, lane: Int) -> u8 { u8.wrap(@drops[lane] >> 48) }
pub inline fn Settings.raise_below(self, lane: Int) -> u32 { u32.wrap(@rises[lane]) }
pub inline fn Settings.smoothing(self, lane: Int) -> u8 { u8.wrap(@rises[lane] >> 32) }
pub inline fn Settings.raise_step(self, lane: Int) -> u8 { u8.wrap(@rises[lane] >> 40) }
pub inline fn Settings.patience(self, lane: Int) -> u16 { u16(@rises[lane] >> 48) }

pub spec fn Settings.policy(self, lane: Int) -> Policy {
  opaque

  require 0 <= lane < lanes

  policy_in(@drops[lane], @rises[lane])
}

pub spec fn Settings.has_rule(self, lane: Int) -> Bool {
  require 0 <= lane < lanes

  hold(@drops[lane], @rises[lane], @policy(lane))
}

// Each lane's totals for one stretch, and the extremes that its rule reached. A load that's too
// high for a u16 is given as the highest that fits. One may be left out if its frame missed,
// and the lane's miss_step is at least the largest drop_step.
pub data Tally {
  repeats: Row = [0; lanes],
  scale: Row = [0; lanes],
  pulsing: Row = [0; lanes],
  // The narrow lanes count delay in refreshes, and the wide ones in ticks.
  delay_refreshes: Row = [0; lanes],
  delay_ticks: [u32; lanes] = [0; lanes],
  lowest_scale: Row = [0; lanes],
  highest_load: Row = [0; lanes],
}
