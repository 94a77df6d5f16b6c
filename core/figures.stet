// The three figures on which one rule is compared with another.

import ./rule { full_scale }
import ./score { Score }
import ./trace { Device, ticks_per_refresh }

pub type StepSize = Int where it >= 1

// Each figure is rounded down to a multiple of its step. A measure with no step stays exact.
pub data Steps {
  repeats_per_1000: StepSize? = none,
  // These two are steps for the averages over all the frames.
  delay_us: StepSize? = none,
  sharpness_percent: StepSize? = none,
}

// These only compare with figures that were worked out in the same way, for the same frames.
pub data Figures { repeats: Int, delay: Int, sharpness: Int }

// Over the same frames, totals are in the same order as averages, and need no rounding.
pub fn Figures.exact(score: Score) -> Figures {
  Figures { repeats: score.repeats, delay: score.total_delay, sharpness: score.total_scale }
}

pub fn Figures.rounded(score: Score, steps: Steps, device: Device) -> Figures {
  require score.frames > 0

  claim result.repeats == rounded_repeats(score, steps)
  claim result.delay == rounded_delay(score, steps, device)
  claim result.sharpness == rounded_sharpness(score, steps)

  // A refresh lasts 10^9 microseconds over the rate in millihertz.
  frames = i128(score.frames)
  per_delay = frames * ticks_per_refresh * device.refresh_millihertz
  Figures {
    repeats: figure(score.repeats, 1_000, frames, steps.repeats_per_1000),
    delay: figure(score.total_delay, 1_000_000_000, per_delay, steps.delay_us),
    sharpness: figure(score.total_scale, 100, frames * full_scale, steps.sharpness_percent),
  }
}

// The result fits in an Int, since it's an average, and no frame lasts even 2^40 refreshes.
fn figure(total: Int, times: u32, per: i128, step: StepSize?) -> Int {
  size = step else return total

  // The step is applied last, as its product with `per` might not fit in an i128.
  whole = (i128(total) * times).floor_div(per)
  Int(whole - whole.floor_mod(size))
}

// What the steps mean. This is written apart from the code, so that one slip can't change both.
pub spec fn is_no_worse(a: Score, b: Score, steps: Steps, device: Device) -> Bool {
  rounded_repeats(a, steps) <= rounded_repeats(b, steps)
    and rounded_delay(a, steps, device) <= rounded_delay(b, steps, device)
    and rounded_sharpness(a, steps) >= rounded_sharpness(b, steps)
}

// Rounding can hide an advantage, but never turns it around.
pub proof fn rounding_keeps_order(a: Score, b: Score, steps: Steps, device: Device) {
  require a.frames == b.frames
  claim if a.repeats <= b.repeats
      and a.total_delay <= b.total_delay
      and a.total_scale >= b.total_scale {
    is_no_worse(a, b, steps, device)
  }

  if steps.delay_us is some(step) {
    per = a.frames * 16_384 * Int(device.refresh_millihertz)
    round_down_keeps_order(1_000_000_000 * a.total_delay, 1_000_000_000 * b.total_delay, per, step)
  }
}

proof fn round_down_keeps_order(less: Int, more: Int, per: Int, step: StepSize) {
  claim if less <= more { round_down(less, per, step) <= round_down(more, per, step) }
}

spec fn rounded_repeats(own: Score, steps: Steps) -> Int {
  step = steps.repeats_per_1000 else return own.repeats
  round_down(1_000 * own.repeats, own.frames, step)
}

spec fn rounded_delay(own: Score, steps: Steps, device: Device) -> Int {
  step = steps.delay_us else return own.total_delay
  per = own.frames * 16_384 * Int(device.refresh_millihertz)
  round_down(1_000_000_000 * own.total_delay, per, step)
}

spec fn rounded_sharpness(own: Score, steps: Steps) -> Int {
  step = steps.sharpness_percent else return own.total_scale
  round_down(100 * own.total_scale, 64 * own.frames, step)
}

// The greatest multiple of the step that's at most `amount` over `per`.
spec fn round_down(amount: Int, per: Int, step: StepSize) -> Int {
  claim if per > 0 {
    result * per <= amount < (result + step) * per and result % step == 0
  }

  if per > 0 { amount.floor_div(per).floor_div(step) * step } else { 0 }
}
