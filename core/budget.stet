// The limits that a rule has to meet on each trace, and which of them a score breaks.

import ./rule { full_scale }
import ./score { Score, Sums }
import ./trace { Device, ticks_per_refresh }

// A figure that's exactly at its limit meets it. Any limit may be left out.
pub data Budget {
  most_repeats_per_1000: Int? = none,
  most_pulsing_per_1000: Int? = none,
  // These two are limits on the averages over a trace's frames.
  longest_delay_us: Int? = none,
  lowest_sharpness_percent: Int? = none,
}

// Which limits a rule breaks on one trace.
pub data Broken {
  repeats: Bool = false,
  pulsing: Bool = false,
  delay: Bool = false,
  sharpness: Bool = false,
}

pub fn Broken.is_any(self) -> Bool { @repeats or @pulsing or @delay or @sharpness }

// What the limits mean. Each average is compared with its limit by multiplying out, so nothing is
// rounded. A refresh is 16,384 ticks, and lasts 10^9 microseconds over the rate in millihertz.
pub spec fn limits_broken(budget: Budget, own: Sums, device: Device) -> Broken {
  Broken {
    repeats: budget.most_repeats_per_1000 is some(most) and 1_000 * own.repeats > most * own.frames,
    pulsing: budget.most_pulsing_per_1000 is some(most) and 1_000 * own.pulsing > most * own.frames,
    delay: budget.longest_delay_us is some(longest)
      and own.total_delay * 1_000_000_000
        > longest * own.frames * (16_384 * Int(device.refresh_millihertz)),
    sharpness: budget.lowest_sharpness_percent is some(lowest)
      and 100 * own.total_scale < lowest * own.frames * 64,
  }
}

// A budget as limits on one trace's totals, so that judging a rule takes just four comparisons.
pub type Allowance { most_repeats: i128, most_pulsing: i128, most_delay: i128, least_scale: i128 }

// No total is as far from zero as this.
const unlimited = i128.max_value()

pub fn Allowance.of(budget: Budget, frames: Size, device: Device) -> Allowance {
  claim never panics
  claim every own: Score {
    if own.frames == frames {
      result.broken_by(own) == limits_broken(budget, Sums.of(own), device)
    }
  }

  Allowance {
    most_repeats: most_count(budget.most_repeats_per_1000, frames),
    most_pulsing: most_count(budget.most_pulsing_per_1000, frames),
    most_delay: most_delay(budget.longest_delay_us, frames, device),
    least_scale: least_scale(budget.lowest_sharpness_percent, frames),
  }
}

pub fn Allowance.broken_by(self, own: Score) -> Broken {
  Broken {
    repeats: own.repeats > @most_repeats,
    pulsing: own.pulsing > @most_pulsing,
    delay: own.total_delay > @most_delay,
    sharpness: own.total_scale < @least_scale,
  }
}

fn most_count(per_1000: Int?, frames: Size) -> i128 {
  most = per_1000 else return unlimited
  (i128(most) * frames).floor_div(1_000)
}

fn most_delay(average_us: Int?, frames: Size, device: Device) -> i128 {
  longest = average_us else return unlimited
  billionths_per_us = ticks_per_refresh * Int(device.refresh_millihertz)

  // A product that's too large for an i128 is far beyond any total, on one side or the other.
  billionths = (i128(longest) * frames).checked_mul(billionths_per_us) else {
    return if longest > 0 { unlimited } else { -unlimited }
  }

  billionths.floor_div(1_000_000_000)
}

fn least_scale(percent: Int?, frames: Size) -> i128 {
  lowest = percent else return -unlimited
  (i128(lowest) * frames * full_scale + 99).floor_div(100)
}
