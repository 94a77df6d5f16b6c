// What a rule did to a trace, on the three measures, and how much it made the picture pulse.

import ./rule { full_scale }
import ./trace { Device, ticks_per_refresh }

// These are exact totals, so comparing two scores for the same frames involves no rounding.
pub data Score {
  frames: Int,
  // The refreshes that showed the same frame again, between the first frame's and the last's.
  repeats: Int,
  // The ticks from each frame's start, when it reads input, to its appearance.
  total_delay: Int,
  total_scale: Int,
  // The rises in scale from one frame to the next, in 64ths. Each undoes an earlier drop.
  pulsing: Int = 0,
}

pub const nothing = Score { frames: 0, repeats: 0, total_delay: 0, total_scale: 0 }

// A Score as the proofs see it, in numbers that have no limits.
pub spec data Sums {
  frames: Int = 0,
  repeats: Int = 0,
  total_delay: Int = 0,
  total_scale: Int = 0,
  pulsing: Int = 0,
}

pub spec fn Sums.of(score: Score) -> Sums {
  Score { frames, repeats, total_delay, total_scale, pulsing } = score
  Sums { frames, repeats, total_delay, total_scale, pulsing }
}

pub spec fn Sums.plus(self, other: Sums) -> Sums {
  Sums {
    frames: @frames + other.frames,
    repeats: @repeats + other.repeats,
    total_delay: @total_delay + other.total_delay,
    total_scale: @total_scale + other.total_scale,
    pulsing: @pulsing + other.pulsing,
  }
}

// Pulsing is never more than the total scale, so it gives no new reason to refuse a trial.
pub spec fn Sums.are_too_large(self) -> Bool {
  max(max(@frames, @repeats), max(@total_delay, @total_scale)) > Int.max_value()
}

pub spec fn Sums.are_counts(self) -> Bool {
  min(min(@frames, @repeats), min(@total_delay, @total_scale)) >= 0
    and 0 <= @pulsing <= @total_scale
}

pub fn Score.checked_add(self, other: Score) -> Score? {
  claim if Sums.of(other).are_counts() {
    exact = Sums.of(self).plus(Sums.of(other))
    (result is none) == (exact.are_too_large() or exact.pulsing > Int.max_value())
  }

  claim if result is some(sum) { Sums.of(sum) == Sums.of(self).plus(Sums.of(other)) }

  Score {
    frames: try @frames.checked_add(other.frames),
    repeats: try @repeats.checked_add(other.repeats),
    total_delay: try @total_delay.checked_add(other.total_delay),
    total_scale: try @total_scale.checked_add(other.total_scale),
    pulsing: try @pulsing.checked_add(other.pulsing),
  }
}

pub fn Score.average_delay_ms(self, device: Device) -> F64 {
  refreshes = F64(@total_delay) / F64(ticks_per_refresh) / F64(@frames)
  refreshes * 1_000_000.0 / F64(device.refresh_millihertz)
}

// The average frame's width, as a fraction of the display's.
pub fn Score.average_sharpness(self) -> F64 { F64(@total_scale) / F64(full_scale) / F64(@frames) }
