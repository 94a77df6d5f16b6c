import ./fixtures { at_62_5_hz, pulser }

fn steps_of(size: StepSize) -> Steps {
  Steps { repeats_per_1000: size, delay_us: size, sharpness_percent: size }
}

expect Figures.rounded(pulser, Steps {}, at_62_5_hz) == Figures.exact(pulser)

test "a figure that's exactly a multiple stays there, and one less in its total falls a step" {
  steps = Steps { repeats_per_1000: 125, delay_us: 1_000, sharpness_percent: 25 }
  own = Score { ..pulser, total_scale: 384 }
  less = Score { frames: 8, repeats: 2, total_delay: own.total_delay - 1, total_scale: 383 }
  expect Figures.rounded(own, steps, at_62_5_hz)
    == Figures { repeats: 375, delay: 24_000, sharpness: 75 }
  expect Figures.rounded(less, steps, at_62_5_hz)
    == Figures { repeats: 250, delay: 23_000, sharpness: 50 }
}

test "a step of 1 drops a figure's fraction" {
  // These come to 666.7 for each 1,000 frames, 16,683.35 microseconds and 99.48%.
  own = Score { frames: 3, repeats: 2, total_delay: 49_152, total_scale: 191 }
  expect Figures.rounded(own, steps_of(1), Device { ..at_62_5_hz, refresh_millihertz: 59_940 })
    == Figures { repeats: 666, delay: 16_683, sharpness: 99 }
}

test "the largest totals, rates and steps don't overflow" {
  most = Int.max_value()
  (rate, delay) = each((1_000, 127_999_999), (0xffff_ffff, 29))
  on = Device { ..at_62_5_hz, refresh_millihertz: u32(rate) }
  own = Score { frames: 1 << 42, repeats: most, total_delay: most, total_scale: 1 << 48 }
  expect Figures.rounded(own, steps_of(1), on)
    == Figures { repeats: 2_097_151_999, delay, sharpness: 100 }
  expect Figures.rounded(own, steps_of(most), on) == Figures { repeats: 0, delay: 0, sharpness: 0 }
}
