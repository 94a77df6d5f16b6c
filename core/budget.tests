import ./fixtures { at_62_5_hz, pulser }

fn judge(own: Score, budget: Budget, on: Device = at_62_5_hz) -> Broken {
  Allowance.of(budget, own.frames, on).broken_by(own)
}

fn budget_of(repeats: Int, pulsing: Int, delay_us: Int, sharpness: Int) -> Budget {
  Budget {
    most_repeats_per_1000: repeats,
    most_pulsing_per_1000: pulsing,
    longest_delay_us: delay_us,
    lowest_sharpness_percent: sharpness,
  }
}

expect judge(pulser, Budget {}) == Broken {}

test "a figure that's exactly at its limit meets it, and one more in its total doesn't" {
  (own, budget) = (Score { ..pulser, total_scale: 384 }, budget_of(375, 3_000, 24_000, 75))
  expect not judge(own, budget).is_any()
  expect judge(Score { ..own, repeats: 4 }, budget) == Broken { repeats: true }
  expect judge(Score { ..own, pulsing: 25 }, budget) == Broken { pulsing: true }
  expect judge(Score { ..own, total_delay: own.total_delay + 1 }, budget) == Broken { delay: true }
  expect judge(Score { ..own, total_scale: 383 }, budget) == Broken { sharpness: true }
}

test "an average that's a fraction past its limit breaks it" {
  // These come to 333.3 for each 1,000 frames, 16,683.35 microseconds and 99.48%.
  at_59_94_hz = Device { ..at_62_5_hz, refresh_millihertz: 59_940 }
  own = Score { frames: 3, repeats: 1, total_delay: 49_152, total_scale: 191, pulsing: 1 }
  expect judge(own, budget_of(334, 334, 16_684, 99), at_59_94_hz) == Broken {}
  expect judge(own, budget_of(333, 333, 16_683, 100), at_59_94_hz)
    == Broken { repeats: true, pulsing: true, delay: true, sharpness: true }
}

test "the largest and smallest limits don't overflow" {
  (most, least) = (Int.max_value(), Int.min_value())
  on = Device { ..at_62_5_hz, refresh_millihertz: each(1_000, u32.max_value()) }
  own = Score { frames: 1 << 42, repeats: most, total_delay: most, total_scale: 1 << 48 }
  expect judge(own, budget_of(most, most, most, least), on) == Broken {}
  expect judge(own, budget_of(least, least, least, most), on)
    == Broken { repeats: true, pulsing: true, delay: true, sharpness: true }
}
