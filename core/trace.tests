const at_60_hz = Device { refresh_millihertz: 60_000, feedback_delay_us: 0 }

test "a refresh at 60 Hz has room for 16,666 microseconds and no more" {
  expect at_60_hz.ticks(16_666) <= ticks_per_refresh
  expect at_60_hz.ticks(16_667) > ticks_per_refresh
}

test "refreshes at 59.94 Hz don't drift" {
  device = Device { ..at_60_hz, refresh_millihertz: 59_940 }
  expect device.ticks(1_000_000_000) == 59_940 * ticks_per_refresh
}

test "the longest time at the highest rate fits" {
  device = Device { ..at_60_hz, refresh_millihertz: u32.max_value() }
  expect device.ticks(u32.max_value()) == 302_231_454_762_920
}

test "a trace holds its frames and its delay in ticks" {
  device = Device { refresh_millihertz: 50_000, feedback_delay_us: 40_000 }
  trace = Trace.new([Frame { cpu_us: 5_000, gpu_us: 10_000 }], device)
  expect trace.work == [Work { cpu: 4_096, gpu: 8_192 }]
  expect trace.feedback_delay == 2 * ticks_per_refresh
}

expect Trace.new([], at_60_hz) fails :no_frames

test "a trace whose totals could overflow is refused" {
  device = Device { ..at_60_hz, refresh_millihertz: u32.max_value() }
  frame = Frame { cpu_us: u32.max_value(), gpu_us: u32.max_value() }
  expect Trace.new(List.filled(119, frame), device).work.size == 119
  expect Trace.new(List.filled(120, frame), device) fails :too_long
}
