import sim
import ./core/samples { any_device, any_frames, any_rule }

const at_60_hz = Device { refresh_millihertz: 60_000, feedback_delay_us: 20_000 }

fn steady(count: Size, gpu_us: u32) -> List<Frame> {
  List.filled(count, Frame { cpu_us: 5_000, gpu_us })
}

test "in a heavy scene, a rule trades sharpness for fewer repeats" {
  rules = [Rule { lowest: 64 }, Rule {}]
  outcome = try_rules([steady(600, 20_000)], at_60_hz, rules)
  [fixed, dynamic] = outcome.scores else panic("there are two rules")

  // 600 frames of 20 ms take 720 refreshes.
  expect fixed.repeats == 120 and fixed.average_sharpness() == 1.0

  // The other rule misses once before its first report. It then settles where the load is from 80%
  // to 95% of a refresh, which is at scales 53 to 56.
  expect dynamic.repeats == 1 and 53.0 <= dynamic.average_sharpness() * 64.0 <= 56.0
  expect outcome.kept == [0, 1]
}

test "a rule that blurs for nothing is kept only if ties are" {
  rules = [Rule { drop_above: 10 }, Rule {}]
  expect try_rules([steady(100, 5_000)], at_60_hz, rules).kept == [0, 1]
  expect try_rules([steady(100, 5_000)], at_60_hz, rules, ties: :drop).kept == [1]
}

test "scores are the timelines' totals, and just the unbeaten rules are kept" (size: u8) {
  device = any_device()
  traces = List.filled_by(1 + Sim.below(3), _ => any_frames(1 + size % 30))
  rules = List.filled_by(Sim.below(12), _ => any_rule())
  outcome = try_rules(traces, device, rules)
  expect outcome.scores.size == rules.size
  for at, chosen in rules {
    runs = traces.map(frames => timeline(frames, device, chosen))
    timings = runs.flatten()
    own = outcome.scores[at]
    expect own == Score {
      frames: timings.size,
      repeats: runs.sum(run => run[run.size - 1].refresh - run[0].refresh + 1 - run.size),
      total_delay: timings.sum(it => it.refresh * ticks_per_refresh - it.start),
      total_scale: timings.sum(it => it.report.scale),
    }

    expect outcome.kept.has(at) != outcome.scores.any(other => {
      other.repeats < own.repeats
        and other.total_delay < own.total_delay
        and other.total_scale > own.total_scale
    })
  }
}

test "the averages are over every frame of every trace" (size: u8) {
  (device, chosen) = (any_device(), any_rule())
  traces = List.filled_by(1 + Sim.below(3), _ => any_frames(1 + Sim.below(1 + size % 30)))
  timings = traces.flat_map(frames => timeline(frames, device, chosen))
  refresh_ms = 1_000.0 / (F64(device.refresh_millihertz) / 1_000.0)
  var delay_ms = 0.0, sharpness = 0.0
  for timing in timings {
    delay_ms += refresh_ms * (F64(timing.refresh) - F64(timing.start) / 16_384.0)
    sharpness += F64(timing.report.scale) / 64.0
  }

  own = try_rules(traces, device, [chosen]).scores[0]
  expect (own.average_delay_ms(device) - delay_ms / F64(timings.size)).abs() < 1e-9
  expect own.average_sharpness() == sharpness / F64(timings.size)
}

// NOTES.md asks the owner about the rounding that these two tests show.
test "work that just fills a refresh misses it, unless it's a whole number of ticks" {
  at_50_hz = Device { refresh_millihertz: 50_000, feedback_delay_us: 0 }
  (cpu_us, gpu_us, repeats) = each((5_000, 15_000, 0), (4_000, 16_000, 99), (4_000, 15_998, 0))
  frames = List.filled(100, Frame { cpu_us: u32(cpu_us), gpu_us: u32(gpu_us) })
  expect try_rules([frames], at_50_hz, [Rule { queue: 1, lowest: 64 }]).scores[0].repeats == repeats
}

test "the most smoothing hides a steady load that's 1.5% over the threshold, but not 1.6%" {
  (gpu_us, scale) = each((16_083, 64), (16_100, 60))
  timings = timeline(steady(3_000, u32(gpu_us)), at_60_hz, Rule { smoothing: 8 })
  expect timings[2_999].report.scale == scale
}

test "a refresh finds its frame in a timeline" {
  timings = timeline(steady(3, 20_000), at_60_hz, Rule { queue: 1, lowest: 64 })
  expect [1, 2, 3, 4].map(refresh => frame_at(timings, refresh)) == [none, 0, 0, 1]
}

expect try_rules([steady(1, 0)], at_60_hz, []) == Outcome { scores: [], kept: [] }
expect try_rules([], at_60_hz, [Rule {}]) fails :no_frames
expect try_rules([steady(1, 0), []], at_60_hz, [Rule {}]) fails :no_frames
expect timeline([], at_60_hz, Rule {}) fails :no_frames

test "traces whose totals would overflow are refused" {
  device = Device { ..at_60_hz, refresh_millihertz: u32.max_value() }
  traces = List.filled(40, steady(230, u32.max_value()))
  expect try_rules(traces, device, [Rule { queue: 4, lowest: 64 }]) fails :too_long
}
