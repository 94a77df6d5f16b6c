import sim
import ./plain
import ./samples { any_device, any_frames, any_grid, any_play, any_rules }
import ./score { Score }

// These are the whole numbers nearest to a score's figures that it still meets.
fn tightest_for(own: Score, device: Device) -> Budget {
  ticks_per_1000_seconds = 16_384 * Int(device.refresh_millihertz)
  Budget {
    most_repeats_per_1000: (1_000 * own.repeats).ceil_div(own.frames),
    most_pulsing_per_1000: (1_000 * own.pulsing).ceil_div(own.frames),
    longest_delay_us: own.total_delay.mul_div(
      1_000_000_000,
      own.frames * ticks_per_1000_seconds,
      :ceiling,
    ),
    lowest_sharpness_percent: 100 * own.total_scale / (64 * own.frames),
  }
}

fn near(limit: Int?) -> Int? {
  if Sim.below(3) == 0 { none } else { limit.map(it => it + Sim.below(3) - 1) }
}

fn is_below(a: Int?, b: Int?) -> Bool { a is some(x) and b is some(y) and x < y }

// Draws a budget near one of the scores, and checks the verdicts against a table of them all.
fn expect_right_verdicts(traces: [List<Frame>], device: Device, rules: [Rule]) {
  table = traces.map(frames => {
    plain.scores([frames], device, rules).map(own => tightest_for(own, device))
  })

  sample = table[Sim.below(traces.size)][Sim.below(rules.size)]
  budget = Budget {
    most_repeats_per_1000: near(sample.most_repeats_per_1000),
    most_pulsing_per_1000: near(sample.most_pulsing_per_1000),
    longest_delay_us: near(sample.longest_delay_us),
    lowest_sharpness_percent: near(sample.lowest_sharpness_percent),
  }

  broken = table.map(row => row.map(needed => Broken {
    repeats: is_below(budget.most_repeats_per_1000, needed.most_repeats_per_1000),
    pulsing: is_below(budget.most_pulsing_per_1000, needed.most_pulsing_per_1000),
    delay: is_below(budget.longest_delay_us, needed.longest_delay_us),
    sharpness: is_below(needed.lowest_sharpness_percent, budget.lowest_sharpness_percent),
  }))

  verdicts = judge(traces, device, rules, budget)
  expect verdicts.rules_meeting == broken.map(row => Size(row.count(it => it == Broken {})))
  expect verdicts.breaches == List.filled_by(rules.size, number => {
    first = broken.find_where(row => row[number] != Broken {})
    first.map(at => Breach { trace: at, broken: broken[at][number] })
  })
}

test "the verdicts are right with any number of traces" (count: u8) {
  traces = List.filled_by(1 + count % 80, _ => any_frames(1 + Sim.below(6)))
  expect_right_verdicts(traces, any_device(), any_rules(1 + Sim.below(4)))
}

test "they're right for rules that share replays" (_seed: u8) {
  device = any_device()
  traces = List.filled_by(3, _ => any_play(1 + Sim.below(20), device))
  expect_right_verdicts(traces, device, any_grid().rules())
}

test "they're right when a trace has a long pause, or is too much for the lanes" (_seed: u8) {
  var traces = List.filled_by(3, _ => any_frames(8))
  traces[Sim.below(3)][Sim.below(8)].cpu_us = u32.max_value()
  traces[Sim.below(3)][Sim.below(8)].gpu_us = u32.max_value()
  expect_right_verdicts(traces, any_device(), any_rules(4))
}
