// Tests of the public calls, by subject. The tests of each module in core/ are beside it.

import sim
import ./core/fixtures { at_62_5_hz, with_feedback }
import ./core/samples { any_device, any_frames, any_rule, any_rules }

const at_60_hz = Device { refresh_millihertz: 60_000, feedback_delay_us: 20_000 }

fn steady(count: Size, gpu_us: u32) -> List<Frame> {
  List.filled(count, Frame { cpu_us: 5_000, gpu_us })
}

// At 62.5 Hz, a heavy frame only makes its refresh at a lower scale, and a light one always does.
const heavy: List<Frame> = List.filled(8, Frame { cpu_us: 1_000, gpu_us: 16_000 })
const light: List<Frame> = List.filled(92, Frame { cpu_us: 1_000, gpu_us: 4_000 })

// No scale makes these frames quick enough.
const slow: List<Frame> = List.filled(8, Frame { cpu_us: 20_000, gpu_us: 4_000 })

// Forty light frames, one of which has a pause in its processor work.
fn paused_at(at: Size, pause_us: u32) -> List<Frame> {
  var frames = copy light[..40]
  frames[at].cpu_us = pause_us
  frames
}

// On the heavy frames, A pulses and misses, B drops once, C pulses without missing, and D drops
// once to its lowest scale.
const rule_a = Rule {
  queue: 1,
  lowest: 32,
  smoothing: 0,
  drop_above: 95,
  drop_step: 8,
  miss_step: 0,
  raise_below: 80,
  raise_step: 8,
  patience: 1,
}

const rule_b = Rule { ..rule_a, raise_below: 70 }
const rule_c = Rule { ..rule_b, drop_above: 75 }
const rule_d = Rule { ..rule_a, drop_step: 32, raise_step: 0 }

fn scales_in(timings: [Timing]) -> List<Int> { timings.map(it => it.report.scale) }

fn rises_in(scales: [Int]) -> Int {
  List.filled_by(scales.size - 1, at => max(0, scales[at + 1] - scales[at])).sum()
}

fn out_on(trace: Size, broken: Broken) -> Breach? { Breach { trace, broken } }

fn kept_by(steps: Steps, rules: [Rule], traces: [List<Frame>] = [heavy]) -> List<Size> {
  try_rules(traces, at_62_5_hz, rules, ties: :round(steps)).kept
}

// Scores and kept rules.

test "in a heavy scene, a rule trades sharpness for fewer repeats" {
  rules = [Rule { lowest: 64 }, Rule {}]
  outcome = try_rules([steady(600, 20_000)], at_60_hz, rules)
  [fixed, dynamic] = outcome.scores else panic("there are two rules")

  // 600 frames of 20 ms take 720 refreshes.
  expect fixed.repeats == 120 and fixed.average_sharpness() == 1.0

  // The other rule misses once before its first report. It then settles where the load is from 80%
  // to 95% of a refresh, which is at scales 53 to 56.
  expect dynamic.repeats == 1 and 53.0 <= dynamic.average_sharpness() * 64.0 <= 56.0
  expect outcome.kept == [0, 1]
}

test "a rule that blurs for nothing is kept only if ties are" {
  rules = [Rule { drop_above: 10 }, Rule {}]
  expect try_rules([steady(100, 5_000)], at_60_hz, rules).kept == [0, 1]
  expect try_rules([steady(100, 5_000)], at_60_hz, rules, ties: :drop).kept == [1]
}

test "a value that a grid repeats makes a second rule, which is listed too" {
  rules = Grid { queue: [1, 2, 1] }.rules()
  outcome = try_budget([light], at_62_5_hz, rules, Budget {}, ties: :drop)
  expect rules.size == 3 and outcome.kept == [0, 2] and outcome.shortlist == [0, 2]
}

test "scores are the timelines' totals, and just the unbeaten rules are kept" (size: u8) {
  device = any_device()
  traces = List.filled_by(1 + Sim.below(3), _ => any_frames(1 + size % 30))
  rules = any_rules(Sim.below(12))
  outcome = try_rules(traces, device, rules)
  expect outcome.scores.size == rules.size
  for at, chosen in rules {
    runs = traces.map(frames => timeline(frames, device, chosen))
    timings = runs.flatten()
    own = outcome.scores[at]
    expect own == Score {
      frames: timings.size,
      repeats: runs.sum(run => run[run.size - 1].refresh - run[0].refresh + 1 - run.size),
      total_delay: timings.sum(it => it.refresh * ticks_per_refresh - it.start),
      total_scale: timings.sum(it => it.report.scale),
      pulsing: runs.sum(run => rises_in(scales_in(run))),
    }

    expect outcome.kept.has(at) != outcome.scores.any(other => {
      other.repeats < own.repeats
        and other.total_delay < own.total_delay
        and other.total_scale > own.total_scale
    })
  }
}

test "the averages are over every frame of every trace" (size: u8) {
  (device, chosen) = (any_device(), any_rule())
  traces = List.filled_by(1 + Sim.below(3), _ => any_frames(1 + Sim.below(1 + size % 30)))
  timings = traces.flat_map(frames => timeline(frames, device, chosen))
  refresh_ms = 1_000.0 / (F64(device.refresh_millihertz) / 1_000.0)
  var delay_ms = 0.0, sharpness = 0.0
  for timing in timings {
    delay_ms += refresh_ms * (F64(timing.refresh) - F64(timing.start) / 16_384.0)
    sharpness += F64(timing.report.scale) / 64.0
  }

  own = try_rules(traces, device, [chosen]).scores[0]
  expect (own.average_delay_ms(device) - delay_ms / F64(timings.size)).abs() < 1e-9
  expect own.average_sharpness() == sharpness / F64(timings.size)
}

// Timelines.

test "a refresh finds its frame in a timeline" {
  timings = timeline(steady(3, 20_000), at_60_hz, Rule { queue: 1, lowest: 64 })
  expect [1, 2, 3, 4].map(refresh => frame_at(timings, refresh)) == [none, 0, 0, 1]
}

test "no frame shows before the first appears, and the last stays for good" {
  timings = timeline(heavy, at_62_5_hz, rule_b)
  expect frame_at(timings, each(Int.min_value(), -1, 1)) is none
  expect frame_at(timings, 2) == 0
  expect frame_at(timings, each(9, Int.max_value())) == 7
}

// Refusals.

expect try_rules([steady(1, 0)], at_60_hz, []) == Outcome { scores: [], kept: [] }
expect try_rules([], at_60_hz, [Rule {}]) fails :no_frames
expect try_rules([steady(1, 0), []], at_60_hz, [Rule {}]) fails :no_frames
expect timeline([], at_60_hz, Rule {}) fails :no_frames

test "traces whose totals would overflow are refused" {
  device = Device { ..at_60_hz, refresh_millihertz: u32.max_value() }
  traces = List.filled(40, steady(230, u32.max_value()))
  expect try_rules(traces, device, [Rule { queue: 4, lowest: 64 }]) fails :too_long
  expect try_budget(traces, device, [Rule { queue: 4, lowest: 64 }], Budget {}) fails :too_long
}

// Rounding to ticks, which README.md warns of.

test "work that just fills a refresh misses it, unless it's a whole number of ticks" {
  at_50_hz = Device { refresh_millihertz: 50_000, feedback_delay_us: 0 }
  (cpu_us, gpu_us, repeats) = each((5_000, 15_000, 0), (4_000, 16_000, 99), (4_000, 15_998, 0))
  frames = List.filled(100, Frame { cpu_us: u32(cpu_us), gpu_us: u32(gpu_us) })
  expect try_rules([frames], at_50_hz, [Rule { queue: 1, lowest: 64 }]).scores[0].repeats == repeats
}

test "the most smoothing hides a steady load that's 1.5% over the threshold, but not 1.6%" {
  (gpu_us, scale) = each((16_083, 64), (16_100, 60))
  timings = timeline(steady(3_000, u32(gpu_us)), at_60_hz, Rule { smoothing: 8 })
  expect timings[2_999].report.scale == scale
}

// Short clips, which README.md warns of.

test "short clips hide the repeats of a rule that falls behind slowly" {
  device = Device { ..at_60_hz, feedback_delay_us: 25_000 }
  rules = [Rule { drop_above: 105, miss_step: 0 }]
  expect try_rules([steady(36_000, 17_000)], device, rules).scores[0].repeats == 1_000
  expect try_rules(List.filled(1_200, steady(30, 17_000)), device, rules).scores[0].repeats == 0
}

test "a hitch causes no repeats if it's on a trace's first frame" {
  (at, repeats) = each((0, 0), (1, 120))
  var frames = steady(30, 5_000)
  frames[at].cpu_us = 2_005_000
  expect try_rules([frames], at_60_hz, [Rule { queue: 1 }]).scores[0].repeats == repeats
}

// Pauses.

test "a long pause is counted in full, wherever it falls" {
  (first, count, pause_us, repeats, total_delay, total_scale, pulsing) = each(
    (300, 1, 160_000_000, 9_999, 183_467_008, 38_120, 8),
    (0, 1, 160_000_000, 0, 183_484_416, 38_400, 0),
    (599, 1, 160_000_000, 9_999, 183_467_008, 38_400, 0),
    (300, 2, 4_294_967_295, 536_869, 8_815_699_059, 38_112, 8),
  )

  var frames = List.filled(600, Frame { cpu_us: 1_000, gpu_us: 4_000 })
  for at in first..first + count { frames[at].cpu_us = u32(pause_us) }
  scores = [Score { frames: 600, repeats, total_delay, total_scale, pulsing }]
  expect try_rules([frames], at_62_5_hz, [Rule {}]).scores == scores
  expect try_budget([frames], at_62_5_hz, [Rule {}], Budget {}).scores == scores
}

test "a pause counts the same on either side of the most that the lanes hold" {
  (pause_us, repeats, total_delay) =
    each((524_288_000, 32_767, 538_147_840), (524_304_000, 32_768, 538_164_224))
  outcome = try_rules([paused_at(20, u32(pause_us))], with_feedback(25_000), [Rule {}])
  expect outcome.scores
    == [Score { frames: 40, repeats, total_delay, total_scale: 2_436, pulsing: 2 }]
}

test "a pause on the first frame of any trace adds delay, and no repeats" {
  traces = [0, 20, 0].map(at => paused_at(at, 600_000_000))
  budget = Budget { most_repeats_per_1000: 0 }
  outcome = try_budget(traces, with_feedback(25_000), [Rule {}, Rule { queue: 3 }], budget)
  expect outcome.scores == [
    Score {
      frames: 120,
      repeats: 37_499,
      total_delay: 1_847_065_600,
      total_scale: 7_556,
      pulsing: 2,
    },
    Score {
      frames: 120,
      repeats: 37_498,
      total_delay: 1_848_895_488,
      total_scale: 7_564,
      pulsing: 2,
    },
  ]

  expect outcome.breaches == List.filled(2, out_on(1, Broken { repeats: true }))
  expect outcome.rules_meeting == [2, 0, 2]
}

// Pulsing.

test "pulsing adds up the rises, so a rule that drops and stays down has none" {
  (chosen, scales, repeats, delay_ms, total_scale, pulsing) = each(
    (rule_a, [64, 56, 64, 56, 64, 56, 64, 56], 3, 24.0, 480, 24),
    (rule_b, [64, 56, 56, 56, 56, 56, 56, 56], 0, 18.0, 456, 0),
    (rule_c, [64, 56, 48, 56, 48, 56, 48, 56], 0, 18.0, 432, 24),
    (rule_d, [64, 32, 32, 32, 32, 32, 32, 32], 0, 18.0, 288, 0),
  )

  own = try_rules([heavy], at_62_5_hz, [chosen]).scores[0]
  expect scales_in(timeline(heavy, at_62_5_hz, chosen)) == scales
  expect (own.repeats, own.average_delay_ms(at_62_5_hz)) == (repeats, delay_ms)
  expect (own.total_scale, own.pulsing) == (total_scale, pulsing)
}

test "starting the next trace at full scale isn't pulsing" {
  expect try_rules([heavy, heavy], at_62_5_hz, [rule_a, rule_b]).scores.map(it => it.pulsing)
    == [48, 0]
}

test "a scale that no frame gets isn't pulsing" {
  costs: List<(u32, u32)> = [(1_000, 16_000), (1_000, 4_000), (40_000, 4_000), (1_000, 4_000)]
  frames = costs.map(((cpu_us, gpu_us)) => Frame { cpu_us, gpu_us })
  chosen = Rule { ..rule_a, queue: 3 }
  timings = timeline(frames, at_62_5_hz, chosen)
  expect scales_in(timings) == [64, 64, 64, 64] and timings[3].reports_read == 2
  expect try_rules([frames], at_62_5_hz, [chosen]).scores[0].pulsing == 0
}

// Budgets.

test "a rule meets a budget that's exactly its figures, and is out for just the limits it breaks" {
  broken = Broken {
    repeats: each(false, true),
    pulsing: each(false, true),
    delay: each(false, true),
    sharpness: each(false, true),
  }

  budget = Budget {
    most_repeats_per_1000: if broken.repeats { 374 } else { 375 },
    most_pulsing_per_1000: if broken.pulsing { 2_999 } else { 3_000 },
    longest_delay_us: if broken.delay { 23_999 } else { 24_000 },
    lowest_sharpness_percent: if broken.sharpness { 94 } else { 93 },
  }

  outcome = try_budget([heavy], at_62_5_hz, [rule_a], budget)
  if broken == Broken {} {
    expect outcome.breaches == [none] and outcome.shortlist == [0]
  } else {
    expect outcome.breaches == [out_on(0, broken)] and outcome.shortlist == []
  }
}

test "a delay of over an hour is judged to the microsecond" {
  frames = List.filled(1_000, Frame { cpu_us: 4_000_000_000, gpu_us: 0 })
  breaches = [4_000_000_000, 3_999_999_999].map(longest => {
    try_budget([frames], at_62_5_hz, [rule_a], Budget { longest_delay_us: longest }).breaches[0]
  })

  expect breaches == [none, out_on(0, Broken { delay: true })]
}

test "an easy trace doesn't make up for a hard one" {
  budget = Budget { most_repeats_per_1000: 100 }
  outcome = try_budget([light, heavy, heavy], at_62_5_hz, [rule_a, rule_b], budget)
  expect (outcome.scores[0].repeats, outcome.scores[0].frames) == (6, 108)
  expect outcome.breaches == [out_on(1, Broken { repeats: true }), none]
  expect outcome.shortlist == [1] and outcome.rules_meeting == [2, 1, 1]
}

test "the traces' order decides which breach is given, and changes no score" {
  rules = [rule_a, rule_b]
  budget = Budget { most_pulsing_per_1000: 0, longest_delay_us: 30_000 }
  slow_first = try_budget([slow, heavy], at_62_5_hz, rules, budget)
  expect slow_first.breaches == List.filled(2, out_on(0, Broken { delay: true }))
  expect slow_first.rules_meeting == [0, 1]

  heavy_first = try_budget([heavy, slow], at_62_5_hz, rules, budget)
  expect heavy_first.breaches
    == [out_on(0, Broken { pulsing: true }), out_on(1, Broken { delay: true })]
  expect heavy_first.rules_meeting == [1, 0] and heavy_first.scores == slow_first.scores
}

test "limits that nothing can meet leave an empty shortlist, and aren't a failure" {
  budget = Budget { most_repeats_per_1000: -1, lowest_sharpness_percent: 101 }
  outcome = try_budget([light], at_62_5_hz, [rule_a], budget)
  expect outcome.kept == [0] and outcome.shortlist == [] and outcome.rules_meeting == [0]
  expect outcome.breaches == [out_on(0, Broken { repeats: true, sharpness: true })]
}

test "a trace that no rule can save leaves an empty shortlist" {
  (rules, budget) = ([rule_a, rule_b, rule_c, rule_d], Budget { lowest_sharpness_percent: 100 })
  outcome = try_budget([light, heavy], at_62_5_hz, rules, budget)
  expect outcome.shortlist == [] and outcome.rules_meeting == [4, 0]
  expect outcome.breaches == List.filled(4, out_on(1, Broken { sharpness: true }))
  expect try_budget([light, heavy], at_62_5_hz, [], budget)
    == BudgetOutcome { scores: [], kept: [], shortlist: [], breaches: [], rules_meeting: [0, 0] }
  expect try_budget([], at_62_5_hz, rules, budget) fails :no_frames
  expect try_budget([light, []], at_62_5_hz, rules, budget) fails :no_frames
}

test "a rule that isn't kept can be shortlisted" {
  budget = Budget { most_pulsing_per_1000: 0 }
  outcome = try_budget([heavy], at_62_5_hz, [rule_c, rule_d], budget, ties: :drop)
  expect outcome.kept == [0] and outcome.shortlist == [1]
  expect outcome.breaches == [out_on(0, Broken { pulsing: true }), none]
}

test "the shortlist has the sharpest first, and equal rules in the order given" {
  rules = [rule_d, rule_c, rule_b, rule_a, rule_b]
  expect try_budget([heavy], at_62_5_hz, rules, Budget {}).shortlist == [3, 2, 4, 1, 0]
  expect try_budget([heavy], at_62_5_hz, rules, Budget {}, ties: :drop).shortlist == [3, 2, 4]
}

test "a shortlist is what trying just the rules within budget would keep" (ties: Ties, _seed: u8) {
  device = any_device()
  traces = List.filled_by(1 + Sim.below(3), _ => any_frames(1 + Sim.below(20)))
  rules = any_rules(Sim.below(12))
  (most, lowest) = (sim.one_of([0, Sim.below(4_000)]), Sim.below(101))
  budget = Budget { most_pulsing_per_1000: most, lowest_sharpness_percent: lowest }
  outcome = try_budget(traces, device, rules, budget, ties)
  expect Outcome { scores: outcome.scores, kept: outcome.kept }
    == try_rules(traces, device, rules, ties)

  within = List<Size>.filled_by(rules.size, at => at).filter(at => traces.all(frames => {
    scales = scales_in(timeline(frames, device, rules[at]))
    1_000 * rises_in(scales) <= most * scales.size
      and 100 * scales.sum() >= lowest * 64 * scales.size
  }))

  kept = try_rules(traces, device, within.map(at => rules[at]), ties).kept
  expect outcome.shortlist.sorted() == kept.map(place => within[place])
}

// Steps.

test "an advantage that's rounded away doesn't keep a rule" {
  expect kept_by(Steps { sharpness_percent: 20 }, [rule_b, rule_a, rule_b]) == [0, 2]
  expect kept_by(Steps { sharpness_percent: 10 }, [rule_b, rule_a, rule_b]) == [0, 1, 2]
}

test "a figure that's exactly a step isn't rounded away" {
  rules = [rule_a, rule_b]
  expect kept_by(Steps { repeats_per_1000: 376, delay_us: 12_001 }, rules) == [0]
  expect kept_by(Steps { repeats_per_1000: 375, delay_us: 12_001 }, rules) == [0, 1]
  expect kept_by(Steps { repeats_per_1000: 376, delay_us: 12_000 }, rules) == [0, 1]

  huge = each(4_000_000_000, Int.max_value())
  expect kept_by(Steps { repeats_per_1000: huge, delay_us: huge }, rules) == [0]
}

test "with every step left out, it's as when ties are dropped" {
  rules = [rule_a, rule_b, rule_c, rule_d, rule_b]
  expect kept_by(Steps {}, rules) == [0, 1, 4]
  expect try_rules([heavy], at_62_5_hz, rules, ties: :drop).kept == [0, 1, 4]
}

test "what's rounded is the figure over all the traces" {
  expect kept_by(Steps { sharpness_percent: 1 }, [rule_a, rule_b], [light, heavy]) == [1]
  expect kept_by(Steps { sharpness_percent: 1 }, [rule_a, rule_b]) == [0, 1]
}

test "the slowest frames' figures can be rounded, at the lowest rate and the highest" {
  device = Device { ..at_62_5_hz, refresh_millihertz: each(1_000, u32.max_value()) }
  frames = List.filled(8, Frame { cpu_us: u32.max_value(), gpu_us: u32.max_value() })
  rules = [Rule { queue: 1, lowest: 64 }, Rule { queue: 4, lowest: 64 }, Rule { queue: 1 }]
  steps = Steps { repeats_per_1000: 1, delay_us: 1, sharpness_percent: 1 }
  expect try_rules([frames], device, rules, ties: :round(steps))
    == try_rules([frames], device, rules, ties: :drop)
}

test "of rules that round alike, one that's worse on a measure and better on none is dropped" {
  (rules, ties) = ([rule_d, rule_b, rule_c, rule_b], Ties.round(Steps { sharpness_percent: 50 }))
  outcome = try_budget([heavy], at_62_5_hz, rules, Budget {}, ties)
  expect outcome.kept == [1, 3] and outcome.shortlist == [1, 3]
}

test "rules that round alike stay if each wins on something, and are shortlisted in exact order" {
  ties = Ties.round(Steps { repeats_per_1000: 376, delay_us: 12_001, sharpness_percent: 20 })
  outcome = try_budget([heavy], at_62_5_hz, [rule_c, rule_b, rule_a], Budget {}, ties)
  expect outcome.kept == [1, 2] and outcome.shortlist == [2, 1]
}

test "a rule that's worse on all three measures is dropped, even if they all round alike" {
  // It swings between scales 64 and 32, so it misses as often as A does, and blurs more than B.
  swinger = Rule { ..rule_a, drop_step: 32, raise_step: 32 }
  ties = Ties.round(Steps { repeats_per_1000: 1_000, delay_us: 16_000, sharpness_percent: 50 })
  outcome = try_budget([heavy], at_62_5_hz, [swinger, rule_b, rule_d], Budget {}, ties)
  expect outcome.scores[0] == Score { ..outcome.scores[0], repeats: 3, total_scale: 384 }
  expect outcome.kept == [1] and outcome.shortlist == [1]
}

test "steps leave both lists in their usual orders" {
  steps = Steps { repeats_per_1000: 1, delay_us: 1_000, sharpness_percent: 1 }
  outcome =
    try_budget([heavy], at_62_5_hz, [rule_d, rule_b, rule_a], Budget {}, ties: :round(steps))
  expect outcome.kept == [1, 2] and outcome.shortlist == [2, 1]
}

test "a budget's limits are judged on figures that aren't rounded" {
  (rules, ties) = ([rule_a, rule_b], Ties.round(Steps { sharpness_percent: 20 }))
  outcome = try_budget([heavy], at_62_5_hz, rules, Budget { lowest_sharpness_percent: 90 }, ties)
  expect outcome.kept == [1] and outcome.breaches == [none, out_on(0, Broken { sharpness: true })]
  expect outcome.shortlist == [0] and outcome.rules_meeting == [1]
  expect try_budget([heavy], at_62_5_hz, rules, Budget {}, ties).shortlist == [1]
}

test "a rule that pulses pushes out a steady one that rounds alike, unless pulsing is limited" {
  (rules, ties) = ([rule_c, rule_d], Ties.round(Steps { sharpness_percent: 50 }))
  expect try_budget([heavy], at_62_5_hz, rules, Budget {}, ties).shortlist == [0]

  outcome = try_budget([heavy], at_62_5_hz, rules, Budget { most_pulsing_per_1000: 0 }, ties)
  expect outcome.kept == [0] and outcome.breaches == [out_on(0, Broken { pulsing: true }), none]
  expect outcome.shortlist == [1]
}

test "steps change no refusal, and take a trial with no rules" {
  ties = Ties.round(Steps { delay_us: 1 })
  traces: List<List<Frame>> = each([], [light, []])
  expect try_rules(traces, at_62_5_hz, [rule_a], ties) fails :no_frames
  expect try_budget(traces, at_62_5_hz, [rule_a], Budget {}, ties) fails :no_frames
  expect try_rules([heavy], at_62_5_hz, [], ties) == Outcome { scores: [], kept: [] }
}
