import sim
import ./fixtures { at_62_5_hz, with_feedback }
import ./samples
import ./trace { Frame }

const fixed = Rule { lowest: 64 }

fn trace_of(costs_ms: [(u32, u32)], feedback_delay_us: u32 = 0) -> Trace {
  frames = costs_ms.map(((cpu, gpu)) => Frame { cpu_us: cpu * 1_000, gpu_us: gpu * 1_000 })
  Trace.new(frames, with_feedback(feedback_delay_us))
}

fn refreshes(trace: Trace, rule: Rule) -> List<Int> { timeline(trace, rule).map(t => t.refresh) }
fn scales(trace: Trace, rule: Rule) -> List<Int> { timeline(trace, rule).map(t => t.report.scale) }

test "a light game shows a new frame at every refresh" {
  result = score(trace_of(List.filled(10, (4, 8))), Rule { queue: 1 })
  expect result.repeats == 0
  expect result.average_delay_ms(at_62_5_hz) == 16.0
  expect result.average_sharpness() == 1.0
}

test "a frame that's done exactly at a refresh makes it" {
  expect refreshes(trace_of([(4, 12), (4, 12), (4, 13)]), Rule { ..fixed, queue: 1 }) == [1, 2, 4]
}

test "frames that cost nothing still take a refresh each" {
  expect refreshes(trace_of(List.filled(5, (0, 0))), Rule { queue: each(1..=4) }) == [1, 2, 3, 4, 5]
}

test "waiting for the first frame is no repeat and no miss" {
  trace = trace_of([(100, 1), (1, 1), (1, 1)])
  expect score(trace, Rule {}).repeats == 0
  expect scales(trace, Rule {}) == [64, 64, 64]
}

test "a longer queue hides a spike, and adds delay" {
  trace = trace_of([(2, 4), (2, 4), (2, 4), (2, 40), (2, 4)])
  scores = [1, 2, 3].map(queue => score(trace, Rule { ..fixed, queue }))
  expect scores.map(it => it.repeats) == [2, 1, 0]
  expect scores.map(it => it.average_delay_ms(at_62_5_hz)) == [22.4, 34.8, 37.2]
}

test "a rule reacts only once the report has arrived" {
  // The first frame is drawn at 16 ms, when the second starts. The third starts at 32 ms.
  costs: List<(u32, u32)> = [(0, 16), (0, 14), (0, 14), (0, 14)]
  rule = Rule { queue: 1 }
  expect scales(trace_of(costs, 0), rule) == [64, 60, 60, 60]
  expect scales(trace_of(costs, each(1, 16_000)), rule) == [64, 64, 60, 60]
  expect scales(trace_of(costs, 16_001), rule) == [64, 64, 64, 60]
}

test "a frame stays on screen until the next appears" {
  timings = timeline(trace_of([(4, 8), (4, 40), (4, 8)]), Rule { ..fixed, queue: 1 })
  expect [0, 1, 2, 3, 4, 5, 6].map(at => frame_at(timings, at)) == [none, 0, 0, 0, 1, 2, 2]
}

test "a frame's cost changes no scale that's chosen before its report could arrive" (size: u8) {
  any_device = samples.any_device()
  rule = samples.any_rule()
  var frames = samples.any_frames(2 + size % 40)
  trace = Trace.new(frames, any_device)
  changed = Sim.below(frames.size)
  frames[changed].gpu_us = u32(Sim.below(100_000))

  one = timeline(trace, rule)
  other = timeline(Trace.new(frames, any_device), rule)
  known_at = min(one[changed].gpu_done, other[changed].gpu_done) + trace.feedback_delay
  for at in 0..frames.size {
    // A frame that the change holds up may rightly have heard of more of the earlier frames.
    if at <= changed or (one[at].start == other[at].start and one[at].start < known_at) {
      expect one[at].report.scale == other[at].report.scale
    }
  }
}
