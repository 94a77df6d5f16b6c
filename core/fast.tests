import sim
import ./samples { any_frames, any_rule, any_trace }
import ./trace { Device, Frame }

fn any_rules(count: Size) -> List<Rule> { List.filled_by(count, _ => any_rule()) }

fn expect_plain_scores(trace: Trace, rules: [Rule]) {
  expect scores(trace, rules) == rules.map(rule => plain.score(trace, rule))
}

// A refresh lasts 16 ms at this rate.
fn device_with(feedback_delay_us: u32) -> Device {
  Device { refresh_millihertz: 62_500, feedback_delay_us }
}

// The most work that a frame can have in the lanes, at that rate.
const longest_us = 8_191 * 16_000

test "the lanes match the plain version" (size: u8) {
  trace = any_trace(1 + size)
  expect blocks_of(trace) is not none
  expect_plain_scores(trace, any_rules(8))
}

test "they match with any number of rules" (_seed: u8) {
  queue = 1 + Sim.below(4)
  rules = any_rules(sim.one_of([0, 1, lanes - 1, lanes, lanes + 1, 2 * lanes + 1]))
    .map(rule => Rule { ..rule, queue })
  expect_plain_scores(any_trace(12), rules)
}

test "they match when hitches divide a trace into blocks" (size: u8) {
  var frames = any_frames(1 + size % 100)
  one_in = sim.one_of([1, 2, 10])
  for edit frame in frames {
    if Sim.below(one_in) > 0 { continue }
    total = sim.one_of([longest_us, longest_us / 2, Sim.below(longest_us)])
    cpu = sim.one_of([0, total, Sim.below(total + 1)])
    frame = Frame { cpu_us: u32(cpu), gpu_us: u32(max(0, total - cpu - 1)) }
  }

  trace = Trace.new(frames, device_with(u32(sim.one_of([0, 20_000, 960_000]))))
  expect blocks_of(trace) is not none
  expect_plain_scores(trace, any_rules(8))
}

test "they match when every frame fills a block" {
  frame = each(Frame { cpu_us: 0, gpu_us: longest_us }, Frame { cpu_us: longest_us, gpu_us: 0 })
  trace = Trace.new(List.filled(100, frame), device_with(each(0, 960_000)))
  expect blocks_of(trace)?.size == 100
  expect_plain_scores(trace, [1, 2, 3, 4].map(queue => Rule { queue, lowest: 64 }))
}

test "they match up to the longest feedback delay that the ring holds" (_seed: u8) {
  delay = sim.one_of([960_000, 944_001, Sim.below(960_000)])
  frames = List.filled_by(150, _ => Frame { cpu_us: 0, gpu_us: u32(1_000 * Sim.below(18)) })
  trace = Trace.new(frames, device_with(u32(delay)))
  expect blocks_of(trace) is not none
  expect_plain_scores(trace, any_rules(8))
}

test "a frame or a delay that's too long for the lanes still gets its scores" {
  (gpu_us, delay) = each((longest_us + 1, 0), (0xffff_ffff, 0), (20_000, 960_001))
  trace =
    Trace.new(List.filled(70, Frame { cpu_us: 0, gpu_us: u32(gpu_us) }), device_with(u32(delay)))
  expect blocks_of(trace) is none
  expect_plain_scores(trace, [Rule {}, Rule { queue: 4, lowest: 1 }])
}
