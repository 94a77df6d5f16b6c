import sim
import ./batch { lanes }
import ./fixtures { at_62_5_hz, with_feedback }
import ./samples { any_device, any_frames, any_play, any_rules }
import ./trace { Work }

fn is_for_lanes(frames: [Frame], device: Device) -> Bool {
  Extent.of(frames, device) is some(extent) and capacity.accepts(extent, device)
}

fn expect_plain_scores(traces: [List<Frame>], device: Device, rules: [Rule]) {
  expect traces.all(frames => is_for_lanes(frames, device))
  expect scores(traces, device, rules) == plain.scores(traces, device, rules)
}

// The most graphics work and the most processor work that the lanes hold for a frame, at 62.5 Hz.
const most_gpu_us = 8_191 * 16_000
const most_cpu_us = 32_768 * 16_000

// A frame with this much work, on either processor, leaves no room for another in its stretch.
const full_stretch_us = 8_191 * 16_000

test "the lanes match the plain version" (size: u8) {
  expect_plain_scores([any_frames(1 + 2 * Int(size))], any_device(), any_rules(8))
}

test "they match in ordinary play, which moves between narrow and wide lanes" (size: u8) {
  device = any_device()
  expect_plain_scores([any_play(30 + 2 * Int(size), device)], device, any_rules(8))
}

test "they match on frames at the edge of what the narrow lanes hold" (_seed: u8) {
  // A tick is just under a microsecond, so these are the last ordinary frames and the first others.
  frames = List.filled_by(70, at => {
    over = Int(at > 50 and Sim.below(10) == 0)
    cpu_us = sim.one_of([1 - over, 16_000 + over, 8_000])
    gpu_us = sim.one_of([63_997 + 2 * over - cpu_us, 0, 0, 1, 32_000])
    Frame { cpu_us: u32(cpu_us), gpu_us: u32(gpu_us) }
  })

  delay = sim.one_of([0, 1, 16_000, 16_001, 32_001, 48_001, 64_000, 64_001])
  expect_plain_scores([frames], with_feedback(u32(delay)), any_rules(8))
}

test "they match when a hitch ends exactly at a refresh, and at the end of a stretch" {
  var frames = List.filled(40, Frame { cpu_us: 4_000, gpu_us: 12_000 })
  frames[0].gpu_us = each(12_000, 76_000)  // The longer one starts the trace in the wide lanes.
  frames[each(5..10)].cpu_us = 160_000
  rules =
    [2, 3].map(queue => Rule { queue, drop_above: 70, drop_step: 9, raise_below: 70, patience: 1 })
  expect_plain_scores([frames], with_feedback(each(40_000, 70_000)), rules)
}

test "they match however a trace's first frames fall into step" (_seed: u8) {
  traces = List.filled_by(4, _ => List.filled_by(1 + Sim.below(24), _ => {
    cpu_us = sim.one_of([0, 4_000, 8_000, 16_000, Sim.below(16_000)])
    gpu_us = sim.one_of([0, 4_000, 16_000, Sim.below(20_000), Sim.below(47_000)])
    Frame { cpu_us: u32(cpu_us), gpu_us: u32(gpu_us) }
  }))

  delay = sim.one_of([0, 16_000, 30_000, 64_000, Sim.below(150_000)])
  expect_plain_scores(traces, with_feedback(u32(delay)), any_rules(6))
}

test "they match when a hitch ends a stretch before the queue has filled" {
  var frames = List.filled(40, Frame { cpu_us: each(0, 4_000), gpu_us: 12_000 })
  frames[each(0..4)] =
    each(Frame { cpu_us: 0, gpu_us: full_stretch_us }, Frame { cpu_us: full_stretch_us, gpu_us: 0 })
  rules = [1, 2, 3, 4].map(queue => Rule { queue, lowest: 1, miss_step: 64 })
  expect_plain_scores([frames], with_feedback(each(0, 30_000)), rules)
}

test "they match when the sums outgrow 16 bits" {
  gpu_us = each(9_000, 55_000, 2_000_000)
  frames = List.filled(1_100, Frame { cpu_us: 8_000, gpu_us: u32(gpu_us) })
  expect_plain_scores([frames], with_feedback(30_000), [Rule {}, Rule { queue: 4, lowest: 64 }])
}

test "they match when every other frame rises all the way, across stretches and widths" {
  var frames = List.filled(2_200, Frame { cpu_us: 1_000, gpu_us: 16_000 })
  frames[each(300, 301)].cpu_us = 40_000
  rule = Rule { queue: 1, lowest: 1, drop_step: 64, miss_step: 0, raise_step: 64, patience: 1 }
  expect_plain_scores([frames], at_62_5_hz, [rule])
  expect scores([frames], at_62_5_hz, [rule])[0].pulsing == 1_099 * 63
}

test "they match with any number of rules" (_seed: u8) {
  queue = 1 + Sim.below(4)
  rules = any_rules(sim.one_of([0, 1, 31, 32, 33, lanes - 1, lanes, lanes + 1, 2 * lanes + 1]))
    .map(rule => Rule { ..rule, queue })
  expect_plain_scores([any_frames(12)], any_device(), rules)
}

test "they match with any number of traces" (count: u8) {
  traces = List.filled_by(1 + count % 70, _ => any_frames(1 + Sim.below(4)))
  expect_plain_scores(traces, any_device(), any_rules(2))
}

test "they match when hitches divide a trace into stretches" (size: u8) {
  var frames = any_frames(1 + size % 100)
  one_in = sim.one_of([1, 2, 10])
  for edit frame in frames {
    if Sim.below(one_in) > 0 { continue }
    total = sim.one_of([full_stretch_us, full_stretch_us / 2, Sim.below(full_stretch_us)])
    cpu = sim.one_of([0, total, Sim.below(total + 1)])
    frame = Frame { cpu_us: u32(cpu), gpu_us: u32(max(0, total - cpu - 1)) }
  }

  expect_plain_scores([frames], with_feedback(u32(sim.one_of([0, 20_000, 960_000]))), any_rules(8))
}

test "they match when every frame fills a stretch" {
  frame =
    each(Frame { cpu_us: 0, gpu_us: full_stretch_us }, Frame { cpu_us: full_stretch_us, gpu_us: 0 })
  device = with_feedback(each(0, 960_000))
  expect Work.of(frame, device).longest_gap() == capacity.max_shared_stretch_ticks
  rules = [1, 2, 3, 4].map(queue => Rule { queue, lowest: 64 })
  expect_plain_scores([List.filled(100, frame)], device, rules)
}

test "they match when frames have the most work that the lanes hold on both processors" {
  fullest = Frame { cpu_us: most_cpu_us, gpu_us: most_gpu_us }
  expect Work.of(fullest, at_62_5_hz).longest_gap() == capacity.max_frame_ticks

  var frames = List.filled(30, Frame { cpu_us: 0, gpu_us: each(12_000, most_gpu_us) })
  for at in 0..frames.size by each(1, 2, 5, 29) { frames[at] = fullest }
  rules = [1, 2, 3, 4].flat_map(queue => [Rule { queue, lowest: 64 }, Rule { queue }])
  expect_plain_scores([frames, frames[1..]], with_feedback(each(0, 960_000)), rules)
}

test "a trace with a pause of 35 s at 240 Hz gets the lanes" {
  var frames = List.filled(40, Frame { cpu_us: 1_000, gpu_us: 2_000 })
  frames[each(0, 20, 39)].cpu_us = each(35_000_000, u32.max_value())
  device = Device { refresh_millihertz: 240_000, feedback_delay_us: 25_000 }
  expect_plain_scores([frames], device, [Rule {}])
}

test "they match with pauses of any length, even after the longest backlog" (size: u8) {
  device = with_feedback(u32(sim.one_of([0, 20_000, 960_000, Sim.below(960_000)])))
  var frames = any_play(1 + size % 120, device)
  for _ in 0..1 + Sim.below(4) {
    at = sim.one_of([0, frames.size - 1, Sim.below(frames.size), Sim.below(frames.size)])
    for edit frame in frames[max(0, at - sim.one_of([0, 0, 1, 4]))..at] {
      frame = Frame { cpu_us: 0, gpu_us: most_gpu_us }
    }

    frames[at].cpu_us = any_pause()
    if Sim.below(4) == 0 { frames[at].gpu_us = most_gpu_us }
  }

  expect_plain_scores([frames, frames.last_items(3)], device, any_rules(8))
}

fn any_pause() -> u32 {
  near = sim.one_of([full_stretch_us, most_cpu_us, most_cpu_us + 16_000])
  u32(sim.one_of([near + Sim.below(3) - 1, Sim.below(1 << 32), 0xffff_ffff]))
}

test "they match up to the longest feedback delay that the ring holds" (_seed: u8) {
  delay = sim.one_of([960_000, 944_001, Sim.below(960_000)])
  (cpu_us, most) = sim.one_of([(0, 18), (0, 18), (1_000, 18), (1_000, 62)])
  frames =
    List.filled_by(150, _ => Frame { cpu_us: u32(cpu_us), gpu_us: u32(1_000 * Sim.below(most)) })
  expect_plain_scores([frames], with_feedback(u32(delay)), any_rules(8))
}

test "a frame or a delay that's too long for the lanes still gets its scores" {
  (gpu_us, delay) = each((most_gpu_us + 1, 0), (0xffff_ffff, 0), (20_000, 960_001))
  (frames, device) =
    (List.filled(70, Frame { cpu_us: 0, gpu_us: u32(gpu_us) }), with_feedback(u32(delay)))
  expect not is_for_lanes(frames, device)

  usual = List.filled(9, Frame { cpu_us: 4_000, gpu_us: 20_000 })
  rules = [Rule {}, Rule { queue: 4, lowest: 1 }]
  expect scores([usual, frames, usual], device, rules)
    == plain.scores([usual, frames, usual], device, rules)
}

test "a scorer gives each trace its own scores, in the lanes or out of them" (size: u8) {
  (device, rules) = (any_device(), any_rules(Sim.below(9)))
  beyond_lanes = any_frames(3) + [Frame { cpu_us: 0, gpu_us: u32.max_value() }]
  traces = [any_play(1 + Int(size), device), beyond_lanes, any_frames(1 + size % 20)]
  expect not is_for_lanes(beyond_lanes, device)

  scorer = Scorer.new(traces, device, rules)
  for at in 0..traces.size {
    expect scorer.scores_on(at) == plain.scores(traces[at..at + 1], device, rules)
  }
}

test "the first trace that's refused gives the reason" {
  device = Device { refresh_millihertz: u32.max_value(), feedback_delay_us: 0 }
  endless = List.filled(120, Frame { cpu_us: u32.max_value(), gpu_us: u32.max_value() })
  expect scores([endless, []], device, [Rule {}]) fails :too_long
  expect scores([[], endless], device, [Rule {}]) fails :no_frames

  // Each of these is allowed, but their totals overflow.
  long = List.filled(40, List.filled(230, Frame { cpu_us: 0, gpu_us: u32.max_value() }))
  expect scores(long + [[]], device, [Rule { queue: 4, lowest: 64 }]) fails :too_long
}
