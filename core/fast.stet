// The fast version, which replays a batch of rules side by side, one in each 32-bit SIMD lane.
//
// The plain version reads a varying number of reports before each frame, which lanes can't do in
// step. But a rule's answer to a report depends only on the reports up to that one. So each lane
// answers at once, and puts the answer in a ring with the time when the report would arrive. A
// frame then takes the newest answer whose time has come.

import parallel
import ./plain
import ./rule { QueueLength, Rule, full_scale, max_queue }
import ./score { Score }
import ./trace { Trace, Work, ticks_per_refresh }

// This is several vectors, so that the processor has other work while one waits on a multiply.
const lanes = 32

// A trace is replayed in blocks that last at most this many ticks under any rule, and each block
// starts its times from zero. A time then fits in an i32, and a block's total delay in a u32, since
// at most four frames are waiting at once and none has waited for more than four blocks.
const block_ticks = 1 << 27

// Each refresh of feedback delay is one more slot of the ring to look at for every frame.
const max_delay_refreshes = 60
const ring_size = max_queue + max_delay_refreshes  // slot_of needs a power of two.

const period: i32 = ticks_per_refresh

type Row = [i32; lanes]

// Returns each rule's score, in the rules' order.
pub fn scores(trace: Trace, rules: [Rule]) -> List<Score> {
  tested claim result == rules.map(rule => plain.score(trace, rule))

  blocks = blocks_of(trace) else return parallel.map(rules, rule => plain.score(trace, rule))
  batches = batches_of(rules)
  results = parallel.map(batches, batch => replay(trace, blocks, batch.map(at => rules[at])))

  var all = List.filled(rules.size, score.nothing)
  for number, batch in batches {
    for lane, at in batch { all[at] = results[number][lane] }
  }

  all
}

type Block { from: Size, to: Size }

// Returns none if the lanes have no room for one of the frames, or for the feedback delay.
fn blocks_of(trace: Trace) -> List<Block>? {
  if trace.feedback_delay > max_delay_refreshes * ticks_per_refresh { return none }

  var blocks = List<Block>(), from: Size = 0, length = 0
  for at, work in trace.work {
    gap = work.longest_gap()
    if gap > block_ticks { return none }
    if length + gap > block_ticks {
      blocks.push(Block { from, to: at })
      (from, length) = (at, 0)
    }

    length += gap
  }

  blocks.push(Block { from, to: trace.work.size })
  blocks
}

// Divides the rules' indexes into batches. The rules in a batch have one queue length, so that all
// its lanes wait on the same earlier frame.
fn batches_of(rules: [Rule]) -> List<List<Size>> {
  var batches = List<List<Size>>()
  for queue in 1..=max_queue {
    var alike = List<Size>()
    for at, rule in rules {
      if rule.queue == queue { alike.push(at) }
    }

    for batch in alike.chunks(lanes) { batches.push(copy batch) }
  }

  batches
}

// The rules' fields, with a lane for each rule and with percentages turned into ticks.
type Settings {
  lowest: Row,
  smoothing: Row,
  drop_above: Row,
  drop_step: Row,
  miss_step: Row,
  raise_below: Row,
  raise_step: Row,
  patience: Row,
}

fn Settings.new(rules: [Rule]) -> Settings {
  Settings {
    lowest: row_of(rules, rule => rule.lowest),
    smoothing: row_of(rules, rule => rule.smoothing),
    drop_above: row_of(rules, rule => Int(rule.drop_above) * ticks_per_refresh / 100),
    drop_step: row_of(rules, rule => rule.drop_step),
    miss_step: row_of(rules, rule => rule.miss_step),
    raise_below: row_of(rules, rule => (Int(rule.raise_below) * ticks_per_refresh).ceil_div(100)),
    raise_step: row_of(rules, rule => rule.raise_step),
    patience: row_of(rules, rule => Int(rule.patience)),
  }
}

// Spare lanes repeat the first rules, and their results are never read.
fn row_of(rules: [Rule], field: fn(Rule) -> Int) -> Row {
  var row: Row = [0; lanes]
  for k in 0..lanes { row[k] = i32(field(rules[k % rules.size])) }
  row
}

// What's remembered of a recent frame: when it appeared, when its report arrives, and the scale
// that the rule will then want. A slot starts as a frame that was shown and reported at time zero.
type Slot { shown: Row = [0; lanes], arrives: Row = [0; lanes], answer: Row = [full_scale; lanes] }

type Ring = [Slot; ring_size]

type State {
  cpu_done: Row = [0; lanes],
  gpu_done: Row = [0; lanes],
  shown: Row = [0; lanes],
  wanted: Row = [full_scale; lanes],
  load: Row = [0; lanes],
  calm_reports: Row = [0; lanes],
  block_delay: [u32; lanes] = [0; lanes],
  block_scale: Row = [0; lanes],
}

fn replay(trace: Trace, blocks: [Block], rules: [Rule]) -> List<Score> {
  settings = Settings.new(rules)
  queue = rules[0].queue
  feedback_delay = i32(trace.feedback_delay)

  // Every rule draws the first frame at full scale, so it appears at the same refresh for all.
  first = trace.work[0]
  first_refresh = max(1, (first.cpu + first.gpu).ceil_div(ticks_per_refresh))
  var state = State { shown: [i32(first_refresh - 1) * period; lanes] }, ring = [Slot {}; ring_size]

  // The blocks add up every refresh, so the ones that aren't repeats are taken off beforehand.
  frames = trace.work.size
  repeats = -(first_refresh - 1) - frames
  var totals = List.filled(rules.size, Score { ..score.nothing, frames, repeats })
  for block in blocks {
    work = trace.work[block.from..block.to]
    replay_block(work, block.from, queue, feedback_delay, settings, edit state, edit ring)
    for k, edit total in totals {
      total.repeats += Int(state.shown[k]) / ticks_per_refresh
      total.total_delay += Int(state.block_delay[k])
      total.total_scale += Int(state.block_scale[k])
    }

    restart_clock(edit state, edit ring)
  }

  totals
}

// The wrapping operators from here on never wrap (see block_ticks). They stand in for guards, which
// would cost more than the arithmetic.
simd fn replay_block(
  block: [Work],
  first_frame: Size,
  queue: QueueLength,
  feedback_delay: i32,
  rules: Settings,
  edit state: State,
  edit ring: Ring,
) {
  // A frame starts after the one `queue` before it has appeared, and each frame before that one was
  // drawn at least a refresh earlier. So the report from this many frames ago has always arrived.
  window = queue + Int(feedback_delay).ceil_div(ticks_per_refresh)
  for offset, work in block {
    frame = first_frame + offset
    var start: Row = [0; lanes]
    freed = slot_of(frame - queue)
    for k in 0..lanes { start[k] = max(state.cpu_done[k], ring[freed].shown[k]) }
    scale = newest_answers(ring, frame, window, start)
    gpu_time = gpu_times(i32(work.gpu), scale)
    lateness = state.draw(start, i32(work.cpu), gpu_time)
    state.answer(rules, scale, gpu_time, lateness)

    slot = slot_of(frame)
    for k in 0..lanes { state.block_scale[k] = state.block_scale[k] +% scale[k] }
    ring[slot].shown = state.shown
    for k in 0..lanes { ring[slot].arrives[k] = state.gpu_done[k] +% feedback_delay }
    ring[slot].answer = state.wanted
  }
}

// Returns each lane's answer to the last report that arrives by its start.
inline fn newest_answers(ring: Ring, frame: Int, window: Int, start: Row) -> Row {
  var scale = ring[slot_of(frame - window)].answer
  for earlier in frame - window + 1..frame {
    slot = slot_of(earlier)
    for k in 0..lanes {
      answer = ring[slot].answer[k]
      scale[k] = if ring[slot].arrives[k] > start[k] { scale[k] } else { answer }
    }
  }

  scale
}

// Multiplies by scale² / 2^12, rounding up. The product has room for 18 bits of time, which is 16
// refreshes, so only a hitch needs a second multiply for the rest.
inline fn gpu_times(at_full_scale: i32, scale: Row) -> Row {
  (high, low) = (at_full_scale >> 18, at_full_scale & ((1 << 18) - 1))
  var times: Row = [0; lanes]
  for k in 0..lanes { times[k] = (low *% (scale[k] *% scale[k]) +% 4_095) >> 12 }
  if high != 0 {
    for k in 0..lanes {
      times[k] = times[k] +% (high <<% 6) *% (scale[k] *% scale[k])
    }
  }

  times
}

// Takes a frame through both processors and onto the screen. Returns how long after the refresh
// that it was due for it was done, which is positive where it missed.
inline fn State.draw(edit self, start: Row, cpu_time: i32, gpu_time: Row) -> Row {
  var lateness: Row = [0; lanes]
  for k in 0..lanes {
    cpu_done = start[k] +% cpu_time
    gpu_done = max(cpu_done, @gpu_done[k]) +% gpu_time[k]
    due = @shown[k] +% period
    shown = max(due, (gpu_done +% (period - 1)) & -period)
    lateness[k] = gpu_done -% due
    @cpu_done[k] = cpu_done
    @gpu_done[k] = gpu_done
    @shown[k] = shown
    @block_delay[k] = @block_delay[k] +% u32.wrap(shown -% start[k])
  }

  lateness
}

// Does in each lane what Controller.after does. Every value is loaded before an `if` chooses it, or
// the loop wouldn't be vectorized.
inline fn State.answer(edit self, rules: Settings, scale: Row, gpu_time: Row, lateness: Row) {
  var load = @load, calm_reports = @calm_reports, wanted = @wanted
  for k in 0..lanes {
    (drop_step, miss_step, raise_step) =
      (rules.drop_step[k], rules.miss_step[k], rules.raise_step[k])
    load[k] = load[k] +% ((gpu_time[k] -% load[k]) >> Int(rules.smoothing[k] & 31))
    heavy_drop = if load[k] > rules.drop_above[k] { drop_step } else { 0 }
    drop = max(heavy_drop, if lateness[k] > 0 { miss_step } else { 0 })
    calm = if (drop == 0) & (load[k] < rules.raise_below[k]) { calm_reports[k] +% 1 } else { 0 }
    is_raised = calm == rules.patience[k]
    dropped = max(rules.lowest[k], min(wanted[k], scale[k] -% drop))
    raised = min(full_scale, wanted[k] +% if is_raised { raise_step } else { 0 })
    wanted[k] = if drop == 0 { raised } else { dropped }
    calm_reports[k] = if is_raised { 0 } else { calm }
  }

  @load = load
  @calm_reports = calm_reports
  @wanted = wanted
}

inline fn slot_of(frame: Int) -> Int { frame & (ring_size - 1) }

// Makes each lane's latest refresh its time zero, and clears the block's totals. No later frame
// starts before cpu_done, so a time in the ring that's earlier than that can be moved up to it,
// which keeps old slots from sinking out of range.
simd fn restart_clock(edit state: State, edit ring: Ring) {
  for edit slot in ring {
    for k in 0..lanes {
      slot.shown[k] = max(slot.shown[k], state.cpu_done[k]) -% state.shown[k]
      slot.arrives[k] = max(slot.arrives[k], state.cpu_done[k]) -% state.shown[k]
    }
  }

  for k in 0..lanes {
    state.cpu_done[k] = state.cpu_done[k] -% state.shown[k]
    state.gpu_done[k] = state.gpu_done[k] -% state.shown[k]
    state.shown[k] = 0
    state.block_delay[k] = 0
    state.block_scale[k] = 0
  }
}
