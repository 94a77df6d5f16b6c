// Replays a stretch of a trace in 32-bit lanes, which have room for hitches.
//
// The plain version reads a varying number of reports before each frame, which lanes can't do in
// step. But a rule's answer to a report depends only on the reports up to that one. So each lane
// answers at once, and puts the answer in a ring with the time when the report would arrive. A
// frame then takes the newest answer whose time has come.

import ./batch { Pipeline, Settings, Tally, Words, max_stretch_frames, max_window }
import ./rule { full_scale }
import ./trace { Work, ticks_per_refresh }

// A stretch lasts at most this many ticks under any rule, and starts its times from zero. A time
// then fits in an i32, and a stretch's total delay in a u32, since at most four frames are waiting
// at once and none has waited for more than four stretches.
pub const max_stretch_ticks = 1 << 27

// A batch is replayed half at a time, which is about as much as the registers hold.
const lanes = batch.lanes / 2

const period: i32 = ticks_per_refresh

type Row = [i32; lanes]

// A lane's state has two words, and then one for each recent frame, newest first. Its times are
// counted from the newest frame's appearance.
pub fn state_size(pipeline: Pipeline) -> Int { 2 + pipeline.window() }

pub data Clocks { cpu_done: i32, gpu_done: i32 }
pub data Memory { load: i32, calm_reports: u16 }

// When a frame appeared, when its report arrives, and the scale that the rule will then want.
pub data Recent { refreshes_ago: u16, arrives: i32, answer: u8 }

pub inline fn Clocks.word(self) -> u64 {
  u64(u32.wrap(@cpu_done)) | (u64(u32.wrap(@gpu_done)) << 32)
}

pub inline fn Memory.word(self) -> u64 { u64(u32.wrap(@load)) | (u64(@calm_reports) << 32) }

pub inline fn Recent.word(self) -> u64 {
  u64(u32.wrap(@arrives)) | (u64(@refreshes_ago) << 32) | (u64(@answer) << 48)
}

pub inline fn Clocks.of(word: u64) -> Clocks {
  Clocks { cpu_done: i32.wrap(word), gpu_done: i32.wrap(word >> 32) }
}

pub inline fn Memory.of(word: u64) -> Memory {
  Memory { load: i32.wrap(word), calm_reports: u16.wrap(word >> 32) }
}

pub inline fn Recent.of(word: u64) -> Recent {
  Recent {
    refreshes_ago: u16.wrap(word >> 32),
    arrives: i32.wrap(word),
    answer: u8.wrap(word >> 48),
  }
}

// Returns the state in which every rule starts a trace. They all draw the first frame at full
// scale, so it's known when that will appear, and time is counted from the refresh before.
pub fn opening(first: Work, pipeline: Pipeline) -> List<Words> {
  refreshes_ago = u16(max(1, (first.cpu + first.gpu).ceil_div(ticks_per_refresh)) - 1)
  start = -i32(refreshes_ago) * period
  recent = Recent { refreshes_ago, arrives: start, answer: full_scale }
  var state: List<Words> = List.filled(state_size(pipeline), [recent.word(); batch.lanes])
  state[0] = [Clocks { cpu_done: start, gpu_done: start }.word(); batch.lanes]
  state[1] = [Memory { load: 0, calm_reports: 0 }.word(); batch.lanes]
  state
}

type Rules {
  lowest: Row,
  smoothing: Row,
  drop_above: Row,
  drop_step: Row,
  miss_step: Row,
  raise_below: Row,
  raise_step: Row,
  patience: Row,
}

type Slot { shown: Row = [0; lanes], arrives: Row = [0; lanes], answer: Row = [0; lanes] }

// Scratch space for the recent frames.
pub type Ring { slots: [Slot; max_window] }

pub fn Ring.new() -> Ring { Ring { slots: [Slot {}; max_window] } }

inline fn slot_of(frame: Int) -> Int { frame & (max_window - 1) }

type State {
  cpu_done: Row,
  gpu_done: Row,
  shown: Row,
  wanted: Row,
  load: Row,
  calm_reports: Row,
  total_delay: [u32; lanes] = [0; lanes],
  total_scale: Row = [0; lanes],
  lowest_scale: Row = [full_scale; lanes],
  highest_load: Row = [0; lanes],
}

// Takes the first `count` lanes through a stretch.
pub fn replay(
  stretch: [Work],
  pipeline: Pipeline,
  settings: Settings,
  count: Int,
  edit packed: [Words],
  edit ring: Ring,
  edit tally: Tally,
) {
  for half in 0..count.ceil_div(lanes) {
    replay_half(stretch, pipeline, settings, half * lanes, edit packed, edit ring, edit tally)
  }
}

// The wrapping arithmetic from here on never wraps (see max_stretch_ticks). It stands in for
// guards, which would cost more than the sums.
simd fn replay_half(
  stretch: [Work],
  pipeline: Pipeline,
  settings: Settings,
  first: Int,
  edit packed: [Words],
  edit ring: Ring,
  edit tally: Tally,
) {
  require 0 <= first <= lanes, stretch.size <= max_stretch_frames
  require packed.size == state_size(pipeline)

  rules = Rules {
    lowest: row_of(k => settings.lowest(first + k)),
    smoothing: row_of(k => settings.smoothing(first + k)),
    drop_above: row_of(k => i32.wrap(settings.drop_above(first + k))),
    drop_step: row_of(k => settings.drop_step(first + k)),
    miss_step: row_of(k => settings.miss_step(first + k)),
    raise_below: row_of(k => i32.wrap(settings.raise_below(first + k))),
    raise_step: row_of(k => settings.raise_step(first + k)),
    patience: row_of(k => settings.patience(first + k)),
  }

  (window, feedback_delay) = (pipeline.window(), i32(pipeline.feedback_delay))

  // No frame is drawn more than `queue` refreshes before it appears. So with over a refresh of
  // delay, a frame never has the last one's report, and the processor can overlap the two.
  newest = if feedback_delay > period { 2 } else { 1 }
  var state = unpack(packed, first, edit ring)
  for frame, work in stretch {
    freed = slot_of(frame - pipeline.queue)
    start = row_of(k => max(state.cpu_done[k], ring.slots[freed].shown[k]))
    scale = newest_answers(ring, frame - window, frame - newest, start)
    gpu_time = gpu_times(i32(work.gpu), scale)
    lateness = state.draw(start, i32(work.cpu), gpu_time)
    state.answer(rules, scale, gpu_time, lateness)

    slot = slot_of(frame)
    for k in 0..lanes { state.total_scale[k] = state.total_scale[k] +% scale[k] }
    for k in 0..lanes {
      state.lowest_scale[k] = min(state.lowest_scale[k], state.wanted[k])
    }

    for k in 0..lanes {
      state.highest_load[k] = max(state.highest_load[k], state.load[k])
    }

    ring.slots[slot].shown = state.shown
    ring.slots[slot].arrives = row_of(k => state.gpu_done[k] +% feedback_delay)
    ring.slots[slot].answer = state.wanted
  }

  pack(state, ring, stretch.size, first, edit packed)
  frames = i32(stretch.size)
  for k in 0..lanes {
    tally.repeats[first + k] = u16.wrap((state.shown[k] >> 14) - frames)
  }

  for k in 0..lanes { tally.scale[first + k] = u16.wrap(state.total_scale[k]) }
  for k in 0..lanes { tally.delay_refreshes[first + k] = 0 }
  for k in 0..lanes { tally.delay_ticks[first + k] = state.total_delay[k] }
  for k in 0..lanes {
    tally.lowest_scale[first + k] = u16.wrap(state.lowest_scale[k])
  }

  for k in 0..lanes {
    tally.highest_load[first + k] = u16(state.highest_load[k].clamp(0, 0xffff))
  }
}

inline fn row_of(item: fn(Int) -> i32) -> Row {
  var row: Row = [0; lanes]
  for k in 0..lanes { row[k] = item(k) }
  row
}

inline fn unpack(packed: [Words], first: Int, edit ring: Ring) -> State {
  for age in 1..packed.size - 1 {
    ring.slots[slot_of(-age)] = Slot {
      shown: row_of(k => i32(Recent.of(packed[1 + age][first + k]).refreshes_ago) * -period),
      arrives: row_of(k => Recent.of(packed[1 + age][first + k]).arrives),
      answer: row_of(k => Recent.of(packed[1 + age][first + k]).answer),
    }
  }

  State {
    cpu_done: row_of(k => Clocks.of(packed[0][first + k]).cpu_done),
    gpu_done: row_of(k => Clocks.of(packed[0][first + k]).gpu_done),
    shown: [0; lanes],
    wanted: ring.slots[slot_of(-1)].answer,
    load: row_of(k => Memory.of(packed[1][first + k]).load),
    calm_reports: row_of(k => Memory.of(packed[1][first + k]).calm_reports),
  }
}

// No later frame starts before cpu_done, so a time in the ring that's earlier than that can be
// moved up to it, which keeps old slots from sinking out of range. An appearance stays short of it,
// or narrow.stet would take the lane for one whose frames start as others appear.
inline fn pack(state: State, ring: Ring, frames: Int, first: Int, edit packed: [Words]) {
  for k in 0..lanes {
    (cpu_done, gpu_done) =
      (state.cpu_done[k] -% state.shown[k], state.gpu_done[k] -% state.shown[k])
    packed[0][first + k] = Clocks { cpu_done, gpu_done }.word()
  }

  for k in 0..lanes {
    // At full scale the count makes no difference, and without it more lanes have equal states.
    calm_reports = if state.wanted[k] == full_scale { 0 } else { u16.wrap(state.calm_reports[k]) }
    packed[1][first + k] = Memory { load: state.load[k], calm_reports }.word()
  }

  for age in 1..packed.size - 1 {
    slot = slot_of(frames - age)
    for k in 0..lanes {
      shown = max(ring.slots[slot].shown[k], (state.cpu_done[k] -% 1) & -period)
      recent = Recent {
        refreshes_ago: u16.wrap((state.shown[k] -% shown) >> 14),
        arrives: max(ring.slots[slot].arrives[k], state.cpu_done[k]) -% state.shown[k],
        answer: u8.wrap(ring.slots[slot].answer[k]),
      }

      packed[1 + age][first + k] = recent.word()
    }
  }
}

// Returns each lane's answer to the last report that arrives by its start.
inline fn newest_answers(ring: Ring, oldest: Int, newest: Int, start: Row) -> Row {
  var scale = ring.slots[slot_of(oldest)].answer
  for earlier in oldest + 1..=newest {
    slot = slot_of(earlier)
    for k in 0..lanes {
      answer = ring.slots[slot].answer[k]
      scale[k] = if ring.slots[slot].arrives[k] > start[k] { scale[k] } else { answer }
    }
  }

  scale
}

// Multiplies by scale² / 2^12, rounding up. The product has room for 18 bits of time, which is 16
// refreshes, so only a hitch needs a second multiply for the rest.
inline fn gpu_times(at_full_scale: i32, scale: Row) -> Row {
  (high, low) = (at_full_scale >> 18, at_full_scale & ((1 << 18) - 1))
  var times: Row = [0; lanes]
  for k in 0..lanes { times[k] = (low *% (scale[k] *% scale[k]) +% 4_095) >> 12 }
  if high != 0 {
    for k in 0..lanes {
      times[k] = times[k] +% (high <<% 6) *% (scale[k] *% scale[k])
    }
  }

  times
}

// Takes a frame through both processors and onto the screen. Returns how long after the refresh
// that it was due for it was done, which is positive where it missed.
inline fn State.draw(edit self, start: Row, cpu_time: i32, gpu_time: Row) -> Row {
  var lateness: Row = [0; lanes]
  for k in 0..lanes {
    cpu_done = start[k] +% cpu_time
    gpu_done = max(cpu_done, @gpu_done[k]) +% gpu_time[k]
    due = @shown[k] +% period
    shown = max(due, (gpu_done +% (period - 1)) & -period)
    lateness[k] = gpu_done -% due
    @cpu_done[k] = cpu_done
    @gpu_done[k] = gpu_done
    @shown[k] = shown
    @total_delay[k] = @total_delay[k] +% u32.wrap(shown -% start[k])
  }

  lateness
}

// Does in each lane what Controller.after does. Every value is loaded before an `if` chooses it, or
// the loop wouldn't be vectorized.
inline fn State.answer(edit self, rules: Rules, scale: Row, gpu_time: Row, lateness: Row) {
  var load = @load, calm_reports = @calm_reports, wanted = @wanted
  for k in 0..lanes {
    (drop_step, miss_step, raise_step) =
      (rules.drop_step[k], rules.miss_step[k], rules.raise_step[k])
    load[k] = load[k] +% ((gpu_time[k] -% load[k]) >> Int(rules.smoothing[k] & 31))
    heavy_drop = if load[k] > rules.drop_above[k] { drop_step } else { 0 }
    drop = max(heavy_drop, if lateness[k] > 0 { miss_step } else { 0 })
    calm = if (drop == 0) & (load[k] < rules.raise_below[k]) { calm_reports[k] +% 1 } else { 0 }
    is_raised = calm == rules.patience[k]
    dropped = max(rules.lowest[k], min(wanted[k], scale[k] -% drop))
    raised = min(full_scale, wanted[k] +% if is_raised { raise_step } else { 0 })
    wanted[k] = if drop == 0 { raised } else { dropped }
    calm_reports[k] = if is_raised { 0 } else { calm }
  }

  @load = load
  @calm_reports = calm_reports
  @wanted = wanted
}
