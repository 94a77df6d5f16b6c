// Replays a stretch of a trace in 32-bit lanes, which have room for hitches.
//
// The plain version reads a varying number of reports before each frame, which lanes can't do in
// step. But a rule's answer to a report depends only on the reports up to that one. So each lane
// answers at once, and puts the answer in a ring with the time when the report would arrive. A
// frame then takes the newest answer whose time has come.

part proofs/wide

import ./batch { Pipeline, Settings, Tally, Words, state_in }
import ./capacity {
  max_drawing_ticks, max_frame_ticks, max_shared_stretch_ticks, max_stretch_frames, max_window,
}
import ./course
import ./policy { Mind, Policy, shrunk }
import ./proofs/wide_course
import ./proofs/wide_lane { Beat, Lane, recalls }
import ./rule { full_scale }
import ./trace { Work, ticks_per_refresh }

// A batch is replayed half at a time, which is about as much as the registers hold.
const lanes = batch.lanes / 2

const period: i32 = ticks_per_refresh

type Row = [i32; lanes]

// A lane's state has two words, and then one for each recent frame, newest first. Its times are
// counted from the newest frame's appearance.
pub fn state_size(pipeline: Pipeline) -> Int { 2 + pipeline.window() }

pub data Clocks { cpu_done: i32, gpu_done: i32 }

// The scale is the one that the newest frame got, from which the next one may rise.
pub data Memory { load: i32, calm_reports: u16, scale: u8 }

// When a frame appeared, when its report arrives, and the scale that the rule will then want.
pub data Recent { refreshes_ago: u16, arrives: i32, answer: u8 }

pub inline fn Clocks.word(self) -> u64 {
  claim Clocks.of(result) == self

  u64(u32.wrap(@cpu_done)) | (u64(u32.wrap(@gpu_done)) << 32)
}

pub inline fn Memory.word(self) -> u64 {
  claim Memory.of(result) == self

  u64(u32.wrap(@load)) | (u64(@calm_reports) << 32) | (u64(@scale) << 48)
}

pub inline fn Recent.word(self) -> u64 {
  claim Recent.of(result) == self

  u64(u32.wrap(@arrives)) | (u64(@refreshes_ago) << 32) | (u64(@answer) << 48)
}

pub inline fn Clocks.of(word: u64) -> Clocks {
  Clocks { cpu_done: i32.wrap(word), gpu_done: i32.wrap(word >> 32) }
}

pub inline fn Memory.of(word: u64) -> Memory {
  Memory { load: i32.wrap(word), calm_reports: u16.wrap(word >> 32), scale: u8.wrap(word >> 48) }
}

pub inline fn Recent.of(word: u64) -> Recent {
  Recent {
    refreshes_ago: u16.wrap(word >> 32),
    arrives: i32.wrap(word),
    answer: u8.wrap(word >> 48),
  }
}

// Returns the state in which every rule starts a trace. They all draw the first frame at full
// scale, so it's known when that will appear, and time is counted from the refresh before.
pub fn opening(first: Work, pipeline: Pipeline) -> List<Words> {
  claim result.size == state_size(pipeline)
  claim wide_course.is_opening(state_in(result, 0), first, pipeline)

  refreshes_ago = u16(max(1, (first.cpu + first.gpu).ceil_div(ticks_per_refresh)) - 1)
  start = -i32(refreshes_ago) * period
  recent = Recent { refreshes_ago, arrives: start, answer: full_scale }
  var state: List<Words> = List.filled(state_size(pipeline), [recent.word(); batch.lanes])
  state[0] = [Clocks { cpu_done: start, gpu_done: start }.word(); batch.lanes]
  state[1] = [Memory { load: 0, calm_reports: 0, scale: full_scale }.word(); batch.lanes]
  state
}

type Rules {
  lowest: Row,
  smoothing: Row,
  drop_above: Row,
  drop_step: Row,
  miss_step: Row,
  raise_below: Row,
  raise_step: Row,
  patience: Row,
}

type Slot { shown: Row = [0; lanes], arrives: Row = [0; lanes], answer: Row = [0; lanes] }

// Scratch space for the recent frames.
pub type Ring { slots: [Slot; max_window] }

pub fn Ring.new() -> Ring { Ring { slots: [Slot {}; max_window] } }

inline fn slot_of(frame: Int) -> Int {
  claim result == frame.floor_mod(max_window)

  frame & (max_window - 1)
}

type State {
  cpu_done: Row,
  gpu_done: Row,
  shown: Row,
  wanted: Row,
  load: Row,
  calm_reports: Row,
  scale: Row,
  total_delay: [u32; lanes] = [0; lanes],
  total_scale: Row = [0; lanes],
  pulsing: Row = [0; lanes],
  lowest_scale: Row = [full_scale; lanes],
  highest_load: Row = [0; lanes],
}

// A batch as its stretch begins.
pub spec data Batch {
  packed: List<Words>,
  settings: Settings,
  pipeline: Pipeline,
  work: List<Work>,
}

pub spec fn Batch.lane(self, k: Int) -> Lane {
  opaque

  require 0 <= k < batch.lanes
  claim result.state == state_in(@packed, k) and result.policy == @settings.policy(k)
  claim result.pipeline == @pipeline and result.work == @work

  Lane {
    state: state_in(@packed, k),
    policy: @settings.policy(k),
    pipeline: @pipeline,
    work: @work,
  }
}

pub spec fn Batch.is_sound(self, k: Int) -> Bool {
  opaque

  require 0 <= k < batch.lanes

  @settings.has_rule(k) and @lane(k).is_sound()
}

// Lane k has ended with the exact state and totals, so none of its sums has wrapped.
pub spec fn has_replayed(lane: Lane, packed: [Words], tally: Tally, k: Int) -> Bool {
  require 0 <= k < batch.lanes

  last = lane.last()
  lane.ends_in(state_in(packed, k))
    and tally.repeats[k] == last.refreshes - lane.work.size
    and tally.scale[k] == last.total_scale
    and tally.pulsing[k] == last.pulsing
    and tally.delay_refreshes[k] == 0
    and tally.delay_ticks[k] == last.total_delay
    and tally.lowest_scale[k] == last.lowest_scale
    and tally.highest_load[k] == min(last.highest_load, u16.max_value())
}

// Takes the first `count` lanes through a stretch.
pub fn replay(
  stretch: [Work],
  pipeline: Pipeline,
  settings: Settings,
  count: Int,
  edit packed: [Words],
  edit ring: Ring,
  edit tally: Tally,
) {
  spec began = Batch { packed: old packed, settings, pipeline, work: stretch }

  proved require count <= batch.lanes
  claim every k in 0..count {
    if began.is_sound(k) { has_replayed(began.lane(k), packed, tally, k) }
  }

  for half in 0..count.ceil_div(lanes) {
    invariant every k in 0..batch.lanes {
      if k >= half * lanes {
        state_in(packed, k) == state_in(old packed, k)
      } else {
        not began.is_sound(k) or has_replayed(began.lane(k), packed, tally, k)
      }
    }

    spec now = Batch { ..began, packed }
    prove every k in half * lanes..batch.lanes {
      now.lane(k) == began.lane(k) and now.is_sound(k) == began.is_sound(k)
    }

    replay_half(stretch, pipeline, settings, half * lanes, edit packed, edit ring, edit tally)
  }
}

// The wrapping arithmetic from here on stands in for guards, which would cost more than the sums.
// The claims show that it gives the exact answers.
simd fn replay_half(
  stretch: [Work],
  pipeline: Pipeline,
  settings: Settings,
  first: Int,
  edit packed: [Words],
  edit ring: Ring,
  edit tally: Tally,
) {
  spec began = Batch { packed: old packed, settings, pipeline, work: stretch }

  require 0 <= first <= lanes, stretch.size <= max_stretch_frames
  require packed.size == state_size(pipeline)
  claim every k in 0..batch.lanes {
    if first <= k < first + lanes {
      not began.is_sound(k) or has_replayed(began.lane(k), packed, tally, k)
    } else {
      state_in(packed, k) == state_in(old packed, k) and has_same_counts(tally, old tally, k)
    }
  }

  spec half = Half { batch: began, first }
  rules = Rules.of(settings, first)
  prove rules.are_for(half)

  (window, feedback_delay) = (pipeline.window(), i32(pipeline.feedback_delay))

  // No frame is drawn more than `queue` refreshes before it appears. So with over a refresh of
  // delay, a frame never has the last one's report, and the processor can overlap the two.
  newest = if feedback_delay > period { 2 } else { 1 }
  var state = unpack(packed, first, edit ring, proof_only(half))
  for frame, work in stretch {
    invariant state.is_before(half, frame) and ring.has(half, frame)

    freed = slot_of(frame - pipeline.queue)
    start = row_of(k => max(state.cpu_done[k], ring.slots[freed].shown[k]))

    scale = newest_answers(ring, frame - window, frame - newest, start, proof_only(half))
    state.advance(rules, work, start, scale, proof_only(half), proof_only(frame))
    ring.note(frame, state, feedback_delay, proof_only(half))
  }

  pack(state, ring, stretch.size, first, edit packed, proof_only(half))
  count_up(state, stretch.size, first, edit tally)
  prove every k in first..first + lanes {
    if began.is_sound(k) { has_replayed(began.lane(k), packed, tally, k) }
  } by {
    stays_in_range(half, k - first, stretch.size - 1)
  }
}

inline fn Rules.of(settings: Settings, first: Int) -> Rules {
  require 0 <= first <= lanes
  claim every k in 0..lanes {
    if settings.has_rule(first + k) { result.has(k, settings.policy(first + k)) }
  }

  Rules {
    lowest: row_of(k => settings.lowest(first + k)),
    smoothing: row_of(k => settings.smoothing(first + k)),
    drop_above: row_of(k => i32.wrap(settings.drop_above(first + k))),
    drop_step: row_of(k => settings.drop_step(first + k)),
    miss_step: row_of(k => settings.miss_step(first + k)),
    raise_below: row_of(k => i32.wrap(settings.raise_below(first + k))),
    raise_step: row_of(k => settings.raise_step(first + k)),
    patience: row_of(k => settings.patience(first + k)),
  }
}

// Draws a frame, and answers its report.
inline fn State.advance(
  edit self,
  rules: Rules,
  work: Work,
  start: Row,
  scale: Row,
  half: ProofOnly<Half>,
  frame: ProofOnly<Int>,
) {
  proved require 0 <= frame < half.batch.work.size and work == half.batch.work[frame]
  proved require rules.are_for(half) and @is_before(half, frame)
  proved require every k in 0..lanes {
    if half.is_sound(k) {
      start[k] == half.lane(k).start_of(frame) and scale[k] == half.lane(k).scale_of(frame)
    }
  }

  claim @is_before(half, frame + 1)

  gpu_time = gpu_times(i32(work.gpu), scale)
  lateness = @draw(start, i32(work.cpu), gpu_time)
  @answer(rules, scale, gpu_time, lateness, half)
  @add_up(scale)
  prove every k in 0..lanes {
    if half.is_sound(k) { @has(k, half.lane(k).at(frame)) }
  } by {
    stays_in_range(half, k, frame - 1)
    stays_in_range(half, k, frame)
  }
}

inline fn State.add_up(edit self, scale: Row) {
  claim self == State {
    ..old self,
    scale,
    total_scale: @total_scale,
    pulsing: @pulsing,
    lowest_scale: @lowest_scale,
    highest_load: @highest_load,
  }

  claim every k in 0..lanes {
    @total_scale[k] == (old @total_scale)[k] +% scale[k]
      and @pulsing[k] == (old @pulsing)[k] +% max(0, scale[k] -% (old @scale)[k])
      and @lowest_scale[k] == min((old @lowest_scale)[k], @wanted[k])
      and @highest_load[k] == max((old @highest_load)[k], @load[k])
  }

  for k in 0..lanes { @total_scale[k] = @total_scale[k] +% scale[k] }
  for k in 0..lanes { @pulsing[k] = @pulsing[k] +% max(0, scale[k] -% @scale[k]) }
  for k in 0..lanes { @lowest_scale[k] = min(@lowest_scale[k], @wanted[k]) }
  for k in 0..lanes { @highest_load[k] = max(@highest_load[k], @load[k]) }
  @scale = scale
}

inline fn Ring.note(
  edit self,
  frame: Int,
  state: State,
  feedback_delay: i32,
  half: ProofOnly<Half>,
) {
  proved require 0 <= frame < half.batch.work.size
  proved require feedback_delay == half.batch.pipeline.feedback_delay
  proved require @has(half, frame) and state.is_before(half, frame + 1)
  claim @has(half, frame + 1)

  slot = slot_of(frame)
  @slots[slot].shown = state.shown
  @slots[slot].arrives = row_of(k => state.gpu_done[k] +% feedback_delay)
  @slots[slot].answer = state.wanted
  prove every k in 0..lanes {
    if half.is_sound(k) { @slots[slot].has(k, half.lane(k).at(frame)) }
  } by {
    stays_in_range(half, k, frame)
  }
}

inline fn count_up(state: State, size: Int, first: Int, edit tally: Tally) {
  require 0 <= first <= lanes, 0 <= size <= max_stretch_frames
  claim every k in 0..batch.lanes {
    if first <= k < first + lanes {
      tally.repeats[k] == u16.wrap((state.shown[k - first] >> 14) - i32(size))
        and tally.scale[k] == u16.wrap(state.total_scale[k - first])
        and tally.pulsing[k] == u16.wrap(state.pulsing[k - first])
        and tally.delay_refreshes[k] == 0
        and tally.delay_ticks[k] == state.total_delay[k - first]
        and tally.lowest_scale[k] == u16.wrap(state.lowest_scale[k - first])
        and tally.highest_load[k] == state.highest_load[k - first].clamp(0, 0xffff)
    } else {
      has_same_counts(tally, old tally, k)
    }
  }

  frames = i32(size)
  for k in 0..lanes {
    tally.repeats[first + k] = u16.wrap((state.shown[k] >> 14) - frames)
  }

  for k in 0..lanes { tally.scale[first + k] = u16.wrap(state.total_scale[k]) }
  for k in 0..lanes { tally.pulsing[first + k] = u16.wrap(state.pulsing[k]) }
  for k in 0..lanes { tally.delay_refreshes[first + k] = 0 }
  for k in 0..lanes { tally.delay_ticks[first + k] = state.total_delay[k] }
  for k in 0..lanes {
    tally.lowest_scale[first + k] = u16.wrap(state.lowest_scale[k])
  }

  for k in 0..lanes {
    tally.highest_load[first + k] = u16(state.highest_load[k].clamp(0, 0xffff))
  }
}

inline fn row_of(item: fn(Int) -> i32) -> Row {
  var row: Row = [0; lanes]
  for k in 0..lanes { row[k] = item(k) }
  row
}

inline fn unpack(packed: [Words], first: Int, edit ring: Ring, half: ProofOnly<Half>) -> State {
  proved require packed == half.batch.packed and first == half.first
  proved require packed.size == state_size(half.batch.pipeline)
  claim result.is_before(half, 0) and ring.has(half, 0)

  for age in 1..packed.size - 1 {
    invariant every k in 0..lanes {
      every earlier in 1 - age..0 {
        ring.slots[earlier.floor_mod(max_window)].has(k, half.lane(k).at(earlier))
      }
    }

    ring.slots[slot_of(-age)] = Slot {
      shown: row_of(k => i32(Recent.of(packed[1 + age][first + k]).refreshes_ago) * -period),
      arrives: row_of(k => Recent.of(packed[1 + age][first + k]).arrives),
      answer: row_of(k => Recent.of(packed[1 + age][first + k]).answer),
    }
  }

  State {
    cpu_done: row_of(k => Clocks.of(packed[0][first + k]).cpu_done),
    gpu_done: row_of(k => Clocks.of(packed[0][first + k]).gpu_done),
    shown: [0; lanes],
    wanted: ring.slots[slot_of(-1)].answer,
    load: row_of(k => Memory.of(packed[1][first + k]).load),
    calm_reports: row_of(k => Memory.of(packed[1][first + k]).calm_reports),
    scale: row_of(k => Memory.of(packed[1][first + k]).scale),
  }
}

// No later frame starts before cpu_done, so a time in the ring that's earlier than that can be
// moved up to it, which keeps old slots from sinking out of range. An appearance stays short of it,
// or narrow.stet would take the lane for one whose frames start as others appear.
inline fn pack(
  state: State,
  ring: Ring,
  frames: Int,
  first: Int,
  edit packed: [Words],
  half: ProofOnly<Half>,
) {
  proved require frames == half.batch.work.size and first == half.first
  proved require packed.size == state_size(half.batch.pipeline)
  proved require state.is_before(half, frames) and ring.has(half, frames)
  claim every k in 0..batch.lanes {
    if first <= k < first + lanes {
      not half.batch.is_sound(k) or half.batch.lane(k).ends_in(state_in(packed, k))
    } else {
      state_in(packed, k) == state_in(old packed, k)
    }
  }

  put_half(edit packed[0], first, k => clocks_in(state, k).word())
  put_half(edit packed[1], first, k => memory_in(state, k).word())
  for age in 1..packed.size - 1 {
    invariant every k in 0..batch.lanes {
      if first <= k < first + lanes {
        Clocks.of(packed[0][k]) == clocks_in(state, k - first)
          and Memory.of(packed[1][k]) == memory_in(state, k - first)
          and every newer in 1..age {
            Recent.of(packed[1 + newer][k])
              == recent_in(state, ring.slots[(frames - newer).floor_mod(max_window)], k - first)
          }
      } else {
        every at in 0..packed.size { packed[at][k] == (old packed)[at][k] }
      }
    }

    slot = slot_of(frames - age)
    put_half(edit packed[1 + age], first, k => recent_in(state, ring.slots[slot], k).word())
  }

  prove every k in first..first + lanes {
    if half.batch.is_sound(k) { half.batch.lane(k).ends_in(state_in(packed, k)) }
  } by {
    lane = half.lane(k - first)
    stays_in_range(half, k - first, frames - 1)
    prove state.has(k - first, lane.last())
    prove every age in 1..packed.size - 1 {
      recalls(Recent.of(state_in(packed, k)[1 + age]), lane.at(frames - age), lane.last())
    } by {
      slot = ring.slots[(frames - age).floor_mod(max_window)]
      recent_is_exact(state, slot, k - first, lane.at(frames - age), lane.last())
    }
  }
}

inline fn put_half(edit words: Words, first: Int, word: fn(Int) -> u64) {
  for k in 0..lanes { words[first + k] = word(k) }
}

inline fn clocks_in(state: State, k: Int) -> Clocks {
  Clocks {
    cpu_done: state.cpu_done[k] -% state.shown[k],
    gpu_done: state.gpu_done[k] -% state.shown[k],
  }
}

inline fn memory_in(state: State, k: Int) -> Memory {
  // At full scale the count makes no difference, and without it more lanes have equal states.
  calm_reports = if state.wanted[k] == full_scale { 0 } else { u16.wrap(state.calm_reports[k]) }
  Memory { load: state.load[k], calm_reports, scale: u8.wrap(state.scale[k]) }
}

inline fn recent_in(state: State, slot: Slot, k: Int) -> Recent {
  shown = max(slot.shown[k], (state.cpu_done[k] -% 1) & -period)
  Recent {
    refreshes_ago: u16.wrap((state.shown[k] -% shown) >> 14),
    arrives: max(slot.arrives[k], state.cpu_done[k]) -% state.shown[k],
    answer: u8.wrap(slot.answer[k]),
  }
}

// Returns each lane's answer to the last report that arrives by its start.
inline fn newest_answers(
  ring: Ring,
  oldest: Int,
  newest: Int,
  start: Row,
  half: ProofOnly<Half>,
) -> Row {
  spec window = half.batch.pipeline.window()

  proved require oldest <= newest < oldest + window and ring.has(half, oldest + window)
  claim every k in 0..lanes {
    if half.is_sound(k) { result[k] == half.lane(k).wanted(start[k], oldest, newest) }
  }

  var scale = ring.slots[slot_of(oldest)].answer

  for earlier in oldest + 1..newest + 1 {
    take_if_arrived(edit scale, ring.slots[slot_of(earlier)], start)
  }

  scale
}

inline fn take_if_arrived(edit scale: Row, slot: Slot, start: Row) {
  claim every k in 0..lanes {
    scale[k] == if slot.arrives[k] > start[k] { (old scale)[k] } else { slot.answer[k] }
  }

  for k in 0..lanes {
    answer = slot.answer[k]
    scale[k] = if slot.arrives[k] > start[k] { scale[k] } else { answer }
  }
}

// Multiplies by scale² / 2^12, rounding up. The product has room for 18 bits of time, which is 16
// refreshes, so only a hitch needs a second multiply for the rest.
inline fn gpu_times(at_full_scale: i32, scale: Row) -> Row {
  claim every k in 0..lanes {
    if 0 <= at_full_scale <= max_drawing_ticks and 0 <= scale[k] <= full_scale {
      result[k] == shrunk(at_full_scale, scale[k])
    }
  }

  (high, low) = (at_full_scale >> 18, at_full_scale & ((1 << 18) - 1))
  var times: Row = [0; lanes]
  for k in 0..lanes { times[k] = (low *% (scale[k] *% scale[k]) +% 4_095) >> 12 }
  if high != 0 {
    for k in 0..lanes {
      times[k] = times[k] +% (high <<% 6) *% (scale[k] *% scale[k])
    }
  }

  prove every k in 0..lanes {
    if 0 <= at_full_scale <= max_drawing_ticks and 0 <= scale[k] <= full_scale {
      times[k] == shrunk(at_full_scale, scale[k])
    }
  }

  times
}

// Takes a frame through both processors and onto the screen. Returns how long after the refresh
// that it was due for it was done, which is positive where it missed.
inline fn State.draw(edit self, start: Row, cpu_time: i32, gpu_time: Row) -> Row {
  claim self == State {
    ..old self,
    cpu_done: @cpu_done,
    gpu_done: @gpu_done,
    shown: @shown,
    total_delay: @total_delay,
  }

  claim every k in 0..lanes {
    has_drawn(old self, self, start, cpu_time, gpu_time, result, k)
  }

  var lateness: Row = [0; lanes]
  for k in 0..lanes {
    cpu_done = start[k] +% cpu_time
    gpu_done = max(cpu_done, @gpu_done[k]) +% gpu_time[k]
    due = @shown[k] +% period
    shown = max(due, (gpu_done +% (period - 1)) & -period)
    lateness[k] = gpu_done -% due
    @cpu_done[k] = cpu_done
    @gpu_done[k] = gpu_done
    @shown[k] = shown
    @total_delay[k] = @total_delay[k] +% u32.wrap(shown -% start[k])
  }

  lateness
}

// Does in each lane what Controller.after does. Every value is loaded before an `if` chooses it, or
// the loop wouldn't be vectorized.
inline fn State.answer(
  edit self,
  rules: Rules,
  scale: Row,
  gpu_time: Row,
  lateness: Row,
  half: ProofOnly<Half>,
) {
  claim self == State { ..old self, load: @load, calm_reports: @calm_reports, wanted: @wanted }
  claim every k in 0..lanes {
    (policy, before) = (half.lane(k).policy, (old self).mind(k))
    if rules.has(k, policy)
        and policy.allows(before)
        and gpu_time[k] >= 0
        and 0 <= scale[k] <= full_scale {
      @mind(k) == policy.answer(before, scale[k], gpu_time[k], lateness[k] > 0)
    }
  }

  var load = @load, calm_reports = @calm_reports, wanted = @wanted
  for k in 0..lanes {
    (drop_step, miss_step, raise_step) =
      (rules.drop_step[k], rules.miss_step[k], rules.raise_step[k])
    load[k] = load[k] +% ((gpu_time[k] -% load[k]) >> Int(rules.smoothing[k] & 31))
    heavy_drop = if load[k] > rules.drop_above[k] { drop_step } else { 0 }
    drop = max(heavy_drop, if lateness[k] > 0 { miss_step } else { 0 })
    calm = if (drop == 0) & (load[k] < rules.raise_below[k]) { calm_reports[k] +% 1 } else { 0 }
    is_raised = calm == rules.patience[k]
    dropped = max(rules.lowest[k], min(wanted[k], scale[k] -% drop))
    raised = min(full_scale, wanted[k] +% if is_raised { raise_step } else { 0 })
    wanted[k] = if drop == 0 { raised } else { dropped }
    calm_reports[k] = if is_raised { 0 } else { calm }
  }

  @load = load
  @calm_reports = calm_reports
  @wanted = wanted
}
