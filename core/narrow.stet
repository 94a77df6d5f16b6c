// Replays a stretch of ordinary frames in 16-bit lanes, which takes far fewer instructions than
// wide.stet does. It uses the same ring of answers.
//
// While no frame has more than a refresh of processor work, each one starts exactly when the frame
// `queue` before it appears. So a lane needs no clock. It counts its repeats, and keeps the slack
// between when its last frame was drawn and when that appeared.

part proofs/narrow

import ./batch { Pipeline, Row, Settings, Tally, Words, lanes, row_of, state_in }
import ./capacity { max_stretch_frames, max_window }
import ./course { refresh_for }
import ./narrow_state {
  answer_in, calm_field, clear_fields, field_in, lead_in, load_field, longest_lead, missed_in,
  read_field, recent_field, scale_field, slack_field, state_size, write_field,
}
import ./policy { Policy, followed, shrunk }
import ./proofs/narrow_course
import ./proofs/narrow_lane { Lane, Stretch, beat_in, misses_since, room_for }
import ./rule { QueueLength, Scale, full_scale, gpu_time_at }
import ./trace { Work, ticks_per_refresh }

const period: u16 = ticks_per_refresh

// A frame as these lanes take it: its graphics work, and the time from the end of its processor
// work to its refresh if none of the frames ahead of it in the queue missed.
pub data NarrowFrame { gpu: u16, room: u16 }

// Returns none for a frame that isn't ordinary. An ordinary one misses at most three refreshes.
pub inline fn NarrowFrame.of(work: Work, queue: QueueLength) -> NarrowFrame? {
  if work.cpu > ticks_per_refresh or work.cpu + work.gpu >= u16.max_value() { return none }
  NarrowFrame { gpu: u16(work.gpu), room: try u16.of(queue * ticks_per_refresh - work.cpu) }
}

// Scales and steps are in 256ths here, so that a scale's square is the fraction of 2^16 to which
// graphics work shrinks.
const top_scale = 4 * full_scale

// The ranges on these let the lanes add without guards.
type FineScale = u16 where it <= top_scale
type CalmCount = u16 where it < u16.max_value()
type Count = i16 where -1_000 <= it <= 1_000

type Scales = [FineScale; lanes]
type CalmReports = [CalmCount; lanes]
type Counts = [Count; lanes]

inline fn scales_of(scale: fn(Int) -> u16) -> Scales {
  coarse = row_of(scale)
  var scales: Scales = [0; lanes]
  for k in 0..lanes { scales[k] = 4 * coarse[k] }
  scales
}

type Rules {
  lowest: Scales,
  smoothing: Row,
  // This is 2^16 >> smoothing, cut to 16 bits.
  borrow: Row,
  drop_above: Row,
  drop_step: Scales,
  miss_step: Scales,
  // A load below this is light, and calls for no drop.
  calm_below: Row,
  raise_step: Scales,
  patience: Row,
  largest_drop_step: FineScale,
}

inline fn Rules.of(settings: Settings) -> Rules {
  claim result.largest_drop_step == 4 * settings.largest_drop_step
  claim every k in 0..lanes {
    if settings.has_rule(k) { result.has(k, settings.policy(k)) }
  }

  // No load gets as high as the top of a u16, so that serves for any higher threshold.
  drop_above = row_of(k => u16(min(settings.drop_above(k), u16.max_value())))
  raise_below = row_of(k => u16(min(settings.raise_below(k), u16.max_value())))
  drop_step = scales_of(k => settings.drop_step(k))
  smoothing = row_of(k => settings.smoothing(k))
  Rules {
    lowest: scales_of(k => settings.lowest(k)),
    smoothing,
    borrow: row_of(k => (u16.max_value() >> Int(smoothing[k] & 15)) +% 1),
    drop_above,
    drop_step,
    miss_step: scales_of(k => settings.miss_step(k)),
    calm_below: row_of(k => {
      (light, unheavy) = (raise_below[k], drop_above[k].saturating_add(1))
      if drop_step[k] == 0 { light } else { min(light, unheavy) }
    }),
    raise_step: scales_of(k => settings.raise_step(k)),
    patience: row_of(k => settings.patience(k)),
    largest_drop_step: u16(4 * settings.largest_drop_step),
  }
}

// A frame's count of repeats when it appeared, that count less its report's lead, and the scale
// that the rule will want once the report arrives. Counts start from zero in each stretch.
type Slot {
  repeats: Counts = [0; lanes],
  arrives: Counts = [0; lanes],
  answer: Scales = [0; lanes],
}

// Scratch space for the recent frames.
pub type Ring { slots: [Slot; max_window] }

pub fn Ring.new() -> Ring { Ring { slots: [Slot {}; max_window] } }

// Only as much of the ring is used as the window needs, which keeps it in the cache.
inline fn ring_mask_for(window: Int) -> Int {
  require 1 <= window <= max_window
  claim never panics

  ((1 << (window - 1).bit_width()) - 1) & (max_window - 1)
}

type State {
  slack: Row,
  load: Row,
  // The scale that the newest frame got.
  scale: Scales,
  calm_reports: Row,
  total_scale: Row = [0; lanes],
  pulsing: Row = [0; lanes],
  lowest_scale: Row = [0; lanes],
  highest_load: Row = [0; lanes],
}

// The delay is rounded up to whole refreshes, and this much of a frame's slack makes up for that.
inline fn rounding_of(pipeline: Pipeline) -> u16 {
  claim result == (pipeline.window() - pipeline.queue) * ticks_per_refresh - pipeline.feedback_delay

  u16(-pipeline.feedback_delay & (ticks_per_refresh - 1))
}

// What the lanes needn't look out for in a stretch.
pub data Shortcuts {
  // No frame has so much slack that its report's lead is as long as the queue.
  has_short_leads: Bool,
  // No frame's graphics work is too much for an i16.
  has_short_frames: Bool,
}

pub spec fn Shortcuts.fit(self, stretch: [NarrowFrame]) -> Bool {
  not @has_short_frames or every narrow_frame in stretch { narrow_frame.gpu <= i16.max_value() }
}

// `lowest` is the lowest scale that any lane may have.
pub fn Shortcuts.of(stretch: [NarrowFrame], pipeline: Pipeline, lowest: Scale) -> Shortcuts {
  claim result.fit(stretch)
  claim if result.has_short_leads {
    every narrow_frame in stretch { narrow_course.has_short_lead(narrow_frame, pipeline, lowest) }
  }

  Shortcuts {
    // The slack falls short of the queue's length by at least the frame's own work, or else, if the
    // frame follows a miss, by the graphics work of those since.
    has_short_leads: stretch.all(narrow_frame => {
      gpu_time = gpu_time_at(lowest, narrow_frame.gpu)
      own = pipeline.queue * ticks_per_refresh - Int(narrow_frame.room) + gpu_time
      min(own, (pipeline.queue - 1) * gpu_time) > rounding_of(pipeline)
    }),
    has_short_frames: stretch.all(narrow_frame => narrow_frame.gpu <= i16.max_value()),
  }
}

// A batch as its stretch begins.
pub spec data Batch { packed: List<Words>, settings: Settings, stretch: Stretch }

pub spec fn Batch.lane(self, k: Int) -> Lane {
  opaque

  require 0 <= k < lanes
  claim result.state == state_in(@packed, k) and result.policy == @settings.policy(k)
  claim result.stretch == @stretch

  Lane { state: state_in(@packed, k), policy: @settings.policy(k), stretch: @stretch }
}

pub spec fn Batch.is_sound(self, k: Int) -> Bool {
  opaque

  require 0 <= k < lanes
  claim if result { @settings.has_rule(k) }

  @settings.has_rule(k) and @lane(k).is_sound()
}

spec fn Batch.window(self) -> Int { @stretch.pipeline.window() }

// Lane k has ended with the exact state and totals.
pub spec fn has_replayed(lane: Lane, packed: [Words], tally: Tally, k: Int) -> Bool {
  require 0 <= k < lanes

  last = lane.last()
  lane.ends_in(state_in(packed, k))
    and tally.repeats[k] == last.repeats
    and tally.scale[k] == last.total_scale
    and tally.pulsing[k] == last.pulsing
    and tally.delay_refreshes[k] == lane.delay_before(lane.stretch.frames.size)
    and tally.lowest_scale[k] == last.lowest_scale
    and tally.highest_load[k] >= last.highest_load
}

// Takes every lane through a stretch.
pub simd fn replay(
  stretch: [NarrowFrame],
  shortcuts: Shortcuts,
  pipeline: Pipeline,
  settings: Settings,
  edit packed: [Words],
  edit ring: Ring,
  edit tally: Tally,
) {
  spec began = Batch {
    packed: old packed,
    settings,
    stretch: Stretch {
      pipeline,
      frames: stretch,
      has_short_leads: shortcuts.has_short_leads,
      largest_drop_step: settings.largest_drop_step,
    },
  }

  require 1 <= stretch.size <= max_stretch_frames, packed.size == state_size(pipeline)
  proved require shortcuts.fit(stretch)
  claim every k in 0..lanes {
    if began.is_sound(k) { has_replayed(began.lane(k), packed, tally, k) }
  }

  batch: ProofOnly<Batch> = proof_only(began)
  rules = Rules.of(settings)
  before = unpack(packed, pipeline, edit ring, batch)
  repeats_before = queued_repeats(ring, 0, pipeline, batch)
  after = match pipeline.queue {
    1 => advance<1>(stretch, shortcuts, pipeline, rules, before, edit ring, batch)
    2 => advance<2>(stretch, shortcuts, pipeline, rules, before, edit ring, batch)
    3 => advance<3>(stretch, shortcuts, pipeline, rules, before, edit ring, batch)
    4 => advance<4>(stretch, shortcuts, pipeline, rules, before, edit ring, batch)
  }

  // A frame's delay is a refresh for each place in the queue, and one for each repeat since it
  // started. Over a stretch, those repeats add up to the last few counts less the few before it.
  repeats_after = queued_repeats(ring, stretch.size, pipeline, batch)
  queued = i16(pipeline.queue * stretch.size)
  tally.delay_refreshes = row_of(k => u16(queued + repeats_after[k] - repeats_before[k]))

  proof slots_differ(stretch.size - 1, pipeline.window())
  last = (stretch.size - 1) & ring_mask_for(pipeline.window())
  tally.repeats = row_of(k => u16(ring.slots[last].repeats[k]))
  tally.scale = row_of(k => after.total_scale[k] >> 2)
  tally.pulsing = row_of(k => after.pulsing[k] >> 2)
  tally.lowest_scale = row_of(k => after.lowest_scale[k] >> 2)
  tally.highest_load = after.highest_load
  pack(after, ring, stretch.size, pipeline, edit packed, batch)
}

// Adds up the counts of the `queue` frames before this one.
inline fn queued_repeats(
  ring: Ring,
  frame: Int,
  pipeline: Pipeline,
  batch: ProofOnly<Batch>,
) -> [i16; lanes] {
  proved require pipeline == batch.stretch.pipeline and 0 <= frame <= max_stretch_frames
  proved require ring.has_counts(batch, frame)
  claim every k in 0..lanes {
    if batch.is_sound(k) { result[k] == batch.lane(k).queued(frame, pipeline.queue) }
  }

  var sum: [i16; lanes] = [0; lanes]
  for age in 1..pipeline.queue + 1 {
    invariant every k in 0..lanes {
      if batch.is_sound(k) { sum[k] == batch.lane(k).queued(frame, age - 1) }
    }

    slot = (frame - age) & ring_mask_for(pipeline.window())
    for k in 0..lanes { sum[k] += ring.slots[slot].repeats[k] }
  }

  sum
}

inline fn unpack(
  packed: [Words],
  pipeline: Pipeline,
  edit ring: Ring,
  batch: ProofOnly<Batch>,
) -> State {
  proved require packed == batch.packed and pipeline == batch.stretch.pipeline
  claim result.has_begun(batch) and ring.has_counts(batch, 0)
  claim ring.has_answers(batch, -pipeline.window(), 0)

  var repeats: Counts = [0; lanes]
  for age in 1..pipeline.window() + 1 {
    invariant every k in 0..lanes { repeats[k] == -misses_since(state_in(packed, k), age) }
    invariant every k in 0..lanes {
      every frame in 1 - age..0 {
        (known, beat) = (ring.slots[slot_of(frame, pipeline.window())], batch.lane(k).at(frame))
        known.repeats[k] == beat.repeats
          and known.arrives[k] == beat.arrives
          and known.answer[k] == 4 * beat.mind.scale
      }
    }

    proof all_begin(batch, age)
    proof slots_differ(-age, pipeline.window())
    fields = read_field(packed, calm_field + age)
    slot = -age & ring_mask_for(pipeline.window())
    ring.slots[slot].unpack(fields, repeats)
    for k in 0..lanes { repeats[k] -= i16(missed_in(fields[k])) }
  }

  scale = read_field(packed, scale_field)
  State {
    slack: read_field(packed, slack_field),
    load: read_field(packed, load_field),
    scale: scales_of(k => scale[k]),
    calm_reports: read_field(packed, calm_field),
  }
}

inline fn Slot.unpack(edit self, fields: Row, repeats: Counts) {
  claim every k in 0..lanes {
    @repeats[k] == repeats[k]
      and @arrives[k] == -Int(lead_in(fields[k]))
      and @answer[k] == 4 * answer_in(fields[k])
  }

  @repeats = repeats
  for k in 0..lanes { @arrives[k] = -i16(lead_in(fields[k])) }
  @answer = scales_of(k => answer_in(fields[k]))
}

inline fn Slot.fields(self, before: Slot, last: Slot) -> Row {
  claim every k in 0..lanes {
    answer_in(result[k]) == @answer[k] / 4
      and lead_in(result[k]) == min(longest_lead, last.repeats[k] - @arrives[k])
      and missed_in(result[k]) == @repeats[k] - before.repeats[k]
  }

  var fields: Row = [0; lanes]
  for k in 0..lanes {
    (lead, missed) = (u16(last.repeats[k] - @arrives[k]), u16(@repeats[k] - before.repeats[k]))
    fields[k] = recent_field(@answer[k] >> 2, lead, missed)
  }

  fields
}

inline fn pack(
  state: State,
  ring: Ring,
  frames: Int,
  pipeline: Pipeline,
  edit packed: [Words],
  batch: ProofOnly<Batch>,
) {
  proved require pipeline == batch.stretch.pipeline and packed.size == state_size(pipeline)
  proved require frames == batch.stretch.frames.size <= max_stretch_frames
  proved require state.has_ended(batch) and ring.has_counts(batch, frames)
  proved require ring.has_answers(batch, frames - pipeline.window(), frames)
  claim every k in 0..lanes {
    if batch.is_sound(k) { batch.lane(k).ends_in(state_in(packed, k)) }
  }

  scale = row_of(k => state.scale[k] >> 2)
  clear_fields(edit packed)
  write_field(edit packed, slack_field, state.slack)
  write_field(edit packed, load_field, state.load)
  write_field(edit packed, scale_field, scale)
  write_field(edit packed, calm_field, state.calm_reports)

  mask = ring_mask_for(pipeline.window())
  last = (frames - 1) & mask
  for age in 1..pipeline.window() + 1 {
    invariant narrow_state.begins_with(packed, state.slack, state.load, scale, state.calm_reports)
    invariant every k in 0..lanes {
      if batch.is_sound(k) {
        every newer in 1..age {
          batch.lane(k).recalls(field_in(state_in(packed, k), calm_field + newer), newer)
        }
      }
    }

    // Once a frame has left the queue, its misses no longer matter, and are packed as none.
    (slot, before) = ((frames - age) & mask, (frames - age - Int(age < pipeline.queue)) & mask)
    fields = ring.slots[slot].fields(ring.slots[before], ring.slots[last])
    proof slots_differ(frames - 1, pipeline.window())
    proof slots_differ(frames - age, pipeline.window())
    proof slots_differ(frames - age - 1, pipeline.window())

    write_field(edit packed, calm_field + age, fields)
  }
}

// This is where nearly all the time goes. It has a copy for each length of queue.
simd fn advance<queue>(
  stretch: [NarrowFrame],
  shortcuts: Shortcuts,
  pipeline: Pipeline,
  rules: Rules,
  state: State,
  edit ring: Ring,
  batch: ProofOnly<Batch>,
) -> State {
  require 1 <= stretch.size <= max_stretch_frames
  proved require stretch == batch.stretch.frames and pipeline == batch.stretch.pipeline
  proved require queue == pipeline.queue and rules.are_for(batch) and state.has_begun(batch)
  proved require shortcuts.has_short_leads == batch.stretch.has_short_leads
    and shortcuts.fit(stretch)
  proved require ring.has_counts(batch, 0) and ring.has_answers(batch, -pipeline.window(), 0)
  claim result.has_ended(batch) and ring.has_counts(batch, stretch.size)
  claim ring.has_answers(batch, stretch.size - pipeline.window(), stretch.size)

  window = pipeline.window()
  (mask, rounding) = (ring_mask_for(window), rounding_of(pipeline))
  has_low_loads = shortcuts.has_short_frames and state.load.all(load => load <= i16.max_value())

  // These are separate variables, and not a record, so that they stay in registers.
  var slack = copy state.slack, load = copy state.load, wanted = copy ring.slots[-1 & mask].answer
  var calm_reports: CalmReports = [0; lanes], repeats: Counts = [0; lanes]
  var total_scale: Row = [0; lanes], pulsing: Row = [0; lanes]
  var lowest_scale: Row = [top_scale; lanes]
  var highest_load: Row = [0; lanes]
  for k in 0..lanes { calm_reports[k] = state.calm_reports[k] }

  // Each frame's report is answered during the next frame, so that the processor has two separate
  // jobs to overlap.
  var drawn_scale = copy state.scale, gpu_time: Row = [0; lanes], missed_ticks: Row = [0; lanes]
  proof all_begin(batch, 1)
  proof slots_differ(-1, window)
  for frame, narrow_frame in stretch {
    spec answered = max(frame - 2, -1)

    invariant every k in 0..lanes {
      0 <= repeats[k] <= 3 * frame
        and total_scale[k] <= top_scale * frame
        and pulsing[k] <= top_scale * frame
    }

    invariant ring.has_counts(batch, frame)
      and ring.has_answers(batch, frame - window, answered + 1)
    invariant have_drawn(batch, frame - 1, slack, repeats, total_scale)
    invariant have_pulsed(batch, frame - 1, drawn_scale, pulsing)
    invariant frame == 0 or have_reported(batch, frame - 1, drawn_scale, gpu_time, missed_ticks)
    invariant have_followed(batch, answered, load)
    invariant have_answered(batch, answered, wanted, calm_reports)
    invariant have_noted(batch, answered, lowest_scale, highest_load)
    invariant not has_low_loads or (are_low(batch, load) and are_low(batch, gpu_time))

    // A report from fewer frames ago would need too long a lead. The shortcut doesn't hold for
    // those that depend on frames before the stretch.
    is_short = shortcuts.has_short_leads and frame >= 2 * queue
    least_age = (window - queue + Int(is_short)).clamp(1, queue + 1)

    // The frame starts as this one appears, and takes the newest answer that has arrived by then.
    // Each newer report needs a refresh more of lead, so its deadline is one less.
    freed = if queue == 1 { repeats } else { ring.slots[(frame - queue) & mask].repeats }
    var scale = copy ring.slots[(frame - window) & mask].answer, deadline: [i16; lanes] = [0; lanes]
    for k in 0..lanes { deadline[k] = freed[k] }
    proof slots_differ(frame - queue, window)
    proof slots_differ(frame - window, window)
    proof all_choose(batch, frame, frame - window)
    prove have_deadlines(batch, frame, 0, deadline)
    prove window == 1 or have_chosen(batch, frame, frame - window, scale)
    for newer in 0..window - max(2, least_age) {
      invariant every k in 0..lanes { deadline[k] >= -1_000 - newer }
      invariant have_deadlines(batch, frame, newer, deadline)
      invariant window == 1 or have_chosen(batch, frame, frame - window + newer, scale)

      proof slots_differ(frame - window + 1 + newer, window)
      proof all_choose(batch, frame, frame - window + 1 + newer)
      take_if_arrived(edit scale, ring.slots[(frame - window + 1 + newer) & mask], deadline)
      for k in 0..lanes { deadline[k] -= 1 }
    }

    proof slots_differ(frame - 1, window)
    last = (frame - 1) & mask
    if frame > 0 {
      proof all_take_a_beat(batch, frame - 1)
      if has_low_loads {
        follow_low(edit load, gpu_time, rules, batch)
      } else {
        follow(edit load, gpu_time, rules, batch)
      }

      prove have_followed(batch, frame - 1, load)
      answer(
        edit wanted,
        edit calm_reports,
        load,
        drawn_scale,
        missed_ticks,
        rules,
        batch,
        proof_only(frame - 1),
      )
      ring.slots[last].answer = wanted
      for k in 0..lanes { lowest_scale[k] = min(lowest_scale[k], wanted[k]) }
      note_load<queue>(edit highest_load, load, missed_ticks, rules)
    }

    prove have_followed(batch, frame - 1, load)
      and have_answered(batch, frame - 1, wanted, calm_reports)
    prove have_noted(batch, frame - 1, lowest_scale, highest_load)
    prove ring.has_counts(batch, frame) and ring.has_answers(batch, frame - window, frame)
    proof all_choose(batch, frame, frame - 1)
    if window == 1 {
      scale = wanted
    } else if least_age == 1 {
      take_if_arrived(edit scale, ring.slots[last], deadline)
    }

    prove have_chosen(batch, frame, frame - batch.stretch.least_age(frame), scale)
    proof all_take_a_beat(batch, frame)
    for k in 0..lanes { pulsing[k] += scale[k].saturating_sub(drawn_scale[k]) }
    drawn_scale = scale
    gpu_time = gpu_times(narrow_frame.gpu, scale)
    prove every k in 0..lanes {
      if batch.is_sound(k) {
        lane = batch.lane(k)
        scale[k] == 4 * lane.at(frame).scale
          and gpu_time[k] == lane.at(frame).gpu_time
          and freed[k] == lane.freed_for(frame)
      }
    }

    missed_ticks = draw<queue>(edit slack, gpu_time, narrow_frame.room, freed, repeats)
    for k in 0..lanes { repeats[k] += i16(missed_ticks[k] >> 14) }
    for k in 0..lanes { total_scale[k] += scale[k] }

    prove have_reported(batch, frame, drawn_scale, gpu_time, missed_ticks)
    prove have_drawn(batch, frame, slack, repeats, total_scale)
    ring.note(frame, mask, repeats, slack, rounding, batch)
  }

  proof all_take_a_beat(batch, stretch.size - 1)
  proof slots_differ(stretch.size - 1, window)
  follow(edit load, gpu_time, rules, batch)
  answer(
    edit wanted,
    edit calm_reports,
    load,
    drawn_scale,
    missed_ticks,
    rules,
    batch,
    proof_only(stretch.size - 1),
  )
  ring.slots[(stretch.size - 1) & mask].answer = wanted

  // At full scale the count of calm reports makes no difference, and without it more lanes have
  // equal states.
  State {
    slack: row_of(k => slack[k]),
    load: row_of(k => load[k]),
    scale: drawn_scale,
    calm_reports: row_of(k => if wanted[k] == top_scale { 0 } else { calm_reports[k] }),
    total_scale: row_of(k => total_scale[k]),
    pulsing: row_of(k => pulsing[k]),
    lowest_scale: row_of(k => min(lowest_scale[k], wanted[k])),
    highest_load: row_of(k => max(highest_load[k], load[k])),
  }
}

// Puts a frame's counts in the ring, in place of the oldest's.
inline fn Ring.note(
  edit self,
  frame: Int,
  mask: Int,
  repeats: Counts,
  slack: Row,
  rounding: u16,
  batch: ProofOnly<Batch>,
) {
  spec window = batch.window()

  proved require 0 <= frame < batch.stretch.frames.size <= max_stretch_frames
  proved require mask == ring_mask_for(window) and rounding == batch.stretch.rounding()
  proved require @has_counts(batch, frame) and @has_answers(batch, frame - window, frame)
  proved require every k in 0..lanes {
    beat = batch.lane(k).at(frame)
    if batch.is_sound(k) { slack[k] == beat.slack and repeats[k] == beat.repeats }
  }

  claim @has_counts(batch, frame + 1) and @has_answers(batch, frame + 1 - window, frame)

  proof slots_differ(frame, window)
  @slots[frame & mask].count(repeats, slack, rounding)
}

inline fn Slot.count(edit self, repeats: Counts, slack: Row, rounding: u16) {
  claim @answer == old @answer
  claim every k in 0..lanes {
    @repeats[k] == repeats[k]
      and @arrives[k] == repeats[k] - (Int(slack[k]) + rounding) / ticks_per_refresh
  }

  @repeats = repeats
  for k in 0..lanes { @arrives[k] = repeats[k] - i16(lead_for(slack[k], rounding)) }
}

inline fn take_if_arrived(edit scale: Scales, slot: Slot, deadline: [i16; lanes]) {
  claim every k in 0..lanes {
    scale[k] == if slot.arrives[k] < deadline[k] { slot.answer[k] } else { (old scale)[k] }
  }

  for k in 0..lanes {
    newer = slot.answer[k]
    scale[k] = if slot.arrives[k] < deadline[k] { newer } else { scale[k] }
  }
}

// The time saved is rounded down, and the share saved is 2^16 less the scale's square.
inline fn gpu_times(at_full_scale: u16, scale: Scales) -> Row {
  claim every k in 0..lanes {
    if scale[k] >= 4 and scale[k] % 4 == 0 { result[k] == shrunk(at_full_scale, scale[k] / 4) }
  }

  row_of(k => at_full_scale - u16((u32(at_full_scale) * u32(0 -% scale[k] *% scale[k])) >> 16))
}

// Takes a frame through the graphics processor and onto the screen. Returns the refreshes that it
// missed, in ticks.
inline fn draw<queue>(
  edit slack: Row,
  gpu_time: Row,
  cpu_room: u16,
  freed: Counts,
  repeats: Counts,
) -> Row {
  claim every k in 0..lanes {
    left = room_for(queue, (old slack)[k], cpu_room, freed[k] == repeats[k]) - gpu_time[k]
    if left >= -3 * ticks_per_refresh {
      result[k] == max(0, refresh_for(-left)) * ticks_per_refresh and slack[k] == left + result[k]
    }
  }

  var missed_ticks: Row = [0; lanes]
  for k in 0..lanes {
    // After a miss in the queue, the processor is so far ahead that it can't hold this frame up.
    // Only without one can this sum reach the top of a u16, and then cpu_room is no more than it.
    gpu_room = slack[k].saturating_add(period)
    room = if queue == 1 {
      cpu_room
    } else if freed[k] == repeats[k] {
      min(gpu_room, cpu_room)
    } else {
      gpu_room
    }

    // If the frame is late, this wraps, and its low bits are the time to the next refresh.
    left = room -% gpu_time[k]
    slack[k] = max(room.saturating_sub(gpu_time[k]), left & (period - 1))
    missed_ticks[k] = slack[k] -% left
  }

  missed_ticks
}

// The whole refreshes in the sum of these two, which may not fit a u16.
inline fn lead_for(slack: u16, rounding: u16) -> u16 {
  claim result == (Int(slack) + rounding) / ticks_per_refresh

  (slack >> 14) + (((slack & (period - 1)) + rounding) >> 14)
}

// With a queue of one, most heavy frames also miss, so it pays to leave out those for which the
// miss decides the drop.
inline fn note_load<queue>(edit highest: Row, load: Row, missed_ticks: Row, rules: Rules) {
  claim every k in 0..lanes {
    is_left_out = queue == 1 and min(missed_ticks[k], rules.miss_step[k]) >= rules.largest_drop_step
    highest[k] == max((old highest)[k], if is_left_out { 0 } else { load[k] })
  }

  for k in 0..lanes {
    miss_drop = min(missed_ticks[k], rules.miss_step[k])
    is_left_out = queue == 1 and miss_drop >= rules.largest_drop_step
    highest[k] = if is_left_out { highest[k] } else { max(highest[k], load[k]) }
  }
}

// Moves the load toward a report's graphics time. Their difference has 17 bits, and where it's
// negative, its low 16 are too high by the borrow.
inline fn follow(edit load: Row, gpu_time: Row, rules: Rules, batch: ProofOnly<Batch>) {
  claim every k in 0..lanes {
    policy = batch.lane(k).policy
    if rules.has(k, policy) {
      load[k] == followed((old load)[k], gpu_time[k], policy.smoothing)
    }
  }

  for k in 0..lanes {
    proof follows_by_borrowing(load[k], gpu_time[k], batch.lane(k).policy.smoothing)
    borrow = rules.borrow[k]
    moved = load[k] +% ((gpu_time[k] -% load[k]) >> Int(rules.smoothing[k] & 15))
    load[k] = if gpu_time[k] < load[k] { moved -% borrow } else { moved }
  }
}

// The same where both fit an i16, and so does their difference.
inline fn follow_low(edit load: Row, gpu_time: Row, rules: Rules, batch: ProofOnly<Batch>) {
  claim every k in 0..lanes {
    policy = batch.lane(k).policy
    if rules.has(k, policy) and max((old load)[k], gpu_time[k]) <= i16.max_value() {
      load[k] == followed((old load)[k], gpu_time[k], policy.smoothing)
    }
  }

  for k in 0..lanes {
    load[k] = load[k] +% u16.wrap(i16.wrap(gpu_time[k] -% load[k]) >> Int(rules.smoothing[k] & 15))
  }
}

// Does in each lane the rest of what Controller.after does. A missed refresh is more ticks than any
// step, so the smaller of the two is the drop for a miss. Every value is loaded before an `if`
// chooses it, or the loop wouldn't be vectorized.
inline fn answer(
  edit wanted: Scales,
  edit calm_reports: CalmReports,
  load: Row,
  scale: Scales,
  missed_ticks: Row,
  rules: Rules,
  batch: ProofOnly<Batch>,
  frame: ProofOnly<Int>,
) {
  proved require 0 <= frame < batch.stretch.frames.size and rules.are_for(batch)
  proved require have_answered(batch, frame - 1, wanted, calm_reports)
  proved require have_followed(batch, frame, load)
  proved require every k in 0..lanes {
    if batch.is_sound(k) {
      beat = batch.lane(k).at(frame)
      scale[k] == 4 * beat.scale and missed_ticks[k] == beat.missed * ticks_per_refresh
    }
  }

  claim have_answered(batch, frame, wanted, calm_reports)

  proof all_take_a_beat(batch, frame)
  for k in 0..lanes {
    invariant every other in 0..lanes {
      if batch.is_sound(other) {
        mind = batch.lane(other).at(if other < k { frame } else { frame - 1 }).mind
        wanted[other] == 4 * mind.scale and calm_reports[other] == mind.calm_reports
      }
    }

    spec lane = batch.lane(k)
    spec beat = lane.at(frame)
    proof unfold lane.policy.answer(
      lane.at(frame - 1).mind,
      beat.scale,
      beat.gpu_time,
      beat.missed > 0,
    )
    (drop_step, raise_step) = (rules.drop_step[k], rules.raise_step[k])
    miss_drop = min(missed_ticks[k], rules.miss_step[k])
    drop = if load[k] > rules.drop_above[k] { max(drop_step, miss_drop) } else { miss_drop }
    is_calm = (miss_drop == 0) & (load[k] < rules.calm_below[k])
    calm = calm_reports[k] + 1
    is_due = calm >= rules.patience[k]
    raised = if is_calm & is_due { wanted[k] + raise_step } else { wanted[k] }
    highest = if drop == 0 { top_scale } else { scale[k].saturating_sub(drop) }
    wanted[k] = max(rules.lowest[k], min(raised, highest))
    calm_reports[k] = if is_calm & (not is_due) { calm } else { 0 }
  }
}
