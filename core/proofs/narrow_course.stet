// What a narrow lane's state means, and why a stretch keeps it on course.

import ../batch { Pipeline }
import ../capacity { holds_run }
import ../course { Run, is_orderly, takes_its_turn }
import ../narrow { NarrowFrame }
import ../narrow_state { longest_lead, state_size }
import ../policy { shrunk }
import ../trace { Work, ticks_per_refresh }
import ./narrow_lane { Lane, Stretch, beat_in, is_short, misses_since, room_for, takes_its_beat }
import ./timing { may_arrive_at, refresh_of, refreshes_rise, shown_at, thinks_alike }

// This is a narrow lane's state when `next` is the run's next frame.
pub spec fn is_narrow_state(state: [u64], run: Run, pipeline: Pipeline, next: Int) -> Bool {
  opaque

  (newest, turn) = (beat_in(state, 1), run.at(next - 1))
  state.size == state_size(pipeline)
    and newest.slack == shown_at(run, next - 1) - turn.gpu_done
    and newest.scale == turn.scale
    and thinks_alike(newest.mind, turn.mind)
    and run.policy.allows(newest.mind)
    and newest.mind.load < u16.max_value()
    and (every age in 1..pipeline.queue + 1 { recalls_showing(state, run, next, age) })
    and (every age in 1..pipeline.window() + 1 { recalls_report(state, run, pipeline, next, age) })
}

pub spec fn recalls_showing(state: [u64], run: Run, next: Int, age: Int) -> Bool {
  refresh_of(run, next - 1) - refresh_of(run, next - age) == age - 1 + misses_since(state, age)
}

pub spec fn recalls_report(
  state: [u64],
  run: Run,
  pipeline: Pipeline,
  next: Int,
  age: Int,
) -> Bool {
  recent = beat_in(state, age)
  arrives = arrival_time(run, pipeline, next, -age, recent.arrives)
  recent.mind.scale == run.at(next - age).mind.scale
    and may_arrive_at(run, next - age, arrives, next, pipeline.window())
}

// The time that a Beat's `arrives` stands for, in a stretch that begins at frame `first`.
pub spec fn arrival_time(
  run: Run,
  pipeline: Pipeline,
  first: Int,
  frame: Int,
  arrives: Int,
) -> Int {
  delay = pipeline.window() - pipeline.queue
  (refresh_of(run, first - 1) + frame + 1 + arrives + delay) * ticks_per_refresh
}

// How long before the lanes would start a frame it really starts, and the total of that so far.
pub spec fn lag_of(run: Run, frame: Int) -> Int {
  shown_at(run, frame - run.queue) - run.start_of(frame)
}

pub spec fn lag_before(run: Run, next: Int) -> Int {
  if next <= 0 { 0 } else { lag_before(run, next - 1) + lag_of(run, next - 1) }
}

// Each of these frames starts just as the one `queue` before it appears.
pub spec fn are_in_step(run: Run, from: Int, to: Int) -> Bool {
  from >= run.queue and every frame in from..min(to, run.work.size) { lag_of(run, frame) == 0 }
}

pub spec fn is_ordinary(work: Work) -> Bool {
  work.cpu <= ticks_per_refresh and work.cpu + work.gpu < u16.max_value()
}

pub spec fn are_ordinary(work: [Work], from: Int, to: Int) -> Bool {
  every frame in max(from, 0)..min(to, work.size) { is_ordinary(work[frame]) }
}

// Once one frame is in step, ordinary frames stay so.
pub proof fn stay_in_step(run: Run, from: Int, to: Int) {
  require are_in_step(run, from, from + 1), are_ordinary(run.work, from, to)
  claim are_in_step(run, from, to)
  decreases max(to - from, 0)

  if to > from + 1 { stay_in_step(run, from, to - 1) }
}

// No report has arrived by this frame's start, nor by when the lanes would start it.
pub spec fn has_heard_nothing(run: Run, frame: Int) -> Bool {
  every earlier in 0..frame {
    run.arrival_of(earlier) > max(run.start_of(frame), shown_at(run, frame - run.queue))
  }
}

// This narrow frame leads a lane through the run's frame, in a stretch that begins at frame
// `first`.
pub spec fn leads(narrow_frame: NarrowFrame, run: Run, first: Int, frame: Int) -> Bool {
  opaque

  has_missed = refresh_of(run, frame - 1) - refresh_of(run, frame - run.queue) > run.queue - 1
  cpu_done = run.at(frame).cpu_done
  0 <= frame < run.work.size
    and narrow_frame.gpu == run.work[frame].gpu
    and is_short(narrow_frame)
    and (lag_of(run, frame) == 0 or (first == 0 and has_heard_nothing(run, frame)))
    and if has_missed {
      cpu_done <= run.at(frame - 1).gpu_done
    } else {
      narrow_frame.room == shown_at(run, frame - 1) + ticks_per_refresh - cpu_done
    }
}

// These narrow frames lead a lane on from frame `first`, and the frames after them can follow in
// any lanes.
pub spec fn all_lead(
  narrow_frames: [NarrowFrame],
  run: Run,
  pipeline: Pipeline,
  first: Int,
) -> Bool {
  next = first + narrow_frames.size
  0 <= first < next <= run.work.size
    and (every frame, narrow_frame in narrow_frames {
      leads(narrow_frame, run, first, first + frame)
    })
    and are_in_step(run, next, next + pipeline.window())
}

// What Shortcuts.of checks, for rules that never go below this scale.
pub spec fn has_short_lead(narrow_frame: NarrowFrame, pipeline: Pipeline, lowest: Int) -> Bool {
  (queue, gpu_time) = (pipeline.queue, shrunk(narrow_frame.gpu, lowest))
  rounding = (pipeline.window() - queue) * ticks_per_refresh - pipeline.feedback_delay
  min(queue * ticks_per_refresh - narrow_frame.room + gpu_time, (queue - 1) * gpu_time) > rounding
}

pub spec fn has_short_leads(stretch: Stretch, lowest: Int) -> Bool {
  every narrow_frame in stretch.frames { has_short_lead(narrow_frame, stretch.pipeline, lowest) }
}

// The lane's stretch is the part of the run from frame `first` on.
pub spec fn is_part_of(lane: Lane, run: Run, first: Int) -> Bool {
  stretch = lane.stretch
  holds_run(run, stretch.pipeline)
    and lane.policy == run.policy
    and all_lead(stretch.frames, run, stretch.pipeline, first)
    and (not stretch.has_short_leads or has_short_leads(stretch, lane.policy.lowest))
    and is_narrow_state(lane.state, run, stretch.pipeline, first)
}

pub proof fn is_sound(lane: Lane, run: Run, first: Int) {
  require is_part_of(lane, run, first)
  claim lane.is_sound()

  pipeline = lane.stretch.pipeline
  unfold lane.is_sound()

  prove every age in 1..pipeline.window() + 1 {
    lane.policy.lowest <= beat_in(lane.state, age).mind.scale <= 64
  } by {
    is_orderly(run, first - age)
  }
}

pub proof fn shrinks_less(time: Int, lower: Int, higher: Int) {
  require time >= 0, 0 <= lower <= higher
  claim shrunk(time, lower) <= shrunk(time, higher)
}

// A frame's slack is less than a refresh after a miss, and then grows by less than one a frame.
proof fn slack_grows_slowly(lane: Lane, frame: Int) {
  spec beat = lane.at(frame)
  spec previous = lane.at(frame - 1)
  spec queue = lane.stretch.pipeline.queue

  require lane.is_sound(), has_short_leads(lane.stretch, lane.policy.lowest)
  require 0 <= frame < lane.stretch.frames.size

  claim queue > 1 and (queue - 1) * beat.gpu_time > lane.stretch.rounding()
  claim beat.repeats >= previous.repeats
  claim if beat.repeats > previous.repeats {
    beat.slack < ticks_per_refresh
  } else {
    beat.slack <= previous.slack + ticks_per_refresh - beat.gpu_time
  }

  claim if lane.freed_for(frame) == previous.repeats {
    beat.slack + lane.stretch.rounding() < queue * ticks_per_refresh
  }

  takes_its_beat(lane, frame)
  narrow_lane.stays_in_range(lane, frame)
  shrinks_less(lane.stretch.frames[frame].gpu, lane.policy.lowest, beat.scale)
}

proof fn lead_is_short(lane: Lane, frame: Int) {
  spec queue = lane.stretch.pipeline.queue

  require lane.is_sound(), has_short_leads(lane.stretch, lane.policy.lowest)
  require queue <= frame < lane.stretch.frames.size

  claim lane.at(frame).slack + lane.stretch.rounding() < queue * ticks_per_refresh

  slack_grows_slowly(lane, frame)
  slack_grows_slowly(lane, frame - 1)
  if queue > 2 { slack_grows_slowly(lane, frame - 2) }
  if queue > 3 { slack_grows_slowly(lane, frame - 3) }
}

spec fn is_on_course(lane: Lane, run: Run, first: Int, frame: Int) -> Bool {
  (beat, turn, before) = (lane.at(frame), run.at(first + frame), run.at(first - 1))
  arrives = arrival_time(run, lane.stretch.pipeline, first, frame, beat.arrives)
  beat.slack == shown_at(run, first + frame) - turn.gpu_done
    and refresh_of(run, first - 1) + frame + 1 + beat.repeats == refresh_of(run, first + frame)
    and thinks_alike(beat.mind, turn.mind)
    and beat.repeats == turn.repeats - before.repeats
    and beat.total_scale == turn.total_scale - before.total_scale
    and beat.scale == turn.scale
    and beat.pulsing == turn.pulsing - before.pulsing
    and (frame < 0 or 0 <= arrives - run.arrival_of(first + frame) < ticks_per_refresh)
}

spec fn has_kept_course(lane: Lane, run: Run, first: Int, next: Int) -> Bool {
  every frame in -1..next { is_on_course(lane, run, first, frame) }
}

proof fn knows_showing(lane: Lane, run: Run, first: Int, next: Int, frame: Int) {
  require is_part_of(lane, run, first), has_kept_course(lane, run, first, next)
  require 0 <= next, -run.queue <= frame < next
  claim refresh_of(run, first - 1) + frame + 1 + lane.at(frame).repeats
    == refresh_of(run, first + frame)
}

// What the lane knows of a recent frame's report is as good as the truth, rounded up.
proof fn knows_report(lane: Lane, run: Run, first: Int, next: Int, frame: Int) {
  spec pipeline = lane.stretch.pipeline
  spec arrives = arrival_time(run, pipeline, first, frame, lane.at(frame).arrives)

  require is_part_of(lane, run, first), has_kept_course(lane, run, first, next)
  require 0 <= next, next - pipeline.window() <= frame < next

  claim lane.at(frame).mind.scale == run.at(first + frame).mind.scale
  claim if frame < 0 {
    may_arrive_at(run, first + frame, arrives, first, pipeline.window())
  } else {
    0 <= arrives - run.arrival_of(first + frame) < ticks_per_refresh
  }
}

proof fn wants_the_same(lane: Lane, run: Run, first: Int, frame: Int, newest: Int) {
  spec start = run.start_of(first + frame)
  spec oldest = frame - lane.stretch.pipeline.window()

  require is_part_of(lane, run, first), has_kept_course(lane, run, first, frame)
  require 0 <= frame < lane.stretch.frames.size, oldest <= newest < frame

  claim lane.wanted(lane.freed_for(frame), oldest, newest) == run.wanted(start, first + newest)

  decreases newest - oldest

  unfold leads(lane.stretch.frames[frame], run, first, first + frame)
  knows_report(lane, run, first, frame, newest)
  knows_showing(lane, run, first, frame, frame - run.queue)
  if newest > oldest {
    wants_the_same(lane, run, first, frame, newest - 1)
  } else if first + oldest >= 0 {
    timing.oldest_has_arrived(run, lane.stretch.pipeline, first + frame)
  }
}

// The reports that the lanes don't look at haven't arrived.
proof fn skipped_report_is_late(lane: Lane, run: Run, first: Int, frame: Int, skipped: Int) {
  require is_part_of(lane, run, first), has_kept_course(lane, run, first, frame)
  require 0 <= frame < lane.stretch.frames.size, skipped >= 0
  require first + frame - lane.stretch.least_age(frame) < skipped < first + frame
  claim run.arrival_of(skipped) > run.start_of(first + frame)

  unfold leads(lane.stretch.frames[frame], run, first, first + frame)
  timing.slack_is_short(run, skipped)
  refreshes_rise(run, first + frame - run.queue, skipped)
  if lane.stretch.has_short_leads and frame >= 2 * run.queue {
    is_sound(lane, run, first)
    lead_is_short(lane, skipped - first)
  }
}

// The lanes give a frame the room that it really has.
proof fn has_its_room(narrow_frame: NarrowFrame, run: Run, first: Int, frame: Int) {
  spec previous = run.at(frame - 1)
  spec shown = shown_at(run, frame - 1)
  spec has_no_miss =
    refresh_of(run, frame - 1) - refresh_of(run, frame - run.queue) == run.queue - 1

  require leads(narrow_frame, run, first, frame)

  claim room_for(run.queue, shown - previous.gpu_done, narrow_frame.room, has_no_miss)
    == shown + ticks_per_refresh - max(run.at(frame).cpu_done, previous.gpu_done)

  refreshes_rise(run, frame - run.queue, frame - 1)
  if not has_no_miss { timing.after_a_miss(run, frame - 1, run.queue - 1) }
}

proof fn keeps_course(lane: Lane, run: Run, first: Int, next: Int) {
  require is_part_of(lane, run, first), 0 <= next <= lane.stretch.frames.size
  claim has_kept_course(lane, run, first, next)
  decreases next

  (frame, at) = (next - 1, first + next - 1)
  if next > 0 {
    keeps_course(lane, run, first, frame)
    (start, age, narrow_frame) =
      (run.start_of(at), lane.stretch.least_age(frame), lane.stretch.frames[frame])
    wants_the_same(lane, run, first, frame, frame - age)
    prove every skipped in max(at - age + 1, 0)..at { run.arrival_of(skipped) > start } by {
      skipped_report_is_late(lane, run, first, frame, skipped)
    }

    timing.skips_late_reports(run, start, at - age, at - 1)
    knows_showing(lane, run, first, frame, frame - run.queue)
    has_its_room(narrow_frame, run, first, at)
    prove narrow_frame.gpu == run.work[at].gpu
    takes_its_beat(lane, frame)
    takes_its_turn(run, at)
    timing.takes_its_refresh(run, at)
    turn = run.at(at)
    prove lane.scale_of(frame) == turn.scale and is_on_course(lane, run, first, frame - 1)
    prove lane.at(frame).missed == turn.refresh - refresh_of(run, at - 1) - 1
    (own, true_mind) = (lane.at(frame - 1).mind, run.at(at - 1).mind)
    timing.answers_alike(run.policy, own, true_mind, turn.scale, turn.gpu_time, turn.missed)
  }

  prove is_on_course(lane, run, first, frame)
}

proof fn queue_slides(lane: Lane, next: Int, count: Int) {
  require count >= 0
  claim lane.queued(next + 1, count) - lane.queued(next, count)
    == lane.at(next).repeats - lane.at(next - count).repeats

  if count > 0 { queue_slides(lane, next, count - 1) }
}

proof fn counts_delay(lane: Lane, run: Run, first: Int, next: Int) {
  spec lag = lag_before(run, first + next) - lag_before(run, first)

  require is_part_of(lane, run, first), 0 <= next <= lane.stretch.frames.size

  claim lane.delay_before(next) * ticks_per_refresh + lag
    == run.at(first + next - 1).total_delay - run.at(first - 1).total_delay

  decreases next

  if next > 0 {
    counts_delay(lane, run, first, next - 1)
    keeps_course(lane, run, first, next)
    knows_showing(lane, run, first, next, next - 1 - run.queue)
    queue_slides(lane, next - 1, run.queue)
  }
}

// A stretch adds just what the run does to the totals, apart from the lag.
pub proof fn counts_right(lane: Lane, run: Run, first: Int) {
  spec size = lane.stretch.frames.size
  spec before = run.at(first - 1)
  spec after = run.at(first + size - 1)
  spec lag = lag_before(run, first + size) - lag_before(run, first)

  require is_part_of(lane, run, first)

  claim lane.last().repeats == after.repeats - before.repeats
  claim lane.delay_before(size) * ticks_per_refresh + lag == after.total_delay - before.total_delay
  claim lane.last().total_scale == after.total_scale - before.total_scale
  claim lane.last().pulsing == after.pulsing - before.pulsing

  keeps_course(lane, run, first, size)
  counts_delay(lane, run, first, size)
}

// Frames that start at refreshes can't tell if a report's arrival is rounded up to one.
pub proof fn rounds_up(run: Run, window: Int, next: Int, frame: Int, time: Int, refresh: Int) {
  require frame < next, are_in_step(run, next, next + window)
  require may_arrive_at(run, frame, time, next, window)
  require 0 <= refresh * ticks_per_refresh - time < ticks_per_refresh
  claim may_arrive_at(run, frame, refresh * ticks_per_refresh, next, window)
}

// A report's lead may be cut short, since it's in time for every frame either way.
pub proof fn cuts_lead(run: Run, pipeline: Pipeline, next: Int, age: Int, lead: Int) {
  spec window = pipeline.window()
  spec cut = arrival_time(run, pipeline, next, -age, -min(lead, longest_lead))

  require holds_run(run, pipeline), 1 <= age <= window, run.queue <= next <= run.work.size
  require refresh_of(run, next - 1) - refresh_of(run, next - run.queue) <= 12
  require may_arrive_at(
    run,
    next - age,
    arrival_time(run, pipeline, next, -age, -lead),
    next,
    window,
  )

  claim may_arrive_at(run, next - age, cut, next, window)

  prove every later in next..run.work.size {
    run.start_of(later) >= shown_at(run, next - run.queue)
  }
}

// It leaves the state for the next stretch.
pub proof fn ends_right(lane: Lane, run: Run, first: Int, end: [u64]) {
  spec pipeline = lane.stretch.pipeline
  spec size = lane.stretch.frames.size

  require is_part_of(lane, run, first), lane.ends_in(end)

  claim is_narrow_state(end, run, pipeline, first + size)

  next = first + size
  keeps_course(lane, run, first, size)
  is_sound(lane, run, first)
  narrow_lane.stays_in_range(lane, size - 1)
  prove is_on_course(lane, run, first, size - 1)
  prove every age in 1..pipeline.queue + 1 { recalls_showing(end, run, next, age) } by {
    knows_showing(lane, run, first, size, size - age)
  }

  prove every age in 1..pipeline.window() + 1 { recalls_report(end, run, pipeline, next, age) } by {
    knows_report(lane, run, first, size, size - age)
    lead = lane.last().repeats - lane.at(size - age).arrives
    time = arrival_time(run, pipeline, first, size - age, lane.at(size - age).arrives)
    if age <= size {
      refresh = time.floor_div(ticks_per_refresh)
      rounds_up(run, pipeline.window(), next, next - age, run.arrival_of(next - age), refresh)
    }

    cuts_lead(run, pipeline, next, age, lead)
  }
}
