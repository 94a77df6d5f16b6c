// Why a trace's narrow frames lead the lanes through its course, at its start and later on.

import ../batch { Pipeline }
import ../capacity { holds_run }
import ../course { Run, stays_in_order, takes_its_turn }
import ../narrow { NarrowFrame }
import ../policy { Mind }
import ../rule { full_scale }
import ../trace { Work, ticks_per_refresh }
import ./narrow_course {
  all_lead, are_in_step, are_ordinary, has_heard_nothing, is_narrow_state, is_ordinary, lag_before,
  lag_of, leads,
}
import ./narrow_lane { beat_in }
import ./timing { refresh_of, shown_at }
import ../narrow_state

pub spec fn stands_for(narrow_frame: NarrowFrame, work: Work, queue: Int) -> Bool {
  is_ordinary(work)
    and narrow_frame.gpu == work.gpu
    and narrow_frame.room == queue * ticks_per_refresh - work.cpu
}

// These stand for the frames from `first` on, and a window of ordinary frames follows them.
pub spec fn all_stand_for(
  narrow_frames: [NarrowFrame],
  work: [Work],
  pipeline: Pipeline,
  first: Int,
) -> Bool {
  0 <= first <= work.size - narrow_frames.size
    and (every at, narrow_frame in narrow_frames {
      stands_for(narrow_frame, work[first + at], pipeline.queue)
    })
    and (narrow_frames.size == 0
      or are_ordinary(work, first, first + narrow_frames.size + pipeline.window()))
}

proof fn frame_leads(narrow_frame: NarrowFrame, run: Run, first: Int, frame: Int) {
  require run.queue <= frame < run.work.size, lag_of(run, frame) == 0
  require stands_for(narrow_frame, run.work[frame], run.queue)
  claim leads(narrow_frame, run, first, frame)

  timing.refreshes_rise(run, frame - run.queue, frame - 1)
  if refresh_of(run, frame - 1) - refresh_of(run, frame - run.queue) > run.queue - 1 {
    timing.after_a_miss(run, frame - 1, run.queue - 1)
  }
}

proof fn adds_no_lag(run: Run, from: Int, to: Int) {
  require from <= to <= run.work.size, are_in_step(run, from, to)
  claim lag_before(run, to) == lag_before(run, from)
  decreases to - from

  if from < to { adds_no_lag(run, from, to - 1) }
}

// Once the frames are in step, they lead the lanes with no adjustment.
pub proof fn frames_lead(narrow_frames: [NarrowFrame], run: Run, pipeline: Pipeline, first: Int) {
  require holds_run(run, pipeline),
    narrow_frames.size > 0,
    all_stand_for(narrow_frames, run.work, pipeline, first)
  require are_in_step(run, first, first + 1)
  claim all_lead(narrow_frames, run, pipeline, first)
  claim lag_before(run, first + narrow_frames.size) == lag_before(run, first)

  narrow_course.stay_in_step(run, first, first + narrow_frames.size + pipeline.window())
  prove every at, narrow_frame in narrow_frames { leads(narrow_frame, run, first, first + at) } by {
    frame_leads(narrow_frame, run, first, first + at)
  }
}

// Until the first report arrives, every rule has the same timeline.
proof fn start_alike(a: Run, b: Run, next: Int) {
  require a.queue == b.queue, a.delay == b.delay, 0 <= next <= min(a.work.size, b.work.size)
  require every frame in 0..next { a.work[frame] == b.work[frame] }
  require every frame in 1..next { a.arrival_of(0) > a.start_of(frame) }
  claim every frame in -a.queue..next { has_same_times(a.at(frame), b.at(frame)) }
  decreases next

  if next > 0 {
    frame = next - 1
    start_alike(a, b, frame)
    prove has_same_times(a.at(frame - a.queue), b.at(frame - a.queue))
    draws_at_full_scale(a, frame)
    draws_at_full_scale(b, frame)
    takes_its_turn(a, frame)
    takes_its_turn(b, frame)
  }
}

spec fn has_same_times(a: course.Turn, b: course.Turn) -> Bool {
  a.cpu_done == b.cpu_done and a.gpu_done == b.gpu_done and a.refresh == b.refresh
}

proof fn draws_at_full_scale(run: Run, frame: Int) {
  require 0 <= frame < run.work.size, frame == 0 or run.arrival_of(0) > run.start_of(frame)
  claim run.wanted(run.start_of(frame), frame - 1) == full_scale
  claim has_heard_nothing(run, frame)

  prove every earlier in 0..frame { run.arrival_of(earlier) >= run.arrival_of(0) } by {
    stays_in_order(run, 0, earlier)
  }

  course.wants_newest(run, run.start_of(frame), frame - 1, -1)
}

// A narrow frame that comes before the frames are in step, with its room adjusted.
pub spec fn is_adjusted(narrow_frame: NarrowFrame, run: Run, frame: Int) -> Bool {
  opaque

  has_missed = refresh_of(run, frame - 1) - refresh_of(run, frame - run.queue) > run.queue - 1
  cpu_done = run.at(frame).cpu_done
  0 <= frame < run.work.size
    and narrow_frame.gpu == run.work[frame].gpu
    and narrow_frame.room == shown_at(run, frame - 1) + ticks_per_refresh - cpu_done
    and (frame == 0 or run.arrival_of(0) > run.start_of(frame))
    and (not has_missed or cpu_done <= run.at(frame - 1).gpu_done)
}

// The state of a lane that has had frames with no misses and no news, and has this much slack.
pub spec fn is_opening(state: [u64], slack: Int, pipeline: Pipeline) -> Bool {
  newest = beat_in(state, 1)
  state.size == narrow_state.state_size(pipeline)
    and newest.slack == slack
    and newest.scale == full_scale
    and newest.mind == Mind {}
    and every age in 1..pipeline.window() + 1 {
      narrow_state.field_in(state, narrow_state.calm_field + age) == full_scale
    }
}

// What opening.open works out from a sample run, whose frames are in step from `settled` on.
pub spec data Lead { sample: Run, settled: Int, narrow_frames: List<NarrowFrame>, state: List<u64> }

pub spec fn Lead.is_found(self, unadjusted: [NarrowFrame], pipeline: Pipeline) -> Bool {
  @sample.queue == pipeline.queue
    and @sample.delay == pipeline.feedback_delay
    and pipeline.queue <= @settled < @sample.work.size <= @narrow_frames.size == unadjusted.size
    and lag_of(@sample, @settled) == 0
    and is_opening(@state, shown_at(@sample, -1), pipeline)
    and every frame, narrow_frame in @narrow_frames {
      if frame < @settled {
        is_adjusted(narrow_frame, @sample, frame)
      } else {
        narrow_frame == unadjusted[frame]
      }
    }
}

spec fn have_same_times(a: Run, b: Run, next: Int) -> Bool {
  a.queue == b.queue
    and a.delay == b.delay
    and 0 < next <= min(a.work.size, b.work.size)
    and every frame in -a.queue..next { has_same_times(a.at(frame), b.at(frame)) }
}

proof fn lag_alike(a: Run, b: Run, next: Int, frame: Int) {
  require have_same_times(a, b, next), 0 <= frame <= next
  claim lag_of(a, frame) == lag_of(b, frame) and lag_before(a, frame) == lag_before(b, frame)
  decreases frame

  prove has_same_times(a.at(frame - a.queue), b.at(frame - a.queue))

  if frame > 0 { lag_alike(a, b, next, frame - 1) }
}

proof fn adjusted_frame_leads(
  narrow_frame: NarrowFrame,
  sample: Run,
  run: Run,
  next: Int,
  frame: Int,
) {
  require have_same_times(sample, run, next),
    0 <= frame < next,
    is_adjusted(narrow_frame, sample, frame)
  require sample.work[frame] == run.work[frame], is_ordinary(run.work[frame])
  claim leads(narrow_frame, run, 0, frame)

  prove has_same_times(sample.at(frame - run.queue), run.at(frame - run.queue))

  draws_at_full_scale(run, frame)
  timing.takes_its_refresh(run, frame)
}

// What holds of the sample run holds under any rule.
pub proof fn opens_right(lead: Lead, unadjusted: [NarrowFrame], run: Run, pipeline: Pipeline) {
  require lead.is_found(unadjusted, pipeline), holds_run(run, pipeline)
  require all_stand_for(unadjusted, run.work, pipeline, 0)
  require every frame, work in lead.sample.work { work == run.work[frame] }
  claim is_narrow_state(lead.state, run, pipeline, 0)
    and all_lead(lead.narrow_frames, run, pipeline, 0)
  claim lag_before(run, lead.narrow_frames.size) == lag_before(lead.sample, lead.settled)

  Lead { sample, settled, narrow_frames, state } = lead

  start_alike(sample, run, settled)
  lag_alike(sample, run, settled, settled)
  narrow_course.stay_in_step(run, settled, narrow_frames.size + pipeline.window())
  adds_no_lag(run, settled, narrow_frames.size)
  prove every frame, narrow_frame in narrow_frames { leads(narrow_frame, run, 0, frame) } by {
    if frame < settled {
      adjusted_frame_leads(narrow_frame, sample, run, settled, frame)
    } else {
      frame_leads(narrow_frame, run, 0, frame)
    }
  }
}
