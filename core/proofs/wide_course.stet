// What a wide lane's state means, and why a stretch keeps it on course.

import ../batch { Pipeline }
import ../capacity { holds_run, holds_stretch, max_load_ticks }
import ../course { Run, is_orderly, stays_in_order, takes_its_turn }
import ../policy { Mind }
import ../trace { Work, ticks_per_refresh }
import ../wide { Recent }
import ./timing { may_arrive_at, refresh_of, shown_at, thinks_alike }
import ./wide_lane {
  Beat, Lane, beat_in, before_the_stretch, earliest, least_age, recalls, takes_its_beat,
}

// This is a wide lane's state when `next` is the run's next frame.
pub spec fn is_wide_state(state: [u64], run: Run, pipeline: Pipeline, next: Int) -> Bool {
  opaque

  (origin, newest, turn) = (shown_at(run, next - 1), beat_in(state, 1), run.at(next - 1))
  state.size == 2 + pipeline.window()
    and earliest <= newest.cpu_done <= 0
    and earliest <= newest.gpu_done <= 0
    and turn.cpu_done <= origin + newest.cpu_done <= run.start_of(next)
    and origin + newest.gpu_done == turn.gpu_done
    and newest.scale == turn.scale
    and thinks_alike(newest.mind, turn.mind)
    and run.policy.allows(newest.mind)
    and newest.mind.load <= max_load_ticks
    and (every age in 1..pipeline.queue + 1 { recalls_showing(state, run, next, age) })
    and (every age in 1..pipeline.window() + 1 { recalls_report(state, run, pipeline, next, age) })
}

// An appearance is exact, unless it's too long ago to hold up a frame.
pub spec fn recalls_showing(state: [u64], run: Run, next: Int, age: Int) -> Bool {
  (recent, shown) = (beat_in(state, age), run.at(next - age).shown() - shown_at(run, next - 1))
  recent.shown == shown or shown <= recent.shown < recent.cpu_done
}

pub spec fn recalls_report(
  state: [u64],
  run: Run,
  pipeline: Pipeline,
  next: Int,
  age: Int,
) -> Bool {
  recent = beat_in(state, age)
  recent.mind.scale == run.at(next - age).mind.scale
    and may_arrive_at(
      run,
      next - age,
      shown_at(run, next - 1) + recent.arrives,
      next,
      pipeline.window(),
    )
}

// All of this state's times are the trace's start, and it's counted from the refresh before the
// first frame appears.
pub spec fn is_opening(state: [u64], first: Work, pipeline: Pipeline) -> Bool {
  start = (1 - max(1, course.refresh_for(first.cpu + first.gpu))) * ticks_per_refresh
  state.size == 2 + pipeline.window() and every age in 1..pipeline.window() + 1 {
    beat_in(state, age)
      == Beat { cpu_done: start, gpu_done: start, shown: start, arrives: start, mind: Mind {} }
  }
}

pub proof fn opens_right(state: [u64], run: Run, pipeline: Pipeline) {
  require holds_run(run, pipeline), is_opening(state, run.work[0], pipeline)
  claim is_wide_state(state, run, pipeline, 0)
}

// The lane's stretch is the part of the run from frame `first` on.
pub spec fn is_part_of(lane: Lane, run: Run, first: Int) -> Bool {
  holds_run(run, lane.pipeline)
    and lane.policy == run.policy
    and 0 <= first
    and 0 < lane.work.size <= run.work.size - first
    and holds_stretch(lane.work)
    and (every frame, work in lane.work { work == run.work[first + frame] })
    and is_wide_state(lane.state, run, lane.pipeline, first)
}

pub proof fn is_sound(lane: Lane, run: Run, first: Int) {
  require is_part_of(lane, run, first)
  claim lane.is_sound()

  unfold lane.is_sound()
  prove every age in 1..lane.state.size - 1 { beat_in(lane.state, age).mind.scale <= 64 } by {
    is_orderly(run, first - age)
  }
}

spec fn is_on_course(lane: Lane, run: Run, first: Int, frame: Int) -> Bool {
  (beat, turn, before) = (lane.at(frame), run.at(first + frame), run.at(first - 1))
  origin = shown_at(run, first - 1)
  origin + beat.gpu_done == turn.gpu_done
    and refresh_of(run, first - 1) + beat.refreshes == refresh_of(run, first + frame)
    and thinks_alike(beat.mind, turn.mind)
    and beat.refreshes - (frame + 1) == turn.repeats - before.repeats
    and beat.total_delay == turn.total_delay - before.total_delay
    and beat.total_scale == turn.total_scale - before.total_scale
    and beat.scale == turn.scale
    and beat.pulsing == turn.pulsing - before.pulsing
    and (frame < 0
      or (origin + beat.cpu_done == turn.cpu_done
        and origin + beat.shown == turn.shown()
        and origin + beat.arrives == run.arrival_of(first + frame)))
}

spec fn has_kept_course(lane: Lane, run: Run, first: Int, next: Int) -> Bool {
  every frame in -1..next { is_on_course(lane, run, first, frame) }
}

// What the lane knows of a recent frame's report is as good as the truth.
proof fn knows_report(lane: Lane, run: Run, first: Int, next: Int, frame: Int) {
  spec arrives = shown_at(run, first - 1) + lane.at(frame).arrives

  require is_part_of(lane, run, first), has_kept_course(lane, run, first, next)
  require 0 <= next, next - lane.pipeline.window() <= frame < next

  claim lane.at(frame).mind.scale == run.at(first + frame).mind.scale
  claim may_arrive_at(run, first + frame, arrives, first + next, lane.pipeline.window())

  if frame < 0 { unfold is_wide_state(lane.state, run, lane.pipeline, first) }
}

proof fn knows_showing(lane: Lane, run: Run, first: Int, next: Int, frame: Int) {
  spec shown = shown_at(run, first - 1) + lane.at(frame).shown
  spec cpu_done = shown_at(run, first - 1) + lane.at(next - 1).cpu_done

  require is_part_of(lane, run, first), has_kept_course(lane, run, first, next)
  require 0 <= next <= lane.work.size, next - run.queue <= frame < next

  claim shown == run.at(first + frame).shown() or run.at(first + frame).shown() <= shown < cpu_done
  claim run.at(first + next - 1).cpu_done <= cpu_done <= run.start_of(first + next)

  unfold is_wide_state(lane.state, run, lane.pipeline, first)
  if frame < 0 {
    before_the_stretch(lane, frame)
    prove recalls_showing(lane.state, run, first, -frame)
  }
}

proof fn wants_the_same(lane: Lane, run: Run, first: Int, frame: Int, newest: Int) {
  spec start = run.start_of(first + frame)
  spec oldest = frame - lane.pipeline.window()

  require is_part_of(lane, run, first), has_kept_course(lane, run, first, frame)
  require 0 <= frame < lane.work.size, oldest <= newest < frame

  claim lane.wanted(start - shown_at(run, first - 1), oldest, newest)
    == run.wanted(start, first + newest)

  decreases newest - oldest

  knows_report(lane, run, first, frame, newest)
  if newest > oldest {
    wants_the_same(lane, run, first, frame, newest - 1)
  } else if first + oldest >= 0 {
    timing.oldest_has_arrived(run, lane.pipeline, first + frame)
  }
}

// With over a refresh of delay, a frame never has the last one's report.
proof fn last_report_is_late(run: Run, frame: Int) {
  require 0 < frame <= run.work.size, run.delay > ticks_per_refresh
  claim run.arrival_of(frame - 1) > run.start_of(frame)

  timing.slack_is_short(run, frame - 1)
  is_orderly(run, frame - 1)
}

proof fn keeps_course(lane: Lane, run: Run, first: Int, next: Int) {
  require is_part_of(lane, run, first), 0 <= next <= lane.work.size
  claim has_kept_course(lane, run, first, next)
  decreases next

  (frame, at) = (next - 1, first + next - 1)
  if next > 0 {
    keeps_course(lane, run, first, frame)
    knows_showing(lane, run, first, frame, frame - run.queue)
    start = run.start_of(at)
    prove lane.start_of(frame) == start - shown_at(run, first - 1)
    wants_the_same(lane, run, first, frame, frame - least_age(lane.pipeline))
    if at > 0 and run.delay > ticks_per_refresh { last_report_is_late(run, at) }
    timing.skips_late_reports(run, start, at - least_age(lane.pipeline), at - 1)
    takes_its_beat(lane, frame)
    takes_its_turn(run, at)
    timing.takes_its_refresh(run, at)
    turn = run.at(at)
    prove lane.scale_of(frame) == turn.scale and is_on_course(lane, run, first, frame - 1)
  }

  prove is_on_course(lane, run, first, frame)
}

// A stretch adds just what the run does to the totals.
pub proof fn counts_right(lane: Lane, run: Run, first: Int) {
  spec before = run.at(first - 1)
  spec after = run.at(first + lane.work.size - 1)

  require is_part_of(lane, run, first)

  claim lane.last().refreshes - lane.work.size == after.repeats - before.repeats
  claim lane.last().total_delay == after.total_delay - before.total_delay
  claim lane.last().total_scale == after.total_scale - before.total_scale
  claim lane.last().pulsing == after.pulsing - before.pulsing

  keeps_course(lane, run, first, lane.work.size)
}

// It leaves the state for the next stretch.
pub proof fn ends_right(lane: Lane, run: Run, first: Int, end: [u64]) {
  require is_part_of(lane, run, first), lane.ends_in(end)
  claim is_wide_state(end, run, lane.pipeline, first + lane.work.size)

  (size, next, pipeline) = (lane.work.size, first + lane.work.size, lane.pipeline)
  keeps_course(lane, run, first, size)
  is_sound(lane, run, first)
  wide_lane.stays_in_range(lane, size - 1)
  prove is_on_course(lane, run, first, size - 1)
  takes_its_turn(run, next - 1)
  is_orderly(run, next - 1)
  timing.backlog_is_short(run, next - 1, run.queue, run.at(next - 1).cpu_done)
  prove every age in 1..pipeline.queue + 1 { recalls_showing(end, run, next, age) } by {
    prove recalls(Recent.of(end[1 + age]), lane.at(size - age), lane.last())
    knows_showing(lane, run, first, size, size - age)
  }

  prove every later in next..run.work.size { run.at(next - 1).cpu_done <= run.start_of(later) } by {
    stays_in_order(run, next - 1, later - 1)
  }

  prove every age in 1..pipeline.window() + 1 { recalls_report(end, run, pipeline, next, age) } by {
    knows_report(lane, run, first, size, size - age)
  }
}
