// Why a state means the same in the narrow and the wide lanes.

import ../batch { Pipeline }
import ../capacity { holds_run }
import ../course { Run, is_orderly, refresh_for, stays_in_order }
import ../narrow_state {
  answer_in, calm_field, field_in, lead_in, longest_lead, missed_in, state_size,
}
import ../trace { ticks_per_refresh }
import ../wide { Recent }
import ./narrow_course { are_in_step, is_narrow_state }
import ./narrow_lane { misses_since }
import ./timing { shown_at }
import ./wide_course { is_wide_state }
import ./wide_lane

// What narrow_state.from_wide does to one state.
pub spec fn is_narrowed(wide: [u64], narrow: [u64], pipeline: Pipeline) -> Bool {
  opaque

  (from, to) = (wide_lane.beat_in(wide, 1), narrow_lane.beat_in(narrow, 1))
  narrow.size == state_size(pipeline)
    and from.cpu_done <= wide_lane.beat_in(wide, pipeline.queue).shown
    and to.slack == -from.gpu_done
    and to.mind.load == from.mind.load < u16.max_value()
    and to.mind.calm_reports == from.mind.calm_reports
    and to.scale == from.scale
    and every age in 1..pipeline.window() + 1 {
      is_narrowed_field(wide, field_in(narrow, calm_field + age), pipeline, age)
    }
}

pub spec fn is_narrowed_field(wide: [u64], field: u16, pipeline: Pipeline, age: Int) -> Bool {
  recent = Recent.of(wide.get(1 + age) else 0)
  before = Recent.of(wide.get(2 + age) else 0)
  lead = pipeline.window() - pipeline.queue + 1 - age - refresh_for(recent.arrives)
  recent.answer > 64
    or (answer_in(field) == recent.answer
      and lead_in(field) == min(lead, longest_lead)
      and (age >= pipeline.queue
        or missed_in(field) == Int(before.refreshes_ago) - recent.refreshes_ago - 1))
}

// What narrow_state.to_wide does to one.
pub spec fn is_widened(narrow: [u64], wide: [u64], pipeline: Pipeline) -> Bool {
  opaque

  (from, to) = (narrow_lane.beat_in(narrow, 1), wide_lane.beat_in(wide, 1))
  wide.size == 2 + pipeline.window()
    and to.cpu_done == -refreshes_since(narrow, pipeline.queue) * ticks_per_refresh
    and to.gpu_done == -from.slack
    and to.mind.load == from.mind.load
    and to.mind.calm_reports == from.mind.calm_reports
    and to.scale == from.scale
    and every age in 1..pipeline.window() + 1 {
      is_widened_word(narrow, wide[1 + age], pipeline, age)
    }
}

pub spec fn is_widened_word(narrow: [u64], word: u64, pipeline: Pipeline, age: Int) -> Bool {
  (recent, field) = (Recent.of(word), field_in(narrow, calm_field + age))
  refresh = pipeline.window() - pipeline.queue + 1 - age - lead_in(field)
  recent.answer == answer_in(field)
    and recent.arrives == refresh * ticks_per_refresh
    and recent.refreshes_ago == refreshes_since(narrow, min(age, pipeline.queue))
}

pub spec fn refreshes_since(narrow: [u64], age: Int) -> Int { age - 1 + misses_since(narrow, age) }

pub proof fn widens_right(narrow: [u64], wide: [u64], run: Run, pipeline: Pipeline, next: Int) {
  require holds_run(run, pipeline), next < run.work.size, are_in_step(run, next, next + 1)
  require is_narrow_state(narrow, run, pipeline, next), is_widened(narrow, wide, pipeline)
  claim is_wide_state(wide, run, pipeline, next)

  unfold is_narrow_state(narrow, run, pipeline, next)
  prove every age in 1..pipeline.queue + 1 { wide_course.recalls_showing(wide, run, next, age) }

  prove every age in 1..pipeline.window() + 1 {
    wide_course.recalls_report(wide, run, pipeline, next, age)
  }
}

// A wide state that can be narrowed has the exact appearance of each frame in the queue.
proof fn has_exact_showing(
  wide: [u64],
  narrow: [u64],
  run: Run,
  pipeline: Pipeline,
  next: Int,
  age: Int,
) {
  require holds_run(run, pipeline), run.queue <= next < run.work.size, 1 <= age <= run.queue
  require is_wide_state(wide, run, pipeline, next), is_narrowed(wide, narrow, pipeline)
  claim wide_lane.beat_in(wide, age).shown == shown_at(run, next - age) - shown_at(run, next - 1)
  claim narrow_course.recalls_showing(narrow, run, next, age)
  claim narrow_course.lag_of(run, next) == 0
  decreases age

  stays_in_order(run, next - run.queue, next - age)
  if age > 1 {
    has_exact_showing(wide, narrow, run, pipeline, next, age - 1)
    is_orderly(run, next - age + 1)
  }
}

pub proof fn narrows_right(wide: [u64], narrow: [u64], run: Run, pipeline: Pipeline, next: Int) {
  spec window = pipeline.window()

  require holds_run(run, pipeline), run.queue <= next < run.work.size
  require narrow_course.are_ordinary(run.work, next, next + window)
  require is_wide_state(wide, run, pipeline, next), is_narrowed(wide, narrow, pipeline)

  claim is_narrow_state(narrow, run, pipeline, next) and are_in_step(run, next, next + 1)

  narrow_course.stay_in_step(run, next, next + window)
  prove every age in 1..pipeline.queue + 1 {
    narrow_course.recalls_showing(narrow, run, next, age)
  } by {
    has_exact_showing(wide, narrow, run, pipeline, next, age)
  }

  prove every age in 1..window + 1 {
    narrow_course.recalls_report(narrow, run, pipeline, next, age)
  } by {
    is_orderly(run, next - age)
    arrives = wide_lane.beat_in(wide, age).arrives
    refresh = timing.refresh_of(run, next - 1) + refresh_for(arrives)
    lead = window - run.queue + 1 - age - refresh_for(arrives)
    narrow_course.rounds_up(
      run,
      window,
      next,
      next - age,
      shown_at(run, next - 1) + arrives,
      refresh,
    )
    narrow_course.cuts_lead(run, pipeline, next, age, lead)
  }
}
