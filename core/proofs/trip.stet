// Why each cell of a sheet stays on its own course, from one stretch to the next.

import ../batch { Pipeline }
import ../capacity { accepts_trace, holds_stretch, max_stretch_frames }
import ../cells { Cells, Pass }
import ../course { Run, Setup }
import ../narrow { NarrowFrame }
import ../pauses { shortened_run, shortened_work }
import ../score { Sums }
import ../sheet { Sheet, strip_size }
import ../states { States }
import ../trace { Device, Frame, Work, exact_ticks, ticks_per_refresh, work_in }
import ./job { Job }
import ./narrow_course {
  all_lead, are_in_step, are_ordinary, has_short_lead, is_narrow_state, lag_before,
}
import ./narrow_lane
import ./wide_course { is_wide_state }
import ./wide_lane

// A sheet's trip through one trace, with its pauses cut short.
pub spec data Trip { sheet: Sheet, device: Device, pipeline: Pipeline, frames: List<Frame> }

pub spec fn setup_in(sheet: Sheet, device: Device, strip: Int, k: Int) -> Setup {
  Setup { device, queue: sheet.queue, policy: sheet.policy(strip, k) }
}

// The trace's work before its pauses are cut, and after.
pub spec fn Trip.whole_work(self) -> [Work] { work_in(@frames, @device) }
pub spec fn Trip.work(self) -> [Work] { shortened_work(@frames, @device) }

pub spec fn Trip.run(self, strip: Int, k: Int) -> Run {
  opaque

  claim result == shortened_run(setup_in(@sheet, @device, strip, k).on(@frames))

  shortened_run(setup_in(@sheet, @device, strip, k).on(@frames))
}

pub spec fn Trip.is_sound(self) -> Bool {
  @sheet.is_sound()
    and @pipeline.queue == @sheet.queue
    and @pipeline.feedback_delay == exact_ticks(@device.feedback_delay_us, @device)
    and accepts_trace(@frames, @device)
}

// A narrow state is only kept where the frames are in step, or the opening makes up for that.
pub spec fn is_state_at(
  state: [u64],
  is_narrow: Bool,
  run: Run,
  pipeline: Pipeline,
  next: Int,
) -> Bool {
  if is_narrow {
    is_narrow_state(state, run, pipeline, next) and (next == 0 or are_in_step(run, next, next + 1))
  } else {
    is_wide_state(state, run, pipeline, next)
  }
}

// Each used cell has the state for this frame of its own run.
pub spec fn Trip.has_states(
  self,
  cells: Cells,
  states: States,
  is_narrow: Bool,
  next: Int,
) -> Bool {
  every strip in 0..@sheet.strips.size {
    every k in 0..strip_size {
      if @sheet.is_used(strip, k) {
        number = cells.state(strip, k)
        number < states.total()
          and is_state_at(states.state(number), is_narrow, @run(strip, k), @pipeline, next)
      }
    }
  }
}

// These frames lead each used cell on from this frame, with this much delay that the lanes won't
// see.
pub spec fn Trip.is_led(self, narrow_frames: [NarrowFrame], first: Int, lag: Int) -> Bool {
  every strip in 0..@sheet.strips.size {
    every k in 0..strip_size {
      if @sheet.is_used(strip, k) {
        run = @run(strip, k)
        all_lead(narrow_frames, run, @pipeline, first)
          and lag_before(run, first + narrow_frames.size) - lag_before(run, first) == lag
      }
    }
  }
}

// These are the next narrow stretch's frames.
pub spec fn Trip.has_narrow_frames(
  self,
  narrow_frames: [NarrowFrame],
  first: Int,
  lag: Int,
) -> Bool {
  0 < narrow_frames.size <= @frames.size - first
    and are_ordinary(@work(), first, first + narrow_frames.size)
    and @is_led(narrow_frames, first, lag)
}

// These are the next wide stretch's frames, before their pauses are cut.
pub spec fn Trip.has_wide_frames(self, work: [Work], first: Int) -> Bool {
  0 <= first
    and 0 < work.size <= min(max_stretch_frames, @frames.size - first)
    and (work.size == 1 or holds_stretch(work))
    and every at, own in work { own == @whole_work()[first + at] }
}

// Each used cell has added just these frames of its run to its sums, apart from the lag.
pub spec fn Trip.has_added(
  self,
  before: Cells,
  after: Cells,
  from: Int,
  to: Int,
  lag: Int,
) -> Bool {
  every strip in 0..@sheet.strips.size {
    every k in 0..strip_size {
      if @sheet.is_used(strip, k) {
        run = @run(strip, k)
        after.sums(strip, k).plus(run.sums(from)).plus(Sums { frames: to - from, total_delay: lag })
          == before.sums(strip, k).plus(run.sums(to))
      }
    }
  }
}

// The pass is for the trip's stretch that begins at this frame.
pub spec fn Trip.begins(self, pass: Pass, first: Int, lag: Int) -> Bool {
  Pass { job, before } = pass
  @is_sound()
    and job.sheet == @sheet
    and before.fit(@sheet)
    and job.starts == before.states()
    and @has_states(before, job.states, job.stretch is :narrow(_), first)
    and match job.stretch {
      :narrow(stretch) => stretch.pipeline == @pipeline
        and stretch.largest_drop_step == @sheet.largest_drop_step
        and @is_led(stretch.frames, first, lag)
        and (not stretch.has_short_leads or narrow_course.has_short_leads(stretch, @sheet.lowest))
      :wide(pipeline, work) => pipeline == @pipeline and lag == 0 and @has_work(work, first)
    }
}

pub spec fn Trip.has_work(self, work: [Work], first: Int) -> Bool {
  0 <= first
    and 0 < work.size <= @frames.size - first
    and holds_stretch(work)
    and every at, own in work { own == @work()[first + at] }
}

pub spec fn size_of(job: Job) -> Int {
  match job.stretch {
    :narrow(stretch) => stretch.frames.size
    :wide(_, work) => work.size
  }
}

spec fn is_part_of(job: Job, strip: Int, k: Int, run: Run, first: Int) -> Bool {
  (state, policy) = (job.state(strip, k), job.sheet.policy(strip, k))
  match job.stretch {
    :narrow(stretch) =>
      narrow_course.is_part_of(narrow_lane.Lane { state, policy, stretch }, run, first)
    :wide(pipeline, work) =>
      wide_course.is_part_of(wide_lane.Lane { state, policy, pipeline, work }, run, first)
  }
}

proof fn cell_begins(trip: Trip, pass: Pass, first: Int, lag: Int, strip: Int, k: Int) {
  spec job = pass.job
  spec run = trip.run(strip, k)

  require trip.begins(pass, first, lag), trip.sheet.is_used(strip, k)

  claim is_part_of(job, strip, k, run, first) and job.can_replay(strip, k)

  (state, policy) = (job.state(strip, k), job.sheet.policy(strip, k))
  prove job.start(strip, k) == pass.before.state(strip, k)
  if job.stretch is :narrow(stretch) {
    prove every narrow_frame in stretch.frames {
      if stretch.has_short_leads { has_short_lead(narrow_frame, trip.pipeline, policy.lowest) }
    } by {
      narrow_course.shrinks_less(narrow_frame.gpu, trip.sheet.lowest, policy.lowest)
      cases trip.pipeline.queue
    }

    narrow_course.is_sound(narrow_lane.Lane { state, policy, stretch }, run, first)
  }

  if job.stretch is :wide(pipeline, work) {
    wide_course.is_sound(wide_lane.Lane { state, policy, pipeline, work }, run, first)
  }
}

pub proof fn pass_is_sound(trip: Trip, pass: Pass, first: Int, lag: Int) {
  require trip.begins(pass, first, lag)
  claim pass.is_sound()

  prove every strip in 0..trip.sheet.strips.size {
    every k in 0..strip_size {
      if trip.sheet.is_used(strip, k) { pass.job.can_replay(strip, k) }
    }
  } by {
    cell_begins(trip, pass, first, lag, strip, k)
  }
}

proof fn cell_ends(trip: Trip, pass: Pass, first: Int, lag: Int, strip: Int, k: Int, end: [u64]) {
  spec job = pass.job
  spec run = trip.run(strip, k)
  spec effect = job.effect(strip, k)
  spec next = first + size_of(job)

  require trip.begins(pass, first, lag), trip.sheet.is_used(strip, k)

  claim effect.repeats == run.sums(next).repeats - run.sums(first).repeats
  claim effect.total_scale == run.sums(next).total_scale - run.sums(first).total_scale
  claim effect.pulsing == run.sums(next).pulsing - run.sums(first).pulsing
  claim effect.delay_refreshes * ticks_per_refresh + effect.delay_ticks + lag
    == run.sums(next).total_delay - run.sums(first).total_delay
  claim if job.stretch is :narrow(_) { effect.delay_ticks == 0 }
  claim if job.stretch.ends_in(job.state(strip, k), job.sheet.policy(strip, k), end) {
    is_state_at(end, job.stretch is :narrow(_), run, trip.pipeline, next)
  }

  (state, policy) = (job.state(strip, k), job.sheet.policy(strip, k))
  cell_begins(trip, pass, first, lag, strip, k)
  if job.stretch is :narrow(stretch) {
    lane = narrow_lane.Lane { state, policy, stretch }
    narrow_course.counts_right(lane, run, first)
    if lane.ends_in(end) { narrow_course.ends_right(lane, run, first, end) }
  }

  if job.stretch is :wide(pipeline, work) {
    lane = wide_lane.Lane { state, policy, pipeline, work }
    wide_course.counts_right(lane, run, first)
    if lane.ends_in(end) { wide_course.ends_right(lane, run, first, end) }
  }
}

pub proof fn pass_keeps_course(
  trip: Trip,
  pass: Pass,
  first: Int,
  lag: Int,
  cells: Cells,
  ends: States,
) {
  spec job = pass.job
  spec next = first + size_of(job)
  spec is_narrow = job.stretch is :narrow(_)

  require trip.begins(pass, first, lag), cells.have_done(pass, ends, not is_narrow)

  claim trip.has_added(pass.before, cells, first, next, lag)
  claim job.is_last or trip.has_states(cells, ends, is_narrow, next)

  prove every strip in 0..trip.sheet.strips.size {
    every k in 0..strip_size {
      if trip.sheet.is_used(strip, k) {
        (run, number) = (trip.run(strip, k), cells.state(strip, k))
        cells.sums(strip, k)
              .plus(run.sums(first))
              .plus(Sums { frames: next - first, total_delay: lag })
            == pass.before.sums(strip, k).plus(run.sums(next))
          and (job.is_last or is_state_at(ends.state(number), is_narrow, run, trip.pipeline, next))
      }
    }
  } by {
    cell_ends(trip, pass, first, lag, strip, k, ends.state(cells.state(strip, k)))
  }
}
