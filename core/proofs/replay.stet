// The terms and lemmas that replay.stet's proofs use.

part of replay

spec fn Replay.is_on(self, trip: Trip) -> Bool {
  trip.is_sound() and trip.pipeline == @pipeline and @is_for(trip.sheet, trip.device)
}

spec fn Replay.has_states(self, trip: Trip, next: Int) -> Bool {
  trip.has_states(@cells, @states, @is_narrow, next)
}

// The stretch that begins at this frame has been chosen, and has this much lag.
spec fn Replay.has_stretch(self, trip: Trip, first: Int, lag: Int) -> Bool {
  if @is_narrow {
    trip.has_narrow_frames(@narrow_frames, first, lag)
  } else {
    lag == 0 and trip.has_wide_frames(@wide_frames, first)
  }
}

spec fn Replay.stretch(self) -> sharing.Stretch {
  if @is_narrow { :narrow(@narrow_stretch()) } else { :wide(@pipeline, @wide_frames) }
}

spec fn Replay.narrow_stretch(self) -> narrow_lane.Stretch {
  narrow_lane.Stretch {
    pipeline: @pipeline,
    frames: @narrow_frames,
    has_short_leads: @shortcuts.has_short_leads,
    largest_drop_step: @waiting.settings.largest_drop_step,
  }
}

// The job is the stretch that has been chosen and prepared.
spec fn Replay.is_doing(self, job: Job) -> Bool {
  job.is_sound()
    and job.stretch == @stretch()
    and identical(job.states, @states)
    and @waiting.settings.largest_drop_step == job.sheet.largest_drop_step
    and (not @is_narrow or @shortcuts.fit(@narrow_frames))
}

spec fn is_replayed(job: Job, waiting: Waiting, packed: [Words], tally: Tally, lane: Int) -> Bool {
  0 <= lane < lanes
    and job.is_replayed(
      waiting.strip_in(lane),
      waiting.place_in(lane),
      state_in(packed, lane),
      tally,
      lane,
    )
}

proof fn gives_each_lane(
  job: Job,
  waiting: Waiting,
  packed: [Words],
  ends: Row,
  marks: Row,
  tally: Tally,
  states: States,
) {
  require every lane in 0..waiting.count {
    is_replayed(job, waiting, packed, tally, lane)
      and job.sheet.marks.record(
        marks[lane],
        tally.repeats[lane],
        tally.lowest_scale[lane],
        tally.highest_load[lane],
      )
      and (job.is_last
        or (ends[lane] < states.total() and states.state(ends[lane]) == state_in(packed, lane)))
  }

  claim waiting.is_given(job, ends, marks, tally, states)
}

proof fn narrows_each_cell(trip: Trip, cells: Cells, from: States, to: States, next: Int) {
  spec pipeline = trip.pipeline

  require trip.is_sound(), trip.has_states(cells, from, false, next), to.total() >= from.total()
  require pipeline.queue <= next < trip.frames.size,
    are_ordinary(trip.work(), next, next + pipeline.window())
  require every number in 0..to.total() {
    is_narrowed(from.state(number), to.state(number), pipeline)
  }

  claim trip.has_states(cells, to, true, next)

  prove every strip in 0..trip.sheet.strips.size {
    every k in 0..strip_size {
      if trip.sheet.is_used(strip, k) {
        is_state_at(to.state(cells.state(strip, k)), true, trip.run(strip, k), pipeline, next)
      }
    }
  } by {
    number = cells.state(strip, k)
    widths.narrows_right(from.state(number), to.state(number), trip.run(strip, k), pipeline, next)
  }
}

proof fn widens_each_cell(trip: Trip, cells: Cells, from: States, to: States, next: Int) {
  spec pipeline = trip.pipeline

  require trip.is_sound(), trip.has_states(cells, from, true, next), to.total() >= from.total()
  require 0 < next < trip.frames.size
  require every number in 0..to.total() {
    is_widened(from.state(number), to.state(number), pipeline)
  }

  claim trip.has_states(cells, to, false, next)

  prove every strip in 0..trip.sheet.strips.size {
    every k in 0..strip_size {
      if trip.sheet.is_used(strip, k) {
        is_state_at(to.state(cells.state(strip, k)), false, trip.run(strip, k), pipeline, next)
      }
    }
  } by {
    number = cells.state(strip, k)
    widths.widens_right(from.state(number), to.state(number), trip.run(strip, k), pipeline, next)
  }
}
