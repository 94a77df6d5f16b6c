// Steps for the proofs in replay.stet.

part of replay

spec fn is_replayed(job: Job, waiting: Waiting, packed: [Words], tally: Tally, lane: Int) -> Bool {
  0 <= lane < lanes
    and job.is_replayed(
      waiting.strip_in(lane),
      waiting.place_in(lane),
      state_in(packed, lane),
      tally,
      lane,
    )
}

proof fn gives_each_lane(
  job: Job,
  waiting: Waiting,
  packed: [Words],
  ends: Row,
  marks: Row,
  tally: Tally,
  states: States,
) {
  require every lane in 0..waiting.count {
    is_replayed(job, waiting, packed, tally, lane)
      and job.sheet.marks.record(
        marks[lane],
        tally.repeats[lane],
        tally.lowest_scale[lane],
        tally.highest_load[lane],
      )
      and (job.is_last
        or (ends[lane] < states.total() and states.state(ends[lane]) == state_in(packed, lane)))
  }

  claim waiting.is_given(job, ends, marks, tally, states)
}

proof fn narrows_each_cell(trip: Trip, cells: Cells, from: States, to: States, next: Int) {
  spec pipeline = trip.pipeline

  require trip.is_sound(), trip.has_states(cells, from, false, next), to.total() >= from.total()
  require pipeline.queue <= next < trip.frames.size,
    are_ordinary(trip.work(), next, next + pipeline.window())
  require every number in 0..to.total() {
    is_narrowed(from.state(number), to.state(number), pipeline)
  }

  claim trip.has_states(cells, to, true, next)

  prove every strip in 0..trip.sheet.strips.size {
    every k in 0..strip_size {
      if trip.sheet.is_used(strip, k) {
        is_state_at(to.state(cells.state(strip, k)), true, trip.run(strip, k), pipeline, next)
      }
    }
  } by {
    number = cells.state(strip, k)
    widths.narrows_right(from.state(number), to.state(number), trip.run(strip, k), pipeline, next)
  }
}

proof fn widens_each_cell(trip: Trip, cells: Cells, from: States, to: States, next: Int) {
  spec pipeline = trip.pipeline

  require trip.is_sound(), trip.has_states(cells, from, true, next), to.total() >= from.total()
  require 0 < next < trip.frames.size
  require every number in 0..to.total() {
    is_widened(from.state(number), to.state(number), pipeline)
  }

  claim trip.has_states(cells, to, false, next)

  prove every strip in 0..trip.sheet.strips.size {
    every k in 0..strip_size {
      if trip.sheet.is_used(strip, k) {
        is_state_at(to.state(cells.state(strip, k)), false, trip.run(strip, k), pipeline, next)
      }
    }
  } by {
    number = cells.state(strip, k)
    widths.widens_right(from.state(number), to.state(number), trip.run(strip, k), pipeline, next)
  }
}
