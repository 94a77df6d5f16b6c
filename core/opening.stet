// Lets the narrow lanes start a trace, though its first frames don't start at refreshes.
//
// Until a report arrives, every rule draws at full scale and has the same timeline. If the frames
// have fallen into step with the refreshes by then, the lanes can be led through that timeline by
// adjusting the room of the first few narrow frames.

import ./batch { Pipeline, Words, state_in }
import ./capacity { holds_run }
import ./course { Run, Setup }
import ./narrow { NarrowFrame }
import ./narrow_state
import ./pauses { shortened_run, shortened_work }
import ./plain
import ./policy { Policy }
import ./proofs/leading { Lead, all_stand_for, is_adjusted }
import ./proofs/narrow_course { all_lead, is_narrow_state, lag_before }
import ./proofs/timing { shown_at }
import ./rule { Rule, full_scale }
import ./trace { Device, Frame, Trace, ticks_per_refresh }

// Frames that take longer than this to fall into step are left to the wide lanes.
const max_frames = 12

// The lanes take the trace to follow frames that appeared at each refresh before its first.
pub data Opening {
  state: List<Words>,
  // What the lanes' total delay lacks, in ticks, for those of its frames that were out of step.
  lag: Int,
}

// With this opening and these narrow frames, the lanes follow the run.
pub spec fn Opening.leads(
  self,
  narrow_frames: [NarrowFrame],
  run: Run,
  pipeline: Pipeline,
) -> Bool {
  is_narrow_state(state_in(@state, 0), run, pipeline, 0)
    and all_lead(narrow_frames, run, pipeline, 0)
    and lag_before(run, narrow_frames.size) == @lag
}

// Adjusts a trace's first narrow frames. If it returns none, they're no longer of use.
pub fn open(
  frames: [Frame],
  device: Device,
  pipeline: Pipeline,
  edit narrow_frames: [NarrowFrame],
) -> Opening? {
  claim if result is some(opening) {
    opening.state.size == narrow_state.state_size(pipeline) and narrow_frames.size > 0
  }

  claim every policy: Policy {
    run = shortened_run(Setup { device, queue: pipeline.queue, policy }.on(frames))
    if result is some(opening)
        and holds_run(run, pipeline)
        and all_stand_for(old narrow_frames, run.work, pipeline, 0) {
      opening.leads(narrow_frames, run, pipeline)
    }
  }

  trace = Trace.new(frames[..min(narrow_frames.size, max_frames)], device) catch _ { return none }
  unchanging = Rule { queue: pipeline.queue, lowest: full_scale }
  timings = plain.timeline(trace, unchanging)
  spec sample = Run.of(trace, unchanging)
  spec are_own = all_stand_for(old narrow_frames, shortened_work(frames, device), pipeline, 0)
  var lag = 0
  for at, timing in timings {
    invariant lag == lag_before(sample, at)
    invariant every frame in at..narrow_frames.size {
      narrow_frames[frame] == (old narrow_frames)[frame]
    }

    invariant every frame in 0..at {
      not are_own or is_adjusted(narrow_frames[frame], sample, frame)
    }

    (freed, previous) = (shown(timings, at - pipeline.queue), shown(timings, at - 1))
    proof course.takes_its_turn(sample, at)
    prove freed == shown_at(sample, at - pipeline.queue) and previous == shown_at(sample, at - 1)
    if at >= pipeline.queue and timing.start == freed {
      idle_before_first = try u16.of(shown(timings, -1))
      opening = Opening { state: narrow_state.opening(idle_before_first, pipeline), lag }
      prove every policy: Policy {
        run = shortened_run(Setup { device, queue: pipeline.queue, policy }.on(frames))
        if holds_run(run, pipeline) and are_own { opening.leads(narrow_frames, run, pipeline) }
      } by {
        lead = Lead { sample, settled: at, narrow_frames, state: state_in(opening.state, 0) }
        run = shortened_run(Setup { device, queue: pipeline.queue, policy }.on(frames))
        leading.opens_right(lead, old narrow_frames, run, pipeline)
      }

      return opening
    }

    if timing.reports_read > 0 { return none }

    // The lanes don't look at a frame's room after a miss in the queue.
    has_missed = previous - freed > (pipeline.queue - 1) * ticks_per_refresh
    if has_missed and timing.cpu_done > timings[at - 1].gpu_done { return none }

    narrow_frames[at].room = try u16.of(previous + ticks_per_refresh - timing.cpu_done)
    lag += freed - timing.start
    prove if are_own { is_adjusted(narrow_frames[at], sample, at) }
  }

  none
}

// When a frame appeared, even if it's one of those before the first.
fn shown(timings: [plain.Timing], at: Int) -> Int {
  timings[max(at, 0)].shown() + min(at, 0) * ticks_per_refresh
}
