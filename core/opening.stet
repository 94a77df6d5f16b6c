// Lets the narrow lanes start a trace, though its first frames don't start at refreshes.
//
// Until a report arrives, every rule draws at full scale and has the same timeline. If the frames
// have fallen into step with the refreshes by then, the lanes can be led through that timeline by
// adjusting the first few steps.

import ./batch { Pipeline, Words }
import ./narrow { Step }
import ./narrow_state
import ./plain
import ./rule { Rule, full_scale }
import ./trace { Device, Frame, Trace, ticks_per_refresh }

// Frames that take longer than this to fall into step are left to the wide lanes.
const max_frames = 12

// The lanes take the trace to follow frames that appeared at each refresh before its first.
pub data Opening {
  state: List<Words>,
  // What the lanes' total delay lacks, in ticks, for those of its frames that were out of step.
  extra_delay: Int,
}

// Adjusts the steps for a trace's first frames. If it returns none, they're no longer of use.
pub fn open(frames: [Frame], device: Device, pipeline: Pipeline, edit steps: [Step]) -> Opening? {
  trace = Trace.new(frames[..min(steps.size, max_frames)], device) catch _ { return none }
  timings = plain.timeline(trace, Rule { queue: pipeline.queue, lowest: full_scale })
  var extra_delay = 0
  for at, timing in timings {
    (freed, previous) = (shown(timings, at - pipeline.queue), shown(timings, at - 1))
    if at >= pipeline.queue and timing.start == freed {
      idle_before_first = try u16.of(shown(timings, -1))
      return Opening { state: narrow_state.opening(idle_before_first, pipeline), extra_delay }
    }

    if timing.reports_read > 0 { return none }

    // The lanes don't look at a step's room after a miss in the queue.
    has_missed = previous - freed > (pipeline.queue - 1) * ticks_per_refresh
    if has_missed and timing.cpu_done > timings[at - 1].gpu_done { return none }

    steps[at].room = try u16.of(previous + ticks_per_refresh - timing.cpu_done)
    extra_delay += freed - timing.start
  }

  none
}

// When a frame appeared, even if it's one of those before the first.
fn shown(timings: [plain.Timing], at: Int) -> Int {
  timings[max(at, 0)].shown() + min(at, 0) * ticks_per_refresh
}
