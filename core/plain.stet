// The plain version, which replays one rule a frame at a time and records when everything happened.

import ./rule { Controller, Report, Rule, Scale, gpu_time_at }
import ./score { Score }
import ./trace { Trace, Work, ticks_per_refresh }

// One frame's course. Times are in ticks since the first frame's start, which is also refresh 0.
pub data Timing {
  start: Int,
  cpu_done: Int,
  gpu_done: Int,
  // The number of the refresh that first shows the frame.
  refresh: Int,
  report: Report,
}

pub fn Timing.shown(self) -> Int { @refresh * ticks_per_refresh }

pub fn timeline(trace: Trace, rule: Rule) -> List<Timing> {
  var timings = List<Timing>(), controller = Controller {}, reports_read = 0
  for work in trace.work {
    start = next_start(timings, rule)
    while reports_read < timings.size
        and timings[reports_read].gpu_done + trace.feedback_delay <= start {
      controller = controller.after(timings[reports_read].report, rule)
      reports_read += 1
    }

    timings.push(draw(work, start, controller.scale, timings.last()))
  }

  timings
}

// A frame starts once the processor is free and the queue has room.
fn next_start(earlier: [Timing], rule: Rule) -> Int {
  previous = earlier.last() else return 0
  if earlier.size < rule.queue { return previous.cpu_done }
  max(previous.cpu_done, earlier[earlier.size - rule.queue].shown())
}

fn draw(work: Work, start: Int, scale: Scale, previous: Timing?) -> Timing {
  cpu_done = start + work.cpu
  gpu_time = gpu_time_at(scale, work.gpu)
  gpu_done = max(cpu_done, previous?.gpu_done else 0) + gpu_time
  due = (previous?.refresh else 0) + 1
  refresh = max(due, gpu_done.ceil_div(ticks_per_refresh))

  // Until the first frame appears, there's none to repeat.
  missed = previous is not none and refresh > due
  Timing { start, cpu_done, gpu_done, refresh, report: Report { scale, gpu_time, missed } }
}

pub fn score(trace: Trace, rule: Rule) -> Score {
  timings = timeline(trace, rule)
  refreshes = timings[timings.size - 1].refresh - timings[0].refresh + 1
  Score {
    frames: timings.size,
    repeats: refreshes - timings.size,
    total_delay: timings.sum(timing => timing.shown() - timing.start),
    total_scale: timings.sum(timing => timing.report.scale),
  }
}

// Returns the index of the frame that a refresh shows, or none if the first hasn't yet appeared.
pub fn frame_at(timings: [Timing], refresh: Int) -> Size? {
  Size.of(timings.partition_point(timing => timing.refresh <= refresh) - 1)
}
