// The plain version, which replays one rule a frame at a time and records when everything happened.

import ./course { Run, Setup, Turn }
import ./policy { Mind, answers_as_its_rule }
import ./rule { Controller, Report, Rule, Scale, gpu_time_at }
import ./score { Score, Sums }
import ./trace { Device, Frame, Trace, TraceError, Work, is_too_long, ticks_per_refresh }

// One frame's course. Times are in ticks since the first frame's start, which is also refresh 0.
pub data Timing {
  start: Int,
  cpu_done: Int,
  gpu_done: Int,
  // The number of the refresh that first shows the frame.
  refresh: Int,
  // How many of the earlier frames' reports the rule had read when it chose this frame's scale.
  reports_read: Size,
  report: Report,
}

pub fn Timing.shown(self) -> Int { @refresh * ticks_per_refresh }

pub fn timeline(trace: Trace, rule: Rule) -> List<Timing> {
  claim result.size == trace.work.size and is_in_order(result)
  claim every at in 0..result.size { is_never_early(result[at], trace.work[at]) }
  claim every at in 1..result.size { follows(result[at], result[at - 1]) }
  claim every at in rule.queue..result.size {
    result[at].start >= result[at - rule.queue].refresh * ticks_per_refresh
  }

  claim every at in 0..result.size { is_prompt(result[at], result[..at], trace.work[at], rule) }
  claim every at in 0..result.size {
    uses_what_has_arrived(result[at], result[..at], trace.feedback_delay, rule)
  }

  claim every timing in result { timing.report.scale >= rule.lowest }
  claim takes_course(result, Run.of(trace, rule))

  var timings = List<Timing>(), controller = Controller {}, reports_read: Size = 0
  spec run = Run.of(trace, rule)
  for work in trace.work {
    invariant reports_read <= timings.size
      and controller == having_read(timings[..reports_read], rule)
    invariant takes_course(timings, run) and Mind.of(controller) == run.at(reports_read - 1).mind

    start = next_start(timings, rule)
    while reports_read < timings.size
        and timings[reports_read].gpu_done + trace.feedback_delay <= start {
      invariant reports_read <= timings.size
        and controller == having_read(timings[..reports_read], rule)
      invariant every at in 0..reports_read { timings[at].gpu_done + trace.feedback_delay <= start }
      invariant Mind.of(controller) == run.at(reports_read - 1).mind

      proof answers_as_its_rule(rule, controller, timings[reports_read].report)
      controller = controller.after(timings[reports_read].report, rule)
      reports_read += 1
    }

    spec frame = timings.size
    proof {
      course.before_the_first(run, -1)
      prove start == run.start_of(frame)
      prove every later in reports_read..frame { run.arrival_of(later) > start } by {
        course.stays_in_order(run, reports_read, later)
      }

      course.wants_newest(run, start, frame - 1, reports_read - 1)
      course.takes_its_turn(run, frame)
    }

    timing = draw(work, start, controller.scale, reports_read, timings.last())
    prove takes_turn(timing, run.at(frame))
    timings.push(timing)
  }

  timings
}

pub spec fn takes_course(timings: [Timing], run: Run) -> Bool {
  every at, timing in timings { takes_turn(timing, run.at(at)) }
}

pub spec fn takes_turn(timing: Timing, turn: Turn) -> Bool {
  timing.start == turn.start
    and timing.cpu_done == turn.cpu_done
    and timing.gpu_done == turn.gpu_done
    and timing.refresh == turn.refresh
    and timing.report.scale == turn.scale
    and timing.report.gpu_time == turn.gpu_time
    and timing.report.missed == turn.missed
}

pub spec fn is_in_order(timings: [Timing]) -> Bool {
  every later in 0..timings.size {
    every earlier in 0..later { timings[earlier].refresh < timings[later].refresh }
  }
}

// The processor's work is done, then the graphics work for all of its pixels, and then it's shown.
pub spec fn is_never_early(timing: Timing, work: Work) -> Bool {
  Report { scale, gpu_time, .. } = timing.report
  timing.cpu_done == timing.start + work.cpu
    and gpu_time * 64 * 64 >= work.gpu * scale * scale
    and timing.gpu_done >= timing.cpu_done + gpu_time
    and timing.refresh * ticks_per_refresh >= timing.gpu_done
}

// Each processor takes the frames one at a time, and a frame takes the first free refresh that it's
// ready for. Its report says that it missed only if the missed refresh came before it was done.
pub spec fn follows(timing: Timing, previous: Timing) -> Bool {
  due = previous.refresh + 1
  timing.start >= previous.cpu_done
    and timing.gpu_done - timing.report.gpu_time >= previous.gpu_done
    and timing.refresh >= due
    and (timing.refresh == due or (timing.refresh - 1) * ticks_per_refresh < timing.gpu_done)
    and timing.report.missed == (due * ticks_per_refresh < timing.gpu_done)
}

// Nothing waits without a reason. A frame starts just as the processor becomes free or the queue
// gets room, and its graphics work starts as soon as it can and takes no longer than it has to.
pub spec fn is_prompt(timing: Timing, earlier: [Timing], work: Work, rule: Rule) -> Bool {
  Report { scale, gpu_time, missed } = timing.report
  gpu_start = timing.gpu_done - gpu_time
  (gpu_time - 1) * 64 * 64 < work.gpu * scale * scale
    and if earlier.last() is some(previous) {
      is_freed = earlier.size >= rule.queue
        and timing.start == earlier[earlier.size - rule.queue].refresh * ticks_per_refresh
      (timing.start == previous.cpu_done or is_freed)
        and (gpu_start == timing.cpu_done or gpu_start == previous.gpu_done)
    } else {
      timing.start == 0
        and gpu_start == timing.cpu_done
        and timing.refresh == max(1, timing.gpu_done.ceil_div(ticks_per_refresh))
        and not missed
    }
}

// The scale comes from the reports that had arrived by the frame's start, and from nothing else.
pub spec fn uses_what_has_arrived(
  timing: Timing,
  earlier: [Timing],
  delay: Int,
  rule: Rule,
) -> Bool {
  count = timing.reports_read
  count <= earlier.size
    and (every at in 0..count { earlier[at].gpu_done + delay <= timing.start })
    and (count == earlier.size or earlier[count].gpu_done + delay > timing.start)
    and timing.report.scale == having_read(earlier[..count], rule).scale
}

spec fn having_read(timings: [Timing], rule: Rule) -> Controller {
  last = timings.last() else return Controller {}
  having_read(timings[..timings.size - 1], rule).after(last.report, rule)
}

// A frame starts once the processor is free and the queue has room.
fn next_start(earlier: [Timing], rule: Rule) -> Int {
  previous = earlier.last() else return 0
  if earlier.size < rule.queue { return previous.cpu_done }
  max(previous.cpu_done, earlier[earlier.size - rule.queue].shown())
}

fn draw(work: Work, start: Int, scale: Scale, reports_read: Size, previous: Timing?) -> Timing {
  cpu_done = start + work.cpu
  gpu_time = gpu_time_at(scale, work.gpu)
  gpu_done = max(cpu_done, previous?.gpu_done else 0) + gpu_time
  due = (previous?.refresh else 0) + 1
  refresh = max(due, gpu_done.ceil_div(ticks_per_refresh))

  // Until the first frame appears, there's none to repeat.
  missed = previous is not none and refresh > due
  Timing {
    start,
    cpu_done,
    gpu_done,
    refresh,
    reports_read,
    report: Report { scale, gpu_time, missed },
  }
}

pub fn score(trace: Trace, rule: Rule) -> Score {
  claim Sums.of(result) == Run.of(trace, rule).sums(trace.work.size)

  timings = timeline(trace, rule)
  proof adds_up(timings, Run.of(trace, rule))
  refreshes = timings[timings.size - 1].refresh - timings[0].refresh + 1
  Score {
    frames: timings.size,
    repeats: refreshes - timings.size,
    total_delay: timings.sum(timing => timing.shown() - timing.start),
    total_scale: timings.sum(timing => timing.report.scale),
    pulsing: pulsing_of(timings),
  }
}

fn pulsing_of(timings: [Timing]) -> Int {
  claim result == rises_before(timings, timings.size)

  var pulsing = 0
  for at in 1..timings.size {
    pulsing += max(0, timings[at].report.scale - timings[at - 1].report.scale)
  }

  pulsing
}

// What a score means. The repeats are the refreshes that show no new frame, from the first frame's
// to the last's.
pub spec fn sums_of(timings: [Timing]) -> Sums {
  last = timings.last() else return Sums {}
  Sums {
    frames: timings.size,
    repeats: range_list(timings[0].refresh, last.refresh + 1).count(at => not is_new(timings, at)),
    total_delay: timings.sum(timing => timing.refresh * ticks_per_refresh - timing.start),
    total_scale: timings.sum(timing => timing.report.scale),
    pulsing: rises_before(timings, timings.size),
  }
}

// Wherever a frame before this one has a higher scale than the previous frame, add the difference.
spec fn rises_before(timings: [Timing], next: Int) -> Int {
  // A drop never hides a rise, and a picture that never sharpens has no pulsing.
  claim result >= 0
  claim if next <= timings.size {
    (result == 0)
      == every at in 1..next { timings[at].report.scale <= timings[at - 1].report.scale }
  }

  if not (2 <= next <= timings.size) { return 0 }
  (previous, scale) = (timings[next - 2].report.scale, timings[next - 1].report.scale)
  rises_before(timings, next - 1) + if scale > previous { scale - previous } else { 0 }
}

spec fn is_new(timings: [Timing], refresh: Int) -> Bool {
  any timing in timings { timing.refresh == refresh }
}

pub proof fn adds_up(timings: [Timing], run: Run) {
  require 0 < timings.size <= run.work.size, takes_course(timings, run), is_in_order(timings)
  claim sums_of(timings) == run.sums(timings.size)
  claim run.sums(timings.size).repeats
    == timings[timings.size - 1].refresh - timings[0].refresh + 1 - timings.size

  adds_up_to(timings, run, timings.size - 1)
}

proof fn adds_up_to(timings: [Timing], run: Run, last: Int) {
  spec turn = run.at(last)
  spec first = timings[0].refresh

  require 0 <= last < timings.size <= run.work.size
  require takes_course(timings, run), is_in_order(timings)

  claim turn.repeats == range_list(first, turn.refresh + 1).count(at => not is_new(timings, at))
  claim turn.repeats == turn.refresh - first - last
  claim turn.total_delay
    == timings[..last + 1].sum(timing => timing.refresh * ticks_per_refresh - timing.start)
  claim turn.total_scale == timings[..last + 1].sum(timing => timing.report.scale)
  claim turn.pulsing == rises_before(timings, last + 1)

  decreases last

  course.takes_its_turn(run, last)
  if last > 0 {
    adds_up_to(timings, run, last - 1)
    from = timings[last - 1].refresh + 1
    prove every at in from..turn.refresh { not is_new(timings, at) }
    prove range_list(from, turn.refresh).count(at => not is_new(timings, at)) == turn.refresh - from
  }
}

// Returns each rule's total score over the traces, in the rules' order.
pub fn scores(traces: [List<Frame>], device: Device, rules: [Rule]) -> List<Score>
    fails TraceError {
  claim if succeeds { are_totals(result, traces, device, rules) }
  claim fails == cannot_score(traces, device, rules)

  if traces.is_empty() { fail :no_frames }

  var totals =
    List.filled(rules.size, Score { frames: 0, repeats: 0, total_delay: 0, total_scale: 0 })
  for done, frames in traces {
    trace = Trace.new(frames, device)
    for at, rule in rules {
      invariant every i, each in rules {
        setup = Setup.of(device, each)
        Sums.of(totals[i])
          == setup.total(traces[..done]).plus(if i < at { setup.score(frames) } else { Sums {} })
      }

      proof unfold Setup.of(device, rule).score(frames)
      totals[at] = totals[at].checked_add(score(trace, rule)) else fail :too_long
    }
  }

  totals
}

pub spec fn are_totals(
  scores: [Score],
  traces: [List<Frame>],
  device: Device,
  rules: [Rule],
) -> Bool {
  scores.size == rules.size
    and every at, rule in rules { Sums.of(scores[at]) == Setup.of(device, rule).total(traces) }
}

// There are no traces, or one is empty or too long, or a rule's total doesn't fit in 64 bits.
pub spec fn cannot_score(traces: [List<Frame>], device: Device, rules: [Rule]) -> Bool {
  lack_frames(traces) or are_too_long(traces, device, rules)
}

pub spec fn lack_frames(traces: [List<Frame>]) -> Bool {
  traces.is_empty() or any frames in traces { frames.is_empty() }
}

pub spec fn are_too_long(traces: [List<Frame>], device: Device, rules: [Rule]) -> Bool {
  (any frames in traces { is_too_long(frames, device) })
    or any rule in rules { Setup.of(device, rule).total(traces).are_too_large() }
}

// Returns the index of the frame that a refresh shows, or none if the first hasn't yet appeared.
pub fn frame_at(timings: [Timing], refresh: Int) -> Size? {
  claim if is_in_order(timings) {
    (result is none) == (timings.is_empty() or refresh < timings[0].refresh)
  }

  claim if result is some(at) { at < timings.size }
  claim if is_in_order(timings) {
    every at in 0..timings.size { (result == at) == is_showing(timings, at, refresh) }
  }

  Size.of(timings.partition_point(timing => timing.refresh <= refresh) - 1)
}

// A frame is on screen from its own refresh until the next frame's.
pub spec fn is_showing(timings: [Timing], at: Int, refresh: Int) -> Bool {
  0 <= at < timings.size
    and timings[at].refresh <= refresh
    and (at + 1 == timings.size or refresh < timings[at + 1].refresh)
}
