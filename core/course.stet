// The one course that a trace takes under a rule. The plain and the fast version are each proved to
// follow it, which is how they're known to agree. Nothing here is ever run.

import ./policy { Mind, Policy, shrunk }
import ./rule { QueueLength, Rule, full_scale }
import ./score { Sums }
import ./trace { Device, Frame, Ticks, Trace, Work, exact_ticks, ticks_per_refresh, work_in }

pub spec data Run { work: List<Work>, delay: Ticks, queue: QueueLength, policy: Policy }

pub spec fn Run.of(trace: Trace, rule: Rule) -> Run {
  Run { work: trace.work, delay: trace.feedback_delay, queue: rule.queue, policy: Policy.of(rule) }
}

// One rule on one device, which is everything that decides a replay apart from the frames.
pub spec data Setup { device: Device, queue: QueueLength, policy: Policy }

pub spec fn Setup.of(device: Device, rule: Rule) -> Setup {
  Setup { device, queue: rule.queue, policy: Policy.of(rule) }
}

pub spec fn Setup.on(self, frames: [Frame]) -> Run {
  Run {
    work: work_in(frames, @device),
    delay: exact_ticks(@device.feedback_delay_us, @device),
    queue: @queue,
    policy: @policy,
  }
}

// The score over one trace, and over several.
pub spec fn Setup.score(self, frames: [Frame]) -> Sums {
  opaque

  claim result.frames == frames.size
  claim result.are_counts()

  proof totals_grow(@on(frames), frames.size - 1)

  @on(frames).sums(frames.size)
}

pub spec fn Setup.total(self, traces: [List<Frame>]) -> Sums {
  claim result.are_counts()

  Sums {
    frames: traces.sum(frames => @score(frames).frames),
    repeats: traces.sum(frames => @score(frames).repeats),
    total_delay: traces.sum(frames => @score(frames).total_delay),
    total_scale: traces.sum(frames => @score(frames).total_scale),
    pulsing: traces.sum(frames => @score(frames).pulsing),
  }
}

// The score over this many of the first frames.
pub spec fn Run.sums(self, frames: Int) -> Sums {
  Turn { repeats, total_delay, total_scale, pulsing, .. } = @at(frames - 1)
  Sums { frames, repeats, total_delay, total_scale, pulsing }
}

// What becomes of one frame. The defaults stand for the frames before the first.
pub spec data Turn {
  start: Int = 0,
  cpu_done: Int = 0,
  gpu_done: Int = 0,
  refresh: Int = 0,
  scale: Int = full_scale,
  gpu_time: Int = 0,
  missed: Bool = false,
  // What the rule thinks once it has read this frame's report.
  mind: Mind = Mind {},
  // The totals, up to and including this frame.
  repeats: Int = 0,
  total_delay: Int = 0,
  total_scale: Int = 0,
  pulsing: Int = 0,
}

pub spec fn Turn.shown(self) -> Int { @refresh * ticks_per_refresh }

pub spec fn Run.at(self, frame: Int) -> Turn {
  opaque

  decreases (max(frame + 1, 0), 0)

  if frame < 0 or frame >= @work.size { return Turn {} }
  start = max(@at(frame - 1).cpu_done, @at(frame - @queue).shown())
  @turn(frame, @at(frame - 1), start, @wanted(start, frame - 1))
}

// The scale that's wanted at this time, going by the reports up to this frame's.
pub spec fn Run.wanted(self, time: Int, newest: Int) -> Int {
  opaque

  decreases (max(newest + 1, 0), 1)

  if newest < 0 { return full_scale }
  turn = @at(newest)
  if turn.gpu_done + @delay <= time { turn.mind.scale } else { @wanted(time, newest - 1) }
}

pub spec fn Run.turn(self, frame: Int, previous: Turn, start: Int, scale: Int) -> Turn {
  require 0 <= frame < @work.size

  cpu_done = start + @work[frame].cpu
  gpu_time = shrunk(@work[frame].gpu, scale)
  gpu_done = max(cpu_done, previous.gpu_done) + gpu_time
  refresh = max(previous.refresh + 1, refresh_for(gpu_done))
  repeats = if frame == 0 { 0 } else { refresh - previous.refresh - 1 }
  Turn {
    start,
    cpu_done,
    gpu_done,
    refresh,
    scale,
    gpu_time,
    missed: repeats > 0,
    mind: @policy.answer(previous.mind, scale, gpu_time, repeats > 0),
    repeats: previous.repeats + repeats,
    total_delay: previous.total_delay + refresh * ticks_per_refresh - start,
    total_scale: previous.total_scale + scale,
    pulsing: previous.pulsing + max(0, scale - previous.scale),
  }
}

// The first refresh that's no earlier than this time.
pub spec fn refresh_for(time: Int) -> Int {
  (time + ticks_per_refresh - 1).floor_div(ticks_per_refresh)
}

// When a frame starts, which is known even for the one after the last.
pub spec fn Run.start_of(self, frame: Int) -> Int {
  max(@at(frame - 1).cpu_done, @at(frame - @queue).shown())
}

pub spec fn Run.arrival_of(self, frame: Int) -> Int { @at(frame).gpu_done + @delay }

pub proof fn before_the_first(run: Run, frame: Int) {
  require frame < 0
  claim run.at(frame) == Turn {}
}

pub proof fn takes_its_turn(run: Run, frame: Int) {
  spec start = run.start_of(frame)

  require 0 <= frame < run.work.size

  claim run.at(frame) == run.turn(frame, run.at(frame - 1), start, run.wanted(start, frame - 1))
}

// If the reports after this one haven't arrived, the scale is the answer to this one.
pub proof fn wants_newest(run: Run, time: Int, newest: Int, arrived: Int) {
  require arrived <= newest, arrived < 0 or run.arrival_of(arrived) <= time
  require every later in max(arrived + 1, 0)..newest + 1 { run.arrival_of(later) > time }
  claim run.wanted(time, newest) == run.at(arrived).mind.scale
  decreases newest - arrived

  if newest > arrived { wants_newest(run, time, newest - 1, arrived) }
}

// Each frame's scale is one that the rule allows, and it does nothing before the last frame did.
pub proof fn is_orderly(run: Run, frame: Int) {
  spec turn = run.at(frame)
  spec previous = run.at(frame - 1)

  require frame < run.work.size

  claim run.policy.allows(turn.mind) and run.policy.lowest <= turn.scale <= full_scale
  claim 0 <= turn.start <= turn.cpu_done <= turn.gpu_done <= turn.shown() and turn.gpu_time >= 0
  claim previous.cpu_done <= turn.start and previous.gpu_done <= turn.gpu_done
  claim if frame >= 0 { previous.refresh < turn.refresh }

  decreases (max(frame + 1, 0), 0)

  if frame >= 0 {
    is_orderly(run, frame - 1)
    wants_what_is_allowed(run, run.start_of(frame), frame - 1)
  }
}

proof fn wants_what_is_allowed(run: Run, time: Int, newest: Int) {
  require newest < run.work.size
  claim run.policy.lowest <= run.wanted(time, newest) <= full_scale
  decreases (max(newest + 1, 0), 1)

  if newest >= 0 { wants_what_is_allowed(run, time, newest - 1) }
}

pub proof fn stays_in_order(run: Run, earlier: Int, later: Int) {
  spec a = run.at(earlier)
  spec b = run.at(later)

  require earlier <= later < run.work.size

  claim a.start <= b.start and a.cpu_done <= b.cpu_done and a.gpu_done <= b.gpu_done
  claim b.refresh - a.refresh >= max(later, -1) - max(earlier, -1)

  decreases later - earlier

  if earlier < later { stays_in_order(run, earlier, later - 1) }
}

proof fn totals_grow(run: Run, frame: Int) {
  spec turn = run.at(frame)

  require frame < run.work.size

  claim turn.repeats >= 0 and turn.total_delay >= 0 and 0 <= turn.pulsing <= turn.total_scale

  decreases max(frame + 1, 0)

  if frame >= 0 {
    totals_grow(run, frame - 1)
    is_orderly(run, frame)
  }
}
