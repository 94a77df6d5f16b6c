// What one wide lane does in a stretch, in numbers that have no limits, and why they all fit.

import ../batch { Pipeline }
import ../capacity {
  holds_stretch, length_of, max_frame_ticks, max_load_ticks, max_shared_stretch_ticks,
}
import ../course { refresh_for }
import ../policy { Mind, Policy, shrunk }
import ../rule { full_scale }
import ../trace { Work, ticks_per_refresh }
import ../wide { Clocks, Memory, Recent }

// No clock is earlier than this as a stretch begins, not even before a trace's first frame.
pub const earliest = -max_frame_ticks

pub spec data Lane { state: List<u64>, policy: Policy, pipeline: Pipeline, work: List<Work> }

// The lane after one of its frames. Those before the stretch have negative numbers.
pub spec data Beat {
  cpu_done: Int,
  gpu_done: Int,
  shown: Int,
  arrives: Int,
  mind: Mind,
  scale: Int = full_scale,
  // These count from the start of the stretch.
  refreshes: Int = 0,
  total_delay: Int = 0,
  total_scale: Int = 0,
  pulsing: Int = 0,
  lowest_scale: Int = full_scale,
  highest_load: Int = 0,
}

pub spec fn beat_in(state: [u64], age: Int) -> Beat {
  clocks = Clocks.of(state.get(0) else 0)
  memory = Memory.of(state.get(1) else 0)
  recent = Recent.of(state.get(1 + age) else 0)
  Beat {
    cpu_done: clocks.cpu_done,
    gpu_done: clocks.gpu_done,
    shown: -Int(recent.refreshes_ago) * ticks_per_refresh,
    arrives: recent.arrives,
    mind: Mind { scale: recent.answer, load: memory.load, calm_reports: memory.calm_reports },
    scale: memory.scale,
  }
}

pub spec fn Lane.at(self, frame: Int) -> Beat {
  opaque

  decreases (max(frame + 1, 0), 0)

  if frame < 0 or frame >= @work.size { return beat_in(@state, -frame) }
  start = max(@at(frame - 1).cpu_done, @at(frame - @pipeline.queue).shown)
  scale = @wanted(start, frame - @pipeline.window(), frame - least_age(@pipeline))
  @beat(@work[frame], @at(frame - 1), start, scale)
}

pub spec fn least_age(pipeline: Pipeline) -> Int {
  if pipeline.feedback_delay > ticks_per_refresh { 2 } else { 1 }
}

// The answer to the newest of these reports that has arrived, given that the oldest has.
pub spec fn Lane.wanted(self, time: Int, oldest: Int, newest: Int) -> Int {
  opaque

  decreases (max(newest + 1, 0), max(newest - oldest, 0) + 1)

  if newest <= oldest or @at(newest).arrives <= time { return @at(newest).mind.scale }
  @wanted(time, oldest, newest - 1)
}

pub spec fn Lane.beat(self, work: Work, previous: Beat, start: Int, scale: Int) -> Beat {
  gpu_time = shrunk(work.gpu, scale)
  gpu_done = max(start + work.cpu, previous.gpu_done) + gpu_time
  refreshes = max(previous.refreshes + 1, refresh_for(gpu_done))
  mind = @policy.answer(previous.mind, scale, gpu_time, refreshes > previous.refreshes + 1)
  Beat {
    cpu_done: start + work.cpu,
    gpu_done,
    shown: refreshes * ticks_per_refresh,
    arrives: gpu_done + @pipeline.feedback_delay,
    mind,
    scale,
    refreshes,
    total_delay: previous.total_delay + refreshes * ticks_per_refresh - start,
    total_scale: previous.total_scale + scale,
    pulsing: previous.pulsing + max(0, scale - previous.scale),
    lowest_scale: min(previous.lowest_scale, mind.scale),
    highest_load: max(previous.highest_load, mind.load),
  }
}

pub spec fn Lane.start_of(self, frame: Int) -> Int {
  max(@at(frame - 1).cpu_done, @at(frame - @pipeline.queue).shown)
}

pub spec fn Lane.scale_of(self, frame: Int) -> Int {
  @wanted(@start_of(frame), frame - @pipeline.window(), frame - least_age(@pipeline))
}

pub spec fn Lane.last(self) -> Beat { @at(@work.size - 1) }

// The state that a stretch leaves, whose times are counted from its last frame's appearance.
pub spec fn Lane.ends_in(self, end: [u64]) -> Bool {
  (last, kept) = (@last(), beat_in(end, 1))
  end.size == 2 + @pipeline.window()
    and kept.cpu_done == last.cpu_done - last.shown
    and kept.gpu_done == last.gpu_done - last.shown
    and kept.scale == last.scale
    and kept.mind.load == last.mind.load
    and kept.mind.calm_reports
      == (if last.mind.scale == full_scale { 0 } else { last.mind.calm_reports })
    and every age in 1..end.size - 1 {
      recalls(Recent.of(end[1 + age]), @at(@work.size - age), last)
    }
}

pub spec fn recalls(recent: Recent, beat: Beat, last: Beat) -> Bool {
  short_of_cpu_done = (last.cpu_done - 1).floor_div(ticks_per_refresh) * ticks_per_refresh
  Int(recent.refreshes_ago) * ticks_per_refresh == last.shown - max(beat.shown, short_of_cpu_done)
    and recent.arrives == max(beat.arrives, last.cpu_done) - last.shown
    and recent.answer == beat.mind.scale
}

// What it takes for a stretch's numbers to fit.
pub spec fn Lane.is_sound(self) -> Bool {
  opaque

  newest = beat_in(@state, 1)
  @state.size == 2 + @pipeline.window()
    and @work.size > 0
    and holds_stretch(@work)
    and earliest <= newest.cpu_done <= 0
    and earliest <= newest.gpu_done <= 0
    and @policy.allows(newest.mind)
    and newest.mind.load <= max_load_ticks
    and every age in 1..@state.size - 1 { beat_in(@state, age).mind.scale <= full_scale }
}

pub proof fn before_the_stretch(lane: Lane, frame: Int) {
  require frame < 0
  claim lane.at(frame) == beat_in(lane.state, -frame)
}

pub proof fn takes_its_beat(lane: Lane, frame: Int) {
  require 0 <= frame < lane.work.size
  claim lane.at(frame)
    == lane.beat(lane.work[frame], lane.at(frame - 1), lane.start_of(frame), lane.scale_of(frame))
}

proof fn wants_a_scale(lane: Lane, time: Int, oldest: Int, newest: Int) {
  require oldest <= newest
  require every frame in oldest..newest + 1 { 0 <= lane.at(frame).mind.scale <= full_scale }
  claim 0 <= lane.wanted(time, oldest, newest) <= full_scale
  decreases newest - oldest

  if oldest < newest { wants_a_scale(lane, time, oldest, newest - 1) }
}

pub spec fn Lane.is_in_range(self, frame: Int) -> Bool {
  require -1 <= frame < @work.size

  beat = @at(frame)
  screen = beat.refreshes * ticks_per_refresh
  earliest <= beat.cpu_done <= screen
    and earliest <= beat.gpu_done <= screen
    and beat.refreshes > frame
    and (frame < 0 or beat.shown == screen)
    and screen <= length_of(@work[..frame + 1]) <= length_of(@work) <= max_frame_ticks
    and screen - beat.cpu_done <= max_shared_stretch_ticks - earliest
    and @policy.allows(beat.mind)
    and beat.mind.load <= max_load_ticks
    and 0 <= beat.scale <= u8.max_value()
    and 0 <= beat.pulsing <= beat.total_scale <= full_scale * (frame + 1)
    and 0 <= beat.lowest_scale <= full_scale
    and 0 <= beat.highest_load <= max_load_ticks
    and every earlier in frame + 1 - @pipeline.window()..frame + 1 {
      0 <= @at(earlier).mind.scale <= full_scale
        and @at(earlier).shown <= screen
        and @at(earlier).shown.floor_mod(ticks_per_refresh) == 0
    }
}

// Every time in a stretch fits an i32.
pub proof fn stays_in_range(lane: Lane, frame: Int) {
  require lane.is_sound(), -1 <= frame < lane.work.size
  claim lane.is_in_range(frame)
  claim if frame >= 0 { 0 <= lane.scale_of(frame) <= full_scale }
  decreases frame + 1

  window = lane.pipeline.window()
  if frame >= 0 {
    stays_in_range(lane, frame - 1)
    wants_a_scale(lane, lane.start_of(frame), frame - window, frame - least_age(lane.pipeline))
  }
}

spec fn Lane.shown_or_earliest(self, frame: Int) -> Int {
  if frame < 0 { earliest } else { @at(frame).shown }
}

// A frame starts after the fourth before it has appeared, so no more than four delays overlap.
proof fn delays_overlap(lane: Lane, frame: Int) {
  require lane.is_sound(),
    length_of(lane.work) <= max_shared_stretch_ticks,
    -1 <= frame < lane.work.size
  claim 0
    <= lane.at(frame).total_delay
    <= lane.shown_or_earliest(frame)
      + lane.shown_or_earliest(frame - 1)
      + lane.shown_or_earliest(frame - 2)
      + lane.shown_or_earliest(frame - 3)
      - 4 * earliest
  claim earliest <= lane.at(frame).cpu_done
  claim lane.shown_or_earliest(frame - 3)
    <= lane.shown_or_earliest(frame - 2)
    <= lane.shown_or_earliest(frame - 1)
    <= lane.shown_or_earliest(frame)
    <= max_shared_stretch_ticks
  decreases frame + 1

  stays_in_range(lane, frame)
  if frame >= 0 { delays_overlap(lane, frame - 1) }
}

pub proof fn delay_fits(lane: Lane, frame: Int) {
  require lane.is_sound(), -1 <= frame < lane.work.size
  claim 0 <= lane.at(frame).total_delay <= u32.max_value()

  if length_of(lane.work) <= max_shared_stretch_ticks {
    delays_overlap(lane, frame)
  } else {
    stays_in_range(lane, -1)
  }
}
