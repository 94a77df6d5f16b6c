// What one narrow lane does in a stretch, in numbers that have no limits.

import ../batch { Pipeline }
import ../course { refresh_for }
import ../narrow { NarrowFrame }
import ../narrow_state {
  answer_in, calm_field, field_in, lead_in, load_field, longest_lead, missed_in, scale_field,
  slack_field, state_size,
}
import ../policy { Mind, Policy, shrunk }
import ../rule { full_scale }
import ../trace { ticks_per_refresh }

// What all the lanes have in common.
pub spec data Stretch {
  pipeline: Pipeline,
  frames: List<NarrowFrame>,
  has_short_leads: Bool,
  largest_drop_step: rule.Step,
}

pub spec data Lane { state: List<u64>, policy: Policy, stretch: Stretch }

// The lane after one of its frames. Those before the stretch have negative numbers.
pub spec data Beat {
  slack: Int,
  repeats: Int,
  arrives: Int,
  mind: Mind,
  scale: Int,
  gpu_time: Int = 0,
  missed: Int = 0,
  // These count from the start of the stretch.
  total_scale: Int = 0,
  pulsing: Int = 0,
  lowest_scale: Int = full_scale,
  highest_load: Int = 0,
}

pub spec fn beat_in(state: [u64], age: Int) -> Beat {
  field = field_in(state, calm_field + age)
  Beat {
    slack: field_in(state, slack_field),
    repeats: -misses_since(state, age),
    arrives: -Int(lead_in(field)),
    mind: Mind {
      scale: answer_in(field),
      load: field_in(state, load_field),
      calm_reports: field_in(state, calm_field),
    },
    scale: field_in(state, scale_field),
  }
}

// The refreshes that were missed by the frames after this one.
pub spec fn misses_since(state: [u64], age: Int) -> Int {
  claim 0 <= result <= 3 * max(age - 1, 0)

  if age <= 1 { return 0 }
  misses_since(state, age - 1) + missed_in(field_in(state, calm_field + age - 1))
}

pub spec fn Lane.at(self, frame: Int) -> Beat {
  opaque

  decreases (max(frame + 1, 0), 0)

  if frame < 0 or frame >= @stretch.frames.size { return beat_in(@state, -frame) }
  pipeline = @stretch.pipeline
  freed = @at(frame - pipeline.queue).repeats
  scale = @wanted(freed, frame - pipeline.window(), frame - @stretch.least_age(frame))
  @beat(@stretch.frames[frame], @at(frame - 1), freed, scale)
}

pub spec fn Stretch.least_age(self, frame: Int) -> Int {
  is_short = @has_short_leads and frame >= 2 * @pipeline.queue
  (@pipeline.window() - @pipeline.queue + Int(is_short)).clamp(1, @pipeline.queue + 1)
}

// The answer to the newest of these reports that has arrived, given that the oldest has.
pub spec fn Lane.wanted(self, freed: Int, oldest: Int, newest: Int) -> Int {
  opaque

  decreases (max(newest + 1, 0), max(newest - oldest, 0) + 1)

  beat = @at(newest)
  if newest <= oldest or beat.arrives + (newest - oldest) <= freed { return beat.mind.scale }
  @wanted(freed, oldest, newest - 1)
}

pub spec fn Lane.beat(
  self,
  narrow_frame: NarrowFrame,
  previous: Beat,
  freed: Int,
  scale: Int,
) -> Beat {
  queue = @stretch.pipeline.queue
  gpu_time = shrunk(narrow_frame.gpu, scale)
  left = room_for(queue, previous.slack, narrow_frame.room, freed == previous.repeats) - gpu_time
  missed = max(0, refresh_for(-left))
  slack = left + missed * ticks_per_refresh
  mind = @policy.answer(previous.mind, scale, gpu_time, missed > 0)
  miss_drop = if missed > 0 { @policy.miss_step } else { 0 }
  is_left_out = queue == 1 and miss_drop >= @stretch.largest_drop_step
  Beat {
    slack,
    repeats: previous.repeats + missed,
    arrives: previous.repeats + missed - (slack + @stretch.rounding()).floor_div(ticks_per_refresh),
    mind,
    scale,
    gpu_time,
    missed,
    total_scale: previous.total_scale + scale,
    pulsing: previous.pulsing + max(0, scale - previous.scale),
    lowest_scale: min(previous.lowest_scale, mind.scale),
    highest_load: max(previous.highest_load, if is_left_out { 0 } else { mind.load }),
  }
}

// The time that a frame's graphics work has before its refresh.
pub spec fn room_for(queue: Int, slack: Int, cpu_room: Int, has_no_miss: Bool) -> Int {
  gpu_room = min(slack + ticks_per_refresh, u16.max_value())
  if queue == 1 { cpu_room } else if has_no_miss { min(gpu_room, cpu_room) } else { gpu_room }
}

pub spec fn Stretch.rounding(self) -> Int {
  claim 0 <= result < ticks_per_refresh

  (@pipeline.window() - @pipeline.queue) * ticks_per_refresh - @pipeline.feedback_delay
}

pub spec fn Lane.freed_for(self, frame: Int) -> Int { @at(frame - @stretch.pipeline.queue).repeats }

pub spec fn Lane.scale_of(self, frame: Int) -> Int {
  oldest = frame - @stretch.pipeline.window()
  @wanted(@freed_for(frame), oldest, frame - @stretch.least_age(frame))
}

pub spec fn Lane.last(self) -> Beat { @at(@stretch.frames.size - 1) }

// The sum of the counts of repeats, over this many frames before the next.
pub spec fn Lane.queued(self, next: Int, count: Int) -> Int {
  if count <= 0 { 0 } else { @at(next - count).repeats + @queued(next, count - 1) }
}

// The delay of the frames before this one, in refreshes.
pub spec fn Lane.delay_before(self, next: Int) -> Int {
  queue = @stretch.pipeline.queue
  queue * next + @queued(next, queue) - @queued(0, queue)
}

pub spec fn Lane.ends_in(self, end: [u64]) -> Bool {
  (last, kept) = (@last(), beat_in(end, 1))
  end.size == state_size(@stretch.pipeline)
    and kept.slack == last.slack
    and kept.scale == last.scale
    and kept.mind.load == last.mind.load
    and kept.mind.calm_reports
      == (if last.mind.scale == full_scale { 0 } else { last.mind.calm_reports })
    and every age in 1..@stretch.pipeline.window() + 1 {
      @recalls(field_in(end, calm_field + age), age)
    }
}

pub spec fn Lane.recalls(self, field: u16, age: Int) -> Bool {
  frame = @stretch.frames.size - age
  missed = @at(frame).repeats - @at(frame - 1).repeats
  answer_in(field) == @at(frame).mind.scale
    and lead_in(field) == min(longest_lead, @last().repeats - @at(frame).arrives)
    and missed_in(field) == if age < @stretch.pipeline.queue { missed } else { 0 }
}

// This frame misses at most three refreshes.
pub spec fn is_short(narrow_frame: NarrowFrame) -> Bool {
  narrow_frame.gpu < u16.max_value()
    and narrow_frame.gpu <= narrow_frame.room + 3 * ticks_per_refresh
}

// What it takes for a stretch's numbers to fit.
pub spec fn Lane.is_sound(self) -> Bool {
  opaque

  mind = beat_in(@state, 1).mind
  @state.size == state_size(@stretch.pipeline)
    and (every narrow_frame in @stretch.frames { is_short(narrow_frame) })
    and @policy.allows(mind)
    and @policy.lowest <= beat_in(@state, 1).scale <= full_scale
    and mind.load < u16.max_value()
    and every age in 1..@stretch.pipeline.window() + 1 {
      @policy.lowest <= beat_in(@state, age).mind.scale <= full_scale
    }
}

pub proof fn before_the_stretch(lane: Lane, frame: Int) {
  require frame < 0
  claim lane.at(frame) == beat_in(lane.state, -frame)
}

pub proof fn takes_its_beat(lane: Lane, frame: Int) {
  spec narrow_frame = lane.stretch.frames[frame]

  require 0 <= frame < lane.stretch.frames.size

  claim lane.at(frame)
    == lane.beat(narrow_frame, lane.at(frame - 1), lane.freed_for(frame), lane.scale_of(frame))
}

proof fn wants_a_scale(lane: Lane, freed: Int, oldest: Int, newest: Int) {
  require oldest <= newest
  require every frame in oldest..newest + 1 {
    lane.policy.lowest <= lane.at(frame).mind.scale <= full_scale
  }

  claim lane.policy.lowest <= lane.wanted(freed, oldest, newest) <= full_scale
  decreases newest - oldest

  if oldest < newest { wants_a_scale(lane, freed, oldest, newest - 1) }
}

pub proof fn stays_in_range(lane: Lane, frame: Int) {
  spec beat = lane.at(frame)
  spec window = lane.stretch.pipeline.window()

  require lane.is_sound(), -1 <= frame < lane.stretch.frames.size

  claim lane.policy.allows(beat.mind) and beat.mind.load < u16.max_value()
  claim lane.policy.lowest <= beat.scale <= full_scale and 0 <= beat.gpu_time < u16.max_value()
  claim 0 <= beat.missed <= 3 and 0 <= beat.slack <= u16.max_value() and beat.highest_load >= 0
  claim if frame >= 0 { is_short(lane.stretch.frames[frame]) }
  claim every earlier in frame + 1 - window..frame + 1 {
    lane.policy.lowest <= lane.at(earlier).mind.scale <= full_scale
  }

  decreases frame + 1

  if frame >= 0 {
    stays_in_range(lane, frame - 1)
    wants_a_scale(
      lane,
      lane.freed_for(frame),
      frame - window,
      frame - lane.stretch.least_age(frame),
    )
  }
}
