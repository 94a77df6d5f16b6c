// How narrow.stet's rows stand for the exact numbers in narrow_lane.stet.

part of narrow

spec fn Rules.has(self, k: Int, policy: Policy) -> Bool {
  (drop_above, raise_below) = (min(policy.drop_above, 0xffff), min(policy.raise_below, 0xffff))
  0 <= k < lanes
    and @lowest[k] == 4 * policy.lowest
    and @smoothing[k] == policy.smoothing
    and @borrow[k] == (0x1_0000 >> policy.smoothing) % 0x1_0000
    and @drop_above[k] == drop_above
    and @drop_step[k] == 4 * policy.drop_step
    and @miss_step[k] == 4 * policy.miss_step
    and @calm_below[k]
      == (if policy.drop_step == 0 { raise_below } else { min(raise_below, drop_above + 1) })
    and @raise_step[k] == 4 * policy.raise_step
    and @patience[k] == policy.patience
}

spec fn Rules.are_for(self, batch: Batch) -> Bool {
  @largest_drop_step == 4 * batch.stretch.largest_drop_step and every k in 0..lanes {
    if batch.is_sound(k) { @has(k, batch.lane(k).policy) }
  }
}

spec fn slot_of(frame: Int, window: Int) -> Int {
  opaque

  claim 0 <= result < max_window

  if 1 <= window <= max_window { frame & ring_mask_for(window) } else { 0 }
}

// No two frames in a window have the same slot.
proof fn slots_differ(frame: Int, window: Int) {
  require 1 <= window <= max_window, -1_000 <= frame <= 1_000
  claim slot_of(frame, window) == frame & ring_mask_for(window)
  claim every other in frame - window + 1..frame + window {
    other == frame or slot_of(other, window) != slot_of(frame, window)
  }
}

// The ring has the counts for the window before this frame.
spec fn Ring.has_counts(self, batch: Batch, next: Int) -> Bool {
  every k in 0..lanes {
    if batch.is_sound(k) {
      every frame in next - batch.window()..next {
        (slot, beat) = (@slots[slot_of(frame, batch.window())], batch.lane(k).at(frame))
        slot.repeats[k] == beat.repeats and slot.arrives[k] == beat.arrives
      }
    }
  }
}

spec fn Ring.has_answers(self, batch: Batch, from: Int, to: Int) -> Bool {
  every k in 0..lanes {
    if batch.is_sound(k) {
      every frame in from..to {
        @slots[slot_of(frame, batch.window())].answer[k] == 4 * batch.lane(k).at(frame).mind.scale
      }
    }
  }
}

spec fn have_drawn(
  batch: Batch,
  frame: Int,
  slack: Row,
  repeats: Counts,
  total_scale: Row,
) -> Bool {
  every k in 0..lanes {
    if batch.is_sound(k) {
      beat = batch.lane(k).at(frame)
      slack[k] == beat.slack
        and repeats[k] == beat.repeats
        and total_scale[k] == 4 * beat.total_scale
    }
  }
}

spec fn have_pulsed(batch: Batch, frame: Int, scale: Scales, pulsing: Row) -> Bool {
  every k in 0..lanes {
    if batch.is_sound(k) {
      beat = batch.lane(k).at(frame)
      scale[k] == 4 * beat.scale and pulsing[k] == 4 * beat.pulsing
    }
  }
}

spec fn have_reported(batch: Batch, frame: Int, scale: Scales, gpu_time: Row, missed: Row) -> Bool {
  every k in 0..lanes {
    if batch.is_sound(k) {
      beat = batch.lane(k).at(frame)
      scale[k] == 4 * beat.scale
        and gpu_time[k] == beat.gpu_time
        and missed[k] == beat.missed * ticks_per_refresh
    }
  }
}

spec fn have_followed(batch: Batch, frame: Int, load: Row) -> Bool {
  every k in 0..lanes {
    if batch.is_sound(k) { load[k] == batch.lane(k).at(frame).mind.load }
  }
}

spec fn have_answered(batch: Batch, frame: Int, wanted: Scales, calm_reports: CalmReports) -> Bool {
  every k in 0..lanes {
    if batch.is_sound(k) {
      mind = batch.lane(k).at(frame).mind
      wanted[k] == 4 * mind.scale and calm_reports[k] == mind.calm_reports
    }
  }
}

spec fn have_noted(batch: Batch, frame: Int, lowest_scale: Row, highest_load: Row) -> Bool {
  every k in 0..lanes {
    if batch.is_sound(k) {
      beat = batch.lane(k).at(frame)
      lowest_scale[k] == 4 * beat.lowest_scale and highest_load[k] == beat.highest_load
    }
  }
}

// Each lane's scale is the newest answer that has arrived, of those up to this frame's.
spec fn have_chosen(batch: Batch, frame: Int, newest: Int, scale: Scales) -> Bool {
  every k in 0..lanes {
    if batch.is_sound(k) {
      lane = batch.lane(k)
      scale[k] == 4 * lane.wanted(lane.freed_for(frame), frame - batch.window(), newest)
    }
  }
}

spec fn have_deadlines(batch: Batch, frame: Int, passed: Int, deadline: [i16; lanes]) -> Bool {
  every k in 0..lanes {
    if batch.is_sound(k) { deadline[k] == batch.lane(k).freed_for(frame) - passed }
  }
}

spec fn are_low(batch: Batch, row: Row) -> Bool {
  every k in 0..lanes {
    if batch.is_sound(k) { row[k] <= i16.max_value() }
  }
}

spec fn State.has_begun(self, batch: Batch) -> Bool {
  every k in 0..lanes {
    beat = batch.lane(k).at(-1)
    @slack[k] == beat.slack
      and @load[k] == beat.mind.load
      and @scale[k] == 4 * beat.scale
      and @calm_reports[k] == beat.mind.calm_reports
  }
}

spec fn State.has_ended(self, batch: Batch) -> Bool {
  every k in 0..lanes {
    if batch.is_sound(k) {
      last = batch.lane(k).last()
      @slack[k] == last.slack
        and @load[k] == last.mind.load
        and @scale[k] == 4 * last.scale
        and @calm_reports[k]
          == (if last.mind.scale == full_scale { 0 } else { last.mind.calm_reports })
        and @total_scale[k] == 4 * last.total_scale
        and @pulsing[k] == 4 * last.pulsing
        and @lowest_scale[k] == 4 * last.lowest_scale
        and @highest_load[k] >= last.highest_load
    }
  }
}

// Each sound lane takes its beat at this frame, with all of its numbers in range.
proof fn all_take_a_beat(batch: Batch, frame: Int) {
  require 0 <= frame < batch.stretch.frames.size
  claim every k in 0..lanes {
    if batch.is_sound(k) { takes_a_beat(batch.lane(k), frame) }
  }

  prove every k in 0..lanes {
    if batch.is_sound(k) { takes_a_beat(batch.lane(k), frame) }
  } by {
    narrow_lane.stays_in_range(batch.lane(k), frame - 1)
  }
}

spec fn takes_a_beat(lane: Lane, frame: Int) -> Bool {
  require 0 <= frame < lane.stretch.frames.size

  (narrow_frame, previous, beat) = (lane.stretch.frames[frame], lane.at(frame - 1), lane.at(frame))
  beat == lane.beat(narrow_frame, previous, lane.freed_for(frame), lane.scale_of(frame))
    and narrow_lane.is_short(narrow_frame)
    and lane.policy.allows(previous.mind)
    and beat.mind.load < u16.max_value()
    and 1 <= beat.scale <= full_scale
    and 0 <= beat.missed <= 3
}

proof fn all_begin(batch: Batch, age: Int) {
  require age >= 1
  claim every k in 0..lanes {
    batch.lane(k).at(-age) == beat_in(state_in(batch.packed, k), age)
  }
}

// One more report is looked at, in every lane.
proof fn all_choose(batch: Batch, frame: Int, newest: Int) {
  claim every k in 0..lanes { chooses(batch.lane(k), frame, newest) }
}

spec fn chooses(lane: Lane, frame: Int, newest: Int) -> Bool {
  (freed, oldest) = (lane.freed_for(frame), frame - lane.stretch.pipeline.window())
  has_arrived = newest <= oldest or lane.at(newest).arrives + (newest - oldest) <= freed
  lane.wanted(freed, oldest, newest)
    == if has_arrived { lane.at(newest).mind.scale } else { lane.wanted(freed, oldest, newest - 1) }
}

proof fn follows_by_borrowing(load: u16, gpu_time: u16, smoothing: rule.Smoothing) {
  spec moved = load +% ((gpu_time -% load) >> smoothing)
  spec borrow = u16((0x1_0000 >> smoothing) % 0x1_0000)

  claim followed(load, gpu_time, smoothing) == if gpu_time < load { moved -% borrow } else { moved }
}
