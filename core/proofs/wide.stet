// How wide.stet's rows stand for the exact numbers in wide_lane.stet.

part of wide

spec fn has_same_counts(a: Tally, b: Tally, k: Int) -> Bool {
  require 0 <= k < batch.lanes

  a.repeats[k] == b.repeats[k]
    and a.scale[k] == b.scale[k]
    and a.pulsing[k] == b.pulsing[k]
    and a.delay_refreshes[k] == b.delay_refreshes[k]
    and a.delay_ticks[k] == b.delay_ticks[k]
    and a.lowest_scale[k] == b.lowest_scale[k]
    and a.highest_load[k] == b.highest_load[k]
}

// Half of a batch, in the terms of the proofs below.
spec data Half { batch: Batch, first: Int where 0 <= it <= lanes }

spec fn Half.lane(self, k: Int) -> Lane {
  require 0 <= k < lanes

  @batch.lane(@first + k)
}

spec fn Half.is_sound(self, k: Int) -> Bool { 0 <= k < lanes and @batch.is_sound(@first + k) }

spec fn Rules.has(self, k: Int, policy: Policy) -> Bool {
  0 <= k < lanes
    and @lowest[k] == policy.lowest
    and @smoothing[k] == policy.smoothing
    and @drop_above[k] == policy.drop_above
    and @drop_step[k] == policy.drop_step
    and @miss_step[k] == policy.miss_step
    and @raise_below[k] == policy.raise_below
    and @raise_step[k] == policy.raise_step
    and @patience[k] == policy.patience
}

spec fn State.mind(self, k: Int) -> Mind {
  require 0 <= k < lanes

  Mind { scale: @wanted[k], load: @load[k], calm_reports: @calm_reports[k] }
}

spec fn State.has(self, k: Int, beat: Beat) -> Bool {
  0 <= k < lanes
    and @cpu_done[k] == beat.cpu_done
    and @gpu_done[k] == beat.gpu_done
    and @shown[k] == beat.refreshes * ticks_per_refresh
    and @mind(k) == beat.mind
    and @scale[k] == beat.scale
    and @total_delay[k] == beat.total_delay
    and @total_scale[k] == beat.total_scale
    and @pulsing[k] == beat.pulsing
    and @lowest_scale[k] == beat.lowest_scale
    and @highest_load[k] == beat.highest_load
}

spec fn Slot.has(self, k: Int, beat: Beat) -> Bool {
  0 <= k < lanes
    and @shown[k] == beat.shown
    and @arrives[k] == beat.arrives
    and @answer[k] == beat.mind.scale
}

// The ring has the recent frames that come before this one.
spec fn Ring.has(self, half: Half, frame: Int) -> Bool {
  every k in 0..lanes {
    if half.is_sound(k) {
      every earlier in frame - half.batch.pipeline.window()..frame {
        @slots[earlier.floor_mod(max_window)].has(k, half.lane(k).at(earlier))
      }
    }
  }
}

spec fn State.is_before(self, half: Half, frame: Int) -> Bool {
  every k in 0..lanes {
    if half.is_sound(k) { @has(k, half.lane(k).at(frame - 1)) }
  }
}

spec fn Rules.are_for(self, half: Half) -> Bool {
  every k in 0..lanes {
    if half.is_sound(k) { @has(k, half.lane(k).policy) }
  }
}

proof fn stays_in_range(half: Half, k: Int, frame: Int) {
  require half.is_sound(k), -1 <= frame < half.batch.work.size
  claim half.lane(k).is_in_range(frame) and half.batch.work.size > 0
  claim if frame >= 0 { 0 <= half.lane(k).scale_of(frame) <= full_scale }
  claim 0 <= half.lane(k).at(frame).total_delay <= u32.max_value()

  wide_lane.stays_in_range(half.lane(k), frame)
  wide_lane.delay_fits(half.lane(k), frame)
}

proof fn recent_is_exact(state: State, slot: Slot, k: Int, beat: Beat, last: Beat) {
  require state.has(k, last), slot.has(k, beat), last.shown == state.shown[k]
  require wide_lane.earliest <= last.cpu_done <= last.shown, 0 <= last.shown <= max_frame_ticks
  require last.shown - last.cpu_done <= max_shared_stretch_ticks - wide_lane.earliest
  require beat.shown <= last.shown, beat.shown.floor_mod(ticks_per_refresh) == 0
  require 0 <= beat.mind.scale <= full_scale
  claim recalls(recent_in(state, slot, k), beat, last)
}

spec fn has_drawn(
  before: State,
  after: State,
  start: Row,
  cpu_time: i32,
  gpu_time: Row,
  lateness: Row,
  k: Int,
) -> Bool {
  require 0 <= k < lanes

  gpu_done = max(Int(start[k]) + cpu_time, before.gpu_done[k]) + gpu_time[k]
  due = Int(before.shown[k]) + ticks_per_refresh
  shown = max(due, course.refresh_for(gpu_done) * ticks_per_refresh)
  total_delay = Int(before.total_delay[k]) + shown - start[k]
  fits = cpu_time >= 0
    and gpu_time[k] >= 0
    and start[k] >= wide_lane.earliest
    and due >= 0
    and shown <= max_frame_ticks
    and total_delay <= u32.max_value()
  not fits
    or (after.cpu_done[k] == Int(start[k]) + cpu_time
      and after.gpu_done[k] == gpu_done
      and after.shown[k] == shown
      and lateness[k] == gpu_done - due
      and after.total_delay[k] == total_delay)
}
