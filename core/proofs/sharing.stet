// What a stretch does in either width of lane, and when two rules may share one replay of it.

import ../batch { Pipeline }
import ../marks { MarkSet, Marks }
import ../policy { Policy }
import ../trace { Work }
import ./narrow_lane
import ./wide_lane

pub spec type Stretch = narrow(narrow_lane.Stretch) | wide(Pipeline, List<Work>)

// What a stretch adds to a lane's totals, and the extremes that its rule reaches.
pub spec data Effect {
  repeats: Int,
  total_scale: Int,
  pulsing: Int,
  delay_refreshes: Int = 0,
  delay_ticks: Int = 0,
  lowest_scale: Int,
  highest_load: Int,
}

pub spec fn Stretch.effect(self, state: [u64], policy: Policy) -> Effect {
  opaque

  match self {
    :narrow(stretch) => {
      lane = narrow_lane.Lane { state, policy, stretch }
      narrow_lane.Beat { repeats, total_scale, pulsing, lowest_scale, highest_load, .. } =
        lane.last()
      delay_refreshes = lane.delay_before(stretch.frames.size)
      Effect { repeats, total_scale, pulsing, delay_refreshes, lowest_scale, highest_load }
    }
    :wide(pipeline, work) => {
      last = wide_lane.Lane { state, policy, pipeline, work }.last()
      Effect {
        repeats: last.refreshes - work.size,
        total_scale: last.total_scale,
        pulsing: last.pulsing,
        delay_ticks: last.total_delay,
        lowest_scale: last.lowest_scale,
        highest_load: last.highest_load,
      }
    }
  }
}

pub spec fn Stretch.ends_in(self, state: [u64], policy: Policy, end: [u64]) -> Bool {
  opaque

  match self {
    :narrow(stretch) => narrow_lane.Lane { state, policy, stretch }.ends_in(end)
    :wide(pipeline, work) => wide_lane.Lane { state, policy, pipeline, work }.ends_in(end)
  }
}

// A rule with a larger drop_step than this can't go by the stretch's highest load.
pub spec fn Stretch.allows_step(self, drop_step: Int) -> Bool {
  self is not :narrow(_) or (self is :narrow(stretch) and drop_step <= stretch.largest_drop_step)
}

// Rule b may have the results of rule a, if a's replay never got to where their fields differ.
pub spec fn may_share(
  a: Policy,
  b: Policy,
  repeats: Int,
  lowest_scale: Int,
  highest_load: Int,
) -> Bool {
  a.rises_like(b)
    and (a.lowest == b.lowest or a.lowest < b.lowest <= lowest_scale)
    and (a.miss_step == b.miss_step or repeats <= 0)
    and ((a.drop_step == b.drop_step and a.drop_above == b.drop_above)
      or ((a.drop_step == 0 or highest_load <= a.drop_above)
        and (b.drop_step == 0 or highest_load <= b.drop_above)))
}

proof fn wide_wants_alike(
  a: wide_lane.Lane,
  b: wide_lane.Lane,
  time: Int,
  oldest: Int,
  newest: Int,
) {
  require oldest <= newest, every frame in oldest..newest + 1 { a.at(frame) == b.at(frame) }
  claim a.wanted(time, oldest, newest) == b.wanted(time, oldest, newest)
  decreases newest - oldest

  if oldest < newest { wide_wants_alike(a, b, time, oldest, newest - 1) }
}

proof fn wide_repeats_are_counts(lane: wide_lane.Lane, frame: Int) {
  require -1 <= frame < lane.work.size
  claim lane.at(frame).refreshes > frame
  decreases frame + 1

  if frame >= 0 { wide_repeats_are_counts(lane, frame - 1) }
}

proof fn wide_act_alike(a: wide_lane.Lane, b: wide_lane.Lane, next: Int) {
  spec beat = a.at(next - 1)
  spec window = a.pipeline.window()

  require b == wide_lane.Lane { ..a, policy: b.policy }, 0 <= next <= a.work.size
  require may_share(a.policy, b.policy, beat.refreshes - next, beat.lowest_scale, beat.highest_load)

  claim every frame in -window..next { a.at(frame) == b.at(frame) }

  decreases next

  if next > 0 {
    (frame, previous) = (next - 1, a.at(next - 2))
    wide_lane.takes_its_beat(a, frame)
    wide_lane.takes_its_beat(b, frame)
    wide_repeats_are_counts(a, frame - 1)
    wide_act_alike(a, b, frame)
    wide_wants_alike(
      a,
      b,
      a.start_of(frame),
      frame - window,
      frame - wide_lane.least_age(a.pipeline),
    )
  }
}

proof fn narrow_wants_alike(
  a: narrow_lane.Lane,
  b: narrow_lane.Lane,
  freed: Int,
  oldest: Int,
  newest: Int,
) {
  require oldest <= newest, every frame in oldest..newest + 1 { a.at(frame) == b.at(frame) }
  claim a.wanted(freed, oldest, newest) == b.wanted(freed, oldest, newest)
  decreases newest - oldest

  if oldest < newest { narrow_wants_alike(a, b, freed, oldest, newest - 1) }
}

proof fn narrow_repeats_are_counts(lane: narrow_lane.Lane, frame: Int) {
  require -1 <= frame < lane.stretch.frames.size
  claim lane.at(frame).repeats >= 0
  decreases frame + 1

  if frame >= 0 { narrow_repeats_are_counts(lane, frame - 1) }
}

proof fn narrow_act_alike(a: narrow_lane.Lane, b: narrow_lane.Lane, next: Int) {
  spec beat = a.at(next - 1)
  spec window = a.stretch.pipeline.window()

  require b == narrow_lane.Lane { ..a, policy: b.policy }, 0 <= next <= a.stretch.frames.size
  require may_share(a.policy, b.policy, beat.repeats, beat.lowest_scale, beat.highest_load)
  require max(a.policy.drop_step, b.policy.drop_step) <= a.stretch.largest_drop_step

  claim every frame in -window..next { a.at(frame) == b.at(frame) }

  decreases next

  if next > 0 {
    frame = next - 1
    narrow_lane.takes_its_beat(a, frame)
    narrow_lane.takes_its_beat(b, frame)
    narrow_repeats_are_counts(a, frame - 1)
    narrow_act_alike(a, b, frame)
    narrow_wants_alike(a, b, a.freed_for(frame), frame - window, frame - a.stretch.least_age(frame))
  }
}

// Rules that may share a stretch do just the same in it, and end in the same state.
pub proof fn act_alike(stretch: Stretch, state: [u64], a: Policy, b: Policy, end: [u64]) {
  spec effect = stretch.effect(state, a)

  require may_share(a, b, effect.repeats, effect.lowest_scale, effect.highest_load)
  require stretch.allows_step(a.drop_step), stretch.allows_step(b.drop_step)

  claim stretch.effect(state, b) == effect
  claim if stretch.ends_in(state, a, end) { stretch.ends_in(state, b, end) }

  unfold stretch.effect(state, a)
  unfold stretch.effect(state, b)
  if stretch is :narrow(own) {
    one = narrow_lane.Lane { state, policy: a, stretch: own }
    other = narrow_lane.Lane { ..one, policy: b }
    narrow_act_alike(one, other, own.frames.size)
  }

  if stretch is :wide(pipeline, work) {
    one = wide_lane.Lane { state, policy: a, pipeline, work }
    wide_act_alike(one, wide_lane.Lane { ..one, policy: b }, work.size)
  }
}

// So may those whose link names marks that the first one's replay didn't leave.
pub proof fn marks_allow_sharing(
  marks: Marks,
  left: MarkSet,
  unless: MarkSet,
  a: Policy,
  b: Policy,
  effect: Effect,
) {
  require marks.record(left, effect.repeats, effect.lowest_scale, effect.highest_load)
  require marks.tell_apart(unless, a, b), left & unless == 0
  claim may_share(a, b, effect.repeats, effect.lowest_scale, effect.highest_load)
}
