// What each cell of a sheet has to come to in a stretch, whether it's replayed or copied.

import ../batch { Row, Settings, Tally, Words, lanes, state_in }
import ../narrow
import ../sheet { Sheet, strip_size }
import ../states { States }
import ../wide
import ./narrow_lane
import ./sharing { Effect, Stretch }
import ./wide_lane

pub spec data Job {
  sheet: Sheet,
  stretch: Stretch,
  // The states as the stretch begins, and each cell's number among them.
  states: States,
  starts: List<[u16; strip_size]>,
  // Nothing reads the states after a trace's last stretch.
  is_last: Bool,
}

// A cell's results for one stretch.
pub spec data Outcome {
  end: u16,
  marks: u16,
  repeats: u16,
  scale: u16,
  pulsing: u16,
  delay_refreshes: u16,
}

pub spec fn Outcome.of(ends: Row, marks: Row, tally: Tally, lane: Int) -> Outcome {
  require 0 <= lane < lanes

  Outcome {
    end: ends[lane],
    marks: marks[lane],
    repeats: tally.repeats[lane],
    scale: tally.scale[lane],
    pulsing: tally.pulsing[lane],
    delay_refreshes: tally.delay_refreshes[lane],
  }
}

pub spec fn Job.start(self, strip: Int, k: Int) -> u16 {
  if 0 <= strip < @starts.size and 0 <= k < strip_size { @starts[strip][k] } else { 0 }
}

pub spec fn Job.state(self, strip: Int, k: Int) -> [u64] { @states.state(@start(strip, k)) }

pub spec fn Job.effect(self, strip: Int, k: Int) -> Effect {
  @stretch.effect(@state(strip, k), @sheet.policy(strip, k))
}

pub spec fn Job.is_sound(self) -> Bool {
  @sheet.is_sound()
    and @stretch.allows_step(@sheet.largest_drop_step)
    and every strip in 0..@sheet.strips.size {
      every k in 0..strip_size { not @sheet.is_used(strip, k) or @can_replay(strip, k) }
    }
}

pub spec fn Job.can_replay(self, strip: Int, k: Int) -> Bool {
  (state, policy) = (@state(strip, k), @sheet.policy(strip, k))
  match @stretch {
    :narrow(stretch) => narrow_lane.Lane { state, policy, stretch }.is_sound()
    :wide(pipeline, work) => wide_lane.Lane { state, policy, pipeline, work }.is_sound()
  }
}

// This is the cell's outcome, where `ends` has the states for the next stretch.
pub spec fn Job.gives(self, strip: Int, k: Int, outcome: Outcome, ends: States) -> Bool {
  effect = @effect(strip, k)
  outcome.repeats == effect.repeats
    and outcome.scale == effect.total_scale
    and outcome.pulsing == effect.pulsing
    and outcome.delay_refreshes == effect.delay_refreshes
    and @sheet.marks.record(outcome.marks, effect.repeats, effect.lowest_scale, effect.highest_load)
    and (@is_last
      or (outcome.end < ends.total()
        and @stretch.ends_in(@state(strip, k), @sheet.policy(strip, k), ends.state(outcome.end))))
}

// A cell that starts in the same state as its link's, which left none of the link's marks, has the
// same outcome.
pub proof fn copy_is_right(job: Job, strip: Int, k: Int, at: Int, outcome: Outcome, ends: States) {
  spec link = job.sheet.strips[strip].links.items[at]

  require job.is_sound(), job.sheet.is_used(strip, k), 0 <= at < job.sheet.strips[strip].links.size
  require job.gives(link.strip, k, outcome, ends)
  require job.start(link.strip, k) == job.start(strip, k), outcome.marks & link.unless == 0

  claim job.gives(strip, k, outcome, ends) and job.effect(strip, k) == job.effect(link.strip, k)

  sheet = job.sheet
  (a, b) = (sheet.policy(link.strip, k), sheet.policy(strip, k))
  prove sheet.may_copy(link, k, b)

  // The marks show that the linked rule never got to where the two differ.
  sharing.marks_allow_sharing(
    sheet.marks,
    outcome.marks,
    link.unless,
    a,
    b,
    job.effect(link.strip, k),
  )
  sharing.act_alike(job.stretch, job.state(strip, k), a, b, ends.state(outcome.end))
}

// A lane that was given a cell's state and words has had that cell's stretch.
pub spec fn Job.is_replayed(self, strip: Int, k: Int, end: [u64], tally: Tally, lane: Int) -> Bool {
  effect = @effect(strip, k)
  0 <= lane < lanes
    and @stretch.ends_in(@state(strip, k), @sheet.policy(strip, k), end)
    and tally.repeats[lane] == effect.repeats
    and tally.scale[lane] == effect.total_scale
    and tally.pulsing[lane] == effect.pulsing
    and tally.delay_refreshes[lane] == effect.delay_refreshes
    and (@stretch is :narrow(_) or tally.delay_ticks[lane] == effect.delay_ticks)
    and tally.lowest_scale[lane] == effect.lowest_scale
    and tally.highest_load[lane] >= min(effect.highest_load, u16.max_value())
}

pub spec fn Job.is_loaded(
  self,
  strip: Int,
  k: Int,
  packed: [Words],
  settings: Settings,
  lane: Int,
) -> Bool {
  0 <= lane < lanes
    and @sheet.is_used(strip, k)
    and state_in(packed, lane) == @state(strip, k)
    and (settings.drops[lane], settings.rises[lane]) == @sheet.words(strip, k)
}

pub proof fn narrow_lane_replays(
  job: Job,
  strip: Int,
  k: Int,
  began: narrow.Batch,
  packed: [Words],
  tally: Tally,
  lane: Int,
) {
  require job.is_sound(), job.is_loaded(strip, k, began.packed, began.settings, lane)
  require job.stretch == :narrow(began.stretch)
  require not began.is_sound(lane) or narrow.has_replayed(began.lane(lane), packed, tally, lane)
  claim job.is_replayed(strip, k, state_in(packed, lane), tally, lane)
}

pub proof fn wide_lane_replays(
  job: Job,
  strip: Int,
  k: Int,
  began: wide.Batch,
  packed: [Words],
  tally: Tally,
  lane: Int,
) {
  require job.is_sound(), job.is_loaded(strip, k, began.packed, began.settings, lane)
  require job.stretch == :wide(began.pipeline, began.work)
  require not began.is_sound(lane) or wide.has_replayed(began.lane(lane), packed, tally, lane)
  claim job.is_replayed(strip, k, state_in(packed, lane), tally, lane)
}
