// Cuts a long pause in processor work down to what the lanes hold.
//
// What's left of it still outlasts all the earlier frames and their reports, under any rule. So
// cutting out whole refreshes only moves the rest of the timeline up. Every rule loses the same
// delay and repeats, and those can be added back afterward.

part proofs/pauses

import ./capacity { accepts_work, max_cpu_ticks }
import ./course { Run, is_orderly, stays_in_order, takes_its_turn }
import ./proofs/timing
import ./score { Sums }
import ./trace { Device, Frame, Work, ticks_per_refresh, work_in }

pub fn refreshes_cut(work: Work) -> Int {
  max(0, work.cpu - max_cpu_ticks).ceil_div(ticks_per_refresh)
}

pub fn shortened(work: Work) -> Work {
  Work { ..work, cpu: work.cpu - refreshes_cut(work) * ticks_per_refresh }
}

// The work and the run that the lanes replay.
pub spec fn shortened_work(frames: [Frame], device: Device) -> [Work] {
  work_in(frames, device).map(work => shortened(work))
}

pub spec fn shortened_run(run: Run) -> Run {
  Run { ..run, work: run.work.map(work => shortened(work)) }
}

// The refreshes that are cut from the frames before this one.
pub spec fn cut_before(work: [Work], next: Int) -> Int {
  claim result >= 0

  if 0 < next <= work.size { cut_before(work, next - 1) + refreshes_cut(work[next - 1]) } else { 0 }
}

// What a score lacks because its pauses were cut. It's the same under every rule.
pub data Shortfall { repeats: Int = 0, delay: Int = 0 }

pub spec fn Shortfall.sums(self) -> Sums { Sums { repeats: @repeats, total_delay: @delay } }

// Cuts any pause in the frame that has this index, and notes what that takes from the score.
pub fn Shortfall.cut(edit self, edit work: Work, at: Size) {
  refreshes = refreshes_cut(work)
  work = shortened(work)
  @delay += refreshes * ticks_per_refresh

  // Until the first frame appears, there's none to repeat.
  if at > 0 { @repeats += refreshes }
}

// It has grown by just what these frames lose.
pub spec fn Shortfall.has_noted(self, before: Shortfall, work: [Work], from: Int, to: Int) -> Bool {
  @sums().plus(lost_before(work, from)) == before.sums().plus(lost_before(work, to))
}

// What the frames before this one lose.
pub spec fn lost_before(work: [Work], next: Int) -> Sums {
  cut = cut_before(work, next)
  Sums { repeats: cut - cut_before(work, min(next, 1)), total_delay: cut * ticks_per_refresh }
}

// Cutting a run's pauses takes just that from its score.
pub proof fn adds_back(run: Run) {
  spec size = run.work.size

  require accepts_work(run.work, run.delay)

  claim run.sums(size) == shortened_run(run).sums(size).plus(lost_before(run.work, size))

  moves_up(run, size)
}

pub proof fn cuts_nothing(work: [Work], from: Int, to: Int) {
  require 0 <= from <= to <= work.size
  require every frame in from..to { refreshes_cut(work[frame]) == 0 }
  claim cut_before(work, to) == cut_before(work, from)
  decreases to - from

  if from < to { cuts_nothing(work, from, to - 1) }
}
