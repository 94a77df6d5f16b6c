// Facts about the course of a replay that both widths of lane rely on.

import ../batch { Pipeline }
import ../capacity { holds_run, max_drawing_ticks, max_gpu_ticks }
import ../course { Run, is_orderly, refresh_for, stays_in_order }
import ../policy { Mind, Policy }
import ../rule { full_scale }
import ../trace { ticks_per_refresh }

// The lanes take a trace to follow frames that appeared at each refresh before its first.
pub spec fn refresh_of(run: Run, frame: Int) -> Int {
  if frame < 0 { run.at(0).refresh + frame } else { run.at(frame).refresh }
}

pub spec fn shown_at(run: Run, frame: Int) -> Int { refresh_of(run, frame) * ticks_per_refresh }

// A lane may have another time for a report's arrival, if no frame from `next` on could tell.
pub spec fn may_arrive_at(run: Run, frame: Int, time: Int, next: Int, window: Int) -> Bool {
  frame < 0 or every later in next..min(run.work.size, frame + window) {
    (time <= run.start_of(later)) == (run.arrival_of(frame) <= run.start_of(later))
  }
}

// At full scale, the count of calm reports makes no difference.
pub spec fn thinks_alike(a: Mind, b: Mind) -> Bool {
  a.scale == b.scale
    and a.load == b.load
    and (a.calm_reports == b.calm_reports or a.scale == full_scale)
}

pub proof fn answers_alike(
  policy: Policy,
  a: Mind,
  b: Mind,
  scale: Int,
  gpu_time: Int,
  missed: Bool,
) {
  require thinks_alike(a, b)
  claim thinks_alike(
    policy.answer(a, scale, gpu_time, missed),
    policy.answer(b, scale, gpu_time, missed),
  )
}

// With those frames before it, the first frame is like any other.
pub proof fn takes_its_refresh(run: Run, frame: Int) {
  spec turn = run.at(frame)
  spec due = refresh_of(run, frame - 1) + 1

  require 0 <= frame < run.work.size

  claim turn.refresh == max(due, refresh_for(turn.gpu_done)) and turn.missed == (turn.refresh > due)
  claim turn.repeats == run.at(frame - 1).repeats + turn.refresh - due
  claim run.start_of(frame) <= shown_at(run, frame - 1)

  is_orderly(run, frame - 1)
}

pub proof fn refreshes_rise(run: Run, earlier: Int, later: Int) {
  require earlier <= later < run.work.size, run.work.size > 0
  claim refresh_of(run, later) - refresh_of(run, earlier) >= later - earlier
}

// The report from a window ago has always arrived.
pub proof fn oldest_has_arrived(run: Run, pipeline: Pipeline, frame: Int) {
  require holds_run(run, pipeline), pipeline.window() <= frame <= run.work.size
  claim run.arrival_of(frame - pipeline.window()) <= run.start_of(frame)

  stays_in_order(run, frame - pipeline.window(), frame - run.queue)
}

// If one of the last few frames missed, the newest has little slack.
pub proof fn after_a_miss(run: Run, frame: Int, count: Int) {
  require frame < run.work.size, count >= 0, run.work.size > 0
  require refresh_of(run, frame) - refresh_of(run, frame - count) > count
  claim run.at(frame).gpu_done > shown_at(run, frame - count) + ticks_per_refresh
  claim shown_at(run, frame) - run.at(frame).gpu_done < count * ticks_per_refresh
  decreases count

  is_orderly(run, frame)
  if not run.at(frame).missed { after_a_miss(run, frame - 1, count - 1) }
}

// No frame is drawn more than `queue` refreshes before it appears.
pub proof fn slack_is_short(run: Run, frame: Int) {
  require 0 <= frame < run.work.size
  claim run.at(frame).shown() - run.at(frame).gpu_done <= run.queue * ticks_per_refresh

  if refresh_of(run, frame) - refresh_of(run, frame - run.queue) > run.queue {
    after_a_miss(run, frame, run.queue)
  } else if frame < run.queue {
    stays_in_order(run, 0, frame)
  }
}

// Reports that haven't arrived make no difference.
pub proof fn skips_late_reports(run: Run, time: Int, from: Int, newest: Int) {
  require from <= newest
  require every later in max(from + 1, 0)..newest + 1 { run.arrival_of(later) > time }
  claim run.wanted(time, newest) == run.wanted(time, from)
  decreases newest - from

  if newest > from { skips_late_reports(run, time, from, newest - 1) }
}

// If the processor is done with the last few frames by some time, and the frames before them have
// appeared, then each of the few takes at most max_drawing_ticks more to appear.
pub proof fn backlog_is_short(run: Run, frame: Int, count: Int, time: Int) {
  require every work in run.work { work.gpu <= max_gpu_ticks }
  require frame < run.work.size, count >= 0
  require run.at(frame).cpu_done <= time, run.at(frame - count).shown() <= time
  claim run.at(frame).shown() <= time + count * max_drawing_ticks
  decreases count

  if count > 0 {
    is_orderly(run, frame)
    backlog_is_short(run, frame - 1, count - 1, time)
  }
}
