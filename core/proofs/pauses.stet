// Why cutting a pause only moves the rest of a timeline up.

part of pauses

// If a pause is cut between two frames, then even in the shortened run, the processor isn't done
// with the later one until well after the earlier one has appeared and been reported.
proof fn outlasts(run: Run, earlier: Int, later: Int) {
  spec short = shortened_run(run)

  require accepts_work(run.work, run.delay), earlier <= later < run.work.size

  claim cut_before(run.work, earlier + 1) <= cut_before(run.work, later + 1)
  claim cut_before(run.work, earlier + 1) == cut_before(run.work, later + 1)
    or short.at(earlier).shown() + run.delay + ticks_per_refresh < short.at(later).cpu_done

  decreases later - earlier

  if earlier < later and later >= 0 {
    outlasts(run, earlier, later - 1)
    stays_in_order(short, earlier, later - 1)
    timing.backlog_is_short(short, later - 1, run.queue - 1, short.start_of(later))
  }
}

spec fn is_moved_up(run: Run, frame: Int) -> Bool {
  (whole, short) = (run.at(frame), shortened_run(run).at(frame))
  cut = cut_before(run.work, frame + 1)
  whole.cpu_done == short.cpu_done + cut * ticks_per_refresh
    and whole.gpu_done == short.gpu_done + cut * ticks_per_refresh
    and whole.refresh == short.refresh + cut
    and whole.scale == short.scale
    and whole.mind == short.mind
    and whole.repeats == short.repeats + cut - cut_before(run.work, min(frame + 1, 1))
    and whole.total_delay == short.total_delay + cut * ticks_per_refresh
    and whole.total_scale == short.total_scale
    and whole.pulsing == short.pulsing
}

spec fn are_moved_up(run: Run, next: Int) -> Bool {
  every frame in -run.queue..next { is_moved_up(run, frame) }
}

// The same reports have arrived by a frame's start in both runs.
proof fn wants_the_same(run: Run, frame: Int, newest: Int) {
  spec short = shortened_run(run)
  spec start = short.start_of(frame)

  require accepts_work(run.work, run.delay),
    -1 <= newest < frame < run.work.size,
    are_moved_up(run, frame)

  claim run.wanted(start + cut_before(run.work, frame) * ticks_per_refresh, newest)
    == short.wanted(start, newest)

  decreases newest + 1

  if newest >= 0 {
    outlasts(run, newest, frame - 1)
    is_orderly(short, newest)
    wants_the_same(run, frame, newest - 1)
  }
}

proof fn moves_up(run: Run, next: Int) {
  require accepts_work(run.work, run.delay), 0 <= next <= run.work.size
  claim are_moved_up(run, next)
  decreases next

  (short, frame) = (shortened_run(run), next - 1)
  if next > 0 {
    moves_up(run, frame)
    prove is_moved_up(run, frame - 1) and is_moved_up(run, frame - run.queue)
    outlasts(run, frame - run.queue, frame - 1)
    prove run.start_of(frame)
      == short.start_of(frame) + cut_before(run.work, frame) * ticks_per_refresh
    wants_the_same(run, frame, frame - 1)
    outlasts(run, frame - 1, frame)
    is_orderly(short, frame - 1)
    takes_its_turn(run, frame)
    takes_its_turn(short, frame)
    prove is_moved_up(run, frame)
  } else {
    // The frames before the first are the same in both runs.
    prove every earlier in -run.queue..0 { is_moved_up(run, earlier) } by {
      course.before_the_first(run, earlier)
      course.before_the_first(short, earlier)
    }
  }
}
