// Why every cell ends a stretch with its own results.

part of cells

spec fn Results.outcome(self, k: Int) -> Outcome {
  require 0 <= k < strip_size

  Outcome {
    end: @end[k],
    marks: @marks[k],
    repeats: @repeats[k],
    scale: @scale[k],
    pulsing: @pulsing[k],
    delay_refreshes: @delay_refreshes[k],
  }
}

spec fn Results.sums(self, k: Int) -> Sums {
  require 0 <= k < strip_size

  Sums {
    repeats: Int(@earlier_repeats[k]) + @repeats[k],
    total_delay: (Int(@earlier_delay[k]) + @delay_refreshes[k]) * ticks_per_refresh,
    total_scale: Int(@earlier_scale[k]) + @scale[k],
    pulsing: Int(@earlier_pulsing[k]) + @pulsing[k],
  }
}

// The last stretch's end is this one's start, and its sums have been set aside.
spec fn Results.follow(self, before: Results) -> Bool {
  every k in 0..strip_size {
    @start[k] == before.end[k]
      and @earlier_repeats[k] == Int(before.earlier_repeats[k]) + before.repeats[k]
      and @earlier_scale[k] == Int(before.earlier_scale[k]) + before.scale[k]
      and @earlier_pulsing[k] == Int(before.earlier_pulsing[k]) + before.pulsing[k]
      and @earlier_delay[k] == Int(before.earlier_delay[k]) + before.delay_refreshes[k]
  }
}

spec fn Results.begin_like(self, other: Results) -> Bool {
  @start == other.start
    and @earlier_repeats == other.earlier_repeats
    and @earlier_scale == other.earlier_scale
    and @earlier_pulsing == other.earlier_pulsing
    and @earlier_delay == other.earlier_delay
}

// The link leads to a cell that this one may copy.
spec fn is_twin(all: [Results], link: Link, strip: Int, k: Int) -> Bool {
  link.strip < strip < all.size
    and 0 <= k < strip_size
    and all[link.strip].start[k] == all[strip].start[k]
    and all[link.strip].marks[k] & link.unless == 0
}

spec fn is_copy(all: [Results], links: [Link], strip: Int, k: Int) -> Bool {
  any link in links {
    is_twin(all, link, strip, k) and all[link.strip].outcome(k) == all[strip].outcome(k)
  }
}

spec fn links_of(sheet: Sheet, strip: Int) -> [Link] {
  own = sheet.strips.get(strip) else return []
  own.links.items[..own.links.size]
}

spec fn Cursor.has(self, strip: Int, k: Int) -> Bool {
  strip == @strip - 1 and has_bit(@left_over, k)
}

spec fn Cursor.is_in(self, sheet: Sheet) -> Bool {
  @strip <= sheet.strips.size
    and (@left_over == 0 or @strip > 0)
    and every k in 0..strip_size { not has_bit(@left_over, k) or sheet.is_used(@strip - 1, k) }
}

spec fn Waiting.has(self, count: Int, strip: Int, k: Int) -> Bool {
  any lane in 0..min(count, lanes) { @cells[lane] == strip * strip_size + k }
}

// The lane has a cell of a strip that has begun, with that cell's state and words.
spec fn Waiting.is_ready(self, lane: Int, all: [Results], sheet: Sheet, next: Int) -> Bool {
  require 0 <= lane < lanes

  (strip, k) = (@strip_in(lane), @place_in(lane))
  strip < min(next, all.size)
    and sheet.is_used(strip, k)
    and @starts[lane] == all[strip].start[k]
    and (@settings.drops[lane], @settings.rises[lane]) == sheet.words(strip, k)
}

// What Waiting.admit has done, when `left` of the cells remain and `next` is the next free lane.
spec fn Waiting.has_admitted(
  self,
  before: Waiting,
  cells: u32,
  left: u32,
  first_lane: Int,
  next: Int,
  first_cell: Int,
  starts: [u16],
  drops: [u64],
  rises: [u64],
) -> Bool {
  0 <= first_lane <= next <= lanes
    and starts.size == drops.size == rises.size == strip_size
    and (every lane in 0..first_lane {
      @cells[lane] == before.cells[lane]
        and @starts[lane] == before.starts[lane]
        and @settings.drops[lane] == before.settings.drops[lane]
        and @settings.rises[lane] == before.settings.rises[lane]
    })
    and (every lane in first_lane..next {
      k = @cells[lane] - first_cell
      has_bit(cells, k)
        and @starts[lane] == starts[k]
        and @settings.drops[lane] == drops[k]
        and @settings.rises[lane] == rises[k]
    })
    and every k in 0..strip_size {
      if has_bit(cells, k) {
        has_bit(left, k) or any lane in first_lane..next { @cells[lane] == first_cell + k }
      } else {
        not has_bit(left, k)
      }
    }
}

// No strip that has begun has a link to this strip, or to a later one.
spec fn is_unneeded(sheet: Sheet, strip: Int, next: Int) -> Bool {
  every number in 0..min(next, sheet.strips.size) { sheet.strips[number].needs <= strip }
}

// What fill_batch keeps true as it goes from one cursor to another.
spec fn has_begun(before: [Results], all: [Results], from: Int, to: Int) -> Bool {
  all.size == before.size and every strip, own in all {
    if from <= strip < to { own.follow(before[strip]) } else { own == before[strip] }
  }
}

spec fn loses_no_cell(
  all: [Results],
  sheet: Sheet,
  from: Cursor,
  to: Cursor,
  waiting: Waiting,
  count: Int,
) -> Bool {
  every strip in from.strip - 1..to.strip {
    every k in 0..strip_size {
      if from.has(strip, k) or (strip >= from.strip and sheet.is_used(strip, k)) {
        to.has(strip, k)
          or waiting.has(count, strip, k)
          or (strip >= from.strip and is_copy(all, links_of(sheet, strip), strip, k))
      }
    }
  }
}

spec fn Cells.is_replayed(self, job: Job, ends: States, strip: Int, k: Int) -> Bool {
  0 <= strip < min(@results.size, @delay_ticks.size)
    and 0 <= k < strip_size
    and job.gives(strip, k, @results[strip].outcome(k), ends)
    and (job.stretch is :narrow(_) or @delay_ticks[strip][k] == job.effect(strip, k).delay_ticks)
}

spec fn Cells.is_settled(self, job: Job, ends: States, strip: Int, k: Int) -> Bool {
  @is_replayed(job, ends, strip, k) or is_copy(@results, links_of(job.sheet, strip), strip, k)
}

// Each cell that the cursor has passed is settled, or else is one of the first `count` that wait.
spec fn Cells.has_got_to(
  self,
  cursor: Cursor,
  pass: Pass,
  ends: States,
  waiting: Waiting,
  count: Int,
) -> Bool {
  sheet = pass.job.sheet
  pass.is_sound()
    and @fit(sheet)
    and @totals == pass.before.totals
    and cursor.is_in(sheet)
    and has_begun(pass.before.results, @results, 0, cursor.strip)
    and every strip in 0..cursor.strip {
      every k in 0..strip_size {
        if sheet.is_used(strip, k) {
          cursor.has(strip, k)
            or waiting.has(count, strip, k)
            or @is_settled(pass.job, ends, strip, k)
        }
      }
    }
}

proof fn fills_a_batch(
  before: Cells,
  after: Cells,
  from: Cursor,
  to: Cursor,
  waiting: Waiting,
  pass: Pass,
  ends: States,
) {
  spec sheet = pass.job.sheet

  require before.are_under_way(from, pass, ends),
    after == Cells { ..before, results: after.results }
  require from.strip <= to.strip, to.is_in(sheet)
  require has_begun(before.results, after.results, from.strip, to.strip)
  require loses_no_cell(after.results, sheet, from, to, waiting, waiting.count)
  require every lane in 0..waiting.count {
    waiting.is_ready(lane, after.results, sheet, to.strip)
      and is_unneeded(sheet, waiting.strip_in(lane), to.strip)
  }

  claim after.await(waiting, to, pass, ends) and waiting.is_for(pass.job)
  claim if waiting.count == 0 { after.are_under_way(to, pass, ends) }
}

// What Cells.put does to one cell.
spec fn is_put(
  before: Results,
  after: Results,
  waiting: Waiting,
  ends: Row,
  marks: Row,
  tally: Tally,
  count: Int,
  strip: Int,
  k: Int,
) -> Bool {
  require 0 <= k < strip_size

  (after.outcome(k) == before.outcome(k) and not waiting.has(count, strip, k))
    or any lane in 0..min(count, lanes) {
      waiting.cells[lane] == strip * strip_size + k
        and after.outcome(k) == Outcome.of(ends, marks, tally, lane)
    }
}

spec fn are_put(
  before: [Results],
  all: [Results],
  waiting: Waiting,
  ends: Row,
  marks: Row,
  tally: Tally,
  count: Int,
) -> Bool {
  all.size == before.size and every strip, own in all {
    own.begin_like(before[strip]) and every k in 0..strip_size {
      is_put(before[strip], own, waiting, ends, marks, tally, count, strip, k)
    }
  }
}

proof fn settles_a_batch(
  before: Cells,
  after: Cells,
  waiting: Waiting,
  ends: Row,
  marks: Row,
  tally: Tally,
  cursor: Cursor,
  pass: Pass,
  states: States,
) {
  spec job = pass.job

  require before.await(waiting, cursor, pass, states),
    after == Cells { ..before, results: after.results }
  require are_put(before.results, after.results, waiting, ends, marks, tally, waiting.count)
  require waiting.is_given(job, ends, marks, tally, states)
  require job.stretch is :narrow(_) or before.have_delays(waiting, job)

  claim after.are_under_way(cursor, pass, states)

  unfold before.await(waiting, cursor, pass, states)
  prove every strip in 0..cursor.strip {
    every k in 0..strip_size {
      if job.sheet.is_used(strip, k) and not cursor.has(strip, k) {
        after.is_settled(job, states, strip, k)
      }
    }
  } by {
    prove is_put(
      before.results[strip],
      after.results[strip],
      waiting,
      ends,
      marks,
      tally,
      waiting.count,
      strip,
      k,
    )
    if not waiting.has(waiting.count, strip, k) {
      prove every link in links_of(job.sheet, strip) {
        link.strip < strip
          and after.results[link.strip].outcome(k) == before.results[link.strip].outcome(k)
      } by {
        prove not waiting.has(waiting.count, link.strip, k)
      }
    }
  }
}

// By induction over the strips, since links lead back.
proof fn gives_each_cell(cells: Cells, pass: Pass, ends: States, strip: Int, k: Int) {
  spec job = pass.job

  require cells.are_done(pass, ends), job.sheet.is_used(strip, k)

  claim strip < cells.results.size and cells.results[strip].start[k] == job.start(strip, k)
  claim job.gives(strip, k, cells.results[strip].outcome(k), ends)
  claim every link in links_of(job.sheet, strip) {
    if is_twin(cells.results, link, strip, k) {
      job.sheet.is_used(link.strip, k) and job.effect(strip, k) == job.effect(link.strip, k)
    }
  }

  decreases strip

  unfold cells.are_under_way(Cursor { strip: job.sheet.strips.size }, pass, ends)
  prove every at, link in links_of(job.sheet, strip) {
    if is_twin(cells.results, link, strip, k) {
      job.sheet.is_used(link.strip, k)
        and job.gives(strip, k, cells.results[link.strip].outcome(k), ends)
        and job.effect(strip, k) == job.effect(link.strip, k)
    }
  } by {
    gives_each_cell(cells, pass, ends, link.strip, k)
    copy_is_right(job, strip, k, at, cells.results[link.strip].outcome(k), ends)
  }
}
