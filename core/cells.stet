// What's known of each cell in a sheet: its state, its results for the last stretch and its totals.

part proofs/cells

import masks
import ./batch { Row, Settings, Tally, lanes }
import ./proofs/job { Job, Outcome, copy_is_right }
import ./score { Sums }
import ./sheet { Link, Sheet, has_bit, strip_size }
import ./states { States, no_state }
import ./trace { ticks_per_refresh }

// What a strip's cells have added up to.
pub data Totals {
  repeats: [Int; strip_size] = [0; strip_size],
  delay: [Int; strip_size] = [0; strip_size],
  scale: [Int; strip_size] = [0; strip_size],
  pulsing: [Int; strip_size] = [0; strip_size],
}

pub spec fn Totals.sums(self, k: Int) -> Sums {
  require 0 <= k < strip_size

  Sums {
    repeats: @repeats[k],
    total_delay: @delay[k],
    total_scale: @scale[k],
    pulsing: @pulsing[k],
  }
}

pub fn Totals.add(edit self, other: Totals) {
  claim every k in 0..strip_size { @sums(k) == (old self).sums(k).plus(other.sums(k)) }

  for k in 0..strip_size {
    @repeats[k] += other.repeats[k]
    @delay[k] += other.delay[k]
    @scale[k] += other.scale[k]
    @pulsing[k] += other.pulsing[k]
  }
}

type Values = [u16; strip_size]

// The states in which a strip's cells began and ended a stretch, and what happened in between.
type Results {
  start: Values = [0; strip_size],
  end: Values = [0; strip_size],
  marks: Values = [0; strip_size],
  repeats: Values = [0; strip_size],
  scale: Values = [0; strip_size],
  pulsing: Values = [0; strip_size],
  delay_refreshes: Values = [0; strip_size],
  // The sums of the stretches before that one, which haven't yet been added to the Totals. They're
  // kept here for as long as they fit, because the Totals would crowd the cache.
  earlier_repeats: Values = [0; strip_size],
  earlier_scale: Values = [0; strip_size],
  earlier_pulsing: Values = [0; strip_size],
  earlier_delay: Values = [0; strip_size],
}

pub type Cells {
  results: List<Results>,
  // Only a wide stretch has these.
  delay_ticks: List<[u32; strip_size]>,
  // No sum in the results can be more than this.
  most_unsaved: Int = 0,
  totals: List<Totals>,
}

// A batch that's being filled. Its first `count` lanes have a cell, its state and its rule.
pub data Waiting {
  count: Int where 0 <= it <= lanes = 0,
  cells: Row = [0; lanes],
  starts: Row = [0; lanes],
  settings: Settings,
}

// Where a stretch has got to: the next strip, and the cells that are left over from the last one.
pub data Cursor { strip: Size = 0, left_over: u32 = 0 }

pub spec fn Cells.fit(self, sheet: Sheet) -> Bool { @have_strips(sheet.strips.size) }

pub spec fn Cells.have_strips(self, count: Int) -> Bool {
  @results.size == count and @delay_ticks.size == count and @totals.size == count
}

// What a cell has added up to, and the number of its state between stretches.
pub spec fn Cells.sums(self, strip: Int, k: Int) -> Sums {
  if not (0 <= strip < min(@results.size, @totals.size) and 0 <= k < strip_size) { return Sums {} }
  @totals[strip].sums(k).plus(@results[strip].sums(k))
}

pub spec fn Cells.state(self, strip: Int, k: Int) -> u16 {
  if 0 <= strip < @results.size and 0 <= k < strip_size { @results[strip].end[k] } else { 0 }
}

pub spec fn Cells.states(self) -> [[u16; strip_size]] { @results.map(own => own.end) }

pub spec fn Cells.keep(self, other: Cells) -> Bool {
  @results.size == other.results.size
    and @totals.size == other.totals.size
    and @delay_ticks.size == other.delay_ticks.size
    and every strip in 0..@results.size {
      every k in 0..strip_size {
        @sums(strip, k) == other.sums(strip, k) and @state(strip, k) == other.state(strip, k)
      }
    }
}

pub fn Cells.new(strips: Size) -> Cells {
  claim result.have_strips(strips)
  claim every strip in 0..strips {
    every k in 0..strip_size { result.sums(strip, k) == Sums {} }
  }

  Cells {
    results: List.filled(strips, Results {}),
    delay_ticks: List.filled(strips, [0; strip_size]),
    totals: List.filled(strips, Totals {}),
  }
}

// Puts every cell in state 0.
pub fn Cells.restart(edit self) {
  claim every strip in 0..@results.size {
    every k in 0..strip_size {
      @sums(strip, k) == (old self).sums(strip, k) and @state(strip, k) == 0
    }
  }

  for edit results in @results { results.end = [0; strip_size] }
}

// Makes room for a stretch that adds at most this much to any cell's sums.
pub fn Cells.make_room(edit self, most: Int) {
  claim @keep(old self)

  if @most_unsaved + most > u16.max_value() { @save_totals() }
  @most_unsaved += most
}

// Returns the totals, with these added to each.
pub fn Cells.finish(take self, extra_repeats: Int, extra_delay: Int) -> List<Totals> {
  claim result.size == @totals.size
  claim every strip, totals in result {
    every k in 0..strip_size {
      totals.sums(k)
        == @sums(strip, k).plus(Sums { repeats: extra_repeats, total_delay: extra_delay })
    }
  }

  @save_totals()
  extra = Totals { repeats: [extra_repeats; strip_size], delay: [extra_delay; strip_size] }
  for edit totals in @totals { totals.add(extra) }
  @totals
}

simd fn Cells.save_totals(edit self) {
  require @results.size == @totals.size
  claim @keep(old self)
  claim every strip, totals in @totals {
    every k in 0..strip_size { totals.sums(k) == (old self).sums(strip, k) }
  }

  for number in 0..@totals.size { @results[number].move_to(edit @totals[number]) }

  @most_unsaved = 0
}

inline fn Results.move_to(edit self, edit totals: Totals) {
  claim self == Results { end: old @end }
  claim every k in 0..strip_size {
    totals.sums(k) == (old totals).sums(k).plus((old self).sums(k))
  }

  @set_aside()
  for k in 0..strip_size { totals.repeats[k] += @earlier_repeats[k] }
  for k in 0..strip_size { totals.scale[k] += @earlier_scale[k] }
  for k in 0..strip_size { totals.pulsing[k] += @earlier_pulsing[k] }
  for k in 0..strip_size {
    totals.delay[k] += Int(@earlier_delay[k]) * ticks_per_refresh
  }

  self = Results { end: @end }
}

inline fn Results.set_aside(edit self) {
  claim @end == old @end and Results { ..self, start: @end }.follow(old self)

  for k in 0..strip_size { @earlier_repeats[k] += @repeats[k] }
  for k in 0..strip_size { @earlier_scale[k] += @scale[k] }
  for k in 0..strip_size { @earlier_pulsing[k] += @pulsing[k] }
  for k in 0..strip_size { @earlier_delay[k] += @delay_refreshes[k] }
}

// One pass through the strips, which takes the cells through a stretch.
pub spec data Pass { job: Job, before: Cells }

pub spec fn Pass.is_sound(self) -> Bool {
  @job.is_sound() and @before.fit(@job.sheet) and @job.starts == @before.states()
}

// The cells that the cursor has passed have their results, and `ends` has their states.
pub spec fn Cells.are_under_way(self, cursor: Cursor, pass: Pass, ends: States) -> Bool {
  opaque

  claim if result {
    pass.is_sound() and @fit(pass.job.sheet) and cursor.is_in(pass.job.sheet)
  }

  @has_got_to(cursor, pass, ends, Waiting { settings: Settings { largest_drop_step: 0 } }, 0)
}

// The same, except for those in the batch, which nothing has copied.
pub spec fn Cells.await(self, waiting: Waiting, cursor: Cursor, pass: Pass, ends: States) -> Bool {
  opaque

  @has_got_to(cursor, pass, ends, waiting, waiting.count) and every lane in 0..waiting.count {
    waiting.strip_in(lane) < cursor.strip
      and is_unneeded(pass.job.sheet, waiting.strip_in(lane), cursor.strip)
  }
}

pub spec fn Cells.are_done(self, pass: Pass, ends: States) -> Bool {
  pass.job.sheet.strips.size <= 1 << 48
    and @are_under_way(Cursor { strip: pass.job.sheet.strips.size }, pass, ends)
}

pub spec fn Waiting.strip_in(self, lane: Int) -> Int {
  require 0 <= lane < lanes

  Int(@cells[lane]) / strip_size
}

pub spec fn Waiting.place_in(self, lane: Int) -> Int {
  require 0 <= lane < lanes

  Int(@cells[lane]) % strip_size
}

// Each lane has a used cell, the number of its state and its words.
pub spec fn Waiting.is_for(self, job: Job) -> Bool {
  every lane in 0..@count {
    (strip, k) = (@strip_in(lane), @place_in(lane))
    job.sheet.is_used(strip, k)
      and @starts[lane] == job.start(strip, k)
      and (@settings.drops[lane], @settings.rises[lane]) == job.sheet.words(strip, k)
  }
}

pub spec fn Waiting.is_given(
  self,
  job: Job,
  ends: Row,
  marks: Row,
  tally: Tally,
  states: States,
) -> Bool {
  every lane in 0..@count {
    job.gives(@strip_in(lane), @place_in(lane), Outcome.of(ends, marks, tally, lane), states)
  }
}

pub spec fn Cells.have_delays(self, waiting: Waiting, job: Job) -> Bool {
  every lane in 0..waiting.count {
    (strip, k) = (waiting.strip_in(lane), waiting.place_in(lane))
    strip < @delay_ticks.size and @delay_ticks[strip][k] == job.effect(strip, k).delay_ticks
  }
}

// Each used cell has had the job's effect, and has its next state.
pub spec fn Cells.have_done(self, pass: Pass, ends: States, has_ticks: Bool) -> Bool {
  job = pass.job
  @fit(job.sheet) and every strip in 0..job.sheet.strips.size {
    every k in 0..strip_size {
      if job.sheet.is_used(strip, k) {
        (effect, end) = (job.effect(strip, k), @state(strip, k))
        ticks = if has_ticks { effect.delay_ticks } else { 0 }
        added = Sums {
          repeats: effect.repeats,
          total_delay: effect.delay_refreshes * ticks_per_refresh + ticks,
          total_scale: effect.total_scale,
          pulsing: effect.pulsing,
        }

        @sums(strip, k) == pass.before.sums(strip, k).plus(added)
          and (job.is_last
            or (end < ends.total()
              and job.stretch.ends_in(
                job.state(strip, k),
                job.sheet.policy(strip, k),
                ends.state(end),
              )))
      }
    }
  }
}

pub proof fn finishes(cells: Cells, pass: Pass, ends: States) {
  spec job = pass.job

  require cells.are_done(pass, ends)

  claim cells.have_done(pass, ends, false)

  prove every strip in 0..job.sheet.strips.size {
    every k in 0..strip_size {
      if job.sheet.is_used(strip, k) { job.gives(strip, k, cells.results[strip].outcome(k), ends) }
    }
  } by {
    gives_each_cell(cells, pass, ends, strip, k)
  }
}

// Goes on through the strips, copying what results it can, and fills a batch with the cells that
// have to be replayed. It stops short if it needs that batch's results. Returns false if the
// stretch is done.
pub fn Cells.next_batch(
  edit self,
  sheet: Sheet,
  edit cursor: Cursor,
  edit waiting: Waiting,
  pass: ProofOnly<Pass>,
  ends: ProofOnly<States>,
) -> Bool {
  proved require sheet == pass.job.sheet and @are_under_way(cursor, pass, ends)
  claim if result {
    @await(waiting, cursor, pass, ends) and waiting.is_for(pass.job)
  } else {
    @are_done(pass, ends)
  }

  claim result == (waiting.count > 0)
  claim waiting.settings.largest_drop_step == old waiting.settings.largest_drop_step

  fill_batch(edit @results, sheet, edit cursor, edit waiting)
  proof fills_a_batch(old self, self, old cursor, cursor, waiting, pass, ends)
  waiting.count > 0
}

simd fn fill_batch(edit all: [Results], sheet: Sheet, edit cursor: Cursor, edit waiting: Waiting) {
  proved require all.size == sheet.strips.size and sheet.is_sound() and cursor.is_in(sheet)
  claim old cursor.strip <= cursor.strip and cursor.is_in(sheet)
  claim has_begun(old all, all, old cursor.strip, cursor.strip)
  claim loses_no_cell(all, sheet, old cursor, cursor, waiting, waiting.count)
  claim every lane in 0..waiting.count {
    waiting.is_ready(lane, all, sheet, cursor.strip)
      and is_unneeded(sheet, waiting.strip_in(lane), cursor.strip)
  }

  claim if waiting.count == 0 { cursor == Cursor { strip: sheet.strips.size } }

  var next = cursor.strip, cells = cursor.left_over, count: Size = 0

  // The first strip that has a cell in the batch.
  var unfinished = sheet.strips.size
  loop {
    spec now = Cursor { strip: next, left_over: cells }

    invariant cursor.strip <= next and now.is_in(sheet) and count < lanes
    invariant loses_no_cell(all, sheet, cursor, now, waiting, count)
    invariant is_unneeded(sheet, unfinished, next)
      and (count > 0 or unfinished == sheet.strips.size)
    invariant every lane in 0..count {
      waiting.is_ready(lane, all, sheet, next) and waiting.strip_in(lane) >= unfinished
    }

    if cells != 0 {
      (number, strip) = (next - 1, sheet.strips[next - 1])
      unfinished = min(unfinished, number)
      (cells, count) = waiting.admit(
        cells,
        count,
        u16(number * strip_size),
        all[number].start,
        sheet.drops[strip.drop],
        sheet.rises[strip.rise],
      )
      prove loses_no_cell(
        all,
        sheet,
        cursor,
        Cursor { strip: next, left_over: cells },
        waiting,
        count,
      )
      prove every lane in 0..count {
        waiting.is_ready(lane, all, sheet, next) and waiting.strip_in(lane) >= unfinished
      }

      if count == lanes { break }
    }

    if next == sheet.strips.size or sheet.strips[next].needs > unfinished { break }
    uncopied = copy_over_links(edit all, next, sheet.strips[next].links.all())
    cells = sheet.strips[next].used & uncopied

    next += 1
  }

  waiting.starts[count..].fill(0)
  waiting.count = count
  cursor = Cursor { strip: next, left_over: cells }
}

// Puts some of a strip's cells in the lanes from `first_lane` on. Returns those for which there was
// no room, and the next free lane.
inline fn Waiting.admit(
  edit self,
  cells: u32,
  first_lane: Size,
  first_cell: u16,
  starts: [u16],
  drops: [u64],
  rises: [u64],
) -> (u32, Size) {
  require starts.size == strip_size, drops.size == strip_size, rises.size == strip_size
  proved require first_lane < lanes and first_cell % strip_size == 0
  claim first_lane <= result.1 <= lanes and (result.1 == lanes or result.0 == 0)
  claim cells == 0 or result.1 > first_lane
  claim @has_admitted(
    old self,
    cells,
    result.0,
    first_lane,
    result.1,
    first_cell,
    starts,
    drops,
    rises,
  )

  var left = cells, lane = first_lane
  while left != 0 and lane < lanes {
    k = left.trailing_zeros()
    left &= left - 1
    @cells[lane] = first_cell | u16(k)
    @starts[lane] = starts[k]
    @settings.drops[lane] = drops[k]
    @settings.rises[lane] = rises[k]
    prove @cells[lane] == first_cell + k
    lane += 1
  }

  (left, lane)
}

inline fn is_alike(other: Results, link: Link, start: Values, k: Int) -> Bool {
  (other.start[k] == start[k]) & ((other.marks[k] & link.unless) == 0)
}

// Starts a strip's stretch. Returns a bit for each of its cells that found no results to copy.
inline fn copy_over_links(edit all: [Results], number: Size, links: [Link]) -> u32 {
  proved require every link in links { link.strip < number }
  claim has_begun(old all, all, number, number + 1)
  claim every k in 0..strip_size { has_bit(result, k) or is_copy(all, links, number, k) }

  all[number].set_aside()
  var start: Values = [0; strip_size]
  for k in 0..strip_size { start[k] = all[number].end[k] }
  var end = [no_state; strip_size], marks: Values = [0; strip_size]
  var repeats: Values = [0; strip_size], scale: Values = [0; strip_size]
  var pulsing: Values = [0; strip_size], delay: Values = [0; strip_size]
  for link in links {
    invariant every k in 0..strip_size {
      copied = Outcome {
        end: end[k],
        marks: marks[k],
        repeats: repeats[k],
        scale: scale[k],
        pulsing: pulsing[k],
        delay_refreshes: delay[k],
      }

      end[k] == no_state or any twin in links {
        is_alike(all[twin.strip], twin, start, k) and all[twin.strip].outcome(k) == copied
      }
    }

    other = all[Int(link.strip)]
    for k in 0..strip_size {
      (its_end, its_marks) = (other.end[k], other.marks[k])
      (its_repeats, its_scale) = (other.repeats[k], other.scale[k])
      (its_pulsing, its_delay) = (other.pulsing[k], other.delay_refreshes[k])
      is_copied = is_alike(other, link, start, k)
      end[k] = if is_copied { its_end } else { end[k] }
      marks[k] = if is_copied { its_marks } else { marks[k] }
      repeats[k] = if is_copied { its_repeats } else { repeats[k] }
      scale[k] = if is_copied { its_scale } else { scale[k] }
      pulsing[k] = if is_copied { its_pulsing } else { pulsing[k] }
      delay[k] = if is_copied { its_delay } else { delay[k] }
    }
  }

  edit own = all[number]
  own.start = start
  own.end = end
  own.marks = marks
  own.repeats = repeats
  own.scale = scale
  own.pulsing = pulsing
  own.delay_refreshes = delay
  masks.bitmask_x32(k => end[k] == no_state)
}

// Gives a batch's cells their results.
pub fn Cells.put(
  edit self,
  waiting: Waiting,
  ends: Row,
  marks: Row,
  tally: Tally,
  cursor: ProofOnly<Cursor>,
  pass: ProofOnly<Pass>,
  states: ProofOnly<States>,
) {
  proved require @await(waiting, cursor, pass, states)
  proved require waiting.is_given(pass.job, ends, marks, tally, states)
  proved require pass.job.stretch is :narrow(_) or @have_delays(waiting, pass.job)
  claim @are_under_way(cursor, pass, states)

  for lane, cell in waiting.cells[..waiting.count] {
    invariant are_put(old @results, @results, waiting, ends, marks, tally, lane)

    edit own = @results[Int(cell) / strip_size]
    k = Int(cell) % strip_size
    own.end[k] = ends[lane]
    own.marks[k] = marks[lane]
    own.repeats[k] = tally.repeats[lane]
    own.scale[k] = tally.scale[lane]
    own.pulsing[k] = tally.pulsing[lane]
    own.delay_refreshes[k] = tally.delay_refreshes[lane]
  }

  proof settles_a_batch(old self, self, waiting, ends, marks, tally, cursor, pass, states)
}

// In a wide stretch, this comes before `put`.
pub fn Cells.put_delay_ticks(
  edit self,
  waiting: Waiting,
  tally: Tally,
  cursor: ProofOnly<Cursor>,
  pass: ProofOnly<Pass>,
  states: ProofOnly<States>,
) {
  proved require @await(waiting, cursor, pass, states)
  proved require every lane in 0..waiting.count {
    tally.delay_ticks[lane]
      == pass.job.effect(waiting.strip_in(lane), waiting.place_in(lane)).delay_ticks
  }

  claim @await(waiting, cursor, pass, states) and @have_delays(waiting, pass.job)

  for lane, cell in waiting.cells[..waiting.count] {
    @delay_ticks[Int(cell) / strip_size][Int(cell) % strip_size] = tally.delay_ticks[lane]
  }
}

// Ends a wide stretch, by copying its delays over the same links and adding them to the totals.
pub simd fn Cells.add_delay_ticks(
  edit self,
  sheet: Sheet,
  pass: ProofOnly<Pass>,
  ends: ProofOnly<States>,
) {
  proved require sheet == pass.job.sheet
    and @are_done(pass, ends)
    and pass.job.stretch is :wide(_, _)
  claim @have_done(pass, ends, true)

  proof finishes(self, pass, ends)
  for number, strip in sheet.strips {
    invariant @fit(sheet)
    invariant every other in number..sheet.strips.size {
      @delay_ticks[other] == (old @delay_ticks)[other] and @totals[other] == (old @totals)[other]
    }

    invariant every other in 0..number {
      every k in 0..strip_size {
        if sheet.is_used(other, k) {
          ticks = pass.job.effect(other, k).delay_ticks
          @delay_ticks[other][k] == ticks
            and @totals[other].sums(k)
              == (old @totals)[other].sums(k).plus(Sums { total_delay: ticks })
        }
      }
    }

    delay = delay_over_links(@delay_ticks, @results, number, strip.links.all())
    prove every k in 0..strip_size {
      if sheet.is_used(number, k) { delay[k] == pass.job.effect(number, k).delay_ticks }
    } by {
      gives_each_cell(old self, pass, ends, number, k)
      unfold (old self).are_under_way(Cursor { strip: sheet.strips.size }, pass, ends)
      prove (old self).is_settled(pass.job, ends, number, k)
    }

    @delay_ticks[number] = delay
    @totals[number].add_delay(delay)
  }
}

inline fn delay_over_links(
  ticks: [[u32; strip_size]],
  all: [Results],
  number: Size,
  links: [Link],
) -> [u32; strip_size] {
  proved require ticks.size == all.size > number and every link in links { link.strip < number }
  claim every k in 0..strip_size {
    (any link in links {
      is_twin(all, link, number, k) and result[k] == ticks[link.strip][k]
    })
      or (result[k] == ticks[number][k]
        and every link in links { not is_twin(all, link, number, k) })
  }

  var delay = ticks[number]
  for link in links {
    other = Int(link.strip)
    for k in 0..strip_size {
      its_delay = ticks[other][k]
      is_copied = is_alike(all[other], link, all[number].start, k)
      delay[k] = if is_copied { its_delay } else { delay[k] }
    }
  }

  delay
}

inline fn Totals.add_delay(edit self, ticks: [u32; strip_size]) {
  claim every k in 0..strip_size {
    @sums(k) == (old self).sums(k).plus(Sums { total_delay: ticks[k] })
  }

  for k in 0..strip_size { @delay[k] += ticks[k] }
}
