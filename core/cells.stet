// What's known of each cell in a sheet: its state, its results for the last stretch and its totals.

import masks
import ./batch { Row, Settings, Tally, lanes }
import ./sheet { Link, Sheet, strip_size }
import ./states { no_state }
import ./trace { ticks_per_refresh }

// What a strip's cells have added up to.
pub data Totals {
  repeats: [Int; strip_size] = [0; strip_size],
  delay: [Int; strip_size] = [0; strip_size],
  scale: [Int; strip_size] = [0; strip_size],
}

pub fn Totals.add(edit self, other: Totals) {
  for k in 0..strip_size {
    @repeats[k] += other.repeats[k]
    @delay[k] += other.delay[k]
    @scale[k] += other.scale[k]
  }
}

type Values = [u16; strip_size]

// The states in which a strip's cells began and ended a stretch, and what happened in between.
type Results {
  start: Values = [0; strip_size],
  end: Values = [0; strip_size],
  marks: Values = [0; strip_size],
  repeats: Values = [0; strip_size],
  scale: Values = [0; strip_size],
  delay_refreshes: Values = [0; strip_size],
  // The sums of the stretches before that one, which haven't yet been added to the Totals. They're
  // kept here for as long as they fit, because the Totals would crowd the cache.
  earlier_repeats: Values = [0; strip_size],
  earlier_scale: Values = [0; strip_size],
  earlier_delay: Values = [0; strip_size],
}

pub type Cells {
  results: List<Results>,
  // Only a wide stretch has these.
  delay_ticks: List<[u32; strip_size]>,
  // No sum in the results can be more than this.
  most_unsaved: Int = 0,
  totals: List<Totals>,
}

// A batch that's being filled. Its first `count` lanes have a cell, its state and its rule.
pub data Waiting {
  count: Int where 0 <= it <= lanes = 0,
  cells: Row = [0; lanes],
  starts: Row = [0; lanes],
  settings: Settings,
}

// Where a stretch has got to: the next strip, and the cells that are left over from the last one.
pub data Cursor { strip: Size = 0, left_over: u32 = 0 }

pub fn Cells.new(strips: Size) -> Cells {
  Cells {
    results: List.filled(strips, Results {}),
    delay_ticks: List.filled(strips, [0; strip_size]),
    totals: List.filled(strips, Totals {}),
  }
}

// Puts every cell in state 0.
pub fn Cells.restart(edit self) {
  for edit results in @results { results.end = [0; strip_size] }
}

// Makes room for a stretch that adds at most this much to any cell's sums.
pub fn Cells.make_room(edit self, most: Int) {
  if @most_unsaved + most > u16.max_value() { @save_totals() }
  @most_unsaved += most
}

// Returns the totals, with this much more delay in each.
pub fn Cells.finish(take self, extra_delay: Int) -> List<Totals> {
  @save_totals()
  for edit totals in @totals {
    for edit delay in totals.delay { delay += extra_delay }
  }

  @totals
}

simd fn Cells.save_totals(edit self) {
  for number, edit totals in @totals {
    edit own = @results[number]
    own.set_aside()
    for k in 0..strip_size { totals.repeats[k] += own.earlier_repeats[k] }
    for k in 0..strip_size { totals.scale[k] += own.earlier_scale[k] }
    for k in 0..strip_size {
      totals.delay[k] += Int(own.earlier_delay[k]) * ticks_per_refresh
    }

    own = Results { end: own.end }
  }

  @most_unsaved = 0
}

inline fn Results.set_aside(edit self) {
  for k in 0..strip_size { @earlier_repeats[k] += @repeats[k] }
  for k in 0..strip_size { @earlier_scale[k] += @scale[k] }
  for k in 0..strip_size { @earlier_delay[k] += @delay_refreshes[k] }
}

// Goes on through the strips, copying what results it can, and fills a batch with the cells that
// have to be replayed. It stops short if it needs that batch's results. Returns false if the
// stretch is done.
pub fn Cells.next_batch(
  edit self,
  sheet: Sheet,
  edit cursor: Cursor,
  edit waiting: Waiting,
) -> Bool {
  fill_batch(edit @results, sheet, edit cursor, edit waiting)
  waiting.count > 0
}

simd fn fill_batch(edit all: [Results], sheet: Sheet, edit cursor: Cursor, edit waiting: Waiting) {
  var next = cursor.strip, cells = cursor.left_over, count: Size = 0

  // The first strip that has a cell in the batch.
  var unfinished = sheet.strips.size
  loop {
    if cells != 0 {
      (number, strip) = (next - 1, sheet.strips[next - 1])
      unfinished = min(unfinished, number)
      (cells, count) = waiting.admit(
        cells,
        count,
        u16(number * strip_size),
        all[number].start,
        sheet.drops[strip.drop],
        sheet.rises[strip.rise],
      )
      if count == lanes { break }
    }

    if next == sheet.strips.size or sheet.strips[next].needs > unfinished { break }
    cells =
      sheet.strips[next].used & copy_over_links(edit all, next, sheet.strips[next].links.all())
    next += 1
  }

  // Spare lanes need a state that exists. Their results are never read.
  waiting.starts[count..].fill(0)
  waiting.count = count
  cursor = Cursor { strip: next, left_over: cells }
}

// Puts some of a strip's cells in the lanes from `first_lane` on. Returns those for which there was
// no room, and the next free lane.
inline fn Waiting.admit(
  edit self,
  cells: u32,
  first_lane: Size,
  first_cell: u16,
  starts: [u16],
  drops: [u64],
  rises: [u64],
) -> (u32, Size) {
  require starts.size == strip_size, drops.size == strip_size, rises.size == strip_size

  var left = cells, lane = first_lane
  while left != 0 and lane < lanes {
    k = left.trailing_zeros()
    left &= left - 1
    @cells[lane] = first_cell | u16(k)
    @starts[lane] = starts[k]
    @settings.drops[lane] = drops[k]
    @settings.rises[lane] = rises[k]
    lane += 1
  }

  (left, lane)
}

inline fn is_alike(other: Results, link: Link, start: Values, k: Int) -> Bool {
  (other.start[k] == start[k]) & ((other.marks[k] & link.unless) == 0)
}

// Starts a strip's stretch. Returns a bit for each of its cells that found no results to copy.
inline fn copy_over_links(edit all: [Results], number: Size, links: [Link]) -> u32 {
  all[number].set_aside()
  var start: Values = [0; strip_size]
  for k in 0..strip_size { start[k] = all[number].end[k] }
  var end = [no_state; strip_size], marks: Values = [0; strip_size]
  var repeats: Values = [0; strip_size], scale: Values = [0; strip_size]
  var delay: Values = [0; strip_size]
  for link in links {
    other = all[Int(link.strip)]
    for k in 0..strip_size {
      (its_end, its_marks) = (other.end[k], other.marks[k])
      (its_repeats, its_scale) = (other.repeats[k], other.scale[k])
      its_delay = other.delay_refreshes[k]
      is_copied = is_alike(other, link, start, k)
      end[k] = if is_copied { its_end } else { end[k] }
      marks[k] = if is_copied { its_marks } else { marks[k] }
      repeats[k] = if is_copied { its_repeats } else { repeats[k] }
      scale[k] = if is_copied { its_scale } else { scale[k] }
      delay[k] = if is_copied { its_delay } else { delay[k] }
    }
  }

  edit own = all[number]
  own.start = start
  own.end = end
  own.marks = marks
  own.repeats = repeats
  own.scale = scale
  own.delay_refreshes = delay
  masks.bitmask_x32(k => end[k] == no_state)
}

// Gives a batch's cells their results.
pub fn Cells.put(edit self, waiting: Waiting, ends: Row, marks: Row, tally: Tally) {
  for lane, cell in waiting.cells[..waiting.count] {
    edit own = @results[Int(cell) / strip_size]
    k = Int(cell) % strip_size
    own.end[k] = ends[lane]
    own.marks[k] = marks[lane]
    own.repeats[k] = tally.repeats[lane]
    own.scale[k] = tally.scale[lane]
    own.delay_refreshes[k] = tally.delay_refreshes[lane]
  }
}

pub fn Cells.put_delay_ticks(edit self, waiting: Waiting, tally: Tally) {
  for lane, cell in waiting.cells[..waiting.count] {
    @delay_ticks[Int(cell) / strip_size][Int(cell) % strip_size] = tally.delay_ticks[lane]
  }
}

// Ends a wide stretch, by copying its delays over the same links and adding them to the totals.
pub simd fn Cells.add_delay_ticks(edit self, sheet: Sheet) {
  for number, strip in sheet.strips {
    var delay = @delay_ticks[number]
    for link in strip.links.all() {
      other = Int(link.strip)
      for k in 0..strip_size {
        its_delay = @delay_ticks[other][k]
        is_copied = is_alike(@results[other], link, @results[number].start, k)
        delay[k] = if is_copied { its_delay } else { delay[k] }
      }
    }

    @delay_ticks[number] = delay
    for k in 0..strip_size { @totals[number].delay[k] += delay[k] }
  }
}
