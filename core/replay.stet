// Takes all the rules in a sheet through traces, a stretch of frames at a time.
//
// Between stretches, each cell has the number of a packed state, and equal states nearly always
// have the same number. In the next stretch, most cells can copy their results over a link. The
// rest are gathered into batches, whose new states are added to a new list.

import hint
import masks
import ./batch { Pipeline, Row, Settings, Tally, Words, lanes, max_stretch_frames }
import ./narrow { Step }
import ./sheet { Link, Sheet, strip_size }
import ./trace { Device, Frame, Work }
import ./wide

// What a strip's cells have added up so far.
pub data Totals {
  repeats: [Int; strip_size] = [0; strip_size],
  delay: [Int; strip_size] = [0; strip_size],
  scale: [Int; strip_size] = [0; strip_size],
}

type Cells = [u16; strip_size]

// The states in which a strip's cells began and ended a stretch, and what happened in between.
type Results {
  start: Cells = [0; strip_size],
  end: Cells = [0; strip_size],
  marks: Cells = [0; strip_size],
  repeats: Cells = [0; strip_size],
  scale: Cells = [0; strip_size],
  delay: [u32; strip_size] = [0; strip_size],
}

const no_state = u16.max_value()

// In a longer stretch fewer cells act alike, and in a shorter one the gathering costs more.
const linked_stretch_frames = 100

// A narrow stretch that's shorter than this isn't worth converting the states for.
const min_narrow_frames = 16

// The first wide stretch is this short, because the lanes have usually settled by its end.
const settling_frames = 8

pub type Replay {
  pipeline: Pipeline,
  stretch_frames: Int,
  is_narrow: Bool = false,
  // The stretch's frames, in the form for the lanes that are in use.
  steps: List<Step> = [],
  work: List<Work> = [],
  // State n is in lane n % lanes of batch n / lanes, and each batch has several Words.
  states: List<Words> = [],
  next_states: List<Words> = [],
  // How many lanes of each of those batches hold a state.
  batch_sizes: List<u8> = [],
  // The first of the next states that had each hash.
  first_with_hash: List<u16>,
  results: List<Results>,
  pub readonly totals: List<Totals>,
  // The batch that's being filled: its first `count` lanes' cells and starting states.
  count: Size = 0,
  cells: Row = [0; lanes],
  starts: Row = [0; lanes],
  settings: Settings = Settings {},
  tally: Tally = Tally {},
  narrow_ring: narrow.Ring = narrow.Ring.new(),
  wide_ring: wide.Ring = wide.Ring.new(),
}

pub fn Replay.new(sheet: Sheet, device: Device) -> Replay {
  Replay {
    pipeline: Pipeline {
      queue: sheet.queue,
      feedback_delay: device.ticks(device.feedback_delay_us),
    },
    stretch_frames: if sheet.strips.all(strip => strip.links.is_empty()) {
      max_stretch_frames
    } else {
      linked_stretch_frames
    },
    first_with_hash: List.filled(1 << (sheet.strips.size * strip_size - 1).bit_width(), no_state),
    results: List.filled(sheet.strips.size, Results {}),
    totals: List.filled(sheet.strips.size, Totals {}),
  }
}

// Adds a trace to the totals. Each of its frames has to fit in a stretch.
pub fn Replay.add(edit self, sheet: Sheet, frames: [Frame], device: Device) {
  @states = wide.opening(Work.of(frames[0], device), @pipeline)
  @batch_sizes = [1]
  @is_narrow = false
  for edit results in @results { results.end = [0; strip_size] }

  var at = 0, wide_frames = settling_frames
  while at < frames.size {
    @choose_steps(frames[at..], device)
    if @is_narrow and @steps.is_empty() { @widen() }
    if not @is_narrow and at > 0 and @steps.size >= min_narrow_frames { @try_to_narrow() }
    if @is_narrow {
      at += @steps.size
      wide_frames = @pipeline.window() + settling_frames
    } else {
      @choose_work(frames[at..].first_items(wide_frames), device)
      at += @work.size
      wide_frames = min(2 * wide_frames, @stretch_frames)
    }

    @replay_stretch(sheet)
  }
}

// Finds the longest narrow stretch, which has to end `window` frames before one that isn't
// ordinary.
fn Replay.choose_steps(edit self, frames: [Frame], device: Device) {
  window = @pipeline.window()
  @steps.clear()
  for frame in frames.first_items(@stretch_frames + window) {
    step = Step.of(Work.of(frame, device), @pipeline.queue) else {
      @steps.truncate(max(0, @steps.size - window))
      break
    }

    @steps.push(step)
  }

  @steps.truncate(@stretch_frames)
}

fn Replay.choose_work(edit self, frames: [Frame], device: Device) {
  @work.clear()
  var length = 0
  for frame in frames {
    work = Work.of(frame, device)
    length += work.longest_gap()
    if length > wide.max_stretch_ticks { break }
    @work.push(work)
  }

  if @work.is_empty() { panic("every frame fits in a stretch") }
}

fn Replay.try_to_narrow(edit self) {
  (from, to) = (wide.state_size(@pipeline), narrow.state_size(@pipeline))
  @next_states.clear()
  for number, count in @batch_sizes {
    @next_states.grow_by(to, [0; lanes])
    if not narrow.from_wide(
      @states.chunk(number, from),
      @pipeline,
      count,
      edit @next_states.chunk(number, to),
    ) {
      return
    }
  }

  swap(edit @states, edit @next_states)
  @is_narrow = true
}

fn Replay.widen(edit self) {
  (from, to) = (narrow.state_size(@pipeline), wide.state_size(@pipeline))
  @next_states.clear()
  for number in 0..@batch_sizes.size {
    @next_states.grow_by(to, [0; lanes])
    narrow.to_wide(@states.chunk(number, from), @pipeline, edit @next_states.chunk(number, to))
  }

  swap(edit @states, edit @next_states)
  @is_narrow = false
}

simd fn Replay.replay_stretch(edit self, sheet: Sheet) {
  @next_states.clear()
  @batch_sizes.clear()
  @first_with_hash.fill(no_state)
  for number, strip in sheet.strips {
    if @count > 0 and Int(@cells[0]) / strip_size < strip.needs { @replay_batch(sheet) }

    var waiting = u64(strip.used & copy_over_links(edit @results, number, strip.links))
    while waiting != 0 {
      k = masks.first_set_bit(waiting)
      waiting = masks.clear_first_set_bit(waiting)
      @cells[@count] = u16(number * strip_size + k)
      @starts[@count] = @results[number].start[k]
      @count += 1
      if @count == lanes { @replay_batch(sheet) }
    }
  }

  if @count > 0 { @replay_batch(sheet) }
  swap(edit @states, edit @next_states)
  for number, edit totals in @totals {
    for k in 0..strip_size { totals.repeats[k] += @results[number].repeats[k] }
    for k in 0..strip_size { totals.delay[k] += @results[number].delay[k] }
    for k in 0..strip_size { totals.scale[k] += @results[number].scale[k] }
  }
}

// Starts a strip's stretch. Returns a bit for each of its cells that found no results to copy.
inline fn copy_over_links(edit all: [Results], number: Size, links: [Link]) -> u32 {
  start = all[number].end
  var end = [no_state; strip_size], marks: Cells = [0; strip_size]
  var repeats: Cells = [0; strip_size]
  var scale: Cells = [0; strip_size]
  var delay: [u32; strip_size] = [0; strip_size]
  for link in links {
    other = all[Int(link.strip)]
    for k in 0..strip_size {
      (its_end, its_marks) = (other.end[k], other.marks[k])
      (its_repeats, its_scale, its_delay) = (other.repeats[k], other.scale[k], other.delay[k])
      is_alike = (other.start[k] == start[k]) & ((its_marks & link.unless) == 0)
      end[k] = if is_alike { its_end } else { end[k] }
      marks[k] = if is_alike { its_marks } else { marks[k] }
      repeats[k] = if is_alike { its_repeats } else { repeats[k] }
      scale[k] = if is_alike { its_scale } else { scale[k] }
      delay[k] = if is_alike { its_delay } else { delay[k] }
    }
  }

  all[number] = Results { start, end, marks, repeats, scale, delay }
  masks.bitmask_x32(k => end[k] == no_state)
}

// Spare lanes replay whatever is left in them, and their results are never read.
simd fn Replay.replay_batch(edit self, sheet: Sheet) {
  hint.no_inline()
  size = if @is_narrow { narrow.state_size(@pipeline) } else { wide.state_size(@pipeline) }
  first = @next_states.size
  @next_states.grow_by(size, [0; lanes])
  edit packed = @next_states[first..]
  for word, edit words in packed {
    for lane, start in @starts[..@count] { words[lane] = word_of(@states, size, start, word) }
  }

  for lane, cell in @cells[..@count] { @settings.put(lane, sheet.settings[Int(cell)]) }
  if @is_narrow {
    narrow.replay(@steps, @pipeline, @settings, edit packed, edit @narrow_ring, edit @tally)
  } else {
    wide.replay(@work, @pipeline, @settings, @count, edit packed, edit @wide_ring, edit @tally)
  }

  ends = number_last_batch(@next_states, size, @count, edit @first_with_hash)
  marks = sheet.marks.left_by(@tally)
  for lane, cell in @cells[..@count] {
    edit results = @results[Int(cell) / strip_size]
    k = Int(cell) % strip_size
    results.end[k] = ends[lane]
    results.marks[k] = marks[lane]
    results.repeats[k] = @tally.repeats[lane]
    results.scale[k] = @tally.scale[lane]
    results.delay[k] = @tally.delay[lane]
  }

  @batch_sizes.push(u8(@count))
  @count = 0
}

inline fn word_of(states: [Words], size: Int, state: u16, word: Int) -> u64 {
  states[Int(state) / lanes * size + word][Int(state) % lanes]
}

// Returns a number for each of the last batch's states: that of the first state with the same hash
// if the two are equal, and otherwise its own.
inline fn number_last_batch(
  states: [Words],
  size: Int,
  count: Int,
  edit first_with_hash: [u16],
) -> Row {
  first = states.size - size
  own = u16(first / size * lanes)
  var hashes: [u32; lanes] = [0; lanes]
  for words in states[first..] {
    for k in 0..lanes {
      mixed = (hashes[k] ^ u32.wrap(words[k])) *% 0x9e37_79b1
      hashes[k] = (mixed ^ (mixed >> 15) ^ u32.wrap(words[k] >> 32)) *% 0x85eb_ca6b
    }
  }

  var numbers: Row = [0; lanes]
  for lane, hash in hashes[..count] {
    slot = Int(hash >> 16) & (first_with_hash.size - 1)
    numbers[lane] = min(first_with_hash[slot], own + u16(lane))
    first_with_hash[slot] = numbers[lane]
  }

  var differences: Words = [0; lanes]
  for word, words in states[first..] {
    for lane, number in numbers[..count] {
      differences[lane] |= words[lane] ^ word_of(states, size, number, word)
    }
  }

  for k in 0..lanes {
    numbers[k] = if differences[k] == 0 { numbers[k] } else { own +% u16(k) }
  }

  numbers
}
