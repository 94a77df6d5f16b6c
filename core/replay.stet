// Takes all the rules in a sheet through traces, a stretch of frames at a time.
//
// Between stretches, each cell has the number of a packed state. For the next stretch, the cells
// are gathered into batches, whose new states are added to a new list.

import masks
import ./batch { Pipeline, Row, Settings, Tally, Words, lanes, max_stretch_frames }
import ./narrow { Step }
import ./sheet { Sheet, strip_size }
import ./trace { Device, Frame, Work }
import ./wide

// What a strip's cells have added up so far.
pub data Totals {
  repeats: [Int; strip_size] = [0; strip_size],
  delay: [Int; strip_size] = [0; strip_size],
  scale: [Int; strip_size] = [0; strip_size],
}

// The state in which each of a strip's cells ended a stretch, and what the stretch added up to.
type Results {
  end: [u16; strip_size] = [0; strip_size],
  repeats: [u16; strip_size] = [0; strip_size],
  scale: [u16; strip_size] = [0; strip_size],
  delay: [u32; strip_size] = [0; strip_size],
}

// A narrow stretch that's shorter than this isn't worth converting the states for.
const min_narrow_frames = 16

// The first wide stretch is this short, because the lanes have usually settled by its end.
const settling_frames = 8

pub type Replay {
  pipeline: Pipeline,
  is_narrow: Bool = false,
  // The stretch's frames, in the form for the lanes that are in use.
  steps: List<Step> = [],
  work: List<Work> = [],
  // State n is in lane n % lanes of batch n / lanes, and each batch has several Words.
  states: List<Words> = [],
  next_states: List<Words> = [],
  // How many lanes of each of those batches hold a state.
  batch_sizes: List<u8> = [],
  results: List<Results>,
  pub readonly totals: List<Totals>,
  // The batch that's being filled: its first `count` lanes' cells and starting states.
  count: Size = 0,
  cells: Row = [0; lanes],
  starts: Row = [0; lanes],
  settings: Settings = Settings {},
  tally: Tally = Tally {},
  narrow_ring: narrow.Ring = narrow.Ring.new(),
  wide_ring: wide.Ring = wide.Ring.new(),
}

pub fn Replay.new(sheet: Sheet, device: Device) -> Replay {
  Replay {
    pipeline: Pipeline {
      queue: sheet.queue,
      feedback_delay: device.ticks(device.feedback_delay_us),
    },
    results: List.filled(sheet.strips.size, Results {}),
    totals: List.filled(sheet.strips.size, Totals {}),
  }
}

// Adds a trace to the totals. Each of its frames has to fit in a stretch.
pub fn Replay.add(edit self, sheet: Sheet, frames: [Frame], device: Device) {
  @states = wide.opening(Work.of(frames[0], device), @pipeline)
  @batch_sizes = [1]
  @is_narrow = false
  for edit results in @results { results.end = [0; strip_size] }

  var at = 0, wide_frames = settling_frames
  while at < frames.size {
    @choose_steps(frames[at..], device)
    if @is_narrow and @steps.is_empty() { @widen() }
    if not @is_narrow and at > 0 and @steps.size >= min_narrow_frames { @try_to_narrow() }
    if @is_narrow {
      at += @steps.size
      wide_frames = @pipeline.window() + settling_frames
    } else {
      @choose_work(frames[at..].first_items(wide_frames), device)
      at += @work.size
      wide_frames = min(2 * wide_frames, max_stretch_frames)
    }

    @replay_stretch(sheet)
  }
}

// Finds the longest narrow stretch, which has to end `window` frames before one that isn't
// ordinary.
fn Replay.choose_steps(edit self, frames: [Frame], device: Device) {
  window = @pipeline.window()
  @steps.clear()
  for frame in frames.first_items(max_stretch_frames + window) {
    step = Step.of(Work.of(frame, device), @pipeline.queue) else {
      @steps.truncate(max(0, @steps.size - window))
      break
    }

    @steps.push(step)
  }

  @steps.truncate(max_stretch_frames)
}

fn Replay.choose_work(edit self, frames: [Frame], device: Device) {
  @work.clear()
  var length = 0
  for frame in frames {
    work = Work.of(frame, device)
    length += work.longest_gap()
    if length > wide.max_stretch_ticks { break }
    @work.push(work)
  }

  if @work.is_empty() { panic("every frame fits in a stretch") }
}

fn Replay.try_to_narrow(edit self) {
  (from, to) = (wide.state_size(@pipeline), narrow.state_size(@pipeline))
  @next_states.clear()
  for number, count in @batch_sizes {
    @next_states.grow_by(to, [0; lanes])
    if not narrow.from_wide(
      @states.chunk(number, from),
      @pipeline,
      count,
      edit @next_states.chunk(number, to),
    ) {
      return
    }
  }

  swap(edit @states, edit @next_states)
  @is_narrow = true
}

fn Replay.widen(edit self) {
  (from, to) = (narrow.state_size(@pipeline), wide.state_size(@pipeline))
  @next_states.clear()
  for number in 0..@batch_sizes.size {
    @next_states.grow_by(to, [0; lanes])
    narrow.to_wide(@states.chunk(number, from), @pipeline, edit @next_states.chunk(number, to))
  }

  swap(edit @states, edit @next_states)
  @is_narrow = false
}

simd fn Replay.replay_stretch(edit self, sheet: Sheet) {
  @next_states.clear()
  @batch_sizes.clear()
  for number, strip in sheet.strips {
    var waiting = u64(strip.used)
    while waiting != 0 {
      k = masks.first_set_bit(waiting)
      waiting = masks.clear_first_set_bit(waiting)
      @cells[@count] = u16(number * strip_size + k)
      @starts[@count] = @results[number].end[k]
      @count += 1
      if @count == lanes { @replay_batch(sheet) }
    }
  }

  if @count > 0 { @replay_batch(sheet) }
  swap(edit @states, edit @next_states)
  for number, edit totals in @totals {
    for k in 0..strip_size { totals.repeats[k] += @results[number].repeats[k] }
    for k in 0..strip_size { totals.delay[k] += @results[number].delay[k] }
    for k in 0..strip_size { totals.scale[k] += @results[number].scale[k] }
  }
}

// Spare lanes replay whatever is left in them, and their results are never read.
fn Replay.replay_batch(edit self, sheet: Sheet) {
  size = if @is_narrow { narrow.state_size(@pipeline) } else { wide.state_size(@pipeline) }
  first = @next_states.size
  @next_states.grow_by(size, [0; lanes])
  edit packed = @next_states[first..]
  for word, edit words in packed {
    for lane, start in @starts[..@count] {
      words[lane] = @states[Int(start) / lanes * size + word][Int(start) % lanes]
    }
  }

  for lane, cell in @cells[..@count] { @settings.put(lane, sheet.settings[Int(cell)]) }
  if @is_narrow {
    narrow.replay(@steps, @pipeline, @settings, edit packed, edit @narrow_ring, edit @tally)
  } else {
    wide.replay(@work, @pipeline, @settings, @count, edit packed, edit @wide_ring, edit @tally)
  }

  for lane, cell in @cells[..@count] {
    edit results = @results[Int(cell) / strip_size]
    k = Int(cell) % strip_size
    results.end[k] = u16(@batch_sizes.size * lanes + lane)
    results.repeats[k] = @tally.repeats[lane]
    results.scale[k] = @tally.scale[lane]
    results.delay[k] = @tally.delay[lane]
  }

  @batch_sizes.push(u8(@count))
  @count = 0
}
