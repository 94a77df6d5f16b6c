// Takes all the rules in a sheet through traces, a stretch of frames at a time.
//
// Between stretches, each cell has the number of a packed state. For the next stretch, the cells
// are gathered into batches, whose new states are added to a new list.

import masks
import ./batch { Pipeline, Row, Settings, Tally, Words, lanes, max_stretch_frames }
import ./sheet { Sheet, strip_size }
import ./trace { Device, Frame, Work }
import ./wide

// What a strip's cells have added up so far.
pub data Totals {
  repeats: [Int; strip_size] = [0; strip_size],
  delay: [Int; strip_size] = [0; strip_size],
  scale: [Int; strip_size] = [0; strip_size],
}

// The state in which each of a strip's cells ended a stretch, and what the stretch added up to.
type Results {
  end: [u16; strip_size] = [0; strip_size],
  repeats: [u16; strip_size] = [0; strip_size],
  scale: [u16; strip_size] = [0; strip_size],
  delay: [u32; strip_size] = [0; strip_size],
}

pub type Replay {
  pipeline: Pipeline,
  stretch: List<Work> = [],
  // State n is in lane n % lanes of batch n / lanes, and each batch has several Words.
  states: List<Words> = [],
  next_states: List<Words> = [],
  results: List<Results>,
  pub readonly totals: List<Totals>,
  // The batch that's being filled: its first `count` lanes' cells and starting states.
  count: Size = 0,
  cells: Row = [0; lanes],
  starts: Row = [0; lanes],
  settings: Settings = Settings {},
  tally: Tally = Tally {},
  wide_ring: wide.Ring = wide.Ring.new(),
}

pub fn Replay.new(sheet: Sheet, device: Device) -> Replay {
  Replay {
    pipeline: Pipeline {
      queue: sheet.queue,
      feedback_delay: device.ticks(device.feedback_delay_us),
    },
    results: List.filled(sheet.strips.size, Results {}),
    totals: List.filled(sheet.strips.size, Totals {}),
  }
}

// Adds a trace to the totals. Each of its frames has to fit in a stretch.
pub fn Replay.add(edit self, sheet: Sheet, frames: [Frame], device: Device) {
  @states = wide.opening(Work.of(frames[0], device), @pipeline)
  for edit results in @results { results.end = [0; strip_size] }

  var at = 0
  while at < frames.size {
    @choose_stretch(frames[at..], device)
    @replay_stretch(sheet)
    at += @stretch.size
  }
}

fn Replay.choose_stretch(edit self, frames: [Frame], device: Device) {
  @stretch.clear()
  var length = 0
  for frame in frames.first_items(max_stretch_frames) {
    work = Work.of(frame, device)
    length += work.longest_gap()
    if length > wide.max_stretch_ticks { break }
    @stretch.push(work)
  }

  if @stretch.is_empty() { panic("every frame fits in a stretch") }
}

simd fn Replay.replay_stretch(edit self, sheet: Sheet) {
  @next_states.clear()
  for number, strip in sheet.strips {
    var waiting = u64(strip.used)
    while waiting != 0 {
      k = masks.first_set_bit(waiting)
      waiting = masks.clear_first_set_bit(waiting)
      @cells[@count] = u16(number * strip_size + k)
      @starts[@count] = @results[number].end[k]
      @count += 1
      if @count == lanes { @replay_batch(sheet) }
    }
  }

  if @count > 0 { @replay_batch(sheet) }
  swap(edit @states, edit @next_states)
  for number, edit totals in @totals {
    for k in 0..strip_size { totals.repeats[k] += @results[number].repeats[k] }
    for k in 0..strip_size { totals.delay[k] += @results[number].delay[k] }
    for k in 0..strip_size { totals.scale[k] += @results[number].scale[k] }
  }
}

// Spare lanes replay whatever is left in them, and their results are never read.
fn Replay.replay_batch(edit self, sheet: Sheet) {
  size = wide.state_size(@pipeline)
  first = @next_states.size
  @next_states.grow_by(size, [0; lanes])
  edit packed = @next_states[first..]
  for word, edit words in packed {
    for lane, start in @starts[..@count] {
      words[lane] = @states[Int(start) / lanes * size + word][Int(start) % lanes]
    }
  }

  for lane, cell in @cells[..@count] { @settings.put(lane, sheet.settings[Int(cell)]) }
  wide.replay(@stretch, @pipeline, @settings, @count, edit packed, edit @wide_ring, edit @tally)

  for lane, cell in @cells[..@count] {
    edit results = @results[Int(cell) / strip_size]
    k = Int(cell) % strip_size
    results.end[k] = u16(first / size * lanes + lane)
    results.repeats[k] = @tally.repeats[lane]
    results.scale[k] = @tally.scale[lane]
    results.delay[k] = @tally.delay[lane]
  }

  @count = 0
}
