// Takes all the rules in a sheet through traces, a stretch of frames at a time.
//
// Between stretches, each cell has the number of a packed state. In the next stretch, most cells
// can copy their results over a link. The rest are gathered into batches and replayed.

import ./batch { Pipeline, Row, Settings, Tally, Words, lanes, max_stretch_frames }
import ./cells { Cells, Cursor, Totals, Waiting }
import ./narrow { Step }
import ./narrow_state
import ./opening
import ./rule { full_scale }
import ./sheet { Sheet }
import ./states { States }
import ./trace { Device, Frame, Work, ticks_per_refresh }
import ./wide

// In a longer stretch fewer cells act alike, and in a shorter one the gathering costs more.
const linked_stretch_frames = 150

// Replaying fewer frames than this for nothing costs less than another stretch would.
const min_frames_before_burst = 24

// A narrow stretch that's shorter than this isn't worth converting the states for.
const min_narrow_frames = 16

// The first wide stretch is this short, because the lanes have usually settled by its end.
const settling_frames = 8

pub type Replay {
  pipeline: Pipeline,
  is_linked: Bool,
  stretch_frames: Int,
  cells: Cells,
  states: States,
  next_states: States,
  // The delay that every cell has had and the lanes haven't counted.
  extra_delay: Int = 0,
  is_narrow: Bool = false,
  // The stretch's frames, in the form for the lanes that are in use.
  steps: List<Step> = [],
  work: List<Work> = [],
  // Scratch space for a batch.
  waiting: Waiting,
  narrow_words: List<Words>,
  wide_words: List<Words>,
  narrow_ring: Box<narrow.Ring> = Box.of(narrow.Ring.new()),
  wide_ring: Box<wide.Ring> = Box.of(wide.Ring.new()),
  tally: Tally = Tally {},
}

pub fn Replay.new(sheet: Sheet, device: Device) -> Replay {
  pipeline = Pipeline { queue: sheet.queue, feedback_delay: device.ticks(device.feedback_delay_us) }
  is_linked = sheet.strips.any(strip => strip.links.size > 0)
  Replay {
    pipeline,
    is_linked,
    stretch_frames: if is_linked { linked_stretch_frames } else { max_stretch_frames },
    cells: Cells.new(sheet.strips.size),
    states: States.new(sheet.cell_count(), wide.state_size(pipeline)),
    next_states: States.new(sheet.cell_count(), wide.state_size(pipeline)),
    waiting: Waiting { settings: Settings { largest_drop_step: sheet.largest_drop_step } },
    narrow_words: List.filled(narrow_state.state_size(pipeline), [0; lanes]),
    wide_words: List.filled(wide.state_size(pipeline), [0; lanes]),
  }
}

pub fn Replay.finish(take self) -> List<Totals> { @cells.finish(@extra_delay) }

// Adds a trace to the totals. Each of its frames has to fit in a stretch.
pub fn Replay.add(edit self, sheet: Sheet, frames: [Frame], device: Device) {
  @choose_steps(frames, device)
  @start(frames, device)

  var at = 0, wide_frames = settling_frames
  loop {
    if @is_narrow {
      @replay_narrow(sheet, at + @steps.size == frames.size)
      at += @steps.size
      wide_frames = @pipeline.window() + settling_frames
    } else {
      @choose_work(frames[at..].first_items(wide_frames), device)
      @replay_wide(sheet)
      at += @work.size
      wide_frames = min(2 * wide_frames, @stretch_frames)
    }

    if at == frames.size { return }
    @choose_steps(frames[at..], device)
    if @is_narrow and @steps.is_empty() { @widen() }
    if not @is_narrow and @steps.size >= min_narrow_frames { @try_to_narrow() }
  }
}

// Puts every cell in the state in which a trace starts.
fn Replay.start(edit self, frames: [Frame], device: Device) {
  opened = opening.open(frames, device, @pipeline, edit @steps)
  @is_narrow = opened is not none
  @extra_delay += opened?.extra_delay else 0
  state = opened?.state else wide.opening(Work.of(frames[0], device), @pipeline)
  @states.clear(state.size)
  @states.append(state, 1)
  @cells.restart()
}

// Finds the next narrow stretch, which has to end `window` frames before one that isn't ordinary.
fn Replay.choose_steps(edit self, frames: [Frame], device: Device) {
  window = @pipeline.window()

  // The last few frames of a trace aren't worth a stretch of their own.
  longest = if frames.size <= min(@stretch_frames * 4 / 3, max_stretch_frames) {
    frames.size
  } else {
    @stretch_frames
  }

  @steps.clear()
  for frame in frames.first_items(longest + window) {
    step = Step.of(Work.of(frame, device), @pipeline.queue) else {
      @steps.truncate(max(0, @steps.size - window))
      break
    }

    @steps.push(step)
  }

  @steps.truncate(longest)
  if @is_linked { @steps.truncate(before_burst(@steps)) }
}

// A burst of work makes many cells differ, and each of those is replayed from the start of its
// stretch. So a stretch ends where the work jumps well above its recent peak.
fn before_burst(steps: [Step]) -> Size {
  var recent_peak = 0
  for at, step in steps {
    if at >= min_frames_before_burst
        and step.gpu > recent_peak + recent_peak / 7 + ticks_per_refresh / 64 {
      return at
    }

    recent_peak = max(Int(step.gpu), recent_peak - recent_peak / 128)
  }

  steps.size
}

fn Replay.choose_work(edit self, frames: [Frame], device: Device) {
  @work.clear()
  var length = 0
  for frame in frames {
    work = Work.of(frame, device)
    length += work.longest_gap()
    if length > wide.max_stretch_ticks { break }
    @work.push(work)
  }

  if @work.is_empty() { panic("every frame fits in a stretch") }
}

// The states keep their numbers when they change width.
fn Replay.try_to_narrow(edit self) {
  @next_states.clear(@narrow_words.size)
  for first in 0..@states.count() by lanes {
    count = @states.load_from(first, edit @wide_words)
    if not narrow_state.from_wide(@wide_words, @pipeline, count, edit @narrow_words) { return }
    @next_states.append(@narrow_words, count)
  }

  swap(edit @states, edit @next_states)
  @is_narrow = true
}

fn Replay.widen(edit self) {
  @next_states.clear(@wide_words.size)
  for first in 0..@states.count() by lanes {
    count = @states.load_from(first, edit @narrow_words)
    narrow_state.to_wide(@narrow_words, @pipeline, edit @wide_words)
    @next_states.append(@wide_words, count)
  }

  swap(edit @states, edit @next_states)
  @is_narrow = false
}

// Nothing reads the states after a trace's last stretch.
fn Replay.replay_narrow(edit self, sheet: Sheet, is_last: Bool) {
  // An ordinary frame's repeats and its delay in refreshes are less than the highest scale.
  @cells.make_room(full_scale * @steps.size)
  @next_states.clear(@narrow_words.size)
  shortcuts = narrow.Shortcuts.of(@steps, @pipeline, sheet.lowest)
  var cursor = Cursor {}
  while @cells.next_batch(sheet, edit cursor, edit @waiting) {
    @states.load(@waiting.starts, edit @narrow_words)
    narrow.replay(
      @steps,
      shortcuts,
      @pipeline,
      @waiting.settings,
      edit @narrow_words,
      edit @narrow_ring,
      edit @tally,
    )
    ends: Row = if is_last { [0; lanes] } else { @next_states.add(@narrow_words, @waiting.count) }
    @cells.put(@waiting, ends, sheet.marks.left_by(@tally), @tally)
  }

  swap(edit @states, edit @next_states)
}

fn Replay.replay_wide(edit self, sheet: Sheet) {
  refreshes = @work.sum(work => work.longest_gap()) / ticks_per_refresh
  @cells.make_room(max(full_scale * @work.size, refreshes))
  @next_states.clear(@wide_words.size)
  var cursor = Cursor {}
  while @cells.next_batch(sheet, edit cursor, edit @waiting) {
    @states.load(@waiting.starts, edit @wide_words)
    wide.replay(
      @work,
      @pipeline,
      @waiting.settings,
      @waiting.count,
      edit @wide_words,
      edit @wide_ring,
      edit @tally,
    )
    ends = @next_states.add(@wide_words, @waiting.count)
    @cells.put(@waiting, ends, sheet.marks.left_by(@tally), @tally)
    @cells.put_delay_ticks(@waiting, @tally)
  }

  @cells.add_delay_ticks(sheet)
  swap(edit @states, edit @next_states)
}
