// Takes all the rules in a sheet through traces, a stretch of frames at a time.
//
// Between stretches, each cell has the number of a packed state. In the next stretch, most cells
// can copy their results over a link. The rest are gathered into batches and replayed.

part proofs/replay

import ./batch { Pipeline, Row, Settings, Tally, Words, lanes, state_in }
import ./capacity { accepts_trace, length_of, max_shared_stretch_ticks, max_stretch_frames }
import ./cells { Cells, Cursor, Pass, Totals, Waiting }
import ./narrow { NarrowFrame, Shortcuts }
import ./narrow_state
import ./opening
import ./pauses { Shortfall, shortened, shortened_work }
import ./proofs/job { Job, narrow_lane_replays, wide_lane_replays }
import ./proofs/leading { all_stand_for, stands_for }
import ./proofs/narrow_course { all_lead, are_ordinary, lag_before }
import ./proofs/narrow_lane
import ./proofs/sharing
import ./proofs/trip { Trip, is_state_at, pass_is_sound, pass_keeps_course, setup_in }
import ./proofs/wide_course
import ./proofs/widths { is_narrowed, is_widened }
import ./rule { full_scale }
import ./score { Sums }
import ./sheet { Sheet, strip_size }
import ./states { States }
import ./trace { Device, Frame, Work, exact_ticks, ticks_per_refresh }
import ./wide

// In a longer stretch fewer cells act alike, and in a shorter one the gathering costs more.
const linked_stretch_frames = 150

// Replaying fewer frames than this for nothing costs less than another stretch would.
const min_frames_before_burst = 24

// A narrow stretch that's shorter than this isn't worth converting the states for.
const min_narrow_frames = 16

// The first wide stretch is this short, because the lanes have usually settled by its end.
const settling_frames = 8

type StretchLength = Int where 0 < it <= max_stretch_frames

pub type Replay {
  pipeline: Pipeline,
  is_linked: Bool,
  stretch_frames: StretchLength,
  cells: Cells,
  states: States,
  next_states: States,
  // What every cell has had and the lanes haven't counted: the lag of each trace's opening, in
  // ticks, and what was cut from its pauses.
  opening_lag: Int = 0,
  shortfall: Shortfall = Shortfall {},
  is_narrow: Bool = false,
  // The stretch's frames if it's narrow, and what the lanes needn't look out for in them.
  narrow_frames: List<NarrowFrame> = [],
  shortcuts: Shortcuts = Shortcuts { has_short_leads: false, has_short_frames: false },
  // Its frames if it's wide, and the most that the next wide stretch may have. That doubles for as
  // long as the lanes stay wide.
  wide_frames: List<Work> = [],
  next_wide_length: StretchLength = settling_frames,
  // Scratch space for a batch.
  waiting: Waiting,
  narrow_words: List<Words>,
  wide_words: List<Words>,
  narrow_ring: Box<narrow.Ring> = Box.of(narrow.Ring.new()),
  wide_ring: Box<wide.Ring> = Box.of(wide.Ring.new()),
  tally: Tally = Tally {},
}

pub spec fn Replay.is_for(self, sheet: Sheet, device: Device) -> Bool {
  @pipeline.queue == sheet.queue
    and @pipeline.feedback_delay == exact_ticks(device.feedback_delay_us, device)
    and @cells.fit(sheet)
    and @waiting.settings.largest_drop_step == sheet.largest_drop_step
    and @narrow_words.size == narrow_state.state_size(@pipeline)
    and @wide_words.size == wide.state_size(@pipeline)
}

// What a cell has added up to. The frames aren't counted here.
pub spec fn Replay.sums(self, strip: Int, k: Int) -> Sums {
  @cells.sums(strip, k).plus(Sums { total_delay: @opening_lag }).plus(@shortfall.sums())
}

pub fn Replay.new(sheet: Sheet, device: Device) -> Replay {
  claim result.is_for(sheet, device)
  claim every strip in 0..sheet.strips.size {
    every k in 0..strip_size { result.sums(strip, k) == Sums {} }
  }

  pipeline = Pipeline { queue: sheet.queue, feedback_delay: device.ticks(device.feedback_delay_us) }
  is_linked = sheet.strips.any(strip => strip.links.size > 0)
  Replay {
    pipeline,
    is_linked,
    stretch_frames: if is_linked { linked_stretch_frames } else { max_stretch_frames },
    cells: Cells.new(sheet.strips.size),
    states: States.new(sheet.cell_count(), wide.state_size(pipeline)),
    next_states: States.new(sheet.cell_count(), wide.state_size(pipeline)),
    waiting: Waiting { settings: Settings { largest_drop_step: sheet.largest_drop_step } },
    narrow_words: List.filled(narrow_state.state_size(pipeline), [0; lanes]),
    wide_words: List.filled(wide.state_size(pipeline), [0; lanes]),
  }
}

pub fn Replay.finish(take self) -> List<Totals> {
  claim every count: Size {
    if @cells.have_strips(count) { result.size == count }
  }

  claim every strip, totals in result {
    every k in 0..strip_size { totals.sums(k) == @sums(strip, k) }
  }

  @cells.finish(@shortfall.repeats, @opening_lag + @shortfall.delay)
}

// Adds a trace to the totals.
pub fn Replay.add(edit self, sheet: Sheet, frames: [Frame], device: Device) {
  proved require @is_for(sheet, device) and sheet.is_sound() and accepts_trace(frames, device)
  claim @is_for(sheet, device)
  claim every strip in 0..sheet.strips.size {
    every k in 0..strip_size {
      if sheet.is_used(strip, k) {
        @sums(strip, k).plus(Sums { frames: frames.size })
          == (old self).sums(strip, k).plus(setup_in(sheet, device, strip, k).score(frames))
      }
    }
  }

  trip: ProofOnly<Trip> = proof_only(Trip { sheet, device, pipeline: @pipeline, frames })
  @opening_lag += @replay_trace(sheet, frames, device, trip)
  prove every strip in 0..sheet.strips.size {
    every k in 0..strip_size {
      trip.run(strip, k).sums(0) == Sums {}
        and trip.run(strip, k)
            .sums(frames.size)
            .plus(pauses.lost_before(trip.whole_work(), frames.size))
          == setup_in(sheet, device, strip, k).score(frames)
    }
  } by {
    pauses.adds_back(setup_in(sheet, device, strip, k).on(frames))
  }
}

// Takes every cell through a trace with its pauses cut short. Returns the opening's lag.
fn Replay.replay_trace(
  edit self,
  sheet: Sheet,
  frames: [Frame],
  device: Device,
  trip: ProofOnly<Trip>,
) -> Int {
  proved require @is_on(trip)
    and sheet == trip.sheet
    and frames == trip.frames
    and device == trip.device
  claim @is_on(trip) and trip.has_added(old @cells, @cells, 0, frames.size, result)
  claim @shortfall.has_noted(old @shortfall, trip.whole_work(), 0, frames.size)

  lag = @start(frames, device, trip)
  var at = @replay_stretch(sheet, 0, frames.size, trip, proof_only(lag))
  while at < frames.size {
    // Each cell has its own rule's state and sums for the frames so far.
    invariant @is_on(trip)
      and 0 < at <= frames.size
      and (at == frames.size or @has_states(trip, at))
    invariant trip.has_added(old @cells, @cells, 0, at, lag)

    @choose_stretch(frames, at, device, trip)
    at = @replay_stretch(sheet, at, frames.size, trip, proof_only(0))
  }

  lag
}

// Puts every cell in the state in which a trace starts, and chooses the first stretch. Returns the
// delay that the lanes won't count in that stretch, which is zero unless it's narrow.
fn Replay.start(edit self, frames: [Frame], device: Device, trip: ProofOnly<Trip>) -> Int {
  proved require @is_on(trip) and frames == trip.frames and device == trip.device
  claim @is_on(trip) and @has_states(trip, 0) and trip.has_added(old @cells, @cells, 0, 0, 0)
  claim @has_stretch(trip, 0, result)

  @choose_narrow_frames(frames, 0, device)
  opened = opening.open(frames, device, @pipeline, edit @narrow_frames)
  @is_narrow = opened is not none
  @next_wide_length = settling_frames
  if not @is_narrow { @choose_wide_frames(frames, 0, device, trip) }

  lag = opened?.lag else 0
  state = opened?.state else wide.opening(shortened(Work.of(frames[0], device)), @pipeline)
  @states.clear(state.size)
  @states.append(state, 1)
  @cells.restart()
  prove every strip in 0..trip.sheet.strips.size {
    every k in 0..strip_size {
      run = trip.run(strip, k)
      is_state_at(state_in(state, 0), @is_narrow, run, @pipeline, 0)
        and (not @is_narrow
          or (all_lead(@narrow_frames, run, @pipeline, 0)
            and lag_before(run, @narrow_frames.size) == lag))
    }
  } by {
    if not @is_narrow {
      wide_course.opens_right(state_in(state, 0), trip.run(strip, k), @pipeline)
    }
  }

  lag
}

// Picks the lanes and the frames for the stretch that begins at this frame.
fn Replay.choose_stretch(
  edit self,
  frames: [Frame],
  at: Size,
  device: Device,
  trip: ProofOnly<Trip>,
) {
  proved require @is_on(trip) and frames == trip.frames and device == trip.device
  proved require 0 < at < frames.size and @has_states(trip, at)
  claim @is_on(trip) and @has_states(trip, at)
  claim @has_stretch(trip, at, 0)

  @choose_narrow_frames(frames, at, device)
  if @is_narrow and @narrow_frames.is_empty() {
    @widen(trip, proof_only(at))
    @next_wide_length = @pipeline.window() + settling_frames
  }

  // Until the queue has filled, the frames aren't in step with the refreshes.
  if not @is_narrow and @narrow_frames.size >= min_narrow_frames and at >= @pipeline.queue {
    @try_to_narrow(trip, proof_only(at))
  }

  if not @is_narrow { @choose_wide_frames(frames, at, device, trip) }

  prove every strip in 0..trip.sheet.strips.size {
    every k in 0..strip_size {
      run = trip.run(strip, k)
      if @is_narrow and trip.sheet.is_used(strip, k) {
        all_lead(@narrow_frames, run, @pipeline, at)
          and lag_before(run, at + @narrow_frames.size) == lag_before(run, at)
      }
    }
  } by {
    leading.frames_lead(@narrow_frames, trip.run(strip, k), @pipeline, at)
  }
}

// Finds the next narrow stretch, which has to end `window` frames before one that isn't ordinary.
fn Replay.choose_narrow_frames(edit self, frames: [Frame], first: Size, device: Device) {
  spec work = shortened_work(frames, device)

  require first <= frames.size
  claim all_stand_for(@narrow_frames, work, @pipeline, first)

  (window, rest) = (@pipeline.window(), frames[first..])

  // The last few frames of a trace aren't worth a stretch of their own.
  longest = if rest.size <= min(@stretch_frames * 4 / 3, max_stretch_frames) {
    rest.size
  } else {
    @stretch_frames
  }

  @narrow_frames.clear()
  for frame in rest.first_items(longest + window) {
    invariant every done, narrow_frame in @narrow_frames {
      stands_for(narrow_frame, work[first + done], @pipeline.queue)
    }

    narrow_frame = NarrowFrame.of(Work.of(frame, device), @pipeline.queue) else {
      @narrow_frames.truncate(max(0, @narrow_frames.size - window))
      break
    }

    @narrow_frames.push(narrow_frame)
  }

  @narrow_frames.truncate(longest)
  if @is_linked { @narrow_frames.truncate(before_burst(@narrow_frames)) }
}

// A burst of work makes many cells differ, and each of those is replayed from the start of its
// stretch. So a stretch ends where the work jumps well above its recent peak.
fn before_burst(narrow_frames: [NarrowFrame]) -> Size {
  var recent_peak = 0
  for at, narrow_frame in narrow_frames {
    if at >= min_frames_before_burst
        and narrow_frame.gpu > recent_peak + recent_peak / 7 + ticks_per_refresh / 64 {
      return at
    }

    recent_peak = max(Int(narrow_frame.gpu), recent_peak - recent_peak / 128)
  }

  narrow_frames.size
}

// Finds the next wide stretch. A frame that's too long to share one has its own.
fn Replay.choose_wide_frames(
  edit self,
  frames: [Frame],
  first: Size,
  device: Device,
  trip: ProofOnly<Trip>,
) {
  proved require first < frames.size and frames == trip.frames and device == trip.device
  claim trip.has_wide_frames(@wide_frames, first)

  @wide_frames.clear()
  var length = 0
  for at, frame in frames[first..].first_items(@next_wide_length) {
    invariant @wide_frames.size == at and length == length_of(@wide_frames)

    work = Work.of(frame, device)
    length += work.longest_gap()
    if at > 0 and length > max_shared_stretch_ticks { break }
    @wide_frames.push(work)
  }

  @next_wide_length = min(2 * @next_wide_length, @stretch_frames)
}

// The states keep their numbers when they change width.
fn Replay.try_to_narrow(edit self, trip: ProofOnly<Trip>, next: ProofOnly<Size>) {
  proved require @is_on(trip) and not @is_narrow and @has_states(trip, next)
  proved require @pipeline.queue <= next < trip.frames.size
  proved require are_ordinary(trip.work(), next, next + @pipeline.window())
  claim @is_on(trip) and @has_states(trip, next)

  @next_states.clear(@narrow_words.size)
  while @next_states.count() < @states.count() {
    first = @next_states.count()
    count = @states.load_from(first, edit @wide_words)
    if not narrow_state.from_wide(@wide_words, @pipeline, count, edit @narrow_words) { return }
    @next_states.append(@narrow_words, count)
  }

  proof narrows_each_cell(trip, @cells, @states, @next_states, next)
  swap(edit @states, edit @next_states)
  @is_narrow = true
}

fn Replay.widen(edit self, trip: ProofOnly<Trip>, next: ProofOnly<Size>) {
  proved require @is_on(trip) and @is_narrow and @has_states(trip, next)
  proved require 0 < next < trip.frames.size
  claim @is_on(trip) and not @is_narrow and @has_states(trip, next)

  @next_states.clear(@wide_words.size)
  while @next_states.count() < @states.count() {
    first = @next_states.count()
    count = @states.load_from(first, edit @narrow_words)
    narrow_state.to_wide(@narrow_words, @pipeline, edit @wide_words)
    @next_states.append(@wide_words, count)
  }

  proof widens_each_cell(trip, @cells, @states, @next_states, next)
  swap(edit @states, edit @next_states)
  @is_narrow = false
}

// Replays the stretch that has been chosen, and returns the frame that follows it.
fn Replay.replay_stretch(
  edit self,
  sheet: Sheet,
  first: Size,
  trace_size: Size,
  trip: ProofOnly<Trip>,
  lag: ProofOnly<Int>,
) -> Size {
  proved require @is_on(trip) and sheet == trip.sheet and trace_size == trip.frames.size
  proved require @has_states(trip, first) and @has_stretch(trip, first, lag)
  claim @is_on(trip) and first < result <= trace_size
  claim trip.has_added(old @cells, @cells, first, result, lag)
  claim @shortfall.has_noted(old @shortfall, trip.whole_work(), first, result)
  claim result == trace_size or @has_states(trip, result)

  next = first + if @is_narrow { @narrow_frames.size } else { @wide_frames.size }
  if @is_narrow {
    // No ordinary frame has a pause.
    proof pauses.cuts_nothing(trip.whole_work(), first, next)
    @prepare_narrow(sheet)
  } else {
    // A pause is too long to share a stretch, so only the first frame can have one.
    @shortfall.cut(edit @wide_frames[0], first)
    proof pauses.cuts_nothing(trip.whole_work(), first + 1, next)
    @prepare_wide()
  }

  // Nothing reads the states after a trace's last stretch.
  is_last = next == trace_size
  spec job = Job { sheet, stretch: @stretch(), states: @states, starts: @cells.states(), is_last }
  pass: ProofOnly<Pass> = proof_only(Pass { job, before: @cells })
  proof pass_is_sound(trip, pass, first, lag)
  @replay_batches(sheet, is_last, pass)
  proof pass_keeps_course(trip, pass, first, lag, @cells, @next_states)
  swap(edit @states, edit @next_states)
  next
}

fn Replay.prepare_narrow(edit self, sheet: Sheet) {
  claim @cells.keep(old @cells) and @shortcuts.fit(@narrow_frames)

  // An ordinary frame's repeats, pulsing and delay in refreshes are less than the highest scale.
  @cells.make_room(full_scale * @narrow_frames.size)
  @next_states.clear(@narrow_words.size)
  @shortcuts = Shortcuts.of(@narrow_frames, @pipeline, sheet.lowest)
}

fn Replay.prepare_wide(edit self) {
  claim @cells.keep(old @cells)

  // A frame with a hitch can have more repeats than the highest scale.
  refreshes = @wide_frames.sum(work => work.longest_gap()) / ticks_per_refresh
  @cells.make_room(max(full_scale * @wide_frames.size, refreshes))
  @next_states.clear(@wide_words.size)
}

// Gives every cell its results for the stretch, and leaves the states that follow in next_states.
fn Replay.replay_batches(edit self, sheet: Sheet, is_last: Bool, pass: ProofOnly<Pass>) {
  proved require @is_doing(pass.job) and sheet == pass.job.sheet and is_last == pass.job.is_last
  proved require pass.is_sound() and @cells == pass.before
  claim @cells.have_done(pass, @next_states, not @is_narrow)
  claim @is_doing(pass.job)

  var cursor = Cursor {}
  while @cells.next_batch(sheet, edit cursor, edit @waiting, pass, proof_only(@next_states)) {
    invariant @cells.are_under_way(cursor, pass, @next_states) and @is_doing(pass.job)

    if @is_narrow {
      @replay_narrow_batch(proof_only(pass.job))
    } else {
      @replay_wide_batch(proof_only(pass.job))
      @cells.put_delay_ticks(@waiting, @tally, proof_only(cursor), pass, proof_only(@next_states))
    }

    words = if @is_narrow { @narrow_words } else { @wide_words }
    ends: Row = if is_last { [0; lanes] } else { @next_states.add(words, @waiting.count) }
    marks = sheet.marks.left_by(@tally)
    proof gives_each_lane(pass.job, @waiting, words, ends, marks, @tally, @next_states)
    @cells.put(@waiting, ends, marks, @tally, proof_only(cursor), pass, proof_only(@next_states))
  }

  // Only the wide lanes count delay in ticks.
  proof cells.finishes(@cells, pass, @next_states)
  if not @is_narrow {
    @cells.add_delay_ticks(sheet, pass, proof_only(@next_states))
  }
}

fn Replay.replay_narrow_batch(edit self, job: ProofOnly<Job>) {
  proved require @is_narrow and @is_doing(job) and @waiting.is_for(job)
  claim every lane in 0..@waiting.count { is_replayed(job, @waiting, @narrow_words, @tally, lane) }

  @states.load(@waiting.starts, edit @narrow_words)
  spec began = narrow.Batch {
    packed: @narrow_words,
    settings: @waiting.settings,
    stretch: @narrow_stretch(),
  }

  narrow.replay(
    @narrow_frames,
    @shortcuts,
    @pipeline,
    @waiting.settings,
    edit @narrow_words,
    edit @narrow_ring,
    edit @tally,
  )
  prove every lane in 0..@waiting.count {
    is_replayed(job, @waiting, @narrow_words, @tally, lane)
  } by {
    (strip, k) = (@waiting.strip_in(lane), @waiting.place_in(lane))
    narrow_lane_replays(job, strip, k, began, @narrow_words, @tally, lane)
  }
}

fn Replay.replay_wide_batch(edit self, job: ProofOnly<Job>) {
  proved require not @is_narrow and @is_doing(job) and @waiting.is_for(job)
  claim every lane in 0..@waiting.count { is_replayed(job, @waiting, @wide_words, @tally, lane) }

  @states.load(@waiting.starts, edit @wide_words)
  spec began = wide.Batch {
    packed: @wide_words,
    settings: @waiting.settings,
    pipeline: @pipeline,
    work: @wide_frames,
  }

  wide.replay(
    @wide_frames,
    @pipeline,
    @waiting.settings,
    @waiting.count,
    edit @wide_words,
    edit @wide_ring,
    edit @tally,
  )
  prove every lane in 0..@waiting.count {
    is_replayed(job, @waiting, @wide_words, @tally, lane)
  } by {
    (strip, k) = (@waiting.strip_in(lane), @waiting.place_in(lane))
    wide_lane_replays(job, strip, k, began, @wide_words, @tally, lane)
  }
}
