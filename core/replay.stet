// Takes all the rules in a sheet through traces, a stretch of frames at a time.
//
// Between stretches, each cell has the number of a packed state. In the next stretch, most cells
// can copy their results over a link. The rest are gathered into batches and replayed.

part proofs/replay

import ./batch { Pipeline, Row, Settings, Tally, Words, lanes, state_in }
import ./capacity {
  accepts_trace, holds_stretch, length_of, max_shared_stretch_ticks, max_stretch_frames,
}
import ./cells { Cells, Cursor, Pass, Totals, Waiting }
import ./narrow { NarrowFrame }
import ./narrow_state
import ./opening
import ./pauses { cut_before, refreshes_cut, shortened, shortened_work }
import ./proofs/job { Job, narrow_lane_replays, wide_lane_replays }
import ./proofs/leading { all_stand_for, stands_for }
import ./proofs/narrow_course { all_lead, are_ordinary, lag_before }
import ./proofs/narrow_lane
import ./proofs/trip { Trip, is_state_at, pass_is_sound, pass_keeps_course, setup_in }
import ./proofs/wide_course
import ./proofs/widths { is_narrowed, is_widened }
import ./rule { full_scale }
import ./score { Sums }
import ./sheet { Sheet, strip_size }
import ./states { States }
import ./trace { Device, Frame, Work, exact_ticks, ticks_per_refresh, work_in }
import ./wide

// In a longer stretch fewer cells act alike, and in a shorter one the gathering costs more.
const linked_stretch_frames = 150

// Replaying fewer frames than this for nothing costs less than another stretch would.
const min_frames_before_burst = 24

// A narrow stretch that's shorter than this isn't worth converting the states for.
const min_narrow_frames = 16

// The first wide stretch is this short, because the lanes have usually settled by its end.
const settling_frames = 8

pub type Replay {
  pipeline: Pipeline,
  is_linked: Bool,
  stretch_frames: Int,
  cells: Cells,
  states: States,
  next_states: States,
  // What every cell has had and the lanes haven't counted.
  extra_repeats: Int = 0,
  extra_delay: Int = 0,
  is_narrow: Bool = false,
  // The stretch's frames, in the form for the lanes that are in use.
  narrow_frames: List<NarrowFrame> = [],
  work: List<Work> = [],
  // Scratch space for a batch.
  waiting: Waiting,
  narrow_words: List<Words>,
  wide_words: List<Words>,
  narrow_ring: Box<narrow.Ring> = Box.of(narrow.Ring.new()),
  wide_ring: Box<wide.Ring> = Box.of(wide.Ring.new()),
  tally: Tally = Tally {},
}

pub spec fn Replay.is_for(self, sheet: Sheet, device: Device) -> Bool {
  @pipeline.queue == sheet.queue
    and @pipeline.feedback_delay == exact_ticks(device.feedback_delay_us, device)
    and 0 < @stretch_frames <= max_stretch_frames
    and @cells.fit(sheet)
    and @waiting.settings.largest_drop_step == sheet.largest_drop_step
    and @narrow_words.size == narrow_state.state_size(@pipeline)
    and @wide_words.size == wide.state_size(@pipeline)
}

// What a cell has added up to. The frames aren't counted here.
pub spec fn Replay.sums(self, strip: Int, k: Int) -> Sums {
  @cells.sums(strip, k).plus(Sums { repeats: @extra_repeats, total_delay: @extra_delay })
}

spec fn Replay.is_on(self, trip: Trip) -> Bool {
  trip.is_sound() and trip.pipeline == @pipeline and @is_for(trip.sheet, trip.device)
}

spec fn Replay.has_states(self, trip: Trip, next: Int) -> Bool {
  trip.has_states(@cells, @states, @is_narrow, next)
}

pub fn Replay.new(sheet: Sheet, device: Device) -> Replay {
  claim result.is_for(sheet, device)
  claim every strip in 0..sheet.strips.size {
    every k in 0..strip_size { result.sums(strip, k) == Sums {} }
  }

  pipeline = Pipeline { queue: sheet.queue, feedback_delay: device.ticks(device.feedback_delay_us) }
  is_linked = sheet.strips.any(strip => strip.links.size > 0)
  Replay {
    pipeline,
    is_linked,
    stretch_frames: if is_linked { linked_stretch_frames } else { max_stretch_frames },
    cells: Cells.new(sheet.strips.size),
    states: States.new(sheet.cell_count(), wide.state_size(pipeline)),
    next_states: States.new(sheet.cell_count(), wide.state_size(pipeline)),
    waiting: Waiting { settings: Settings { largest_drop_step: sheet.largest_drop_step } },
    narrow_words: List.filled(narrow_state.state_size(pipeline), [0; lanes]),
    wide_words: List.filled(wide.state_size(pipeline), [0; lanes]),
  }
}

pub fn Replay.finish(take self) -> List<Totals> {
  claim every count: Size {
    if @cells.have_strips(count) { result.size == count }
  }

  claim every strip, totals in result {
    every k in 0..strip_size { totals.sums(k) == @sums(strip, k) }
  }

  @cells.finish(@extra_repeats, @extra_delay)
}

// Adds a trace to the totals.
pub fn Replay.add(edit self, sheet: Sheet, frames: [Frame], device: Device) {
  proved require @is_for(sheet, device) and sheet.is_sound() and accepts_trace(frames, device)
  claim @is_for(sheet, device)
  claim every strip in 0..sheet.strips.size {
    every k in 0..strip_size {
      if sheet.is_used(strip, k) {
        @sums(strip, k).plus(Sums { frames: frames.size })
          == (old self).sums(strip, k).plus(setup_in(sheet, device, strip, k).score(frames))
      }
    }
  }

  trip: ProofOnly<Trip> = proof_only(Trip { sheet, device, pipeline: @pipeline, frames })
  @choose_narrow_frames(frames, 0, device)
  @start(frames, device, trip)
  spec lag = @extra_delay - old @extra_delay
  spec whole_work = work_in(frames, device)

  var at: Size = 0, wide_frames = settling_frames, cut = 0
  loop {
    spec counted = if at == 0 { 0 } else { lag }

    // Each cell has its own rule's state and sums for the frames so far.
    invariant @is_on(trip) and at < frames.size and @has_states(trip, at)
    invariant @extra_delay == old @extra_delay + lag and 0 < wide_frames <= max_stretch_frames
    invariant trip.has_added(old @cells, @cells, 0, at, counted)
    invariant cut == cut_before(whole_work, at)
    invariant if @is_narrow {
      trip.has_narrow_frames(@narrow_frames, at, lag - counted)
    } else {
      counted == lag
    }

    if @is_narrow {
      @replay_narrow(
        sheet,
        at + @narrow_frames.size == frames.size,
        trip,
        proof_only(at),
        proof_only(Lag { ticks: lag - counted }),
      )
      proof pauses.cuts_nothing(whole_work, at, at + @narrow_frames.size)
      at += @narrow_frames.size
      wide_frames = @pipeline.window() + settling_frames
    } else {
      cut += @choose_work(frames, at, wide_frames, device)
      @replay_wide(sheet, trip, proof_only(at))
      at += @work.size
      wide_frames = min(2 * wide_frames, @stretch_frames)
    }

    prove trip.has_added(old @cells, @cells, 0, at, lag)
    if at == frames.size { break }
    @choose_width(frames, at, device, trip)
  }

  // Until the first frame appears, there's none to repeat.
  repeats = cut - refreshes_cut(Work.of(frames[0], device))
  @extra_repeats += repeats
  @extra_delay += cut * ticks_per_refresh
  prove every strip in 0..sheet.strips.size {
    every k in 0..strip_size {
      added = Sums { repeats, total_delay: cut * ticks_per_refresh }
      trip.run(strip, k).sums(0) == Sums {}
        and trip.run(strip, k).sums(frames.size).plus(added)
          == setup_in(sheet, device, strip, k).score(frames)
    }
  } by {
    pauses.adds_back(setup_in(sheet, device, strip, k).on(frames))
  }
}

// Puts every cell in the state in which a trace starts.
fn Replay.start(edit self, frames: [Frame], device: Device, trip: ProofOnly<Trip>) {
  proved require @is_on(trip) and frames == trip.frames and device == trip.device
  proved require all_stand_for(@narrow_frames, trip.work(), @pipeline, 0)
  claim @is_on(trip) and @has_states(trip, 0) and trip.has_added(old @cells, @cells, 0, 0, 0)
  claim if @is_narrow {
    trip.has_narrow_frames(@narrow_frames, 0, @extra_delay - old @extra_delay)
  } else {
    @extra_delay == old @extra_delay
  }

  opened = opening.open(frames, device, @pipeline, edit @narrow_frames)
  @is_narrow = opened is not none
  @extra_delay += opened?.extra_delay else 0
  state = opened?.state else wide.opening(shortened(Work.of(frames[0], device)), @pipeline)
  @states.clear(state.size)
  @states.append(state, 1)
  @cells.restart()
  spec lag = @extra_delay - old @extra_delay
  prove every strip in 0..trip.sheet.strips.size {
    every k in 0..strip_size {
      run = trip.run(strip, k)
      is_state_at(state_in(state, 0), @is_narrow, run, @pipeline, 0)
        and (not @is_narrow
          or (all_lead(@narrow_frames, run, @pipeline, 0)
            and lag_before(run, @narrow_frames.size) == lag))
    }
  } by {
    if not @is_narrow {
      wide_course.opens_right(state_in(state, 0), trip.run(strip, k), @pipeline)
    }
  }
}

// Picks the lanes for the stretch that begins at this frame.
fn Replay.choose_width(
  edit self,
  frames: [Frame],
  at: Size,
  device: Device,
  trip: ProofOnly<Trip>,
) {
  proved require @is_on(trip) and frames == trip.frames and device == trip.device
  proved require 0 < at < frames.size and @has_states(trip, at)
  claim @is_on(trip) and @has_states(trip, at)
  claim if @is_narrow { trip.has_narrow_frames(@narrow_frames, at, 0) }

  @choose_narrow_frames(frames, at, device)
  if @is_narrow and @narrow_frames.is_empty() { @widen(trip, proof_only(at)) }

  // Until the queue has filled, the frames aren't in step with the refreshes.
  if not @is_narrow and @narrow_frames.size >= min_narrow_frames and at >= @pipeline.queue {
    @try_to_narrow(trip, proof_only(at))
  }

  prove every strip in 0..trip.sheet.strips.size {
    every k in 0..strip_size {
      run = trip.run(strip, k)
      if @is_narrow and trip.sheet.is_used(strip, k) {
        all_lead(@narrow_frames, run, @pipeline, at)
          and lag_before(run, at + @narrow_frames.size) == lag_before(run, at)
      }
    }
  } by {
    leading.frames_lead(@narrow_frames, trip.run(strip, k), @pipeline, at)
  }
}

// Finds the next narrow stretch, which has to end `window` frames before one that isn't ordinary.
fn Replay.choose_narrow_frames(edit self, frames: [Frame], first: Size, device: Device) {
  spec work = shortened_work(frames, device)

  require first <= frames.size
  claim all_stand_for(@narrow_frames, work, @pipeline, first)

  (window, rest) = (@pipeline.window(), frames[first..])

  // The last few frames of a trace aren't worth a stretch of their own.
  longest = if rest.size <= min(@stretch_frames * 4 / 3, max_stretch_frames) {
    rest.size
  } else {
    @stretch_frames
  }

  @narrow_frames.clear()
  for frame in rest.first_items(longest + window) {
    invariant every done, narrow_frame in @narrow_frames {
      stands_for(narrow_frame, work[first + done], @pipeline.queue)
    }

    narrow_frame = NarrowFrame.of(Work.of(frame, device), @pipeline.queue) else {
      @narrow_frames.truncate(max(0, @narrow_frames.size - window))
      break
    }

    @narrow_frames.push(narrow_frame)
  }

  @narrow_frames.truncate(longest)
  if @is_linked { @narrow_frames.truncate(before_burst(@narrow_frames)) }
}

// A burst of work makes many cells differ, and each of those is replayed from the start of its
// stretch. So a stretch ends where the work jumps well above its recent peak.
fn before_burst(narrow_frames: [NarrowFrame]) -> Size {
  var recent_peak = 0
  for at, narrow_frame in narrow_frames {
    if at >= min_frames_before_burst
        and narrow_frame.gpu > recent_peak + recent_peak / 7 + ticks_per_refresh / 64 {
      return at
    }

    recent_peak = max(Int(narrow_frame.gpu), recent_peak - recent_peak / 128)
  }

  narrow_frames.size
}

// Finds the next wide stretch, of at most this many frames. A frame that's too long to share one
// has its own. Returns the refreshes that it cut from pauses.
fn Replay.choose_work(edit self, frames: [Frame], first: Size, most: Int, device: Device) -> Int {
  spec whole_work = work_in(frames, device)

  proved require first < frames.size
    and 0 < most <= max_stretch_frames
    and accepts_trace(frames, device)

  claim 0 < @work.size <= min(most, frames.size - first) and holds_stretch(@work)
  claim every at, work in @work { work == shortened(whole_work[first + at]) }
  claim result == cut_before(whole_work, first + @work.size) - cut_before(whole_work, first)

  @work.clear()
  var length = 0, cut = 0
  for at, frame in frames[first..].first_items(most) {
    invariant @work.size == at and length == length_of(@work)

    whole = Work.of(frame, device)
    work = shortened(whole)
    length += work.longest_gap()
    if at > 0 and length > max_shared_stretch_ticks { break }
    @work.push(work)
    cut += refreshes_cut(whole)
  }

  cut
}

// The states keep their numbers when they change width.
fn Replay.try_to_narrow(edit self, trip: ProofOnly<Trip>, next: ProofOnly<Size>) {
  proved require @is_on(trip) and not @is_narrow and @has_states(trip, next)
  proved require @pipeline.queue <= next < trip.frames.size
  proved require are_ordinary(trip.work(), next, next + @pipeline.window())
  claim @is_on(trip) and @has_states(trip, next)

  @next_states.clear(@narrow_words.size)
  while @next_states.count() < @states.count() {
    first = @next_states.count()
    count = @states.load_from(first, edit @wide_words)
    if not narrow_state.from_wide(@wide_words, @pipeline, count, edit @narrow_words) { return }
    @next_states.append(@narrow_words, count)
  }

  proof narrows_each_cell(trip, @cells, @states, @next_states, next)
  swap(edit @states, edit @next_states)
  @is_narrow = true
}

fn Replay.widen(edit self, trip: ProofOnly<Trip>, next: ProofOnly<Size>) {
  proved require @is_on(trip) and @is_narrow and @has_states(trip, next)
  proved require 0 < next < trip.frames.size
  claim @is_on(trip) and not @is_narrow and @has_states(trip, next)

  @next_states.clear(@wide_words.size)
  while @next_states.count() < @states.count() {
    first = @next_states.count()
    count = @states.load_from(first, edit @narrow_words)
    narrow_state.to_wide(@narrow_words, @pipeline, edit @wide_words)
    @next_states.append(@wide_words, count)
  }

  proof widens_each_cell(trip, @cells, @states, @next_states, next)
  swap(edit @states, edit @next_states)
  @is_narrow = false
}

// Nothing reads the states after a trace's last stretch.
fn Replay.replay_narrow(
  edit self,
  sheet: Sheet,
  is_last: Bool,
  trip: ProofOnly<Trip>,
  first: ProofOnly<Size>,
  lag: ProofOnly<Lag>,
) {
  proved require @is_on(trip) and sheet == trip.sheet and @is_narrow and @has_states(trip, first)
  proved require trip.is_led(@narrow_frames, first, lag.ticks)
  claim @is_on(trip)
    and trip.has_added(old @cells, @cells, first, first + @narrow_frames.size, lag.ticks)
  claim is_last or @has_states(trip, first + @narrow_frames.size)

  // An ordinary frame's repeats, pulsing and delay in refreshes are less than the highest scale.
  @cells.make_room(full_scale * @narrow_frames.size)
  @next_states.clear(@narrow_words.size)
  shortcuts = narrow.Shortcuts.of(@narrow_frames, @pipeline, sheet.lowest)
  spec stretch = narrow_lane.Stretch {
    pipeline: @pipeline,
    frames: @narrow_frames,
    has_short_leads: shortcuts.has_short_leads,
    largest_drop_step: sheet.largest_drop_step,
  }

  spec job = Job {
    sheet,
    stretch: :narrow(stretch),
    states: @states,
    starts: @cells.states(),
    is_last,
  }

  pass: ProofOnly<Pass> = proof_only(Pass { job, before: @cells })
  proof pass_is_sound(trip, pass, first, lag.ticks)
  var cursor = Cursor {}
  while @cells.next_batch(sheet, edit cursor, edit @waiting, pass, proof_only(@next_states)) {
    invariant @cells.are_under_way(cursor, pass, @next_states) and @is_on(trip)

    @states.load(@waiting.starts, edit @narrow_words)
    spec began = narrow.Batch { packed: @narrow_words, settings: @waiting.settings, stretch }
    narrow.replay(
      @narrow_frames,
      shortcuts,
      @pipeline,
      @waiting.settings,
      edit @narrow_words,
      edit @narrow_ring,
      edit @tally,
    )
    prove every lane in 0..@waiting.count {
      is_replayed(job, @waiting, @narrow_words, @tally, lane)
    } by {
      narrow_lane_replays(
        job,
        @waiting.strip_in(lane),
        @waiting.place_in(lane),
        began,
        @narrow_words,
        @tally,
        lane,
      )
    }

    ends: Row = if is_last { [0; lanes] } else { @next_states.add(@narrow_words, @waiting.count) }
    marks = sheet.marks.left_by(@tally)
    proof gives_each_lane(job, @waiting, @narrow_words, ends, marks, @tally, @next_states)
    @cells.put(@waiting, ends, marks, @tally, proof_only(cursor), pass, proof_only(@next_states))
  }

  proof cells.finishes(@cells, pass, @next_states)
  proof pass_keeps_course(trip, pass, first, lag.ticks, @cells, @next_states)
  swap(edit @states, edit @next_states)
}

fn Replay.replay_wide(edit self, sheet: Sheet, trip: ProofOnly<Trip>, first: ProofOnly<Size>) {
  proved require @is_on(trip)
    and sheet == trip.sheet
    and not @is_narrow
    and @has_states(trip, first)
  proved require trip.has_work(@work, first)
  claim @is_on(trip) and trip.has_added(old @cells, @cells, first, first + @work.size, 0)
  claim @has_states(trip, first + @work.size)

  refreshes = @work.sum(work => work.longest_gap()) / ticks_per_refresh
  @cells.make_room(max(full_scale * @work.size, refreshes))
  @next_states.clear(@wide_words.size)
  spec job = Job {
    sheet,
    stretch: :wide(@pipeline, @work),
    states: @states,
    starts: @cells.states(),
    is_last: false,
  }

  pass: ProofOnly<Pass> = proof_only(Pass { job, before: @cells })
  proof pass_is_sound(trip, pass, first, 0)
  var cursor = Cursor {}
  while @cells.next_batch(sheet, edit cursor, edit @waiting, pass, proof_only(@next_states)) {
    invariant @cells.are_under_way(cursor, pass, @next_states) and @is_on(trip)

    @states.load(@waiting.starts, edit @wide_words)
    spec began = wide.Batch {
      packed: @wide_words,
      settings: @waiting.settings,
      pipeline: @pipeline,
      work: @work,
    }

    wide.replay(
      @work,
      @pipeline,
      @waiting.settings,
      @waiting.count,
      edit @wide_words,
      edit @wide_ring,
      edit @tally,
    )
    prove every lane in 0..@waiting.count {
      is_replayed(job, @waiting, @wide_words, @tally, lane)
    } by {
      wide_lane_replays(
        job,
        @waiting.strip_in(lane),
        @waiting.place_in(lane),
        began,
        @wide_words,
        @tally,
        lane,
      )
    }

    ends = @next_states.add(@wide_words, @waiting.count)
    marks = sheet.marks.left_by(@tally)
    proof gives_each_lane(job, @waiting, @wide_words, ends, marks, @tally, @next_states)
    @cells.put_delay_ticks(@waiting, @tally, proof_only(cursor), pass, proof_only(@next_states))
    @cells.put(@waiting, ends, marks, @tally, proof_only(cursor), pass, proof_only(@next_states))
  }

  @cells.add_delay_ticks(sheet, pass, proof_only(@next_states))
  proof pass_keeps_course(trip, pass, first, 0, @cells, @next_states)
  swap(edit @states, edit @next_states)
}
