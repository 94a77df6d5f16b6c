// A game's frame costs, and the device that they're replayed on.
//
// A replay counts time in ticks, which are a fixed fraction of a refresh. Every refresh then falls
// on a whole tick, even at 59.94 Hz, and finding the next one takes no division.

pub const ticks_per_refresh = 1 << 14

// The longest that one frame's work on one processor can be: 2^32 microseconds at the highest rate.
pub type Ticks = Int where 0 <= it < 1 << 49

// A replay's totals are at most a few times its length, and this leaves them room in an Int.
pub const max_replay_ticks = 1 << 56

// A refresh rate in thousandths of a hertz. The lower limit catches a rate that's given in hertz.
pub type Millihertz = u32 where it >= 1_000

pub data Device {
  refresh_millihertz: Millihertz,
  // How long after the graphics processor finishes a frame the rule learns of its timing.
  feedback_delay_us: u32,
}

// One frame's work in microseconds, with the graphics work measured at full resolution.
pub data Frame { cpu_us: u32, gpu_us: u32 }

// The same in ticks.
pub data Work { cpu: Ticks, gpu: Ticks }

// Frames that have been made ready for replaying on one device.
pub type Trace { pub readonly work: List<Work>, pub readonly feedback_delay: Ticks }
  claim @work.size > 0

pub type TraceError = no_frames | too_long

TraceError is Shown {
  fn text(self) -> Text {
    match self {
      :no_frames => "there is no trace, or one has no frames"
      :too_long => "the traces could last 2^42 refreshes or more, which is too long to count"
    }
  }
}

pub fn Trace.new(frames: [Frame], device: Device) -> Trace fails TraceError {
  claim fails == is_refused(frames, device)
  claim (fails :no_frames) == frames.is_empty()
  claim if succeeds {
    result.work.size == frames.size
      and result.feedback_delay == exact_ticks(device.feedback_delay_us, device)
  }

  claim if succeeds { result.work == work_in(frames, device) }

  if frames.is_empty() { fail :no_frames }

  var work = List<Work>(), length = 0
  for at, frame in frames {
    invariant length == longest_replay(frames[..at], device) and length <= max_replay_ticks

    next = Work.of(frame, device)
    length += next.longest_gap()
    if length > max_replay_ticks { fail :too_long }
    work.push(next)
  }

  Trace { work, feedback_delay: device.ticks(device.feedback_delay_us) }
}

// The most ticks that a replay could take under any rule, and one frame's most graphics work.
pub data Extent { length: Int, most_gpu: Int }

// Measures frames without making a Trace of them. Returns none if Trace.new would refuse them.
pub fn Extent.of(frames: [Frame], device: Device) -> Extent? {
  claim (result is none) == is_refused(frames, device)
  claim if result is some(extent) {
    extent.length == longest_replay(frames, device)
      and (every work in work_in(frames, device) { work.gpu <= extent.most_gpu })
      and any work in work_in(frames, device) { work.gpu == extent.most_gpu }
  }

  if frames.is_empty() { return none }

  var length = 0, most_gpu = 0
  for at, frame in frames {
    invariant length == longest_replay(frames[..at], device) and length <= max_replay_ticks
    invariant (at == 0 and most_gpu == 0)
      or any done in 0..at { exact_work(frames[done], device).gpu == most_gpu }

    work = Work.of(frame, device)
    length += work.longest_gap()
    if length > max_replay_ticks { return none }
    most_gpu = max(most_gpu, work.gpu)
  }

  Extent { length, most_gpu }
}

pub fn Work.of(frame: Frame, device: Device) -> Work {
  claim result == exact_work(frame, device)

  Work { cpu: device.ticks(frame.cpu_us), gpu: device.ticks(frame.gpu_us) }
}

// Rounds up, so that rounding never lets a frame or its feedback arrive early.
pub fn Device.ticks(self, micros: u32) -> Ticks {
  claim result == exact_ticks(micros, self)

  // Taking the whole refreshes first keeps this within 64 bits, where dividing is much faster.
  billionths = u64(micros) * u64(@refresh_millihertz)
  (whole, rest) = (billionths / 1_000_000_000, billionths % 1_000_000_000)
  Int(whole * ticks_per_refresh + (rest * ticks_per_refresh + 999_999_999) / 1_000_000_000)
}

// The most that can pass, under any rule, between the previous frame's appearance and this one's.
pub fn Work.longest_gap(self) -> Int { @cpu + @gpu + ticks_per_refresh }

// Microseconds times millihertz is billionths of a refresh.
pub spec fn exact_ticks(micros: u32, device: Device) -> Ticks {
  opaque

  (Int(micros) * Int(device.refresh_millihertz) * ticks_per_refresh).ceil_div(1_000_000_000)
}

pub spec fn exact_work(frame: Frame, device: Device) -> Work {
  Work { cpu: exact_ticks(frame.cpu_us, device), gpu: exact_ticks(frame.gpu_us, device) }
}

pub spec fn work_in(frames: [Frame], device: Device) -> [Work] {
  frames.map(frame => exact_work(frame, device))
}

pub spec fn is_refused(frames: [Frame], device: Device) -> Bool {
  frames.is_empty() or is_too_long(frames, device)
}

// This has the limit that users are told of, so that a slip in max_replay_ticks can't move it.
pub spec fn is_too_long(frames: [Frame], device: Device) -> Bool {
  longest_replay(frames, device) > (1 << 42) * ticks_per_refresh
}

pub spec fn longest_replay(frames: [Frame], device: Device) -> Int {
  frames.sum(
    frame => exact_ticks(frame.cpu_us, device)
      + exact_ticks(frame.gpu_us, device)
      + ticks_per_refresh
  )
}
