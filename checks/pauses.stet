// Checks that long pauses in processor work don't slow the trials down, on ten minutes at 240 Hz.
// It fails if they're much slower than with a pause of 30 s, or if a sampled score isn't the
// timelines'.

import pacing { Budget, Device, Frame, Rule }
import ../bench/loads { grid }
import ./reference

const device = Device { refresh_millihertz: 240_000, feedback_delay_us: 25_000 }
const frame_count = 144_000

// This is the demo's.
const budget = Budget {
  most_repeats_per_1000: 10,
  most_pulsing_per_1000: 100,
  longest_delay_us: 40_000,
  lowest_sharpness_percent: 85,
}

// This leaves room for a busy machine. The plain version is about 200 times slower.
const most_slowdown = 10

// The stride is a prime, so that the sample has every value of each field.
const sample_stride = 499

fn paused(pause_us: u32, places: [Size]) -> List<Frame> {
  List.filled_by(frame_count, at => Frame {
    cpu_us: if places.has(at) { pause_us } else { 1_000 },
    gpu_us: u32(2_000 + 2 * (at % 2_000)),
  })
}

// Returns how long the two trials take together, or none if a sampled score is wrong.
fn time_trials(frames: [Frame], rules: [Rule]) -> Duration? {
  traces = [copy frames]
  started = Clock.monotonic()
  scores = pacing.try_rules(traces, device, rules).scores
  judged = pacing.try_budget(traces, device, rules, budget)
  took = Clock.monotonic() - started

  is_right = reference.sample_agrees(scores, traces, device, rules, sample_stride)
  if is_right and judged.scores == scores { took } else { none }
}

fn main() -> u8 {
  (rules, middle, last) = (grid.rules(), frame_count / 2, frame_count - 1)
  choices: List<List<Size>> = [[middle], [0], [last], [0, 1, 5_000, middle, middle + 2, last]]
  for places in choices {
    for pause_us in [35_000_000, u32.max_value()] {
      usual = time_trials(paused(30_000_000, places), rules) else return wrong_scores()
      took = time_trials(paused(pause_us, places), rules) else return wrong_scores()
      Console.print("{pause_us} microseconds at {places}: {took}, and {usual} with 30 s")
      if took > usual * most_slowdown { return 1 }
    }
  }

  0
}

fn wrong_scores() -> u8 {
  Log.line("the scores differ from the timelines'")
  1
}
