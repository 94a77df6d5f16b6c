// The fixed values that the tests of several modules use. samples.tests has the generated ones.

import ./score { Score }
import ./trace { Device, ticks_per_refresh }

// A refresh lasts 16 ms at this rate, so each millisecond is a whole number of ticks.
pub const at_62_5_hz = Device { refresh_millihertz: 62_500, feedback_delay_us: 0 }

pub fn with_feedback(feedback_delay_us: u32) -> Device {
  Device { ..at_62_5_hz, feedback_delay_us }
}

// At 62.5 Hz, this has 375 repeats and 3,000 pulsing for each 1,000 frames, a delay of 24 ms and a
// sharpness of 93.75%.
pub const pulser = Score {
  frames: 8,
  repeats: 3,
  total_delay: 12 * ticks_per_refresh,
  total_scale: 480,
  pulsing: 24,
}

// A score for one frame.
pub fn score_of(repeats: Int, total_delay: Int, total_scale: Int, pulsing: Int = 0) -> Score {
  Score { frames: 1, repeats, total_delay, total_scale, pulsing }
}
