// The three figures on which one rule is compared with another.

import ./score { Score }

// These only compare with figures that were worked out in the same way, for the same frames.
pub data Figures { repeats: Int, delay: Int, sharpness: Int }

// Over the same frames, totals are in the same order as averages, and need no rounding.
pub fn Figures.exact(score: Score) -> Figures {
  Figures { repeats: score.repeats, delay: score.total_delay, sharpness: score.total_scale }
}
