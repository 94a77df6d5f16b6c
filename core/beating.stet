// What it means for one score to beat another. This is written apart from the code in front.stet
// and sweep.stet, so that one slip can't change both.

import ./figures { Steps, is_no_worse }
import ./score { Score }
import ./trace { Device }

// What it takes to beat a score.
// - `keep`: being better on all three measures, so a tie on any one keeps a rule in.
// - `drop`: being better on one and no worse on the others. This leaves far fewer rules.
// - `round`: the same, either on the exact figures or once they've been rounded down by these
//   steps.
pub type Ties = keep | drop | round(Steps)

pub spec fn is_beaten(score: Score, scores: [Score], ties: Ties, device: Device) -> Bool {
  any other in scores { beats(other, score, ties, device) }
}

pub spec fn beats(a: Score, b: Score, ties: Ties, device: Device) -> Bool {
  fewer_repeats = b.repeats - a.repeats
  less_delay = b.total_delay - a.total_delay
  sharper = a.total_scale - b.total_scale
  least = min(fewer_repeats, min(less_delay, sharper))
  is_ahead = least >= 0 and fewer_repeats + less_delay + sharper > 0
  match ties {
    :keep => least > 0
    :drop => is_ahead
    :round(steps) =>
      is_ahead or (is_no_worse(a, b, steps, device) and not is_no_worse(b, a, steps, device))
  }
}
