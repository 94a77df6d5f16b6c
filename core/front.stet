// Picks out the scores that no other beats, under any of the choices about ties in beating.stet.

part proofs/front

import ./beating { Ties, beats, is_beaten }
import ./figures { Figures, Steps, is_no_worse }
import ./indexes { indexes_of }
import ./score { Score }
import ./sweep
import ./trace { Device }

// Returns the indexes of the scores that no other beats, in order.
pub fn unbeaten(scores: [Score], ties: Ties, device: Device) -> List<Size> {
  require scores.all(each => each.frames == scores[0].frames)

  claim every at in result { at < scores.size }
  claim every later in 1..result.size { result[later - 1] < result[later] }
  claim every at in 0..scores.size {
    result.has(at) == not is_beaten(scores[at], scores, ties, device)
  }

  claim if ties is :round(steps) {
    every own in scores {
      any at in result { is_no_worse(scores[at], own, steps, device) }
    }
  }

  exactly = sweep.flag_unbeaten(scores.map(score => Figures.exact(score)), ties)
  :round(steps) = ties else return indexes_of(exactly)

  // Rounding alone would keep all the scores that round alike, even those that are simply worse.
  roughly = sweep.flag_unbeaten(scores.map(score => Figures.rounded(score, steps, device)), ties)
  prove every at in 0..scores.size { has_stand_in(at, scores, scores.size, steps, device) } by {
    finds_stand_in(at, scores, scores.size, steps, device)
  }

  indexes_of(List.filled_by(scores.size, at => exactly[at] and roughly[at]))
}
