// Picks out the best of the rules that are within budget, and puts them in order.

import ./beating { Ties, beats }
import ./figures { is_no_worse }
import ./front
import ./indexes { indexes_of }
import ./score { Score }
import ./trace { Device }
import ./verdicts { Breach }

// Returns the indexes of the rules that have no breach, and that no other such rule beats.
pub fn of(scores: [Score], breaches: [Breach?], ties: Ties, device: Device) -> List<Size> {
  require breaches.size == scores.size

  claim every at in result { at < scores.size }
  claim every at in 0..scores.size {
    result.has(at)
      == (breaches[at] is none and not any other in 0..scores.size {
        breaches[other] is none and beats(scores[other], scores[at], ties, device)
      })
  }

  claim if ties is :round(steps) {
    every own in 0..scores.size {
      if breaches[own] is none {
        any at in result { is_no_worse(scores[at], scores[own], steps, device) }
      }
    }
  }

  claim is_in_order(result, scores)

  within = indexes_of(breaches.map(breach => breach is none))
  sharpest_first(unbeaten_among(within, scores, ties, device), scores)
}

fn unbeaten_among(chosen: [Size], scores: [Score], ties: Ties, device: Device) -> List<Size> {
  proved require is_rising(chosen) and every at in chosen { at < scores.size }
  claim is_rising(result) and every at in result { chosen.has(at) }
  claim every at in chosen {
    result.has(at) == not any other in chosen { beats(scores[other], scores[at], ties, device) }
  }

  claim if ties is :round(steps) {
    every own in chosen {
      any at in result { is_no_worse(scores[at], scores[own], steps, device) }
    }
  }

  places = front.unbeaten(chosen.map(at => scores[at]), ties, device)
  places.map(place => chosen[place])
}

spec fn is_rising(indexes: [Size]) -> Bool {
  every later in 0..indexes.size {
    every earlier in 0..later { indexes[earlier] < indexes[later] }
  }
}

fn sharpest_first(chosen: [Size], scores: [Score]) -> List<Size> {
  proved require is_rising(chosen) and every at in chosen { at < scores.size }
  claim is_permutation(result, chosen) and is_in_order(result, scores)

  // `~` puts the sharpest first, as `-` would, but it can't overflow.
  chosen.sorted_by(at => {
    Score { repeats, total_delay, total_scale, pulsing, .. } = scores[at]
    (~total_scale, repeats, total_delay, pulsing, at)
  })
}

// No rule comes before itself, so this also says that none is listed twice.
pub spec fn is_in_order(listed: [Size], scores: [Score]) -> Bool {
  every later in 0..listed.size {
    every earlier in 0..later { comes_before(listed[earlier], listed[later], scores) }
  }
}

spec fn comes_before(first: Int, second: Int, scores: [Score]) -> Bool {
  a = scores.get(first) else return false
  b = scores.get(second) else return false
  if a.total_scale != b.total_scale { return a.total_scale > b.total_scale }
  if a.repeats != b.repeats { return a.repeats < b.repeats }
  if a.total_delay != b.total_delay { return a.total_delay < b.total_delay }
  if a.pulsing != b.pulsing { return a.pulsing < b.pulsing }
  first < second
}
