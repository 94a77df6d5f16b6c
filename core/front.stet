// Picks out the scores that no other beats on all three measures.

import ./score { Score }

// What it takes to beat a score.
// - `keep`: being better on all three measures, so a tie on any one keeps a rule in.
// - `drop`: being better on one and no worse on the others. This leaves far fewer rules.
pub type Ties = keep | drop

// This is written apart from `beats`, so that one slip can't change both.
pub spec fn is_beaten(score: Score, scores: [Score], ties: Ties) -> Bool {
  any other in scores { outdoes(other, score, ties) }
}

spec fn outdoes(a: Score, b: Score, ties: Ties) -> Bool {
  fewer_repeats = b.repeats - a.repeats
  less_delay = b.total_delay - a.total_delay
  sharper = a.total_scale - b.total_scale
  least = min(fewer_repeats, min(less_delay, sharper))
  least > 0 or (ties is :drop and least == 0 and fewer_repeats + less_delay + sharper > 0)
}

// Returns the indexes of the scores that no other beats, in order.
pub fn unbeaten(scores: [Score], ties: Ties = :keep) -> List<Size> {
  require scores.all(each => each.frames == scores[0].frames)

  claim every at in result { at < scores.size }
  claim every at in 0..scores.size { result.has(at) == not is_beaten(scores[at], scores, ties) }

  // Whatever beats a score, one of the leaders beats it too, and there are usually few of them.
  rivals = leaders(scores)
  var kept = List<Size>()
  for at, score in scores {
    if not rivals.any(rival => beats(rival, score, ties)) { kept.push(at) }
  }

  kept
}

// Returns some of the scores, such that each of the rest is no better than one of them.
fn leaders(scores: [Score]) -> List<Score> {
  claim every leader in result { scores.has(leader) }
  claim every score in scores {
    any leader in result { is_no_worse(leader, score) }
  }

  var found = List<Score>()
  for score in scores {
    if found.any(leader => is_no_worse(leader, score)) { continue }
    found.retain(leader => not is_no_worse(score, leader))
    found.push(score)
  }

  found
}

fn beats(a: Score, b: Score, ties: Ties) -> Bool {
  match ties {
    :keep =>
      a.repeats < b.repeats and a.total_delay < b.total_delay and a.total_scale > b.total_scale
    :drop => is_no_worse(a, b) and not is_no_worse(b, a)
  }
}

fn is_no_worse(a: Score, b: Score) -> Bool {
  a.repeats <= b.repeats and a.total_delay <= b.total_delay and a.total_scale >= b.total_scale
}
