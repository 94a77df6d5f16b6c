// Picks out the scores that no other beats on all three measures.

import ./score { Score }

// What it takes to beat a score.
// - `keep`: being better on all three measures, so a tie on any one keeps a rule in.
// - `drop`: being better on one and no worse on the others. This leaves far fewer rules.
pub type Ties = keep | drop

// Returns the indexes of the scores that no other beats, in order.
pub fn unbeaten(scores: [Score], ties: Ties = :keep) -> List<Size> {
  require scores.all(each => each.frames == scores[0].frames)

  // Whatever beats a score, one of the leaders beats it too, and there are usually few of them.
  rivals = leaders(scores)
  var kept = List<Size>()
  for at, score in scores {
    if not rivals.any(rival => beats(rival, score, ties)) { kept.push(at) }
  }

  kept
}

// Returns some of the scores, such that each of the rest is no better than one of them.
fn leaders(scores: [Score]) -> List<Score> {
  var found = List<Score>()
  for score in scores {
    if found.any(leader => is_no_worse(leader, score)) { continue }
    found.retain(leader => not is_no_worse(score, leader))
    found.push(score)
  }

  found
}

fn beats(a: Score, b: Score, ties: Ties) -> Bool {
  match ties {
    :keep =>
      a.repeats < b.repeats and a.total_delay < b.total_delay and a.total_scale > b.total_scale
    :drop => is_no_worse(a, b) and not is_no_worse(b, a)
  }
}

fn is_no_worse(a: Score, b: Score) -> Bool {
  a.repeats <= b.repeats and a.total_delay <= b.total_delay and a.total_scale >= b.total_scale
}
