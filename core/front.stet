// Picks out the scores that no other beats on all three measures.

import ./score { Score }

// What it takes to beat a score.
// - `keep`: being better on all three measures, so a tie on any one keeps a rule in.
// - `drop`: being better on one and no worse on the others. This leaves far fewer rules.
pub type Ties = keep | drop

// This is written apart from `unbeaten`, so that one slip can't change both.
pub spec fn is_beaten(score: Score, scores: [Score], ties: Ties) -> Bool {
  any other in scores { outdoes(other, score, ties) }
}

spec fn outdoes(a: Score, b: Score, ties: Ties) -> Bool {
  fewer_repeats = b.repeats - a.repeats
  less_delay = b.total_delay - a.total_delay
  sharper = a.total_scale - b.total_scale
  least = min(fewer_repeats, min(less_delay, sharper))
  least > 0 or (ties is :drop and least == 0 and fewer_repeats + less_delay + sharper > 0)
}

// Returns the indexes of the scores that no other beats, in order.
pub fn unbeaten(scores: [Score], ties: Ties = :keep) -> List<Size> {
  require scores.all(each => each.frames == scores[0].frames)

  claim every at in result { at < scores.size }
  tested claim every at in 0..scores.size {
    result.has(at) == not is_beaten(scores[at], scores, ties)
  }

  // In order of repeats, a score can only be beaten by an earlier one, which leaves two measures.
  var order = List<Size>.filled_by(scores.size, at => at), stairs = Stairs {}, kept = List<Size>()
  order.sort_by_int(at => scores[at].repeats)
  for tied in order.chunks_by(at => scores[at].repeats) {
    match ties {
      :keep => {
        earlier = kept.size
        for at in tied {
          if not stairs.beats_on_both(scores[at]) { kept.push(at) }
        }

        for at in kept[earlier..] { _ = stairs.add(scores[at]) }
      }
      :drop => {
        best_first = tied.sorted_by(at => (scores[at].total_delay, ~scores[at].total_scale))
        for equal in best_first.chunks_by(at => scores[at]) {
          if stairs.add(scores[equal[0]]) { kept.extend(equal) }
        }
      }
    }
  }

  kept.sort()
  kept
}

// The best trades of delay for scale that have been seen. Both rise from each stair to the next.
type Stairs { list: List<Stair> = [] }
type Stair { delay: Int, scale: Int }

fn Stairs.beats_on_both(self, score: Score) -> Bool {
  quicker = @list.partition_point(stair => stair.delay < score.total_delay)
  quicker > 0 and @list[quicker - 1].scale > score.total_scale
}

// Adds a score and returns true, unless a stair is at least as good on both measures.
fn Stairs.add(edit self, score: Score) -> Bool {
  (delay, scale) = (score.total_delay, score.total_scale)
  as_quick = @list.partition_point(stair => stair.delay <= delay)
  if as_quick > 0 and @list[as_quick - 1].scale >= scale { return false }

  from = @list.partition_point(stair => stair.delay < delay)
  @list.remove_range(from, @list.partition_point(stair => stair.scale <= scale))
  @list.insert(from, Stair { delay, scale })
  true
}
