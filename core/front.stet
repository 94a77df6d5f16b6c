// Picks out the scores that no other beats on all three measures.

import ./score { Score }

// What it takes to beat a score.
// - `keep`: being better on all three measures, so a tie on any one keeps a rule in.
// - `drop`: being better on one and no worse on the others. This leaves far fewer rules.
pub type Ties = keep | drop

// This is written apart from `unbeaten`, so that one slip can't change both.
pub spec fn is_beaten(score: Score, scores: [Score], ties: Ties) -> Bool {
  any other in scores { outdoes(other, score, ties) }
}

pub spec fn outdoes(a: Score, b: Score, ties: Ties) -> Bool {
  fewer_repeats = b.repeats - a.repeats
  less_delay = b.total_delay - a.total_delay
  sharper = a.total_scale - b.total_scale
  least = min(fewer_repeats, min(less_delay, sharper))
  least > 0 or (ties is :drop and least == 0 and fewer_repeats + less_delay + sharper > 0)
}

// Returns the indexes of the scores that no other beats, in order.
pub fn unbeaten(scores: [Score], ties: Ties = :keep) -> List<Size> {
  require scores.all(each => each.frames == scores[0].frames)

  claim every at in result { at < scores.size }
  claim every later in 1..result.size { result[later - 1] < result[later] }
  claim every at in 0..scores.size { result.has(at) == not is_beaten(scores[at], scores, ties) }

  // In order of repeats, a score can only be beaten by an earlier one, which leaves two measures.
  order = by_repeats(scores)
  var stairs = Stairs {}, is_kept = List.filled(scores.size, false), first: Size = 0
  while first < order.size {
    invariant if first < order.size {
      stairs.stand_for(scores, scores[order[first]].repeats)
        and every i in 0..first { scores[order[i]].repeats < scores[order[first]].repeats }
    }

    invariant every i in 0..first {
      is_kept[order[i]] == not is_beaten(scores[order[i]], scores, ties)
    }

    repeats = scores[order[first]].repeats
    var end = first + 1
    while end < order.size and scores[order[end]].repeats == repeats {
      invariant every i in first..end { scores[order[i]].repeats == repeats }

      end += 1
    }

    match ties {
      :keep => judge_keeping_ties(scores, order[first..end], repeats, edit stairs, edit is_kept)
      :drop => judge_dropping_ties(scores, order[first..end], repeats, edit stairs, edit is_kept)
    }

    first = end
  }

  indexes_of(is_kept)
}

fn by_repeats(scores: [Score]) -> List<Size> {
  claim every at in result { at < scores.size }
  claim every at in 0..scores.size { result.has(at) }
  claim every j in 0..result.size {
    every i in 0..j { scores[result[i]].repeats <= scores[result[j]].repeats }
  }

  var order = List<Size>.filled_by(scores.size, at => at)
  order.sort_by_int(at => scores[at].repeats)
  order
}

pub fn indexes_of(flags: [Bool]) -> List<Size> {
  claim every at in result { at < flags.size }
  claim every later in 1..result.size { result[later - 1] < result[later] }
  claim every at in 0..flags.size { result.has(at) == flags[at] }

  var indexes = List<Size>()
  for at, flag in flags {
    if flag { indexes.push(at) }
  }

  indexes
}

// `tied` has the indexes of just the scores with this many repeats.
spec fn is_tie(scores: [Score], tied: [Size], repeats: Int) -> Bool {
  (every at in tied { at < scores.size and scores[at].repeats == repeats })
    and every at in 0..scores.size { scores[at].repeats != repeats or tied.has(at) }
}

fn judge_keeping_ties(
  scores: [Score],
  tied: [Size],
  repeats: Int,
  edit stairs: Stairs,
  edit is_kept: [Bool],
) {
  proved require is_kept.size == scores.size and is_tie(scores, tied, repeats)
  proved require stairs.stand_for(scores, repeats)
  claim stairs.stand_for(scores, repeats + 1)
  claim every at in 0..scores.size {
    is_kept[at]
      == if scores[at].repeats == repeats {
        not is_beaten(scores[at], scores, :keep)
      } else {
        (old is_kept)[at]
      }
  }

  for done, at in tied {
    invariant every i in 0..done {
      is_kept[tied[i]] == not is_beaten(scores[tied[i]], scores, :keep)
    }

    is_kept[at] = not stairs.beats_on_both(scores[at])
  }

  for done, at in tied {
    invariant stairs.come_from(scores, repeats + 1) and stairs.cover_all(scores, repeats)
    invariant every i in 0..done { stairs.cover(scores[tied[i]]) }

    if is_kept[at] { _ = stairs.add(scores[at]) }
  }
}

fn judge_dropping_ties(
  scores: [Score],
  tied: [Size],
  repeats: Int,
  edit stairs: Stairs,
  edit is_kept: [Bool],
) {
  proved require is_kept.size == scores.size and is_tie(scores, tied, repeats)
  proved require stairs.stand_for(scores, repeats)
  claim stairs.stand_for(scores, repeats + 1)
  claim every at in 0..scores.size {
    is_kept[at]
      == if scores[at].repeats == repeats {
        not is_beaten(scores[at], scores, :drop)
      } else {
        (old is_kept)[at]
      }
  }

  order = best_first(scores, tied)
  for done, at in order {
    invariant stairs.cover_all(scores, repeats)
    invariant every i in 0..done { stairs.cover(scores[order[i]]) }
    invariant every stair in stairs.list {
      (any score in scores { score.repeats < repeats and stair.is_for(score) })
        or any i in 0..done { stair.is_for(scores[order[i]]) }
    }

    invariant every i in 0..done {
      is_kept[order[i]] == not is_beaten(scores[order[i]], scores, :drop)
    }

    is_kept[at] = if done > 0 and Stair.of(scores[order[done - 1]]) == Stair.of(scores[at]) {
      is_kept[order[done - 1]]
    } else {
      stairs.add(scores[at])
    }
  }
}

fn best_first(scores: [Score], tied: [Size]) -> List<Size> {
  proved require every at in tied { at < scores.size }
  claim every at in result { at < scores.size and tied.has(at) }
  claim every at in tied { result.has(at) }
  claim every j in 0..result.size {
    every i in 0..j {
      (a, b) = (scores[result[i]], scores[result[j]])
      a.total_delay < b.total_delay
        or (a.total_delay == b.total_delay and a.total_scale >= b.total_scale)
    }
  }

  tied.sorted_by(at => (scores[at].total_delay, ~scores[at].total_scale))
}

// The best trades of delay for scale that have been seen. Both rise from each stair to the next.
type Stairs { list: List<Stair> = [] }
  claim every j in 0..@list.size {
    every i in 0..j {
      @list[i].delay < @list[j].delay and @list[i].scale < @list[j].scale
    }
  }

type Stair { delay: Int, scale: Int }

fn Stair.of(score: Score) -> Stair { Stair { delay: score.total_delay, scale: score.total_scale } }

spec fn Stair.is_for(self, score: Score) -> Bool {
  @delay == score.total_delay and @scale == score.total_scale
}

// Some stair is at least as good on both measures.
spec fn Stairs.cover(self, score: Score) -> Bool {
  any stair in @list {
    stair.delay <= score.total_delay and stair.scale >= score.total_scale
  }
}

// These three are about the scores that have fewer repeats than the limit.
spec fn Stairs.stand_for(self, scores: [Score], limit: Int) -> Bool {
  @come_from(scores, limit) and @cover_all(scores, limit)
}

spec fn Stairs.come_from(self, scores: [Score], limit: Int) -> Bool {
  every stair in @list {
    any score in scores { score.repeats < limit and stair.is_for(score) }
  }
}

spec fn Stairs.cover_all(self, scores: [Score], limit: Int) -> Bool {
  every score in scores { score.repeats >= limit or @cover(score) }
}

fn Stairs.beats_on_both(self, score: Score) -> Bool {
  claim result == any stair in @list {
    stair.delay < score.total_delay and stair.scale > score.total_scale
  }

  quicker = @list.partition_point(stair => stair.delay < score.total_delay)
  quicker > 0 and @list[quicker - 1].scale > score.total_scale
}

// Adds a score and returns true, unless a stair is at least as good on both measures.
fn Stairs.add(edit self, score: Score) -> Bool {
  claim result == not (old self).cover(score)
  claim @cover(score)
  claim every other: Score {
    if (old self).cover(other) { @cover(other) }
  }

  claim every stair in @list { stair.is_for(score) or (old @list).has(stair) }

  (delay, scale) = (score.total_delay, score.total_scale)
  as_quick = @list.partition_point(stair => stair.delay <= delay)
  if as_quick > 0 and @list[as_quick - 1].scale >= scale { return false }

  from = @list.partition_point(stair => stair.delay < delay)
  to = @list.partition_point(stair => stair.scale <= scale)
  @list.remove_range(from, to)
  @list.insert(from, Stair { delay, scale })
  true
}
