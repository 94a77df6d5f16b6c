// Picks out the scores that no other beats on all three measures.

import ./figures { Figures, Steps, is_no_worse }
import ./score { Score }
import ./trace { Device }

// What it takes to beat a score.
// - `keep`: being better on all three measures, so a tie on any one keeps a rule in.
// - `drop`: being better on one and no worse on the others. This leaves far fewer rules.
// - `round`: the same, either on the exact figures or once they've been rounded down by these
//   steps.
pub type Ties = keep | drop | round(Steps)

// This is written apart from `unbeaten`, so that one slip can't change both.
pub spec fn is_beaten(score: Score, scores: [Score], ties: Ties, device: Device) -> Bool {
  any other in scores { outdoes(other, score, ties, device) }
}

pub spec fn outdoes(a: Score, b: Score, ties: Ties, device: Device) -> Bool {
  fewer_repeats = b.repeats - a.repeats
  less_delay = b.total_delay - a.total_delay
  sharper = a.total_scale - b.total_scale
  least = min(fewer_repeats, min(less_delay, sharper))
  is_ahead = least >= 0 and fewer_repeats + less_delay + sharper > 0
  match ties {
    :keep => least > 0
    :drop => is_ahead
    :round(steps) =>
      is_ahead or (is_no_worse(a, b, steps, device) and not is_no_worse(b, a, steps, device))
  }
}

// Returns the indexes of the scores that no other beats, in order.
pub fn unbeaten(scores: [Score], ties: Ties, device: Device) -> List<Size> {
  require scores.all(each => each.frames == scores[0].frames)

  claim every at in result { at < scores.size }
  claim every later in 1..result.size { result[later - 1] < result[later] }
  claim every at in 0..scores.size {
    result.has(at) == not is_beaten(scores[at], scores, ties, device)
  }

  claim if ties is :round(steps) {
    every own in scores {
      any at in result { is_no_worse(scores[at], own, steps, device) }
    }
  }

  exactly = unsurpassed(scores.map(score => Figures.exact(score)), drops_ties: ties is not :keep)
  :round(steps) = ties else return indexes_of(exactly)

  // Rounding alone would keep all the scores that round alike, even those that are simply worse.
  roughly =
    unsurpassed(scores.map(score => Figures.rounded(score, steps, device)), drops_ties: true)
  prove every at in 0..scores.size { has_stand_in(at, scores, scores.size, steps, device) } by {
    finds_stand_in(at, scores, scores.size, steps, device)
  }

  indexes_of(List.filled_by(scores.size, at => exactly[at] and roughly[at]))
}

// Some score is no worse than this one on any rounded figure, and none of the first few beats it.
spec fn has_stand_in(at: Size, scores: [Score], first: Size, steps: Steps, device: Device) -> Bool {
  at < scores.size and first <= scores.size and any best in 0..scores.size {
    is_no_worse(scores[best], scores[at], steps, device) and every other in 0..first {
      not outdoes(scores[other], scores[best], :round(steps), device)
    }
  }
}

// If the next score beats the stand-in, it takes over. No earlier one can beat it, or that would
// have beaten the stand-in too.
proof fn finds_stand_in(at: Size, scores: [Score], first: Size, steps: Steps, device: Device) {
  require at < scores.size, first <= scores.size
  require every each in scores { each.frames == scores[0].frames }
  claim has_stand_in(at, scores, first, steps, device)

  prove every a in scores {
    every b in scores {
      if outdoes(a, b, :drop, device) { is_no_worse(a, b, steps, device) }
    }
  } by {
    figures.rounding_keeps_order(a, b, steps, device)
  }

  if first > 0 { finds_stand_in(at, scores, first - 1, steps, device) }
}

spec fn is_surpassed(own: Figures, rivals: [Figures], drops_ties: Bool) -> Bool {
  any rival in rivals {
    fewer_repeats = own.repeats - rival.repeats
    less_delay = own.delay - rival.delay
    sharper = rival.sharpness - own.sharpness
    least = min(fewer_repeats, min(less_delay, sharper))
    least > 0 or (drops_ties and least == 0 and fewer_repeats + less_delay + sharper > 0)
  }
}

// Flags each rival unless another is better on all three figures. If ties are dropped, better on
// one and no worse on the others is enough.
fn unsurpassed(rivals: [Figures], drops_ties: Bool) -> List<Bool> {
  claim result.size == rivals.size
  claim every at in 0..rivals.size {
    result[at] == not is_surpassed(rivals[at], rivals, drops_ties)
  }

  // In order of repeats, a rival can only be beaten by an earlier one, which leaves two measures.
  order = by_repeats(rivals)
  var stairs = Stairs {}, is_kept = List.filled(rivals.size, false), first: Size = 0
  while first < order.size {
    invariant if first < order.size {
      stairs.stand_for(rivals, rivals[order[first]].repeats)
        and every i in 0..first { rivals[order[i]].repeats < rivals[order[first]].repeats }
    }

    invariant every i in 0..first {
      is_kept[order[i]] == not is_surpassed(rivals[order[i]], rivals, drops_ties)
    }

    repeats = rivals[order[first]].repeats
    var end = first + 1
    while end < order.size and rivals[order[end]].repeats == repeats {
      invariant every i in first..end { rivals[order[i]].repeats == repeats }

      end += 1
    }

    if drops_ties {
      judge_dropping_ties(rivals, order[first..end], repeats, edit stairs, edit is_kept)
    } else {
      judge_keeping_ties(rivals, order[first..end], repeats, edit stairs, edit is_kept)
    }

    first = end
  }

  is_kept
}

fn by_repeats(rivals: [Figures]) -> List<Size> {
  claim every at in result { at < rivals.size }
  claim every at in 0..rivals.size { result.has(at) }
  claim every j in 0..result.size {
    every i in 0..j { rivals[result[i]].repeats <= rivals[result[j]].repeats }
  }

  var order = List<Size>.filled_by(rivals.size, at => at)
  order.sort_by_int(at => rivals[at].repeats)
  order
}

pub fn indexes_of(flags: [Bool]) -> List<Size> {
  claim every at in result { at < flags.size }
  claim every later in 1..result.size { result[later - 1] < result[later] }
  claim every at in 0..flags.size { result.has(at) == flags[at] }

  var indexes = List<Size>()
  for at, flag in flags {
    if flag { indexes.push(at) }
  }

  indexes
}

// `tied` has the indexes of just the rivals with this many repeats.
spec fn is_tie(rivals: [Figures], tied: [Size], repeats: Int) -> Bool {
  (every at in tied { at < rivals.size and rivals[at].repeats == repeats })
    and every at in 0..rivals.size { rivals[at].repeats != repeats or tied.has(at) }
}

fn judge_keeping_ties(
  rivals: [Figures],
  tied: [Size],
  repeats: Int,
  edit stairs: Stairs,
  edit is_kept: [Bool],
) {
  proved require is_kept.size == rivals.size and is_tie(rivals, tied, repeats)
  proved require stairs.stand_for(rivals, repeats)
  claim stairs.stand_for(rivals, repeats + 1)
  claim every at in 0..rivals.size {
    is_kept[at]
      == if rivals[at].repeats == repeats {
        not is_surpassed(rivals[at], rivals, false)
      } else {
        (old is_kept)[at]
      }
  }

  for done, at in tied {
    invariant every i in 0..done {
      is_kept[tied[i]] == not is_surpassed(rivals[tied[i]], rivals, false)
    }

    is_kept[at] = not stairs.beats_on_both(rivals[at])
  }

  for done, at in tied {
    invariant stairs.come_from(rivals, repeats + 1) and stairs.cover_all(rivals, repeats)
    invariant every i in 0..done { stairs.cover(rivals[tied[i]]) }

    if is_kept[at] { _ = stairs.add(rivals[at]) }
  }
}

fn judge_dropping_ties(
  rivals: [Figures],
  tied: [Size],
  repeats: Int,
  edit stairs: Stairs,
  edit is_kept: [Bool],
) {
  proved require is_kept.size == rivals.size and is_tie(rivals, tied, repeats)
  proved require stairs.stand_for(rivals, repeats)
  claim stairs.stand_for(rivals, repeats + 1)
  claim every at in 0..rivals.size {
    is_kept[at]
      == if rivals[at].repeats == repeats {
        not is_surpassed(rivals[at], rivals, true)
      } else {
        (old is_kept)[at]
      }
  }

  order = best_first(rivals, tied)
  for done, at in order {
    invariant stairs.cover_all(rivals, repeats)
    invariant every i in 0..done { stairs.cover(rivals[order[i]]) }
    invariant every stair in stairs.list {
      (any rival in rivals { rival.repeats < repeats and stair.is_for(rival) })
        or any i in 0..done { stair.is_for(rivals[order[i]]) }
    }

    invariant every i in 0..done {
      is_kept[order[i]] == not is_surpassed(rivals[order[i]], rivals, true)
    }

    is_kept[at] = if done > 0 and Stair.of(rivals[order[done - 1]]) == Stair.of(rivals[at]) {
      is_kept[order[done - 1]]
    } else {
      stairs.add(rivals[at])
    }
  }
}

fn best_first(rivals: [Figures], tied: [Size]) -> List<Size> {
  proved require every at in tied { at < rivals.size }
  claim every at in result { at < rivals.size and tied.has(at) }
  claim every at in tied { result.has(at) }
  claim every j in 0..result.size {
    every i in 0..j {
      (a, b) = (rivals[result[i]], rivals[result[j]])
      a.delay < b.delay or (a.delay == b.delay and a.sharpness >= b.sharpness)
    }
  }

  tied.sorted_by(at => (rivals[at].delay, ~rivals[at].sharpness))
}

// The best trades of delay for sharpness that have been seen. Both rise from each stair to the
// next.
type Stairs { list: List<Stair> = [] }
  claim every j in 0..@list.size {
    every i in 0..j {
      @list[i].delay < @list[j].delay and @list[i].sharpness < @list[j].sharpness
    }
  }

type Stair { delay: Int, sharpness: Int }

fn Stair.of(own: Figures) -> Stair { Stair { delay: own.delay, sharpness: own.sharpness } }

spec fn Stair.is_for(self, own: Figures) -> Bool {
  @delay == own.delay and @sharpness == own.sharpness
}

// Some stair is at least as good on both measures.
spec fn Stairs.cover(self, own: Figures) -> Bool {
  any stair in @list {
    stair.delay <= own.delay and stair.sharpness >= own.sharpness
  }
}

// These three are about the rivals that have fewer repeats than the limit.
spec fn Stairs.stand_for(self, rivals: [Figures], limit: Int) -> Bool {
  @come_from(rivals, limit) and @cover_all(rivals, limit)
}

spec fn Stairs.come_from(self, rivals: [Figures], limit: Int) -> Bool {
  every stair in @list {
    any rival in rivals { rival.repeats < limit and stair.is_for(rival) }
  }
}

spec fn Stairs.cover_all(self, rivals: [Figures], limit: Int) -> Bool {
  every rival in rivals { rival.repeats >= limit or @cover(rival) }
}

fn Stairs.beats_on_both(self, own: Figures) -> Bool {
  claim result == any stair in @list { stair.delay < own.delay and stair.sharpness > own.sharpness }

  quicker = @list.partition_point(stair => stair.delay < own.delay)
  quicker > 0 and @list[quicker - 1].sharpness > own.sharpness
}

// Adds a stair and returns true, unless another is at least as good on both measures.
fn Stairs.add(edit self, own: Figures) -> Bool {
  claim result == not (old self).cover(own)
  claim @cover(own)
  claim every other: Figures {
    if (old self).cover(other) { @cover(other) }
  }

  claim every stair in @list { stair.is_for(own) or (old @list).has(stair) }

  (delay, sharpness) = (own.delay, own.sharpness)
  as_quick = @list.partition_point(stair => stair.delay <= delay)
  if as_quick > 0 and @list[as_quick - 1].sharpness >= sharpness { return false }

  from = @list.partition_point(stair => stair.delay < delay)
  to = @list.partition_point(stair => stair.sharpness <= sharpness)
  @list.remove_range(from, to)
  @list.insert(from, Stair { delay, sharpness })
  true
}
