// Finds the figures that no others beat, without comparing every pair. It sweeps through them from
// the fewest repeats to the most, and judges each against the stairs that the earlier ones left.

import ./beating { Ties }
import ./figures { Figures }
import ./stairs { Stair, Stairs }

// The figures are compared as they're given. Any rounding is up to the caller, so `round` only
// means here that ties are dropped.
spec fn is_beaten(own: Figures, rivals: [Figures], ties: Ties) -> Bool {
  any rival in rivals {
    fewer_repeats = own.repeats - rival.repeats
    less_delay = own.delay - rival.delay
    sharper = rival.sharpness - own.sharpness
    least = min(fewer_repeats, min(less_delay, sharper))
    least > 0 or (ties is not :keep and least == 0 and fewer_repeats + less_delay + sharper > 0)
  }
}

// Flags each rival unless another is better on all three figures. If ties are dropped, better on
// one and no worse on the others is enough.
pub fn flag_unbeaten(rivals: [Figures], ties: Ties) -> List<Bool> {
  claim result.size == rivals.size
  claim every at in 0..rivals.size { result[at] == not is_beaten(rivals[at], rivals, ties) }

  // In order of repeats, a rival can only be beaten by an earlier one, which leaves two measures.
  order = by_repeats(rivals)
  var stairs = Stairs.new(), is_kept = List.filled(rivals.size, false), first: Size = 0
  while first < order.size {
    invariant if first < order.size {
      stairs.stand_for(rivals, rivals[order[first]].repeats)
        and every i in 0..first { rivals[order[i]].repeats < rivals[order[first]].repeats }
    }

    invariant every i in 0..first {
      is_kept[order[i]] == not is_beaten(rivals[order[i]], rivals, ties)
    }

    repeats = rivals[order[first]].repeats
    var end = first + 1
    while end < order.size and rivals[order[end]].repeats == repeats {
      invariant every i in first..end { rivals[order[i]].repeats == repeats }

      end += 1
    }

    tied = order[first..end]
    match ties {
      :keep => judge_keeping_ties(rivals, tied, repeats, edit stairs, edit is_kept)
      :drop | :round(_) => judge_dropping_ties(rivals, tied, repeats, edit stairs, edit is_kept)
    }

    first = end
  }

  is_kept
}

fn by_repeats(rivals: [Figures]) -> List<Size> {
  claim every at in result { at < rivals.size }
  claim every at in 0..rivals.size { result.has(at) }
  claim every j in 0..result.size {
    every i in 0..j { rivals[result[i]].repeats <= rivals[result[j]].repeats }
  }

  var order = List<Size>.filled_by(rivals.size, at => at)
  order.sort_by_int(at => rivals[at].repeats)
  order
}

// `tied` has the indexes of just the rivals with this many repeats, and the stairs stand for those
// with fewer.
spec fn can_judge(
  rivals: [Figures],
  tied: [Size],
  repeats: Int,
  stairs: Stairs,
  is_kept: [Bool],
) -> Bool {
  is_kept.size == rivals.size
    and stairs.stand_for(rivals, repeats)
    and (every at in tied { at < rivals.size and rivals[at].repeats == repeats })
    and every at in 0..rivals.size { rivals[at].repeats != repeats or tied.has(at) }
}

// The rivals with this many repeats have their flags, and the stairs stand for them too. No other
// flag has changed.
spec fn has_judged(
  rivals: [Figures],
  repeats: Int,
  ties: Ties,
  stairs: Stairs,
  was_kept: [Bool],
  is_kept: [Bool],
) -> Bool {
  was_kept.size == is_kept.size == rivals.size
    and stairs.stand_for(rivals, repeats + 1)
    and every at, own in rivals {
      is_kept[at]
        == if own.repeats == repeats { not is_beaten(own, rivals, ties) } else { was_kept[at] }
    }
}

// Rivals that tie on repeats can't beat each other, so all are judged before any joins the stairs.
fn judge_keeping_ties(
  rivals: [Figures],
  tied: [Size],
  repeats: Int,
  edit stairs: Stairs,
  edit is_kept: [Bool],
) {
  proved require can_judge(rivals, tied, repeats, stairs, is_kept)
  claim has_judged(rivals, repeats, :keep, stairs, old is_kept, is_kept)

  for done, at in tied {
    invariant every i in 0..done {
      is_kept[tied[i]] == not is_beaten(rivals[tied[i]], rivals, :keep)
    }

    is_kept[at] = not stairs.beats_on_both(rivals[at])
  }

  for done, at in tied {
    invariant stairs.come_from(rivals, repeats + 1) and stairs.cover_all(rivals, repeats)
    invariant every i in 0..done { stairs.cover(rivals[tied[i]]) }

    if is_kept[at] { _ = stairs.add(rivals[at]) }
  }
}

// Here they can, so each joins the stairs in turn, the best first. Equal ones share a verdict.
fn judge_dropping_ties(
  rivals: [Figures],
  tied: [Size],
  repeats: Int,
  edit stairs: Stairs,
  edit is_kept: [Bool],
) {
  proved require can_judge(rivals, tied, repeats, stairs, is_kept)
  claim has_judged(rivals, repeats, :drop, stairs, old is_kept, is_kept)

  order = best_first(rivals, tied)
  for done, at in order {
    invariant every other, rival in rivals {
      rival.repeats == repeats or is_kept[other] == (old is_kept)[other]
    }

    invariant stairs.cover_all(rivals, repeats)
    invariant every i in 0..done { stairs.cover(rivals[order[i]]) }
    invariant every stair in stairs.list {
      (any rival in rivals { rival.repeats < repeats and stair.is_for(rival) })
        or any i in 0..done { stair.is_for(rivals[order[i]]) }
    }

    invariant every i in 0..done {
      is_kept[order[i]] == not is_beaten(rivals[order[i]], rivals, :drop)
    }

    is_kept[at] = if done > 0 and Stair.of(rivals[order[done - 1]]) == Stair.of(rivals[at]) {
      is_kept[order[done - 1]]
    } else {
      stairs.add(rivals[at])
    }
  }
}

fn best_first(rivals: [Figures], tied: [Size]) -> List<Size> {
  proved require every at in tied { at < rivals.size }
  claim every at in result { at < rivals.size and tied.has(at) }
  claim every at in tied { result.has(at) }
  claim every j in 0..result.size {
    every i in 0..j {
      (a, b) = (rivals[result[i]], rivals[result[j]])
      a.delay < b.delay or (a.delay == b.delay and a.sharpness >= b.sharpness)
    }
  }

  // `~` puts the sharpest first, as `-` would, but it can't overflow.
  tied.sorted_by(at => (rivals[at].delay, ~rivals[at].sharpness))
}
