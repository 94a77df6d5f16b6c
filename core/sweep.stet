// Finds the figures that no others beat, without comparing every pair. It sweeps through them from
// the fewest repeats to the most, and judges each against the stairs that the earlier ones left.

import ./figures { Figures }
import ./stairs { Stair, Stairs }

spec fn is_surpassed(own: Figures, rivals: [Figures], drops_ties: Bool) -> Bool {
  any rival in rivals {
    fewer_repeats = own.repeats - rival.repeats
    less_delay = own.delay - rival.delay
    sharper = rival.sharpness - own.sharpness
    least = min(fewer_repeats, min(less_delay, sharper))
    least > 0 or (drops_ties and least == 0 and fewer_repeats + less_delay + sharper > 0)
  }
}

// Flags each rival unless another is better on all three figures. If ties are dropped, better on
// one and no worse on the others is enough.
pub fn unsurpassed(rivals: [Figures], drops_ties: Bool) -> List<Bool> {
  claim result.size == rivals.size
  claim every at in 0..rivals.size {
    result[at] == not is_surpassed(rivals[at], rivals, drops_ties)
  }

  // In order of repeats, a rival can only be beaten by an earlier one, which leaves two measures.
  order = by_repeats(rivals)
  var stairs = Stairs.new(), is_kept = List.filled(rivals.size, false), first: Size = 0
  while first < order.size {
    invariant if first < order.size {
      stairs.stand_for(rivals, rivals[order[first]].repeats)
        and every i in 0..first { rivals[order[i]].repeats < rivals[order[first]].repeats }
    }

    invariant every i in 0..first {
      is_kept[order[i]] == not is_surpassed(rivals[order[i]], rivals, drops_ties)
    }

    repeats = rivals[order[first]].repeats
    var end = first + 1
    while end < order.size and rivals[order[end]].repeats == repeats {
      invariant every i in first..end { rivals[order[i]].repeats == repeats }

      end += 1
    }

    if drops_ties {
      judge_dropping_ties(rivals, order[first..end], repeats, edit stairs, edit is_kept)
    } else {
      judge_keeping_ties(rivals, order[first..end], repeats, edit stairs, edit is_kept)
    }

    first = end
  }

  is_kept
}

fn by_repeats(rivals: [Figures]) -> List<Size> {
  claim every at in result { at < rivals.size }
  claim every at in 0..rivals.size { result.has(at) }
  claim every j in 0..result.size {
    every i in 0..j { rivals[result[i]].repeats <= rivals[result[j]].repeats }
  }

  var order = List<Size>.filled_by(rivals.size, at => at)
  order.sort_by_int(at => rivals[at].repeats)
  order
}

// `tied` has the indexes of just the rivals with this many repeats.
spec fn is_tie(rivals: [Figures], tied: [Size], repeats: Int) -> Bool {
  (every at in tied { at < rivals.size and rivals[at].repeats == repeats })
    and every at in 0..rivals.size { rivals[at].repeats != repeats or tied.has(at) }
}

fn judge_keeping_ties(
  rivals: [Figures],
  tied: [Size],
  repeats: Int,
  edit stairs: Stairs,
  edit is_kept: [Bool],
) {
  proved require is_kept.size == rivals.size and is_tie(rivals, tied, repeats)
  proved require stairs.stand_for(rivals, repeats)
  claim stairs.stand_for(rivals, repeats + 1)
  claim every at in 0..rivals.size {
    is_kept[at]
      == if rivals[at].repeats == repeats {
        not is_surpassed(rivals[at], rivals, false)
      } else {
        (old is_kept)[at]
      }
  }

  for done, at in tied {
    invariant every i in 0..done {
      is_kept[tied[i]] == not is_surpassed(rivals[tied[i]], rivals, false)
    }

    is_kept[at] = not stairs.beats_on_both(rivals[at])
  }

  for done, at in tied {
    invariant stairs.come_from(rivals, repeats + 1) and stairs.cover_all(rivals, repeats)
    invariant every i in 0..done { stairs.cover(rivals[tied[i]]) }

    if is_kept[at] { _ = stairs.add(rivals[at]) }
  }
}

fn judge_dropping_ties(
  rivals: [Figures],
  tied: [Size],
  repeats: Int,
  edit stairs: Stairs,
  edit is_kept: [Bool],
) {
  proved require is_kept.size == rivals.size and is_tie(rivals, tied, repeats)
  proved require stairs.stand_for(rivals, repeats)
  claim stairs.stand_for(rivals, repeats + 1)
  claim every at in 0..rivals.size {
    is_kept[at]
      == if rivals[at].repeats == repeats {
        not is_surpassed(rivals[at], rivals, true)
      } else {
        (old is_kept)[at]
      }
  }

  order = best_first(rivals, tied)
  for done, at in order {
    invariant stairs.cover_all(rivals, repeats)
    invariant every i in 0..done { stairs.cover(rivals[order[i]]) }
    invariant every stair in stairs.list {
      (any rival in rivals { rival.repeats < repeats and stair.is_for(rival) })
        or any i in 0..done { stair.is_for(rivals[order[i]]) }
    }

    invariant every i in 0..done {
      is_kept[order[i]] == not is_surpassed(rivals[order[i]], rivals, true)
    }

    is_kept[at] = if done > 0 and Stair.of(rivals[order[done - 1]]) == Stair.of(rivals[at]) {
      is_kept[order[done - 1]]
    } else {
      stairs.add(rivals[at])
    }
  }
}

fn best_first(rivals: [Figures], tied: [Size]) -> List<Size> {
  proved require every at in tied { at < rivals.size }
  claim every at in result { at < rivals.size and tied.has(at) }
  claim every at in tied { result.has(at) }
  claim every j in 0..result.size {
    every i in 0..j {
      (a, b) = (rivals[result[i]], rivals[result[j]])
      a.delay < b.delay or (a.delay == b.delay and a.sharpness >= b.sharpness)
    }
  }

  tied.sorted_by(at => (rivals[at].delay, ~rivals[at].sharpness))
}
