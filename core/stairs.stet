// The best trades of delay for sharpness that a sweep has seen.

import ./figures { Figures }

// Both measures rise from each stair to the next.
pub type Stairs { pub readonly list: List<Stair> }
  claim every j in 0..@list.size {
    every i in 0..j {
      @list[i].delay < @list[j].delay and @list[i].sharpness < @list[j].sharpness
    }
  }

pub data Stair { delay: Int, sharpness: Int }

pub fn Stairs.new() -> Stairs { Stairs { list: [] } }

pub fn Stair.of(own: Figures) -> Stair { Stair { delay: own.delay, sharpness: own.sharpness } }

pub spec fn Stair.is_for(self, own: Figures) -> Bool {
  @delay == own.delay and @sharpness == own.sharpness
}

// Some stair is at least as good on both measures.
pub spec fn Stairs.cover(self, own: Figures) -> Bool {
  any stair in @list {
    stair.delay <= own.delay and stair.sharpness >= own.sharpness
  }
}

// These three are about the rivals that have fewer repeats than the limit.
pub spec fn Stairs.stand_for(self, rivals: [Figures], limit: Int) -> Bool {
  @come_from(rivals, limit) and @cover_all(rivals, limit)
}

pub spec fn Stairs.come_from(self, rivals: [Figures], limit: Int) -> Bool {
  every stair in @list {
    any rival in rivals { rival.repeats < limit and stair.is_for(rival) }
  }
}

pub spec fn Stairs.cover_all(self, rivals: [Figures], limit: Int) -> Bool {
  every rival in rivals { rival.repeats >= limit or @cover(rival) }
}

pub fn Stairs.beats_on_both(self, own: Figures) -> Bool {
  claim result == any stair in @list { stair.delay < own.delay and stair.sharpness > own.sharpness }

  quicker = @list.partition_point(stair => stair.delay < own.delay)
  quicker > 0 and @list[quicker - 1].sharpness > own.sharpness
}

// Adds a stair and returns true, unless another is at least as good on both measures.
pub fn Stairs.add(edit self, own: Figures) -> Bool {
  claim result == not (old self).cover(own)
  claim @cover(own)
  claim every other: Figures {
    if (old self).cover(other) { @cover(other) }
  }

  claim every stair in @list { stair.is_for(own) or (old @list).has(stair) }

  (delay, sharpness) = (own.delay, own.sharpness)
  as_quick = @list.partition_point(stair => stair.delay <= delay)
  if as_quick > 0 and @list[as_quick - 1].sharpness >= sharpness { return false }

  from = @list.partition_point(stair => stair.delay < delay)
  to = @list.partition_point(stair => stair.sharpness <= sharpness)
  @list.remove_range(from, to)
  @list.insert(from, Stair { delay, sharpness })
  true
}
