// The lanes' packed states between stretches, numbered so that equal states nearly always have the
// same number. If two don't, their cells just can't share the next stretch.

import ./batch { Row, Words, lanes, state_in }

// No state has this number.
pub const no_state = u16.max_value()

pub type States {
  // Word w of state n is words[w][n], and the first `size` of those lists are in use.
  words: List<List<u64>>,
  size: Size = 0,
  // The first state that had each hash.
  first_with_hash: List<u16>,
}
  claim @size <= @words.size and every at in 0..@size { @words[at].size == @words[0].size }

pub spec fn States.width(self) -> Int { @size }

pub spec fn States.total(self) -> Int {
  if @words.is_empty() { 0 } else { @words[0].size }
}

pub spec fn States.state(self, number: Int) -> [u64] {
  opaque

  claim result.size == @size
  claim every at in 0..@size { result[at] == (@words[at].get(number) else 0) }

  @words[..@size].map(words => words.get(number) else 0)
}

// These have all the earlier states, under the same numbers.
pub spec fn States.keep(self, earlier: States) -> Bool {
  @size == earlier.size
    and @total() >= earlier.total()
    and every number in 0..earlier.total() { @state(number) == earlier.state(number) }
}

// Makes room for this many states of this many words. Room that's never used costs no memory,
// whereas a list that grew would leave its smaller copies behind.
pub fn States.new(most: Size, most_words: Size) -> States {
  var words = List.filled(most_words, List<u64>())
  for edit list in words { list.reserve(most) }
  States { words, first_with_hash: List.filled(1 << (most / 2).bit_width(), no_state) }
}

// Forgets the states. The next ones will have this many words each.
pub fn States.clear(edit self, state_size: Size) {
  require state_size <= @words.size
  claim @width() == state_size and @total() == 0

  for edit words in @words { words.clear() }
  @size = state_size
  @first_with_hash.fill(no_state)
}

pub fn States.count(self) -> Size {
  claim result == @total()

  @words[0].size
}

// Puts the states with these numbers in a batch's lanes.
pub inline fn States.load(self, numbers: Row, edit packed: [Words]) {
  require packed.size == @size
  claim every k in 0..lanes { state_in(packed, k) == @state(numbers[k]) }

  for at, words in @words[..@size] { gather(words, numbers, edit packed[at]) }
}

// Fills the lanes with the states from this number on, and returns how many there were.
pub fn States.load_from(self, first: Size, edit packed: [Words]) -> Size {
  require packed.size == @size
  claim result == min(lanes, @total() - first)
  claim every k in 0..result { state_in(packed, k) == @state(first + k) }

  count = min(lanes, @count() - first)
  for at, words in @words[..@size] { packed[at][..count].copy_from(words[first..first + count]) }

  count
}

inline fn gather(words: [u64], numbers: Row, edit into: Words) {
  claim every k in 0..lanes { words.get(numbers[k]) == into[k] }

  for first in 0..lanes by 8 {
    for k in 0..8 { into[first + k] = words[numbers[first + k]] }
  }
}

// Adds a batch's first `count` states, without looking for equal ones.
pub inline fn States.append(edit self, packed: [Words], count: Size) {
  require packed.size == @size > 0, count <= lanes
  claim @keep(old self) and @total() == old @total() + count
  claim every k in 0..count { @state(old @total() + k) == state_in(packed, k) }

  for at, edit words in @words[..@size] { words.extend(packed[at][..count]) }
}

// Adds them, and returns a number for each: that of the first state with the same hash if the two
// are equal, and otherwise its own.
pub fn States.add(edit self, packed: [Words], count: Size) -> Row {
  require 1 <= count <= lanes, @count() + lanes < no_state
  claim @keep(old self)
  claim every k in 0..count {
    result[k] < @total() and @state(result[k]) == state_in(packed, k)
  }

  first = u16(@count())
  @append(packed, count)

  var numbers: Row = [0; lanes], others: Words = [0; lanes]
  hashes = hashes_of(packed)
  mask = @first_with_hash.size - 1
  for lane in 0..count {
    slot = Int(hashes[lane]) & mask
    numbers[lane] = min(@first_with_hash[slot], first + u16(lane))
    @first_with_hash[slot] = numbers[lane]
  }

  candidates = numbers
  for at, words in @words[..@size] {
    invariant every k in 0..count {
      numbers[k] == first + k
        or (numbers[k] == candidates[k]
          and every done in 0..at { @words[done].get(candidates[k]) == packed[done][k] })
    }

    gather(words, candidates, edit others)
    part_if_different(packed[at], others, first, edit numbers)
  }

  numbers
}

simd fn hashes_of(packed: [Words]) -> Row {
  var hashes: Row = [0; lanes]
  for first in 0..lanes by 16 {
    var mixed: [u32; 16] = [0; 16]
    for words in packed {
      for k in 0..16 {
        half = (mixed[k] ^ u32.wrap(words[first + k])) *% 0x9e37_79b1
        mixed[k] = (half ^ (half >> 15) ^ u32.wrap(words[first + k] >> 32)) *% 0x85eb_ca6b
      }
    }

    for k in 0..16 { hashes[first + k] = u16(mixed[k] >> 16) }
  }

  hashes
}

// Gives a lane its own number wherever its word differs from the other state's.
simd fn part_if_different(own: Words, others: Words, first: u16, edit numbers: Row) {
  require Int(first) + lanes < no_state
  claim every k in 0..lanes {
    numbers[k] == if own[k] == others[k] { (old numbers)[k] } else { first + k }
  }

  for k in 0..lanes {
    number = numbers[k]
    numbers[k] = if own[k] == others[k] { number } else { first + u16(k) }
  }
}
