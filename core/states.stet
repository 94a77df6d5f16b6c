// The lanes' packed states between stretches, numbered so that equal states nearly always have the
// same number. If two don't, their cells just can't share the next stretch.

import ./batch { Row, Words, lanes }

// No state has this number.
pub const no_state = u16.max_value()

pub type States {
  // Word w of state n is words[w][n].
  words: List<List<u64>> = [],
  // The first state that had each hash.
  first_with_hash: List<u16>,
}

// The table of hashes is sized for this many states.
pub fn States.new(most: Size) -> States {
  States { first_with_hash: List.filled(1 << (most / 2).bit_width(), no_state) }
}

// Forgets the states. The next ones will have this many words each.
pub fn States.clear(edit self, state_size: Size) {
  @words.truncate(state_size)
  @words.grow_to(state_size, [])
  for edit words in @words { words.clear() }
  @first_with_hash.fill(no_state)
}

pub fn States.count(self) -> Size { @words[0].size }

// Puts the states with these numbers in a batch's lanes.
pub inline fn States.load(self, numbers: Row, edit packed: [Words]) {
  for at, words in @words { gather(words, numbers, edit packed[at]) }
}

// Fills the lanes with the states from this number on, and returns how many there were.
pub fn States.load_from(self, first: Size, edit packed: [Words]) -> Size {
  count = min(lanes, @count() - first)
  for at, words in @words { packed[at][..count].copy_from(words[first..first + count]) }
  count
}

inline fn gather(words: [u64], numbers: Row, edit into: Words) {
  for first in 0..lanes by 8 {
    for k in 0..8 { into[first + k] = words[numbers[first + k]] }
  }
}

// Adds a batch's first `count` states, without looking for equal ones.
pub inline fn States.append(edit self, packed: [Words], count: Size) {
  for at, edit words in @words { words.extend(packed[at][..count]) }
}

// Adds them, and returns a number for each: that of the first state with the same hash if the two
// are equal, and otherwise its own.
pub simd fn States.add(edit self, packed: [Words], count: Size) -> Row {
  require 1 <= count <= lanes, @count() + lanes < no_state

  first = u16(@count())
  @append(packed, count)

  var hashes: [u32; lanes] = [0; lanes], slots: Row = [0; lanes], numbers: Row = [0; lanes]
  for words in packed {
    for k in 0..lanes {
      mixed = (hashes[k] ^ u32.wrap(words[k])) *% 0x9e37_79b1
      hashes[k] = (mixed ^ (mixed >> 15) ^ u32.wrap(words[k] >> 32)) *% 0x85eb_ca6b
    }
  }

  mask = u16(@first_with_hash.size - 1)
  for k in 0..lanes { slots[k] = u16(hashes[k] >> 16) & mask }
  claim_slots(slots[..count], first, edit @first_with_hash, edit numbers)

  var differences: Words = [0; lanes], others: Words = [0; lanes]
  for at, words in @words {
    gather(words, numbers, edit others)
    for k in 0..lanes { differences[k] |= others[k] ^ packed[at][k] }
  }

  for k in 0..lanes {
    numbers[k] = if differences[k] == 0 { numbers[k] } else { first + u16(k) }
  }

  numbers
}

inline fn claim_slots(slots: [u16], first: u16, edit first_with_hash: [u16], edit numbers: Row) {
  for lane, slot in slots {
    number = min(first_with_hash[slot], first + u16(lane))
    first_with_hash[slot] = number
    numbers[lane] = number
  }
}
