// Turns a flag for each rule into a list of rules.

// Returns the indexes of the flags that are set, in order.
pub fn indexes_of(flags: [Bool]) -> List<Size> {
  claim every at in result { at < flags.size }
  claim every later in 1..result.size { result[later - 1] < result[later] }
  claim every at in 0..flags.size { result.has(at) == flags[at] }

  var indexes = List<Size>()
  for at, flag in flags {
    if flag { indexes.push(at) }
  }

  indexes
}
