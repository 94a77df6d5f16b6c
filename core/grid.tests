import sim
import ./samples { any_rules }

expect Grid {}.rules() == [Rule {}]
expect Grid { queue: [1, 2], patience: [] }.rules() == []

test "a grid has every combination, in order" {
  expect Grid { queue: [1, 3], patience: [5, 6] }.rules() == [
    Rule { queue: 1, patience: 5 },
    Rule { queue: 1, patience: 6 },
    Rule { queue: 3, patience: 5 },
    Rule { queue: 3, patience: 6 },
  ]
}

test "each of a grid's fields sets the rule's field of that name" (rule: Rule) {
  grid = Grid {
    queue: [rule.queue],
    lowest: [rule.lowest],
    smoothing: [rule.smoothing],
    drop_above: [rule.drop_above],
    drop_step: [rule.drop_step],
    miss_step: [rule.miss_step],
    raise_below: [rule.raise_below],
    raise_step: [rule.raise_step],
    patience: [rule.patience],
  }

  expect grid.rules() == [rule]
}

test "a rule's index counts through the values, with the last field changing fastest" (_seed: u8) {
  examples = any_rules(3)
  sizes = List<Size>.filled_by(9, _ => sim.one_of([1, 1, 2, 2, 3]))
  grid = Grid {
    queue: examples[..sizes[0]].map(it => it.queue),
    lowest: examples[..sizes[1]].map(it => it.lowest),
    smoothing: examples[..sizes[2]].map(it => it.smoothing),
    drop_above: examples[..sizes[3]].map(it => it.drop_above),
    drop_step: examples[..sizes[4]].map(it => it.drop_step),
    miss_step: examples[..sizes[5]].map(it => it.miss_step),
    raise_below: examples[..sizes[6]].map(it => it.raise_below),
    raise_step: examples[..sizes[7]].map(it => it.raise_step),
    patience: examples[..sizes[8]].map(it => it.patience),
  }

  chosen = sizes.map(size => Sim.below(size))
  var at = 0, count = 1
  for field, size in sizes { (at, count) = (at * size + chosen[field], count * size) }

  rules = grid.rules()
  expect rules.size == count
  expect rules[at] == Rule {
    queue: grid.queue[chosen[0]],
    lowest: grid.lowest[chosen[1]],
    smoothing: grid.smoothing[chosen[2]],
    drop_above: grid.drop_above[chosen[3]],
    drop_step: grid.drop_step[chosen[4]],
    miss_step: grid.miss_step[chosen[5]],
    raise_below: grid.raise_below[chosen[6]],
    raise_step: grid.raise_step[chosen[7]],
    patience: grid.patience[chosen[8]],
  }
}
