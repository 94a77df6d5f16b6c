expect Grid {}.rules() == [Rule {}]
expect Grid { queue: [1, 2], patience: [] }.rules() == []

test "a grid has every combination, in order" {
  expect Grid { queue: [1, 3], patience: [5, 6] }.rules() == [
    Rule { queue: 1, patience: 5 },
    Rule { queue: 1, patience: 6 },
    Rule { queue: 3, patience: 5 },
    Rule { queue: 3, patience: 6 },
  ]
}

test "each of a grid's fields sets the rule's field of that name" (rule: Rule) {
  grid = Grid {
    queue: [rule.queue],
    lowest: [rule.lowest],
    smoothing: [rule.smoothing],
    drop_above: [rule.drop_above],
    drop_step: [rule.drop_step],
    miss_step: [rule.miss_step],
    raise_below: [rule.raise_below],
    raise_step: [rule.raise_step],
    patience: [rule.patience],
  }

  expect grid.rules() == [rule]
}
