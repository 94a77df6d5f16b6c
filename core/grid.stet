// A way to write down thousands of rules.

import ./rule { Patience, QueueLength, Rule, Scale, Smoothing, Step }

const usual = Rule {}

// The values to try for each of a Rule's fields. A field that's left out has just its default.
pub data Grid {
  queue: List<QueueLength> = [usual.queue],
  lowest: List<Scale> = [usual.lowest],
  smoothing: List<Smoothing> = [usual.smoothing],
  drop_above: List<u16> = [usual.drop_above],
  drop_step: List<Step> = [usual.drop_step],
  miss_step: List<Step> = [usual.miss_step],
  raise_below: List<u16> = [usual.raise_below],
  raise_step: List<Step> = [usual.raise_step],
  patience: List<Patience> = [usual.patience],
}

// Returns a rule for each combination of values, with the last field changing fastest.
pub fn Grid.rules(self) -> List<Rule> {
  [usual]
    .flat_map(rule => @queue.map(queue => Rule { ..rule, queue }))
    .flat_map(rule => @lowest.map(lowest => Rule { ..rule, lowest }))
    .flat_map(rule => @smoothing.map(smoothing => Rule { ..rule, smoothing }))
    .flat_map(rule => @drop_above.map(drop_above => Rule { ..rule, drop_above }))
    .flat_map(rule => @drop_step.map(drop_step => Rule { ..rule, drop_step }))
    .flat_map(rule => @miss_step.map(miss_step => Rule { ..rule, miss_step }))
    .flat_map(rule => @raise_below.map(raise_below => Rule { ..rule, raise_below }))
    .flat_map(rule => @raise_step.map(raise_step => Rule { ..rule, raise_step }))
    .flat_map(rule => @patience.map(patience => Rule { ..rule, patience }))
}
