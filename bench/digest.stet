// Sums up all that a trial returns in one line, so that two outcomes can be compared.

import pacing { Broken, BudgetOutcome, Score }

fn mix(edit digest: Int, parts: [Int]) {
  for part in parts { digest = digest *% 1_000_003 +% part }
}

pub fn of_scores(frames: Int, scores: [Score], kept: [Size]) -> Text {
  var digest = 0, pulsing = 0
  for score in scores {
    mix(edit digest, [score.frames, score.repeats, score.total_delay, score.total_scale])
    mix(edit pulsing, [score.pulsing])
  }

  for at in kept { mix(edit digest, [at]) }
  "{frames} frames, {kept.size} of {scores.size} rules kept: {digest}, pulsing: {pulsing}"
}

pub fn of_budget_outcome(frames: Int, outcome: BudgetOutcome) -> Text {
  "{of_scores(frames, outcome.scores, outcome.kept)}; {of_verdicts(outcome)}"
}

fn of_verdicts(outcome: BudgetOutcome) -> Text {
  var digest = 0
  for at in outcome.shortlist { mix(edit digest, [at]) }
  for count in outcome.rules_meeting { mix(edit digest, [count]) }
  for breach in outcome.breaches {
    broken = breach?.broken else Broken {}
    Broken { repeats, pulsing, delay, sharpness } = broken
    mix(edit digest, [
      breach?.trace else -1,
      Int(repeats),
      Int(pulsing),
      Int(delay),
      Int(sharpness),
    ])
  }

  within = outcome.breaches.count(breach => breach is none)
  "{outcome.shortlist.size} of {within} within budget shortlisted: {digest}"
}
