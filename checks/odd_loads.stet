// Checks the built trials against timelines, on loads that are drawn to be awkward. The proofs
// don't rule out a panic or a hang, and the tests can't afford loads this large.
//
//     odd_loads FIRST_SEED COUNT

import pacing { Device, Ties }
import parallel
import ./drawn { Load }
import ./reference

// Comparing every pair of more rules than this would be slow.
const most_compared = 1_000

fn outcomes_agree(load: Load) -> Bool {
  Load { traces, device, rules, budget, choices } = load
  records = parallel.map(rules, rule => reference.record(traces, device, rule, budget))
  choices.all(ties => {
    judged = pacing.try_budget(traces, device, rules, budget, ties)
    pacing.try_rules(traces, device, rules, ties).scores == records.map(it => it.total)
      and judged.breaches == records.map(it => it.breach)
      and judged.rules_meeting == reference.rules_meeting(records, traces.size)
      and (rules.size > most_compared or lists_agree(judged, records, ties, device))
  })
}

fn lists_agree(
  judged: pacing.BudgetOutcome,
  records: [reference.Record],
  ties: Ties,
  device: Device,
) -> Bool {
  judged.kept == reference.unbeaten(records.map(it => it.total), ties, device)
    and judged.shortlist == reference.shortlist(records, ties, device)
}

fn main() -> u8 {
  [first, count] = Env.args().filter_map(arg => arg.to_int()) else {
    Log.line("usage: odd_loads FIRST_SEED COUNT")
    return 2
  }

  for seed in first..first + count {
    // This comes first, so that a panic's seed is known too.
    Log.line("seed {seed}")
    if not outcomes_agree(Load.draw(seed)) {
      Log.line("the scores, the verdicts or the lists differ from the timelines'")
      return 1
    }
  }

  0
}
