// Times one call of try_rules on one of the loads, or with `budget`, one call of try_budget. The
// time goes to standard error, and a digest of the whole outcome to standard output, so that two
// builds can be compared.
//
//     library traces|clips|tiny|scattered|cpu_bound|fast_display [budget]

import pacing
import ./digest
import ./loads { Input, Load, budget }

fn main() -> u8 {
  (name, has_budget) = match Env.args().map(arg => "{arg}") {
    [only] => (only, false)
    [first, "budget"] => (first, true)
    else => return usage()
  }

  load = Load.from_name(name) else return usage()
  if has_budget { time_try_budget(load.input()) } else { time_try_rules(load.input()) }
  0
}

fn time_try_rules(input: Input) {
  started = Clock.monotonic()
  outcome = pacing.try_rules(input.traces, input.device, input.rules)
  Log.line("{Clock.monotonic() - started}")
  Console.print(digest.of_scores(input.frame_count(), outcome.scores, outcome.kept))
}

fn time_try_budget(input: Input) {
  started = Clock.monotonic()
  outcome = pacing.try_budget(input.traces, input.device, input.rules, budget)
  Log.line("{Clock.monotonic() - started}")
  Console.print(digest.of_budget_outcome(input.frame_count(), outcome))
}

fn usage() -> u8 {
  Log.line("usage: library traces|clips|tiny|scattered|cpu_bound|fast_display [budget]")
  2
}
