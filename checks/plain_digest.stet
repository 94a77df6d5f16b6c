// Prints the digest that the benchmark should print for a load with its budget. It's worked out
// from each rule's timelines, which takes minutes.
//
//     plain_digest LOAD

import ../bench/digest
import ../bench/loads { Load, budget }
import ./reference

fn main() -> u8 {
  [name] = Env.args() else return usage()
  load = Load.from_name("{name}") else return usage()
  input = load.input()
  outcome = reference.outcome(input.traces, input.device, input.rules, budget)
  Console.print(digest.of_budget_outcome(input.frame_count(), outcome))
  0
}

fn usage() -> u8 {
  Log.line("usage: plain_digest traces|clips|tiny|scattered|cpu_bound|fast_display")
  2
}
