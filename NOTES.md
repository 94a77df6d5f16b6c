# Notes

## Open questions about the spec
None.

## What must always hold
1. Every refresh shows exactly one frame.
2. A frame never appears before its work is done, or out of order.
3. A rule never uses timing that it couldn't yet know.
4. The SIMD version's counts match the plain version's exactly.
5. No kept rule is beaten on every measure by another. That goes by exact totals, even with steps.
6. A rule that nothing beats is never dropped.
7. A rule's pulsing is exactly what its timelines show.
8. A shortlisted rule breaks no limit on any trace.
9. A rule within budget is left off the shortlist only if another within budget beats it.
10. A budget changes no score and no kept rule, and a trial is refused with one just when it's
    refused without.
11. A trial's memory doesn't grow with rules times traces.
12. When steps drop a rule, or leave one that's within budget off the shortlist, that list has a rule
    that's no worse on any rounded figure.
13. Steps change no score, no reason why a rule is out, no trace's count and no refusal.
14. Steps never put a rule on a list that dropping ties would leave off it.
15. A few pauses in processor work, of any length and anywhere in a trace, don't slow a trial down.

## Other rules that a user would notice
- By default a tie on any measure protects a rule from being beaten. `ties: :drop` ends that.
- With steps, each figure is worked out exactly from a rule's totals over all the traces, and rounded
  down to a multiple of its step. A measure with no step stays exact. A rule is beaten when another
  is better on one measure and no worse on the other two, either on the three rounded figures or on
  the three exact ones.
- A step is any whole number from 1 up. Its type rules out a smaller one, which is a caller's bug and
  not a refusal.
- The queue's length is part of a rule.
- Each piece of work is rounded up to a tick, so work that only just fits a refresh can miss it. At
  50 Hz with a queue of 1, frames of 4 ms and then 16 ms all miss, though 5 ms and then 15 ms don't.
- A smoothed load is rounded down, so it can settle below a steady graphics time. A rule with
  `smoothing: 8` and `drop_above: 100` never finds a steady 101% heavy.
- Every rule starts each trace at full scale, with a load of zero and an empty queue.
- Repeats are counted from the first frame's appearance to the last's. The wait for the first frame
  counts toward its delay, but it's neither a repeat nor a miss.
- A frame that's done exactly at a refresh makes it, and a report that arrives exactly as a frame
  starts is used for that frame. That goes by times that have been rounded up to ticks.
- A load that's exactly at a threshold is neither above nor below it. That's in ticks too, so at
  50 Hz, 19 ms counts as above 95%.
- A drop is measured from the reported frame's scale, so late reports of one overload don't add up.
  If both drops apply, the larger is taken. A report that calls for a drop restarts the wait to rise.
- Delay and sharpness are averaged over frames, not refreshes. Without steps, rules are compared by
  exact totals.
- Rules with equal scores are kept or dropped together.
- No traces, an empty trace, or traces too long to count in 64 bits are refused. No rules is fine.
- A refresh rate is at least 1 Hz, so that 60 given in place of 60,000 is caught.
- Pulsing adds up every rise in scale from one frame to the next in the same trace, in 64ths. Only
  scales that frames really get count. It has no part in which rule beats which.
- A budget judges each trace by itself, on its own counts, with no further rounding. A figure that's
  exactly at its limit meets it.
- A limit may be any whole number. One that nothing can meet, such as 101% sharpness or -1 repeats,
  gives an empty shortlist, and not a failure.
- The shortlist has the sharpest rule first. Among equals, fewer repeats come first, then less
  delay, then less pulsing, then the rule that was given earlier. That goes by exact totals, even
  with steps.
- A rule that's out is told the first trace on which it breaks a limit, and all that it breaks there.
- A trace's count of the rules that meet the budget includes those that are out on another trace.
- The demo uses steps of 1 repeat for each 1,000 frames, 1,000 microseconds and 1%, and says so.
- The demo stops at the first file that it can't use, and names it.
