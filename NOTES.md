# Notes

## Open questions about the spec
None.

## What must always hold
1. Every refresh shows exactly one frame.
2. A frame never appears before its work is done, or out of order.
3. A rule never uses timing that it couldn't yet know.
4. The SIMD version's counts, including pulsing, are exactly what the plain version's timelines show.
5. No kept rule is beaten on every measure by another. That goes by exact totals, even with steps.
6. A rule is dropped only if another beats it, and one that's within budget is left off the shortlist
   only if another within budget does.
7. A shortlisted rule breaks no limit on any trace.
8. Neither a budget nor steps change a score or a refusal. A budget changes no kept rule, and steps
   change no reason why a rule is out and no trace's count.
9. Steps never put a rule on a list that dropping ties would leave off it. When they drop a rule, or
   leave one that's within budget off the shortlist, that list has a rule that's no worse on any
   rounded figure.
10. A trial's memory doesn't grow with rules times traces.
11. A few pauses in processor work, of any length and anywhere in a trace, don't slow a trial down.

## Other rules that a user would notice
- A frame that's done exactly at a refresh makes it, and a report that arrives exactly as a frame
  starts is used for that frame. That goes by times that have been rounded up to ticks.
- A load that's exactly at a threshold is neither above nor below it. That's in ticks too, so at
  50 Hz, 19 ms counts as above 95%.
- Delay and sharpness are averaged over frames, not refreshes. Without steps, rules are compared by
  exact totals.
- Rules with equal scores are kept or dropped together.
- A refresh rate is at least 1 Hz, so that 60 given in place of 60,000 is caught.
- A step's type rules out one below 1, which is a caller's bug and not a refusal.
- A limit may be any whole number. One that nothing can meet, such as 101% sharpness or -1 repeats,
  gives an empty shortlist, and not a failure.
- A trace's count of the rules that meet the budget includes those that are out on another trace.
- The demo stops at the first file that it can't use, and names it.
