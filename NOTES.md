# Notes

## Open questions about the spec
- **Does a tie protect a rule?** The spec keeps "the rules that no other beats on all three". Read
  word for word, that keeps a rule that ties with another on repeats and loses on the other two, and
  ties on repeats are common. The package does that by default. `ties: :drop` drops those rules.
  Of the demo's 5,184 rules, the default keeps 1,232, and `:drop` keeps 198.
- **Should pulsing be a measure?** The spec says that a poor rule makes the picture pulse, but it
  asks for three measures, and pulsing isn't one. It isn't counted, so a kept rule may pulse.
  Of the demo's 198, 77 lower the scale at least once a second, and some 19 times a second.
- **Is the queue's length part of a rule?** The spec doesn't say. Here it is, because with one
  length for all rules the delay would mostly follow from the repeats, and leave little to trade.
- **Does all graphics work shrink with the picture?** A trace has one graphics time for each frame,
  so here all of it does. That flatters low resolutions in a game with much fixed work.
- **Is a 16,384th of a refresh fine enough?** Each piece of work is rounded up to such a tick, so
  work that only just fits a refresh can miss it. At 50 Hz with a queue of 1, frames of 4 ms and then
  16 ms all miss, though frames of 5 ms and then 15 ms don't. Noisy traces are hardly affected.
  Exact times wouldn't fit the 16-bit lanes, and rounding down could show a frame early.
- **Should a smoothed load be rounded down?** It is, as by a shift in firmware, so it can settle
  below a steady graphics time, by 0.04% of a refresh with `smoothing: 3` and 1.6% with 8. A rule
  with `smoothing: 8` and `drop_above: 100` never finds a steady 101% heavy. Rounding toward the
  report would cure that, and would change the scores of rules that smooth.

## What must always hold
1. Every refresh shows exactly one frame.
2. A frame never appears before its work is done, or out of order.
3. A rule never uses timing that it couldn't yet know.
4. The SIMD version's counts match the plain version's exactly.
5. No kept rule is beaten on every measure by another.
6. A rule that nothing beats is never dropped.

## Other rules that a user would notice
- Every rule starts each trace at full scale, with a load of zero and an empty queue.
- Repeats are counted from the first frame's appearance to the last's. The wait for the first frame
  counts toward its delay, but it's neither a repeat nor a miss.
- A frame that's done exactly at a refresh makes it, and a report that arrives exactly as a frame
  starts is used for that frame. That goes by times that have been rounded up to ticks.
- A load that's exactly at a threshold is neither above nor below it. That's in ticks too, so at
  50 Hz, 19 ms counts as above 95%.
- A drop is measured from the reported frame's scale, so late reports of one overload don't add up.
  If both drops apply, the larger is taken. A report that calls for a drop restarts the wait to rise.
- Delay and sharpness are averaged over frames, not refreshes. Rules are compared by exact totals.
- Rules with equal scores are kept or dropped together.
- No traces, an empty trace, or traces too long to count in 64 bits are refused. No rules is fine.
- A refresh rate is at least 1 Hz, so that 60 given in place of 60,000 is caught.
