# Notes

## Open questions about the spec
- **Does a tie protect a rule?** The spec keeps "the rules that no other beats on all three". Read
  word for word, that keeps a rule that ties with another on repeats and loses on the other two, and
  ties on repeats are common. The package does that by default. `ties: :drop` drops those rules.
- **Should pulsing be a measure?** The spec says that a poor rule makes the picture pulse, but it
  asks for three measures, and pulsing isn't one. It isn't counted, so a kept rule may pulse.
- **Is the queue's length part of a rule?** The spec doesn't say. Here it is, because with one
  length for all rules the delay would mostly follow from the repeats, and leave little to trade.
- **Does all graphics work shrink with the picture?** A trace has one graphics time for each frame,
  so here all of it does. That flatters low resolutions in a game with much fixed work.

## What must always hold
1. Every refresh shows exactly one frame.
2. A frame never appears before its work is done, or out of order.
3. A rule never uses timing that it couldn't yet know.
4. The SIMD version's counts match the plain version's exactly.
5. No kept rule is beaten on every measure by another.
6. A rule that nothing beats is never dropped.
