# pacing
A package that replays a game's frame costs under thousands of resolution rules. For each rule it
returns the repeated frames, the input delay and the average sharpness, and it keeps the rules that
no other beats on all three. It also counts how much each rule makes the picture pulse, and
shortlists the rules that meet your budget on every trace.

Add it to a project with `stet add PATH/TO/THIS/FOLDER games/pacing`.

## From traces to one rule
Give `try_budget` your traces, a grid of rules, and the limits that a rule has to meet on every trace.
The first rule on its shortlist is the sharpest that does.

**Pass whole captures, and don't cut them into clips.** The package can't know that two traces were
once one, so each starts afresh, with an empty queue and at full scale. That hides stutters in two ways:
- A rule can fall behind too slowly to show in a short clip. One that has 1,000 repeats on a
  ten-minute capture has none on the same frames in half-second clips, so clips can shortlist a rule
  that's over budget in real play.
- A hitch on a trace's first frame causes no repeats, even if it lasts two seconds, since there's no
  frame yet to repeat. It only adds to the delay.

```stet
import games/pacing { Budget, Device, Frame, Grid }

fn main() {
  // Ten seconds of a light scene, and ten of one that's too heavy for 60 Hz at full resolution.
  menu = List.filled(600, Frame { cpu_us: 2_000, gpu_us: 6_000 })
  battle = List.filled(600, Frame { cpu_us: 5_000, gpu_us: 20_000 })
  device = Device { refresh_millihertz: 60_000, feedback_delay_us: 25_000 }
  rules = Grid { queue: [1, 2], drop_above: [65, 95], drop_step: [1, 4] }.rules()
  budget = Budget { most_repeats_per_1000: 10, most_pulsing_per_1000: 20, longest_delay_us: 35_000 }

  outcome = pacing.try_budget([menu, battle], device, rules, budget, ties: :drop)
  best = outcome.shortlist.first() else {
    Console.print("No rule will do. For each trace, this many meet it: {outcome.rules_meeting}")
    return
  }

  score = outcome.scores[best]
  delay = score.average_delay_ms(device).to_fixed(1)
  sharpness = score.average_sharpness().to_fixed(2)
  Console.print("Ship {rules[best]}")
  Console.print("{score.repeats} repeats, {delay} ms, sharpness {sharpness}")
  Console.print("Pulsing: {score.pulsing}")
}
```

**Leave room for graphics work that doesn't shrink.** A trace can't say how much of it is fixed, so
the replay shrinks it all with the picture. That flatters low resolutions in a game with fixed work,
and the shortlist's first rule may have nothing to spare. On ten minutes of frames with 5 ms of
processor work and 20 ms of graphics work, with the demo's settings and `ties: :drop`, that rule has 3
repeats. If 2 of those 20 ms were fixed, it would have 363, and be over budget.

Later rules on the shortlist are no sharper, and may have fewer repeats or less delay. If it's empty:
1. Look at `rules_meeting`, which has a count for each trace. A zero is a capture that none of these
   rules can save, so mend that scene, widen the grid or loosen the budget.
2. Look at `breaches[at]` for a rule that you'd hoped for. Its `trace` is the first on which the rule
   breaks a limit, and `broken` has a flag for each limit that it breaks there.
3. Call `timeline` with that trace and rule, to see what happens frame by frame.

Each trace is judged by itself, with no further rounding. A figure that's exactly at its limit meets
it, and any limit may be left out.

| A Budget's field | What it limits |
|-|-|
| `most_repeats_per_1000` | Repeats for each 1,000 frames |
| `most_pulsing_per_1000` | Pulsing for each 1,000 frames |
| `longest_delay_us` | The average delay, in microseconds |
| `lowest_sharpness_percent` | The average sharpness |

## Ignoring advantages too small to see
Any advantage keeps a rule on a list, however small it is. To count only those that a player might
notice, give either trial a step for each measure:

```stet fragment
steps = pacing.Steps { repeats_per_1000: 1, delay_us: 1_000, sharpness_percent: 1 }
outcome = pacing.try_budget(traces, device, rules, budget, ties: :round(steps))
```

The three figures are repeats for each 1,000 frames, average delay in microseconds and average
sharpness in percent. Each is worked out exactly from a rule's totals over all the traces, and then
rounded down to a multiple of its step. A step is a whole number of at least 1, and a measure with no
step stays exact. In the demo, these steps cut the kept rules from 198 to 56, and the shortlist from
43 to 14.

| `ties` | A rule is beaten when another is |
|-|-|
| `:keep`, the default | Better on all three measures |
| `:drop` | Better on one, and no worse on the other two |
| `:round(steps)` | Better on one and no worse on the other two, either on the three rounded figures or on the three exact ones |

- Steps only change which rules are on the two lists. Scores, a budget's limits and the shortlist's
  order stay exact. The shortlist's first rule may no longer be the sharpest within budget, but it
  falls short by less than a step.
- A step isn't a margin. With a step of 1, 95.9% ties with 95.0%, but 95.0% is better than 94.9%.
- Steps never put a rule on a list that `:drop` would leave off it.
- Pulsing has no part in which rule beats which. So a rule that pulses can push out a steady one that
  scores almost the same. A limit on pulsing prevents that on the shortlist, since a rule that breaks
  the limit pushes out no other there.

## The calls
| Call | What it does |
|-|-|
| `try_rules(traces, device, rules)` | Returns each rule's total score over the traces, and the indexes of the kept rules. A rule is dropped only if another is better on all three measures. With `ties: :drop`, better on one and no worse on the others is enough, which leaves far fewer. With `ties: :round(steps)`, it's also enough on the rounded figures. |
| `try_budget(traces, device, rules, budget)` | Returns the same `scores` and `kept`, and also `shortlist`, `breaches` and `rules_meeting`. The shortlist has the rules within budget that no other rule within budget beats, so it may have some that aren't kept. The sharpest comes first, and then it goes by repeats, delay, pulsing and the order given. It takes `ties` too. |
| `Grid { … }.rules()` | Makes a rule from each combination of the values that you list. |
| `timeline(frames, device, rule)` | Returns each frame's times and scale under one rule, to show why it scored as it did. |
| `frame_at(timings, refresh)` | Says which frame of a timeline a refresh shows. |

The demo tries 5,184 rules on a made-up game, or on CSV files with the columns `cpu_us` and `gpu_us`.
It prints the kept rules, and then the shortlist under a sample budget, with the steps above:

    stet build demo/main.stet -o tmp/demo
    tmp/demo [TRACE.csv …]

## How a frame is replayed
1. It starts when the processor is free and the rule's queue has room. It reads input then, and takes
   the scale that the rule wants. A scale is the picture's width and height in 64ths.
2. The processor works on it, and then the graphics processor, each on one frame at a time. A trace
   gives graphics time at full resolution, and it shrinks with the number of pixels.
3. It appears at the first free refresh that it's ready for. A refresh with no new frame is a repeat.
4. The rule gets a report of its graphics time, and of whether it missed its refresh,
   `feedback_delay_us` after it's drawn.

A frame's delay runs from its start to its appearance, and its sharpness is its scale over 64. Times
are rounded up to ticks, of which a refresh has 16,384. So work that would only just fit a refresh
may miss it.

*Pulsing* adds up the rises in scale from one frame to the next in the same trace, in 64ths. Traces
start at full scale, so each rise undoes a drop, and a rule that drops and stays down has none. It
has no part in which rule beats which.

| A Rule's field | Default | Meaning |
|-|-|-|
| `queue` | 2 | How many frames may have been started but not yet shown, from 1 to 4 |
| `lowest` | 32 | The lowest scale |
| `smoothing` | 0 | Each report moves the *load* 1/2^smoothing of the way to its graphics time. It's rounded down to a tick, so at 8 it can settle 1.6% of a refresh too low |
| `drop_above`, `drop_step` | 95, 4 | Drop by the step when the load is above this percentage of a refresh |
| `miss_step` | 8 | Drop by this when a frame missed its refresh |
| `raise_below`, `raise_step`, `patience` | 80, 1, 8 | Rise by the step after this many reports in a row that leave the load below this percentage |

A drop counts down from the reported frame's scale, and not from the current one, so late reports of
one overload don't add up. If both drops apply, the larger is taken. A report that calls for a drop
restarts the wait to rise, even if the load is light.

## Speed
bench/library.stet tries a grid of 34,992 rules on 750,000 frames in one call. On an AMD EPYC with
AVX-512, where AVX2 alone takes about twice as long:

| | One core | Four cores | Peak memory on four, with 9 MB of input |
|-|-|-|-|
| 40 traces of up to ten minutes | 1.0 s | 0.3 s | 22 MB |
| 2,500 clips of five seconds | 1.3 s | 0.35 s | 22 MB |
| The 40 traces, with a budget | 2.0 s | 0.55 s | 35 MB |
| The 2,500 clips, with a budget | 3.2 s | 1.0 s | 45 MB |

The plain version would take about eight minutes on one core. The speed comes from three things:
- **Rules run 64 at a time in SIMD lanes, on every core.** Pass all your traces in one call, so that
  the cores can divide them.
- **Rules that act alike share a replay.** While no frame misses, for instance, `miss_step` makes no
  difference, so only about one rule in six is replayed at a time. That needs rules that mostly form
  a grid, in any order. Unrelated rules take about five times as long.
- **Ordinary frames use 16-bit lanes.** Those have at most a refresh of processor work, and under four
  refreshes of work in all. With a queue of 4, their `cpu_us` also has to be above zero. A trace
  that often has others takes about four times as long.

A few pauses in processor work, such as a suspend or a breakpoint leaves, cost next to nothing,
however long they are. But two things that no working console has give a trace the plain version,
which has the same scores and is hundreds of times slower:
- A frame with more than 8,191 refreshes of graphics work. That's 136 s at 60 Hz, or 34 s at 240 Hz.
- Feedback that takes more than 60 refreshes. That's a second at 60 Hz, or 250 ms at 240 Hz.

With a budget, each trace is replayed a second time, by itself, and its scores are dropped as soon as
they're judged. So memory doesn't grow with rules times traces. Judging costs the same for a trace of
any length, so clips of half a second take about ten times as long as they do without a budget.

To read the fast version, start at core/fast.stet, and go on to sheet.stet and replay.stet.
`stet doc FILE --code` prints a file without its claims and proofs.

## What's proved
All of this is about the replay that's described above, in which times are rounded up to ticks. With
exact times, a rule could score differently. It's also only tested that a call ends and doesn't panic.

For `timeline` and `frame_at`, which are the *plain version* and replay one rule without SIMD:
- From the first frame's appearance on, every refresh shows exactly one frame.
- Frames appear in order, and never before their work is done. Each takes the first free refresh that
  it's ready for, and the queue never holds more than the rule allows.
- Rounding to ticks never makes a frame's work or its feedback quicker than the time that you gave.
- A frame starts as soon as the processor is free and the queue has room, and its graphics work
  starts as soon as it can.
- A frame's scale is the rule's answer to just those reports that had arrived when the frame started.
  It's never below the rule's lowest.
- A rule answers a report as the table of its fields and the paragraph under it say. It only lowers
  the scale for a miss or a heavy load, and only raises it for a light load.
- Under a steady graphics time, the load settles at that time, or less than a 64th of a refresh below.

For `try_rules`:
- Each rule's score is exactly the total over its timelines, one for each trace, whatever other rules
  are tried with it. So the points above hold for what it counts.
- Its repeats are the refreshes that show no new frame, between a trace's first frame and its last.
  The wait for the first frame isn't one. Its delay and scale are the sums over the frames, and its
  pulsing is the sum of the rises from each frame's scale to the next's.
- A rule is kept if and only if no other beats it, as the table of `ties` says. The kept rules are
  listed once each, in the order given. No kept rule is ever worse than another on all three measures.
- With steps, for each rule that's dropped, there's a kept one that's no worse on any rounded figure.
  Each rule that's kept would be kept with `ties: :drop` too.
- It fails only if there are no traces, one is empty or too long, or a total won't fit in 64 bits.
  It always fails then, and gives a true reason. A trace is too long if its work, with a refresh more
  for each frame, comes to over 2^42 refreshes.

For `try_budget`:
- Its scores and kept rules are those of `try_rules`. It fails just when that does, for a true reason.
- A shortlisted rule's timeline breaks no limit on any trace. Each limit is on a whole trace's
  average, so a single frame or a short stretch may be far worse.
- A rule within budget is on the shortlist if and only if no other within budget beats it. The
  shortlist has each once, in the order that's given under "The calls".
- With steps, for each rule within budget, the shortlist has one that's no worse on any rounded
  figure. Each rule on it would be shortlisted with `ties: :drop` too.
- A rule has a breach just when it isn't within budget. The breach gives the first trace on which it
  breaks a limit, and just the limits that it breaks there.
- Each count in `rules_meeting` is the number of rules that meet the budget on that trace.
- No choice about ties changes a score, a breach, one of those counts or whether a trial fails.

For both trials:
- A trace only falls back to the plain version for one of the two reasons under "Speed", or if the
  traces together are longer than one may be.

The claims are in pacing.stet, proved.stet, core/plain.stet, core/rule.stet and core/fast.stet, and
core/budget.stet and core/verdicts.stet define their terms for a budget. core/front.stet and
core/figures.stet do that for beating and steps. Both versions are proved to follow one description
of a replay, which is core/course.stet. The rest of the argument is in core/proofs/:

| Files | What they show |
|-|-|
| wide_lane, narrow_lane | What one lane does, in exact numbers, which the vector code is proved to equal |
| wide_course, narrow_course, timing | What a lane's state means, and that a stretch keeps it on course |
| widths, leading | That a state means the same in both widths, and how the narrow lanes start |
| sharing, job | When two rules may share a replay |
| pauses | That cutting a long pause short only moves the rest of a timeline up |
| trip | That each cell of a sheet stays on its own rule's course |

## What's checked at run time
The proofs don't follow the arithmetic that lays a grid's rules out in sheets. Instead every call
checks that each rule's cell holds that rule, and that each link leads to the intended cell, which is
an earlier one whose lowest scale is no higher. Indexes and sums that aren't proved safe are checked
too, such as the 16-bit running totals, and that a rounded figure fits in 64 bits. A bug there would
be a panic, and not a wrong score.

## What's only tested
- That the calls end and never panic, and which reason a trial gives when both are true. The
  tests compare them with the plain version on generated traces with ties, hitches and pauses,
  under generated rules and grids. The plain version is compared with a separate model that has a
  clock and real queues.
- That rules really do share replays, and that ordinary frames get the narrow lanes. The proofs say
  nothing about time or memory. test/pauses.sh times both trials with long pauses, and memory is only
  measured by hand.
- The built vector code, with and without AVX-512, which the scripts in test/ run at full size.
  test/digests.txt has the answers, and slow/digests.sh works those out from the plain version alone.
  Run that with `renew` when a score is meant to change. test/odd_loads.sh compares the two
  versions on drawn loads, which include grids that take many sheets.
- The averages that a `Score` works out as floats, `Grid`, and the demo.
