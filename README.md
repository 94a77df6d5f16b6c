# pacing
When a game struggles, a console lowers the picture's resolution, and a poor rule for doing that
makes the picture stutter, lag or pulse. This Stet package helps you choose a good one. You give it
captures of real play, and it replays them under thousands of rules, scores each rule, and
shortlists those that meet your limits.

These are the words that it uses:
- A *trace* is a capture. It gives the processor work and the graphics work of each frame.
- A *scale* is the picture's width and height in 64ths, so 64 is full resolution.
- A *rule* says when to lower the scale and when to raise it, and how many frames may be under way.
- A *repeat* is a refresh of the display that has no new frame to show. A player sees a stutter.
- A frame's *delay* runs from its start, when it reads input, to its appearance.
- A frame's *sharpness* is its scale over 64.
- *Pulsing* adds up the rises in scale from one frame to the next.
- A *trial* is one call that replays your traces under your rules.

Repeats, delay and sharpness are the three *measures*. A trial *keeps* the rules that no other beats
on all three.

## From traces to one rule
Make a project, and add this package to it:

    stet new trials tool empty
    cd trials
    stet add PATH/TO/THIS/FOLDER games/pacing

Put this in src/main.stet. It gives `try_budget` two traces, a grid of eight rules, and a *budget*,
which has the limits that a rule must meet on every trace. The first rule on the *shortlist* that
comes back is the sharpest that meets them.

```stet
import games/pacing { Budget, Device, Frame, Grid }

fn main() {
  // Ten seconds of a light scene, and ten of one that's too heavy for 60 Hz at full resolution.
  menu = List.filled(600, Frame { cpu_us: 2_000, gpu_us: 6_000 })
  battle = List.filled(600, Frame { cpu_us: 5_000, gpu_us: 20_000 })
  device = Device { refresh_millihertz: 60_000, feedback_delay_us: 25_000 }
  rules = Grid { queue: [1, 2], drop_above: [65, 95], drop_step: [1, 4] }.rules()
  budget = Budget { most_repeats_per_1000: 10, most_pulsing_per_1000: 20, longest_delay_us: 35_000 }

  outcome = pacing.try_budget([menu, battle], device, rules, budget, ties: :drop)
  best = outcome.shortlist.first() else {
    Console.print("No rule will do. For each trace, this many meet it: {outcome.rules_meeting}")
    return
  }

  score = outcome.scores[best]
  delay = score.average_delay_ms(device).to_fixed(1)
  sharpness = score.average_sharpness().to_fixed(2)
  Console.print("Ship {rules[best]}")
  Console.print("Repeats: {score.repeats}, pulsing: {score.pulsing}")
  Console.print("Delay: {delay} ms, sharpness: {sharpness}")
}
```

`stet run` then prints:

```text
Ship Rule { queue: 2, lowest: 32, smoothing: 0, drop_above: 95, drop_step: 1, miss_step: 8, raise_below: 80, raise_step: 1, patience: 8 }
Repeats: 1, pulsing: 0
Delay: 33.4 ms, sharpness: 0.94
```

That's the default rule, except that it drops by one 64th at a time. `ties: :drop` leaves out any
rule that's worse than another on one measure and better on none.

### The budget and the shortlist
Each trace is judged by itself, with no further rounding. A figure that's exactly at its limit meets
it, and any limit may be left out.

| A Budget's field | What it limits |
|-|-|
| `most_repeats_per_1000` | Repeats for each 1,000 frames |
| `most_pulsing_per_1000` | Pulsing for each 1,000 frames |
| `longest_delay_us` | The average delay, in microseconds |
| `lowest_sharpness_percent` | The average sharpness |

Later rules on the shortlist are no sharper, and may have fewer repeats or less delay. If it's empty:
1. Look at `rules_meeting`, which has a count for each trace. A zero is a capture that none of these
   rules can save, so mend that scene, widen the grid or loosen the budget.
2. Look at `breaches[at]` for a rule that you'd hoped for. Its `trace` is the first on which the rule
   breaks a limit, and `broken` has a flag for each limit that it breaks there.
3. Call `timeline` with that trace and rule, to see what happens frame by frame.

### The demo
The demo tries 5,184 rules on a made-up game, or on your own CSV files with the columns `cpu_us` and
`gpu_us`. It prints the kept rules, and then the shortlist under a sample budget. Run it from this
package's folder:

    stet build demo/main.stet -o tmp/demo
    tmp/demo [TRACE.csv …]

## Before you trust a result
**Pass whole captures, and don't cut them into clips.** The package can't know that two traces were
once one, so each starts afresh, with an empty queue and at full scale. That hides stutters in two
ways:
- A rule can fall behind too slowly to show in a short clip. One that has 1,000 repeats on a
  ten-minute capture has none on the same frames in half-second clips, so clips can shortlist a rule
  that's over budget in real play.
- A hitch on a trace's first frame causes no repeats, even if it lasts two seconds, since there's no
  frame yet to repeat. It only adds to the delay.

**Leave room for graphics work that doesn't shrink.** A trace can't say how much of it is fixed, so
the replay shrinks it all with the picture. That flatters low resolutions in a game with fixed work,
and the shortlist's first rule may have nothing to spare. On ten minutes of frames with 5 ms of
processor work and 20 ms of graphics work, with the demo's settings and `ties: :drop`, that rule has 3
repeats. If 2 of those 20 ms were fixed, it would have 363, and be over budget.

**A limit is on a whole trace's average.** A single frame or a short stretch may be far worse, so a
freeze in a long capture can still meet your budget.

**Times are rounded up to ticks,** of which a refresh has 16,384. So work that would only just fit a
refresh may miss it. At 50 Hz with a queue of 1, frames with 4 ms of processor work and 16 ms of
graphics work all miss, though those with 5 ms and 15 ms don't.

**Heavy smoothing can hide a slight overload.** A rule's running average of graphics time is rounded
down to a tick, so with `smoothing: 8` it can settle 1.6% of a refresh too low. With
`drop_above: 100` too, the rule never finds a steady 101% heavy.

## How a frame is replayed
A rule goes by the *load*, which is a running average of graphics time. It starts each trace at full
scale, with an empty queue and a load of zero. Each frame then goes through four stages:
1. It starts when the processor is free and the rule's queue has room. It reads input then, and takes
   the scale that the rule wants.
2. The processor works on it, and then the graphics processor, each on one frame at a time. A trace
   gives graphics time at full resolution, and it shrinks with the number of pixels.
3. It appears at the first free refresh that it's ready for. A refresh with no new frame is a repeat.
4. The rule gets a report of its graphics time, and of whether it missed its refresh,
   `feedback_delay_us` after it's drawn.

Repeats are counted from the first frame's appearance to the last's. The wait for the first frame
counts toward its delay, but it's neither a repeat nor a miss.

Pulsing is counted in 64ths, within each trace, and only on the scales that frames really get. Traces
start at full scale, so each rise undoes a drop, and a rule that drops and stays down has none.

| A Rule's field | Default | Meaning |
|-|-|-|
| `queue` | 2 | How many frames may have been started but not yet shown, from 1 to 4 |
| `lowest` | 32 | The lowest scale |
| `smoothing` | 0 | Each report moves the load 1/2^smoothing of the way to that frame's graphics time, rounded down to a tick |
| `drop_above`, `drop_step` | 95, 4 | Drop by the step when the load is above this percentage of a refresh |
| `miss_step` | 8 | Drop by this when a frame missed its refresh |
| `raise_below`, `raise_step`, `patience` | 80, 1, 8 | Rise by the step after this many reports in a row that leave the load below this percentage |

A drop counts down from the reported frame's scale, and not from the current one, so late reports of
one overload don't add up. If both drops apply, the larger is taken. A report that calls for a drop
restarts the wait to rise, even if the load is light.

## When one rule beats another
Both `try_budget` and the simpler `try_rules` take `ties`. It decides what it takes to beat a rule,
and so which rules are kept and which are shortlisted. Pulsing never has a part in that.

| `ties` | A rule is beaten when another is |
|-|-|
| `:keep`, the default | Better on all three measures |
| `:drop` | Better on one, and no worse on the other two |
| `:round(steps)` | Better on one and no worse on the other two, either on the three rounded figures or on the three exact ones |

With the first two choices, any advantage keeps a rule on a list, however small it is. To count only
those that a player might notice, give a *step* for each measure:

```stet fragment
steps = pacing.Steps { repeats_per_1000: 1, delay_us: 1_000, sharpness_percent: 1 }
outcome = pacing.try_budget(traces, device, rules, budget, ties: :round(steps))
```

The three figures are repeats for each 1,000 frames, average delay in microseconds and average
sharpness in percent. Each is worked out exactly from a rule's totals over all the traces, and then
rounded down to a multiple of its step. A step is a whole number of at least 1, and a measure with no
step stays exact. The demo uses these steps, and says so. They cut its kept rules from 198 to 56, and
its shortlist from 43 to 14.

- Steps only change which rules are on the two lists. Scores, a budget's limits and the shortlist's
  order stay exact. The shortlist's first rule may no longer be the sharpest within budget, but it
  falls short by less than a step.
- A step isn't a margin. With a step of 1, 95.9% ties with 95.0%, but 95.0% is better than 94.9%.
- Steps never put a rule on a list that `:drop` would leave off it.
- Since pulsing isn't a measure, a rule that pulses can push out a steady one that scores almost the
  same. A limit on pulsing prevents that on the shortlist, since a rule that breaks the limit pushes
  out no other there.

## The calls
| Call | What it does |
|-|-|
| `try_rules(traces, device, rules)` | Returns `scores`, which has each rule's total over the traces, and `kept`, which has the indexes of the kept rules. It takes `ties` too. |
| `try_budget(traces, device, rules, budget)` | Returns the same `scores` and `kept`, and also `shortlist`, `breaches` and `rules_meeting`. The shortlist has the rules within budget that no other rule within budget beats, so it may have some that aren't kept. The sharpest comes first, and then it goes by repeats, delay, pulsing and the order given. It takes `ties` too. |
| `Grid { … }.rules()` | Makes a rule from each combination of the values that you list. |
| `timeline(frames, device, rule)` | Returns each frame's times and scale under one rule, to show why it scored as it did. |
| `frame_at(timings, refresh)` | Says which frame of a timeline a refresh shows. |

A trial fails with `:no_frames` if there are no traces or one is empty. It fails with `:too_long` if
a total won't fit in 64 bits, or if a trace's work, with a refresh more for each frame, comes to over
2^42 refreshes. Having no rules isn't a failure.

## Speed
bench/library.stet tries a grid of 34,992 rules on 750,000 frames in one call. On an AMD EPYC with
AVX-512, where AVX2 alone takes about twice as long:

| | One core | Four cores | Peak memory on four, with 9 MB of input |
|-|-|-|-|
| 40 traces of up to ten minutes | 1.0 s | 0.3 s | 22 MB |
| 2,500 clips of five seconds | 1.3 s | 0.35 s | 22 MB |
| The 40 traces, with a budget | 2.0 s | 0.55 s | 35 MB |
| The 2,500 clips, with a budget | 3.2 s | 1.0 s | 45 MB |

`timeline` and `frame_at` are the *plain version*, which replays one rule without SIMD. It would take
about eight minutes on one core. The trials' speed comes from three things:
- **Rules run 64 at a time in SIMD lanes, on every core.** Pass all your traces in one call, so that
  the cores can divide them.
- **Rules that act alike share a replay.** While no frame misses, for instance, `miss_step` makes no
  difference, so only about one rule in six is replayed at a time. That needs rules that mostly form
  a grid, in any order. Unrelated rules take about five times as long.
- **Ordinary frames use 16-bit lanes.** Those have at most a refresh of processor work, and under four
  refreshes of work in all. With a queue of 4, their `cpu_us` also has to be above zero. A trace
  that often has others takes about four times as long.

A few pauses in processor work, such as a suspend or a breakpoint leaves, cost next to nothing,
however long they are. But two things that no working console has give a trace the plain version,
which has the same scores and is hundreds of times slower:
- A frame with more than 8,191 refreshes of graphics work. That's 136 s at 60 Hz, or 34 s at 240 Hz.
- Feedback that takes more than 60 refreshes. That's a second at 60 Hz, or 250 ms at 240 Hz.

With a budget, each trace is replayed a second time, by itself, and its scores are dropped as soon as
they're judged. So memory doesn't grow with rules times traces. Judging costs the same for a trace of
any length, so clips of half a second take about ten times as long as they do without a budget.

## What's proved
All of this is about the replay that's described above, in which times are rounded up to ticks. With
exact times, a rule could score differently. It's also only tested that a call ends and doesn't panic.

For `timeline` and `frame_at`:
- From the first frame's appearance on, every refresh shows exactly one frame.
- Frames appear in order, and never before their work is done. Each takes the first free refresh that
  it's ready for, and the queue never holds more than the rule allows.
- Rounding to ticks never makes a frame's work or its feedback quicker than the time that you gave.
- A frame starts as soon as the processor is free and the queue has room, and its graphics work
  starts as soon as it can.
- A frame's scale is the rule's answer to just those reports that had arrived when the frame started.
  It's never below the rule's lowest.
- A rule answers a report as the table of its fields and the paragraph under it say. It only lowers
  the scale for a miss or a heavy load, and only raises it for a light load.
- Under a steady graphics time, the load settles at that time, or less than a 64th of a refresh below.

For `try_rules`:
- Each rule's score is exactly the total over its timelines, one for each trace, whatever other rules
  are tried with it. So the points above hold for what it counts.
- Its repeats are the refreshes that show no new frame, between a trace's first frame and its last.
  The wait for the first frame isn't one. Its delay and scale are the sums over the frames, and its
  pulsing is the sum of the rises from each frame's scale to the next's.
- A rule is kept if and only if no other beats it, as the table of `ties` says. The kept rules are
  listed once each, in the order given. No kept rule is ever worse than another on all three measures.
- With steps, for each rule that's dropped, there's a kept one that's no worse on any rounded figure.
  Each rule that's kept would be kept with `ties: :drop` too.
- It fails only if there are no traces, one is empty or too long, or a total won't fit in 64 bits.
  It always fails then, and gives a true reason.

For `try_budget`:
- Its scores and kept rules are those of `try_rules`. It fails just when that does, for a true reason.
- A shortlisted rule's timeline breaks no limit on any trace. Each limit is on a whole trace's
  average, so a single frame or a short stretch may be far worse.
- A rule within budget is on the shortlist if and only if no other within budget beats it. The
  shortlist has each once, in the order that's given under "The calls".
- With steps, for each rule within budget, the shortlist has one that's no worse on any rounded
  figure. Each rule on it would be shortlisted with `ties: :drop` too.
- A rule has a breach just when it isn't within budget. The breach gives the first trace on which it
  breaks a limit, and just the limits that it breaks there.
- Each count in `rules_meeting` is the number of rules that meet the budget on that trace.
- No choice about ties changes a score, a breach, one of those counts or whether a trial fails.

For both trials:
- A trace only falls back to the plain version for one of the two reasons under "Speed", or if the
  traces together are longer than one may be.

## What's checked at run time
The proofs don't follow the arithmetic that lays a grid's rules out for the lanes. Instead every call
checks that each rule is in its own place, and that it can only share a replay with the intended
rule, which is an earlier one whose lowest scale is no higher. Indexes and sums that aren't proved
safe are checked too, such as the 16-bit running totals, and that a rounded figure fits in 64 bits. A
bug there would be a panic, and not a wrong score.

## What's only tested
- It's only tested that the calls end and never panic, and which reason a trial gives when both are
  true. The tests compare the trials with the plain version on generated traces with ties, hitches
  and pauses, under generated rules and grids. The plain version is compared with a separate model
  that has a clock and real queues.
- The proofs say nothing about time or memory. Tests check that rules really do share replays, that
  ordinary frames get the 16-bit lanes, and that long pauses don't slow a trial down. Memory is only
  measured by hand.
- The built vector code is tested at full size against the plain version, with and without AVX-512.
- The averages that a `Score` works out as floats, `Grid`, the demo and the example above are only
  tested.

## Working on the package
NOTES.md has the rules that a change must keep. Before you commit, run `stet prove --thorough` and
then `stet test --thorough --scripts`. `stet doc FILE --code` prints a file without its claims and
proofs.

| To read about | Start at |
|-|-|
| The public calls | pacing.stet |
| The plain version | core/plain.stet and core/rule.stet |
| The fast version | core/fast.stet, and then sheet.stet and replay.stet |
| What the lanes can hold | core/capacity.stet |
| Which rules are kept | core/beating.stet, and then front.stet and sweep.stet |
| Budgets | core/budget.stet, and then verdicts.stet and shortlist.stet |

The claims are in pacing.stet, proved.stet, core/plain.stet, core/rule.stet and core/fast.stet, and
core/budget.stet and core/verdicts.stet define their terms for a budget. core/beating.stet and
core/figures.stet do that for beating and steps. Both versions are proved to follow one description
of a replay, which is core/course.stet. The rest of the argument is in core/proofs/:

| Files | What they show |
|-|-|
| wide_lane, narrow_lane | What one lane does, in exact numbers, which the vector code is proved to equal |
| wide_course, narrow_course, timing | What a lane's state means, and that a stretch keeps it on course |
| widths, leading | That a state means the same in both widths, and how the narrow lanes start |
| sharing, job | When two rules may share a replay |
| pauses | That cutting a long pause short only moves the rest of a timeline up |
| trip | That each cell of a sheet stays on its own rule's course |
| front | That a list with steps has a stand-in for each rule that it leaves out |

A module's tests are beside it, and share the values in core/fixtures.tests and core/samples.tests.
bench/ has the benchmark, and checks/ has the programs that check the built code. These scripts run
them:

| Script | What it checks |
|-|-|
| test/full_size.sh | A sample of the scores for an hour of play matches the plain version's. |
| test/odd_loads.sh | The two versions agree on drawn loads, which include grids that take many sheets. |
| test/pauses.sh | Long pauses don't slow either trial down. |
| test/library.sh | The benchmark gives the answers in test/digests.txt. |
| slow/digests.sh | The plain version alone gives those answers. It takes minutes, so `stet test` leaves it out. Run it with `renew` when a score is meant to change. |
| test/demo.sh | The demo prints the right lists, and names a file that it can't use. |
| test/readme.sh | The example above prints what's shown. |
