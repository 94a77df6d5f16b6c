# Reviews

## 2027-01-09, at 8a2866d: no bug found
Tried, with built programs:
- 5,000 drawn budget trials from another project, with and without AVX-512, against a separate model
  that compares figures as fractions. They had all three choices about ties, limits and steps taken
  from a known score and rounded either way, repeated rules and traces, and frames and feedback at
  the limits of the lanes. Every score, list, breach and count agreed. So did 8,000 new seeds of
  bench/odd_loads.stet.
- No traces, an empty trace, no rules, the longest frames at the highest rate, totals that overflow,
  32 calls at once, and the README's example.
- Two million equal or unrelated rules, very tall and very wide grids, a million clips, and a trace
  of 24 hours. Each took about two seconds or less, whatever the choice about ties. The README's times
  and memory for four cores were met.
- The demo on CSV files with a byte order mark, CR LF, extra or repeated columns, stray quotes, a cut
  row, odd names and ten million rows, and through a link and a pipe. It read each, or said why not.

### For the owner to decide
The docs name each of these, so none is a bug, but each could hurt a user. The worst is first.
1. **The demo's steps can make both lists several times longer.** Give it 18,000 frames of
   `4000,9000`, with frames 9,000 to 9,029 changed to `4000,18000`. It keeps 780 rules and shortlists
   780, where `ties: :drop` gives 118 and 94. Of the 780 kept, 724 are worse than another on some
   exact measure and better on none, and a rule with 16 repeats heads the shortlist though others
   have 4. That follows the ticket's definition but not its aim. The README blames steps that are
   "too coarse", yet the steps for repeats and sharpness here are the finest allowed. Should rules
   that round alike be compared as `:drop` does? This bears on the open question in NOTES.md, since
   the ticket's words alone would keep 1,072.
2. **Work that only just fits a refresh can miss every time.** At 50 Hz, under
   `Rule { queue: 1, lowest: 64 }`, 600 frames of 4 ms and then 16 ms give 599 repeats, where exact
   times give none. The default rule with that queue gets 10 repeats and blurs the picture, and does
   the same at 60 Hz on frames of 4,000 and 12,666 microseconds.
3. **Heavy smoothing can miss a steady overload.** At 62.5 Hz, on 100,000 frames of 1,000 and 16,160
   microseconds, `Rule { smoothing: 8, drop_above: 100, miss_step: 0 }` never drops, and has 1,052
   repeats. With `smoothing: 7` it has 6.
4. **One long pause slows a trial by 300 times, with no warning.** On ten minutes at 240 Hz, the
   benchmark's 34,992 rules take `try_budget` 0.14 s if one frame lasts 30 s, and 43 s if it lasts 35 s.
5. **A hitch in a trace's first frame causes no repeats.** At 62.5 Hz with a queue of 1, a clip of 600
   light frames meets a limit of 0 repeats if its first frame takes 2 s. If its second does, it has
   125. So where a capture is cut into clips can change a verdict.

## 2027-01-09, at 0746160: no bug found
This looked where the review above didn't. Tried:
- Other builds of bench/odd_loads.stet, on about 1,300 new seeds: development, debug, `--min`, a small
  stack, one and three cores, and Wasm. All agreed, as did six seeds in JavaScript, which is far
  slower. Node 22's own WASI host crashed once, but not with `--no-turbo-fast-api-calls`, and a
  hand-written host didn't either. ARM, Mac and Windows weren't tried, for lack of their runtimes.
- The README's example in another project, through `stet run`, `stet test` and `stet release`.
- Trials that were canceled, stopped by a limit on time or memory and then run again, or called
  inside a parallel loop. Each gave the usual answer, or reported the stop.
- A patience of up to 65,535 on 400,000 frames, in both widths of lane. Also 35,000 rules on a hitch
  every 2 to 100 frames, on one-frame clips, and on one long trace among 2,000 short ones. Sampled
  scores matched their timelines. A budget on 100,000 clips under 5,184 rules took 24 MB.
- Reading the unproved guards in core/ for an input that could break one. I found none.
- The demo on thousands separators, decimals, empty cells, a second header, a line break in a quoted
  cell and a name that isn't UTF-8. It read each, or said why not.

### For the owner to decide
These too are named in the docs, so none is a bug. The worst is first. Unless it says otherwise, each
has the demo's device (60 Hz, with 25 ms of feedback delay) and ten minutes of play (36,000 frames).
1. **Short clips can pass a rule that stutters in real play,** as each starts with an empty queue. On
   frames of 5 ms and 17 ms, `Rule { drop_above: 105, miss_step: 0 }` has 1,000 repeats. On the same
   frames in clips of 30 it has none, and is shortlisted under a limit of 0. With the demo's grid and
   budget and `ties: :drop`, 258 of the 432 rules that those clips shortlist are out on the whole
   trace. The README gives times for such clips, and doesn't warn of this.
2. **A five-second freeze meets the demo's budget,** since limits are on averages. On frames of 4 ms
   and 9 ms, with 5 s of processor work in the middle one, `Rule {}` has 299 repeats in a row and is
   shortlisted. No breach or count in `rules_meeting` points to that capture.
3. **The demo still does what the ticket complains of,** since a step isn't a margin. Run with no
   files, its shortlist is headed by a rule with 112 repeats, for being half a percent sharper than
   one with 50 (96.06% and 95.56%).
4. **With no limit on pulsing, a rule that pulses can push out a steady one.** Take frames of 5 ms
   and 20 ms, the demo's grid and steps, and only its limits on repeats and delay. The first rule has
   2 repeats, 90.79% sharpness and a pulsing of 15,144. One with 3 repeats, 90.63% and no pulsing is
   left off, though they round alike. This bears on the open question in NOTES.md.
5. **The first rule may have no room for graphics work that doesn't shrink.** On those frames, with
   the demo's whole budget and `ties: :drop`, it has 3 repeats. In a separate model, which gives 3
   too, it has 363 and is over budget once 2 of the 20 ms are fixed. Only NOTES.md names this gap.
6. **Slow feedback is a second way to take minutes, with no warning.** On 144,000 frames at 240 Hz,
   the benchmark's grid takes `try_budget` 1.8 s with 250 ms of feedback delay, and 76 s with 251 ms.
   The README's advice to split the capture doesn't help here.
