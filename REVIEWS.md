# Reviews

## 2027-01-09, at 8a2866d: no bug found
Tried, with built programs:
- 5,000 drawn budget trials from another project, with and without AVX-512, against a separate model
  that compares figures as fractions. They had all three choices about ties, limits and steps taken
  from a known score and rounded either way, repeated rules and traces, and frames and feedback at
  the limits of the lanes. Every score, list, breach and count agreed. So did 8,000 new seeds of
  bench/odd_loads.stet.
- No traces, an empty trace, no rules, the longest frames at the highest rate, totals that overflow,
  32 calls at once, and the README's example.
- Two million equal or unrelated rules, very tall and very wide grids, a million clips, and a trace
  of 24 hours. Each took about two seconds or less, whatever the choice about ties. The README's times
  and memory for four cores were met.
- The demo on CSV files with a byte order mark, CR LF, extra or repeated columns, stray quotes, a cut
  row, odd names and ten million rows, and through a link and a pipe. It read each, or said why not.

### For the owner to decide
The docs name each of these, so none is a bug, but each could hurt a user. The worst is first.
1. **The demo's steps can make both lists several times longer.** Give it 18,000 frames of
   `4000,9000`, with frames 9,000 to 9,029 changed to `4000,18000`. It keeps 780 rules and shortlists
   780, where `ties: :drop` gives 118 and 94. Of the 780 kept, 724 are worse than another on some
   exact measure and better on none, and a rule with 16 repeats heads the shortlist though others
   have 4. That follows the ticket's definition but not its aim. The README blames steps that are
   "too coarse", yet the steps for repeats and sharpness here are the finest allowed. Should rules
   that round alike be compared as `:drop` does? This bears on the open question in NOTES.md, since
   the ticket's words alone would keep 1,072.
2. **Work that only just fits a refresh can miss every time.** At 50 Hz, under
   `Rule { queue: 1, lowest: 64 }`, 600 frames of 4 ms and then 16 ms give 599 repeats, where exact
   times give none. The default rule with that queue gets 10 repeats and blurs the picture, and does
   the same at 60 Hz on frames of 4,000 and 12,666 microseconds.
3. **Heavy smoothing can miss a steady overload.** At 62.5 Hz, on 100,000 frames of 1,000 and 16,160
   microseconds, `Rule { smoothing: 8, drop_above: 100, miss_step: 0 }` never drops, and has 1,052
   repeats. With `smoothing: 7` it has 6.
4. **One long pause slows a trial by 300 times, with no warning.** On ten minutes at 240 Hz, the
   benchmark's 34,992 rules take `try_budget` 0.14 s if one frame lasts 30 s, and 43 s if it lasts 35 s.
5. **A hitch in a trace's first frame causes no repeats.** At 62.5 Hz with a queue of 1, a clip of 600
   light frames meets a limit of 0 repeats if its first frame takes 2 s. If its second does, it has
   125. So where a capture is cut into clips can change a verdict.
