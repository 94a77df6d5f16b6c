// Laws that span several of the package's calls. Users can't import this file.

import ./core/course { Trial }
import ./core/plain { is_showing, sums_of }
import ./core/score { Sums }
import ./pacing { Device, Frame, Rule, Ties }

// Once the first frame has appeared, every refresh shows exactly one frame.
pub fn one_frame_at(refresh: Int, frames: [Frame], device: Device, rule: Rule) -> ProofOnly<Bool> {
  claim if succeeds { result }

  timings = pacing.timeline(frames, device, rule)
  if refresh < timings[0].refresh { return proof_only(true) }
  shown = pacing.frame_at(timings, refresh) else return proof_only(false)
  proof_only(
    every at in 0..frames.size { is_showing(timings, at, refresh) == (at == shown) }
      and shown < frames.size
  )
}

// A rule's score is the total over its timelines, one for each trace. `sums_of` says what's
// counted.
pub fn adds_up_timelines(
  traces: [List<Frame>],
  device: Device,
  rules: [Rule],
  ties: Ties,
  at: Size,
) -> ProofOnly<Bool> {
  require at < rules.size
  claim if succeeds { result }

  spec trial = Trial.of(device, rules[at])
  spec var total = Sums {}
  for done, frames in traces {
    invariant total == trial.total(traces[..done])

    timings = pacing.timeline(frames, device, rules[at])
    spec total = total.plus(sums_of(timings))
    proof plain.adds_up(timings, trial.on(frames))
    proof unfold trial.score(frames)
  }

  outcome = pacing.try_rules(traces, device, rules, ties)
  proof_only(Sums.of(outcome.scores[at]) == total)
}

// The SIMD version's scores match the plain version's exactly.
pub fn matches_plain_scores(
  traces: [List<Frame>],
  device: Device,
  rules: [Rule],
  ties: Ties,
) -> Bool {
  claim if succeeds { result }

  pacing.try_rules(traces, device, rules, ties).scores == plain.scores(traces, device, rules)
}
