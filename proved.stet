// Laws that span several of the package's calls. Users can't import this file.

import ./core/budget { limits_broken }
import ./core/course { Setup }
import ./core/plain { is_showing, sums_of }
import ./core/score { Sums }
import ./core/trace { exact_ticks }
import ./pacing { Broken, Budget, Device, Frame, Rule, Steps, Ties, ticks_per_refresh }

// Once the first frame has appeared, every refresh shows exactly one frame.
pub fn one_frame_at(refresh: Int, frames: [Frame], device: Device, rule: Rule) -> ProofOnly<Bool> {
  claim if succeeds { result }

  timings = pacing.timeline(frames, device, rule)
  if refresh < timings[0].refresh { return proof_only(true) }
  shown = pacing.frame_at(timings, refresh) else return proof_only(false)
  proof_only(
    every at in 0..frames.size { is_showing(timings, at, refresh) == (at == shown) }
      and shown < frames.size
  )
}

// No refresh shows a frame before it has had the microseconds that its trace asks for. This and the
// next law are in the caller's units, so that they don't depend on how times become ticks.
pub fn never_shown_early(
  refresh: Int,
  frames: [Frame],
  device: Device,
  rule: Rule,
) -> ProofOnly<Bool> {
  claim if succeeds { result }

  timings = pacing.timeline(frames, device, rule)
  at = pacing.frame_at(timings, refresh) else return proof_only(true)
  (frame, timing) = (frames[at], timings[at])
  spec pixels = timing.report.scale * timing.report.scale

  // The timeline gives each piece of work its ticks, and those are never less than its time.
  proof rounds_up(frame.cpu_us, device)
  proof rounds_up(frame.gpu_us, device)
  proof_only(
    64 * 64 * ticks_to_billionths(refresh * ticks_per_refresh - timing.start)
      >= 64 * 64 * micros_to_billionths(frame.cpu_us, device)
        + pixels * micros_to_billionths(frame.gpu_us, device)
  )
}

// A rule never reads a report until `feedback_delay_us` after its frame was drawn.
pub fn never_read_early(frames: [Frame], device: Device, rule: Rule) -> ProofOnly<Bool> {
  claim if succeeds { result }

  timings = pacing.timeline(frames, device, rule)
  proof_only(
    every timing in timings {
      every reported in timings[..timing.reports_read] {
        ticks_to_billionths(timing.start - reported.gpu_done)
          >= micros_to_billionths(device.feedback_delay_us, device)
      }
    }
  )
}

// These count in billionths of a tick, which measure both ticks and microseconds exactly.
spec fn ticks_to_billionths(ticks: Int) -> Int { ticks * 1_000_000_000 }

spec fn micros_to_billionths(micros: Int, device: Device) -> Int {
  micros * Int(device.refresh_millihertz) * ticks_per_refresh
}

proof fn rounds_up(micros: u32, device: Device) {
  claim ticks_to_billionths(exact_ticks(micros, device)) >= micros_to_billionths(micros, device)
}

// A rule's score is the total over its timelines, one for each trace. `sums_of` says what's
// counted.
pub fn adds_up_timelines(
  traces: [List<Frame>],
  device: Device,
  rules: [Rule],
  ties: Ties,
  at: Size,
) -> ProofOnly<Bool> {
  require at < rules.size
  claim if succeeds { result }

  spec setup = Setup.of(device, rules[at])
  spec var total = Sums {}
  for done, frames in traces {
    invariant total == setup.total(traces[..done])

    timings = pacing.timeline(frames, device, rules[at])
    spec total = total.plus(sums_of(timings))
    proof plain.adds_up(timings, setup.on(frames))
    proof unfold setup.score(frames)
  }

  outcome = pacing.try_rules(traces, device, rules, ties)
  proof_only(Sums.of(outcome.scores[at]) == total)
}

// The SIMD version's scores match the plain version's exactly.
pub fn matches_plain_scores(
  traces: [List<Frame>],
  device: Device,
  rules: [Rule],
  ties: Ties,
) -> Bool {
  claim if succeeds { result }

  pacing.try_rules(traces, device, rules, ties).scores == plain.scores(traces, device, rules)
}

// A budget changes no score and no kept rule.
pub fn budget_changes_nothing(
  traces: [List<Frame>],
  device: Device,
  rules: [Rule],
  budget: Budget,
  ties: Ties,
) -> Bool {
  claim if succeeds { result }

  with_budget = pacing.try_budget(traces, device, rules, budget, ties)
  without = pacing.try_rules(traces, device, rules, ties)
  with_budget.scores == without.scores and with_budget.kept == without.kept
}

// The choice about ties, with any steps, changes no score, no breach and no trace's count.
pub fn ties_change_only_the_lists(
  traces: [List<Frame>],
  device: Device,
  rules: [Rule],
  budget: Budget,
  ties: Ties,
) -> Bool {
  claim if succeeds { result }

  chosen = pacing.try_budget(traces, device, rules, budget, ties)
  usual = pacing.try_budget(traces, device, rules, budget)
  chosen.scores == usual.scores
    and chosen.breaches == usual.breaches
    and chosen.rules_meeting == usual.rules_meeting
}

// Steps never put a rule on a list that dropping ties would leave off it.
pub fn steps_keep_no_more(
  traces: [List<Frame>],
  device: Device,
  rules: [Rule],
  steps: Steps,
) -> Bool {
  claim if succeeds { result }

  with_steps = pacing.try_rules(traces, device, rules, ties: :round(steps))
  without = pacing.try_rules(traces, device, rules, ties: :drop)
  with_steps.kept.all(at => without.kept.has(at))
}

pub fn steps_shortlist_no_more(
  traces: [List<Frame>],
  device: Device,
  rules: [Rule],
  budget: Budget,
  steps: Steps,
) -> Bool {
  claim if succeeds { result }

  with_steps = pacing.try_budget(traces, device, rules, budget, ties: :round(steps))
  without = pacing.try_budget(traces, device, rules, budget, ties: :drop)
  with_steps.shortlist.all(at => without.shortlist.has(at))
}

// Whoever ships a shortlisted rule, and looks at its timeline on any of the traces, finds that it
// breaks no limit.
pub fn shortlisted_timeline_meets_budget(
  traces: [List<Frame>],
  device: Device,
  rules: [Rule],
  budget: Budget,
  ties: Ties,
  at: Size,
  trace: Size,
) -> ProofOnly<Bool> {
  require trace < traces.size
  claim if succeeds { result }

  outcome = pacing.try_budget(traces, device, rules, budget, ties)
  if not outcome.shortlist.has(at) { return proof_only(true) }

  spec setup = Setup.of(device, rules[at])
  timings = pacing.timeline(traces[trace], device, rules[at])
  proof plain.adds_up(timings, setup.on(traces[trace]))
  proof unfold setup.score(traces[trace])
  proof_only(limits_broken(budget, sums_of(timings), device) == Broken {})
}
