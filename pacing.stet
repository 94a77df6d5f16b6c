// Replays a game's frame costs under many resolution rules, and keeps the rules that no other
// beats. Given a budget, it also shortlists the rules that meet it on every trace.

pub module

import ./core/beating
import ./core/budget
import ./core/course { Setup }
import ./core/fast
import ./core/figures { is_no_worse }
import ./core/front
import ./core/grid
import ./core/plain
import ./core/rule
import ./core/score
import ./core/shortlist
import ./core/trace { Trace }
import ./core/verdicts { Question }

// What goes in.
pub type Device = trace.Device
pub type Millihertz = trace.Millihertz
pub type Frame = trace.Frame
pub type Rule = rule.Rule
pub type Grid = grid.Grid
pub type Ties = beating.Ties
pub type Steps = figures.Steps
pub type StepSize = figures.StepSize
pub type Budget = budget.Budget

// The ranges of a Rule's fields.
pub type Patience = rule.Patience
pub type QueueLength = rule.QueueLength
pub type Scale = rule.Scale
pub type Smoothing = rule.Smoothing
pub type Step = rule.Step

// What comes out.
pub type Score = score.Score
pub type Breach = verdicts.Breach
pub type Broken = budget.Broken
pub type Timing = plain.Timing
pub type Report = rule.Report
pub type Ticks = trace.Ticks
pub type TraceError = trace.TraceError

pub const ticks_per_refresh = trace.ticks_per_refresh
pub const full_scale = rule.full_scale

pub data Outcome {
  // Each rule's score, in the rules' order.
  scores: List<Score>,
  // The indexes of the rules that no other beats, in order.
  kept: List<Size>,
}

// Replays every trace under every rule. Each trace starts afresh, and a rule's score is its total
// over all of them. It fails with `no_frames` if there are no traces, or if one has no frames. It
// fails with `too_long` if a trace could last over 2^42 refreshes, or a total won't fit in 64 bits.
pub fn try_rules(
  traces: [List<Frame>],
  device: Device,
  rules: [Rule],
  ties: Ties = :keep,
) -> Outcome fails TraceError {
  claim if succeeds {
    result.scores.size == rules.size and result.kept.all(at => at < rules.size)
  }

  claim if succeeds {
    every at in 1..result.kept.size { result.kept[at - 1] < result.kept[at] }
  }

  // Each score is the exact total that the plain version gives.
  claim if succeeds { plain.are_totals(result.scores, traces, device, rules) }

  // Nothing is refused that could have been scored.
  claim fails == plain.cannot_score(traces, device, rules)

  // The reason that's given is a true one.
  claim if fails :no_frames { plain.lack_frames(traces) }
  claim if fails :too_long { plain.are_too_long(traces, device, rules) }

  // Just the rules that nothing beats are kept.
  claim if succeeds {
    every at in 0..rules.size {
      result.kept.has(at) == not beating.is_beaten(result.scores[at], result.scores, ties, device)
    }
  }

  // Whatever is done about ties, nobody is offered a rule when another is better in every way.
  claim if succeeds {
    every at in result.kept {
      every other in result.scores {
        own = result.scores[at]
        own.repeats <= other.repeats
          or own.total_delay <= other.total_delay
          or own.total_scale >= other.total_scale
      }
    }
  }

  // With steps, whichever rule you'd hoped for, a kept one is no worse on any rounded figure.
  claim if succeeds and ties is :round(steps) {
    every own in result.scores {
      any at in result.kept { is_no_worse(result.scores[at], own, steps, device) }
    }
  }

  scores = fast.scores(traces, device, rules)
  kept = front.unbeaten(scores, ties, device)
  Outcome { scores, kept }
}

pub data BudgetOutcome {
  // These two are just what try_rules returns.
  scores: List<Score>,
  kept: List<Size>,
  // The indexes of the rules within budget that no other rule within budget beats. The sharpest
  // comes first. Among equals it goes by repeats, then delay, then pulsing, and then the index.
  shortlist: List<Size>,
  // Why each rule is out, in the rules' order. A rule that's within budget has none.
  breaches: List<Breach?>,
  // For each trace, how many of all the rules meet the budget on it.
  rules_meeting: List<Size>,
}

// Does what try_rules does, and also judges each trace by itself against a budget. A rule is within
// budget if it meets every limit on every trace. An empty shortlist isn't a failure.
pub fn try_budget(
  traces: [List<Frame>],
  device: Device,
  rules: [Rule],
  budget: Budget,
  ties: Ties = :keep,
) -> BudgetOutcome fails TraceError {
  spec question = Question { traces, device, rules, budget }

  // A budget changes no score, no kept rule and no refusal.
  claim if succeeds { plain.are_totals(result.scores, traces, device, rules) }
  claim if succeeds { result.kept == front.unbeaten(result.scores, ties, device) }
  claim fails == plain.cannot_score(traces, device, rules)
  claim if fails :no_frames { plain.lack_frames(traces) }
  claim if fails :too_long { plain.are_too_long(traces, device, rules) }

  // Each rule's breach and each trace's count are exact.
  claim if succeeds {
    question.has_verdicts(result.breaches, result.rules_meeting, 0, traces.size)
  }

  // A shortlisted rule breaks no limit on any trace.
  claim if succeeds {
    every at in result.shortlist { at < rules.size and question.is_within(rules[at]) }
  }

  // A rule within budget is left off just when another within budget beats it.
  claim if succeeds {
    every at in 0..rules.size {
      if question.is_within(rules[at]) {
        result.shortlist.has(at) == not any other in 0..rules.size {
          question.is_within(rules[other])
            and beating.beats(result.scores[other], result.scores[at], ties, device)
        }
      }
    }
  }

  // With steps, the shortlist has a rule that's no worse on any rounded figure than each rule
  // within budget.
  claim if succeeds and ties is :round(steps) {
    every own in 0..rules.size {
      if question.is_within(rules[own]) {
        any at in result.shortlist {
          is_no_worse(result.scores[at], result.scores[own], steps, device)
        }
      }
    }
  }

  claim if succeeds { shortlist.is_in_order(result.shortlist, result.scores) }

  Outcome { scores, kept } = try_rules(traces, device, rules, ties)
  verdicts.Verdicts { breaches, rules_meeting } = verdicts.judge(traces, device, rules, budget)
  best = shortlist.of(scores, breaches, ties, device)
  BudgetOutcome { scores, kept, shortlist: best, breaches, rules_meeting }
}

// Replays one trace under one rule, and returns each frame's times and scale.
pub fn timeline(frames: [Frame], device: Device, chosen: Rule) -> List<Timing> fails TraceError {
  claim fails == trace.is_refused(frames, device)
  claim (fails :no_frames) == frames.is_empty()
  claim if succeeds {
    result.size == frames.size > 0
      and plain.is_in_order(result)
      and plain.takes_course(result, Setup.of(device, chosen).on(frames))
  }

  claim if succeeds {
    delay = trace.exact_ticks(device.feedback_delay_us, device)
    every at, timing in result {
      plain.is_never_early(timing, trace.exact_work(frames[at], device))
        and plain.uses_what_has_arrived(timing, result[..at], delay, chosen)
    }
  }

  plain.timeline(Trace.new(frames, device), chosen)
}

// Returns the index of the frame that a refresh shows, or none if the first hasn't yet appeared.
pub fn frame_at(timings: [Timing], refresh: Int) -> Size? { plain.frame_at(timings, refresh) }
