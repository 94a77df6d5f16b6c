// Replays a game's frame costs under many resolution rules, and keeps the rules that no other
// beats.

pub module

import ./core/course { Trial }
import ./core/fast
import ./core/front
import ./core/grid
import ./core/plain
import ./core/rule
import ./core/score
import ./core/trace { Trace }

// What goes in.
pub type Device = trace.Device
pub type Millihertz = trace.Millihertz
pub type Frame = trace.Frame
pub type Rule = rule.Rule
pub type Grid = grid.Grid
pub type Ties = front.Ties

// The ranges of a Rule's fields.
pub type Patience = rule.Patience
pub type QueueLength = rule.QueueLength
pub type Scale = rule.Scale
pub type Smoothing = rule.Smoothing
pub type Step = rule.Step

// What comes out.
pub type Score = score.Score
pub type Timing = plain.Timing
pub type Report = rule.Report
pub type Ticks = trace.Ticks
pub type TraceError = trace.TraceError

pub const ticks_per_refresh = trace.ticks_per_refresh
pub const full_scale = rule.full_scale

pub data Outcome {
  // Each rule's score, in the rules' order.
  scores: List<Score>,
  // The indexes of the rules that no other beats, in order.
  kept: List<Size>,
}

// Replays every trace under every rule. Each trace starts afresh, and a rule's score is its total
// over all of them. It fails if there are no traces, or if one has no frames.
pub fn try_rules(
  traces: [List<Frame>],
  device: Device,
  rules: [Rule],
  ties: Ties = :keep,
) -> Outcome fails TraceError {
  claim if succeeds {
    result.scores.size == rules.size and result.kept.all(at => at < rules.size)
  }

  claim if succeeds {
    every at in 1..result.kept.size { result.kept[at - 1] < result.kept[at] }
  }

  // Each score is the exact total that the plain version gives.
  claim if succeeds { plain.are_totals(result.scores, traces, device, rules) }

  // Nothing is refused that could have been scored.
  claim fails == plain.cannot_score(traces, device, rules)

  // The reason that's given is a true one.
  claim if fails :no_frames { plain.lack_frames(traces) }
  claim if fails :too_long { plain.are_too_long(traces, device, rules) }

  // Just the rules that nothing beats are kept.
  claim if succeeds {
    every at in 0..rules.size {
      result.kept.has(at) == not front.is_beaten(result.scores[at], result.scores, ties)
    }
  }

  // Whatever is done about ties, nobody is offered a rule when another is better in every way.
  claim if succeeds {
    every at in result.kept {
      every other in result.scores {
        own = result.scores[at]
        own.repeats <= other.repeats
          or own.total_delay <= other.total_delay
          or own.total_scale >= other.total_scale
      }
    }
  }

  scores = fast.scores(traces, device, rules)
  kept = front.unbeaten(scores, ties)
  Outcome { scores, kept }
}

// Replays one trace under one rule, and returns each frame's times and scale.
pub fn timeline(frames: [Frame], device: Device, chosen: Rule) -> List<Timing> fails TraceError {
  claim fails == trace.is_refused(frames, device)
  claim (fails :no_frames) == frames.is_empty()
  claim if succeeds {
    result.size == frames.size > 0
      and plain.is_in_order(result)
      and plain.takes_course(result, Trial.of(device, chosen).on(frames))
  }

  claim if succeeds {
    delay = trace.exact_ticks(device.feedback_delay_us, device)
    every at, timing in result {
      plain.is_never_early(timing, trace.exact_work(frames[at], device))
        and plain.uses_what_has_arrived(timing, result[..at], delay, chosen)
    }
  }

  plain.timeline(Trace.new(frames, device), chosen)
}

// Returns the index of the frame that a refresh shows, or none if the first hasn't yet appeared.
pub fn frame_at(timings: [Timing], refresh: Int) -> Size? { plain.frame_at(timings, refresh) }
