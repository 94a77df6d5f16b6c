// Works out what try_rules should return, from timelines and by comparing every pair of scores. It
// runs none of the fast version's code.

import pacing { Device, Frame, Outcome, Rule, Score }
import parallel

pub fn score(traces: [List<Frame>], device: Device, rule: Rule) -> Score {
  var total = Score { frames: 0, repeats: 0, total_delay: 0, total_scale: 0 }
  for frames in traces {
    timings = pacing.timeline(frames, device, rule)
    total.frames += timings.size
    total.repeats += timings[timings.size - 1].refresh - timings[0].refresh + 1 - timings.size
    total.total_delay += timings.sum(timing => timing.shown() - timing.start)
    total.total_scale += timings.sum(timing => timing.report.scale)
    for at in 1..timings.size {
      total.pulsing += max(0, timings[at].report.scale - timings[at - 1].report.scale)
    }
  }

  total
}

pub fn outcome(traces: [List<Frame>], device: Device, rules: [Rule]) -> Outcome {
  scores = parallel.map(rules, rule => score(traces, device, rule))
  var kept = List<Size>()
  for at, own in scores {
    if not scores.any(other => beats(other, own)) { kept.push(at) }
  }

  Outcome { scores, kept }
}

fn beats(a: Score, b: Score) -> Bool {
  a.repeats < b.repeats and a.total_delay < b.total_delay and a.total_scale > b.total_scale
}
