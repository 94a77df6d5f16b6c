// Judges every rule against a budget on every trace.
//
// A trace's scores are dropped as soon as they're judged, so memory grows with the rules and with
// the traces, and not with their product.

import parallel
import ./budget { Allowance, Broken, Budget, limits_broken }
import ./course { Setup }
import ./fast { Scorer, wanted_jobs }
import ./rule { Rule }
import ./trace { Device, Frame, TraceError, is_refused }

// The index of the first trace on which a rule breaks a limit, and all that it breaks there.
pub data Breach { trace: Size, broken: Broken }

// There's a breach or none for each rule, and for each trace a count of the rules that meet the
// budget on it.
pub data Verdicts { breaches: List<Breach?>, rules_meeting: List<Size> }

// All that's to be judged, as the claims see it.
pub spec data Question {
  traces: List<List<Frame>>,
  device: Device,
  rules: List<Rule>,
  budget: Budget,
}

// The limits that a rule breaks on the trace that has this index.
pub spec fn Question.broken(self, rule: Rule, at: Int) -> Broken {
  frames = @traces.get(at) else return Broken {}
  limits_broken(@budget, Setup.of(@device, rule).score(frames), @device)
}

pub spec fn Question.meets(self, rule: Rule, at: Int) -> Bool { @broken(rule, at) == Broken {} }

pub spec fn Question.is_within(self, rule: Rule) -> Bool {
  every at in 0..@traces.size { @meets(rule, at) }
}

// These are the right verdicts on the traces from `first` up to `end`.
pub spec fn Question.has_verdicts(
  self,
  breaches: [Breach?],
  rules_meeting: [Size],
  first: Int,
  end: Int,
) -> Bool {
  breaches.size == @rules.size
    and (every number, rule in @rules { @has_breach(rule, breaches[number], first, end) })
    and rules_meeting.size == end - first
    and every done, count in rules_meeting { count == @count_meeting(@rules, first + done) }
}

spec fn Question.has_breach(self, rule: Rule, breach: Breach?, first: Int, end: Int) -> Bool {
  found = breach else return every at in first..end { @meets(rule, at) }
  first <= found.trace < end
    and found.broken == @broken(rule, found.trace)
    and not @meets(rule, found.trace)
    and every at in first..found.trace { @meets(rule, at) }
}

spec fn Question.count_meeting(self, rules: [Rule], at: Int) -> Int {
  rules.count(rule => @meets(rule, at))
}

pub fn judge(traces: [List<Frame>], device: Device, rules: [Rule], budget: Budget) -> Verdicts
    fails TraceError {
  spec question = Question { traces, device, rules, budget }

  require not traces.is_empty(), traces.all(frames => not frames.is_empty())

  claim if fails {
    any frames in traces { is_refused(frames, device) }
  }

  claim if succeeds {
    question.has_verdicts(result.breaches, result.rules_meeting, 0, traces.size)
  }

  judge_some(Scorer.new(traces, device, rules), budget, 0, traces.size)
}

spec fn question_for(scorer: Scorer, budget: Budget) -> Question {
  Question { traces: scorer.traces, device: scorer.device, rules: scorer.rules, budget }
}

// Halves the traces until they're about a job's worth. Each one's sheets can go to other cores too,
// so a long trace doesn't hold the rest up.
fn judge_some(scorer: Scorer, budget: Budget, first: Size, end: Size) -> Verdicts fails TraceError {
  spec question = question_for(scorer, budget)

  require first < end <= scorer.traces.size

  claim if fails {
    any frames in scorer.traces { is_refused(frames, scorer.device) }
  }

  claim if succeeds {
    question.has_verdicts(result.breaches, result.rules_meeting, first, end)
  }

  decreases end - first

  if end - first <= scorer.traces.size.ceil_div(wanted_jobs) {
    var verdicts = Verdicts { breaches: List.filled(scorer.rules.size, none), rules_meeting: [] }
    for at in first..end {
      // The traces are taken in order, so a breach that has been noted is the first.
      invariant question.has_verdicts(verdicts.breaches, verdicts.rules_meeting, first, at)

      verdicts.rules_meeting.push(judge_one(scorer, budget, at, edit verdicts.breaches))
    }

    return verdicts
  }

  middle = first + (end - first) / 2

  // allow(deep-input): the traces halve at each level, and a job has a 24th of them.
  var (early, late) = parallel.both_complete(
    () => judge_some(scorer, budget, first, middle),
    () => judge_some(scorer, budget, middle, end),
  )

  for number, edit breach in early.breaches {
    if breach is none { breach = late.breaches[number] }
  }

  early.rules_meeting.extend(late.rules_meeting)
  early
}

// Notes the rules whose first breach is on this trace. Returns how many rules meet the budget on
// it.
fn judge_one(scorer: Scorer, budget: Budget, at: Size, edit breaches: [Breach?]) -> Size
    fails TraceError {
  spec question = question_for(scorer, budget)

  require at < scorer.traces.size, breaches.size == scorer.rules.size

  claim fails == is_refused(scorer.traces[at], scorer.device)
  claim if succeeds { result == question.count_meeting(scorer.rules, at) }
  claim if succeeds {
    every number, rule in scorer.rules {
      breaches[number]
        == if (old breaches)[number] is none and not question.meets(rule, at) {
          Breach { trace: at, broken: question.broken(rule, at) }
        } else {
          (old breaches)[number]
        }
    }
  }

  allowance = Allowance.of(budget, scorer.traces[at].size, scorer.device)
  var meeting: Size = 0
  for number, own in scorer.scores_on(at) {
    invariant meeting == question.count_meeting(scorer.rules[..number], at)

    broken = allowance.broken_by(own)
    if not broken.is_any() {
      meeting += 1
    } else if breaches[number] is none {
      breaches[number] = Breach { trace: at, broken }
    }
  }

  meeting
}
