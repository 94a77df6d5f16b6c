// A rule as the proofs see it, with its thresholds in ticks. Nothing here is ever run.

import ./rule { Controller, Patience, Report, Rule, Scale, Smoothing, Step, full_scale }
import ./trace { ticks_per_refresh }

pub type Threshold = Int where 0 <= it < 1 << 24

// All of a rule but its queue. A load is heavy if it's above drop_above, and light if it's below
// raise_below.
pub spec data Policy {
  lowest: Scale,
  smoothing: Smoothing,
  drop_above: Threshold,
  drop_step: Step,
  miss_step: Step,
  raise_below: Threshold,
  raise_step: Step,
  patience: Patience,
}

pub spec fn Policy.of(rule: Rule) -> Policy {
  Policy {
    lowest: rule.lowest,
    smoothing: rule.smoothing,
    drop_above: Int(rule.drop_above) * ticks_per_refresh / 100,
    drop_step: rule.drop_step,
    miss_step: rule.miss_step,
    raise_below: (Int(rule.raise_below) * ticks_per_refresh + 99) / 100,
    raise_step: rule.raise_step,
    patience: rule.patience,
  }
}

pub spec fn Policy.rises_like(self, other: Policy) -> Bool {
  @smoothing == other.smoothing
    and @raise_below == other.raise_below
    and @raise_step == other.raise_step
    and @patience == other.patience
}

// What a Controller holds, in numbers that have no limits.
pub spec data Mind { scale: Int = full_scale, load: Int = 0, calm_reports: Int = 0 }

pub spec fn Mind.of(controller: Controller) -> Mind {
  Mind { scale: controller.scale, load: controller.load, calm_reports: controller.calm_reports }
}

pub spec fn Policy.allows(self, mind: Mind) -> Bool {
  @lowest <= mind.scale <= full_scale and mind.load >= 0 and 0 <= mind.calm_reports < @patience
}

// The rule's answer to the report on a frame that was drawn at this scale.
pub spec fn Policy.answer(self, mind: Mind, scale: Int, gpu_time: Int, missed: Bool) -> Mind {
  opaque

  claim result.load == followed(mind.load, gpu_time, @smoothing)
  claim if @allows(mind) and gpu_time >= 0 { @allows(result) }

  load = followed(mind.load, gpu_time, @smoothing)
  drop = max(if load > @drop_above { @drop_step } else { 0 }, if missed { @miss_step } else { 0 })
  if drop > 0 {
    return Mind { scale: max(@lowest, min(mind.scale, scale - drop)), load }
  }

  if load >= @raise_below { return Mind { scale: mind.scale, load } }
  if mind.calm_reports + 1 < @patience {
    return Mind { scale: mind.scale, load, calm_reports: mind.calm_reports + 1 }
  }

  Mind { scale: min(full_scale, mind.scale + @raise_step), load }
}

pub spec fn followed(load: Int, gpu_time: Int, smoothing: Smoothing) -> Int {
  opaque

  claim min(load, gpu_time) <= result <= max(load, gpu_time)

  load + ((gpu_time - load) >> smoothing)
}

// The graphics time of a frame that's drawn at this scale.
pub spec fn shrunk(at_full_scale: Int, scale: Int) -> Int {
  opaque

  claim if at_full_scale >= 0 and 0 <= scale <= full_scale { 0 <= result <= at_full_scale }

  (at_full_scale * scale * scale + 4_095).floor_div(4_096)
}

pub proof fn answers_as_its_rule(rule: Rule, before: Controller, report: Report) {
  claim Mind.of(before.after(report, rule))
    == Policy.of(rule).answer(Mind.of(before), report.scale, report.gpu_time, report.missed)
}
