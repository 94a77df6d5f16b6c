// A resolution rule, and how it answers the timing of each finished frame.

import ./trace { Ticks, ticks_per_refresh }

pub const full_scale = 64
pub const max_queue = 4

// A picture's width and height, in 64ths of the display's.
pub type Scale = Int where 1 <= it <= full_scale
pub type Step = Int where 0 <= it <= full_scale
pub type QueueLength = Int where 1 <= it <= max_queue
pub type Smoothing = Int where 0 <= it <= 8

pub data Rule {
  // How many frames may have been started but not yet shown.
  queue: QueueLength = 2,
  // The scale never goes below this.
  lowest: Scale = 32,
  // The load is a running average of graphics time. Each report moves it 1/2^smoothing of the way.
  smoothing: Smoothing = 0,
  // The scale drops by drop_step when the load is above this percentage of a refresh.
  drop_above: u16 = 95,
  drop_step: Step = 4,
  // It drops by this much when a frame misses its refresh. If both apply, the larger step does.
  miss_step: Step = 8,
  // It rises by raise_step after `patience` reports in a row that call for no drop, and that leave
  // the load below this percentage of a refresh.
  raise_below: u16 = 80,
  raise_step: Step = 1,
  patience: Patience = 8,
}

pub type Patience = u16 where it >= 1

// What a rule learns of a frame, some time after it's drawn.
pub data Report { scale: Scale, gpu_time: Ticks, missed: Bool }

// What a rule remembers between reports.
pub data Controller { scale: Scale = full_scale, load: Ticks = 0, calm_reports: u16 = 0 }

pub fn Controller.after(self, report: Report, rule: Rule) -> Controller {
  // The load and the thresholds in hundredths of a tick, and the steps that the report calls for.
  spec level = 100 * result.load
  spec high = Int(rule.drop_above) * ticks_per_refresh
  spec low = Int(rule.raise_below) * ticks_per_refresh
  spec for_load = if level > high { rule.drop_step } else { 0 }
  spec for_miss = if report.missed { rule.miss_step } else { 0 }
  spec is_calm = for_load == 0 and for_miss == 0 and level < low

  claim never panics
  claim if @scale >= rule.lowest { result.scale >= rule.lowest }

  // The load moves 1/2^smoothing of the way to the report's time, rounded down.
  claim result.load == @load + (report.gpu_time - @load).floor_div(1 << rule.smoothing)

  // A drop is by the larger step, from the reported frame's scale. A rise takes `patience` calm
  // reports in a row, and any other report restarts the wait.
  claim if for_load > 0 or for_miss > 0 {
    result.scale == max(rule.lowest, min(@scale, report.scale - max(for_load, for_miss)))
      and result.calm_reports == 0
  } else if is_calm and @calm_reports + 1 >= rule.patience {
    result.scale == min(64, @scale + rule.raise_step) and result.calm_reports == 0
  } else {
    result.scale == @scale and result.calm_reports == if is_calm { @calm_reports + 1 } else { 0 }
  }

  // The picture never blurs while the game keeps up, or sharpens while the load isn't light.
  claim if result.scale < @scale { report.missed or level > high }
  claim if result.scale > max(@scale, rule.lowest) { level < low }
  claim min(@load, report.gpu_time) <= result.load <= max(@load, report.gpu_time)

  // Rounding can stop the load short of a steady time, but by less than a 64th of a refresh.
  claim if result.load == @load { 0 <= report.gpu_time - @load < ticks_per_refresh / 64 }

  load = @load + ((report.gpu_time - @load) >> rule.smoothing)
  is_heavy = load * 100 > Int(rule.drop_above) * ticks_per_refresh
  is_light = load * 100 < Int(rule.raise_below) * ticks_per_refresh
  drop =
    max(if is_heavy { rule.drop_step } else { 0 }, if report.missed { rule.miss_step } else { 0 })

  // A drop starts from the reported frame's scale. Otherwise each late report of one overload would
  // drop the scale again, after the first had already cured it.
  if drop > 0 {
    return Controller { scale: max(rule.lowest, min(@scale, report.scale - drop)), load }
  }

  calm_reports = if is_light { Int(@calm_reports) + 1 } else { 0 }
  if calm_reports < rule.patience {
    return Controller { scale: @scale, load, calm_reports: u16(calm_reports) }
  }

  Controller { scale: min(full_scale, @scale + rule.raise_step), load }
}

// Graphics time is in proportion to the number of pixels, and is rounded up.
pub fn gpu_time_at(scale: Scale, at_full_scale: Ticks) -> Ticks {
  claim 0 <= result * 64 * 64 - at_full_scale * scale * scale < 64 * 64

  (at_full_scale * scale * scale).ceil_div(full_scale * full_scale)
}
