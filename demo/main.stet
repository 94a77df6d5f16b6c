// Tries 5,184 rules on a 60 Hz console, and prints the ones that no other beats, and then a
// shortlist of those that meet a sample budget. Both lists compare rounded figures.
//
// Each argument is a CSV file with the columns cpu_us and gpu_us. With none, it makes up a game.

import csv
import io
import pacing { Budget, BudgetOutcome, Device, Frame, Grid, Rule, Score, Steps }
import random

data Row { cpu_us: u32, gpu_us: u32 }

Row is csv.Csv

const device = Device { refresh_millihertz: 60_000, feedback_delay_us: 25_000 }

const grid = Grid {
  queue: [1, 2, 3],
  lowest: [32, 44],
  smoothing: [0, 2],
  drop_above: [65, 85, 95, 105],
  drop_step: [1, 3, 8],
  miss_step: [0, 8],
  raise_below: [55, 80, 92],
  raise_step: [1, 4],
  patience: [2, 8, 30],
}

const repeats_step = 1
const delay_step_us = 1_000
const sharpness_step = 1

const steps = Steps {
  repeats_per_1000: repeats_step,
  delay_us: delay_step_us,
  sharpness_percent: sharpness_step,
}

const steps_text: Text =
  "Rules are compared in steps of {repeats_step.with_noun("repeat", "repeats")} "
    + "for each 1,000 frames, {delay_step_us.with_commas()} microseconds of delay and "
    + "{sharpness_step}% sharpness."

const most_repeats = 10
const most_pulsing = 100
const longest_delay_ms = 40
const lowest_sharpness = 85

const budget = Budget {
  most_repeats_per_1000: most_repeats,
  most_pulsing_per_1000: most_pulsing,
  longest_delay_us: 1_000 * longest_delay_ms,
  lowest_sharpness_percent: lowest_sharpness,
}

const budget_text: Text = "The budget: {most_repeats} repeats and {most_pulsing} pulsing for each "
  + "1,000 frames, {longest_delay_ms} ms of delay and {lowest_sharpness}% sharpness."

type BadFile { path: Text, reason: Text }

BadFile is Shown {
  fn text(self) -> Text { "can't use {@path}: {@reason}" }
}

// A file that can't be read fails with an io.Error, which names it too.
fn read_trace(path: Path) -> List<Frame> {
  text = io.read_text(path)
  frames_in(text) catch e { fail BadFile { path: path.display(), reason: "{e}" } }
}

fn frames_in(text: Str) -> List<Frame> {
  frames = csv.decode<Row>(text, ',').map(row => Frame { cpu_us: row.cpu_us, gpu_us: row.gpu_us })

  // The real trial wouldn't say which of its traces is empty or too long.
  _ = pacing.try_rules([frames], device, [])
  frames
}

// Five minutes of scenery that comes and goes, with an explosion every ten seconds or so.
fn made_up_game() -> List<Frame> {
  var rng = random.new(1), frames = List<Frame>(), explosion = 0
  for at in 0..5 * 60 * 60 {
    explosion = if rng.below(600) == 0 { 9_000 } else { explosion * 97 / 100 }
    scenery = 12_000 + 8 * (at % 2_000 - 1_000).abs()
    gpu_us = u32(scenery + explosion + rng.below(1_500))
    frames.push(Frame { cpu_us: u32(4_000 + rng.below(2_000)), gpu_us })
  }

  frames
}

const heading = "repeats  delay ms  sharp %  pulsing  queue  lowest  smooth  drop       miss  raise"

fn line_for(rule: Rule, score: Score) -> Text {
  cells: List<Text> = [
    "{score.repeats}".pad_start(7),
    score.average_delay_ms(device).to_fixed(2).pad_start(8),
    (100.0 * score.average_sharpness()).to_fixed(2).pad_start(7),
    "{score.pulsing}".pad_start(7),
    "{rule.queue}".pad_start(5),
    "{rule.lowest}".pad_start(6),
    "{rule.smoothing}".pad_start(6),
    "{rule.drop_step} at {rule.drop_above}%".pad_end(9),
    "{rule.miss_step}".pad_start(4),
    "{rule.raise_step} after {rule.patience} under {rule.raise_below}%",
  ]

  cells.join("  ")
}

// One line for each trace, with how many rules it lets through, and then the shortlist.
fn budget_lines(names: [Text], rules: [Rule], outcome: BudgetOutcome) -> List<Text> {
  var lines = List<Text>()
  for at, name in names {
    lines.push("{outcome.rules_meeting[at]} of {rules.size} rules meet it on {name}.")
  }

  within = outcome.breaches.count(breach => breach is none)
  lines.push("Shortlisted {outcome.shortlist.size} of the {within} that meet it on every trace.")
  if not outcome.shortlist.is_empty() { lines.push(heading) }
  for at in outcome.shortlist { lines.push(line_for(rules[at], outcome.scores[at])) }
  lines
}

fn main() {
  paths = Env.args()
  traces = if paths.is_empty() { [made_up_game()] } else { paths.map(path => read_trace("{path}")) }
  names: List<Text> = if paths.is_empty() { ["the made-up game"] } else { paths.map(it => "{it}") }
  rules = grid.rules()
  outcome = pacing.try_budget(traces, device, rules, budget, ties: :round(steps))

  Console.print(steps_text)
  Console.print("Kept {outcome.kept.size} of {rules.size} rules.")
  Console.print(heading)
  for at in outcome.kept.sorted_by(at => (rules[at].queue, outcome.scores[at].repeats)) {
    Console.print(line_for(rules[at], outcome.scores[at]))
  }

  Console.print("\n{budget_text}")
  for line in budget_lines(names, rules, outcome) { Console.print(line) }
}
