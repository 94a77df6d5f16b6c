// Tries 5,184 rules on a 60 Hz console, and prints the ones that no other beats.
//
// Each argument is a CSV file with the columns cpu_us and gpu_us. With none, it makes up a game.

import csv
import io
import pacing { Device, Frame, Grid, Rule, Score }
import random

data Row { cpu_us: u32, gpu_us: u32 }

Row is csv.Csv

const device = Device { refresh_millihertz: 60_000, feedback_delay_us: 25_000 }

const grid = Grid {
  queue: [1, 2, 3],
  lowest: [32, 44],
  smoothing: [0, 2],
  drop_above: [65, 85, 95, 105],
  drop_step: [1, 3, 8],
  miss_step: [0, 8],
  raise_below: [55, 80, 92],
  raise_step: [1, 4],
  patience: [2, 8, 30],
}

fn read_trace(path: Path) -> List<Frame> {
  rows = csv.decode<Row>(io.read_text(path), ',')
  rows.map(row => Frame { cpu_us: row.cpu_us, gpu_us: row.gpu_us })
}

// Five minutes of scenery that comes and goes, with an explosion every ten seconds or so.
fn made_up_game() -> List<Frame> {
  var rng = random.new(1), frames = List<Frame>(), explosion = 0
  for at in 0..5 * 60 * 60 {
    explosion = if rng.below(600) == 0 { 9_000 } else { explosion * 97 / 100 }
    scenery = 12_000 + 8 * (at % 2_000 - 1_000).abs()
    gpu_us = u32(scenery + explosion + rng.below(1_500))
    frames.push(Frame { cpu_us: u32(4_000 + rng.below(2_000)), gpu_us })
  }

  frames
}

const heading = "repeats  delay ms  sharp %  queue  lowest  smooth  drop       miss  raise"

fn line_for(rule: Rule, score: Score) -> Text {
  cells: List<Text> = [
    "{score.repeats}".pad_start(7),
    score.average_delay_ms(device).to_fixed(2).pad_start(8),
    (100.0 * score.average_sharpness()).to_fixed(2).pad_start(7),
    "{rule.queue}".pad_start(5),
    "{rule.lowest}".pad_start(6),
    "{rule.smoothing}".pad_start(6),
    "{rule.drop_step} at {rule.drop_above}%".pad_end(9),
    "{rule.miss_step}".pad_start(4),
    "{rule.raise_step} after {rule.patience} under {rule.raise_below}%",
  ]

  cells.join("  ")
}

fn main() {
  paths = Env.args()
  traces = if paths.is_empty() { [made_up_game()] } else { paths.map(path => read_trace("{path}")) }
  rules = grid.rules()
  outcome = pacing.try_rules(traces, device, rules, ties: :drop)

  Console.print("Kept {outcome.kept.size} of {rules.size} rules.")
  Console.print(heading)
  for at in outcome.kept.sorted_by(at => (rules[at].queue, outcome.scores[at].repeats)) {
    Console.print(line_for(rules[at], outcome.scores[at]))
  }
}
