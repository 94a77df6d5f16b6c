import sim
import ./grid { Grid }
import ./plain
import ./rule { Rule }
import ./samples { any_device, any_frames, any_grid, any_play }
import ./score { Score }
import ./sheet { sheets_of, strip_size }

fn expect_plain_totals(traces: [List<Frame>], device: Device, rules: [Rule], wanted_sheets: Int) {
  sheets = sheets_of(rules, wanted_sheets)
  expect sheets.any(sheet => sheet.strips.any(strip => strip.links.size > 0))

  var found = List<Score?>.filled(rules.size, none)
  for sheet in sheets {
    var replay = Replay.new(sheet, device)
    for frames in traces { replay.add(sheet, frames, device) }
    all = replay.finish()
    for place in sheet.places {
      (totals, k) = (all[Int(place.cell) / strip_size], Int(place.cell) % strip_size)
      found[place.rule] = Score {
        frames: traces.sum(frames => frames.size),
        repeats: totals.repeats[k],
        total_delay: totals.delay[k],
        total_scale: totals.scale[k],
        pulsing: totals.pulsing[k],
      }
    }
  }

  expected = plain.scores(traces, device, rules)
  for at in 0..rules.size { expect found[at] == expected[at] }
}

const console = Device { refresh_millihertz: 59_940, feedback_delay_us: 30_000 }

test "linked cells get the plain version's totals" (size: u8) {
  device = any_device()
  frames = if Sim.below(4) == 0 {
    any_frames(1 + size % 60)
  } else {
    any_play(1 + Int(size), device)
  }

  expect_plain_totals(
    [frames, any_play(1 + Sim.below(30), device)],
    device,
    any_grid().rules(),
    1 + Sim.below(2),
  )
}

test "so do those of a grid that's shuffled, with rules missing and repeated" (_seed: u8) {
  var rules = any_grid().rules().filter(_ => Sim.below(8) > 0)
  for _ in 0..rules.size { rules.swap(Sim.below(rules.size), Sim.below(rules.size)) }
  rules.extend(copy rules[..9])
  expect_plain_totals([any_play(60, console)], console, rules, 1)
}

test "so do those of a grid with more floors and ceilings than there are marks" (_seed: u8) {
  grid = Grid {
    lowest: List.filled_by(9, at => 40 + 3 * at),
    drop_above: List.filled_by(10, at => u16(50 + 9 * at)),
    patience: List.filled_by(8, at => u16(1 + at)),
  }

  expect_plain_totals([any_play(30, console)], console, grid.rules(), 1)
}

test "so do those of a grid with more ways to drop than a sheet has strips" {
  steps: List<rule.Step> = List.filled_by(27, at => at)
  grid = Grid { miss_step: steps, drop_step: steps, patience: List.filled_by(8, at => u16(1 + at)) }
  expect sheets_of(grid.rules(), 1).size == 2

  frames = List.filled_by(12, at => Frame { cpu_us: 5_000, gpu_us: u32(9_000 + 7_000 * (at % 4)) })
  expect_plain_totals([frames], console, grid.rules(), 1)
}

test "in a light scene, only one way to drop is replayed" {
  grid = Grid {
    lowest: [32, 48],
    miss_step: [0, 8],
    drop_step: [1, 4],
    patience: List.filled_by(32, at => u16(1 + at)),
  }

  [sheet] = sheets_of(grid.rules(), 1) else panic("they fit one sheet")
  var replay = Replay.new(sheet, console)
  replay.add(sheet, List.filled(300, Frame { cpu_us: 5_000, gpu_us: 9_000 }), console)

  // These are the states that the last stretch began from, with one for each cell replayed.
  expect replay.is_narrow and replay.next_states.count() == 32
}
