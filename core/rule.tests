const quiet = Report { scale: 64, gpu_time: 0, missed: false }
const heavy = Report { ..quiet, gpu_time: ticks_per_refresh }

fn scales_after(reports: [Report], rule: Rule, start: Scale = 64) -> List<Int> {
  var controller = Controller { scale: start }, scales = List<Int>()
  for report in reports {
    controller = controller.after(report, rule)
    scales.push(controller.scale)
  }

  scales
}

test "late reports of one overload drop the scale only once" {
  expect scales_after([heavy, heavy, Report { ..heavy, scale: 60 }], Rule {}) == [60, 60, 56]
}

test "a miss drops the scale by the larger of the two steps" {
  late = Report { ..heavy, missed: true }
  expect scales_after([late], Rule { drop_step: 4, miss_step: 8 }) == [56]
  expect scales_after([late], Rule { drop_step: 9, miss_step: 8 }) == [55]
  expect scales_after([Report { ..quiet, missed: true }], Rule { drop_step: 9 }) == [56]
}

test "the scale stays between the rule's lowest and full" {
  expect scales_after([heavy], Rule { lowest: 50, drop_step: 64 }) == [50]
  expect scales_after([quiet], Rule { patience: 1, raise_step: 9 }, start: 60) == [64]
}

test "a raise takes enough calm reports in a row" {
  middling = Report { ..quiet, gpu_time: ticks_per_refresh * 9 / 10 }
  reports = [quiet, middling, quiet, quiet, quiet, quiet]
  expect scales_after(reports, Rule { patience: 2 }, start: 40) == [40, 40, 40, 41, 41, 42]
}

test "a load that's exactly at a threshold changes nothing" {
  half = Report { scale: 40, gpu_time: ticks_per_refresh / 2, missed: false }
  rule = Rule { drop_above: 50, raise_below: 50, patience: 1 }
  expect scales_after([half], rule, start: 40) == [40]
  expect scales_after([Report { ..half, gpu_time: half.gpu_time + 1 }], rule, start: 40) == [36]
  expect scales_after([Report { ..half, gpu_time: half.gpu_time - 1 }], rule, start: 40) == [41]
}

test "smoothing rides out a short spike" {
  rule = Rule { smoothing: 1, drop_above: 80 }
  expect scales_after([heavy, heavy, heavy], rule) == [64, 64, 60]
}

expect gpu_time_at(64, 1_001) == 1_001
expect gpu_time_at(32, 1_001) == 251
