import system { FakeDisk }

test "a trace is read from a CSV file" with Fs, Disk, FileInfo, FileControl = FakeDisk.new() {
  io.save("run.csv", "gpu_us,cpu_us\n12000,4000\n18000,5000\n")
  expect read_trace("run.csv")
    == [Frame { cpu_us: 4_000, gpu_us: 12_000 }, Frame { cpu_us: 5_000, gpu_us: 18_000 }]
}

test "a file that's no use is named" with Fs, Disk, FileInfo, FileControl = FakeDisk.new() {
  expect read_trace("run.csv") fails io.Error { path: "run.csv", .. }
  io.save("run.csv", each("", "cpu_us,gpu_us\n", "cpu_us\n1\n", "cpu_us,gpu_us\n1,x\n", "\"cpu_us"))
  expect read_trace("run.csv") fails BadFile { path: "run.csv", .. }
}

test "a rule's line gives its averages and its settings" {
  score = Score {
    frames: 2,
    repeats: 1,
    total_delay: 3 * pacing.ticks_per_refresh,
    total_scale: 96,
    pulsing: 32,
  }

  expect line_for(Rule {}, score)
    == "      1     25.00    75.00       32      2      32       0  4 at 95%      8  1 after 8 under 80%"
}

test "the budget's lines say which trace is hard, and list the shortlist if there is one" {
  (easy, hard) = (Frame { cpu_us: 4_000, gpu_us: 9_000 }, Frame { cpu_us: 40_000, gpu_us: 9_000 })
  (traces, rules) = ([List.filled(50, easy), List.filled(50, hard)], [Rule { queue: 4 }, Rule {}])
  outcome = pacing.try_budget(traces[..1], device, rules, budget)
  expect budget_lines(["easy.csv"], rules, outcome) == [
    "1 of 2 rules meet it on easy.csv.",
    "Shortlisted 1 of the 1 that meet it on every trace.",
    heading,
    line_for(Rule {}, outcome.scores[1]),
  ]

  unmet = pacing.try_budget(traces, device, rules, budget)
  expect budget_lines(["easy.csv", "hard.csv"], rules, unmet) == [
    "1 of 2 rules meet it on easy.csv.",
    "0 of 2 rules meet it on hard.csv.",
    "Shortlisted 0 of the 0 that meet it on every trace.",
  ]
}

expect grid.rules().size == 5_184
