import system { FakeDisk }

test "a trace is read from a CSV file" with Fs, Disk, FileInfo, FileControl = FakeDisk.new() {
  io.save("run.csv", "gpu_us,cpu_us\n12000,4000\n18000,5000\n")
  expect read_trace("run.csv")
    == [Frame { cpu_us: 4_000, gpu_us: 12_000 }, Frame { cpu_us: 5_000, gpu_us: 18_000 }]
}

test "a rule's line gives its averages and its settings" {
  score = Score {
    frames: 2,
    repeats: 1,
    total_delay: 3 * pacing.ticks_per_refresh,
    total_scale: 96,
  }

  expect line_for(Rule {}, score)
    == "      1     25.00    75.00      2      32       0  4 at 95%      8  1 after 8 under 80%"
}

expect grid.rules().size == 5_184
