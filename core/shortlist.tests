import ./budget { Broken }
import ./figures { Steps }
import ./fixtures { at_62_5_hz, score_of }

const out = Breach { trace: 0, broken: Broken { pulsing: true } }

expect of([], [], :keep, at_62_5_hz) == []

test "only a rule within budget can beat another" {
  scores = [score_of(3, 3, 7), score_of(1, 1, 9), score_of(2, 2, 8)]
  ties: Ties = each(:keep, :drop, :round(Steps { sharpness_percent: 50 }))
  expect of(scores, [none, out, none], ties, at_62_5_hz) == [2]
}

test "it goes by sharpness, repeats, delay and pulsing, and then by the order given" {
  scores = [
    score_of(0, 0, 8),
    score_of(1, 0, 9),
    score_of(0, 1, 9),
    score_of(0, 0, 9, 1),
    score_of(0, 0, 9),
    score_of(0, 0, 9),
    score_of(9, 9, 10, 9),
  ]

  expect of(scores, List.filled(7, none), :keep, at_62_5_hz) == [6, 4, 5, 3, 2, 1, 0]

  // Less pulsing doesn't beat a rule.
  expect of(scores, List.filled(7, none), :drop, at_62_5_hz) == [6, 4, 5, 3]
}
