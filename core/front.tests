import sim

fn score_of(repeats: Int, total_delay: Int, total_scale: Int) -> Score {
  Score { frames: 1, repeats, total_delay, total_scale }
}

expect unbeaten([]) == []

test "a score that's worse on all three is dropped, wherever it comes" {
  (good, bad) = (score_of(1, 1, 9), score_of(2, 2, 8))
  expect unbeaten([bad, good, bad], each(Ties.all)) == [1]
}

test "scores that each win on something are all kept" {
  scores = [score_of(0, 5, 5), score_of(5, 0, 5), score_of(5, 5, 9)]
  expect unbeaten(scores, each(Ties.all)) == [0, 1, 2]
}

test "a tie on one measure keeps a score in, unless ties are dropped" {
  scores = [score_of(0, 1, 9), score_of(0, 2, 8)]
  expect unbeaten(scores) == [0, 1]
  expect unbeaten(scores, :drop) == [0]
}

test "equal scores don't beat each other" {
  expect unbeaten([score_of(1, 1, 1), score_of(1, 1, 1)], each(Ties.all)) == [0, 1]
}

type Few = Int where 0 <= it < 4

test "it agrees with comparing every pair" (points: List<(Few, Few, Few)>, ties: Ties) {
  expect_unbeaten(points.map(it => (Int(it.0), Int(it.1), Int(it.2))), ties)
}

test "it agrees when the measures trade off, so that many scores are kept" (count: u8, ties: Ties) {
  points = List.filled_by(count, _ => {
    (repeats, delay) = (Sim.below(20), Sim.below(40))
    (repeats, delay, repeats + delay + Sim.below(6))
  })

  expect_unbeaten(points, ties)
}

fn expect_unbeaten(points: [(Int, Int, Int)], ties: Ties) {
  var expected = List<Size>()
  for at, b in points {
    is_beaten = points.any(a => {
      margins = [b.0 - a.0, b.1 - a.1, a.2 - b.2]
      wins = margins.count(margin => margin > 0)
      wins == 3 or (ties is :drop and wins > 0 and margins.all(margin => margin >= 0))
    })

    if not is_beaten { expected.push(at) }
  }

  expect unbeaten(points.map(it => score_of(it.0, it.1, it.2)), ties) == expected
}
