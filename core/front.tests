import sim
import ./figures { StepSize }
import ./fixtures { at_62_5_hz, score_of }

// These round every score in the next few tests to the same three figures.
const coarse = Steps { repeats_per_1000: 10_000, delay_us: 1_000, sharpness_percent: 50 }

fn each_choice() -> Ties { each(:keep, :drop, :round(Steps {}), :round(coarse)) }

expect unbeaten([], each_choice(), at_62_5_hz) == []

test "a score that's worse on all three is dropped, wherever it comes" {
  (good, bad) = (score_of(1, 1, 9), score_of(2, 2, 8))
  expect unbeaten([bad, good, bad], each_choice(), at_62_5_hz) == [1]
}

test "scores that each win on something are all kept" {
  scores = [score_of(0, 5, 5), score_of(5, 0, 5), score_of(5, 5, 9)]
  expect unbeaten(scores, each_choice(), at_62_5_hz) == [0, 1, 2]
}

test "a tie on one measure keeps a score in, unless ties are dropped" {
  scores = [score_of(0, 1, 9), score_of(0, 2, 8)]
  expect unbeaten(scores, :keep, at_62_5_hz) == [0, 1]
  expect unbeaten(scores, each(:drop, :round(coarse)), at_62_5_hz) == [0]
}

test "equal scores don't beat each other" {
  expect unbeaten([score_of(1, 1, 1), score_of(1, 1, 1)], each_choice(), at_62_5_hz) == [0, 1]
}

type Few = Int where 0 <= it < 4
type Choice = keep | drop | round

test "it agrees with comparing every pair" (points: List<(Few, Few, Few)>, choice: Choice) {
  expect_unbeaten(points.map(it => (Int(it.0), Int(it.1), Int(it.2))), ties_for(choice))
}

test "it agrees when the measures trade off, so that many scores are kept" (
  count: u8,
  choice: Choice,
) {
  points = List.filled_by(count, _ => {
    (repeats, delay) = (Sim.below(20), Sim.below(40))
    (repeats, delay, repeats + delay + Sim.below(6))
  })

  expect_unbeaten(points, ties_for(choice))
}

// Steps are drawn to be as large as a few of a total's units, so that some scores round alike.
fn ties_for(choice: Choice) -> Ties {
  match choice {
    :keep => :keep
    :drop => :drop
    :round => :round(Steps {
      repeats_per_1000: any_step(5_000),
      delay_us: any_step(8),
      sharpness_percent: any_step(12),
    })
  }
}

fn any_step(most: Int) -> StepSize? {
  if Sim.below(4) == 0 { none } else { 1 + Sim.below(most) }
}

// A point is one frame's totals. A tick is 125/128 of a microsecond, and a 64th is 25/16 of 1%.
fn rounded(point: (Int, Int, Int), ties: Ties) -> (Int, Int, Int) {
  :round(steps) = ties else return point
  (
    steps.repeats_per_1000.map(step => 1_000 * point.0 / step) else point.0,
    steps.delay_us.map(step => 125 * point.1 / (128 * step)) else point.1,
    steps.sharpness_percent.map(step => 25 * point.2 / (16 * step)) else point.2,
  )
}

fn is_behind(own: (Int, Int, Int), points: [(Int, Int, Int)]) -> Bool {
  points.any(a => a != own and a.0 <= own.0 and a.1 <= own.1 and a.2 >= own.2)
}

fn expect_unbeaten(points: [(Int, Int, Int)], ties: Ties) {
  compared = points.map(point => rounded(point, ties))
  var expected = List<Size>()
  for at, b in points {
    is_worse_on_all = points.any(a => a.0 < b.0 and a.1 < b.1 and a.2 > b.2)
    trails = is_behind(b, points) or is_behind(compared[at], compared)
    if not (if ties is :keep { is_worse_on_all } else { trails }) { expected.push(at) }
  }

  expect unbeaten(points.map(it => score_of(it.0, it.1, it.2)), ties, at_62_5_hz) == expected
}
