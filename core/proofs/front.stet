// Why a list with steps has a stand-in for each score that it leaves out.

part of front

// Some score is no worse than this one on any rounded figure, and none of the first few beats it.
spec fn has_stand_in(at: Size, scores: [Score], first: Size, steps: Steps, device: Device) -> Bool {
  at < scores.size and first <= scores.size and any best in 0..scores.size {
    is_no_worse(scores[best], scores[at], steps, device) and every other in 0..first {
      not beats(scores[other], scores[best], :round(steps), device)
    }
  }
}

// If the next score beats the stand-in, it takes over. No earlier one can beat it, or that would
// have beaten the stand-in too.
proof fn finds_stand_in(at: Size, scores: [Score], first: Size, steps: Steps, device: Device) {
  require at < scores.size, first <= scores.size
  require every each in scores { each.frames == scores[0].frames }
  claim has_stand_in(at, scores, first, steps, device)

  prove every a in scores {
    every b in scores {
      if beats(a, b, :drop, device) { is_no_worse(a, b, steps, device) }
    }
  } by {
    figures.rounding_keeps_order(a, b, steps, device)
  }

  if first > 0 { finds_stand_in(at, scores, first - 1, steps, device) }
}
