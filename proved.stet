// A law that spans several of the package's calls. Users can't import this file.

import ./core/plain { is_showing }
import ./pacing { Device, Frame, Rule }

// Once the first frame has appeared, every refresh shows exactly one frame.
pub fn one_frame_at(refresh: Int, frames: [Frame], device: Device, rule: Rule) -> ProofOnly<Bool> {
  claim if succeeds { result }

  timings = pacing.timeline(frames, device, rule)
  if refresh < timings[0].refresh { return proof_only(true) }
  shown = pacing.frame_at(timings, refresh) else return proof_only(false)
  proof_only(
    every at in 0..frames.size { is_showing(timings, at, refresh) == (at == shown) }
      and shown < frames.size
  )
}
