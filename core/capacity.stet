// What the lanes can hold.
//
// The lanes *accept* a trace unless its feedback is too slow or a frame has too much graphics work.
// A trace that they don't accept gets the plain version. Processor work has no part in that, since
// pauses.stet cuts it down until the lanes *hold* each frame. The frames are then replayed a
// stretch at a time.
//
// These are the limits of the wide lanes. The narrow ones take only the frames that NarrowFrame.of
// allows, and leave the rest to the wide ones.

import ./batch { Pipeline }
import ./course { Run }
import ./rule { max_queue }
import ./trace { Device, Extent, Frame, Work, exact_ticks, ticks_per_refresh, work_in }

// Each refresh of feedback delay is one more recent frame for the lanes to remember.
pub const max_delay_refreshes = 60
pub const max_delay_ticks = max_delay_refreshes * ticks_per_refresh
pub const max_window = max_queue + max_delay_refreshes

// The longest that a frame can take to be drawn and then reach a refresh.
pub const max_drawing_ticks = 1 << 27
pub const max_gpu_ticks = max_drawing_ticks - ticks_per_refresh

// A load is a running average of graphics times, so it stays below this.
pub const max_load_ticks = 1 << 27

// A pause is cut down to this, and has to outlast all that was under way when it began. The other
// frames in the longest queue take up to max_drawing_ticks each, and the one share that's left over
// covers their feedback.
pub const max_cpu_ticks = max_queue * max_drawing_ticks

// A stretch's totals have to fit a Tally.
pub const max_stretch_frames = 255

// A frame that's a stretch by itself can last this long.
pub const max_frame_ticks = max_cpu_ticks + max_drawing_ticks

// Frames that share a stretch last at most this long together, under any rule. A stretch starts its
// times from zero, so a time then fits in an i32. Its total delay fits in a u32, since at most four
// frames are waiting at once and none has waited for more than max_frame_ticks.
pub const max_shared_stretch_ticks = 1 << 27

// Whether the lanes accept the trace that has this extent.
pub fn accepts(extent: Extent, device: Device) -> Bool {
  extent.most_gpu <= max_gpu_ticks and device.ticks(device.feedback_delay_us) <= max_delay_ticks
}

// The same test for the proofs, on a trace's frames or on its work and feedback delay in ticks.
pub spec fn accepts_trace(frames: [Frame], device: Device) -> Bool {
  accepts_work(work_in(frames, device), exact_ticks(device.feedback_delay_us, device))
}

pub spec fn accepts_work(work: [Work], feedback_delay: Int) -> Bool {
  work.size > 0
    and feedback_delay <= max_delay_ticks
    and every own in work { own.gpu <= max_gpu_ticks }
}

// These three are about work whose pauses have been cut.
pub spec fn holds_frame(work: Work) -> Bool {
  work.cpu <= max_cpu_ticks and work.gpu <= max_gpu_ticks
}

pub spec fn holds_stretch(work: [Work]) -> Bool {
  work.size <= max_stretch_frames
    and (length_of(work) <= max_shared_stretch_ticks or (work.size == 1 and holds_frame(work[0])))
}

// The lanes that have this pipeline hold all of the run.
pub spec fn holds_run(run: Run, pipeline: Pipeline) -> Bool {
  run.queue == pipeline.queue
    and run.delay == pipeline.feedback_delay
    and run.work.size > 0
    and every work in run.work { holds_frame(work) }
}

// The longest that these frames can last, under any rule.
pub spec fn length_of(work: [Work]) -> Int {
  work.sum(each => each.cpu + each.gpu + ticks_per_refresh)
}
