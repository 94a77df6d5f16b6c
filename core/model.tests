// Checks the plain version against a model that has a clock, two processors, a screen and real
// queues. Nothing in the model can look ahead, and it calls none of the package's code.

import ./plain
import ./rule { Rule }
import ./samples { any_rule, any_trace }
import ./score { Score }
import ./trace { Trace, Work }

const period = 16_384

data Job { frame: Int, started: Int, scale: Int, gpu_time: Int }
data Message { arrives: Int, job: Job, missed: Bool }

data Machine {
  now: Int = 0,
  started: Int = 0,
  on_cpu: (Job, Int)? = none,
  waiting_for_gpu: Deque<Job> = Deque(),
  on_gpu: (Job, Int)? = none,
  finished: Deque<Job> = Deque(),
  messages: Deque<Message> = Deque(),
  scale: Int = 64,
  load: Int = 0,
  calm: Int = 0,
  // The frame that each refresh showed, from the first that showed one.
  screen: List<Int> = [],
  appeared: List<(Job, Int)> = [],
}

fn Machine.hear(edit self, message: Message, rule: Rule) {
  @load += (message.job.gpu_time - @load).floor_div(2.pow(rule.smoothing))
  var drop = 0
  if 100 * @load > period * Int(rule.drop_above) { drop = rule.drop_step }
  if message.missed and rule.miss_step > drop { drop = rule.miss_step }
  if drop == 0 and 100 * @load < period * Int(rule.raise_below) { @calm += 1 } else { @calm = 0 }
  if drop > 0 and message.job.scale - drop < @scale { @scale = message.job.scale - drop }
  if @calm == rule.patience {
    @scale += rule.raise_step
    @calm = 0
  }

  @scale = @scale.clamp(rule.lowest, 64)
}

// Does one thing that's ready to happen, apart from starting a frame or refreshing.
fn Machine.settle(edit self, trace: Trace, rule: Rule) -> Bool {
  if @on_cpu is some((job, done)) and done == @now {
    @waiting_for_gpu.push_back(job)
    @on_cpu = none
  } else if @on_gpu is some((job, done)) and done == @now {
    // It missed if the screen is already repeating the frame before it.
    missed = @screen.size >= 2 and @screen[@screen.size - 2] == job.frame - 1
    @messages.push_back(Message { arrives: @now + trace.feedback_delay, job, missed })
    @finished.push_back(job)
    @on_gpu = none
  } else if @on_gpu is none and @waiting_for_gpu.pop_front() is some(job) {
    @on_gpu = (job, @now + job.gpu_time)
  } else if @messages.first() is some(message) and message.arrives == @now {
    @hear(message, rule)
    _ = @messages.pop_front()
  } else {
    return false
  }

  true
}

fn Machine.start_frame(edit self, trace: Trace, rule: Rule) -> Bool {
  if @on_cpu is not none or @started - @appeared.size == rule.queue { return false }
  work = trace.work.get(@started) else return false
  gpu_time = (work.gpu * @scale * @scale + 4_095) / 4_096
  @on_cpu = (Job { frame: @started, started: @now, scale: @scale, gpu_time }, @now + work.cpu)
  @started += 1
  true
}

fn Machine.refresh(edit self) {
  if @finished.pop_front() is some(job) { @appeared.push((job, @now)) }
  if @appeared.last() is some((job, _)) { @screen.push(job.frame) }
}

fn run_machine(trace: Trace, rule: Rule) -> Machine {
  var machine = Machine {}, next_refresh = period
  while machine.appeared.size < trace.work.size {
    if machine.settle(trace, rule) or machine.start_frame(trace, rule) { continue }
    if machine.now == next_refresh {
      machine.refresh()
      next_refresh += period
      continue
    }

    var next = next_refresh
    if machine.on_cpu is some((_, done)) { next = min(next, done) }
    if machine.on_gpu is some((_, done)) { next = min(next, done) }
    if machine.messages.first() is some(message) { next = min(next, message.arrives) }
    machine.now = next
  }

  machine
}

test "the plain version agrees with the model" (size: u8) {
  trace = any_trace(1 + size % 60)
  rule = any_rule()
  machine = run_machine(trace, rule)
  timings = plain.timeline(trace, rule)
  expect timings.map(it => (it.start, Int(it.report.scale), it.refresh * period))
    == machine.appeared.map(((job, at)) => (job.started, job.scale, at))

  var repeats = 0
  for at, frame in machine.screen {
    expect plain.frame_at(timings, timings[0].refresh + at) == frame
    if at > 0 and machine.screen[at - 1] == frame { repeats += 1 }
  }

  var pulsing = 0, on_screen = 64
  for (job, _) in machine.appeared {
    if job.scale > on_screen { pulsing += job.scale - on_screen }
    on_screen = job.scale
  }

  expect plain.score(trace, rule) == Score {
    frames: trace.work.size,
    repeats,
    total_delay: machine.appeared.sum(((job, at)) => at - job.started),
    total_scale: machine.appeared.sum(((job, _)) => job.scale),
    pulsing,
  }
}
