// How a narrow lane's state is packed between stretches, and how it's turned into a wide lane's and
// back.

import ./batch { Pipeline, Row, Words, lanes, row_of, state_in }
import ./proofs/leading
import ./proofs/widths {
  is_narrowed, is_narrowed_field, is_widened, is_widened_word, refreshes_since,
}
import ./rule { full_scale }
import ./trace { ticks_per_refresh }
import ./wide { Clocks, Memory, Recent }
import ./proofs/wide_lane

// A lane's state is a list of 16-bit fields: these four, and then one for each recent frame, newest
// first. The scale is the one that the newest frame got, from which the next one may rise.
pub const slack_field = 0
pub const load_field = 1
pub const scale_field = 2
pub const calm_field = 3

pub fn state_size(pipeline: Pipeline) -> Int { (4 + pipeline.window()).ceil_div(4) }

// A recent frame's field has its answer, the refreshes that it missed, and its report's lead, which
// is how many refreshes sooner it arrives than it would with no slack and no later misses. A longer
// lead than this makes no difference, since the report is in time for any frame.
pub const longest_lead = 127

pub inline fn recent_field(answer: u16, lead: u16, missed: u16) -> u16 {
  claim if answer <= full_scale {
    answer_in(result) == answer
      and lead_in(result) == min(lead, longest_lead)
      and missed_in(result) == missed
  }

  answer | (min(lead, longest_lead) << 7) | (missed << 14)
}

pub inline fn answer_in(field: u16) -> u16 { field & 127 }
pub inline fn lead_in(field: u16) -> u16 { (field >> 7) & 127 }
pub inline fn missed_in(field: u16) -> u16 { field >> 14 }

pub spec fn field_in(state: [u64], field: Int) -> u16 {
  opaque

  if 0 <= field < 4 * state.size { quarter_of(state[field / 4], field % 4) } else { 0 }
}

spec fn quarter_of(word: u64, quarter: Int) -> u16 {
  require 0 <= quarter < 4

  u16.wrap(word >> (16 * quarter))
}

pub inline fn read_field(packed: [Words], field: Size) -> Row {
  claim every k in 0..lanes { result[k] == field_in(state_in(packed, k), field) }

  row_of(k => u16.wrap(packed[field >> 2][k] >> (16 * (field & 3))))
}

// The fields before this one have been written, and the rest are still zeros.
pub spec fn is_written_up_to(packed: [Words], next: Int) -> Bool {
  every k in 0..lanes {
    every field in next..4 * packed.size { field_in(state_in(packed, k), field) == 0 }
  }
}

pub spec fn begins_with(
  packed: [Words],
  slack: Row,
  load: Row,
  scale: Row,
  calm_reports: Row,
) -> Bool {
  every k in 0..lanes {
    field_in(state_in(packed, k), slack_field) == slack[k]
      and field_in(state_in(packed, k), load_field) == load[k]
      and field_in(state_in(packed, k), scale_field) == scale[k]
      and field_in(state_in(packed, k), calm_field) == calm_reports[k]
  }
}

pub inline fn clear_fields(edit packed: [Words]) {
  claim is_written_up_to(packed, 0)

  packed.fill([0; lanes])
}

pub inline fn write_field(edit packed: [Words], field: Size, row: Row) {
  proved require is_written_up_to(packed, field)
  claim is_written_up_to(packed, field + 1)
  claim every k in 0..lanes { field_in(state_in(packed, k), field) == row[k] }
  claim every k in 0..lanes {
    every other in 0..field {
      field_in(state_in(packed, k), other) == field_in(state_in(old packed, k), other)
    }
  }

  for k in 0..lanes { packed[field >> 2][k] |= u64(row[k]) << (16 * (field & 3)) }
  prove every k in 0..lanes {
    every other in 0..4 * packed.size {
      field_in(state_in(packed, k), other)
        == if other == field { row[k] } else { field_in(state_in(old packed, k), other) }
    }
  } by {
    unfold field_in(state_in(old packed, k), field)
    sets_a_quarter((old packed)[field / 4][k], field % 4, row[k], other % 4)
  }
}

proof fn sets_a_quarter(word: u64, quarter: Int, value: u16, other: Int) {
  require 0 <= quarter < 4, 0 <= other < 4, quarter_of(word, quarter) == 0
  claim quarter_of(word | u64(u64(value) << (16 * quarter)), other)
    == if other == quarter { value } else { quarter_of(word, other) }

  cases quarter, other
}

// Returns the state in which every rule starts a trace, with this much slack to its first frame.
pub fn opening(slack: u16, pipeline: Pipeline) -> List<Words> {
  claim leading.is_opening(state_in(result, 0), slack, pipeline)

  var packed: List<Words> = List.filled(state_size(pipeline), [0; lanes])
  clear_fields(edit packed)
  write_field(edit packed, slack_field, [slack; lanes])
  write_field(edit packed, scale_field, [full_scale; lanes])
  for age in 1..pipeline.window() + 1 {
    write_field(edit packed, calm_field + age, [recent_field(full_scale, 0, 0); lanes])
  }

  packed
}

// Turns the first `count` states of a batch from wide to narrow. Returns false if one doesn't fit,
// as when a lane is still catching up after a hitch.
pub fn from_wide(states: [Words], pipeline: Pipeline, count: Int, edit packed: [Words]) -> Bool {
  require count <= lanes, packed.size == state_size(pipeline)
  claim if result {
    every k in 0..count {
      is_narrowed(state_in(states, k), state_in(packed, k), pipeline)
    }
  }

  var slack: Row = [0; lanes], load: Row = [0; lanes]
  var scale: Row = [0; lanes], calm_reports: Row = [0; lanes]
  for k in 0..count {
    invariant every done in 0..k {
      newest = wide_lane.beat_in(state_in(states, done), 1)
      newest.cpu_done <= wide_lane.beat_in(state_in(states, done), pipeline.queue).shown
        and slack[done] == -newest.gpu_done
        and load[done] == newest.mind.load < u16.max_value()
        and scale[done] == newest.scale
        and calm_reports[done] == newest.mind.calm_reports
    }

    (clocks, memory) = (Clocks.of(states[0][k]), Memory.of(states[1][k]))
    freed = -Int(Recent.of(states[1 + pipeline.queue][k]).refreshes_ago) * ticks_per_refresh
    if clocks.cpu_done > freed or memory.load >= u16.max_value() { return false }
    slack[k] = u16.of(-Int(clocks.gpu_done)) else return false
    load[k] = u16(memory.load)
    scale[k] = memory.scale
    calm_reports[k] = memory.calm_reports
  }

  clear_fields(edit packed)
  write_field(edit packed, slack_field, slack)
  write_field(edit packed, load_field, load)
  write_field(edit packed, scale_field, scale)
  write_field(edit packed, calm_field, calm_reports)
  for age in 1..pipeline.window() + 1 {
    invariant begins_with(packed, slack, load, scale, calm_reports)
    invariant every k in 0..count {
      every newer in 1..age {
        field = field_in(state_in(packed, k), calm_field + newer)
        is_narrowed_field(state_in(states, k), field, pipeline, newer)
      }
    }

    var fields: Row = [0; lanes]
    for k in 0..count {
      invariant every done in 0..k {
        is_narrowed_field(state_in(states, done), fields[done], pipeline, age)
      }

      recent = Recent.of(states[1 + age][k])
      before = if age < pipeline.queue {
        Recent.of(states[2 + age][k]).refreshes_ago
      } else {
        recent.refreshes_ago + 1
      }

      missed = Int(before) - Int(recent.refreshes_ago) - 1
      if not (0 <= missed <= 3) { return false }
      lead = latest_arrival(pipeline, age) - Int(recent.arrives).ceil_div(ticks_per_refresh)
      fields[k] = recent_field(recent.answer, u16(min(lead, longest_lead)), u16(missed))
    }

    write_field(edit packed, calm_field + age, fields)
  }

  true
}

// The reverse. A report's arrival has been rounded up to a refresh, which changes nothing as long
// as frames start at refreshes. So the next `window` frames have to be ordinary ones.
pub fn to_wide(packed: [Words], pipeline: Pipeline, edit states: [Words]) {
  require states.size == wide.state_size(pipeline)
  claim every k in 0..lanes {
    is_widened(state_in(packed, k), state_in(states, k), pipeline)
  }

  var refreshes_ago: Row = [0; lanes]
  for age in 1..pipeline.window() + 1 {
    invariant every k in 0..lanes {
      refreshes_ago[k] == refreshes_since(state_in(packed, k), min(age, pipeline.queue))
    }

    invariant every k in 0..lanes {
      every newer in 1..age {
        is_widened_word(state_in(packed, k), states[1 + newer][k], pipeline, newer)
      }
    }

    fields = read_field(packed, calm_field + age)
    widen_fields(fields, refreshes_ago, latest_arrival(pipeline, age), edit states[1 + age])
    if age < pipeline.queue {
      for k in 0..lanes { refreshes_ago[k] += 1 + missed_in(fields[k]) }
    }
  }

  spec recents = states
  (slack, load) = (read_field(packed, slack_field), read_field(packed, load_field))
  scale = read_field(packed, scale_field)
  for k, calm_reports in read_field(packed, calm_field) {
    invariant every at in 2..states.size { states[at] == recents[at] }
    invariant every done in 0..k {
      (clocks, memory) = (Clocks.of(states[0][done]), Memory.of(states[1][done]))
      clocks.cpu_done == -Int(refreshes_ago[done]) * ticks_per_refresh
        and clocks.gpu_done == -Int(slack[done])
        and memory.load == load[done]
        and memory.scale == scale[done]
        and memory.calm_reports == field_in(state_in(packed, done), calm_field)
    }

    cpu_done = -i32(refreshes_ago[k]) * ticks_per_refresh
    states[0][k] = Clocks { cpu_done, gpu_done: -i32(slack[k]) }.word()
    states[1][k] = Memory { load: load[k], calm_reports, scale: u8(scale[k]) }.word()
  }
}

inline fn widen_fields(fields: Row, refreshes_ago: Row, latest: Int, edit words: Words) {
  claim every k in 0..lanes {
    recent = Recent.of(words[k])
    recent.refreshes_ago == refreshes_ago[k]
      and recent.arrives == (latest - lead_in(fields[k])) * ticks_per_refresh
      and recent.answer == answer_in(fields[k])
  }

  for k, field in fields {
    arrives = i32((latest - Int(lead_in(field))) * ticks_per_refresh)
    words[k] =
      Recent { refreshes_ago: refreshes_ago[k], arrives, answer: u8(answer_in(field)) }.word()
  }
}

// The refresh by which the report from `age` frames ago arrives if it has no lead, counted from the
// newest frame's appearance.
fn latest_arrival(pipeline: Pipeline, age: Int) -> Int {
  pipeline.window() - pipeline.queue + 1 - age
}
