// Why recording an event keeps a frame's claims true.
part of frame

// `running` has the latest call at each of its depths. Those haven't ended, and all others have.
spec fn is_stack(running: [Size], calls: [Call], now: Int) -> Bool {
  (every depth, at in running {
    at < calls.size
      and calls[at].depth == depth
      and calls[at].end == max_micros
      and every below in 0..depth { running[below] < at }
  })
    and every at, call in calls {
      call.start <= now
        and (call.depth >= running.size or at <= running[call.depth])
        and (call.end <= now or (call.depth < running.size and at == running[call.depth]))
    }
}

proof fn time_goes_to_top(running: [Size], calls: [Call], from: Int, to: Int) {
  require is_stack(running, calls, from), 0 <= from <= to <= max_micros
  claim every at in -1..calls.size {
    time_as_innermost(calls, to, at)
      == time_as_innermost(calls, from, at) + if at == top(running) { to - from } else { 0 }
  }

  decreases to - from

  if from < to { time_goes_to_top(running, calls, from, to - 1) }
}

spec fn top(running: [Size]) -> Int {
  if running.size == 0 { -1 } else { running[running.size - 1] }
}

proof fn past_is_kept(before: [Call], after: [Call], now: Int) {
  require before.size <= after.size
  require every at, call in after {
    if at < before.size {
      call.start == before[at].start and min(call.end, now) == min(before[at].end, now)
    } else {
      call.start >= now
    }
  }

  claim every at in -1..after.size {
    time_as_innermost(after, now, at) == time_as_innermost(before, now, at)
  }

  claim every at in before.size..after.size { time_as_innermost(after, now, at) == 0 }

  prove every tick in 0..now { innermost_at(after, tick) == innermost_at(before, tick) }
}

pub proof fn ticks_between(duration: Int, from: Int, to: Int) {
  require 0 <= from <= to, duration >= 0
  claim range_list(0, duration).count(tick => from <= tick < to)
    == min(to, duration) - min(from, duration)
}

pub proof fn own_times_of_run(frame: Frame, from: Int, to: Int) {
  require 0 <= from <= to <= frame.calls.size
  claim frame.calls[from..to].sum(call => call.own)
    == range_list(0, frame.duration).count(tick => from <= innermost_at(frame.calls, tick) < to)
  decreases to - from

  if from < to { own_times_of_run(frame, from, to - 1) }
}

pub proof fn counts_add_up(
  ticks: [Int],
  a: fn(Int) -> Bool,
  b: fn(Int) -> Bool,
  either: fn(Int) -> Bool,
) {
  require every tick in ticks {
    either(tick) == (a(tick) or b(tick)) and not (a(tick) and b(tick))
  }

  claim ticks.count(either) == ticks.count(a) + ticks.count(b)
}

// Of the first `count` calls, the chosen ones' own times add up to the ticks that went to them.
pub proof fn own_times_where(frame: Frame, count: Int, is_chosen: fn(Int) -> Bool) {
  require 0 <= count <= frame.calls.size
  claim range_list(0, count).sum(at => if is_chosen(at) { Int(frame.calls[at].own) } else { 0 })
    == range_list(0, frame.duration).count(
      tick => 0 <= innermost_at(frame.calls, tick) < count
        and is_chosen(innermost_at(frame.calls, tick))
    )

  if count > 0 {
    own_times_where(frame, count - 1, is_chosen)
    counts_add_up(
      range_list(0, frame.duration),
      tick => 0 <= innermost_at(frame.calls, tick) < count - 1
        and is_chosen(innermost_at(frame.calls, tick)),
      tick => innermost_at(frame.calls, tick) == count - 1 and is_chosen(count - 1),
      tick => 0 <= innermost_at(frame.calls, tick) < count
        and is_chosen(innermost_at(frame.calls, tick)),
    )
  }
}
