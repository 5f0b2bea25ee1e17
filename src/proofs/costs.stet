// Why tallying calls gives the same times as counting microseconds.
part of costs

pub spec data Tallied { total: Int, own: Int, until: Int }

pub spec fn tallied(calls: [Call], function: FunctionId) -> Tallied {
  call = calls.last() else return Tallied { total: 0, own: 0, until: 0 }
  before = tallied(calls[..calls.size - 1], function)
  if call.function != function { return before }
  if call.start < before.until { return Tallied { ..before, own: before.own + call.own } }
  Tallied {
    total: before.total + call.end - call.start,
    own: before.own + call.own,
    until: call.end,
  }
}

pub spec fn is_tallied(cost: Cost, calls: [Call], function: FunctionId) -> Bool {
  cost.total == tallied(calls, function).total and cost.own == tallied(calls, function).own
}

// Each call is within an earlier one, or after it. That stays true when some are left out.
pub spec fn is_ordered(calls: [Call], duration: Int) -> Bool {
  every later, call in calls {
    call.start <= call.end <= duration and every earlier in 0..later {
      calls[earlier].start <= call.start
        and (call.end <= calls[earlier].end or calls[earlier].end <= call.start)
    }
  }
}

proof fn until_is_last_end(calls: [Call], function: FunctionId, duration: Int) {
  require is_ordered(calls, duration)
  claim every call in calls {
    call.function != function or call.end <= tallied(calls, function).until
  }

  claim tallied(calls, function).until == 0 or any call in calls {
    call.function == function and call.end == tallied(calls, function).until
  }

  if calls.size > 0 {
    until_is_last_end(calls[..calls.size - 1], function, duration)
  }
}

pub proof fn total_is_counted(calls: [Call], function: FunctionId, duration: Int) {
  require is_ordered(calls, duration), duration >= 0
  claim tallied(calls, function).total
    == range_list(0, duration).count(tick => is_running(calls, :function(function), tick))

  if calls.last() is some(call) {
    before = calls[..calls.size - 1]
    total_is_counted(before, function, duration)
    until_is_last_end(before, function, duration)
    if call.function == function and call.start >= tallied(before, function).until {
      ticks_between(duration, call.start, call.end)
    }
  }
}

proof fn own_is_summed(calls: [Call], function: FunctionId, count: Int) {
  require 0 <= count <= calls.size
  claim tallied(calls[..count], function).own
    == range_list(0, count)
      .sum(at => if calls[at].function == function { Int(calls[at].own) } else { 0 })
}

proof fn frame_is_tallied(frame: Frame, function: FunctionId) {
  claim tallied(frame.calls, function).total == total_time(frame, :function(function))
  claim tallied(frame.calls, function).own == own_time(frame, :function(function))

  total_is_counted(frame.calls, function, frame.duration)
  own_is_summed(frame.calls, function, frame.calls.size)
  own_times_where(frame, frame.calls.size, at => frame.calls.get(at)?.function == function)
}

proof fn idle_is_counted(frame: Frame) {
  claim total_time(frame, :idle) == frame.idle and own_time(frame, :idle) == frame.idle
}

// The use's time, if the frame had only its first `count` calls.
spec fn use_time_of(frame: Frame, count: Int, use: Use, library: Library) -> Int {
  range_list(0, frame.duration).count(
    tick => is_use(frame.calls, innermost_of(frame.calls, count, use.function, tick), use, library)
  )
}

// The call's time goes to its own use, and comes off that of the call around it.
spec fn is_use_step(frame: Frame, at: Int, use: Use, library: Library) -> Bool {
  0 <= at < frame.calls.size and {
    call = frame.calls[at]
    outer = innermost_of(frame.calls, at, call.function, call.start)
    use_time_of(frame, at + 1, use, library)
      == use_time_of(frame, at, use, library)
        + (if is_use(frame.calls, at, use, library) { call.end - call.start } else { 0 })
        - (if is_use(frame.calls, outer, use, library) { call.end - call.start } else { 0 })
  }
}

proof fn call_takes_over(frame: Frame, at: Int, use: Use, library: Library) {
  require 0 <= at < frame.calls.size
  claim is_use_step(frame, at, use, library)

  call = frame.calls[at]
  outer = innermost_of(frame.calls, at, call.function, call.start)

  // Calls nest, so all of this call's ticks were the same outer call's, and no other tick changes.
  prove every tick in 0..frame.duration {
    if call.function == use.function and covers(call, tick) {
      innermost_of(frame.calls, at + 1, use.function, tick) == at
        and innermost_of(frame.calls, at, use.function, tick) == outer
    } else {
      innermost_of(frame.calls, at + 1, use.function, tick)
        == innermost_of(frame.calls, at, use.function, tick)
    }
  }

  ticks_between(frame.duration, call.start, call.end)
  counts_differ(
    range_list(0, frame.duration),
    tick => is_use(frame.calls, innermost_of(frame.calls, at, use.function, tick), use, library),
    tick => is_use(
      frame.calls,
      innermost_of(frame.calls, at + 1, use.function, tick),
      use,
      library,
    ),
    tick => call.start <= tick < call.end,
    is_use(frame.calls, outer, use, library),
    is_use(frame.calls, at, use, library),
  )
}

proof fn counts_differ(
  ticks: [Int],
  before: fn(Int) -> Bool,
  after: fn(Int) -> Bool,
  is_taken: fn(Int) -> Bool,
  loses: Bool,
  gains: Bool,
) {
  require every tick in ticks {
    if is_taken(tick) and loses != gains {
      before(tick) == loses and after(tick) == gains
    } else {
      before(tick) == after(tick)
    }
  }

  claim ticks.count(after)
    == ticks.count(before)
      + (if gains { ticks.count(is_taken) } else { 0 })
      - (if loses { ticks.count(is_taken) } else { 0 })

  if ticks.size > 0 {
    counts_differ(ticks[..ticks.size - 1], before, after, is_taken, loses, gains)
  }
}
