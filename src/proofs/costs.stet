// Why tallying calls gives the same times as counting microseconds.
part of costs

pub spec data Tallied { total: Int, own: Int, until: Int }

pub spec fn tallied(calls: [Call], function: FunctionId) -> Tallied {
  call = calls.last() else return Tallied { total: 0, own: 0, until: 0 }
  before = tallied(calls[..calls.size - 1], function)
  if call.function != function { return before }
  if call.start < before.until { return Tallied { ..before, own: before.own + call.own } }
  Tallied {
    total: before.total + call.end - call.start,
    own: before.own + call.own,
    until: call.end,
  }
}

pub spec fn is_tallied(cost: Cost, calls: [Call], function: FunctionId) -> Bool {
  cost.total == tallied(calls, function).total and cost.own == tallied(calls, function).own
}

// Each call is within an earlier one, or after it. That stays true when some are left out.
pub spec fn is_ordered(calls: [Call], duration: Int) -> Bool {
  every later, call in calls {
    call.start <= call.end <= duration and every earlier in 0..later {
      calls[earlier].start <= call.start
        and (call.end <= calls[earlier].end or calls[earlier].end <= call.start)
    }
  }
}

proof fn until_is_last_end(calls: [Call], function: FunctionId, duration: Int) {
  require is_ordered(calls, duration)
  claim every call in calls {
    call.function != function or call.end <= tallied(calls, function).until
  }

  claim tallied(calls, function).until == 0 or any call in calls {
    call.function == function and call.end == tallied(calls, function).until
  }

  if calls.size > 0 {
    until_is_last_end(calls[..calls.size - 1], function, duration)
  }
}

pub proof fn total_is_counted(calls: [Call], function: FunctionId, duration: Int) {
  require is_ordered(calls, duration), duration >= 0
  claim tallied(calls, function).total
    == range_list(0, duration).count(tick => is_running(calls, :function(function), tick))

  if calls.last() is some(call) {
    before = calls[..calls.size - 1]
    total_is_counted(before, function, duration)
    until_is_last_end(before, function, duration)
    if call.function == function and call.start >= tallied(before, function).until {
      ticks_between(duration, call.start, call.end)
    }
  }
}

proof fn own_is_summed(calls: [Call], function: FunctionId, count: Int) {
  require 0 <= count <= calls.size
  claim tallied(calls[..count], function).own
    == range_list(0, count)
      .sum(at => if calls[at].function == function { Int(calls[at].own) } else { 0 })
}

proof fn frame_is_tallied(frame: Frame, function: FunctionId) {
  claim tallied(frame.calls, function).total == total_time(frame, :function(function))
  claim tallied(frame.calls, function).own == own_time(frame, :function(function))

  total_is_counted(frame.calls, function, frame.duration)
  own_is_summed(frame.calls, function, frame.calls.size)
  own_times_where(frame, frame.calls.size, at => frame.calls.get(at)?.function == function)
}

proof fn idle_is_counted(frame: Frame) {
  claim total_time(frame, :idle) == frame.idle and own_time(frame, :idle) == frame.idle
}
