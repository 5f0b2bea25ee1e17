// Why the stacks find each call's caller, and why the callers' times are those that were counted.
part of callers

// These calls are outside the library and around the last of the first `count`, outermost first.
spec fn are_around(above: [Size], calls: [Call], count: Int, library: Library) -> Bool {
  every later, outer in above {
    is_own_around(calls, count - 1, outer, library)
      and every earlier in 0..later { above[earlier] < outer }
  }
}

proof fn last_is_caller(above: [Size], calls: [Call], at: Int, library: Library) {
  require 0 <= at < calls.size, are_around(above, calls, at, library)
  require every outer in 0..at {
    above.has(outer) or not is_own_around(calls, at, outer, library)
  }

  require above.is_empty() or calls[above[above.size - 1]].depth < calls[at].depth
  claim every outer in above { is_own_around(calls, at, outer, library) }
  claim every caller: FunctionId {
    is_called_by(calls, at, caller, library)
      == (above.last() is some(outer) and calls[outer].function == caller)
  }
}

spec fn is_outer_call(found: Size?, calls: [Call], at: Int) -> Bool {
  0 <= at < calls.size
    and innermost_of(calls, at, calls[at].function, calls[at].start)
      == if found is some(outer) { Int(outer) } else { -1 }
}

spec fn stack_in(stacks: Map<FunctionId, List<Size>>, function: FunctionId) -> [Size] {
  if stacks.get(function) is some(stack) { stack } else { [] }
}

// These are some of the function's calls among the first `count`, in order, and the rest ended by
// `now`.
spec fn are_calls_of(
  stack: [Size],
  calls: [Call],
  count: Int,
  function: FunctionId,
  now: Int,
) -> Bool {
  count <= calls.size
    and (every later, at in stack {
      at < count
        and calls[at].function == function
        and every earlier in 0..later { stack[earlier] < at }
    })
    and every at in 0..count {
      calls[at].function != function or calls[at].end <= now or stack.has(at)
    }
}

spec fn has_running(stack: [Size], calls: [Call], count: Int, function: FunctionId) -> Bool {
  opaque
  are_calls_of(stack, calls, count, function, calls.get(count - 1)?.start else 0)
}

// The use's time, if the frame had only its first `count` calls.
spec fn use_time_of(frame: Frame, count: Int, use: Use, library: Library) -> Int {
  range_list(0, frame.duration).count(
    tick => is_use(frame.calls, innermost_of(frame.calls, count, use.function, tick), use, library)
  )
}

// The call's time goes to its own use, and comes off that of the call around it.
spec fn is_use_step(frame: Frame, at: Int, use: Use, library: Library) -> Bool {
  0 <= at < frame.calls.size and {
    call = frame.calls[at]
    outer = innermost_of(frame.calls, at, call.function, call.start)
    use_time_of(frame, at + 1, use, library)
      == use_time_of(frame, at, use, library)
        + (if is_use(frame.calls, at, use, library) { call.end - call.start } else { 0 })
        - (if is_use(frame.calls, outer, use, library) { call.end - call.start } else { 0 })
  }
}

proof fn call_takes_over(frame: Frame, at: Int, use: Use, library: Library) {
  require 0 <= at < frame.calls.size
  claim is_use_step(frame, at, use, library)

  call = frame.calls[at]
  outer = innermost_of(frame.calls, at, call.function, call.start)

  // Calls nest, so all of this call's ticks were the same outer call's, and no other tick changes.
  prove every tick in 0..frame.duration {
    if call.function == use.function and covers(call, tick) {
      innermost_of(frame.calls, at + 1, use.function, tick) == at
        and innermost_of(frame.calls, at, use.function, tick) == outer
    } else {
      innermost_of(frame.calls, at + 1, use.function, tick)
        == innermost_of(frame.calls, at, use.function, tick)
    }
  }

  ticks_between(frame.duration, call.start, call.end)
  counts_differ(
    range_list(0, frame.duration),
    tick => is_use(frame.calls, innermost_of(frame.calls, at, use.function, tick), use, library),
    tick => is_use(
      frame.calls,
      innermost_of(frame.calls, at + 1, use.function, tick),
      use,
      library,
    ),
    tick => call.start <= tick < call.end,
    is_use(frame.calls, outer, use, library),
    is_use(frame.calls, at, use, library),
  )
}

proof fn counts_differ(
  ticks: [Int],
  before: fn(Int) -> Bool,
  after: fn(Int) -> Bool,
  is_taken: fn(Int) -> Bool,
  loses: Bool,
  gains: Bool,
) {
  require every tick in ticks {
    if is_taken(tick) and loses != gains {
      before(tick) == loses and after(tick) == gains
    } else {
      before(tick) == after(tick)
    }
  }

  claim ticks.count(after)
    == ticks.count(before)
      + (if gains { ticks.count(is_taken) } else { 0 })
      - (if loses { ticks.count(is_taken) } else { 0 })

  if ticks.size > 0 {
    counts_differ(ticks[..ticks.size - 1], before, after, is_taken, loses, gains)
  }
}
