// Why tallying calls gives the same times as counting microseconds.
part of costs

pub spec data Tallied { total: Int, own: Int, until: Int }

pub spec fn tallied(calls: [Call], function: FunctionId) -> Tallied {
  call = calls.last() else return Tallied { total: 0, own: 0, until: 0 }
  before = tallied(calls[..calls.size - 1], function)
  if call.function != function { return before }
  if call.start < before.until { return Tallied { ..before, own: before.own + call.own } }
  Tallied {
    total: before.total + call.end - call.start,
    own: before.own + call.own,
    until: call.end,
  }
}

spec fn is_tallied(cost: Cost, calls: [Call], function: FunctionId) -> Bool {
  cost.total == tallied(calls, function).total and cost.own == tallied(calls, function).own
}

// Each call is within an earlier one, or after it. That stays true when some are left out.
spec fn is_ordered(calls: [Call], duration: Int) -> Bool {
  every later, call in calls {
    call.start <= call.end <= duration and every earlier in 0..later {
      calls[earlier].start <= call.start
        and (call.end <= calls[earlier].end or calls[earlier].end <= call.start)
    }
  }
}

proof fn until_is_last_end(calls: [Call], function: FunctionId, duration: Int) {
  require is_ordered(calls, duration)
  claim every call in calls {
    call.function != function or call.end <= tallied(calls, function).until
  }

  claim tallied(calls, function).until == 0 or any call in calls {
    call.function == function and call.end == tallied(calls, function).until
  }

  if calls.size > 0 {
    until_is_last_end(calls[..calls.size - 1], function, duration)
  }
}

proof fn total_is_counted(calls: [Call], function: FunctionId, duration: Int) {
  require is_ordered(calls, duration), duration >= 0
  claim tallied(calls, function).total
    == range_list(0, duration).count(tick => is_running(calls, :function(function), tick))

  if calls.last() is some(call) {
    before = calls[..calls.size - 1]
    total_is_counted(before, function, duration)
    until_is_last_end(before, function, duration)
    if call.function == function and call.start >= tallied(before, function).until {
      ticks_between(duration, call.start, call.end)
    }
  }
}

proof fn own_is_summed(calls: [Call], function: FunctionId, count: Int) {
  require 0 <= count <= calls.size
  claim tallied(calls[..count], function).own
    == range_list(0, count)
      .sum(at => if calls[at].function == function { Int(calls[at].own) } else { 0 })
}

proof fn frame_is_tallied(frame: Frame, function: FunctionId) {
  claim tallied(frame.calls, function).total == total_time(frame, :function(function))
  claim tallied(frame.calls, function).own == own_time(frame, :function(function))

  total_is_counted(frame.calls, function, frame.duration)
  own_is_summed(frame.calls, function, frame.calls.size)
  own_times_where(frame, frame.calls.size, at => frame.calls.get(at)?.function == function)
}

proof fn idle_is_counted(frame: Frame) {
  claim total_time(frame, :idle) == frame.idle and own_time(frame, :idle) == frame.idle
}

proof fn idle_is_apart(frame: Frame) {
  claim time_inside(frame, :idle, :idle) == frame.idle
    and own_time_inside(frame, :idle, :idle) == frame.idle
  claim every function: FunctionId {
    time_inside(frame, :function(function), :idle) == 0
      and time_inside(frame, :idle, :function(function)) == 0
      and own_time_inside(frame, :function(function), :idle) == 0
      and own_time_inside(frame, :idle, :function(function)) == 0
  }
}

pub proof fn inside_is_in_total(frame: Frame, inner: Cause, outer: Cause) {
  claim time_inside(frame, inner, outer) <= total_time(frame, inner)
  claim time_inside(frame, inner, inner) == total_time(frame, inner)
}

// Those of the first `count` calls whose positions are chosen.
pub spec fn chosen(calls: [Call], count: Int, is_chosen: fn(Int) -> Bool) -> [Call] {
  if not 0 < count <= calls.size { return [] }
  before = chosen(calls, count - 1, is_chosen)
  if is_chosen(count - 1) { before + [calls[count - 1]] } else { before }
}

proof fn chosen_are_ordered(frame: Frame, count: Int, is_chosen: fn(Int) -> Bool) {
  require 0 <= count <= frame.calls.size
  claim every call in chosen(frame.calls, count, is_chosen) {
    any at in 0..count { frame.calls[at] == call }
  }

  claim is_ordered(chosen(frame.calls, count, is_chosen), frame.duration)

  if count > 0 { chosen_are_ordered(frame, count - 1, is_chosen) }
}

proof fn chosen_are_running(
  calls: [Call],
  count: Int,
  is_chosen: fn(Int) -> Bool,
  function: FunctionId,
  tick: Int,
) {
  require 0 <= count <= calls.size
  claim is_running(chosen(calls, count, is_chosen), :function(function), tick)
    == any at in 0..count {
      is_chosen(at) and calls[at].function == function and covers(calls[at], tick)
    }

  if count > 0 {
    chosen_are_running(calls, count - 1, is_chosen, function, tick)
  }
}

proof fn chosen_own_is_summed(
  calls: [Call],
  count: Int,
  is_chosen: fn(Int) -> Bool,
  function: FunctionId,
) {
  require 0 <= count <= calls.size
  claim tallied(chosen(calls, count, is_chosen), function).own
    == range_list(0, count).sum(at => if is_chosen(at) and calls[at].function == function {
      Int(calls[at].own)
    } else {
      0
    })

  if count > 0 { chosen_own_is_summed(calls, count - 1, is_chosen, function) }
}

// Any way of choosing the calls of `inner` that ran inside `outer` gives their time.
pub proof fn inside_is_tallied(
  frame: Frame,
  is_chosen: fn(Int) -> Bool,
  inner: FunctionId,
  outer: Cause,
) {
  require every at, call in frame.calls {
    every tick in call.start..call.end {
      if call.function == inner {
        is_chosen(at) == any earlier in 0..at + 1 {
          Cause.function(frame.calls[earlier].function) == outer
            and covers(frame.calls[earlier], tick)
        }
      }
    }
  }

  claim tallied(chosen(frame.calls, frame.calls.size, is_chosen), inner).total
    == time_inside(frame, :function(inner), outer)

  calls = chosen(frame.calls, frame.calls.size, is_chosen)
  chosen_are_ordered(frame, frame.calls.size, is_chosen)
  total_is_counted(calls, inner, frame.duration)
  prove every tick in 0..frame.duration {
    is_running(calls, :function(inner), tick)
      == runs_inside(frame.calls, :function(inner), outer, tick)
  } by {
    chosen_are_running(frame.calls, frame.calls.size, is_chosen, inner, tick)
  }
}

// Depths and times agree on whether a function is running around the innermost call.
pub proof fn within_is_running(frame: Frame, function: FunctionId) {
  claim every tick in 0..frame.duration {
    is_running(frame.calls, :function(function), tick)
      == is_within(frame.calls, innermost_at(frame.calls, tick), function)
  }
}

proof fn within_is_tallied(frame: Frame, inner: FunctionId, outer: FunctionId) {
  claim tallied(
    chosen(frame.calls, frame.calls.size, at => is_within(frame.calls, at, outer)),
    inner,
  ).total == time_inside(frame, :function(inner), :function(outer))
  claim tallied(
    chosen(frame.calls, frame.calls.size, at => is_within(frame.calls, at, outer)),
    inner,
  ).own == own_time_inside(frame, :function(inner), :function(outer))

  inside_is_tallied(frame, at => is_within(frame.calls, at, outer), inner, :function(outer))
  chosen_own_is_summed(
    frame.calls,
    frame.calls.size,
    at => is_within(frame.calls, at, outer),
    inner,
  )
  own_times_where(
    frame,
    frame.calls.size,
    at => is_within(frame.calls, at, outer) and frame.calls.get(at)?.function == inner,
  )
  within_is_running(frame, outer)
}

pub spec fn starts_inside(calls: [Call], at: Int, outer: Cause) -> Bool {
  0 <= at < calls.size and any earlier in 0..at {
    Cause.function(calls[earlier].function) == outer and calls[at].start < calls[earlier].end
  }
}

// From the start of the call at `count` on, `running` says whether an earlier call of `outer` is.
spec fn is_tracked(
  running: Map<Cause, Micros>,
  calls: [Call],
  count: Int,
  outer: Cause,
  wanted: Nestings,
) -> Bool {
  0 <= count <= calls.size
    and if wanted.outers.has(outer) {
      (if running.get(outer) is some(end) {
        any earlier in 0..count {
          Cause.function(calls[earlier].function) == outer and calls[earlier].end == end
        }
      })
        and every earlier in 0..count {
          if Cause.function(calls[earlier].function) == outer {
            calls[earlier].end <= max(calls[count - 1].start, running.get(outer) else 0)
          }
        }
    }
}

spec fn tallied_inside(calls: [Call], count: Int, nesting: Nesting) -> Tallied {
  :function(inner) = nesting.inner else return Tallied { total: 0, own: 0, until: 0 }
  tallied(chosen(calls, count, at => starts_inside(calls, at, nesting.outer)), inner)
}

spec fn tally_in(tallies: Map<Nesting, Tally>, nesting: Nesting) -> Tally {
  tallies.get(nesting) else Tally {}
}

spec fn is_counted(
  tallies: Map<Nesting, Tally>,
  calls: [Call],
  count: Int,
  nesting: Nesting,
) -> Bool {
  tally_in(tallies, nesting).cost.total == tallied_inside(calls, count, nesting).total
    and tally_in(tallies, nesting).counted_until == tallied_inside(calls, count, nesting).until
}

spec fn is_added_inside(
  before: Map<Nesting, Tally>,
  after: Map<Nesting, Tally>,
  call: Call,
  running: Map<Cause, Micros>,
  nesting: Nesting,
) -> Bool {
  (was, now) = (tally_in(before, nesting), tally_in(after, nesting))
  if nesting.inner == :function(call.function)
      and running.has(nesting.outer)
      and call.start >= was.counted_until {
    now.cost.total == was.cost.total + call.end - call.start and now.counted_until == call.end
  } else {
    now.cost.total == was.cost.total and now.counted_until == was.counted_until
  }
}

proof fn nesting_is_tallied(frame: Frame, nesting: Nesting) {
  require nesting.inner != nesting.outer
  claim tallied_inside(frame.calls, frame.calls.size, nesting).total
    == time_inside(frame, nesting.inner, nesting.outer)

  if nesting.inner is :function(inner) {
    inside_is_tallied(
      frame,
      at => starts_inside(frame.calls, at, nesting.outer),
      inner,
      nesting.outer,
    )
  }
}

// The use's time, if the frame had only its first `count` calls.
spec fn use_time_of(frame: Frame, count: Int, use: Use, library: Library) -> Int {
  range_list(0, frame.duration).count(
    tick => is_use(frame.calls, innermost_of(frame.calls, count, use.function, tick), use, library)
  )
}

// The call's time goes to its own use, and comes off that of the call around it.
spec fn is_use_step(frame: Frame, at: Int, use: Use, library: Library) -> Bool {
  0 <= at < frame.calls.size and {
    call = frame.calls[at]
    outer = innermost_of(frame.calls, at, call.function, call.start)
    use_time_of(frame, at + 1, use, library)
      == use_time_of(frame, at, use, library)
        + (if is_use(frame.calls, at, use, library) { call.end - call.start } else { 0 })
        - (if is_use(frame.calls, outer, use, library) { call.end - call.start } else { 0 })
  }
}

proof fn call_takes_over(frame: Frame, at: Int, use: Use, library: Library) {
  require 0 <= at < frame.calls.size
  claim is_use_step(frame, at, use, library)

  call = frame.calls[at]
  outer = innermost_of(frame.calls, at, call.function, call.start)

  // Calls nest, so all of this call's ticks were the same outer call's, and no other tick changes.
  prove every tick in 0..frame.duration {
    if call.function == use.function and covers(call, tick) {
      innermost_of(frame.calls, at + 1, use.function, tick) == at
        and innermost_of(frame.calls, at, use.function, tick) == outer
    } else {
      innermost_of(frame.calls, at + 1, use.function, tick)
        == innermost_of(frame.calls, at, use.function, tick)
    }
  }

  ticks_between(frame.duration, call.start, call.end)
  counts_differ(
    range_list(0, frame.duration),
    tick => is_use(frame.calls, innermost_of(frame.calls, at, use.function, tick), use, library),
    tick => is_use(
      frame.calls,
      innermost_of(frame.calls, at + 1, use.function, tick),
      use,
      library,
    ),
    tick => call.start <= tick < call.end,
    is_use(frame.calls, outer, use, library),
    is_use(frame.calls, at, use, library),
  )
}

proof fn counts_differ(
  ticks: [Int],
  before: fn(Int) -> Bool,
  after: fn(Int) -> Bool,
  is_taken: fn(Int) -> Bool,
  loses: Bool,
  gains: Bool,
) {
  require every tick in ticks {
    if is_taken(tick) and loses != gains {
      before(tick) == loses and after(tick) == gains
    } else {
      before(tick) == after(tick)
    }
  }

  claim ticks.count(after)
    == ticks.count(before)
      + (if gains { ticks.count(is_taken) } else { 0 })
      - (if loses { ticks.count(is_taken) } else { 0 })

  if ticks.size > 0 {
    counts_differ(ticks[..ticks.size - 1], before, after, is_taken, loses, gains)
  }
}
