// Why each of the three ways finds how long one cause ran inside another.
part of nesting

proof fn idle_is_apart(frame: Frame) {
  claim time_inside(frame, :idle, :idle) == frame.idle
    and own_time_inside(frame, :idle, :idle) == frame.idle
  claim every function: FunctionId {
    time_inside(frame, :function(function), :idle) == 0
      and time_inside(frame, :idle, :function(function)) == 0
      and own_time_inside(frame, :function(function), :idle) == 0
      and own_time_inside(frame, :idle, :function(function)) == 0
  }
}

pub proof fn inside_is_in_total(frame: Frame, inner: Cause, outer: Cause) {
  claim time_inside(frame, inner, outer) <= total_time(frame, inner)
  claim time_inside(frame, inner, inner) == total_time(frame, inner)
}

// Those of the first `count` calls whose positions are chosen.
spec fn chosen(calls: [Call], count: Int, is_chosen: fn(Int) -> Bool) -> [Call] {
  if not 0 < count <= calls.size { return [] }
  before = chosen(calls, count - 1, is_chosen)
  if is_chosen(count - 1) { before + [calls[count - 1]] } else { before }
}

proof fn chosen_are_ordered(frame: Frame, count: Int, is_chosen: fn(Int) -> Bool) {
  require 0 <= count <= frame.calls.size
  claim every call in chosen(frame.calls, count, is_chosen) {
    any at in 0..count { frame.calls[at] == call }
  }

  claim is_ordered(chosen(frame.calls, count, is_chosen), frame.duration)

  if count > 0 { chosen_are_ordered(frame, count - 1, is_chosen) }
}

proof fn chosen_are_running(
  calls: [Call],
  count: Int,
  is_chosen: fn(Int) -> Bool,
  function: FunctionId,
  tick: Int,
) {
  require 0 <= count <= calls.size
  claim is_running(chosen(calls, count, is_chosen), :function(function), tick)
    == any at in 0..count {
      is_chosen(at) and calls[at].function == function and covers(calls[at], tick)
    }

  if count > 0 {
    chosen_are_running(calls, count - 1, is_chosen, function, tick)
  }
}

proof fn chosen_own_is_summed(
  calls: [Call],
  count: Int,
  is_chosen: fn(Int) -> Bool,
  function: FunctionId,
) {
  require 0 <= count <= calls.size
  claim tallied(chosen(calls, count, is_chosen), function).own
    == range_list(0, count).sum(at => if is_chosen(at) and calls[at].function == function {
      Int(calls[at].own)
    } else {
      0
    })

  if count > 0 { chosen_own_is_summed(calls, count - 1, is_chosen, function) }
}

// Any way of choosing the calls of `inner` that ran inside `outer` gives their time.
proof fn inside_is_tallied(
  frame: Frame,
  is_chosen: fn(Int) -> Bool,
  inner: FunctionId,
  outer: Cause,
) {
  require every at, call in frame.calls {
    every tick in call.start..call.end {
      if call.function == inner {
        is_chosen(at) == any earlier in 0..at + 1 {
          Cause.function(frame.calls[earlier].function) == outer
            and covers(frame.calls[earlier], tick)
        }
      }
    }
  }

  claim tallied(chosen(frame.calls, frame.calls.size, is_chosen), inner).total
    == time_inside(frame, :function(inner), outer)

  calls = chosen(frame.calls, frame.calls.size, is_chosen)
  chosen_are_ordered(frame, frame.calls.size, is_chosen)
  total_is_counted(calls, inner, frame.duration)
  prove every tick in 0..frame.duration {
    is_running(calls, :function(inner), tick)
      == runs_inside(frame.calls, :function(inner), outer, tick)
  } by {
    chosen_are_running(frame.calls, frame.calls.size, is_chosen, inner, tick)
  }
}

// Depths and times agree on whether a function is running around the innermost call.
pub proof fn within_is_running(frame: Frame, function: FunctionId) {
  claim every tick in 0..frame.duration {
    is_running(frame.calls, :function(function), tick)
      == is_within(frame.calls, innermost_at(frame.calls, tick), function)
  }
}

proof fn within_is_tallied(frame: Frame, inner: FunctionId, outer: FunctionId) {
  claim tallied(
    chosen(frame.calls, frame.calls.size, at => is_within(frame.calls, at, outer)),
    inner,
  ).total == time_inside(frame, :function(inner), :function(outer))
  claim tallied(
    chosen(frame.calls, frame.calls.size, at => is_within(frame.calls, at, outer)),
    inner,
  ).own == own_time_inside(frame, :function(inner), :function(outer))

  inside_is_tallied(frame, at => is_within(frame.calls, at, outer), inner, :function(outer))
  chosen_own_is_summed(
    frame.calls,
    frame.calls.size,
    at => is_within(frame.calls, at, outer),
    inner,
  )
  own_times_where(
    frame,
    frame.calls.size,
    at => is_within(frame.calls, at, outer) and frame.calls.get(at)?.function == inner,
  )
  within_is_running(frame, outer)
}

spec fn starts_inside(calls: [Call], at: Int, outer: Cause) -> Bool {
  0 <= at < calls.size and any earlier in 0..at {
    Cause.function(calls[earlier].function) == outer and calls[at].start < calls[earlier].end
  }
}

// From the start of the call at `count` on, `running` says whether an earlier call of `outer` is.
spec fn is_tracked(
  running: Map<Cause, Micros>,
  calls: [Call],
  count: Int,
  outer: Cause,
  wanted: Nestings,
) -> Bool {
  0 <= count <= calls.size
    and if wanted.outers.has(outer) {
      (if running.get(outer) is some(end) {
        any earlier in 0..count {
          Cause.function(calls[earlier].function) == outer and calls[earlier].end == end
        }
      })
        and every earlier in 0..count {
          if Cause.function(calls[earlier].function) == outer {
            calls[earlier].end <= max(calls[count - 1].start, running.get(outer) else 0)
          }
        }
    }
}

spec fn tallied_inside(calls: [Call], count: Int, nesting: Nesting) -> Tallied {
  :function(inner) = nesting.inner else return Tallied { total: 0, own: 0, until: 0 }
  tallied(chosen(calls, count, at => starts_inside(calls, at, nesting.outer)), inner)
}

spec fn tally_in(tallies: Map<Nesting, Tally>, nesting: Nesting) -> Tally {
  tallies.get(nesting) else Tally {}
}

spec fn is_counted(
  tallies: Map<Nesting, Tally>,
  calls: [Call],
  count: Int,
  nesting: Nesting,
) -> Bool {
  tally_in(tallies, nesting).cost.total == tallied_inside(calls, count, nesting).total
    and tally_in(tallies, nesting).counted_until == tallied_inside(calls, count, nesting).until
}

spec fn is_added_inside(
  before: Map<Nesting, Tally>,
  after: Map<Nesting, Tally>,
  call: Call,
  running: Map<Cause, Micros>,
  nesting: Nesting,
) -> Bool {
  (was, now) = (tally_in(before, nesting), tally_in(after, nesting))
  if nesting.inner == :function(call.function)
      and running.has(nesting.outer)
      and call.start >= was.counted_until {
    now.cost.total == was.cost.total + call.end - call.start and now.counted_until == call.end
  } else {
    now.cost.total == was.cost.total and now.counted_until == was.counted_until
  }
}

proof fn nesting_is_tallied(frame: Frame, nesting: Nesting) {
  require nesting.inner != nesting.outer
  claim tallied_inside(frame.calls, frame.calls.size, nesting).total
    == time_inside(frame, nesting.inner, nesting.outer)

  if nesting.inner is :function(inner) {
    inside_is_tallied(
      frame,
      at => starts_inside(frame.calls, at, nesting.outer),
      inner,
      nesting.outer,
    )
  }
}

spec fn span_of(call: Call, causes: [Cause]) -> Span? {
  at = try causes.find(:function(call.function))
  Span { cause_at: try Size.of(at), start: call.start, end: call.end }
}

spec fn spans_of(calls: [Call], causes: [Cause]) -> [Span] {
  calls.filter_map(call => span_of(call, causes))
}

spec fn last_end(spans: [Span], outer: Int) -> Int {
  span = spans.last() else return 0
  before = last_end(spans[..spans.size - 1], outer)
  if span.cause_at == outer { max(before, span.end) } else { before }
}

spec data Swept { time: Int, until: Int }

spec fn swept(spans: [Span], inner: Int, outer: Int) -> Swept {
  span = spans.last() else return Swept { time: 0, until: 0 }
  earlier = spans[..spans.size - 1]
  before = swept(earlier, inner, outer)
  if span.cause_at == inner
      and inner != outer
      and before.until <= span.start < last_end(earlier, outer) {
    Swept { time: before.time + span.end - span.start, until: span.end }
  } else {
    before
  }
}

proof fn one_more_span(calls: [Call], count: Int, causes: [Cause]) {
  require 0 < count <= calls.size
  claim spans_of(calls[..count], causes)
    == spans_of(calls[..count - 1], causes)
      + if span_of(calls[count - 1], causes) is some(span) { [span] } else { [] }
}

proof fn last_end_is_latest(
  calls: [Call],
  count: Int,
  causes: [Cause],
  outer: Size,
  start: Micros,
) {
  require are_distinct(causes), outer < causes.size, 0 <= count <= calls.size
  claim (start < last_end(spans_of(calls[..count], causes), outer)) == any earlier in 0..count {
    Cause.function(calls[earlier].function) == causes[outer] and start < calls[earlier].end
  }

  if count > 0 { last_end_is_latest(calls, count - 1, causes, outer, start) }
}

proof fn sweep_is_tally(
  calls: [Call],
  count: Int,
  causes: [Cause],
  inner: Size,
  outer: Size,
  function: FunctionId,
) {
  require are_distinct(causes), inner < causes.size, outer < causes.size, inner != outer
  require 0 <= count <= calls.size, causes[inner] == :function(function)
  claim swept(spans_of(calls[..count], causes), inner, outer).time
    == tallied(
      chosen(calls, count, at => starts_inside(calls, at, causes.get(outer) else :idle)),
      function,
    ).total
  claim swept(spans_of(calls[..count], causes), inner, outer).until
    == tallied(
      chosen(calls, count, at => starts_inside(calls, at, causes.get(outer) else :idle)),
      function,
    ).until

  if count > 0 {
    one_more_span(calls, count, causes)
    last_end_is_latest(calls, count - 1, causes, outer, calls[count - 1].start)
    sweep_is_tally(calls, count - 1, causes, inner, outer, function)
  }
}

proof fn nothing_is_swept(spans: [Span], inner: Int, outer: Int) {
  require inner == outer or every span in spans { span.cause_at != inner }
  claim swept(spans, inner, outer).time == 0
}

proof fn sweep_is_time_inside(frame: Frame, causes: [Cause], inner: Size, outer: Size) {
  require are_distinct(causes), inner < causes.size, outer < causes.size
  claim swept(spans_of(frame.calls, causes), inner, outer).time
    == if inner == outer { 0 } else { time_inside(frame, causes[inner], causes[outer]) }

  if inner != outer and causes[inner] is :function(function) {
    sweep_is_tally(frame.calls, frame.calls.size, causes, inner, outer, function)
    inside_is_tallied(
      frame,
      at => starts_inside(frame.calls, at, causes.get(outer) else :idle),
      function,
      causes[outer],
    )
  } else {
    nothing_is_swept(spans_of(frame.calls, causes), inner, outer)
  }
}
