// The lemmas behind rule 8.
part of sole_slowdown

proof fn one_term_weighs(cause: Cause, evidence: Evidence, outer: Cause) {
  require every other: Cause { other == cause or evidence.own_growth(other) <= 0 }
  claim evidence.weight(outer)
    == min(evidence.total_growth(outer), evidence.extra_inside(cause, outer))

  causes = causes_in(evidence.frame.calls)
  prove causes.has(cause) or own_time_inside(evidence.frame, cause, outer) == 0
  one_term_sums(causes, cause, inner => evidence.extra_inside(inner, outer))
}

proof fn one_term_sums(causes: [Cause], cause: Cause, term: fn(Cause) -> Int) {
  require nesting.are_distinct(causes), every other in causes { other == cause or term(other) == 0 }
  claim causes.sum(term) == if causes.has(cause) { term(cause) } else { 0 }

  if causes.size > 0 { one_term_sums(causes[..causes.size - 1], cause, term) }
}

proof fn own_time_is_inside(frame: Frame, inner: Cause, outer: Cause) {
  claim own_time_inside(frame, inner, outer) <= time_inside(frame, inner, outer)
  claim own_time_inside(frame, inner, inner) == own_time(frame, inner)
}

proof fn slowdown_is_growth(
  function: FunctionId,
  evidence: Evidence,
  frames: [Frame],
  budget: Int,
) {
  require is_sole_slowdown(function, evidence.frame, frames, evidence.baseline.ordinary, budget)
  require evidence.baseline.has_medians_of(frames),
    evidence.overrun == evidence.frame.duration - budget
  claim is_sole_growth(:function(function), evidence, frames)

  slow = evidence.frame
  ordinary = evidence.baseline.ordinary
  cause = Cause.function(function)
  prove every at in ordinary { is_shifted(function, slow, frames[at]) } by {
    times_shift(function, slow, frames[at])
  }

  prove every other: Cause { other == cause or evidence.own_growth(other) <= 0 } by {
    median_is_among(evidence.baseline.usual_own(other), own_times(frames, ordinary, other))
  }

  median_is_among(evidence.baseline.usual_own(cause), own_times(frames, ordinary, cause))
  median_shifts(
    evidence.baseline.usual_own(cause),
    own_times(frames, ordinary, cause),
    evidence.baseline.usual_total(cause),
    total_times(frames, ordinary, cause),
    total_time(slow, cause) - own_time(slow, cause),
  )

  prove every outer: Cause {
    evidence.growth_inside(cause, outer, frames) == evidence.total_growth(outer)
  } by {
    growth_is_inside(function, outer, evidence, frames, budget)
  }
}

// All that anything grew, it grew by running this function for longer.
proof fn growth_is_inside(
  function: FunctionId,
  outer: Cause,
  evidence: Evidence,
  frames: [Frame],
  budget: Int,
) {
  require is_sole_slowdown(function, evidence.frame, frames, evidence.baseline.ordinary, budget)
  require evidence.baseline.has_medians_of(frames)
  claim evidence.growth_inside(:function(function), outer, frames) == evidence.total_growth(outer)

  (slow, ordinary, cause) = (evidence.frame, evidence.baseline.ordinary, Cause.function(function))
  rest = total_time(slow, outer) - time_inside(slow, cause, outer)
  prove every at in ordinary {
    total_time(frames[at], outer) - time_inside(frames[at], cause, outer) == rest
  } by {
    rest_is_unchanged(function, outer, slow, frames[at])
  }

  median_shifts(
    evidence.baseline.usual_inside(frames, cause, outer),
    inside_times(frames, ordinary, cause, outer),
    evidence.baseline.usual_total(outer),
    total_times(frames, ordinary, outer),
    rest,
  )
}

// All of the difference in length is in the function's own time, and in its total.
spec fn is_shifted(function: FunctionId, a: Frame, b: Frame) -> Bool {
  cause = Cause.function(function)
  own_time(a, cause) - own_time(b, cause) == a.duration - b.duration
    and total_time(a, cause) - total_time(b, cause) == a.duration - b.duration
    and every other: Cause { other == cause or own_time(a, other) == own_time(b, other) }
}

spec fn own_sum(frame: Frame, is_chosen: fn(Int) -> Bool) -> Int {
  range_list(0, frame.calls.size)
    .sum(at => if is_chosen(at) { Int(frame.calls[at].own) } else { 0 })
}

proof fn times_are_own_sums(frame: Frame, function: FunctionId) {
  claim own_time(frame, :function(function))
    == own_sum(frame, at => frame.calls.get(at)?.function == function)
  claim total_time(frame, :function(function))
    == own_sum(frame, at => is_within(frame.calls, at, function))

  own_times_where(frame, frame.calls.size, at => frame.calls.get(at)?.function == function)
  own_times_where(frame, frame.calls.size, at => is_within(frame.calls, at, function))
  nesting.within_is_running(frame, function)
}

// If only chosen calls differ, then they make up the whole difference.
proof fn chosen_make_the_difference(
  a: Frame,
  b: Frame,
  count: Int,
  in_a: fn(Int) -> Bool,
  in_b: fn(Int) -> Bool,
) {
  require 0 <= count <= a.calls.size, a.calls.size == b.calls.size
  require every at, call in a.calls {
    in_a(at) == in_b(at) and (in_a(at) or call.own == b.calls[at].own)
  }

  claim range_list(0, count).sum(at => if in_a(at) { Int(a.calls[at].own) } else { 0 })
      - range_list(0, count).sum(at => if in_b(at) { Int(b.calls[at].own) } else { 0 })
    == a.calls[..count].sum(call => call.own) - b.calls[..count].sum(call => call.own)

  if count > 0 { chosen_make_the_difference(a, b, count - 1, in_a, in_b) }
}

proof fn times_shift(function: FunctionId, a: Frame, b: Frame) {
  require differ_only_in(function, a, b)
  claim is_shifted(function, a, b)

  times_are_own_sums(a, function)
  times_are_own_sums(b, function)

  chosen_make_the_difference(
    a,
    b,
    a.calls.size,
    at => a.calls.get(at)?.function == function,
    at => b.calls.get(at)?.function == function,
  )
  chosen_make_the_difference(
    a,
    b,
    a.calls.size,
    at => is_within(a.calls, at, function),
    at => is_within(b.calls, at, function),
  )
  prove own_time(a, :idle) == a.idle and own_time(b, :idle) == b.idle
  prove every other: FunctionId {
    other == function or own_time(a, :function(other)) == own_time(b, :function(other))
  } by {
    times_are_own_sums(a, other)
    times_are_own_sums(b, other)
  }
}

// The call at `at` is within `outer`, but not within a call of `inner` that's within `outer`.
spec fn is_beside(frame: Frame, at: Int, inner: FunctionId, outer: FunctionId) -> Bool {
  is_within(frame.calls, at, outer) and not any above, call in frame.calls {
    call.function == inner
      and is_inside(frame.calls, at, above)
      and is_within(frame.calls, above, outer)
  }
}

proof fn rest_is_own_sum(frame: Frame, inner: FunctionId, outer: FunctionId) {
  claim total_time(frame, :function(outer)) - time_inside(frame, :function(inner), :function(outer))
    == own_sum(frame, at => is_beside(frame, at, inner, outer))

  own_times_where(frame, frame.calls.size, at => is_beside(frame, at, inner, outer))

  counts_add_up(
    range_list(0, frame.duration),
    tick => runs_inside(frame.calls, :function(inner), :function(outer), tick),
    tick => is_beside(frame, innermost_at(frame.calls, tick), inner, outer),
    tick => is_running(frame.calls, :function(outer), tick),
  )
}

proof fn rest_is_unchanged(function: FunctionId, outer: Cause, a: Frame, b: Frame) {
  require differ_only_in(function, a, b)
  claim total_time(a, outer) - time_inside(a, :function(function), outer)
    == total_time(b, outer) - time_inside(b, :function(function), outer)

  if outer is :function(caller) {
    rest_is_own_sum(a, function, caller)
    rest_is_own_sum(b, function, caller)
    prove every at in 0..a.calls.size {
      is_within(a.calls, at, caller) == is_within(b.calls, at, caller)
    }

    prove every at in 0..a.calls.size {
      is_beside(a, at, function, caller) == is_beside(b, at, function, caller)
    }

    prove every at, call in a.calls {
      call.function != function or not is_beside(a, at, function, caller)
    }
  } else {
    prove total_time(a, :idle) == a.idle and total_time(b, :idle) == b.idle
  }
}

proof fn median_is_among(middle: Int, times: [Int]) {
  require is_median(middle, times)
  claim times.has(middle)
}
