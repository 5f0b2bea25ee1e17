// Why one sweep over the spans finds how long each cause ran inside another.
part of nesting

spec fn span_of(call: Call, causes: [Cause]) -> Span? {
  at = try causes.find(:function(call.function))
  Span { cause_at: try Size.of(at), start: call.start, end: call.end }
}

spec fn spans_of(calls: [Call], causes: [Cause]) -> [Span] {
  calls.filter_map(call => span_of(call, causes))
}

spec fn last_end(spans: [Span], outer: Int) -> Int {
  span = spans.last() else return 0
  before = last_end(spans[..spans.size - 1], outer)
  if span.cause_at == outer { max(before, span.end) } else { before }
}

spec data Swept { time: Int, until: Int }

spec fn swept(spans: [Span], inner: Int, outer: Int) -> Swept {
  span = spans.last() else return Swept { time: 0, until: 0 }
  earlier = spans[..spans.size - 1]
  before = swept(earlier, inner, outer)
  if span.cause_at == inner
      and inner != outer
      and before.until <= span.start < last_end(earlier, outer) {
    Swept { time: before.time + span.end - span.start, until: span.end }
  } else {
    before
  }
}

proof fn one_more_span(calls: [Call], count: Int, causes: [Cause]) {
  require 0 < count <= calls.size
  claim spans_of(calls[..count], causes)
    == spans_of(calls[..count - 1], causes)
      + if span_of(calls[count - 1], causes) is some(span) { [span] } else { [] }
}

proof fn last_end_is_latest(
  calls: [Call],
  count: Int,
  causes: [Cause],
  outer: Size,
  start: Micros,
) {
  require are_distinct(causes), outer < causes.size, 0 <= count <= calls.size
  claim (start < last_end(spans_of(calls[..count], causes), outer)) == any earlier in 0..count {
    Cause.function(calls[earlier].function) == causes[outer] and start < calls[earlier].end
  }

  if count > 0 { last_end_is_latest(calls, count - 1, causes, outer, start) }
}

proof fn sweep_is_tally(
  calls: [Call],
  count: Int,
  causes: [Cause],
  inner: Size,
  outer: Size,
  function: FunctionId,
) {
  require are_distinct(causes), inner < causes.size, outer < causes.size, inner != outer
  require 0 <= count <= calls.size, causes[inner] == :function(function)
  claim swept(spans_of(calls[..count], causes), inner, outer).time
    == tallied(
      chosen(calls, count, at => starts_inside(calls, at, causes.get(outer) else :idle)),
      function,
    ).total
  claim swept(spans_of(calls[..count], causes), inner, outer).until
    == tallied(
      chosen(calls, count, at => starts_inside(calls, at, causes.get(outer) else :idle)),
      function,
    ).until

  if count > 0 {
    one_more_span(calls, count, causes)
    last_end_is_latest(calls, count - 1, causes, outer, calls[count - 1].start)
    sweep_is_tally(calls, count - 1, causes, inner, outer, function)
  }
}

proof fn nothing_is_swept(spans: [Span], inner: Int, outer: Int) {
  require inner == outer or every span in spans { span.cause_at != inner }
  claim swept(spans, inner, outer).time == 0
}

proof fn sweep_is_time_inside(frame: Frame, causes: [Cause], inner: Size, outer: Size) {
  require are_distinct(causes), inner < causes.size, outer < causes.size
  claim swept(spans_of(frame.calls, causes), inner, outer).time
    == if inner == outer { 0 } else { time_inside(frame, causes[inner], causes[outer]) }

  if inner != outer and causes[inner] is :function(function) {
    sweep_is_tally(frame.calls, frame.calls.size, causes, inner, outer, function)
    costs.inside_is_tallied(
      frame,
      at => starts_inside(frame.calls, at, causes.get(outer) else :idle),
      function,
      causes[outer],
    )
  } else {
    nothing_is_swept(spans_of(frame.calls, causes), inner, outer)
  }
}
