// Works out how long one function ran inside another, in one frame.
//
// `time_inside` defines that time. There are three ways to find it, since each question would be
// too slow to answer in the other two ways:
// - `costs_within` is for one outer function and everything inside it. It alone gives own times.
//   It reads the whole frame for each outer function, so it suits weighing a slow frame's suspects.
// - `wanted_times` is for chosen inner and outer functions, of which few run at once. It reads the
//   frame once for them all, so it suits the many ordinary frames.
// - `find_inside` is for every pair of some functions, which may all run at once. It only keeps
//   whether each time passes a limit, so it suits comparing a slow frame's candidates.
part proofs/nesting

import bitset { BitSet }
import ./costs {
  Cause, Costs, Tallied, Tally, cost_in, is_ordered, is_running, owner_at, tallied,
  total_is_counted, total_time,
}
import ./frame { Call, Frame, FunctionId, Micros, covers, innermost_at, is_within, own_times_where }

// One function, as it runs inside another at any depth.
pub data Nesting { inner: Cause, outer: Cause }

// Some of the nestings: those of each of `inners` in each of `outers`.
pub data Nestings { inners: Set<Cause> = Set(), outers: Set<Cause> = Set() }

pub spec fn Nestings.has(self, nesting: Nesting) -> Bool {
  @inners.has(nesting.inner) and @outers.has(nesting.outer) and nesting.inner != nesting.outer
}

// A call of `inner` is running, and it's a call of `outer` too, or was made during one.
pub spec fn runs_inside(calls: [Call], inner: Cause, outer: Cause, tick: Int) -> Bool {
  if inner is :idle { return outer is :idle and is_running(calls, :idle, tick) }
  any at, call in calls {
    Cause.function(call.function) == inner and covers(call, tick) and any earlier in 0..at + 1 {
      Cause.function(calls[earlier].function) == outer and covers(calls[earlier], tick)
    }
  }
}

pub spec fn time_inside(frame: Frame, inner: Cause, outer: Cause) -> Int {
  range_list(0, frame.duration).count(tick => runs_inside(frame.calls, inner, outer, tick))
}

pub spec fn own_time_inside(frame: Frame, inner: Cause, outer: Cause) -> Int {
  range_list(0, frame.duration)
    .count(tick => owner_at(frame.calls, tick) == inner and is_running(frame.calls, outer, tick))
}

// Returns what each cause cost while `outer` was running.
pub fn costs_within(frame: Frame, outer: Cause) -> Costs {
  claim every cause: Cause {
    cost_in(result, cause).total == time_inside(frame, cause, outer)
      and cost_in(result, cause).own == own_time_inside(frame, cause, outer)
  }

  proof idle_is_apart(frame)
  :function(function) = outer else return costs.of_idle(frame)
  marks = frame.mark_within(function)
  var calls = List<Call>()
  for at, call in frame.calls {
    invariant calls == chosen(frame.calls, at, each => is_within(frame.calls, each, function))

    if marks[at] { calls.push(call) }
  }

  prove every inner: FunctionId {
    tallied(calls, inner).total == time_inside(frame, :function(inner), outer)
      and tallied(calls, inner).own == own_time_inside(frame, :function(inner), outer)
  } by {
    within_is_tallied(frame, inner, function)
  }

  costs.of_calls(calls)
}

// Returns the time of each nesting that's wanted. It takes one pass, however many those are.
pub fn wanted_times(frame: Frame, wanted: Nestings) -> Map<Nesting, Int> {
  claim every nesting: Nesting {
    if wanted.has(nesting) {
      (result.get(nesting) else 0) == time_inside(frame, nesting.inner, nesting.outer)
    }
  }

  var tallies = Map<Nesting, Tally>()
  var running = Map<Cause, Micros>()  // when the outermost call of each of `outers` ends
  for at, call in frame.calls {
    invariant every outer: Cause { is_tracked(running, frame.calls, at, outer, wanted) }
    invariant every nesting: Nesting {
      if wanted.has(nesting) { is_counted(tallies, frame.calls, at, nesting) }
    }

    cause = Cause.function(call.function)
    if not wanted.inners.has(cause) and not wanted.outers.has(cause) { continue }

    running.retain((_, end) => call.start < end)
    if wanted.inners.has(cause) { add_inside(edit tallies, call, running) }
    if wanted.outers.has(cause) and not running.has(cause) { running[cause] = call.end }
  }

  prove every nesting: Nesting {
    nesting.inner == nesting.outer
      or tallied_inside(frame.calls, frame.calls.size, nesting).total
        == time_inside(frame, nesting.inner, nesting.outer)
  } by {
    nesting_is_tallied(frame, nesting)
  }

  var times = Map<Nesting, Int>()
  for nesting, tally in tallies { times[nesting] = tally.cost.total }
  times
}

fn add_inside(edit tallies: Map<Nesting, Tally>, call: Call, running: Map<Cause, Micros>) {
  claim every nesting: Nesting {
    is_added_inside(old tallies, tallies, call, running, nesting)
  }

  inner = Cause.function(call.function)
  for outer, _ in running {
    invariant every each: Nesting {
      if _rest.has(each.outer) {
        tallies.get(each) == (old tallies).get(each)
      } else {
        is_added_inside(old tallies, tallies, call, running, each)
      }
    }

    tallies.get_or_insert(Nesting { inner, outer }, Tally {}).add(call)
  }
}

// A call of the cause whose position is `cause_at`.
type Span { cause_at: Size, start: Micros, end: Micros }

pub spec fn are_distinct(causes: [Cause]) -> Bool {
  every later, cause in causes {
    every earlier in 0..later { causes[earlier] != cause }
  }
}

fn list_spans(frame: Frame, causes: [Cause]) -> List<Span> {
  claim if are_distinct(causes) { result == spans_of(frame.calls, causes) }

  var positions = Map<Cause, Size>()
  for at, cause in causes {
    invariant every known, position in positions { position < at and causes[position] == known }
    invariant every done in causes[..at] { positions.has(done) }

    positions[cause] = at
  }

  frame.calls.filter_map(call => {
    Span { cause_at: try positions.get(:function(call.function)), start: call.start, end: call.end }
  })
}

// Returns how long each other cause ran inside the calls of `outer`, at any depth. This is one row
// of `find_inside`, and reads only the spans, which leave out every other function's calls.
fn times_inside(spans: [Span], outer: Size, cause_count: Size) -> List<Int> {
  claim result.size == cause_count
  claim every inner, time in result { time == swept(spans, inner, outer).time }

  var times = List.filled(cause_count, 0), counted_until = List.filled(cause_count, 0)
  var outer_end = 0
  for at, span in spans {
    invariant outer_end == last_end(spans[..at], outer)
    invariant every inner in 0..cause_count {
      times[inner] == swept(spans[..at], inner, outer).time
        and counted_until[inner] == swept(spans[..at], inner, outer).until
    }

    if span.cause_at == outer {
      outer_end = max(outer_end, span.end)
    } else if counted_until[span.cause_at] <= span.start < outer_end {
      times[span.cause_at] += span.end - span.start
      counted_until[span.cause_at] = span.end  // That covers its recursive calls too.
    }
  }

  times
}

pub spec fn is_found_inside(
  found: BitSet,
  frame: Frame,
  causes: [Cause],
  outer: Int,
  limit: Int,
) -> Bool {
  0 <= outer < causes.size and every inner: Int {
    found.has(inner)
      == (0 <= inner < causes.size
        and inner != outer
        and time_inside(frame, causes[inner], causes[outer]) > limit)
  }
}

// Returns, for each cause, the positions of the others that ran inside it for longer than `limit`.
// A deep stack can have thousands of causes, so each pair takes only a bit.
pub fn find_inside(frame: Frame, causes: [Cause], limit: Int) -> List<BitSet> {
  claim result.size == causes.size
  claim every outer, found in result {
    if are_distinct(causes) and limit >= 0 { is_found_inside(found, frame, causes, outer, limit) }
  }

  spans = list_spans(frame, causes)
  List.filled_by(causes.size, outer => {
    var inside = BitSet.new()
    times = times_inside(spans, outer, causes.size)
    for inner, time in times {
      invariant every at: Int { inside.has(at) == (0 <= at < inner and times[at] > limit) }

      if time > limit { inside.add(inner) }
    }

    prove every inner, time in times {
      if are_distinct(causes) {
        time == if inner == outer { 0 } else { time_inside(frame, causes[inner], causes[outer]) }
      }
    } by {
      sweep_is_time_inside(frame, causes, inner, outer)
    }

    inside
  })
}
