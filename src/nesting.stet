// Works out which functions ran inside which others, in one frame.
part proofs/nesting

import bitset { BitSet }
import ./costs { Cause, chosen, starts_inside, tallied, time_inside }
import ./frame { Call, Frame, FunctionId, Micros }

// A call of the cause whose position is `cause_at`.
type Span { cause_at: Size, start: Micros, end: Micros }

pub spec fn are_distinct(causes: [Cause]) -> Bool {
  every later, cause in causes {
    every earlier in 0..later { causes[earlier] != cause }
  }
}

fn list_spans(frame: Frame, causes: [Cause]) -> List<Span> {
  claim if are_distinct(causes) { result == spans_of(frame.calls, causes) }

  var positions = Map<Cause, Size>()
  for at, cause in causes {
    invariant every known, position in positions { position < at and causes[position] == known }
    invariant every done in causes[..at] { positions.has(done) }

    positions[cause] = at
  }

  frame.calls.filter_map(call => {
    Span { cause_at: try positions.get(:function(call.function)), start: call.start, end: call.end }
  })
}

// Returns how long each other cause ran inside the calls of `outer`, at any depth.
fn times_inside(spans: [Span], outer: Size, cause_count: Size) -> List<Int> {
  claim result.size == cause_count
  claim every inner, time in result { time == swept(spans, inner, outer).time }

  var times = List.filled(cause_count, 0), counted_until = List.filled(cause_count, 0)
  var outer_end = 0
  for at, span in spans {
    invariant outer_end == last_end(spans[..at], outer)
    invariant every inner in 0..cause_count {
      times[inner] == swept(spans[..at], inner, outer).time
        and counted_until[inner] == swept(spans[..at], inner, outer).until
    }

    if span.cause_at == outer {
      outer_end = max(outer_end, span.end)
    } else if counted_until[span.cause_at] <= span.start < outer_end {
      times[span.cause_at] += span.end - span.start
      counted_until[span.cause_at] = span.end  // That covers its recursive calls too.
    }
  }

  times
}

pub spec fn is_found_inside(
  found: BitSet,
  frame: Frame,
  causes: [Cause],
  outer: Int,
  limit: Int,
) -> Bool {
  0 <= outer < causes.size and every inner: Int {
    found.has(inner)
      == (0 <= inner < causes.size
        and inner != outer
        and time_inside(frame, causes[inner], causes[outer]) > limit)
  }
}

// Returns, for each cause, the positions of the others that ran inside it for longer than `limit`.
// A deep stack can have thousands of causes, so each pair takes only a bit.
pub fn find_inside(frame: Frame, causes: [Cause], limit: Int) -> List<BitSet> {
  claim result.size == causes.size
  claim every outer, found in result {
    if are_distinct(causes) and limit >= 0 { is_found_inside(found, frame, causes, outer, limit) }
  }

  spans = list_spans(frame, causes)
  List.filled_by(causes.size, outer => {
    var inside = BitSet.new()
    times = times_inside(spans, outer, causes.size)
    for inner, time in times {
      invariant every at: Int { inside.has(at) == (0 <= at < inner and times[at] > limit) }

      if time > limit { inside.add(inner) }
    }

    prove every inner, time in times {
      if are_distinct(causes) {
        time == if inner == outer { 0 } else { time_inside(frame, causes[inner], causes[outer]) }
      }
    } by {
      sweep_is_time_inside(frame, causes, inner, outer)
    }

    inside
  })
}
