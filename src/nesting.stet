// Works out which functions ran inside which others, in one frame.
import bitset { BitSet }
import ./costs { Cause }
import ./frame { Frame, Micros }

// A call of the cause whose position is `cause_at`.
type Span { cause_at: Size, start: Micros, end: Micros }

fn list_spans(frame: Frame, causes: [Cause]) -> List<Span> {
  var positions = Map<Cause, Size>()
  for at, cause in causes { positions[cause] = at }

  frame.calls.filter_map(call => {
    Span { cause_at: try positions.get(:function(call.function)), start: call.start, end: call.end }
  })
}

// Returns how long each other cause ran inside the calls of `outer`, at any depth.
fn times_inside(spans: [Span], outer: Size, cause_count: Size) -> List<Int> {
  var times = List.filled(cause_count, 0), counted_until = List.filled(cause_count, 0)
  var outer_end = 0
  for span in spans {
    if span.cause_at == outer {
      outer_end = max(outer_end, span.end)
    } else if counted_until[span.cause_at] <= span.start < outer_end {
      times[span.cause_at] += span.end - span.start
      counted_until[span.cause_at] = span.end  // That covers its recursive calls too.
    }
  }

  times
}

// Returns, for each cause, the positions of the others that ran inside it for longer than `limit`.
// A deep stack can have thousands of causes, so each pair takes only a bit.
pub fn find_inside(frame: Frame, causes: [Cause], limit: Int) -> List<BitSet> {
  spans = list_spans(frame, causes)
  List.filled_by(causes.size, outer => {
    var inside = BitSet.new()
    for inner, time in times_inside(spans, outer, causes.size) {
      if time > limit { inside.add(inner) }
    }

    inside
  })
}
