// README.md's rules of blame, for the claims in blame.stet. None of this runs. It's written in
// terms of counted microseconds, and shares no code with what it judges.
import ./baseline { Baseline }
import ./costs { Cause, own_time, own_time_inside, time_inside, total_time }
import ./frame { Call, Frame }
import ./nesting

// What's known about one slow frame.
pub spec data Evidence { frame: Frame, baseline: Baseline, overrun: Int }

pub spec fn Evidence.total_growth(self, cause: Cause) -> Int {
  total_time(@frame, cause) - @baseline.usual_for(cause).total
}

pub spec fn Evidence.own_growth(self, cause: Cause) -> Int {
  own_time(@frame, cause) - @baseline.usual_for(cause).own
}

// Idle time and each function that's called, once each.
pub spec fn causes_in(calls: [Call]) -> [Cause] {
  claim result.has(:idle) and every call in calls { result.has(:function(call.function)) }
  claim nesting.are_distinct(result)

  last = calls.last() else return [:idle]
  earlier = causes_in(calls[..calls.size - 1])
  if earlier.has(:function(last.function)) { earlier } else { earlier + [:function(last.function)] }
}

// How much of the extra own time of `inner` can have been spent inside `outer`.
pub spec fn Evidence.extra_inside(self, inner: Cause, outer: Cause) -> Int {
  min(own_time_inside(@frame, inner, outer), max(@own_growth(inner), 0))
}

// A cause only answers for growth that's matched by extra own time inside it.
pub spec fn Evidence.weight(self, cause: Cause) -> Int {
  opaque

  claim result <= @total_growth(cause)

  min(@total_growth(cause), causes_in(@frame.calls).sum(inner => @extra_inside(inner, cause)))
}

pub spec fn Evidence.grew_enough(self, cause: Cause) -> Bool {
  @weight(cause) > 0 and @weight(cause) * 4 >= @overrun
}
