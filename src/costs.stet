// Adds up what each function cost in one frame.
import ./frame { Call, Frame, FunctionId }

// Anything that a frame's time can go to.
pub type Cause = idle | function(FunctionId)

pub data Cost {
  total: Int = 0,  // the time for which it was running, including all that it called
  own: Int = 0,    // the same, without what it called
}

pub type Costs = Map<Cause, Cost>

type Tally { cost: Cost = Cost {}, counted_until: Int = 0 }

fn Tally.add(edit self, call: Call) {
  @cost.own += call.own

  // A recursive call's time is already in the total.
  if call.start < @counted_until { return }

  @counted_until = call.end
  @cost.total += call.duration()
}

// The calls have to be in the order that they started.
pub fn of_calls(calls: [Call]) -> Costs {
  var tallies = Map<FunctionId, Tally>()
  for call in calls { tallies.get_or_insert(call.function, Tally {}).add(call) }

  var costs = Map<Cause, Cost>()
  for function, tally in tallies { costs[:function(function)] = tally.cost }
  costs
}

fn idle_cost(frame: Frame) -> Cost { Cost { total: frame.idle, own: frame.idle } }

pub fn of_idle(frame: Frame) -> Costs { Map.of_pairs([(Cause.idle, idle_cost(frame))]) }

pub fn of_frame(frame: Frame) -> Costs {
  var costs = of_calls(frame.calls)
  costs[:idle] = idle_cost(frame)
  costs
}
