// Adds up what each function cost in one frame.
part proofs/costs

import ./frame { Call, Frame, FunctionId, covers, innermost_at, own_times_where, ticks_between }

// Anything that a frame's time can go to.
pub type Cause = idle | function(FunctionId)

// Functions are numbered as the recording first names them. It never names idle time.
pub fn naming_order(cause: Cause) -> Int {
  match cause {
    :function(id) => id
    :idle => Int.max_value()
  }
}

pub data Cost {
  total: Int = 0,  // the time for which it was running, including all that it called
  own: Int = 0,    // the same, without what it called
}

pub type Costs = Map<Cause, Cost>

// What didn't run cost nothing.
pub spec fn cost_in(costs: Costs, cause: Cause) -> Cost { costs.get(cause) else Cost {} }

pub spec fn is_running(calls: [Call], cause: Cause, tick: Int) -> Bool {
  match cause {
    :idle => innermost_at(calls, tick) == -1
    :function(function) => calls.any(call => call.function == function and covers(call, tick))
  }
}

pub spec fn owner_at(calls: [Call], tick: Int) -> Cause {
  at = innermost_at(calls, tick)
  if at == -1 { :idle } else { :function(calls[at].function) }
}

// The claims say what times are by counting microseconds, which the code never does.
pub spec fn total_time(frame: Frame, cause: Cause) -> Int {
  range_list(0, frame.duration).count(tick => is_running(frame.calls, cause, tick))
}

pub spec fn own_time(frame: Frame, cause: Cause) -> Int {
  range_list(0, frame.duration).count(tick => owner_at(frame.calls, tick) == cause)
}

// One function's cost, as its calls are added in the order that they started.
pub data Tally { cost: Cost = Cost {}, counted_until: Int = 0 }

pub fn Tally.add(edit self, call: Call) {
  @cost.own += call.own

  // A recursive call's time is already in the total.
  if call.start < @counted_until { return }

  @counted_until = call.end
  @cost.total += call.duration()
}

// The calls have to be in the order that they started.
pub fn of_calls(calls: [Call]) -> Costs {
  claim not result.has(:idle)
  claim every function: FunctionId {
    result.has(:function(function)) == calls.any(call => call.function == function)
  }

  claim every function: FunctionId {
    is_tallied(cost_in(result, :function(function)), calls, function)
  }

  var tallies = Map<FunctionId, Tally>()
  for at, call in calls {
    invariant every function: FunctionId {
      tally = tallies.get(function) else Tally {}
      is_tallied(tally.cost, calls[..at], function)
        and tally.counted_until == tallied(calls[..at], function).until
    }

    invariant every function: FunctionId {
      tallies.has(function) == calls[..at].any(done => done.function == function)
    }

    tallies.get_or_insert(call.function, Tally {}).add(call)
  }

  var costs = Map<Cause, Cost>()
  for function, tally in tallies {
    invariant not costs.has(:idle)
    invariant every done: FunctionId {
      costs.get(:function(done)) == if _rest.has(done) { none } else { tallies.get(done)?.cost }
    }

    costs[:function(function)] = tally.cost
  }

  costs
}

fn idle_cost(frame: Frame) -> Cost { Cost { total: frame.idle, own: frame.idle } }

pub fn of_idle(frame: Frame) -> Costs { Map.of_pairs([(Cause.idle, idle_cost(frame))]) }

pub fn of_frame(frame: Frame) -> Costs {
  claim every cause: Cause {
    cost_in(result, cause).total == total_time(frame, cause)
      and cost_in(result, cause).own == own_time(frame, cause)
  }

  var costs = of_calls(frame.calls)
  costs[:idle] = idle_cost(frame)
  prove every function: FunctionId {
    tallied(frame.calls, function).total == total_time(frame, :function(function))
      and tallied(frame.calls, function).own == own_time(frame, :function(function))
  } by {
    frame_is_tallied(frame, function)
  }

  proof idle_is_counted(frame)

  costs
}

// Returns how long the function's calls at `from..to` ran, or none if it has no call there.
pub fn total_among(frame: Frame, from: Size, to: Size, function: FunctionId) -> Int? {
  require from <= to <= frame.calls.size
  spec calls = frame.calls[from..to]
  claim (result is not none) == calls.any(call => call.function == function)
  claim if result is some(total) {
    total
      == range_list(0, frame.duration).count(tick => is_running(calls, :function(function), tick))
  }

  proof total_is_counted(calls, function, frame.duration)
  of_calls(frame.calls[from..to]).get(:function(function))?.total
}
