// Works out who called each library function in one frame, and how long it ran for each caller.
//
// A call's caller is the nearest function above it that isn't in the library. A library function
// can call back into the game and be called again, so its time is shared out: each microsecond goes
// to the caller of its innermost call.
part proofs/callers

import ./frame { Call, Frame, FunctionId, covers, is_inside, ticks_between }

// The functions that the programmer can't change.
pub type Library = Set<FunctionId>

// A library function, as one caller uses it.
pub data Use { function: FunctionId, caller: FunctionId }

// The call at `outer` isn't in the library, and the one at `at` is that call or is inside it.
spec fn is_own_around(calls: [Call], at: Int, outer: Int, library: Library) -> Bool {
  is_inside(calls, at, outer) and not library.has(calls[outer].function)
}

// Of the calls above the one at `at` that aren't in the library, the nearest is `caller`'s.
spec fn is_called_by(calls: [Call], at: Int, caller: FunctionId, library: Library) -> Bool {
  opaque
  any outer in 0..at {
    is_own_around(calls, at, outer, library)
      and calls[outer].function == caller
      and every nearer in outer + 1..at { not is_own_around(calls, at, nearer, library) }
  }
}

// The position of the function's innermost call at the tick, among the first `count` calls. That's
// -1 if none is running.
spec fn innermost_of(calls: [Call], count: Int, function: FunctionId, tick: Int) -> Int {
  opaque

  claim result == -1
    or (0 <= result < min(count, calls.size)
      and calls[result].function == function
      and covers(calls[result], tick))
  claim every later in result + 1..min(count, calls.size) {
    calls[later].function != function or not covers(calls[later], tick)
  }

  if not 0 < count { return -1 }
  calls[..min(count, calls.size)].find_last_where(
    call => call.function == function and covers(call, tick)
  ) else -1
}

spec fn is_use(calls: [Call], at: Int, use: Use, library: Library) -> Bool {
  0 <= at < calls.size
    and calls[at].function == use.function
    and library.has(use.function)
    and is_called_by(calls, at, use.caller, library)
}

pub spec fn has_use(frame: Frame, use: Use, library: Library) -> Bool {
  any at in 0..frame.calls.size { is_use(frame.calls, at, use, library) }
}

// A tick counts for one caller alone, which is that of the function's innermost call.
spec fn runs_for(calls: [Call], use: Use, library: Library, tick: Int) -> Bool {
  is_use(calls, innermost_of(calls, calls.size, use.function, tick), use, library)
}

pub spec fn use_time(frame: Frame, use: Use, library: Library) -> Int {
  range_list(0, frame.duration).count(tick => runs_for(frame.calls, use, library, tick))
}

// Returns how long each library function ran for each of its callers, which share that time out.
pub fn time_uses(frame: Frame, library: Library) -> Map<Use, Int> {
  claim every use: Use { result.has(use) == has_use(frame, use, library) }
  claim every use: Use { (result.get(use) else 0) == use_time(frame, use, library) }

  if library.is_empty() { return Map() }

  callers = find_callers(frame, library)
  outers = find_outer_calls(frame, library)
  var times = Map<Use, Int>()
  for at, call in frame.calls {
    invariant every use: Use {
      times.has(use) == any done in 0..at { is_use(frame.calls, done, use, library) }
    }

    invariant every use: Use {
      (times.get(use) else 0) == use_time_of(frame, at, use, library)
    }

    prove every use: Use { is_use_step(frame, at, use, library) } by {
      call_takes_over(frame, at, use, library)
    }

    if not library.has(call.function) { continue }

    if callers[at] is some(caller) {
      times.get_or_insert(Use { function: call.function, caller }, 0) += call.duration()
    }

    // The call takes its time over from the one around it.
    if outers[at] is some(outer) and callers[outer] is some(caller) {
      times[Use { function: call.function, caller }] -= call.duration()
    }
  }

  times
}

// Returns each call's caller, which is the nearest function above it that isn't in the library.
fn find_callers(frame: Frame, library: Library) -> List<FunctionId?> {
  claim result.size == frame.calls.size
  claim every at, found in result {
    every caller: FunctionId {
      (found == caller) == is_called_by(frame.calls, at, caller, library)
    }
  }

  var callers = List<FunctionId?>()
  var above = List<Size>()  // positions of running calls outside the library, the innermost last
  for at, call in frame.calls {
    invariant callers.size == at
    invariant every done, found in callers {
      every caller: FunctionId {
        (found == caller) == is_called_by(frame.calls, done, caller, library)
      }
    }

    invariant are_around(above, frame.calls, at, library)
    invariant every outer in 0..at {
      above.has(outer) or not is_own_around(frame.calls, at - 1, outer, library)
    }

    while above.last() is some(outer) and frame.calls[outer].depth >= call.depth {
      invariant are_around(above, frame.calls, at, library)
      invariant every each in 0..at {
        above.has(each) or not is_own_around(frame.calls, at, each, library)
      }

      _ = above.pop()
    }

    proof last_is_caller(above, frame.calls, at, library)
    callers.push(above.last().map(outer => frame.calls[outer].function))
    if not library.has(call.function) { above.push(at) }
  }

  callers
}

// Returns, for each library call, the position of the nearest call of the same function that's
// running as it starts.
fn find_outer_calls(frame: Frame, library: Library) -> List<Size?> {
  claim result.size == frame.calls.size
  claim every at, found in result {
    if library.has(frame.calls[at].function) { is_outer_call(found, frame.calls, at) }
  }

  var outers = List<Size?>()
  var stacks = Map<FunctionId, List<Size>>()  // each function's calls that may still be running
  for at, call in frame.calls {
    invariant outers.size == at

    invariant every function: FunctionId {
      if library.has(function) {
        has_running(stack_in(stacks, function), frame.calls, at, function)
      }
    }

    prove every function: FunctionId {
      if library.has(function) and function != call.function {
        has_running(stack_in(stacks, function), frame.calls, at + 1, function)
      }
    }

    if library.has(call.function) {
      outers.push(push_call(frame, at, edit stacks.get_or_insert(call.function, [])))
    } else {
      outers.push(none)
    }
  }

  outers
}

// Puts the call at `at` on its function's stack, in place of those that have ended. Returns the one
// below it.
fn push_call(frame: Frame, at: Size, edit stack: List<Size>) -> Size? {
  proved require at < frame.calls.size,
    has_running(stack, frame.calls, at, frame.calls[at].function)
  claim has_running(stack, frame.calls, at + 1, frame.calls[at].function)
  claim is_outer_call(result, frame.calls, at)

  call = frame.calls[at]
  while stack.last() is some(top) and frame.calls[top].end <= call.start {
    invariant are_calls_of(stack, frame.calls, at, call.function, call.start)

    _ = stack.pop()
  }

  outer = stack.last()
  stack.push(at)
  outer
}
