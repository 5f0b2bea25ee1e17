// Moves the blame out of the library, to a function that the programmer can change.
import ./baseline { Baseline }
import ./blame_rules { Evidence }
import ./callers { Library, Use, has_use, time_uses }
import ./change { Change, is_fair, is_worth_blaming }
import ./costs { Cause, naming_order }
import ./frame { Frame, FunctionId, Micros }

// `use_growth` is how much longer than usual a library function ran for this caller.
type Caller { change: Change, use_growth: Int }

spec fn is_caller(
  each: Caller,
  function: FunctionId,
  evidence: Evidence,
  library: Library,
) -> Bool {
  each.change.cause is :function(caller)
    and is_fair(each.change, evidence.frame, evidence.baseline, evidence.overrun)
    and evidence.can_blame(Use { function, caller }, library)
    and each.use_growth == evidence.use_growth(Use { function, caller }, library)
}

// Leaves out a caller unless its total and the function's time for it both grew enough to be
// blamed.
fn list_callers(
  function: FunctionId,
  frame: Frame,
  baseline: Baseline,
  overrun: Micros,
  library: Library,
) -> List<Caller> {
  spec evidence = Evidence { frame, baseline, overrun }
  claim every each in result { is_caller(each, function, evidence, library) }
  claim every use: Use {
    if use.function == function and evidence.can_blame(use, library) {
      result.any(each => each.change.cause == Cause.function(use.caller))
    }
  }

  spent = costs.of_frame(frame)
  times = time_uses(frame, library)
  var callers = List<Caller>()
  for use, time in times {
    invariant every done: Use {
      if done.function == function and evidence.can_blame(done, library) and not _rest.has(done) {
        callers.any(each => each.change.cause == Cause.function(done.caller))
      }
    }

    cause = Cause.function(use.caller)
    change = Change { cause, time: spent[cause].total, usual: baseline.usual_total(cause) }
    use_growth = time - baseline.usual_for_use(use)
    if use.function == function and is_worth_blaming(min(change.growth(), use_growth), overrun) {
      callers.push(Caller { change, use_growth })
    }
  }

  callers
}

// Moves the blame from a library function to the caller for which its time grew most. Any other
// culprit keeps the blame, and so does one that has no caller to blame.
pub fn move_to_caller(
  culprit: Change,
  frame: Frame,
  baseline: Baseline,
  overrun: Micros,
  library: Library,
) -> Change {
  claim Evidence { frame, baseline, overrun }.moves_to(culprit.cause, result.cause, library)
  claim result == culprit
    or (is_fair(result, frame, baseline, overrun)
      and culprit.cause is :function(function)
      and result.cause is :function(caller)
      and has_use(frame, Use { function, caller }, library))

  :function(function) = culprit.cause else return culprit
  if not library.has(function) { return culprit }

  callers = list_callers(function, frame, baseline, overrun, library)
  callers.min_by(each => (-each.use_growth, naming_order(each.change.cause)))?.change else culprit
}
