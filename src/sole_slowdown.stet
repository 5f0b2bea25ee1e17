// Proves rule 8 of NOTES.md from the rules of blame. Those could be followed to the letter and
// still send a programmer to the wrong function, so this says who's guilty without looking at them.
part proofs/sole_slowdown

import ./baseline { inside_times, median_shifts, own_times, total_times }
import ./blame_rules { Evidence, causes_in }
import ./callers { Library, Use, has_use }
import ./costs { Cause, is_running, own_time, total_time }
import ./frame {
  Frame, FunctionId, counts_add_up, innermost_at, is_inside, is_within, own_times_where,
}
import ./nesting { own_time_inside, runs_inside, time_inside }
import ./samples { is_median }

// The two frames make the same calls, and differ only in this function's own time.
pub spec fn differ_only_in(function: FunctionId, a: Frame, b: Frame) -> Bool {
  a.idle == b.idle and a.calls.size == b.calls.size and every at, call in a.calls {
    call.function == b.calls[at].function
      and call.depth == b.calls[at].depth
      and (call.function == function or call.own == b.calls[at].own)
  }
}

// The ordinary frames are within the budget, and `slow` differs from them only in this function.
pub spec fn is_sole_slowdown(
  function: FunctionId,
  slow: Frame,
  frames: [Frame],
  ordinary: [Size],
  budget: Int,
) -> Bool {
  slow.duration > budget and not ordinary.is_empty() and every at in ordinary {
    at < frames.size
      and frames[at].duration <= budget
      and differ_only_in(function, slow, frames[at])
  }
}

// The verdict is this function. Only if that's in the library may it be a caller of it instead.
spec fn is_or_calls(verdict: Cause?, function: FunctionId, slow: Frame, library: Library) -> Bool {
  verdict is some(:function(blamed))
    and (blamed == function or has_use(slow, Use { function, caller: blamed }, library))
}

pub spec fn blames_sole_slowdown(
  verdict: Cause?,
  slow: Frame,
  frames: [Frame],
  ordinary: [Size],
  budget: Int,
  library: Library,
) -> Bool {
  every function: FunctionId {
    if is_sole_slowdown(function, slow, frames, ordinary, budget) {
      is_or_calls(verdict, function, slow, library)
    }
  }
}

pub proof fn sole_slowdown_is_blamed(
  evidence: Evidence,
  verdict: Cause?,
  frames: [Frame],
  budget: Int,
  library: Library,
) {
  require evidence.baseline.has_medians_of(frames), evidence.allows_with(verdict, frames, library)
  require evidence.overrun == evidence.frame.duration - budget
  claim blames_sole_slowdown(
    verdict, evidence.frame, frames, evidence.baseline.ordinary, budget, library,
  )

  prove every function: FunctionId {
    if is_sole_slowdown(function, evidence.frame, frames, evidence.baseline.ordinary, budget) {
      is_or_calls(verdict, function, evidence.frame, library)
    }
  } by {
    slowdown_is_growth(function, evidence, frames, budget)
    prove every found: Cause? {
      if evidence.allows(found, frames) { found == Cause.function(function) }
    } by {
      sole_growth_is_blamed(:function(function), evidence, found, frames)
    }
  }
}

// Only this cause's own time is above its usual time. It grew enough to be blamed, and its callees
// didn't make up for that. Whatever grew as much, it grew as much inside. This can be so when the
// ordinary frames differ, or the calls are new.
pub spec fn is_sole_growth(cause: Cause, evidence: Evidence, frames: [Frame]) -> Bool {
  0 < evidence.own_growth(cause) <= evidence.total_growth(cause)
    and evidence.own_growth(cause) * 4 >= evidence.overrun
    and every other: Cause { other == cause or evidence.own_growth(other) <= 0 }
    and every outer: Cause {
      evidence.total_growth(outer) < evidence.own_growth(cause)
        or evidence.growth_inside(cause, outer, frames) >= evidence.own_growth(cause)
    }
}

pub proof fn sole_growth_is_blamed(
  cause: Cause,
  evidence: Evidence,
  verdict: Cause?,
  frames: [Frame],
) {
  require is_sole_growth(cause, evidence, frames), evidence.allows(verdict, frames)
  claim verdict == cause

  growth = evidence.own_growth(cause)
  prove every outer: Cause {
    evidence.weight(outer) <= growth
      and evidence.weight(outer) <= time_inside(evidence.frame, cause, outer)
  } by {
    one_term_weighs(cause, evidence, outer)
    own_time_is_inside(evidence.frame, cause, outer)
  }

  one_term_weighs(cause, evidence, cause)
  own_time_is_inside(evidence.frame, cause, cause)

  // So nothing outweighs the cause, though its callers can tie with it.
  prove evidence.weight(cause) == growth

  // Whichever leads, the cause ran inside every other candidate, and only its own time grew.
  prove every leader: Cause {
    if evidence.is_leader(leader) {
      evidence.is_left(cause, leader, frames) and every other: Cause {
        other == cause or not evidence.is_left(other, leader, frames)
      }
    }
  } by {
    prove every other: Cause {
      other == cause
        or not evidence.is_candidate(other, leader, frames)
        or evidence.passes_over(cause, other, leader, frames)
    }
  }
}
