// README.md's rules of blame, for the claims of blame.stet and its steps. None of this runs. It's
// written in terms of counted microseconds, and shares no code with what it judges.
import ./baseline { Baseline }
import ./callers { Library, Use, has_use, use_time }
import ./costs { Cause, own_time, total_time }
import ./frame { Call, Frame }
import ./nesting { own_time_inside, time_inside }

// What's known about one slow frame.
pub spec data Evidence { frame: Frame, baseline: Baseline, overrun: Int }

pub spec fn Evidence.total_growth(self, cause: Cause) -> Int {
  total_time(@frame, cause) - @baseline.usual_total(cause)
}

pub spec fn Evidence.own_growth(self, cause: Cause) -> Int {
  own_time(@frame, cause) - @baseline.usual_own(cause)
}

// Idle time and each function that's called, once each.
pub spec fn causes_in(calls: [Call]) -> [Cause] {
  claim result.has(:idle) and every call in calls { result.has(:function(call.function)) }
  claim nesting.are_distinct(result)

  last = calls.last() else return [:idle]
  earlier = causes_in(calls[..calls.size - 1])
  if earlier.has(:function(last.function)) { earlier } else { earlier + [:function(last.function)] }
}

// How much of the extra own time of `inner` can have been spent inside `outer`.
pub spec fn Evidence.extra_inside(self, inner: Cause, outer: Cause) -> Int {
  min(own_time_inside(@frame, inner, outer), max(@own_growth(inner), 0))
}

// A cause only answers for growth that's matched by extra own time inside it.
pub spec fn Evidence.weight(self, cause: Cause) -> Int {
  opaque

  claim result <= @total_growth(cause)

  min(@total_growth(cause), causes_in(@frame.calls).sum(inner => @extra_inside(inner, cause)))
}

pub spec fn Evidence.grew_enough(self, cause: Cause) -> Bool {
  @weight(cause) > 0 and @weight(cause) * 4 >= @overrun
}

// The cause grew most. Of those that tie, its total grew most.
pub spec fn Evidence.is_leader(self, leader: Cause) -> Bool {
  @grew_enough(leader) and every other: Cause {
    @weight(other) < @weight(leader)
      or (@weight(other) == @weight(leader) and @total_growth(other) <= @total_growth(leader))
  }
}

// How much longer than usual `inner` ran inside `outer`. `frames` is the whole recording.
pub spec fn Evidence.growth_inside(self, inner: Cause, outer: Cause, frames: [Frame]) -> Int {
  time_inside(@frame, inner, outer) - @baseline.usual_inside(frames, inner, outer)
}

// `inner` ran inside `outer` for more than half of the leader's growth.
pub spec fn Evidence.is_long_inside(self, inner: Cause, outer: Cause, leader: Cause) -> Bool {
  time_inside(@frame, inner, outer) * 2 > @weight(leader)
}

pub spec fn Evidence.is_candidate(self, cause: Cause, leader: Cause, frames: [Frame]) -> Bool {
  @grew_enough(cause)
    and @weight(cause) * 2 > @weight(leader)
    and (cause == leader or @growth_inside(cause, leader, frames) * 2 > @weight(leader))
}

pub spec fn Evidence.passes_over(
  self,
  other: Cause,
  cause: Cause,
  leader: Cause,
  frames: [Frame],
) -> Bool {
  other != cause
    and @is_candidate(other, leader, frames)
    and @is_long_inside(other, cause, leader)
    and (not @is_long_inside(cause, other, leader) or @own_growth(cause) < @own_growth(other))
}

pub spec fn Evidence.is_left(self, cause: Cause, leader: Cause, frames: [Frame]) -> Bool {
  opaque
  @is_candidate(cause, leader, frames)
    and every other: Cause { not @passes_over(other, cause, leader, frames) }
}

// Functions are numbered as the recording first names them. It never names idle time.
pub spec fn is_named_before(first: Cause, second: Cause) -> Bool {
  first is :function(a) and (second is :idle or (second is :function(b) and a < b))
}

pub spec fn Evidence.beats(self, winner: Cause, loser: Cause) -> Bool {
  @weight(winner) > @weight(loser)
    or (@weight(winner) == @weight(loser) and is_named_before(winner, loser))
}

// It's the best of the candidates that are left, or of all if none is left.
pub spec fn Evidence.is_innermost(self, culprit: Cause, leader: Cause, frames: [Frame]) -> Bool {
  if @is_left(culprit, leader, frames) {
    every other: Cause {
      not (@is_left(other, leader, frames) and @beats(other, culprit))
    }
  } else {
    @is_candidate(culprit, leader, frames) and every other: Cause {
      not @is_left(other, leader, frames)
        and not (@is_candidate(other, leader, frames) and @beats(other, culprit))
    }
  }
}

// The whole rule, with no library. It leaves just one thing open, which is how a tie for leader is
// broken.
pub spec fn Evidence.allows(self, verdict: Cause?, frames: [Frame]) -> Bool {
  opaque
  match verdict {
    some(culprit) => any leader: Cause {
      @is_leader(leader) and @is_innermost(culprit, leader, frames)
    }
    none => every cause: Cause { not @grew_enough(cause) }
  }
}

pub spec fn Evidence.use_growth(self, use: Use, library: Library) -> Int {
  use_time(@frame, use, library) - @baseline.usual_for_use(use)
}

// The frame makes this use of a library function. Its time, and the caller's total, each grew by a
// quarter of the overrun.
pub spec fn Evidence.can_blame(self, use: Use, library: Library) -> Bool {
  growth = min(@use_growth(use, library), @total_growth(:function(use.caller)))
  has_use(@frame, use, library) and growth > 0 and growth * 4 >= @overrun
}

// Of the function's callers that can be blamed, it grew most for this one.
pub spec fn Evidence.is_best_use(self, use: Use, library: Library) -> Bool {
  @can_blame(use, library) and every other: Use {
    if other.function == use.function and @can_blame(other, library) {
      @use_growth(other, library) < @use_growth(use, library)
        or (@use_growth(other, library) == @use_growth(use, library) and other.caller >= use.caller)
    }
  }
}

// The blame moves to a library function's best caller, if it has one, and otherwise stays.
pub spec fn Evidence.moves_to(self, found: Cause, blamed: Cause, library: Library) -> Bool {
  :function(function) = found else return blamed == found
  if every use: Use { use.function != function or not @can_blame(use, library) } {
    blamed == found
  } else {
    blamed is :function(caller) and @is_best_use(Use { function, caller }, library)
  }
}

// The whole rule.
pub spec fn Evidence.allows_with(self, verdict: Cause?, frames: [Frame], library: Library) -> Bool {
  opaque
  match verdict {
    some(blamed) => any found: Cause {
      @allows(found, frames) and @moves_to(found, blamed, library)
    }
    none => @allows(none, frames)
  }
}

// The cause grew most, or ran longer than usual inside one that did.
pub spec fn Evidence.is_involved(self, cause: Cause, frames: [Frame]) -> Bool {
  any leader: Cause {
    @is_leader(leader) and (cause == leader or @growth_inside(cause, leader, frames) > 0)
  }
}

// Whatever the rules say, the blame is for a cause that's involved, or for calling one in the
// library.
pub spec fn Evidence.spares_bystanders(
  self,
  verdict: Cause?,
  frames: [Frame],
  library: Library,
) -> Bool {
  opaque
  blamed = verdict else return true
  @is_involved(blamed, frames) or any use: Use {
    blamed == Cause.function(use.caller)
      and has_use(@frame, use, library)
      and @is_involved(:function(use.function), frames)
  }
}

pub proof fn bystanders_are_spared(
  evidence: Evidence,
  verdict: Cause?,
  frames: [Frame],
  library: Library,
) {
  require evidence.allows_with(verdict, frames, library)
  claim evidence.spares_bystanders(verdict, frames, library)
}
