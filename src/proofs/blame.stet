// Why the suspects' weights are those of the rules, and why none that matters is left out.
part of blame

spec fn is_weighed(suspect: Suspect, evidence: Evidence) -> Bool {
  cause = suspect.change.cause
  suspect.change.time == total_time(evidence.frame, cause)
    and suspect.change.usual == evidence.baseline.usual_for(cause).total
    and suspect.weight == evidence.weight(cause)
    and suspect.own_growth == evidence.own_growth(cause)
    and evidence.grew_enough(cause)
}

// The cause is a suspect, or else it's too light to be a candidate.
spec fn is_considered(cause: Cause, suspects: [Suspect], evidence: Evidence) -> Bool {
  not evidence.grew_enough(cause) or any suspect in suspects {
    suspect.change.cause == cause or evidence.weight(cause) * 2 <= suspect.weight
  }
}

spec fn extra_in(part: Costs, spent: Costs, baseline: Baseline, cause: Cause) -> Int {
  min(cost_in(part, cause).own, max(cost_in(spent, cause).own - baseline.usual_for(cause).own, 0))
}

// Terms that are 0 can be left out of a sum, and the rest put in any order.
proof fn sum_is_at_most(few: [Cause], many: [Cause], term: fn(Cause) -> Int) {
  require are_distinct(few), every cause: Cause { term(cause) >= 0 }
  require every cause in few { term(cause) == 0 or many.has(cause) }
  claim few.sum(term) <= many.sum(term)
  decreases few.size

  if few.last() is some(last) {
    if many.find(last) is some(at) {
      sum_is_at_most(few[..few.size - 1], many.without(at), term)
    } else {
      sum_is_at_most(few[..few.size - 1], many, term)
    }
  }
}

proof fn extra_is_weighed(evidence: Evidence, outer: Cause, part: Costs, spent: Costs) {
  require every cause: Cause { cost_in(spent, cause).own == own_time(evidence.frame, cause) }
  require every cause: Cause {
    cost_in(part, cause).own == own_time_inside(evidence.frame, cause, outer)
  }

  claim evidence.weight(outer) == min(
    evidence.total_growth(outer),
    part.keys().sum(cause => extra_in(part, spent, evidence.baseline, cause)),
  )

  causes = causes_in(evidence.frame.calls)
  prove every cause: Cause {
    causes.has(cause) or own_time_inside(evidence.frame, cause, outer) == 0
  }

  sum_same(
    part.keys(),
    cause => extra_in(part, spent, evidence.baseline, cause),
    cause => evidence.extra_inside(cause, outer),
  )
  sum_is_at_most(part.keys(), causes, cause => evidence.extra_inside(cause, outer))
  sum_is_at_most(causes, part.keys(), cause => evidence.extra_inside(cause, outer))
}

spec fn causes_of(suspects: [Suspect]) -> [Cause] { suspects.map(suspect => suspect.change.cause) }

spec fn are_candidates(candidates: [Suspect], evidence: Evidence, leader: Cause) -> Bool {
  are_distinct(causes_of(candidates))
    and (every each in candidates {
      is_weighed(each, evidence) and evidence.is_candidate(each.change.cause, leader)
    })
    and every cause: Cause {
      not evidence.is_candidate(cause, leader) or candidates.any(each => each.change.cause == cause)
    }
}

spec fn is_kept(at: Int, candidates: [Suspect], inside: [BitSet]) -> Bool {
  0 <= at < candidates.size
    and inside.size == candidates.size
    and every other, rival in candidates {
      not inside[at].has(other)
        or (inside[other].has(at) and candidates[at].own_growth >= rival.own_growth)
    }
}

spec fn outweighs(a: Suspect, b: Suspect) -> Bool {
  a.weight > b.weight or (a.weight == b.weight and is_named_before(a.change.cause, b.change.cause))
}

spec fn is_best(chosen: Suspect, candidates: [Suspect], inside: [BitSet]) -> Bool {
  opaque
  if every at in 0..candidates.size { not is_kept(at, candidates, inside) } {
    candidates.has(chosen) and every other in candidates { not outweighs(other, chosen) }
  } else {
    (any at, each in candidates { each == chosen and is_kept(at, candidates, inside) })
      and every at, other in candidates {
        not (is_kept(at, candidates, inside) and outweighs(other, chosen))
      }
  }
}

proof fn best_is_innermost(
  chosen: Suspect,
  candidates: [Suspect],
  inside: [BitSet],
  evidence: Evidence,
  leader: Cause,
) {
  require are_candidates(candidates, evidence, leader), evidence.is_leader(leader)
  require inside.size == candidates.size, is_best(chosen, candidates, inside)
  require every outer, found in inside {
    nesting.is_found_inside(
      found,
      evidence.frame,
      causes_of(candidates),
      outer,
      evidence.weight(leader) / 2,
    )
  }

  claim evidence.allows(chosen.change.cause)

  prove every outer, a in candidates {
    every inner, b in candidates {
      inside[outer].has(inner)
        == (a.change.cause != b.change.cause
          and evidence.is_long_inside(b.change.cause, a.change.cause, leader))
    }
  }

  prove every at, each in candidates {
    is_kept(at, candidates, inside) == evidence.is_left(each.change.cause, leader)
  }

  prove evidence.is_innermost(chosen.change.cause, leader)
}

spec fn is_caller(
  each: Caller,
  function: FunctionId,
  evidence: Evidence,
  library: Library,
) -> Bool {
  each.change.cause is :function(caller)
    and is_growth(each.change, evidence.frame, evidence.baseline)
    and evidence.can_blame(Use { function, caller }, library)
    and each.use_growth == evidence.use_growth(Use { function, caller }, library)
}
