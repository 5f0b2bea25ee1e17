// Why the suspects' weights are those of the rules.
part of suspects

spec fn extra_in(part: Costs, spent: Costs, baseline: Baseline, cause: Cause) -> Int {
  min(cost_in(part, cause).own, max(cost_in(spent, cause).own - baseline.usual_own(cause), 0))
}

// Terms that are 0 can be left out of a sum, and the rest put in any order.
proof fn sum_is_at_most(few: [Cause], many: [Cause], term: fn(Cause) -> Int) {
  require are_distinct(few), every cause: Cause { term(cause) >= 0 }
  require every cause in few { term(cause) == 0 or many.has(cause) }
  claim few.sum(term) <= many.sum(term)
  decreases few.size

  if few.last() is some(last) {
    if many.find(last) is some(at) {
      sum_is_at_most(few[..few.size - 1], many.without(at), term)
    } else {
      sum_is_at_most(few[..few.size - 1], many, term)
    }
  }
}

proof fn extra_is_weighed(evidence: Evidence, outer: Cause, part: Costs, spent: Costs) {
  require every cause: Cause { cost_in(spent, cause).own == own_time(evidence.frame, cause) }
  require every cause: Cause {
    cost_in(part, cause).own == own_time_inside(evidence.frame, cause, outer)
  }

  claim evidence.weight(outer) == min(
    evidence.total_growth(outer),
    part.keys().sum(cause => extra_in(part, spent, evidence.baseline, cause)),
  )

  causes = causes_in(evidence.frame.calls)
  prove every cause: Cause {
    causes.has(cause) or own_time_inside(evidence.frame, cause, outer) == 0
  }

  sum_same(
    part.keys(),
    cause => extra_in(part, spent, evidence.baseline, cause),
    cause => evidence.extra_inside(cause, outer),
  )
  sum_is_at_most(part.keys(), causes, cause => evidence.extra_inside(cause, outer))
  sum_is_at_most(causes, part.keys(), cause => evidence.extra_inside(cause, outer))
}
