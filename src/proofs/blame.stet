// Why the suspects' weights are those of the rules, and why none that matters is left out.
part of blame

spec fn is_weighed(suspect: Suspect, evidence: Evidence) -> Bool {
  cause = suspect.change.cause
  suspect.change.time == total_time(evidence.frame, cause)
    and suspect.change.usual == evidence.baseline.usual_total(cause)
    and suspect.weight == evidence.weight(cause)
    and suspect.own_growth == evidence.own_growth(cause)
    and evidence.grew_enough(cause)
}

// The cause is a suspect, or else it's too light to be a candidate.
spec fn is_considered(cause: Cause, suspects: [Suspect], evidence: Evidence) -> Bool {
  not evidence.grew_enough(cause) or any suspect in suspects {
    suspect.change.cause == cause or evidence.weight(cause) * 2 <= suspect.weight
  }
}

spec fn extra_in(part: Costs, spent: Costs, baseline: Baseline, cause: Cause) -> Int {
  min(cost_in(part, cause).own, max(cost_in(spent, cause).own - baseline.usual_own(cause), 0))
}

// Terms that are 0 can be left out of a sum, and the rest put in any order.
proof fn sum_is_at_most(few: [Cause], many: [Cause], term: fn(Cause) -> Int) {
  require are_distinct(few), every cause: Cause { term(cause) >= 0 }
  require every cause in few { term(cause) == 0 or many.has(cause) }
  claim few.sum(term) <= many.sum(term)
  decreases few.size

  if few.last() is some(last) {
    if many.find(last) is some(at) {
      sum_is_at_most(few[..few.size - 1], many.without(at), term)
    } else {
      sum_is_at_most(few[..few.size - 1], many, term)
    }
  }
}

proof fn extra_is_weighed(evidence: Evidence, outer: Cause, part: Costs, spent: Costs) {
  require every cause: Cause { cost_in(spent, cause).own == own_time(evidence.frame, cause) }
  require every cause: Cause {
    cost_in(part, cause).own == own_time_inside(evidence.frame, cause, outer)
  }

  claim evidence.weight(outer) == min(
    evidence.total_growth(outer),
    part.keys().sum(cause => extra_in(part, spent, evidence.baseline, cause)),
  )

  causes = causes_in(evidence.frame.calls)
  prove every cause: Cause {
    causes.has(cause) or own_time_inside(evidence.frame, cause, outer) == 0
  }

  sum_same(
    part.keys(),
    cause => extra_in(part, spent, evidence.baseline, cause),
    cause => evidence.extra_inside(cause, outer),
  )
  sum_is_at_most(part.keys(), causes, cause => evidence.extra_inside(cause, outer))
  sum_is_at_most(causes, part.keys(), cause => evidence.extra_inside(cause, outer))
}

spec fn has_no_suspect(evidence: Evidence) -> Bool {
  every cause: Cause { not evidence.grew_enough(cause) }
}

spec fn is_insider(cause: Cause, evidence: Evidence, leader: Cause) -> Bool {
  evidence.grew_enough(cause)
    and evidence.weight(cause) * 2 > evidence.weight(leader)
    and evidence.is_long_inside(cause, leader, leader)
}

spec fn is_lead(lead: Lead, evidence: Evidence) -> Bool {
  opaque
  leader = lead.leader.change.cause
  is_weighed(lead.leader, evidence)
    and evidence.is_leader(leader)
    and are_distinct(lead.insiders.map(each => each.suspect.change.cause))
    and (every each in lead.insiders {
      is_weighed(each.suspect, evidence)
        and is_insider(each.suspect.change.cause, evidence, leader)
        and each.time == time_inside(evidence.frame, each.suspect.change.cause, leader)
    })
    and every cause: Cause {
      not is_insider(cause, evidence, leader)
        or lead.insiders.any(each => each.suspect.change.cause == cause)
    }
}

spec fn evidence_for(frame: Frame, baseline: Baseline, budget: Int) -> Evidence {
  Evidence { frame, baseline, overrun: frame.duration - budget }
}

spec fn are_leads(
  leads: Map<Size, Lead>,
  frames: [Frame],
  members: [Size],
  baseline: Baseline,
  budget: Int,
) -> Bool {
  (every at, lead in leads {
    at < frames.size and is_lead(lead, evidence_for(frames[at], baseline, budget))
  })
    and every at in members {
      at < frames.size
        and (frames[at].duration <= budget
          or leads.has(at)
          or has_no_suspect(evidence_for(frames[at], baseline, budget)))
    }
}

spec fn has_doubts_of(doubts: Nestings, lead: Lead) -> Bool {
  every each in lead.insiders {
    if each.time - each.suspect.change.usual <= lead.leader.weight / 2 {
      doubts.inners.has(each.suspect.change.cause) and doubts.outers.has(lead.leader.change.cause)
    }
  }
}

spec fn causes_of(suspects: [Suspect]) -> [Cause] { suspects.map(suspect => suspect.change.cause) }

spec fn are_candidates(
  candidates: [Suspect],
  evidence: Evidence,
  leader: Cause,
  frames: [Frame],
) -> Bool {
  are_distinct(causes_of(candidates))
    and (every each in candidates {
      is_weighed(each, evidence) and evidence.is_candidate(each.change.cause, leader, frames)
    })
    and every cause: Cause {
      not evidence.is_candidate(cause, leader, frames)
        or candidates.any(each => each.change.cause == cause)
    }
}

spec fn is_settled(
  lead: Lead,
  usual_inside: Map<Nesting, Micros>,
  baseline: Baseline,
  frames: [Frame],
) -> Bool {
  every each in lead.insiders {
    pair = Nesting { inner: each.suspect.change.cause, outer: lead.leader.change.cause }
    if lead.is_in_doubt(each) and pair.inner != pair.outer {
      (usual_inside.get(pair) else 0) == baseline.usual_inside(frames, pair.inner, pair.outer)
    }
  }
}

proof fn insiders_give_candidates(
  lead: Lead,
  usual_inside: Map<Nesting, Micros>,
  evidence: Evidence,
  frames: [Frame],
) {
  require is_lead(lead, evidence), evidence.baseline.has_medians_of(frames)
  require is_settled(lead, usual_inside, evidence.baseline, frames)
  claim evidence.is_leader(lead.leader.change.cause) and is_weighed(lead.leader, evidence)
  claim are_candidates(
    lead.insiders.filter(each => lead.is_candidate(each, usual_inside)).map(each => each.suspect),
    evidence,
    lead.leader.change.cause,
    frames,
  )

  leader = lead.leader.change.cause
  nesting.inside_is_in_total(evidence.frame, leader, leader)
  prove every cause: Cause {
    0
      <= evidence.baseline.usual_inside(frames, cause, leader)
      <= evidence.baseline.usual_total(cause)
  } by {
    usual_inside_is_in_total(evidence.baseline, frames, cause, leader)
  }

  prove every each in lead.insiders {
    lead.is_candidate(each, usual_inside)
      == evidence.is_candidate(each.suspect.change.cause, leader, frames)
  }
}

// The culprit is the one that the rules give, and it grew enough.
pub spec fn is_verdict(
  culprit: Change?,
  evidence: Evidence,
  frames: [Frame],
  library: Library,
) -> Bool {
  evidence.allows_with(culprit?.cause, frames, library)
    and if culprit is some(blamed) {
      is_fair(blamed, evidence.frame, evidence.baseline, evidence.overrun)
    }
}

pub spec fn are_verdicts(
  culprits: Map<Size, Change>,
  frames: [Frame],
  members: [Size],
  baseline: Baseline,
  budget: Int,
  library: Library,
) -> Bool {
  every at in members {
    at < frames.size
      and if frames[at].duration > budget {
        is_verdict(culprits.get(at), evidence_for(frames[at], baseline, budget), frames, library)
      }
  }
}

spec fn is_kept(at: Int, candidates: [Suspect], inside: [BitSet]) -> Bool {
  0 <= at < candidates.size
    and inside.size == candidates.size
    and every other, rival in candidates {
      not inside[at].has(other)
        or (inside[other].has(at) and candidates[at].own_growth >= rival.own_growth)
    }
}

spec fn outweighs(a: Suspect, b: Suspect) -> Bool {
  a.weight > b.weight or (a.weight == b.weight and is_named_before(a.change.cause, b.change.cause))
}

spec fn is_best(chosen: Suspect, candidates: [Suspect], inside: [BitSet]) -> Bool {
  opaque
  if every at in 0..candidates.size { not is_kept(at, candidates, inside) } {
    candidates.has(chosen) and every other in candidates { not outweighs(other, chosen) }
  } else {
    (any at, each in candidates { each == chosen and is_kept(at, candidates, inside) })
      and every at, other in candidates {
        not (is_kept(at, candidates, inside) and outweighs(other, chosen))
      }
  }
}

proof fn best_is_innermost(
  chosen: Suspect,
  candidates: [Suspect],
  inside: [BitSet],
  evidence: Evidence,
  leader: Cause,
  frames: [Frame],
) {
  require are_candidates(candidates, evidence, leader, frames), evidence.is_leader(leader)
  require inside.size == candidates.size, is_best(chosen, candidates, inside)
  require every outer, found in inside {
    nesting.is_found_inside(
      found,
      evidence.frame,
      causes_of(candidates),
      outer,
      evidence.weight(leader) / 2,
    )
  }

  claim evidence.allows(chosen.change.cause, frames)

  prove every outer, a in candidates {
    every inner, b in candidates {
      inside[outer].has(inner)
        == (a.change.cause != b.change.cause
          and evidence.is_long_inside(b.change.cause, a.change.cause, leader))
    }
  }

  prove every at, each in candidates {
    is_kept(at, candidates, inside) == evidence.is_left(each.change.cause, leader, frames)
  }

  prove evidence.is_innermost(chosen.change.cause, leader, frames)
}
