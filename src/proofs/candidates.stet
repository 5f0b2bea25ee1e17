// Why the insiders that are left once their doubts are settled are the candidates of the rules.
part of candidates

spec fn is_insider(cause: Cause, evidence: Evidence, leader: Cause) -> Bool {
  evidence.grew_enough(cause)
    and evidence.weight(cause) * 2 > evidence.weight(leader)
    and evidence.is_long_inside(cause, leader, leader)
}

spec fn is_lead(lead: Lead, evidence: Evidence) -> Bool {
  opaque
  leader = lead.leader.change.cause
  is_weighed(lead.leader, evidence)
    and evidence.is_leader(leader)
    and are_distinct(lead.insiders.map(each => each.suspect.change.cause))
    and (every each in lead.insiders {
      is_weighed(each.suspect, evidence)
        and is_insider(each.suspect.change.cause, evidence, leader)
        and each.time == time_inside(evidence.frame, each.suspect.change.cause, leader)
    })
    and every cause: Cause {
      not is_insider(cause, evidence, leader)
        or lead.insiders.any(each => each.suspect.change.cause == cause)
    }
}

spec fn are_leads(
  leads: [(Size, Lead)],
  frames: [Frame],
  members: [Size],
  baseline: Baseline,
  budget: Int,
) -> Bool {
  (every each in leads {
    each.0 < frames.size and is_lead(each.1, evidence_for(frames[each.0], baseline, budget))
  })
    and every at in members {
      at < frames.size
        and (frames[at].duration <= budget
          or leads.any(each => each.0 == at)
          or has_no_suspect(evidence_for(frames[at], baseline, budget)))
    }
}

spec fn has_doubts_of(doubts: Nestings, lead: Lead) -> Bool {
  every each in lead.insiders {
    if each.time - each.suspect.change.usual <= lead.leader.weight / 2 {
      doubts.inners.has(each.suspect.change.cause) and doubts.outers.has(lead.leader.change.cause)
    }
  }
}

spec fn is_settled(
  lead: Lead,
  usual_inside: Map<Nesting, Micros>,
  baseline: Baseline,
  frames: [Frame],
) -> Bool {
  every each in lead.insiders {
    pair = Nesting { inner: each.suspect.change.cause, outer: lead.leader.change.cause }
    if lead.is_in_doubt(each) and pair.inner != pair.outer {
      (usual_inside.get(pair) else 0) == baseline.usual_inside(frames, pair.inner, pair.outer)
    }
  }
}

proof fn insiders_give_candidates(
  lead: Lead,
  usual_inside: Map<Nesting, Micros>,
  evidence: Evidence,
  frames: [Frame],
) {
  require is_lead(lead, evidence), evidence.baseline.has_medians_of(frames)
  require is_settled(lead, usual_inside, evidence.baseline, frames)
  claim evidence.is_leader(lead.leader.change.cause) and is_weighed(lead.leader, evidence)
  claim are_candidates(
    lead.insiders.filter(each => lead.is_candidate(each, usual_inside)).map(each => each.suspect),
    evidence,
    lead.leader.change.cause,
    frames,
  )

  leader = lead.leader.change.cause
  nesting.inside_is_in_total(evidence.frame, leader, leader)
  prove every cause: Cause {
    0
      <= evidence.baseline.usual_inside(frames, cause, leader)
      <= evidence.baseline.usual_total(cause)
  } by {
    usual_inside_is_in_total(evidence.baseline, frames, cause, leader)
  }

  prove every each in lead.insiders {
    lead.is_candidate(each, usual_inside)
      == evidence.is_candidate(each.suspect.change.cause, leader, frames)
  }
}
