// Narrows each slow frame's suspects to the leader and the candidates for its blame.
//
// The rule needs a suspect's usual time inside the leader, and finding that takes a pass over the
// scene's ordinary frames. So it's applied in stages, which are only there for speed:
// 1. A slow frame's *lead* is its leader and its *insiders*. Those are the suspects that would be
//    candidates if they never usually ran inside the leader, so the slow frame alone finds them.
// 2. An insider that's a candidate even if it always runs inside the leader needs no more. Any
//    other is a *doubt*.
// 3. One pass settles the doubts of all the scene's slow frames, and leaves just the candidates.
part proofs/candidates

import ./baseline { Baseline, is_slow, usual_inside_is_in_total }
import ./blame_rules { Evidence }
import ./costs { Cause }
import ./frame { Frame, Micros }
import ./nesting { Nesting, Nestings, are_distinct, time_inside }
import ./suspects { Suspect, causes_of, has_no_suspect, is_weighed, list_suspects }

// One slow frame's leader, and its candidates, which include the leader.
pub data Shortlist { leader: Suspect, candidates: List<Suspect> }

pub spec fn evidence_for(frame: Frame, baseline: Baseline, budget: Int) -> Evidence {
  Evidence { frame, baseline, overrun: frame.duration - budget }
}

pub spec fn are_candidates(
  candidates: [Suspect],
  evidence: Evidence,
  leader: Cause,
  frames: [Frame],
) -> Bool {
  are_distinct(causes_of(candidates))
    and (every each in candidates {
      is_weighed(each, evidence) and evidence.is_candidate(each.change.cause, leader, frames)
    })
    and every cause: Cause {
      not evidence.is_candidate(cause, leader, frames)
        or candidates.any(each => each.change.cause == cause)
    }
}

pub spec fn is_shortlist(shortlist: Shortlist, evidence: Evidence, frames: [Frame]) -> Bool {
  opaque
  leader = shortlist.leader.change.cause
  is_weighed(shortlist.leader, evidence)
    and evidence.is_leader(leader)
    and are_candidates(shortlist.candidates, evidence, leader, frames)
}

// Returns the shortlists of the slow frames among `members`, by position. It leaves out those that
// have no suspect.
pub fn find_shortlists(
  frames: [Frame],
  members: [Size],
  baseline: Baseline,
  budget: Micros,
) -> Map<Size, Shortlist> {
  proved require baseline.has_medians_of(frames)
  claim every at, shortlist in result {
    at < frames.size and is_shortlist(shortlist, evidence_for(frames[at], baseline, budget), frames)
  }

  claim every at in members {
    at < frames.size
      and (frames[at].duration <= budget
        or result.has(at)
        or has_no_suspect(evidence_for(frames[at], baseline, budget)))
  }

  leads = find_leads(frames, members, baseline, budget)
  usual_inside = baseline.find_usual_inside(frames, list_doubts(leads))
  var shortlists = Map<Size, Shortlist>()
  spec all_leads = leads
  for rank, (at, lead) in take leads {
    invariant every done in all_leads[..rank] { shortlists.has(done.0) }
    invariant every done, shortlist in shortlists {
      done < frames.size
        and is_shortlist(shortlist, evidence_for(frames[done], baseline, budget), frames)
    }

    proof insiders_give_candidates(
      lead,
      usual_inside,
      evidence_for(frames[at], baseline, budget),
      frames,
    )
    candidates =
      lead.insiders.filter(each => lead.is_candidate(each, usual_inside)).map(each => each.suspect)
    shortlists[at] = Shortlist { leader: lead.leader, candidates }
  }

  shortlists
}

// A suspect, and how long it ran inside the leader.
type Insider { suspect: Suspect, time: Int }

// The leader is one of the insiders.
type Lead { leader: Suspect, insiders: List<Insider> }

// Returns the leads of the slow frames among `members`, each after its frame's position.
fn find_leads(
  frames: [Frame],
  members: [Size],
  baseline: Baseline,
  budget: Micros,
) -> List<(Size, Lead)> {
  claim are_leads(result, frames, members, baseline, budget)

  var leads = List<(Size, Lead)>()
  for at in members {
    frame = frames[at]
    if is_slow(frame, budget)
        and find_lead(frame, baseline, frame.duration - budget) is some(lead) {
      leads.push((at, lead))
    }
  }

  leads
}

// Returns none if nothing grew enough.
fn find_lead(frame: Frame, baseline: Baseline, overrun: Micros) -> Lead? {
  spec evidence = Evidence { frame, baseline, overrun }
  claim if result is some(lead) { is_lead(lead, evidence) } else { has_no_suspect(evidence) }

  suspects = list_suspects(frame, baseline, overrun)
  leader = try suspects.max_by(each => each.weight)
  within = nesting.costs_within(frame, leader.change.cause)
  insiders = suspects
    .map(suspect => Insider { suspect, time: within.get(suspect.change.cause)?.total else 0 })
    .filter(each => min(each.suspect.weight, each.time) > leader.weight / 2)
  prove evidence.is_leader(leader.change.cause)

  // Filtering lists no suspect twice.
  prove are_distinct(causes_of(suspects))
  prove every later, each in insiders {
    every earlier in 0..later {
      insiders[earlier].suspect.change.cause != each.suspect.change.cause
    }
  }

  Lead { leader, insiders }
}

// Whether the insider explains most of the leader's growth, if it usually runs inside it for
// `usual`.
fn Lead.is_explained(self, insider: Insider, usual: Micros) -> Bool {
  insider.time - usual > @leader.weight / 2
}

// An insider's usual time inside the leader is at most its usual total, and that often settles it.
fn Lead.is_in_doubt(self, insider: Insider) -> Bool {
  not @is_explained(insider, insider.suspect.change.usual)
}

fn list_doubts(leads: [(Size, Lead)]) -> Nestings {
  claim every each in leads { has_doubts_of(result, each.1) }

  var doubts = Nestings {}
  for (_, lead) in leads {
    for insider in lead.insiders {
      if lead.is_in_doubt(insider) {
        doubts.inners.add(insider.suspect.change.cause)
        doubts.outers.add(lead.leader.change.cause)
      }
    }
  }

  doubts
}

// `usual_inside` has the usual times of the insiders that are in doubt, unless they're 0.
fn Lead.is_candidate(self, insider: Insider, usual_inside: Map<Nesting, Micros>) -> Bool {
  pair = Nesting { inner: insider.suspect.change.cause, outer: @leader.change.cause }
  not @is_in_doubt(insider) or @is_explained(insider, usual_inside.get(pair) else 0)
}
