// Decides what to blame for a slow frame, by comparing it with what's usual.
part proofs/blame

import bitset { BitSet }
import ./baseline { Baseline, is_slow, usual_inside_is_in_total }
import ./blame_rules { Evidence, causes_in, is_named_before }
import ./callers { Library }
import ./change { Change, are_ranked, is_fair, is_worth_blaming }
import ./costs { Cause, Costs, cost_in, naming_order, own_time, total_time }
import ./frame { Frame, Micros }
import ./library_blame { move_to_caller }
import ./nesting { Nesting, Nestings, are_distinct, own_time_inside, time_inside }

// `weight` is the part of its growth that made the frame longer.
type Suspect { change: Change, weight: Int, own_growth: Int }

fn own_growth(cause: Cause, spent: Costs, baseline: Baseline) -> Int {
  spent[cause].own - baseline.usual_own(cause)
}

// Returns how much of `part` can be extra work, given what the whole frame `spent`. A function that
// only took over the usual calls of another has grown, but has no extra work in it.
fn extra_work(part: Costs, spent: Costs, baseline: Baseline) -> Int {
  claim result == part.keys().sum(cause => extra_in(part, spent, baseline, cause))

  var extra = 0
  for cause, cost in part {
    extra += min(cost.own, max(own_growth(cause, spent, baseline), 0))
  }

  extra
}

// Lists each cause that the frame `spent` time on, with those whose totals grew most first.
fn rank_by_total(spent: Costs, baseline: Baseline) -> List<Change> {
  claim are_ranked(result)
  claim every cause, _ in spent { result.any(change => change.cause == cause) }
  claim every change in result {
    change.time == cost_in(spent, change.cause).total
      and change.usual == baseline.usual_total(change.cause)
  }

  changes = spent.map((cause, cost) => {
    Change { cause, time: cost.total, usual: baseline.usual_total(cause) }
  })

  changes.sorted_by(each => -each.growth())
}

// Compares total times, so that a function whose many small callees all grew is a suspect. Leaves
// out those that grew too little to explain the heaviest, since weighing one reads the whole frame.
fn list_suspects(frame: Frame, baseline: Baseline, overrun: Micros) -> List<Suspect> {
  spec evidence = Evidence { frame, baseline, overrun }
  claim every suspect in result { is_fair(suspect.change, frame, baseline, overrun) }
  claim every suspect in result { is_weighed(suspect, evidence) }
  claim are_ranked(result.map(suspect => suspect.change))
  claim every cause: Cause { is_considered(cause, result, evidence) }

  spent = costs.of_frame(frame)
  changes = rank_by_total(spent, baseline)
  var suspects = List<Suspect>(), heaviest = 0
  for at, change in changes {
    invariant every suspect in suspects {
      is_weighed(suspect, evidence) and changes[..at].has(suspect.change)
    }

    invariant are_ranked(suspects.map(suspect => suspect.change))
    invariant heaviest == 0 or suspects.any(suspect => suspect.weight == heaviest)
    invariant every done in changes[..at] { is_considered(done.cause, suspects, evidence) }

    if not is_worth_blaming(change.growth(), overrun) or change.growth() <= heaviest / 2 { break }

    part = nesting.costs_within(frame, change.cause)
    weight = min(change.growth(), extra_work(part, spent, baseline))
    proof extra_is_weighed(evidence, change.cause, part, spent)
    if is_worth_blaming(weight, overrun) {
      suspects.push(Suspect {
        change,
        weight,
        own_growth: own_growth(change.cause, spent, baseline),
      })

      heaviest = max(heaviest, weight)
    }
  }

  suspects
}

// A suspect, and how long it ran inside the leader.
type Insider { suspect: Suspect, time: Int }

// What grew most in a slow frame, and the suspects that may explain more than half of that growth.
// The leader is one of them.
type Lead { leader: Suspect, insiders: List<Insider> }

// Returns none if nothing grew enough.
fn find_lead(frame: Frame, baseline: Baseline, overrun: Micros) -> Lead? {
  spec evidence = Evidence { frame, baseline, overrun }
  claim if result is some(lead) { is_lead(lead, evidence) } else { has_no_suspect(evidence) }

  suspects = list_suspects(frame, baseline, overrun)
  leader = try suspects.max_by(each => each.weight)
  within = nesting.costs_within(frame, leader.change.cause)
  insiders = suspects
    .map(suspect => Insider { suspect, time: within.get(suspect.change.cause)?.total else 0 })
    .filter(each => min(each.suspect.weight, each.time) > leader.weight / 2)
  prove evidence.is_leader(leader.change.cause)

  // Filtering lists no suspect twice.
  prove are_distinct(causes_of(suspects))
  prove every later, each in insiders {
    every earlier in 0..later {
      insiders[earlier].suspect.change.cause != each.suspect.change.cause
    }
  }

  Lead { leader, insiders }
}

// Whether the insider explains most of the leader's growth, if it usually runs inside it for
// `usual`.
fn Lead.is_explained(self, insider: Insider, usual: Micros) -> Bool {
  insider.time - usual > @leader.weight / 2
}

// An insider's usual time inside the leader is at most its usual total, and that often settles it.
fn Lead.is_in_doubt(self, insider: Insider) -> Bool {
  not @is_explained(insider, insider.suspect.change.usual)
}

fn list_doubts(leads: Map<Size, Lead>) -> Nestings {
  claim every _, lead in leads { has_doubts_of(result, lead) }

  var doubts = Nestings {}
  for _, lead in leads {
    for insider in lead.insiders {
      if lead.is_in_doubt(insider) {
        doubts.inners.add(insider.suspect.change.cause)
        doubts.outers.add(lead.leader.change.cause)
      }
    }
  }

  doubts
}

// `usual_inside` has the usual times of the insiders that are in doubt, unless they're 0.
fn Lead.is_candidate(self, insider: Insider, usual_inside: Map<Nesting, Micros>) -> Bool {
  pair = Nesting { inner: insider.suspect.change.cause, outer: @leader.change.cause }
  not @is_in_doubt(insider) or @is_explained(insider, usual_inside.get(pair) else 0)
}

// `inside` has, for each candidate, the others that ran inside it for most of the leader's growth.
fn is_passed_over(at: Size, candidates: [Suspect], inside: [BitSet]) -> Bool {
  claim if at < candidates.size and inside.size == candidates.size {
    result != is_kept(at, candidates, inside)
  }

  inside[at].list().any(other => {
    not inside[other].has(at) or candidates[at].own_growth < candidates[other].own_growth
  })
}

// One function can run at many depths, so only the time that it ran inside another says which of
// the two is the inner one.
fn innermost(candidates: [Suspect], inside: [BitSet]) -> Suspect {
  claim candidates.has(result)
  claim if inside.size == candidates.size { is_best(result, candidates, inside) }

  var left = List<Suspect>()
  for at, candidate in candidates {
    invariant every each in left {
      any done in 0..at {
        candidates[done] == each
          and (inside.size != candidates.size or is_kept(done, candidates, inside))
      }
    }

    invariant every done in 0..at {
      not is_kept(done, candidates, inside) or left.has(candidates[done])
    }

    if not is_passed_over(at, candidates, inside) { left.push(candidate) }
  }

  if left.is_empty() { left.extend(candidates) }
  left.min_by(each => (-each.weight, naming_order(each.change.cause)))
    else panic("a leader explains itself")
}

// The leader is often just a caller of the real culprit, so the blame passes to the innermost
// function that explains most of its growth.
fn find_culprit(
  frame: Frame,
  lead: Lead,
  usual_inside: Map<Nesting, Micros>,
  evidence: ProofOnly<Evidence>,
  frames: ProofOnly<List<Frame>>,
) -> Change {
  proved require identical(evidence.frame, frame), is_lead(lead, evidence)
  proved require evidence.baseline.has_medians_of(frames)
  proved require is_settled(lead, usual_inside, evidence.baseline, frames)
  claim is_fair(result, frame, evidence.baseline, evidence.overrun)
  claim evidence.allows(result.cause, frames)

  candidates =
    lead.insiders.filter(each => lead.is_candidate(each, usual_inside)).map(each => each.suspect)
  proof insiders_give_candidates(lead, usual_inside, evidence, frames)
  inside =
    nesting.find_inside(frame, candidates.map(each => each.change.cause), lead.leader.weight / 2)
  chosen = innermost(candidates, inside)
  proof best_is_innermost(chosen, candidates, inside, evidence, lead.leader.change.cause, frames)
  chosen.change
}

// Returns the leads of the slow frames among `members`, by position.
fn find_leads(
  frames: [Frame],
  members: [Size],
  baseline: Baseline,
  budget: Micros,
) -> Map<Size, Lead> {
  claim are_leads(result, frames, members, baseline, budget)

  var leads = Map<Size, Lead>()
  for at in members {
    frame = frames[at]
    if is_slow(frame, budget)
        and find_lead(frame, baseline, frame.duration - budget) is some(lead) {
      leads[at] = lead
    }
  }

  leads
}

// Returns what answers for each of a scene's slow frames, by position, and leaves out those that
// have no culprit. They're taken together, so that one pass over the ordinary frames settles every
// doubt.
pub fn assign(
  frames: [Frame],
  members: [Size],
  baseline: Baseline,
  budget: Micros,
  library: Library,
) -> Map<Size, Change> {
  proved require baseline.has_medians_of(frames)
  claim are_verdicts(result, frames, members, baseline, budget, library)

  leads = find_leads(frames, members, baseline, budget)
  usual_inside = baseline.find_usual_inside(frames, list_doubts(leads))
  var blamed = Map<Size, Change>()
  for at, lead in leads {
    invariant every done: Size {
      if leads.has(done) and not _rest.has(done) {
        done < frames.size
          and is_verdict(
            blamed.get(done),
            evidence_for(frames[done], baseline, budget),
            frames,
            library,
          )
      } else {
        not blamed.has(done)
      }
    }

    frame = frames[at]
    spec evidence = evidence_for(frame, baseline, budget)
    culprit = find_culprit(frame, lead, usual_inside, proof_only(evidence), proof_only(frames))
    blamed[at] = move_to_caller(culprit, frame, baseline, frame.duration - budget, library)
  }

  blamed
}
