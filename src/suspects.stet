// Finds what grew enough in a slow frame to be blamed, and weighs that growth.
part proofs/suspects

import ./baseline { Baseline }
import ./blame_rules { Evidence, causes_in }
import ./change { Change, are_ranked, is_fair, is_worth_blaming }
import ./costs { Cause, Costs, cost_in, own_time, total_time }
import ./frame { Frame, Micros }
import ./nesting { are_distinct, own_time_inside }

// `weight` is the part of its growth that made the frame longer.
pub data Suspect { change: Change, weight: Int, own_growth: Int }

pub spec fn is_weighed(suspect: Suspect, evidence: Evidence) -> Bool {
  cause = suspect.change.cause
  suspect.change.time == total_time(evidence.frame, cause)
    and suspect.change.usual == evidence.baseline.usual_total(cause)
    and suspect.weight == evidence.weight(cause)
    and suspect.own_growth == evidence.own_growth(cause)
    and evidence.grew_enough(cause)
}

// The cause is a suspect, or else it's too light to be a candidate.
pub spec fn is_considered(cause: Cause, suspects: [Suspect], evidence: Evidence) -> Bool {
  not evidence.grew_enough(cause) or any suspect in suspects {
    suspect.change.cause == cause or evidence.weight(cause) * 2 <= suspect.weight
  }
}

pub spec fn has_no_suspect(evidence: Evidence) -> Bool {
  every cause: Cause { not evidence.grew_enough(cause) }
}

pub spec fn causes_of(suspects: [Suspect]) -> [Cause] {
  suspects.map(suspect => suspect.change.cause)
}

fn own_growth(cause: Cause, spent: Costs, baseline: Baseline) -> Int {
  spent[cause].own - baseline.usual_own(cause)
}

// Returns how much of `part` can be extra work, given what the whole frame `spent`. A function that
// only took over the usual calls of another has grown, but has no extra work in it.
fn extra_work(part: Costs, spent: Costs, baseline: Baseline) -> Int {
  claim result == part.keys().sum(cause => extra_in(part, spent, baseline, cause))

  var extra = 0
  for cause, cost in part {
    extra += min(cost.own, max(own_growth(cause, spent, baseline), 0))
  }

  extra
}

// Lists each cause that the frame `spent` time on, with those whose totals grew most first.
fn rank_by_total(spent: Costs, baseline: Baseline) -> List<Change> {
  claim are_ranked(result)
  claim every cause, _ in spent { result.any(change => change.cause == cause) }
  claim every change in result {
    change.time == cost_in(spent, change.cause).total
      and change.usual == baseline.usual_total(change.cause)
  }

  changes = spent.map((cause, cost) => {
    Change { cause, time: cost.total, usual: baseline.usual_total(cause) }
  })

  changes.sorted_by(each => -each.growth())
}

// Compares total times, so that a function whose many small callees all grew is a suspect. Leaves
// out those that grew too little to explain the heaviest, since weighing one reads the whole frame.
pub fn list_suspects(frame: Frame, baseline: Baseline, overrun: Micros) -> List<Suspect> {
  spec evidence = Evidence { frame, baseline, overrun }
  claim every suspect in result { is_fair(suspect.change, frame, baseline, overrun) }
  claim every suspect in result { is_weighed(suspect, evidence) }
  claim are_ranked(result.map(suspect => suspect.change))
  claim every cause: Cause { is_considered(cause, result, evidence) }

  spent = costs.of_frame(frame)
  changes = rank_by_total(spent, baseline)
  var suspects = List<Suspect>(), heaviest = 0
  for at, change in changes {
    invariant every suspect in suspects {
      is_weighed(suspect, evidence) and changes[..at].has(suspect.change)
    }

    invariant are_ranked(suspects.map(suspect => suspect.change))
    invariant heaviest == 0 or suspects.any(suspect => suspect.weight == heaviest)
    invariant every done in changes[..at] { is_considered(done.cause, suspects, evidence) }

    if not is_worth_blaming(change.growth(), overrun) or change.growth() <= heaviest / 2 { break }

    part = nesting.costs_within(frame, change.cause)
    weight = min(change.growth(), extra_work(part, spent, baseline))
    proof extra_is_weighed(evidence, change.cause, part, spent)
    if is_worth_blaming(weight, overrun) {
      suspects.push(Suspect {
        change,
        weight,
        own_growth: own_growth(change.cause, spent, baseline),
      })

      heaviest = max(heaviest, weight)
    }
  }

  suspects
}
