// Decides what to blame for a slow frame. Each step narrows what the one before it found:
// 1. The *suspects* are what grew enough to be blamed, and a suspect's *weight* is the part of its
//    growth that's matched by extra own time inside it (suspects.stet).
// 2. The *leader* is the heaviest suspect. The *candidates* are the leader, and the suspects that
//    explain more than half of its weight from inside it (candidates.stet).
// 3. The *culprit* is the innermost candidate, which is chosen here.
// 4. If that's a library function, the blame moves to its caller (library_blame.stet).
part proofs/blame

import bitset { BitSet }
import ./baseline { Baseline }
import ./blame_rules { Evidence, is_named_before }
import ./callers { Library }
import ./candidates { Shortlist, are_candidates, evidence_for, find_shortlists, is_shortlist }
import ./change { Change, is_fair }
import ./costs { Cause, naming_order }
import ./frame { Frame, Micros }
import ./library_blame { move_to_caller }
import ./nesting
import ./suspects { Suspect, causes_of }

// `inside` has, for each candidate, the others that ran inside it for most of the leader's growth.
fn is_passed_over(at: Size, candidates: [Suspect], inside: [BitSet]) -> Bool {
  claim if at < candidates.size and inside.size == candidates.size {
    result != is_kept(at, candidates, inside)
  }

  inside[at].list().any(other => {
    not inside[other].has(at) or candidates[at].own_growth < candidates[other].own_growth
  })
}

// One function can run at many depths, so only the time that it ran inside another says which of
// the two is the inner one.
fn innermost(candidates: [Suspect], inside: [BitSet]) -> Suspect {
  claim candidates.has(result)
  claim if inside.size == candidates.size { is_best(result, candidates, inside) }

  var left = List<Suspect>()
  for at, candidate in candidates {
    invariant every each in left {
      any done in 0..at {
        candidates[done] == each
          and (inside.size != candidates.size or is_kept(done, candidates, inside))
      }
    }

    invariant every done in 0..at {
      not is_kept(done, candidates, inside) or left.has(candidates[done])
    }

    if not is_passed_over(at, candidates, inside) { left.push(candidate) }
  }

  if left.is_empty() { left.extend(candidates) }
  left.min_by(each => (-each.weight, naming_order(each.change.cause)))
    else panic("a leader explains itself")
}

// The leader is often just a caller of the real culprit, so the blame passes to the innermost
// function that explains most of its growth.
fn find_culprit(
  frame: Frame,
  shortlist: Shortlist,
  evidence: ProofOnly<Evidence>,
  frames: ProofOnly<List<Frame>>,
) -> Change {
  proved require identical(evidence.frame, frame), is_shortlist(shortlist, evidence, frames)
  claim is_fair(result, frame, evidence.baseline, evidence.overrun)
  claim evidence.allows(result.cause, frames)

  Shortlist { leader, candidates } = shortlist
  inside = nesting.find_inside(frame, candidates.map(each => each.change.cause), leader.weight / 2)
  chosen = innermost(candidates, inside)
  proof best_is_innermost(chosen, candidates, inside, evidence, leader.change.cause, frames)
  chosen.change
}

// Returns what answers for each of a scene's slow frames, by position, and leaves out those that
// have no culprit.
pub fn assign(
  frames: [Frame],
  members: [Size],
  baseline: Baseline,
  budget: Micros,
  library: Library,
) -> Map<Size, Change> {
  proved require baseline.has_medians_of(frames)
  claim are_verdicts(result, frames, members, baseline, budget, library)

  shortlists = find_shortlists(frames, members, baseline, budget)
  var blamed = Map<Size, Change>()
  for at, shortlist in shortlists {
    invariant every done: Size {
      if shortlists.has(done) and not _rest.has(done) {
        done < frames.size
          and is_verdict(
            blamed.get(done),
            evidence_for(frames[done], baseline, budget),
            frames,
            library,
          )
      } else {
        not blamed.has(done)
      }
    }

    frame = frames[at]
    spec evidence = evidence_for(frame, baseline, budget)
    culprit = find_culprit(frame, shortlist, proof_only(evidence), proof_only(frames))
    blamed[at] = move_to_caller(culprit, frame, baseline, frame.duration - budget, library)
  }

  blamed
}
