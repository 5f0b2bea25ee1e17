// Why the candidate that's chosen is the innermost one of the rules.
part of blame

// The culprit is the one that the rules give, and it grew enough.
pub spec fn is_verdict(
  culprit: Change?,
  evidence: Evidence,
  frames: [Frame],
  library: Library,
) -> Bool {
  evidence.allows_with(culprit?.cause, frames, library)
    and if culprit is some(blamed) {
      is_fair(blamed, evidence.frame, evidence.baseline, evidence.overrun)
    }
}

pub spec fn are_verdicts(
  culprits: Map<Size, Change>,
  frames: [Frame],
  members: [Size],
  baseline: Baseline,
  budget: Int,
  library: Library,
) -> Bool {
  every at in members {
    at < frames.size
      and if frames[at].duration > budget {
        is_verdict(culprits.get(at), evidence_for(frames[at], baseline, budget), frames, library)
      }
  }
}

spec fn is_kept(at: Int, candidates: [Suspect], inside: [BitSet]) -> Bool {
  0 <= at < candidates.size
    and inside.size == candidates.size
    and every other, rival in candidates {
      not inside[at].has(other)
        or (inside[other].has(at) and candidates[at].own_growth >= rival.own_growth)
    }
}

spec fn outweighs(a: Suspect, b: Suspect) -> Bool {
  a.weight > b.weight or (a.weight == b.weight and is_named_before(a.change.cause, b.change.cause))
}

spec fn is_best(chosen: Suspect, candidates: [Suspect], inside: [BitSet]) -> Bool {
  opaque
  if every at in 0..candidates.size { not is_kept(at, candidates, inside) } {
    candidates.has(chosen) and every other in candidates { not outweighs(other, chosen) }
  } else {
    (any at, each in candidates { each == chosen and is_kept(at, candidates, inside) })
      and every at, other in candidates {
        not (is_kept(at, candidates, inside) and outweighs(other, chosen))
      }
  }
}

proof fn best_is_innermost(
  chosen: Suspect,
  candidates: [Suspect],
  inside: [BitSet],
  evidence: Evidence,
  leader: Cause,
  frames: [Frame],
) {
  require are_candidates(candidates, evidence, leader, frames), evidence.is_leader(leader)
  require inside.size == candidates.size, is_best(chosen, candidates, inside)
  require every outer, found in inside {
    nesting.is_found_inside(
      found,
      evidence.frame,
      causes_of(candidates),
      outer,
      evidence.weight(leader) / 2,
    )
  }

  claim evidence.allows(chosen.change.cause, frames)

  prove every outer, a in candidates {
    every inner, b in candidates {
      inside[outer].has(inner)
        == (a.change.cause != b.change.cause
          and evidence.is_long_inside(b.change.cause, a.change.cause, leader))
    }
  }

  prove every at, each in candidates {
    is_kept(at, candidates, inside) == evidence.is_left(each.change.cause, leader, frames)
  }

  prove evidence.is_innermost(chosen.change.cause, leader, frames)
}
