// Says where a slow frame's extra time went, whoever is blamed for it.
import ./baseline { Baseline }
import ./change { Change, are_ranked }
import ./costs { Cause, own_time }
import ./frame { Frame, Micros }

// Lists where the extra time went: the causes whose own time grew, most first, until they add up to
// the overrun. Own times never overlap, so nothing is counted twice.
pub fn account_for(frame: Frame, baseline: Baseline, overrun: Micros) -> List<Change> {
  claim every change in result { change.time > change.usual }
  claim every change in result {
    change.time == own_time(frame, change.cause)
      and change.usual == baseline.usual_own(change.cause)
  }

  // What's left out grew no more than what's listed.
  claim are_ranked(result)
  claim every cause: Cause {
    result.any(change => change.cause == cause) or every change in result {
      own_time(frame, cause) - baseline.usual_own(cause) <= change.time - change.usual
    }
  }

  // It stops when the overrun is covered, and no sooner unless it has everything that grew.
  claim result.is_empty()
    or result[..result.size - 1].sum(change => change.time - change.usual) < overrun
  claim result.sum(change => change.time - change.usual) >= overrun or every cause: Cause {
    own_time(frame, cause) <= baseline.usual_own(cause)
      or result.any(change => change.cause == cause)
  }

  spent = costs.of_frame(frame)
  changes = spent.map((cause, cost) => {
    Change { cause, time: cost.own, usual: baseline.usual_own(cause) }
  })

  ranked = changes.sorted_by(each => -each.growth())
  prove are_ranked(ranked)
  prove every cause, _ in spent { ranked.any(change => change.cause == cause) }
  var account = List<Change>(), unexplained: Int = overrun
  for at, change in ranked {
    invariant account == ranked[..at]
    invariant unexplained == overrun - account.sum(each => each.time - each.usual)

    if unexplained <= 0 or change.growth() <= 0 { break }
    account.push(change)
    unexplained -= change.growth()
  }

  account
}
