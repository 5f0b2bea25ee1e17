// How much longer than usual something took, and whether that's enough to be blamed.
import ./baseline { Baseline }
import ./costs { Cause, total_time }
import ./frame { Frame, Micros }

// A cause's time in one frame, beside its usual time.
pub data Change { cause: Cause, time: Micros, usual: Micros }

pub fn Change.growth(self) -> Int { @time - @usual }

// No cause is listed twice, and those that grew most come first.
pub spec fn are_ranked(changes: [Change]) -> Bool {
  every later, change in changes {
    every earlier in 0..later {
      changes[earlier].cause != change.cause
        and changes[earlier].time - changes[earlier].usual >= change.time - change.usual
    }
  }
}

// Anything less could be noise, in a frame that would be slow without it.
pub fn is_worth_blaming(growth: Int, overrun: Micros) -> Bool {
  growth > 0 and growth >= overrun.ceil_div(4)
}

// The change has the cause's total and usual times, and grew by a quarter of the overrun or more.
pub spec fn is_fair(change: Change, frame: Frame, baseline: Baseline, overrun: Int) -> Bool {
  change.time == total_time(frame, change.cause)
    and change.usual == baseline.usual_total(change.cause)
    and change.time > change.usual
    and (change.time - change.usual) * 4 >= overrun
}
