// Works out what's ordinary, so that slow frames have something to be compared with.
import ./costs { Cause }
import ./frame { Frame, Micros }

pub data Usual { total: Micros = 0, own: Micros = 0 }

pub data Baseline {
  ordinary: List<Size>,  // positions among the frames, fastest first
  usual: Map<Cause, Usual>,
}

pub fn is_slow(frame: Frame, budget: Micros) -> Bool { frame.duration > budget }

// Returns the frames that are within the budget, or the fastest tenth if that's more.
fn ordinary_frames(frames: [Frame], budget: Micros) -> List<Size> {
  within_budget = frames.count(frame => not is_slow(frame, budget))
  var positions: List<Size> = List.filled_by(frames.size, at => at)
  positions.sort_by(at => frames[at].duration)
  positions.truncate(max(within_budget, frames.size.ceil_div(10)))
  positions
}

// Returns the median over `frame_count` frames, where those that `times` leaves out count as 0. Of
// two middle times it takes the higher.
fn median(times: [Int], frame_count: Size) -> Int {
  require times.size <= frame_count

  at = frame_count / 2 - (frame_count - times.size)
  if times.is_empty() or at < 0 { 0 } else { times.sorted()[at] }
}

type Samples { totals: List<Int> = [], owns: List<Int> = [] }

pub fn Baseline.new(frames: [Frame], budget: Micros) -> Baseline {
  ordinary = ordinary_frames(frames, budget)
  var samples = Map<Cause, Samples>()
  for at in ordinary {
    for cause, cost in costs.of_frame(frames[at]) {
      edit seen = samples.get_or_insert(cause, Samples {})
      seen.totals.push(cost.total)
      seen.owns.push(cost.own)
    }
  }

  var usual = Map<Cause, Usual>()
  for cause, seen in samples {
    usual[cause] = Usual {
      total: median(seen.totals, ordinary.size),
      own: median(seen.owns, ordinary.size),
    }
  }

  Baseline { ordinary, usual }
}

// What never ran in an ordinary frame usually takes no time.
pub fn Baseline.usual_for(self, cause: Cause) -> Usual { @usual.get(cause) else Usual {} }

// Returns the position of the ordinary frame of median length.
pub fn Baseline.example(self) -> Size { @ordinary[@ordinary.size / 2] }
