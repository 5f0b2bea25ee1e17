// Works out what's ordinary in a scene, so that its slow frames have something to be compared with.
part proofs/baseline

import ./callers { Library, Use, use_time }
import ./costs { Cause, own_time, total_time }
import ./frame { Frame, Micros }
import ./nesting { Nesting, Nestings, time_inside }
import ./samples { Samples, is_median }

pub data Baseline {
  ordinary: List<Size>,  // positions among the frames, fastest first
  usual_totals: Map<Cause, Micros>,
  usual_owns: Map<Cause, Micros>,
  usual_uses: Map<Use, Micros>,
}

pub fn is_slow(frame: Frame, budget: Micros) -> Bool { frame.duration > budget }

// These are positions of frames, in time order.
pub spec fn is_selection(members: [Size], frames: [Frame]) -> Bool {
  every later, at in members {
    at < frames.size and every earlier in 0..later { members[earlier] < at }
  }
}

// These are the fastest of a scene's `members`, in order. They're those within the budget, unless
// that's under a tenth.
pub spec fn are_ordinary(positions: [Size], frames: [Frame], members: [Size], budget: Int) -> Bool {
  within_budget = members.count(at => length_at(frames, at) <= budget)
  (every at in positions { at < frames.size and members.has(at) })
    and (every later, at in positions {
      every earlier in positions[..later] {
        earlier != at and frames[earlier].duration <= frames[at].duration
      }
    })
    and (every other in members {
      positions.has(other)
        or every at in positions { frames[at].duration <= length_at(frames, other) }
    })
    and if within_budget * 10 >= members.size {
      every at in members { positions.has(at) == (length_at(frames, at) <= budget) }
    } else {
      positions.size == members.size.ceil_div(10)
    }
}

pub spec fn total_times(frames: [Frame], positions: [Size], cause: Cause) -> [Int] {
  positions.map(at => if at < frames.size { total_time(frames[at], cause) } else { 0 })
}

pub spec fn own_times(frames: [Frame], positions: [Size], cause: Cause) -> [Int] {
  positions.map(at => if at < frames.size { own_time(frames[at], cause) } else { 0 })
}

// Every usual time is the median over the ordinary frames, including those that it didn't run in.
pub spec fn Baseline.has_medians_of(self, frames: [Frame]) -> Bool {
  @ordinary.is_empty() or every cause: Cause {
    is_median(@usual_total(cause), total_times(frames, @ordinary, cause))
      and is_median(@usual_own(cause), own_times(frames, @ordinary, cause))
  }
}

pub spec fn use_times(frames: [Frame], positions: [Size], use: Use, library: Library) -> [Int] {
  positions.map(at => if at < frames.size { use_time(frames[at], use, library) } else { 0 })
}

// So is each library function's usual time for each caller.
pub spec fn Baseline.has_use_medians_of(self, frames: [Frame], library: Library) -> Bool {
  @ordinary.is_empty() or every use: Use {
    is_median(@usual_for_use(use), use_times(frames, @ordinary, use, library))
  }
}

pub spec fn inside_times(frames: [Frame], positions: [Size], inner: Cause, outer: Cause) -> [Int] {
  positions.map(at => if at < frames.size { time_inside(frames[at], inner, outer) } else { 0 })
}

// How long `inner` usually runs inside `outer`.
pub spec fn Baseline.usual_inside(self, frames: [Frame], inner: Cause, outer: Cause) -> Int {
  opaque

  claim if @ordinary.is_empty() {
    result == 0
  } else {
    is_median(result, inside_times(frames, @ordinary, inner, outer))
  }

  times = inside_times(frames, @ordinary, inner, outer)
  proof sorting_finds_median(times)
  if times.is_empty() { 0 } else { times.sorted()[times.size / 2] }
}

// Returns the members that are within the budget, or their fastest tenth if that's more.
fn ordinary_frames(frames: [Frame], members: [Size], budget: Micros) -> List<Size> {
  proved require is_selection(members, frames)
  claim are_ordinary(result, frames, members, budget)

  within_budget = members.count(at => not is_slow(frames[at], budget))
  var positions = members.sorted_by(at => frames[at].duration)
  proof fastest_are_ordinary(positions, frames, members, budget)
  positions.truncate(max(within_budget, members.size.ceil_div(10)))
  positions
}

// `members` has the positions of the scene's frames.
pub fn Baseline.new(
  frames: [Frame],
  members: [Size],
  budget: Micros,
  library: Library,
) -> Baseline {
  proved require is_selection(members, frames)
  claim are_ordinary(result.ordinary, frames, members, budget)
  claim result.has_medians_of(frames)
  claim result.has_use_medians_of(frames, library)

  ordinary = ordinary_frames(frames, members, budget)
  spent = Samples.gather(frames, ordinary, costs.of_frame)
  used = Samples.gather(frames, ordinary, frame => callers.time_uses(frame, library))

  // Each frame gave its true times, so the samples' medians are the usual times.
  prove every rank, at in ordinary {
    every cause: Cause {
      costs.cost_in(spent.measured[rank], cause).total == total_time(frames[at], cause)
        and costs.cost_in(spent.measured[rank], cause).own == own_time(frames[at], cause)
    }
  }

  prove every rank, at in ordinary {
    every use: Use {
      (used.measured[rank].get(use) else 0) == use_time(frames[at], use, library)
    }
  }

  prove every cause: Cause {
    spent.times(cause, cost => cost.total) == total_times(frames, ordinary, cause)
      and spent.times(cause, cost => cost.own) == own_times(frames, ordinary, cause)
  }

  prove every use: Use {
    used.times(use, time => time) == use_times(frames, ordinary, use, library)
  }

  Baseline {
    ordinary,
    usual_totals: spent.medians(cost => cost.total),
    usual_owns: spent.medians(cost => cost.own),
    usual_uses: used.medians(time => time),
  }
}

// Returns the usual time of each nesting that's wanted. A deep stack has far too many to keep them
// all in the baseline.
pub fn Baseline.find_usual_inside(self, frames: [Frame], wanted: Nestings) -> Map<Nesting, Micros> {
  claim every nesting: Nesting {
    if wanted.has(nesting) {
      (result.get(nesting) else 0) == @usual_inside(frames, nesting.inner, nesting.outer)
    }
  }

  if wanted.inners.is_empty() { return Map() }  // That saves a pass over every call.

  nested = Samples.gather(frames, @ordinary, frame => nesting.wanted_times(frame, wanted))

  // Each frame gave its true times, so the samples' medians are the usual times.
  prove every rank, at in @ordinary {
    every each: Nesting {
      if wanted.has(each) {
        (nested.measured[rank].get(each) else 0) == time_inside(frames[at], each.inner, each.outer)
      }
    }
  }

  prove every each: Nesting {
    if wanted.has(each) {
      nested.times(each, time => time) == inside_times(frames, @ordinary, each.inner, each.outer)
    }
  }

  usual = nested.medians(time => time)
  prove every each: Nesting {
    if wanted.has(each) and not @ordinary.is_empty() {
      (usual.get(each) else 0) == @usual_inside(frames, each.inner, each.outer)
    }
  } by {
    median_is_unique(
      usual.get(each) else 0,
      @usual_inside(frames, each.inner, each.outer),
      inside_times(frames, @ordinary, each.inner, each.outer),
    )
  }

  usual
}

// What never ran in an ordinary frame usually takes no time.
pub fn Baseline.usual_total(self, cause: Cause) -> Micros { @usual_totals.get(cause) else 0 }
pub fn Baseline.usual_own(self, cause: Cause) -> Micros { @usual_owns.get(cause) else 0 }
pub fn Baseline.usual_for_use(self, use: Use) -> Micros { @usual_uses.get(use) else 0 }

// Returns the position of the ordinary frame of median length.
pub fn Baseline.example(self) -> Size { @ordinary[@ordinary.size / 2] }

spec fn length_at(frames: [Frame], at: Int) -> Int {
  if 0 <= at < frames.size { Int(frames[at].duration) } else { 0 }
}

pub proof fn example_is_typical(baseline: Baseline, frames: [Frame], members: [Size], budget: Int) {
  require are_ordinary(baseline.ordinary, frames, members, budget), not members.is_empty()
  claim not baseline.ordinary.is_empty() and baseline.ordinary.has(baseline.example())
  claim is_median(
    length_at(frames, baseline.example()),
    baseline.ordinary.map(at => length_at(frames, at)),
  )

  middle_is_median(baseline.ordinary.map(at => length_at(frames, at)))
}
