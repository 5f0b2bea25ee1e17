// Works out what's ordinary in a scene, so that its slow frames have something to be compared with.
part proofs/baseline

import ./costs {
  Cause, Costs, Nesting, Nestings, Use, cost_in, own_time, time_inside, total_time, use_time,
}
import ./frame { Frame, Library, Micros }

pub data Usual { total: Micros = 0, own: Micros = 0 }

pub data Baseline {
  ordinary: List<Size>,  // positions among the frames, fastest first
  usual: Map<Cause, Usual>,
  usual_uses: Map<Use, Micros>,
}

pub fn is_slow(frame: Frame, budget: Micros) -> Bool { frame.duration > budget }

// These are positions of frames, in time order.
pub spec fn is_selection(members: [Size], frames: [Frame]) -> Bool {
  every later, at in members {
    at < frames.size and every earlier in 0..later { members[earlier] < at }
  }
}

// These are the fastest of a scene's `members`, in order. They're those within the budget, unless
// that's under a tenth.
pub spec fn are_ordinary(positions: [Size], frames: [Frame], members: [Size], budget: Int) -> Bool {
  within_budget = members.count(at => length_at(frames, at) <= budget)
  (every at in positions { at < frames.size and members.has(at) })
    and (every later, at in positions {
      every earlier in positions[..later] {
        earlier != at and frames[earlier].duration <= frames[at].duration
      }
    })
    and (every other in members {
      positions.has(other)
        or every at in positions { frames[at].duration <= length_at(frames, other) }
    })
    and if within_budget * 10 >= members.size {
      every at in members { positions.has(at) == (length_at(frames, at) <= budget) }
    } else {
      positions.size == members.size.ceil_div(10)
    }
}

// Under half of the times are longer, and at least half are as long. Just one time is like that.
pub spec fn is_median(middle: Int, times: [Int]) -> Bool {
  times.count(time => time > middle) * 2 < times.size <= times.count(time => time >= middle) * 2
}

pub spec fn total_times(frames: [Frame], positions: [Size], cause: Cause) -> [Int] {
  positions.map(at => if at < frames.size { total_time(frames[at], cause) } else { 0 })
}

pub spec fn own_times(frames: [Frame], positions: [Size], cause: Cause) -> [Int] {
  positions.map(at => if at < frames.size { own_time(frames[at], cause) } else { 0 })
}

// Every usual time is the median over the ordinary frames, including those that it didn't run in.
pub spec fn Baseline.has_medians_of(self, frames: [Frame]) -> Bool {
  @ordinary.is_empty() or every cause: Cause {
    is_median(@usual_for(cause).total, total_times(frames, @ordinary, cause))
      and is_median(@usual_for(cause).own, own_times(frames, @ordinary, cause))
  }
}

pub spec fn use_times(frames: [Frame], positions: [Size], use: Use, library: Library) -> [Int] {
  positions.map(at => if at < frames.size { use_time(frames[at], use, library) } else { 0 })
}

// So is each library function's usual time for each caller.
pub spec fn Baseline.has_use_medians_of(self, frames: [Frame], library: Library) -> Bool {
  @ordinary.is_empty() or every use: Use {
    is_median(@usual_for_use(use), use_times(frames, @ordinary, use, library))
  }
}

pub spec fn inside_times(frames: [Frame], positions: [Size], inner: Cause, outer: Cause) -> [Int] {
  positions.map(at => if at < frames.size { time_inside(frames[at], inner, outer) } else { 0 })
}

// How long `inner` usually runs inside `outer`.
pub spec fn Baseline.usual_inside(self, frames: [Frame], inner: Cause, outer: Cause) -> Int {
  opaque

  claim if @ordinary.is_empty() {
    result == 0
  } else {
    is_median(result, inside_times(frames, @ordinary, inner, outer))
  }

  times = inside_times(frames, @ordinary, inner, outer)
  proof sorting_finds_median(times)
  if times.is_empty() { 0 } else { times.sorted()[times.size / 2] }
}

// Returns the members that are within the budget, or their fastest tenth if that's more.
fn ordinary_frames(frames: [Frame], members: [Size], budget: Micros) -> List<Size> {
  proved require is_selection(members, frames)
  claim are_ordinary(result, frames, members, budget)

  within_budget = members.count(at => not is_slow(frames[at], budget))
  var positions = members.sorted_by(at => frames[at].duration)
  proof fastest_are_ordinary(positions, frames, members, budget)
  positions.truncate(max(within_budget, members.size.ceil_div(10)))
  positions
}

// Returns the median over `frame_count` frames, where those that `times` leaves out count as 0. Of
// two middle times it takes the higher.
fn median(times: [Int], frame_count: Size) -> Int {
  require times.size <= frame_count
  claim if frame_count > 0 and times.all(time => time >= 0) {
    is_padded_median(result, times, frame_count)
  }

  at = frame_count / 2 - (frame_count - times.size)
  if times.is_empty() or at < 0 { 0 } else { times.sorted()[at] }
}

type Samples { totals: List<Int> = [], owns: List<Int> = [] }

fn add_samples(edit samples: Map<Cause, Samples>, spent: Costs) {
  claim every cause: Cause { is_added(old samples, samples, spent, cause) }

  for cause, cost in spent {
    edit seen = samples.get_or_insert(cause, Samples {})
    seen.totals.push(cost.total)
    seen.owns.push(cost.own)
  }
}

fn add_times<K: Key + Plain>(edit samples: Map<K, List<Int>>, times: Map<K, Int>) {
  claim every key: K { is_time_added(old samples, samples, times, key) }

  for key, time in times { samples.get_or_insert(key, []).push(time) }
}

fn medians<K: Key + Plain>(samples: Map<K, List<Int>>, frame_count: Size) -> Map<K, Micros> {
  claim every key: K {
    is_median_of_samples(result.get(key) else 0, times_in(samples, key), frame_count)
  }

  var usual = Map<K, Micros>()
  for key, times in samples {
    invariant every done: K {
      if samples.has(done) and not _rest.has(done) {
        usual.get(done) is some(found)
          and is_median_of_samples(found, times_in(samples, done), frame_count)
      } else {
        not usual.has(done)
      }
    }

    usual[key] = median(times, frame_count)
  }

  usual
}

// Returns how long each library function usually runs for each of its callers.
fn find_usual_uses(frames: [Frame], ordinary: [Size], library: Library) -> Map<Use, Micros> {
  claim ordinary.is_empty() or every use: Use {
    is_median(result.get(use) else 0, use_times(frames, ordinary, use, library))
  }

  var samples = Map<Use, List<Int>>()
  for done, at in ordinary {
    // As for a function's usual time, the samples leave out only zeros.
    invariant every use: Use {
      has_times(samples, use, use_times(frames, ordinary[..done], use, library))
    }

    spec before = samples
    times = costs.of_uses(frames[at], library)
    add_times(edit samples, times)
    prove every use: Use {
      has_times(samples, use, use_times(frames, ordinary[..done + 1], use, library))
    } by {
      time_is_sampled(
        before,
        samples,
        times,
        use,
        use_times(frames, ordinary[..done], use, library),
        use_times(frames, ordinary[..done + 1], use, library),
      )
    }
  }

  usual = medians(samples, ordinary.size)
  prove every use: Use {
    ordinary.is_empty()
      or is_median(usual.get(use) else 0, use_times(frames, ordinary, use, library))
  } by {
    times_give_median(
      usual.get(use) else 0,
      samples,
      use,
      use_times(frames, ordinary, use, library),
    )
  }

  usual
}

// `members` has the positions of the scene's frames.
pub fn Baseline.new(
  frames: [Frame],
  members: [Size],
  budget: Micros,
  library: Library,
) -> Baseline {
  proved require is_selection(members, frames)
  claim are_ordinary(result.ordinary, frames, members, budget)
  claim result.has_medians_of(frames)
  claim result.has_use_medians_of(frames, library)

  ordinary = ordinary_frames(frames, members, budget)
  var samples = Map<Cause, Samples>()
  for done, at in ordinary {
    invariant every cause: Cause { has_samples(samples, frames, ordinary[..done], cause) }

    spec before = samples
    spent = costs.of_frame(frames[at])
    add_samples(edit samples, spent)
    prove every cause: Cause { has_samples(samples, frames, ordinary[..done + 1], cause) } by {
      frame_is_sampled(before, samples, spent, frames, ordinary[..done + 1], cause)
    }
  }

  prove every cause: Cause { has_samples(samples, frames, ordinary, cause) }
  var usual = Map<Cause, Usual>()
  for cause, seen in samples {
    invariant every done: Cause {
      if samples.has(done) and not _rest.has(done) {
        usual.get(done) is some(found) and is_usual(found, frames, ordinary, done)
      } else {
        not usual.has(done)
      }
    }

    usual[cause] = Usual {
      total: median(seen.totals, ordinary.size),
      own: median(seen.owns, ordinary.size),
    }

    proof samples_give_medians(usual[cause], samples, frames, ordinary, cause)
  }

  prove every cause: Cause {
    if not samples.has(cause) { is_usual(Usual {}, frames, ordinary, cause) }
  } by {
    samples_give_medians(Usual {}, samples, frames, ordinary, cause)
  }

  Baseline { ordinary, usual, usual_uses: find_usual_uses(frames, ordinary, library) }
}

// Returns the usual time of each nesting that's wanted. A deep stack has far too many to keep them
// all in the baseline.
pub fn Baseline.find_usual_inside(self, frames: [Frame], wanted: Nestings) -> Map<Nesting, Micros> {
  claim every nesting: Nesting {
    if wanted.has(nesting) {
      (result.get(nesting) else 0) == @usual_inside(frames, nesting.inner, nesting.outer)
    }
  }

  if wanted.inners.is_empty() { return Map() }  // That saves a pass over every call.

  var samples = Map<Nesting, List<Int>>()
  for done, at in @ordinary {
    invariant every each: Nesting {
      if wanted.has(each) {
        has_times(samples, each, inside_times(frames, @ordinary[..done], each.inner, each.outer))
      }
    }

    spec before = samples
    times = costs.of_nestings(frames[at], wanted)
    add_times(edit samples, times)
    prove every each: Nesting {
      if wanted.has(each) {
        has_times(
          samples,
          each,
          inside_times(frames, @ordinary[..done + 1], each.inner, each.outer),
        )
      }
    } by {
      time_is_sampled(
        before,
        samples,
        times,
        each,
        inside_times(frames, @ordinary[..done], each.inner, each.outer),
        inside_times(frames, @ordinary[..done + 1], each.inner, each.outer),
      )
    }
  }

  usual = medians(samples, @ordinary.size)
  prove every each: Nesting {
    if wanted.has(each) {
      (usual.get(each) else 0) == @usual_inside(frames, each.inner, each.outer)
    }
  } by {
    times_give_median(
      usual.get(each) else 0,
      samples,
      each,
      inside_times(frames, @ordinary, each.inner, each.outer),
    )
    if not @ordinary.is_empty() {
      median_is_unique(
        usual.get(each) else 0,
        @usual_inside(frames, each.inner, each.outer),
        inside_times(frames, @ordinary, each.inner, each.outer),
      )
    }
  }

  usual
}

// What never ran in an ordinary frame usually takes no time.
pub fn Baseline.usual_for(self, cause: Cause) -> Usual { @usual.get(cause) else Usual {} }
pub fn Baseline.usual_for_use(self, use: Use) -> Micros { @usual_uses.get(use) else 0 }

// Returns the position of the ordinary frame of median length.
pub fn Baseline.example(self) -> Size { @ordinary[@ordinary.size / 2] }

spec fn length_at(frames: [Frame], at: Int) -> Int {
  if 0 <= at < frames.size { Int(frames[at].duration) } else { 0 }
}

pub proof fn example_is_typical(baseline: Baseline, frames: [Frame], members: [Size], budget: Int) {
  require are_ordinary(baseline.ordinary, frames, members, budget), not members.is_empty()
  claim not baseline.ordinary.is_empty() and baseline.ordinary.has(baseline.example())
  claim is_median(
    length_at(frames, baseline.example()),
    baseline.ordinary.map(at => length_at(frames, at)),
  )

  middle_is_median(baseline.ordinary.map(at => length_at(frames, at)))
}
