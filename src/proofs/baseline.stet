// Why the samples give true medians, though they leave out the frames that a cause didn't run in.
part of baseline

proof fn fastest_are_ordinary(positions: [Size], frames: [Frame], members: [Size], budget: Int) {
  require positions.size == members.size,
    every at in positions { at < frames.size and members.has(at) }
  require every at in members { positions.has(at) }
  require every later, at in positions {
    every earlier in 0..later {
      positions[earlier] != at and frames[positions[earlier]].duration <= frames[at].duration
    }
  }

  require positions.count(at => length_at(frames, at) <= budget)
    == members.count(at => length_at(frames, at) <= budget)
  claim are_ordinary(
    positions[
      ..max(members.count(at => length_at(frames, at) <= budget), members.size.ceil_div(10))
    ],
    frames,
    members,
    budget,
  )

  passing_come_first(positions, at => length_at(frames, at) <= budget)
}

proof fn passing_come_first(positions: [Size], passes: fn(Size) -> Bool) {
  require every later, at in positions {
    every earlier in 0..later { passes(positions[earlier]) or not passes(at) }
  }

  claim every rank, at in positions { passes(at) == (rank < positions.count(passes)) }

  if positions.size > 0 { passing_come_first(positions[..positions.size - 1], passes) }
}

// `seen` is `times` without some of its zeros.
spec fn is_sampled(seen: [Int], times: [Int]) -> Bool {
  seen.size <= times.size
    and seen.all(time => time >= 0)
    and times.all(time => time >= 0)
    and seen.filter(time => time > 0) == times.filter(time => time > 0)
}

spec fn is_padded_median(middle: Int, seen: [Int], count: Int) -> Bool {
  middle >= 0
    and seen.count(time => time > middle) * 2 < count
    and (middle == 0 or count <= seen.count(time => time >= middle) * 2)
}

proof fn zeros_dont_count(times: [Int], middle: Int) {
  require middle >= 0
  claim times.count(time => time > middle)
    == times.filter(time => time > 0).count(time => time > middle)
  claim middle == 0
    or times.count(time => time >= middle)
      == times.filter(time => time > 0).count(time => time >= middle)
}

proof fn padding_keeps_median(middle: Int, seen: [Int], times: [Int]) {
  require is_sampled(seen, times), is_padded_median(middle, seen, times.size)
  claim is_median(middle, times)

  zeros_dont_count(seen, middle)
  zeros_dont_count(times, middle)
}

spec fn totals_in(samples: Map<Cause, Samples>, cause: Cause) -> [Int] {
  if samples.get(cause) is some(seen) { seen.totals } else { [] }
}

spec fn owns_in(samples: Map<Cause, Samples>, cause: Cause) -> [Int] {
  if samples.get(cause) is some(seen) { seen.owns } else { [] }
}

spec fn is_added(
  before: Map<Cause, Samples>,
  after: Map<Cause, Samples>,
  spent: Costs,
  cause: Cause,
) -> Bool {
  if spent.get(cause) is some(cost) {
    totals_in(after, cause) == totals_in(before, cause) + [cost.total]
      and owns_in(after, cause) == owns_in(before, cause) + [cost.own]
  } else {
    after.get(cause) == before.get(cause)
  }
}

spec fn has_samples(
  samples: Map<Cause, Samples>,
  frames: [Frame],
  positions: [Size],
  cause: Cause,
) -> Bool {
  opaque
  is_sampled(totals_in(samples, cause), total_times(frames, positions, cause))
    and is_sampled(owns_in(samples, cause), own_times(frames, positions, cause))
}

proof fn frame_is_sampled(
  before: Map<Cause, Samples>,
  after: Map<Cause, Samples>,
  spent: Costs,
  frames: [Frame],
  positions: [Size],
  cause: Cause,
) {
  require positions.size > 0, positions[positions.size - 1] < frames.size
  require has_samples(before, frames, positions[..positions.size - 1], cause),
    is_added(before, after, spent, cause)
  require cost_in(spent, cause).total == total_time(frames[positions[positions.size - 1]], cause)
  require cost_in(spent, cause).own == own_time(frames[positions[positions.size - 1]], cause)
  claim has_samples(after, frames, positions, cause)

  done = positions[..positions.size - 1]
  prove total_times(frames, positions, cause)
    == total_times(frames, done, cause) + [cost_in(spent, cause).total]
  prove own_times(frames, positions, cause)
    == own_times(frames, done, cause) + [cost_in(spent, cause).own]
}

spec fn is_usual(usual: Usual, frames: [Frame], positions: [Size], cause: Cause) -> Bool {
  positions.is_empty()
    or (is_median(usual.total, total_times(frames, positions, cause))
      and is_median(usual.own, own_times(frames, positions, cause)))
}

proof fn samples_give_medians(
  usual: Usual,
  samples: Map<Cause, Samples>,
  frames: [Frame],
  positions: [Size],
  cause: Cause,
) {
  require has_samples(samples, frames, positions, cause)
  require positions.is_empty()
    or is_padded_median(usual.total, totals_in(samples, cause), positions.size)
  require positions.is_empty()
    or is_padded_median(usual.own, owns_in(samples, cause), positions.size)
  claim is_usual(usual, frames, positions, cause)

  // The same reasoning holds for both kinds of time.
  if not positions.is_empty() {
    padding_keeps_median(
      usual.total,
      totals_in(samples, cause),
      total_times(frames, positions, cause),
    )
    padding_keeps_median(usual.own, owns_in(samples, cause), own_times(frames, positions, cause))
  }
}

proof fn middle_is_median(times: [Int]) {
  require every later, time in times {
    every earlier in 0..later { times[earlier] <= time }
  }

  claim times.is_empty() or is_median(times[times.size / 2], times)
}

proof fn sorting_finds_median(times: [Int]) {
  claim times.is_empty() or is_median(times.sorted()[times.size / 2], times)

  middle_is_median(times.sorted())
}

pub proof fn median_shifts(
  middle: Int,
  times: [Int],
  shifted_middle: Int,
  shifted: [Int],
  shift: Int,
) {
  require is_median(middle, times), is_median(shifted_middle, shifted)
  require shifted.size == times.size, every at, time in times { shifted[at] == time + shift }
  claim shifted_middle == middle + shift

  counts_are_ordered(times, shifted, time => time >= middle, time => time > shifted_middle)
  counts_are_ordered(shifted, times, time => time >= shifted_middle, time => time > middle)
}

proof fn counts_are_ordered(a: [Int], b: [Int], in_a: fn(Int) -> Bool, in_b: fn(Int) -> Bool) {
  require a.size == b.size
  claim a.count(in_a) <= b.count(in_b) or any at, time in a { in_a(time) and not in_b(b[at]) }

  if a.size > 0 {
    counts_are_ordered(a[..a.size - 1], b[..b.size - 1], in_a, in_b)
  }
}

proof fn median_is_unique(a: Int, b: Int, times: [Int]) {
  require is_median(a, times), is_median(b, times)
  claim a == b
}

spec fn times_in<K: Key + Plain>(samples: Map<K, List<Int>>, key: K) -> [Int] {
  if samples.get(key) is some(seen) { seen } else { [] }
}

spec fn is_time_added<K: Key + Plain>(
  before: Map<K, List<Int>>,
  after: Map<K, List<Int>>,
  times: Map<K, Int>,
  key: K,
) -> Bool {
  if times.get(key) is some(time) {
    times_in(after, key) == times_in(before, key) + [time]
  } else {
    after.get(key) == before.get(key)
  }
}

spec fn has_times<K: Key + Plain>(samples: Map<K, List<Int>>, key: K, times: [Int]) -> Bool {
  opaque
  is_sampled(times_in(samples, key), times)
}

proof fn time_is_sampled<K: Key + Plain>(
  before: Map<K, List<Int>>,
  after: Map<K, List<Int>>,
  added: Map<K, Int>,
  key: K,
  earlier: [Int],
  times: [Int],
) {
  require has_times(before, key, earlier), is_time_added(before, after, added, key)
  require times == earlier + [added.get(key) else 0], (added.get(key) else 0) >= 0
  claim has_times(after, key, times)
}

spec fn is_median_of_samples(middle: Int, seen: [Int], count: Int) -> Bool {
  if count == 0 {
    middle == 0
  } else {
    not seen.all(time => time >= 0) or is_padded_median(middle, seen, count)
  }
}

proof fn times_give_median<K: Key + Plain>(
  middle: Int,
  samples: Map<K, List<Int>>,
  key: K,
  times: [Int],
) {
  require has_times(samples, key, times),
    is_median_of_samples(middle, times_in(samples, key), times.size)
  claim if times.is_empty() { middle == 0 } else { is_median(middle, times) }

  if not times.is_empty() { padding_keeps_median(middle, times_in(samples, key), times) }
}

pub proof fn usual_inside_is_in_total(
  baseline: Baseline,
  frames: [Frame],
  inner: Cause,
  outer: Cause,
) {
  require baseline.has_medians_of(frames)
  claim 0 <= baseline.usual_inside(frames, inner, outer) <= baseline.usual_for(inner).total

  (usual, total) = (baseline.usual_inside(frames, inner, outer), baseline.usual_for(inner).total)
  prove every frame in frames { time_inside(frame, inner, outer) <= total_time(frame, inner) } by {
    costs.inside_is_in_total(frame, inner, outer)
  }

  counts_are_ordered(
    inside_times(frames, baseline.ordinary, inner, outer),
    total_times(frames, baseline.ordinary, inner),
    time => time >= usual,
    time => time > total,
  )
}
