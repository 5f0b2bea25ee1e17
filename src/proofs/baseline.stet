// Why the fastest frames are the ordinary ones, and what follows from usual times being medians.
part of baseline

proof fn fastest_are_ordinary(positions: [Size], frames: [Frame], members: [Size], budget: Int) {
  require positions.size == members.size,
    every at in positions { at < frames.size and members.has(at) }
  require every at in members { positions.has(at) }
  require every later, at in positions {
    every earlier in 0..later {
      positions[earlier] != at and frames[positions[earlier]].duration <= frames[at].duration
    }
  }

  require positions.count(at => length_at(frames, at) <= budget)
    == members.count(at => length_at(frames, at) <= budget)
  claim are_ordinary(
    positions[
      ..max(members.count(at => length_at(frames, at) <= budget), members.size.ceil_div(10))
    ],
    frames,
    members,
    budget,
  )

  passing_come_first(positions, at => length_at(frames, at) <= budget)
}

proof fn passing_come_first(positions: [Size], passes: fn(Size) -> Bool) {
  require every later, at in positions {
    every earlier in 0..later { passes(positions[earlier]) or not passes(at) }
  }

  claim every rank, at in positions { passes(at) == (rank < positions.count(passes)) }

  if positions.size > 0 { passing_come_first(positions[..positions.size - 1], passes) }
}

proof fn middle_is_median(times: [Int]) {
  require every later, time in times {
    every earlier in 0..later { times[earlier] <= time }
  }

  claim times.is_empty() or is_median(times[times.size / 2], times)
}

proof fn sorting_finds_median(times: [Int]) {
  claim times.is_empty() or is_median(times.sorted()[times.size / 2], times)

  middle_is_median(times.sorted())
}

pub proof fn median_shifts(
  middle: Int,
  times: [Int],
  shifted_middle: Int,
  shifted: [Int],
  shift: Int,
) {
  require is_median(middle, times), is_median(shifted_middle, shifted)
  require shifted.size == times.size, every at, time in times { shifted[at] == time + shift }
  claim shifted_middle == middle + shift

  counts_are_ordered(times, shifted, time => time >= middle, time => time > shifted_middle)
  counts_are_ordered(shifted, times, time => time >= shifted_middle, time => time > middle)
}

proof fn counts_are_ordered(a: [Int], b: [Int], in_a: fn(Int) -> Bool, in_b: fn(Int) -> Bool) {
  require a.size == b.size
  claim a.count(in_a) <= b.count(in_b) or any at, time in a { in_a(time) and not in_b(b[at]) }

  if a.size > 0 {
    counts_are_ordered(a[..a.size - 1], b[..b.size - 1], in_a, in_b)
  }
}

proof fn median_is_unique(a: Int, b: Int, times: [Int]) {
  require is_median(a, times), is_median(b, times)
  claim a == b
}

pub proof fn usual_inside_is_in_total(
  baseline: Baseline,
  frames: [Frame],
  inner: Cause,
  outer: Cause,
) {
  require baseline.has_medians_of(frames)
  claim 0 <= baseline.usual_inside(frames, inner, outer) <= baseline.usual_total(inner)

  (usual, total) = (baseline.usual_inside(frames, inner, outer), baseline.usual_total(inner))
  prove every frame in frames { time_inside(frame, inner, outer) <= total_time(frame, inner) } by {
    nesting.inside_is_in_total(frame, inner, outer)
  }

  counts_are_ordered(
    inside_times(frames, baseline.ordinary, inner, outer),
    total_times(frames, baseline.ordinary, inner),
    time => time >= usual,
    time => time > total,
  )
}
