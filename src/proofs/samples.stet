// Why the samples give true medians, though they leave out the frames that don't have a key.
part of samples

spec fn values_in<K: Key + Plain, V: Plain>(by_key: Map<K, List<V>>, key: K) -> [V] {
  if by_key.get(key) is some(values) { values } else { [] }
}

spec fn found_in<K: Key + Plain, V: Plain>(measured: [Map<K, V>], key: K) -> [V] {
  measured.filter_map(found => found.get(key))
}

// `seen` is `times` without some of its zeros.
spec fn is_sampled(seen: [Int], times: [Int]) -> Bool {
  seen.size <= times.size
    and seen.all(time => time >= 0)
    and times.all(time => time >= 0)
    and seen.filter(time => time > 0) == times.filter(time => time > 0)
}

spec fn is_padded_median(middle: Int, seen: [Int], count: Int) -> Bool {
  middle >= 0
    and seen.count(time => time > middle) * 2 < count
    and (middle == 0 or count <= seen.count(time => time >= middle) * 2)
}

proof fn zeros_dont_count(times: [Int], middle: Int) {
  require middle >= 0
  claim times.count(time => time > middle)
    == times.filter(time => time > 0).count(time => time > middle)
  claim middle == 0
    or times.count(time => time >= middle)
      == times.filter(time => time > 0).count(time => time >= middle)
}

proof fn padding_keeps_median(middle: Int, seen: [Int], times: [Int]) {
  require is_sampled(seen, times), is_padded_median(middle, seen, times.size)
  claim is_median(middle, times)

  zeros_dont_count(seen, middle)
  zeros_dont_count(times, middle)
}

spec fn is_median_of_samples(middle: Int, seen: [Int], count: Int) -> Bool {
  if count == 0 {
    middle == 0
  } else {
    not seen.all(time => time >= 0) or is_padded_median(middle, seen, count)
  }
}

proof fn only_zeros_are_left_out<K: Key + Plain, V: Plain>(
  measured: [Map<K, V>],
  key: K,
  time_of: fn(V) -> Int,
) {
  spec times = measured.map(found => if found.get(key) is some(value) { time_of(value) } else { 0 })
  claim not times.all(time => time >= 0) or is_sampled(found_in(measured, key).map(time_of), times)

  if measured.size > 0 {
    only_zeros_are_left_out(measured[..measured.size - 1], key, time_of)
  }
}

proof fn samples_give_median<K: Key + Plain, V: Plain>(
  middle: Int,
  samples: Samples<K, V>,
  key: K,
  time_of: fn(V) -> Int,
) {
  require is_median_of_samples(
    middle,
    values_in(samples.by_key, key).map(time_of),
    samples.frame_count,
  )

  spec times = samples.times(key, time_of)
  claim times.is_empty() or not times.all(time => time >= 0) or is_median(middle, times)

  only_zeros_are_left_out(samples.measured, key, time_of)
  if not times.is_empty() and times.all(time => time >= 0) {
    padding_keeps_median(middle, values_in(samples.by_key, key).map(time_of), times)
  }
}
