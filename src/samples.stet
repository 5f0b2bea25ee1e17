// Gathers times from many frames, and takes their medians. Every kind of usual time is found here.
part proofs/samples

import ./frame { Frame, Micros }

// Under half of the times are longer, and at least half are as long. Just one time is like that.
pub spec fn is_median(middle: Int, times: [Int]) -> Bool {
  times.count(time => time > middle) * 2 < times.size <= times.count(time => time >= middle) * 2
}

// What was measured for each key, such as a function, in some frames. A frame has few of all the
// keys, so a key's list leaves out the frames that don't have it.
pub type Samples<K: Key + Plain, V: Plain> {
  by_key: Map<K, List<V>>,
  frame_count: Size,
  pub readonly measured: ProofOnly<List<Map<K, V>>>,  // what each frame gave
}
  claim @frame_count == @measured.size
  claim every key: K { values_in(@by_key, key) == found_in(@measured, key) }

// Measures the frame at each of the positions.
pub fn Samples.gather<K: Key + Plain, V: Plain>(
  frames: [Frame],
  positions: [Size],
  measure: fn(Frame) -> Map<K, V>,
) -> Samples<K, V> {
  claim result.measured.size == positions.size
  claim every rank, at in positions {
    at < frames.size and identical(result.measured[rank], measure(frames[at]))
  }

  var samples = Samples<K, V> { by_key: Map(), frame_count: 0, measured: proof_only([]) }
  for done, at in positions {
    invariant samples.measured.size == done
    invariant every rank, each in positions[..done] {
      each < frames.size and identical(samples.measured[rank], measure(frames[each]))
    }

    samples.add(measure(frames[at]))
  }

  samples
}

fn Samples.add(edit self, found: Map<K, V>) {
  claim identical(@measured, old @measured + [found])

  for key, value in found {
    invariant every each: K {
      values_in(@by_key, each)
        == values_in(old @by_key, each)
          + if found.has(each) and not _rest.has(each) { [found[each]] } else { [] }
    }

    @by_key.get_or_insert(key, []).push(value)
  }

  @frame_count += 1
  @measured = proof_only(@measured + [found])
}

// The key's time in each frame, which is 0 where it wasn't found.
pub spec fn Samples.times(self, key: K, time_of: fn(V) -> Int) -> [Int] {
  @measured.map(found => if found.get(key) is some(value) { time_of(value) } else { 0 })
}

// Returns each key's median time. That's 0 for any key that's left out.
pub fn Samples.medians(self, time_of: fn(V) -> Int) -> Map<K, Micros> {
  claim every key: K {
    times = @times(key, time_of)
    if times.is_empty() {
      (result.get(key) else 0) == 0
    } else {
      not times.all(time => time >= 0) or is_median(result.get(key) else 0, times)
    }
  }

  var usual = Map<K, Micros>()
  for key, values in @by_key {
    invariant every done: K {
      if @by_key.has(done) and not _rest.has(done) {
        usual.get(done) is some(found)
          and is_median_of_samples(found, values_in(@by_key, done).map(time_of), @frame_count)
      } else {
        not usual.has(done)
      }
    }

    usual[key] = median(values.map(time_of), @frame_count)
  }

  prove every key: K {
    times = @times(key, time_of)
    times.is_empty() or not times.all(time => time >= 0) or is_median(usual.get(key) else 0, times)
  } by {
    samples_give_median(usual.get(key) else 0, self, key, time_of)
  }

  usual
}

// Returns the median over `frame_count` frames, where those that `times` leaves out count as 0. Of
// two middle times it takes the higher.
fn median(take times: List<Int>, frame_count: Size) -> Int {
  require times.size <= frame_count
  claim is_median_of_samples(result, old times, frame_count)

  at = frame_count / 2 - (frame_count - times.size)
  if times.is_empty() or at < 0 { return 0 }

  times.sort()
  times[at]
}
