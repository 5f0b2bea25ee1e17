test "the median counts a frame without the function as 0" (times: List<u8>, absent: u8) {
  all_times = times.map(time => Int(time)) + List.filled(absent % 8, 0)
  if all_times.is_empty() { return }

  expect median(all_times[..times.size], all_times.size) == all_times.sorted()[all_times.size / 2]
}
