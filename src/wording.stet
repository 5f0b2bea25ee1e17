// Phrases that the list and the chart share.
import ./analysis { Analysis, Group }
import ./change { Change }
import ./frame { no_scene }
import ./recording { Recording }

// Shows a time in milliseconds, to the exact microsecond.
pub fn ms(micros: Int) -> Text {
  require micros >= 0

  "{(micros / 1000).with_commas()}.{(micros % 1000).zero_pad(3)} ms"
}

expect ms(7) == "0.007 ms" and ms(1_234_560) == "1,234.560 ms"

// The same without trailing zeros, for an axis.
pub fn short_ms(micros: Int) -> Text {
  var number = copy ms(micros).trim_suffix(" ms")
  while number.ends_with("0") { _ = number.pop() }
  "{number.trim_suffix(".")} ms"
}

expect short_ms(0) == "0 ms" and short_ms(2500) == "2.5 ms" and short_ms(10_000) == "10 ms"

pub fn count_of(count: Int, noun: Str) -> Text {
  "{count.with_commas()} {noun}{if count == 1 { "" } else { "s" }}"
}

// Frames are numbered from 1.
pub fn frame_name(at: Size) -> Text { "frame {at + 1}" }

pub fn frame_range(first: Size, last: Size) -> Text {
  if first == last { frame_name(first) } else { "frames {first + 1} to {last + 1}" }
}

pub fn group_name(recording: Recording, group: Group) -> Str {
  if group.cause is some(cause) { recording.name_of(cause) } else { "(no single culprit)" }
}

pub fn group_size(group: Group) -> Text {
  "{count_of(group.members.size, "slow frame")}, {ms(group.total_overrun())} over in all"
}

pub fn headline(recording: Recording, analysis: Analysis) -> Text {
  slow = analysis.slow_frames.size.with_commas()
  counted = recording.frames.count(frame => not analysis.is_skipped(frame.scene))
  "{slow} of {count_of(counted, "frame")} went over the {ms(analysis.budget)} budget"
}

// Says which frames count as ordinary.
pub fn comparison(recording: Recording, analysis: Analysis) -> Text {
  if analysis.has_named_scenes() {
    return "Each frame is compared with the ordinary frames of its own scene."
  }

  ordinary = analysis.baselines[no_scene].ordinary.size
  if not analysis.uses_fastest_tenth(no_scene, recording.frames) {
    "Usual times are medians over the {count_of(ordinary, "frame")} within the budget."
  } else {
    "Under a tenth were within it, so usual times are medians over the fastest"
      + " {count_of(ordinary, "frame")}."
  }
}

pub fn verdict(recording: Recording, culprit: Change?) -> Text {
  change = culprit else return "nothing grew enough to be blamed"
  "{recording.name_of(change.cause)} took {ms(change.time)}, usually {ms(change.usual)}"
}

pub fn growths(recording: Recording, account: [Change]) -> Text {
  account.map(change => "{recording.name_of(change.cause)} +{ms(change.growth())}").join(", ")
}
