// Lists every slow frame as text, under its group.
import printf
import ./account { account_for }
import ./analysis { Analysis, SlowFrame }
import ./baseline { is_slow }
import ./frame { SceneId }
import ./recording { Recording }
import ./wording { count_of, ms }

fn summarize(recording: Recording, analysis: Analysis, scene: SceneId) -> Text {
  members = analysis.scenes[scene]
  if analysis.is_skipped(scene) { return "{count_of(members.size, "frame")} skipped" }

  slow = members.count(at => is_slow(recording.frames[at], analysis.budget)).with_commas()
  ordinary = analysis.baselines[scene].ordinary.size.with_commas()
  aside = if analysis.uses_fastest_tenth(scene, recording.frames) {
    " (the fastest tenth)"
  } else {
    ""
  }

  "{slow} of {count_of(members.size, "frame")} over, {ordinary} ordinary{aside}"
}

fn describe(recording: Recording, analysis: Analysis, slow: SlowFrame) -> List<Text> {
  frame = recording.frames[slow.at]
  var name = wording.frame_name(slow.at)
  if analysis.has_named_scenes() { name.add(" ({recording.scene_names[frame.scene]})") }
  verdict = wording.verdict(recording, slow.culprit)
  var lines: List<Text> = ["  {name}: {ms(frame.duration)}, {ms(slow.overrun)} over; {verdict}"]

  account = account_for(frame, analysis.baseline_for(frame), slow.overrun)
  if not account.is_empty() {
    lines.push("    own time: {wording.growths(recording, account)}")
  }

  lines
}

pub fn write(recording: Recording, analysis: Analysis) -> Text {
  var lines: List<Text> = [
    "{wording.headline(recording, analysis)}.",
    wording.comparison(recording, analysis),
  ]

  if analysis.has_named_scenes() {
    for scene, _ in analysis.scenes {
      lines.push("  {recording.scene_names[scene]}: {summarize(recording, analysis, scene)}")
    }
  }

  for at, group in analysis.groups {
    lines.push("")
    lines.push("{at + 1}. {wording.group_name(recording, group)}: {wording.group_size(group)}")
    for slow in group.members { lines.append(describe(recording, analysis, slow)) }
  }

  lines.map(line => printf.replace_control_chars(line) + "\n").join("")
}
