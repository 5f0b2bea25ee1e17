// Lists every slow frame as text, under its group.
import printf
import ./analysis { Analysis, SlowFrame }
import ./blame
import ./recording { Recording }
import ./wording { ms }

fn describe(recording: Recording, analysis: Analysis, slow: SlowFrame) -> List<Text> {
  frame = recording.frames[slow.at]
  verdict = wording.verdict(recording, slow.culprit)
  var lines: List<Text> = [
    "  {wording.frame_name(slow.at)}: {ms(frame.duration)}, {ms(slow.overrun)} over; {verdict}",
  ]

  account = blame.account_for(frame, analysis.baseline_for(frame), slow.overrun)
  if not account.is_empty() {
    lines.push("    own time: {wording.growths(recording, account)}")
  }

  lines
}

pub fn write(recording: Recording, analysis: Analysis) -> Text {
  var lines: List<Text> = [
    "{wording.headline(recording, analysis)}.",
    wording.comparison(recording, analysis),
  ]

  for at, group in analysis.groups {
    lines.push("")
    lines.push("{at + 1}. {wording.group_name(recording, group)}: {wording.group_size(group)}")
    for slow in group.members { lines.append(describe(recording, analysis, slow)) }
  }

  lines.map(line => printf.replace_control_chars(line) + "\n").join("")
}
