import ./analysis { Analysis }
import ./helpers { parse }

test "every planted stutter is found, and nothing else is blamed" {
  var game = Game.new(), text = "", planted = List<(Int, Text)>()
  for at in 0..800 {
    (lines, stutter) = game.play_frame()
    text.add(lines)
    if stutter is some(kind) { planted.push((at, kind.name)) }
  }

  recorded = parse(text)
  found = Analysis.new(recorded.frames, 16_667)
  blamed: List<(Int, Text)> = found.slow_frames.map(slow => {
    (Int(slow.at), copy recorded.name_of(slow.cause() else panic("each has a culprit")))
  })

  expect blamed == planted
  expect found.groups.size == Stutter.all.size
}
