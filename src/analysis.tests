import ./helpers { FewFunctions, FewScenes, Step, play_scenes, sketch }

test "slow frames are grouped by culprit, with the costliest group first" {
  recorded = sketch([
    "draw( 10 )",
    "draw( 10 ) gc( 30 )",
    "draw( 10 ) save( 25 )",
    "draw( 10 gc( 15 ) )",
    "draw( 20 )",
    "draw( 10 ) load( 90 )",
    "draw( 10 ) gc( 20 )",
    "draw( 10 )",
  ])

  groups = Analysis.new(recorded.frames, 20).groups
  expect groups.map(group => recorded.name_of(group.cause else panic("each has a culprit")))
    == ["load", "gc", "save"]
  expect groups.map(group => group.members.map(member => Int(member.at))) == [[5], [1, 3, 6], [2]]
  expect groups[1].total_overrun() == 35
  expect groups[1].example().at == 6
}

test "a helper makes one group, whether its extra calls are short or long" {
  recorded = sketch([
    "spawn( 1 ) gc( 10 )",
    "spawn( 1 gc( 8 ) gc( 8 ) ) gc( 10 )",
    "spawn( 1 gc( 16 ) ) gc( 10 )",
  ])

  groups = Analysis.new(recorded.frames, 20).groups
  expect groups.map(group => recorded.name_of(group.cause else panic("each has a culprit")))
    == ["gc"]
}

test "when every frame is equally slow, they make one group with no culprit" {
  groups = Analysis.new(sketch(["draw( 30 )", "draw( 30 )"]).frames, 20).groups
  expect groups.size == 1 and groups[0].cause is none and groups[0].members.size == 2
}

fn scene_set(scenes: [FewScenes]) -> Set<SceneId> { Set.of(scenes.map(scene => SceneId(scene))) }

test "each slow frame that isn't skipped is in one group, whose example is typical" (
  plays: List<(FewScenes, List<Step>)>,
  budget: u8,
  skipped: List<FewScenes>,
) {
  frames = play_scenes(plays)
  groups = Analysis.new(frames, Int(budget), scene_set(skipped.first_items(2))).groups
  for at, each in frames {
    homes = groups.sum(group => group.members.count(member => member.at == at))
    expect homes
      == if each.duration > budget and not skipped.first_items(2).has(each.scene) { 1 } else { 0 }
  }

  for group in groups {
    expect groups.count(other => other.cause == group.cause) == 1
    expect group.members.all(member => member.culprit?.cause == group.cause)

    lengths = group.members.map(member => frames[member.at].duration)
    typical = frames[group.example().at].duration
    expect lengths.count(length => length < typical) * 2 <= lengths.size
    expect lengths.count(length => length > typical) * 2 <= lengths.size
  }
}

// Counts, one microsecond at a time, how long `cause` was running.
fn time_running(frame: Frame, cause: Cause) -> Int {
  var ticks = 0
  for tick in 0..frame.duration {
    running = frame.calls.filter(call => call.start <= tick < call.end)
    is_running = match cause {
      :idle => running.is_empty()
      :function(function) => running.any(call => call.function == function)
    }

    if is_running { ticks += 1 }
  }

  ticks
}

// Tries no library, and then one with this function in it.
fn each_library(function: FewFunctions) -> Library {
  if each(false, true) { Set.of([Size(function)]) } else { Set() }
}

test "a culprit ran for longer than it did in most ordinary frames" (
  plays: List<(FewScenes, List<Step>)>,
  budget: u8,
  function: FewFunctions,
) {
  frames = play_scenes(plays)
  found = Analysis.new(frames, Int(budget), library: each_library(function))
  for slow in found.slow_frames {
    culprit = slow.culprit else continue
    expect culprit.time == time_running(frames[slow.at], culprit.cause)

    ordinary = found.baseline_for(frames[slow.at]).ordinary
    beaten = ordinary.count(at => time_running(frames[at], culprit.cause) < culprit.time)
    expect beaten * 2 > ordinary.size
  }
}

// Returns each of the scene's slow frames, with its culprit and the ordinary frame that's drawn.
fn verdicts_in(scene: SceneId, frames: [Frame], found: Analysis) -> List<(Frame, Change?, Frame)> {
  found.slow_frames.filter(slow => frames[slow.at].scene == scene).map(slow => {
    (copy frames[slow.at], slow.culprit, copy frames[found.baseline_for(frames[slow.at]).example()])
  })
}

test "a scene's verdicts are the same if the other scenes are removed or skipped" (
  plays: List<(FewScenes, List<Step>)>,
  budget: u8,
  function: FewFunctions,
) {
  frames = play_scenes(plays)
  library = each_library(function)
  found = Analysis.new(frames, Int(budget), library: library)
  for scene in 0..3 {
    alone = frames.filter(frame => frame.scene == scene)
    expect verdicts_in(scene, frames, found)
      == verdicts_in(scene, alone, Analysis.new(alone, Int(budget), library: library))

    others = scene_set([(scene + 1) % 3, (scene + 2) % 3])
    expect verdicts_in(scene, frames, found)
      == verdicts_in(scene, frames, Analysis.new(frames, Int(budget), others, library))
  }
}

test "a culprit that isn't a library function is kept" (
  plays: List<(FewScenes, List<Step>)>,
  budget: u8,
  function: FewFunctions,
) {
  frames = play_scenes(plays)
  plain = Analysis.new(frames, Int(budget)).slow_frames
  moved = Analysis.new(frames, Int(budget), library: Set.of([Size(function)])).slow_frames
  expect moved.size == plain.size
  for at, slow in plain {
    if slow.cause() != Cause.function(function) { expect moved[at] == slow }
  }
}
