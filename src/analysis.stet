// Compares each slow frame with its own scene, and groups those that share a culprit.
import ./baseline { Baseline, are_ordinary, example_is_typical, is_selection, is_slow }
import ./blame
import ./blame_rules { Evidence, bystanders_are_spared }
import ./callers { Library }
import ./change { Change, is_fair }
import ./costs { Cause }
import ./frame { Frame, Micros, SceneId, no_scene }
import ./sole_slowdown { blames_sole_slowdown, sole_slowdown_is_blamed }

pub data SlowFrame {
  at: Size,  // its position among the frames
  overrun: Micros,
  culprit: Change?,
}

pub fn SlowFrame.cause(self) -> Cause? {
  claim if @culprit is some(culprit) { result == culprit.cause } else { result is none }

  @culprit?.cause
}

spec fn SlowFrame.evidence(self, frames: [Frame], baselines: Baselines) -> Evidence {
  require @at < frames.size, baselines.has(frames[@at].scene)

  Evidence { frame: frames[@at], baseline: baselines[frames[@at].scene], overrun: @overrun }
}

// The frames that have no culprit make a group too, whose `cause` is none.
pub data Group { cause: Cause?, members: List<SlowFrame> }

pub fn Group.total_overrun(self) -> Int { @members.sum(member => member.overrun) }

// Returns the member of median length.
pub fn Group.example(self) -> SlowFrame {
  claim @members.has(result)
  claim @members.count(member => member.overrun < result.overrun) * 2 <= @members.size
  claim @members.count(member => member.overrun > result.overrun) * 2 <= @members.size

  @members.sorted_by(member => member.overrun)[@members.size / 2]
}

// The positions of each scene's frames, with the scenes in the order of their first frames.
pub type Scenes = Map<SceneId, List<Size>>

// A scene that's skipped has none.
pub type Baselines = Map<SceneId, Baseline>

pub data Analysis {
  budget: Micros,
  scenes: Scenes,
  baselines: Baselines,
  slow_frames: List<SlowFrame>,  // in time order
  groups: List<Group>,           // the greatest total overrun first
}

// Whether any frame is outside `(no scene)`.
pub fn Analysis.has_named_scenes(self) -> Bool { @scenes.any((scene, _) => scene != no_scene) }

pub fn Analysis.is_skipped(self, scene: SceneId) -> Bool { not @baselines.has(scene) }

// Whether too few of the scene's frames are within the budget, so that slow ones are ordinary too.
pub fn Analysis.uses_fastest_tenth(self, scene: SceneId, frames: [Frame]) -> Bool {
  @baselines[scene].ordinary.any(at => is_slow(frames[at], @budget))
}

// Returns what the frame is compared with.
pub fn Analysis.baseline_for(self, frame: Frame) -> read Baseline { @baselines[frame.scene] }

// Each frame is listed once, under its own scene.
spec fn are_scenes_of(scenes: Scenes, frames: [Frame]) -> Bool {
  (every at, frame in frames { scenes.get(frame.scene) is some(members) and members.has(at) })
    and every scene, members in scenes {
      not members.is_empty()
        and is_selection(members, frames)
        and every at in members { frames[at].scene == scene }
    }
}

fn group_by_scene(frames: [Frame]) -> Scenes {
  claim are_scenes_of(result, frames)

  var scenes: Scenes = Map()
  for at, frame in frames { scenes.get_or_insert(frame.scene, []).push(at) }
  scenes
}

fn find_baselines(
  frames: [Frame],
  scenes: Scenes,
  budget: Micros,
  skipped: Set<SceneId>,
  library: Library,
) -> Baselines {
  proved require are_scenes_of(scenes, frames)
  claim every scene: SceneId {
    result.has(scene) == (scenes.has(scene) and not skipped.has(scene))
  }

  claim every scene, baseline in result {
    are_ordinary(baseline.ordinary, frames, scenes[scene], budget)
      and baseline.has_medians_of(frames)
      and baseline.has_use_medians_of(frames, library)
  }

  var baselines: Baselines = Map()
  for scene, members in scenes {
    if not skipped.has(scene) {
      baselines[scene] = Baseline.new(frames, members, budget, library)
    }
  }

  baselines
}

// Each scene's culprits, by the positions of their frames. A scene that's skipped has none.
type Culprits = Map<SceneId, Map<Size, Change>>

fn find_culprits(
  frames: [Frame],
  scenes: Scenes,
  baselines: Baselines,
  budget: Micros,
  library: Library,
) -> Culprits {
  proved require every _, baseline in baselines { baseline.has_medians_of(frames) }
  claim every scene: SceneId { result.has(scene) == baselines.has(scene) }
  claim every scene, blamed in result {
    scenes.has(scene)
      and blame.are_verdicts(blamed, frames, scenes[scene], baselines[scene], budget, library)
  }

  var culprits: Culprits = Map()
  for scene, baseline in baselines {
    culprits[scene] = blame.assign(frames, scenes[scene], baseline, budget, library)
  }

  culprits
}

fn find_slow_frames(frames: [Frame], culprits: Culprits, budget: Micros) -> List<SlowFrame> {
  claim every at, frame in frames {
    result.count(slow => slow.at == at)
      == if frame.duration > budget and culprits.has(frame.scene) { 1 } else { 0 }
  }

  claim every slow in result {
    slow.at < frames.size
      and frames[slow.at].duration > budget
      and slow.overrun == frames[slow.at].duration - budget
      and culprits.get(frames[slow.at].scene) is some(blamed)
      and slow.culprit == blamed.get(slow.at)
  }

  var found = List<SlowFrame>()
  for at, frame in frames {
    invariant every slow in found { slow.at < at }

    if not is_slow(frame, budget) { continue }
    blamed = culprits.get(frame.scene) else continue
    found.push(SlowFrame { at, overrun: frame.duration - budget, culprit: blamed.get(at) })
  }

  found
}

fn group_by_culprit(slow_frames: [SlowFrame]) -> List<Group> {
  claim every slow in slow_frames { result.count(group => group.cause == slow.cause()) == 1 }
  claim every group in result { not group.members.is_empty() }
  claim every group in result {
    group.members == slow_frames.filter(slow => slow.cause() == group.cause)
  }

  var causes = List<Cause?>()
  for at, slow in slow_frames {
    invariant every cause in causes { causes.count(other => other == cause) == 1 }
    invariant every done in slow_frames[..at] { causes.has(done.cause()) }

    causes.push_unique(slow.cause())
  }

  causes.map(cause => Group { cause, members: slow_frames.filter(slow => slow.cause() == cause) })
}

pub fn Analysis.new(
  frames: [Frame],
  budget: Micros,
  skipped: Set<SceneId> = Set(),
  library: Library = Set(),
) -> Analysis {
  // A frame is listed once if it's over the budget and isn't skipped, and otherwise not at all.
  claim every at, frame in frames {
    result.slow_frames.count(slow => slow.at == at)
      == if frame.duration > budget and not skipped.has(frame.scene) { 1 } else { 0 }
  }

  // Its overrun, which picks a group's example, is how far it went over.
  claim result.budget == budget
  claim every slow in result.slow_frames {
    slow.at < frames.size and slow.overrun == frames[slow.at].duration - budget
  }

  // Each culprit has one group, which holds just the slow frames that share it.
  claim every slow in result.slow_frames {
    result.groups.count(group => group.cause == slow.cause()) == 1
  }

  claim every group in result.groups {
    group.members == result.slow_frames.filter(slow => slow.cause() == group.cause)
  }

  // No group is empty, and the costliest come first.
  claim every group in result.groups { not group.members.is_empty() }
  claim every at in 1..result.groups.size {
    result.groups[at - 1].members.sum(slow => slow.overrun)
      >= result.groups[at].members.sum(slow => slow.overrun)
  }

  // What's usual in a scene comes from that scene's frames. A skipped scene has no ordinary frames.
  claim are_scenes_of(result.scenes, frames)
  claim every frame in frames { result.is_skipped(frame.scene) == skipped.has(frame.scene) }
  claim every scene, baseline in result.baselines {
    result.scenes.get(scene) is some(members)
      and are_ordinary(baseline.ordinary, frames, members, budget)
      and baseline.has_medians_of(frames)
      and baseline.has_use_medians_of(frames, library)
  }

  // So a slow frame is never compared with a frame of another scene.
  claim every slow in result.slow_frames {
    slow.at < frames.size
      and result.baselines.get(frames[slow.at].scene) is some(baseline)
      and not baseline.ordinary.is_empty()
      and every at in baseline.ordinary {
        at < frames.size and frames[at].scene == frames[slow.at].scene
      }
  }

  // Nothing is blamed for a frame unless it grew in that frame by a quarter of the overrun, with or
  // without a library.
  claim every slow in result.slow_frames {
    slow.at < frames.size
      and if slow.culprit is some(culprit) {
        is_fair(culprit, frames[slow.at], result.baselines[frames[slow.at].scene], slow.overrun)
      }
  }

  // Blame never passes inward to a function that ran no longer than usual inside what grew most.
  claim every slow in result.slow_frames {
    slow.at < frames.size
      and slow.evidence(frames, result.baselines).spares_bystanders(slow.cause(), frames, library)
  }

  // Each verdict follows the rules of blame, even if it's that there's no culprit.
  claim every slow in result.slow_frames {
    slow.at < frames.size
      and slow.evidence(frames, result.baselines).allows_with(slow.cause(), frames, library)
  }

  // If just one function slowed down, it's the culprit, or else it's in the library and its caller
  // is.
  claim every slow in result.slow_frames {
    slow.at < frames.size
      and blames_sole_slowdown(
        slow.cause(),
        frames[slow.at],
        frames,
        result.baselines[frames[slow.at].scene].ordinary,
        budget,
        library,
      )
  }

  scenes = group_by_scene(frames)
  baselines = find_baselines(frames, scenes, budget, skipped, library)
  prove every scene, baseline in baselines { not baseline.ordinary.is_empty() } by {
    example_is_typical(baseline, frames, scenes[scene], budget)
  }

  culprits = find_culprits(frames, scenes, baselines, budget, library)
  slow_frames = find_slow_frames(frames, culprits, budget)
  prove every slow in slow_frames {
    baselines.has(frames[slow.at].scene)
      and blame.is_verdict(slow.culprit, slow.evidence(frames, baselines), frames, library)
  }

  prove every slow in slow_frames {
    blames_sole_slowdown(
      slow.cause(),
      frames[slow.at],
      frames,
      baselines[frames[slow.at].scene].ordinary,
      budget,
      library,
    )
  } by {
    sole_slowdown_is_blamed(slow.evidence(frames, baselines), slow.cause(), frames, budget, library)
  }

  prove every slow in slow_frames {
    slow.evidence(frames, baselines).spares_bystanders(slow.cause(), frames, library)
  } by {
    bystanders_are_spared(slow.evidence(frames, baselines), slow.cause(), frames, library)
  }

  groups = group_by_culprit(slow_frames).sorted_by(group => -group.total_overrun())
  Analysis { budget, scenes, baselines, slow_frames, groups }
}
