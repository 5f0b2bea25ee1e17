// Finds the slow frames of a recording, and groups those that share a culprit.
import ./baseline { Baseline, is_slow }
import ./blame { Change }
import ./costs { Cause }
import ./frame { Frame, Micros }

pub data SlowFrame {
  at: Size,  // its position among the frames
  overrun: Micros,
  culprit: Change?,
}

pub fn SlowFrame.cause(self) -> Cause? { @culprit?.cause }

// The frames that have no culprit make a group too, whose `cause` is none.
pub data Group { cause: Cause?, members: List<SlowFrame> }

pub fn Group.total_overrun(self) -> Int { @members.sum(member => member.overrun) }

// Returns the member of median length.
pub fn Group.example(self) -> SlowFrame {
  claim @members.has(result)

  @members.sorted_by(member => member.overrun)[@members.size / 2]
}

pub data Analysis {
  budget: Micros,
  baseline: Baseline,
  slow_frames: List<SlowFrame>,  // in time order
  groups: List<Group>,           // the greatest total overrun first
}

fn find_slow_frames(frames: [Frame], baseline: Baseline, budget: Micros) -> List<SlowFrame> {
  var found = List<SlowFrame>()
  for at, frame in frames {
    if not is_slow(frame, budget) { continue }
    overrun = frame.duration - budget
    found.push(SlowFrame { at, overrun, culprit: blame.find_culprit(frame, baseline, overrun) })
  }

  found
}

fn group_by_culprit(slow_frames: [SlowFrame]) -> List<Group> {
  var causes = List<Cause?>()
  for slow in slow_frames { causes.push_unique(slow.cause()) }
  causes.map(cause => Group { cause, members: slow_frames.filter(slow => slow.cause() == cause) })
}

pub fn Analysis.new(frames: [Frame], budget: Micros) -> Analysis {
  baseline = Baseline.new(frames, budget)
  slow_frames = find_slow_frames(frames, baseline, budget)
  groups = group_by_culprit(slow_frames).sorted_by(group => -group.total_overrun())
  Analysis { budget, baseline, slow_frames, groups }
}
