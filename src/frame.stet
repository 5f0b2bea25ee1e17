// One frame of the game, and how its time is divided among its calls and idle time.
part proofs/frame

// Times stop at 18 digits, which is 31,000 years, so that a few of them can be added safely.
pub const max_micros = 999_999_999_999_999_999

pub type Micros = Int where 0 <= it <= max_micros

// A position in the recording's list of function names.
pub type FunctionId = Size

// A position in the recording's list of scene names.
pub type SceneId = Size

// The scene that frames are in until the recording names one.
pub const no_scene: SceneId = 0

// `start` and `end` count from the start of the frame.
pub data Call {
  function: FunctionId,
  depth: Size,  // how many calls it's inside
  start: Micros,
  end: Micros,
  own: Micros,  // the time for which it was the innermost call
}

pub fn Call.duration(self) -> Int { @end - @start }

// A tick is one microsecond of a frame, counted from 0.
pub spec fn covers(call: Call, tick: Int) -> Bool { call.start <= tick < call.end }

// The position of the last call to start, of those that cover the tick. That's -1 in idle time.
pub spec fn innermost_at(calls: [Call], tick: Int) -> Int {
  opaque

  claim -1 <= result < calls.size
  claim result == -1 or covers(calls[result], tick)
  claim every later in result + 1..calls.size { not covers(calls[later], tick) }

  calls.find_last_where(call => covers(call, tick)) else -1
}

pub spec fn time_as_innermost(calls: [Call], duration: Int, at: Int) -> Int {
  range_list(0, duration).count(tick => innermost_at(calls, tick) == at)
}

// For how long any of the calls was running.
pub spec fn time_covered(calls: [Call], duration: Int) -> Int {
  range_list(0, duration).count(tick => calls.any(call => covers(call, tick)))
}

// Each tick goes to the innermost call that covers it, or else to idle time.
pub spec fn is_divided(calls: [Call], duration: Int, idle: Int) -> Bool {
  idle == time_as_innermost(calls, duration, -1)
    and every at, call in calls { call.own == time_as_innermost(calls, duration, at) }
}

// Going by depths alone, the call at `inner` is the one at `outer`, or was made during it.
pub spec fn is_inside(calls: [Call], inner: Int, outer: Int) -> Bool {
  0 <= outer <= inner < calls.size
    and every at in outer + 1..inner + 1 { calls[at].depth > calls[outer].depth }
}

// The calls are in the order that they started, and their times agree with their depths.
pub spec fn is_nested(calls: [Call]) -> Bool {
  every later, call in calls {
    call.start <= call.end and every earlier in 0..later {
      calls[earlier].start <= call.start
        and if is_inside(calls, later, earlier) {
          call.end <= calls[earlier].end
        } else {
          calls[earlier].end <= call.start
        }
    }
  }
}

// The first call is at the top, and no row is skipped on the way down.
spec fn has_true_depths(calls: [Call]) -> Bool {
  every at, call in calls {
    call.depth <= if at == 0 { 0 } else { calls[at - 1].depth + 1 }
  }
}

pub type Frame {
  pub readonly scene: SceneId,
  pub readonly duration: Micros,
  pub readonly idle: Micros,       // the time for which no call was running
  pub readonly calls: List<Call>,  // in the order that they started
}
  // The frame's time is divided exactly, as the starts and ends of its calls say.
  claim @idle + @calls.sum(call => call.own) == @duration
  claim is_divided(@calls, @duration, @idle)
  claim is_nested(@calls) and has_true_depths(@calls)
  claim every call in @calls { call.end <= @duration }

// A frame that's still being recorded. Until a call exits, its `end` is the latest time there is.
pub type OpenFrame {
  pub readonly scene: SceneId,
  pub readonly duration: Micros = 0,
  pub readonly idle: Micros = 0,
  pub readonly calls: List<Call> = [],
  running: List<Size> = [],  // positions in `calls`, with the innermost last
}
  claim @idle + @calls.sum(call => call.own) == @duration
  claim is_divided(@calls, @duration, @idle)
  claim is_nested(@calls) and has_true_depths(@calls)
  claim is_stack(@running, @calls, @duration)

pub fn OpenFrame.new(scene: SceneId = no_scene) -> OpenFrame { OpenFrame { scene } }

// Extends the frame to `now`, and gives the time that passed to the innermost call, or to idle
// time.
pub fn OpenFrame.advance(edit self, now: Micros) {
  require now >= @duration
  claim @duration == now
  claim @idle == old @idle + if @running.is_empty() { now - old @duration } else { 0 }

  elapsed = now - @duration
  if @running.last() is some(innermost) {
    @calls[innermost].own += elapsed
  } else {
    @idle += elapsed
  }

  proof time_goes_to_top(old @running, old @calls, old @duration, now)
  proof past_is_kept(old @calls, @calls, now)
  @duration = now
}

// Starts a call at the frame's present end.
pub fn OpenFrame.enter(edit self, function: FunctionId) {
  depth = @running.size
  @running.push(@calls.size)
  @calls.push(Call { function, depth, start: @duration, end: max_micros, own: 0 })
  proof past_is_kept(old @calls, @calls, @duration)
}

// Ends the innermost call at the frame's present end.
pub fn OpenFrame.exit(edit self) {
  claim @duration == old @duration and @idle == old @idle

  innermost = @running.pop() else panic("only a call that's running can end")
  @calls[innermost].end = @duration
  proof past_is_kept(old @calls, @calls, @duration)
}

// Cuts off the calls that are still running.
pub fn OpenFrame.finish(take self) -> Frame {
  claim result.duration == old @duration and result.idle == old @idle

  while not @running.is_empty() { @exit() }
  Frame { scene: @scene, duration: @duration, idle: @idle, calls: @calls }
}

// The call at `at` is a call of `function`, or is inside one.
pub spec fn is_within(calls: [Call], at: Int, function: FunctionId) -> Bool {
  any outer, call in calls { call.function == function and is_inside(calls, at, outer) }
}

// Says of each call whether it's a call of `function`, or is inside one.
pub fn Frame.mark_within(self, function: FunctionId) -> List<Bool> {
  claim result.size == @calls.size
  claim every at, is_marked in result { is_marked == is_within(@calls, at, function) }

  var marks = List<Bool>(), outer_depth: Size? = none
  spec var outer = 0
  for at, call in @calls {
    invariant marks.size == at
    invariant if outer_depth is some(depth) {
      is_inside(@calls, at - 1, outer)
        and @calls[outer].function == function
        and @calls[outer].depth == depth
    }

    invariant every earlier in 0..at {
      if @calls[earlier].function == function and is_inside(@calls, at - 1, earlier) {
        outer_depth is some(depth) and depth <= @calls[earlier].depth
      }
    }

    is_deeper = outer_depth is some(depth) and call.depth > depth
    if not is_deeper {
      outer_depth = if call.function == function { call.depth } else { none }
      spec outer = at
    }

    marks.push(outer_depth is not none)
  }

  marks
}
