// One frame of the game, and how its time is divided among its calls and idle time.

// Times stop at 18 digits, which is 31,000 years, so that a few of them can be added safely.
pub const max_micros = 999_999_999_999_999_999

pub type Micros = Int where 0 <= it <= max_micros

// A position in the recording's list of function names.
pub type FunctionId = Size

// `start` and `end` count from the start of the frame.
pub data Call {
  function: FunctionId,
  depth: Size,  // how many calls it's inside
  start: Micros,
  end: Micros,
  own: Micros,  // the time for which it was the innermost call
}

pub fn Call.duration(self) -> Int { @end - @start }

pub type Frame {
  pub readonly duration: Micros = 0,
  pub readonly idle: Micros = 0,        // the time for which no call was running
  pub readonly calls: List<Call> = [],  // in the order that they started
  running: List<Size> = [],             // positions in `calls`, with the innermost last
}
  // The frame's time is divided exactly.
  claim @idle + @calls.sum(call => call.own) == @duration

pub fn Frame.new() -> Frame { Frame {} }

// Extends the frame to `now`, and gives the time that passed to the innermost call, or to idle
// time.
pub fn Frame.advance(edit self, now: Micros) {
  require now >= @duration
  claim @duration == now
  claim @idle == old @idle + if @running.is_empty() { now - old @duration } else { 0 }

  elapsed = now - @duration
  if @running.last() is some(innermost) {
    @calls[innermost].own += elapsed
  } else {
    @idle += elapsed
  }

  @duration = now
}

// Starts a call at the frame's present end.
pub fn Frame.enter(edit self, function: FunctionId) {
  depth = @running.size
  @running.push(@calls.size)
  @calls.push(Call { function, depth, start: @duration, end: @duration, own: 0 })
}

// Ends the innermost call at the frame's present end.
pub fn Frame.exit(edit self) {
  innermost = @running.pop() else panic("only a call that's running can end")
  @calls[innermost].end = @duration
}

// Cuts off the calls that are still running.
pub fn Frame.finish(edit self) {
  while not @running.is_empty() { @exit() }
}

// Says of each call whether it's a call of `function`, or is inside one.
pub fn Frame.mark_within(self, function: FunctionId) -> List<Bool> {
  var marks = List<Bool>(), outer_depth: Size? = none
  for call in @calls {
    is_inside = outer_depth is some(depth) and call.depth > depth
    if not is_inside {
      outer_depth = if call.function == function { call.depth } else { none }
    }

    marks.push(outer_depth is not none)
  }

  marks
}
