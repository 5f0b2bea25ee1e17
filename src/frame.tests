import ./helpers { Step, play }

test "a call's own time leaves out the calls inside it" {
  var frame = OpenFrame.new()
  frame.advance(5)
  frame.enter(0)
  frame.advance(15)
  frame.enter(1)
  frame.advance(45)
  frame.exit()
  frame.advance(47)
  frame.exit()
  frame.advance(50)

  expect frame.duration == 50 and frame.idle == 8
  expect frame.calls == [
    Call { function: 0, depth: 0, start: 5, end: 47, own: 12 },
    Call { function: 1, depth: 1, start: 15, end: 45, own: 30 },
  ]
}

test "each microsecond belongs to the innermost call that covers it" (steps: List<Step>) {
  frame = play(steps)
  var own = List.filled(frame.calls.size, 0), idle = 0
  for tick in 0..frame.duration {
    match frame.calls.find_last_where(call => call.start <= tick < call.end) {
      some(at) => own[at] += 1
      none => idle += 1
    }
  }

  expect frame.idle == idle
  expect frame.calls.map(call => Int(call.own)) == own
}
