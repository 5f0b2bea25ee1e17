import ./helpers { parse }

test "a recursive function's time is counted once" {
  recorded = parse(
    "0 frame; 1 enter a; 2 enter b; 4 enter a; 8 exit a; 9 exit b; 10 exit a; 10 enter b; 12 exit b;"
      + "20 end"
  )

  expect of_frame(recorded.frames[0]) == Map.of_pairs([
    (Cause.function(0), Cost { total: 9, own: 6 }),
    (Cause.function(1), Cost { total: 9, own: 5 }),
    (Cause.idle, Cost { total: 9, own: 9 }),
  ])
}

test "the own times add up to the frame, and a total is the time spent on the stack" (
  steps: List<helpers.Step>,
) {
  frame = helpers.play(steps)
  costs = of_frame(frame)
  expect costs.values().sum(cost => cost.own) == frame.duration

  for cause, cost in costs {
    :function(function) = cause else continue
    var ticks = 0
    for tick in 0..frame.duration {
      if frame.calls.any(call => call.function == function and call.start <= tick < call.end) {
        ticks += 1
      }
    }

    expect cost.total == ticks
  }
}
