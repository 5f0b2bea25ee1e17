import ./helpers { library_of, parse, sketch }

test "a recursive function's time is counted once" {
  recorded = parse(
    "0 frame; 1 enter a; 2 enter b; 4 enter a; 8 exit a; 9 exit b; 10 exit a; 10 enter b; 12 exit b;"
      + "20 end"
  )

  expect of_frame(recorded.frames[0]) == Map.of_pairs([
    (Cause.function(0), Cost { total: 9, own: 6 }),
    (Cause.function(1), Cost { total: 9, own: 5 }),
    (Cause.idle, Cost { total: 9, own: 9 }),
  ])
}

test "the own times add up to the frame, and a total is the time spent on the stack" (
  steps: List<helpers.Step>,
) {
  frame = helpers.play(steps)
  costs = of_frame(frame)
  expect costs.values().sum(cost => cost.own) == frame.duration

  for cause, cost in costs {
    :function(function) = cause else continue
    var ticks = 0
    for tick in 0..frame.duration {
      if frame.calls.any(call => call.function == function and call.start <= tick < call.end) {
        ticks += 1
      }
    }

    expect cost.total == ticks
  }
}

// The library is `json` and `pcall`.
fn uses_in(outline: Str) -> List<Text> {
  recorded = sketch([outline])
  of_uses(recorded.frames[0], library_of(recorded, ["json", "pcall"]))
    .map((use, time) => "{recorded.names[use.function]} for {recorded.names[use.caller]}: {time}")
}

test "a library function runs for the nearest function above it that isn't in the library" {
  expect uses_in("update( save( 1 pcall( 2 json( 4 ) ) ) json( 8 ) save( json( 16 ) ) )")
    == ["pcall for save: 6", "json for save: 20", "json for update: 8"]
  expect uses_in("save( 1 ) pcall( json( 2 ) )").is_empty()
  expect uses_in("save( json( ) )") == ["json for save: 0"]
}

test "a call inside another of the same function counts only for its own caller" {
  expect uses_in("save( json( 1 json( 2 save( json( 4 ) ) ) ) )") == ["json for save: 7"]
  expect uses_in("save( json( 1 item( 2 json( 4 ) ) ) )")
    == ["json for save: 3", "json for item: 4"]
}

test "a library function's time is shared out exactly among its callers" (
  steps: List<helpers.Step>,
) {
  // This many calls of 0 never all exit, so every other call has a caller.
  frame = helpers.play(List.filled(steps.size + 1, helpers.Step.enter(0)) + steps)
  shared = of_uses(frame, Set.of([Size(1)])).values().sum()
  expect shared == (of_frame(frame).get(:function(1))?.total else 0)
}
