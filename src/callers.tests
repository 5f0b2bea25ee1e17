import ./costs
import ./helpers { library_of, sketch }

// The library is `json` and `pcall`.
fn uses_in(outline: Str) -> List<Text> {
  recorded = sketch([outline])
  time_uses(recorded.frames[0], library_of(recorded, ["json", "pcall"]))
    .map((use, time) => "{recorded.names[use.function]} for {recorded.names[use.caller]}: {time}")
}

test "a library function runs for the nearest function above it that isn't in the library" {
  expect uses_in("update( save( 1 pcall( 2 json( 4 ) ) ) json( 8 ) save( json( 16 ) ) )")
    == ["pcall for save: 6", "json for save: 20", "json for update: 8"]
  expect uses_in("save( 1 ) pcall( json( 2 ) )").is_empty()
  expect uses_in("save( json( ) )") == ["json for save: 0"]
}

test "a call inside another of the same function counts only for its own caller" {
  expect uses_in("save( json( 1 json( 2 save( json( 4 ) ) ) ) )") == ["json for save: 7"]
  expect uses_in("save( json( 1 item( 2 json( 4 ) ) ) )")
    == ["json for save: 3", "json for item: 4"]
}

test "a library function's time is shared out exactly among its callers" (
  steps: List<helpers.Step>,
) {
  // This many calls of 0 never all exit, so every other call has a caller.
  frame = helpers.play(List.filled(steps.size + 1, helpers.Step.enter(0)) + steps)
  shared = time_uses(frame, Set.of([Size(1)])).values().sum()
  expect shared == (costs.of_frame(frame).get(:function(1))?.total else 0)
}
