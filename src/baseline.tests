import ./helpers { baseline_of, library_of, sketch }

test "what's usual is the median of the frames that are within the budget" {
  recorded =
    sketch(["a( 10 b( 5 ) ) 1", "a( 90 b( 90 ) )", "a( 12 b( 1 ) c( 7 ) )", "a( 2 b( 4 ) ) 3"])
  baseline = baseline_of(recorded.frames, 20)
  expect baseline.ordinary == [3, 0, 2]

  causes: List<Cause> = [:function(0), :function(1), :function(2), :idle]
  expect causes.map(cause => Int(baseline.usual_total(cause))) == [15, 4, 0, 1]
  expect causes.map(cause => Int(baseline.usual_own(cause))) == [10, 4, 0, 1]
}

test "a library function has a usual time for each caller, counting 0 where it didn't run for it" {
  recorded = sketch([
    "hud( json( 9 ) ) save( json( 5 ) )",
    "hud( json( 1 ) json( 2 ) ) save( 5 )",
    "hud( json( 90 ) ) save( json( 90 ) )",
    "hud( json( 4 ) ) json( 5 )",
    "1",
  ])

  (hud, json, save) = (0, 1, 2)
  baseline = baseline_of(recorded.frames, 20, library_of(recorded, ["json"]))
  expect baseline.usual_for_use(Use { function: json, caller: hud }) == 4
  expect baseline.usual_for_use(Use { function: json, caller: save }) == 0
}

test "one empty frame doesn't set what's usual for a game that's always slow" {
  recorded = sketch(List.filled_by(21, at => if at == 5 { "1" } else { "render( 30 )"[..] }))
  baseline = baseline_of(recorded.frames, 20)
  expect baseline.ordinary == [5, 0, 1]
  expect baseline.usual_total(:function(0)) == 30
}

test "a function has a usual time inside another, counting 0 where it didn't run there" {
  recorded = sketch([
    "ai( ray( 9 ) ) audio( ray( 5 ) )",
    "ai( ray( 1 ai( ray( 2 ) ) ) audio( ray( 1 ) ) ) ray( 7 )",
    "ai( ray( 90 ) ) audio( ray( 90 ) )",
    "ai( 1 ) ray( 6 )",
    "ray( ai( 8 ) )",
  ])

  (ai, ray, audio) = (Cause.function(0), Cause.function(1), Cause.function(2))
  wanted = Nestings { inners: Set.of([ray]), outers: Set.of([ai, audio]) }
  expect baseline_of(recorded.frames, 20).find_usual_inside(recorded.frames, wanted)
    == Map.of_pairs([
      (Nesting { inner: ray, outer: ai }, 4),
      (Nesting { inner: ray, outer: audio }, 1),
    ])
}
