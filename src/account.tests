import ./helpers { baseline_of, sketch }

test "an account lists the largest growths, until they cover the overrun" {
  usual = "update( 10 ai( 10 ) physics( 20 ) ) render( 50 ) 5"
  recorded = sketch([usual, "update( 11 ai( 16 ) physics( 20 gc( 9 ) ) ) render( 50 ) 5"])
  account = account_for(recorded.frames[1], baseline_of(recorded.frames, 100), 11)
  expect account.map(change => "{recorded.name_of(change.cause)} +{change.growth()}")
    == ["gc +9", "ai +6"]
}
