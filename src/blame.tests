import ./helpers { sketch }

const usual_frame = "update( 10 ai( 10 ) physics( 20 ) ) render( 50 ) 5"

// Returns the culprit's name and growth, given a budget of 100.
fn verdict(slow: Str, ordinary: Str = usual_frame) -> Text {
  recorded = sketch([ordinary, slow])
  overrun = recorded.frames[1].duration - 100
  baseline = Baseline.new(recorded.frames, 100)
  culprit = find_culprit(recorded.frames[1], baseline, overrun) else return "nobody"
  "{recorded.name_of(culprit.cause)} +{culprit.growth()}"
}

test "the most expensive function is blamed only when it grew" {
  expect verdict("update( 10 ai( 22 ) physics( 20 ) ) render( 50 ) 5") == "ai +12"
  expect verdict("update( 10 ai( 10 ) physics( 20 ) ) render( 62 ) 5") == "render +12"
}

test "an expensive function that only moved isn't blamed, and nor is its new caller" {
  expect verdict("update( 10 ai( 22 ) physics( 20 ) ) retry( render( 50 ) ) 5") == "ai +12"
  expect verdict("update( 10 ai( 22 ) physics( 20 render( 50 ) ) ) 5") == "ai +12"
}

test "blame passes through callers to the function that grew" {
  expect verdict("update( 12 ai( 11 plan( gc( 30 ) ) ) physics( 20 ) ) render( 50 ) 5") == "gc +30"
}

test "a function is blamed for many small callees, ahead of noise in an expensive one" {
  expect verdict("update( 10 ai( 10 ) menu( a( 4 ) b( 4 ) c( 4 ) ) physics( 20 ) ) render( 55 ) 5")
    == "menu +12"
}

test "a function's growth is added up over all its callers" {
  expect verdict("update( 10 ai( 10 gc( 8 ) ) physics( 20 gc( 8 ) ) ) render( 50 gc( 8 ) ) 5")
    == "gc +24"
}

test "a smaller cause elsewhere doesn't take the blame by being deeper" {
  expect verdict("update( 10 ai( 10 gc( 20 ) ) physics( 20 ) ) render( 80 ) 5") == "render +30"
}

test "idle time can be the culprit" {
  expect verdict("update( 10 ai( 10 ) physics( 20 ) ) render( 50 ) 45") == "(idle) +40"
}

test "nobody is blamed for noise in a game that's always slow" {
  expect verdict(each("render( 150 )", "render( 153 )"), "render( 150 )") == "nobody"
  expect verdict("render( 153 ) gc( 40 )", "render( 150 )") == "gc +40"
}

test "an account lists the largest growths, until they cover the overrun" {
  recorded = sketch([usual_frame, "update( 11 ai( 16 ) physics( 20 gc( 9 ) ) ) render( 50 ) 5"])
  account = account_for(recorded.frames[1], Baseline.new(recorded.frames, 100), 11)
  expect account.map(change => "{recorded.name_of(change.cause)} +{change.growth()}")
    == ["gc +9", "ai +6"]
}

test "a delay that's planted in any function is blamed on it" (delay: u16) {
  var times = [10, 10, 20, 50]
  planted = each(0..4)
  times[planted] += Int(delay) + 6
  slow = "update( {times[0]} ai( {times[1]} ) physics( {times[2]} ) ) render( {times[3]} ) 5"
  expect verdict(slow) == "{["update", "ai", "physics", "render"][planted]} +{Int(delay) + 6}"
}
