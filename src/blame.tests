import random { Rng }
import ./account { account_for }
import ./analysis { Analysis }
import ./blame_model { Finding }
import ./helpers { baseline_of, library_of, sketch }

const usual_frame = "update( 10 ai( 10 ) physics( 20 ) ) render( 50 ) 5"

// Returns the culprit's name and growth.
fn verdict(slow: Str, ordinary: Str = usual_frame, budget: Micros = 100) -> Text {
  recorded = sketch([ordinary, slow])
  baseline = baseline_of(recorded.frames, budget)
  culprit = assign(recorded.frames, [0, 1], baseline, budget, Set()).get(1) else return "nobody"
  "{recorded.name_of(culprit.cause)} +{culprit.growth()}"
}

test "the most expensive function is blamed only when it grew" {
  expect verdict("update( 10 ai( 22 ) physics( 20 ) ) render( 50 ) 5") == "ai +12"
  expect verdict("update( 10 ai( 10 ) physics( 20 ) ) render( 62 ) 5") == "render +12"
}

test "an expensive function that only moved isn't blamed, and nor is its new caller" {
  expect verdict("update( 10 ai( 22 ) physics( 20 ) ) retry( render( 50 ) ) 5") == "ai +12"
  expect verdict("update( 10 ai( 22 ) physics( 20 render( 50 ) ) ) 5") == "ai +12"
}

test "blame passes through callers to the function that grew" {
  expect verdict("update( 12 ai( 11 plan( gc( 30 ) ) ) physics( 20 ) ) render( 50 ) 5") == "gc +30"
}

test "a function is blamed for many small callees, ahead of noise in an expensive one" {
  expect verdict("update( 10 ai( 10 ) menu( a( 4 ) b( 4 ) c( 4 ) ) physics( 20 ) ) render( 55 ) 5")
    == "menu +12"
}

test "a function's growth is added up over all its callers" {
  expect verdict("update( 10 ai( 10 gc( 8 ) ) physics( 20 gc( 8 ) ) ) render( 50 gc( 8 ) ) 5")
    == "gc +24"
}

test "a smaller cause elsewhere doesn't take the blame by being deeper" {
  expect verdict("update( 10 ai( 10 gc( 20 ) ) physics( 20 ) ) render( 80 ) 5") == "render +30"
}

test "a candidate is passed over for one that's inside it for over half of the growth" {
  expect verdict("top( a( 40 b( 100 ) ) b( 20 ) 40 )", "1") == "a +140"
  expect verdict("top( a( 39 b( 101 ) ) b( 19 ) 41 )", "1") == "b +120"
}

// None of these is long enough to be a candidate.
const parts = "x( 40 ) y( 40 ) z( 40 )"

test "of two that ran inside each other, the one whose own time grew less is passed over" {
  expect verdict("a( 50 b( 11 a( {parts} ) ) )", "a( 40 )") == "b +131"
  expect verdict("a( 50 b( 9 a( {parts} ) ) )", "a( 40 )") == "a +139"

  // An own time that shrank grew less than one that stayed the same.
  expect verdict("a( 39 b( a( {parts} ) ) )", "a( 40 )") == "b +120"
}

test "if their own times grew equally, neither is passed over" {
  // If both were, that would leave only c.
  pair = "a( 5 b( 5 a( x( 40 ) y( 40 ) c( z( 40 ) ) ) ) )"
  expect verdict("top( {pair} c( 70 ) )", "1") == "a +130"
}

test "if every candidate is passed over, the one that grew most is blamed" {
  // b is mostly inside a, c inside b, and a inside c.
  ring = "a( b( c( 40 ) ) ) b( c( a( 40 ) ) ) c( a( b( 40 ) ) )"
  expect verdict("top( {ring} 1 )", "b( )") == "top +121"
  expect verdict("top( {ring} )", "b( )") == "b +120"
}

test "a tie goes to the function that the recording names first" {
  slow = "a( b( a( {parts} ) ) )"
  expect verdict(slow, "a( ) b( )") == "a +120"
  expect verdict(slow, "b( ) a( )") == "b +120"
}

test "taking over usual work doesn't put one candidate ahead of another" {
  expect verdict("a( b( a( {parts} ) ) x( 1 ) ) b( render( 50 ) )", "render( 50 )") == "a +121"
}

test "idle time can be the culprit" {
  expect verdict("update( 10 ai( 10 ) physics( 20 ) ) render( 50 ) 45") == "(idle) +40"
}

test "nobody is blamed for noise in a game that's always slow" {
  expect verdict(each("render( 150 )", "render( 153 )"), "render( 150 )") == "nobody"
  expect verdict("render( 153 ) gc( 40 )", "render( 150 )") == "gc +40"
}

test "blame doesn't pass to a function that grew by under a quarter of the overrun" {
  expect verdict("render( 150 ) job( 10 gc( 20 ) )", "render( 150 )") == "gc +20"
  expect verdict("render( 150 ) job( 11 gc( 19 ) )", "render( 150 )") == "job +30"
}

test "a delay that's planted in any function is blamed on it" (delay: u16) {
  var times = [10, 10, 20, 50]
  planted = each(0..4)
  times[planted] += Int(delay) + 6
  slow = "update( {times[0]} ai( {times[1]} ) physics( {times[2]} ) ) render( {times[3]} ) 5"
  expect verdict(slow) == "{["update", "ai", "physics", "render"][planted]} +{Int(delay) + 6}"
}

const shared_names: List<Text> = ["a", "b", "c", "d", "e"]

// Sketches a frame in which a few functions call each other at random. Returns it with the times
// that `usual` gives, and with those that `slow` makes of them and the innermost call's name.
fn make_up_game(
  edit rng: Rng,
  usual: fn(edit Rng) -> Int,
  slow: fn(edit Rng, Int, Str) -> Int,
) -> (Text, Text) {
  var ordinary = "", slowed = "", stack = List<Str>()
  name_count = rng.between(2, shared_names.size)
  var calls_left = rng.between(2, 14)
  while calls_left > 0 or not stack.is_empty() {
    word = if stack.is_empty() or (calls_left > 0 and rng.chance(0.55)) {
      name = shared_names[rng.below(name_count)][..]
      stack.push(name)
      calls_left -= 1
      "{name}("
    } else {
      _ = stack.pop()
      ")"
    }

    time = usual(edit rng)
    ordinary.add("{word} {time} ")
    slowed.add("{word} {slow(edit rng, time, stack.last() else "(idle)")} ")
  }

  (ordinary, slowed)
}

fn length_of(outline: Str) -> Int { outline.words().filter_map(word => word.to_int()).sum() }

test "the only function to slow down is blamed, wherever it and its callers run" (seed: u64) {
  var rng = random.new(seed)
  for _ in 0..50 {
    // Some of a's calls may even get faster, so long as its own time grows in all.
    (ordinary, slow) = make_up_game(
      edit rng,
      dice => dice.below(if dice.chance(0.2) { 9000 } else { 10 }),
      (dice, time, name) => if name == "a" and dice.chance(0.6) { dice.below(5000) } else { time },
    )

    delay = length_of(slow) - length_of(ordinary)
    if delay <= 0 { continue }

    budget = length_of(ordinary) + rng.below(delay)
    expect (ordinary, slow, verdict(slow, ordinary, budget)) == (ordinary, slow, "a +{delay}")
  }
}

test "the culprit is the one that the plain model finds, whatever changed" (seed: u64) {
  var rng = random.new(seed)
  for _ in 0..50 {
    // Times are tiny, so that ties and exact halves are common.
    (ordinary, slow) = make_up_game(edit rng, dice => dice.below(2), (dice, _, _) => dice.below(4))
    delay = length_of(slow) - length_of(ordinary)
    if delay <= 0 { continue }

    budget = length_of(ordinary) + rng.below(delay)
    expect (ordinary, slow, verdict(slow, ordinary, budget))
      == (ordinary, slow, blame_model.findings([ordinary, slow], budget)[0].verdict)
  }
}

fn findings(outlines: [Str], budget: Micros, library: [Str] = []) -> List<Finding> {
  recorded = sketch(outlines)
  found = Analysis.new(recorded.frames, budget, library: library_of(recorded, library))
  found.slow_frames.map(slow => {
    frame = recorded.frames[slow.at]
    account = account_for(frame, found.baseline_for(frame), slow.overrun)
    Finding {
      at: slow.at,
      verdict: slow.culprit.map(culprit => "{recorded.name_of(culprit.cause)} +{culprit.growth()}")
        else "nobody",
      account: account.map(change => "{recorded.name_of(change.cause)} +{change.growth()}"),
    }
  })
}

// Sketches frames whose times all differ. Most make the same calls, but some leave those out or add
// others, so that a function can run in any share of them.
fn make_up_frames(edit rng: Rng, count: Size) -> List<Text> {
  trees = List.filled_by(2, _ => make_up_game(edit rng, _ => 0, (_, time, _) => time).0)
  List.filled_by(count, _ => {
    var outline = "0"
    if rng.chance(0.9) { outline.add(" {trees[0]}") }
    if rng.chance(0.4) { outline.add(" {trees[1]}") }
    outline.words().map(word => if word == "0" { "{rng.below(3)}" } else { copy word }).join(" ")
  })
}

// Shortest first.
fn lengths_of(frames: [Text]) -> List<Int> {
  frames.map(frame => length_of(frame.cut(':').1 else frame)).sorted()
}

// The inputs are compared too, so that a failure shows them.
fn expect_model_findings(frames: [Text], budget: Micros, library: [Str] = []) {
  outlines = frames.map(frame => frame[..])
  expect (outlines, budget, library, findings(outlines, budget, library))
    == (outlines, budget, library, blame_model.findings(outlines, budget, library))
}

test "every finding is the plain model's, when the ordinary frames differ" (seed: u64) {
  var rng = random.new(seed)
  frames = make_up_frames(edit rng, rng.between(2, 24))
  lengths = lengths_of(frames)

  // Under the first two budgets, the fastest tenth usually have to stand in for ordinary frames.
  expect_model_findings(frames, each(lengths[0] / 2, lengths[0], lengths[rng.below(lengths.size)]))
}

fn make_up_scenes(edit rng: Rng) -> List<Text> {
  make_up_frames(edit rng, rng.between(2, 40)).map(frame => {
    if rng.chance(0.3) {
      "{["(no scene)", "a", "level 1"][rng.below(3)]}: {frame}"
    } else {
      copy frame
    }
  })
}

test "every finding is the plain model's, in a game that moves between scenes" (seed: u64) {
  var rng = random.new(seed)
  frames = make_up_scenes(edit rng)
  lengths = lengths_of(frames)
  expect_model_findings(frames, each(lengths[0], lengths[rng.below(lengths.size)]))
}

test "a job is growth when it runs, unless half of the ordinary frames run it" {
  (plain, busy, slow) = ("a( 10 )", "a( 10 ) job( 50 )", "a( 70 ) job( 90 )")
  expect findings([plain, busy, plain, slow], 100)[0].verdict == "job +90"
  expect findings([plain, busy, plain, busy, slow], 100)[0].verdict == "a +60"
}

test "a steady job that seldom runs takes the blame from a smaller stutter on top of it" {
  (plain, busy) = ("a( 10 )", "a( 10 ) job( 80 )")
  expect findings([plain, busy, plain, "{busy} gc( 40 )"], 100)[0].verdict == "job +80"
}

test "every finding is the plain model's, whichever functions are in the library" (seed: u64) {
  var rng = random.new(seed)
  frames = make_up_scenes(edit rng)
  budget = lengths_of(frames)[rng.below(frames.size)]
  library = shared_names.map(name => name[..]).filter(_ => rng.chance(0.5))
  expect_model_findings(frames, budget, library)
}

test "the caller that's blamed is the plain model's, when a library calls back" (seed: u64) {
  var rng = random.new(seed)
  for _ in 0..50 {
    (ordinary, slow) = make_up_game(
      edit rng,
      dice => dice.below(3),
      (dice, time, name) => if name == "a" { time + dice.below(6) } else { time },
    )

    expect_model_findings([ordinary, slow], length_of(ordinary), ["a"])
  }
}

// The budget is 100, and the library is `json` and `pcall`.
fn library_verdict(slow: Str, ordinary: Str) -> Text {
  findings([ordinary, slow], 100, ["json", "pcall"])[0].verdict
}

test "a caller whose total barely grew isn't blamed for a library function" {
  // `save` only hands its usual work to `json`.
  expect library_verdict("save( json( 60 ) ) 30 json( 20 )", "save( 60 ) 30") == "json +80"
  expect library_verdict("save( json( 60 ) ) 30 hud( json( 20 ) )", "save( 60 ) 30") == "hud +20"
  expect library_verdict("save( json( 61 ) ) 30 hud( json( 20 ) )", "save( 60 ) 30") == "hud +20"
}

test "a library function keeps the blame if it grew too little for each caller" {
  slow = "a( json( 20 ) ) b( json( 20 ) ) c( json( 21 ) ) d( json( 20 ) ) e( json( 20 ) ) 99"
  expect library_verdict(slow, "99") == "json +101"
  expect library_verdict("hud( 1 json( 10 ) ) json( 100 )", "hud( json( 10 ) )") == "json +100"
}

test "a caller isn't preferred for its other work, even in the library" {
  slow = "hud( 20 pcall( 20 ) json( 40 ) ) save( json( 50 ) )"
  expect library_verdict(slow, "1") == "save +50"
}

test "a new caller of the usual work can be blamed, if that work also grew elsewhere" {
  slow = "update( retry( ai( 50 ) physics( 50 ) ) ) spawn( ai( 40 ) physics( 40 ) )"
  expect verdict(slow, "update( ai( 50 ) physics( 50 ) )") == "retry +100"
  expect library_verdict(
    "run( json( 80 ) ) save( json( 70 ) )",
    "walk( json( 80 ) ) save( json( 10 ) )",
  ) == "run +80"
}

test "a scene's only frame has no culprit" {
  expect findings(["a( 10 )", "loading: a( 10 ) load( 900 )"], 100)[0].verdict == "nobody"
}

test "a steady slowdown has no culprit unless over a twentieth of the frames are within the budget" {
  (fast, slow) = ("ai( 10 )"[..], "ai( 200 )"[..])
  expect findings(List.filled(5, fast) + List.filled(95, slow), 100)[0].verdict == "nobody"
  expect findings(List.filled(6, fast) + List.filled(94, slow), 100)[0].verdict == "ai +190"
}

test "a wait for the display that's recorded as a call can take the blame" {
  expect verdict("update( 70 gc( 35 ) ) vsync( 95 )", "update( 70 ) vsync( 30 )") == "vsync +65"
}
