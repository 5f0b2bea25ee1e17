import random { Rng }
import ./drawing { Rect, plot_left, plot_width }
import ./frame { Call, Frame }
import ./helpers { Step, play, sketch }

fn chart_of(frames: [Str], budget: Int, skip: Str = "") -> Text {
  recorded = sketch(frames)
  var skipped = Set<SceneId>()
  if recorded.scenes().get(skip) is some(scene) { skipped.add(scene) }
  draw(recorded, Analysis.new(recorded.frames, budget, skipped))
}

// Returns the shapes that have this class. Each is on a line of its own.
fn shapes(svg: Str, class: Str) -> List<Str> {
  svg.lines().filter(line => attribute(line, "class").words().has(class))
}

fn attribute(shape: Str, name: Str) -> Str {
  rest = shape.cut_text(" {name}=").1 else return ""
  rest[1..].cut(rest[0]).0
}

fn number(shape: Str, name: Str) -> F64 {
  attribute(shape, name).to_float() else panic("the attribute is a number")
}

// Coordinates are rounded to a hundredth of a pixel.
fn is_near(a: F64, b: F64) -> Bool { (a - b).abs() <= 0.021 }

test "each frame has a bar, whose height is to scale with the budget line" {
  svg = chart_of(["a( 50 )", "a( 200 )", "a( 100 )", "a( 50 ) b( 100 )", "a( 50 )"], 100)
  [first, second] = shapes(svg, "slow") else panic("two frames are slow")
  bottom = number(first, "y") + number(first, "height")
  budget_height = bottom - number(shapes(svg, "budget")[0], "y1")
  expect is_near(number(first, "height"), budget_height * 2.0)
  expect is_near(number(second, "height"), budget_height * 1.5)
  expect is_near(number(second, "x") - number(first, "x"), plot_width * 2.0 / 5.0)
  expect attribute(first, "fill") != attribute(second, "fill")

  outline = attribute(shapes(svg, "fast")[0], "d")
  tops = outline.split('M').filter_map(bar => bar.cut('V').1?.cut('H').0.to_float())
  expect tops.map(top => (bottom - top) / budget_height) == [0.5, 1.0, 0.5]
}

test "a shorter bar is drawn in front of a taller one, whatever their groups" {
  svg = chart_of(["1", "a( 150 )", "a( 300 )", "b( 200 )"], 100)
  expect shapes(svg, "slow").map(shape => tooltip(shape).cut(':').0)
    == ["frame 3", "frame 4", "frame 2"]
}

test "a bar that runs off the chart is marked" {
  expect shapes(chart_of(["a( 50 )", "a( 400 )"], 100), "clipped").is_empty()

  svg = chart_of(["a( 50 )", "a( 401 )"], 100)
  expect shapes(svg, "clipped").size == 1 and svg.contains("The longest is 0.401 ms.")
}

test "a name can't add markup" {
  svg = chart_of(["1", "<script>&\u{1}\u{ffff}( 200 )"], 100)
  expect svg.contains("&lt;script&gt;&amp;\u{fffd}\u{fffd}") and not svg.contains("<script")
}

fn tooltip(shape: Str) -> Str { shape.cut_text("<title>").1?.cut('<').0 else "" }

// Shows a shape as its tooltip, and then its left edge and width in pixels.
fn outline(shape: Str) -> Text {
  "{tooltip(shape)} at {number(shape, "x") - plot_left} for {number(shape, "width")}"
}

// The typical slow frame here lasts 1,040 microseconds, so a pixel stands for one.
fn three_stutters() -> Text {
  chart_of(
    [
      "a( 300 ) 40",
      "a( 300 gc( 900 ) ) 40",
      "a( 100 gc( 694 t( 2 ) 1 t( 2 ) 1 ) 200 ) 40",
      "a( 290 ) 40",
      "a( 300 gc( 500 ) ) 40",
      "a( 310 ) 40",
    ],
    500,
  )
}

test "a group's typical frame is drawn in time order, above an ordinary one at the same scale" {
  svg = three_stutters()
  expect svg.contains(">frame 3</text>") and svg.contains(">frame 1</text>")

  calls = shapes(svg, "call")
  expect calls.map(shape => outline(shape)) == [
    "a: 1.000 ms (0.300 ms of its own) at 0 for 1000",
    "gc: 0.700 ms (0.696 ms of its own) at 100 for 700",
    "a: 0.300 ms (0.300 ms of its own) at 0 for 300",
  ]
  expect number(calls[0], "y") < number(calls[1], "y") < number(calls[2], "y")
  expect shapes(svg, "culprit") == [calls[1]]
  expect shapes(svg, "idle").map(shape => outline(shape))
    == ["idle: 0.040 ms at 1000 for 40", "idle: 0.040 ms at 300 for 40"]
  expect number(shapes(svg, "budget")[1], "x1") == plot_left + 500.0
}

test "the ordinary frame below an example is the median one of the example's scene" {
  svg = chart_of(
    ["menu: 1", "2", "3", "4", "cave: 70", "50", "50 gc( 90 )", "menu: 5", "cave: 60"],
    100,
  )
  expect shapes(svg, "tick").map(tick => content(tick)).filter(label => label.starts_with("frame "))
    == ["frame 7", "frame 9"]
}

fn labels(svg: Str) -> List<Str> { shapes(svg, "label").map(label => content(label)) }

test "an example names its scene, and says if its ordinary frames are the fastest tenth" {
  svg = chart_of(["cave: 1", "gc( 900 )", "{"W".repeat(200)}: 200", "200 save( 200 )"], 100)
  expect content(shapes(svg, "note")[0])
    == "Each frame is compared with the ordinary frames of its own scene."

  shortened = "Its scene is {"W".repeat(92)}…, whose ordinary frames are the fastest tenth."
  expect labels(svg).filter(label => label.starts_with("Its scene"))
    == ["Its scene is cave.", shortened, shortened]
}

test "a strip shows each stretch of frames in one scene, with the name where it fits" {
  svg = chart_of(
    List.filled(25, "1"[..]) + ["<boss>: 1"] + List.filled(26, "(no scene): 1"[..]),
    100,
  )
  expect shapes(svg, "scene").map(shape => outline(shape)) == [
    "(no scene): frames 1 to 25 at 0 for 500",
    "&lt;boss&gt;: frame 26 at 500 for 20",
    "(no scene): frames 27 to 52 at 520 for 520",
  ]
  expect labels(svg) == ["(no scene)", "(no scene)"]
}

fn with_loading(length: Int) -> Text {
  chart_of(["play: 50", "load: {length}", "{length}", "play: gc( 200 )"], 100, skip: "load")
}

test "a skipped stretch keeps its place, and is marked and has no bars" {
  svg = with_loading(10)
  expect shapes(svg, "scene").map(shape => outline(shape)) == [
    "play: frame 1 at 0 for 260",
    "load (skipped): frames 2 to 3 at 260 for 520",
    "play: frame 4 at 780 for 260",
  ]
  expect shapes(svg, "hatching").map(shape => outline(shape)) == [" at 260 for 520"]
  expect labels(svg)[..3] == ["play", "load (skipped)", "play"]
  expect bar_centers(svg) == [plot_left + 130.0, plot_left + 910.0]
}

test "how long a skipped frame took changes nothing in the chart" {
  expect with_loading(each(0, 300, 900_000)) == with_loading(10)

  svg = chart_of(["play: 50", "500", "load: 900"], 100, skip: "load")
  expect svg.contains("The longest is 0.500 ms.")
}

test "a chart doesn't mention scenes if every frame is in `(no scene)`" {
  svg = chart_of(["menu: 1", "gc( 200 )"], 100)
  expect shapes(svg, "scene").size == 1
  expect not chart_of(["(no scene): 1", "gc( 200 )"], 100).contains("scene")
}

test "thin calls are drawn as a hatched block that's as wide as their total" {
  svg = three_stutters()
  expect shapes(svg, "merged").map(shape => outline(shape))
    == ["2× t: 0.004 ms (2 thin calls merged) at 794 for 4"]
  expect shapes(svg, "hatching").map(shape => outline(shape)) == [" at 794 for 4"]
  expect number(shapes(svg, "spread")[0], "x2") == plot_left + 799.0
}

fn area_of(bar: Str) -> Rect {
  Rect {
    x: number(bar, "x"),
    y: number(bar, "y"),
    width: number(bar, "width"),
    height: number(bar, "height"),
  }
}

// Returns how many pixels of width two bars share.
fn overlap(a: Rect, b: Rect) -> F64 {
  if a.y != b.y { return 0.0 }
  max(min(a.x + a.width, b.x + b.width) - max(a.x, b.x), 0.0)
}

// Returns the merged blocks that are painted over, and the other bars that have no pixel left.
// Rounding can make two bars that only touch overlap by a little.
fn hidden_bars(svg: Str) -> List<Text> {
  bars =
    svg.lines().filter(line => attribute(line, "class").cut(' ').0 is "call" | "merged" | "idle")
  areas = bars.map(bar => area_of(bar))
  var hidden = List<Text>()
  for at, area in areas {
    spare = if attribute(bars[at], "class").starts_with("merged") { 0.0 } else { area.width - 1.0 }
    if areas[at + 1..].sum(later => overlap(area, later)) > spare + 0.05 {
      hidden.push(outline(bars[at]))
    }
  }

  hidden
}

test "a block that's widened to a pixel isn't hidden by what comes next" {
  slow = each(
    "input( 2 ) load( 20000 )",
    "input( 2 ) 20000",
    "update( 10000 log( 2 ) ) render( clear( 2 ) 10000 )",
  )

  expect hidden_bars(chart_of(["1", slow], 100)) == []
}

test "a block of several functions is named for the costliest" {
  svg = chart_of(["1", "a( 1 ) b( 2 ) a( 1 ) b( 2 ) a( 1 ) c( 1000 )"], 100)
  expect tooltip(shapes(svg, "merged")[0]) == "2× b + 3 more: 0.007 ms (5 thin calls merged)"
}

test "a block shows only its own calls of the culprit, even inside a long one" {
  svg = chart_of(["1", "gc( 1030 t( 2 ) gc( 1 gc( 1 ) ) t( gc( 1 ) 1 ) 4 )"], 100)
  expect shapes(svg, "merged").map(shape => outline(shape))
    == ["2× t + 1 more: 0.006 ms (5 thin calls merged); gc 0.003 ms at 1030 for 6"]
  expect shapes(svg, "share").map(shape => outline(shape)) == [" at 1030 for 3"]
}

test "a call of the culprit that takes no time still gets a pixel" {
  svg = chart_of(["a( 2 gc( ) )", "gc( 1040 )"], 100)
  expect tooltip(shapes(svg, "merged")[0]).ends_with("; gc 0.000 ms")
  expect shapes(svg, "share").map(shape => outline(shape)) == [" at 0 for 1"]
}

test "idle time is highlighted when it's the culprit" {
  svg = chart_of(["a( 50 )", "a( 50 ) 150"], 100)
  expect attribute(shapes(svg, "idle")[0], "fill") == attribute(shapes(svg, "slow")[0], "fill")
}

test "any frames can be drawn, with every call inside the plot" (
  plays: List<List<Step>>,
  budget: u8,
) {
  frames = [play([])] + plays.map(steps => play(steps))
  recorded = Recording { names: ["a", "b", "c"], frames, is_cut_short: false, never_exited: [] }
  svg = draw(recorded, Analysis.new(frames, Int(budget) + 1))
  expect shapes(svg, "slow").size == frames.count(each => each.duration > Int(budget) + 1)
  for shape in shapes(svg, "call") {
    expect number(shape, "x") >= plot_left
    expect number(shape, "x") + number(shape, "width") <= plot_right + 0.011
  }
}

test "the longest frame and the extreme budgets can be drawn" {
  svg = chart_of(["a( 999999999999999999 )"], each(1, 999_999_999_999_999_998))
  expect shapes(svg, "call").map(shape => number(shape, "width")) == [plot_width, plot_width]
}

test "a long name is shortened in a heading" {
  svg = chart_of(["1", "{"W".repeat(200)}( 200 )"], 100)
  expect shapes(svg, "heading")[0].ends_with(">1. {"W".repeat(68)}…</text>")
}

// Sketches a frame whose calls come in bursts of tiny ones, between others of any length.
fn make_up_frame(edit rng: Rng) -> Text {
  var outline = "", depth = 0, calls_left = rng.below(25)
  longest = rng.between(1, 900)
  while calls_left > 0 or depth > 0 {
    outline.add("{rng.below(if rng.chance(0.2) { longest } else { 3 })} ")
    if depth == 0 or (calls_left > 0 and rng.chance(0.45)) {
      outline.add("{["a", "b", "c"][rng.below(3)]}( ")
      depth += 1
      calls_left -= 1
    } else {
      outline.add(") ")
      depth -= 1
    }
  }

  "{outline}{rng.below(longest)}"
}

// Returns what stands between a shape's tags.
fn content(shape: Str) -> Str { shape.cut('>').1?.cut('<').0 else "" }

// Reads a time such as "1,234.500 ms" or "2.5 ms".
fn micros_in(text: Str) -> Int {
  millis = text.trim_suffix(" ms").replace(",", "").to_float() else panic("it's a time")
  (millis * 1000.0).round().to_int() else panic("it's a time")
}

// One frame's part of the SVG, with the time that the plot's whole width has to stand for.
type Picture { svg: Str, span: Int }

fn Picture.pixels(self, micros: Int) -> F64 { 1040.0 * F64(micros) / F64(@span) }
fn Picture.is_thin(self, micros: Int) -> Bool { micros * 1040 < @span * 3 }

fn Picture.is_at(self, shape: Str, name: Str, micros: Int) -> Bool {
  is_near(number(shape, name), plot_left + @pixels(micros))
}

fn Picture.shows(self, shape: Str, start: Int, length: Int) -> Bool {
  @is_at(shape, "x", start) and is_near(number(shape, "width"), max(@pixels(length), 1.0))
}

// Returns the position of the frame that the picture is labeled with.
fn Picture.frame_at(self) -> Int {
  (content(shapes(@svg, "tick")[0]).trim_prefix("frame ").to_int() else panic("it's numbered")) - 1
}

// Returns the start and the end of each stretch of time in which none of the calls ran.
fn gaps(calls: [Call], from: Int, to: Int) -> List<(Int, Int)> {
  var found = List<(Int, Int)>(), busy_until = from
  for call in calls {
    if call.start > busy_until { found.push((busy_until, call.start)) }
    busy_until = max(busy_until, call.end)
  }

  if to > busy_until { found.push((busy_until, to)) }
  found
}

fn Picture.expect_merged(self, bar: Str, hatching: Str, spread: Str, calls: [Call], limit: Int) {
  (start, end) = (calls[0].start, calls.map(call => Int(call.end)).max() else 0)
  total = end - start - gaps(calls, start, end).sum(((from, to)) => to - from)
  expect calls.all(call => @is_thin(call.end - call.start))
  expect tooltip(bar).contains(": {ms(total)} (")

  // A block that starts in the last pixel before `limit` fills that pixel.
  x = plot_left + min(@pixels(start), @pixels(limit) - 1.0)
  for shape in [bar, hatching] {
    expect is_near(number(shape, "x"), x)
    expect is_near(number(shape, "width"), max(@pixels(total), 1.0))
  }

  expect number(hatching, "y") == number(bar, "y")
  expect is_near(number(spread, "x1"), x)
  expect is_near(number(spread, "x2") - number(spread, "x1"), max(@pixels(end - start), 1.0))
}

// Expects the bars to stand for all of the frame's calls, with those of each kind in order.
fn Picture.expect_calls(self, frame: Frame, names: [Text]) {
  (bars, blocks) = (shapes(@svg, "call"), shapes(@svg, "merged"))
  (hatchings, spreads) = (shapes(@svg, "hatching"), shapes(@svg, "spread"))
  var next = 0, wide = 0, merged = 0, top: F64? = none
  while next < frame.calls.size {
    call = frame.calls[next]
    length = call.end - call.start
    bar = if @is_thin(length) { blocks[merged] } else { bars[wide] }
    if top is none { top = number(bar, "y") }
    expect top == number(bar, "y") - 21.0 * F64(call.depth)
    if @is_thin(length) {
      count = tooltip(bar).cut('(').1?.cut(' ').0.to_int() else panic("it has a count")
      limit = frame.calls[..next].last_where(caller => caller.depth < call.depth)?.end else @span
      @expect_merged(
        bar,
        hatchings[merged],
        spreads[merged],
        frame.calls[next..next + count],
        limit,
      )
      next += count
      merged += 1
    } else {
      expect @shows(bar, call.start, length)
      expect tooltip(bar) == "{names[call.function]}: {ms(length)} ({ms(call.own)} of its own)"
      next += 1
      wide += 1
    }
  }

  expect wide == bars.size and merged == blocks.size and merged == hatchings.size
}

fn Picture.expect_idle(self, frame: Frame) {
  bars = shapes(@svg, "idle")
  wide = gaps(frame.calls, 0, frame.duration).filter(((from, to)) => not @is_thin(to - from))
  expect bars.map(bar => copy tooltip(bar)) == wide.map(((from, to)) => "idle: {ms(to - from)}")
  for at, (from, to) in wide { expect @shows(bars[at], from, to - from) }
}

test "every call and merged total is drawn, and both frames are at the ruler's scale" (seed: u64) {
  var rng = random.new(seed)
  outlines = List.filled_by(rng.between(2, 7), _ => make_up_frame(edit rng))
  recorded = sketch(outlines.map(each => each[..]))
  budget = max(recorded.frames[0].duration - rng.below(2), 1)
  found = Analysis.new(recorded.frames, budget)
  sections = draw(recorded, found).split_text("<text class='heading'").list()[1..]
  expect sections.size == found.groups.size

  for at, section in sections {
    (ruler, some(both)) = section.cut_text(">slow</text>") else panic("a slow frame is drawn")
    (upper, some(lower)) = both.cut_text(">ordinary</text>") else panic("another is below it")
    example = found.groups[at].example().at
    ordinary = found.baseline_for(recorded.frames[example]).example()
    span = max(recorded.frames[example].duration, recorded.frames[ordinary].duration)
    for (svg, frame_at) in [(upper, example), (lower, ordinary)] {
      picture = Picture { svg, span }
      expect picture.frame_at() == frame_at
      picture.expect_calls(recorded.frames[frame_at], recorded.names)
      picture.expect_idle(recorded.frames[frame_at])
    }

    whole = Picture { svg: section, span }
    ticks = shapes(ruler, "tick").filter(tick => content(tick).ends_with(" ms"))
    expect ticks.size >= 2 and ticks.all(tick => whole.is_at(tick, "x", micros_in(content(tick))))
    expect whole.is_at(shapes(lower, "budget")[0], "x1", budget)
  }
}

test "no bar is hidden by another, in any picture" (seed: u64) {
  var rng = random.new(seed)
  outlines = List.filled_by(rng.between(2, 7), _ => make_up_frame(edit rng))
  svg = chart_of(outlines.map(each => each[..]), rng.between(1, 500))
  expect (outlines, hidden_bars(svg)) == (outlines, [])
}

// Returns the middle of each frame's bar, from left to right.
fn bar_centers(svg: Str) -> List<F64> {
  slow = shapes(svg, "slow").map(bar => number(bar, "x") + number(bar, "width") / 2.0)
  fast = attribute(shapes(svg, "fast")[0], "d").split('M').filter_map(bar => {
    (try bar.cut(' ').0.to_float() + try bar.cut('H').1?.cut('V').0.to_float()) / 2.0
  })

  (slow + fast).sorted_by(center => center)
}

test "each bar is above one stretch of the strip, which has its scene" (seed: u64) {
  var rng = random.new(seed)
  scenes = List.filled_by(rng.between(1, 40), _ => ["a", "b", "c"][rng.below(3)][..])
  outlines = scenes.map(scene => "{scene}: {rng.below(200)}")
  svg = chart_of(outlines.map(each => each[..]), 100)
  stretches = shapes(svg, "scene")
  var visited = copy scenes
  visited.dedup()
  expect stretches.size == visited.size

  below = bar_centers(svg).map(center => {
    stretches
      .filter(shape => 0.0 < center - number(shape, "x") < number(shape, "width"))
      .map(shape => tooltip(shape).cut(':').0)
      .join(" ")
  })

  expect below == scenes.map(scene => copy scene)
}

// Returns the shapes that paint a merged block, from the back to the front.
fn layers_of(block: Str, svg: Str) -> List<Str> {
  svg.lines().filter(line => {
    line.starts_with("<rect")
      and ["x", "y"].all(name => attribute(line, name) == attribute(block, name))
      and attribute(line, "class").cut(' ').0 is not "call" | "idle"
  })
}

// Expects each merged block to show just the time for which the culprit's calls in it ran.
fn Picture.expect_culprit(self, frame: Frame, culprit: Int, name: Str, color: Str) {
  var next = 0
  for block in shapes(@svg, "merged") {
    while not @is_thin(frame.calls[next].duration()) { next += 1 }
    count = tooltip(block).cut('(').1?.cut(' ').0.to_int() else panic("it has a count")
    (earlier, members) = (frame.calls[..next], frame.calls[next..next + count])
    next += count

    // A block is only tinted as something that the culprit called.
    is_callee = members.any(call => call.own > 0) and earlier.any(call => {
      call.function == culprit and members.all(each => each.end <= call.end)
    })

    expect (attribute(block, "fill") == color) == is_callee
    expect attribute(block, "class").ends_with("callee") == is_callee

    layers = layers_of(block, @svg)
    held = members.filter(call => call.function == culprit)
    if held.is_empty() {
      expect tooltip(block).ends_with("merged)") and layers.size == 2
      continue
    }

    time = frame.duration - gaps(held, 0, frame.duration).sum(((from, to)) => to - from)
    expect tooltip(block).ends_with("merged); {name} {ms(time)}")
    expect layers.map(layer => attribute(layer, "class").cut(' ').0)
      == ["merged", "share", "hatching"]
    expect attribute(layers[1], "fill") == color
    expect is_near(number(layers[1], "width"), max(@pixels(time), 1.0))
    expect number(layers[1], "height") == number(block, "height")
  }
}

test "a picture that holds a call of its culprit shows its color, for as long as it ran" (
  seed: u64,
) {
  var rng = random.new(seed)
  outlines = List.filled_by(rng.between(2, 7), _ => make_up_frame(edit rng))
  recorded = sketch(outlines.map(each => each[..]))
  found = Analysis.new(recorded.frames, max(recorded.frames[0].duration, 1))
  for at, section in draw(recorded, found).split_text("<text class='heading'").list()[1..] {
    some(:function(culprit)) = found.groups[at].cause else continue
    color = drawing.group_color(at)
    (upper, some(lower)) = (section.cut_text(">slow<").1 else "").cut_text(">ordinary<")
      else panic("two frames are drawn")
    example = recorded.frames[found.groups[at].example().at]
    ordinary = recorded.frames[found.baseline_for(example).example()]
    for (svg, frame) in [(upper, example), (lower, ordinary)] {
      colored = shapes(svg, "culprit") + shapes(svg, "share")
      expect colored.any(shape => attribute(shape, "fill") == color)
        == frame.calls.any(call => call.function == culprit)

      picture = Picture { svg, span: max(example.duration, ordinary.duration) }
      picture.expect_culprit(frame, culprit, recorded.names[culprit], color)
    }
  }
}
