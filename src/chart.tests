// pictures.tests has more, on the pictures of made-up frames.
import random
import ./drawing { plot_left, plot_width }
import ./helpers { Step, play, sketch }
import ./svg_reader {
  attribute, bar_centers, content, describe, hidden_bars, is_near, labels, number, shapes, tooltip,
}

pub fn chart_of(frames: [Str], budget: Int, skip: Str = "") -> Text {
  recorded = sketch(frames)
  var skipped = Set<SceneId>()
  if recorded.scenes().get(skip) is some(scene) { skipped.add(scene) }
  draw(recorded, Analysis.new(recorded.frames, budget, skipped))
}

// The typical slow frame here lasts 1,040 microseconds, so a pixel stands for one.
fn three_stutters() -> Text {
  chart_of(
    [
      "a( 300 ) 40",
      "a( 300 gc( 900 ) ) 40",
      "a( 100 gc( 694 t( 2 ) 1 t( 2 ) 1 ) 200 ) 40",
      "a( 290 ) 40",
      "a( 300 gc( 500 ) ) 40",
      "a( 310 ) 40",
    ],
    500,
  )
}

fn with_loading(length: Int) -> Text {
  chart_of(["play: 50", "load: {length}", "{length}", "play: gc( 200 )"], 100, skip: "load")
}

// The overview

test "each frame has a bar, whose height is to scale with the budget line" {
  svg = chart_of(["a( 50 )", "a( 200 )", "a( 100 )", "a( 50 ) b( 100 )", "a( 50 )"], 100)
  [first, second] = shapes(svg, "slow") else panic("two frames are slow")
  bottom = number(first, "y") + number(first, "height")
  budget_height = bottom - number(shapes(svg, "budget")[0], "y1")
  expect is_near(number(first, "height"), budget_height * 2.0)
  expect is_near(number(second, "height"), budget_height * 1.5)
  expect is_near(number(second, "x") - number(first, "x"), plot_width * 2.0 / 5.0)
  expect attribute(first, "fill") != attribute(second, "fill")

  path = attribute(shapes(svg, "fast")[0], "d")
  tops = path.split('M').filter_map(bar => bar.cut('V').1?.cut('H').0.to_float())
  expect tops.map(top => (bottom - top) / budget_height) == [0.5, 1.0, 0.5]
}

test "a shorter bar is drawn in front of a taller one, whatever their groups" {
  svg = chart_of(["1", "a( 150 )", "a( 300 )", "b( 200 )"], 100)
  expect shapes(svg, "slow").map(shape => tooltip(shape).cut(':').0)
    == ["frame 3", "frame 4", "frame 2"]
}

test "a bar that runs off the chart is marked" {
  expect shapes(chart_of(["a( 50 )", "a( 400 )"], 100), "clipped").is_empty()

  svg = chart_of(["a( 50 )", "a( 401 )"], 100)
  expect shapes(svg, "clipped").size == 1 and svg.contains("The longest is 0.401 ms.")
}

// Scenes

test "a strip shows each stretch of frames in one scene, with the name where it fits" {
  svg = chart_of(
    List.filled(25, "1"[..]) + ["<boss>: 1"] + List.filled(26, "(no scene): 1"[..]),
    100,
  )
  expect shapes(svg, "scene").map(shape => describe(shape)) == [
    "(no scene): frames 1 to 25 at 0 for 500",
    "&lt;boss&gt;: frame 26 at 500 for 20",
    "(no scene): frames 27 to 52 at 520 for 520",
  ]
  expect labels(svg) == ["(no scene)", "(no scene)"]
}

test "each bar is above one stretch of the strip, which has its scene" (seed: u64) {
  var rng = random.new(seed)
  scenes = List.filled_by(rng.between(1, 40), _ => ["a", "b", "c"][rng.below(3)][..])
  outlines = scenes.map(scene => "{scene}: {rng.below(200)}")
  svg = chart_of(outlines.map(each => each[..]), 100)
  stretches = shapes(svg, "scene")
  var visited = copy scenes
  visited.dedup()
  expect stretches.size == visited.size

  below = bar_centers(svg).map(center => {
    stretches
      .filter(shape => 0.0 < center - number(shape, "x") < number(shape, "width"))
      .map(shape => tooltip(shape).cut(':').0)
      .join(" ")
  })

  expect below == scenes.map(scene => copy scene)
}

test "a skipped stretch keeps its place, and is marked and has no bars" {
  svg = with_loading(10)
  expect shapes(svg, "scene").map(shape => describe(shape)) == [
    "play: frame 1 at 0 for 260",
    "load (skipped): frames 2 to 3 at 260 for 520",
    "play: frame 4 at 780 for 260",
  ]
  expect shapes(svg, "hatching").map(shape => describe(shape)) == [" at 260 for 520"]
  expect labels(svg)[..3] == ["play", "load (skipped)", "play"]
  expect bar_centers(svg) == [plot_left + 130.0, plot_left + 910.0]
}

test "how long a skipped frame took changes nothing in the chart" {
  expect with_loading(each(0, 300, 900_000)) == with_loading(10)

  svg = chart_of(["play: 50", "500", "load: 900"], 100, skip: "load")
  expect svg.contains("The longest is 0.500 ms.")
}

test "a chart doesn't mention scenes if every frame is in `(no scene)`" {
  svg = chart_of(["menu: 1", "gc( 200 )"], 100)
  expect shapes(svg, "scene").size == 1
  expect not chart_of(["(no scene): 1", "gc( 200 )"], 100).contains("scene")
}

test "the ordinary frame below an example is the median one of the example's scene" {
  svg = chart_of(
    ["menu: 1", "2", "3", "4", "cave: 70", "50", "50 gc( 90 )", "menu: 5", "cave: 60"],
    100,
  )
  expect shapes(svg, "tick").map(tick => content(tick)).filter(label => label.starts_with("frame "))
    == ["frame 7", "frame 9"]
}

test "an example names its scene, and says if its ordinary frames are the fastest tenth" {
  svg = chart_of(["cave: 1", "gc( 900 )", "{"W".repeat(200)}: 200", "200 save( 200 )"], 100)
  expect content(shapes(svg, "note")[0])
    == "Each frame is compared with the ordinary frames of its own scene."

  shortened = "Its scene is {"W".repeat(92)}…, whose ordinary frames are the fastest tenth."
  expect labels(svg).filter(label => label.starts_with("Its scene"))
    == ["Its scene is cave.", shortened, shortened]
}

// Examples

test "a group's typical frame is drawn in time order, above an ordinary one at the same scale" {
  svg = three_stutters()
  expect svg.contains(">frame 3</text>") and svg.contains(">frame 1</text>")

  calls = shapes(svg, "call")
  expect calls.map(shape => describe(shape)) == [
    "a: 1.000 ms (0.300 ms of its own) at 0 for 1000",
    "gc: 0.700 ms (0.696 ms of its own) at 100 for 700",
    "a: 0.300 ms (0.300 ms of its own) at 0 for 300",
  ]
  expect number(calls[0], "y") < number(calls[1], "y") < number(calls[2], "y")
  expect shapes(svg, "culprit") == [calls[1]]
  expect shapes(svg, "idle").map(shape => describe(shape))
    == ["idle: 0.040 ms at 1000 for 40", "idle: 0.040 ms at 300 for 40"]
  expect number(shapes(svg, "budget")[1], "x1") == plot_left + 500.0
}

test "idle time is highlighted when it's the culprit" {
  svg = chart_of(["a( 50 )", "a( 50 ) 150"], 100)
  expect attribute(shapes(svg, "idle")[0], "fill") == attribute(shapes(svg, "slow")[0], "fill")
}

test "any frames can be drawn, with every call inside the plot" (
  plays: List<List<Step>>,
  budget: u8,
) {
  frames = [play([])] + plays.map(steps => play(steps))
  recorded = Recording { names: ["a", "b", "c"], frames, is_cut_short: false, never_exited: [] }
  svg = draw(recorded, Analysis.new(frames, Int(budget) + 1))
  expect shapes(svg, "slow").size == frames.count(each => each.duration > Int(budget) + 1)
  for shape in shapes(svg, "call") {
    expect number(shape, "x") >= plot_left
    expect number(shape, "x") + number(shape, "width") <= plot_right + 0.011
  }
}

test "the longest frame and the extreme budgets can be drawn" {
  svg = chart_of(["a( 999999999999999999 )"], each(1, 999_999_999_999_999_998))
  expect shapes(svg, "call").map(shape => number(shape, "width")) == [plot_width, plot_width]
}

// Merged blocks

test "thin calls are drawn as a hatched block that's as wide as their total" {
  svg = three_stutters()
  expect shapes(svg, "merged").map(shape => describe(shape))
    == ["2× t: 0.004 ms (2 thin calls merged) at 794 for 4"]
  expect shapes(svg, "hatching").map(shape => describe(shape)) == [" at 794 for 4"]
  expect number(shapes(svg, "spread")[0], "x2") == plot_left + 799.0
}

test "a block that's widened to a pixel isn't hidden by what comes next" {
  slow = each(
    "input( 2 ) load( 20000 )",
    "input( 2 ) 20000",
    "update( 10000 log( 2 ) ) render( clear( 2 ) 10000 )",
  )

  expect hidden_bars(chart_of(["1", slow], 100)) == []
}

test "a block of several functions is named for the costliest" {
  svg = chart_of(["1", "a( 1 ) b( 2 ) a( 1 ) b( 2 ) a( 1 ) c( 1000 )"], 100)
  expect tooltip(shapes(svg, "merged")[0]) == "2× b + 3 more: 0.007 ms (5 thin calls merged)"
}

test "a block shows only its own calls of the culprit, even inside a long one" {
  svg = chart_of(["1", "gc( 1030 t( 2 ) gc( 1 gc( 1 ) ) t( gc( 1 ) 1 ) 4 )"], 100)
  expect shapes(svg, "merged").map(shape => describe(shape))
    == ["2× t + 1 more: 0.006 ms (5 thin calls merged); gc 0.003 ms at 1030 for 6"]
  expect shapes(svg, "share").map(shape => describe(shape)) == [" at 1030 for 3"]
}

test "a call of the culprit that takes no time still gets a pixel" {
  svg = chart_of(["a( 2 gc( ) )", "gc( 1040 )"], 100)
  expect tooltip(shapes(svg, "merged")[0]).ends_with("; gc 0.000 ms")
  expect shapes(svg, "share").map(shape => describe(shape)) == [" at 0 for 1"]
}

// Names

test "a name can't add markup" {
  svg = chart_of(["1", "<script>&\u{1}\u{ffff}( 200 )"], 100)
  expect svg.contains("&lt;script&gt;&amp;\u{fffd}\u{fffd}") and not svg.contains("<script")
}

test "a long name is shortened in a heading" {
  svg = chart_of(["1", "{"W".repeat(200)}( 200 )"], 100)
  expect shapes(svg, "heading")[0].ends_with(">1. {"W".repeat(68)}…</text>")
}
