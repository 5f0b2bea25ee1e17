// Charts made-up recordings, and checks each picture of a frame against that frame's calls.
import random { Rng }
import ./analysis { Analysis }
import ./chart { chart_of, draw }
import ./drawing { plot_left }
import ./frame { Call, Frame }
import ./helpers { sketch }
import ./svg_reader {
  attribute, content, hidden_bars, is_near, layers_of, micros_in, number, shapes, tooltip,
}
import ./wording { ms }

// Sketches a frame whose calls come in bursts of tiny ones, between others of any length.
fn make_up_frame(edit rng: Rng) -> Text {
  var outline = "", depth = 0, calls_left = rng.below(25)
  longest = rng.between(1, 900)
  while calls_left > 0 or depth > 0 {
    outline.add("{rng.below(if rng.chance(0.2) { longest } else { 3 })} ")
    if depth == 0 or (calls_left > 0 and rng.chance(0.45)) {
      outline.add("{["a", "b", "c"][rng.below(3)]}( ")
      depth += 1
      calls_left -= 1
    } else {
      outline.add(") ")
      depth -= 1
    }
  }

  "{outline}{rng.below(longest)}"
}

// Returns the start and the end of each stretch of time in which none of the calls ran.
fn gaps(calls: [Call], from: Int, to: Int) -> List<(Int, Int)> {
  var found = List<(Int, Int)>(), busy_until = from
  for call in calls {
    if call.start > busy_until { found.push((busy_until, call.start)) }
    busy_until = max(busy_until, call.end)
  }

  if to > busy_until { found.push((busy_until, to)) }
  found
}

// One frame's part of the SVG, with the time that the plot's whole width has to stand for.
type Picture { svg: Str, span: Int }

fn Picture.pixels(self, micros: Int) -> F64 { 1040.0 * F64(micros) / F64(@span) }

fn Picture.is_thin(self, micros: Int) -> Bool { micros * 1040 < @span * 3 }

fn Picture.is_at(self, shape: Str, name: Str, micros: Int) -> Bool {
  is_near(number(shape, name), plot_left + @pixels(micros))
}

fn Picture.shows(self, shape: Str, start: Int, length: Int) -> Bool {
  @is_at(shape, "x", start) and is_near(number(shape, "width"), max(@pixels(length), 1.0))
}

// Returns the position of the frame that the picture is labeled with.
fn Picture.frame_at(self) -> Int {
  (content(shapes(@svg, "tick")[0]).trim_prefix("frame ").to_int() else panic("it's numbered")) - 1
}

fn Picture.expect_merged(self, bar: Str, hatching: Str, spread: Str, calls: [Call], limit: Int) {
  (start, end) = (calls[0].start, calls.map(call => Int(call.end)).max() else 0)
  total = end - start - gaps(calls, start, end).sum(((from, to)) => to - from)
  expect calls.all(call => @is_thin(call.end - call.start))
  expect tooltip(bar).contains(": {ms(total)} (")

  // A block that starts in the last pixel before `limit` fills that pixel.
  x = plot_left + min(@pixels(start), @pixels(limit) - 1.0)
  for shape in [bar, hatching] {
    expect is_near(number(shape, "x"), x)
    expect is_near(number(shape, "width"), max(@pixels(total), 1.0))
  }

  expect number(hatching, "y") == number(bar, "y")
  expect is_near(number(spread, "x1"), x)
  expect is_near(number(spread, "x2") - number(spread, "x1"), max(@pixels(end - start), 1.0))
}

// Expects the bars to stand for all of the frame's calls, with those of each kind in order.
fn Picture.expect_calls(self, frame: Frame, names: [Text]) {
  (bars, blocks) = (shapes(@svg, "call"), shapes(@svg, "merged"))
  (hatchings, spreads) = (shapes(@svg, "hatching"), shapes(@svg, "spread"))
  var next = 0, wide = 0, merged = 0, top: F64? = none
  while next < frame.calls.size {
    call = frame.calls[next]
    length = call.end - call.start
    bar = if @is_thin(length) { blocks[merged] } else { bars[wide] }
    if top is none { top = number(bar, "y") }
    expect top == number(bar, "y") - 21.0 * F64(call.depth)
    if @is_thin(length) {
      count = tooltip(bar).cut('(').1?.cut(' ').0.to_int() else panic("it has a count")
      limit = frame.calls[..next].last_where(caller => caller.depth < call.depth)?.end else @span
      @expect_merged(
        bar,
        hatchings[merged],
        spreads[merged],
        frame.calls[next..next + count],
        limit,
      )
      next += count
      merged += 1
    } else {
      expect @shows(bar, call.start, length)
      expect tooltip(bar) == "{names[call.function]}: {ms(length)} ({ms(call.own)} of its own)"
      next += 1
      wide += 1
    }
  }

  expect wide == bars.size and merged == blocks.size and merged == hatchings.size
}

fn Picture.expect_idle(self, frame: Frame) {
  bars = shapes(@svg, "idle")
  wide = gaps(frame.calls, 0, frame.duration).filter(((from, to)) => not @is_thin(to - from))
  expect bars.map(bar => copy tooltip(bar)) == wide.map(((from, to)) => "idle: {ms(to - from)}")
  for at, (from, to) in wide { expect @shows(bars[at], from, to - from) }
}

// Expects each merged block to show just the time for which the culprit's calls in it ran.
fn Picture.expect_culprit(self, frame: Frame, culprit: Int, name: Str, color: Str) {
  var next = 0
  for block in shapes(@svg, "merged") {
    while not @is_thin(frame.calls[next].duration()) { next += 1 }
    count = tooltip(block).cut('(').1?.cut(' ').0.to_int() else panic("it has a count")
    (earlier, members) = (frame.calls[..next], frame.calls[next..next + count])
    next += count

    // A block is only tinted as something that the culprit called.
    is_callee = members.any(call => call.own > 0) and earlier.any(call => {
      call.function == culprit and members.all(each => each.end <= call.end)
    })

    expect (attribute(block, "fill") == color) == is_callee
    expect attribute(block, "class").ends_with("callee") == is_callee

    layers = layers_of(block, @svg)
    held = members.filter(call => call.function == culprit)
    if held.is_empty() {
      expect tooltip(block).ends_with("merged)") and layers.size == 2
      continue
    }

    time = frame.duration - gaps(held, 0, frame.duration).sum(((from, to)) => to - from)
    expect tooltip(block).ends_with("merged); {name} {ms(time)}")
    expect layers.map(layer => attribute(layer, "class").cut(' ').0)
      == ["merged", "share", "hatching"]
    expect attribute(layers[1], "fill") == color
    expect is_near(number(layers[1], "width"), max(@pixels(time), 1.0))
    expect number(layers[1], "height") == number(block, "height")
  }
}

test "every call and merged total is drawn, and both frames are at the ruler's scale" (seed: u64) {
  var rng = random.new(seed)
  outlines = List.filled_by(rng.between(2, 7), _ => make_up_frame(edit rng))
  recorded = sketch(outlines.map(each => each[..]))
  budget = max(recorded.frames[0].duration - rng.below(2), 1)
  found = Analysis.new(recorded.frames, budget)
  sections = draw(recorded, found).split_text("<text class='heading'").list()[1..]
  expect sections.size == found.groups.size

  for at, section in sections {
    (ruler, some(both)) = section.cut_text(">slow</text>") else panic("a slow frame is drawn")
    (upper, some(lower)) = both.cut_text(">ordinary</text>") else panic("another is below it")
    example = found.groups[at].example().at
    ordinary = found.baseline_for(recorded.frames[example]).example()
    span = max(recorded.frames[example].duration, recorded.frames[ordinary].duration)
    for (svg, frame_at) in [(upper, example), (lower, ordinary)] {
      picture = Picture { svg, span }
      expect picture.frame_at() == frame_at
      picture.expect_calls(recorded.frames[frame_at], recorded.names)
      picture.expect_idle(recorded.frames[frame_at])
    }

    whole = Picture { svg: section, span }
    ticks = shapes(ruler, "tick").filter(tick => content(tick).ends_with(" ms"))
    expect ticks.size >= 2 and ticks.all(tick => whole.is_at(tick, "x", micros_in(content(tick))))
    expect whole.is_at(shapes(lower, "budget")[0], "x1", budget)
  }
}

test "a picture that holds a call of its culprit shows its color, for as long as it ran" (
  seed: u64,
) {
  var rng = random.new(seed)
  outlines = List.filled_by(rng.between(2, 7), _ => make_up_frame(edit rng))
  recorded = sketch(outlines.map(each => each[..]))
  found = Analysis.new(recorded.frames, max(recorded.frames[0].duration, 1))
  for at, section in draw(recorded, found).split_text("<text class='heading'").list()[1..] {
    some(:function(culprit)) = found.groups[at].cause else continue
    color = drawing.group_color(at)
    (upper, some(lower)) = (section.cut_text(">slow<").1 else "").cut_text(">ordinary<")
      else panic("two frames are drawn")
    example = recorded.frames[found.groups[at].example().at]
    ordinary = recorded.frames[found.baseline_for(example).example()]
    for (svg, frame) in [(upper, example), (lower, ordinary)] {
      colored = shapes(svg, "culprit") + shapes(svg, "share")
      expect colored.any(shape => attribute(shape, "fill") == color)
        == frame.calls.any(call => call.function == culprit)

      picture = Picture { svg, span: max(example.duration, ordinary.duration) }
      picture.expect_culprit(frame, culprit, recorded.names[culprit], color)
    }
  }
}

test "no bar is hidden by another, in any picture" (seed: u64) {
  var rng = random.new(seed)
  outlines = List.filled_by(rng.between(2, 7), _ => make_up_frame(edit rng))
  svg = chart_of(outlines.map(each => each[..]), rng.between(1, 500))
  expect (outlines, hidden_bars(svg)) == (outlines, [])
}
