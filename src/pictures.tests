// Charts made-up recordings, and checks each picture of a frame against that frame's calls.
import random { Rng }
import ./analysis { Analysis }
import ./chart { chart_of, draw }
import ./drawing { plot_left }
import ./frame { Call, Frame }
import ./helpers { sketch }
import ./recording { Recording }
import ./svg_reader {
  attribute, content, hidden_bars, is_near, layers_of, micros_in, number, shapes, tooltip,
}
import ./wording { ms }

// Sketches a frame whose calls come in bursts of tiny ones, between others of any length.
fn make_up_frame(edit rng: Rng) -> Text {
  var outline = "", depth = 0, calls_left = rng.below(25)
  longest = rng.between(1, 900)
  while calls_left > 0 or depth > 0 {
    outline.add("{rng.below(if rng.chance(0.2) { longest } else { 3 })} ")
    if depth == 0 or (calls_left > 0 and rng.chance(0.45)) {
      outline.add("{["a", "b", "c"][rng.below(3)]}( ")
      depth += 1
      calls_left -= 1
    } else {
      outline.add(") ")
      depth -= 1
    }
  }

  "{outline}{rng.below(longest)}"
}

fn make_up_outlines(edit rng: Rng) -> List<Text> {
  List.filled_by(rng.between(2, 7), _ => make_up_frame(edit rng))
}

fn make_up_recording(edit rng: Rng) -> Recording {
  outlines = make_up_outlines(edit rng)
  sketch(outlines.map(each => each[..]))
}

// Returns the start and the end of each stretch of time in which none of the calls ran.
fn gaps(calls: [Call], from: Int, to: Int) -> List<(Int, Int)> {
  var found = List<(Int, Int)>(), busy_until = from
  for call in calls {
    if call.start > busy_until { found.push((busy_until, call.start)) }
    busy_until = max(busy_until, call.end)
  }

  if to > busy_until { found.push((busy_until, to)) }
  found
}

// One frame's part of the SVG, with the time that the plot's whole width has to stand for.
type Picture { svg: Str, span: Int, frame_at: Size, frame: read Frame }

// One group's part of the SVG.
type Section { ruler: Str, slow: Picture, ordinary: Picture }

// Cuts a chart into a section for each group, and gives each picture the frame that it has to show.
fn sections_of(svg: Str, recorded: Recording, found: Analysis) -> List<Section> {
  parts = svg.split_text("<text class='heading'").list()
  expect parts.size == found.groups.size + 1

  var sections = List<Section>()
  for at, group in found.groups {
    (ruler, some(both)) = parts[at + 1].cut_text(">slow</text>") else panic("a slow frame is drawn")
    (upper, some(lower)) = both.cut_text(">ordinary</text>") else panic("another is below it")
    slow_at = group.example().at
    ordinary_at = found.baseline_for(recorded.frames[slow_at]).example()
    span = max(recorded.frames[slow_at].duration, recorded.frames[ordinary_at].duration)
    sections.push(Section {
      ruler,
      slow: Picture { svg: upper, span, frame_at: slow_at, frame: recorded.frames[slow_at] },
      ordinary: Picture {
        svg: lower,
        span,
        frame_at: ordinary_at,
        frame: recorded.frames[ordinary_at],
      },
    })
  }

  sections
}

fn Picture.pixels(self, micros: Int) -> F64 { 1040.0 * F64(micros) / F64(@span) }

fn Picture.is_thin(self, micros: Int) -> Bool { micros * 1040 < @span * 3 }

fn Picture.is_at(self, shape: Str, name: Str, micros: Int) -> Bool {
  is_near(number(shape, name), plot_left + @pixels(micros))
}

fn Picture.shows(self, shape: Str, start: Int, length: Int) -> Bool {
  @is_at(shape, "x", start) and is_near(number(shape, "width"), max(@pixels(length), 1.0))
}

// Returns the position of the frame that the picture is labeled with.
fn Picture.labeled_at(self) -> Int {
  (content(shapes(@svg, "tick")[0]).trim_prefix("frame ").to_int() else panic("it's numbered")) - 1
}

// A shape, the calls that it stands for, and the frame's calls before those.
type Bar { shape: Str, is_merged: Bool, calls: [Call], earlier: [Call] }

// Matches the shapes of each kind to the frame's calls in order, and expects none to be left over.
fn Picture.bars(self) -> List<Bar> {
  (singles, blocks) = (shapes(@svg, "call"), shapes(@svg, "merged"))
  var bars = List<Bar>(), next = 0, merged = 0
  while next < @frame.calls.size {
    is_merged = @is_thin(@frame.calls[next].end - @frame.calls[next].start)
    shape = if is_merged { blocks[merged] } else { singles[bars.size - merged] }
    var count = 1
    if is_merged {
      count = tooltip(shape).cut('(').1?.cut(' ').0.to_int() else panic("it has a count")
      merged += 1
    }

    bars.push(Bar {
      shape,
      is_merged,
      calls: @frame.calls[next..next + count],
      earlier: @frame.calls[..next],
    })

    next += count
  }

  expect merged == blocks.size and bars.size - merged == singles.size
  bars
}

fn Picture.expect_merged(self, bar: Bar, hatching: Str, spread: Str) {
  calls = bar.calls
  (start, end) = (calls[0].start, calls.map(call => Int(call.end)).max() else 0)
  total = end - start - gaps(calls, start, end).sum(((from, to)) => to - from)
  expect calls.all(call => @is_thin(call.end - call.start))
  expect tooltip(bar.shape).contains(": {ms(total)} (")

  // A block that starts in the last pixel before `limit` fills that pixel.
  limit = bar.earlier.last_where(caller => caller.depth < calls[0].depth)?.end else @span
  x = plot_left + min(@pixels(start), @pixels(limit) - 1.0)
  for shape in [bar.shape, hatching] {
    expect is_near(number(shape, "x"), x)
    expect is_near(number(shape, "width"), max(@pixels(total), 1.0))
  }

  expect number(hatching, "y") == number(bar.shape, "y")
  expect is_near(number(spread, "x1"), x)
  expect is_near(number(spread, "x2") - number(spread, "x1"), max(@pixels(end - start), 1.0))
}

// Expects each bar to have its calls' row, place and time.
fn Picture.expect_calls(self, names: [Text]) {
  bars = @bars()
  for bar in bars {
    call = bar.calls[0]
    expect number(bars[0].shape, "y") == number(bar.shape, "y") - 21.0 * F64(call.depth)
    if bar.is_merged { continue }

    length = call.end - call.start
    expect @shows(bar.shape, call.start, length)
    expect tooltip(bar.shape) == "{names[call.function]}: {ms(length)} ({ms(call.own)} of its own)"
  }

  blocks = bars.filter(bar => bar.is_merged)
  (hatchings, spreads) = (shapes(@svg, "hatching"), shapes(@svg, "spread"))
  expect hatchings.size == blocks.size
  for at, block in blocks { @expect_merged(block, hatchings[at], spreads[at]) }
}

fn Picture.expect_idle(self) {
  bars = shapes(@svg, "idle")
  wide = gaps(@frame.calls, 0, @frame.duration).filter(((from, to)) => not @is_thin(to - from))
  expect bars.map(bar => copy tooltip(bar)) == wide.map(((from, to)) => "idle: {ms(to - from)}")
  for at, (from, to) in wide { expect @shows(bars[at], from, to - from) }
}

// Expects each merged block to show just the time for which the culprit's calls in it ran.
fn Picture.expect_culprit(self, culprit: Int, name: Str, color: Str) {
  for bar in @bars().filter(each => each.is_merged) {
    block = bar.shape

    // A block is only tinted as something that the culprit called.
    is_callee = bar.calls.any(call => call.own > 0) and bar.earlier.any(call => {
      call.function == culprit and bar.calls.all(each => each.end <= call.end)
    })

    expect (attribute(block, "fill") == color) == is_callee
    expect attribute(block, "class").ends_with("callee") == is_callee

    layers = layers_of(block, @svg)
    held = bar.calls.filter(call => call.function == culprit)
    if held.is_empty() {
      expect tooltip(block).ends_with("merged)") and layers.size == 2
      continue
    }

    time = @frame.duration - gaps(held, 0, @frame.duration).sum(((from, to)) => to - from)
    expect tooltip(block).ends_with("merged); {name} {ms(time)}")
    expect layers.map(layer => attribute(layer, "class").cut(' ').0)
      == ["merged", "share", "hatching"]
    expect attribute(layers[1], "fill") == color
    expect is_near(number(layers[1], "width"), max(@pixels(time), 1.0))
    expect number(layers[1], "height") == number(block, "height")
  }
}

test "every call and merged total is drawn, and both frames are at the ruler's scale" (seed: u64) {
  var rng = random.new(seed)
  recorded = make_up_recording(edit rng)
  budget = max(recorded.frames[0].duration - rng.below(2), 1)
  found = Analysis.new(recorded.frames, budget)
  svg = draw(recorded, found)
  for Section { ruler, slow, ordinary } in sections_of(svg, recorded, found) {
    for picture in [slow, ordinary] {
      expect picture.labeled_at() == picture.frame_at
      picture.expect_calls(recorded.names)
      picture.expect_idle()
    }

    ticks = shapes(ruler, "tick").filter(tick => content(tick).ends_with(" ms"))
    expect ticks.size >= 2 and ticks.all(tick => slow.is_at(tick, "x", micros_in(content(tick))))
    expect slow.is_at(shapes(ordinary.svg, "budget")[0], "x1", budget)
  }
}

test "a picture that holds a call of its culprit shows its color, for as long as it ran" (
  seed: u64,
) {
  var rng = random.new(seed)
  recorded = make_up_recording(edit rng)
  found = Analysis.new(recorded.frames, max(recorded.frames[0].duration, 1))
  svg = draw(recorded, found)
  for at, section in sections_of(svg, recorded, found) {
    some(:function(culprit)) = found.groups[at].cause else continue
    color = drawing.group_color(at)
    for picture in [section.slow, section.ordinary] {
      colored = shapes(picture.svg, "culprit") + shapes(picture.svg, "share")
      expect colored.any(shape => attribute(shape, "fill") == color)
        == picture.frame.calls.any(call => call.function == culprit)
      picture.expect_culprit(culprit, recorded.names[culprit], color)
    }
  }
}

test "no bar is hidden by another, in any picture" (seed: u64) {
  var rng = random.new(seed)
  outlines = make_up_outlines(edit rng)
  svg = chart_of(outlines.map(each => each[..]), rng.between(1, 500))
  expect (outlines, hidden_bars(svg)) == (outlines, [])
}
