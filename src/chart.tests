import ./drawing { Rect, plot_left, plot_width }
import ./helpers { sketch }

fn chart_of(frames: [Str], budget: Int) -> Text {
  recorded = sketch(frames)
  draw(recorded, Analysis.new(recorded.frames, budget))
}

// Returns the shapes that have this class. Each is on a line of its own.
fn shapes(svg: Str, class: Str) -> List<Str> {
  svg.lines().filter(line => attribute(line, "class").words().has(class))
}

fn attribute(shape: Str, name: Str) -> Str {
  rest = shape.cut_text(" {name}=").1 else return ""
  rest[1..].cut(rest[0]).0
}

fn number(shape: Str, name: Str) -> F64 {
  attribute(shape, name).to_float() else panic("the attribute is a number")
}

// Coordinates are rounded to a hundredth of a pixel.
fn is_near(a: F64, b: F64) -> Bool { (a - b).abs() <= 0.021 }

test "each frame has a bar, whose height is to scale with the budget line" {
  svg = chart_of(["a( 50 )", "a( 200 )", "a( 100 )", "a( 50 ) b( 100 )", "a( 50 )"], 100)
  [first, second] = shapes(svg, "slow") else panic("two frames are slow")
  bottom = number(first, "y") + number(first, "height")
  budget_height = bottom - number(shapes(svg, "budget")[0], "y1")
  expect is_near(number(first, "height"), budget_height * 2.0)
  expect is_near(number(second, "height"), budget_height * 1.5)
  expect is_near(number(second, "x") - number(first, "x"), plot_width * 2.0 / 5.0)
  expect attribute(first, "fill") != attribute(second, "fill")

  outline = attribute(shapes(svg, "fast")[0], "d")
  tops = outline.split('M').filter_map(bar => bar.cut('V').1?.cut('H').0.to_float())
  expect tops.map(top => (bottom - top) / budget_height) == [0.5, 1.0, 0.5]
}

test "a bar that runs off the chart is marked" {
  expect shapes(chart_of(["a( 50 )", "a( 400 )"], 100), "clipped").is_empty()

  svg = chart_of(["a( 50 )", "a( 401 )"], 100)
  expect shapes(svg, "clipped").size == 1 and svg.contains("The longest is 0.401 ms.")
}

test "a name can't add markup" {
  svg = chart_of(["1", "<script>&\u{1}\u{ffff}( 200 )"], 100)
  expect svg.contains("&lt;script&gt;&amp;\u{fffd}\u{fffd}") and not svg.contains("<script")
}
