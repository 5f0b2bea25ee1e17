// Reads shapes back out of a chart, for the tests.
import ./drawing { Rect, plot_left }

pub fn attribute(shape: Str, name: Str) -> Str {
  rest = shape.cut_text(" {name}=").1 else return ""
  rest[1..].cut(rest[0]).0
}

pub fn number(shape: Str, name: Str) -> F64 {
  attribute(shape, name).to_float() else panic("the attribute is a number")
}

// Returns what stands between a shape's tags.
pub fn content(shape: Str) -> Str { shape.cut('>').1?.cut('<').0 else "" }

pub fn tooltip(shape: Str) -> Str { shape.cut_text("<title>").1?.cut('<').0 else "" }

// Returns the shapes that have this class. Each is on a line of its own.
pub fn shapes(svg: Str, class: Str) -> List<Str> {
  svg.lines().filter(line => attribute(line, "class").words().has(class))
}

pub fn labels(svg: Str) -> List<Str> { shapes(svg, "label").map(label => content(label)) }

// Shows a shape as its tooltip, and then its left edge and width in pixels.
pub fn describe(shape: Str) -> Text {
  "{tooltip(shape)} at {number(shape, "x") - plot_left} for {number(shape, "width")}"
}

// Coordinates are rounded to a hundredth of a pixel.
pub fn is_near(a: F64, b: F64) -> Bool { (a - b).abs() <= 0.021 }

// Reads a time such as "1,234.500 ms" or "2.5 ms".
pub fn micros_in(text: Str) -> Int {
  millis = text.trim_suffix(" ms").replace(",", "").to_float() else panic("it's a time")
  (millis * 1000.0).round().to_int() else panic("it's a time")
}

// Returns the middle of each frame's bar, from left to right.
pub fn bar_centers(svg: Str) -> List<F64> {
  slow = shapes(svg, "slow").map(bar => number(bar, "x") + number(bar, "width") / 2.0)
  fast = attribute(shapes(svg, "fast")[0], "d").split('M').filter_map(bar => {
    (try bar.cut(' ').0.to_float() + try bar.cut('H').1?.cut('V').0.to_float()) / 2.0
  })

  (slow + fast).sorted_by(center => center)
}

// Returns the shapes that paint a merged block, from the back to the front.
pub fn layers_of(block: Str, svg: Str) -> List<Str> {
  svg.lines().filter(line => {
    line.starts_with("<rect")
      and ["x", "y"].all(name => attribute(line, name) == attribute(block, name))
      and attribute(line, "class").cut(' ').0 is not "call" | "idle"
  })
}

fn area_of(bar: Str) -> Rect {
  Rect {
    x: number(bar, "x"),
    y: number(bar, "y"),
    width: number(bar, "width"),
    height: number(bar, "height"),
  }
}

// Returns how many pixels of width two bars share.
fn overlap(a: Rect, b: Rect) -> F64 {
  if a.y != b.y { return 0.0 }
  max(min(a.x + a.width, b.x + b.width) - max(a.x, b.x), 0.0)
}

// Returns the merged blocks that are painted over, and the other bars that have no pixel left.
// Rounding can make two bars that only touch overlap by a little.
pub fn hidden_bars(svg: Str) -> List<Text> {
  bars =
    svg.lines().filter(line => attribute(line, "class").cut(' ').0 is "call" | "merged" | "idle")
  areas = bars.map(bar => area_of(bar))
  var hidden = List<Text>()
  for at, area in areas {
    spare = if attribute(bars[at], "class").starts_with("merged") { 0.0 } else { area.width - 1.0 }
    if areas[at + 1..].sum(later => overlap(area, later)) > spare + 0.05 {
      hidden.push(describe(bars[at]))
    }
  }

  hidden
}
