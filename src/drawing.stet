// The page's layout, colors and shapes.
import markup
import printf { replace_control_chars }
import unicode

pub const margin = 32.0

// Every plot spans the same columns, with its labels to the left.
pub const plot_left = 128.0
pub const plot_pixels = 1040
pub const plot_width = F64(plot_pixels)
pub const plot_right = plot_left + plot_width
const page_width = plot_right + margin

// Text that holds a name is in a fixed-width font, so that its width is known. These match the font
// sizes of .label and .heading in style.html.
const label_char_width = 6.7
pub const heading_char_width = 9.7

// A bar's label keeps this far from each of its sides, and its baseline is this far below its top.
const label_inset = 3.0
pub const label_baseline = 13.0

pub const neutral_color = "#b6bfcb"

const group_colors: List<Text> = [
  "#d1432f", "#1f6fc4", "#a86a00", "#17845c", "#8a4bc2", "#c2357f", "#0b7f91", "#66751a",
]

pub fn group_color(group_at: Size) -> Str { group_colors[group_at % group_colors.size] }

pub data Rect { x: F64, y: F64, width: F64, height: F64 }

pub fn px(length: F64) -> Text { length.to_fixed(2) }

// Shortens a label to fit in `width`. Returns "" if too little of it would be left to read.
pub fn fit(content: Str, width: F64, char_width: F64 = label_char_width) -> Text {
  columns = (width / char_width).floor().to_int_clamped(0, 1000)
  shown = replace_control_chars(content)
  if unicode.display_width(shown) <= columns { return shown }
  if columns < 4 { "" } else { unicode.truncate(shown, columns) }
}

// `y` is the text's baseline, and `class` names styles in style.html.
pub fn text(class: Str, x: F64, y: F64, content: Str) -> Html {
  "<text class='{class}' x='{px(x)}' y='{px(y)}'>{replace_control_chars(content)}</text>\n"
}

pub fn rect(class: Str, area: Rect, color: Str, tooltip: Str = "") -> Html {
  title: Html = if tooltip.is_empty() {
    ""
  } else {
    "<title>{replace_control_chars(tooltip)}</title>"
  }

  (x, y, w, h) = (px(area.x), px(area.y), px(area.width), px(area.height))
  "<rect class='{class}' x='{x}' y='{y}' width='{w}' height='{h}' fill='{color}'>{title}</rect>\n"
}

// Marks an area with stripes, over whatever is drawn there.
pub fn hatching(area: Rect) -> Html {
  (x, y, w, h) = (px(area.x), px(area.y), px(area.width), px(area.height))
  "<rect class='hatching' x='{x}' y='{y}' width='{w}' height='{h}'/>\n"
}

pub fn line(class: Str, from: (F64, F64), to: (F64, F64)) -> Html {
  "<line class='{class}' x1='{px(from.0)}' y1='{px(from.1)}' x2='{px(to.0)}' y2='{px(to.1)}'/>\n"
}

// Returns the least of 1, 2, 5, 10, 20 and so on that divides `span` into at most `max_ticks`
// steps.
pub fn tick_step(span: Int, max_ticks: Int) -> Int {
  var power = 1
  loop {
    for factor in [1, 2, 5] {
      if span.ceil_div(power * factor) <= max_ticks { return power * factor }
    }

    power *= 10
  }
}

// A page grows downward, and `y` is where its next part goes.
pub data Page { shapes: Html = "", y: F64 = margin }

pub fn Page.add(edit self, shape: Html) { @shapes.add(shape) }

// Adds a line of text at the left margin, in a band of this height.
pub fn Page.write(edit self, class: Str, height: F64, content: Str) {
  @y += height
  @add(text(class, margin, @y - 5.0, content))
}

// Labels a bar with `long` if all of that fits, and otherwise with as much of `short` as does.
pub fn Page.label(edit self, class: Str, bar: Rect, long: Str, short: Str) {
  room = bar.width - 2.0 * label_inset
  shown = if fit(long, room) == long { copy long } else { fit(short, room) }
  if not shown.is_empty() {
    @add(text(class, bar.x + label_inset, bar.y + label_baseline, shown))
  }
}

const style: Html = embed "style.html"

pub fn Page.svg(self) -> Text {
  (width, height) = (px(page_width), px(@y + margin))
  document: Html = """
    <svg xmlns="http://www.w3.org/2000/svg" width="{width}" height="{height}" viewBox="0 0 {width} {height}">
    {style}<rect width="100%" height="100%" fill="#fff"/>
    {@shapes}</svg>

    """
  document.xml()
}

expect tick_step(2000, 12) == 200 and tick_step(3, 12) == 1 and tick_step(31_000, 6) == 10_000

expect fit("collect", 47.0) == "collect"
  and fit("collect", 40.0) == "coll…"
  and fit("collect", 20.0) == ""
