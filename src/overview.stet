// Draws a bar for every frame against the budget, and below that, the scenes and when each group
// struck.
import ./analysis { Analysis, SlowFrame }
import ./baseline { is_slow }
import ./drawing { Page, Rect, plot_left, plot_right, plot_width, px }
import ./recording { Recording }
import ./wording { ms }

const plot_height = 220.0
const lane_height = 12.0
const strip_height = 18.0

// The strip's stretches take these in turn, so that neighbors differ.
const strip_colors: List<Text> = ["#dde2e9", "#c2cad6"]

// A slow frame has to be seen, however many frames there are.
const min_slow_width = 1.5

// The axis stops at this many budgets, so that one long load doesn't flatten all the other bars.
const max_budgets = 4

type Plot { bottom: F64, frame_count: Size, ceiling: Int }

fn Plot.slot_width(self) -> F64 { plot_width / F64(@frame_count) }
fn Plot.center(self, at: Size) -> F64 { plot_left + (F64(at) + 0.5) * @slot_width() }

fn Plot.y(self, micros: Int) -> F64 {
  @bottom - plot_height * F64(min(micros, @ceiling)) / F64(@ceiling)
}

fn Plot.bar(self, at: Size, micros: Int, min_width: F64 = 0.0) -> Rect {
  has_gaps = @slot_width() >= 4.0
  width = max(@slot_width() * if has_gaps { 0.8 } else { 1.0 }, min_width)
  Rect { x: @center(at) - width / 2.0, y: @y(micros), width, height: @bottom - @y(micros) }
}

fn draw_axes(edit page: Page, plot: Plot, budget: Int) {
  time_step = drawing.tick_step(plot.ceiling, 6)
  for tick in 0..=plot.ceiling / time_step {
    y = plot.y(tick * time_step)
    page.add(drawing.line("grid", (plot_left, y), (plot_right, y)))
    if (y - plot.y(budget)).abs() > 12.0 {
      page.add(
        drawing.text("tick end", plot_left - 8.0, y + 4.0, wording.short_ms(tick * time_step))
      )
    }
  }

  page.add(drawing.text("tick end", plot_left - 8.0, plot.bottom + 17.0, "frame"))
  frame_step = drawing.tick_step(plot.frame_count, 12)
  for tick in 1..=plot.frame_count / frame_step {
    number = tick * frame_step
    page.add(drawing.text("tick middle", plot.center(number - 1), plot.bottom + 17.0, "{number}"))
  }
}

// These bars make one path, since separate shapes that are under a pixel wide show false stripes.
fn draw_fast_bars(edit page: Page, plot: Plot, recording: Recording, analysis: Analysis) {
  var outline = ""
  for at, frame in recording.frames {
    if is_slow(frame, analysis.budget) or analysis.is_skipped(frame.scene) { continue }
    bar = plot.bar(at, frame.duration)
    (left, right) = (bar.x.to_fixed(3), (bar.x + bar.width).to_fixed(3))
    outline.add("M{left} {px(plot.bottom)}V{px(bar.y)}H{right}V{px(plot.bottom)}z")
  }

  page.add("<path class='fast' fill='{drawing.neutral_color}' d='{outline}'/>\n")
}

fn tooltip(recording: Recording, slow: SlowFrame) -> Text {
  duration = recording.frames[slow.at].duration
  "{wording.frame_name(slow.at)}: {ms(duration)}; {wording.verdict(recording, slow.culprit)}"
}

fn draw_slow_bars(edit page: Page, plot: Plot, recording: Recording, analysis: Analysis) {
  var bars = List<(SlowFrame, Size)>()
  for group_at, group in analysis.groups {
    for slow in group.members { bars.push((slow, group_at)) }
  }

  // Where bars overlap, the shorter one goes in front, so that neither is hidden.
  for (slow, group_at) in bars.sorted_by(bar => -bar.0.overrun) {
    color = drawing.group_color(group_at)
    duration = recording.frames[slow.at].duration
    bar = plot.bar(slow.at, duration, min_slow_width)
    page.add(drawing.rect("slow", bar, color, tooltip(recording, slow)))
    if duration > plot.ceiling {
      tip = "M{px(plot.center(slow.at))} {px(bar.y - 10.0)}l4 8h-8z"
      page.add("<path class='clipped' fill='{color}' d='{tip}'/>\n")
    }
  }
}

fn draw_strip(edit page: Page, plot: Plot, recording: Recording, analysis: Analysis) {
  page.add(drawing.text("tick end", plot_left - 8.0, page.y + drawing.label_baseline, "scene"))
  var first = 0, shade = 0
  for stretch in recording.frames.chunks_by(frame => frame.scene) {
    area = Rect {
      x: plot_left + F64(first) * plot.slot_width(),
      y: page.y,
      width: F64(stretch.size) * plot.slot_width(),
      height: strip_height,
    }

    scene = stretch[0].scene
    is_skipped = analysis.is_skipped(scene)
    name = recording.scene_names[scene] + if is_skipped { " (skipped)" } else { "" }
    frames = wording.frame_range(first, first + stretch.size - 1)
    page.add(drawing.rect("scene", area, strip_colors[shade], "{name}: {frames}"))
    if is_skipped { page.add(drawing.hatching(area)) }

    // If there's no room for more than the name, the hatching has to say that it's skipped.
    page.label("label", area, name, recording.scene_names[scene])

    first += stretch.size
    shade = (shade + 1) % strip_colors.size
  }

  page.y += strip_height + 4.0
}

fn draw_lanes(edit page: Page, plot: Plot, recording: Recording, analysis: Analysis) {
  for group_at, group in analysis.groups {
    color = drawing.group_color(group_at)
    name = drawing.fit("{group_at + 1}. {wording.group_name(recording, group)}", plot_width * 0.6)
    page.y += 20.0
    page.add(drawing.text("label strong", plot_left, page.y - 5.0, name))
    page.add(drawing.text("tick end", plot_right, page.y - 5.0, wording.group_size(group)))

    lane = Rect { x: plot_left, y: page.y, width: plot_width, height: lane_height }
    page.add(drawing.rect("swatch", Rect { ..lane, x: plot_left - 20.0, width: 12.0 }, color))
    page.add(drawing.rect("lane", lane, "#f1f3f6"))
    for slow in group.members {
      bar = plot.bar(slow.at, 0, min_slow_width)
      page.add(drawing.rect("mark", Rect { ..lane, x: bar.x, width: bar.width }, color))
    }

    page.y += lane_height
  }
}

pub fn draw(edit page: Page, recording: Recording, analysis: Analysis) {
  budget: Int = analysis.budget
  heights = recording.frames.filter_map(frame => {
    if analysis.is_skipped(frame.scene) { none } else { Int(frame.duration) }
  })

  longest = heights.max() else panic("some frame isn't skipped")
  ceiling = longest.clamp(budget + budget / 4, budget * max_budgets)
  if longest > ceiling {
    page.write("note", 19.0, "Bars with a ▲ run off the chart. The longest is {ms(longest)}.")
  }

  plot = Plot { bottom: page.y + 24.0 + plot_height, frame_count: recording.frames.size, ceiling }
  draw_axes(edit page, plot, budget)
  draw_slow_bars(edit page, plot, recording, analysis)
  draw_fast_bars(edit page, plot, recording, analysis)

  budget_y = plot.y(budget)
  page.add(drawing.line("budget", (plot_left, budget_y), (plot_right, budget_y)))
  page.add(drawing.text("tick strong end", plot_left - 8.0, budget_y + 4.0, "budget"))

  page.y = plot.bottom + 28.0
  if analysis.has_named_scenes() { draw_strip(edit page, plot, recording, analysis) }
  draw_lanes(edit page, plot, recording, analysis)
}
