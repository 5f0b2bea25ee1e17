// Puts the whole SVG together: the overview, and then an example of each group.
import ./account { account_for }
import ./analysis { Analysis, Group }
import ./drawing { Page, Rect, margin, plot_left, plot_right, plot_width }
import ./flame { Scale, Style }
import ./frame { SceneId }
import ./overview
import ./recording { Recording }
import ./wording { ms }

const key = "Time runs left to right, with calls below their callers and the culprit in color."
  + " A hatched block merges calls too thin to draw, and is as wide as their total."

// A long name is shortened here, so that it can't push out what follows it.
fn scene_note(recording: Recording, analysis: Analysis, scene: SceneId) -> Text {
  name = drawing.fit(recording.scene_names[scene], plot_width * 0.6)
  if analysis.uses_fastest_tenth(scene, recording.frames) {
    "Its scene is {name}, whose ordinary frames are the fastest tenth."
  } else {
    "Its scene is {name}."
  }
}

fn draw_heading(edit page: Page, recording: Recording, analysis: Analysis, group_at: Size) {
  group = analysis.groups[group_at]
  page.y += 18.0
  page.add(drawing.line("grid", (margin, page.y), (plot_right, page.y)))

  page.y += 28.0
  swatch = Rect { x: plot_left - 24.0, y: page.y - 14.0, width: 16.0, height: 16.0 }
  page.add(drawing.rect("swatch", swatch, drawing.group_color(group_at)))
  name = "{group_at + 1}. {wording.group_name(recording, group)}"
  heading = drawing.fit(name, plot_width * 0.68, drawing.heading_char_width)
  page.add(drawing.text("heading", plot_left, page.y, heading))
  page.add(drawing.text("note end", plot_right, page.y, wording.group_size(group)))

  example = group.example()
  frame = recording.frames[example.at]
  account = account_for(frame, analysis.baseline_for(frame), example.overrun)
  verdict = wording.verdict(recording, example.culprit)
  var notes: List<Text> = ["In {wording.frame_name(example.at)}, a typical one, {verdict}."]
  if analysis.has_named_scenes() { notes.push(scene_note(recording, analysis, frame.scene)) }
  if not account.is_empty() {
    notes.push("Own time that grew most: {wording.growths(recording, account)}.")
  }

  for note in notes {
    page.y += 18.0
    page.add(drawing.text("label note", plot_left, page.y, drawing.fit(note, plot_width)))
  }
}

fn draw_ruler(edit page: Page, scale: Scale) {
  page.y += 26.0
  step = drawing.tick_step(scale.span, 10)
  for tick in 0..=scale.span / step {
    x = scale.x(tick * step)
    page.add(drawing.text("tick middle", x, page.y - 4.0, wording.short_ms(tick * step)))
    page.add(drawing.line("ruler", (x, page.y), (x, page.y + 4.0)))
  }

  page.y += 4.0
  page.add(drawing.line("ruler", (plot_left, page.y), (plot_right, page.y)))
}

fn draw_frame(edit page: Page, recording: Recording, at: Size, kind: Str, style: Style) {
  frame = recording.frames[at]
  top = page.y + 10.0
  page.add(drawing.text("tick strong end", plot_left - 8.0, top + 13.0, kind))
  page.add(drawing.text("tick end", plot_left - 8.0, top + 27.0, wording.frame_name(at)))
  page.add(drawing.text("tick end", plot_left - 8.0, top + 41.0, ms(frame.duration)))

  page.y = top
  flame.draw(edit page, recording, frame, style)
  page.y = max(page.y, top + 45.0)
}

fn draw_example(edit page: Page, recording: Recording, analysis: Analysis, group_at: Size) {
  // It draws the group's example and then the ordinary frame of that example's scene, at the
  // ruler's scale, which fits both.
  claim flame.draw.calls.size == 2 and draw_ruler.calls.size == 1
  claim before flame.draw(_, _, frame, _) {
    frame
      == recording.frames[
        if flame.draw never called {
          analysis.groups[group_at].example().at
        } else {
          analysis.baselines[
            recording.frames[analysis.groups[group_at].example().at].scene
          ].example()
        }
      ]
  }

  claim before flame.draw(_, _, frame, style) {
    draw_ruler(scale: style.scale) called and frame.duration <= style.scale.span
  }

  group = analysis.groups[group_at]
  slow_at = group.example().at
  ordinary_at = analysis.baseline_for(recording.frames[slow_at]).example()

  // The ordinary frame can be the longer one, if nearly every frame is slow.
  span = max(recording.frames[slow_at].duration, recording.frames[ordinary_at].duration)
  style = Style {
    scale: Scale { span },
    culprit: group.cause,
    color: drawing.group_color(group_at),
  }

  draw_ruler(edit page, style.scale)
  top = page.y
  draw_frame(edit page, recording, slow_at, "slow", style)
  draw_frame(edit page, recording, ordinary_at, "ordinary", style)

  x = style.scale.x(analysis.budget)
  page.add(drawing.line("budget", (x, top), (x, page.y)))
  page.y += 12.0
  page.add(drawing.text("tick strong middle", x, page.y, "budget"))
}

pub fn draw(recording: Recording, analysis: Analysis) -> Text {
  // Each group gets its example, in order.
  claim draw_example.calls.size == analysis.groups.size
  claim before draw_example(_, _, _, group_at) { group_at == draw_example.calls.size }

  var page = Page {}
  page.write("title", 24.0, wording.headline(recording, analysis))
  page.write("note", 24.0, wording.comparison(recording, analysis))
  overview.draw(edit page, recording, analysis)

  if not analysis.groups.is_empty() { page.write("note", 38.0, key) }
  for group_at in 0..analysis.groups.size {
    draw_heading(edit page, recording, analysis, group_at)
    draw_example(edit page, recording, analysis, group_at)
  }

  page.svg()
}
