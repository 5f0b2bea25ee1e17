// Draws one frame as nested bars in time order, with callers above what they call.
import ./blocks { Block }
import ./costs { Cause }
import ./drawing { Page, Rect, plot_left, plot_width }
import ./frame { Frame, FunctionId, Micros }
import ./recording { Recording }
import ./wording { ms }

const row_height = 21.0
const bar_height = 18.0

// A call that would be narrower than this is merged.
const min_call_pixels = 3
const min_block_width = 1.0

// Neighboring functions get different shades, and each keeps its shade in every frame.
const plain_colors: List<Text> = ["#cfd6df", "#dde2e9", "#c2cad6"]

// How much time the plot's whole width stands for.
pub data Scale { span: Micros }

pub fn Scale.width(self, micros: Int) -> F64 { plot_width * F64(micros) / F64(@span) }
pub fn Scale.x(self, micros: Int) -> F64 { plot_left + @width(micros) }
fn Scale.bar_width(self, micros: Int) -> F64 { max(@width(micros), min_block_width) }

// Returns the shortest time that gets a bar of its own.
fn Scale.min_width(self) -> Micros {
  claim (result - 1) * drawing.plot_pixels < @span * 3 <= result * drawing.plot_pixels

  (@span * min_call_pixels).ceil_div(drawing.plot_pixels)
}

// What an example and its ordinary frame have in common.
pub data Style { scale: Scale, culprit: Cause?, color: Text }

// A bar's part in the blame decides how it's painted. A `share` is the culprit's part of a merged
// block. It's painted over that block, whose label can then lie across both colors.
table Role | bar_class: Str | label_class: Str {
  culprit  | "culprit"      | "label reversed"
  share    | "share"        | "label outlined"
  callee   | "callee"       | "label"
  other    | "other"        | "label"
}

type Flame {
  recording: read Recording,
  frame: read Frame,
  style: read Style,
  top: F64,
  is_within_culprit: List<Bool>,
}

// An area that has to be widened grows to the right, as far as the time `limit`, and then to the
// left.
fn Flame.area(self, depth: Size, start: Int, length: Int, limit: Micros) -> Rect {
  width = @style.scale.bar_width(length)
  Rect {
    x: min(@style.scale.x(start), @style.scale.x(limit) - width),
    y: @top + F64(depth) * row_height,
    width,
    height: bar_height,
  }
}

// A block stays under its caller, so that it can't run into one of the next caller's.
fn Flame.block_area(self, block: Block, length: Int, caller: Block?) -> Rect {
  @area(block.depth, block.start, length, caller?.end else @style.scale.span)
}

// A merged block is tinted if the culprit called it, and it took any time.
fn Flame.role(self, block: Block, caller: Block?) -> Role {
  if not block.is_merged and @style.culprit == Cause.function(@frame.calls[block.first].function) {
    return :culprit
  }

  is_callee = caller is some(outer) and @is_within_culprit[outer.first]
  if is_callee and block.total > 0 { :callee } else { :other }
}

fn Flame.color(self, block: Block, role: Role) -> Str {
  shade = @frame.calls[block.first].function % plain_colors.size
  if role is :other { plain_colors[shade] } else { @style.color }
}

// The part of a merged block for which the culprit's calls in it ran.
type Share { function: FunctionId, time: Int }

fn Flame.share(self, block: Block) -> Share? {
  some(:function(function)) = @style.culprit else return none
  time = try costs.total_among(@frame, block.first, block.first + block.count, function)
  Share { function, time }
}

// A merged block is named for the function whose outermost calls take most of its time.
fn Flame.merged_name(self, block: Block) -> Text {
  members = @frame.calls[block.first..block.first + block.count]
  outermost = members.filter(call => call.depth == block.depth)
  by_function = outermost.group_by(call => call.function).values()
  most =
    by_function.max_by(calls => calls.sum(call => call.duration())) else panic("a block has a call")
  name = "{most.size}× {@recording.names[most[0].function]}"
  if most.size == outermost.size { name } else { "{name} + {outermost.size - most.size} more" }
}

// Gives the time too, if there's room.
fn draw_label(edit page: Page, area: Rect, role: Role, name: Str, micros: Int) {
  page.label(role.label_class, area, "{name} {ms(micros)}", name)
}

fn Flame.draw_call(self, edit page: Page, block: Block, caller: Block?) {
  call = @frame.calls[block.first]
  name = @recording.names[call.function]
  (area, role) = (@block_area(block, block.total, caller), @role(block, caller))
  tooltip = "{name}: {ms(block.total)} ({ms(call.own)} of its own)"
  page.add(drawing.rect("call {role.bar_class}", area, @color(block, role), tooltip))
  draw_label(edit page, area, role, name, block.total)
}

fn Flame.merged_tooltip(self, block: Block, name: Str, share: Share?) -> Text {
  whole = "{name}: {ms(block.total)} ({wording.count_of(block.count, "thin call")} merged)"
  part = share else return whole
  "{whole}; {@recording.names[part.function]} {ms(part.time)}"
}

fn Flame.draw_merged(self, edit page: Page, block: Block, caller: Block?) {
  (name, share) = (@merged_name(block), @share(block))
  area = @block_area(block, block.total, caller)
  tooltip = @merged_tooltip(block, name, share)
  var role = @role(block, caller)  // that of the bar in front, which the label lies on
  page.add(drawing.rect("merged {role.bar_class}", area, @color(block, role), tooltip))
  if share is some(part) {
    role = :share
    width = @style.scale.bar_width(part.time)
    page.add(drawing.rect(role.bar_class, Rect { ..area, width }, @color(block, role)))
  }

  page.add(drawing.hatching(area))

  // The block is as wide as its total, and the line below it shows how far its calls are spread.
  y = area.y + area.height + 0.75
  spread = @block_area(block, block.end - block.start, caller)
  page.add(drawing.line("spread", (spread.x, y), (spread.x + spread.width, y)))
  draw_label(edit page, area, role, name, block.total)
}

// A merged block can be widened over the next bar, so it goes in `front`, which is painted last.
fn Flame.draw_block(self, edit page: Page, edit front: Page, block: Block, caller: Block?) {
  if block.is_merged {
    @draw_merged(edit front, block, caller)
  } else {
    @draw_call(edit page, block, caller)
  }
}

fn Flame.draw_idle(self, edit page: Page, from: Micros, to: Micros) {
  if to - from < @style.scale.min_width() { return }

  area = @area(0, from, to - from, to)
  role: Role = if @style.culprit == Cause.idle { :culprit } else { :other }
  color = if role is :culprit { @style.color[..] } else { "#fff" }
  page.add(drawing.rect("idle", area, color, "idle: {ms(to - from)}"))
  draw_label(edit page, area, role, "idle", to - from)
}

pub fn draw(edit page: Page, recording: Recording, frame: Frame, style: Style) {
  // Every block is drawn once, at the scale that was asked for.
  spec laid_out = blocks.lay_out(frame, style.scale.min_width())
  claim Flame.draw_block.calls.size == laid_out.size
  claim before Flame.draw_block(drawn, _, _, block, _) {
    laid_out.get(Flame.draw_block.calls.size) == block and drawn.style.scale == style.scale
  }

  is_within_culprit = match style.culprit {
    some(:function(function)) => frame.mark_within(function)
    some(:idle) | none => List.filled(frame.calls.size, false)
  }

  flame = Flame { recording, frame, style, top: page.y, is_within_culprit }
  var rows = 1, busy_until: Micros = 0
  var callers = List<Block>()  // by depth
  var front = Page {}
  for block in blocks.lay_out(frame, style.scale.min_width()) {
    if block.depth == 0 {
      flame.draw_idle(edit page, busy_until, block.start)
      busy_until = block.end
    }

    callers.truncate(block.depth)
    flame.draw_block(edit page, edit front, block, callers.last())
    callers.push(block)
    rows = max(rows, block.depth + 1)
  }

  flame.draw_idle(edit page, busy_until, frame.duration)
  page.add(front.shapes)
  page.y += F64(rows) * row_height
}
