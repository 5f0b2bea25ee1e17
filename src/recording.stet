// Reads a recording, which has a line for each event: `TIME frame`, `TIME end`, `TIME enter NAME`,
// `TIME exit NAME` or `TIME scene NAME`.
import ./costs { Cause }
import ./frame { Frame, FunctionId, Micros, OpenFrame, SceneId, no_scene }

const no_scene_name = "(no scene)"

pub data Recording {
  names: List<Text>,                          // indexed by FunctionId
  scene_names: List<Text> = [no_scene_name],  // indexed by SceneId
  frames: List<Frame>,
  is_cut_short: Bool,              // whether it stopped partway through a frame, which is left out
  never_exited: List<FunctionId>,  // outermost first, and without calls that began in that frame
  cut_off_line: Int? = none,       // the number of a last line that was cut off, and is left out
}

pub fn Recording.name_of(self, cause: Cause) -> Str {
  match cause {
    :idle => "(idle)"
    :function(id) => @names[id]
  }
}

// Returns the scenes that have a complete frame, by name.
pub fn Recording.scenes(self) -> Map<Text, SceneId> {
  ids = Set.of(@frames.map(frame => frame.scene))
  Map.of(ids.keys(), id => (copy @scene_names[id], id))
}

// Returns the functions that a complete frame calls, by name.
pub fn Recording.functions(self) -> Map<Text, FunctionId> {
  var is_called = List.filled(@names.size, false)
  for frame in @frames {
    for call in frame.calls { is_called[call.function] = true }
  }

  var functions = Map<Text, FunctionId>()
  for id, name in @names {
    if is_called[id] { functions[name] = id }
  }

  functions
}

// Says what was odd about the way that the recording ended.
pub fn Recording.warnings(self) -> List<Text> {
  var warnings = List<Text>()
  if @cut_off_line is some(number) { warnings.push("line {number} is cut off, so it's left out") }
  if @is_cut_short { warnings.push("left out the unfinished last frame") }
  for function in Set.of(@never_exited) {
    warnings.push("`{@names[function]}` never exits, so it's taken to run to the end")
  }

  warnings
}

// Each frame gets a copy of the calls that are running as it starts. Without a limit, a script that
// skips an `exit` in every frame would need memory for the square of its frames.
const max_carried = 1000

pub type Problem =
  | not_utf8
  | bad_time
  | bad_event
  | time_goes_back(previous: Int)
  | exit_without_enter(name: Text)
  | wrong_exit(name: Text, innermost: Text)
  | end_without_frame
  | calls_pile_up(commonest: Text)

pub data BadLine { line_number: Int, problem: Problem }

pub fn Problem.message(self) -> Text {
  match self {
    :not_utf8 => "the line isn't UTF-8"
    :bad_time => "expected a time in whole microseconds, of at most 18 digits"
    :bad_event =>
      "expected `frame`, `end`, `enter NAME`, `exit NAME` or `scene NAME` after the time"
    :time_goes_back(previous) => "the time is before {previous}, the time of the last event"
    :exit_without_enter(name) => "`{name}` exits, but no call is running"
    :wrong_exit(name, innermost) => "`{name}` exits, but the innermost call is `{innermost}`"
    :end_without_frame => "`end` has no frame to end"
    :calls_pile_up(commonest) =>
      "over {max_carried.with_commas()} calls are running as this frame starts,"
        + " so `{commonest}` may be missing an `exit`"
  }
}

pub type Reader {
  line_number: Int = 0,
  partial_line: List<u8> = [],  // what has come since the last line feed
  now: Micros = 0,
  names: List<Text> = [],
  ids: Map<Text, FunctionId> = Map(),
  scene_ids: Map<Text, SceneId> = Map.of_pairs([(no_scene_name, no_scene)]),  // in order of id
  scene: SceneId = no_scene,  // the one last named, which the next frame will be in
  stack: List<FunctionId> = [],  // the functions that are running, in a frame or between frames
  carried: Size = 0,  // how many of those have been running since before the last `frame`
  frames: List<Frame> = [],
  open_frame: OpenFrame? = none,
}

pub fn Reader.new() -> Reader { Reader {} }

// Reads the next piece of the recording, which may stop anywhere in a line.
pub fn Reader.read(edit self, piece: [u8]) {
  // Nothing that comes later changes a frame that's complete.
  claim @frames.starts_with(old @frames)

  var rest = piece
  while rest.cut('\n') is (line, some(after)) {
    if @partial_line.is_empty() {
      @read_line(line)
    } else {
      @read_line(replace(edit @partial_line, []) + line)
    }

    rest = after
  }

  @partial_line.extend(rest)
}

const byte_order_mark = "\u{feff}"

fn Reader.read_line(edit self, line: [u8]) {
  @line_number += 1
  unmarked = if @line_number == 1 { line.strip_prefix(byte_order_mark) else line } else { line }
  @read_event(unmarked.trim()) catch problem { fail BadLine { line_number: @line_number, problem } }
}

pub fn Reader.finish(take self) -> Recording {
  // Whatever follows the last line feed, it costs none of the frames before it.
  claim if fails { (old @frames).is_empty() }
  claim if succeeds { result.frames.starts_with(old @frames) }

  // A last line with no line feed is cut off if it makes no sense.
  var cut_off_line: Int? = none
  @read_line(replace(edit @partial_line, [])) catch bad {
    if @frames.is_empty() { fail bad }
    cut_off_line = bad.line_number
  }

  // A last line of `frame` only closes the frame before it, so nothing is lost.
  is_cut_short = @open_frame is some(open) and (open.duration > 0 or open.calls.size > @carried)
  if is_cut_short { @stack.truncate(@carried) }
  Recording {
    names: @names,
    scene_names: @scene_ids.keys(),
    frames: @frames,
    is_cut_short,
    never_exited: @stack,
    cut_off_line,
  }
}

const blanks = ascii_set(" \t")

fn split_first_word(text: Str) -> (Str, Str) {
  end = text.find_in(blanks) else text.size
  (text[..end], text[end..].trim_start())
}

fn Reader.read_event(edit self, line: [u8]) {
  // A line that makes no sense changes nothing, so it can be left out whole.
  claim if fails { identical(self, old self) }

  if line.is_empty() or line.starts_with("#") { return }

  (digits, event) = split_first_word(line.utf8() else fail Problem.not_utf8)
  number = digits.parse_digits(10) else fail Problem.bad_time
  time = Micros.of(number) else fail Problem.bad_time
  if time < @now { fail Problem.time_goes_back(@now) }

  (word, name) = split_first_word(event)
  match (word, name.is_empty()) {
    ("enter", false) => @enter(time, name)
    ("exit", false) => @exit(time, name)
    ("scene", false) => @set_scene(time, name)
    ("frame", true) => @start_frame(time)
    ("end", true) => {
      if @open_frame is none { fail Problem.end_without_frame }
      @end_frame(time)
    }
    else => fail Problem.bad_event
  }
}

fn Reader.advance(edit self, time: Micros) {
  require time >= @now

  if edit @open_frame is some(open) { open.advance(open.duration + (time - @now)) }
  @now = time
}

fn Reader.id_for(edit self, name: Str) -> FunctionId {
  if @ids.get(name) is some(known) { return known }

  id = @names.size
  @names.push(name)
  @ids[name] = id
  id
}

fn Reader.enter(edit self, time: Micros, name: Str) {
  @advance(time)
  function = @id_for(name)
  @stack.push(function)
  if edit @open_frame is some(open) { open.enter(function) }
}

fn Reader.exit(edit self, time: Micros, name: Str) {
  innermost = @stack.last() else fail Problem.exit_without_enter(name)
  if @names[innermost] != name { fail Problem.wrong_exit(name, @names[innermost]) }

  @advance(time)
  _ = @stack.pop()
  @carried = min(@carried, @stack.size)
  if edit @open_frame is some(open) { open.exit() }
}

// A frame that's open stays in the scene that it started in.
fn Reader.set_scene(edit self, time: Micros, name: Str) {
  @advance(time)
  @scene = @scene_ids.get_or_insert(name, @scene_ids.size)
}

// A call that's running across the boundary, such as the game's main loop, goes on in the new
// frame.
fn Reader.start_frame(edit self, time: Micros) {
  if @stack.size > max_carried { fail Problem.calls_pile_up(@commonest_running()) }

  @end_frame(time)
  var next = OpenFrame.new(@scene)
  for function in @stack { next.enter(function) }
  @open_frame = next
  @carried = @stack.size
}

// Names the function that has the most calls running.
fn Reader.commonest_running(self) -> Str {
  by_function = @stack.group_by(function => function).values()
  most = by_function.max_by(calls => calls.size) else panic("a call is running")
  @names[most[0]]
}

fn Reader.end_frame(edit self, time: Micros) {
  @advance(time)
  if @open_frame.take() is some(ended) { @frames.push(ended.finish()) }
}
