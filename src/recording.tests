import ./frame { Call }
import ./helpers { parse }

fn durations(text: Str) -> List<Int> { parse(text).frames.map(each => Int(each.duration)) }

test "a frame lasts until `end`, or until the next frame" {
  expect durations("100 frame; 110 frame; 125 end; 200 frame; 200 end") == [10, 15, 0]
  expect durations("0 frame; 999999999999999999 end") == [999_999_999_999_999_999]
}

test "comments and blank lines are skipped, and a name is the rest of its line" {
  recorded = parse("# level 1;; 0\tframe; 1  enter  draw ui.lua:7 ; 4 exit draw ui.lua:7; 9 end")
  expect recorded.names == ["draw ui.lua:7"]
  expect recorded.frames[0].calls == [Call { function: 0, depth: 0, start: 1, end: 4, own: 3 }]
}

fn read_in_pieces(input: [u8], piece_size: Int) -> Recording {
  var reader = Reader.new()
  for piece in input.chunks(piece_size) { reader.read(piece) }
  reader.finish()
}

fn read_whole(input: [u8]) -> Recording { read_in_pieces(input, input.size) }

test "a byte-order mark and CR LF are skipped, however the input is split" {
  input = "\u{feff}0 frame\r\n1 enter é\r\n\r\n4 exit é\n9 end"
  piece_size = each(1..=input.size)
  expect read_in_pieces(input, piece_size) == parse("0 frame; 1 enter é; 4 exit é; 9 end")
  expect read_in_pieces("0 frame\r\n\n\u{feff}9 end\n", piece_size) fails BadLine {
    line_number: 3,
    problem: :bad_time,
  }
}

test "a call that crosses frames is cut at their edges" {
  frames =
    parse("0 enter main; 5 frame; 8 enter load; 10 end; 20 frame; 24 exit load; 30 end").frames
  expect frames[0].calls == [
    Call { function: 0, depth: 0, start: 0, end: 5, own: 3 },
    Call { function: 1, depth: 1, start: 3, end: 5, own: 2 },
  ]
  expect frames[1].calls == [
    Call { function: 0, depth: 0, start: 0, end: 10, own: 6 },
    Call { function: 1, depth: 1, start: 0, end: 4, own: 4 },
  ]
}

fn scenes_of(recorded: Recording) -> List<Text> {
  recorded.frames.map(each => copy recorded.scene_names[each.scene])
}

test "a frame is in the scene last named before it starts" {
  recorded = parse("0 frame; 1 scene a; 2 scene level 1; 3 frame; 4 frame; 4 scene b; 5 end")
  expect scenes_of(recorded) == ["(no scene)", "level 1", "level 1"]
  expect recorded.frames.map(each => Int(each.duration)) == [3, 1, 1]
}

test "the same name is always the same scene, and never a function" {
  recorded =
    parse("0 frame; 0 scene a; 0 frame; 0 scene (no scene); 0 frame; 0 scene a; 0 frame; 0 end")
  expect recorded.frames.map(each => Int(each.scene)) == [0, 1, 0, 1]
  expect recorded.names == []
}

test "1,000 calls can cross into a frame, and no more" {
  expect parse("{"0 enter a;".repeat(1000)} 0 frame; 5 end").frames[0].calls.size == 1000
  expect refusal("0 enter main; {"0 enter a;".repeat(1000)} 0 frame") == (1002, :calls_pile_up("a"))
}

test "a call between frames belongs to none" {
  frames = parse("0 frame; 5 end; 6 enter vsync; 9 exit vsync; 10 frame; 12 end").frames
  expect frames.all(each => each.calls.is_empty() and each.idle == each.duration)
}

test "an unfinished last frame is left out" {
  cut = parse("0 frame; 10 frame; 12 enter a")
  expect cut.frames.size == 1 and cut.is_cut_short
  expect not parse("0 enter main; 0 frame; 10 frame").is_cut_short
}

fn refusal(text: Str) -> (Int, Problem)? {
  _ = parse(text) catch bad { return (bad.line_number, bad.problem) }
  none
}

test "a line that makes no sense is refused" {
  expect refusal("{each("-1", "1.5", "x", "1000000000000000000", "99999999999999999999")} frame")
    == (1, :bad_time)
  expect refusal("#; 1 {each("", "enter", "exit", "scene", "frame 3", "end a", "start a")}")
    == (2, :bad_event)
  expect refusal("5 frame; 4 end") == (2, :time_goes_back(5))
  expect refusal("5 frame; 4 scene a") == (2, :time_goes_back(5))
  expect refusal("5 scene a; 4 frame") == (2, :time_goes_back(5))
  expect refusal("0 frame; 1 exit a") == (2, :exit_without_enter("a"))
  expect refusal("0 enter a; 0 enter b; 1 exit a") == (3, :wrong_exit("a", "b"))
  expect refusal("0 frame; 1 end; 2 end") == (3, :end_without_frame)

  var reader = Reader.new()
  expect reader.read_line([0xff]) fails BadLine { line_number: 1, problem: :not_utf8 }
}

test "a damaged recording is refused, or has calls that lie within their frames" (
  position: u16,
  new_byte: u8?,
) {
  var input = copy "0 frame\n1 enter é\n2 enter b\n5 frame\n6 exit b\n7 exit é\n9 end\n".bytes
  index = Int(position) % input.size
  if new_byte is some(byte) { input[index] = byte } else { input.truncate(index) }

  var reader = Reader.new()
  for line in input.split('\n') {
    reader.read_line(line) catch _ { return }
  }

  for each in reader.finish().frames {
    expect each.calls.all(call => call.own <= call.duration() and call.end <= each.duration)
  }
}

// Cutting the longer name short leaves half a character, or the other name.
table Name | text: Str {
  short    | "a"
  long     | "aé"
}

// Generated lines are mostly sound, or few recordings would get far.
type Pause = Int where 0 <= it <= 3
type Event = frame | end | enter(Name) | exit | scene(Name) | comment
type Slip = goes_back | exits(Name) | ends | garbled

// Writes a recording, and keeps the call stack in each microsecond of each complete frame.
type Recorder {
  lines: List<Text> = [],
  now: Int = 1,
  stack: List<Text> = [],
  open: List<List<Text>>? = none,
  frames: List<List<List<Text>>> = [],
  ended_at: List<Int> = [],    // the number of the line that ended each of those
  entered_at: List<Int> = [],  // the number of the line that began each call in `stack`
  opened_at: Int = 0,          // the same for the last frame
  scene: Text = "(no scene)",
  scenes: List<Text> = [],  // of each frame that has started
}

fn Recorder.note(edit self, pause: Int, event: Str) {
  if edit @open is some(stacks) { stacks.grow_by(pause, @stack) }
  @now += pause
  @lines.push("{@now} {event}")
}

fn Recorder.keep(edit self, take ended: List<List<Text>>) {
  @frames.push(ended)
  @ended_at.push(@lines.size)
}

fn Recorder.record(edit self, pause: Int, event: Event) {
  match event {
    :frame => {
      @note(pause, "frame")
      @opened_at = @lines.size
      @scenes.push(@scene)
      if replace(edit @open, some([])) is some(ended) { @keep(ended) }
    }
    :end => if @open is not none {
      @note(pause, "end")
      @keep(@open.take() else [])
    }
    :enter(name) => {
      @note(pause, "enter {name.text}")
      @stack.push(name.text)
      @entered_at.push(@lines.size)
    }
    :exit => if @stack.last() is some(name) {
      @note(pause, "exit {name}")
      _ = @stack.pop()
      _ = @entered_at.pop()
    }
    :scene(name) => {
      @note(pause, "scene {name.text}")
      @scene = name.text
    }
    :comment => @lines.push("# 0 exit")
  }
}

fn record(events: [(Pause, Event)]) -> Recorder {
  var recorder = Recorder {}
  recorder.record(0, :frame)
  for (pause, event) in events { recorder.record(pause, event) }
  recorder
}

test "in each microsecond, a frame's calls are the ones that were running" (
  events: List<(Pause, Event)>,
) {
  recorder = record(events)
  recorded = parse(recorder.lines.join("\n"))
  stacks = recorded.frames.map(each => {
    List.filled_by(each.duration, tick => {
      running = each.calls.filter(call => call.start <= tick < call.end)
      running.map(call => copy recorded.names[call.function])
    })
  })

  expect stacks == recorder.frames
  expect scenes_of(recorded) == recorder.scenes[..stacks.size]
  expect recorded.never_exited.map(id => copy recorded.names[id]) == recorder.never_exited()
}

// Leaves out the calls that began in an unfinished last frame.
fn Recorder.never_exited(self) -> [Text] {
  @stack[..@entered_at.count(line => @open is none or line < @opened_at)]
}

test "there's a warning for whatever was left out or never exited, and no other" (
  events: List<(Pause, Event)>,
) {
  recorder = record(events)
  var expected = List<Text>()
  has_calls = recorder.lines[recorder.opened_at..].any(
    line => line.words().get(1) is some("enter" | "exit") and not line.starts_with("#")
  )
  if recorder.open is some(stacks) and (has_calls or not stacks.is_empty()) {
    expected.push("left out the unfinished last frame")
  }

  for name in recorder.never_exited() {
    expected.push_unique("`{name}` never exits, so it's taken to run to the end")
  }

  expect parse(recorder.lines.join("\n")).warnings() == expected
}

// Writes a bad line, and returns what's wrong with it.
fn Recorder.slip(edit self, pause: Int, slip: Slip) -> Problem {
  (step, event, problem): (Int, Text, Problem) = match slip {
    :goes_back => (-1, "frame", :time_goes_back(@now))
    :exits(name) => match @stack.last() {
      none => (pause, "exit {name.text}", :exit_without_enter(name.text))
      some(innermost) =>
        (pause, "exit {innermost}{name.text}", :wrong_exit("{innermost}{name.text}", innermost))
    }
    :ends => {
      @record(0, :end)
      (pause, "end", :end_without_frame)
    }
    :garbled => (pause, "enter", :bad_event)
  }

  @lines.push("{@now + step} {event}")
  problem
}

test "a bad line is refused with its number, wherever it is" (
  events: List<(Pause, Event)>,
  pause: Pause,
  slip: Slip,
) {
  var recorder = record(events)
  problem = recorder.slip(pause, slip)
  rest = each("", "{recorder.now} frame\n", "{recorder.now} fra")
  expect read_whole("{recorder.lines.join("\n")}\n{rest}") fails BadLine {
    line_number: recorder.lines.size,
    problem,
  }
}

test "a sound recording that's cut at any byte keeps just the frames that were complete" (
  events: List<(Pause, Event)>,
) {
  recorder = record(events)
  frames = parse(recorder.lines.join("\n")).frames
  ending = each("\n", "\r\n")
  var written = "", complete = 0
  for at, line in recorder.lines {
    start = written.size
    written.add(line + ending)
    for cut in start + 1..=written.size {
      if cut == start + line.size and recorder.ended_at.has(at + 1) { complete += 1 }
      if complete > 0 {
        expect read_whole(written.bytes[..cut]).frames == frames[..complete]
      }
    }
  }
}

// Checks how `last` is read if it follows these sound lines, and has no line feed.
fn expect_last_line(sound: [Text], last: [u8]) {
  before = "{sound.join("\n")}\n"
  input = concat([before, last])
  with_line_feed = read_whole(concat([input, "\n"])) catch bad {
    without = read_whole(before)
    if without.frames.is_empty() {
      expect read_whole(input) fails bad
      return
    }

    recorded = read_whole(input)
    expect recorded.names == without.names and recorded.frames == without.frames
    expect recorded.scene_names == without.scene_names
    expect recorded.warnings()
      == ["line {sound.size + 1} is cut off, so it's left out"] + without.warnings()
    return
  }

  expect read_whole(input) == with_line_feed
}

test "a last line with no line feed is used if it makes sense, or else left out whole" (
  events: List<(Pause, Event)>,
  pause: Pause,
  slip: Slip,
) {
  var recorder = record(events)
  _ = recorder.slip(pause, slip)
  for at in 1..recorder.lines.size {
    line = recorder.lines[at].bytes
    for cut in 0..=line.size { expect_last_line(recorder.lines[..at], line[..cut]) }
  }
}

test "a last `frame` with too many calls running is left out, and doesn't end the one before" {
  expect_last_line(["0 frame", "1 frame"] + List.filled(1001, "2 enter a"), "3 frame")
}

type Routine = List<Event> where it.size <= 6

// A game does much the same in every frame, so a slip in its script is repeated too.
test "however a routine is repeated, no frame takes over more than 1,000 calls" (routine: Routine) {
  var reader = Reader.new(), depth = 0, now = 0
  for _ in 0..1100 {
    for event in routine {
      now += 1
      if event is :enter(_) {
        reader.read_line("{now} enter a")
        depth += 1
      } else if event is :exit and depth > 0 {
        reader.read_line("{now} exit a")
        depth -= 1
      } else if event is :end and reader.open_frame is not none {
        reader.read_line("{now} end")
      } else if event is :frame {
        reader.read_line("{now} frame") catch _ {
          expect depth > 1000
          return
        }

        expect reader.open_frame is some(open) and open.calls.size == depth and depth <= 1000
      }
    }
  }
}
