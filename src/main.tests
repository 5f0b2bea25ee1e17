// These tests run the real main on a simulated machine, and cover its commands, files and exit
// codes. Those in end_to_end/ use the same helpers, and have a file for each other subject.
import server/scenarios { CommandResult, read_file, run_command, write_file }
import ./helpers { sketch_lines }

// These two frames take ten lines, and the last has no line feed.
pub const two_frames = """
  0 frame
  0 enter update
  9000 exit update
  9000 end
  16667 frame
  16667 enter update
  25667 enter gc
  34667 exit gc
  34667 exit update
  34667 end
  """

pub const two_frames_list = """
  1 of 2 frames went over the 16.667 ms budget.
  Usual times are medians over the 1 frame within the budget.

  1. gc: 1 slow frame, 1.333 ms over in all
    frame 2: 18.000 ms, 1.333 ms over; gc took 9.000 ms, usually 0.000 ms
      own time: gc +9.000 ms

  """

// Starts the machine with `two_frames` in a file named in.
pub fn with_tool(scene: fn()) {
  scenarios.run(main, autostart: false, files: [("in", two_frames)], scene)
}

pub fn refusal(exit_code: u8, message: Str) -> CommandResult {
  CommandResult { exit_code, stderr: "slowframes: {message}\n" }
}

pub const unfinished_warning = "slowframes: left out the unfinished last frame\n"

pub fn cut_off_warning(line_number: Int) -> Text {
  "slowframes: line {line_number} is cut off, so it's left out\n"
}

pub fn exit_warning(name: Str) -> Text {
  "slowframes: `{name}` never exits, so it's taken to run to the end\n"
}

pub fn scene_warning(name: Str) -> Text { "slowframes: no frame is in scene `{name}`\n" }
pub fn library_warning(name: Str) -> Text { "slowframes: no frame calls `{name}`\n" }

// Expects `list` to print these groups for a sketch of the ordinary frames and then the slow ones.
pub fn expect_groups(
  ordinary: [Str],
  slow: [Str],
  groups: Str,
  options: Str = "",
  stderr: Str = "",
) {
  heading = """
    {slow.size} of {slow.size + ordinary.size} frames went over the 16.667 ms budget.
    Usual times are medians over the {ordinary.size.with_noun("frame", "frames")} within the budget.
    """
  with_tool(() => {
    expect run_command("list - {options}", input: sketch_lines(ordinary + slow))
      == CommandResult { stdout: "{heading}\n\n{groups}\n", stderr }
  })
}

test "`list` reads a file or standard input, and prints or saves" with scenarios {
  with_tool(() => {
    expect run_command("list in") == CommandResult { stdout: two_frames_list }
    expect run_command("list - -o out", input: two_frames) == CommandResult {}
    expect read_file("out") == two_frames_list
  })
}

test "a culprit that's made of thin calls has its color and its time in both frames"
    with scenarios {
  frames = [5, 40].map(micros => {
    "render( 14000 ) update( {"think( 45 ) alloc( {micros} ) ".repeat(40)})"
  })

  with_tool(() => {
    expect run_command("chart - -o game.svg", input: sketch_lines([frames[0], frames[1]]))
      == CommandResult {}
    svg = read_file("game.svg") else panic("it's saved")
    (upper, some(lower)) =
      (svg.cut_text(">slow<").1 else "").cut_text(">ordinary<") else panic("two frames are drawn")
    expect upper.contains(">40× think + 40 more: 3.400 ms (80 thin calls merged); alloc 1.600 ms<")
    expect lower.contains(">40× think + 40 more: 2.000 ms (80 thin calls merged); alloc 0.200 ms<")
    expect upper.contains("fill='#d1432f'") and lower.contains("fill='#d1432f'")
  })
}

test "`sample` prints a recording that the tool can read" with scenarios {
  with_tool(() => {
    recorded = run_command("sample --frames 3").stdout
    expect run_command("list -", input: recorded).stdout.starts_with("0 of 3 frames")
  })
}

test "each failure has its message and exit code, and leaves files alone" with scenarios {
  with_tool(() => {
    expect run_command("list - -o in", input: "0 frame\n1 exit a")
      == refusal(1, "line 2: `a` exits, but no call is running")
    expect run_command("list -", input: "") == refusal(1, "the recording has no complete frame")
    expect run_command("list x") == refusal(2, "\"x\": no such file or folder")
    expect run_command("list in -o ./in") == refusal(2, "--out would replace the recording")
    expect run_command("list in -o x/out") == refusal(3, "\"x/out\": no such file or folder")
    expect read_file("in") == two_frames
  })
}

test "`chart` won't save over its recording" with scenarios {
  recorded = sketch_lines(["a( 5000 )", "a( 20000 )"])
  with_tool(() => {
    write_file("game.rec", recorded)
    expect run_command("chart game.rec -o ./game.rec")
      == refusal(2, "--out would replace the recording")
    expect read_file("game.rec") == recorded
  })
}

test "a name can't send control characters to the terminal" with scenarios {
  with_tool(() => {
    listed = run_command("list -", input: two_frames.replace("gc", "g\u{1b}c")).stdout
    expect listed == two_frames_list.replace("gc", "g\u{fffd}c")
  })
}
