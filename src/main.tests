// These tests run the real main on a simulated machine.
import server/scenarios { CommandResult, read_file, run_command }

const small_recording = """
  0 frame
  0 enter render
  9000 exit render
  10000 frame
  10000 enter render
  19100 enter gc
  27100 exit gc
  27100 exit render
  28000 end
  """

const small_list = """
  1 of 2 frames went over the 16.667 ms budget.
  Usual times are medians over the 1 frame within the budget.

  1. gc: 1 slow frame, 1.333 ms over in all
    frame 2: 18.000 ms, 1.333 ms over; gc took 8.000 ms, usually 0.000 ms
      own time: gc +8.000 ms

  """

fn with_tool(scene: fn()) {
  scenarios.run(main, autostart: false, files: [("in", small_recording)], scene)
}

fn refusal(exit_code: u8, message: Str) -> CommandResult {
  CommandResult { exit_code, stderr: "slowframes: {message}\n" }
}

test "`list` reads a file or standard input, and prints or saves" with scenarios {
  with_tool(() => {
    expect run_command("list in") == CommandResult { stdout: small_list }
    expect run_command("list - -o out", input: small_recording) == CommandResult {}
    expect read_file("out") == small_list
  })
}

test "a frame that exactly meets the budget isn't slow" with scenarios {
  with_tool(() => {
    expect run_command("list in --budget 18ms").stdout.starts_with("0 of 2 frames")
    expect run_command("list in --budget 17.999ms").stdout.starts_with("1 of 2 frames")
    expect run_command("list in --budget 1ms").stdout.contains("over the fastest 1 frame.")
    expect run_command("list in --budget 0ms").exit_code == 2
  })
}

test "an unfinished last frame is left out with a warning" with scenarios {
  with_tool(() => {
    expect run_command("list -", input: "{small_recording}\n28000 frame\n28001 enter a")
      == CommandResult {
        stdout: small_list,
        stderr: "slowframes: left out the unfinished last frame\n",
      }
  })
}

test "a call that never exits gets a warning, since its `exit` may have been skipped"
    with scenarios {
  with_tool(() => {
    listed = run_command("list -", input: "0 frame\n1 enter main\n5 end")
    expect listed.exit_code == 0
    expect listed.stderr == "slowframes: `main` never exits, so it's taken to run to the end\n"
  })
}

test "each failure has its message and exit code, and leaves files alone" with scenarios {
  with_tool(() => {
    expect run_command("list - -o in", input: "0 frame\n1 exit a")
      == refusal(1, "line 2: `a` exits, but no call is running")
    expect run_command("list -", input: "") == refusal(1, "the recording has no complete frame")
    expect run_command("list x") == refusal(2, "\"x\": no such file or folder")
    expect run_command("list in -o ./in") == refusal(2, "--out would replace the recording")
    expect run_command("list in -o x/out") == refusal(3, "\"x/out\": no such file or folder")
    expect read_file("in") == small_recording
  })
}

test "a name can't send control characters to the terminal" with scenarios {
  with_tool(() => {
    listed = run_command("list -", input: small_recording.replace("gc", "g\u{1b}c")).stdout
    expect listed == small_list.replace("gc", "g\u{fffd}c")
  })
}

test "`sample` prints a recording that the tool can read" with scenarios {
  with_tool(() => {
    recorded = run_command("sample --frames 3").stdout
    expect run_command("list -", input: recorded).stdout.starts_with("0 of 3 frames")
  })
}
