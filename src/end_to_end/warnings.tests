// The warnings about how a recording ends, and how any warning shows a name.
import server/scenarios { CommandResult, run_command }
import ../main {
  exit_warning, library_warning, scene_warning, two_frames, two_frames_list, unfinished_warning,
  with_tool,
}

fn warnings_for(lines: Str) -> Text {
  run_command("list -", input: lines.replace(";", "\n")).stderr
}

test "an unfinished last frame is left out with a warning" with scenarios {
  with_tool(() => {
    expect run_command("list -", input: "{two_frames}\n40000 frame\n40001 enter a")
      == CommandResult { stdout: two_frames_list, stderr: unfinished_warning }
  })
}

test "a last frame is unfinished even if no time has passed in it" with scenarios {
  with_tool(() => {
    expect warnings_for("0 frame; 5 frame; 5 enter a") == unfinished_warning
  })
}

test "a call that never exits gets a warning, since its `exit` may have been skipped"
    with scenarios {
  with_tool(() => {
    listed = run_command("list -", input: "0 frame\n1 enter main\n5 end")
    expect listed.exit_code == 0
    expect listed.stderr == exit_warning("main")
  })
}

test "one warning doesn't hide another" with scenarios {
  with_tool(() => {
    expect warnings_for("0 frame; 1 enter load; 5 frame; 6 enter a")
      == unfinished_warning + exit_warning("load")
    expect warnings_for("0 frame; 1 enter load; 5 end; 6 enter vsync")
      == exit_warning("load") + exit_warning("vsync")
  })
}

test "a warning shows a name's control characters as the list does" with scenarios {
  listed = """
    1 of 2 frames went over the 16.667 ms budget.
    Usual times are medians over the 1 frame within the budget.

    1. \u{fffd}[8mx: 1 slow frame, 3.333 ms over in all
      frame 2: 20.000 ms, 3.333 ms over; \u{fffd}[8mx took 20.000 ms, usually 0.000 ms
        own time: \u{fffd}[8mx +20.000 ms

    """
  with_tool(() => {
    expect run_command(
      "list -",
      input: "0 frame\n5000 end\n5000 frame\n5000 enter \u{1b}[8mx\n25000 end\n",
    ) == CommandResult { stdout: listed, stderr: exit_warning("\u{fffd}[8mx") }
  })
}

test "the warnings for `--skip` and `--library` show a control character as U+FFFD" with scenarios {
  name = "a{each("\u{1b}", "\n", "\t", "\r", "\u{7f}", "\u{9b}", "\u{202e}")}[8m"
  with_tool(() => {
    expect run_command("list in --skip '{name}' --library '{name}'").stderr
      == scene_warning("a\u{fffd}[8m") + library_warning("a\u{fffd}[8m")
  })
}
