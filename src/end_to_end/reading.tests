// How a recording's lines are read, and when it's refused.
import server/scenarios { CommandResult, read_file, run_command, write_file }
import ../main {
  cut_off_warning, refusal, two_frames, two_frames_list, unfinished_warning, with_tool,
}

const killed_in_exit = "{two_frames}\n40000 frame\n40000 enter update\n49000 exit upd"

test "a recording can have comments, CR LF, spaces in a name and no `end`" with scenarios {
  recorded = """
    # 30 frames a second

    0 frame
    0 enter find path (ai.lua:40)
    33300 exit find path (ai.lua:40)
    33300 frame
    33300 enter find path (ai.lua:40)
    66601 exit find path (ai.lua:40)
    66601 frame

    """
  listed = """
    1 of 2 frames went over the 33.300 ms budget.
    Usual times are medians over the 1 frame within the budget.

    1. find path (ai.lua:40): 1 slow frame, 0.001 ms over in all
      frame 2: 33.301 ms, 0.001 ms over; find path (ai.lua:40) took 33.301 ms, usually 33.300 ms
        own time: find path (ai.lua:40) +0.001 ms

    """
  with_tool(() => {
    expect run_command("list - -b 33.3ms", input: recorded.replace("\n", "\r\n"))
      == CommandResult { stdout: listed }
  })
}

test "a call that crosses frames counts in each, and not in the time between them" with scenarios {
  recorded = """
    0 enter main
    0 frame
    5000 end
    16667 frame
    21667 end
    33334 frame
    38334 enter load
    53334 end
    66668 frame
    79668 exit load
    84668 end
    84668 exit main

    """
  listed = """
    2 of 4 frames went over the 16.667 ms budget.
    Usual times are medians over the 2 frames within the budget.

    1. load: 2 slow frames, 4.666 ms over in all
      frame 3: 20.000 ms, 3.333 ms over; load took 15.000 ms, usually 0.000 ms
        own time: load +15.000 ms
      frame 4: 18.000 ms, 1.333 ms over; load took 13.000 ms, usually 0.000 ms
        own time: load +13.000 ms

    """
  with_tool(() => {
    expect run_command("list -", input: recorded) == CommandResult { stdout: listed }
  })
}

test "a last line that makes sense needs no line feed" with scenarios {
  with_tool(() => {
    expect run_command("list -", input: two_frames) == CommandResult { stdout: two_frames_list }
  })
}

test "a last line that's cut off is left out, with a warning before the others" with scenarios {
  with_tool(() => {
    expect run_command("list -", input: "{two_frames}\n400")
      == CommandResult { stdout: two_frames_list, stderr: cut_off_warning(11) }

    write_file("game.rec", killed_in_exit)
    expect run_command("list game.rec")
      == CommandResult { stdout: two_frames_list, stderr: cut_off_warning(13) + unfinished_warning }

    expect run_command("chart - -o game.svg", input: "{two_frames}\n40000 frame\n40000 enter ")
      == CommandResult { stderr: cut_off_warning(12) }
    expect read_file("game.svg") == run_command("chart -", input: two_frames).stdout
  })
}

test "a line that's cut off doesn't end its frame" with scenarios {
  first_frame_list = """
    0 of 1 frame went over the 16.667 ms budget.
    Usual times are medians over the 1 frame within the budget.

    """
  with_tool(() => {
    expect run_command("list -", input: two_frames.replace("34667 end", "34667 fra"))
      == CommandResult {
        stdout: first_frame_list,
        stderr: cut_off_warning(10) + unfinished_warning,
      }
  })
}

test "a bad line is refused if a line feed follows it, or no frame is complete" with scenarios {
  with_tool(() => {
    expect run_command("list -", input: "{killed_in_exit}\n")
      == refusal(1, "line 13: `upd` exits, but the innermost call is `update`")
    expect run_command("list -", input: "{two_frames}\n40000 exit gc\n400")
      == refusal(1, "line 11: `gc` exits, but no call is running")
    expect run_command("list -", input: "0 frame\n0 enter update\n9000 exit upd")
      == refusal(1, "line 3: `upd` exits, but the innermost call is `update`")
  })
}

test "a time that goes back gets the recording refused, and nothing is charted" with scenarios {
  recorded = "0 frame\n9000 end\n16667 frame\n16000 enter update\n20000 exit update\n20000 end\n"
  with_tool(() => {
    expect run_command("chart -", input: recorded)
      == refusal(1, "line 4: the time is before 16667, the time of the last event")
  })
}

test "a recording that skips an `exit` in every frame is refused before its calls pile up"
    with scenarios {
  with_tool(() => {
    frames =
      List.filled_by(1500, at => "{at} enter tick\n{at} frame\n{at} exit tick\n{at} enter update\n")
    expect run_command("list -", input: frames.join("")) == refusal(
      1,
      "line 4002: over 1,000 calls are running as this frame starts, so `update` may be missing an `exit`",
    )
  })
}
