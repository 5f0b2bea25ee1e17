// These tests run the real main on a simulated machine.
import server/scenarios { CommandResult, read_file, run_command, write_file }
import ./helpers { sketch_lines }

// These two frames take ten lines, and the last has no line feed.
const two_frames = """
  0 frame
  0 enter update
  9000 exit update
  9000 end
  16667 frame
  16667 enter update
  25667 enter gc
  34667 exit gc
  34667 exit update
  34667 end
  """

const two_frames_list = """
  1 of 2 frames went over the 16.667 ms budget.
  Usual times are medians over the 1 frame within the budget.

  1. gc: 1 slow frame, 1.333 ms over in all
    frame 2: 18.000 ms, 1.333 ms over; gc took 9.000 ms, usually 0.000 ms
      own time: gc +9.000 ms

  """

// Starts the machine with `two_frames` in a file named in.
fn with_tool(scene: fn()) {
  scenarios.run(main, autostart: false, files: [("in", two_frames)], scene)
}

fn refusal(exit_code: u8, message: Str) -> CommandResult {
  CommandResult { exit_code, stderr: "slowframes: {message}\n" }
}

const unfinished_warning = "slowframes: left out the unfinished last frame\n"

fn cut_off_warning(line_number: Int) -> Text {
  "slowframes: line {line_number} is cut off, so it's left out\n"
}

fn exit_warning(name: Str) -> Text {
  "slowframes: `{name}` never exits, so it's taken to run to the end\n"
}

fn scene_warning(name: Str) -> Text { "slowframes: no frame is in scene `{name}`\n" }
fn library_warning(name: Str) -> Text { "slowframes: no frame calls `{name}`\n" }

// Expects `list` to print these groups for a sketch of the ordinary frames and then the slow ones.
fn expect_groups(ordinary: [Str], slow: [Str], groups: Str, options: Str = "", stderr: Str = "") {
  heading = """
    {slow.size} of {slow.size + ordinary.size} frames went over the 16.667 ms budget.
    Usual times are medians over the {ordinary.size.with_noun("frame", "frames")} within the budget.
    """
  with_tool(() => {
    expect run_command("list - {options}", input: sketch_lines(ordinary + slow))
      == CommandResult { stdout: "{heading}\n\n{groups}\n", stderr }
  })
}

test "`list` reads a file or standard input, and prints or saves" with scenarios {
  with_tool(() => {
    expect run_command("list in") == CommandResult { stdout: two_frames_list }
    expect run_command("list - -o out", input: two_frames) == CommandResult {}
    expect read_file("out") == two_frames_list
  })
}

test "a frame that exactly meets the budget isn't slow" with scenarios {
  with_tool(() => {
    expect run_command("list in --budget 18ms").stdout.starts_with("0 of 2 frames")
    expect run_command("list in --budget 17.999ms").stdout.starts_with("1 of 2 frames")
    expect run_command("list in --budget 1ms").stdout.contains("over the fastest 1 frame.")
    expect run_command("list in --budget 0ms").exit_code == 2
  })
}

test "an unfinished last frame is left out with a warning" with scenarios {
  with_tool(() => {
    expect run_command("list -", input: "{two_frames}\n40000 frame\n40001 enter a")
      == CommandResult { stdout: two_frames_list, stderr: unfinished_warning }
  })
}

test "a call that never exits gets a warning, since its `exit` may have been skipped"
    with scenarios {
  with_tool(() => {
    listed = run_command("list -", input: "0 frame\n1 enter main\n5 end")
    expect listed.exit_code == 0
    expect listed.stderr == exit_warning("main")
  })
}

fn warnings_for(lines: Str) -> Text {
  run_command("list -", input: lines.replace(";", "\n")).stderr
}

test "one warning doesn't hide another" with scenarios {
  with_tool(() => {
    expect warnings_for("0 frame; 1 enter load; 5 frame; 6 enter a")
      == unfinished_warning + exit_warning("load")
    expect warnings_for("0 frame; 1 enter load; 5 end; 6 enter vsync")
      == exit_warning("load") + exit_warning("vsync")
  })
}

test "a last frame is unfinished even if no time has passed in it" with scenarios {
  with_tool(() => {
    expect warnings_for("0 frame; 5 frame; 5 enter a") == unfinished_warning
  })
}

const killed_in_exit = "{two_frames}\n40000 frame\n40000 enter update\n49000 exit upd"

test "a last line that's cut off is left out, with a warning before the others" with scenarios {
  with_tool(() => {
    expect run_command("list -", input: "{two_frames}\n400")
      == CommandResult { stdout: two_frames_list, stderr: cut_off_warning(11) }

    write_file("game.rec", killed_in_exit)
    expect run_command("list game.rec")
      == CommandResult { stdout: two_frames_list, stderr: cut_off_warning(13) + unfinished_warning }

    expect run_command("chart - -o game.svg", input: "{two_frames}\n40000 frame\n40000 enter ")
      == CommandResult { stderr: cut_off_warning(12) }
    expect read_file("game.svg") == run_command("chart -", input: two_frames).stdout
  })
}

test "a line that's cut off doesn't end its frame" with scenarios {
  first_frame_list = """
    0 of 1 frame went over the 16.667 ms budget.
    Usual times are medians over the 1 frame within the budget.

    """
  with_tool(() => {
    expect run_command("list -", input: two_frames.replace("34667 end", "34667 fra"))
      == CommandResult {
        stdout: first_frame_list,
        stderr: cut_off_warning(10) + unfinished_warning,
      }
  })
}

test "a last line that makes sense needs no line feed" with scenarios {
  with_tool(() => {
    expect run_command("list -", input: two_frames) == CommandResult { stdout: two_frames_list }
  })
}

test "a bad line is refused if a line feed follows it, or no frame is complete" with scenarios {
  with_tool(() => {
    expect run_command("list -", input: "{killed_in_exit}\n")
      == refusal(1, "line 13: `upd` exits, but the innermost call is `update`")
    expect run_command("list -", input: "{two_frames}\n40000 exit gc\n400")
      == refusal(1, "line 11: `gc` exits, but no call is running")
    expect run_command("list -", input: "0 frame\n0 enter update\n9000 exit upd")
      == refusal(1, "line 3: `upd` exits, but the innermost call is `update`")
  })
}

test "a recording that skips an `exit` in every frame is refused before its calls pile up"
    with scenarios {
  with_tool(() => {
    frames =
      List.filled_by(1500, at => "{at} enter tick\n{at} frame\n{at} exit tick\n{at} enter update\n")
    expect run_command("list -", input: frames.join("")) == refusal(
      1,
      "line 4002: over 1,000 calls are running as this frame starts, so `update` may be missing an `exit`",
    )
  })
}

test "each failure has its message and exit code, and leaves files alone" with scenarios {
  with_tool(() => {
    expect run_command("list - -o in", input: "0 frame\n1 exit a")
      == refusal(1, "line 2: `a` exits, but no call is running")
    expect run_command("list -", input: "") == refusal(1, "the recording has no complete frame")
    expect run_command("list x") == refusal(2, "\"x\": no such file or folder")
    expect run_command("list in -o ./in") == refusal(2, "--out would replace the recording")
    expect run_command("list in -o x/out") == refusal(3, "\"x/out\": no such file or folder")
    expect read_file("in") == two_frames
  })
}

test "a name can't send control characters to the terminal" with scenarios {
  with_tool(() => {
    listed = run_command("list -", input: two_frames.replace("gc", "g\u{1b}c")).stdout
    expect listed == two_frames_list.replace("gc", "g\u{fffd}c")
  })
}

test "`sample` prints a recording that the tool can read" with scenarios {
  with_tool(() => {
    recorded = run_command("sample --frames 3").stdout
    expect run_command("list -", input: recorded).stdout.starts_with("0 of 3 frames")
  })
}

test "a wrapper isn't blamed because it has a long, deep call elsewhere" with scenarios {
  steering = "ai( 100 think( 100 pcall( 10 steer( 6000 ) ) ) )"
  expect_groups(
    ["update( 100 {steering} {"pcall( 10 find_path( 100 ) ) ".repeat(4)})"],
    ["update( 100 {steering} {"pcall( 10 find_path( 4000 ) ) ".repeat(4)})"],
    """
      1. find_path: 1 slow frame, 5.683 ms over in all
        frame 2: 22.350 ms, 5.683 ms over; find_path took 16.000 ms, usually 0.400 ms
          own time: find_path +15.600 ms
      """,
  )
}

test "a helper is blamed for its extra calls, though its longest call is elsewhere" with scenarios {
  expect_groups(
    ["update( 9000 spawn( 100 ) ) gc( 2500 )"],
    ["update( 9000 spawn( 100 {"gc( 2000 ) ".repeat(4)}) ) gc( 2500 )"],
    """
      1. gc: 1 slow frame, 2.933 ms over in all
        frame 2: 19.600 ms, 2.933 ms over; gc took 10.500 ms, usually 2.500 ms
          own time: gc +8.000 ms
      """,
  )
}

test "of two functions that call each other, the one that slowed down is blamed" with scenarios {
  expect_groups(
    ["on_hit( 100 emit( 10 sound( 9000 ) ) ) {"emit( 10 on_hit( 100 ) ) ".repeat(3)}"],
    ["on_hit( 100 emit( 10 sound( 9000 ) ) ) {"emit( 10 on_hit( 3100 ) ) ".repeat(3)}"],
    """
      1. on_hit: 1 slow frame, 1.773 ms over in all
        frame 2: 18.440 ms, 1.773 ms over; on_hit took 18.410 ms, usually 9.410 ms
          own time: on_hit +9.000 ms
      """,
  )
}

test "a wrapper that runs both around and inside the slow function isn't blamed" with scenarios {
  expect_groups(
    ["pcall( 10 update( 500 pcall( 10 physics( 9000 ) ) ) )"],
    ["pcall( 10 update( 8500 pcall( 10 physics( 9000 ) ) ) )"],
    """
      1. update: 1 slow frame, 0.853 ms over in all
        frame 2: 17.520 ms, 0.853 ms over; update took 17.510 ms, usually 9.510 ms
          own time: update +8.000 ms
      """,
  )
}

test "a new job is blamed ahead of the wrapper around it and its parts" with scenarios {
  parts = "pcall( 10 clone( 3000 ) ) pcall( 10 compile( 3000 ) ) pcall( 10 place( 3000 ) )"
  expect_groups(["render( 9000 )"], ["render( 9000 ) pcall( 10 spawn_wave( 500 {parts} ) )"], """
    1. spawn_wave: 1 slow frame, 1.873 ms over in all
      frame 2: 18.540 ms, 1.873 ms over; spawn_wave took 9.530 ms, usually 0.000 ms
        own time: clone +3.000 ms
    """)
}

test "a callee that explains exactly half of the growth doesn't take the blame" with scenarios {
  expect_groups(
    ["update( 9000 spawn( 100 ) ) gc( 2500 )"],
    ["update( 9000 spawn( 3100 log( 1000 ) gc( 2000 ) gc( 2000 ) ) ) gc( 2500 )"],
    """
      1. spawn: 1 slow frame, 2.933 ms over in all
        frame 2: 19.600 ms, 2.933 ms over; spawn took 8.100 ms, usually 0.100 ms
          own time: gc +4.000 ms
      """,
  )
}

test "a callee that explains just over half of the growth takes the blame" with scenarios {
  expect_groups(
    ["update( 9000 spawn( 100 ) ) gc( 2500 )"],
    ["update( 9000 spawn( 4099 gc( 2000 ) gc( 2001 ) ) ) gc( 2500 )"],
    """
      1. gc: 1 slow frame, 2.933 ms over in all
        frame 2: 19.600 ms, 2.933 ms over; gc took 6.501 ms, usually 2.500 ms
          own time: gc +4.001 ms
      """,
  )
}

test "a level's stutter isn't blamed on work that its menu never does" with scenarios {
  level = "physics( 4000 ) render( 9000 )"
  recorded = sketch_lines([
    "menu: menu( 2000 )",
    "menu( 2000 )",
    "menu( 2000 )",
    "level 1: {level}",
    "{level} gc( 6000 )",
    level,
  ])
  listed = """
    1 of 6 frames went over the 16.667 ms budget.
    Each frame is compared with the ordinary frames of its own scene.
      menu: 0 of 3 frames over, 3 ordinary
      level 1: 1 of 3 frames over, 2 ordinary

    1. gc: 1 slow frame, 2.333 ms over in all
      frame 5 (level 1): 19.000 ms, 2.333 ms over; gc took 6.000 ms, usually 0.000 ms
        own time: gc +6.000 ms

    """
  with_tool(() => {
    expect run_command("list -", input: recorded) == CommandResult { stdout: listed }
  })
}

test "each scene has its own usual times, and a group can span scenes" with scenarios {
  world = "render( 6000 ) stream( 8000 )"
  recorded = sketch_lines([
    "world: {world}",
    world,
    "cave: render( 11000 ) gc( 1000 )",
    "render( 11000 ) stream( 8000 ) gc( 1000 )",
    "render( 11000 ) gc( 7000 )",
    "world: {world} gc( 4000 )",
  ])
  listed = """
    3 of 6 frames went over the 16.667 ms budget.
    Each frame is compared with the ordinary frames of its own scene.
      world: 1 of 3 frames over, 2 ordinary
      cave: 2 of 3 frames over, 1 ordinary

    1. stream: 1 slow frame, 3.333 ms over in all
      frame 4 (cave): 20.000 ms, 3.333 ms over; stream took 8.000 ms, usually 0.000 ms
        own time: stream +8.000 ms

    2. gc: 2 slow frames, 2.666 ms over in all
      frame 5 (cave): 18.000 ms, 1.333 ms over; gc took 7.000 ms, usually 1.000 ms
        own time: gc +6.000 ms
      frame 6 (world): 18.000 ms, 1.333 ms over; gc took 4.000 ms, usually 0.000 ms
        own time: gc +4.000 ms

    """
  with_tool(() => {
    write_file("game.rec", recorded)
    expect run_command("list game.rec") == CommandResult { stdout: listed }
  })
}

test "a change of scene counts from the next frame, and `(no scene)` can be named" with scenarios {
  recorded = """
    0 frame
    0 enter update
    3000 exit update
    3000 end
    3000 frame
    3000 enter update
    6000 scene fade
    6000 enter load
    26000 exit load
    26000 scene town
    26000 exit update
    26000 end
    26000 frame
    26000 enter update
    38000 exit update
    38000 end
    38000 scene (no scene)
    38000 frame
    38000 enter update
    43000 exit update
    43000 end

    """
  listed = """
    1 of 4 frames went over the 16.667 ms budget.
    Each frame is compared with the ordinary frames of its own scene.
      (no scene): 1 of 3 frames over, 2 ordinary
      town: 0 of 1 frame over, 1 ordinary

    1. load: 1 slow frame, 6.333 ms over in all
      frame 2 ((no scene)): 23.000 ms, 6.333 ms over; load took 20.000 ms, usually 0.000 ms
        own time: load +20.000 ms

    """
  with_tool(() => {
    expect run_command("list -", input: recorded) == CommandResult { stdout: listed }
  })
}

test "a scene with no complete frame changes no output" with scenarios {
  recorded = """
    0 frame
    0 enter update
    9000 exit update
    9000 end
    9000 frame
    9000 enter update
    18000 enter gc
    27000 exit gc
    27000 exit update
    27000 end
    40000 scene level 2
    40000 frame
    40000 enter update
    45000 sce
    """
  with_tool(() => {
    stderr = cut_off_warning(14) + unfinished_warning
    expect run_command("list -", input: recorded)
      == CommandResult { stdout: two_frames_list, stderr }
    expect run_command("chart -", input: recorded).stdout
      == run_command("chart -", input: two_frames).stdout
  })
}

test "a scene's counts have commas, and say when slow frames are ordinary too" with scenarios {
  recorded = sketch_lines(
    List.filled(1000, "a: 1"[..])
      + ["b: 1"]
      + List.filled(9, "3"[..])
      + ["c: 1"]
      + List.filled(10, "3"[..])
  )
  with_tool(() => {
    expect run_command("list - -b 2us", input: recorded).stdout.lines()[2..5] == [
      "  a: 0 of 1,000 frames over, 1,000 ordinary",
      "  b: 9 of 10 frames over, 1 ordinary",
      "  c: 10 of 11 frames over, 2 ordinary (the fastest tenth)",
    ]
  })
}

fn boss_fight() -> Text {
  boss = "render( 9000 ) particles( 12000 )"
  sketch_lines([
    "menu: menu( 2000 )",
    "loading: load( 900000 )",
    "load( 4000 )",
    "boss: {boss}",
    boss,
    "{boss} gc( 6000 )",
  ])
}

test "a skipped scene's frames aren't counted, and the others keep their numbers" with scenarios {
  listed = """
    3 of 4 frames went over the 16.667 ms budget.
    Each frame is compared with the ordinary frames of its own scene.
      menu: 0 of 1 frame over, 1 ordinary
      loading: 2 frames skipped
      boss: 3 of 3 frames over, 1 ordinary (the fastest tenth)

    1. gc: 1 slow frame, 10.333 ms over in all
      frame 6 (boss): 27.000 ms, 10.333 ms over; gc took 6.000 ms, usually 0.000 ms
        own time: gc +6.000 ms

    2. (no single culprit): 2 slow frames, 8.666 ms over in all
      frame 4 (boss): 21.000 ms, 4.333 ms over; nothing grew enough to be blamed
      frame 5 (boss): 21.000 ms, 4.333 ms over; nothing grew enough to be blamed

    """
  with_tool(() => {
    expect run_command("list - --skip loading", input: boss_fight())
      == CommandResult { stdout: listed }
  })
}

test "several scenes can be skipped" with scenarios {
  listed = """
    1 of 2 frames went over the 20.000 ms budget.
    Each frame is compared with the ordinary frames of its own scene.
      menu: 1 frame skipped
      loading: 1 of 2 frames over, 1 ordinary
      boss: 3 frames skipped

    1. load: 1 slow frame, 880.000 ms over in all
      frame 2 (loading): 900.000 ms, 880.000 ms over; load took 900.000 ms, usually 4.000 ms
        own time: load +896.000 ms

    """
  with_tool(() => {
    expect run_command(
      "list - --skip menu --skip credits --skip boss --budget 20ms",
      input: boss_fight(),
    ) == CommandResult { stdout: listed, stderr: scene_warning("credits") }
  })
}

test "a name that no complete frame has gets one warning, after the others" with scenarios {
  recorded = "{two_frames}\n40000 scene late\n40000 frame\n40000 enter update\n"
  with_tool(() => {
    expect run_command("list - --skip late --skip gc --skip late --skip a,b", input: recorded)
      == CommandResult {
        stdout: two_frames_list,
        stderr: unfinished_warning
          + scene_warning("late")
          + scene_warning("gc")
          + scene_warning("a,b"),
      }

    expect run_command("list - --skip '(no scene)'", input: boss_fight()).stderr
      == scene_warning("(no scene)")
  })
}

test "nothing is written if every frame is skipped" with scenarios {
  recorded = sketch_lines(["menu( 2000 )", "loading: load( 900000 )"])
  with_tool(() => {
    expect run_command("chart - --skip '(no scene)' --skip loading", input: recorded)
      == refusal(2, "every frame is skipped")
    expect run_command("list in -o out --skip '(no scene)' --skip x") == CommandResult {
      exit_code: 2,
      stderr: scene_warning("x") + "slowframes: every frame is skipped\n",
    }

    expect read_file("out") is none
  })
}

test "a skipped scene's lines are still checked" with scenarios {
  recorded =
    "0 scene menu\n0 frame\n2000 end\n2000 scene loading\n2000 frame\n3000 scene\n9000 end\n"
  with_tool(() => {
    expect run_command("list - --skip loading", input: recorded) == refusal(
      1,
      "line 6: expected `frame`, `end`, `enter NAME`, `exit NAME` or `scene NAME` after the time",
    )
  })
}

const render = "render( 9000 )"

test "a library function's frames join the groups of its callers" with scenarios {
  expect_groups(
    [render, render],
    [
      "{render} save( 500 json_encode( 9000 ) )",
      "{render} inventory( 500 json_encode( 11000 ) )",
      "{render} save( 11000 )",
      "{render} gc( 8000 )",
    ],
    """
      1. save: 2 slow frames, 5.166 ms over in all
        frame 3: 18.500 ms, 1.833 ms over; save took 9.500 ms, usually 0.000 ms
          own time: json_encode +9.000 ms
        frame 5: 20.000 ms, 3.333 ms over; save took 11.000 ms, usually 0.000 ms
          own time: save +11.000 ms

      2. inventory: 1 slow frame, 3.833 ms over in all
        frame 4: 20.500 ms, 3.833 ms over; inventory took 11.500 ms, usually 0.000 ms
          own time: json_encode +11.000 ms

      3. gc: 1 slow frame, 0.333 ms over in all
        frame 6: 17.000 ms, 0.333 ms over; gc took 8.000 ms, usually 0.000 ms
          own time: gc +8.000 ms
      """,
    options: "--library json_encode",
  )
}

test "blame moves up through library functions, and only as far as the nearest caller"
    with scenarios {
  usual = "update( 2000 save( 500 pcall( 100 json_encode( 1000 ) ) ) ) {render}"
  expect_groups(
    [usual, usual],
    ["update( 2000 save( 500 pcall( 100 json_encode( 8000 ) ) ) ) {render}"],
    """
      1. save: 1 slow frame, 2.933 ms over in all
        frame 3: 19.600 ms, 2.933 ms over; save took 8.600 ms, usually 1.600 ms
          own time: json_encode +7.000 ms
      """,
    options: "--library json_encode --library pcall",
  )
}

test "the caller for which a library function grew most is blamed, and not its heaviest user"
    with scenarios {
  usual = "render( 3000 ) hud( 500 json_encode( 8000 ) ) save( 500 json_encode( 1000 ) )"
  expect_groups(
    [usual, usual],
    ["render( 3000 ) hud( 500 json_encode( 10000 ) ) save( 500 json_encode( 5000 ) )"],
    """
      1. save: 1 slow frame, 2.333 ms over in all
        frame 3: 19.000 ms, 2.333 ms over; save took 5.500 ms, usually 1.500 ms
          own time: json_encode +6.000 ms
      """,
    options: "--library json_encode",
  )
}

test "a tie between callers goes to the one that the recording names first" with scenarios {
  usual = "save( 100 ) {render}"
  expect_groups(
    [usual, usual],
    ["net_sync( 300 json_encode( 4500 ) ) save( 100 json_encode( 4500 ) ) {render}"],
    """
      1. save: 1 slow frame, 1.733 ms over in all
        frame 3: 18.400 ms, 1.733 ms over; save took 4.600 ms, usually 0.100 ms
          own time: json_encode +9.000 ms
      """,
    options: "--library json_encode",
  )
}

test "a library function's recursion doesn't count against its caller" with scenarios {
  expect_groups(
    [render, render],
    [
      "{render} save( 100 json_encode( 100 json_encode( 100 json_encode( 3800 ) ) ) )"
        + " net_sync( 100 json_encode( 2500 ) json_encode( 2500 ) )",
    ],
    """
      1. net_sync: 1 slow frame, 1.533 ms over in all
        frame 3: 18.200 ms, 1.533 ms over; net_sync took 5.100 ms, usually 0.000 ms
          own time: json_encode +9.000 ms
      """,
    options: "--library json_encode",
  )
}

test "a library function with no caller keeps the blame, and so does a culprit inside one"
    with scenarios {
  expect_groups(
    [render, render],
    [
      "{render} pcall( 100 json_encode( 10000 ) )",
      "{render} rank( 100 pcall( 100 score( 9000 ) ) )",
    ],
    """
      1. json_encode: 1 slow frame, 2.433 ms over in all
        frame 3: 19.100 ms, 2.433 ms over; json_encode took 10.000 ms, usually 0.000 ms
          own time: json_encode +10.000 ms

      2. score: 1 slow frame, 1.533 ms over in all
        frame 4: 18.200 ms, 1.533 ms over; score took 9.000 ms, usually 0.000 ms
          own time: score +9.000 ms
      """,
    options: "--library pcall --library json_encode",
  )
}

test "each scene has its own usual times for callers, and a call in a skipped frame counts"
    with scenarios {
  town = "render( 3000 ) hud( 500 json_encode( 8000 ) ) save( 500 json_encode( 1000 ) )"
  cave = "render( 3000 ) hud( 500 json_encode( 1000 ) ) save( 500 json_encode( 4000 ) )"
  recorded = sketch_lines([
    "town: {town}",
    town,
    "render( 3000 ) hud( 500 json_encode( 10000 ) ) save( 500 json_encode( 5000 ) )",
    "cave: {cave}",
    cave,
    "render( 3000 ) hud( 500 json_encode( 8000 ) ) save( 500 json_encode( 6000 ) )",
    "loading: unzip( 90000 )",
  ])
  listed = """
    2 of 6 frames went over the 16.667 ms budget.
    Each frame is compared with the ordinary frames of its own scene.
      town: 1 of 3 frames over, 2 ordinary
      cave: 1 of 3 frames over, 2 ordinary
      loading: 1 frame skipped

    1. save: 1 slow frame, 2.333 ms over in all
      frame 3 (town): 19.000 ms, 2.333 ms over; save took 5.500 ms, usually 1.500 ms
        own time: json_encode +6.000 ms

    2. hud: 1 slow frame, 1.333 ms over in all
      frame 6 (cave): 18.000 ms, 1.333 ms over; hud took 8.500 ms, usually 1.500 ms
        own time: json_encode +9.000 ms

    """
  with_tool(() => {
    expect run_command(
      "list - --library json_encode --library unzip --skip loading",
      input: recorded,
    ) == CommandResult { stdout: listed }
  })
}

test "a library name that no frame calls gets a warning, and changes nothing" with scenarios {
  expect_groups(
    [render, render],
    ["{render} save( 500 json_encode( 9000 ) )"],
    """
      1. json_encode: 1 slow frame, 1.833 ms over in all
        frame 3: 18.500 ms, 1.833 ms over; json_encode took 9.000 ms, usually 0.000 ms
          own time: json_encode +9.000 ms
      """,
    options: "--library zip",
    stderr: library_warning("zip"),
  )
}

test "a name that no complete frame calls gets one warning, after all the others" with scenarios {
  // `vsync` only runs between frames, and `late` in one that's unfinished.
  recorded = "{two_frames}\n35000 enter vsync\n40000 exit vsync\n40000 frame\n40000 enter late\n"
  names = ["late", "GC", "vsync", "late", "(idle)", "a,b"]
  options = names.map(name => "--library '{name}'").join(" ")
  with_tool(() => {
    expect run_command("list - {options} --library update --skip x", input: recorded)
      == CommandResult {
        stdout: two_frames_list,
        stderr: unfinished_warning
          + scene_warning("x")
          + ["late", "GC", "vsync", "(idle)", "a,b"].map(name => library_warning(name)).join(""),
      }

    expect run_command("chart in --library zip --library gc --skip '(no scene)'") == CommandResult {
      exit_code: 2,
      stderr: library_warning("zip") + "slowframes: every frame is skipped\n",
    }
  })
}

test "a caller can be a call that began before the frame" with scenarios {
  recorded =
    "0 enter main\n0 frame\n9000 frame\n9000 enter gc\n29000 exit gc\n29000 exit main\n29000 end"
  with_tool(() => {
    expect run_command("list - --library gc", input: recorded).stdout
      .contains("main took 20.000 ms, usually 9.000 ms")
  })
}

test "`chart` colors the caller that's blamed" with scenarios {
  with_tool(() => {
    svg = run_command("chart in --library gc").stdout
    colored = svg.lines().filter(line => line.contains("call culprit"))
    expect colored.map(bar => bar.cut_text("<title>").1?.cut(' ').0 else "")
      == ["update:", "update:"]
    expect svg.contains(">1. update<") and svg.contains("update took 18.000 ms, usually 9.000 ms")
    expect svg.contains("Own time that grew most: gc +9.000 ms.")
  })
}

test "a library function's caller isn't blamed for a microsecond of noise" with scenarios {
  expect_groups(
    ["json( 1000 ) hud( 100 json( 100 ) )"],
    ["json( 21000 ) hud( 101 json( 100 ) )"],
    """
      1. json: 1 slow frame, 4.534 ms over in all
        frame 2: 21.201 ms, 4.534 ms over; json took 21.100 ms, usually 1.100 ms
          own time: json +20.000 ms
      """,
    options: "--library json",
  )
}

test "a caller's total and its library time each have to grow by a quarter of the overrun"
    with scenarios {
  expect_groups(
    ["json( 1000 ) hud( 100 json( 100 ) ) save( 5000 json( 100 ) )"],
    [
      "json( 14367 ) hud( 100 json( 1100 ) ) save( 5000 json( 100 ) )",
      "json( 13368 ) hud( 1100 json( 1099 ) ) save( 5000 json( 100 ) )",
      "json( 8367 ) hud( 100 json( 2100 ) ) save( json( 6099 ) ) draw( 4001 )",
      "json( 8367 ) hud( 100 json( 2100 ) ) save( json( 6100 ) ) draw( 4000 )",
    ],
    """
      1. hud: 2 slow frames, 8.000 ms over in all
        frame 2: 20.667 ms, 4.000 ms over; hud took 1.200 ms, usually 0.200 ms
          own time: json +14.367 ms
        frame 4: 20.667 ms, 4.000 ms over; hud took 2.200 ms, usually 0.200 ms
          own time: json +15.366 ms

      2. json: 1 slow frame, 4.000 ms over in all
        frame 3: 20.667 ms, 4.000 ms over; json took 14.567 ms, usually 1.200 ms
          own time: json +13.367 ms

      3. save: 1 slow frame, 4.000 ms over in all
        frame 5: 20.667 ms, 4.000 ms over; save took 6.100 ms, usually 5.100 ms
          own time: json +15.367 ms
      """,
    options: "--library json",
  )
}

test "a shared helper isn't blamed for growth outside the function that grew most" with scenarios {
  expect_groups(
    ["update( 1000 pcall( ai( 6000 ) ) ) render( pcall( draw( 3000 ) ) )"],
    ["update( 11000 pcall( ai( 6000 ) ) ) render( pcall( draw( 9000 ) ) )"],
    """
      1. update: 1 slow frame, 9.333 ms over in all
        frame 2: 26.000 ms, 9.333 ms over; update took 17.000 ms, usually 7.000 ms
          own time: update +10.000 ms
      """,
  )
}

test "a helper has to pass its median inside what grew most, by over half of that growth"
    with scenarios {
  expect_groups(
    [
      "ai( 1000 ray( 1000 ) ) audio( 100 ray( 7000 ) )",
      "ai( 1000 ray( 6000 ) ) audio( 100 ray( 2000 ) )",
      "ai( 1000 ray( 8000 ) ) audio( 100 )",
    ],
    [
      "ai( 6000 ray( 11000 ) ) audio( 100 ray( 2001 ) )",
      "ai( 5999 ray( 11001 ) ) audio( 100 ray( 2000 ) )",
    ],
    """
      1. ai: 1 slow frame, 2.434 ms over in all
        frame 4: 19.101 ms, 2.434 ms over; ai took 17.000 ms, usually 7.000 ms
          own time: ray +5.001 ms

      2. ray: 1 slow frame, 2.433 ms over in all
        frame 5: 19.100 ms, 2.433 ms over; ray took 13.001 ms, usually 8.000 ms
          own time: ray +5.001 ms
      """,
  )
}

test "a library function that calls back is blamed on the caller whose call slowed down"
    with scenarios {
  expect_groups(
    ["world( each( 10 enemy( 10 each( 100 ) ) ) )"],
    [
      "world( each( 10 enemy( 10 each( 20000 ) ) ) )",
      "world( each( 19910 enemy( 10 each( 100 ) ) ) )",
    ],
    """
      1. enemy: 1 slow frame, 3.353 ms over in all
        frame 2: 20.020 ms, 3.353 ms over; enemy took 20.010 ms, usually 0.110 ms
          own time: each +19.900 ms

      2. world: 1 slow frame, 3.353 ms over in all
        frame 3: 20.020 ms, 3.353 ms over; world took 20.020 ms, usually 0.120 ms
          own time: each +19.900 ms
      """,
    options: "--library each",
  )
}

test "a library function's time counts for one caller in ordinary frames too" with scenarios {
  expect_groups(
    ["world( each( 10 enemy( 10 each( 9000 ) ) ) )"],
    [
      "world( each( 6010 enemy( 10 each( 14000 ) ) ) )",
      "world( each( 5010 enemy( 10 each( 15000 ) ) ) )",
    ],
    """
      1. world: 1 slow frame, 3.353 ms over in all
        frame 2: 20.020 ms, 3.353 ms over; world took 20.020 ms, usually 9.020 ms
          own time: each +11.000 ms

      2. enemy: 1 slow frame, 3.353 ms over in all
        frame 3: 20.020 ms, 3.353 ms over; enemy took 15.010 ms, usually 9.010 ms
          own time: each +11.000 ms
      """,
    options: "--library each",
  )
}

test "a culprit that's made of thin calls has its color and its time in both frames"
    with scenarios {
  frames = [5, 40].map(micros => {
    "render( 14000 ) update( {"think( 45 ) alloc( {micros} ) ".repeat(40)})"
  })

  with_tool(() => {
    expect run_command("chart - -o game.svg", input: sketch_lines([frames[0], frames[1]]))
      == CommandResult {}
    svg = read_file("game.svg") else panic("it's saved")
    (upper, some(lower)) =
      (svg.cut_text(">slow<").1 else "").cut_text(">ordinary<") else panic("two frames are drawn")
    expect upper.contains(">40× think + 40 more: 3.400 ms (80 thin calls merged); alloc 1.600 ms<")
    expect lower.contains(">40× think + 40 more: 2.000 ms (80 thin calls merged); alloc 0.200 ms<")
    expect upper.contains("fill='#d1432f'") and lower.contains("fill='#d1432f'")
  })
}

test "a warning shows a name's control characters as the list does" with scenarios {
  listed = """
    1 of 2 frames went over the 16.667 ms budget.
    Usual times are medians over the 1 frame within the budget.

    1. \u{fffd}[8mx: 1 slow frame, 3.333 ms over in all
      frame 2: 20.000 ms, 3.333 ms over; \u{fffd}[8mx took 20.000 ms, usually 0.000 ms
        own time: \u{fffd}[8mx +20.000 ms

    """
  with_tool(() => {
    expect run_command(
      "list -",
      input: "0 frame\n5000 end\n5000 frame\n5000 enter \u{1b}[8mx\n25000 end\n",
    ) == CommandResult { stdout: listed, stderr: exit_warning("\u{fffd}[8mx") }
  })
}

test "the warnings for `--skip` and `--library` show a control character as U+FFFD" with scenarios {
  name = "a{each("\u{1b}", "\n", "\t", "\r", "\u{7f}", "\u{9b}", "\u{202e}")}[8m"
  with_tool(() => {
    expect run_command("list in --skip '{name}' --library '{name}'").stderr
      == scene_warning("a\u{fffd}[8m") + library_warning("a\u{fffd}[8m")
  })
}

test "idle time is blamed for a gap between two calls" with scenarios {
  expect_groups(
    ["update( 4000 ) render( 6000 ) 500"],
    ["update( 4000 ) 9000 render( 6000 ) 500"],
    """
      1. (idle): 1 slow frame, 2.833 ms over in all
        frame 2: 19.500 ms, 2.833 ms over; (idle) took 9.500 ms, usually 0.500 ms
          own time: (idle) +9.000 ms
      """,
  )
}

test "a recording can have comments, CR LF, spaces in a name and no `end`" with scenarios {
  recorded = """
    # 30 frames a second

    0 frame
    0 enter find path (ai.lua:40)
    33300 exit find path (ai.lua:40)
    33300 frame
    33300 enter find path (ai.lua:40)
    66601 exit find path (ai.lua:40)
    66601 frame

    """
  listed = """
    1 of 2 frames went over the 33.300 ms budget.
    Usual times are medians over the 1 frame within the budget.

    1. find path (ai.lua:40): 1 slow frame, 0.001 ms over in all
      frame 2: 33.301 ms, 0.001 ms over; find path (ai.lua:40) took 33.301 ms, usually 33.300 ms
        own time: find path (ai.lua:40) +0.001 ms

    """
  with_tool(() => {
    expect run_command("list - -b 33.3ms", input: recorded.replace("\n", "\r\n"))
      == CommandResult { stdout: listed }
  })
}

test "a call that crosses frames counts in each, and not in the time between them" with scenarios {
  recorded = """
    0 enter main
    0 frame
    5000 end
    16667 frame
    21667 end
    33334 frame
    38334 enter load
    53334 end
    66668 frame
    79668 exit load
    84668 end
    84668 exit main

    """
  listed = """
    2 of 4 frames went over the 16.667 ms budget.
    Usual times are medians over the 2 frames within the budget.

    1. load: 2 slow frames, 4.666 ms over in all
      frame 3: 20.000 ms, 3.333 ms over; load took 15.000 ms, usually 0.000 ms
        own time: load +15.000 ms
      frame 4: 18.000 ms, 1.333 ms over; load took 13.000 ms, usually 0.000 ms
        own time: load +13.000 ms

    """
  with_tool(() => {
    expect run_command("list -", input: recorded) == CommandResult { stdout: listed }
  })
}

test "if every frame is slow, only what grew beyond the fastest is blamed" with scenarios {
  recorded = sketch_lines(["render( 20000 )", "render( 20100 )", "render( 20000 ) gc( 6000 )"])
  listed = """
    3 of 3 frames went over the 16.667 ms budget.
    Under a tenth were within it, so usual times are medians over the fastest 1 frame.

    1. gc: 1 slow frame, 9.333 ms over in all
      frame 3: 26.000 ms, 9.333 ms over; gc took 6.000 ms, usually 0.000 ms
        own time: gc +6.000 ms

    2. (no single culprit): 2 slow frames, 6.766 ms over in all
      frame 1: 20.000 ms, 3.333 ms over; nothing grew enough to be blamed
      frame 2: 20.100 ms, 3.433 ms over; nothing grew enough to be blamed
        own time: render +0.100 ms

    """
  with_tool(() => {
    expect run_command("list -", input: recorded) == CommandResult { stdout: listed }
  })
}

test "a recursive culprit's time counts once, and its account can have several parts"
    with scenarios {
  expect_groups(
    ["render( 15000 )"],
    ["render( 15000 ) spawn( 100 clone( 3000 ) spawn( 100 compile( 2500 ) ) place( 2000 ) )"],
    """
      1. spawn: 1 slow frame, 6.033 ms over in all
        frame 2: 22.700 ms, 6.033 ms over; spawn took 7.700 ms, usually 0.000 ms
          own time: clone +3.000 ms, compile +2.500 ms, place +2.000 ms
      """,
  )
}

test "a new wrapper isn't blamed for usual work that didn't grow" with scenarios {
  expect_groups(["ai( 2000 ) render( 12000 )"], ["ai( 6000 ) retry( 10 render( 12000 ) )"], """
    1. ai: 1 slow frame, 1.343 ms over in all
      frame 2: 18.010 ms, 1.343 ms over; ai took 6.000 ms, usually 2.000 ms
        own time: ai +4.000 ms
    """)
}

test "`chart` won't save over its recording" with scenarios {
  recorded = sketch_lines(["a( 5000 )", "a( 20000 )"])
  with_tool(() => {
    write_file("game.rec", recorded)
    expect run_command("chart game.rec -o ./game.rec")
      == refusal(2, "--out would replace the recording")
    expect read_file("game.rec") == recorded
  })
}

test "a time that goes back gets the recording refused, and nothing is charted" with scenarios {
  recorded = "0 frame\n9000 end\n16667 frame\n16000 enter update\n20000 exit update\n20000 end\n"
  with_tool(() => {
    expect run_command("chart -", input: recorded)
      == refusal(1, "line 4: the time is before 16667, the time of the last event")
  })
}
