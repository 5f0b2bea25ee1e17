// Recordings with several scenes, and `--skip`.
import server/scenarios { CommandResult, read_file, run_command, write_file }
import ../helpers { sketch_lines }
import ../main {
  cut_off_warning, refusal, scene_warning, two_frames, two_frames_list, unfinished_warning,
  with_tool,
}

fn boss_fight() -> Text {
  boss = "render( 9000 ) particles( 12000 )"
  sketch_lines([
    "menu: menu( 2000 )",
    "loading: load( 900000 )",
    "load( 4000 )",
    "boss: {boss}",
    boss,
    "{boss} gc( 6000 )",
  ])
}

test "a level's stutter isn't blamed on work that its menu never does" with scenarios {
  level = "physics( 4000 ) render( 9000 )"
  recorded = sketch_lines([
    "menu: menu( 2000 )",
    "menu( 2000 )",
    "menu( 2000 )",
    "level 1: {level}",
    "{level} gc( 6000 )",
    level,
  ])
  listed = """
    1 of 6 frames went over the 16.667 ms budget.
    Each frame is compared with the ordinary frames of its own scene.
      menu: 0 of 3 frames over, 3 ordinary
      level 1: 1 of 3 frames over, 2 ordinary

    1. gc: 1 slow frame, 2.333 ms over in all
      frame 5 (level 1): 19.000 ms, 2.333 ms over; gc took 6.000 ms, usually 0.000 ms
        own time: gc +6.000 ms

    """
  with_tool(() => {
    expect run_command("list -", input: recorded) == CommandResult { stdout: listed }
  })
}

test "each scene has its own usual times, and a group can span scenes" with scenarios {
  world = "render( 6000 ) stream( 8000 )"
  recorded = sketch_lines([
    "world: {world}",
    world,
    "cave: render( 11000 ) gc( 1000 )",
    "render( 11000 ) stream( 8000 ) gc( 1000 )",
    "render( 11000 ) gc( 7000 )",
    "world: {world} gc( 4000 )",
  ])
  listed = """
    3 of 6 frames went over the 16.667 ms budget.
    Each frame is compared with the ordinary frames of its own scene.
      world: 1 of 3 frames over, 2 ordinary
      cave: 2 of 3 frames over, 1 ordinary

    1. stream: 1 slow frame, 3.333 ms over in all
      frame 4 (cave): 20.000 ms, 3.333 ms over; stream took 8.000 ms, usually 0.000 ms
        own time: stream +8.000 ms

    2. gc: 2 slow frames, 2.666 ms over in all
      frame 5 (cave): 18.000 ms, 1.333 ms over; gc took 7.000 ms, usually 1.000 ms
        own time: gc +6.000 ms
      frame 6 (world): 18.000 ms, 1.333 ms over; gc took 4.000 ms, usually 0.000 ms
        own time: gc +4.000 ms

    """
  with_tool(() => {
    write_file("game.rec", recorded)
    expect run_command("list game.rec") == CommandResult { stdout: listed }
  })
}

test "a change of scene counts from the next frame, and `(no scene)` can be named" with scenarios {
  recorded = """
    0 frame
    0 enter update
    3000 exit update
    3000 end
    3000 frame
    3000 enter update
    6000 scene fade
    6000 enter load
    26000 exit load
    26000 scene town
    26000 exit update
    26000 end
    26000 frame
    26000 enter update
    38000 exit update
    38000 end
    38000 scene (no scene)
    38000 frame
    38000 enter update
    43000 exit update
    43000 end

    """
  listed = """
    1 of 4 frames went over the 16.667 ms budget.
    Each frame is compared with the ordinary frames of its own scene.
      (no scene): 1 of 3 frames over, 2 ordinary
      town: 0 of 1 frame over, 1 ordinary

    1. load: 1 slow frame, 6.333 ms over in all
      frame 2 ((no scene)): 23.000 ms, 6.333 ms over; load took 20.000 ms, usually 0.000 ms
        own time: load +20.000 ms

    """
  with_tool(() => {
    expect run_command("list -", input: recorded) == CommandResult { stdout: listed }
  })
}

test "a scene with no complete frame changes no output" with scenarios {
  recorded = """
    0 frame
    0 enter update
    9000 exit update
    9000 end
    9000 frame
    9000 enter update
    18000 enter gc
    27000 exit gc
    27000 exit update
    27000 end
    40000 scene level 2
    40000 frame
    40000 enter update
    45000 sce
    """
  with_tool(() => {
    stderr = cut_off_warning(14) + unfinished_warning
    expect run_command("list -", input: recorded)
      == CommandResult { stdout: two_frames_list, stderr }
    expect run_command("chart -", input: recorded).stdout
      == run_command("chart -", input: two_frames).stdout
  })
}

test "a scene's counts have commas, and say when slow frames are ordinary too" with scenarios {
  recorded = sketch_lines(
    List.filled(1000, "a: 1"[..])
      + ["b: 1"]
      + List.filled(9, "3"[..])
      + ["c: 1"]
      + List.filled(10, "3"[..])
  )
  with_tool(() => {
    expect run_command("list - -b 2us", input: recorded).stdout.lines()[2..5] == [
      "  a: 0 of 1,000 frames over, 1,000 ordinary",
      "  b: 9 of 10 frames over, 1 ordinary",
      "  c: 10 of 11 frames over, 2 ordinary (the fastest tenth)",
    ]
  })
}

test "a skipped scene's frames aren't counted, and the others keep their numbers" with scenarios {
  listed = """
    3 of 4 frames went over the 16.667 ms budget.
    Each frame is compared with the ordinary frames of its own scene.
      menu: 0 of 1 frame over, 1 ordinary
      loading: 2 frames skipped
      boss: 3 of 3 frames over, 1 ordinary (the fastest tenth)

    1. gc: 1 slow frame, 10.333 ms over in all
      frame 6 (boss): 27.000 ms, 10.333 ms over; gc took 6.000 ms, usually 0.000 ms
        own time: gc +6.000 ms

    2. (no single culprit): 2 slow frames, 8.666 ms over in all
      frame 4 (boss): 21.000 ms, 4.333 ms over; nothing grew enough to be blamed
      frame 5 (boss): 21.000 ms, 4.333 ms over; nothing grew enough to be blamed

    """
  with_tool(() => {
    expect run_command("list - --skip loading", input: boss_fight())
      == CommandResult { stdout: listed }
  })
}

test "several scenes can be skipped" with scenarios {
  listed = """
    1 of 2 frames went over the 20.000 ms budget.
    Each frame is compared with the ordinary frames of its own scene.
      menu: 1 frame skipped
      loading: 1 of 2 frames over, 1 ordinary
      boss: 3 frames skipped

    1. load: 1 slow frame, 880.000 ms over in all
      frame 2 (loading): 900.000 ms, 880.000 ms over; load took 900.000 ms, usually 4.000 ms
        own time: load +896.000 ms

    """
  with_tool(() => {
    expect run_command(
      "list - --skip menu --skip credits --skip boss --budget 20ms",
      input: boss_fight(),
    ) == CommandResult { stdout: listed, stderr: scene_warning("credits") }
  })
}

test "nothing is written if every frame is skipped" with scenarios {
  recorded = sketch_lines(["menu( 2000 )", "loading: load( 900000 )"])
  with_tool(() => {
    expect run_command("chart - --skip '(no scene)' --skip loading", input: recorded)
      == refusal(2, "every frame is skipped")
    expect run_command("list in -o out --skip '(no scene)' --skip x") == CommandResult {
      exit_code: 2,
      stderr: scene_warning("x") + "slowframes: every frame is skipped\n",
    }

    expect read_file("out") is none
  })
}

test "a skipped scene's lines are still checked" with scenarios {
  recorded =
    "0 scene menu\n0 frame\n2000 end\n2000 scene loading\n2000 frame\n3000 scene\n9000 end\n"
  with_tool(() => {
    expect run_command("list - --skip loading", input: recorded) == refusal(
      1,
      "line 6: expected `frame`, `end`, `enter NAME`, `exit NAME` or `scene NAME` after the time",
    )
  })
}

test "a name that no complete frame has gets one warning, after the others" with scenarios {
  recorded = "{two_frames}\n40000 scene late\n40000 frame\n40000 enter update\n"
  with_tool(() => {
    expect run_command("list - --skip late --skip gc --skip late --skip a,b", input: recorded)
      == CommandResult {
        stdout: two_frames_list,
        stderr: unfinished_warning
          + scene_warning("late")
          + scene_warning("gc")
          + scene_warning("a,b"),
      }

    expect run_command("list - --skip '(no scene)'", input: boss_fight()).stderr
      == scene_warning("(no scene)")
  })
}
