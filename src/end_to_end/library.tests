// How `--library` moves blame to a caller.
import server/scenarios { CommandResult, run_command }
import ../helpers { sketch_lines }
import ../main {
  expect_groups, library_warning, scene_warning, two_frames, two_frames_list, unfinished_warning,
  with_tool,
}

const render = "render( 9000 )"

test "a library function's frames join the groups of its callers" with scenarios {
  expect_groups(
    [render, render],
    [
      "{render} save( 500 json_encode( 9000 ) )",
      "{render} inventory( 500 json_encode( 11000 ) )",
      "{render} save( 11000 )",
      "{render} gc( 8000 )",
    ],
    """
      1. save: 2 slow frames, 5.166 ms over in all
        frame 3: 18.500 ms, 1.833 ms over; save took 9.500 ms, usually 0.000 ms
          own time: json_encode +9.000 ms
        frame 5: 20.000 ms, 3.333 ms over; save took 11.000 ms, usually 0.000 ms
          own time: save +11.000 ms

      2. inventory: 1 slow frame, 3.833 ms over in all
        frame 4: 20.500 ms, 3.833 ms over; inventory took 11.500 ms, usually 0.000 ms
          own time: json_encode +11.000 ms

      3. gc: 1 slow frame, 0.333 ms over in all
        frame 6: 17.000 ms, 0.333 ms over; gc took 8.000 ms, usually 0.000 ms
          own time: gc +8.000 ms
      """,
    options: "--library json_encode",
  )
}

test "blame moves up through library functions, and only as far as the nearest caller"
    with scenarios {
  usual = "update( 2000 save( 500 pcall( 100 json_encode( 1000 ) ) ) ) {render}"
  expect_groups(
    [usual, usual],
    ["update( 2000 save( 500 pcall( 100 json_encode( 8000 ) ) ) ) {render}"],
    """
      1. save: 1 slow frame, 2.933 ms over in all
        frame 3: 19.600 ms, 2.933 ms over; save took 8.600 ms, usually 1.600 ms
          own time: json_encode +7.000 ms
      """,
    options: "--library json_encode --library pcall",
  )
}

test "a caller can be a call that began before the frame" with scenarios {
  recorded =
    "0 enter main\n0 frame\n9000 frame\n9000 enter gc\n29000 exit gc\n29000 exit main\n29000 end"
  with_tool(() => {
    expect run_command("list - --library gc", input: recorded).stdout
      .contains("main took 20.000 ms, usually 9.000 ms")
  })
}

test "a library function with no caller keeps the blame, and so does a culprit inside one"
    with scenarios {
  expect_groups(
    [render, render],
    [
      "{render} pcall( 100 json_encode( 10000 ) )",
      "{render} rank( 100 pcall( 100 score( 9000 ) ) )",
    ],
    """
      1. json_encode: 1 slow frame, 2.433 ms over in all
        frame 3: 19.100 ms, 2.433 ms over; json_encode took 10.000 ms, usually 0.000 ms
          own time: json_encode +10.000 ms

      2. score: 1 slow frame, 1.533 ms over in all
        frame 4: 18.200 ms, 1.533 ms over; score took 9.000 ms, usually 0.000 ms
          own time: score +9.000 ms
      """,
    options: "--library pcall --library json_encode",
  )
}

test "the caller for which a library function grew most is blamed, and not its heaviest user"
    with scenarios {
  usual = "render( 3000 ) hud( 500 json_encode( 8000 ) ) save( 500 json_encode( 1000 ) )"
  expect_groups(
    [usual, usual],
    ["render( 3000 ) hud( 500 json_encode( 10000 ) ) save( 500 json_encode( 5000 ) )"],
    """
      1. save: 1 slow frame, 2.333 ms over in all
        frame 3: 19.000 ms, 2.333 ms over; save took 5.500 ms, usually 1.500 ms
          own time: json_encode +6.000 ms
      """,
    options: "--library json_encode",
  )
}

test "a tie between callers goes to the one that the recording names first" with scenarios {
  usual = "save( 100 ) {render}"
  expect_groups(
    [usual, usual],
    ["net_sync( 300 json_encode( 4500 ) ) save( 100 json_encode( 4500 ) ) {render}"],
    """
      1. save: 1 slow frame, 1.733 ms over in all
        frame 3: 18.400 ms, 1.733 ms over; save took 4.600 ms, usually 0.100 ms
          own time: json_encode +9.000 ms
      """,
    options: "--library json_encode",
  )
}

test "a library function's caller isn't blamed for a microsecond of noise" with scenarios {
  expect_groups(
    ["json( 1000 ) hud( 100 json( 100 ) )"],
    ["json( 21000 ) hud( 101 json( 100 ) )"],
    """
      1. json: 1 slow frame, 4.534 ms over in all
        frame 2: 21.201 ms, 4.534 ms over; json took 21.100 ms, usually 1.100 ms
          own time: json +20.000 ms
      """,
    options: "--library json",
  )
}

test "a caller's total and its library time each have to grow by a quarter of the overrun"
    with scenarios {
  expect_groups(
    ["json( 1000 ) hud( 100 json( 100 ) ) save( 5000 json( 100 ) )"],
    [
      "json( 14367 ) hud( 100 json( 1100 ) ) save( 5000 json( 100 ) )",
      "json( 13368 ) hud( 1100 json( 1099 ) ) save( 5000 json( 100 ) )",
      "json( 8367 ) hud( 100 json( 2100 ) ) save( json( 6099 ) ) draw( 4001 )",
      "json( 8367 ) hud( 100 json( 2100 ) ) save( json( 6100 ) ) draw( 4000 )",
    ],
    """
      1. hud: 2 slow frames, 8.000 ms over in all
        frame 2: 20.667 ms, 4.000 ms over; hud took 1.200 ms, usually 0.200 ms
          own time: json +14.367 ms
        frame 4: 20.667 ms, 4.000 ms over; hud took 2.200 ms, usually 0.200 ms
          own time: json +15.366 ms

      2. json: 1 slow frame, 4.000 ms over in all
        frame 3: 20.667 ms, 4.000 ms over; json took 14.567 ms, usually 1.200 ms
          own time: json +13.367 ms

      3. save: 1 slow frame, 4.000 ms over in all
        frame 5: 20.667 ms, 4.000 ms over; save took 6.100 ms, usually 5.100 ms
          own time: json +15.367 ms
      """,
    options: "--library json",
  )
}

test "a library function's recursion doesn't count against its caller" with scenarios {
  expect_groups(
    [render, render],
    [
      "{render} save( 100 json_encode( 100 json_encode( 100 json_encode( 3800 ) ) ) )"
        + " net_sync( 100 json_encode( 2500 ) json_encode( 2500 ) )",
    ],
    """
      1. net_sync: 1 slow frame, 1.533 ms over in all
        frame 3: 18.200 ms, 1.533 ms over; net_sync took 5.100 ms, usually 0.000 ms
          own time: json_encode +9.000 ms
      """,
    options: "--library json_encode",
  )
}

test "a library function that calls back is blamed on the caller whose call slowed down"
    with scenarios {
  expect_groups(
    ["world( each( 10 enemy( 10 each( 100 ) ) ) )"],
    [
      "world( each( 10 enemy( 10 each( 20000 ) ) ) )",
      "world( each( 19910 enemy( 10 each( 100 ) ) ) )",
    ],
    """
      1. enemy: 1 slow frame, 3.353 ms over in all
        frame 2: 20.020 ms, 3.353 ms over; enemy took 20.010 ms, usually 0.110 ms
          own time: each +19.900 ms

      2. world: 1 slow frame, 3.353 ms over in all
        frame 3: 20.020 ms, 3.353 ms over; world took 20.020 ms, usually 0.120 ms
          own time: each +19.900 ms
      """,
    options: "--library each",
  )
}

test "a library function's time counts for one caller in ordinary frames too" with scenarios {
  expect_groups(
    ["world( each( 10 enemy( 10 each( 9000 ) ) ) )"],
    [
      "world( each( 6010 enemy( 10 each( 14000 ) ) ) )",
      "world( each( 5010 enemy( 10 each( 15000 ) ) ) )",
    ],
    """
      1. world: 1 slow frame, 3.353 ms over in all
        frame 2: 20.020 ms, 3.353 ms over; world took 20.020 ms, usually 9.020 ms
          own time: each +11.000 ms

      2. enemy: 1 slow frame, 3.353 ms over in all
        frame 3: 20.020 ms, 3.353 ms over; enemy took 15.010 ms, usually 9.010 ms
          own time: each +11.000 ms
      """,
    options: "--library each",
  )
}

test "each scene has its own usual times for callers, and a call in a skipped frame counts"
    with scenarios {
  town = "render( 3000 ) hud( 500 json_encode( 8000 ) ) save( 500 json_encode( 1000 ) )"
  cave = "render( 3000 ) hud( 500 json_encode( 1000 ) ) save( 500 json_encode( 4000 ) )"
  recorded = sketch_lines([
    "town: {town}",
    town,
    "render( 3000 ) hud( 500 json_encode( 10000 ) ) save( 500 json_encode( 5000 ) )",
    "cave: {cave}",
    cave,
    "render( 3000 ) hud( 500 json_encode( 8000 ) ) save( 500 json_encode( 6000 ) )",
    "loading: unzip( 90000 )",
  ])
  listed = """
    2 of 6 frames went over the 16.667 ms budget.
    Each frame is compared with the ordinary frames of its own scene.
      town: 1 of 3 frames over, 2 ordinary
      cave: 1 of 3 frames over, 2 ordinary
      loading: 1 frame skipped

    1. save: 1 slow frame, 2.333 ms over in all
      frame 3 (town): 19.000 ms, 2.333 ms over; save took 5.500 ms, usually 1.500 ms
        own time: json_encode +6.000 ms

    2. hud: 1 slow frame, 1.333 ms over in all
      frame 6 (cave): 18.000 ms, 1.333 ms over; hud took 8.500 ms, usually 1.500 ms
        own time: json_encode +9.000 ms

    """
  with_tool(() => {
    expect run_command(
      "list - --library json_encode --library unzip --skip loading",
      input: recorded,
    ) == CommandResult { stdout: listed }
  })
}

test "`chart` colors the caller that's blamed" with scenarios {
  with_tool(() => {
    svg = run_command("chart in --library gc").stdout
    colored = svg.lines().filter(line => line.contains("call culprit"))
    expect colored.map(bar => bar.cut_text("<title>").1?.cut(' ').0 else "")
      == ["update:", "update:"]
    expect svg.contains(">1. update<") and svg.contains("update took 18.000 ms, usually 9.000 ms")
    expect svg.contains("Own time that grew most: gc +9.000 ms.")
  })
}

test "a library name that no frame calls gets a warning, and changes nothing" with scenarios {
  expect_groups(
    [render, render],
    ["{render} save( 500 json_encode( 9000 ) )"],
    """
      1. json_encode: 1 slow frame, 1.833 ms over in all
        frame 3: 18.500 ms, 1.833 ms over; json_encode took 9.000 ms, usually 0.000 ms
          own time: json_encode +9.000 ms
      """,
    options: "--library zip",
    stderr: library_warning("zip"),
  )
}

test "a name that no complete frame calls gets one warning, after all the others" with scenarios {
  // `vsync` only runs between frames, and `late` in one that's unfinished.
  recorded = "{two_frames}\n35000 enter vsync\n40000 exit vsync\n40000 frame\n40000 enter late\n"
  names = ["late", "GC", "vsync", "late", "(idle)", "a,b"]
  options = names.map(name => "--library '{name}'").join(" ")
  with_tool(() => {
    expect run_command("list - {options} --library update --skip x", input: recorded)
      == CommandResult {
        stdout: two_frames_list,
        stderr: unfinished_warning
          + scene_warning("x")
          + ["late", "GC", "vsync", "(idle)", "a,b"].map(name => library_warning(name)).join(""),
      }

    expect run_command("chart in --library zip --library gc --skip '(no scene)'") == CommandResult {
      exit_code: 2,
      stderr: library_warning("zip") + "slowframes: every frame is skipped\n",
    }
  })
}
