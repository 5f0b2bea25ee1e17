// Which function `list` blames, in a game with one scene and no library.
import server/scenarios { CommandResult, run_command }
import ../helpers { sketch_lines }
import ../main { expect_groups, with_tool }

test "a frame that exactly meets the budget isn't slow" with scenarios {
  with_tool(() => {
    expect run_command("list in --budget 18ms").stdout.starts_with("0 of 2 frames")
    expect run_command("list in --budget 17.999ms").stdout.starts_with("1 of 2 frames")
    expect run_command("list in --budget 1ms").stdout.contains("over the fastest 1 frame.")
    expect run_command("list in --budget 0ms").exit_code == 2
  })
}

test "if every frame is slow, only what grew beyond the fastest is blamed" with scenarios {
  recorded = sketch_lines(["render( 20000 )", "render( 20100 )", "render( 20000 ) gc( 6000 )"])
  listed = """
    3 of 3 frames went over the 16.667 ms budget.
    Under a tenth were within it, so usual times are medians over the fastest 1 frame.

    1. gc: 1 slow frame, 9.333 ms over in all
      frame 3: 26.000 ms, 9.333 ms over; gc took 6.000 ms, usually 0.000 ms
        own time: gc +6.000 ms

    2. (no single culprit): 2 slow frames, 6.766 ms over in all
      frame 1: 20.000 ms, 3.333 ms over; nothing grew enough to be blamed
      frame 2: 20.100 ms, 3.433 ms over; nothing grew enough to be blamed
        own time: render +0.100 ms

    """
  with_tool(() => {
    expect run_command("list -", input: recorded) == CommandResult { stdout: listed }
  })
}

test "idle time is blamed for a gap between two calls" with scenarios {
  expect_groups(
    ["update( 4000 ) render( 6000 ) 500"],
    ["update( 4000 ) 9000 render( 6000 ) 500"],
    """
      1. (idle): 1 slow frame, 2.833 ms over in all
        frame 2: 19.500 ms, 2.833 ms over; (idle) took 9.500 ms, usually 0.500 ms
          own time: (idle) +9.000 ms
      """,
  )
}

test "a recursive culprit's time counts once, and its account can have several parts"
    with scenarios {
  expect_groups(
    ["render( 15000 )"],
    ["render( 15000 ) spawn( 100 clone( 3000 ) spawn( 100 compile( 2500 ) ) place( 2000 ) )"],
    """
      1. spawn: 1 slow frame, 6.033 ms over in all
        frame 2: 22.700 ms, 6.033 ms over; spawn took 7.700 ms, usually 0.000 ms
          own time: clone +3.000 ms, compile +2.500 ms, place +2.000 ms
      """,
  )
}

test "a new wrapper isn't blamed for usual work that didn't grow" with scenarios {
  expect_groups(["ai( 2000 ) render( 12000 )"], ["ai( 6000 ) retry( 10 render( 12000 ) )"], """
    1. ai: 1 slow frame, 1.343 ms over in all
      frame 2: 18.010 ms, 1.343 ms over; ai took 6.000 ms, usually 2.000 ms
        own time: ai +4.000 ms
    """)
}

test "a new job is blamed ahead of the wrapper around it and its parts" with scenarios {
  parts = "pcall( 10 clone( 3000 ) ) pcall( 10 compile( 3000 ) ) pcall( 10 place( 3000 ) )"
  expect_groups(["render( 9000 )"], ["render( 9000 ) pcall( 10 spawn_wave( 500 {parts} ) )"], """
    1. spawn_wave: 1 slow frame, 1.873 ms over in all
      frame 2: 18.540 ms, 1.873 ms over; spawn_wave took 9.530 ms, usually 0.000 ms
        own time: clone +3.000 ms
    """)
}

test "a callee that explains exactly half of the growth doesn't take the blame" with scenarios {
  expect_groups(
    ["update( 9000 spawn( 100 ) ) gc( 2500 )"],
    ["update( 9000 spawn( 3100 log( 1000 ) gc( 2000 ) gc( 2000 ) ) ) gc( 2500 )"],
    """
      1. spawn: 1 slow frame, 2.933 ms over in all
        frame 2: 19.600 ms, 2.933 ms over; spawn took 8.100 ms, usually 0.100 ms
          own time: gc +4.000 ms
      """,
  )
}

test "a callee that explains just over half of the growth takes the blame" with scenarios {
  expect_groups(
    ["update( 9000 spawn( 100 ) ) gc( 2500 )"],
    ["update( 9000 spawn( 4099 gc( 2000 ) gc( 2001 ) ) ) gc( 2500 )"],
    """
      1. gc: 1 slow frame, 2.933 ms over in all
        frame 2: 19.600 ms, 2.933 ms over; gc took 6.501 ms, usually 2.500 ms
          own time: gc +4.001 ms
      """,
  )
}

test "a wrapper isn't blamed because it has a long, deep call elsewhere" with scenarios {
  steering = "ai( 100 think( 100 pcall( 10 steer( 6000 ) ) ) )"
  expect_groups(
    ["update( 100 {steering} {"pcall( 10 find_path( 100 ) ) ".repeat(4)})"],
    ["update( 100 {steering} {"pcall( 10 find_path( 4000 ) ) ".repeat(4)})"],
    """
      1. find_path: 1 slow frame, 5.683 ms over in all
        frame 2: 22.350 ms, 5.683 ms over; find_path took 16.000 ms, usually 0.400 ms
          own time: find_path +15.600 ms
      """,
  )
}

test "a wrapper that runs both around and inside the slow function isn't blamed" with scenarios {
  expect_groups(
    ["pcall( 10 update( 500 pcall( 10 physics( 9000 ) ) ) )"],
    ["pcall( 10 update( 8500 pcall( 10 physics( 9000 ) ) ) )"],
    """
      1. update: 1 slow frame, 0.853 ms over in all
        frame 2: 17.520 ms, 0.853 ms over; update took 17.510 ms, usually 9.510 ms
          own time: update +8.000 ms
      """,
  )
}

test "a helper is blamed for its extra calls, though its longest call is elsewhere" with scenarios {
  expect_groups(
    ["update( 9000 spawn( 100 ) ) gc( 2500 )"],
    ["update( 9000 spawn( 100 {"gc( 2000 ) ".repeat(4)}) ) gc( 2500 )"],
    """
      1. gc: 1 slow frame, 2.933 ms over in all
        frame 2: 19.600 ms, 2.933 ms over; gc took 10.500 ms, usually 2.500 ms
          own time: gc +8.000 ms
      """,
  )
}

test "of two functions that call each other, the one that slowed down is blamed" with scenarios {
  expect_groups(
    ["on_hit( 100 emit( 10 sound( 9000 ) ) ) {"emit( 10 on_hit( 100 ) ) ".repeat(3)}"],
    ["on_hit( 100 emit( 10 sound( 9000 ) ) ) {"emit( 10 on_hit( 3100 ) ) ".repeat(3)}"],
    """
      1. on_hit: 1 slow frame, 1.773 ms over in all
        frame 2: 18.440 ms, 1.773 ms over; on_hit took 18.410 ms, usually 9.410 ms
          own time: on_hit +9.000 ms
      """,
  )
}

test "a shared helper isn't blamed for growth outside the function that grew most" with scenarios {
  expect_groups(
    ["update( 1000 pcall( ai( 6000 ) ) ) render( pcall( draw( 3000 ) ) )"],
    ["update( 11000 pcall( ai( 6000 ) ) ) render( pcall( draw( 9000 ) ) )"],
    """
      1. update: 1 slow frame, 9.333 ms over in all
        frame 2: 26.000 ms, 9.333 ms over; update took 17.000 ms, usually 7.000 ms
          own time: update +10.000 ms
      """,
  )
}

test "a helper has to pass its median inside what grew most, by over half of that growth"
    with scenarios {
  expect_groups(
    [
      "ai( 1000 ray( 1000 ) ) audio( 100 ray( 7000 ) )",
      "ai( 1000 ray( 6000 ) ) audio( 100 ray( 2000 ) )",
      "ai( 1000 ray( 8000 ) ) audio( 100 )",
    ],
    [
      "ai( 6000 ray( 11000 ) ) audio( 100 ray( 2001 ) )",
      "ai( 5999 ray( 11001 ) ) audio( 100 ray( 2000 ) )",
    ],
    """
      1. ai: 1 slow frame, 2.434 ms over in all
        frame 4: 19.101 ms, 2.434 ms over; ai took 17.000 ms, usually 7.000 ms
          own time: ray +5.001 ms

      2. ray: 1 slow frame, 2.433 ms over in all
        frame 5: 19.100 ms, 2.433 ms over; ray took 13.001 ms, usually 8.000 ms
          own time: ray +5.001 ms
      """,
  )
}
