# slowframes

slowframes is a command for programmers who want to know why their game stutters. You give it a recording of when each function starts and ends. It finds the frames that went over the time budget, blames each on the function that took longer than usual, and groups the frames that share that *culprit*. You can read the result as a list, or look at it as a chart.

## Trying it
These commands build the program, record a made-up game, and list that game's slow frames:

    stet release -o out/slowframes
    out/slowframes sample > game.rec
    out/slowframes list game.rec

The list begins like this, with `…` in place of the lines that are left out here:

    90 of 2,000 frames went over the 16.667 ms budget.
    Usual times are medians over the 1,910 frames within the budget.

    1. find_path: 51 slow frames, 224.651 ms over in all
      frame 510: 22.160 ms, 5.493 ms over; find_path took 10.059 ms, usually 0.324 ms
        own time: find_path +7.198 ms
      …

    2. collect_garbage: 31 slow frames, 191.403 ms over in all
      frame 103: 21.336 ms, 4.669 ms over; collect_garbage took 9.898 ms, usually 0.000 ms
        own time: mark +3.589 ms, sweep +3.444 ms
      …

Each numbered group is one culprit, and the group that cost the most comes first. So in this game, `find_path` is the first thing to mend.

Each slow frame has a line in its group. Frame 103 took 21.336 ms, and its *overrun*, which is how far it went over the budget, was 4.669 ms. `collect_garbage` ran for 9.898 ms of that frame, counting all that it called, and it usually doesn't run at all.

The `own time` line is the frame's *account* of where the extra time went. It lists the functions whose own time grew, without what they called. The one that grew most comes first, and the line stops once they cover the overrun or none is left. Here the time went to `mark` and `sweep`, which `collect_garbage` calls.

To see the same game as a chart, run this and open game.svg in a browser:

    out/slowframes chart game.rec -o game.svg

The chart begins with a bar for each frame, against the budget. Then it draws a typical frame of each group as nested bars, above an ordinary frame at the same scale. Hovering over a call or a slow frame's bar gives its exact time. Calls that are too thin to draw are merged into hatched blocks. If a block holds calls of the culprit, their time is in the culprit's color at its left, and hovering gives that time too.

Both commands read standard input if the file is `-`, and print unless you name a file with `-o` or `--out`. That may not be the recording, even if the recording is given as `- < FILE`. The budget is 16.667 ms unless you set another, as in `--budget 33.3ms`.

The exit code is 1 for a recording that makes no sense, and 3 if the output can't be saved. It's 2 if an option is wrong, a file can't be read or every frame is skipped.

The whole recording is held in memory. One of 100,000 frames and 16 million calls takes about 3 seconds and 1.2 GB.

## Recording a game
A recording covers one thread. Have your script write a line for each event, beginning with the time in whole microseconds:

    # Comments and blank lines are skipped.
    0 frame
    100 enter update
    900 enter find path (ai.lua:40)
    4200 exit find path (ai.lua:40)
    5000 exit update
    9000 end
    16667 frame
    39000 end

A name is the rest of its line. Times never go back, and `exit` names the innermost call that's running. A frame lasts until `end` or the next `frame`. Write `end` before you wait for the display, or that wait counts as part of the frame. A call can run across frames, but at most 1,000 may be running as a frame starts, since more is a sign of a skipped `exit`.

A game that's killed often leaves a recording that stops in the middle of a line. If the last line has no line feed and makes no sense, it's *cut off*. It's left out whole, with a warning, and you get just what you would without it. If no frame is complete by then, the recording is refused for that line. A last line that makes sense is used, even if it's `enter` with half a name. A bad line with a line feed after it is always refused.

## Scenes
A menu and a level do different work, so have the game say where it is:

    0 scene menu
    0 frame
    2000 end
    16667 scene level 1
    16667 frame
    30000 end

A `scene` line may come anywhere, and its time and name follow the rules for `enter`. A frame is in the scene last named before its `frame` line, so a change partway through a frame counts from the next one. Until one is named, the scene is `(no scene)`. The same name always means the same scene.

Each slow frame is compared with the ordinary frames of its own scene, and those that share a culprit are one group, whatever their scenes. `list` gives each scene's counts, and `chart` has a strip of scenes below the bars, where hovering gives a stretch's name and frames.

Nobody minds a slow loading screen, so both commands take `--skip NAME`, any number of times:

    out/slowframes chart game.rec --skip loading --skip '(no scene)' -o game.svg

A skipped scene's frames are neither slow nor ordinary, and the headline doesn't count them. Their lines are still checked, and every frame keeps its number. In the chart they have no bars, and their stretch of the strip is hatched. A name that no complete frame has gets a warning.

## How blame works
A function's *total* time includes what it calls, and its *own* time doesn't. Its *usual* time is its median over the scene's *ordinary* frames, counting 0 where it didn't run, so that a collector that always takes 6 ms is blamed. The ordinary frames are those within the budget. If that's under a tenth of the scene's frames, they're its fastest tenth, and the output says so.

In a slow frame, the tool finds the function whose total grew most beyond the usual, over all its callers, so a garbage collection is one cause wherever it strikes. Growth only counts as far as it's matched by extra own time in the function or what it calls, which spares a function that only took over the usual work. If something inside it explains more than half of that growth, the blame passes to the innermost such function. So `update` isn't blamed for a garbage collection inside it, but `spawn_wave` is blamed for its many small calls. Idle time can be a culprit too. If nothing grew by a quarter of the overrun, the frame goes under "(no single culprit)".

A helper can run at many depths, so "innermost" goes by time. A *candidate* grew by more than half of that growth, and by a quarter of the overrun too. It also ran longer than it usually does inside the function that grew most, by more than half of that growth, so a helper isn't blamed for what it did elsewhere. The function that grew most is always a candidate. Among the candidates, too, only growth that's matched by extra own time counts.
- A candidate is passed over if another ran inside its calls, at any depth, for more than half of that growth.
- If each of two ran inside the other for that long, then between those two, only the one whose own time grew less is passed over. If their own times grew equally, neither is.
- Of the candidates that are left, or of all if none is left, the one that grew most is blamed. A tie goes to the one that the recording names first.

## Library code
You can't mend a library, but you can call it less. So both commands take `--library NAME`, any number of times, where NAME is a function's exact name:

    out/slowframes list game.rec --library json_encode --library pcall

Each frame's culprit is found as above. If it's a library function, the blame moves up to its *caller*, which is the nearest function above it that isn't a library function. Any other culprit is kept, even if it ran inside one.
- Of several callers in that frame, the one for which the library function's time grew most is blamed. That's how long it ran for that caller, less how long it usually does. Each microsecond counts for one caller alone, which is the caller of the library function's innermost call. A tie goes to the one that the recording names first.
- A caller is left out unless its total and the library function's time for it each grew by a quarter of the overrun or more.
- If there's no caller to blame, the library function stays the culprit.

A caller that's blamed is a culprit like any other, but the `own time` line still shows the library function. A name that no complete frame calls, skipped or not, gets a warning.

## Known limits
- A new caller of the usual work can be blamed if that work also grew elsewhere. Say that a new `retry` wraps the usual calls of `ai` and `physics`, and `spawn` calls them both again in the same frame. Then `retry` can be the culprit, though the extra time was in `spawn`. That goes for a library function's caller too.
- If menus make up most of the ordinary frames, all the work of playing looks like growth, so mark your scenes.
- A steady job that runs in under half of the ordinary frames counts as growth when it runs, and can take the blame from a smaller stutter on top of it.
- A scene that's slow throughout is only compared with itself, so its steady cost isn't blamed. Its frames go under "(no single culprit)" unless something grew in them.
- A scene's only frame never has a culprit. If no more than a twentieth of a scene's frames are within the budget, a steady slowdown in the rest has none either.
- A wait for the display that's recorded as a call within the frame can take the blame for the stutter before it, so write `end` before that wait.
- `--out` can't tell that a pipe's text came from the file that it would replace. So `cat game.rec | out/slowframes chart - -o game.rec` loses the recording.

## What's checked
`stet prove` proves the promises below for every input, and `stet test --scripts` runs the tests.

### What's proved
These are the main promises:
- **A frame's time is divided exactly.** Each microsecond goes to the innermost call that covers it, or else to idle time.
- **Nothing is blamed just for being expensive.** A culprit's total in that frame is above its usual time by at least a quarter of the overrun, with or without `--library`.
- **The culprit follows the rules** in "How blame works" and then "Library code".
- **If just one function slowed down, it's blamed.** That's when a scene's ordinary frames are within the budget, and a slow frame makes the same calls as each of them and differs only in that function's own time. A library function's blame may then move to a caller.
- **No slow frame is lost.** Each frame that's over the budget and isn't skipped is in exactly one group, with all the others that share its culprit, whatever their scenes. No other frame is in a group.
- **No call is lost when thin ones are merged.** Each call is in exactly one *block*, which is a bar in the picture of a frame. A block's total is exactly the time for which its calls were running.

These finer points are proved too:
- Calls lie within their frame, and nest properly.
- A scene's ordinary frames are those of its own that are within the budget, or its fastest tenth if that's more, and a skipped scene has none. Each usual time for a slow frame is the median over those of its own scene.
- A slow frame always has a culprit if any function's total grew by a quarter of the overrun, with as much extra own time inside it.
- Blame never passes inward to a function that ran no longer than usual inside the one that grew most.
- A frame's account lists the own times that grew most, in order, until they cover the overrun or none is left.
- No group is empty, and the groups are in order of total overrun. A group's example is one of its frames, with the median overrun.
- For each group, the drawing code is given the example and then an ordinary frame of median length from the example's scene, and each of their blocks once. Both have the ruler's scale, which is long enough for either.
- A call under 3 pixels wide is in a merged block, and any other is a block by itself. The time that's found for a function's calls in a block is exactly the time for which they were running, and one is found whenever the block holds such a call.
- Once a frame is complete, no later line changes it or moves it to another scene. If any frame is complete, a last line with no line feed never gets the recording refused. A line that makes no sense changes no time, call or name.
- No warning has a control character, whatever the recording or the command line names.

The proofs define each time by counting microseconds between the calls' starts and ends, and their rules of blame are in src/blame_rules.stet. They cover the runs that finish. Overflow, indexes and lookups are checked as the program runs, and the proofs don't rule out a stop at one of those checks.

### What's only tested
Apart from the last two points above, the proofs start once the recording has been read, and end before any text or shape is made. So these jobs are only tested:
- **Reading a recording** is tested on generated ones. That covers splitting the input into lines, deciding which make sense, the warnings, and the limit on calls that run across frames. Each recording has to give the right call stack in every microsecond and the right scene for every frame. A bad line after it has to be refused with its number, unless it's cut off. Each is also cut at every byte, and has to keep just the frames that were complete.
- **Drawing the SVG** is tested by reading it back. For made-up recordings, every bar, merged total, idle gap and ruler mark has to match the frame at one scale, and no bar may hide another. A picture that holds a call of its culprit has to show its color, and each merged block the culprit's part. Each bar of the overview has to be above its scene in the strip. Which thin calls share a block, the rest of the overview, the colors and the labels are tested mostly on fixed recordings.
- **The text and the command line** are tested by running the program. That covers the wording and the counts, and that each frame gets its own account. The proofs know functions and scenes by number, so it also covers showing their names, with U+FFFD for a control character, and finding those that `--skip` and `--library` name.
- **Two things about ties** are left to the tests. One is which function the recording names first. The other is where blame starts if two tie for having grown most, and their totals grew equally too. So it's also only tested that a scene's culprits stay exactly the same when the other scenes are removed or skipped, and that a culprit outside the library is exactly the same with `--library` as without.

Blame is tested as well as proved. One test plants stutters in the sample game, and expects just those to be found. Others make up games with shared helpers, library functions, several scenes and ordinary frames that differ, and compare every culprit and account with a plain model.
