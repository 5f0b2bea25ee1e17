# Notes

## Open questions about the spec
- Should a new wrapper around the usual work be spared when the functions that it calls also ran more elsewhere? `update[ai[5000] phys[5000]]`, then `update[retry[ai[5000] phys[5000]]] spawn[ai[4000] phys[4000]]`, blames `retry`. It counts as having grown most, so it's always a candidate. No ticket has changed how growth is weighed, so that stays for now.

## Rules that must always hold
1. Every microsecond of a frame belongs to exactly one call, or to idle time.
2. Every culprit, with or without `--library`, took longer than usual by at least a quarter of the overrun, however expensive it always is.
3. Every frame that's over the budget and isn't skipped is in exactly one group, with the others that share its culprit, whatever their scenes. No other frame is in a group.
4. A group's example is a real frame of that group, and a typical one.
5. An example and the ordinary frame below it are drawn at the same scale.
6. No call vanishes from a picture. One that's too thin to draw is in a marked block, which keeps the total.
7. Any line that makes no sense, other than a last one that's cut off, gets the recording refused with that line's number, and it's never charted.
8. If a scene's ordinary frames are all alike and within the budget, and a slow frame of that scene differs from them only in that one function's own time is longer, that function is the culprit, whoever calls it and wherever else it or its callers run. If it's a library function, the blame then moves up to its caller, if it has one to blame.
9. If a sound recording is cut at any byte after its first complete frame, it's never refused, and every frame that was complete before the cut keeps exactly its calls and times.
10. A slow frame's usual times, and the ordinary frame drawn below it, come from its own scene alone. No other scene, skipped or not, changes its culprit, except where a tie goes to the function that the recording names first.
11. `--library` only moves blame from a library function to one of its callers in that frame. Any other culprit is kept, even if it ran inside a library function.
12. Blame never passes inward to a function that ran no longer than usual inside the one that grew most.
13. If a group's picture holds a call of its culprit, it shows the culprit's color.

## Other rules
- A recording is plain lines, for one thread. README.md gives their form.
- A culprit is a function and not a call stack, so a garbage collection is one cause wherever it strikes.
- A scene's ordinary frames are those within the budget. If that's fewer than a tenth of its frames, its fastest tenth are ordinary, and the output says so.
- Scenes and functions have separate names, so a `scene` line never decides a tie between functions.
- If every complete frame is in `(no scene)`, the output doesn't mention scenes. Otherwise the list has a line for each scene with a complete frame, in the order of their first frames.
- A skipped frame's lines are still checked, and it keeps its number and its place in the overview. It has no bar, and no effect on the time axis or the note about the longest frame.
- `--skip` takes a scene's exact name. A name that no complete frame has gets one warning, after the recording's, in the order given. The warnings are printed even if every frame is skipped.
- `--library` takes a function's exact name, and never means idle time. A name that no complete frame calls, skipped or not, gets one warning, after those for `--skip`, in the order given.
- The list, the chart and every warning show a control character as U+FFFD. An error escapes it.
- A frame that takes exactly the budget isn't slow. Frames are numbered from 1.
- A time has at most 18 digits. A budget needs a unit, and has to be a whole number of microseconds.
- At most 1,000 calls may be running as a frame starts.
- A call that crosses frames is cut at their edges. Time between `end` and `frame` belongs to no frame.
- A last line with no line feed is cut off whatever is wrong with it, even half a character or too many calls running. Its warning comes before the others.
- An unfinished last frame is left out, with a warning. A `scene` line in it only brings that warning if time has passed. Each function with a call that never exits gets a warning too, unless that call began in the frame that's left out. A recording with no complete frame is refused.
- A function may be named `(idle)`. It's kept apart from idle time, though both are shown by that name.
- A recursive function's time is counted once in its total.
- A frame in which a function didn't run counts as 0 toward its median, so a job that runs in under half of the ordinary frames counts as growth when it runs. That's so that a collector that always takes 6 ms is blamed. Of two middle values, a median is the higher.
- A function only answers for growth that's matched by extra own time inside it, so a new caller of the usual work isn't blamed unless that work also grew elsewhere. That's the growth that's compared, both to find what grew most and to choose among the candidates.
- A function's usual time inside another is a median like any other: over the scene's ordinary frames, with 0 where it didn't run there, and recursion counted once.
- A call's caller is the nearest function above it that isn't a library function. A library function's blame goes to the caller for which its time grew most, and in a tie to the one that the recording names first.
- A library function's time for a caller includes all that it calls. If it calls back a function that calls it again, each microsecond counts only for the caller of its innermost call, in ordinary frames too.
- If several tie for having grown most, blame starts from the one whose total grew most, and then from the one that the frame calls first. Idle time comes last.
- A frame's account lists the own times that grew, most first, until they cover the overrun or none is left.
- Groups are ordered by their total overrun. The ordinary frame that's drawn is the one of median length in the example's scene.
- The overview's axis stops at four budgets, and a taller bar is marked. A slow frame's bar is at least 1.5 pixels wide.
- In the strip of scenes, a stretch is exactly as wide as its frames, however thin that is. A skipped one is hatched.
- A call under 3 pixels wide is thin. Thin calls merge if they're in one caller and under 3 pixels apart, and take in the calls inside them. A line below a block shows how far its calls are spread.
- A block is at least a pixel wide, and is painted in front of the bar beside it. If that pixel would stick out of its caller or the plot, it moves left until it fits.
- The culprit's part of a merged block includes what its calls there call, counts recursion once, and is at least a pixel wide, even if they took no time. The rest of the block is tinted only if the culprit called it. Idle time has no such part.
- `--out` may not name the recording, even if that's given as `- < FILE`. Where a pipe's text came from can't be seen.
