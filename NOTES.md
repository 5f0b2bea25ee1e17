# Notes

## Rules that must always hold
1. Every microsecond of a frame belongs to exactly one call, or to idle time.
2. Every culprit, with or without `--library`, took longer than usual by at least a quarter of the overrun, however expensive it always is.
3. Every frame that's over the budget and isn't skipped is in exactly one group, with the others that share its culprit, whatever their scenes. No other frame is in a group.
4. A group's example is a real frame of that group, and a typical one.
5. An example and the ordinary frame below it are drawn at the same scale.
6. No call vanishes from a picture. One that's too thin to draw is in a marked block, which keeps the total.
7. Any line that makes no sense, other than a last one that's cut off, gets the recording refused with that line's number, and it's never charted.
8. If a scene's ordinary frames are all alike and within the budget, and a slow frame of that scene differs from them only in that one function's own time is longer, that function is the culprit, whoever calls it and wherever else it or its callers run. If it's a library function, the blame then moves up to its caller, if it has one to blame.
9. If a sound recording is cut at any byte after its first complete frame, it's never refused, and every frame that was complete before the cut keeps exactly its calls and times.
10. A slow frame's usual times, and the ordinary frame drawn below it, come from its own scene alone. No other scene, skipped or not, changes its culprit, except where a tie goes to the function that the recording names first.
11. `--library` only moves blame from a library function to one of its callers in that frame. Any other culprit is kept, even if it ran inside a library function.
12. Blame never passes inward to a function that ran no longer than usual inside the one that grew most.
13. If a group's picture holds a call of its culprit, it shows the culprit's color.

## Other rules
These are the ones that neither SPEC.md nor README.md gives.

### Reading
- A time has at most 18 digits. A budget needs a unit, and has to be a whole number of microseconds.
- A call that crosses frames is cut at their edges. Time between `end` and `frame` belongs to no frame.
- A last line with no line feed is cut off whatever is wrong with it, even half a character or too many calls running.
- An unfinished last frame is left out, and a recording with no complete frame is refused.
- Names are matched exactly, and each kind is kept apart. So a `scene` line never decides a tie between functions, and `--library` never means idle time. A function may be named `(idle)`, and is then shown just as idle time is.

### Blame
- A frame that takes exactly the budget isn't slow.
- A function's total, its time inside another and a library function's time for a caller each include all that it calls, and count recursion once. The usual time of each is a median like any other. Of two middle values, a median is the higher.
- If several tie for having grown most, blame starts from the one whose total grew most, and then from the one that the frame calls first. Idle time comes last.

### Text
- Frames are numbered from 1.
- If every complete frame is in `(no scene)`, the output doesn't mention scenes. Otherwise the list has a line for each scene with a complete frame, in the order of their first frames.
- The list, the chart and every warning show a control character as U+FFFD. An error escapes it.
- Warnings come in this order, and are printed even if every frame is skipped:
  1. A last line that's cut off.
  2. An unfinished last frame. A `scene` line in it only brings this warning if time has passed.
  3. Each function with a call that never exits, unless that call began in the frame that's left out.
  4. Each unknown name for `--skip`, and then for `--library`, once each and in the order given.

### The chart
- The overview's axis stops at four budgets, and a taller bar is marked. A skipped frame keeps its place there, but has no effect on that axis or the note about the longest frame.
- A slow frame's bar is at least 1.5 pixels wide. In the strip of scenes, a stretch is exactly as wide as its frames, however thin that is.
- Thin calls merge if they're in one caller and under 3 pixels apart, and take in the calls inside them. A line below a block shows how far its calls are spread.
- A block is at least a pixel wide, and is painted in front of the bar beside it. If that pixel would stick out of its caller or the plot, it moves left until it fits.
- The culprit's part of a merged block is the total of its calls there, and is at least a pixel wide, even if they took no time. Idle time has no such part. The rest of the block is tinted only if the culprit called it.
